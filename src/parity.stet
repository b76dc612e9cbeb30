// A Cauchy Reed-Solomon code over GF(2^16). Parity block j is the sum, over each data block i, of
//
//   block i / (point(j) + point(32768 + i))
//
// Every square part of that matrix has an inverse, so any n parity blocks give back any n data
// blocks. A parity block doesn't depend on how many others there are, so more can be made later.
//
// The sums aren't worked out term by term. Take the polynomial whose values at a group's points are
// that group's blocks. Up to a constant, its values at another group's points are those blocks'
// share of the sums there. So a block costs a few multiplications, and not one for each sum.
import parallel
import ./field
import ./rows
import ./transform { point }

// Half of the field's points are for parity blocks, and half for data blocks.
pub const max_blocks = 32768

pub type Count = Int where 0 <= it <= max_blocks
pub type Number = Int where 0 <= it < max_blocks

// The same range of bytes from each block makes a strip. Strips are independent, so they are shared
// among the cores. With these sizes, a group's part of a strip stays in a core's cache.
const strip_width = 1024
const max_group_size = 256

pub fn consecutive(first: Number, count: Count) -> List<Number> {
  require first + count <= max_blocks

  List.filled_by(count, n => Number(first + n))
}

fn data_point(index: Number) -> Int { max_blocks + index }

// The points that are in use in one of the transform's groups.
type Group { first: Int, members: List<Member> }

// `position` is where the point stands in the caller's list, and `row` where it is in its group.
type Member { position: Int, row: Int }

fn split_into_groups(points: [Int], group_size: Int) -> List<Group> {
  var groups = List<Group>()
  for position, number in points {
    first = number.round_down(group_size)
    if groups.last()?.first != first { groups.push(Group { first, members: [] }) }
    groups[groups.size - 1].members.push(Member { position, row: number - first })
  }

  groups
}

// The constant that turns one group's polynomial into its share of the sums at another group.
fn weight(from: Group, to: Group, group_size: Int) -> u16 {
  field.inverse(point((from.first ^ to.first) / group_size))
}

// A list of blocks of one size, kept as strips.
pub type Blocks { strips: List<List<u8>>, block_size: Size }

pub fn Blocks.get(self, position: Int) -> List<u8> {
  var block = List<u8>()
  for strip in @strips {
    block.extend(strip.chunk(position, min(strip_width, @block_size - block.size)))
  }

  block
}

// Works out some parity blocks from data that arrives a batch at a time.
pub type Encoder {
  block_size: Size,
  numbers: List<Int>,
  group_size: Size,
  targets: List<Group>,
  // For each strip, the coefficients so far of each target's polynomial.
  strips: List<List<u8>>,
}

// `numbers` says which parity blocks to work out, in rising order.
pub fn Encoder.new(numbers: [Number], block_size: Size) -> Encoder {
  require numbers.is_sorted(), block_size % rows.chunk_size == 0

  points = numbers.map(number => Int(number))
  group_size = min(1 << u64(numbers.size / 2).bit_width(), max_group_size)
  targets = split_into_groups(points, group_size)
  strip_count = if numbers.is_empty() { 0 } else { block_size.ceil_div(strip_width) }
  strips = List.filled_by(strip_count, strip => {
    width = min(strip_width, block_size - strip * strip_width)
    List.filled(targets.size * group_size * width, u8(0))
  })

  Encoder { block_size, numbers: points, group_size, targets, strips }
}

// Splits rising indexes into batches for `add`. Each spans about `batch_size` bytes of the file, or
// more to avoid splitting a group, which would have to be transformed twice.
pub fn Encoder.batches(self, indexes: [Number], batch_size: Size) -> List<[Number]> {
  from indexes
  require batch_size > 0

  span = batch_size.ceil_div(@block_size).round_up(@group_size)
  indexes.chunks_by(index => index / span)
}

// Adds the data blocks with these indexes, which lie end to end in `blocks`. Add each only once.
pub fn Encoder.add(edit self, indexes: [Number], blocks: [u8]) {
  require blocks.size == indexes.size * @block_size

  sources = split_into_groups(indexes.map(data_point), @group_size)
  @strips.parallel_each((strip, edit sums) => {
    var polynomial = List.filled(sums.size / @targets.size, u8(0))
    width = polynomial.size / @group_size
    for source in sources {
      if source.members.size < @group_size { polynomial.fill(0) }
      for member in source.members {
        block = blocks.chunk(member.position, @block_size)
        polynomial.chunk(member.row, width).copy_from(block.chunk_up_to(strip, strip_width))
      }

      transform.interpolate(edit polynomial, source.first, @group_size)
      for n, target in @targets {
        factor = weight(source, target, @group_size)
        rows.add_scaled(edit sums.chunk(n, polynomial.size), polynomial, factor)
      }
    }
  })
}

// Returns the parity blocks, in the order of their numbers.
pub fn Encoder.finish(take self) -> Blocks {
  var strips = take @strips
  strips.parallel_each((_, edit sums) => {
    width = sums.size / (@targets.size * @group_size)
    for n, target in @targets {
      transform.evaluate(edit sums.chunk(n, @group_size * width), target.first, @group_size)

      // Close the gaps that the group's unused points leave.
      for member in target.members {
        sums.copy_items((n * @group_size + member.row) * width, member.position * width, width)
      }
    }

    sums.truncate(@numbers.size * width)
  })

  Blocks { strips, block_size: @block_size }
}

// Returns the data blocks whose indexes are in `lost`, once all the others have been added.
// `parity` has the original data's parity blocks, one for each of this encoder's numbers.
//
// What the added blocks leave unexplained of `parity` is a square Cauchy matrix times the lost
// blocks. That matrix's inverse is its own transpose, with each row and each column scaled.
pub fn Encoder.solve(take self, parity: [List<u8>], lost: [Number]) -> Blocks {
  require parity.size == @numbers.size, lost.size == @numbers.size

  group_size = @group_size
  lost_points = lost.map(data_point)
  sources = split_into_groups(@numbers, group_size)
  targets = split_into_groups(lost_points, group_size)
  source_scales = inverse_scales(@numbers, lost_points)
  target_scales = inverse_scales(lost_points, @numbers)

  var blocks = @finish()
  blocks.strips.parallel_each((strip, edit sums) => {
    width = sums.size / lost.size
    var values = List.filled(group_size * width, u8(0))
    var polynomials = List.filled(sources.size, values)
    for n, source in sources {
      for Member { position, row } in source.members {
        edit unexplained = sums.chunk(position, width)
        rows.add(edit unexplained, parity[position].chunk_up_to(strip, strip_width))
        rows.add_scaled(edit polynomials[n].chunk(row, width), unexplained, source_scales[position])
      }

      transform.interpolate(edit polynomials[n], source.first, group_size)
    }

    sums.fill(0)
    for target in targets {
      values.fill(0)
      for n, source in sources {
        rows.add_scaled(edit values, polynomials[n], weight(source, target, group_size))
      }

      transform.evaluate(edit values, target.first, group_size)
      for Member { position, row } in target.members {
        edit solved = sums.chunk(position, width)
        rows.add_scaled(edit solved, values.chunk(row, width), target_scales[position])
      }
    }
  })

  blocks
}

// For each point on one side of a Cauchy matrix, the product of its differences from the other
// side's points, divided by the product of its differences from the rest of its own side.
fn inverse_scales(side: [Int], other_side: [Int]) -> List<u16> {
  parallel.map(
    side,
    number => field.exp(log_product(number, other_side) - log_product(number, side)),
  )
}

fn log_product(number: Int, others: [Int]) -> Int {
  others.sum(other => if other == number { 0 } else { field.log(point(number ^ other)) })
}
