// A Cauchy Reed-Solomon code over GF(2^16). Parity block j is the sum, over each data block i, of
//
//   block i / (point(j) + point(32768 + i))
//
// Every square part of that matrix has an inverse, so any n parity blocks give back any n data
// blocks. A parity block doesn't depend on how many others there are, so more can be made later.
//
// The sums aren't worked out term by term. Take the polynomial whose values at a group's points are
// that group's blocks. Up to a constant, its values at another group's points are those blocks'
// share of the sums there. So a block costs a few multiplications, and not one for each sum.
//
// Each column of bytes is coded by itself. So the work is done on a band at a time, which is the
// same range of bytes from every block, and only that band's rows are in memory.
import parallel
import ./field
import ./rows
import ./transform { point }

// Half of the field's points are for parity blocks, and half for data blocks.
pub const max_blocks = 32768

pub type Count = Int where 0 <= it <= max_blocks
pub type Number = Int where 0 <= it < max_blocks

// A larger group would take fewer multiplications, but its rows wouldn't stay in a core's cache.
const max_group_size = 256

pub fn consecutive(first: Number, count: Count) -> List<Number> {
  require first + count <= max_blocks

  List.filled_by(count, n => Number(first + n))
}

// In order, and each only once.
pub spec fn is_rising(numbers: [Number]) -> Bool {
  every n in 1..numbers.size { numbers[n - 1] < numbers[n] }
}

fn data_point(index: Number) -> Int { max_blocks + index }

// One of the transform's groups, and its points that are in use. If all of a list's groups have
// their rows end to end, this one's begin at `first_row`.
type Group { first: Int, size: Size, first_row: Size, members: List<Member> }

// `position` is where the point stands in the caller's list.
type Member { position: Size, number: Int }

// Sorts rising points into groups of `size`. With `shrink`, each is the smallest that has them.
fn split_into_groups(points: [Int], size: Size, shrink: Bool) -> List<Group> {
  members = List.filled_by(points.size, position => Member { position, number: points[position] })
  var groups = List<Group>()
  for together in members.chunks_by(member => member.number / size) {
    (least, greatest) = (together[0].number, together[together.size - 1].number)
    own_size = if shrink { 1 << u64(least ^ greatest).bit_width() } else { size }
    groups.push(Group {
      first: least.round_down(own_size),
      size: own_size,
      first_row: row_count(groups),
      members: together,
    })
  }

  groups
}

fn row_count(groups: [Group]) -> Size {
  if groups.last() is some(last) { last.first_row + last.size } else { 0 }
}

// The constant that turns the polynomial of one group into its share of the sums at another of the
// same size, which starts at the point `other`.
fn Group.weight(self, other: Int) -> u16 { field.inverse(point((@first ^ other) / @size)) }

// Works out some parity blocks from some data blocks.
pub type Encoder { count: Size, group_size: Size, data: List<Group>, parity: List<Group> }

// `numbers` are the parity blocks', and `indexes` the data blocks'. Any others count as zeros.
pub fn Encoder.new(numbers: [Number], indexes: [Number]) -> Encoder {
  require numbers.is_sorted(), indexes.is_sorted()

  group_size = min(1 << u64(numbers.size / 2).bit_width(), max_group_size)
  Encoder {
    count: numbers.size,
    group_size,
    data: split_into_groups(indexes.map(data_point), group_size, shrink: false),
    parity: split_into_groups(numbers.map(number => Int(number)), group_size, shrink: true),
  }
}

// How many rows of a band are in memory while it's worked on.
pub fn Encoder.rows_in_use(self) -> Size { @group_size + row_count(@parity) }

// Returns a band of the parity blocks, with `width` bytes of each in the order of their numbers.
// `read` fills a buffer with that band of the data block that has this index.
pub fn Encoder.encode<E>(self, width: Size, read: fn(Number, edit [u8]) fails E) -> List<u8> {
  row_size = width.round_up(rows.chunk_size)
  var scratch = List.filled(@group_size * row_size, u8(0))
  var sums = @sum(edit scratch, (index, edit row) => read_row(index, width, edit row, read))
  for group in @parity {
    for member in group.members {
      row = group.first_row + member.number - group.first
      keep_row(edit sums, row, member.position, width)
    }
  }

  sums.truncate(@count * width)
  sums
}

// Fills a row with the elements that `width` bytes of a block stand for, and then with zeros.
fn read_row<E>(number: Number, width: Size, edit row: [u8], read: fn(Number, edit [u8]) fails E) {
  require width % 64 == 0

  read(number, edit row[..width])
  row[width..].fill(0)
  rows.regroup(edit row)
}

// Turns a row back into `width` bytes of a block, and moves them down to their position in a band.
fn keep_row(edit band: [u8], row: Size, position: Size, width: Size) {
  row_size = width.round_up(rows.chunk_size)
  rows.regroup(edit band.chunk(row, row_size))
  band.copy_items(row * row_size, position * width, width)
}

// Returns the sums at each point of the parity groups. `scratch` has room for one group's rows.
fn Encoder.sum<E>(self, edit scratch: [u8], read: fn(Number, edit [u8]) fails E) -> List<u8> {
  row_size = scratch.size / @group_size
  var sums = List.filled(row_count(@parity) * row_size, u8(0))
  for group in @data {
    @absorb(edit scratch, group.first, @group_size, group.members, edit sums, read)
  }

  for group in @parity {
    edit values = sums[group.first_row * row_size..][..group.size * row_size]
    transform.evaluate(edit values, group.first, group.size)
  }

  sums
}

// Reads a group of data, and leaves its polynomial in `polynomial`. On the way, each parity group
// gets its share from the parts that are as large as it is.
fn Encoder.absorb<E>(
  self,
  edit polynomial: [u8],
  first: Int,
  size: Size,
  members: [Member],
  edit sums: [u8],
  read: fn(Number, edit [u8]) fails E,
) {
  if members.is_empty() { return polynomial.fill(0) }
  if size == 1 {
    read(first - max_blocks, edit polynomial)
  } else {
    // Joining quarters is quicker, if no parity group needs the halves.
    parts = if size >= 4 and @parity.all(group => group.size != size / 2) { 4 } else { 2 }
    var rest = members
    for n in 0..parts {
      start = first + n * size / parts
      cut = rest.partition_point(member => member.number < start + size / parts)
      @absorb(
        edit polynomial.chunk(n, polynomial.size / parts),
        start,
        size / parts,
        rest[..cut],
        edit sums,
        read,
      )
      rest = rest[cut..]
    }

    if parts == 4 {
      transform.join_quarters(edit polynomial, first, size)
    } else {
      transform.join(edit polynomial, first, size)
    }
  }

  for group in @parity {
    if group.size != size { continue }
    edit sum = sums[group.first_row * (polynomial.size / size)..][..polynomial.size]
    rows.add_scaled(edit sum, polynomial, group.weight(first))
  }
}

// Works out the lost data blocks from the others, and from one parity block for each.
//
// What the other blocks leave unexplained of the parity is a square Cauchy matrix times the lost
// blocks. That matrix's inverse is its own transpose, with each row and each column scaled.
pub type Solver {
  pub readonly encoder: Encoder,
  lost: List<Group>,
  parity_scales: List<u16>,
  lost_scales: List<u16>,
}

pub fn Solver.new(numbers: [Number], found: [Number], lost: [Number]) -> Solver {
  require lost.size == numbers.size, lost.is_sorted()

  encoder = Encoder(numbers, found)
  (parity_points, lost_points) = (numbers.map(number => Int(number)), lost.map(data_point))
  Solver {
    lost: split_into_groups(lost_points, encoder.group_size, shrink: false),
    parity_scales: inverse_scales(parity_points, lost_points),
    lost_scales: inverse_scales(lost_points, parity_points),
    encoder,
  }
}

// Returns a band of the lost blocks, with `width` bytes of each in order. `read` fills a buffer
// with that band of a found block, and `read_parity` with that of a parity block.
pub fn Solver.solve<E>(
  self,
  width: Size,
  read: fn(Number, edit [u8]) fails E,
  read_parity: fn(Number, edit [u8]) fails E,
) -> List<u8> {
  row_size = width.round_up(rows.chunk_size)
  var scratch = List.filled(@encoder.group_size * row_size, u8(0))
  var band = @encoder.sum(edit scratch, (index, edit row) => read_row(index, width, edit row, read))

  // Replace each parity group's sums with the polynomial of what they leave unexplained.
  for group in @encoder.parity {
    edit values = band[group.first_row * row_size..][..group.size * row_size]
    edit unexplained = scratch[..row_size]
    var unused = 0
    for Member { position, number } in group.members {
      row = number - group.first
      read_row(number, width, edit unexplained, read_parity)
      rows.add(edit unexplained, values.chunk(row, row_size))
      values[unused * row_size..(row + 1) * row_size].fill(0)
      rows.add_scaled(edit values.chunk(row, row_size), unexplained, @parity_scales[position])
      unused = row + 1
    }

    values[unused * row_size..].fill(0)
    transform.interpolate(edit values, group.first, group.size)
  }

  var solved = List.filled(@encoder.count * row_size, u8(0))
  for group in @lost {
    scratch.fill(0)
    @emit(edit scratch, group.first, group.size, group.members, band, edit solved)
  }

  for position in 0..@encoder.count { keep_row(edit solved, position, position, width) }
  solved.truncate(@encoder.count * width)
  solved
}

// Adds the parity groups' shares to a group's polynomial, and evaluates it at just the members.
fn Solver.emit(
  self,
  edit polynomial: [u8],
  first: Int,
  size: Size,
  members: [Member],
  parity: [u8],
  edit solved: [u8],
) {
  width = polynomial.size / size
  for group in @encoder.parity {
    if group.size != size { continue }
    share = parity[group.first_row * width..][..polynomial.size]
    rows.add_scaled(edit polynomial, share, group.weight(first))
  }

  if size == 1 {
    position = members[0].position
    return rows.add_scaled(edit solved.chunk(position, width), polynomial, @lost_scales[position])
  }

  (half, middle) = (size / 2, polynomial.size / 2)
  cut = members.partition_point(member => member.number < first + half)
  if 0 < cut < members.size {
    transform.split(edit polynomial, first, size)
    @emit(edit polynomial[..middle], first, half, members[..cut], parity, edit solved)
    @emit(edit polynomial[middle..], first + half, half, members[cut..], parity, edit solved)
  } else {
    wanted = if cut == 0 { first + half } else { first }
    transform.narrow(edit polynomial, wanted, size)
    @emit(edit polynomial[..middle], wanted, half, members, parity, edit solved)
  }
}

// For each point on one side of a Cauchy matrix, the product of its differences from the other
// side's points, divided by the product of its differences from the rest of its own side.
fn inverse_scales(side: [Int], other_side: [Int]) -> List<u16> {
  parallel.map(
    side,
    number => field.exp(log_product(number, other_side) - log_product(number, side)),
  )
}

fn log_product(number: Int, others: [Int]) -> Int {
  others.sum(other => if other == number { 0 } else { field.log(point(number ^ other)) })
}
