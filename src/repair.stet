// Puts the original together again, from the blocks that were found and from parity.
import cores
import ./chain { Link, Part }
import ./guide { Candidate, Guide }
import ./hashing
import ./manifest { Layout, Manifest }
import ./parity { Count, Number, max_blocks }
import ./search { Places }
import ./stretch { Stretch }
import ./workers { Resources }

pub type Outcome = complete | short_of_parity(Shortfall) | wrong_checksum

// `needed` more parity blocks would do. Making `count` of them from number `first` supplies those.
pub data Shortfall { needed: Count, first: Number, count: Count }

// Returns none if the parity blocks that are held are enough.
pub fn shortfall(lost: Count, held: [Number]) -> Shortfall? {
  proved require parity.is_rising(held)
  claim (result is none) == (held.size >= lost)
  claim if result is some(short) { held.size + short.needed == lost }

  // The owner is never sent for blocks that can't be made, or that would leave the repair short.
  claim if result is some(short) { short.first + short.count <= 32768 }
  claim if result is some(short) {
    short.count == lost
      or (short.count == short.needed and every number in held { number < short.first })
  }

  if held.size >= lost { return none }
  needed = lost - held.size
  first = if held.max() is some(last) { last + 1 } else { 0 }
  if first + needed <= max_blocks {
    Shortfall { needed, first, count: needed }
  } else {
    Shortfall { needed, first: 0, count: lost }
  }
}

pub fn lost_blocks(places: Places) -> List<Number> {
  claim result.size == places.count(place => place is none)
  claim every index: Number {
    result.has(index) == (index < places.size and places[index] is none)
  }

  parity.consecutive(0, places.size).filter(index => places[index] is none)
}

pub fn found_blocks(places: Places) -> List<Number> {
  claim every index: Number {
    result.has(index) == (index < places.size and places[index] is not none)
  }

  parity.consecutive(0, places.size).filter(index => places[index] is not none)
}

// What a repair reads: the copies laid end to end, or one parity block. Each `read` in this module
// fills a buffer from an offset of one of them.
pub type Source = copies | parity(Number)

// How the original is to be put together. `numbers` has a parity block's for each lost block.
pub data Plan { layout: Layout, places: Places, numbers: List<Number>, resources: Resources }

// Passes `write` each part of the original that the search hasn't, which left the links `written`.
// Returns whether the whole has the original's checksum, and the links that were checked, each of
// which spans a block.
pub fn rebuild<E: Copy>(
  original: Manifest,
  guide: read Guide?,
  written: [Link],
  plan: Plan,
  read: concurrent fn(Source, Size, edit [u8]) fails E,
  write: concurrent fn(Part) fails E,
) -> (Outcome, List<Link>) {
  claim if succeeds and result.0 is :complete and hashing.std_follows_spec() {
    chain.is_original(result.1, original)
  }

  // What the search wrote isn't taken on trust. The claim above would hold even if some of its
  // links were left out, so these two add that they're all in a list that passed the check.
  claim if succeeds and result.0 is :complete and hashing.std_follows_spec() {
    any chain.is_whole(checked, _) returned true { chain.is_original(checked, original) }
  }

  claim before chain.is_whole(checked, _) {
    every link in written {
      any other in checked { other == link }
    }
  }

  var links = copy written
  if guide is some(known) {
    links.append(plan.link_found(original, known, written, read, write))
    links.append(plan.link_lost(known, read, write))
  } else {
    plan.each_block(read, (_, block) => {
      empty = if links.last() is some(last) { last.next() } else { Link.at_file_start() }
      links.push(empty.hash(block).write(write))
    })
  }

  links.sort_by_int(link => link.start)
  outcome: Outcome = if chain.is_whole(links, original) { :complete } else { :wrong_checksum }
  (outcome, links)
}

// Writes the blocks that the search found but didn't link, and returns the links of the right ones.
fn Plan.link_found<E: Copy>(
  self,
  original: Manifest,
  guide: Guide,
  written: [Link],
  read: concurrent fn(Source, Size, edit [u8]) fails E,
  write: concurrent fn(Part) fails E,
) -> List<Link> {
  starts = Set.of(written.map(link => link.start))
  indexes = found_blocks(@places).filter(index => not starts.has(@layout.start(index)))
  per_batch = @resources.batch_blocks(@layout.block_size)
  batches = workers.map(@resources.cores, indexes.size.ceil_div(per_batch), (edit buffer, job) => {
    var candidates = List<Candidate>(), pieces = Map<(Size, Size), Stretch>(), end = 0
    for index in indexes.chunk_up_to(job, per_batch) {
      offset = @places[index] else panic("only found blocks are read")
      size = @layout.size_of(index)

      // Twins are read once.
      if not pieces.has((offset, size)) {
        buffer.grow_to(end + size, 0)
        read(:copies, offset, edit buffer[end..end + size])
        pieces[(offset, size)] = Stretch.sized(end, size)
        end += size
      }

      candidates.push(Candidate { index, piece: pieces[(offset, size)] })
    }

    guide.link(original, @resources.hashing, buffer, candidates, write).map(((_, link)) => link)
  })

  batches.flatten()
}

// Writes the lost blocks as they're solved for, and returns their links.
fn Plan.link_lost<E: Copy>(
  self,
  guide: Guide,
  read: concurrent fn(Source, Size, edit [u8]) fails E,
  write: concurrent fn(Part) fails E,
) -> List<Link> {
  lost = lost_blocks(@places)
  empty = lost.map(index => guide.link_before(@layout, index))
  @solve_bands(read, empty, (edit links, band, rows) => {
    pieces = List.filled_by(
      lost.size,
      n => Stretch.sized(n * band.size(), @layout.size_in_band(lost[n], band)),
    )

    links =
      chain.hash_each(@resources.hashing, links, rows, pieces).map(hashed => hashed.write(write))
  })
}

// Works out the lost blocks from one parity block for each, a band at a time. It passes `add` each
// band in turn, with a row for each lost block.
fn Plan.solve_bands<S: Owned, E: Copy>(
  self,
  read: concurrent fn(Source, Size, edit [u8]) fails E,
  take initial: S,
  add: concurrent fn(edit S, Stretch, [u8]) fails E,
) -> S {
  if @numbers.is_empty() { return initial }

  solver = parity.Solver(@numbers, found_blocks(@places), lost_blocks(@places))
  cores.fold(
    @resources.bands(@layout.block_size, solver.encoder.rows_in_use()),
    :in_order,
    initial,
    band => {
      rows = solver.solve(
        band.size(),
        (index, edit row) => {
          offset = @places[index] else panic("only found blocks are read")
          @layout.read_band(index, offset, band, edit row, (at, edit buffer) => {
            read(:copies, at, edit buffer)
          })
        },
        (number, edit row) => read(:parity(number), band.start, edit row),
      )
      (band, rows)
    },
    (edit total, take solved) => add(edit total, solved.0, solved.1),
  )
}

// Returns the lost blocks after the first `skipped`, end to end, or as many as fit in memory.
fn Plan.solve<E: Copy>(
  self,
  skipped: Size,
  read: concurrent fn(Source, Size, edit [u8]) fails E,
) -> List<u8> {
  block_size = @layout.block_size
  count = (@resources.row_memory / block_size).clamp(1, @numbers.size - skipped)
  @solve_bands(read, List.filled(count * block_size, u8(0)), (edit blocks, band, rows) => {
    for n in 0..count {
      row = rows.chunk(skipped + n, band.size())
      blocks[n * block_size + band.start..][..band.size()].copy_from(row)
    }
  })
}

// Passes `f` each block in order, with its index.
pub fn Plan.each_block<E: Copy>(
  self,
  read: concurrent fn(Source, Size, edit [u8]) fails E,
  f: fn(Size, [u8]) fails E,
) {
  var block = List<u8>(), solved = List<u8>(), skipped = 0, lost_passed = 0
  for index, place in @places {
    size = @layout.size_of(index)
    if place is some(offset) {
      block.grow_to(size, 0)
      read(:copies, offset, edit block[..size])
    } else {
      if lost_passed == skipped + solved.size / @layout.block_size {
        skipped = lost_passed
        solved = []  // So that two rounds' blocks are never in memory together.
        solved = @solve(skipped, read)
      }

      block = copy solved.chunk(lost_passed - skipped, @layout.block_size)
      lost_passed += 1
    }

    f(index, block[..size])
  }
}
