// Puts the original together again, from the blocks that were found and from parity.
import cores
import sha256
import ./guide { Candidate, Guide }
import ./hashing { Piece }
import ./manifest { Layout, Manifest }
import ./parity { Count, Number, max_blocks }
import ./search { Places, Survey }
import ./workers { Resources }

pub type Outcome = complete | short_of_parity(Shortfall) | wrong_checksum

// `needed` more parity blocks would do. Making `count` of them from number `first` supplies those.
pub data Shortfall { needed: Count, first: Number, count: Count }

// Returns none if the parity blocks that are held are enough.
pub fn shortfall(lost: Count, held: [Number]) -> Shortfall? {
  proved require parity.is_rising(held)
  claim (result is none) == (held.size >= lost)
  claim if result is some(short) { held.size + short.needed == lost }

  // The owner is never sent for blocks that can't be made, or that would leave the repair short.
  claim if result is some(short) { short.first + short.count <= 32768 }
  claim if result is some(short) {
    short.count == lost
      or (short.count == short.needed and every number in held { number < short.first })
  }

  if held.size >= lost { return none }
  needed = lost - held.size
  first = if held.max() is some(last) { last + 1 } else { 0 }
  if first + needed <= max_blocks {
    Shortfall { needed, first, count: needed }
  } else {
    Shortfall { needed, first: 0, count: lost }
  }
}

pub fn lost_blocks(places: Places) -> List<Number> {
  claim result.size == places.count(place => place is none)
  claim every index: Number {
    result.has(index) == (index < places.size and places[index] is none)
  }

  parity.consecutive(0, places.size).filter(index => places[index] is none)
}

fn found_blocks(places: Places) -> List<Number> {
  claim every index: Number {
    result.has(index) == (index < places.size and places[index] is not none)
  }

  parity.consecutive(0, places.size).filter(index => places[index] is not none)
}

// Passes `write` each part of the original that the search hasn't, with its offset, and returns
// whether the whole has the original's checksum. `numbers` has a parity block's for each lost
// block. `read` fills a buffer from an offset of the copy, and `read_parity` from one of a parity
// block.
pub fn rebuild<E: Copy>(
  original: Manifest,
  guide: read Guide?,
  survey: Survey,
  numbers: [Number],
  resources: Resources,
  read: concurrent fn(Size, edit [u8]) fails E,
  read_parity: concurrent fn(Number, Size, edit [u8]) fails E,
  write: concurrent fn(Size, [u8]) fails E,
) -> Outcome {
  is_right = if guide is some(links) {
    link_found(original, links, survey, resources, read, write)
      and link_lost(original, links, survey.places, numbers, resources, read, read_parity, write)
  } else {
    solved = solve(original.layout, survey.places, numbers, resources, read, read_parity)
    assemble(original, survey.places, solved, read, write)
  }

  if is_right { :complete } else { :wrong_checksum }
}

// Writes the blocks that the search found but didn't link, and returns whether they're all linked.
fn link_found<E: Copy>(
  original: Manifest,
  guide: Guide,
  survey: Survey,
  resources: Resources,
  read: concurrent fn(Size, edit [u8]) fails E,
  write: concurrent fn(Size, [u8]) fails E,
) -> Bool {
  layout = original.layout
  indexes = found_blocks(survey.places).filter(index => not survey.linked[index])
  per_batch = resources.batch_blocks(layout.block_size)
  counts = workers.map(resources.cores, indexes.size.ceil_div(per_batch), (edit buffer, job) => {
    var candidates = List<Candidate>(), pieces = Map<(Size, Size), Piece>(), end = 0
    for index in indexes.chunk_up_to(job, per_batch) {
      offset = survey.places[index] else panic("only found blocks are read")
      size = layout.size_of(index)

      // Twins are read once.
      if not pieces.has((offset, size)) {
        buffer.grow_to(end + size, 0)
        read(offset, edit buffer[end..end + size])
        pieces[(offset, size)] = Piece { start: end, size }
        end += size
      }

      candidates.push(Candidate { index, piece: pieces[(offset, size)] })
    }

    linked = guide.link(original, resources.hashing, buffer, candidates)
    for Candidate { index, piece } in linked {
      write(layout.start(index), buffer[piece.start..][..piece.size])
    }

    linked.size
  })

  counts.sum() == indexes.size
}

// Writes the lost blocks as they're solved for, and returns whether they're all linked.
fn link_lost<E: Copy>(
  original: Manifest,
  guide: Guide,
  places: Places,
  numbers: [Number],
  resources: Resources,
  read: concurrent fn(Size, edit [u8]) fails E,
  read_parity: concurrent fn(Number, Size, edit [u8]) fails E,
  write: concurrent fn(Size, [u8]) fails E,
) -> Bool {
  layout = original.layout
  lost = lost_blocks(places)
  before = lost.map(index => guide.hash_before(layout, index))
  after = solve_bands(
    layout,
    places,
    numbers,
    resources,
    read,
    read_parity,
    before,
    (edit hashes, band, rows) => {
      pieces = List.filled_by(lost.size, n => Piece {
        start: n * band.size,
        size: layout.size_in_band(lost[n], band),
      })

      hashing.add_each(resources.hashing, edit hashes, rows, pieces)
      for n, piece in pieces {
        if piece.size > 0 {
          write(layout.start(lost[n]) + band.start, rows[piece.start..][..piece.size])
        }
      }
    },
  )

  for n, index in lost {
    if not guide.is_hash_after(original, index, after[n]) { return false }
  }

  true
}

// Works out the lost blocks from one parity block for each, a band at a time. It passes `add` each
// band in turn, with a row for each lost block.
fn solve_bands<S: Owned, E: Copy>(
  layout: Layout,
  places: Places,
  numbers: [Number],
  resources: Resources,
  read: concurrent fn(Size, edit [u8]) fails E,
  read_parity: concurrent fn(Number, Size, edit [u8]) fails E,
  take initial: S,
  add: concurrent fn(edit S, Piece, [u8]) fails E,
) -> S {
  if numbers.is_empty() { return initial }

  solver = parity.Solver(numbers, found_blocks(places), lost_blocks(places))
  cores.fold(
    resources.bands(layout.block_size, solver.encoder.rows_in_use()),
    :in_order,
    initial,
    band => {
      rows = solver.solve(
        band.size,
        (index, edit row) => {
          offset = places[index] else panic("only found blocks are read")
          layout.read_band(index, offset, band, edit row, read)
        },
        (number, edit row) => read_parity(number, band.start, edit row),
      )
      (band, rows)
    },
    (edit total, take solved) => add(edit total, solved.0, solved.1),
  )
}

// Returns the lost blocks, end to end.
fn solve<E: Copy>(
  layout: Layout,
  places: Places,
  numbers: [Number],
  resources: Resources,
  read: concurrent fn(Size, edit [u8]) fails E,
  read_parity: concurrent fn(Number, Size, edit [u8]) fails E,
) -> List<u8> {
  empty = List.filled(numbers.size * layout.block_size, u8(0))
  solve_bands(
    layout,
    places,
    numbers,
    resources,
    read,
    read_parity,
    empty,
    (edit blocks, band, rows) => {
      for n, row in rows.chunks(band.size) {
        blocks[n * layout.block_size + band.start..][..band.size].copy_from(row)
      }
    },
  )
}

// Passes each block to `write` with its offset, and returns whether they had the original's
// checksum.
fn assemble<E>(
  original: Manifest,
  places: Places,
  solved: [u8],
  read: fn(Size, edit [u8]) fails E,
  write: fn(Size, [u8]) fails E,
) -> Bool {
  var whole = sha256.Sha256(), block = List<u8>(), solved_used = 0
  for index, place in places {
    size = original.layout.size_of(index)
    if place is some(offset) {
      block.grow_to(size, 0)
      read(offset, edit block[..size])
    } else {
      block = copy solved.chunk(solved_used, original.layout.block_size)
      solved_used += 1
    }

    whole.add(block[..size])
    write(original.layout.start(index), block[..size])
  }

  whole.digest() == original.digest
}
