// Puts the original together again, from the blocks that were found and from parity.
import cores
import sha256
import ./hashing { Piece }
import ./manifest { Layout, Manifest }
import ./parity { Count, Number, max_blocks }
import ./search { Places }
import ./workers { Resources }

pub type Outcome = complete | short_of_parity(Shortfall) | wrong_checksum

// `needed` more parity blocks would do. Making `count` of them from number `first` supplies those.
pub data Shortfall { needed: Count, first: Number, count: Count }

// Returns none if the parity blocks that are held, which all differ, are enough.
pub fn shortfall(lost: Count, held: [Number]) -> Shortfall? {
  claim (result is none) == (held.size >= lost)
  claim if result is some(short) { held.size + short.needed == lost }

  // The owner is never sent for blocks that can't be made, or that would leave the repair short.
  claim if result is some(short) { short.first + short.count <= 32768 }
  claim if result is some(short) {
    short.count == lost
      or (short.count == short.needed and every number in held { number < short.first })
  }

  if held.size >= lost { return none }
  needed = lost - held.size
  first = if held.max() is some(last) { last + 1 } else { 0 }
  if first + needed <= max_blocks {
    Shortfall { needed, first, count: needed }
  } else {
    Shortfall { needed, first: 0, count: lost }
  }
}

pub fn lost_blocks(places: Places) -> List<Number> {
  parity.consecutive(0, places.size).filter(index => places[index] is none)
}

// Works out the lost blocks from one parity block for each, a band at a time. It passes `add` each
// band in turn, with a row for each lost block. `read` fills a buffer from an offset of the copy,
// and `read_parity` from an offset of a parity block.
fn solve_bands<S: Owned, E: Copy>(
  layout: Layout,
  places: Places,
  numbers: [Number],
  resources: Resources,
  read: concurrent fn(Size, edit [u8]) fails E,
  read_parity: concurrent fn(Number, Size, edit [u8]) fails E,
  take initial: S,
  add: concurrent fn(edit S, Piece, [u8]) fails E,
) -> S {
  if numbers.is_empty() { return initial }

  found = parity.consecutive(0, places.size).filter(index => places[index] is not none)
  solver = parity.Solver(numbers, found, lost_blocks(places))
  cores.fold(
    resources.bands(layout.block_size, solver.encoder.rows_in_use()),
    :in_order,
    initial,
    band => {
      rows = solver.solve(
        band.size,
        (index, edit row) => {
          offset = places[index] else panic("only found blocks are read")
          layout.read_band(index, offset, band, edit row, read)
        },
        (number, edit row) => read_parity(number, band.start, edit row),
      )
      (band, rows)
    },
    (edit total, take solved) => add(edit total, solved.0, solved.1),
  )
}

// Returns the lost blocks, end to end.
pub fn solve<E: Copy>(
  layout: Layout,
  places: Places,
  numbers: [Number],
  resources: Resources,
  read: concurrent fn(Size, edit [u8]) fails E,
  read_parity: concurrent fn(Number, Size, edit [u8]) fails E,
) -> List<u8> {
  empty = List.filled(numbers.size * layout.block_size, u8(0))
  solve_bands(
    layout,
    places,
    numbers,
    resources,
    read,
    read_parity,
    empty,
    (edit blocks, band, rows) => {
      for n, row in rows.chunks(band.size) {
        blocks[n * layout.block_size + band.start..][..band.size].copy_from(row)
      }
    },
  )
}

// Passes each block to `write` with its offset, and returns whether they had the original's
// checksum.
pub fn assemble<E>(
  original: Manifest,
  places: Places,
  solved: [u8],
  read: fn(Size, edit [u8]) fails E,
  write: fn(Size, [u8]) fails E,
) -> Outcome {
  var whole = sha256.Sha256(), block = List<u8>(), solved_used = 0
  for index, place in places {
    size = original.layout.size_of(index)
    if place is some(offset) {
      block.grow_to(size, 0)
      read(offset, edit block[..size])
    } else {
      block = copy solved.chunk(solved_used, original.layout.block_size)
      solved_used += 1
    }

    whole.add(block[..size])
    write(original.layout.start(index), block[..size])
  }

  if whole.digest() == original.digest { :complete } else { :wrong_checksum }
}
