// Puts the original together again, from the blocks that were found and from parity.
import sha256
import ./manifest { Layout, Manifest }
import ./parity { Count, Number, max_blocks }
import ./search { Places }

pub type Outcome = complete | short_of_parity(Shortfall) | wrong_checksum

// `needed` more parity blocks would do. Making `count` of them from number `first` supplies those.
pub data Shortfall { needed: Count, first: Number, count: Count }

// Returns none if the parity blocks that are held, which all differ, are enough.
pub fn shortfall(lost: Count, held: [Number]) -> Shortfall? {
  claim (result is none) == (held.size >= lost)
  claim if result is some(short) { held.size + short.needed == lost }

  // The owner is never sent for blocks that can't be made, or that would leave the repair short.
  claim if result is some(short) { short.first + short.count <= 32768 }
  claim if result is some(short) {
    short.count == lost
      or (short.count == short.needed and every number in held { number < short.first })
  }

  if held.size >= lost { return none }
  needed = lost - held.size
  first = if held.max() is some(last) { last + 1 } else { 0 }
  if first + needed <= max_blocks {
    Shortfall { needed, first, count: needed }
  } else {
    Shortfall { needed, first: 0, count: lost }
  }
}

pub fn lost_blocks(places: Places) -> List<Number> {
  parity.consecutive(0, places.size).filter(index => places[index] is none)
}

// Works out the lost blocks, in order, from one parity block for each. `read` fills a buffer from
// an offset of the copy.
pub fn solve<E>(
  layout: Layout,
  places: Places,
  numbers: [Number],
  parity_blocks: [List<u8>],
  batch_size: Size,
  read: fn(Size, edit [u8]) fails E,
) -> parity.Blocks {
  var encoder = parity.Encoder(numbers, layout.block_size), buffer = List<u8>()
  lost = lost_blocks(places)
  if lost.is_empty() { return encoder.finish() }

  found = parity.consecutive(0, places.size).filter(index => places[index] is not none)
  for indexes in encoder.batches(found, batch_size) {
    size = indexes.size * layout.block_size
    buffer.grow_to(size, 0)
    for n, index in indexes {
      offset = places[index] else panic("only found blocks are batched")
      edit block = buffer.chunk(n, layout.block_size)
      read(offset, edit block[..layout.size_of(index)])
      block[layout.size_of(index)..].fill(0)
    }

    encoder.add(indexes, buffer[..size])
  }

  encoder.solve(parity_blocks, lost)
}

// Passes each block to `write` with its offset, and returns whether they had the original's
// checksum.
pub fn assemble<E>(
  original: Manifest,
  places: Places,
  solved: parity.Blocks,
  read: fn(Size, edit [u8]) fails E,
  write: fn(Size, [u8]) fails E,
) -> Outcome {
  var whole = sha256.Sha256(), block = List<u8>(), solved_used = 0
  for index, place in places {
    size = original.layout.size_of(index)
    if place is some(offset) {
      block.grow_to(size, 0)
      read(offset, edit block[..size])
    } else {
      block = solved.get(solved_used)
      solved_used += 1
    }

    whole.add(block[..size])
    write(original.layout.start(index), block[..size])
  }

  if whole.digest() == original.digest { :complete } else { :wrong_checksum }
}
