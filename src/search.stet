// Finds the original's blocks in a damaged copy, in one pass over it.
//
// The window is tried at every offset, and doesn't jump over a block that it has found. Blocks can
// overlap in a copy, as where a run of zeros has moved, and a jump would then miss a good one.
import parallel
import ./manifest { Fingerprint, Hash, Manifest, hash_of }
import ./rolling

// How many times a rolling checksum may match bytes with the wrong hash and still be looked for.
// Even once is very unlikely by chance. But such bytes can be made on purpose, and without a limit
// they could cost a whole block's hash at each offset.
const max_false_alarms = 3

// For each of the original's blocks, an offset at which the copy has it, or none if it's lost.
pub type Places = List<Size?>

// Looks for the blocks of one size.
type Finder {
  window: rolling.Window,
  // For each rolling checksum, the hashes that are still to be found.
  unfound: Map<u64, Set<Hash>> = Map(),
  // For each rolling checksum that's still looked for, how many more matches may be hashed.
  tries: Map<u64, Size> = Map(),
  found: Map<Hash, Size> = Map(),
}

fn Finder.new(size: Size, blocks: [Fingerprint]) -> Finder {
  var finder = Finder { window: rolling.Window(size) }
  for block in blocks {
    finder.unfound.get_or_insert(block.rolling, Set()).add(block.hash)
  }

  for sum, hashes in finder.unfound { finder.tries[sum] = hashes.size + max_false_alarms }
  finder
}

// Notes that the bytes at this offset have this fingerprint.
fn Finder.note(edit self, seen: Fingerprint, offset: Size) {
  edit hashes = @unfound.get(seen.rolling) else return
  if not hashes.has(seen.hash) { return }
  hashes.swap_remove(seen.hash)
  @found[seen.hash] = offset
  if hashes.is_empty() { _ = @tries.swap_remove(seen.rolling) }
}

// Looks in `bytes`, which begin at offset `start` of the copy.
fn Finder.slide(edit self, bytes: [u8], start: Size) {
  hits = @window.slide(bytes, @tries).entry_list()
  hashed = parallel.map(hits, hit => @hash_until_found(bytes, hit.key, hit.value))
  for n, hit in hits {
    @tries[hit.key] -= hashed[n].size
    if @tries[hit.key] == 0 { _ = @tries.swap_remove(hit.key) }
    for k, hash in hashed[n] {
      @note(Fingerprint { rolling: hit.key, hash }, start + hit.value[k])
    }
  }
}

// Hashes the window at each offset in turn, until all blocks with this checksum have been seen.
fn Finder.hash_until_found(self, bytes: [u8], sum: u64, offsets: [Size]) -> List<Hash> {
  var hashes = List<Hash>(), unseen = copy @unfound[sum]
  for offset in offsets {
    hash = hash_of(bytes[offset..offset + @window.size])
    hashes.push(hash)
    unseen.swap_remove(hash)
    if unseen.is_empty() { break }
  }

  hashes
}

// Returns where each block is in a copy of `copy_size` bytes, preferring the block's own offset.
// `read` fills a buffer from an offset of the copy, about `batch_size` bytes at a time. It's asked
// for each byte once, in order, and for less than a block besides.
pub fn find_blocks<E>(
  original: Manifest,
  copy_size: Size,
  batch_size: Size,
  read: fn(Size, edit [u8]) fails E,
) -> Places {
  layout = original.layout
  block_size = layout.block_size
  full_count = layout.file_size / block_size
  var finders: List<Finder> = [Finder(block_size, original.blocks[..full_count])]

  // A short last block needs a window of its own. It's usually still at the end, and finding it
  // there first saves sliding that window.
  if original.blocks.get(full_count) is some(last) {
    var tail = List.filled(layout.size_of(full_count), u8(0))
    finders.push(Finder(tail.size, [last]))
    if tail.size <= copy_size {
      read(copy_size - tail.size, edit tail)
      if hash_of(tail) == last.hash { finders[1].note(last, copy_size - tail.size) }
    }
  }

  // The buffer runs on past its batch, so that it holds every window that starts in the batch.
  var places: Places = List.filled(original.blocks.size, none), buffer = List<u8>()
  stride = max(batch_size.round_up(block_size), 2 * block_size)
  for start in 0..copy_size by stride {
    carried = max(buffer.size - stride, 0)
    buffer.copy_items(buffer.size - carried, 0, carried)
    size = min(stride + block_size - 1, copy_size - start)
    buffer.grow_to(size, 0)
    buffer.truncate(size)
    read(start + carried, edit buffer[carried..])

    for index in blocks_in_place(original, start / block_size, buffer.first_items(stride)) {
      places[index] = layout.start(index)
      finders[Int(index == full_count)].note(original.blocks[index], layout.start(index))
    }

    for edit finder in finders {
      finder.slide(buffer.first_items(stride + finder.window.size - 1), start)
    }
  }

  for index, block in original.blocks {
    if places[index] is none {
      places[index] = finders[Int(index == full_count)].found.get(block.hash)
    }
  }

  places
}

// Lists the blocks that are at their own offsets in a batch that begins where block `first` should.
fn blocks_in_place(original: Manifest, first: Size, batch: [u8]) -> List<Int> {
  block_size = original.layout.block_size
  var indexes = List<Int>()
  for index in first..min(first + batch.size.ceil_div(block_size), original.blocks.size) {
    indexes.push(index)
  }

  parallel.filter(indexes, index => {
    at = (index - first) * block_size
    bytes = batch.slice(at, at + original.layout.size_of(index)) else return false
    hash_of(bytes) == original.blocks[index].hash
  })
}
