// Writes the blocks that were found, for a repair that's short of parity.
//
// The whole file's checksum can't vouch for a part of it. So each block is tested against its own
// hash as it's written, whatever the guide or the search said.
import ./disk
import ./manifest { Manifest, hash_of }
import ./parity { Number }
import ./repair
import ./search { Places }
import ./workers { Resources }

// The bytes at a found block's place don't have its hash.
pub data Spoiled { index: Number }

Spoiled is Shown {
  fn text(self) -> Text {
    "block {@index} has changed since it was found, so nothing was salvaged"
  }
}

// Makes the output a file of the original's size, with each found block at its own offset and zeros
// for the rest. `read` fills a buffer from an offset of the copies.
pub fn write_found<E: Copy>(
  original: Manifest,
  places: Places,
  resources: Resources,
  read: concurrent fn(Size, edit [u8]) fails E,
  output: disk.Output,
) {
  // All that's written is a found block, with that block's hash and at its offset.
  claim before disk.Output.write(_, at, bytes) {
    any index in 0..places.size {
      places[index] is not none
        and at == original.layout.start(index)
        and bytes.size == original.layout.size_of(index)
        and hash_of(bytes) == original.blocks[index].hash
    }
  }

  // The rest is zeros, up to the original's size.
  claim if succeeds {
    disk.Output.set_size(size: original.layout.file_size) returned _
  }

  output.set_size(original.layout.file_size)
  found = repair.found_blocks(places)
  _ = output.while_syncing(() => workers.map(resources.cores, found.size, (edit buffer, job) => {
    index = found[job]
    size = original.layout.size_of(index)
    buffer.grow_to(size, 0)
    read(places[index] else panic("only found blocks are read"), edit buffer[..size])
    if hash_of(buffer[..size]) != original.blocks[index].hash { fail Spoiled { index } }
    output.write(original.layout.start(index), buffer[..size])
  }))
}
