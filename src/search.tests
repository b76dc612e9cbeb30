import random
import ./samples { manifest_of, noise }

type Meter { bytes: Size = 0 }

fn Meter.add(edit self, size: Size) { @bytes += size }
fn Meter.total(self) -> Size { @bytes }

locked port Reads = Meter { add, total }

// Searches a copy that's in memory, and checks that it takes one pass.
fn search(original: Manifest, damaged: [u8], batch_size: Size = 1 << 20) -> Places {
  with Reads = Meter {} {
    resources = Resources { cores: 3, batch_size, hashing: :side_by_side }
    places = find_blocks(original, damaged.size, resources, (at, edit buffer) => {
      buffer.copy_from(damaged[at..at + buffer.size])
      Reads.add(buffer.size)
    })

    expect Reads.total() < damaged.size + damaged.size / 64 + original.layout.block_size
    places
  }
}

test "a block is found exactly when the copy has its bytes somewhere" (seed: u32) {
  var rng = random.new(seed)
  file = samples.awkward_file(edit rng)
  damaged = samples.damage(edit rng, file)
  places = search(manifest_of(file), damaged, rng.between(1, 600))
  for index, block in file.chunks(64) {
    expect (places[index] is not none) == damaged.contains(block)
    if places[index] is some(offset) { expect damaged[offset..].starts_with(block) }
    if damaged.slice(64 * index, 64 * index + block.size) == block {
      expect places[index] == 64 * index
    }
  }
}

test "every block is found after a shift of any size, across the edges of batches" {
  file = noise(3 * 64 + 10)
  for shift in 0..140 {
    places = search(manifest_of(file), concat([noise(shift, 1), file, "more"]), 128)
    expect places == [shift, shift + 64, shift + 128, shift + 192]
  }
}

test "every block is found across the edges of spans, and at the first place that has it" {
  file = noise(130 * 64)
  shift = each(1, 63, 64, 65)
  places = search(manifest_of(file), concat([noise(shift, 1), file, file]), each(128, 192))
  expect places == List.filled_by(130, index => Size.of(shift + 64 * index))
}

test "a block that overlaps an earlier match is found" {
  zeros = List.filled(64, u8(0))
  file = concat([zeros, zeros[..40], noise(24)])
  expect search(manifest_of(file), file[30..]) == [0, 34]
}

// Without a limit on false alarms, this would hash 64 GiB.
test "a checksum that matches everywhere with the wrong hash doesn't slow the search" {
  var forged = manifest_of(noise(1 << 18), 1 << 18)
  forged.blocks[0].rolling = 0
  expect search(forged, List.filled(1 << 19, u8(0))) == [none]
}

test "blocks with the same rolling checksum are told apart" {
  // Bytes that end in their own checksum have the checksum 0.
  blocks = List.filled_by(6, n => concat([noise(56, n), rolling.checksum(noise(56, n)).le_bytes()]))
  original = manifest_of(blocks[..5].flatten())
  expect original.blocks.all(block => block.rolling == 0)
  damaged = concat(["x", blocks[5], blocks[4], blocks[3], blocks[1], blocks[0]])
  expect search(original, damaged) == [257, 193, none, 129, 65]
}
