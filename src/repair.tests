import random
import ./manifest
import ./samples { manifest_of, noise }

test shortfall {
  0, []      => none
  2, [3, 9]  => none
  2, []      => Shortfall { needed: 2, first: 0, count: 2 }
  5, [3, 9]  => Shortfall { needed: 3, first: 10, count: 3 }
  2, [32766] => Shortfall { needed: 1, first: 32767, count: 1 }
  2, [32767] => Shortfall { needed: 1, first: 0, count: 2 }
}

fn read_from(bytes: [u8], at: Size, edit buffer: [u8]) {
  buffer.copy_from(bytes[at..at + buffer.size])
}

fn mend(
  file: [u8],
  damaged: [u8],
  places: Places,
  resources: Resources = Resources {},
  block_size: manifest.BlockSize = 64,
) -> (Outcome, List<u8>) {
  original = manifest_of(file, block_size)
  numbers = parity.consecutive(3, lost_blocks(places).size)
  blocks = samples.parity_of(file, numbers, block_size)
  solved = solve(
    original.layout,
    places,
    numbers,
    resources,
    (at, edit buffer) => read_from(damaged, at, edit buffer),
    (number, at, edit buffer) => read_from(blocks.chunk(number - 3, block_size), at, edit buffer),
  )

  var mended = List.filled(file.size, u8(0))
  outcome = assemble(
    original,
    places,
    solved,
    (at, edit buffer) => read_from(damaged, at, edit buffer),
    (at, bytes) => mended[at..at + bytes.size].copy_from(bytes),
  )
  (outcome, mended)
}

test "any damage is mended, given a parity block for each lost block" (seed: u32) {
  var rng = random.new(seed)
  file = samples.awkward_file(edit rng)
  damaged = samples.damage(edit rng, file)
  block_size = [64, 192][rng.below(2)]
  places: Places =
    file.chunks(block_size).map(block => damaged.find_bytes(block).map(at => Size(at)))
  expect mend(file, damaged, places, samples.any_resources(edit rng), block_size)
    == (:complete, file)
}

test "a block that was wrongly taken for a good one fails the whole file's checksum" {
  file = noise(192)
  expect mend(file, file, [0, 63, 128]).0 is :wrong_checksum
  expect mend(file, file, [0, 63, none]).0 is :wrong_checksum
}
