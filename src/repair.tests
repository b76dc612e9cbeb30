import random
import ./manifest
import ./samples { manifest_of, noise }

test shortfall {
  0, []      => none
  2, [3, 9]  => none
  2, []      => Shortfall { needed: 2, first: 0, count: 2 }
  5, [3, 9]  => Shortfall { needed: 3, first: 10, count: 3 }
  2, [32766] => Shortfall { needed: 1, first: 32767, count: 1 }
  2, [32767] => Shortfall { needed: 1, first: 0, count: 2 }
}

fn read_from(bytes: [u8], at: Size, edit buffer: [u8]) {
  buffer.copy_from(bytes[at..at + buffer.size])
}

locked port Mended = samples.Canvas

fn mend(
  file: [u8],
  damaged: [u8],
  places: Places,
  has_guide: Bool,
  resources: Resources = Resources {},
  block_size: manifest.BlockSize = 64,
) -> (Outcome, List<u8>) {
  numbers = parity.consecutive(3, lost_blocks(places).size)
  blocks = samples.parity_of(file, numbers, block_size)
  guide: Guide? = if has_guide { samples.guide_of(file, block_size) } else { none }
  with Mended = samples.Canvas(file.size) {
    outcome = rebuild(
      manifest_of(file, block_size),
      guide,
      Survey { places, links: [] },
      numbers,
      resources,
      (at, edit buffer) => read_from(damaged, at, edit buffer),
      (number, at, edit buffer) => read_from(blocks.chunk(number - 3, block_size), at, edit buffer),
      part => Mended.write(part.at, part.bytes),
    )
    (outcome, Mended.contents())
  }
}

test "any damage is mended, given a parity block for each lost block" (seed: u32, has_guide: Bool) {
  var rng = random.new(seed)
  file = samples.awkward_file(edit rng)
  damaged = samples.damage(edit rng, file)
  block_size = [64, 192][rng.below(2)]
  places: Places =
    file.chunks(block_size).map(block => damaged.find_bytes(block).map(at => Size(at)))
  resources = samples.any_resources(edit rng)
  expect mend(file, damaged, places, has_guide, resources, block_size) == (:complete, file)
}

test "a short last block may end before a band begins" {
  file = noise(200)
  places: Places = each([none, 192], [0, none])
  resources = Resources { cores: 3 }
  expect mend(file, file, places, each(false, true), resources, 192) == (:complete, file)
}

test "a block that was wrongly taken for a good one fails the whole file's checksum" {
  file = noise(192)
  has_guide = each(false, true)
  expect mend(file, file, [0, 63, 128], has_guide).0 is :wrong_checksum
  expect mend(file, file, [0, 63, none], has_guide).0 is :wrong_checksum
}
