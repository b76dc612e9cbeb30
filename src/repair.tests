import random
import ./copies { Copies }
import ./manifest
import ./samples { InMemory, manifest_of, noise }

test shortfall {
  0, []      => none
  2, [3, 9]  => none
  2, []      => Shortfall { needed: 2, first: 0, count: 2 }
  5, [3, 9]  => Shortfall { needed: 3, first: 10, count: 3 }
  2, [32766] => Shortfall { needed: 1, first: 32767, count: 1 }
  2, [32767] => Shortfall { needed: 1, first: 0, count: 2 }
}

locked port Mended = samples.Canvas

fn expect_link_for_each_block(links: [Link], layout: Layout) {
  var pieces = links.map(link => Stretch { start: link.start, end: link.end })
  pieces.dedup()
  expect pieces == stretch.cut(layout.file_size, layout.block_size)
}

// Searches and rebuilds, with a guide and parity that were made for these files.
fn search_and_mend(
  file: [u8],
  damaged: [u8],
  guide_source: [u8],
  parity_source: [u8],
  resources: Resources,
  block_size: manifest.BlockSize,
) -> (Outcome, List<u8>) {
  original = manifest_of(file, block_size)
  guide = samples.guide_of(guide_source, block_size)
  with Mended = samples.Canvas(file.size) {
    survey = search.find_blocks(
      original,
      guide,
      Copies([damaged.size]),
      resources,
      (at, edit buffer) => buffer.copy_from(damaged[at..at + buffer.size]),
      part => Mended.write(part.at, part.bytes),
    )

    numbers = parity.consecutive(0, lost_blocks(survey.places).size)
    blocks = samples.parity_of(parity_source, numbers, block_size)
    inputs = InMemory { damaged, parity: blocks, block_size }
    (outcome, links) = rebuild(
      original,
      guide,
      survey.links,
      Plan { layout: original.layout, places: survey.places, numbers, resources },
      (source, at, edit buffer) => inputs.read(source, at, edit buffer),
      part => Mended.write(part.at, part.bytes),
    )

    if outcome is :complete { expect_link_for_each_block(links, original.layout) }
    (outcome, Mended.contents())
  }
}

fn mend(
  file: [u8],
  damaged: [u8],
  places: Places,
  has_guide: Bool,
  resources: Resources = Resources {},
  block_size: manifest.BlockSize = 64,
) -> (Outcome, List<u8>) {
  numbers = parity.consecutive(3, lost_blocks(places).size)
  blocks = samples.parity_of(file, numbers, block_size)
  inputs = InMemory { damaged, parity: blocks, first_number: 3, block_size }
  original = manifest_of(file, block_size)
  guide: Guide? = if has_guide { samples.guide_of(file, block_size) } else { none }
  with Mended = samples.Canvas(file.size) {
    (outcome, links) = rebuild(
      original,
      guide,
      [],
      Plan { layout: original.layout, places, numbers, resources },
      (source, at, edit buffer) => inputs.read(source, at, edit buffer),
      part => Mended.write(part.at, part.bytes),
    )

    if outcome is :complete { expect_link_for_each_block(links, original.layout) }
    (outcome, Mended.contents())
  }
}

test "any damage is mended, given a parity block for each lost block" (seed: u32, has_guide: Bool) {
  var rng = random.new(seed)
  file = samples.awkward_file(edit rng)
  damaged = samples.damage(edit rng, file)
  block_size = [64, 192][rng.below(2)]
  places: Places =
    file.chunks(block_size).map(block => damaged.find_bytes(block).map(at => Size(at)))
  resources = samples.any_resources(edit rng)
  expect mend(file, damaged, places, has_guide, resources, block_size) == (:complete, file)
}

test "with no guide, lost blocks that don't fit in memory are mended a few at a time" {
  file = noise(6 * 64 + 10)
  places: Places = [none, 64, none, none, none, 320, none]
  resources = Resources { row_memory: 64 * each(0..7) }
  expect mend(file, file, places, false, resources) == (:complete, file)
}

test "a short last block may end before a band begins" {
  file = noise(200)
  places: Places = each([none, 192], [0, none])
  resources = Resources { cores: 3 }
  expect mend(file, file, places, each(false, true), resources, 192) == (:complete, file)
}

test "a block that was wrongly taken for a good one fails the whole file's checksum" {
  file = noise(192)
  has_guide = each(false, true)
  expect mend(file, file, [0, 63, 128], has_guide).0 is :wrong_checksum
  expect mend(file, file, [0, 63, none], has_guide).0 is :wrong_checksum
}

test "only the original is called complete, whichever inputs come from another file" (seed: u32) {
  var rng = random.new(seed)
  block_size = [64, 1344][rng.below(2)]
  file = samples.awkward_file(edit rng, block_size) + [1]
  var other = copy file
  other[rng.below(file.size)] ^= 1

  sources = List.filled_by(3, _ => if rng.chance(0.3) { other } else { file })
  damaged = samples.damage(edit rng, sources[0], block_size)
  resources = samples.any_resources(edit rng)
  (outcome, written) = search_and_mend(file, damaged, sources[1], sources[2], resources, block_size)
  if outcome is :complete { expect written == file }
  if sources[1] == file and sources[2] == file { expect outcome is :complete }
}

test "cores that find the same blocks at the same time write the original" {
  file = concat([noise(2 * 2048), [u8(0); 2048], noise(100, 1)])

  // The second copy of the file is in another span.
  damaged = concat(["x", file, List.filled(64 * 2048, u8(7)), file])
  resources = Resources { cores: 2, batch_size: 1 << 16 }
  simulate(only: [], () => {
    expect search_and_mend(file, damaged, file, file, resources, 2048) == (:complete, file)
  })
}

test "a block that's solved from wrong parity fails the whole file's checksum" {
  file = noise(192)
  lost = 64 * each(0..3)
  damaged = concat([file[..lost], file[lost + 64..]])
  expect search_and_mend(file, damaged, file, noise(192, 1), Resources {}, 64).0 is :wrong_checksum
}
