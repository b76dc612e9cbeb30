import random
import ./manifest { BlockSize }
import ./samples { manifest_of, noise }

type Meter { bytes: Size = 0 }

fn Meter.add(edit self, size: Size) { @bytes += size }
fn Meter.total(self) -> Size { @bytes }

locked port Reads = Meter { add, total }

locked port Written = samples.Canvas

fn survey(original: Manifest, guide: Guide?, damaged: [u8], batch_size: Size) -> Places {
  survey_all(original, guide, [copy damaged], batch_size)
}

// Searches copies that are in memory. Checks that it takes one pass, and writes just what it links.
fn survey_all(original: Manifest, guide: Guide?, pieces: [List<u8>], batch_size: Size) -> Places {
  layout = original.layout
  damaged = pieces.flatten()
  with Reads = Meter {}, Written = samples.Canvas(layout.file_size) {
    found = find_blocks(
      original,
      guide,
      Copies(pieces.map(piece => piece.size)),
      Resources { cores: 3, batch_size, hashing: :side_by_side },
      (at, edit buffer) => {
        buffer.copy_from(damaged[at..at + buffer.size])
        Reads.add(buffer.size)
      },
      part => Written.write(part.at, part.bytes),
    )

    expect Reads.total()
      < damaged.size + damaged.size / 64 + min(pieces.size, 2) * layout.block_size
    expect Written.write_count() == found.links.size
    for index, block in Written.contents().chunks(layout.block_size) {
      expected = if found.links.any(link => link.start == layout.start(index)) {
        original.blocks[index].hash
      } else {
        hash_of(List.filled(block.size, u8(0)))
      }

      expect hash_of(block) == expected
    }

    found.places
  }
}

// Searches without a guide and with one.
fn search(
  file: [u8],
  damaged: [u8],
  batch_size: Size = 1 << 20,
  block_size: BlockSize = 64,
) -> List<Places> {
  original = manifest_of(file, block_size)
  [
    survey(original, none, damaged, batch_size),
    survey(original, samples.guide_of(file, block_size), damaged, batch_size),
  ]
}

// Checks each block's place against a plain search of one copy after another.
fn expect_pooled(file: [u8], pieces: [List<u8>], batch_size: Size, block_size: BlockSize) {
  joined = pieces.flatten()
  guide: Guide? = samples.guide_of(file, block_size)
  for known in [none, guide] {
    places = survey_all(manifest_of(file, block_size), known, pieces, batch_size)
    for index, block in file.chunks(block_size) {
      if places[index] is some(offset) { expect joined[offset..].starts_with(block) }
      position = pieces.find_where(piece => piece.contains(block)) else {
        expect (places[index] is not none) == joined.contains(block)
        continue
      }

      piece = pieces[position]
      offset = (places[index] else panic("a copy has it")) - pieces[..position].flatten().size
      expect piece.slice(offset, offset + block.size) == block
      if piece.slice(block_size * index, block_size * index + block.size) == block {
        expect offset == block_size * index
      } else if block.size < block_size and piece.ends_with(block) {
        expect offset == piece.size - block.size
      } else if file.chunks(block_size).list().count(other => other == block) == 1 {
        expect offset == piece.find_bytes(block)
      }
    }
  }
}

fn expect_exact(file: [u8], damaged: [u8], batch_size: Size, block_size: BlockSize) {
  expect_pooled(file, [copy damaged], batch_size, block_size)
}

test "a block is found exactly when the copy has its bytes somewhere" (seed: u32) {
  var rng = random.new(seed)
  file = samples.awkward_file(edit rng)
  damaged = samples.damage(edit rng, file)
  expect_exact(file, damaged, rng.between(1, 600), 64)
}

// At these sizes some blocks of noise have a landmark, and some don't.
test "the same holds of blocks that are large enough for landmarks" (seed: u32) {
  var rng = random.new(seed)
  block_size = [1088, 1344, 2048][rng.below(3)]
  file = samples.awkward_file(edit rng, block_size)
  expect_exact(file, samples.damage(edit rng, file, block_size), rng.between(1, 9000), block_size)
}

test "the same holds where two spans meet, with landmarks or without" (seed: u32) {
  var rng = random.new(seed)
  block_size = [64, 1344][rng.below(2)]
  file = samples.awkward_file(edit rng, block_size)
  damaged = samples.damage(edit rng, file, block_size)
  padding = List.filled(64 * block_size - rng.below(file.size + 1), u8(7))
  expect_exact(file, padding + damaged, [1, 16 * block_size][rng.below(2)], block_size)
}

test "blocks are found if they all have one landmark, which the copy has over and over" {
  header = noise(1800, 1)
  file = List.filled_by(100, n => header + noise(248, n + 2)).flatten()

  // In the second batch every block but the last has been seen, so few are worth a hash.
  seen = concat(["x", file[..99 * 2048], noise(2047)])
  expect_exact(file, concat([seen, header.repeat(100), file[99 * 2048..]]), 100 * 2048, 2048)
}

test "a block is found after three false alarms, in one batch or several" {
  blocks = List.filled_by(4, n => lookalike(n))
  expect_exact(blocks[3], blocks.join(noise(200, 9)), each(1, 1 << 20), 64)
}

// Bytes that end in their own checksum have the checksum 0.
fn lookalike(seed: Int) -> List<u8> {
  concat([noise(56, seed), rolling.checksum(noise(56, seed)).le_bytes()])
}

test "a shifted block is found after six twins that have its rolling checksum" {
  file = lookalike(0).repeat(6) + lookalike(1)
  expect_exact(file, concat(["x", file]), 1 << 20, 64)
}

test "a block is found among any number of lookalikes that don't overlap" (seed: u32) {
  var rng = random.new(seed)
  file = List.filled_by(rng.between(1, 6), _ => lookalike(rng.below(20))).flatten()
  var damaged = List<u8>()
  for _ in 0..rng.below(150) {
    damaged.extend("x".repeat(rng.below(3)))
    damaged.extend(lookalike(rng.below(20)))
  }

  expect_exact(file, damaged, [1, 600, 1 << 20][rng.below(3)], 64)
}

test "a block is found inside others, though it was lost at its own place" {
  inner = noise(2048, 1)
  file = concat([noise(700), inner, noise(1348, 2), inner])
  for places in search(file, file[..2 * 2048 + 5], 1 << 20, 2048) {
    expect places == [0, 2048, 700]
  }
}

test "blocks are found where marks are everywhere, or many blocks have one landmark" {
  // Every other offset of the pattern is a mark.
  pattern =
    List.filled_by(4 * 2048, n => u8(if n % 2 == 1 { 0 } else if n % 1024 < 64 { 8 } else { 1 }))
  header = noise(1800, 1)
  headed = List.filled_by(12, n => header + noise(248, n + 2)).flatten()
  expect landmarks.marks(pattern, 2048, 1000).size == 1000
    and landmarks.of_block(header, 2048) is not none

  file = noise(2048) + each(pattern, headed)
  expect_exact(file, concat(["x", file]), each(1, 1 << 20), 2048)
}

test "every block is found after a shift of any size, across the edges of batches" {
  file = noise(3 * 64 + 10)
  for shift in 0..140 {
    for places in search(file, concat([noise(shift, 1), file, "more"]), 128) {
      expect places == [shift, shift + 64, shift + 128, shift + 192]
    }
  }
}

test "every block is found across the edges of spans, and at the first place that has it" {
  file = noise(130 * 64)
  shift = each(1, 63, 64, 65)
  for places in search(file, concat([noise(shift, 1), file, file]), each(128, 192)) {
    expect places == List.filled_by(130, index => Size.of(shift + 64 * index))
  }
}

test "a block with a landmark is reported at the first of two places in one batch" {
  file = noise(4 * 2048)
  expect_exact(file, concat(["x", file, file]), 1 << 20, 2048)
}

test "a block that overlaps an earlier match is found" {
  zeros = List.filled(64, u8(0))
  file = concat([zeros, zeros[..40], noise(24)])
  for places in search(file, file[30..]) { expect places == [0, 34] }
}

// Without a limit on false alarms, this would hash 64 GiB.
test "a checksum that matches everywhere with the wrong hash doesn't slow the search" {
  var forged = manifest_of(noise(1 << 18), 1 << 18)
  forged.blocks[0].rolling = 0
  expect survey(forged, none, List.filled(1 << 19, u8(0)), 1 << 20) == [none]

  // A pattern isn't passed over as a run of one byte is.
  pattern = "ab".repeat(1 << 18)
  forged.blocks[0].rolling = rolling.checksum(pattern[..1 << 18])
  expect survey(forged, none, pattern, 1 << 20) == [none]
}

// Without a limit on a batch's candidates, this would hash 48 GiB.
test "a landmark that's everywhere in the copy doesn't slow the search" {
  var period = List.filled(1024, u8(0))
  for row, byte in [u8(11), 11, 1] { period[64 * row] = byte }
  pattern = period.repeat(4096)
  expect landmarks.marks(pattern, 1 << 20, 3) == [0, 64, 128]

  file =
    List.filled_by(16, n => concat([pattern[64 * n..][..(1 << 20) - 8], noise(8, n)])).flatten()
  original = manifest_of(file, 1 << 20)
  found = find_blocks(
    original,
    samples.guide_of(file, 1 << 20),
    Copies([pattern.size]),
    Resources {},
    (at, edit buffer) => buffer.copy_from(pattern[at..at + buffer.size]),
    _ => {},
  )

  expect found.places.all(place => place is none)
}

test "blocks with the same rolling checksum are told apart" {
  blocks = List.filled_by(6, n => lookalike(n))
  original = manifest_of(blocks[..5].flatten())
  expect original.blocks.all(block => block.rolling == 0)
  damaged = concat(["x", blocks[5], blocks[4], blocks[3], blocks[1], blocks[0]])
  for places in search(blocks[..5].flatten(), damaged) {
    expect places == [257, 193, none, 129, 65]
  }
}

test "a block is placed in the first copy that holds it, or else across a join" (seed: u32) {
  var rng = random.new(seed)
  block_size = [64, 64, 1344][rng.below(3)]
  file = samples.awkward_file(edit rng, block_size)
  var pieces = samples.bad_copies(edit rng, file, block_size)

  // This puts the edge of a span among them.
  if rng.chance(0.3) {
    pieces.insert(0, List.filled(64 * block_size - rng.below(file.size + 1), u8(7)))
  }

  expect_pooled(file, pieces, rng.between(1, 10 * block_size), block_size)
}

test "a short last block is placed at the end of a later copy before its start" {
  file = concat([noise(64), "tail"])
  pieces = [noise(70, 1), concat(["tail", "x", "tail"]), file]
  expect survey_all(manifest_of(file), none, pieces, 1 << 20) == [79, 75]
}

test "every block is found in pieces of any size, even of one byte" {
  file = concat([noise(3 * 64), [u8(0); 64], noise(10, 1)])
  pieces = concat(["x", file]).chunks(each(1, 2, 9, 63, 64, 65, 200)).map(piece => copy piece)
  expect_pooled(file, pieces, each(1, 1 << 20), 64)
}

test "a run that starts across a join is credited to the copy that holds a block of it" {
  block = each([u8(0); 64][..], "ab".repeat(32).bytes)
  expect_pooled(block, [copy block[..62], block + block], each(1, 1 << 20), 64)
}

// Its first block is forged to have the rolling checksum of this pattern, which is then full of
// false alarms. The others all have the rolling checksum 0.
fn alarming_manifest(blocks: [List<u8>], pattern: Str) -> Manifest {
  var forged = manifest_of(noise(64, 99) + blocks.flatten())
  forged.blocks[0].rolling = rolling.checksum(pattern[..64])
  forged
}

test "false alarms at a later join don't hide a block at an earlier one" {
  pattern = "ab".repeat(100)
  forged = alarming_manifest([lookalike(0)], pattern)

  // Each of these lies across a join. The last is the block, which only a spare hash can find.
  split = concat([pattern[..64], List.filled_by(5, n => lookalike(4 - n)).flatten()])
  earlier = [copy split[..32]] + split[32..].chunks(64).map(piece => copy piece)
  for pieces in [earlier, earlier + [copy pattern.bytes, copy pattern.bytes]] {
    expect survey_all(forged, none, pieces, 1 << 20) == [none, 320]
  }
}

test "another copy never loses a block, even among too many false alarms" (seed: u32) {
  var rng = random.new(seed)
  pattern = "ab".repeat(100)
  forged = alarming_manifest(List.filled_by(3, n => lookalike(n)), pattern)
  var rest = List<u8>()
  for _ in 0..rng.below(30) {
    rest += if rng.chance(0.3) {
      pattern.bytes[..rng.below(200)]
    } else {
      lookalike(rng.below(9))[..]
    }
  }

  batch_size = [1, 600, 1 << 20][rng.below(3)]
  var pieces = List<List<u8>>(), before: Places = [none, none, none, none]
  while not rest.is_empty() {
    size = min(rng.below([70, 700][rng.below(2)]), rest.size)
    pieces.push(copy rest[..size])
    rest.remove_range(0, size)
    after = survey_all(forged, none, pieces, batch_size)
    for index, place in before { expect place is none or after[index] is not none }
    before = after
  }
}
