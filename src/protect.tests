import random
import system { FakeDisk }
import ./plain
import ./samples
import ./sidecars
import ./transform

with Fs, Disk, FileInfo, FileControl = FakeDisk.new()

test "a sidecar is the manifest, the parity and the manifest, however the work is split" (
  seed: u32,
) {
  var rng = random.new(seed)
  block_size = [64, 64, 192, 1344][rng.below(4)]
  file = samples.awkward_file(edit rng, block_size)
  (first, count) = (rng.below(20), rng.below([6, 20][rng.below(2)]))
  has_guide = not file.is_empty() and rng.chance(0.5)
  resources = samples.any_resources(edit rng)
  disk.create(
    "side",
    [],
    output => write_sidecar(
      Layout { file_size: file.size, block_size },
      parity.consecutive(first, count),
      has_guide,
      resources,
      (at, edit buffer) => buffer.copy_from(file[at..at + buffer.size]),
      output,
    ),
  )
  var expected = samples.sidecar_of(file, first, count, block_size)
  if has_guide { expected += samples.guide_record(file, block_size) }
  expect Fs.files["side"] == expected
}

locked port Readings = workers.Counter

// Protects a file whose byte at `unsteady` is different at just one of the times that it's read.
fn sidecar_while_changing(
  file: [u8],
  block_size: BlockSize,
  parity_count: parity.Count,
  resources: Resources,
  unsteady: Size,
  odd_reading: Size,
) -> List<u8>? {
  with Readings = workers.Counter() {
    disk.create(
      "side",
      [],
      output => write_sidecar(
        Layout { file_size: file.size, block_size },
        parity.consecutive(0, parity_count),
        true,
        resources,
        (at, edit buffer) => {
          buffer.copy_from(file[at..at + buffer.size])
          if at <= unsteady < at + buffer.size and Readings.next() == odd_reading {
            buffer[unsteady - at] ^= 1
          }
        },
        output,
      ),
    ) catch _ {}
  }

  Fs.files.swap_remove("side")
}

test "a file that changes between its readings gets no sidecar" {
  expect sidecar_while_changing(samples.noise(200), 64, 1, Resources {}, 70, 0) is none
}

test "a sidecar is made exactly when all of the readings agree" (seed: u32) {
  var rng = random.new(seed)
  block_size = [64, 192, 1344][rng.below(3)]
  file = samples.awkward_file(edit rng, block_size) + [0]
  (count, unsteady, odd_reading) = (rng.below(3), rng.below(file.size), rng.below(4))
  resources = samples.any_resources(edit rng)
  sidecar = sidecar_while_changing(file, block_size, count, resources, unsteady, odd_reading)

  // A byte is read for the digest, for its block's fingerprint, and for the parity if there's any.
  if odd_reading < 2 + min(count, 1) {
    expect sidecar is none
  } else {
    expect sidecar
      == samples.sidecar_of(file, 0, count, block_size) + samples.guide_record(file, block_size)
  }
}

fn protected(file: [u8], block_size: BlockSize, numbers: [parity.Number]) -> List<u8> {
  disk.create(
    "new",
    [],
    output => write_sidecar(
      Layout { file_size: file.size, block_size },
      numbers,
      false,  // A guide would only keep the checksums further from a cut.
      Resources {},
      (at, edit buffer) => buffer.copy_from(file[at..at + buffer.size]),
      output,
    ),
  )

  Fs.files.swap_remove("new") else panic("it was just made")
}

// Spoils two bytes, or else one and the last tenth.
fn scratched(edit rng: random.Rng, sidecar: [u8]) -> List<u8> {
  once = samples.Harm.all[rng.below(3)].at(sidecar, rng.below(sidecar.size))
  if rng.chance(0.3) { return copy once[..once.size * 9 / 10] }
  samples.Harm.all[rng.below(3)].at(once, rng.below(once.size))
}

test "two bad bytes, or one and a cut, cost only the parity blocks that they touch" (seed: u32) {
  var rng = random.new(seed)
  block_size = [64, 64, 192, 8192][rng.below(4)]
  file = if rng.chance(0.5) { samples.awkward_file(edit rng) } else { rng.bytes(rng.below(30_000)) }
  numbers = parity.consecutive([0, 32700][rng.below(2)], [0, 1, 2, 40][rng.below(4)])
  sidecar = protected(file, block_size, numbers)
  original = samples.manifest_of(file, block_size)
  for _ in 0..5 {
    Fs.files["side"] = scratched(edit rng, sidecar)
    held = sidecars.open(["side"])
    expect held.original == original
    for position, number in numbers {
      record = sidecar[record_start(original.layout, position)..][..records.parity_size(block_size)]
      expect held.numbers().has(number) == Fs.files["side"].contains(record)
    }
  }
}

test "shards add under a twentieth to the usual sidecar of a file of 16 MiB or more" (seed: u32) {
  var rng = random.new(seed)
  least = 1 << rng.between(24, 44)
  size = least + [0, 1, rng.below(least), least][rng.below(4)]
  layout = Layout.usual(size) else panic("it's at most 32 TiB")
  count = layout.block_count().ceil_div(20)

  // This leaves out the guide, which is the same in both.
  before = 2 * (73 + 24 * layout.block_count()) + count * (47 + layout.block_size)
  expect guide_start(layout, count) <= before * 21 / 20
}

test "two bad bytes don't cost a sidecar whose parity block holds another one" (seed: u32) {
  var rng = random.new(seed)
  inner = samples.sidecar_of("another file", 0, 1, format: samples.Format.all[rng.below(2)])
  var block = rng.bytes(rng.below(64)) + inner.repeat(rng.between(1, 3))
  block.grow_to(block.size.round_up(64), 0)

  // Parity block 0 of a file of one block is that block, divided by this.
  file = plain.add_scaled(List.filled(block.size, u8(0)), block, transform.point(32768))
  sidecar = protected(file, block.size, [0])
  expect sidecar == samples.sidecar_of(file, 0, 1, block.size)
  Fs.files["side"] = scratched(edit rng, sidecar)
  expect sidecars.open(["side"]).original == samples.manifest_of(file, block.size)

  Fs.files["side"] = sidecar
  at = rng.below(block.size)
  var rest = List.filled(block.size - at, u8(0))
  sidecars.open(["side"]).read_parity(0, at, edit rest)
  expect rest == block[at..]
}

test "two bad bytes don't cost a sidecar, even if one of them completes a record in its parity" {
  inner = samples.manifest_record(samples.manifest_of("another file"))
  spoiled = each(samples.Harm.all).at(inner, each(0..records.marker.size))

  // The inner record starts in the block, or in the block's number.
  (number, skipped) = each((0, 0), (Int(spoiled.load_le16(0)) % 32768, 2))
  var block = copy spoiled[skipped..]
  block.grow_to(128, 0)
  file = plain.add_scaled([0; 128], block, transform.point(32768 + number))
  expect samples.parity_of(file, [number], 128) == block

  // One bad byte puts the marker right, and the other is in the first shard.
  sidecar = protected(file, 128, [number])
  start = record_start(Layout { file_size: 128, block_size: 128 }, 0) + records.parity_start
  marker_end = start - skipped + records.marker.size + spoiled.size - inner.size
  damaged = concat([sidecar[..start - skipped], records.marker, sidecar[marker_end..]])
  Fs.files["side"] = samples.Harm.overwrite.at(damaged, 50)
  expect sidecars.open(["side"]).original == samples.manifest_of(file, 128)
}
