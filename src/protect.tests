import random
import system { FakeDisk }
import ./samples

with Fs, Disk, FileInfo, FileControl = FakeDisk.new()

test "a sidecar is the manifest, the parity and the manifest, however the work is split" (
  seed: u32,
) {
  var rng = random.new(seed)
  block_size = [64, 64, 192, 1344][rng.below(4)]
  file = samples.awkward_file(edit rng, block_size)
  (first, count) = (rng.below(20), rng.below([6, 20][rng.below(2)]))
  has_guide = not file.is_empty() and rng.chance(0.5)
  resources = samples.any_resources(edit rng)
  disk.create(
    "side",
    output => write_sidecar(
      Layout { file_size: file.size, block_size },
      parity.consecutive(first, count),
      has_guide,
      resources,
      (at, edit buffer) => buffer.copy_from(file[at..at + buffer.size]),
      output,
    ),
  )
  var expected = samples.sidecar_of(file, first, count, block_size)
  if has_guide { expected += samples.guide_record(file, block_size) }
  expect Fs.files["side"] == expected
}
