import random
import ./samples

test "a sidecar is the manifest, the parity and the manifest, for any size of batch" (seed: u32) {
  var rng = random.new(seed)
  file = samples.awkward_file(edit rng)
  original = samples.manifest_of(file)
  first = rng.below(20)
  numbers = parity.consecutive(first, rng.below(6))

  var padded = copy file, encoder = parity.Encoder(numbers, 64)
  padded.grow_to(64 * original.blocks.size, 0)
  encoder.add(parity.consecutive(0, original.blocks.size), padded)
  blocks = encoder.finish()
  var expected = records.encode_manifest(original)
  for n, number in numbers {
    expected += records.encode_parity(ParityBlock {
      owner: records.id_of(original),
      number,
      bytes: blocks.get(n),
    })
  }

  expected += records.encode_manifest(original)

  var sidecar = List.filled(sidecar_size(original.layout, numbers.size), u8(0))
  write_sidecar(
    original.layout,
    numbers,
    rng.between(1, 600),
    (at, edit buffer) => buffer.copy_from(file[at..at + buffer.size]),
    (at, bytes) => sidecar[at..at + bytes.size].copy_from(bytes),
  )
  expect sidecar == expected
}
