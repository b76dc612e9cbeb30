import random

test "the checksum is the CRC, worked a bit at a time" (bytes: List<u8>) {
  var sum = u64(0)
  for byte in bytes {
    sum ^= u64(byte)
    for _ in 0..8 { sum = (sum >> 1) ^ ((sum & 1) * 0xec0f_4808_c30e_5e09) }
  }

  expect checksum(bytes) == sum
}

test "sliding finds what a fresh checksum at each offset finds" (seed: u32) {
  var rng = random.new(seed)
  size = rng.between(1, 70)
  alphabet = [1, 2, 256][rng.below(3)]
  bytes = List.filled_by(rng.below(300), _ => u8(255 - rng.below(alphabet)))

  var everywhere = Hits(), wanted = Map<u64, Size>()
  for at in 0..=bytes.size - size {
    everywhere.get_or_insert(checksum(bytes[at..at + size]), []).push(at)
  }

  for sum, _ in everywhere {
    if rng.chance(0.7) { wanted[sum] = [1, 3, 1000][rng.below(3)] }
  }

  hits = Window(size).slide(bytes, wanted)
  expect hits.size == wanted.size
  for sum, offsets in hits {
    expect Set.of(offsets).size == offsets.size == min(wanted[sum], everywhere[sum].size)
    expect offsets.all(offset => everywhere[sum].has(offset))
  }
}
