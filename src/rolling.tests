import random

test "the checksum is the CRC, worked a bit at a time" (bytes: List<u8>) {
  var sum = u64(0)
  for byte in bytes {
    sum ^= u64(byte)
    for _ in 0..8 { sum = (sum >> 1) ^ ((sum & 1) * 0xec0f_4808_c30e_5e09) }
  }

  expect checksum(bytes) == sum
}

test "sliding finds what a fresh checksum at each offset finds" (seed: u32) {
  var rng = random.new(seed)
  size = rng.between(1, [4, 70][rng.below(2)])
  alphabet = [1, 2, 256][rng.below(3)]
  var bytes = List.filled_by(rng.between(size, 300), _ => u8(255 - rng.below(alphabet)))
  for _ in 0..rng.below(3) {
    bytes[rng.below(bytes.size)..].first_items(2 * size).fill(255)
  }

  // Two stretches, which may meet, and which may cover every offset.
  offsets = bytes.size - size + 1
  cut = rng.below(offsets + 1)
  stretches = [
    Stretch { start: 0, end: cut },
    Stretch { start: if rng.chance(0.5) { cut } else { rng.between(cut, offsets) }, end: offsets },
  ].filter(stretch => stretch.start < stretch.end)

  var everywhere = Hits(), wanted = Map<u64, Size>()
  for stretch in stretches {
    for at in stretch.start..stretch.end {
      everywhere.get_or_insert(checksum(bytes[at..at + size]), []).push(at)
    }
  }

  for sum, _ in everywhere {
    if rng.chance(0.7) { wanted[sum] = [1, 3, 1000][rng.below(3)] }
  }

  hits = Window(size).slide(bytes, stretches, wanted)
  expect hits.size == wanted.size
  for sum, found in hits {
    if bytes[found[0]..][..size].all(byte => byte == bytes[found[0]]) {
      expect found[0] == everywhere[sum][0] and Set.of(found).size == found.size <= wanted[sum]
      expect found.all(offset => everywhere[sum].has(offset))
    } else {
      expect found == everywhere[sum].first_items(wanted[sum])
    }
  }
}

test "a long stretch gives the first offsets too" {
  var rng = random.new(1)
  bytes = rng.bytes(1001).repeat(70)
  sum = checksum(bytes[500..564])
  stretch = Stretch { start: 0, end: bytes.size - 63 }
  limit = each(3, 100)
  expect Window(64).slide(bytes, [stretch], Map.of_pairs([(sum, Size(limit))]))[sum]
    == List.filled_by(min(limit, 70), n => Size(500 + 1001 * n))
}

test "a window of one byte doesn't start again at every doubled letter" {
  bytes = "aabb".repeat(100)
  whole = Stretch { start: 0, end: bytes.size }
  expect Window(1).without_repeats(bytes, whole).size == 1
}

test "a slide starts again at most once in 64 bytes, whatever the window and the runs" (seed: u32) {
  var rng = random.new(seed)
  longest = rng.between(1, 200)
  bytes = List.filled_by(50, n => List.filled(rng.between(1, longest), u8(n))).flatten()
  size = rng.between(1, min(bytes.size, 100))
  whole = Stretch { start: 0, end: bytes.size - size + 1 }
  expect Window(size).without_repeats(bytes, whole).size <= bytes.size / 64 + 1
}
