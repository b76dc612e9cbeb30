import random

// `bits` is how many bits of the XOR are tested.
fn plain_marks(bytes: [u8], bits: Int) -> List<Size> {
  var found = List<Size>()
  for at in 0..=bytes.size - 1024 {
    var sum = 0, xor = 0
    for n in 0..16 {
      sum += bytes[at + 64 * n]
      xor ^= bytes[at + 64 * n]
    }

    if sum % 256 == 23 and (xor / 2) % 2.pow(bits) == 0 { found.push(at) }
  }

  found
}

test "marks are where a fresh checksum at each offset says" (seed: u32) {
  var rng = random.new(seed)
  (block_size, bits) = [(64, 0), (16384, 0), (32768, 1), (262144, 4), (1 << 30, 7)][rng.below(5)]

  // Bytes of 1 and 2 often add up to a mark.
  size = rng.between(1000, 1400)
  bytes = if rng.chance(0.3) {
    rng.bytes(size)
  } else {
    List.filled_by(size, _ => u8(rng.between(1, 2)))
  }

  limit = [0, 1, 5, 1000][rng.below(4)]
  expect marks(bytes, block_size, limit) == plain_marks(bytes, bits).first_items(limit)
}

test "a stretch is unmarked exactly where a block would have no landmark" (seed: u32) {
  var rng = random.new(seed)
  bytes = rng.bytes(1800)
  size = [1023, 1024, 1025, 1300][rng.below(4)]
  end = rng.below(bytes.size - size + 2)
  stretches = unmarked(marks(bytes, 64, bytes.size), size, end)
  for at in 0..=bytes.size - size {
    expect stretches.any(stretch => stretch.start <= at < stretch.end)
      == (at < end and of_block(bytes[at..at + size], 64) is none)
  }
}

test "a key, worked by hand" {
  var bytes = List.filled(1025, u8(0))
  bytes[1] = 1
  bytes[1 + 14 * 64] = 3
  bytes[2 + 15 * 64] = 5
  expect key_at(bytes, 1) == (1 << (15 * 7 - 64)) + (3 << 7) + (5 << 8)
}
