import random

// Keeps this many of the shards, chosen at random.
fn some_shards(edit rng: random.Rng, bytes: [u8], count: Size) -> Map<Number, List<u8>> {
  (all, size) = (split(bytes), size_of_each(bytes.size))
  expect all.size == 2 * per_end(bytes.size) * size

  var numbers = parity.consecutive(0, all.size / size)
  rng.shuffle(edit numbers)
  Map.of(numbers[..count], number => (number, copy all.chunk(number, size)))
}

test "any shards give the bytes back if there are enough, and one fewer don't" (seed: u32) {
  var rng = random.new(seed)
  bytes = rng.bytes(rng.between(1, [200, 20_000][rng.below(2)]))
  (least, most) = (needed(bytes.size), 2 * per_end(bytes.size))
  for count in [least, rng.between(least, most), most] {
    expect join(bytes.size, some_shards(edit rng, bytes, count)) == bytes
  }

  expect join(bytes.size, some_shards(edit rng, bytes, least - 1)) is none
}

test "sizes at the edge of a shard, and the largest, come back too" {
  var rng = random.new(0)
  bytes = rng.bytes(each(1, 64, 65, 1024, 1025, 2048, 1 << 20))
  expect join(bytes.size, some_shards(edit rng, bytes, needed(bytes.size))) == bytes
}
