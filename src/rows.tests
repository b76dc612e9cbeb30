import random
import ./plain

test "vector arithmetic matches the plain version" (seed: u32, factor: u16) {
  var rng = random.new(seed)
  size = chunk_size * rng.below(4)
  start = rng.bytes(size)
  from = rng.bytes(size)

  var scaled = copy start, added = copy start
  add_scaled(edit scaled, from, factor)
  add(edit added, from)
  expect scaled == plain.add_scaled(start, from, factor)
  expect added == plain.add_scaled(start, from, 1)
}
