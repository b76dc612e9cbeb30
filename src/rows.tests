import random
import ./plain

test "vector arithmetic matches the plain version" (seed: u32, factor: u16) {
  var rng = random.new(seed)
  size = chunk_size * rng.below(4)
  start = rng.bytes(size)
  from = rng.bytes(size)

  var scaled = copy start, added = copy start
  add_scaled(edit scaled, from, factor)
  add(edit added, from)
  expect scaled == plain.add_scaled(start, from, factor)
  expect added == plain.add_scaled(start, from, 1)

  var first = copy start, second = copy from
  butterfly(edit first, edit second, factor)
  expect first == scaled and second == plain.add_scaled(from, scaled, 1)
  undo_butterfly(edit first, edit second, factor)
  expect first == start and second == from
}
