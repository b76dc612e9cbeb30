import random
import ./plain

fn regrouped(bytes: [u8]) -> List<u8> {
  var other = copy bytes
  regroup(edit other)
  other
}

// The plain version works on a file's bytes.
test "vector arithmetic matches the plain version" (seed: u32, factor: u16) {
  var rng = random.new(seed)
  size = chunk_size * rng.below(4)
  start = rng.bytes(size)
  from = rng.bytes(size)

  var scaled = regrouped(start), added = regrouped(start)
  add_scaled(edit scaled, regrouped(from), factor)
  add(edit added, regrouped(from))
  expect regrouped(scaled) == plain.add_scaled(start, from, factor)
  expect regrouped(added) == plain.add_scaled(start, from, 1)

  var first = regrouped(start), second = regrouped(from)
  butterfly(edit first, edit second, factor)
  expect first == scaled and regrouped(second) == plain.add_scaled(from, regrouped(scaled), 1)
  undo_butterfly(edit first, edit second, factor)
  expect regrouped(first) == start and regrouped(second) == from
}

test "three butterflies can be undone at once" (seed: u32, first: u16, second: u16, between: u16) {
  var rng = random.new(seed)
  quarter = chunk_size * rng.below(3)
  start = rng.bytes(4 * quarter)

  var group = copy start
  butterfly(edit group[..2 * quarter], edit group[2 * quarter..], between)
  for half, factor in [first, second] {
    edit pair = group[2 * half * quarter..][..2 * quarter]
    butterfly(edit pair[..quarter], edit pair[quarter..], factor)
  }

  undo_butterflies(edit group, first, second, between)
  expect group == start
}
