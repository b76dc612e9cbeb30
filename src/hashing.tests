import random

test "each hash is the one that std gives, by either method" (seed: u32, method: Method) {
  var rng = random.new(seed)
  bytes = rng.bytes(1000)
  usual_size = rng.below(300)
  pieces = List.filled_by(
    rng.below(40),
    _ => Stretch.sized(rng.below(700), if rng.chance(0.05) { rng.below(300) } else { usual_size }),
  )

  heads = pieces.map(_ => rng.bytes(64 * rng.below(3)))
  var hashes = List.filled(pieces.size, Sha256())
  for n, head in heads { hashes[n].add(head) }
  add_each(method, edit hashes, bytes, pieces)
  for n, piece in pieces {
    expect hashes[n].digest() == sha256.sha256(concat([heads[n], bytes[piece.start..piece.end]]))
  }
}

// This is the test of `std_follows_spec`, since `compress` is proved to follow the spec.
test "std's hash takes the same step as a lane, from any state" (
  state: State,
  step: [u8; 64],
  steps_before: u32,
) {
  var states = [[u32(0); lanes]; 8], hash = resume(state, 64 * Int(steps_before))
  set_lane(edit states, 0, state)
  compress(edit states, step, [0; lanes], 64)
  hash.add(step)
  for n, word in state_of(hash) { expect word == states[n][0] }
}

test "a hash resumes from its state, at any size" (rest: List<u8>, steps: u8) {
  var hash = Sha256()
  hash.add(List.filled(64 * Int(steps), steps))
  expect resume(state_of(hash), hash.size()).digest_with(rest) == hash.digest_with(rest)
  expect resume(state_of(hash), 1 << 45).size() == 1 << 45
}

test "a new hash has the standard's first state" {
  expect state_of(Sha256())[0] == 0x6a09e667 and state_of(Sha256())[7] == 0x5be0cd19
}
