// SHA-256's compression function, as section 6.2.2 of FIPS 180-4 gives it. Proofs compare the
// vector code in hashing.stet with this.

// All that a hash remembers of its input, apart from the size, after a multiple of 64 bytes.
pub type State = [u32; 8]

pub const round_constants: [u32; 64] = [
  0x428a2f98, 0x71374491, 0xb5c0fbcf, 0xe9b5dba5, 0x3956c25b, 0x59f111f1, 0x923f82a4, 0xab1c5ed5,
  0xd807aa98, 0x12835b01, 0x243185be, 0x550c7dc3, 0x72be5d74, 0x80deb1fe, 0x9bdc06a7, 0xc19bf174,
  0xe49b69c1, 0xefbe4786, 0x0fc19dc6, 0x240ca1cc, 0x2de92c6f, 0x4a7484aa, 0x5cb0a9dc, 0x76f988da,
  0x983e5152, 0xa831c66d, 0xb00327c8, 0xbf597fc7, 0xc6e00bf3, 0xd5a79147, 0x06ca6351, 0x14292967,
  0x27b70a85, 0x2e1b2138, 0x4d2c6dfc, 0x53380d13, 0x650a7354, 0x766a0abb, 0x81c2c92e, 0x92722c85,
  0xa2bfe8a1, 0xa81a664b, 0xc24b8b70, 0xc76c51a3, 0xd192e819, 0xd6990624, 0xf40e3585, 0x106aa070,
  0x19a4c116, 0x1e376c08, 0x2748774c, 0x34b0bcb5, 0x391c0cb3, 0x4ed8aa4a, 0x5b9cca4f, 0x682e6ff3,
  0x748f82ee, 0x78a5636f, 0x84c87814, 0x8cc70208, 0x90befffa, 0xa4506ceb, 0xbef9a3f7, 0xc67178f2,
]

// The state after the first `count` steps of 64 bytes from `start`.
pub spec fn after_steps(state: State, bytes: [u8], start: Int, count: Int) -> State {
  require 0 <= start, 0 <= count, start + 64 * count <= bytes.size

  if count == 0 { return state }
  after_step(after_steps(state, bytes, start, count - 1), bytes, start + 64 * (count - 1))
}

// The state after the 64 bytes at `at`.
pub spec fn after_step(state: State, bytes: [u8], at: Int) -> State {
  require 0 <= at, at + 64 <= bytes.size

  [a, b, c, d, e, f, g, h] = after_rounds(state, bytes, at, 64)
  [
    state[0] +% a,
    state[1] +% b,
    state[2] +% c,
    state[3] +% d,
    state[4] +% e,
    state[5] +% f,
    state[6] +% g,
    state[7] +% h,
  ]
}

pub spec fn after_rounds(state: State, bytes: [u8], at: Int, count: Int) -> State {
  require 0 <= at, at + 64 <= bytes.size, 0 <= count <= 64

  if count == 0 { return state }
  after_round(
    after_rounds(state, bytes, at, count - 1),
    round_constants[count - 1],
    word(bytes, at, count - 1),
  )
}

pub spec fn after_round(working: State, constant: u32, scheduled: u32) -> State {
  opaque

  [a, b, c, d, e, f, g, h] = working
  first = first_sum(e, f, g, h, constant, scheduled)
  [first +% second_sum(a, b, c), a, b, c, d +% first, e, f, g]
}

// The standard's T1.
pub spec fn first_sum(e: u32, f: u32, g: u32, h: u32, constant: u32, scheduled: u32) -> u32 {
  opaque

  mixed = e.rotate_right(6) ^ e.rotate_right(11) ^ e.rotate_right(25)
  h +% mixed +% ((e & f) ^ (~e & g)) +% constant +% scheduled
}

// The standard's T2.
pub spec fn second_sum(a: u32, b: u32, c: u32) -> u32 {
  opaque

  (a.rotate_right(2) ^ a.rotate_right(13) ^ a.rotate_right(22)) +% ((a & b) ^ (a & c) ^ (b & c))
}

// The message schedule of the 64 bytes at `at`.
pub spec fn word(bytes: [u8], at: Int, round: Int) -> u32 {
  require 0 <= at, at + 64 <= bytes.size, 0 <= round

  if round < 16 { return bytes.load_be32(at + 4 * round) }
  next_word(
    word(bytes, at, round - 2),
    word(bytes, at, round - 7),
    word(bytes, at, round - 15),
    word(bytes, at, round - 16),
  )
}

// Each word is named for how many rounds back it is.
pub spec fn next_word(w2: u32, w7: u32, w15: u32, w16: u32) -> u32 {
  opaque

  (w2.rotate_right(17) ^ w2.rotate_right(19) ^ (w2 >> 10))
    +% w7
    +% (w15.rotate_right(7) ^ w15.rotate_right(18) ^ (w15 >> 3))
    +% w16
}
