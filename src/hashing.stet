// SHA-256 of many pieces at once.
//
// One hash is a chain of steps that each wait for the last. With AVX-512, sixteen hashes in the
// lanes of a vector go over twice as fast as the processor's SHA instructions do. With narrower
// vectors they're slower, so the two are timed.
import sha256 { Sha256 }
import ./sha_spec { round_constants }
import ./stretch { Stretch }

pub type Method = one_by_one | side_by_side

pub const lanes = 16

// With fewer pieces than this, too many lanes would be idle.
const min_lanes = 7

// SHA-256 takes its input this many bytes at a time.
const step_size = 64

pub fn Method.fastest() -> Method {
  bytes = List.filled(lanes * 4096, u8(0))
  pieces = stretch.cut(bytes.size, 4096)
  var best = Method.one_by_one, best_time = 1h
  for _ in 0..3 {
    for method in Method.all {
      start = Clock.monotonic()
      _ = digests(method, bytes, pieces)
      time = Clock.monotonic() - start
      if time < best_time { (best, best_time) = (method, time) }
    }
  }

  best
}

pub fn digests(method: Method, bytes: [u8], pieces: [Stretch]) -> List<[u8; 32]> {
  var hashes = List.filled(pieces.size, Sha256())
  add_each(method, edit hashes, bytes, pieces)
  hashes.map(hash => hash.digest())
}

// Proofs follow a hash this far, which is twice the size of the largest file.
pub const max_input = 1 << 46

// Whatever `before` has been given, `after` has been given that and then `bytes`.
pub spec fn is_added(before: Sha256, bytes: [u8], after: Sha256) -> Bool {
  every input: List<u8> {
    if before.has_input(input) and input.size + bytes.size <= max_input {
      after.has_input(input + bytes)
    }
  }
}

// Adds each piece of `bytes` to a hash of its own, which has had a multiple of 64 bytes so far.
pub fn add_each(method: Method, edit hashes: [Sha256], bytes: [u8], pieces: [Stretch]) {
  require hashes.size == pieces.size, pieces.all(piece => piece.end <= bytes.size)
  claim if std_follows_spec() {
    every n, piece in pieces { is_added((old hashes)[n], piece.of(bytes), hashes[n]) }
  }

  var first: Size = 0
  while first < pieces.size {
    invariant every n in first..pieces.size { hashes[n] == (old hashes)[n] }

    // The hashes before `first` have had their pieces.
    invariant if std_follows_spec() {
      every n in 0..first { is_added((old hashes)[n], pieces[n].of(bytes), hashes[n]) }
    }

    end = group_end(pieces, first)
    if method is :side_by_side and end - first >= min_lanes {
      add_side_by_side(edit hashes[first..end], bytes, pieces[first..end])
    } else {
      add_one_by_one(edit hashes[first..end], bytes, pieces[first..end])
    }

    first = end
  }
}

// Returns the end of the group of pieces from `first` that can be hashed side by side.
fn group_end(pieces: [Stretch], first: Size) -> Size {
  require first < pieces.size
  claim first < result <= min(first + lanes, pieces.size)
  claim every n in first..result { pieces[n].size() == pieces[first].size() }

  limit = min(first + lanes, pieces.size)
  for n in first + 1..limit {
    if pieces[n].size() != pieces[first].size() { return n }
  }

  limit
}

fn add_one_by_one(edit hashes: [Sha256], bytes: [u8], pieces: [Stretch]) {
  require hashes.size == pieces.size, pieces.all(piece => piece.end <= bytes.size)
  claim every n, piece in pieces { is_added((old hashes)[n], piece.of(bytes), hashes[n]) }

  for n, piece in pieces { add(edit hashes[n], piece.of(bytes)) }
}

pub fn add(edit hash: Sha256, bytes: [u8]) {
  claim is_added(old hash, bytes, hash)

  hash.add(bytes)
}

pub type State = sha_spec.State

// Where std's saved hash has the words of its state, and its size. Both are little-endian.
const saved_state_at = 2
const saved_size_at = 34

// What std would save of a hash that has this state after `size` bytes.
fn saved_hash(state: State, size: Size) -> [u8; 106] {
  claim every n in 0..8 { result.load_le32(saved_state_at + 4 * n) == state[n] }
  claim result.load_le64(saved_size_at) == size

  var saved = Sha256().save_state()
  for n in 0..8 { saved.store_le32(saved_state_at + 4 * n, state[n]) }
  saved.store_le64(saved_size_at, u64(size))
  saved
}

// Std's hash has this state once it has been given `input`.
pub spec fn is_state_after(state: State, input: [u8]) -> Bool {
  input.size <= max_input and input.size % step_size == 0 and every hash: Sha256 {
    if hash.is_saved_in(saved_hash(state, input.size)) { hash.has_input(input) }
  }
}

// Std's hash takes a step as sha_spec.stet says. Both are written from FIPS 180-4, but no proof
// ties the two, so this is a condition of each claim that mixes them. It's only tested.
pub spec fn std_follows_spec() -> Bool {
  opaque

  every state: State {
    every input: List<u8> {
      every bytes: List<u8> {
        every at in 0..bytes.size - 63 {
          if is_state_after(state, input) and input.size + 64 <= max_input {
            is_state_after(sha_spec.after_step(state, bytes, at), input + bytes[at..at + 64])
          }
        }
      }
    }
  }
}

proof fn std_follows_steps(state: State, input: [u8], bytes: [u8], start: Int, count: Int) {
  require std_follows_spec(), is_state_after(state, input), input.size + 64 * count <= max_input
  require 0 <= start, 0 <= count, start + 64 * count <= bytes.size <= 1 << 48
  claim is_state_after(
    sha_spec.after_steps(state, bytes, start, count),
    input + bytes[start..start + 64 * count],
  )

  if count > 0 {
    std_follows_steps(state, input, bytes, start, count - 1)
    unfold std_follows_spec()
  }
}

pub fn state_of(hash: Sha256) -> State {
  require hash.size() % step_size == 0
  claim every input: List<u8> {
    if hash.has_input(input) and input.size <= max_input {
      is_state_after(result, input) and hash.size() == input.size
    }
  }

  saved = hash.save_state()
  var state = [u32(0); 8]
  for n in 0..8 { state[n] = saved.load_le32(saved_state_at + 4 * n) }
  state
}

// Returns the hash that has this state after `size` bytes.
pub fn resume(state: State, size: Size) -> Sha256 {
  require size % step_size == 0
  claim every input: List<u8> {
    if is_state_after(state, input) and input.size == size { result.has_input(input) }
  }

  Sha256.restore_state(saved_hash(state, size)) else panic("any state and size can be restored")
}

// A spare lane hashes the first piece again.
fn add_side_by_side(edit hashes: [Sha256], bytes: [u8], pieces: [Stretch]) {
  require hashes.size == pieces.size, 0 < pieces.size <= lanes
  require pieces.all(piece => piece.size() == pieces[0].size() and piece.end <= bytes.size)
  claim if std_follows_spec() {
    every n, piece in pieces { is_added((old hashes)[n], piece.of(bytes), hashes[n]) }
  }

  var states = [[u32(0); lanes]; 8], starts = [pieces[0].start; lanes]
  for lane, hash in hashes {
    invariant every k in 0..lane {
      starts[k] == pieces[k].start and lane_of(states, k) == state_of(hashes[k])
    }

    starts[lane] = pieces[lane].start
    set_lane(edit states, lane, state_of(hash))
  }

  size = pieces[0].size().round_down(step_size)
  compress(edit states, bytes, starts, size)
  for lane, piece in pieces {
    invariant every n in lane..pieces.size { hashes[n] == (old hashes)[n] }
    invariant if std_follows_spec() {
      every n in 0..lane { is_added((old hashes)[n], pieces[n].of(bytes), hashes[n]) }
    }

    var state = [u32(0); 8]
    for n in 0..8 { state[n] = states[n][lane] }
    hashes[lane] = finish_piece(hashes[lane], state, bytes, piece)
  }
}

inline fn set_lane(edit rows: [Row; 8], lane: Size, state: State) {
  require lane < lanes
  claim every k in 0..lanes {
    lane_of(rows, k) == if k == lane { state } else { lane_of(old rows, k) }
  }

  for n in 0..8 { rows[n][lane] = state[n] }
}

// Returns `before` with a piece added, given the state after the piece's whole steps.
fn finish_piece(before: Sha256, state: State, bytes: [u8], piece: Stretch) -> Sha256 {
  require before.size() % step_size == 0, piece.end <= bytes.size
  proved require state
    == sha_spec.after_steps(state_of(before), bytes, piece.start, piece.size() / 64)
  claim if std_follows_spec() { is_added(before, piece.of(bytes), result) }

  size = piece.size().round_down(step_size)
  var hash = resume(state, before.size() + size)
  prove every input: List<u8> {
    if std_follows_spec() and before.has_input(input) and input.size + piece.size() <= max_input {
      hash.has_input(input + bytes[piece.start..piece.start + size])
    }
  } by {
    std_follows_steps(state_of(before), input, bytes, piece.start, piece.size() / 64)
  }

  add(edit hash, bytes[piece.start + size..piece.end])

  hash
}

// One word for each lane.
type Row = [u32; lanes]

spec fn lane_of(rows: [Row; 8], k: Int) -> State {
  require 0 <= k < lanes
  claim every n in 0..8 { result[n] == rows[n][k] }

  [rows[0][k], rows[1][k], rows[2][k], rows[3][k], rows[4][k], rows[5][k], rows[6][k], rows[7][k]]
}

// A lane's working variables, from where they are before this round.
spec fn working_of(rows: [Row; 8], round: Int, k: Int) -> State {
  require 0 <= round <= 64, 0 <= k < lanes

  [
    rows[(64 - round) % 8][k],
    rows[(65 - round) % 8][k],
    rows[(66 - round) % 8][k],
    rows[(67 - round) % 8][k],
    rows[(68 - round) % 8][k],
    rows[(69 - round) % 8][k],
    rows[(70 - round) % 8][k],
    rows[(71 - round) % 8][k],
  ]
}

// The compression function of FIPS 180-4, on `size` bytes from each lane's start. The rounds are
// unrolled, so the working variables and the schedule change places without being moved.
simd fn compress(edit states: [Row; 8], bytes: [u8], starts: [Size; lanes], size: Size) {
  require size % step_size == 0, starts.all(start => start + size <= bytes.size)
  claim every k in 0..lanes {
    lane_of(states, k) == sha_spec.after_steps(lane_of(old states, k), bytes, starts[k], size / 64)
  }

  var sums = states
  for at in 0..size by step_size {
    invariant every k in 0..lanes {
      lane_of(sums, k) == sha_spec.after_steps(lane_of(states, k), bytes, starts[k], at / 64)
    }

    add_step(edit sums, bytes, starts, at)
  }

  states = sums
}

inline fn add_step(edit sums: [Row; 8], bytes: [u8], starts: [Size; lanes], at: Size) {
  require starts.all(start => start + at + step_size <= bytes.size)
  claim every k in 0..lanes {
    lane_of(sums, k) == sha_spec.after_step(lane_of(old sums, k), bytes, starts[k] + at)
  }

  var schedule = load_words(bytes, starts, at), working = copy sums
  for round in 0..64 {
    invariant every k in 0..lanes {
      working_of(working, round, k)
        == sha_spec.after_rounds(lane_of(sums, k), bytes, starts[k] + at, round)
    }

    invariant every k in 0..lanes {
      every n in max(round - 16, 0)..max(round, 16) {
        schedule[n % 16][k] == sha_spec.word(bytes, starts[k] + at, n)
      }
    }

    if round >= 16 { extend_schedule(edit schedule, round) }

    add_round(edit working, schedule, round)
  }

  add_rows(edit sums, working)
}

inline fn add_rows(edit sums: [Row; 8], working: [Row; 8]) {
  claim every n in 0..8 {
    every k in 0..lanes { sums[n][k] == (old sums)[n][k] +% working[n][k] }
  }

  for n in 0..8 {
    for k in 0..lanes { sums[n][k] = sums[n][k] +% working[n][k] }
  }
}

inline fn extend_schedule(edit schedule: [Row; 16], round: Int) {
  require 16 <= round < 64
  spec was = old schedule
  claim every n in 0..16 { n == round % 16 or schedule[n] == was[n] }
  claim every k in 0..lanes {
    schedule[round % 16][k] == sha_spec.next_word(
      was[(round - 2) % 16][k],
      was[(round - 7) % 16][k],
      was[(round - 15) % 16][k],
      was[(round - 16) % 16][k],
    )
  }

  for k in 0..lanes {
    x = schedule[(round + 1) % 16][k]
    y = schedule[(round + 14) % 16][k]
    schedule[round % 16][k] = schedule[round % 16][k]
      +% (x.rotate_right(7) ^ x.rotate_right(18) ^ (x >> 3))
      +% schedule[(round + 9) % 16][k]
      +% (y.rotate_right(17) ^ y.rotate_right(19) ^ (y >> 10))
  }
}

inline fn add_round(edit working: [Row; 8], schedule: [Row; 16], round: Int) {
  require 0 <= round < 64
  claim every k in 0..lanes {
    working_of(working, round + 1, k) == sha_spec.after_round(
      working_of(old working, round, k),
      round_constants[round],
      schedule[round % 16][k],
    )
  }

  for k in 0..lanes {
    invariant every done in 0..k {
      working_of(working, round + 1, done) == sha_spec.after_round(
        working_of(old working, round, done),
        round_constants[round],
        schedule[round % 16][done],
      )
    }

    invariant every n in 0..8 {
      every left in k..lanes { working[n][left] == (old working)[n][left] }
    }

    spec before = working
    a = working[(64 - round) % 8][k]
    b = working[(65 - round) % 8][k]
    c = working[(66 - round) % 8][k]
    d = working[(67 - round) % 8][k]
    e = working[(68 - round) % 8][k]
    f = working[(69 - round) % 8][k]
    g = working[(70 - round) % 8][k]
    h = working[(71 - round) % 8][k]
    first = h
      +% round_constants[round]
      +% schedule[round % 16][k]
      +% (g ^ (e & (f ^ g)))
      +% (e.rotate_right(6) ^ e.rotate_right(11) ^ e.rotate_right(25))
    second =
      (a.rotate_right(2) ^ a.rotate_right(13) ^ a.rotate_right(22)) +% ((a & b) | (c & (a | b)))
    working[(67 - round) % 8][k] = d +% first
    working[(71 - round) % 8][k] = first +% second
    prove g ^ (e & (f ^ g)) == (e & f) ^ (~e & g)
    prove (a & b) | (c & (a | b)) == (a & b) ^ (a & c) ^ (b & c)
    prove first == sha_spec.first_sum(e, f, g, h, round_constants[round], schedule[round % 16][k])
    prove second == sha_spec.second_sum(a, b, c)
    spec next: State = [first +% second, a, b, c, d +% first, e, f, g]
    prove next == sha_spec.after_round(
      [a, b, c, d, e, f, g, h],
      round_constants[round],
      schedule[round % 16][k],
    )
    prove working_of(old working, round, k) == [a, b, c, d, e, f, g, h]
    prove working_of(working, round + 1, k) == next
    prove every done in 0..k {
      working_of(working, round + 1, done) == working_of(before, round + 1, done)
    }
  }
}

// Returns the sixteen big-endian words that each lane has at this offset, with a row for each word.
inline fn load_words(bytes: [u8], starts: [Size; lanes], at: Size) -> [Row; 16] {
  require starts.all(start => start + at + step_size <= bytes.size)
  claim every n in 0..16 {
    every k in 0..lanes { result[n][k] == bytes.load_be32(starts[k] + at + 4 * n) }
  }

  var rows = [[u32(0); lanes]; 16]
  for lane in 0..lanes {
    // Swapping the bytes as a row of 64 is what gets this compiled for 512-bit vectors.
    step = bytes[starts[lane] + at..][..step_size]
    var loaded = [u8(0); step_size], swapped = [u8(0); step_size]
    for k in 0..step_size { loaded[k] = step[k] }
    for k in 0..step_size { swapped[k] = loaded[k ^ 3] }
    for k in 0..16 { rows[lane][k] = swapped.load_le32(4 * k) }
  }

  // Four perfect shuffles make a transpose.
  for _ in 0..4 {
    var shuffled = [[u32(0); lanes]; 16]
    for n in 0..8 {
      for k in 0..16 {
        shuffled[2 * n][k] = if k % 2 == 0 { rows[n][k / 2] } else { rows[n + 8][k / 2] }
      }

      for k in 0..16 {
        shuffled[2 * n + 1][k] = if k % 2 == 0 {
          rows[n][8 + k / 2]
        } else {
          rows[n + 8][8 + k / 2]
        }
      }
    }

    rows = copy shuffled
  }

  rows
}
