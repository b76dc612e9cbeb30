// SHA-256 of many pieces at once.
//
// One hash is a chain of steps that each wait for the last. With AVX-512, sixteen hashes in the
// lanes of a vector go over twice as fast as the processor's SHA instructions do. With narrower
// vectors they're slower, so the two are timed.
import sha256 { Sha256 }

pub type Method = one_by_one | side_by_side

pub const lanes = 16

// With fewer pieces than this, too many lanes would be idle.
const min_lanes = 7

// SHA-256 takes its input this many bytes at a time.
const step_size = 64

pub fn Method.fastest() -> Method {
  bytes = List.filled(lanes * 4096, u8(0))
  pieces = cut(bytes.size, 4096)
  var best = Method.one_by_one, best_time = 1h
  for _ in 0..3 {
    for method in Method.all {
      start = Clock.monotonic()
      _ = digests(method, bytes, pieces)
      time = Clock.monotonic() - start
      if time < best_time { (best, best_time) = (method, time) }
    }
  }

  best
}

pub data Piece { start: Size, size: Size }

// Cuts 0..total into pieces of one size, of which the last may be shorter.
pub fn cut(total: Size, size: Size) -> List<Piece> {
  require size > 0

  List.filled_by(total.ceil_div(size), n => Piece {
    start: n * size,
    size: min(size, total - n * size),
  })
}

pub fn digests(method: Method, bytes: [u8], pieces: [Piece]) -> List<[u8; 32]> {
  var hashes = List.filled(pieces.size, Sha256())
  add_each(method, edit hashes, bytes, pieces)
  hashes.map(hash => hash.digest())
}

// Adds each piece of `bytes` to a hash of its own, which has had a multiple of 64 bytes so far.
pub fn add_each(method: Method, edit hashes: [Sha256], bytes: [u8], pieces: [Piece]) {
  require hashes.size == pieces.size

  var first = 0
  for alike in pieces.chunks_by(piece => piece.size) {
    for group in alike.chunks(lanes) {
      edit of_group = hashes[first..first + group.size]
      if method is :side_by_side and group.size >= min_lanes {
        add_side_by_side(edit of_group, bytes, group)
      } else {
        for n, piece in group { of_group[n].add(bytes[piece.start..][..piece.size]) }
      }

      first += group.size
    }
  }
}

// All that a hash remembers of its input, apart from the size, after a multiple of 64 bytes.
pub type State = [u32; 8]

// Where std's saved hash has the words of its state, and its size. Both are little-endian.
const saved_state_at = 2
const saved_size_at = 34

pub fn state_of(hash: Sha256) -> State {
  require hash.size() % step_size == 0

  saved = hash.save_state()
  var state = [u32(0); 8]
  for n in 0..8 { state[n] = saved.load_le32(saved_state_at + 4 * n) }
  state
}

// Returns the hash that has this state after `size` bytes.
pub fn resume(state: State, size: Size) -> Sha256 {
  require size % step_size == 0

  var saved = Sha256().save_state()
  for n in 0..8 { saved.store_le32(saved_state_at + 4 * n, state[n]) }
  saved.store_le64(saved_size_at, u64(size))
  Sha256.restore_state(saved) else panic("any state and size can be restored")
}

// The pieces have one size. A spare lane hashes the first piece again.
fn add_side_by_side(edit hashes: [Sha256], bytes: [u8], pieces: [Piece]) {
  require hashes.size == pieces.size, 0 < pieces.size <= lanes

  var states = [[u32(0); lanes]; 8], starts = [pieces[0].start; lanes]
  for lane, hash in hashes {
    starts[lane] = pieces[lane].start
    for n, word in state_of(hash) { states[n][lane] = word }
  }

  size = pieces[0].size.round_down(step_size)
  compress(edit states, bytes, starts, size)
  for lane, piece in pieces {
    var state = [u32(0); 8]
    for n in 0..8 { state[n] = states[n][lane] }
    hashes[lane] = resume(state, hashes[lane].size() + size)
    hashes[lane].add(bytes[piece.start..][size..piece.size])
  }
}

// One word for each lane.
type Row = [u32; lanes]

const round_constants: [u32; 64] = [
  0x428a2f98, 0x71374491, 0xb5c0fbcf, 0xe9b5dba5, 0x3956c25b, 0x59f111f1, 0x923f82a4, 0xab1c5ed5,
  0xd807aa98, 0x12835b01, 0x243185be, 0x550c7dc3, 0x72be5d74, 0x80deb1fe, 0x9bdc06a7, 0xc19bf174,
  0xe49b69c1, 0xefbe4786, 0x0fc19dc6, 0x240ca1cc, 0x2de92c6f, 0x4a7484aa, 0x5cb0a9dc, 0x76f988da,
  0x983e5152, 0xa831c66d, 0xb00327c8, 0xbf597fc7, 0xc6e00bf3, 0xd5a79147, 0x06ca6351, 0x14292967,
  0x27b70a85, 0x2e1b2138, 0x4d2c6dfc, 0x53380d13, 0x650a7354, 0x766a0abb, 0x81c2c92e, 0x92722c85,
  0xa2bfe8a1, 0xa81a664b, 0xc24b8b70, 0xc76c51a3, 0xd192e819, 0xd6990624, 0xf40e3585, 0x106aa070,
  0x19a4c116, 0x1e376c08, 0x2748774c, 0x34b0bcb5, 0x391c0cb3, 0x4ed8aa4a, 0x5b9cca4f, 0x682e6ff3,
  0x748f82ee, 0x78a5636f, 0x84c87814, 0x8cc70208, 0x90befffa, 0xa4506ceb, 0xbef9a3f7, 0xc67178f2,
]

// The compression function of FIPS 180-4, on `size` bytes from each lane's start. The rounds are
// unrolled, so the working variables and the schedule change places without being moved.
simd fn compress(edit states: [Row; 8], bytes: [u8], starts: [Size; lanes], size: Size) {
  require size % step_size == 0, starts.all(start => start + size <= bytes.size)

  var sums = states
  for at in 0..size by step_size {
    var schedule = load_words(bytes, starts, at), working = copy sums
    for round in 0..64 {
      if round >= 16 {
        for k in 0..lanes {
          x = schedule[(round + 1) % 16][k]
          y = schedule[(round + 14) % 16][k]
          schedule[round % 16][k] = schedule[round % 16][k]
            +% (x.rotate_right(7) ^ x.rotate_right(18) ^ (x >> 3))
            +% schedule[(round + 9) % 16][k]
            +% (y.rotate_right(17) ^ y.rotate_right(19) ^ (y >> 10))
        }
      }

      for k in 0..lanes {
        a = working[(64 - round) % 8][k]
        b = working[(65 - round) % 8][k]
        c = working[(66 - round) % 8][k]
        d = working[(67 - round) % 8][k]
        e = working[(68 - round) % 8][k]
        f = working[(69 - round) % 8][k]
        g = working[(70 - round) % 8][k]
        h = working[(71 - round) % 8][k]
        first = h
          +% round_constants[round]
          +% schedule[round % 16][k]
          +% (g ^ (e & (f ^ g)))
          +% (e.rotate_right(6) ^ e.rotate_right(11) ^ e.rotate_right(25))
        second =
          (a.rotate_right(2) ^ a.rotate_right(13) ^ a.rotate_right(22)) +% ((a & b) | (c & (a | b)))
        working[(67 - round) % 8][k] = d +% first
        working[(71 - round) % 8][k] = first +% second
      }
    }

    for n in 0..8 {
      for k in 0..lanes { sums[n][k] = sums[n][k] +% working[n][k] }
    }
  }

  states = sums
}

// Returns the sixteen big-endian words that each lane has at this offset, with a row for each word.
inline fn load_words(bytes: [u8], starts: [Size; lanes], at: Size) -> [Row; 16] {
  require starts.all(start => start + at + step_size <= bytes.size)

  var rows = [[u32(0); lanes]; 16]
  for lane in 0..lanes {
    // Swapping the bytes as a row of 64 is what gets this compiled for 512-bit vectors.
    step = bytes[starts[lane] + at..][..step_size]
    var loaded = [u8(0); step_size], swapped = [u8(0); step_size]
    for k in 0..step_size { loaded[k] = step[k] }
    for k in 0..step_size { swapped[k] = loaded[k ^ 3] }
    for k in 0..16 { rows[lane][k] = swapped.load_le32(4 * k) }
  }

  // Four perfect shuffles make a transpose.
  for _ in 0..4 {
    var shuffled = [[u32(0); lanes]; 16]
    for n in 0..8 {
      for k in 0..16 {
        shuffled[2 * n][k] = if k % 2 == 0 { rows[n][k / 2] } else { rows[n + 8][k / 2] }
      }

      for k in 0..16 {
        shuffled[2 * n + 1][k] = if k % 2 == 0 {
          rows[n][8 + k / 2]
        } else {
          rows[n + 8][8 + k / 2]
        }
      }
    }

    rows = copy shuffled
  }

  rows
}
