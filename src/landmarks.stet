// A rolling checksum that slides 64 offsets at a step, and says where a block can be.
//
// Its window has 1,024 bytes, and it's the sum and the XOR of every 64th of them. An offset at
// which it has a certain value is a mark. Marks depend only on the bytes, so they move with a
// block. A block's landmark is its first mark, and the block can only be where the copy has a mark
// with the same key. One that has no landmark can only be where the copy has no mark.
//
// Landmarks are saved in sidecars, so what makes a mark or a key is part of that format.
import masks
import ./stretch { Stretch, is_in }

pub const window_size = 1024

const row_size = 64

// It's odd, so that a run of one byte has no marks.
const marked_sum = 23

// `offset` counts from the block's start.
pub data Landmark { offset: u32, key: u64 }

// The bits of the XOR that are zero at a mark. A block of noise gets about 64 marks. The lowest bit
// is left out, since it's the same as the sum's.
fn sieve(block_size: Size) -> u8 {
  bits = (u64(block_size).bit_width() - 15).clamp(0, 7)
  u8((1 << (bits + 1)) - 2)
}

// The sum and the XOR of every 64th byte from `at`, for this many bytes.
spec fn sum_of(bytes: [u8], at: Int, count: Int) -> u8 {
  if count <= 0 {
    0
  } else {
    sum_of(bytes, at, count - 1) +% (bytes.get(at + 64 * (count - 1)) else 0)
  }
}

spec fn xor_of(bytes: [u8], at: Int, count: Int) -> u8 {
  if count <= 0 {
    0
  } else {
    xor_of(bytes, at, count - 1) ^ (bytes.get(at + 64 * (count - 1)) else 0)
  }
}

spec fn is_mark(bytes: [u8], at: Int, bits: u8) -> Bool {
  opaque

  claim if result { 0 <= at <= bytes.size - 1024 }

  0 <= at <= bytes.size - 1024 and sum_of(bytes, at, 16) == 23 and xor_of(bytes, at, 16) & bits == 0
}

spec fn has_marks_below(found: [Size], bytes: [u8], end: Int, bits: u8) -> Bool {
  every at in 0..end {
    if is_mark(bytes, at, bits) { found.has(at) }
  }
}

// Wherever a block is in a copy, the copy has just the block's marks there.
pub proof fn marks_move_with_a_block(whole: [u8], block: [u8], start: Int, at: Int, bits: u8) {
  require appears_at(whole, block, start), 0 <= at <= block.size - 1024
  claim is_mark(whole, start + at, bits) == is_mark(block, at, bits)

  prove every count in 0..17 {
    sum_of(whole, start + at, count) == sum_of(block, at, count)
      and xor_of(whole, start + at, count) == xor_of(block, at, count)
  }
}

proof fn window_slides(bytes: [u8], at: Int, count: Int) {
  require 0 <= at, 0 <= count, at + 64 * count < bytes.size
  claim sum_of(bytes, at + 64, count)
    == sum_of(bytes, at, count) +% bytes[at + 64 * count] -% bytes[at]
  claim xor_of(bytes, at + 64, count)
    == xor_of(bytes, at, count) ^ (bytes[at + 64 * count] ^ bytes[at])

  if count > 0 { window_slides(bytes, at, count - 1) }
}

pub fn key_at(bytes: [u8], at: Size) -> u64 {
  require at + window_size <= bytes.size

  window = bytes[at..][..window_size]
  var key = u64(0)
  for row in 0..window_size by row_size { key = key.rotate_left(7) +% window.load_le64(row) }
  key
}

pub fn of_block(block: [u8], block_size: Size) -> Landmark? {
  claim (result is none) == every at in 0..block.size { not is_mark(block, at, sieve(block_size)) }
  claim if result is some(landmark) {
    is_mark(block, landmark.offset, sieve(block_size))
      and landmark.key == key_at(block, landmark.offset)
  }

  offset = try marks(block, block_size, 1).first()
  Landmark { offset: u32(offset), key: key_at(block, offset) }
}

// Returns the marks whose windows are within `bytes`, in order, and at most `limit` of them.
pub simd fn marks(bytes: [u8], block_size: Size, limit: Size) -> List<Size> {
  claim every mark in result { is_mark(bytes, mark, sieve(block_size)) }
  claim result.size == limit or has_marks_below(result, bytes, bytes.size, sieve(block_size))

  var found = List<Size>()
  if bytes.size < window_size { return found }

  bits = sieve(block_size)
  var lanes = Lanes(bytes), at: Size = 0
  while at + window_size + row_size <= bytes.size {
    // The lanes have the checksums from `at`, and the marks before that have been found.
    invariant at + window_size <= bytes.size and lanes.are_at(bytes, at, 16)
    invariant has_marks_below(found, bytes, at, bits)

    hits = lanes.hits(bits)

    if hits != 0 {
      push_hits(edit found, hits, at, row_size, limit)
      if found.size == limit { return found }
    }

    lanes.slide(bytes, at)
    at += row_size
  }

  (last_hits, count) = (lanes.hits(bits), bytes.size - window_size - at + 1)
  prove every mark in at..at + count { is_mark(bytes, mark, bits) == has_bit(last_hits, mark - at) }

  push_hits(edit found, last_hits, at, count, limit)
  found
}

// Adds `at + k` for each of the first `count` bits k that's set, until there are `limit`.
inline fn push_hits(edit found: List<Size>, hits: u64, at: Size, count: Size, limit: Size) {
  require count <= 64
  claim every mark in found {
    (old found).has(mark) or (at <= mark < at + count and has_bit(hits, mark - at))
  }

  claim every mark in old found { found.has(mark) }
  claim found.size == limit or every mark in at..at + count {
    if has_bit(hits, mark - at) { found.has(mark) }
  }

  var left = hits
  while found.size != limit and masks.first_set_bit(left) < count {
    invariant every k in 0..64 {
      if has_bit(left, k) { has_bit(hits, k) }
    }

    invariant every mark in at..at + count {
      if has_bit(hits, mark - at) { has_bit(left, mark - at) or found.has(mark) }
    }

    found.push(at + masks.first_set_bit(left))
    left = masks.clear_first_set_bit(left)
  }
}

// The checksums of the windows at 64 offsets in a row.
type Lanes { sums: [u8; row_size], xors: [u8; row_size] }

// Lane k has the checksum of this many rows from `at + k`.
spec fn Lanes.are_at(self, bytes: [u8], at: Int, rows: Int) -> Bool {
  every k in 0..64 {
    @sums[k] == sum_of(bytes, at + k, rows) and @xors[k] == xor_of(bytes, at + k, rows)
  }
}

inline fn Lanes.new(bytes: [u8]) -> Lanes {
  require window_size <= bytes.size
  claim result.are_at(bytes, 0, 16)

  var lanes = Lanes { sums: [0; row_size], xors: [0; row_size] }
  for row in 0..window_size / row_size {
    lanes.replace([0; row_size], load_row(bytes, row * row_size))
  }

  lanes
}

inline fn Lanes.slide(edit self, bytes: [u8], at: Size) {
  require at + window_size + row_size <= bytes.size
  proved require @are_at(bytes, at, 16)
  claim @are_at(bytes, at + row_size, 16)

  @replace(load_row(bytes, at), load_row(bytes, at + window_size))
  prove every k in 0..64 {
    @sums[k] == sum_of(bytes, at + 64 + k, 16) and @xors[k] == xor_of(bytes, at + 64 + k, 16)
  } by {
    window_slides(bytes, at + k, 16)
  }
}

inline fn Lanes.replace(edit self, left: [u8; row_size], entered: [u8; row_size]) {
  claim every k in 0..64 { @sums[k] == (old @sums)[k] +% entered[k] -% left[k] }
  claim every k in 0..64 { @xors[k] == (old @xors)[k] ^ (entered[k] ^ left[k]) }

  for k in 0..row_size { @sums[k] = @sums[k] +% entered[k] -% left[k] }
  for k in 0..row_size { @xors[k] ^= entered[k] ^ left[k] }
}

inline fn Lanes.hits(self, bits: u8) -> u64 {
  claim every k in 0..64 {
    has_bit(result, k) == (@sums[k] == marked_sum and @xors[k] & bits == 0)
  }

  masks.bitmask_x64(k => (@sums[k] ^ marked_sum) | (@xors[k] & bits) == 0)
}

inline fn load_row(bytes: [u8], at: Size) -> [u8; row_size] {
  require at + row_size <= bytes.size
  claim every k in 0..64 { result[k] == bytes[at + k] }

  var row = [u8(0); row_size]
  for k in 0..row_size { row[k] = bytes[at + k] }
  row
}

spec fn holds_a_mark(all_marks: [Size], at: Int, size: Int) -> Bool {
  any mark in all_marks { at <= mark and mark + window_size <= at + size }
}

// Returns the offsets below `end` at which a block of this size would hold none of these marks.
pub fn unmarked(all_marks: [Size], size: Size, end: Size) -> List<Stretch> {
  // No offset is passed over unless a block there would hold a mark.
  claim every at in 0..end { is_in(result, at) or holds_a_mark(all_marks, at, size) }

  var stretches = List<Stretch>(), start: Size = 0
  if size >= window_size {
    for mark in all_marks {
      // Each offset before `start` has been kept or ruled out.
      invariant every at in 0..min(start, end) {
        is_in(stretches, at) or holds_a_mark(all_marks, at, size)
      }

      first_holder = min(mark + window_size - size, end)
      if start < first_holder { stretches.push(Stretch { start, end: first_holder }) }
      start = mark + 1
    }
  }

  if start < end { stretches.push(Stretch { start, end }) }
  stretches
}
