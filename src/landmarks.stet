// A rolling checksum that slides 64 offsets at a step, and says where a block can be.
//
// Its window has 1,024 bytes, and it's the sum and the XOR of every 64th of them. An offset at
// which it has a certain value is a mark. Marks depend only on the bytes, so they move with a
// block. A block's landmark is its first mark, and the block can only be where the copy has a mark
// with the same key. One that has no landmark can only be where the copy has no mark.
//
// Landmarks are saved in sidecars, so what makes a mark or a key is part of that format.
import masks
import ./rolling { Stretch }

pub const window_size = 1024

const row_size = 64

// It's odd, so that a run of one byte has no marks.
const marked_sum = 23

// `offset` counts from the block's start.
pub data Landmark { offset: u32, key: u64 }

// The bits of the XOR that are zero at a mark. A block of noise gets about 64 marks. The lowest bit
// is left out, since it's the same as the sum's.
fn sieve(block_size: Size) -> u8 {
  bits = (u64(block_size).bit_width() - 15).clamp(0, 7)
  u8((1 << (bits + 1)) - 2)
}

pub fn key_at(bytes: [u8], at: Size) -> u64 {
  require at + window_size <= bytes.size

  window = bytes[at..][..window_size]
  var key = u64(0)
  for row in 0..window_size by row_size { key = key.rotate_left(7) +% window.load_le64(row) }
  key
}

pub fn of_block(block: [u8], block_size: Size) -> Landmark? {
  offset = try marks(block, block_size, 1).first()
  Landmark { offset: u32(offset), key: key_at(block, offset) }
}

// Returns the marks whose windows are within `bytes`, in order, and at most `limit` of them.
pub simd fn marks(bytes: [u8], block_size: Size, limit: Size) -> List<Size> {
  var found = List<Size>()
  if bytes.size < window_size { return found }

  // Lane k has the checksum of the window at `at + k`.
  bits = sieve(block_size)
  var sums = [u8(0); row_size], xors = [u8(0); row_size], at: Size = 0
  for row in 0..window_size by row_size {
    entered = bytes[row..][..row_size]
    for k in 0..row_size { sums[k] = sums[k] +% entered[k] }
    for k in 0..row_size { xors[k] ^= entered[k] }
  }

  while at + window_size + row_size <= bytes.size {
    var hits = masks.bitmask_x64(k => (sums[k] ^ marked_sum) | (xors[k] & bits) == 0)
    while hits != 0 {
      if found.size == limit { return found }
      found.push(at + masks.first_set_bit(hits))
      hits = masks.clear_first_set_bit(hits)
    }

    var left = [u8(0); row_size], entered = [u8(0); row_size]
    for k in 0..row_size { left[k] = bytes[at + k] }
    for k in 0..row_size { entered[k] = bytes[at + window_size + k] }
    for k in 0..row_size { sums[k] = sums[k] +% entered[k] -% left[k] }
    for k in 0..row_size { xors[k] ^= entered[k] ^ left[k] }
    at += row_size
  }

  last_hits = masks.bitmask_x64(k => (sums[k] ^ marked_sum) | (xors[k] & bits) == 0)
  for k in 0..=bytes.size - window_size - at {
    if (last_hits >> k) & 1 == 1 and found.size < limit { found.push(at + k) }
  }

  found
}

// Returns the offsets below `end` at which a block of this size would hold none of these marks.
pub fn unmarked(all_marks: [Size], size: Size, end: Size) -> List<Stretch> {
  var stretches = List<Stretch>(), start: Size = 0
  if size >= window_size {
    for mark in all_marks {
      first_holder = min(mark + window_size - size, end)
      if start < first_holder { stretches.push(Stretch { start, end: first_holder }) }
      start = mark + 1
    }
  }

  if start < end { stretches.push(Stretch { start, end }) }
  stretches
}
