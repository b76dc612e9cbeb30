// A 64-bit CRC that can slide over bytes, at the same cost for a window of any size.
import crc
import parallel

// A primitive polynomial, with its bits reversed. It's deliberately not a standard one, since all
// records of one size that end in their own CRC have the same checksum by that CRC.
const polynomial = crc.Crc64.of(0xec0f_4808_c30e_5e09)

const entering: [u64; 256] = byte_checksums(0)

// Each step of a checksum waits for the one before, so a core slides several windows side by side.
const lanes = 4

// How many runs of lanes there are to share among the cores.
const runs = 8

pub fn checksum(bytes: [u8]) -> u64 { polynomial.update_raw(0, bytes) }

// The checksum of each byte when this many zeros follow it.
fn byte_checksums(zeros: Size) -> [u64; 256] {
  var sums = [u64(0); 256]
  for bit in 0..8 {
    of_bit = polynomial.combine(checksum([u8(1) << bit]), 0, zeros)
    for lower in 0..1 << bit { sums[(1 << bit) + lower] = of_bit ^ sums[lower] }
  }

  sums
}

pub type Window { pub readonly size: Size, leaving: [u64; 256] } where size > 0

pub fn Window.new(size: Size) -> Window { Window { size, leaving: byte_checksums(size) } }

inline fn Window.roll(self, sum: u64, left: u8, entered: u8) -> u64 {
  (sum >> 8) ^ @leaving[left] ^ entering[u8.wrap(sum) ^ entered]
}

// For each checksum, some offsets at which a window has it.
pub type Hits = Map<u64, List<Size>>

// Tries the window at every offset of `bytes`. `wanted` has the checksums to look for, each with
// the most offsets to return for it. If it has more than that, any of them may be left out.
pub fn Window.slide(self, bytes: [u8], wanted: Map<u64, Size>) -> Hits {
  var hits = Hits()
  offsets = bytes.size - @size + 1
  if offsets <= 0 or wanted.is_empty() { return hits }

  filter = Filter(wanted)
  found = parallel.filled_by(runs, run => {
    @slide_run(bytes, offsets * run / runs, offsets * (run + 1) / runs, filter, wanted)
  })

  for of_run in found {
    for sum, places in of_run {
      for offset in places { record(edit hits, wanted, sum, offset) }
    }
  }

  hits
}

// Tries the offsets in start..end.
fn Window.slide_run(
  self,
  bytes: [u8],
  start: Size,
  end: Size,
  filter: Filter,
  wanted: Map<u64, Size>,
) -> Hits {
  var hits = Hits()
  if start == end { return hits }

  // The last offset is kept out of the lanes, as there may be no byte after its window.
  steps = (end - start - 1) / lanes
  left = bytes[start..][..lanes * steps]
  entered = bytes[start + @size..][..lanes * steps]
  var sums = [u64(0); lanes]
  for lane in 0..lanes {
    sums[lane] = checksum(bytes[start + lane * steps..][..@size])
  }

  var step = @skip_misses(left, entered, 0, edit sums, filter)
  while step < steps {
    for lane in 0..lanes {
      at = lane * steps + step
      if filter.may_have(sums[lane]) { record(edit hits, wanted, sums[lane], start + at) }
      sums[lane] = @roll(sums[lane], left[at], entered[at])
    }

    step = @skip_misses(left, entered, step + 1, edit sums, filter)
  }

  var sum = sums[lanes - 1]
  for at in start + lanes * steps..end {
    record(edit hits, wanted, sum, at)
    if at + 1 < end { sum = @roll(sum, bytes[at], bytes[at + @size]) }
  }

  hits
}

// The hot loop. It rolls every lane on from step `from`, until the filter passes one of them or
// they end, and returns that step. The lanes are written out so that they stay in registers.
simd fn Window.skip_misses(
  self,
  left: [u8],
  entered: [u8],
  from: Size,
  edit sums: [u64; lanes],
  filter: Filter,
) -> Size {
  require entered.size == left.size
  claim result >= from

  steps = left.size / lanes
  var a = sums[0], b = sums[1], c = sums[2], d = sums[3], at = from
  while at < steps {
    if filter.may_have(a) or filter.may_have(b) or filter.may_have(c) or filter.may_have(d) {
      break
    }

    a = @roll(a, left[at], entered[at])
    b = @roll(b, left[steps + at], entered[steps + at])
    c = @roll(c, left[2 * steps + at], entered[2 * steps + at])
    d = @roll(d, left[3 * steps + at], entered[3 * steps + at])
    at += 1
  }

  sums = [a, b, c, d]
  at
}

fn record(edit hits: Hits, wanted: Map<u64, Size>, sum: u64, offset: Size) {
  limit = wanted.get(sum) else return
  edit offsets = hits.get_or_insert(sum, [])
  if offsets.size < limit { offsets.push(offset) }
}

// A Bloom filter, which rules out nearly every unwanted checksum with one load from a small table.
type Filter { words: Box<[u64; 1 << 15]> }

fn Filter.new(wanted: Map<u64, Size>) -> Filter {
  var words = Box.of([u64(0); 1 << 15])
  for sum, _ in wanted { words[sum >> 49] |= filter_bits(sum) }
  Filter { words }
}

inline fn filter_bits(sum: u64) -> u64 {
  (u64(1) << Int(sum & 63)) | (u64(1) << Int((sum >> 8) & 63))
}

inline fn Filter.may_have(self, sum: u64) -> Bool { filter_bits(sum) & ~@words[sum >> 49] == 0 }
