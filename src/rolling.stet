// A 64-bit CRC that can slide over bytes, at the same cost for a window of any size.
import crc
import parallel
import ./byte_runs { is_run, run_at_end, run_at_start }
import ./stretch { Stretch, is_in }

// A primitive polynomial, with its bits reversed. It's deliberately not a standard one, since all
// records of one size that end in their own CRC have the same checksum by that CRC.
const polynomial = crc.Crc64.of(0xec0f_4808_c30e_5e09)

const entering: [u64; 256] = byte_checksums(0)

// Each step of a checksum waits for the one before, so a core slides several windows side by side.
const lanes = 4

// A stretch of at least `min_shared` offsets is cut into parts, which other cores can take.
const shared_parts = 4
const min_shared = 1 << 16

// A run of one byte that's no longer than this is quicker to slide over than to skip.
const short_run = 64

pub fn checksum(bytes: [u8]) -> u64 { polynomial.update_raw(0, bytes) }

// The checksum of each byte when this many zeros follow it.
fn byte_checksums(zeros: Size) -> [u64; 256] {
  var sums = [u64(0); 256]
  for bit in 0..8 {
    of_bit = polynomial.combine(checksum([u8(1) << bit]), 0, zeros)
    for lower in 0..1 << bit { sums[(1 << bit) + lower] = of_bit ^ sums[lower] }
  }

  sums
}

pub type Window { pub readonly size: Size, leaving: [u64; 256] } where size > 0

pub fn Window.new(size: Size) -> Window { Window { size, leaving: byte_checksums(size) } }

inline fn Window.roll(self, sum: u64, left: u8, entered: u8) -> u64 {
  (sum >> 8) ^ @leaving[left] ^ entering[u8.wrap(sum) ^ entered]
}

// For each checksum, the first offsets at which a window has it.
pub type Hits = Map<u64, List<Size>>

// Tries the window at each offset of some rising stretches of `bytes`. `wanted` has the checksums
// to look for, each with the most offsets to return for it. A window that only repeats the one
// before it, in a run of one byte, may be left out.
pub fn Window.slide(self, bytes: [u8], stretches: [Stretch], wanted: Map<u64, Size>) -> Hits {
  require stretches.all(stretch => stretch.end + @size - 1 <= bytes.size)

  var hits = Hits()
  if wanted.is_empty() { return hits }

  filter = Filter(wanted)
  for stretch in stretches.flat_map(whole => @without_repeats(bytes, whole)) {
    // A long stretch is shared with any idle cores, as when the copy has only one span.
    length = stretch.size()
    parts = if length >= max(@size, min_shared) { shared_parts } else { 1 }
    found = parallel.filled_by(parts, part => {
      (start, end) = (length * part / parts, length * (part + 1) / parts)
      @slide_lanes(bytes, stretch.start + start, stretch.start + end, filter, wanted)
    })

    for of_lane in found.flatten() {
      for sum, offsets in of_lane {
        for offset in offsets { record(edit hits, wanted, sum, offset) }
      }
    }
  }

  hits
}

// Splits a stretch around the runs of one byte that are longer than the window and aren't short,
// and keeps just the first window of each. Such a run has to cover an offset that's probed.
fn Window.without_repeats(self, bytes: [u8], stretch: Stretch) -> List<Stretch> {
  // A window is left out only if it has the same bytes as the one before it.
  claim every at in stretch.start..stretch.end {
    is_in(result, at) or (at > stretch.start and is_run(bytes, at - 1, at + @size))
  }

  var parts = List<Stretch>(), start = stretch.start, probe = stretch.start
  covered = bytes[..stretch.end + @size - 1]
  step = max(@size, short_run)
  while probe < covered.size {
    invariant start >= stretch.start
    invariant every at in stretch.start..start {
      is_in(parts, at) or (at > stretch.start and is_run(bytes, at - 1, at + @size))
    }

    byte = covered[probe]
    run_start = start + run_at_end(covered[start..probe], byte)
    run_end = probe + run_at_start(covered[probe..], byte)
    if run_end - run_start > step {
      parts.push(Stretch { start, end: run_start + 1 })
      start = run_end - @size + 1
    }

    probe = max(probe + step, run_end)
  }

  if start < stretch.end { parts.push(Stretch { start, end: stretch.end }) }
  parts
}

// Tries the offsets in start..end, and returns each lane's hits. A lane follows the one before it.
fn Window.slide_lanes(
  self,
  bytes: [u8],
  start: Size,
  end: Size,
  filter: Filter,
  wanted: Map<u64, Size>,
) -> List<Hits> {
  require start < end

  // The last offset is kept out of the lanes, as there may be no byte after its window.
  steps = (end - start - 1) / lanes
  left = bytes[start..][..lanes * steps]
  entered = bytes[start + @size..][..lanes * steps]
  var sums = [u64(0); lanes], hits = List.filled(lanes, Hits())
  for lane in 0..lanes {
    sums[lane] = checksum(bytes[start + lane * steps..][..@size])
  }

  var step = @skip_misses(left, entered, 0, edit sums, filter)
  while step < steps {
    for lane in 0..lanes {
      at = lane * steps + step
      if filter.may_have(sums[lane]) { record(edit hits[lane], wanted, sums[lane], start + at) }
      sums[lane] = @roll(sums[lane], left[at], entered[at])
    }

    step = @skip_misses(left, entered, step + 1, edit sums, filter)
  }

  var sum = sums[lanes - 1]
  for at in start + lanes * steps..end {
    record(edit hits[lanes - 1], wanted, sum, at)
    if at + 1 < end { sum = @roll(sum, bytes[at], bytes[at + @size]) }
  }

  hits
}

// The hot loop. It rolls every lane on from step `from`, until the filter passes one of them or
// they end, and returns that step. The lanes are written out so that they stay in registers.
simd fn Window.skip_misses(
  self,
  left: [u8],
  entered: [u8],
  from: Size,
  edit sums: [u64; lanes],
  filter: Filter,
) -> Size {
  require entered.size == left.size
  claim result >= from

  steps = left.size / lanes
  var a = sums[0], b = sums[1], c = sums[2], d = sums[3], at = from
  while at < steps {
    if filter.may_have(a) or filter.may_have(b) or filter.may_have(c) or filter.may_have(d) {
      break
    }

    a = @roll(a, left[at], entered[at])
    b = @roll(b, left[steps + at], entered[steps + at])
    c = @roll(c, left[2 * steps + at], entered[2 * steps + at])
    d = @roll(d, left[3 * steps + at], entered[3 * steps + at])
    at += 1
  }

  sums = [a, b, c, d]
  at
}

fn record(edit hits: Hits, wanted: Map<u64, Size>, sum: u64, offset: Size) {
  limit = wanted.get(sum) else return
  edit offsets = hits.get_or_insert(sum, [])
  if offsets.size < limit { offsets.push(offset) }
}

// A Bloom filter, which rules out nearly every unwanted checksum with one load from a small table.
type Filter { words: Box<[u64; 1 << 15]> }

fn Filter.new(wanted: Map<u64, Size>) -> Filter {
  claim every sum, _ in wanted { result.may_have(sum) }

  var words = Box.of([u64(0); 1 << 15])
  for sum, _ in wanted {
    spec word = words[sum >> 49]
    prove every bits: u64 {
      if bits & ~word == 0 or bits == filter_bits(sum) { bits & ~(word | filter_bits(sum)) == 0 }
    }

    words[sum >> 49] |= filter_bits(sum)
  }

  Filter { words }
}

inline fn filter_bits(sum: u64) -> u64 {
  (u64(1) << Int(sum & 63)) | (u64(1) << Int((sum >> 8) & 63))
}

inline fn Filter.may_have(self, sum: u64) -> Bool { filter_bits(sum) & ~@words[sum >> 49] == 0 }
