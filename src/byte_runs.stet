// Runs of one byte, such as the zeros of a sparse file.

pub spec fn is_run(bytes: [u8], start: Int, end: Int) -> Bool {
  0 <= start < end <= bytes.size and every at in start..end { bytes[at] == bytes[start] }
}

// Returns where the run of this byte at the start of `bytes` ends.
pub simd fn run_at_start(bytes: [u8], byte: u8) -> Size {
  claim result <= bytes.size and every at in 0..result { bytes[at] == byte }
  claim result == bytes.size or bytes[result] != byte

  for at in 0..bytes.size {
    if bytes[at] != byte { return at }
  }

  bytes.size
}

// Returns where the run of this byte at the end of `bytes` starts.
pub fn run_at_end(bytes: [u8], byte: u8) -> Size {
  if bytes.find_last_where(other => other != byte) is some(at) { at + 1 } else { 0 }
}
