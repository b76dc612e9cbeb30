// A range of offsets, in a file or in a buffer.

// The offsets in start..end.
pub data Stretch { start: Size, end: Size } where start <= end

pub fn Stretch.sized(start: Size, size: Size) -> Stretch { Stretch { start, end: start + size } }

pub fn Stretch.size(self) -> Size { @end - @start }

pub fn Stretch.of(self, bytes: [u8]) -> [u8] {
  from bytes
  require @end <= bytes.size

  bytes[@start..@end]
}

pub spec fn is_in(stretches: [Stretch], at: Int) -> Bool {
  any stretch in stretches { stretch.start <= at < stretch.end }
}

// Cuts 0..total into stretches of one size, of which the last may be shorter.
pub fn cut(total: Size, size: Size) -> List<Stretch> {
  require size > 0

  List.filled_by(total.ceil_div(size), n => Stretch.sized(n * size, min(size, total - n * size)))
}
