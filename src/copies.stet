// Where each copy lies when they're all laid end to end. The search and the repair count offsets
// that way, so an offset also says which copy is meant.
import ./stretch { Stretch, is_in }

// `ends` has the offset at which each copy ends. A copy's position in that list counts from 0.
pub data Copies { ends: List<Size> } where ends.size > 0 and ends.is_sorted()

pub fn Copies.new(sizes: [Size]) -> Copies {
  var ends = List<Size>()
  for size in sizes { ends.push((ends.last() else 0) + size) }
  Copies { ends }
}

pub fn Copies.count(self) -> Size { @ends.size }

pub fn Copies.total_size(self) -> Size { @ends[@ends.size - 1] }

pub fn Copies.extent(self, position: Size) -> Stretch {
  Stretch { start: if position == 0 { 0 } else { @ends[position - 1] }, end: @ends[position] }
}

pub fn Copies.size_of(self, position: Size) -> Size { @extent(position).size() }

// The position of the copy that has the byte at this offset.
pub fn Copies.position_at(self, at: Size) -> Size {
  require at < @total_size()
  claim result < @count() and @extent(result).start <= at < @extent(result).end

  @ends.partition_point(end => end <= at)
}

spec fn Copies.is_across_join(self, at: Int, size: Int) -> Bool {
  any join in @ends { at < join < at + size }
}

// The position of the one copy that holds all of these bytes, or none if they cross a join.
pub fn Copies.holder(self, at: Size, size: Size) -> Size? {
  require at < @total_size()
  claim (result is none) == @is_across_join(at, size)
  claim if result is some(position) {
    position < @count() and @extent(position).start <= at and at + size <= @extent(position).end
  }

  position = @position_at(at)
  if at + size <= @extent(position).end { position } else { none }
}

// Calls `f` with each copy's position and its share of a stretch, in order, if it has a share.
pub fn Copies.each_share<E>(self, stretch: Stretch, f: fn(Size, Stretch) fails E) {
  var start = stretch.start
  while start < stretch.end {
    position = @position_at(start)
    end = min(@ends[position], stretch.end)
    f(position, Stretch { start, end })
    start = end
  }
}

// Returns those of some offsets at which a window of this size lies across a join, in rising order.
pub fn Copies.crossings(self, offsets: Stretch, size: Size) -> List<Stretch> {
  // No such window is passed over, unless it runs past the end of the last copy.
  claim every at in offsets.start..offsets.end {
    if at + size <= @total_size() and @is_across_join(at, size) { is_in(result, at) }
  }

  limit = min(offsets.end, @total_size() - size + 1)
  var stretches = List<Stretch>()
  for n, join in @ends {
    // The stretches have the windows across each earlier join, and don't reach past this one.
    invariant every at in offsets.start..limit {
      if any earlier in @ends[..n] { at < earlier < at + size } { is_in(stretches, at) }
    }

    invariant if stretches.last() is some(last) {
      n > 0
        and last.end <= min(@ends[n - 1], limit)
        and last.start <= max(@ends[n - 1] - size + 1, offsets.start)
    }

    (start, end) = (max(join - size + 1, offsets.start), min(join, limit))
    if start >= end { continue }

    // A window takes a while to get going, so it slides over tiny copies without stopping.
    if edit stretches.last() is some(last) and start <= last.end {
      last.end = end
    } else {
      stretches.push(Stretch { start, end })
    }
  }

  stretches
}
