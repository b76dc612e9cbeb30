// Finds the original's blocks in some damaged copies, in one pass over them.
//
// A rolling checksum is tried at every offset, and doesn't jump over a block that it has found.
// Blocks can overlap in a copy, as where a run of zeros has moved, and a jump would miss a good
// one. With a guide that's the quick checksum of landmarks.stet, and the one in rolling.stet slides
// only where landmarks can't tell: over bytes that have no marks, or too many. Without, it does it
// all.
//
// The copies are laid end to end and cut into spans, which the cores share. A core reads a span a
// batch at a time, and searches each copy's share of a batch by itself. Then it slides over the
// joins, so those take no reading of their own.
import ./chain { Link, Part }
import ./copies { Copies }
import ./guide { Candidate, Guide }
import ./landmarks
import ./manifest { Hash, Manifest, hash_of, hashes_of }
import ./parity { Number }
import ./rolling
import ./stretch { Stretch }
import ./workers { Resources }

// How many of a rolling checksum's matches are always hashed, beyond one for each of its blocks.
// Even one is very unlikely by chance. But such bytes can be made on purpose, and without a limit
// they could cost a whole block's hash at each offset.
const max_false_alarms = 3

// Less than a block is read twice where two spans meet, so a span has at least this many.
const span_blocks = 64

// For each of the original's blocks, an offset at which the copies have it, or none if it's lost.
pub type Places = List<Size?>

// `links` has one for each time that a block was linked by the guide, and written.
pub data Survey { places: Places, links: List<Link> }

// What's looked for. Blocks with the same bytes are twins, and the first stands for them all.
type Wanted {
  original: read Manifest,
  guide: read Guide?,
  copies: read Copies,
  resources: Resources,
  first_twins: List<Number>,
  groups: List<Group>,
  // The first twins that have landmarks, by their keys.
  by_key: Map<u64, List<Number>>,
}

// The first twins of one size, by their rolling checksums. `unmarked` has the checksums of those
// that have no landmark.
type Group {
  window: rolling.Window,
  by_checksum: Map<u64, List<Number>> = Map(),
  unmarked: List<u64> = [],
}

// Leaves out the block `known`, whose place is known already.
fn Wanted.new(
  original: Manifest,
  guide: read Guide?,
  copies: Copies,
  resources: Resources,
  known: Number?,
) -> Wanted {
  var firsts = Map<(Hash, Size), Number>(), first_twins = List<Number>(), groups = List<Group>()
  var by_key = Map<u64, List<Number>>()
  for index in parity.consecutive(0, original.blocks.size) {
    block = original.blocks[index]
    size = original.layout.size_of(index)
    first_twins.push(firsts.get_or_insert((block.hash, size), index))
    if first_twins[index] != index or index == known { continue }

    if groups.last()?.window.size != size { groups.push(Group { window: rolling.Window(size) }) }
    edit group = groups[groups.size - 1]
    group.by_checksum.get_or_insert(block.rolling, []).push(index)
    if landmark_of(guide, index) is some(landmark) {
      by_key.get_or_insert(landmark.key, []).push(index)
    } else {
      group.unmarked.push(block.rolling)
    }
  }

  Wanted { original, guide, copies, resources, first_twins, groups, by_key }
}

fn landmark_of(guide: read Guide?, index: Number) -> landmarks.Landmark? {
  (try guide).landmarks[index]
}

// Returns the candidates that have their blocks' hashes.
fn Wanted.confirm(self, bytes: [u8], candidates: [Candidate]) -> List<Candidate> {
  var confirmed = List<Candidate>()
  for n, hash in hashes_of(
    @resources.hashing,
    bytes,
    candidates.map(candidate => candidate.piece),
  ) {
    if hash == @original.blocks[candidates[n].index].hash { confirmed.push(candidates[n]) }
  }

  confirmed
}

// What one core has found so far.
type Findings {
  // The blocks that were at their own offsets in a copy, and where that is.
  in_place: List<(Number, Size)> = [],
  links: List<Link> = [],
  // A block that's seen across a join is still looked for within the copies.
  within: Sightings,
  across: Sightings,
}

fn Findings.new(block_count: Size) -> Findings {
  nothing = Sightings { seen: List.filled(block_count, none) }
  Findings { within: nothing, across: nothing }
}

type Sightings {
  // For each first twin, the first offset at which its bytes were seen.
  seen: Places,
  // For each size of window and rolling checksum, how many matches have been hashed.
  hashed: Map<(Size, u64), Size> = Map(),
}

// `bytes` begin at offset `start`. The batch is their first `size`, and they run on so as to hold
// every window that starts there, if there are bytes enough. `marks` is none if there's no guide,
// or if there are too many to be of use.
type Batch { bytes: [u8], start: Size, size: Size, marks: List<Size>? }

// Returns a copy's share of a batch. It has marks of its own, so that a later copy with too many
// can't change how this one is searched.
fn Wanted.share_of(self, batch: Batch, share: Stretch, copy_end: Size) -> Batch {
  bytes = batch.bytes[share.start - batch.start..].first_items(copy_end - share.start)
  if bytes.size == batch.bytes.size { return batch }

  limit = @max_marks(bytes.size)
  marks = landmarks.marks(bytes, @original.layout.block_size, limit)
  Batch {
    bytes,
    start: share.start,
    size: share.size(),
    marks: if marks.size < limit { marks } else { none },
  }
}

fn Wanted.max_marks(self, size: Size) -> Size {
  if @guide is none { 0 } else { max_steps(size) }
}

// Reads a stretch of the copies into the buffer's end, and returns its marks. It reads a little at
// a time, so that those are found while the bytes are in the core's cache.
fn Wanted.read_batch<E>(
  self,
  unread: Stretch,
  edit buffer: [u8],
  read: fn(Size, edit [u8]) fails E,
) -> List<Size>? {
  // It reads only within that stretch, and no byte twice.
  claim before read_stretch(part, _, _) {
    unread.start <= part.start
      and part.end <= unread.end
      and every read_stretch(earlier, _, _) returned _ { earlier.end <= part.start }
  }

  start = unread.end - buffer.size
  var marks = List<Size>()
  limit = @max_marks(buffer.size)
  read_size = @resources.read_size()
  for at in 0..buffer.size by read_size {
    end = min(at + read_size, buffer.size)
    unread_at = max(at, unread.start - start)
    if unread_at < end {
      part = Stretch { start: start + unread_at, end: start + end }
      read_stretch(part, edit buffer[unread_at..], read)
    }

    first = max(at - landmarks.window_size + 1, 0)
    for mark in landmarks.marks(
      buffer[first..end],
      @original.layout.block_size,
      limit - marks.size,
    ) {
      marks.push(first + mark)
    }
  }

  if marks.size < limit { marks } else { none }
}

fn read_stretch<E>(part: Stretch, edit buffer: [u8], read: fn(Size, edit [u8]) fails E) {
  read(part.start, edit buffer[..part.size()])
}

// Beyond this many marks, or blocks that they lead to, it's cheaper to slide over the bytes.
fn max_steps(size: Size) -> Size { size / 32 + 1 }

// Searches the offsets of a span, in batches of `stride`.
fn Findings.add_span<E>(
  edit self,
  wanted: Wanted,
  span: Stretch,
  stride: Size,
  edit buffer: List<u8>,
  read: fn(Size, edit [u8]) fails E,
  write: fn(Part) fails E,
) {
  require stride > 0
  proved require span.size() % stride == 0

  // No byte is read twice, and less than a block is read past the span's end.
  claim before Wanted.read_batch(_, unread, _, _) {
    span.start <= unread.start
      and unread.end < span.end + wanted.original.layout.block_size
      and every Wanted.read_batch(_, earlier, _, _) returned _ { earlier.end <= unread.start }
  }

  total_size = wanted.copies.total_size()
  var read_until = span.start
  for start in span.start..min(span.end, total_size) by stride {
    invariant read_until < start + wanted.original.layout.block_size
    invariant read_until <= max(total_size, span.start)

    end = min(start + stride + wanted.original.layout.block_size - 1, total_size)
    size = end - start
    buffer.grow_to(size, 0)
    if read_until > start { buffer.copy_items(stride, 0, read_until - start) }
    marks = wanted.read_batch(Stretch { start: read_until, end }, edit buffer[..size], read)
    @add_batch(
      wanted,
      Batch { bytes: buffer[..size], start, size: min(stride, size), marks },
      write,
    )
    read_until = end
  }
}

fn Findings.add_batch<E>(edit self, wanted: Wanted, batch: Batch, write: fn(Part) fails E) {
  offsets = Stretch.sized(batch.start, batch.size)
  wanted.copies.each_share(offsets, (position, share) => {
    extent = wanted.copies.extent(position)
    @add_share(wanted, wanted.share_of(batch, share, extent.end), extent.start, write)
  })

  for group in wanted.groups {
    stretches = wanted.copies.crossings(offsets, group.window.size).map(crossing => Stretch {
      start: crossing.start - batch.start,
      end: crossing.end - batch.start,
    })

    if stretches.is_empty() { continue }
    sums = group.by_checksum.keys().filter(sum => not @within.has_seen_all(group.by_checksum[sum]))
    @across.slide(wanted.original, group, sums, batch, stretches, :by_offset)
  }
}

// Searches a batch that lies within one copy, which starts at `origin`.
fn Findings.add_share<E>(
  edit self,
  wanted: Wanted,
  batch: Batch,
  origin: Size,
  write: fn(Part) fails E,
) {
  @try_candidates(wanted, batch, origin, @in_place_candidates(wanted, batch, origin), write)
  is_followed = @follow_landmarks(wanted, batch, origin, write)
  for group in wanted.groups {
    end = min(batch.size, batch.bytes.size - group.window.size + 1)
    if end <= 0 { continue }
    if is_followed and batch.marks is some(marks) {
      stretches = landmarks.unmarked(marks, group.window.size, end)
      @within.slide(wanted.original, group, group.unmarked, batch, stretches, :by_checksum)
    } else {
      everywhere = [Stretch { start: 0, end }]
      @within.slide(
        wanted.original,
        group,
        group.by_checksum.keys(),
        batch,
        everywhere,
        :by_checksum,
      )
    }
  }
}

// Finds the moved blocks that have landmarks. Returns false, and finds nothing, if the batch has no
// list of marks, or if they lead to too many blocks.
fn Findings.follow_landmarks<E>(
  edit self,
  wanted: Wanted,
  batch: Batch,
  origin: Size,
  write: fn(Part) fails E,
) -> Bool {
  marks = batch.marks else return false
  layout = wanted.original.layout
  max_candidates = 2 * batch.size.ceil_div(layout.block_size) + 2

  var candidates = List<Candidate>(), steps = 0
  for mark in marks {
    indexes = wanted.by_key.get(landmarks.key_at(batch.bytes, mark)) else continue
    steps += indexes.size
    if steps > max_steps(batch.bytes.size) { return false }
    for index in indexes {
      start = mark - (landmark_of(wanted.guide, index)?.offset else panic("it has a key"))
      size = layout.size_of(index)
      fits = 0 <= start < batch.size and start + size <= batch.bytes.size
      if fits
          and @within.seen[index] is none
          and batch.start + start != origin + layout.start(index) {
        candidates.push(Candidate { index, piece: Stretch.sized(start, size) })
      }
    }

    if candidates.size > max_candidates { return false }
  }

  @try_candidates(wanted, batch, origin, candidates, write)
  true
}

// Lists the blocks that seem to be at their own offsets, unless an earlier copy had them.
fn Findings.in_place_candidates(
  self,
  wanted: Wanted,
  batch: Batch,
  origin: Size,
) -> List<Candidate> {
  layout = wanted.original.layout
  first = batch.start - origin
  var candidates = List<Candidate>()
  for start in first.round_up(layout.block_size)..min(
    first + batch.size,
    layout.file_size,
  ) by layout.block_size {
    index = Number(start / layout.block_size)
    if @within.seen[wanted.first_twins[index]] is some(offset) and offset < origin { continue }

    piece = Stretch.sized(start - first, layout.size_of(index))
    bytes = batch.bytes.slice(piece.start, piece.end) else continue
    is_likely = if landmark_of(wanted.guide, index) is some(landmark) {
      landmarks.key_at(bytes, landmark.offset) == landmark.key
    } else {
      rolling.checksum(bytes) == wanted.original.blocks[index].rolling
    }

    if is_likely { candidates.push(Candidate { index, piece }) }
  }

  candidates
}

fn Findings.try_candidates<E>(
  edit self,
  wanted: Wanted,
  batch: Batch,
  origin: Size,
  candidates: [Candidate],
  write: fn(Part) fails E,
) {
  if wanted.guide is some(guide) {
    method = wanted.resources.hashing
    for (candidate, link) in guide.link(wanted.original, method, batch.bytes, candidates, write) {
      @accept(wanted, batch, origin, candidate)
      @links.push(link)
    }
  } else {
    for candidate in wanted.confirm(batch.bytes, candidates) {
      @accept(wanted, batch, origin, candidate)
    }
  }
}

fn Findings.accept(edit self, wanted: Wanted, batch: Batch, origin: Size, candidate: Candidate) {
  offset = batch.start + candidate.piece.start
  if offset == origin + wanted.original.layout.start(candidate.index) {
    @in_place.push((candidate.index, offset))
  }

  @within.note(wanted.first_twins[candidate.index], offset)
}

fn Sightings.note(edit self, first_twin: Number, offset: Size) {
  if @seen[first_twin] is none { @seen[first_twin] = offset }
}

// Which matches are hashed first, in case there are too many to hash them all. Joins go by offset,
// so that one which comes later can't use up an earlier one's hashes.
type Order = by_checksum | by_offset

// Slides a group's window over some stretches of a batch, and hashes what matches one of `sums`.
fn Sightings.slide(
  edit self,
  original: Manifest,
  group: Group,
  sums: [u64],
  batch: Batch,
  stretches: [Stretch],
  order: Order,
) {
  if stretches.is_empty() { return }

  size = group.window.size

  // Checksums that have used up their own false alarms share a pass over the batch's bytes.
  var spare = batch.size.ceil_div(original.layout.block_size), tries = Map<u64, Size>()
  for sum in sums {
    indexes = group.by_checksum[sum]
    if not @has_seen_all(indexes) { tries[sum] = indexes.size + max_false_alarms + spare }
  }

  hits = group.window.slide(batch.bytes, stretches, tries)
  var matches = hits.map((sum, offsets) => offsets.map(at => (at, sum))).flatten()
  if order is :by_offset { matches.sort() }
  for (at, sum) in matches {
    indexes = group.by_checksum[sum]
    if @has_seen_all(indexes) { continue }
    if @hashed.get_or_insert((size, sum), 0) >= indexes.size + max_false_alarms {
      if spare == 0 { continue }
      spare -= 1
    }

    @hashed[(size, sum)] += 1
    hash = hash_of(batch.bytes[at..at + size])
    if indexes.first_where(index => original.blocks[index].hash == hash) is some(index) {
      @note(index, batch.start + at)
    }
  }
}

fn Sightings.has_seen_all(self, indexes: [Number]) -> Bool {
  indexes.all(index => @seen[index] is not none)
}

// Returns where each block is in the first copy that has it, or else across a join. In a copy,
// that's its own offset if it's there, and otherwise the first that has it, or for a twin any that
// does. `read` fills a buffer from an offset of the copies. It's asked for each byte once, and for
// less than a block besides for each span, and for each of at most two looks at a copy's end.
//
// With a guide, it passes `write` each block that it links, with its offset in the original.
pub fn find_blocks<E: Copy>(
  original: Manifest,
  guide: read Guide?,
  copies: Copies,
  resources: Resources,
  read: concurrent fn(Size, edit [u8]) fails E,
  write: concurrent fn(Part) fails E,
) -> Survey {
  block_size = original.layout.block_size
  tail = find_tail(original, copies.extent(0), read)
  wanted = Wanted(original, guide, copies, resources, tail?.index)
  stride = max(resources.batch_blocks(block_size), 2) * block_size
  span = (span_blocks * block_size).round_up(stride)
  all_findings = workers.share(
    resources.cores,
    copies.total_size().ceil_div(span),
    () => (Findings(original.blocks.size), List<u8>()),
    (edit worker, job) => {
      offsets = Stretch.sized(job * span, span)
      worker.0.add_span(wanted, offsets, stride, edit worker.1, read, write)
    },
    worker => worker.0,
  )

  var places: Places = wanted.first_twins.map(first => {
    all_findings.filter_map(findings => findings.within.seen[first]).min()
      else all_findings.filter_map(findings => findings.across.seen[first]).min()
  })

  if (tail else find_later_tail(original, copies, places, read)) is some(found) {
    places[found.index] = found.offset
  }

  var links = List<Link>()
  for findings in all_findings {
    for (index, offset) in findings.in_place {
      earliest = places[index] else panic("it was seen")
      if copies.position_at(offset) == copies.position_at(earliest) { places[index] = offset }
    }

    links.extend(findings.links)
  }

  Survey { places, links }
}

// A short last block, at the very end of a copy.
type Tail { index: Number, offset: Size }

// A short last block needs a window of its own. It's usually still at the end, and finding it there
// first saves sliding that window.
fn find_tail<E>(original: Manifest, extent: Stretch, read: fn(Size, edit [u8]) fails E) -> Tail? {
  size = original.layout.file_size % original.layout.block_size
  if size == 0 or size > extent.size() { return none }

  tail = Tail { index: Number(original.blocks.size - 1), offset: extent.end - size }
  var bytes = List.filled(size, u8(0))
  read(tail.offset, edit bytes)
  if hash_of(bytes) == original.blocks[tail.index].hash { tail } else { none }
}

// Looks at the end of a later copy, if that's the first to hold the last block. To look at the ends
// of them all could read small copies twice.
fn find_later_tail<E>(
  original: Manifest,
  copies: Copies,
  places: Places,
  read: fn(Size, edit [u8]) fails E,
) -> Tail? {
  some(some(offset)) = places.last() else return none
  position = try copies.holder(offset, original.layout.size_of(places.size - 1))
  if position == 0 { none } else { find_tail(original, copies.extent(position), read) }
}
