// The account of the copies' damage, and of how the repair went.
import codec
import ./chain { Link }
import ./copies { Copies }
import ./manifest { Hash, Manifest }
import ./parity { Count, Number }
import ./repair { Outcome, Plan }
import ./search { Places }

pub data Report {
  original: Manifest,
  copies: Copies,
  places: Places,
  usable_parity: Count,
  outcome: Outcome,
  plan: Plan? = none,      // how the original was put together, if parity was enough
  links: List<Link> = [],  // what the outcome then rests on
}

// What became of a block. `position` is that of the copy to which it's credited.
type Fate = credited(position: Size, Placing) | across_join | lost

// Where a block is in its copy. One that has the same bytes as another can't be told from it, so
// there's no saying how far it has moved.
type Placing = in_place | moved(Int) | duplicate

fn Fate.text(self, copy_count: Size) -> Text {
  match self {
    :credited(_, placing) if copy_count == 1 => placing.text()
    :credited(position, placing) => "{placing.text()} in copy {position + 1}"
    :across_join => "found across a join"
    :lost => "lost"
  }
}

fn Placing.text(self) -> Text {
  match self {
    :in_place => "in place"
    :moved(shift) => "found {bytes(shift.abs())} {if shift > 0 { "later" } else { "earlier" }}"
    :duplicate => "found elsewhere (repeated content)"
  }
}

// Numbers have no commas, so that they can be pasted into other commands.
pub fn counted(count: Int, noun: Str) -> Text {
  if count == 1 { "1 {noun}" } else { "{count} {noun}s" }
}

fn bytes(count: Int) -> Text { counted(count, "byte") }

fn Report.fates(self) -> List<Fate> {
  // The account counts the same blocks as lost that the repair does.
  claim result.count(fate => fate is :lost) == @places.count(place => place is none)
  claim result.size == @places.size
  claim every index: Number {
    if index < result.size and result[index] is :credited(0, :in_place) {
      @places[index] == @original.layout.start(index)
    }
  }

  var uses = Map<Hash, Int>()
  for block in @original.blocks { uses.increment(block.hash) }
  List.filled_by(@places.size, index => {
    offset = @places[index] else return Fate.lost
    position = @copies.holder(offset, @original.layout.size_of(index)) else return Fate.across_join
    shift = offset - @copies.extent(position).start - @original.layout.start(index)
    placing: Placing = if shift == 0 {
      :in_place
    } else if uses[@original.blocks[index].hash] > 1 {
      :duplicate
    } else {
      :moved(shift)
    }

    :credited(position, placing)
  })
}

// The first copy has the original's size, and each block was found at its own offset there.
pub spec fn Report.has_no_damage(self) -> Bool {
  @copies.ends[0] == @original.layout.file_size and every index: Number {
    if index < @places.size { @places[index] == @original.layout.start(index) }
  }
}

// Whether the first copy is the original, byte for byte.
pub fn Report.is_intact(self) -> Bool {
  claim if result { @has_no_damage() }

  @outcome is :complete
    and @copies.size_of(0) == @original.layout.file_size
    and @fates().all(fate => fate is :credited(0, :in_place))
}

fn Report.heading(self, fates: [Fate]) -> Text {
  original = "The original has {bytes(@original.layout.file_size)}"
  if @copies.count() == 1 {
    return "{original}, and the copy has {bytes(@copies.size_of(0))}.\n"
  }

  var given = List.filled(@copies.count(), 0)
  for fate in fates {
    if fate is :credited(position, _) { given[position] += 1 }
  }

  var text = "{original}, and there are {@copies.count()} copies.\n"
  for position, count in given {
    size = bytes(@copies.size_of(position))
    text.add("Copy {position + 1} has {size}, and gave {counted(count, "block")}.\n")
  }

  text
}

// Has a line for each run of blocks with the same fate. Offsets are the original's.
pub fn Report.damage(self) -> Text {
  layout = @original.layout
  fates = @fates()
  var text = @heading(fates)
  for run in parity.consecutive(0, fates.size).chunks_by(index => fates[index]) {
    (first, last) = (run[0], run[run.size - 1])
    blocks = if first == last { "block {first}" } else { "blocks {first}-{last}" }
    text.add("  {blocks}, bytes {layout.start(first)}-{layout.start(last + 1) - 1}: ")
    text.add("{fates[first].text(@copies.count())}\n")
  }

  in_place = fates.count(fate => fate is :credited(_, :in_place))
  lost = fates.count(fate => fate is :lost)
  text.add("Blocks: {in_place} in place, {fates.size - in_place - lost} moved, {lost} lost.\n")
  text.add("Parity blocks: {lost} needed, {@usable_parity} usable.")
  text
}

// How many of the original's bytes are in the blocks that were found.
pub fn Report.found_size(self) -> Size {
  repair.found_blocks(@places).sum(index => @original.layout.size_of(index))
}

// `salvage` is a repair that wrote the blocks that it found, in place of a repaired copy.
pub type Action = check | repair | salvage

pub fn Report.verdict(self, action: Action) -> Text {
  failure = match action {
    :check => "The copy can't be mended"
    :repair => "Repair incomplete (no file was written)"
    :salvage =>
      "Repair incomplete ({@found_size()} of {@original.layout.file_size} bytes were salvaged)"
  }

  match @outcome {
    :complete => {
      success = match action {
        :check if @is_intact() => "The copy is intact"
        :check => "The copy is damaged, and can be mended"
        :repair | :salvage => "Repair complete"
      }

      "{success}.\nThe original's SHA-256 is {codec.hex(@original.digest)}."
    }
    :short_of_parity(short) => {
      needed = counted(short.needed, "more parity block")
      options = "-b {@original.layout.block_size} --first-parity {short.first} -p {short.count}"
      "{failure}: it needs {needed}.\nWhoever has the original can make another sidecar with:\n"
        + "  mend protect ORIGINAL -o MORE {options}"
    }
    :wrong_checksum => "{failure}: the whole file's SHA-256 doesn't match.\n{@mismatch_advice()}"
  }
}

// A parity block can be wrong though its record is good, if it was wrong when it was made.
fn Report.mismatch_advice(self) -> Text {
  lost = repair.lost_blocks(@places).size
  if lost == 0 {
    return "Every block was found, so more parity wouldn't help."
  }

  "The parity may be wrong. If so, it needs {counted(lost, "new parity block")}.\n"
    + "Whoever has the original can make a sidecar to use in place of these with:\n"
    + "  mend protect ORIGINAL -o NEW -b {@original.layout.block_size} -p {lost}"
}
