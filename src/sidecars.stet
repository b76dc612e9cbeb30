// Reads whatever has survived of one file's sidecars. Parity stays on disk until it's needed.
import error
import io
import ./disk
import ./guide { Guide }
import ./manifest { Hash, Manifest }
import ./parity
import ./records { marker }

// Where a good parity record is. `file` is a position in the list of sidecars.
type Stored { file: Size, start: Size, end: Size }

pub type Sidecars {
  pub readonly original: Manifest,
  pub readonly guide: Guide?,
  files: List<io.File>,
  stored: Map<parity.Number, Stored>,
}

pub fn open(paths: [Path]) -> Sidecars {
  var files = List<io.File>(), survivors = Survivors {}
  for path in paths {
    file = disk.open(path)
    if not file.fail_if_changed(() => survivors.add_from(file, files.size)) {
      fail error.other("{file.name} isn't a sidecar, or nothing is left of it")
    }

    files.push(file)
  }

  if survivors.owners.size > 1 {
    fail error.other("the sidecars were made for different files or block sizes")
  }

  original =
    survivors.original else fail error.other("no copy of the sidecar's checksums has survived")
  guide = survivors.guides.swap_remove(records.id_of(original))
  fitting = if guide is some(found) and found.fits(original.layout) { guide } else { none }
  Sidecars { original, guide: fitting, files, stored: survivors.stored }
}

// The good records that have been seen so far.
type Survivors {
  original: Manifest? = none,
  stored: Map<parity.Number, Stored> = Map(),
  guides: Map<Hash, Guide> = Map(),
  // Each record's manifest id and block size. Records that belong together agree on both.
  owners: Set<(Hash, Int)> = Set(),
}

// Returns whether the file has any good record. A guide doesn't count, as it's no use by itself.
fn Survivors.add_from(edit self, file: io.File, position: Size) -> Bool {
  edges = record_edges(file, disk.batch_size)
  var has_record = false
  for n in 1..edges.size {
    place = Stored { file: position, start: edges[n - 1], end: edges[n] }
    bytes = read_record(file, place)
    record = records.decode(bytes) else continue
    if record is not :guide(_, _) { has_record = true }
    match record {
      :manifest(original) => {
        @owners.add((records.id_of(original), original.layout.block_size))
        @original = original
      }
      :parity(block) => {
        @owners.add((block.owner, block.bytes.size))
        @stored[block.number] = place
      }
      :guide(owner, guide) => @guides[owner] = guide
    }
  }

  has_record
}

// The numbers of the good parity blocks, in rising order and each once.
pub fn Sidecars.numbers(self) -> List<parity.Number> { @stored.keys().sorted() }

// Fills the buffer from an offset of a parity block. Its record isn't hashed again.
pub fn Sidecars.read_parity(self, number: parity.Number, at: Size, edit buffer: [u8]) {
  place = @stored[number]
  disk.read(@files[place.file], place.start + records.parity_start + at, edit buffer)
}

// Fails unless these parity blocks' records are still good.
pub fn Sidecars.refuse_if_changed(self, numbers: [parity.Number]) {
  for number in numbers {
    place = @stored[number]
    file = @files[place.file]
    if records.decode(read_record(file, place)) is not some(:parity(_)) {
      fail file.error(:changed)
    }
  }
}

// Returns the offset of each marker, and then the file's size. A record has to end by the next of
// those, so a damaged size can't hide later records, or have any bytes hashed twice.
fn record_edges(file: io.File, batch_size: Size) -> List<Size> {
  size = file.size()
  var edges = List<Size>(), buffer = List.filled(min(batch_size + marker.size - 1, size), u8(0))
  for start in 0..size by batch_size {
    buffer.truncate(size - start)
    disk.read(file, start, edit buffer)
    for at in buffer.find_all_bytes(marker) { edges.push(start + at) }
  }

  edges.push(size)
  edges
}

fn read_record(file: io.File, place: Stored) -> List<u8> {
  var bytes = List.filled(min(place.end - place.start, records.max_size), u8(0))
  disk.read(file, place.start, edit bytes)
  bytes
}
