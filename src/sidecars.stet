// Reads whatever has survived of one file's sidecars. Parity stays on disk until it's needed.
import error
import io
import sha256
import ./disk
import ./guide { Guide }
import ./hashing
import ./inputs { Input }
import ./manifest { Hash, Layout, Manifest }
import ./parity
import ./records { Shard, marker }
import ./shards
import ./stretch { Stretch }
import ./workers { Resources }

// A body that runs past a marker either holds it or has a damaged size, and only its hash can
// tell. Sizes that are false can overlap, so they may only cost this many passes over a sidecar.
const max_wasted_passes = 4

// Where a good parity record is. `file` is a position in the list of sidecars, and `mask` is the id
// that its block is masked with, if it is.
type Stored { file: Size, start: Size, end: Size, mask: Hash? = none }

pub type Sidecars {
  pub readonly original: Manifest,
  pub readonly guide: Guide?,
  files: List<io.File>,
  stored: Map<parity.Number, Stored>,
}

pub fn open(paths: [Path]) -> Sidecars {
  var files = List<io.File>(), by_file = List<List<Found>>()
  for path in paths {
    file = disk.open(path)
    found = file.fail_if_changed(() => scan(file, files.size, Resources.for_file(file.size())))

    // A guide doesn't count, as it's no use by itself.
    if found.all(record => record is :guide(_, _)) {
      fail error.other("{file.name} isn't a sidecar, or nothing is left of it")
    }

    by_file.push(found)
    files.push(file)
  }

  survivors = by_file.flatten()
  original = choose_manifest(survivors)
  id = records.id_of(original)
  if not by_file.all(found => found.any(record => record.belongs_to(id, original.layout))) {
    fail mismatch()
  }

  var stored = Map<parity.Number, Stored>(), guide: Guide? = none
  for record in survivors {
    if not record.belongs_to(id, original.layout) { continue }
    if record is :parity(_, number, _, place) { stored[number] = place }
    if record is :guide(_, fitting) { guide = fitting }
  }

  Sidecars { original, guide, files, stored }
}

// Damage may leave a piece of another file's sidecar in this one, so the manifest with the most
// copies counts. A tie is refused, since a wrong guess could turn the copy into that other file.
fn choose_manifest(survivors: [Found]) -> Manifest {
  var copies = Map<Hash, List<Manifest>>(), by_owner = Map<Hash, List<Shard>>()
  for record in survivors {
    if record is :shard(shard) { by_owner.get_or_insert(shard.owner, []).push(shard) }
    if record is :manifest(original) {
      copies.get_or_insert(records.id_of(original), []).push(original)
    }
  }

  // Shards that give their manifest count as a copy for each end that they'd fill, or else as one.
  for id, found in by_owner {
    original = records.join_manifest(id, found) else continue
    count = max(found.size / shards.per_end(found[0].total), 1)
    copies.get_or_insert(id, []).grow_by(count, original)
  }

  most = copies.map((_, same) => same.size).max()
    else fail error.other("no copy of the sidecar's checksums has survived")

  [chosen] = copies.values().filter(same => same.size == most) else fail mismatch()
  chosen[0]
}

fn mismatch() -> error.Error {
  error.other("the sidecars were made for different files or block sizes")
}

// What's kept of a good record.
type Found =
  | manifest(Manifest)
  | shard(Shard)
  | parity(owner: Hash, number: parity.Number, block_size: Size, Stored)
  | guide(owner: Hash, Guide)

// Whether it was made for the manifest that has this id and layout.
fn Found.belongs_to(self, id: Hash, layout: Layout) -> Bool {
  match self {
    :manifest(original) => records.id_of(original) == id
    :shard(shard) => shard.owner == id
    :parity(owner, _, block_size, _) => owner == id and block_size == layout.block_size
    :guide(owner, guide) => owner == id and guide.fits(layout)
  }
}

// Returns the good records of the sidecar at this position in the list, in order.
fn scan(file: io.File, position: Size, resources: Resources) -> List<Found> {
  edges = record_edges(file, resources)
  file_size = edges[edges.size - 1]
  places = List.filled_by(edges.size - 1, n => Stored {
    file: position,
    start: edges[n],
    end: min(min(edges[n + 1] + records.hash_size, file_size), edges[n] + records.max_size),
  })

  // A batch has records of one size, which can be hashed side by side.
  var batches = List<[Stored]>()
  for alike in places.chunks_by(place => place.end - place.start) {
    size = alike[0].end - alike[0].start
    for batch in alike.chunks(resources.batch_blocks(size)) { batches.push(batch) }
  }

  workers
    .map(resources.cores, batches.size, (edit buffer, job) => {
      batch = batches[job]
      size = batch[0].end - batch[0].start

      // With room for one more, it's as large as the search's buffer, which then reuses its memory.
      buffer.grow_to(batch.size * size + min(size, resources.batch_size), 0)
      for n, place in batch { disk.read(file, place.start, edit buffer.chunk(n, size)) }
      decode_batch(batch, buffer[..batch.size * size], resources.hashing)
    })
    .flatten()
}

// `bytes` has what's at these places, end to end.
fn decode_batch(places: [Stored], bytes: [u8], method: hashing.Method) -> List<Found> {
  size = bytes.size / places.size
  pieces = List.filled_by(places.size, n => {
    hashed_size = records.hashed_size(bytes.chunk(n, size)) else 0  // Decoding will refuse it.
    Stretch.sized(n * size, hashed_size)
  })

  var found = List<Found>()
  for n, hash in manifest.hashes_of(method, bytes, pieces) {
    record = records.decode_hashed(bytes.chunk(n, size), hash) else continue
    found.push(match take record {
      :manifest(original) => :manifest(original)
      :shard(shard) => :shard(shard)
      :parity(block) => {
        place = Stored { ..places[n], mask: if block.is_masked { block.owner } else { none } }
        :parity(block.owner, block.number, block.bytes.size, place)
      }
      :guide(owner, guide) => :guide(owner, guide)
    })
  }

  found
}

pub fn Sidecars.inputs(self) -> List<Input> { @files.map(file => inputs.of_file(file)) }

// The numbers of the good parity blocks, in rising order and each once.
pub fn Sidecars.numbers(self) -> List<parity.Number> {
  claim parity.is_rising(result)
  claim every number: parity.Number { result.has(number) == @stored.has(number) }

  @stored.keys().sorted()
}

// Fills the buffer from an offset of a parity block. Its record isn't hashed again.
pub fn Sidecars.read_parity(self, number: parity.Number, at: Size, edit buffer: [u8]) {
  place = @stored[number]
  disk.read(@files[place.file], place.start + records.parity_start + at, edit buffer)
  if place.mask is some(owner) { records.mask(owner, at, edit buffer) }
}

// Fails unless these parity blocks' records are still good.
pub fn Sidecars.refuse_if_changed(self, numbers: [parity.Number]) {
  for number in numbers {
    place = @stored[number]
    file = @files[place.file]
    var bytes = List.filled(place.end - place.start, u8(0))
    disk.read(file, place.start, edit bytes)
    if records.decode(bytes) is not some(:parity(_)) { fail file.error(:changed) }
  }
}

// Returns the offset of each marker that isn't in a good record's body, and then the file's size. A
// body has to end by the next of those, so a damaged size can't hide later records. Its hash may
// run on, since a record that has lost its last byte is whole again if the next starts with one
// like it.
fn record_edges(file: io.File, resources: Resources) -> List<Size> {
  size = file.size()
  markers = find_markers(file, size, resources)
  var edges = List<Size>(), good_until = 0, allowance = max_wasted_passes * size
  for n, start in markers {
    if start < good_until { continue }
    edges.push(start)

    // Nearly every body ends by the next marker, and is checked later, on all cores.
    next = markers.get(n + 1) else break
    end = stated_end(file, size, start) else continue
    body_end = end - records.hash_size
    if body_end <= next or end - start > allowance { continue }
    if is_hash_right(file, start, end, resources) {
      good_until = body_end
    } else {
      allowance -= end - start
    }
  }

  edges + [size]
}

// Where the header at `start` says that its record ends, if that's possible.
fn stated_end(file: io.File, file_size: Size, start: Size) -> Size? {
  var header = [u8(0); records.header_size]
  if start + header.size > file_size { return none }
  disk.read(file, start, edit header)
  size = records.stated_size(header)
  if size <= min(file_size - start, records.max_size) { start + size } else { none }
}

// Whether the bytes in start..end finish with their own hash. A damaged size may be huge, so
// they're read a piece at a time.
fn is_hash_right(file: io.File, start: Size, end: Size, resources: Resources) -> Bool {
  var hash = sha256.Sha256(), saved = [u8(0); records.hash_size], buffer = List<u8>()
  for piece in stretch.cut(end - start - saved.size, resources.read_size()) {
    buffer.grow_to(piece.size(), 0)
    disk.read(file, start + piece.start, edit buffer[..piece.size()])
    hash.add(buffer[..piece.size()])
  }

  disk.read(file, end - saved.size, edit saved)
  hash.digest().starts_with(saved)
}

fn find_markers(file: io.File, size: Size, resources: Resources) -> List<Size> {
  pieces = stretch.cut(size, resources.read_size())
  markers = workers.map(resources.cores, pieces.size, (edit buffer, job) => {
    start = pieces[job].start
    read_size = min(pieces[job].size() + marker.size - 1, size - start)
    buffer.grow_to(read_size, 0)
    disk.read(file, start, edit buffer[..read_size])
    buffer[..read_size].find_all_bytes(marker).map(at => Size(start + at))
  })

  markers.flatten()
}
