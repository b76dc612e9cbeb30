// Makes a sidecar.
//
// The whole file's SHA-256 can't be shared among cores, and takes longer than all the rest. So one
// thread does only that, and another reads ahead for it. The other cores meanwhile fingerprint the
// blocks, and write the parity a band at a time.
import cores
import queue
import sha256
import tasks
import ./disk
import ./guide { Guide }
import ./hashing
import ./landmarks { Landmark }
import ./manifest { BlockSize, Fingerprint, Layout, Manifest }
import ./parity
import ./records
import ./stretch { Stretch }
import ./workers { Resources }

fn guide_start(layout: Layout, parity_count: parity.Count) -> Size {
  record_start(layout, parity_count) + records.end_size(layout)
}

// Where a record starts, if it follows the first end's shards and this many parity blocks.
fn record_start(layout: Layout, position: parity.Count) -> Size {
  records.end_size(layout) + position * records.parity_size(layout.block_size)
}

// The file is read once for each of these.
type Pass = digest | fingerprints | parity

// The passes didn't all see the same bytes, so their results don't belong together.
pub data Changed {}

// What the threads have worked out.
type Results {
  digest: [u8; 32] = [0; 32],
  checkpoints: List<hashing.State> = [],
  batches: Map<Size, Batch> = Map(),
  // The tally of the whole file, as each pass saw it.
  seen: Map<Pass, u64> = Map(),
}

type Batch { fingerprints: List<Fingerprint>, landmarks: List<Landmark?> }

fn Results.set_hash(edit self, digest: [u8; 32], take checkpoints: List<hashing.State>) {
  @digest = digest
  @checkpoints = checkpoints
}

fn Results.add_batch(edit self, start: Size, take batch: Batch) { @batches[start] = batch }

fn Results.add_seen(edit self, pass: Pass, part: u64) { @seen.get_or_insert(pass, 0) ^= part }

fn Results.passes_agree(self) -> Bool { Set.of(@seen.values()).size <= 1 }

fn Results.finish(self, layout: Layout) -> (Manifest, Guide) {
  var blocks = List<Fingerprint>(), guide = Guide { checkpoints: @checkpoints, landmarks: [] }
  for start in @batches.keys().sorted() {
    blocks.extend(@batches[start].fingerprints)
    guide.landmarks.extend(@batches[start].landmarks)
  }

  (Manifest { layout, digest: @digest, blocks }, guide)
}

locked port Gathered = Results { set_hash, add_batch, add_seen, passes_agree, finish }
locked port Jobs = workers.Counter
locked port ReadAhead = queue.Queue<List<u8>> { handle }

fn read_ahead(take request: queue.Request<List<u8>>) -> queue.Response<List<u8>> {
  ReadAhead.handle(request)
}

// Reads a part of the file, and notes what this pass saw there. A file's size and time don't show
// every change, such as one that's made through a memory map.
fn Pass.read<E>(self, at: Size, edit buffer: [u8], read: fn(Size, edit [u8]) fails E) {
  read(at, edit buffer)
  Gathered.add_seen(self, tally(at, buffer))
}

// A checksum of the bytes at this offset. However a file is cut between its 8-byte words, the XOR
// of its parts' tallies is the same. Joining CRCs would take longer than making the parity does.
simd fn tally(at: Size, bytes: [u8]) -> u64 {
  require at % 8 == 0

  var sum = u64(0)
  for n in 0..bytes.size / 8 { sum ^= scramble(at + 8 * n, bytes.load_le64(8 * n)) }
  for n in bytes.size.round_down(8)..bytes.size { sum ^= scramble(at + n, bytes[n]) }
  sum
}

// Each step can be undone, so no two words at one offset give the same result.
inline fn scramble(at: Int, word: u64) -> u64 {
  mixed = (word ^ (u64.wrap(at) *% 0x9e37_79b9_7f4a_7c15)) *% 0xbf58_476d_1ce4_e5b9
  (mixed ^ (mixed >> 32)) *% 0x94d0_49bb_1331_11eb
}

// Writes a sidecar that has the parity blocks with these numbers. `read` fills a buffer from an
// offset of the original.
pub fn write_sidecar<E: Copy>(
  layout: Layout,
  numbers: [parity.Number],
  has_guide: Bool,
  resources: Resources,
  read: concurrent fn(Size, edit [u8]) fails E,
  output: disk.Output,
) {
  guide_at = guide_start(layout, numbers.size)
  output.set_size(guide_at + if has_guide { records.guide_size(layout) } else { 0 })
  plan = Plan(layout, numbers, resources)
  with Gathered = Results {}, Jobs = workers.Counter(), ReadAhead = queue.Queue<List<u8>>.new(2) {
    cores.each(2 + plan.helpers, thread => {
      if thread == 0 { hash_pieces(layout.block_size) }
      if thread == 1 {
        read_pieces(layout.file_size, resources.batch_size.ceil_div(4).round_up(8), read)
      }

      plan.help(read, output)

      // The checksum of a large file is usually still under way, so there's time for this.
      if thread >= 2 and resources.cores > 1 { output.sync() }
    })

    if not Gathered.passes_agree() { fail Changed {} }

    (original, guide) = Gathered.finish(layout)
    seal(original, numbers, resources, output)
    if has_guide {
      output.write(guide_at, records.encode_guide(records.id_of(original), guide))
    }
  }
}

// The rest of the work. Some threads only help with that, and the other two join them once done.
type Plan {
  layout: Layout,
  encoder: parity.Encoder,
  hashing: hashing.Method,
  helpers: Size,
  jobs: List<Job>,
}

type Job = fingerprint(Stretch) | encode(Stretch)

fn Plan.new(layout: Layout, numbers: [parity.Number], resources: Resources) -> Plan {
  encoder = parity.Encoder(numbers, parity.consecutive(0, layout.block_count()))

  // More helpers would take turns on the checksum's core. But wide bands are slower, and need one.
  helpers = if resources.is_cached {
    max(resources.cores - 2, 1)
  } else {
    (resources.cores - 1).clamp(2, 254)
  }

  for_bands = if resources.is_cached {
    resources
  } else {
    Resources { ..resources, cores: helpers - 1 }
  }

  var encoding =
    for_bands.bands(layout.block_size, encoder.rows_in_use()).map(band => Job.encode(band))
  if numbers.is_empty() { encoding.clear() }

  stride = resources.batch_blocks(layout.block_size) * layout.block_size
  fingerprinting = stretch.cut(layout.file_size, stride).map(batch => Job.fingerprint(batch))

  // Reading in order brings a file into the cache for the bands. If it won't fit there, they all
  // have to start at once, with one helper left for the fingerprints.
  jobs = if resources.is_cached { fingerprinting + encoding } else { encoding + fingerprinting }
  Plan { layout, encoder, hashing: resources.hashing, helpers, jobs }
}

fn Plan.help<E>(self, read: fn(Size, edit [u8]) fails E, output: disk.Output) {
  var buffer = List<u8>()
  while @jobs.get(Jobs.next()) is some(job) {
    match job {
      :fingerprint(batch) => {
        buffer.grow_to(batch.size(), 0)
        edit blocks = buffer[..batch.size()]
        Pass.fingerprints.read(batch.start, edit blocks, read)
        size = @layout.block_size
        Gathered.add_batch(batch.start, Batch {
          fingerprints: manifest.fingerprints(@hashing, blocks, size),
          landmarks: blocks.chunks(size).map(block => landmarks.of_block(block, size)),
        })
      }
      :encode(band) => {
        buffer = []
        write_band(@layout, @encoder, band, read, output)
      }
    }
  }
}

fn read_pieces<E>(file_size: Size, piece_size: Size, read: fn(Size, edit [u8]) fails E) {
  for start in 0..file_size by piece_size {
    var piece = List.filled(min(piece_size, file_size - start), u8(0))
    Pass.digest.read(start, edit piece, read)
    if not queue.put(read_ahead, piece) { fail NoAnswer {} }
  }

  queue.close(read_ahead)
}

fn hash_pieces(block_size: BlockSize) {
  var whole = sha256.Sha256(), checkpoints = List<hashing.State>()
  while queue.pop(read_ahead) is :ok(piece) {
    var at = 0
    while at < piece.size {
      in_block = whole.size() % block_size
      if in_block == 0 and whole.size() > 0 { checkpoints.push(hashing.state_of(whole)) }
      part = piece[at..].first_items(block_size - in_block)
      whole.add(part)
      at += part.size
    }
  }

  if tasks.is_canceled() { fail NoAnswer {} }
  Gathered.set_hash(whole.digest(), checkpoints)
}

fn write_band<E>(
  layout: Layout,
  encoder: parity.Encoder,
  band: Stretch,
  read: fn(Size, edit [u8]) fails E,
  output: disk.Output,
) {
  rows = encoder.encode(band.size(), (index, edit row) => {
    layout.read_band(index, layout.start(index), band, edit row, (at, edit buffer) => {
      Pass.parity.read(at, edit buffer, read)
    })
  })

  for position, row in rows.chunks(band.size()) {
    output.write(record_start(layout, position) + records.parity_start + band.start, row)
  }
}

// Writes the manifest, and the two ends of each parity block's record. Those depend on the whole
// file's checksum, so the blocks are read back to be hashed.
fn seal(original: Manifest, numbers: [parity.Number], resources: Resources, output: disk.Output) {
  layout = original.layout
  (ends, end_size) = (records.encode_manifest(original), records.end_size(layout))
  output.write(0, ends[..end_size])
  output.write(record_start(layout, numbers.size), ends[end_size..])

  owner = records.id_of(original)
  size = records.parity_size(layout.block_size)
  hashed_size = records.parity_start + layout.block_size
  per_batch = resources.batch_blocks(layout.block_size)
  _ = workers.map(resources.cores, numbers.size.ceil_div(per_batch), (edit buffer, job) => {
    batch = numbers.chunk_up_to(job, per_batch)
    start = record_start(layout, job * per_batch)
    buffer.grow_to(batch.size * size, 0)
    output.read(start, edit buffer[..batch.size * size])
    pieces = List.filled_by(batch.size, n => Stretch.sized(n * size, hashed_size))
    for n, number in batch {
      edit record = buffer[n * size..][..hashed_size]
      changed = records.frame_parity(owner, number, edit record)
      output.write(start + n * size, record[..changed])
    }

    for n, hash in manifest.hashes_of(resources.hashing, buffer, pieces) {
      output.write(start + n * size + hashed_size, hash)
    }
  })
}
