// Files and damage for tests.
import random
import sha256
import ./guide { Guide }
import ./hashing
import ./landmarks
import ./manifest { BlockSize, Hash, Layout, Manifest, hash_of }
import ./parity
import ./records { ParityBlock }
import ./repair { Source }
import ./shards
import ./workers { Resources }

pub fn noise(size: Size, seed: Int = 0) -> List<u8> {
  var rng = random.new(seed)
  rng.bytes(size)
}

// Up to about a dozen blocks of noise, zeros, short patterns and repeats of earlier bytes.
pub fn awkward_file(edit rng: random.Rng, block_size: BlockSize = 64) -> List<u8> {
  var file = List<u8>()
  for _ in 0..rng.below(8) {
    size = if rng.chance(0.3) {
      block_size * rng.below(4)
    } else {
      rng.below(block_size / 64 * 200)
    }

    period = rng.between(2, 5)
    piece = match rng.below(5) {
      0 => List.filled(size, u8(0))
      1 => List.filled_by(size, n => u8(n % period))
      2 => copy file.first_items(size)
      else => rng.bytes(size)
    }

    file.append(piece)
  }

  file
}

// Overwrites, inserts, deletes, swaps, repeats or cuts off bytes, up to three times.
pub fn damage(edit rng: random.Rng, original: [u8], block_size: BlockSize = 64) -> List<u8> {
  var file = copy original
  for _ in 0..rng.below(4) {
    start = rng.below(file.size + 1)
    end = start + rng.below(min(block_size / 64 * 150, file.size - start) + 1)
    (head, middle, rest) = (file[..start], file[start..end], file[end..])
    junk = rng.bytes(middle.size)
    file = match rng.below(6) {
      0 => concat([head, junk, rest])
      1 => concat([head, junk, middle, rest])
      2 => concat([head, rest])
      3 => concat([rest, middle, head])
      4 => concat([head, middle, middle, rest])
      else => copy head
    }
  }

  file
}

// Up to four damaged, empty or unrelated copies, of which some are split into pieces.
pub fn bad_copies(edit rng: random.Rng, file: [u8], block_size: BlockSize = 64) -> List<List<u8>> {
  var pieces = List<List<u8>>()
  for _ in 0..rng.between(1, 4) {
    var rest = match rng.below(6) {
      0 => List<u8>()
      1 => awkward_file(edit rng, block_size)
      else => damage(edit rng, damage(edit rng, file, block_size), block_size)
    }

    for _ in 0..[0, 2, 8][rng.below(3)] {
      size = rng.below(min([3, block_size, 3 * block_size][rng.below(3)], rest.size) + 1)
      pieces.push(copy rest[..size])
      rest.remove_range(0, size)
    }

    pieces.push(rest)
  }

  pieces
}

// What can happen to one byte.
pub type Harm = overwrite | insert | delete

pub fn Harm.at(self, whole: [u8], at: Size) -> List<u8> {
  match self {
    :overwrite => concat([whole[..at], [~whole[at]], whole[at + 1..]])
    :insert => concat([whole[..at], [~whole[at]], whole[at..]])
    :delete => concat([whole[..at], whole[at + 1..]])
  }
}

pub fn manifest_of(file: [u8], block_size: BlockSize = 64) -> Manifest {
  Manifest {
    layout: Layout { file_size: file.size, block_size },
    digest: sha256.sha256(file),
    blocks: manifest.fingerprints(:one_by_one, file, block_size),
  }
}

pub fn guide_of(file: [u8], block_size: BlockSize = 64) -> Guide {
  var checkpoints = List<hashing.State>(), whole = sha256.Sha256()
  for end in block_size..file.size by block_size {
    whole.add(file[end - block_size..end])
    checkpoints.push(hashing.state_of(whole))
  }

  Guide {
    checkpoints,
    landmarks: file.chunks(block_size).map(block => landmarks.of_block(block, block_size)),
  }
}

pub fn guide_record(file: [u8], block_size: BlockSize = 64) -> List<u8> {
  records.encode_guide(records.id_of(manifest_of(file, block_size)), guide_of(file, block_size))
}

// Returns the parity blocks with these numbers, end to end, worked out as one band.
pub fn parity_of(file: [u8], numbers: [parity.Number], block_size: BlockSize = 64) -> List<u8> {
  var padded = copy file
  padded.grow_to(file.size.round_up(block_size), 0)
  encoder = parity.Encoder(numbers, parity.consecutive(0, padded.size / block_size))
  encoder.encode(block_size, (index, edit row) => row.copy_from(padded.chunk(index, block_size)))
}

// A damaged copy, and parity blocks end to end, which are numbered from `first_number`.
pub data InMemory {
  damaged: List<u8>,
  parity: List<u8>,
  first_number: parity.Number = 0,
  block_size: BlockSize = 64,
}

pub fn InMemory.read(self, source: Source, at: Size, edit buffer: [u8]) {
  bytes = match source {
    :copies => @damaged[..]
    :parity(number) => @parity.chunk(number - @first_number, @block_size)
  }

  buffer.copy_from(bytes[at..at + buffer.size])
}

// Makes a record in one piece, as the format describes it.
fn record(kind: Str, body: [u8]) -> List<u8> {
  front = concat([records.marker, kind, u32(body.size).le_bytes(), body])
  concat([front, hash_of(front)])
}

pub fn parity_record(block: ParityBlock) -> List<u8> {
  kind = if block.is_masked { "Q" } else { "P" }
  record(kind, concat([block.owner, u16(block.number).le_bytes(), block.bytes]))
}

fn masked(id: Hash, bytes: [u8]) -> List<u8> {
  List.filled_by(bytes.size, n => bytes[n] ^ id[n % 16])
}

// An old sidecar has its manifest whole, and a new one has it in shards.
pub type Format = whole | sharded

// Returns what a sidecar has before its parity, and after it.
pub fn Format.ends(self, original: Manifest) -> (List<u8>, List<u8>) {
  layout = original.layout
  body = concat([
    u64(layout.file_size).le_bytes(),
    u32(layout.block_size).le_bytes(),
    original.digest,
    original.blocks.flat_map(block => concat([block.rolling.le_bytes(), block.hash])),
  ])

  if self is :whole { return (record("M", body), record("M", body)) }

  id = hash_of(body)
  var both = List<u8>()
  for number, shard in shards.split(body).chunks(shards.size_of_each(body.size)) {
    head = concat([id, u16(number).le_bytes(), u32(body.size).le_bytes()])
    both += record("S", head + masked(id, shard))
  }

  (copy both[..both.size / 2], copy both[both.size / 2..])
}

pub fn manifest_record(original: Manifest) -> List<u8> { Format.whole.ends(original).0 }

// Where the parity starts in a sidecar of this file, with blocks of 64 bytes.
pub fn Format.end_size(self, file: [u8]) -> Size { @ends(manifest_of(file)).0.size }

// A sidecar is the manifest, the parity and the manifest.
pub fn sidecar_of(
  file: [u8],
  first: parity.Number,
  count: parity.Count,
  block_size: BlockSize = 64,
  format: Format = :sharded,
) -> List<u8> {
  original = manifest_of(file, block_size)
  numbers = parity.consecutive(first, count)
  (front, back) = format.ends(original)
  var sidecar = front
  for n, bytes in parity_of(file, numbers, block_size).chunks(block_size) {
    (owner, number) = (records.id_of(original), numbers[n])
    body = concat([owner, u16(number).le_bytes(), bytes])
    is_masked = format is :sharded and records.marker.chunks(4).any(half => body.contains(half))
    stored = if is_masked { masked(owner, bytes) } else { copy bytes }
    sidecar += parity_record(ParityBlock { owner, number, bytes: stored, is_masked })
  }

  sidecar + back
}

// Any of the ways to split up the work on a small file.
pub fn any_resources(edit rng: random.Rng) -> Resources {
  Resources {
    cores: rng.between(1, 4),
    batch_size: rng.between(1, [600, 4000][rng.below(2)]),
    hashing: hashing.Method.all[rng.below(2)],
    is_cached: rng.chance(0.5),
    row_memory: 1 << rng.below(20),
  }
}

// What cores have written to a file that starts as zeros. A real output skips zeros, so no byte may
// be given two different values.
pub port type Canvas { bytes: List<u8?>, writes: Size = 0 }

pub fn Canvas.new(size: Size) -> Canvas { Canvas { bytes: List.filled(size, none) } }

pub fn Canvas.write(edit self, at: Size, bytes: [u8]) {
  @writes += 1
  for n, byte in bytes {
    if @bytes[at + n] is some(earlier) and earlier != byte { panic("a byte was written over") }
    @bytes[at + n] = byte
  }
}

pub fn Canvas.contents(self) -> List<u8> { @bytes.map(byte => byte else 0) }

pub fn Canvas.write_count(self) -> Size { @writes }
