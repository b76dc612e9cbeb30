// The sidecar's format. A sidecar is a series of records: the manifest, the parity blocks, the
// manifest again, and for a large file a guide. It travels the same way as the file does, so each
// record can be found and checked by itself, whatever has happened to the others. A record of an
// unknown kind is passed over. A body may hold any bytes, even the marker. Numbers are
// little-endian.
//
// The manifest is kept as shards of its body (shards.stet), with half of them at each end. An old
// sidecar has it whole, as one record at each end. Either way, its id is the hash of its body.
//
//   A record              A manifest's body (M)       A parity block's body (P or Q)
//   8  the marker         8  the file's size          16 its manifest's id
//   1  its kind           4  the block size           2  its number
//   4  its body's size    32 the file's SHA-256       …  the block, which in Q is masked
//   …  its body           and then for each block:
//   16 the hash of all    8  its rolling checksum
//      of the above       16 its hash
//
//   A shard's body (S)
//   16 its manifest's id
//   2  its number
//   4  the size of the manifest's body
//   …  the shard, masked (see `mask`)
//
//   A guide's body (G)
//   16 its manifest's id
//   and then for each block:
//   4  its landmark's offset, or all ones if it has none
//   8  its landmark's key, or zeros
//   32 the checkpoint after it, as eight words, except for the last block
import ./guide { Guide }
import ./landmarks { Landmark }
import ./manifest { BlockSize, Fingerprint, Hash, Layout, Manifest, hash_of }
import ./parity
import ./shards

// The digit is the version of the frame around a record's body.
pub const marker: [u8; 8] = [0x89, 'M', 'E', 'N', 'D', '1', 0xfe, 0x00]

pub const header_size = 13
pub const hash_size = 16
const fingerprint_size = 24
const shard_head_size = 22
const landmark_size = 12
const checkpoint_size = 32
const no_landmark = Landmark { offset: 0xffff_ffff, key: 0 }

// Where the block is in a parity block's record.
pub const parity_start = header_size + hash_size + 2

pub fn parity_size(block_size: BlockSize) -> Size { parity_start + block_size + hash_size }

// How many bytes the manifest's shards take at each end of a sidecar.
pub fn end_size(layout: Layout) -> Size {
  total = 44 + layout.block_count() * fingerprint_size
  shards.per_end(total) * (header_size + shard_head_size + shards.size_of_each(total) + hash_size)
}

pub fn guide_size(layout: Layout) -> Size {
  entries = layout.block_count() * (landmark_size + checkpoint_size) - checkpoint_size
  header_size + hash_size + entries + hash_size
}

// The largest record is a parity block of the largest size.
pub const max_size = parity_size(manifest.max_block_size)

// `owner` is the id of the manifest that it was made with, and `bytes` are as they're stored.
pub data ParityBlock { owner: Hash, number: parity.Number, bytes: [u8], is_masked: Bool = false }

// `owner` is the id of its manifest, whose body has `total` bytes.
pub data Shard { owner: Hash, number: parity.Number, total: shards.Total, bytes: List<u8> }
  where bytes.size == shards.size_of_each(total)

pub type Record =
  | manifest(Manifest)
  | shard(Shard)
  | parity(ParityBlock)
  | guide(owner: Hash, Guide)

pub fn id_of(original: Manifest) -> Hash { hash_of(manifest_body(original)) }

// XORs the bytes at this offset of a shard or a block with their manifest's id, over and over.
// Doing so again undoes it.
//
// A file can be made whose parity or checksums spell out records, which would be read once the
// record around them was damaged. The id depends on the file's hash, so none can be made to spell
// them out when masked.
pub fn mask(owner: Hash, at: Size, edit bytes: [u8]) {
  for n in 0..bytes.size { bytes[n] ^= owner[(at + n) % hash_size] }
}

// Returns the records of the shards for both ends.
pub fn encode_manifest(original: Manifest) -> List<u8> {
  body = manifest_body(original)
  (owner, total) = (hash_of(body), u32(body.size).le_bytes())
  var encoded = List<u8>()
  for number, shard in shards.split(body).chunks(shards.size_of_each(body.size)) {
    var masked = copy shard
    mask(owner, 0, edit masked)
    encoded += frame('S', concat([owner, u16(number).le_bytes(), total, masked]))
  }

  encoded
}

// Returns the manifest that has this id, if these are enough of its shards.
pub fn join_manifest(id: Hash, found: [Shard]) -> Manifest? {
  total = try found.first()?.total
  if found.any(shard => shard.total != total) { return none }

  body = try shards.join(total, Map.of(found, shard => (shard.number, copy shard.bytes)))
  if hash_of(body) == id { decode_manifest(body) } else { none }
}

pub fn encode_guide(owner: Hash, guide: Guide) -> List<u8> {
  var body = copy owner[..]
  for index, landmark in guide.landmarks {
    saved = landmark else no_landmark
    body.put_le32(saved.offset)
    body.put_le64(saved.key)
    checkpoint = guide.checkpoints.get(index) else break
    for word in checkpoint { body.put_le32(word) }
  }

  frame('G', body)
}

// Makes a parity block's record, all but its hash, around the block at `parity_start`. Returns how
// many bytes from the record's start have to be written again.
pub fn frame_parity(owner: Hash, number: parity.Number, edit record: [u8]) -> Size {
  record[header_size..parity_start].copy_from(concat([owner, u16(number).le_bytes()]))

  // A block is masked only if its record's body holds a marker, or could after one bad byte.
  is_masked = marker.chunks(marker.size / 2).any(half => record[header_size..].contains(half))
  kind: u8 = if is_masked { 'Q' } else { 'P' }
  record[..header_size].copy_from(header(kind, record.size - header_size))
  if not is_masked { return parity_start }

  mask(owner, 0, edit record[parity_start..])
  record.size
}

fn manifest_body(original: Manifest) -> List<u8> {
  var body = List<u8>()
  body.put_le64(u64(original.layout.file_size))
  body.put_le32(u32(original.layout.block_size))
  body.extend(original.digest)
  for block in original.blocks {
    body.put_le64(block.rolling)
    body.extend(block.hash)
  }

  body
}

fn header(kind: u8, body_size: Size) -> List<u8> {
  concat([marker, [kind], u32(body_size).le_bytes()])
}

fn frame(kind: u8, body: [u8]) -> List<u8> {
  var record = header(kind, body.size) + body
  record.extend(hash_of(record))
  record
}

// Returns the size of the record that starts with this header, if the header is to be believed.
pub fn stated_size(bytes: [u8; header_size]) -> Size {
  header_size + Int(bytes.load_le32(marker.size + 1)) + hash_size
}

// Returns how much of `bytes` the hash of the record at their start covers, if that much is there.
pub fn hashed_size(bytes: [u8]) -> Size? {
  claim never panics
  claim if result is some(size) { header_size <= size <= bytes.size - hash_size }

  size = header_size + Int(try bytes.le32(marker.size + 1))
  if size + hash_size <= bytes.size { size } else { none }
}

// Returns the record at the start of `bytes`, or none if it's damaged or describes no possible
// file.
pub fn decode(bytes: [u8]) -> Record? {
  claim never panics

  decode_hashed(bytes, hash_of(bytes[..try hashed_size(bytes)]))
}

// The same, given the hash of their first `hashed_size` bytes.
pub fn decode_hashed(bytes: [u8], hash: Hash) -> Record? {
  from bytes
  claim never panics

  end = try hashed_size(bytes)
  if not bytes.starts_with(marker) or bytes[end..end + hash_size] != hash { return none }

  body = bytes[header_size..end]
  match bytes[marker.size] {
    'M' => :manifest(try decode_manifest(body))
    'S' => :shard(try decode_shard(body))
    'P' => :parity(try decode_parity(body, is_masked: false))
    'Q' => :parity(try decode_parity(body, is_masked: true))
    'G' => :guide(try array_at<hash_size>(body, 0), try decode_guide(body[hash_size..]))
    else => none
  }
}

fn decode_manifest(body: [u8]) -> Manifest? {
  file_size = try Size.of(try body.le_i64(0))
  block_size = try BlockSize.of(try body.le32(8))
  layout = try Layout.with_block_size(file_size, block_size)
  digest = try array_at<32>(body, 12)

  var blocks = List<Fingerprint>()
  for entry in body[44..].chunks(fingerprint_size) {
    blocks.push(Fingerprint { rolling: try entry.le64(0), hash: try array_at<hash_size>(entry, 8) })
  }

  if blocks.size != layout.block_count() { return none }
  Manifest { layout, digest, blocks }
}

fn decode_shard(body: [u8]) -> Shard? {
  owner = try array_at<hash_size>(body, 0)
  number = try parity.Number.of(try body.le16(hash_size))
  total = try shards.Total.of(try body.le32(hash_size + 2))
  var bytes = copy body[shard_head_size..]
  if bytes.size != shards.size_of_each(total) { return none }
  mask(owner, 0, edit bytes)
  Shard { owner, number, total, bytes }
}

fn decode_parity(body: [u8], is_masked: Bool) -> ParityBlock? {
  owner = try array_at<hash_size>(body, 0)
  number = try parity.Number.of(try body.le16(hash_size))
  ParityBlock { owner, number, bytes: body[hash_size + 2..], is_masked }
}

fn decode_guide(body: [u8]) -> Guide? {
  var guide = Guide { checkpoints: [], landmarks: [] }
  for entry in body.chunks(landmark_size + checkpoint_size) {
    landmark = Landmark { offset: try entry.le32(0), key: try entry.le64(4) }
    guide.landmarks.push(if landmark == no_landmark { none } else { landmark })
    if entry.size == landmark_size { break }

    var state = [u32(0); 8]
    for n in 0..8 { state[n] = try entry.le32(landmark_size + 4 * n) }
    guide.checkpoints.push(state)
  }

  guide
}

fn array_at<n>(bytes: [u8], at: u8) -> [u8; n]? {
  var array = [u8(0); n]
  array.copy_from(try bytes.slice(at, Int(at) + n))
  array
}
