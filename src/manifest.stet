// What a sidecar says about the original file: how it's cut into blocks, and their checksums.
import sha256
import ./hashing
import ./parity { Count, max_blocks }
import ./rolling
import ./stretch { Stretch }

pub const max_block_size = 1 << 30

pub type BlockSize = Int
  where 64 <= it <= max_block_size and it % 64 == 0, "must be a multiple of 64, up to 1073741824"

// Every block is `block_size` bytes long, except that the last may be shorter.
pub data Layout { file_size: Size, block_size: BlockSize }
  where file_size <= block_size * max_blocks

// Returns none if the file would have too many blocks.
pub fn Layout.with_block_size(file_size: Size, block_size: BlockSize) -> Layout? {
  if file_size <= block_size * max_blocks { Layout { file_size, block_size } } else { none }
}

// Small blocks waste less parity on each bad byte, and large ones need fewer checksums. A block of
// about four times the square root of the file's size keeps both costs low. It's a power of two so
// that it lines up with a disk's sectors. Returns none if the file is too large for any block size.
pub fn Layout.usual(file_size: Size) -> Layout? {
  for bits in 6..=30 {
    block_size = 1 << bits
    if block_size * block_size < 16 * file_size { continue }
    if Layout.with_block_size(file_size, block_size) is some(layout) { return layout }
  }

  none
}

pub fn Layout.block_count(self) -> Count { @file_size.ceil_div(@block_size) }

// Where a block starts in the original. For the index after the last block, it's the file's end.
pub fn Layout.start(self, index: Count) -> Size { min(index * @block_size, @file_size) }

pub fn Layout.size_of(self, index: parity.Number) -> Size { @start(index + 1) - @start(index) }

// How many bytes of a band a block has.
pub fn Layout.size_in_band(self, index: parity.Number, band: Stretch) -> Size {
  (@size_of(index) - band.start).clamp(0, band.size())
}

// Fills a row with a band of the block that `read` has at `offset`. For parity, the last block is
// padded with zeros.
pub fn Layout.read_band<E>(
  self,
  index: parity.Number,
  offset: Size,
  band: Stretch,
  edit row: [u8],
  read: fn(Size, edit [u8]) fails E,
) {
  size = @size_in_band(index, band)
  if size > 0 { read(offset + band.start, edit row[..size]) }
  row[size..].fill(0)
}

// The first half of a SHA-256 digest.
pub type Hash = [u8; 16]

pub fn hash_of(bytes: [u8]) -> Hash { first_half(sha256.sha256(bytes)) }

pub fn hashes_of(method: hashing.Method, bytes: [u8], pieces: [Stretch]) -> List<Hash> {
  hashing.digests(method, bytes, pieces).map(first_half)
}

fn first_half(digest: [u8; 32]) -> Hash {
  var hash = [u8(0); 16]
  hash.copy_from(digest[..16])
  hash
}

// The rolling checksum finds where a block may be, and the hash decides whether it's there.
pub data Fingerprint { rolling: u64, hash: Hash }

pub fn fingerprints(
  method: hashing.Method,
  blocks: [u8],
  block_size: BlockSize,
) -> List<Fingerprint> {
  hashes = hashes_of(method, blocks, stretch.cut(blocks.size, block_size))
  List.filled_by(hashes.size, n => Fingerprint {
    rolling: rolling.checksum(blocks.chunk_up_to(n, block_size)),
    hash: hashes[n],
  })
}

// `digest` is the SHA-256 of the whole file.
pub data Manifest { layout: Layout, digest: [u8; 32], blocks: List<Fingerprint> }
  where blocks.size == layout.block_count()
