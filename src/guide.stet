// What a sidecar adds to make a large file quick to check. All works without it, but more slowly.
//
// A checkpoint is the state of the whole file's SHA-256 between two blocks. A block is linked if
// its bytes take the hash from the checkpoint before it to the one after. The first starts from a
// new hash, and the last has to end in the manifest's digest. So if every block is linked, the
// whole file has that digest, whatever the checkpoints are. Blocks can be linked in any order.
import sha256 { Sha256 }
import ./hashing { Piece }
import ./landmarks { Landmark }
import ./manifest { Layout, Manifest }
import ./parity { Number }

// `checkpoints` has the state after each block but the last, and `landmarks` each block's own.
pub data Guide { checkpoints: List<hashing.State>, landmarks: List<Landmark?> }

// A small file is quick anyway, and with small blocks a guide would be a large part of the sidecar.
pub fn is_worthwhile(layout: Layout) -> Bool {
  layout.file_size > 4 << 20 and layout.block_size >= 16 << 10
}

pub fn Guide.fits(self, layout: Layout) -> Bool {
  if not (@checkpoints.size + 1 == @landmarks.size == layout.block_count()) { return false }
  for index, landmark in @landmarks {
    offset = landmark?.offset else continue
    if Int(offset) + landmarks.window_size > layout.size_of(index) { return false }
  }

  true
}

// Returns the whole file's hash as it stands before a block.
pub fn Guide.hash_before(self, layout: Layout, index: Number) -> Sha256 {
  if index == 0 { Sha256() } else { hashing.resume(@checkpoints[index - 1], layout.start(index)) }
}

// Whether this is the whole file's hash as it stands after a block.
pub fn Guide.is_hash_after(self, original: Manifest, index: Number, hash: Sha256) -> Bool {
  if index == original.blocks.size - 1 { return hash.digest() == original.digest }
  hashing.state_of(hash) == @checkpoints[index]
}

// Some bytes that may be a block.
pub data Candidate { index: Number, piece: Piece }

// Returns the candidates that are linked.
pub fn Guide.link(
  self,
  original: Manifest,
  method: hashing.Method,
  bytes: [u8],
  candidates: [Candidate],
) -> List<Candidate> {
  require candidates.all(candidate => {
    candidate.index < original.blocks.size
      and candidate.piece.size == original.layout.size_of(candidate.index)
      and candidate.piece.start + candidate.piece.size <= bytes.size
  })

  var hashes = candidates.map(candidate => @hash_before(original.layout, candidate.index))
  hashing.add_each(method, edit hashes, bytes, candidates.map(candidate => candidate.piece))

  var linked = List<Candidate>()
  for n, candidate in candidates {
    if @is_hash_after(original, candidate.index, hashes[n]) { linked.push(candidate) }
  }

  linked
}
