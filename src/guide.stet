// What a sidecar adds to make a large file quick to check. All works without it, but more slowly.
//
// A checkpoint is the state of the whole file's SHA-256 between two blocks. A block is linked if
// its bytes take the hash from the checkpoint before it to the one after. So blocks can be told
// apart and hashed in any order. A repair's verdict doesn't trust the checkpoints (chain.stet).
import sha256 { Sha256 }
import ./chain { Link, Part }
import ./hashing
import ./landmarks { Landmark }
import ./manifest { Layout, Manifest }
import ./parity { Number }
import ./stretch { Stretch }

// `checkpoints` has the state after each block but the last, and `landmarks` each block's own.
pub data Guide { checkpoints: List<hashing.State>, landmarks: List<Landmark?> }

// A small file is quick anyway, and with small blocks a guide would be a large part of the sidecar.
pub fn is_worthwhile(layout: Layout) -> Bool {
  layout.file_size > 4 << 20 and layout.block_size >= 16 << 10
}

pub fn Guide.fits(self, layout: Layout) -> Bool {
  if not (@checkpoints.size + 1 == @landmarks.size == layout.block_count()) { return false }
  for index, landmark in @landmarks {
    offset = landmark?.offset else continue
    if Int(offset) + landmarks.window_size > layout.size_of(index) { return false }
  }

  true
}

// Returns an empty link at the start of a block.
pub fn Guide.link_before(self, layout: Layout, index: Number) -> Link {
  claim result.start == result.end == layout.start(index)

  if index == 0 { Link.at_file_start() } else { Link(layout.start(index), @checkpoints[index - 1]) }
}

// Whether this is the whole file's hash as it stands after a block.
fn Guide.is_hash_after(self, original: Manifest, index: Number, hash: Sha256) -> Bool {
  if index == original.blocks.size - 1 { return hash.digest() == original.digest }
  hashing.state_of(hash) == @checkpoints[index]
}

// Some bytes that may be a block.
pub data Candidate { index: Number, piece: Stretch }

spec fn spans_block(link: Link, layout: Layout, index: Number) -> Bool {
  link.start == layout.start(index) and link.end - link.start == layout.size_of(index)
}

// Writes the candidates that are linked, and returns each with its link.
pub fn Guide.link<E>(
  self,
  original: Manifest,
  method: hashing.Method,
  bytes: [u8],
  candidates: [Candidate],
  write: fn(Part) fails E,
) -> List<(Candidate, Link)> {
  require candidates.all(candidate => {
    candidate.index < original.blocks.size
      and candidate.piece.size() == original.layout.size_of(candidate.index)
      and candidate.piece.end <= bytes.size
  })

  // Each block is written whole, and at its own offset.
  claim if succeeds {
    every (candidate, link) in result { spans_block(link, original.layout, candidate.index) }
  }

  empty = candidates.map(candidate => @link_before(original.layout, candidate.index))
  pieces = candidates.map(candidate => candidate.piece)

  var linked = List<(Candidate, Link)>()
  for n, hashed in chain.hash_each(method, empty, bytes, pieces) {
    if @is_hash_after(original, candidates[n].index, hashed.hash) {
      linked.push((candidates[n], hashed.write(write)))
    }
  }

  linked
}
