// The only way in which a repair writes, and the check of all that it has written.
//
// Each write leaves a link, which says where the bytes went, and how they move the whole file's
// SHA-256 on from some state. Cores make links in any order, from states that they take on trust.
// `is_whole` trusts none of those: each link has to start from the state that the last one left.
import sha256 { Sha256, sha256_of }
import ./hashing { State, is_added, is_state_after, max_input, std_follows_spec }
import ./manifest { Manifest }
import ./stretch { Stretch }

// Some bytes of the output, and their offset. No other module can make one, or so write any.
pub check Part { pub at: Size, pub bytes: [u8] }

// `bytes` have been written at start..end.
pub type Link {
  pub readonly start: Size,
  pub readonly end: Size,
  bytes: ProofOnly<List<u8>>,
  before: State,
  after: Sha256,
}
  claim @start + @bytes.size == @end
  claim if std_follows_spec() and @end <= max_input {
    every input: List<u8> {
      if input.size == @start and is_state_after(@before, input) {
        @after.has_input(input + @bytes)
      }
    }
  }

// A link that has no bytes yet, at an offset where the hash is thought to have this state.
pub fn Link.new(start: Size, state: State) -> Link {
  claim result.start == start and result.bytes.is_empty()

  Link {
    start,
    end: start,
    bytes: proof_only([]),
    before: state,
    after: hashing.resume(state, start),
  }
}

pub fn Link.at_file_start() -> Link {
  claim result.is_from_file_start()

  Link(0, hashing.state_of(Sha256()))
}

// The link's hash has been given its bytes, and no others.
pub spec fn Link.is_from_file_start(self) -> Bool { @start == 0 and is_state_after(@before, []) }

// A link that has no bytes yet, and follows this one.
pub fn Link.next(self) -> Link { Link(@end, hashing.state_of(@after)) }

// Bytes that could be written at the end of a link, and the hash that they'd leave.
pub type Hashed {
  pub readonly link: read Link,
  pub readonly bytes: [u8],
  pub readonly hash: Sha256,
}
  claim if std_follows_spec() { is_added(@link.after, @bytes, @hash) }

pub fn Link.hash(self, bytes: [u8]) -> Hashed {
  claim result.bytes == bytes and result.link == self

  var hash = @after
  hashing.add(edit hash, bytes)
  Hashed { link: self, bytes, hash }
}

// Hashes a piece of `bytes` for each link.
pub fn hash_each(
  method: hashing.Method,
  links: [Link],
  bytes: [u8],
  pieces: [Stretch],
) -> List<Hashed> {
  require links.size == pieces.size, pieces.all(piece => piece.end <= bytes.size)
  claim result.size == links.size
  claim every n, hashed in result {
    hashed.link == links[n] and hashed.bytes == pieces[n].of(bytes)
  }

  var hashes = links.map(link => link.after)
  hashing.add_each(method, edit hashes, bytes, pieces)

  var hashed = List<Hashed>()
  for n, link in links {
    hashed.push(Hashed { link, bytes: pieces[n].of(bytes), hash: hashes[n] })
  }

  hashed
}

// Whether the bytes would end where another link does, and leave the hash as it did.
pub fn Hashed.ends_as(self, other: Link) -> Bool {
  claim if result and std_follows_spec() and @link.is_from_file_start() {
    every links: List<Link>, original: Manifest {
      if is_original(links, original) and links.has(other) { @is_start_of(links) }
    }
  }

  @link.end + @bytes.size == other.end and @hash.digest() == other.digest()
}

// Passes the bytes to `write`, and returns the link with them added.
pub fn Hashed.write<E>(self, write: fn(Part) fails E) -> Link {
  // A link gains just the bytes that are written, and they go at its end.
  claim before put(at, bytes, _) { at == @link.end and bytes == @bytes }
  claim if succeeds {
    put returned _ and result.start == @link.start and result.bytes == @link.bytes + @bytes
  }

  claim if succeeds and @link.is_from_file_start() { result.is_from_file_start() }

  put(@link.end, @bytes, write)
  Link {
    start: @link.start,
    end: @link.end + @bytes.size,
    bytes: proof_only(@link.bytes + @bytes),
    before: @link.before,
    after: @hash,
  }
}

fn put<E>(at: Size, bytes: [u8], write: fn(Part) fails E) { write(Part { at, bytes }) }

// The links' bytes end to end, leaving out any link that doesn't start where the others end.
spec fn joined(links: [Link]) -> [u8] {
  last = links.last() else return []
  earlier = joined(links[..links.size - 1])
  if last.start == earlier.size { earlier + last.bytes } else { earlier }
}

// The link has the file's own bytes, or else here are two texts with the same SHA-256.
spec fn Link.agrees_with(self, file: [u8]) -> Bool {
  @end <= file.size
    and sha256_of(file[..@start] + @bytes) == sha256_of(file[..@end])
    and @after.digest() == sha256_of(file[..@end])
}

// With these bytes, the link has just the start of the file that `links` make up, or else here are
// two texts with the same SHA-256.
pub spec fn Hashed.is_start_of(self, links: [Link]) -> Bool {
  file = joined(links)
  so_far = @link.bytes + @bytes
  so_far.size <= file.size and sha256_of(so_far) == sha256_of(file[..so_far.size])
}

// There's a file with the original's size and SHA-256, all of which was written, and every link
// agrees with it.
pub spec fn is_original(links: [Link], original: Manifest) -> Bool {
  file = joined(links)
  file.size == original.layout.file_size
    and sha256_of(file) == original.digest
    and (every at in 0..file.size {
      any link in links { link.start <= at < link.end }
    })
    and every link in links { link.agrees_with(file) }
}

// Whether these links, in order of their starts, make up the original. Two cores may find the same
// block, so a link may be repeated.
pub fn is_whole(links: [Link], original: Manifest) -> Bool {
  claim if result and std_follows_spec() { is_original(links, original) }

  var last = Link.at_file_start()
  for n, link in links {
    spec file = joined(links[..n])

    invariant last.end == file.size <= original.layout.file_size
    invariant every at in 0..file.size {
      any done in links[..n] { done.start <= at < done.end }
    }

    invariant if std_follows_spec() { last.is_end_of(file) }
    invariant if std_follows_spec() {
      every done in links[..n] { done.agrees_with(file) }
    }

    if link.start != last.end {
      if not link.repeats(last) { return false }
    } else {
      if link.end > original.layout.file_size or not link.follows(last) { return false }
      last = link
    }
  }

  last.end == original.layout.file_size and last.digest() == original.digest
}

spec fn Link.is_end_of(self, file: [u8]) -> Bool {
  @end == file.size and is_state_after(@before, file[..@start]) and @after.has_input(file)
}

fn Link.follows(self, last: Link) -> Bool { @before == hashing.state_of(last.after) }

fn Link.repeats(self, last: Link) -> Bool {
  (@start, @end, @before, @digest()) == (last.start, last.end, last.before, last.digest())
}

fn Link.digest(self) -> [u8; 32] {
  claim every input: List<u8> {
    if @after.has_input(input) { result == sha256_of(input) }
  }

  @after.digest()
}
