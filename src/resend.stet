// Puts a complete repair together a second time, in order, for a reader that can't give bytes back.
//
// The whole file's checksum has matched by then, but an input may have changed since. So a block is
// passed on only if it leaves the whole file's SHA-256 just as it did the first time.
import ./chain { Link, Part }
import ./hashing
import ./manifest { Manifest }
import ./repair { Plan, Source }

// A block came out differently the second time.
pub data Spoiled { index: Size }

Spoiled is Shown {
  fn text(self) -> Text {
    "block {@index} has changed since it was checked, so only the blocks before it were sent"
  }
}

// Passes `send` each of the original's blocks in turn. `links` are those that `repair.rebuild`
// found to be whole when it followed this plan.
pub fn send_blocks<E: Copy>(
  original: Manifest,
  plan: Plan,
  links: [Link],
  read: concurrent fn(Source, Size, edit [u8]) fails E,
  send: fn(Part) fails E,
) {
  proved require if hashing.std_follows_spec() { chain.is_original(links, original) }

  // At every moment, all that has been sent is the start of a file with the original's SHA-256.
  claim before chain.Hashed.write(hashed, _) {
    if hashing.std_follows_spec() { hashed.is_start_of(links) }
  }

  var sent = Link.at_file_start()
  plan.each_block(read, (index, block) => {
    invariant sent.is_from_file_start()

    checked = links[links.partition_point(link => link.start < sent.end)]
    hashed = sent.hash(block)
    if not hashed.ends_as(checked) { fail Spoiled { index } }
    sent = hashed.write(send)
  })
}
