import random
import ./samples { manifest_of, noise }

// A link for `bytes`, which starts from the hash of `head`.
fn link_after(head: [u8], bytes: [u8]) -> Link {
  var hash = Sha256()
  hash.add(head)
  empty = Link(head.size, hashing.state_of(hash))
  empty.hash(bytes).write(part => { expect part.at == head.size and part.bytes == bytes })
}

fn links_of(file: [u8]) -> List<Link> {
  stretch.cut(file.size, 64).map(piece => link_after(file[..piece.start], piece.of(file)))
}

test "a file's links are whole, even if some are repeated" (size: u8, seed: u32) {
  var rng = random.new(seed)
  file = rng.bytes(size)
  links = links_of(file).flat_map(link => List.filled(rng.between(1, 3), link))
  expect is_whole(links, manifest_of(file))
}

test "links aren't whole if one is missing" {
  file = noise(each(192, 150))
  var links = links_of(file)
  links.remove(each(0..3))
  expect not is_whole(links, manifest_of(file)) and not is_whole([], manifest_of(file))
}

test "links aren't whole if one has wrong bytes, even beside the right one" {
  file = noise(192)
  index = each(0..3)
  wrong = link_after(file[..64 * index], noise(64, 1))
  var instead = links_of(file), beside = links_of(file)
  instead[index] = wrong
  beside.insert(index + each(0, 1), wrong)
  expect not is_whole(instead, manifest_of(file)) and not is_whole(beside, manifest_of(file))
}

test "links that have the digest aren't whole if the file has another size" {
  file = noise(150)
  other = Manifest { ..manifest_of(noise(each(149, 151))), digest: sha256.sha256(file) }
  expect not is_whole(links_of(file), other)
}
