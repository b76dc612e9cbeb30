import ./samples { guide_of, manifest_of, noise }

fn count_linked(original: Manifest, guide: Guide, bytes: [u8]) -> Size {
  pieces = stretch.cut(bytes.size, 64)
  candidates = List.filled_by(pieces.size, index => Candidate { index, piece: pieces[index] })
  guide.link(original, each(hashing.Method.all), bytes, candidates, _ => {}).size
}

test "a changed byte unlinks just its block" {
  file = noise(each(640, 650))
  expect count_linked(manifest_of(file), guide_of(file), file) == file.size.ceil_div(64)

  var changed = copy file
  changed[each(0, 300, file.size - 1)] ^= 1
  expect count_linked(manifest_of(file), guide_of(file), changed) == file.size.ceil_div(64) - 1
}

test "another file can't be all linked, even by checkpoints that were made for it" {
  file = noise(650)
  var other = copy file
  other[each(0, 300, 649)] ^= 1
  expect count_linked(manifest_of(file), guide_of(other), other) == 10
}
