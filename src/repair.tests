import random
import ./samples { manifest_of, noise }

test shortfall {
  0, []      => none
  2, [3, 9]  => none
  2, []      => Shortfall { needed: 2, first: 0, count: 2 }
  5, [3, 9]  => Shortfall { needed: 3, first: 10, count: 3 }
  2, [32766] => Shortfall { needed: 1, first: 32767, count: 1 }
  2, [32767] => Shortfall { needed: 1, first: 0, count: 2 }
}

fn parity_of(file: [u8], numbers: [Number]) -> List<List<u8>> {
  var padded = copy file, encoder = parity.Encoder(numbers, 64)
  padded.grow_to(file.size.round_up(64), 0)
  encoder.add(parity.consecutive(0, padded.size / 64), padded)
  blocks = encoder.finish()
  List.filled_by(numbers.size, n => blocks.get(n))
}

fn read_from(bytes: [u8], at: Size, edit buffer: [u8]) {
  buffer.copy_from(bytes[at..at + buffer.size])
}

fn mend(file: [u8], damaged: [u8], places: Places, batch_size: Size) -> (Outcome, List<u8>) {
  original = manifest_of(file)
  numbers = parity.consecutive(3, lost_blocks(places).size)
  solved = solve(
    original.layout,
    places,
    numbers,
    parity_of(file, numbers),
    batch_size,
    (at, edit buffer) => read_from(damaged, at, edit buffer),
  )

  var mended = List.filled(file.size, u8(0))
  outcome = assemble(
    original,
    places,
    solved,
    (at, edit buffer) => read_from(damaged, at, edit buffer),
    (at, bytes) => mended[at..at + bytes.size].copy_from(bytes),
  )
  (outcome, mended)
}

test "any damage is mended, given a parity block for each lost block" (seed: u32) {
  var rng = random.new(seed)
  file = samples.awkward_file(edit rng)
  damaged = samples.damage(edit rng, file)
  places: Places = file.chunks(64).map(block => damaged.find_bytes(block).map(at => Size(at)))
  expect mend(file, damaged, places, rng.between(1, 600)) == (:complete, file)
}

test "a block that was wrongly taken for a good one fails the whole file's checksum" {
  file = noise(192)
  expect mend(file, file, [0, 63, 128], 64).0 is :wrong_checksum
  expect mend(file, file, [0, 63, none], 64).0 is :wrong_checksum
}
