import random
import system { FakeDisk }
import ./landmarks
import ./samples { Format, manifest_of, noise, sidecar_of }

with Fs, Disk, FileInfo, FileControl = FakeDisk.new()

// This file's whole manifest has a record of 121 bytes, and each parity record 111.
const file: List<u8> = noise(100)

test "one bad byte anywhere costs only the record that it's in" {
  harm = each(samples.Harm.all)
  format = each(Format.all)
  whole = sidecar_of(file, 0, 2, format: format)
  for at in 0..whole.size {
    Fs.files["side"] = harm.at(whole, at)
    sidecars = open(["side"])
    expect sidecars.original == manifest_of(file)
    for number in 0..2 {
      record = whole[format.end_size(file) + 111 * number..][..111]
      expect sidecars.numbers().has(number) == Fs.files["side"].contains(record)
      if sidecars.numbers().has(number) {
        var block = [u8(0); 64]
        sidecars.read_parity(number, 0, edit block)
        expect block == record[31..95]
      }
    }
  }
}

test "a record is read if its bytes are all there, whatever befell its neighbors" (seed: u32) {
  var rng = random.new(seed)
  (own, format) = (rng.bytes(100), Format.all[rng.below(2)])
  (front, back) = format.ends(manifest_of(own))
  owner = records.id_of(manifest_of(own))

  // There are enough of them for a hash to end with any given byte.
  made = List.filled_by(300, number => {
    samples.parity_record(records.ParityBlock { owner, number, bytes: rng.bytes(64) })
  })

  scratched = made.flat_map(record => {
    at = [0, 110, 110, rng.below(111)][rng.below(4)]
    if rng.chance(0.4) { copy record } else { samples.Harm.all[rng.below(3)].at(record, at) }
  })

  Fs.files["side"] = concat([front, scratched, back])
  expect open(["side"]).numbers()
    == parity.consecutive(0, 300).filter(number => Fs.files["side"].contains(made[number]))
}

test "a marker is found once, wherever the batches end" {
  Fs.files["side"] = sidecar_of(file, 0, 2, format: :whole)
  resources = Resources { cores: 2, batch_size: 16 * each(1..130) }
  expect record_edges(io.open("side"), resources) == [0, 121, 232, 343, 464]
}

// What a body may hold that looks like the start of a record.
type Decoy = junk(u8) | marker | header(size: u8) | whole_record
type Decoys = List<Decoy> where it.size <= 3

fn body_with(decoys: Decoys) -> List<u8> {
  var body = decoys.flat_map(decoy => match decoy {
    :junk(size) => noise(size % 100)
    :marker => copy marker[..]
    :header(size) => concat([marker, "P", u32(size).le_bytes()])
    :whole_record => samples.manifest_record(manifest_of("another file"))
  })

  body.grow_to(320, 0)
  body
}

// Each of these parity records has 367 bytes.
fn record_with(number: parity.Number, bytes: [u8]) -> List<u8> {
  owner = records.id_of(manifest_of(file, 320))
  samples.parity_record(records.ParityBlock { owner, number, bytes })
}

test "a parity block is read whole, whatever is in it" (first: Decoys, second: Decoys) {
  bodies = [body_with(first), body_with(second)]
  Fs.files["side"] = concat([
    record_with(0, bodies[0]),
    sidecar_of(file, 0, 0, 320, each(Format.all)),
    record_with(1, bodies[1]),
  ])
  sidecars = open(["side"])
  expect sidecars.original == manifest_of(file, 320) and sidecars.numbers() == [0, 1]
  expect sidecars.refuse_if_changed([0, 1]) succeeds
  for number, body in bodies {
    var block = [u8(0); 320]
    sidecars.read_parity(number, 0, edit block)
    expect block[..] == body
  }
}

test "a checksum or a landmark's key may be the marker" {
  var original = manifest_of(noise(2048), 1024), guide = samples.guide_of(noise(2048), 1024)
  original.blocks[0].rolling = marker.load_le64(0)
  guide.landmarks[1] = landmarks.Landmark { offset: 0, key: marker.load_le64(0) }
  Fs.files["side"] =
    samples.manifest_record(original) + records.encode_guide(records.id_of(original), guide)
  sidecars = open(["side"])
  expect sidecars.original == original and sidecars.guide == guide
}

test "a damaged size hides no later record, even one that holds a marker" (size: u16) {
  var damaged = record_with(0, body_with([]))
  damaged.store_le32(9, size % 1000)
  damaged[50] ^= 1  // So it's damaged even if that was its true size.
  Fs.files["side"] = concat([
    damaged,
    record_with(1, body_with([:marker])),
    sidecar_of(file, 0, 0, 320, each(Format.all)),
  ])
  expect open(["side"]).numbers() == [1]
}

test "false headers that overlap don't have a sidecar read over and over" {
  false_header = concat([marker, "P", u32(6000).le_bytes()])
  Fs.files["side"] = false_header.repeat(1000) + sidecar_of(file, 0, 2)
  expect open(["side"]).numbers() == [0, 1]
  bytes_read = Disk.read_at.calls.sum(call => if call.result is some(:ok(size)) { size } else { 0 })
  expect Fs.files["side"].size < bytes_read < 8 * Fs.files["side"].size
}

test "records that are hashed side by side are told from a damaged one among them" {
  format = each(Format.all)
  var whole = sidecar_of(file, 0, 40, format: format)
  whole[format.end_size(file) + 111 * 17 + each(9, 50)] ^= 1
  Fs.files["side"] = whole
  resources = Resources { cores: 3, batch_size: 1000, hashing: :side_by_side }
  numbers = scan(io.open("side"), 0, resources).filter_map(record => {
    if record is :parity(_, number, _, _) { number } else { none }
  })

  expect numbers == parity.consecutive(0, 17) + parity.consecutive(18, 22)
}

test "sidecars pool their parity, and a block that's in two counts once" {
  Fs.files["a"] = sidecar_of(file, 5, 2)
  Fs.files["b"] = copy sidecar_of(file, 4, 2, format: :whole)[121..343]  // It has no manifest.
  expect open(["a", "b"]).numbers() == [4, 5, 6]
}

test "a guide is used only if it's whole, and was made for this manifest" {
  record = samples.guide_record(file)
  owner = records.id_of(manifest_of(file))
  Fs.files["side"] = sidecar_of(file, 0, 1) + record
  expect open(["side"]).guide == samples.guide_of(file)
  var overhanging = samples.guide_of(file)
  overhanging.landmarks[0] = landmarks.Landmark { offset: 0, key: 0 }
  for useless in [
    records.encode_guide(owner, overhanging),
    copy record[..record.size - 1],
    samples.guide_record(noise(100, 1)),
    records.encode_guide(owner, samples.guide_of(noise(200))),
  ] {
    Fs.files["side"] = sidecar_of(file, 0, 1) + useless
    expect open(["side"]).guide is none
  }
}

fn complaint(paths: [Path]) -> Text {
  _ = open(paths) catch e { return "{e}" }
  "accepted"
}

test "a piece of another sidecar costs only the records that it touches" (seed: u32) {
  var rng = random.new(seed)
  format = Format.all[rng.below(2)]
  own = sidecar_of(file, 0, 6, format: format)
  end_size = format.end_size(file)
  block_size = [64, 128][rng.below(2)]
  other = sidecar_of(noise(100, 1), rng.below(6), 6, block_size, Format.all[rng.below(2)])

  // The piece has at most one whole end, and lands anywhere that spares this sidecar's two.
  size = rng.below(other.size - records.hash_size)
  inside = rng.below(other.size - size)
  piece = other[[0, inside, other.size - size][rng.below(3)]..][..size]
  start = rng.between(end_size, own.size - end_size)
  end = rng.between(start, own.size - end_size)
  Fs.files["side"] = match rng.below(4) {
    0 => concat([piece, own])
    1 => concat([own, piece])
    else => concat([own[..start], piece, own[end..]])
  }

  sidecars = open(["side"])
  expect sidecars.original == manifest_of(file) and sidecars.numbers().all(number => number < 6)
  for number in 0..6 {
    record = own[end_size + 111 * number..][..111]
    expect sidecars.numbers().has(number) == Fs.files["side"].contains(record)
    if sidecars.numbers().has(number) {
      var block = [u8(0); 64]
      sidecars.read_parity(number, 0, edit block)
      expect block == record[31..95]
    }
  }
}

test "a piece that ends one byte short of a record doesn't hide the record after it" {
  other = sidecar_of(noise(100, 1), 0, 12, format: :whole)

  // The next record's first byte is the same as the one that's missing.
  ends = List.filled_by(12, n => 120 + 111 * (n + 1))
  size = ends.first_where(end => other[end] == marker[0]) else panic("one record ends that way")
  Fs.files["side"] = concat([other[..size], sidecar_of(file, 0, 6, format: :whole)])
  expect open(["side"]).original == manifest_of(file)
}

test "a damaged parity block costs only itself, even if it holds a record" (decoy: Decoy, at: u16) {
  var damaged = record_with(0, body_with([decoy]))
  damaged[at % 367] ^= 1
  Fs.files["side"] = damaged + sidecar_of(file, 1, 1, 320, each(Format.all))
  expect open(["side"]).numbers() == [1]
}

test "useless and mismatched sidecars are refused" {
  Fs.files["a"] = sidecar_of(file, 0, 1)
  Fs.files["other"] = copy sidecar_of(noise(100, 1), 1, 1, format: :whole)[121..232]
  Fs.files["short"] = samples.parity_record(records.ParityBlock {
    owner: records.id_of(manifest_of(file)),
    number: 1,
    bytes: "hi",
  })

  Fs.files["file"] = file
  expect complaint(["a", "file"]) == "\"file\" isn't a sidecar, or nothing is left of it"
  expect complaint(["other"]) == "no copy of the sidecar's checksums has survived"
  expect complaint(["a", "other"]) == "the sidecars were made for different files or block sizes"
  expect complaint(["a", "short"]) == "the sidecars were made for different files or block sizes"
}

test "sidecars aren't guessed between, and one for another file isn't outvoted" {
  (first, second) = (each(Format.all), each(Format.all))
  Fs.files["a"] = sidecar_of(file, 0, 1, format: first)
  Fs.files["b"] = sidecar_of(noise(100, 1), 0, 3, format: second)
  Fs.files["both"] = Fs.files["a"] + Fs.files["b"]
  Fs.files["halves"] = concat([
    Fs.files["a"][..first.end_size(file) + 111],
    Fs.files["b"][second.end_size(file) + 111..],
  ])
  refusal = "the sidecars were made for different files or block sizes"
  expect complaint(["both"]) == refusal and complaint(["halves"]) == refusal
  expect complaint(["a", "b"]) == refusal and complaint(["a", "a", "b"]) == refusal
}

test "an old and a new sidecar pool their parity, even if either has lost its checksums" {
  (whole, bare) = each((Format.whole, Format.sharded), (Format.sharded, Format.whole))
  Fs.files["a"] = sidecar_of(file, 0, 1, format: whole)
  Fs.files["b"] = sidecar_of(file, 1, 2, format: bare)
  if each(false, true) {
    Fs.files["b"] = copy Fs.files["b"][bare.end_size(file)..][..222]
  }

  expect open(["a", "b"]).numbers() == [0, 1, 2] and open(["b", "a"]).numbers() == [0, 1, 2]
}

test "shards are pooled from any end of any sidecar, and too few are refused" {
  // This takes any two of its eight shards, whose records have 691 bytes each.
  longer = noise(50 * 64)
  whole = sidecar_of(longer, 0, 0, format: :sharded)
  (first, second) = (each(0..8), each(0..8))
  Fs.files["a"] = copy whole.chunk(first, 691)
  Fs.files["b"] = copy whole.chunk(second, 691)
  refusal = "no copy of the sidecar's checksums has survived"
  expect complaint(["a"]) == refusal
  if first == second {
    expect complaint(["a", "b"]) == refusal
  } else {
    expect open(["a", "b"]).original == manifest_of(longer)
  }
}
