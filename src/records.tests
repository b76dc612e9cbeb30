import codec
import ./samples { manifest_of, manifest_record, noise, parity_record }

test "a manifest reads back" (file: List<u8>) {
  expect decode(manifest_record(manifest_of(file))) == :manifest(manifest_of(file))
}

test "a parity block reads back, whatever follows it" (
  owner: Hash,
  number: parity.Number,
  bytes: List<u8>,
  rest: List<u8>,
) {
  block = ParityBlock { owner, number, bytes, is_masked: each(false, true) }
  encoded = parity_record(block) + rest
  expect decode(encoded) == :parity(block)
}

test "a guide reads back" (owner: Hash, size: u16) {
  guide = samples.guide_of(noise(size % 8000, size), 1216)
  expect decode(encode_guide(owner, guide)) == :guide(owner, guide)
}

test "the format, worked by hand" {
  encoded = parity_record(ParityBlock { owner: [0xaa; 16], number: 258, bytes: "hi" })
  expect codec.hex(encoded[..33])
    == "894d454e4431fe00" + "50" + "14000000" + "aa".repeat(16) + "0201" + "6869"
  expect encoded[33..] == hash_of(encoded[..33])
}

test "a record that's changed or cut short anywhere is refused" {
  encoded = manifest_record(manifest_of(noise(100)))
  for at in 0..encoded.size {
    var changed = copy encoded
    changed[at] ^= 1
    expect decode(changed) is none and decode(encoded[..at]) is none
  }
}

test "an impossible record is refused, even if its hash is right" {
  body = manifest_body(manifest_of(noise(100)))
  for file_size in [u64(64), 129, 1 << 50, 1 << 63] {
    expect decode(frame('M', concat([file_size.le_bytes(), body[8..]]))) is none
  }

  for block_size in [u32(0), 65, 128, 1 << 31] {
    expect decode(frame('M', concat([body[..8], block_size.le_bytes(), body[12..]]))) is none
  }

  for size in 0..body.size { expect decode(frame('M', body[..size])) is none }
  expect decode(frame('P', List.filled(82, u8(0x80)))) is none
  expect decode(frame('X', body)) is none
}

test "a shard is refused unless it has the size that its manifest's shards do" {
  (total, size) = (each(0, 1, 64, 65, 1025, 1 << 31), each(0, 63, 64, 128, 576))
  body = concat([[u8(0); 18], u32(total).le_bytes(), noise(size)])
  fits = [(1, 64), (64, 64), (65, 128), (1025, 576)].has((total, size))
  expect (decode(frame('S', body)) is some(:shard(_))) == fits
}

test "shards give no manifest but the one that has their id" {
  original = manifest_of(noise(100))
  front = samples.Format.sharded.ends(original).0
  some(:shard(shard)) = decode(front) else panic("a sidecar starts with a shard")
  expect join_manifest(shard.owner, [shard]) == original

  var wrong = copy shard
  wrong.bytes[50] ^= 1
  expect join_manifest(shard.owner, [wrong]) is none

  shorter = Shard { ..shard, total: 64, bytes: noise(64) }
  expect join_manifest(shard.owner, [shard, shorter]) is none
}

test "no shard holds a marker, even if every rolling checksum is one" (size: u16) {
  var original = manifest_of(noise(size % 10_000))
  for n in 0..original.blocks.size { original.blocks[n].rolling = marker.load_le64(0) }
  expect encode_manifest(original).find_all_bytes(marker).size
    == 2 * shards.per_end(manifest_body(original).size)
}
