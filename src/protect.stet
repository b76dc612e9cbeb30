// Makes a sidecar, in one pass over the original.
import parallel
import sha256
import ./manifest { Fingerprint, Layout, Manifest }
import ./parity
import ./records { ParityBlock }

pub fn sidecar_size(layout: Layout, parity_count: parity.Count) -> Size {
  record_start(layout, parity_count) + records.manifest_size(layout)
}

// Where a record starts, if it follows the first manifest and this many parity blocks.
fn record_start(layout: Layout, position: parity.Count) -> Size {
  records.manifest_size(layout) + position * records.parity_size(layout.block_size)
}

// Passes `write` the parts of a sidecar that has the parity blocks with these numbers. `read` fills
// a buffer from an offset of the original, about `batch_size` bytes at a time.
pub fn write_sidecar<E>(
  layout: Layout,
  numbers: [parity.Number],
  batch_size: Size,
  read: fn(Size, edit [u8]) fails E,
  write: fn(Size, [u8]) fails E,
) {
  var encoder = parity.Encoder(numbers, layout.block_size)
  original = read_original(layout, edit encoder, batch_size, read)
  blocks = encoder.finish()

  owner = records.id_of(original)
  manifest_record = records.encode_manifest(original)
  write(0, manifest_record)
  for position, number in numbers {
    record = records.encode_parity(ParityBlock { owner, number, bytes: blocks.get(position) })
    write(record_start(layout, position), record)
  }

  write(record_start(layout, numbers.size), manifest_record)
}

// Adds every block to the encoder, and returns the checksums.
fn read_original<E>(
  layout: Layout,
  edit encoder: parity.Encoder,
  batch_size: Size,
  read: fn(Size, edit [u8]) fails E,
) -> Manifest {
  var whole = sha256.Sha256(), blocks = List<Fingerprint>(), buffer = List<u8>()
  for indexes in encoder.batches(parity.consecutive(0, layout.block_count()), batch_size) {
    start = layout.start(indexes[0])
    padded_size = indexes.size * layout.block_size
    size = min(padded_size, layout.file_size - start)
    buffer.grow_to(padded_size, 0)
    read(start, edit buffer[..size])
    buffer[size..].fill(0)

    _ = parallel.both_complete(
      () => whole.add(buffer[..size]),
      () => {
        blocks.append(manifest.fingerprints(buffer[..size], layout.block_size))
        encoder.add(indexes, buffer[..padded_size])
      },
    )
  }

  Manifest { layout, digest: whole.digest(), blocks }
}
