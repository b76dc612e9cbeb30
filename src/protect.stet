// Makes a sidecar. Its parity blocks are written a band at a time, and sealed at the end.
import cores
import parallel
import sha256
import ./disk
import ./hashing { Piece }
import ./manifest { Fingerprint, Layout, Manifest }
import ./parity
import ./records
import ./workers { Resources }

fn sidecar_size(layout: Layout, parity_count: parity.Count) -> Size {
  record_start(layout, parity_count) + records.manifest_size(layout)
}

// Where a record starts, if it follows the first manifest and this many parity blocks.
fn record_start(layout: Layout, position: parity.Count) -> Size {
  records.manifest_size(layout) + position * records.parity_size(layout.block_size)
}

// Writes a sidecar that has the parity blocks with these numbers. `read` fills a buffer from an
// offset of the original.
pub fn write_sidecar<E: Copy>(
  layout: Layout,
  numbers: [parity.Number],
  resources: Resources,
  read: concurrent fn(Size, edit [u8]) fails E,
  output: disk.Output,
) {
  output.set_size(sidecar_size(layout, numbers.size))
  encoder = parity.Encoder(numbers, parity.consecutive(0, layout.block_count()))
  if not numbers.is_empty() {
    _ = cores.map(resources.bands(layout.block_size, encoder.rows_in_use()), band => {
      write_band(layout, encoder, band, read, output)
    })
  }

  original = read_original(layout, resources, read)
  seal(original, numbers, resources, output)
}

fn write_band<E>(
  layout: Layout,
  encoder: parity.Encoder,
  band: Piece,
  read: fn(Size, edit [u8]) fails E,
  output: disk.Output,
) {
  rows = encoder.encode(band.size, (index, edit row) => {
    layout.read_band(index, layout.start(index), band, edit row, read)
  })

  for position, row in rows.chunks(band.size) {
    output.write(record_start(layout, position) + records.parity_start + band.start, row)
  }
}

fn read_original<E>(
  layout: Layout,
  resources: Resources,
  read: fn(Size, edit [u8]) fails E,
) -> Manifest {
  var whole = sha256.Sha256(), blocks = List<Fingerprint>(), buffer = List<u8>()
  stride = resources.batch_blocks(layout.block_size) * layout.block_size
  for start in 0..layout.file_size by stride {
    size = min(stride, layout.file_size - start)
    buffer.grow_to(size, 0)
    read(start, edit buffer[..size])
    _ = parallel.both_complete(
      () => whole.add(buffer[..size]),
      () => blocks.append(manifest.fingerprints(buffer[..size], layout.block_size)),
    )
  }

  Manifest { layout, digest: whole.digest(), blocks }
}

// Writes the manifests, and the two ends of each parity block's record. Those depend on the whole
// file's checksum, so the blocks are read back to be hashed.
fn seal(original: Manifest, numbers: [parity.Number], resources: Resources, output: disk.Output) {
  layout = original.layout
  manifest_record = records.encode_manifest(original)
  output.write(0, manifest_record)
  output.write(record_start(layout, numbers.size), manifest_record)

  owner = records.id_of(original)
  size = records.parity_size(layout.block_size)
  hashed_size = records.parity_start + layout.block_size
  per_batch = resources.batch_blocks(layout.block_size)
  _ = workers.share(
    resources.cores,
    numbers.size.ceil_div(per_batch),
    () => List<u8>(),
    (edit buffer, job) => {
      batch = numbers.chunk_up_to(job, per_batch)
      start = record_start(layout, job * per_batch)
      buffer.grow_to(batch.size * size, 0)
      output.read(start, edit buffer[..batch.size * size])
      pieces = List.filled_by(batch.size, n => Piece { start: n * size, size: hashed_size })
      for n, number in batch {
        head = records.parity_head(owner, number, layout.block_size)
        buffer[n * size..][..head.size].copy_from(head)
        output.write(start + n * size, head)
      }

      for n, hash in manifest.hashes_of(resources.hashing, buffer, pieces) {
        output.write(start + n * size + hashed_size, hash)
      }
    },
    _ => {},
  )
}
