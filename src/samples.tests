// Files and damage for tests.
import random
import sha256
import ./manifest { BlockSize, Layout, Manifest }
import ./parity
import ./protect

pub fn noise(size: Size, seed: Int = 0) -> List<u8> {
  var rng = random.new(seed)
  rng.bytes(size)
}

// Up to about a dozen 64-byte blocks of noise, zeros, short patterns and repeats of earlier bytes.
pub fn awkward_file(edit rng: random.Rng) -> List<u8> {
  var file = List<u8>()
  for _ in 0..rng.below(8) {
    size = if rng.chance(0.3) { 64 * rng.below(4) } else { rng.below(200) }
    period = rng.between(2, 5)
    piece = match rng.below(5) {
      0 => List.filled(size, u8(0))
      1 => List.filled_by(size, n => u8(n % period))
      2 => copy file.first_items(size)
      else => rng.bytes(size)
    }

    file.append(piece)
  }

  file
}

// Overwrites, inserts, deletes, swaps, repeats or cuts off bytes, up to three times.
pub fn damage(edit rng: random.Rng, original: [u8]) -> List<u8> {
  var file = copy original
  for _ in 0..rng.below(4) {
    start = rng.below(file.size + 1)
    end = start + rng.below(min(150, file.size - start) + 1)
    (head, middle, rest) = (file[..start], file[start..end], file[end..])
    junk = rng.bytes(middle.size)
    file = match rng.below(6) {
      0 => concat([head, junk, rest])
      1 => concat([head, junk, middle, rest])
      2 => concat([head, rest])
      3 => concat([rest, middle, head])
      4 => concat([head, middle, middle, rest])
      else => copy head
    }
  }

  file
}

pub fn manifest_of(file: [u8], block_size: BlockSize = 64) -> Manifest {
  Manifest {
    layout: Layout { file_size: file.size, block_size },
    digest: sha256.sha256(file),
    blocks: manifest.fingerprints(file, block_size),
  }
}

pub fn sidecar_of(file: [u8], first: parity.Number, count: parity.Count) -> List<u8> {
  layout = Layout { file_size: file.size, block_size: 64 }
  var sidecar = List.filled(protect.sidecar_size(layout, count), u8(0))
  protect.write_sidecar(
    layout,
    parity.consecutive(first, count),
    1 << 20,
    (at, edit buffer) => buffer.copy_from(file[at..at + buffer.size]),
    (at, bytes) => sidecar[at..at + bytes.size].copy_from(bytes),
  )
  sidecar
}
