// Reading inputs and creating outputs. `create` is the only way in which this program writes a
// file.
import io

// About how many bytes of a large file are read at a time.
pub const batch_size = 16 << 20

// Fills the buffer from a part of the file that's known to have been there.
pub fn read(file: io.File, at: Size, edit buffer: [u8]) {
  if file.read_at(at, edit buffer) < buffer.size { fail file.error(:changed) }
}

// Makes a new file of the bytes that `fill` adds. It appears whole, and only if `fill` succeeds.
// Refusing every name that's taken protects the inputs, under any of their names or links.
pub fn create<E>(path: Path, fill: fn(fn([u8]) fails io.Error) fails E | io.Error) {
  refuse_if_taken(path)
  io.save_with(path, add => {
    fill(add)
    refuse_if_taken(path)  // Filling may have taken minutes.
  })
}

pub fn refuse_if_taken(path: Path) {
  if io.exists(path) { fail io.error(path, :exists) }
}
