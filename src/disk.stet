// Reading inputs and creating outputs. `create` is the only way in which this program writes a
// file.
import error
import io

// About how many bytes of a large file are read at a time.
pub const batch_size = 16 << 20

// An input is read by offset, and its size has to be known first, so a pipe won't do.
pub fn open(path: Path) -> io.File {
  file = io.open(path)
  if file.stat().kind is not :file { fail error.other("{file.name} isn't a regular file") }
  file
}

// Fills the buffer from a part of the file that's known to have been there.
pub fn read(file: io.File, at: Size, edit buffer: [u8]) {
  if file.read_at(at, edit buffer) < buffer.size { fail file.error(:changed) }
}

// Makes a new file of the bytes that `fill` adds, and returns what `fill` does. The file appears
// whole, and only if `fill` succeeds. Refusing every name that's taken protects the inputs, under
// any of their names or links.
pub fn create<T: Owned, E>(
  path: Path,
  fill: fn(fn([u8]) fails io.Error) -> T fails E | io.Error,
) -> T {
  refuse_if_taken(path)
  var answer: T? = none
  io.save_with(path, add => {
    answer = fill(add)
    refuse_if_taken(path)  // Filling may have taken minutes.
  })

  answer else panic("a save that succeeds has been filled")
}

fn refuse_if_taken(path: Path) {
  if io.exists(path) { fail io.error(path, :exists) }
}
