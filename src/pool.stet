// The damaged copies' files, read as if they were laid end to end.
import error
import io
import system { Stat }
import ./copies { Copies }
import ./disk
import ./inputs { Input }
import ./stretch { Stretch }

// `stats` has each file as it was when it was opened.
pub type Pool { pub readonly copies: Copies, files: List<io.File>, stats: List<Stat> }

pub fn open(paths: [Path]) -> Pool {
  var files = List<io.File>(), stats = List<Stat>()
  for path in paths {
    file = disk.open(path)
    stats.push(file.stat())
    files.push(file)
  }

  sizes = stats.map(stat => Size(stat.size))
  if sizes.sum(size => i128(size)) > 1 << 56 {
    fail error.other("the copies add up to more than 64 PiB")
  }

  Pool { copies: Copies(sizes), files, stats }
}

pub fn Pool.inputs(self) -> List<Input> { @files.map(file => inputs.of_file(file)) }

pub fn Pool.read(self, at: Size, edit buffer: [u8]) {
  @copies.each_share(Stretch.sized(at, buffer.size), (position, share) => {
    offset = share.start - @copies.extent(position).start
    disk.read(@files[position], offset, edit buffer[share.start - at..share.end - at])
  })
}

// Fails if a copy's size or time has changed since it was opened.
pub fn Pool.refuse_if_changed(self) {
  for position, file in @files {
    (then, now) = (@stats[position], file.stat())
    if (now.size, now.modified) != (then.size, then.modified) { fail file.error(:changed) }
  }
}
