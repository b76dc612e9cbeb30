// Reading inputs and creating outputs. `create` is the only way in which this program writes a
// file.
import error
import file_changes { SaveOptions }
import file_details
import io
import system { FileId, FsError }
import tasks
import unix { FileInfo, Metadata }
import ./access { Access }
import ./byte_runs { run_at_start }
import ./inputs { Input }
import ./outputs

// How long an output's bytes may wait before they're sent to the disk.
const sync_interval = 1ms

// An input is read by offset, and its size has to be known first, so a pipe won't do.
pub fn open(path: Path) -> io.File {
  // An input is accepted only once a read has found its end where it says that it is.
  claim if succeeds {
    any io.File.size(_) returned size { Disk.read_at(at: size) returned :ok(0) }
  }

  file = io.open(path)
  if file.stat().kind is not :file { fail error.other("{file.name} isn't a regular file") }

  // Some of the system's own files give nothing to a read that's too small for their contents.
  var beyond = [u8(0); 4096]
  size = file.size()
  match Disk.read_at(file.handle, size, edit beyond) {
    :ok(0) => file
    :ok(_) => fail error.other("{file.name} has bytes past its stated size of {size}")
    :failed(reason) => fail file.error(reason)
  }
}

// Fills the buffer from a part of the file that's known to have been there.
pub fn read(file: io.File, at: Size, edit buffer: [u8]) {
  if not tasks.yield_now() { fail file.error(:canceled) }  // A signal came, or another core failed.

  // This blocks its thread, which has nothing else to do, and costs less than a wait.
  match Disk.read_at(file.handle, at, edit buffer) {
    :ok(size) => if size < buffer.size { fail file.error(:changed) }
    :failed(reason) => fail file.error(reason)
  }
}

fn access_in(found: Metadata) -> Access {
  Access { owner: found.user, group: found.group, mode: u16(found.mode & 0o777) }
}

// A new file that has no name yet. Any core may write any part of it.
pub type Output { file: FileId, path: Path }

// Trouble with an output. It has a type of its own, so that it's never taken for an input's.
pub type Unsaved =
  | unwritable(io.Error)  // Its bytes couldn't be stored, or there was no room to create it.
  | other(message: Text)  // Its name, folder or mode wouldn't do, or it couldn't be kept.

Unsaved is Shown {
  fn text(self) -> Text {
    match self {
      :unwritable(cause) => "{cause}"
      :other(message) => message
    }
  }
}

// Makes a new file of the bytes that `fill` writes, and returns what `fill` does. The file appears
// whole, and only if `fill` succeeds with an answer that passes `keep_if`. Refusing every name
// that's taken, and a hidden file that's among the inputs, protects them under any of their names
// or links. It's as private as they are from the moment that it's made. `apart_from` is a name that
// it mustn't take.
pub fn create<T: Owned, E>(
  path: Path,
  given: [Input],
  fill: fn(Output) -> T fails E | Unsaved,
  keep_if: fn(T) -> Bool = any_answer,
  apart_from: Path? = none,
) -> T fails E | Unsaved {
  // The name is looked at again once the work has begun, and is still free.
  claim before file_changes.PendingFile.commit(_) {
    io.exists(path).calls.size >= 2 and last io.exists(path) returned false
  }

  // It's kept only if the mode that the disk really gave it lets in nobody new.
  claim before file_changes.PendingFile.commit(_) {
    last Output.access returned made
      and every input in given { access.is_as_private(made, access_in(input.found)) }
  }

  // The leftover that a save deletes is none of the inputs.
  claim before file_changes.with_uncommitted_file_in(_, _, _, _) {
    last outputs.hidden_file_of(path) returned left and inputs.is_apart(given, left)
  }

  {
    outputs.vet_when_needed(path, given, apart_from)
    with_private_file(path, given.map(input => access_in(input.found)), pending => {
      answer = fill(Output { file: pending.file, path })
      if keep_if(answer) { keep(pending, path) }
      answer
    })
  } catch e {
    match e {
      io.Error(cause) if cause.reason is :full => fail Unsaved.unwritable(cause)
      io.Error(cause) => fail Unsaved.other("{cause}")
      error.Error(refusal) => fail Unsaved.other("{refusal}")
      else => fail e
    }
  }
}

pub fn any_answer<T>(_answer: T) -> Bool { true }

// All the bytes have been written by now, so even a full disk counts as other trouble.
fn keep(pending: file_changes.PendingFile, path: Path) {
  {
    outputs.vet_before_keeping(path)
    pending.commit()
  } catch cause {
    fail Unsaved.other("{cause}")
  }
}

// Calls `f` with an empty file that's as private as inputs with these rights. The file is dropped
// unless `f` commits it.
fn with_private_file<T: Owned, E>(
  path: Path,
  rights: [Access],
  f: fn(file_changes.PendingFile) -> T fails E | Unsaved,
) -> T {
  file_details.with_parent(path, (folder, name) => {
    claim before file_changes.with_uncommitted_file_in(_, saved, _, _) { saved == name }

    // A new file's owner and group depend on its folder and its disk, so an empty one is made to
    // find them out. Changing its mode afterward would bypass the umask.
    private = SaveOptions { mode: access.owner_only, overwrite: :nothing }
    trial = file_changes.with_uncommitted_file_in(folder, name, private, pending => {
      Output { file: pending.file, path }.access()
    })

    // The commit syncs before it renames, and a file that arrives meanwhile has to be kept too.
    mode = access.output_mode(rights, trial.owner, trial.group)
    options = SaveOptions { mode, overwrite: :nothing }
    file_changes.with_uncommitted_file_in(folder, name, options, pending => {
      output = Output { file: pending.file, path }

      // Some disks ignore the mode that's asked for.
      if output.access().exposes(rights) {
        fail error.other("{path.display()} can't be made as private as its inputs")
      }

      f(pending)
    })
  })
}

fn Output.access(self) -> Access {
  match FileInfo.stat_of(@file) {
    :ok(found) => access_in(found)
    :failed(reason) => fail io.error(@path, reason)
  }
}

fn Output.unwritable(self, reason: FsError) -> Unsaved { :unwritable(io.error(@path, reason)) }

// Makes the file this many zeros. Space that's set aside first is quicker to write.
pub fn Output.set_size(self, size: Size) {
  if size == 0 { return }
  match Disk.reserve(@file, 0, size) {
    :done => {}
    :failed(:unsupported) => @file.resize(size) catch reason { fail @unwritable(reason) }
    :failed(reason) => fail @unwritable(reason)
  }
}

// Puts bytes in place of some of the file's zeros.
pub fn Output.write(self, at: Size, bytes: [u8]) {
  // Only zeros are ever skipped, and no failure is hidden.
  claim if succeeds {
    (every byte in bytes { byte == 0 }) or Disk.write_at(at: at, data: bytes) returned :done
  }

  claim before Disk.write_at(_, offset, data) { offset == at and data == bytes }

  if run_at_start(bytes, 0) == bytes.size { return }
  @file.write_at(at, bytes) catch reason { fail @unwritable(reason) }
  _ = tasks.yield_now()  // The task of `while_syncing` may be waiting for this thread.
}

pub spec data Write { at: Int, bytes: List<u8> }

spec fn Write.covers(self, at: Int) -> Bool { @at <= at < @at + @bytes.size }

// A byte of a file that starts as zeros, after these calls of `Output.write`.
spec fn byte_after(writes: [Write], at: Int) -> u8 {
  last = writes.last() else return 0
  if last.covers(at) and last.bytes.any(byte => byte != 0) { return last.bytes[at - last.at] }
  byte_after(writes[..writes.size - 1], at)
}

// If all that's written comes from one file, skipping zeros loses nothing, whatever the order of
// the writes and however they overlap.
pub proof fn skipping_zeros_is_safe(file: [u8], writes: [Write], at: Int) {
  require every write in writes { appears_at(file, write.bytes, write.at) }
  require 0 <= at < file.size
  claim byte_after(writes, at) == if writes.any(write => write.covers(at)) { file[at] } else { 0 }

  if not writes.is_empty() { skipping_zeros_is_safe(file, writes[..writes.size - 1], at) }
}

pub fn Output.read(self, at: Size, edit buffer: [u8]) {
  size = @file.read(at, edit buffer) catch reason { fail @unwritable(reason) }
  if size < buffer.size { fail @unwritable(:changed) }
}

// Sends what's been written so far to the disk, which leaves less for the last sync to do. If this
// fails, so do all later writes, and the last sync.
pub fn Output.sync(self) {
  _ = tasks.uncanceled(forever, () => Disk.sync_yielding(@file, false))
}

// Calls `f`, and keeps the disk busy with what it writes.
pub fn Output.while_syncing<T: Owned, E>(self, f: fn() -> T fails E) -> T {
  tasks.cancel_when(f, () => {
    while tasks.sleep(sync_interval) is :woke { @sync() }
  })
}
