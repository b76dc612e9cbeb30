// Which names an output may have. They're vetted at three moments, each of which has a function
// here: when the run starts, when the output is needed, and when it's about to be kept. Within
// each, the first refusal that applies is the one that the user sees.
//
// The second moment asks everything, even what the first did, since the disk may have changed or
// the first look may have failed. So the first only decides what's refused before any work is done.
import error
import file_details
import fnv
import io
import unicode
import unix { FileInfo, Metadata }
import ./inputs { Input }
import ./options { Job }

// This comes before the inputs are opened. A salvage may never be needed, so its name is refused
// here only for what's known to be wrong with it.
pub fn vet_at_start(job: Job, given: [Input]) {
  match job {
    :check | :send(none) => {}
    :protect(out, _) | :repair(out, none) => if_known(() => refuse_if_hidden(given, out))
    :send(some(partial)) => {
      if_known(() => refuse_if_hidden(given, partial))
      refuse_if_known_unusable(partial)
    }
    :repair(out, some(partial)) => {
      if_known(() => refuse_if_hidden(given, out))
      if_known(() => refuse_if_hidden(given, partial))
      refuse_if_known_unusable(partial)
      refuse_unless_new(out)
      if_known(() => refuse_if_same(partial, out))
    }
  }
}

// This comes before the output is created, which for a salvage is after the search. `apart_from` is
// the name of the run's other output. From here on, a look that fails is a refusal too.
pub fn vet_when_needed(path: Path, given: [Input], apart_from: Path?) {
  if apart_from is some(other) { refuse_if_same(path, other) }
  refuse_unless_new(path)
  refuse_if_hidden(given, path)
}

// Filling the output may have taken minutes, in which another file may have taken its name.
pub fn vet_before_keeping(path: Path) { refuse_if_taken(path) }

// Passes on a refusal, but not a look that failed, as in a folder that's missing or locked.
fn if_known(vet: fn() fails error.Error | io.Error) {
  vet() catch io.Error(_) {}
}

// Fails unless the name is free, and could be a file's.
fn refuse_unless_new(path: Path) {
  refuse_if_taken(path)
  refuse_unless_file_name(path)
}

// The same, but it passes over a look that failed.
fn refuse_if_known_unusable(path: Path) {
  refuse_if_taken(path) catch io.Error(failure) {
    if failure.reason is :exists | :invalid { fail failure }
  }

  refuse_unless_file_name(path)
}

fn refuse_if_taken(path: Path) {
  if io.exists(path) { fail io.error(path, :exists) }
}

fn refuse_unless_file_name(path: Path) {
  if path.display().ends_with("/") or path.name() is none { fail io.error(path, :invalid) }
}

// Fails if two outputs' names are two spellings of one free name.
fn refuse_if_same(first: Path, second: Path) {
  if entry_of(first) is some(entry) and entry_of(second) == entry {
    fail error.other("{first.display()} may be the same file as the other output")
  }
}

// A name in a folder, however it's reached. Some disks ignore a name's case and how its accents are
// encoded, and can't be asked whether they do, so `key` leaves those out.
type Entry { device: Int, inode: Int, key: Text }

// Returns none if the name is taken or its folder can't be opened, so that nothing can be saved
// there.
fn entry_of(path: Path) -> Entry? {
  if io.exists(path) { return none }
  file_details.with_parent(path, (folder, name) => {
    found = file_details.metadata_of(folder)
    Entry { device: found.device, inode: found.inode, key: unicode.fold_full(unicode.nfd(name)) }
  }) catch io.Error { reason: :missing | :not_folder | :denied, .. } {
    return none
  }
}

// A save begins by deleting its hidden file, which it takes for a killed run's leftover.
fn refuse_if_hidden(given: [Input], out: Path) {
  claim if succeeds {
    last hidden_file_of(out) returned left and inputs.is_apart(given, left)
  }

  input = inputs.find(given, hidden_file_of(out)) else return
  (name, output) = (input.name, out.display())
  fail error.other(
    "{name} is an input and the hidden file of {output}, so rename it or choose another output"
  )
}

fn hidden_file_of(out: Path) -> Metadata? {
  name = try out.name()
  folder = match FileInfo.open_parent(out, :read) {
    :ok(opened) => opened
    :failed(reason) => fail io.error(out, reason)
  }

  match FileInfo.stat(:below(folder.id(), hidden_name(name.bytes)), false) {
    :ok(found) => found
    :failed(:missing) => none
    :failed(reason) => fail io.error(out, reason)
  }
}

// How much of a long name fits in its hidden file's.
const max_kept_bytes = 222

// The name that the standard library gives to an unfinished file. It can't be asked, so a test in
// scenes/names.tests compares this with real saves.
fn hidden_name(name: [u8]) -> List<u8> {
  var end = min(name.size, max_kept_bytes)

  // It isn't cut inside a UTF-8 character.
  while max_kept_bytes - 3 < end < name.size and name[end] & 0xc0 == 0x80 { end -= 1 }
  concat([".", name[..end], ".{fnv.hash_64(name.lower_ascii()).hex(16)}.saving~"])
}
