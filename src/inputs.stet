// Which files a run was given, however they're named, so that it can keep from harming them.
import error
import file_details
import io
import unix { FileInfo, Metadata }

pub data Input { name: Text, found: Metadata }

pub fn of_file(file: io.File) -> Input {
  Input { name: file.name, found: file_details.metadata_of(file) }
}

// Returns what these paths name, without opening it. A symbolic link counts both as itself and as
// its target. A path that can't be looked at is left out, for whoever opens it to report.
pub fn look_at(paths: [Path]) -> List<Input> {
  var inputs = List<Input>()
  for path in paths {
    for follow in [true, false] {
      if FileInfo.stat(:path(path), follow) is :ok(found) {
        inputs.push(Input { name: path.display(), found })
      }
    }
  }

  inputs
}

// The first of the inputs that is this file.
pub fn find(inputs: [Input], file: Metadata?) -> read Input? {
  claim (result is none) == is_apart(inputs, file)

  wanted = try file
  inputs.first_where(input => input.found.is_same_file(wanted))
}

pub spec fn is_apart(inputs: [Input], file: Metadata?) -> Bool {
  if file is some(other) {
    every input in inputs {
      (input.found.device, input.found.inode) != (other.device, other.inode)
    }
  }
}

pub type Stream = output | error

fn Stream.path(self) -> Path {
  if self is :output { "/dev/stdout" } else { "/dev/stderr" }
}

// The name of the input that a standard stream leads to, as it does after `>> COPY`.
pub fn name_behind(inputs: [Input], stream: Stream) -> Text? {
  claim last regular_file_of(stream) returned file and (result is none) == is_apart(inputs, file)

  find(inputs, regular_file_of(stream))?.name
}

// This is none too if the look fails, so that a system that hides the streams can still run things.
fn regular_file_of(stream: Stream) -> Metadata? {
  :ok(found) = FileInfo.stat(:path(stream.path()), true) else return none
  if found.kind is :file { found } else { none }
}

// Standard output was seen to be some other file than these, or there's no /dev/stdout at all.
pub spec fn is_not_stdout(opened: [Input]) -> Bool {
  stdout = Stream.output.path()
  io.exists(stdout) returned false or any file_details.metadata(path, follow) returned found {
    path == stdout and follow and found is not none and is_apart(opened, found)
  }
}

// Fails unless standard output is known to be none of these. Unlike `name_behind`, it takes no
// failed look for a no.
pub fn refuse_if_stdout(opened: [Input]) {
  claim if succeeds { is_not_stdout(opened) }

  stdout = find_stdout() catch e {
    fail error.other("can't tell whether standard output is an input: {e}")
  }

  if find(opened, stdout) is some(input) { fail stdout_refusal(input.name) }
}

// Returns none only on a system that has no /dev/stdout.
fn find_stdout() -> Metadata? {
  path = Stream.output.path()
  found = file_details.metadata(path, true)

  // It's a link, which also seems to be missing if it can't be followed, as without /proc.
  if found is none and io.exists(path) { fail io.error(path, :missing) }
  found
}

pub fn stdout_refusal(name: Text) -> error.Error {
  error.other("{name} is an input, so it can't be standard output too")
}
