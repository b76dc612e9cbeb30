// What the scenes share: files to start from, ways to run a command, and trouble to put in its way.
import file_details
import io
import sim
import server/scenarios { CommandResult, main_host, read_file_bytes, run_command, write_file }
import ../main { with_files }
import ../records
import ../samples { noise }

// Ten blocks of 64 bytes, and one of 10.
pub const original: List<u8> = noise(650)

// Starts with the original in `file`, and a sidecar with three parity blocks in `side`.
pub fn with_sidecar(scene: fn()) {
  with_files([("file", original)], () => {
    expect run_command("protect file -o side -b 64 -p 3") == CommandResult {
      stdout: "The file has 11 blocks of 64 bytes. The sidecar has 3 parity blocks.\n",
    }

    scene()
  })
}

// The same, both without a guide and with one, as a large file's sidecar has.
pub fn with_either_sidecar(scene: fn()) {
  has_guide = each(false, true)
  with_sidecar(() => {
    if has_guide { add_guide("side", original) }
    scene()
  })
}

pub fn add_guide(name: Str, file: [u8]) {
  sidecar = read_file_bytes(name) else panic("it was just made")
  write_file(name, sidecar + samples.guide_record(file))
}

// Writes a sidecar for the original, whose one parity block is wrong though its record is good.
pub fn write_wrong_parity(name: Str) {
  owner = records.id_of(samples.manifest_of(original))
  wrong = samples.parity_record(records.ParityBlock { owner, number: 0, bytes: noise(64) })
  write_file(name, samples.sidecar_of(original, 0, 0) + wrong)
}

// Starts with a file of five blocks, a sidecar with one parity block, and some bad copies of it.
pub fn with_bad_copies(scene: fn([u8])) {
  file = List.filled_by(69, n => "{n.zero_pad(3)} ").join("").into_bytes()
  with_files([("file", file)], () => {
    expect run_command("protect file -o side -b 64 -p 1").exit_code == 0
    if each(false, true) { add_guide("side", file) }
    write_file("a", file[..150])
    write_file("b", concat(["shift", file[64..200], "#", file[201..]]))
    write_file("p1", file[..100])
    write_file("p2", file[100..110])
    write_file("p3", file[110..])
    write_file("late", concat(["#".repeat(128), file[128..]]))
    scene(file)
  })
}

pub const digest_line =
  "The original's SHA-256 is e7aed7ded8609dfa7244f13f0722a4702fa14ebc929d42fb879589ade435a062."

// What a killed run with `-o out` leaves behind.
pub const hidden = ".out.19f79b1921bbcfff.saving~"

// Starts with a file of five blocks, a sidecar with one parity block, and the file's start and end.
// The hidden file has its start too.
pub fn with_leftover(scene: fn([u8])) {
  with_bad_copies(file => {
    write_file(hidden, file[..140])
    write_file("short", file[..140])
    write_file("end", file[128..])
    scene(file)
  })
}

// Starts with a text of five blocks, a sidecar with one parity block, and bad copies of it.
pub fn with_copies_to_send(scene: fn(Text)) {
  head = List.filled_by(32, n => "{n.zero_pad(3)} ").join("") + "\0".repeat(64)
  tail = List.filled_by(20, n => "{(32 + n).zero_pad(3)}\n").join("") + "end"
  file = head + tail
  with_files([("file", file)], () => {
    expect run_command("protect file -o side -b 64 -p 1") == CommandResult {
      stdout: "The file has 5 blocks of 64 bytes. The sidecar has 1 parity block.\n",
    }

    if each(false, true) { add_guide("side", file) }
    write_file("shifted", "shift" + file.replace("017", "01#"))
    write_file("swapped", tail + head)
    write_file("p1", file[..100])
    write_file("p2", file[100..256])
    scene(file)
  })
}

pub const shifted_report = """
  The original has 275 bytes, and the copy has 280 bytes.
    block 0, bytes 0-63: found 5 bytes later
    block 1, bytes 64-127: lost
    blocks 2-4, bytes 128-274: found 5 bytes later
  Blocks: 0 in place, 4 moved, 1 lost.
  Parity blocks: 1 needed, 1 usable.
  Repair complete.
  The original's SHA-256 is 1f6a3bc68878484e9ba9c803aee4999c795576be213e0ac9ca27309170b7e6d2.

  """

// Starts with two pieces that together are short of parity, and an empty folder for the outputs.
pub fn with_short_pieces(scene: fn(Str, [u8])) {
  with_either_sidecar(() => {
    write_file("copy", original[..100])
    write_file("rest", original[100..200])
    io.make_folders("out")
    salvaged = concat([original[..192], [u8(0); 458]])
    scene("repair copy side --also rest -o out/fixed --salvage out/part", salvaged)
  })
}

// Repairs these bytes, and checks that they're left alone and that only a right output appears.
pub fn repair_copy(damaged: [u8], sidecar_names: Str = "side") -> CommandResult {
  write_file("copy", damaged)
  outcome = run_command("repair copy {sidecar_names} -o fixed")
  expect read_file_bytes("copy") == damaged
  expect outcome.stdout.contains("Repair complete") == (outcome.exit_code == 0)
  expect read_file_bytes("fixed")
    == if outcome.exit_code == 0 { read_file_bytes("file") } else { none }
  outcome
}

// How a run with `-o -` ended.
pub data Sending { exit_code: Int, sent: List<u8>, stderr: Text }

pub fn run_sending(arguments: Str) -> Sending {
  process = scenarios.start_command("repair {arguments} -o -")
  exit_code = process.wait_for_exit(1h) else panic("a repair ends")
  Sending { exit_code, sent: process.stdout_bytes(), stderr: process.stderr() }
}

pub fn refusal(message: Str) -> CommandResult {
  CommandResult { exit_code: 2, stderr: "mend: {message}\n" }
}

pub fn unknown_stdout(reason: Str) -> CommandResult {
  refusal("can't tell whether standard output is an input: \"/dev/stdout\": {reason}")
}

// The line with which a run gave up.
pub fn complaint_of(outcome: CommandResult) -> Text { outcome.stderr.lines().last() else "" }

pub fn all_files() -> Map<Text, List<u8>> { main_host().edit_disk(disk => copy disk.files) }

// Who owns a file, and its mode.
pub data Permissions { owner: Int, group: Int, mode: Int }

pub fn permissions_of(path: Path) -> Permissions {
  found = file_details.metadata(path, true) else panic("it's there")
  Permissions { owner: found.user, group: found.group, mode: found.mode }
}

// A pause point is a file operation before which the simulator can stop a run. No run in these
// tests has this many.
const max_pause_points = 150

// Repeats the test for each pause point of `run`, and calls `meanwhile` there with its number.
// Returns both results, of which the second is none if the run ended before that point.
pub fn pause_at_each_point<A, B>(
  run: concurrent fn() -> A,
  meanwhile: concurrent fn(Int) -> B,
) -> (A, B?) {
  point = each(1..=max_pause_points)
  (outcome, seen) = sim.pause_at_file_operation(point, 1m, run, _ => meanwhile(point))
  if point == max_pause_points { expect seen is none }  // So no point was left out.
  (outcome, seen)
}

// A failure point is any call to the fake disk, so a run has more of them than it has pause points.
// No run in these tests has this many.
pub const max_failure_points = 250

// Runs a command on a disk that lets this many calls through, and then fails some in a row.
pub fn run_with_failure(command: Str, calls: Int, failures: Size = 1) -> CommandResult {
  main_host().edit_disk(disk => {
    disk.failing_calls = List.filled_by(failures, n => if n == 0 { calls } else { 0 })
  })

  outcome = run_command(command)
  unused = main_host().edit_disk(disk => replace(edit disk.failing_calls, []))
  if calls == max_failure_points { expect unused.size == failures }  // So no point was left out.
  outcome
}
