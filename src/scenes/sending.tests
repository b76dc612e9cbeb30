// `repair -o -`: what goes down the pipe, and then the looks at where standard output leads.
import file_details
import io
import random
import server/scenarios { CommandResult, main_host, read_file_bytes, run_command, write_file }
import ../main { with_files }
import ../samples { noise }
import ./helpers {
  Sending, add_guide, all_files, max_failure_points, original, pause_at_each_point, refusal,
  repair_copy, run_sending, run_with_failure, shifted_report, unknown_stdout, with_copies_to_send,
  with_either_sidecar, with_sidecar, write_wrong_parity,
}

test "-o - sends the repaired copy, reports on standard error, and needs no room on the disk"
    with scenarios {
  with_copies_to_send(file => {
    names = io.list_names(".")
    main_host().edit_disk(disk => { disk.free_bytes = 0 })
    expect run_command("repair shifted side -o -")
      == CommandResult { stdout: file, stderr: shifted_report }

    for (arguments, word) in [
      ("swapped side --out - --salvage unused", "earlier"),
      ("p1 side --also p2 -o -", "join"),
      ("file side -o -", "complete"),
    ] {
      outcome = run_command("repair {arguments}")
      expect outcome.exit_code == 0 and outcome.stdout == file and outcome.stderr.contains(word)
    }

    expect io.list_names(".") == names
  })
}

test "- is refused everywhere else, and ./- is a file" with scenarios {
  with_copies_to_send(file => {
    names = io.list_names(".")
    for command in [
      "protect file -o -",
      "protect - -o out",
      "repair shifted side -o out --salvage -",
      "repair shifted side -o - --salvage -",
      "repair shifted side -o - --also -",
      "repair - side -o -",
      "repair shifted - -o -",
      "check - side",
    ] {
      outcome = run_command(command)
      expect outcome.exit_code == 2 and outcome.stdout == "" and outcome.stderr.contains("accepted")
    }

    expect io.list_names(".") == names
    expect run_command("repair shifted side -o ./-") == CommandResult { stdout: shifted_report }
    expect read_file_bytes("-") == file.bytes

    write_file("-", "mine")
    expect run_command("repair shifted side -o -").stdout == file
    expect read_file_bytes("-") == "mine".bytes
  })
}

test "the help shows how to pipe a repaired copy" with scenarios {
  with_sidecar(() => {
    expect run_command("repair --help").stdout.contains("-o - | tar x")
  })
}

test "-o - gives the bytes, report, salvage and exit code that a named output does" (seed: u32)
    with scenarios {
  set_time_limit(120s)
  var rng = random.new(seed)
  file = samples.awkward_file(edit rng)
  pieces = samples.bad_copies(edit rng, file).first_items(4).map(piece => copy piece)
  with_files([("file", file)], () => {
    expect run_command("protect file -o side -b 64 -p {rng.below(6)}").exit_code == 0
    if rng.chance(0.5) { add_guide("side", file) }
    for n, piece in pieces { write_file("copy{n}", piece) }
    names = List.filled_by(pieces.size, n => "copy{n}").join(" --also ")
    saved = run_command("repair {names} side -o fixed --salvage first")
    expect run_sending("{names} side --salvage second") == Sending {
      exit_code: saved.exit_code,
      sent: read_file_bytes("fixed") else [],
      stderr: saved.stdout,
    }

    expect read_file_bytes("second") == read_file_bytes("first")
  })
}

test "nothing is sent if the whole file's checksum is wrong, even in its last block"
    with scenarios {
  with_sidecar(() => {
    write_wrong_parity("forged")
    if each(false, true) { add_guide("forged", original) }
    saved = repair_copy(original[..640], "forged")
    expect saved.stdout.contains("SHA-256 doesn't match")
    expect run_sending("copy forged") == Sending { exit_code: 1, sent: [], stderr: saved.stdout }
  })
}

test "an input that changes at any moment puts no wrong byte down the pipe" with scenarios {
  set_time_limit(120s)
  with_either_sidecar(() => {
    write_file("copy", concat([original[..300], original[301..]]))
    name = each("copy", "side")
    (outcome, _) =
      pause_at_each_point(() => run_sending("copy side"), _ => write_file(name, noise(2000, 1)))

    expect original.starts_with(outcome.sent)
    match outcome.exit_code {
      0 => expect outcome.sent == original and outcome.stderr.contains("Repair complete")
      1 => expect outcome.sent.is_empty() and outcome.stderr.contains("it needs 8 more parity")
      else => expect outcome.exit_code == 2 and outcome.stderr.starts_with("mend: \"{name}\"")
    }
  })
}

test "whatever fails, what's sent is the start of the original, and 0 means all of it"
    with scenarios {
  set_time_limit(120s)
  with_either_sidecar(() => {
    write_file("copy", concat([original[..300], original[301..]]))
    outcome = simulate(() => run_sending("copy side"))
    expect original.starts_with(outcome.sent)
    if outcome.exit_code == 0 { expect outcome.sent == original }
  })
}

test "a reader that has gone ends the run quietly" with scenarios {
  with_sidecar(() => {
    process = scenarios.start_command("repair file side -o -")
    process.close_output()
    expect process.wait_for_exit(1m) == 141 and process.stderr() == ""
  })
}

// A look at standard output now finds this file, though the test still gets whatever is sent.
fn redirect_stdout(target: Str) {
  io.make_folders("/dev")
  file_details.make_symlink_below(io.Folder.open_to_edit("/"), "dev/stdout", "../here/{target}")
}

fn input_as_stdout(name: Str) -> CommandResult {
  refusal("\"{name}\" is an input, so it can't be standard output too")
}

test "-o - sends and salvages as usual if standard output is another file, or has no name"
    with scenarios {
  file = List.filled_by(30, n => "line {n.zero_pad(2)}\n").join("")
  with_files([("file", file), ("other", "")], () => {
    if each(false, true) { redirect_stdout("other") }
    write_file("copy", "xx" + file.replace("line 10", "LINE 10"))
    write_file("short", file[..130])
    write_file("rest", file[120..])
    expect run_command("protect file -o side -b 64 -p 1") == CommandResult {
      stdout: "The file has 4 blocks of 64 bytes. The sidecar has 1 parity block.\n",
    }

    expect run_command("check copy side") == CommandResult {
      exit_code: 3,
      stdout: """
        The original has 240 bytes, and the copy has 242 bytes.
          block 0, bytes 0-63: found 2 bytes later
          block 1, bytes 64-127: lost
          blocks 2-3, bytes 128-239: found 2 bytes later
        Blocks: 0 in place, 3 moved, 1 lost.
        Parity blocks: 1 needed, 1 usable.
        The copy is damaged, and can be mended.
        The original's SHA-256 is 06435817798f40f111059277e218305f13e53756b7a3608807d8e856f2443566.

        """,
    }

    salvaging = run_sending("short side --salvage part")
    expect salvaging.exit_code == 1 and salvaging.sent.is_empty()
    expect salvaging.stderr.contains("salvaged")
    expect read_file_bytes("part") == concat([file[..128], [u8(0); 112]])
    for arguments in ["copy side side", "part side --also rest"] {
      outcome = run_command("repair {arguments} -o -")
      expect outcome.exit_code == 0 and outcome.stdout == file
      expect outcome.stderr.contains("complete")
    }

    expect run_command("repair copy side --also missing -o -")
      == refusal("\"missing\": no such file or folder")
  })
}

test "-o - is refused if standard output can't be looked at" with scenarios {
  with_copies_to_send(_ => {
    redirect_stdout("shifted")
    main_host().edit_disk(disk => { disk.denied = ["/dev/stdout"] })
    expect run_command("repair shifted side -o -") == unknown_stdout("access is denied")
  })
}

test "-o - isn't sent into a copy that couldn't be looked at, and then opened" with scenarios {
  with_copies_to_send(_ => {
    redirect_stdout("shifted")
    main_host().edit_disk(disk => { disk.failing_calls = [0, 0] })
    expect run_command("repair shifted side -o -") == input_as_stdout("shifted")
  })
}

test "whichever calls fail, -o - sends and salvages nothing if standard output is an input"
    with scenarios {
  set_time_limit(120s)
  with_sidecar(() => {
    write_file("copy", original[..100])
    write_file("rest", original[100..each(200, 650)])  // It's short of parity, or it's complete.
    expect run_command("protect file -o more -b 64 --first-parity 3 -p 1").exit_code == 0
    redirect_stdout(each("copy", "rest", "side", "more"))
    command = "repair copy side more --also rest -o - --salvage part"
    before = all_files()
    for failures in [1, 2, 8, 10] {
      for calls in 0..=max_failure_points {
        outcome = run_with_failure(command, calls, failures)
        expect outcome.exit_code == 2 and outcome.stdout == "" and all_files() == before
      }
    }
  })
}

test "a /dev/stdout that leads nowhere isn't taken for a system that has none" with scenarios {
  with_copies_to_send(_ => {
    (target, reason) =
      each(("nowhere", "no such file or folder"), ("loop", "the path or the operation is invalid"))
    file_details.make_symlink("loop", "loop")
    redirect_stdout(target)
    expect run_command("repair shifted side -o -") == unknown_stdout(reason)
  })
}

test "a failed look at the streams stops only -o -, even if standard output is no input"
    with scenarios {
  with_copies_to_send(file => {
    write_file("other", "")
    redirect_stdout("other")
    main_host().edit_disk(disk => { disk.denied = ["/dev/stderr"] })
    expect run_command("repair shifted side -o -")
      == CommandResult { stdout: file, stderr: shifted_report }

    main_host().edit_disk(disk => { disk.denied = ["/dev/stdout", "/dev/stderr"] })
    expect run_command("repair p1 side -o - --salvage part") == unknown_stdout("access is denied")
    expect read_file_bytes("part") is none
    expect run_command("repair shifted side -o fixed") == CommandResult { stdout: shifted_report }
    expect run_command("check shifted side").exit_code == 3
    expect run_command("protect file -o more").exit_code == 0
  })
}
