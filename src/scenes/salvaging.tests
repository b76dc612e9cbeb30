// `repair --salvage`: what's written, and then trouble with the salvaged file or with a copy.
import file_details
import io
import random
import server/scenarios { CommandResult, main_host, read_file_bytes, run_command, write_file }
import ../main { with_files }
import ../samples { noise }
import ./helpers {
  add_guide, complaint_of, digest_line, max_failure_points, original, pause_at_each_point,
  permissions_of, refusal, repair_copy, run_sending, run_with_failure, shifted_report,
  unknown_stdout, with_bad_copies, with_copies_to_send, with_leftover, with_short_pieces,
  with_sidecar, write_wrong_parity,
}

test "what's found is salvaged, and serves as a copy when more arrives" with scenarios {
  with_bad_copies(file => {
    expect run_command("repair a side -o none --salvage part") == CommandResult {
      exit_code: 1,
      stdout: """
        The original has 276 bytes, and the copy has 150 bytes.
          blocks 0-1, bytes 0-127: in place
          blocks 2-4, bytes 128-275: lost
        Blocks: 2 in place, 0 moved, 3 lost.
        Parity blocks: 3 needed, 1 usable.
        Repair incomplete (128 of 276 bytes were salvaged): it needs 2 more parity blocks.
        Whoever has the original can make another sidecar with:
          mend protect ORIGINAL -o MORE -b 64 --first-parity 1 -p 2

        """,
    }

    expect read_file_bytes("part") == concat([file[..128], [u8(0); 148]])
    expect run_command("repair part side --also late -o whole --salvage unused") == CommandResult {
      stdout: """
        The original has 276 bytes, and there are 2 copies.
        Copy 1 has 276 bytes, and gave 2 blocks.
        Copy 2 has 276 bytes, and gave 3 blocks.
          blocks 0-1, bytes 0-127: in place in copy 1
          blocks 2-4, bytes 128-275: in place in copy 2
        Blocks: 5 in place, 0 moved, 0 lost.
        Parity blocks: 0 needed, 1 usable.
        Repair complete.
        {digest_line}

        """,
    }

    expect read_file_bytes("whole") == file
    expect read_file_bytes("none") is none and read_file_bytes("unused") is none
  })
}

test "a salvaged file has the blocks that the copies have, and zeros for the rest" (seed: u32)
    with scenarios {
  set_time_limit(120s)
  var rng = random.new(seed)
  file = samples.awkward_file(edit rng) + noise(rng.between(1, 100), 7)
  pieces =
    samples.bad_copies(edit rng, file[..file.size - 1]).first_items(6).map(piece => copy piece)
  joined = pieces.flatten()
  var expected = List<u8>(), found = 0
  for block in file.chunks(64) {
    if joined.contains(block) {
      expected.extend(block)
      found += block.size
    } else {
      expected.grow_by(block.size, 0)
    }
  }

  with_files([("file", file)], () => {
    expect run_command("protect file -o side -b 64 -p 0").exit_code == 0
    if rng.chance(0.5) { add_guide("side", file) }
    for n, piece in pieces { write_file("copy{n}", piece) }
    names = List.filled_by(pieces.size, n => "copy{n}").join(" --also ")
    outcome = run_command("repair {names} side -o fixed --salvage part")
    is_salvaged = 0 < found < file.size
    expect outcome.exit_code == if found < file.size { 1 } else { 0 }
    expect read_file_bytes("fixed") == if found < file.size { none } else { file }
    expect read_file_bytes("part") == if is_salvaged { expected } else { none }
    expect outcome.stdout.contains("({found} of {file.size} bytes were salvaged)") == is_salvaged
  })
}

test "nothing is salvaged if no block was found" with scenarios {
  with_bad_copies(_ => {
    names = io.list_names(".")
    expect run_command("repair p2 side -o none --salvage unused") == CommandResult {
      exit_code: 1,
      stdout: """
        The original has 276 bytes, and the copy has 10 bytes.
          blocks 0-4, bytes 0-275: lost
        Blocks: 0 in place, 0 moved, 5 lost.
        Parity blocks: 5 needed, 1 usable.
        Repair incomplete (no file was written): it needs 4 more parity blocks.
        Whoever has the original can make another sidecar with:
          mend protect ORIGINAL -o MORE -b 64 --first-parity 1 -p 4

        """,
    }

    expect io.list_names(".") == names
  })
}

test "nothing is salvaged if the whole file's checksum is wrong" with scenarios {
  with_sidecar(() => {
    write_wrong_parity("forged")
    plain_run = repair_copy(original[1..], "forged")
    expect plain_run.stdout.contains("SHA-256 doesn't match")
    expect run_command("repair copy forged -o fixed --salvage part") == plain_run
    expect read_file_bytes("part") is none
  })
}

test "a salvage's name is refused at the start if it's taken, or is the -o name" with scenarios {
  with_sidecar(() => {
    write_file("part", "mine")
    io.make_folders("sub")
    file_details.make_symlink(".", "here")
    file_details.make_symlink("never", "dangling")
    names = io.list_names(".")
    command = "repair file side -o never --salvage"
    for name in ["part", "file", "side", "sub", "dangling"] {
      expect run_command("{command} {name}") == refusal("\"{name}\": it already exists")
    }

    for name in ["never", "./never", "/here/never", "sub/../never", "here/never", "NEVER"] {
      expect run_command("{command} {name}")
        == refusal("\"{name}\" may be the same file as the other output")
    }

    expect run_command("{command} never/")
      == refusal("\"never/\": the path or the operation is invalid")
    expect io.list_names(".") == names and read_file_bytes("part") == "mine".bytes
    expect run_command("{command} sub/never").exit_code == 0
  })
}

test "beside -o -, a salvage's name is refused at the start, and its file is private"
    with scenarios {
  with_sidecar(() => {
    expect run_command("repair file side -o - --salvage side")
      == refusal("\"side\": it already exists")
    expect run_command("repair file side -o - --salvage part/")
      == refusal("\"part/\": the path or the operation is invalid")

    write_file("short", original[..100])
    file_details.chmod("short", 0o640)
    expect run_sending("short side --salvage part").exit_code == 1
    expect permissions_of("part").mode == 0o640
  })
}

test "whichever call fails, nothing is salvaged under the -o name" with scenarios {
  with_sidecar(() => {
    write_file("short", original[..100])
    outcome =
      run_with_failure("repair short side -o out --salvage ./out", each(0..=max_failure_points))
    expect outcome.exit_code == 2 and read_file_bytes("out") is none
  })
}

test "of two runs with the same salvage, only one keeps it" with scenarios {
  with_short_pieces((command, _) => {
    scenarios.check_concurrent(command, "repair copy side -o out/other --salvage out/part")
  })
}

test "a salvage that can't be stored matters only if it's needed" with scenarios {
  with_sidecar(() => {
    write_file("short", original[..100])
    file_details.make_folder("locked", 0)
    (name, reason) = each(
      ("missing/part", "no such file or folder"),
      ("file/part", "it isn't a folder"),
      ("locked/part", "access is denied"),
    )

    told = run_command("repair short side -o fixed").stdout
    expect run_command("repair short side -o fixed --salvage {name}")
      == CommandResult { ..refusal("\"{name}\": {reason}"), stdout: told }
    expect run_command("repair file side -o fixed --salvage {name}").exit_code == 0
  })
}

test "a salvage in a folder that can't be entered doesn't stop a repair" with scenarios {
  with_copies_to_send(file => {
    file_details.make_folder("locked", 0)
    expect run_command("repair shifted side -o out --salvage locked/part")
      == CommandResult { stdout: shifted_report }
    expect run_command("repair shifted side -o - --salvage locked/part")
      == CommandResult { stdout: file, stderr: shifted_report }
    expect run_command("repair shifted side -o - --salvage locked/part/").exit_code == 2
    expect run_command("repair shifted side -o locked/out --salvage part")
      == refusal("\"locked/out\": access is denied")
  })
}

test "whichever call fails, a salvage that isn't needed is never what stops a repair"
    with scenarios {
  set_time_limit(120s)
  with_copies_to_send(file => {
    io.make_folders("saved")
    out = each("fixed", "-")
    command = "repair shifted side -o {out} --salvage saved/part"
    outcome = run_with_failure(command, each(0..=max_failure_points))
    if outcome.exit_code == 0 {
      expect file == if out == "-" { outcome.stdout } else { scenarios.read_file("fixed") else "" }
    } else {
      expect outcome.exit_code == 2
      expect ["shifted", "side", out].any(name => complaint_of(outcome).contains("{name}\""))
        or (out == "-" and outcome == unknown_stdout("the system reported an error"))
    }

    expect io.list_names("saved").is_empty()
  })
}

test "a salvage that can't be created is complained of after the report" with scenarios {
  with_leftover(_ => {
    complaint = "mend: \"nowhere/part\": no such file or folder\n"
    told = """
      The original has 276 bytes, and the copy has 140 bytes.
        blocks 0-1, bytes 0-127: in place
        blocks 2-4, bytes 128-275: lost
      Blocks: 2 in place, 0 moved, 3 lost.
      Parity blocks: 3 needed, 1 usable.
      Repair incomplete (no file was written): it needs 2 more parity blocks.
      Whoever has the original can make another sidecar with:
        mend protect ORIGINAL -o MORE -b 64 --first-parity 1 -p 2

      """

    expect run_command("repair short side -o none --salvage nowhere/part")
      == CommandResult { exit_code: 2, stdout: told, stderr: complaint }
    expect run_command("repair short side -o - --salvage nowhere/part")
      == CommandResult { exit_code: 2, stderr: told + complaint }
  })
}

test "a salvage that the disk would expose doesn't cost the report" with scenarios {
  with_short_pieces((command, _) => {
    told = run_command("repair copy side --also rest -o out/fixed").stdout
    file_details.chmod("copy", 0o600)
    main_host().edit_disk(disk => { disk.fixed_mode = 0o777 })
    expect run_command(command.replace("out/fixed", "-")) == CommandResult {
      exit_code: 2,
      stderr: "{told}mend: \"out/part\" can't be made as private as its inputs\n",
    }
  })
}

test "whichever call fails, only an input or the -o name can cost a short repair its report"
    with scenarios {
  set_time_limit(120s)
  with_sidecar(() => {
    write_file("short", original[..100])
    io.make_folders("saved")
    told = run_command("repair short side -o fixed").stdout
    out = each("fixed", "-")
    command = "repair short side -o {out} --salvage saved/part"
    outcome = run_with_failure(command, each(0..=max_failure_points))
    (printed, complaint) =
      (if out == "-" { outcome.stderr } else { outcome.stdout }, complaint_of(outcome))
    if outcome.exit_code == 1 {
      expect printed.contains("(64 of 650 bytes were salvaged)")
    } else if complaint.starts_with("mend: \"saved") {
      expect outcome.exit_code == 2 and printed.contains(told)
    } else if complaint.starts_with("mend: \"fixed\"") {
      expect outcome.exit_code == 2 and (printed == "" or printed == told)
    } else {
      expect outcome.exit_code == 2 and not printed.contains("parity")
      expect ["short", "side"].any(name => complaint.starts_with("mend: \"{name}\""))
        or (out == "-" and outcome == unknown_stdout("the system reported an error"))
    }
  })
}

test "a salvage is whole or isn't there, however little room the disk has" with scenarios {
  with_short_pieces((command, salvaged) => {
    told = run_command("repair copy side --also rest -o out/fixed").stdout
    room = each(0, 649, 650)
    main_host().edit_disk(disk => { disk.free_bytes = room })
    outcome = run_command(command)
    if room == 650 {
      expect outcome.exit_code == 1 and read_file_bytes("out/part") == salvaged
    } else {
      expect outcome == CommandResult { ..refusal("\"out/part\": the disk is full"), stdout: told }
      expect io.list_names("out").is_empty()
    }
  })
}

test "a disk with no room for an empty file doesn't hide that parity is short" with scenarios {
  with_short_pieces((command, salvaged) => {
    Disk.draft.answer_next(:failed(:full))
    outcome = run_command(command)
    expect outcome.exit_code == 1 and outcome.stdout.contains("it needs 5 more parity blocks")
    expect io.list_names("out") == ["part"] and read_file_bytes("out/part") == salvaged

    Disk.draft.answer_next(:failed(:full))
    expect run_command("repair file side -o fixed --salvage part")
      == refusal("\"fixed\": the disk is full")
  })
}

test "whichever step finds no room, a shortfall is reported and the salvage is tried"
    with scenarios {
  set_time_limit(120s)
  with_sidecar(() => {
    write_file("short", original[..100])
    step = each("create", "reserve", "write")
    (outcome, _) = pause_at_each_point(
      () => run_command("repair short side -o fixed --salvage part"),
      _ => match step {
        "create" => Disk.draft.answer_next(:failed(:full))
        "reserve" => Disk.reserve.answer_next(:failed(:full))
        else => Disk.write_at.answer_next(:failed(:full))
      },
    )

    expect outcome.stdout.contains("it needs 7 more parity") and read_file_bytes("fixed") is none
    if outcome.exit_code == 1 {
      expect read_file_bytes("part") == concat([original[..64], [u8(0); 586]])
    } else {
      expect outcome.exit_code == 2 and complaint_of(outcome) == "mend: \"part\": the disk is full"
    }
  })
}

test "whatever fails, a salvaged file is whole or isn't there" with scenarios {
  set_time_limit(120s)
  with_short_pieces((command, salvaged) => {
    outcome = simulate(() => run_command(command))
    expect read_file_bytes("out/fixed") is none
    if outcome.exit_code == 1 or read_file_bytes("out/part") is not none {
      expect read_file_bytes("out/part") == salvaged
    }
  })
}

// A run has looked at its outputs' names before this pause point.
const names_vetted_by = 20

test "a salvage keeps a file that takes its name, and isn't spoiled by a copy that changes"
    with scenarios {
  set_time_limit(120s)
  with_short_pieces((command, salvaged) => {
    name = each("out/part", "rest")
    (outcome, change) = pause_at_each_point(
      () => run_command(command),
      point => {
        is_early = read_file_bytes("out/part") is none
        if is_early { write_file(name, noise(100, 1)) }
        (is_early, point)
      },
    )

    part = read_file_bytes("out/part")
    if change is not some((true, point)) {
      expect outcome.exit_code == 1 and part == salvaged
    } else if name == "out/part" {
      expect outcome.exit_code == 2 and part == noise(100, 1)

      // Only a name that was taken from the start leaves no report.
      expect outcome.stdout.contains("no file was written") or point < names_vetted_by
    } else if outcome.exit_code == 2 {
      expect outcome.stderr.starts_with("mend: \"rest\"") and part is none and outcome.stdout == ""
    } else if outcome.stdout.contains("(64 of 650 bytes were salvaged)") {
      expect part == concat([original[..64], [u8(0); 586]])  // It changed before it was opened.
    } else {
      expect outcome.exit_code == 1 and part == salvaged  // It changed once it had been read.
    }
  })
}

test "a copy that changes gives no report, even if the salvage fails too" with scenarios {
  with_short_pieces((command, _) => {
    (outcome, was_changed) = pause_at_each_point(
      () => run_command(command),
      _ => {
        is_salvaging = io.list_names("out").any(name => name.starts_with(".part."))
        if is_salvaging {
          write_file("rest", original[100..201])
          write_file("out/part", "mine")
        }

        is_salvaging
      },
    )

    if was_changed == true {
      expect outcome.exit_code == 2 and outcome.stdout == ""
      expect complaint_of(outcome).starts_with("mend: \"rest\"")
    }
  })
}
