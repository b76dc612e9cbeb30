// These tests run the real main on a simulated machine. They cover a plain protect, check and
// repair, and scenes/ has a file for each other subject.
import codec
import sha256
import server/scenarios {
  CommandResult, check_all_or_nothing, main_host, read_file_bytes, run_command, write_file,
}
import ./samples { noise }
import ./scenes/helpers {
  all_files, original, pause_at_each_point, refusal, repair_copy, with_either_sidecar, with_sidecar,
}

// Runs a scene on a machine whose disk starts with these files.
pub fn with_files(files: [(Str, [u8])], scene: fn()) {
  scenarios.run(main, autostart: false, files: files, scene)
}

// Starts with a file whose second and fourth blocks are twins, and its usual sidecar.
fn with_twin_blocks(scene: fn([u8])) {
  blocks = ["a", "b", "c", "b", "e"].map(letter => {
    List.filled_by(32, n => "{letter}{n.zero_pad(2)} ").join("")
  })

  file = copy blocks.join("").bytes[..600]
  with_files([("file", file)], () => {
    expect run_command("protect file -o side") == CommandResult {
      stdout: "The file has 5 blocks of 128 bytes. The sidecar has 1 parity block.\n",
    }

    write_file("longer", concat([file, "trailing junk\n"]))
    write_file("mixed", concat([file[256..384], "xyz", file[..256], file[512..]]))
    write_file("short", file[..200])
    scene(file)
  })
}

const twins_digest_line =
  "The original's SHA-256 is c4a47f2e59ba261fde0549c629847c504e55d482774de85ff2f04a1e9626df21."

test "protect chooses a block size, and rounds a share of parity up" with scenarios {
  with_sidecar(() => {
    expect run_command("protect file -o a").stdout
      == "The file has 6 blocks of 128 bytes. The sidecar has 1 parity block.\n"
    expect run_command("protect file -o b -p 51%").stdout.ends_with("has 4 parity blocks.\n")
  })
}

test "protect refuses what it can't do, and writes nothing" with scenarios {
  with_sidecar(() => {
    write_file("large", List.filled(64 * 32768 + 1, u8(0)))
    expect run_command("protect nothing -o a") == refusal("\"nothing\": no such file or folder")
    for name in ["a/", "a/."] {
      expect run_command("protect file -o {name}")
        == refusal("\"{name}\": the path or the operation is invalid")
    }

    expect run_command("protect file -o file") == refusal("\"file\": it already exists")
    expect run_command("protect large -o a -b 64")
      == refusal("this file needs a --block-size of at least 128, to fit in 32768 blocks")
    expect run_command("protect file -o a --first-parity 32767 -p 2")
      == refusal("--first-parity and --parity add up to more than 32768")
    for option in ["-b 0", "-b 100", "-p 101%", "-p 32769", "-p x", "--first-parity 32768"] {
      expect run_command("protect file -o a {option}").exit_code == 2
    }

    expect read_file_bytes("a") is none and read_file_bytes("file") == original
  })
}

test "whatever fails, a sidecar is whole or isn't there" with scenarios {
  with_sidecar(() => check_all_or_nothing("protect file -o new"))
}

test "check tells intact, mendable and unmendable copies apart" with scenarios {
  with_either_sidecar(() => {
    expect run_command("check file side").stdout.contains("The copy is intact.")
    for (size, code) in [(650, 0), (651, 3), (512, 3), (511, 1)] {
      write_file("copy", concat([original, "x"])[..size])
      expect run_command("check copy side").exit_code == code
    }
  })
}

test "a copy that has only gained bytes at its end is damaged" with scenarios {
  with_twin_blocks(_ => {
    expect run_command("check longer side") == CommandResult {
      exit_code: 3,
      stdout: """
        The original has 600 bytes, and the copy has 614 bytes.
          blocks 0-4, bytes 0-599: in place
        Blocks: 5 in place, 0 moved, 0 lost.
        Parity blocks: 0 needed, 1 usable.
        The copy is damaged, and can be mended.
        {twins_digest_line}

        """,
    }
  })
}

test "a copy that was overwritten, shifted and cut short is mended" with scenarios {
  with_either_sidecar(() => {
    damaged = concat([original[..70], "XX", original[72..200], "extra", original[200..645]])
    expect repair_copy(damaged) == CommandResult {
      stdout: """
        The original has 650 bytes, and the copy has 650 bytes.
          block 0, bytes 0-63: in place
          block 1, bytes 64-127: lost
          block 2, bytes 128-191: in place
          block 3, bytes 192-255: lost
          blocks 4-9, bytes 256-639: found 5 bytes later
          block 10, bytes 640-649: lost
        Blocks: 2 in place, 6 moved, 3 lost.
        Parity blocks: 3 needed, 3 usable.
        Repair complete.
        The original's SHA-256 is {codec.hex(sha256.sha256(original))}.

        """,
    }
  })
}

test "blocks that merely moved need no parity" with scenarios {
  with_sidecar(() => {
    expect run_command("protect file -o bare -b 64 -p 0").exit_code == 0
    shuffled = original.chunks(64).map(block => concat([block, "junk"])).reversed().flatten()
    expect repair_copy(shuffled, "bare").stdout.contains("0 in place, 11 moved, 0 lost")
    expect read_file_bytes("fixed") == original
  })
}

test "one block stands in for its twin, and neither is said to have moved by any distance"
    with scenarios {
  with_twin_blocks(file => {
    expect run_command("repair mixed side -o out") == CommandResult {
      stdout: """
        The original has 600 bytes, and the copy has 475 bytes.
          block 0, bytes 0-127: found 131 bytes later
          block 1, bytes 128-255: found elsewhere (repeated content)
          block 2, bytes 256-383: found 256 bytes earlier
          block 3, bytes 384-511: found elsewhere (repeated content)
          block 4, bytes 512-599: found 125 bytes earlier
        Blocks: 0 in place, 5 moved, 0 lost.
        Parity blocks: 0 needed, 1 usable.
        Repair complete.
        {twins_digest_line}

        """,
    }

    expect read_file_bytes("out") == file
  })
}

test "an empty file, and an empty copy" with scenarios {
  with_sidecar(() => {
    write_file("empty", "")
    expect run_command("protect empty -o none").exit_code == 0
    expect run_command("repair file none -o emptied").exit_code == 0
    expect read_file_bytes("emptied") == "".bytes
    expect run_command("protect file -o full -p 100%").exit_code == 0
    expect repair_copy([], "full").exit_code == 0
  })
}

test "a file that's really empty is protected, and is intact" with scenarios {
  with_files([], () => {
    write_file("empty", "")
    expect run_command("protect empty -o side") == CommandResult {
      stdout: "The file has 0 blocks of 64 bytes. The sidecar has 0 parity blocks.\n",
    }

    expect run_command("check empty side") == CommandResult {
      stdout: """
        The original has 0 bytes, and the copy has 0 bytes.
        Blocks: 0 in place, 0 moved, 0 lost.
        Parity blocks: 0 needed, 0 usable.
        The copy is intact.
        The original's SHA-256 is e3b0c44298fc1c149afbf4c8996fb92427ae41e4649b934ca495991b7852b855.

        """,
    }
  })
}

test "a refusal says what's wrong with an input or a block size" with scenarios {
  with_sidecar(() => {
    for command in ["protect . -o a", "check . side", "repair file . -o a"] {
      expect run_command(command) == refusal("\".\" isn't a regular file")
    }

    expect run_command("protect file -o a -b 100").stderr.contains("must be a multiple of 64")
  })
}

test "a run whose sidecars, names or numbers don't go together writes nothing" with scenarios {
  with_twin_blocks(_ => {
    expect run_command("protect file -o fine -b 64 -p 21%") == CommandResult {
      stdout: "The file has 10 blocks of 64 bytes. The sidecar has 3 parity blocks.\n",
    }

    before = all_files()
    expect run_command("repair short side fine -o new")
      == refusal("the sidecars were made for different files or block sizes")
    expect run_command("check file longer")
      == refusal("\"longer\" isn't a sidecar, or nothing is left of it")
    expect run_command("repair short side -o new --salvage NEW")
      == refusal("\"NEW\" may be the same file as the other output")
    expect run_command("protect file -o more --first-parity 32767 -p 2")
      == refusal("--first-parity and --parity add up to more than 32768")
    expect all_files() == before
  })
}

test "whatever fails, a repaired copy is whole or isn't there" with scenarios {
  set_time_limit(120s)
  with_either_sidecar(() => {
    write_file("copy", original[1..])
    check_all_or_nothing("repair copy side -o fixed")
  })
}

test "a full disk fails a repair, but doesn't hide that parity is short" with scenarios {
  with_either_sidecar(() => {
    write_file("copy", original[1..])
    write_file("short", original[..100])
    main_host().edit_disk(disk => { disk.free_bytes = 0 })
    outcome = run_command("repair copy side -o fixed")
    expect outcome.exit_code == 2
      and outcome.stderr.ends_with("mend: \"fixed\": the disk is full\n")
    expect run_command("repair short side -o fixed").stdout.contains("it needs 7 more parity")
    expect read_file_bytes("fixed") is none
  })
}

test "an input that changes during a repair gives the right file, or an honest failure"
    with scenarios {
  with_either_sidecar(() => {
    write_file("copy", original[1..])
    name = each("copy", "side")
    (outcome, _) = pause_at_each_point(
      () => run_command("repair copy side -o fixed"),
      _ => write_file(name, noise(2000, 1)),
    )

    expect read_file_bytes("fixed") == if outcome.exit_code == 0 { original } else { none }
    match outcome.exit_code {
      0 => expect outcome.stdout.contains("Repair complete")
      1 => expect name == "copy" and outcome.stdout.contains("it needs 8 more parity blocks")
      else => expect outcome.exit_code == 2 and outcome.stderr.starts_with("mend: \"{name}\"")
    }
  })
}

test "two repairs of one copy can run at the same time" with scenarios {
  with_either_sidecar(() => {
    write_file("copy", original[1..])
    scenarios.check_concurrent("repair copy side -o a", "repair copy side -o b")
  })
}
