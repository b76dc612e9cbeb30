// Which names an output may have: none that's taken, and none whose hidden file is an input.
import file_details
import io
import random
import system
import server/scenarios { CommandResult, read_file_bytes, run_command, write_file }
import ../disk
import ./helpers {
  all_files, digest_line, hidden, original, pause_at_each_point, refusal, with_leftover,
  with_sidecar,
}

test "repair replaces no file" with scenarios {
  with_sidecar(() => {
    write_file("copy", original[1..])
    for name in ["copy", "./copy", "side", "file"] {
      contents = read_file_bytes(name)
      expect run_command("repair copy side -o {name}") == refusal("\"{name}\": it already exists")
      expect read_file_bytes(name) == contents
    }
  })
}

test "a file that takes the output's name at any moment of a run is kept" with scenarios {
  with_sidecar(() => {
    command = each("protect file -o new", "repair file side -o new")
    (outcome, was_first) = pause_at_each_point(
      () => run_command(command),
      _ => {
        is_free = read_file_bytes("new") is none
        if is_free { write_file("new", "mine") }
        is_free
      },
    )

    if was_first == true {
      expect read_file_bytes("new") == "mine".bytes
      expect outcome.exit_code == 2 and outcome.stderr.ends_with("new\": it already exists\n")
    } else {
      expect outcome.exit_code == 0
    }
  })
}

test "of two runs with the same output, only one succeeds" with scenarios {
  with_sidecar(() => scenarios.check_concurrent("protect file -o new", "repair file side -o new"))
}

fn advice_to_rename(input: Str, output: Str) -> CommandResult {
  refusal(
    "\"{input}\" is an input and the hidden file of {output}, so rename it or choose another output"
  )
}

test "a killed run's hidden file can be an input, but not for the same output" with scenarios {
  with_leftover(file => {
    expect run_command("repair {hidden} side -o out") == advice_to_rename(hidden, "out")
    expect run_command("repair short side --also ./{hidden} -o none --salvage out")
      == advice_to_rename("./{hidden}", "out")
    expect run_command("protect {hidden} -o out") == advice_to_rename(hidden, "out")
    expect run_command("repair {hidden} side --also end -o other") == CommandResult {
      stdout: """
        The original has 276 bytes, and there are 2 copies.
        Copy 1 has 140 bytes, and gave 2 blocks.
        Copy 2 has 148 bytes, and gave 3 blocks.
          blocks 0-1, bytes 0-127: in place in copy 1
          blocks 2-4, bytes 128-275: found 128 bytes earlier in copy 2
        Blocks: 2 in place, 3 moved, 0 lost.
        Parity blocks: 0 needed, 1 usable.
        Repair complete.
        {digest_line}

        """,
    }

    expect read_file_bytes(hidden) == file[..140] and read_file_bytes("other") == file
    expect read_file_bytes("out") is none and read_file_bytes("none") is none
  })
}

test "a hidden file that isn't an input is cleared" with scenarios {
  with_leftover(file => {
    expect run_command("repair end side --also short -o out --salvage nowhere/part")
      == CommandResult {
        stdout: """
          The original has 276 bytes, and there are 2 copies.
          Copy 1 has 148 bytes, and gave 3 blocks.
          Copy 2 has 140 bytes, and gave 2 blocks.
            blocks 0-1, bytes 0-127: in place in copy 2
            blocks 2-4, bytes 128-275: found 128 bytes earlier in copy 1
          Blocks: 2 in place, 3 moved, 0 lost.
          Parity blocks: 0 needed, 1 usable.
          Repair complete.
          {digest_line}

          """,
      }

    expect read_file_bytes(hidden) is none and read_file_bytes("out") == file
  })
}

// A file's name of any length, which may have capitals, wide characters and bytes that aren't text.
fn draw_name(edit rng: random.Rng) -> Text {
  pieces: List<List<u8>> = [['a'], ['Z'], ['.'], [0x80], [0xff], copy "É".bytes, copy "😀".bytes]
  size = [rng.between(1, 8), rng.between(215, 230), 252][rng.below(3)]
  var name: List<u8> = ['n']
  while name.size < size { name.extend(pieces[rng.below(pieces.size)]) }
  system.decode_file_name(name)
}

// Watches a save to this name in an empty folder, to learn what it would leave if it were killed.
fn watch_hidden_name(name: Str) -> Text {
  io.make_folders("watched")
  disk.create("watched/{name}", [], _ => io.list_names("watched")[0])
}

test "no run changes the disk if any input is an output's hidden file, by any name or link" (
  seed: u32,
) with scenarios {
  set_time_limit(120s)
  var rng = random.new(seed)
  name = draw_name(edit rng)
  (command, contents) = [
    ("protect INPUT -o OUT", "file"),
    ("repair INPUT side -o OUT", "file"),
    ("repair short INPUT -o OUT", "short"),  // It isn't even a sidecar.
    ("repair short side INPUT -o OUT --salvage part", "side"),
    ("repair short side --also short --also INPUT -o OUT", "short"),
    ("repair INPUT side -o fixed --salvage OUT", "short"),
    ("repair file INPUT -o fixed --salvage OUT", "side"),
    ("repair short side --also INPUT -o - --salvage OUT", "short"),
  ][rng.below(8)]

  with_sidecar(() => {
    write_file("short", original[..100])
    io.make_folders("sub")
    file_details.make_symlink("sub", "other")
    if rng.chance(0.2) { io.save("sub/{name}", "taken") }
    left = watch_hidden_name(name)
    io.copy_file("./{contents}", "hard")
    file_details.make_symlink_below(io.Folder.open_to_edit("."), "soft", "sub/{left}")
    inputs: List<Text> = ["sub/{left}", "other/../other/{left}", "hard", "soft"]
    route = rng.below(inputs.size)
    if route == 0 and rng.chance(0.5) {
      file_details.make_symlink("/here/hard", "sub/{left}")  // The hidden name is itself a link.
    } else {
      file_details.make_hard_link("hard", "sub/{left}")
    }

    input = inputs[route]
    out = "{["sub", "other", "/here/sub"][rng.below(3)]}/{name}"
    before = all_files()
    outcome = run_command(command.replace("INPUT", input).replace("OUT", out))
    expect all_files() == before
    expect outcome.exit_code == 2 and outcome.stdout == "" and outcome.stderr.contains("rename")
    expect outcome.stderr.starts_with("mend: \"{input.first_bytes(4)}")
  })
}

test "when several things are wrong, the one that's looked at first is named" with scenarios {
  with_leftover(_ => {
    file_details.make_hard_link("end", "./{watch_hidden_name("part")}")
    file_details.make_folder("locked", 0)
    missing = refusal("\"nothing\": no such file or folder")
    for (command, expected) in [
      // Hidden files come first, and the -o name's before the salvage's.
      ("repair end side --also {hidden} -o out --salvage part", advice_to_rename(hidden, "out")),
      ("repair nothing side --also {hidden} -o out --salvage a", advice_to_rename(hidden, "out")),
      ("repair nothing side --also end -o a --salvage part", advice_to_rename("end", "part")),

      // Beside a salvage, both names are vetted before the inputs, and the salvage's first.
      ("repair nothing side -o a --salvage b", refusal("\"b\": it already exists")),
      ("repair nothing side -o - --salvage b", refusal("\"b\": it already exists")),
      ("repair nothing side -o a --salvage A", refusal("\"a\": it already exists")),
      ("repair nothing side -o locked/a --salvage new", refusal("\"locked/a\": access is denied")),
      (
        "repair nothing side -o new --salvage NEW",
        refusal("\"NEW\" may be the same file as the other output"),
      ),

      // Otherwise the inputs come before the -o name, and that comes before the numbers.
      ("repair nothing side -o a", missing),
      ("repair a nothing -o a/", missing),
      ("protect nothing -o a", missing),
      ("protect file -o a --first-parity 32767 -p 2", refusal("\"a\": it already exists")),

      // The copies are opened before the sidecars.
      ("check a . --also nothing", missing),
    ] {
      expect (command, run_command(command)) == (command, expected)
    }
  })
}

test "an input that has several names is called by the first of copy, sidecars and --also"
    with scenarios {
  with_leftover(_ => {
    file_details.make_hard_link("./{hidden}", "twin")
    expect run_command("repair twin {hidden} -o out") == advice_to_rename("twin", "out")
    expect run_command("repair a --also {hidden} twin -o out") == advice_to_rename("twin", "out")
  })
}
