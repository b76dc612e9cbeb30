// `--also`: several bad copies, or the pieces of one.
import random
import server/scenarios { CommandResult, read_file_bytes, run_command, write_file }
import ../main { with_files }
import ../samples { noise }
import ./helpers {
  add_guide, digest_line, original, pause_at_each_point, refusal, repair_copy, with_bad_copies,
  with_sidecar,
}

test "two bad copies are pooled, and only what both lack takes parity" with scenarios {
  with_bad_copies(file => {
    expect run_command("repair a side --also b -o out") == CommandResult {
      stdout: """
        The original has 276 bytes, and there are 2 copies.
        Copy 1 has 150 bytes, and gave 2 blocks.
        Copy 2 has 217 bytes, and gave 2 blocks.
          blocks 0-1, bytes 0-127: in place in copy 1
          block 2, bytes 128-191: found 59 bytes earlier in copy 2
          block 3, bytes 192-255: lost
          block 4, bytes 256-275: found 59 bytes earlier in copy 2
        Blocks: 2 in place, 2 moved, 1 lost.
        Parity blocks: 1 needed, 1 usable.
        Repair complete.
        {digest_line}

        """,
    }

    expect read_file_bytes("out") == file
  })
}

test "a block is found across the pieces of a split file" with scenarios {
  with_bad_copies(_ => {
    expect run_command("check p1 side --also p2 --also p3") == CommandResult {
      exit_code: 3,
      stdout: """
        The original has 276 bytes, and there are 3 copies.
        Copy 1 has 100 bytes, and gave 1 block.
        Copy 2 has 10 bytes, and gave 0 blocks.
        Copy 3 has 166 bytes, and gave 3 blocks.
          block 0, bytes 0-63: in place in copy 1
          block 1, bytes 64-127: found across a join
          blocks 2-4, bytes 128-275: found 110 bytes earlier in copy 3
        Blocks: 1 in place, 4 moved, 0 lost.
        Parity blocks: 0 needed, 1 usable.
        The copy is damaged, and can be mended.
        {digest_line}

        """,
    }
  })
}

test "check says intact only if the first copy is" with scenarios {
  with_bad_copies(file => {
    expect run_command("check file side --also b") == CommandResult {
      stdout: """
        The original has 276 bytes, and there are 2 copies.
        Copy 1 has 276 bytes, and gave 5 blocks.
        Copy 2 has 217 bytes, and gave 0 blocks.
          blocks 0-4, bytes 0-275: in place in copy 1
        Blocks: 5 in place, 0 moved, 0 lost.
        Parity blocks: 0 needed, 1 usable.
        The copy is intact.
        {digest_line}

        """,
    }

    write_file("empty", "")
    write_file("longer", concat([file, "x"]))
    for first in ["a", "late", "empty", "longer"] {
      expect run_command("check {first} side --also file").exit_code == 3
    }
  })
}

test "any copies are pooled, and another never takes more parity" (seed: u32) with scenarios {
  set_time_limit(120s)
  var rng = random.new(seed)
  file = samples.awkward_file(edit rng)
  pieces = samples.bad_copies(edit rng, file).first_items(6).map(piece => copy piece)
  with_files([("file", file)], () => {
    expect run_command("protect file -o side -b 64 -p 100%").exit_code == 0
    if rng.chance(0.5) { add_guide("side", file) }
    var names = "side"
    for n, piece in pieces {
      write_file("copy{n}", piece)
      if n > 0 { names.add(" --also copy{n}") }
      joined = pieces[..n + 1].flatten()
      lost = file.chunks(64).list().count(block => not joined.contains(block))
      expect run_command("check copy0 {names}").stdout.contains("Parity blocks: {lost} needed")
    }

    expect repair_copy(pieces[0], names).exit_code == 0
    for n, piece in pieces { expect read_file_bytes("copy{n}") == piece }
  })
}

test "every copy is vetted, even if the first is intact" with scenarios {
  with_sidecar(() => {
    command = each("check file side", "repair file side -o new")
    expect run_command("{command} --also .") == refusal("\".\" isn't a regular file")
    expect run_command("{command} --also file --also nothing")
      == refusal("\"nothing\": no such file or folder")
    expect read_file_bytes("new") is none
  })
}

test "a later copy that changes while it's read ends the run" with scenarios {
  with_sidecar(() => {
    write_file("copy", original[..300])
    write_file("rest", original[300..])
    (outcome, _) = pause_at_each_point(
      () => run_command("repair copy side --also rest -o fixed"),
      _ => write_file("rest", noise(2000, 1)),
    )

    expect read_file_bytes("fixed") == if outcome.exit_code == 0 { original } else { none }
    match outcome.exit_code {
      0 => expect outcome.stdout.contains("Copy 2 has 350 bytes")
      1 => expect outcome.stdout.contains("Copy 2 has 2000 bytes, and gave 0 blocks.")
      else => expect outcome.exit_code == 2 and outcome.stderr.starts_with("mend: \"rest\"")
    }
  })
}
