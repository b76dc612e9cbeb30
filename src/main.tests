// These tests run the real main on a simulated machine.
import codec
import random
import sha256
import server/scenarios {
  CommandResult, check_all_or_nothing, main_host, read_file_bytes, run_command, write_file,
}
import ./plain
import ./records
import ./samples { noise }
import ./transform
import ./scenes/helpers {
  add_guide, all_files, digest_line, original, pause_at_each_point, refusal, repair_copy,
  with_bad_copies, with_either_sidecar, with_sidecar, write_wrong_parity,
}

// Runs a scene on a machine whose disk starts with these files.
pub fn with_files(files: [(Str, [u8])], scene: fn()) {
  scenarios.run(main, autostart: false, files: files, scene)
}

// Where the parity starts in its sidecar, after three shards.
const parity_start = 3 * 371

test "protect chooses a block size, and rounds a share of parity up" with scenarios {
  with_sidecar(() => {
    expect run_command("protect file -o a").stdout
      == "The file has 6 blocks of 128 bytes. The sidecar has 1 parity block.\n"
    expect run_command("protect file -o b -p 51%").stdout.ends_with("has 4 parity blocks.\n")
  })
}

test "protect refuses what it can't do, and writes nothing" with scenarios {
  with_sidecar(() => {
    write_file("large", List.filled(64 * 32768 + 1, u8(0)))
    expect run_command("protect nothing -o a") == refusal("\"nothing\": no such file or folder")
    for name in ["a/", "a/."] {
      expect run_command("protect file -o {name}")
        == refusal("\"{name}\": the path or the operation is invalid")
    }

    expect run_command("protect file -o file") == refusal("\"file\": it already exists")
    expect run_command("protect large -o a -b 64")
      == refusal("this file needs a --block-size of at least 128, to fit in 32768 blocks")
    expect run_command("protect file -o a --first-parity 32767 -p 2")
      == refusal("--first-parity and --parity add up to more than 32768")
    for option in ["-b 0", "-b 100", "-p 101%", "-p 32769", "-p x", "--first-parity 32768"] {
      expect run_command("protect file -o a {option}").exit_code == 2
    }

    expect read_file_bytes("a") is none and read_file_bytes("file") == original
  })
}

test "whatever fails, a sidecar is whole or isn't there" with scenarios {
  with_sidecar(() => check_all_or_nothing("protect file -o new"))
}

test "a copy that was overwritten, shifted and cut short is mended" with scenarios {
  with_either_sidecar(() => {
    damaged = concat([original[..70], "XX", original[72..200], "extra", original[200..645]])
    expect repair_copy(damaged) == CommandResult {
      stdout: """
        The original has 650 bytes, and the copy has 650 bytes.
          block 0, bytes 0-63: in place
          block 1, bytes 64-127: lost
          block 2, bytes 128-191: in place
          block 3, bytes 192-255: lost
          blocks 4-9, bytes 256-639: found 5 bytes later
          block 10, bytes 640-649: lost
        Blocks: 2 in place, 6 moved, 3 lost.
        Parity blocks: 3 needed, 3 usable.
        Repair complete.
        The original's SHA-256 is {codec.hex(sha256.sha256(original))}.

        """,
    }
  })
}

test "blocks that merely moved need no parity" with scenarios {
  with_sidecar(() => {
    expect run_command("protect file -o bare -b 64 -p 0").exit_code == 0
    shuffled = original.chunks(64).map(block => concat([block, "junk"])).reversed().flatten()
    expect repair_copy(shuffled, "bare").stdout.contains("0 in place, 11 moved, 0 lost")
    expect read_file_bytes("fixed") == original
  })
}

test "the parity that a report asks for is enough, and one fewer isn't" (seed: u32) with scenarios {
  set_time_limit(120s)
  var rng = random.new(seed)
  file = samples.awkward_file(edit rng)
  damaged = samples.damage(edit rng, file)
  made = rng.below(3)
  needed = file.chunks(64).list().count(block => not damaged.contains(block)) - made
  with_files([("file", file)], () => {
    expect run_command("protect file -o side -b 64 -p {made}").exit_code == 0
    if seed % 2 == 1 { add_guide("side", file) }
    first_try = repair_copy(damaged)
    expect first_try.exit_code == if needed > 0 { 1 } else { 0 }
    if needed <= 0 { return }

    options = "-b 64 --first-parity {made} -p"
    expect first_try.stdout.contains("it needs {needed} more parity block")
    expect first_try.stdout.ends_with("{options} {needed}\n")
    expect run_command("protect file -o fewer {options} {needed - 1}").exit_code == 0
    expect repair_copy(damaged, "side fewer side").stdout.contains("it needs 1 more parity block.")
    expect run_command("protect file -o more {options} {needed}").exit_code == 0
    expect repair_copy(damaged, "side more").exit_code == 0
  })
}

test "whichever parity blocks survive, each mends one lost block" (seed: u32) with scenarios {
  set_time_limit(120s)
  var rng = random.new(seed)
  first = [0, 250, 32760][rng.below(3)]
  with_files([("file", original)], () => {
    expect run_command("protect file -o side -b 64 -p 8 --first-parity {first}").exit_code == 0
    var sidecar = read_file_bytes("side") else panic("it was just made")
    var damaged = copy original, usable = 8, lost = 0

    // Each parity record has 111 bytes.
    for n in 0..8 {
      if rng.chance(0.5) { continue }
      sidecar[parity_start + 111 * n + rng.below(111)] ^= u8(rng.between(1, 255))
      usable -= 1
    }

    for start in 0..650 by 64 {
      if rng.chance(0.6) { continue }
      damaged[start + rng.below(10)] ^= 1
      lost += 1
    }

    write_file("side", sidecar)
    if rng.chance(0.5) { add_guide("side", original) }
    outcome = repair_copy(damaged)
    expect outcome.stdout.contains("Parity blocks: {lost} needed, {usable} usable.")
    expect outcome.exit_code == if lost > usable { 1 } else { 0 }
    if lost <= usable { return }

    expect outcome.stdout.contains("it needs {lost - usable} more parity block")
    advice = outcome.stdout.cut_text("-o MORE ").1 else panic("a shortfall comes with advice")
    expect run_command("protect file -o more {advice.trim()}").exit_code == 0
    expect repair_copy(damaged, "side more").exit_code == 0
  })
}

test "a damaged sidecar still mends what it can" with scenarios {
  with_either_sidecar(() => {
    sidecar = read_file_bytes("side") else panic("it was just made")
    write_file("side", sidecar[parity_start + 63..])  // It loses an end and a parity block.
    expect repair_copy(original[129..]).stdout.contains("3 needed, 2 usable")
    expect repair_copy(original[128..]).exit_code == 0
  })
}

test "a sidecar that was written over a longer one still mends" with scenarios {
  with_sidecar(() => {
    sidecar = samples.sidecar_of(original, 0, 3, format: each(samples.Format.all))

    // With the larger file, only a little of the older one's first end is written over.
    other = noise(each(650, 100_000), 1)
    older = samples.sidecar_of(other, 0, 30, format: each(samples.Format.all))
    write_file("side", sidecar + older[sidecar.size..])
    expect repair_copy(original[129..]).exit_code == 0
  })
}

test "a file whose parity block holds another sidecar is mended" with scenarios {
  var block = samples.sidecar_of("another file", 0, 1, format: :whole)
  block.grow_to(320, 0)

  // Parity block 0 of a file of one block is that block, divided by this.
  file = plain.add_scaled([0; 320], block, transform.point(32768))
  with_files([("file", file)], () => {
    expect run_command("protect file -o side -b 320 -p 1").exit_code == 0

    // A new sidecar has that block masked.
    is_old = each(false, true)
    if is_old {
      write_file("side", samples.sidecar_of(file, 0, 1, 320, :whole))
    }

    expect read_file_bytes("side") is some(sidecar) and sidecar.contains(block) == is_old
    expect repair_copy([]).exit_code == 0
  })
}

test "parity that's wrong but looks right gives no repair" with scenarios {
  with_sidecar(() => {
    write_wrong_parity("forged")
    if each(false, true) { add_guide("forged", original) }
    outcome = repair_copy(original[1..], "forged")
    expect outcome.exit_code == 1 and outcome.stdout.ends_with("-o NEW -b 64 -p 1\n")
    expect run_command("check copy forged").exit_code == 1
  })
}

test "whichever parity is wrong, a new sidecar made as advised mends the copy" (seed: u32)
    with scenarios {
  set_time_limit(120s)
  var rng = random.new(seed)
  lost = rng.between(1, 10)
  var blocks = samples.parity_of(original, parity.consecutive(0, lost))
  blocks[rng.below(blocks.size)] ^= 1

  owner = records.id_of(samples.manifest_of(original))
  var sidecar = samples.sidecar_of(original, 0, 0)
  for number, bytes in blocks.chunks(64) {
    sidecar += samples.parity_record(records.ParityBlock { owner, number, bytes })
  }

  if rng.chance(0.5) { sidecar += samples.guide_record(original) }
  with_files([("file", original), ("side", sidecar)], () => {
    outcome = repair_copy(original[64 * lost..])
    expect outcome.exit_code == 1 and outcome.stdout.ends_with("-o NEW -b 64 -p {lost}\n")
    expect run_command("protect file -o new -b 64 -p {lost}").exit_code == 0
    expect repair_copy(original[64 * lost..], "new").exit_code == 0
  })
}

test "an empty file, and an empty copy" with scenarios {
  with_sidecar(() => {
    write_file("empty", "")
    expect run_command("protect empty -o none").exit_code == 0
    expect run_command("repair file none -o emptied").exit_code == 0
    expect read_file_bytes("emptied") == "".bytes
    expect run_command("protect file -o full -p 100%").exit_code == 0
    expect repair_copy([], "full").exit_code == 0
  })
}

test "check tells intact, mendable and unmendable copies apart" with scenarios {
  with_either_sidecar(() => {
    expect run_command("check file side").stdout.contains("The copy is intact.")
    for (size, code) in [(650, 0), (651, 3), (512, 3), (511, 1)] {
      write_file("copy", concat([original, "x"])[..size])
      expect run_command("check copy side").exit_code == code
    }
  })
}

test "whatever fails, a repaired copy is whole or isn't there" with scenarios {
  set_time_limit(120s)
  with_either_sidecar(() => {
    write_file("copy", original[1..])
    check_all_or_nothing("repair copy side -o fixed")
  })
}

test "a full disk fails a repair, but doesn't hide that parity is short" with scenarios {
  with_either_sidecar(() => {
    write_file("copy", original[1..])
    write_file("short", original[..100])
    main_host().edit_disk(disk => { disk.free_bytes = 0 })
    outcome = run_command("repair copy side -o fixed")
    expect outcome.exit_code == 2
      and outcome.stderr.ends_with("mend: \"fixed\": the disk is full\n")
    expect run_command("repair short side -o fixed").stdout.contains("it needs 7 more parity")
    expect read_file_bytes("fixed") is none
  })
}

test "a refusal says what's wrong with an input or a block size" with scenarios {
  with_sidecar(() => {
    for command in ["protect . -o a", "check . side", "repair file . -o a"] {
      expect run_command(command) == refusal("\".\" isn't a regular file")
    }

    expect run_command("protect file -o a -b 100").stderr.contains("must be a multiple of 64")
  })
}

test "an input that changes during a repair gives the right file, or an honest failure"
    with scenarios {
  with_either_sidecar(() => {
    write_file("copy", original[1..])
    name = each("copy", "side")
    (outcome, _) = pause_at_each_point(
      () => run_command("repair copy side -o fixed"),
      _ => write_file(name, noise(2000, 1)),
    )

    expect read_file_bytes("fixed") == if outcome.exit_code == 0 { original } else { none }
    match outcome.exit_code {
      0 => expect outcome.stdout.contains("Repair complete")
      1 => expect name == "copy" and outcome.stdout.contains("it needs 8 more parity blocks")
      else => expect outcome.exit_code == 2 and outcome.stderr.starts_with("mend: \"{name}\"")
    }
  })
}

test "two repairs of one copy can run at the same time" with scenarios {
  with_either_sidecar(() => {
    write_file("copy", original[1..])
    scenarios.check_concurrent("repair copy side -o a", "repair copy side -o b")
  })
}

test "lost blocks with the same bytes each take a parity block" with scenarios {
  file = concat(["a".repeat(192), "b".repeat(64)])
  damage = """
    The original has 256 bytes, and the copy has 64 bytes.
      blocks 0-2, bytes 0-191: lost
      block 3, bytes 192-255: found 192 bytes earlier
    Blocks: 0 in place, 1 moved, 3 lost.
    """
  digest = "2291892f65c9605ce4c37bad18c86dd94d66a269850426ff6c1b35582e3d181c"
  with_files([("file", file)], () => {
    expect run_command("protect file -o side -b 64 -p 1") == CommandResult {
      stdout: "The file has 4 blocks of 64 bytes. The sidecar has 1 parity block.\n",
    }

    expect repair_copy(file[192..]) == CommandResult {
      exit_code: 1,
      stdout: """
        {damage}
        Parity blocks: 3 needed, 1 usable.
        Repair incomplete (no file was written): it needs 2 more parity blocks.
        Whoever has the original can make another sidecar with:
          mend protect ORIGINAL -o MORE -b 64 --first-parity 1 -p 2

        """,
    }

    expect run_command("protect file -o more -b 64 --first-parity 1 -p 2") == CommandResult {
      stdout: "The file has 4 blocks of 64 bytes. The sidecar has 2 parity blocks.\n",
    }

    expect repair_copy(file[192..], "side more") == CommandResult {
      stdout: """
        {damage}
        Parity blocks: 3 needed, 3 usable.
        Repair complete.
        The original's SHA-256 is {digest}.

        """,
    }

    expect run_command("check fixed more") == CommandResult {
      stdout: """
        The original has 256 bytes, and the copy has 256 bytes.
          blocks 0-3, bytes 0-255: in place
        Blocks: 4 in place, 0 moved, 0 lost.
        Parity blocks: 0 needed, 2 usable.
        The copy is intact.
        The original's SHA-256 is {digest}.

        """,
    }
  })
}

test "a file that's really empty is protected, and is intact" with scenarios {
  with_files([], () => {
    write_file("empty", "")
    expect run_command("protect empty -o side") == CommandResult {
      stdout: "The file has 0 blocks of 64 bytes. The sidecar has 0 parity blocks.\n",
    }

    expect run_command("check empty side") == CommandResult {
      stdout: """
        The original has 0 bytes, and the copy has 0 bytes.
        Blocks: 0 in place, 0 moved, 0 lost.
        Parity blocks: 0 needed, 0 usable.
        The copy is intact.
        The original's SHA-256 is e3b0c44298fc1c149afbf4c8996fb92427ae41e4649b934ca495991b7852b855.

        """,
    }
  })
}

test "a sidecar from before there were shards mends, alone or beside a new one" with scenarios {
  file = "twenty-four secret bytes"
  saved = """
    iU1FTkQx/gBNRAAAABgAAAAAAAAAQAAAACuBWDu1zMpPcrmBDCnPZIJkRx4jAOQ++WCHT09GgTeRl/zDkC8oYswr
    gVg7tczKT3K5gQwpz2SCAvJdh2F9eVeu5/OTZKMzBYlNRU5EMf4AUFIAAACZ6IxztGuK2m7z5mNemGTfAACJZkZl
    iX/bqTnVXC0ARpNcRoktz3+JRgAAAAAAAAAAAJE78qqRjOZYPAfU+0Lyt9TykfshjJHyQgAAAAAAAAAAYZfuEzAw
    QDhxOHuP8kUtQYlNRU5EMf4ATUQAAAAYAAAAAAAAAEAAAAArgVg7tczKT3K5gQwpz2SCZEceIwDkPvlgh09PRoE3
    kZf8w5AvKGLMK4FYO7XMyk9yuYEMKc9kggLyXYdhfXlXrufzk2SjMwU=
    """
  sidecar = codec.from_base64(saved.replace("\n", "")) else panic("it's base 64")
  with_files([("file", file), ("side", sidecar)], () => {
    expect run_command("protect file -o new --first-parity 1").exit_code == 0
    (names, usable) = each(("side", 1), ("side new", 2), ("new side", 2))
    outcome = repair_copy([], names)
    expect outcome.exit_code == 0 and outcome.stdout.contains("1 needed, {usable} usable")
  })
}

test "two bad copies are pooled, and only what both lack takes parity" with scenarios {
  with_bad_copies(file => {
    expect run_command("repair a side --also b -o out") == CommandResult {
      stdout: """
        The original has 276 bytes, and there are 2 copies.
        Copy 1 has 150 bytes, and gave 2 blocks.
        Copy 2 has 217 bytes, and gave 2 blocks.
          blocks 0-1, bytes 0-127: in place in copy 1
          block 2, bytes 128-191: found 59 bytes earlier in copy 2
          block 3, bytes 192-255: lost
          block 4, bytes 256-275: found 59 bytes earlier in copy 2
        Blocks: 2 in place, 2 moved, 1 lost.
        Parity blocks: 1 needed, 1 usable.
        Repair complete.
        {digest_line}

        """,
    }

    expect read_file_bytes("out") == file
  })
}

test "a block is found across the pieces of a split file" with scenarios {
  with_bad_copies(_ => {
    expect run_command("check p1 side --also p2 --also p3") == CommandResult {
      exit_code: 3,
      stdout: """
        The original has 276 bytes, and there are 3 copies.
        Copy 1 has 100 bytes, and gave 1 block.
        Copy 2 has 10 bytes, and gave 0 blocks.
        Copy 3 has 166 bytes, and gave 3 blocks.
          block 0, bytes 0-63: in place in copy 1
          block 1, bytes 64-127: found across a join
          blocks 2-4, bytes 128-275: found 110 bytes earlier in copy 3
        Blocks: 1 in place, 4 moved, 0 lost.
        Parity blocks: 0 needed, 1 usable.
        The copy is damaged, and can be mended.
        {digest_line}

        """,
    }
  })
}

test "check says intact only if the first copy is" with scenarios {
  with_bad_copies(file => {
    expect run_command("check file side --also b") == CommandResult {
      stdout: """
        The original has 276 bytes, and there are 2 copies.
        Copy 1 has 276 bytes, and gave 5 blocks.
        Copy 2 has 217 bytes, and gave 0 blocks.
          blocks 0-4, bytes 0-275: in place in copy 1
        Blocks: 5 in place, 0 moved, 0 lost.
        Parity blocks: 0 needed, 1 usable.
        The copy is intact.
        {digest_line}

        """,
    }

    write_file("empty", "")
    write_file("longer", concat([file, "x"]))
    for first in ["a", "late", "empty", "longer"] {
      expect run_command("check {first} side --also file").exit_code == 3
    }
  })
}

test "any copies are pooled, and another never takes more parity" (seed: u32) with scenarios {
  set_time_limit(120s)
  var rng = random.new(seed)
  file = samples.awkward_file(edit rng)
  pieces = samples.bad_copies(edit rng, file).first_items(6).map(piece => copy piece)
  with_files([("file", file)], () => {
    expect run_command("protect file -o side -b 64 -p 100%").exit_code == 0
    if rng.chance(0.5) { add_guide("side", file) }
    var names = "side"
    for n, piece in pieces {
      write_file("copy{n}", piece)
      if n > 0 { names.add(" --also copy{n}") }
      joined = pieces[..n + 1].flatten()
      lost = file.chunks(64).list().count(block => not joined.contains(block))
      expect run_command("check copy0 {names}").stdout.contains("Parity blocks: {lost} needed")
    }

    expect repair_copy(pieces[0], names).exit_code == 0
    for n, piece in pieces { expect read_file_bytes("copy{n}") == piece }
  })
}

test "every copy is vetted, even if the first is intact" with scenarios {
  with_sidecar(() => {
    command = each("check file side", "repair file side -o new")
    expect run_command("{command} --also .") == refusal("\".\" isn't a regular file")
    expect run_command("{command} --also file --also nothing")
      == refusal("\"nothing\": no such file or folder")
    expect read_file_bytes("new") is none
  })
}

test "a later copy that changes while it's read ends the run" with scenarios {
  with_sidecar(() => {
    write_file("copy", original[..300])
    write_file("rest", original[300..])
    (outcome, _) = pause_at_each_point(
      () => run_command("repair copy side --also rest -o fixed"),
      _ => write_file("rest", noise(2000, 1)),
    )

    expect read_file_bytes("fixed") == if outcome.exit_code == 0 { original } else { none }
    match outcome.exit_code {
      0 => expect outcome.stdout.contains("Copy 2 has 350 bytes")
      1 => expect outcome.stdout.contains("Copy 2 has 2000 bytes, and gave 0 blocks.")
      else => expect outcome.exit_code == 2 and outcome.stderr.starts_with("mend: \"rest\"")
    }
  })
}

// Starts with a file whose second and fourth blocks are twins, and its usual sidecar.
fn with_twin_blocks(scene: fn([u8])) {
  blocks = ["a", "b", "c", "b", "e"].map(letter => {
    List.filled_by(32, n => "{letter}{n.zero_pad(2)} ").join("")
  })

  file = copy blocks.join("").bytes[..600]
  with_files([("file", file)], () => {
    expect run_command("protect file -o side") == CommandResult {
      stdout: "The file has 5 blocks of 128 bytes. The sidecar has 1 parity block.\n",
    }

    write_file("longer", concat([file, "trailing junk\n"]))
    write_file("mixed", concat([file[256..384], "xyz", file[..256], file[512..]]))
    write_file("short", file[..200])
    scene(file)
  })
}

const twins_digest_line =
  "The original's SHA-256 is c4a47f2e59ba261fde0549c629847c504e55d482774de85ff2f04a1e9626df21."

test "a copy that has only gained bytes at its end is damaged" with scenarios {
  with_twin_blocks(_ => {
    expect run_command("check longer side") == CommandResult {
      exit_code: 3,
      stdout: """
        The original has 600 bytes, and the copy has 614 bytes.
          blocks 0-4, bytes 0-599: in place
        Blocks: 5 in place, 0 moved, 0 lost.
        Parity blocks: 0 needed, 1 usable.
        The copy is damaged, and can be mended.
        {twins_digest_line}

        """,
    }
  })
}

test "one block stands in for its twin, and neither is said to have moved by any distance"
    with scenarios {
  with_twin_blocks(file => {
    expect run_command("repair mixed side -o out") == CommandResult {
      stdout: """
        The original has 600 bytes, and the copy has 475 bytes.
          block 0, bytes 0-127: found 131 bytes later
          block 1, bytes 128-255: found elsewhere (repeated content)
          block 2, bytes 256-383: found 256 bytes earlier
          block 3, bytes 384-511: found elsewhere (repeated content)
          block 4, bytes 512-599: found 125 bytes earlier
        Blocks: 0 in place, 5 moved, 0 lost.
        Parity blocks: 0 needed, 1 usable.
        Repair complete.
        {twins_digest_line}

        """,
    }

    expect read_file_bytes("out") == file
  })
}

test "a run whose sidecars, names or numbers don't go together writes nothing" with scenarios {
  with_twin_blocks(_ => {
    expect run_command("protect file -o fine -b 64 -p 21%") == CommandResult {
      stdout: "The file has 10 blocks of 64 bytes. The sidecar has 3 parity blocks.\n",
    }

    before = all_files()
    expect run_command("repair short side fine -o new")
      == refusal("the sidecars were made for different files or block sizes")
    expect run_command("check file longer")
      == refusal("\"longer\" isn't a sidecar, or nothing is left of it")
    expect run_command("repair short side -o new --salvage NEW")
      == refusal("\"NEW\" may be the same file as the other output")
    expect run_command("protect file -o more --first-parity 32767 -p 2")
      == refusal("--first-parity and --parity add up to more than 32768")
    expect all_files() == before
  })
}
