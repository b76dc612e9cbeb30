// How much parity a repair takes, and sidecars that are damaged, wrong or old.
import codec
import random
import server/scenarios { CommandResult, read_file_bytes, run_command, write_file }
import ../main { with_files }
import ../parity
import ../plain
import ../records
import ../samples { noise }
import ../transform
import ./helpers {
  add_guide, original, repair_copy, with_either_sidecar, with_sidecar, write_wrong_parity,
}

// Where the parity starts in its sidecar, after three shards.
const parity_start = 3 * 371

test "the parity that a report asks for is enough, and one fewer isn't" (seed: u32) with scenarios {
  set_time_limit(120s)
  var rng = random.new(seed)
  file = samples.awkward_file(edit rng)
  damaged = samples.damage(edit rng, file)
  made = rng.below(3)
  needed = file.chunks(64).list().count(block => not damaged.contains(block)) - made
  with_files([("file", file)], () => {
    expect run_command("protect file -o side -b 64 -p {made}").exit_code == 0
    if seed % 2 == 1 { add_guide("side", file) }
    first_try = repair_copy(damaged)
    expect first_try.exit_code == if needed > 0 { 1 } else { 0 }
    if needed <= 0 { return }

    options = "-b 64 --first-parity {made} -p"
    expect first_try.stdout.contains("it needs {needed} more parity block")
    expect first_try.stdout.ends_with("{options} {needed}\n")
    expect run_command("protect file -o fewer {options} {needed - 1}").exit_code == 0
    expect repair_copy(damaged, "side fewer side").stdout.contains("it needs 1 more parity block.")
    expect run_command("protect file -o more {options} {needed}").exit_code == 0
    expect repair_copy(damaged, "side more").exit_code == 0
  })
}

test "lost blocks with the same bytes each take a parity block" with scenarios {
  file = concat(["a".repeat(192), "b".repeat(64)])
  damage = """
    The original has 256 bytes, and the copy has 64 bytes.
      blocks 0-2, bytes 0-191: lost
      block 3, bytes 192-255: found 192 bytes earlier
    Blocks: 0 in place, 1 moved, 3 lost.
    """
  digest = "2291892f65c9605ce4c37bad18c86dd94d66a269850426ff6c1b35582e3d181c"
  with_files([("file", file)], () => {
    expect run_command("protect file -o side -b 64 -p 1") == CommandResult {
      stdout: "The file has 4 blocks of 64 bytes. The sidecar has 1 parity block.\n",
    }

    expect repair_copy(file[192..]) == CommandResult {
      exit_code: 1,
      stdout: """
        {damage}
        Parity blocks: 3 needed, 1 usable.
        Repair incomplete (no file was written): it needs 2 more parity blocks.
        Whoever has the original can make another sidecar with:
          mend protect ORIGINAL -o MORE -b 64 --first-parity 1 -p 2

        """,
    }

    expect run_command("protect file -o more -b 64 --first-parity 1 -p 2") == CommandResult {
      stdout: "The file has 4 blocks of 64 bytes. The sidecar has 2 parity blocks.\n",
    }

    expect repair_copy(file[192..], "side more") == CommandResult {
      stdout: """
        {damage}
        Parity blocks: 3 needed, 3 usable.
        Repair complete.
        The original's SHA-256 is {digest}.

        """,
    }

    expect run_command("check fixed more") == CommandResult {
      stdout: """
        The original has 256 bytes, and the copy has 256 bytes.
          blocks 0-3, bytes 0-255: in place
        Blocks: 4 in place, 0 moved, 0 lost.
        Parity blocks: 0 needed, 2 usable.
        The copy is intact.
        The original's SHA-256 is {digest}.

        """,
    }
  })
}

test "whichever parity blocks survive, each mends one lost block" (seed: u32) with scenarios {
  set_time_limit(120s)
  var rng = random.new(seed)
  first = [0, 250, 32760][rng.below(3)]
  with_files([("file", original)], () => {
    expect run_command("protect file -o side -b 64 -p 8 --first-parity {first}").exit_code == 0
    var sidecar = read_file_bytes("side") else panic("it was just made")
    var damaged = copy original, usable = 8, lost = 0

    // Each parity record has 111 bytes.
    for n in 0..8 {
      if rng.chance(0.5) { continue }
      sidecar[parity_start + 111 * n + rng.below(111)] ^= u8(rng.between(1, 255))
      usable -= 1
    }

    for start in 0..650 by 64 {
      if rng.chance(0.6) { continue }
      damaged[start + rng.below(10)] ^= 1
      lost += 1
    }

    write_file("side", sidecar)
    if rng.chance(0.5) { add_guide("side", original) }
    outcome = repair_copy(damaged)
    expect outcome.stdout.contains("Parity blocks: {lost} needed, {usable} usable.")
    expect outcome.exit_code == if lost > usable { 1 } else { 0 }
    if lost <= usable { return }

    expect outcome.stdout.contains("it needs {lost - usable} more parity block")
    advice = outcome.stdout.cut_text("-o MORE ").1 else panic("a shortfall comes with advice")
    expect run_command("protect file -o more {advice.trim()}").exit_code == 0
    expect repair_copy(damaged, "side more").exit_code == 0
  })
}

test "parity that's wrong but looks right gives no repair" with scenarios {
  with_sidecar(() => {
    write_wrong_parity("forged")
    if each(false, true) { add_guide("forged", original) }
    outcome = repair_copy(original[1..], "forged")
    expect outcome.exit_code == 1 and outcome.stdout.ends_with("-o NEW -b 64 -p 1\n")
    expect run_command("check copy forged").exit_code == 1
  })
}

test "whichever parity is wrong, a new sidecar made as advised mends the copy" (seed: u32)
    with scenarios {
  set_time_limit(120s)
  var rng = random.new(seed)
  lost = rng.between(1, 10)
  var blocks = samples.parity_of(original, parity.consecutive(0, lost))
  blocks[rng.below(blocks.size)] ^= 1

  owner = records.id_of(samples.manifest_of(original))
  var sidecar = samples.sidecar_of(original, 0, 0)
  for number, bytes in blocks.chunks(64) {
    sidecar += samples.parity_record(records.ParityBlock { owner, number, bytes })
  }

  if rng.chance(0.5) { sidecar += samples.guide_record(original) }
  with_files([("file", original), ("side", sidecar)], () => {
    outcome = repair_copy(original[64 * lost..])
    expect outcome.exit_code == 1 and outcome.stdout.ends_with("-o NEW -b 64 -p {lost}\n")
    expect run_command("protect file -o new -b 64 -p {lost}").exit_code == 0
    expect repair_copy(original[64 * lost..], "new").exit_code == 0
  })
}

test "a damaged sidecar still mends what it can" with scenarios {
  with_either_sidecar(() => {
    sidecar = read_file_bytes("side") else panic("it was just made")
    write_file("side", sidecar[parity_start + 63..])  // It loses an end and a parity block.
    expect repair_copy(original[129..]).stdout.contains("3 needed, 2 usable")
    expect repair_copy(original[128..]).exit_code == 0
  })
}

test "a sidecar that was written over a longer one still mends" with scenarios {
  with_sidecar(() => {
    sidecar = samples.sidecar_of(original, 0, 3, format: each(samples.Format.all))

    // With the larger file, only a little of the older one's first end is written over.
    other = noise(each(650, 100_000), 1)
    older = samples.sidecar_of(other, 0, 30, format: each(samples.Format.all))
    write_file("side", sidecar + older[sidecar.size..])
    expect repair_copy(original[129..]).exit_code == 0
  })
}

test "a file whose parity block holds another sidecar is mended" with scenarios {
  var block = samples.sidecar_of("another file", 0, 1, format: :whole)
  block.grow_to(320, 0)

  // Parity block 0 of a file of one block is that block, divided by this.
  file = plain.add_scaled([0; 320], block, transform.point(32768))
  with_files([("file", file)], () => {
    expect run_command("protect file -o side -b 320 -p 1").exit_code == 0

    // A new sidecar has that block masked.
    is_old = each(false, true)
    if is_old {
      write_file("side", samples.sidecar_of(file, 0, 1, 320, :whole))
    }

    expect read_file_bytes("side") is some(sidecar) and sidecar.contains(block) == is_old
    expect repair_copy([]).exit_code == 0
  })
}

test "a sidecar from before there were shards mends, alone or beside a new one" with scenarios {
  file = "twenty-four secret bytes"
  saved = """
    iU1FTkQx/gBNRAAAABgAAAAAAAAAQAAAACuBWDu1zMpPcrmBDCnPZIJkRx4jAOQ++WCHT09GgTeRl/zDkC8oYswr
    gVg7tczKT3K5gQwpz2SCAvJdh2F9eVeu5/OTZKMzBYlNRU5EMf4AUFIAAACZ6IxztGuK2m7z5mNemGTfAACJZkZl
    iX/bqTnVXC0ARpNcRoktz3+JRgAAAAAAAAAAAJE78qqRjOZYPAfU+0Lyt9TykfshjJHyQgAAAAAAAAAAYZfuEzAw
    QDhxOHuP8kUtQYlNRU5EMf4ATUQAAAAYAAAAAAAAAEAAAAArgVg7tczKT3K5gQwpz2SCZEceIwDkPvlgh09PRoE3
    kZf8w5AvKGLMK4FYO7XMyk9yuYEMKc9kggLyXYdhfXlXrufzk2SjMwU=
    """
  sidecar = codec.from_base64(saved.replace("\n", "")) else panic("it's base 64")
  with_files([("file", file), ("side", sidecar)], () => {
    expect run_command("protect file -o new --first-parity 1").exit_code == 0
    (names, usable) = each(("side", 1), ("side new", 2), ("new side", 2))
    outcome = repair_copy([], names)
    expect outcome.exit_code == 0 and outcome.stdout.contains("1 needed, {usable} usable")
  })
}
