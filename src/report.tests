import ./samples { manifest_of, noise }

fn report_of(file: [u8], copy_size: Size, places: Places, outcome: Outcome = :complete) -> Report {
  Report {
    original: manifest_of(file),
    copies: Copies([copy_size]),
    places,
    usable_parity: 3,
    outcome,
  }
}

test "the account joins neighbors that had the same fate" {
  file = concat([noise(6 * 64), [u8(0); 128], "tail"])
  report = report_of(file, 1500, [0, 64, none, 193, 257, 310, 400, 400, none])
  expect report.damage() == """
    The original has 516 bytes, and the copy has 1500 bytes.
      blocks 0-1, bytes 0-127: in place
      block 2, bytes 128-191: lost
      blocks 3-4, bytes 192-319: found 1 byte later
      block 5, bytes 320-383: found 10 bytes earlier
      blocks 6-7, bytes 384-511: found elsewhere (repeated content)
      block 8, bytes 512-515: lost
    Blocks: 2 in place, 5 moved, 2 lost.
    Parity blocks: 2 needed, 3 usable.
    """
}

test "with several copies, a block's place is measured within its own" {
  file = concat([noise(6 * 64), [u8(0); 128], "tail"])
  places: Places = [0, 64, 257, 192 + 66, 1000, 1064, 1400, 1400, none]
  report = Report { ..report_of(file, 0, places), copies: Copies([128, 1, 0, 880, 60, 1000]) }
  expect report.damage() == """
    The original has 516 bytes, and there are 6 copies.
    Copy 1 has 128 bytes, and gave 2 blocks.
    Copy 2 has 1 byte, and gave 0 blocks.
    Copy 3 has 0 bytes, and gave 0 blocks.
    Copy 4 has 880 bytes, and gave 2 blocks.
    Copy 5 has 60 bytes, and gave 0 blocks.
    Copy 6 has 1000 bytes, and gave 2 blocks.
      blocks 0-1, bytes 0-127: in place in copy 1
      block 2, bytes 128-191: in place in copy 4
      block 3, bytes 192-255: found 63 bytes earlier in copy 4
      blocks 4-5, bytes 256-383: found across a join
      blocks 6-7, bytes 384-511: found elsewhere (repeated content) in copy 6
      block 8, bytes 512-515: lost
    Blocks: 3 in place, 5 moved, 1 lost.
    Parity blocks: 1 needed, 3 usable.
    """
}

test "a copy is intact only if nothing has moved, gone or been added" {
  file = noise(128)
  expect report_of(file, 128, [0, 64]).is_intact()
  expect not report_of(file, 129, [0, 64]).is_intact()
  expect not report_of(file, 128, [64, 0]).is_intact()
  expect not report_of(file, 128, [0, none]).is_intact()
  expect not report_of(file, 128, [0, 64], :wrong_checksum).is_intact()
}

test "the verdict says whether more parity would help" {
  short = repair.Shortfall { needed: 1, first: 3, count: 1 }
  expect report_of("abc", 0, [none], :short_of_parity(short)).verdict(:repair) == """
    Repair incomplete (no file was written): it needs 1 more parity block.
    Whoever has the original can make another sidecar with:
      mend protect ORIGINAL -o MORE -b 64 --first-parity 3 -p 1
    """
  expect report_of("abc", 3, [0], :wrong_checksum).verdict(:check) == """
    The copy can't be mended: the whole file's SHA-256 doesn't match.
    Every block was found, so more parity wouldn't help.
    """
  expect report_of("abc", 0, [none], :wrong_checksum).verdict(:check) == """
    The copy can't be mended: the whole file's SHA-256 doesn't match.
    The parity may be wrong. If so, it needs 1 new parity block.
    Whoever has the original can make a sidecar to use in place of these with:
      mend protect ORIGINAL -o NEW -b 64 -p 1
    """
  expect report_of("abc", 0, [none]).verdict(:repair) == """
    Repair complete.
    The original's SHA-256 is ba7816bf8f01cfea414140de5dae2223b00361a396177a9cb410ff61f20015ad.
    """
}
