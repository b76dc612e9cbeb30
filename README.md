# mend

`mend` writes a small recovery file, or sidecar, of block checksums and Reed-Solomon parity. Later
it uses that to mend a copy that was overwritten, shifted or cut short. Blocks that merely moved are
found by a rolling checksum and cost nothing. Each lost block takes one parity block.

Build it with `stet build -o out/mend`, and put that folder on your PATH.

    $ seq 1 200000 > numbers
    $ mend protect numbers -o numbers.mend
    The file has 158 blocks of 8192 bytes. The sidecar has 8 parity blocks.
    $ sed 's/^5000$/five thousand/' numbers | head -c 1280000 > copy
    $ mend repair copy numbers.mend -o repaired
    The original has 1288895 bytes, and the copy has 1280000 bytes.
      blocks 0-1, bytes 0-16383: in place
      block 2, bytes 16384-24575: lost
      blocks 3-155, bytes 24576-1277951: found 9 bytes later
      blocks 156-157, bytes 1277952-1288894: lost
    Blocks: 2 in place, 153 moved, 3 lost.
    Parity blocks: 3 needed, 8 usable.
    Repair complete.
    The original's SHA-256 is 5af7b95208fdcff454bab3f5eddf567a688a3796c703d4fef91072e38645c062.

`mend check` gives the same account and writes nothing. If there's too little parity, either command
says how to make the rest, and takes the new sidecar beside the old one.

    $ head -c 1000000 numbers > short
    $ mend check short numbers.mend
    …
    The copy can't be mended: it needs 28 more parity blocks.
    Whoever has the original can make another sidecar with:
      mend protect ORIGINAL -o MORE -b 8192 --first-parity 8 -p 28
    $ mend protect numbers -o more.mend -b 8192 --first-parity 8 -p 28
    $ mend repair short numbers.mend more.mend -o whole

`-p` is a count of parity blocks or a share of the file, and is `5%` by default. `-b` is the block
size in bytes. The output has to be a new file. A sidecar that's damaged too still works with what's
left of it. Its format is at the top of src/records.stet.

| Exit code | Meaning |
|-|-|
| 0 | The sidecar was written, the repair is complete, or the checked copy is intact |
| 1 | The copy can't be mended with these sidecars |
| 2 | An option or a file couldn't be used |
| 3 | The checked copy is damaged, and can be mended |

## Sizes and speed
A file can have 32,768 blocks of up to 1 GiB, and as many parity blocks. The file is streamed, but
the parity that's made or used is held in memory, two or three times over. On four cores, a 2 GiB
file took 2 s and 200 MB to protect, and 7 s and 300 MB to repair with nearly 5% lost and the rest
shifted. An 8 GiB file took 9 s and 32 s.

## What's proved
- The only change that the program makes to the disk is to save a file under a name that it has just
  found to be free. `check` only reads.
- Given the counts of lost blocks and usable parity blocks, it asks for more exactly when there are
  too few, and for just the difference. The blocks that it works out for you to make can be made,
  and fill that gap. The counting and the printing are only tested.
- No bytes can make the decoder of a sidecar's records panic.

## What's checked at run time
- Every repair and check compares the SHA-256 of what it put together with the original's, before it
  reports success or keeps an output.
- Indexes and arithmetic outside that decoder are guarded where they aren't proved.

## What's only tested
- The search finds each block whose bytes are anywhere in the copy, and reads the copy once, plus
  less than a block. A repair then reads the good blocks once to solve, and once to write.
- Any N parity blocks mend any N lost ones. The fast arithmetic is compared with plain versions.
- An incomplete repair leaves no output. After a kill, a power cut or a failing disk, an output is
  whole or isn't there.
- Sidecars read back, and one bad byte costs only the record that it's in.
