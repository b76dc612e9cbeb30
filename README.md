# mend

`mend` writes a small recovery file, or sidecar, of block checksums and Reed-Solomon parity. Later
it uses that to mend a copy that was overwritten, shifted or cut short. Blocks that merely moved are
found by a rolling checksum and cost nothing. Each lost block takes one parity block.

Build it with `stet build -o out/mend`, and put that folder on your PATH.

    $ seq 1 200000 > numbers
    $ mend protect numbers -o numbers.mend
    The file has 158 blocks of 8192 bytes. The sidecar has 8 parity blocks.
    $ sed 's/^5000$/five thousand/' numbers | head -c 1280000 > copy
    $ mend repair copy numbers.mend -o repaired
    The original has 1288895 bytes, and the copy has 1280000 bytes.
      blocks 0-1, bytes 0-16383: in place
      block 2, bytes 16384-24575: lost
      blocks 3-155, bytes 24576-1277951: found 9 bytes later
      blocks 156-157, bytes 1277952-1288894: lost
    Blocks: 2 in place, 153 moved, 3 lost.
    Parity blocks: 3 needed, 8 usable.
    Repair complete.
    The original's SHA-256 is 5af7b95208fdcff454bab3f5eddf567a688a3796c703d4fef91072e38645c062.

`mend check` gives the same account and writes nothing. If there's too little parity, either command
says how to make the rest, and takes the new sidecar beside the old one.

    $ head -c 1000000 numbers > short
    $ mend check short numbers.mend
    …
    The copy can't be mended: it needs 28 more parity blocks.
    Whoever has the original can make another sidecar with:
      mend protect ORIGINAL -o MORE -b 8192 --first-parity 8 -p 28
    $ mend protect numbers -o more.mend -b 8192 --first-parity 8 -p 28
    $ mend repair short numbers.mend more.mend -o whole

`-p` is a count of parity blocks or a share of the file, and is `5%` by default. `-b` is the block
size in bytes. The output has to be a new file. A sidecar that's damaged too still works with what's
left of it. Its format is at the top of src/records.stet.

The sidecar of a file over 4 MiB, with blocks of 16 KiB or more, ends with a guide of 44 bytes a
block. That lets all cores share the whole file's SHA-256, and makes the search much quicker. A
sidecar that has lost its guide, or was made before there were any, gives the same answers more
slowly.

| Exit code | Meaning |
|-|-|
| 0 | The sidecar was written, the repair is complete, or the checked copy is intact |
| 1 | The copy can't be mended with these sidecars |
| 2 | An option or a file couldn't be used |
| 3 | The checked copy is damaged, and can be mended |

## Sizes and speed
A file can have 32,768 blocks of up to 1 GiB, and as many parity blocks. These times are for a
cached 2 GiB file with the default options, on four busy cores with AVX-512. There one core took
about 2.6 s to work out the file's SHA-256, which is the least that `protect` can take, and the disk
took 1.3 s to store a copy.

| Command | Seconds | Peak memory |
|-|-|-|
| `protect` | 2.9 | 22 MB |
| `check`, intact | 0.6 | 24 MB |
| `repair`, with one byte overwritten | 1.6 | 25 MB |
| `check`, with 3% lost and most of the rest moved | 1.5 | 27 MB |
| `repair` of that copy | 1.9 | 27 MB |
| The same, with no guide | 6.6 | 87 MB |

Parity is worked out a narrow band of every block at a time, which relies on the system's cache. A
file that's larger than a third of the available memory is read in wide bands instead, and then the
parity that's made or used is held in memory, about three times over. An 8 GiB file took 13 s to
protect and 10 s to repair that way, in under 600 MB.

## What's proved
- The only change that the program makes to the disk is to save a file under a name that it has just
  found to be free. `check` only reads.
- Given the counts of lost blocks and usable parity blocks, it asks for more exactly when there are
  too few, and for just the difference. The blocks that it works out for you to make can be made,
  and fill that gap. The counting and the printing are only tested.
- No bytes can make the decoder of a sidecar's records panic.

## What's checked at run time
- Every repair and check compares the SHA-256 of what it put together with the original's, before it
  reports success or keeps an output. With a guide it does that a block at a time: each has to take
  the hash from one saved state to the next, starting from a new hash and ending in that digest.
- Indexes and arithmetic outside that decoder are guarded where they aren't proved.

## What's only tested
- The search finds each block whose bytes are anywhere in the copy, with a guide or without. It reads
  the copy once, plus less than a 64th of it and a block. A repair then reads the good blocks once to
  solve, and once more if the search didn't write them.
- Any N parity blocks mend any N lost ones. The fast arithmetic, hashing and rolling checksums are
  compared with plain versions.
- Checking a block at a time accepts no other file, whatever the guide says.
- An incomplete repair leaves no output. After a kill, a power cut or a failing disk, an output is
  whole or isn't there.
- Sidecars read back, and one bad byte costs only the record that it's in.
