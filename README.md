# mend

`mend` writes a small recovery file, or sidecar, of block checksums and Reed-Solomon parity. Later
it uses that to mend a copy that was overwritten, shifted or cut short. Blocks that merely moved are
found by a rolling checksum and cost nothing. Each lost block takes one parity block.

Build it with `stet build -o out/mend`, and put that folder on your PATH.

    $ seq 1 200000 > numbers
    $ mend protect numbers -o numbers.mend
    The file has 158 blocks of 8192 bytes. The sidecar has 8 parity blocks.
    $ sed 's/^5000$/five thousand/' numbers | head -c 1280000 > copy
    $ mend repair copy numbers.mend -o repaired
    The original has 1288895 bytes, and the copy has 1280000 bytes.
      blocks 0-1, bytes 0-16383: in place
      block 2, bytes 16384-24575: lost
      blocks 3-155, bytes 24576-1277951: found 9 bytes later
      blocks 156-157, bytes 1277952-1288894: lost
    Blocks: 2 in place, 153 moved, 3 lost.
    Parity blocks: 3 needed, 8 usable.
    Repair complete.
    The original's SHA-256 is 5af7b95208fdcff454bab3f5eddf567a688a3796c703d4fef91072e38645c062.

`mend check` gives the same account and writes nothing. If there's too little parity, either command
says how to make the rest, and takes the new sidecar beside the old one.

    $ head -c 1000000 numbers > short
    $ mend check short numbers.mend
    …
    The copy can't be mended: it needs 28 more parity blocks.
    Whoever has the original can make another sidecar with:
      mend protect ORIGINAL -o MORE -b 8192 --first-parity 8 -p 28
    $ mend protect numbers -o more.mend -b 8192 --first-parity 8 -p 28
    $ mend repair short numbers.mend more.mend -o whole

`-p` is a count of parity blocks or a share of the file, and is `5%` by default. `-b` is the block
size in bytes. The output has to be a new file in a folder that you can read, and is as private as
its inputs: with umask 022 and one group, a file of mode 600 gives 600, 640 gives 640, and 444, 644
and 755 give 644. The umask applies to the output's owner too. Only the files' owners, groups and
modes count for that, and access control lists and the inputs' folders don't. A disk that would
expose an output, as a FAT stick may, is refused. Of two runs with one output, the second to start
may be refused as busy.

An output is written as a hidden file, such as `.out.19f79b1921bbcfff.saving~` for `out`. Any abrupt
end can leave that behind, and the next run that creates the output clears it. It may hold good
blocks. To give it as a copy, rename it or choose another output, or else the run is refused.

A run is refused too if its standard output or standard error is one of its inputs, as after
`>> COPY`. If it's standard error, nothing is printed, and the exit code of 2 is the only sign. If
a stream or an input can't be looked at, as under a strict security policy, the run goes on, and a
report or a message can then be added to that input. Only the standard output of `-o -` has a
stricter guard (see below).

The sidecar of a file over 4 MiB, with blocks of 16 KiB or more, ends with a guide of 44 bytes a
block. That lets all cores share the whole file's SHA-256, and makes the search much quicker. A
sidecar that has lost its guide, or was made before there were any, gives the same answers more
slowly.

| Exit code | Meaning |
|-|-|
| 0 | The sidecar was written, the repair is complete, or the checked copy (the first, if there are several) is intact |
| 1 | The copy can't be mended with these sidecars |
| 2 | An option or a file couldn't be used, or `-o -` couldn't write to standard output |
| 3 | The checked copy is damaged, and can be mended |
| 101, 141 | The report couldn't be printed, or its pipe was closed. An output that was finished is kept |
| 102 | Memory or threads ran out |
| 141 | With `-o -`, the reader closed the pipe before it had been sent everything. Nothing is printed |

## Down a pipe
`repair -o -` sends the repaired copy to standard output, and the report to standard error. It makes
no file for the copy, so it works on a full or read-only disk, and on files larger than memory.
`--also` and `--salvage PARTIAL` work beside it.

    $ mend repair backup.tar backup.mend -o - | tar x

- The whole repair is checked first, and then put together again as it's sent. So there's a pause
  before the first byte, and a repair that's incomplete sends nothing.
- If an input changes or fails after that, the run ends with exit code 2. The reader has then had
  the start of the original, and no wrong byte. A pipe doesn't show that it was cut short, so in a
  script use `set -o pipefail`. A copy's change may be noticed only after the last byte, and a
  sidecar's change that spoils no block may go unnoticed.
- You can redirect it into any file that isn't an input, even with `>> other`. That file's mode is
  your own affair.
- Before the search, standard output is compared with the copies and sidecars that were opened. The
  run is refused if it's one of them, or if that can't be found out, even for a pipe or some other
  file. It then exits with 2, and sends and salvages nothing. Only a system that has no /dev/stdout
  at all is let off. Standard error has no such guard, so `2>&1` may add the refusal to a copy.
- `-` is refused everywhere else. For a file of that name, write `./-`.

## Several bad copies
`check` and `repair` take `--also COPY`, as often as you like, for other downloads or the pieces of
a split file. A block is credited to the first copy that holds all of it. One that no copy holds is
still found if it's there when they're laid end to end, so give pieces in order. Only the rest take
parity.

    $ split -n 3 numbers
    $ mend repair xaa numbers.mend --also xab --also xac -o joined
    The original has 1288895 bytes, and there are 3 copies.
    Copy 1 has 429631 bytes, and gave 52 blocks.
    Copy 2 has 429631 bytes, and gave 51 blocks.
    Copy 3 has 429633 bytes, and gave 53 blocks.
      blocks 0-51, bytes 0-425983: in place in copy 1
      block 52, bytes 425984-434175: found across a join
      blocks 53-103, bytes 434176-851967: found 429631 bytes earlier in copy 2
      block 104, bytes 851968-860159: found across a join
      blocks 105-157, bytes 860160-1288894: found 859262 bytes earlier in copy 3
    Blocks: 52 in place, 106 moved, 0 lost.
    …

## Salvage
If parity is short, `repair --salvage PARTIAL` writes what it found: a file of the original's size,
with each found block at its own offset and zeros for the lost ones. The exit code is still 1, and
nothing appears under the `-o` name. Give it as a copy when more arrives.

    $ mend repair short numbers.mend -o mended --salvage partial
    …
    Repair incomplete (999424 of 1288895 bytes were salvaged): it needs 28 more parity blocks.
    …
    $ tail -c 400000 numbers > end
    $ mend repair partial numbers.mend --also end -o mended

PARTIAL isn't written if the repair completes, if no block was found, or if the whole file's SHA-256
doesn't match. It has to be a new file, and its name has to differ from the `-o` name by more than
case. Any other trouble with it, such as a missing or locked folder or a full disk, counts only if
it's needed. You then get the report that you'd have had without `--salvage`, a message and exit
code 2.

## How much damage a sidecar stands
A sidecar's checksums are cut into shards of up to 1 KiB, which have parity of their own. Half of
the shards are at each end, and any two fifths of them all will do. Either end is enough by itself,
even after losing two of its shards or a fifth of them. The format is at the top of
src/records.stet.

- It stands any two bytes that are changed, added or removed, or one and the loss of its last tenth.
- It stands scattered damage. Sidecars of a 16 MiB file, made with `-b 512` and `-b 4096`, had one
  byte in 200,000 spoiled at random, with and without that cut. None of 100 was refused in any of
  those trials, nor with one byte in 5,000. With one in 2,000 and the cut, `-b 4096` gave out.
- Damage costs only the parity blocks that it touches.
- If too few shards are left among all the sidecars that are given, they're refused with exit code 2.

Old sidecars, from before there were shards, still work, alone or beside new ones for the same file
and block size. Alone, an old one needs one of its two copies of the checksums to be untouched.
Versions of `mend` from before there were shards can't use a new sidecar by itself.

## Sizes and speed
A file can have 32,768 blocks of up to 1 GiB, and as many parity blocks. These times are for a
cached 2 GiB file with the default options, on four busy cores with AVX-512. There one core took
about 2.6 s to work out the file's SHA-256, which is the least that `protect` can take, and the disk
took 1.3 s to store a copy.

| Command | Seconds | Peak memory |
|-|-|-|
| `protect` | 2.9 | 22 MB |
| `check`, intact | 0.6 | 24 MB |
| `repair`, with one byte overwritten | 1.6 | 25 MB |
| `check`, with 3% lost and most of the rest moved | 1.5 | 27 MB |
| `repair` of that copy | 1.9 | 27 MB |
| The same, with no guide | 6.6 | 87 MB |

The links that a repair or a check keeps (see below) add 1 to 4 MB to those figures, and the
tallies that `protect` keeps add about 9% to its time.

On a quicker machine, where a 1 GiB copy that had shifted took 0.6 s to repair, pooling two 1 GiB
copies took 0.9 s, joining 500 pieces 0.7 s, and a salvage 1.1 s, each in under 35 MB. All the copies
stay open, so `ulimit -Hn` has to allow that many files.

Sending with `-o -` reads the good blocks again, and hashes them on one core. Where a 2 GiB file
took 1.2 s to repair, it took 3.3 s to send in 27 MB, or 4.1 s in 89 MB with 3% lost. Lost blocks
are held in memory, in rounds of at most an eighth of what's available, or of one block. With 23 GB
of memory, a 30 GiB file that had lost 600 MiB took 89 s and 1.3 GB.

Parity is worked out a narrow band of every block at a time, which relies on the system's cache. A
file that's larger than a third of the available memory is read in bands that are as wide as that
memory allows. An 8 GiB file took 13 s to protect and 10 s to repair that way, in under 600 MB. With
no guide, lost blocks that would take over an eighth of that memory are solved for in several
rounds, each of which reads the good blocks again.

## What's proved
The numbers are those of the rules in NOTES.md. `stet prove --list-claims` prints the claims.

**1. Your files are left alone.** The program changes the disk only by saving a new file. The name
was free when the work started and just before the file took it, and the system is told to replace
nothing. `check` and the sending of `-o -` open no file to write. No save begins if the hidden file
that was found for it is one of the inputs. Once the options are understood, no report, message or
repaired copy goes to a stream that was found to be an input. The proof leaves three things out:
- Saving is done by Stet's standard library, which deletes the hidden file that a killed run left
  for the same output. That `mend` looks under the name that the library uses is only tested.
- On a disk that has neither an exclusive rename nor hard links, a save could replace a file that
  arrives in the last instant.
- Finding which files the streams and the inputs are is only tested, as is that each command names
  all of its inputs. NOTES.md says when they can't be found.

**2. A complete repair has the original's checksum,** as the sidecar records it. This rule is
checked on every run, by a check that's proved to be sound. Each write leaves a record, or link, of
its offset and its effect on the SHA-256 (src/chain.stet). All of this holds unless two different
texts have the same SHA-256.
- A repair is complete only if its links cover a file that has the original's size and SHA-256,
  whatever the guide, the search or the parity said. Two links for one block have the same bytes.
- A link stands for just the bytes that were hashed and passed on to be written at its offset.
- A repaired copy is kept only if the repair is complete, and a repair is reported as complete only
  once its copy has been kept, or the sending has finished.
- `-o -` sends nothing until the repair is complete. Each block is then checked again, and is sent
  only if it has the original's bytes.
- The test for an intact copy passes only if the copy has the original's size, and the search
  reported each block at its own offset there.
- A write is skipped only if it's all zeros, which loses nothing in a model of the new file.
- The code that hashes many blocks at once follows our copy of the SHA-256 standard
  (src/sha_spec.stet).

These proofs assume that the standard library's SHA-256 follows that copy too, which is only tested.
So are the steps between them: that every link reaches the check, that what's passed on to be
written ends up in the file, that `-o -` sends each block just once and in order, and that `check`
exits with 0 only for an intact copy.

**3. A moved block costs nothing.** That the search finds every block is only tested. It's proved
that these shortcuts in it pass over no place where a block could be:
- The quick scan for marks, which are patterns of bytes that move with a block. It finds just the
  marks, and all of them unless it reaches its limit.
- Skipping the places that have a mark, when it looks for a block that has none.
- Skipping the repeats in a run of one byte.
- The filter that rules out unwanted rolling checksums.
- The list of offsets at which a block would lie across a join.

**4. Any N parity blocks mend any N lost ones.** Only the arithmetic is proved. The field's products
and inverses, and the vector code that adds and multiplies rows, agree with long multiplication. The
encoder and solver that are built on them are only tested.

**5. A shortfall is exact.** Each block that the search didn't find counts as one lost block, and
each parity block that was read as good counts once, however many sidecars have it. The program asks
for more exactly when there are too few, and for just the difference. The blocks that it works out
for you to make can be made, and fill that gap. Finding the good records and printing the report are
only tested, and that the new blocks then mend the copy rests on rule 4.

**6. The search takes one pass.** The copies are laid end to end and cut into spans. The search of a
span reads no byte twice, and less than a block past its end. That the spans are long and are each
searched once is only tested, as is the time that the search takes.

**7. An output is as private as its inputs,** going by owners, groups and modes alone. An input that
relies on an access control list or a private folder can give an output that more people can read.
The mode that's worked out for an output lets nobody but its owner read it whom an input's mode kept
out. The mode that the disk really gave it is checked on every run, by a check that's proved to be
sound, and an output is kept only if it passes. That each command names all of its inputs for this
is only tested, as are the exact mode and the mode of an unfinished output.

**8. Two bad bytes don't cost a sidecar.** Only the counts are proved: each end has at least two
more shards than it takes, and joining them gives up only if there are too few. That the shards are
found, and give the right checksums back, is only tested.

**11. A salvaged file has only the original's bytes, and zeros.** This rule is checked on every
block. It's proved that the file is given the original's size, and that each write to it is a found
block, at its own offset and with the hash that the sidecar has for it. It's written only if parity
is short, and is reported only once it has been kept. That no found block is left out, so that the
zeros are just where the report says, is only tested.

**14. No failed look lets `-o -` send into an input.** It neither searches nor sends until it has
seen that standard output is none of the files that it lists as its open copies and sidecars, or has
been told that there's no /dev/stdout at all. That those lists have every open input is only tested,
as are the refusals' messages, that they salvage nothing, and that other runs aren't refused.

Also, no bytes can crash the decoding of a single record, though the rest of reading a sidecar is
only tested. And an input is accepted only once a read has found nothing past its stated size.

## What's checked at run time
- Every repair and check tests its links against the original's SHA-256, before it reports success
  or keeps an output. No proof says that a repair which should pass does.
- `-o -` tests each block against its link before it sends it, and stops if one differs.
- A salvage tests each block against its own hash as it writes it, and keeps nothing if one differs.
- `protect` reads its file up to three times, and tests that those gave the same 64-bit tally.
- Checksums that were joined from shards are used only if they have the hash that the shards name.
- Indexes and arithmetic outside that decoder are guarded where they aren't proved.

## What's only tested
- The search finds each block whose bytes are anywhere in the copies, with a guide or without, and
  credits it to the first that holds it. It reads them once, plus less than a 64th of them and a
  block, or two blocks if there are several. A repair then reads the good blocks once for each round
  of solving, and once more if the search didn't write them. A salvage reads them once more.
- Adding a copy at the end never takes more parity (rule 10).
- A complete repair sends every byte that it would have written to a file, and gives the same report
  (rule 12). The exit codes for a closed pipe and a failing standard output are only tested too.
- A salvage is refused under any spelling of the `-o` name.
- No trouble with the salvaged file costs a repair or a report (rule 13). A disk with no room, even
  for an empty file, doesn't hide that parity is short.
- Any N parity blocks mend any N lost ones. The parity, its transform and the sliding CRC are
  compared with plain versions.
- After a kill, a power cut or a failing disk, an output is whole or isn't there.
- Sidecars read back, even if a record holds a marker or another record, and one bad byte costs only
  the record that it's in. Another file's records among them are passed over.
- A sidecar stands the damage that's listed above, except that the rates of one byte in 5,000 and in
  2,000 were only tried by hand. Old sidecars still mend (rule 9).
- The bands fit in the available memory, and an interrupted run leaves no file behind.

NOTES.md has the exceptions for the search and for sidecars.
