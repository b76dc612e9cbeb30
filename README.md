# mend

`mend` repairs a large file that was damaged on its way somewhere, so that you don't have to send it
all again. Use it before you trust a file to a bad connection, an old disk or a long stay in
storage.

While the file is still good, you make a small companion file for it, called a *sidecar*, and keep
or send the two together. If a copy later turns out to be overwritten in places, shifted or cut
short, `mend` uses the sidecar to write a repaired copy. It never alters the damaged one.

Build it with `stet build -o out/mend`, and put that folder on your PATH. You can then type the
examples on this page, in order, in an empty folder.

## Protect a file, and repair a copy
First make a file, and a sidecar for it.

    $ seq 1 200000 > numbers
    $ mend protect numbers -o numbers.mend
    The file has 158 blocks of 8192 bytes. The sidecar has 8 parity blocks.

`mend` thinks of the file as a row of blocks. The sidecar has a checksum for each block, and a few
spare blocks, called *parity*. Any one parity block can stand in for any one block that's lost. A
block that has merely moved is found again, and takes no parity.

Now spoil a copy, by changing a line and cutting off its end, and repair it.

    $ sed 's/^5000$/five thousand/' numbers | head -c 1280000 > copy
    $ mend repair copy numbers.mend -o repaired
    The original has 1288895 bytes, and the copy has 1280000 bytes.
      blocks 0-1, bytes 0-16383: in place
      block 2, bytes 16384-24575: lost
      blocks 3-155, bytes 24576-1277951: found 9 bytes later
      blocks 156-157, bytes 1277952-1288894: lost
    Blocks: 2 in place, 153 moved, 3 lost.
    Parity blocks: 3 needed, 8 usable.
    Repair complete.
    The original's SHA-256 is 5af7b95208fdcff454bab3f5eddf567a688a3796c703d4fef91072e38645c062.
    $ cmp numbers repaired

The repaired copy appears only if all of it has the original's SHA-256 checksum. The name after `-o`
has to be new, since `mend` replaces no file.

To stand more damage, give `protect` more parity with `-p`. That takes a count of blocks or a share
of the file, and is `5%` by default. `-b` sets the block size in bytes.

## If there's too little parity
`mend check` gives the same report as a repair, and writes nothing. If too much is lost, either
command says how much more parity it needs. Whoever has the original can make just that much, and
you give the new sidecar beside the old one. Here and below, `…` stands for omitted lines.

    $ head -c 1000000 numbers > short
    $ mend check short numbers.mend
    …
    The copy can't be mended: it needs 28 more parity blocks.
    Whoever has the original can make another sidecar with:
      mend protect ORIGINAL -o MORE -b 8192 --first-parity 8 -p 28
    $ mend protect numbers -o more.mend -b 8192 --first-parity 8 -p 28
    The file has 158 blocks of 8192 bytes. The sidecar has 28 parity blocks.
    $ mend repair short numbers.mend more.mend -o whole
    …
    Repair complete.
    …

## Pool several bad copies
If you have other downloads, or the pieces of a split file, add each to `check` or `repair` with
`--also`. A block is credited to the first copy that holds all of it. A block that no copy holds is
still found if it's there when they're laid end to end, so give pieces in order. Only the remaining
blocks take parity.

    $ split -b 430000 numbers
    $ mend repair xaa numbers.mend --also xab --also xac -o joined
    The original has 1288895 bytes, and there are 3 copies.
    Copy 1 has 430000 bytes, and gave 52 blocks.
    Copy 2 has 430000 bytes, and gave 51 blocks.
    Copy 3 has 428895 bytes, and gave 53 blocks.
      blocks 0-51, bytes 0-425983: in place in copy 1
      block 52, bytes 425984-434175: found across a join
      blocks 53-103, bytes 434176-851967: found 430000 bytes earlier in copy 2
      block 104, bytes 851968-860159: found across a join
      blocks 105-157, bytes 860160-1288894: found 860000 bytes earlier in copy 3
    Blocks: 52 in place, 106 moved, 0 lost.
    …

## Salvage what's left
If parity is short, `repair --salvage PARTIAL` saves the blocks that it found. That file has the
original's size, with each found block in its right place and zeros for the lost ones. The exit code
is still 1, and nothing appears under the `-o` name. You can give the file as a copy when more
arrives.

    $ mend repair short numbers.mend -o mended --salvage partial
    …
    Repair incomplete (999424 of 1288895 bytes were salvaged): it needs 28 more parity blocks.
    …
    $ tail -c 400000 numbers > end
    $ mend repair partial numbers.mend --also end -o mended
    …
    Repair complete.
    …

Nothing is salvaged if the repair completes, if no block was found, or if the whole file's SHA-256
doesn't match.

## Send a repair down a pipe
`repair -o -` sends the repaired copy to standard output, and the report to standard error. It makes
no file for the copy, so it works on a full or read-only disk, and on files larger than memory. You
can use `--also` and `--salvage` beside it.

    $ mend repair copy numbers.mend -o - 2> report | tail -n 1
    200000

The whole repair is checked first, and then put together again as it's sent. So there's a pause
before the first byte, and a repair that's incomplete sends nothing. A pipe doesn't show that it was
cut short, so in a script use `set -o pipefail`.

## Exit codes
| Exit code | Meaning |
|-|-|
| 0 | The sidecar was written, the repair is complete, or the checked copy (the first, if there are several) is intact. |
| 1 | The copy can't be mended with these sidecars. |
| 2 | An option or a file couldn't be used, or `-o -` couldn't write to standard output. |
| 3 | The checked copy is damaged, and can be mended. |
| 101 | The report couldn't be printed. An output that was finished is kept. |
| 102 | Memory or threads ran out. |
| 141 | The report's pipe was closed, and an output that was finished is kept. Or the reader of `-o -` closed its pipe early, and nothing is printed. |

## How long it takes
These times were all taken on one machine, with four AMD EPYC cores that have AVX-512, and 23 GiB of
memory. The sidecars had the default options. The 2 GiB file was in the system's cache, and the
30 GiB one didn't fit there. Runs that wait for the disk vary a lot, so most times are the middle of
several.

| File | Command | Seconds | Peak memory |
|-|-|-|-|
| 2 GiB | `protect` | 1.2 | 25 MB |
| 2 GiB | `check` of an intact copy | 0.2 | 28 MB |
| 2 GiB | `repair`, with one byte overwritten | 0.4 | 29 MB |
| 2 GiB | `repair`, from 500 pieces | 0.5 | 35 MB |
| 2 GiB | `check`, with 3% lost and most of the rest moved | 0.4 | 35 MB |
| 2 GiB | `repair` of that copy | 0.6 | 35 MB |
| 2 GiB | `repair -o -` of that copy | 1.9 | 96 MB |
| 2 GiB | `repair --salvage` of that copy, with no parity | 1.0 | 28 MB |
| 2 GiB | `repair` of that copy, if the sidecar has lost its guide | 2.9 | 91 MB |
| 30 GiB | `protect` | 23 | 1.9 GB |
| 30 GiB | `check` of an intact copy | 15 | 101 MB |
| 30 GiB | `repair -o -`, with 3% lost | 62 | 2.1 GB |

The *guide* is an extra 44 bytes a block at the end of a sidecar, which makes the search much
quicker and lets all cores share the SHA-256. A file over 4 MiB gets one if its blocks have 16 KiB
or more. A sidecar without one gives the same answers more slowly.

## What's proved
The compiler proves the statements in this section for every input. The rules' numbers are those in
NOTES.md, and `stet prove --list-claims` prints the exact claims. Each proof covers only a part of
its rule, and the next section says what's left to tests.

**Your files are left alone (rule 1).** The program changes the disk only by saving a new file. The
name was free before the file was begun and just before the file took it, and the system is told to
replace nothing. `check` and the sending of `-o -` open no file to write. No save begins if the
unfinished file that was found from an earlier run is one of the listed inputs. Once the options are
understood, no report, message or repaired copy goes to a stream that was found to be an input.
`-o -` neither searches nor sends until it has seen that standard output is none of its listed open
inputs, or has been told that the system has no /dev/stdout.

**A complete repair has the original's checksum (rule 2).** This is checked on every run, and it's
proved that the check can't be fooled by a wrong search, guide or parity block. That assumes that no
two texts have the same SHA-256, and that the standard library works out SHA-256 correctly.
- A repair is complete only if the writes that were checked make up a whole file, with the size and
  SHA-256 that the sidecar records.
- A repaired copy is kept only if the repair is complete. It's reported as complete only once it has
  been kept, or the sending has finished.
- `-o -` sends nothing until the repair is complete. It then checks each block again, and sends it
  only if it has the original's bytes.
- A copy counts as intact only if it has the original's size, and the search reported every block in
  its right place.
- Bytes are left unwritten only if they're all zeros, which loses nothing in a file that starts as
  zeros.
- The code that hashes many blocks at once follows our copy of the SHA-256 standard.

**The search's shortcuts miss nothing (part of rule 3).** To save time, the search first looks for
rare patterns of bytes, skips long runs of one byte, rules out most checksums with a quick filter,
and looks across two copies only near their join. Each of these, taken by itself, passes over no
place where a block could be. The scan for patterns finds them all unless it reaches its limit.

**The arithmetic of parity is right (part of rule 4).** The fast code that multiplies, inverts and
adds agrees with long multiplication.

**The count of missing parity is exact (rule 5).** Each block that wasn't found counts as one lost
block, and each parity block that was read as good counts once, however many sidecars have it. The
program asks for more exactly when there are too few, and for just the difference. The blocks that
it works out for you to make can be made, and fill that gap.

**The search doesn't go back (part of rule 6).** The copies are divided into parts for the cores to
share. The search of one part reads no byte twice, and less than a block past its end.

**An output is as private as its inputs (rule 7),** going by owners, groups and modes alone. The
mode that's worked out for it lets in no reader, but for its owner, whom a listed input kept out.
The mode that the disk really gave it is checked on every run, and it's kept only if that passes.

**A sidecar has checksums to spare (part of rule 8).** Its checksums are stored in pieces. The
number that's worked out for each end of it is at least two more than it takes to recover them, and
joining the pieces gives up only if there are too few.

**A salvage writes only blocks that have the right checksum (rule 11).** This is checked on every
block. The file is given the original's size, and each write to it is a found block, in its right
place and with the checksum that the sidecar has for it. It's written only if parity is short, and
is reported only once it has been kept.

It's also proved that no bytes can crash the decoding of one record of a sidecar, and that an input
is accepted only once a read has found nothing past its stated size.

## What's only tested
- **That a repair which should succeed does.** The proofs rule out a wrong repair, and would allow a
  needless refusal. Tests show that the search finds each block whose bytes are anywhere in the
  copies and credits it to the first that holds it (rule 3), that any N parity blocks mend any N
  lost ones (rule 4), and that another copy never takes more parity (rule 10). So it's also only
  tested that the parity which a report asks for then mends the copy.
- **The steps around the check of a repair.** These are that every write reaches the check and ends
  up in the file, that the standard library's SHA-256 follows the standard, and that `check` exits
  with 0 only for an intact copy. The report's wording, the other exit codes and the messages are
  only tested too.
- **Which files are the inputs.** That covers each command's lists of them, finding where the
  standard streams lead, and the name under which the standard library keeps an unfinished file.
- **How much is read, and how long it takes** (rule 6). The search reads the copies once, plus less
  than a 64th of them and a block, or two blocks if there are several. A repair then reads the good
  blocks once for each round of solving, and once more if the search didn't write them. A salvage
  reads them once more. The work fits in the memory that's available.
- **Reading a sidecar.** One bad byte costs only the record that it's in, another file's records are
  passed over, and old sidecars still mend (rule 9). A sidecar stands the damage that's listed below
  (rule 8). Checksums that were joined from pieces are checked against their own hash on every run.
- **Pipes.** `-o -` sends each block once and in order, and so sends just the bytes that it would
  have written to a file, with the same report (rule 12). When it's refused, it salvages nothing.
- **Salvage.** No found block is left out, so the zeros are just where the report says (rule 11). It
  is refused under any spelling of the `-o` name. Trouble with it costs neither a repair nor a
  report (rule 13), and a full disk doesn't hide that parity is short.
- **Outputs.** After a kill, a power cut or a failing disk, an output is whole or isn't there, and
  an interrupted run leaves no file behind. An output's exact mode, and an unfinished one's, are
  only tested too.
- **An original that changes.** `protect` reads its file up to three times, and refuses it unless the
  readings agree.
- **Crashes.** Outside that one decoder, an index or a sum that isn't proved to be safe is checked
  as the program runs.

## Limits
### Sizes and memory
A file can have 32,768 blocks of up to 1 GiB, and as many parity blocks. All the copies stay open,
so `ulimit -Hn` has to allow that many files.

Working out parity relies on the system's cache. A file that's larger than a third of the available
memory is read in larger portions, which take more memory. With `-o -`, or with no guide, lost
blocks are held in memory, in rounds of at most an eighth of what's available, or of one block. Each
round reads the good blocks again, so heavy damage is slow to mend on a machine with little memory.

### Damage to a sidecar
A sidecar's checksums are cut into pieces of up to 1 KiB, called shards, which have parity of their
own. Half of the shards are at each end, and any two fifths of them all will do. Either end is
enough by itself, even after losing two of its shards or a fifth of them. The format is at the top
of src/records.stet.

- It stands any two bytes that are changed, added or removed, or one and the loss of its last tenth.
- It stands scattered damage. Sidecars of a 16 MiB file, made with `-b 512` and `-b 4096`, had one
  byte in 200,000 spoiled at random, with and without that cut, and none of 100 was refused. In
  trials by hand the same held with one byte in 5,000, but with one in 2,000 and the cut, `-b 4096`
  gave out.
- Damage costs only the parity blocks that it touches.
- If too few shards are left among all the given sidecars, they're refused with exit code 2.
- It guards against accidents, and not against tampering. It isn't signed, so whoever can replace it
  can choose the repaired file, and a forged guide can make good blocks count as lost.

Old sidecars, from before there were shards, still work, alone or beside new ones for the same file
and block size. Alone, an old one needs one of its two copies of the checksums to be untouched.
Versions of `mend` from before there were shards can't use a new sidecar by itself.

### Inputs
Inputs have to be regular files. One that has a sector that can't be read, or that changes while
it's read, ends the run with exit code 2, and isn't counted as damage. If `-o -` had begun to send,
the reader has had the start of the original, and no wrong byte. A copy's change may be noticed only
after the last byte, and a sidecar's change that spoils no block may go unnoticed.

`-` is accepted only after `repair -o`. For a file of that name, write `./-`.

### Outputs
An output has to be a new file, in a folder that you can read. Of two runs with the same output, at
most one keeps it, and the second to start may be refused as busy. On a disk that has neither an
exclusive rename nor hard links, a save could replace a file that arrives in the last instant.

A salvage's name has to be new too, and to differ from the `-o` name by more than case. Any other
trouble with it, such as a missing or locked folder or a full disk, counts only if it's needed. You
then get the report that you'd have had without `--salvage`, a message and exit code 2.

An output is written as a hidden file, such as `.out.19f79b1921bbcfff.saving~` for `out`. Any abrupt
end can leave that behind, and the next run that creates the output clears it. It may hold good
blocks. To give it as a copy, rename it or choose another output, or else the run is refused.

### Privacy
An output is as private as its inputs. With umask 022 and one group, a file of mode 600 gives 600,
640 gives 640, and 444, 644 and 755 give 644. The umask applies to the output's owner too. Only the
files' owners, groups and modes count, so an input that relies on an access control list or a
private folder can give an output that more people can read. A disk that would expose an output, as
a FAT stick may, is refused with exit code 2.

### Redirecting into an input
You can redirect either stream into any file that isn't an input, even with `>> other`, and that
file's mode is your own affair. A run is refused with exit code 2 if standard output or standard
error is one of its inputs, as after `>> COPY`. If it's standard error, nothing is printed. If a
stream or an input can't be looked at, as under a strict security policy, the run goes on, and a
report or a message can then be added to that input.

The standard output of `-o -` has a stricter guard. Before the search, it's compared with the copies
and sidecars that were opened. The run is refused if it's one of them, or if that can't be found
out, even for a pipe or some other file. It then exits with 2, and sends and salvages nothing. Only
a system that has no /dev/stdout at all is let off. Standard error has no such guard, so `2>&1` may
add the refusal to a copy.

NOTES.md has the finer rules, including the search's exceptions for bytes that were made on purpose.
