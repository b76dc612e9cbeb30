# Reviews

## 2027-01-07, at ab7eb0d
One bug was found, in a narrow case. No run gave a wrong byte, a wrong account or a panic.

### Bug: a repair deletes its own copy, if that's what a killed run left behind
A repair that's killed leaves its unfinished output as a hidden file, which has the blocks found so
far. So it's worth giving as a copy. This makes such a file without the kill:

    seq 1 200000 > numbers
    mend protect numbers -o numbers.mend
    head -c 1000000 numbers > .out.19f79b1921bbcfff.saving~
    mend repair .out.19f79b1921bbcfff.saving~ numbers.mend -o out

- **Right:** the copy is still there afterward, whether the run goes ahead or is refused. SPEC.md
  says "The damaged original is never altered", and rule 1 says so of every copy. NOTES.md lets the
  next run clear a leftover away, but here it's one of that run's inputs.
- **Seen:** the report has 122 blocks in place, says "no file was written" and asks for 28 more
  parity blocks, with exit code 1. The copy has been deleted without a word, so the 122 blocks are
  gone and those 28 would mend nothing.
- The same happened after a real `kill -9` of a 1.5 GB repair, where 3,394 good blocks were lost,
  and with `--also LINK` for a symbolic link to the file. A repair that completes deletes it too.
  `check`, or another `-o` name, leaves it alone.

### For the owner to decide
Each of these was seen. They look deliberate, or could fairly be wanted.
1. **One unreadable sector stops everything.** With one EIO injected into a copy's reads, the run
   gave exit code 2 and "the system reported an error", though `--also` named an intact copy and
   `--salvage` was given. A failing disk is a likely source of damaged copies.
2. **An output can be less private than its input.** An input with an ACL that lets in one user and
   keeps out its group shows as mode 640. Its sidecar and repair were a plain 640, which the group
   can read. A 644 file in a 700 folder gave a 644 sidecar outside it.
3. **Messages can be appended to a copy.** `repair COPY S -o - >> COPY 2>&1` is refused, but the
   refusal is added to COPY. `-o - 2>> COPY` and `check COPY S >> COPY` add the report to it.
   `-o - >> other` adds to a file that isn't an input, which is the open question in NOTES.md.
4. **Of two runs with one output, the first to start wins,** where NOTES.md says the first to
   finish. The second is refused at once with "it's busy". So a repair that would have completed was
   refused while one that was short of parity ran, and neither made the output.
5. **One ruined sidecar stops the good ones.** `check COPY good ruined` gives exit code 2. The
   message names the ruined one, so it can be left out.
6. **Lost blocks that are all alike each take parity.** With 4 MiB of noise and then 4 MiB of zeros,
   a copy without the zeros needs 256 parity blocks, though they all have the checksum of zeros.
7. **A `--salvage` name in a missing folder costs the report.** It's found out only after the
   search, and the run then gives exit code 2 without saying how much parity is needed.

### What was tried
- About 6,600 random repairs against a plain model, 560 of them on files of 4 to 14 MiB, with and
  without a guide. They had runs, repeats, markers, odd block sizes, pooled and split copies, and
  parity that was just enough or just short. Each block's fate, the exit codes, the output, `-o -`,
  the salvage and the advice for more parity all matched.
- 27,000 sidecars with 2 or 10 bytes changed, added or removed, some of them sidecars of sidecars.
  Two bytes never cost a sidecar, and every whole parity record was counted.
- `-o -` into closed, full, non-blocking and stalled (130 s) outputs, a socket, a terminal and its
  own input. Signals, and inputs that were changed, cut or replaced during the sending.
- Links, a named pipe, empty files, long and non-UTF-8 names, far-off file times and racing runs.
- Speed: 12 kinds of mostly repetitive 256 MiB file at three block sizes (under 2 s each), 32,768
  lost blocks (11 s), a 1 GiB block, 13,422 pieces (7 s), and 10 GiB down a pipe (29 s).
- Not tried: another user's rights, a FAT or read-only disk, a file larger than memory, old sidecars
  and forged ones.

## 2027-01-07, a second look, at ebb0566
This looked where the review above didn't. It found two small bugs, in which a run is refused
against what NOTES.md says. Neither loses data, and no run gave a wrong byte or a panic.

The bug above is still there, and is worse than these. `protect` has it too: given that hidden file
as its original, it writes the sidecar and deletes the original.

Both cases below start from these files:

    seq 1 200000 > numbers
    mend protect numbers -o numbers.mend
    head -c 1000000 numbers > short

### Bug: a disk with no room for even an empty file costs the report and the salvage
That's a disk that has run out of inodes, or a user who is at a quota of files. No such disk was at
hand, so the error was injected, into the creation of the `-o` file alone:

    strace -f -o /dev/null -P .out.19f79b1921bbcfff.saving~ -e inject=openat2:error=ENOSPC \
      mend repair short numbers.mend -o out --salvage partial

- **Right:** exit code 1, a report that asks for 28 more parity blocks, and `partial`. NOTES.md says
  "If there's no room for a repair, too little parity is still reported, with exit code 1, and the
  salvage is still tried." That's what happens if the same error comes when space is set aside.
- **Seen:** `mend: "out": the disk is full` and exit code 2, with no report and no salvage. It's the
  same with EDQUOT, and with the salvage on another disk.

### Bug: a `--salvage` that isn't needed stops a repair, if its folder is closed to the user
Run this without root's right to override modes:

    mkdir -m 000 locked
    mend repair numbers numbers.mend -o out --salvage locked/partial

- **Right:** the repair completes. NOTES.md refuses that name at the start only if it's taken, can't
  be a file's, or is the `-o` name, and says that any other trouble "counts only if it's needed".
  The repair does complete if the folder is missing or read-only.
- **Seen:** `mend: "locked/partial": access is denied` and exit code 2, with no repair. `-o -` is
  refused too.

### For the owner to decide
1. **With little memory, the time to solve grows with the square of the file's size,** for `-o -` or
   a sidecar that has lost its guide. With 1 GB available, a 3 GB file that had lost 47% took 5 s to
   check, but 34 s to send. Cutting 100 bytes off the sidecar made the check take 30 s. README.md
   names these rounds, of which there's one for each eighth of the memory that the lost blocks fill.
2. **An output folder's default ACL can let in a new reader.** A plain 640 file, protected into a
   folder whose default ACL names another user, gave a sidecar whose ACL lets that user read it.
   Point 2 above is about an input's ACL, and here the input has none.
3. **A drop folder can't take an output.** In a folder of mode 333, where `cp` works, `repair` gives
   "access is denied".
4. **A umask can take away the owner's rights,** where NOTES.md says that the owner can read and
   write an output. Umask 277 gave mode 400, and 777 gave 000.
5. **More things leave the hidden file than NOTES.md lists:** SIGQUIT (`Ctrl-\`), and a thread that
   can't be started (injected). That one exits with 102, which README.md's table doesn't have.

### What was tried
- Old sidecars: 31,000 random repairs, with sidecars from builds of 27816a6, 731f51c and bed5fbe,
  most of them damaged. Today's program gave each old build's exit code, and the right bytes. In the
  5,000 that were short of parity, the advice led to a repair, with old and new sidecars mixed.
- Forged sidecars: 14,000 runs on records that were mostly changed and given good hashes. None
  crashed, hung or completed with other bytes.
- A 30 GB file with 23 GB of memory: `protect` took 39 s and `check` 13 s. With 1.3 GB lost and a
  third moved, `-o -` sent the right bytes in 96 s and 2.8 GB.
- Little memory, by a copy of the binary that read a false /proc/meminfo, as in point 1: 1,200
  random files with 0 to 100 MB available and 1 to 16 cores gave the usual sidecars, reports,
  repairs and salvages. So did one file on up to 256 cores, and without AVX-512 (under valgrind).
- Errors injected into the creating, reserving, writing, syncing, locking and renaming of outputs.
  An output was always whole or absent. If its folder's sync fails, it stays, with exit code 2.
- Read-only and closed folders, limits on open files, file size and address space, closed standard
  streams, `nohup`, stopping and resuming, and a hidden file that's removed during the run.
- Paths through links and `..`, odd names and option values, a file and its sidecar in one archive,
  and `-o -` into deleted, in-memory and hard-linked files. Its guard on inputs held in each.
- Not tried: a real FAT, network or full disk, a container's memory limit, or a second user.
