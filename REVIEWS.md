# Reviews

## 2027-01-07, at ab7eb0d
One bug was found, in a narrow case. No run gave a wrong byte, a wrong account or a panic.

### Bug: a repair deletes its own copy, if that's what a killed run left behind
A repair that's killed leaves its unfinished output as a hidden file, which has the blocks found so
far. So it's worth giving as a copy. This makes such a file without the kill:

    seq 1 200000 > numbers
    mend protect numbers -o numbers.mend
    head -c 1000000 numbers > .out.19f79b1921bbcfff.saving~
    mend repair .out.19f79b1921bbcfff.saving~ numbers.mend -o out

- **Right:** the copy is still there afterward, whether the run goes ahead or is refused. SPEC.md
  says "The damaged original is never altered", and rule 1 says so of every copy. NOTES.md lets the
  next run clear a leftover away, but here it's one of that run's inputs.
- **Seen:** the report has 122 blocks in place, says "no file was written" and asks for 28 more
  parity blocks, with exit code 1. The copy has been deleted without a word, so the 122 blocks are
  gone and those 28 would mend nothing.
- The same happened after a real `kill -9` of a 1.5 GB repair, where 3,394 good blocks were lost,
  and with `--also LINK` for a symbolic link to the file. A repair that completes deletes it too.
  `check`, or another `-o` name, leaves it alone.

### For the owner to decide
Each of these was seen. They look deliberate, or could fairly be wanted.
1. **One unreadable sector stops everything.** With one EIO injected into a copy's reads, the run
   gave exit code 2 and "the system reported an error", though `--also` named an intact copy and
   `--salvage` was given. A failing disk is a likely source of damaged copies.
2. **An output can be less private than its input.** An input with an ACL that lets in one user and
   keeps out its group shows as mode 640. Its sidecar and repair were a plain 640, which the group
   can read. A 644 file in a 700 folder gave a 644 sidecar outside it.
3. **Messages can be appended to a copy.** `repair COPY S -o - >> COPY 2>&1` is refused, but the
   refusal is added to COPY. `-o - 2>> COPY` and `check COPY S >> COPY` add the report to it.
   `-o - >> other` adds to a file that isn't an input, which is the open question in NOTES.md.
4. **Of two runs with one output, the first to start wins,** where NOTES.md says the first to
   finish. The second is refused at once with "it's busy". So a repair that would have completed was
   refused while one that was short of parity ran, and neither made the output.
5. **One ruined sidecar stops the good ones.** `check COPY good ruined` gives exit code 2. The
   message names the ruined one, so it can be left out.
6. **Lost blocks that are all alike each take parity.** With 4 MiB of noise and then 4 MiB of zeros,
   a copy without the zeros needs 256 parity blocks, though they all have the checksum of zeros.
7. **A `--salvage` name in a missing folder costs the report.** It's found out only after the
   search, and the run then gives exit code 2 without saying how much parity is needed.

### What was tried
- About 6,600 random repairs against a plain model, 560 of them on files of 4 to 14 MiB, with and
  without a guide. They had runs, repeats, markers, odd block sizes, pooled and split copies, and
  parity that was just enough or just short. Each block's fate, the exit codes, the output, `-o -`,
  the salvage and the advice for more parity all matched.
- 27,000 sidecars with 2 or 10 bytes changed, added or removed, some of them sidecars of sidecars.
  Two bytes never cost a sidecar, and every whole parity record was counted.
- `-o -` into closed, full, non-blocking and stalled (130 s) outputs, a socket, a terminal and its
  own input. Signals, and inputs that were changed, cut or replaced during the sending.
- Links, a named pipe, empty files, long and non-UTF-8 names, far-off file times and racing runs.
- Speed: 12 kinds of mostly repetitive 256 MiB file at three block sizes (under 2 s each), 32,768
  lost blocks (11 s), a 1 GiB block, 13,422 pieces (7 s), and 10 GiB down a pipe (29 s).
- Not tried: another user's rights, a FAT or read-only disk, a file larger than memory, old sidecars
  and forged ones.
