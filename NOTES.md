# Notes

## Open questions
None.

## Rules that must always hold
1. No run with valid options alters or removes its own inputs. Nor does it alter any other file that I already have, except that it clears a killed run's hidden file for the same output, and writes to what I redirect it into. On a system that has /dev/stdout, no failed look lets `-o -` send a byte into one of its inputs.
2. A repair is called complete, and a repaired copy appears, only if the whole file's checksum matches.
3. A block whose bytes are still somewhere in one of my copies, or in all of them laid end to end, uses up no parity, wherever it has moved.
4. Any N good parity blocks mend any N lost blocks.
5. If I'm told that N more parity blocks are needed, then N are enough and fewer aren't.
6. The search reads each copy about once, whatever the damage is.
7. An output's mode lets nobody else read it whom an input's mode kept out. The mode of a file that I redirect `-o -` into is my own affair.
8. Two bad bytes never cost me a whole sidecar, if it has shards, as all new ones do.
9. The sidecars that I already have still mend all that they did.
10. Adding a copy at the end never makes me need more parity.
11. Every byte of a salvaged file is the original's, or is a zero in a range that the report calls lost.
12. A complete repair sends just the bytes that it would have written to a file.
13. Adding `--salvage` with a free, valid name never costs me a repair or a report, unless its hidden file is an input, or an input fails.

## Other rules
These add to what SPEC.md and README.md say.

- **Redirected streams.** A stream that's a regular file among the inputs is the first thing to be refused once the options are understood (rule 1). That look fails, and the run goes on, if the system has no /dev/stdout and /dev/stderr or won't show them, or if an input's path can't be followed, as with a link out of a folder that was wrongly given as an output. For the second look of `-o -`, a system that says that the name /dev/stdout isn't there is believed, but one that leads nowhere, as without /proc, is a failed look.
- **Hidden files.** If an input, by any name or link, is the hidden file of the `-o` or `--salvage` name, the run is refused at the start with exit code 2, even if the salvage wouldn't be needed, and the message names that input. A run that gets SIGINT, SIGTERM or SIGHUP removes its hidden file, and ends by that signal. SIGKILL, SIGQUIT, a second Ctrl-C, a power cut and exit code 102 can leave it.
- **Privacy.** An output's owner may read and write it, and its group and others get only those rights of mode 666 that every input gives them, all less the umask. A repair's inputs are all its copies and sidecars, even those that gave nothing. If the output's group isn't an input's, its group and others get only what that input gives to both. If an input belongs to someone else, who can't read it, only the output's owner can read the output. The unfinished output is never more open than the finished one.
- **Salvage.** The salvaged file is an output like any other. Its name is refused at the start if it's taken, can't be a file's, or is the `-o` name, and on every disk two names in one folder count as one if they differ only in case or in how an accent is encoded. If it can't be saved, the message follows the report, and the exit code is 2 even if the report can't be printed. If only the sync of its folder failed, the file stays, though the report says that none was written. An input that changes or fails gives no report, and a block that no longer has its checksum counts as such a change.
- **Saving.** An output's name has to be free when the work starts and when it ends, and its whole size is set aside at the start. If there's no room for a repair, or even for an empty file, too little parity is still reported, with exit code 1, and the salvage is still tried.
- **Inputs.** An input with bytes past its stated size is refused with exit code 2, and so are more copies than can be open, or over 64 PiB of them. Every copy is read, even if the earlier ones had every block. A change is judged by the file's size and time.
- **The report.** Its offsets are the original's, count from 0, and include both ends. A block is credited to the first copy that holds it even if a later one has it in place. If it isn't at its own offset there, it's reported at the first place that has it, except that a short last block is looked for at that copy's very end first. With `-o -`, the report comes after the last byte, and there's none if the sending fails.
- **Blocks with the same bytes.** One that survives stands in for them all. If none survives, each takes a parity block of its own.
- **A wrong checksum.** If the SHA-256 doesn't match and parity was used, the report asks for a new sidecar in place of the old ones. Spare parity blocks aren't tried.
- **Default sizes.** The usual block size is the smallest power of two that's at least 64, is at least four times the square root of the file's size, and gives at most 32,768 blocks. A share of parity is rounded up to a whole block. With the default options, the sidecar of a file of 16 MiB or more is at most a twentieth larger than an old one.
- **Which file the sidecars mean.** The checksums may come from enough different shards among all the sidecars, or from one whole copy in an old one. Those with the most surviving copies say which file is meant, and records of any other file or block size count as damage. Shards count as a copy for each end that they'd fill, or as one if they're merely enough. A tie is refused, and so is a sidecar that has no good record for that file. A guide that's damaged, or was made for another file, is ignored, and a file that has only a guide isn't a sidecar.
- **Scattered damage.** With one byte in 200,000 spoiled at random, and its last tenth cut off or not, at most 1 new sidecar in 100 is refused.
- **A sidecar's bytes that were made on purpose.** An old sidecar's record may hold a marker or a whole record, which a new one masks in its checksums and parity. If that outer record is damaged, what's inside is read as records. Once false sizes have cost four passes over a sidecar, a record that holds a marker may count as damaged.
- **A copy's bytes that were made on purpose.** Where rolling checksums match other bytes more often than once in a block's length, some matches aren't tried, and a block that has moved there may take parity. There rule 6 comes before rule 3. In more than 4 MiB of such bytes, which matches are tried can depend on how the cores share the work, so two runs may differ, with or without another copy (rule 10).
