# Notes

## Open questions
None.

## Rules that must always hold
1. No run with valid options alters or removes its own inputs. Nor does it alter any other file that I already have, except that it clears a killed run's hidden file for the same output, and writes to what I redirect it into.
2. A repair is called complete, and a repaired copy appears, only if the whole file's checksum matches.
3. A block whose bytes are still somewhere in one of my copies, or in all of them laid end to end, uses up no parity, wherever it has moved.
4. Any N good parity blocks mend any N lost blocks.
5. If I'm told that N more parity blocks are needed, then N are enough and fewer aren't.
6. The search reads each copy about once, whatever the damage is.
7. An output's mode lets nobody else read it whom an input's mode kept out. The mode of a file that I redirect `-o -` into is my own affair.
8. Two bad bytes never cost me a whole sidecar, if it has shards, as all new ones do.
9. The sidecars that I already have still mend all that they did.
10. Adding a copy at the end never makes me need more parity.
11. Every byte of a salvaged file is the original's, or is a zero in a range that the report calls lost.
12. A complete repair sends just the bytes that it would have written to a file.
13. Adding `--salvage` with a free, valid name never costs me a repair or a report, unless its hidden file is an input, or an input fails.
14. On a system that has /dev/stdout, no failed look lets `-o -` send a byte into one of its inputs.

## Other rules
- An incomplete repair leaves nothing under the `-o` name. With `-o -` it sends nothing, since no byte is sent until the whole file's checksum has matched (rule 2).
- Once its options are understood, every command first refuses, with exit code 2 and no output, if standard output or standard error is a regular file among its inputs, as after `>> COPY` (rule 1). If standard error is one, nothing is printed. The run goes on if a look fails: on a system that has no /dev/stdout and /dev/stderr or won't show them, or for an input whose path the run can't follow. That includes a link out of a folder that was wrongly given as an output. A report or a message may then be added to an input, even by `-o -` if the input is standard error.
- `-o -` looks at standard output again, once its copies and sidecars are open and before the search (rule 14). It's refused if standard output is one of those open files. If that can't be found out, it's refused with the reason, whatever standard output is. Either refusal has exit code 2, sends nothing and salvages nothing.
- Only a system that has no /dev/stdout at all is let off that second look. It's taken at its word if it says that the name itself isn't there. A /dev/stdout that leads nowhere, as without /proc, is a failed look.
- Any other file can be standard output or standard error, so `-o - >> other` is allowed.
- An input that changes or can't be read once sending has begun ends the run with exit code 2. What was sent is then the start of the original, with no wrong byte. A sidecar's change that spoils no block may go unnoticed, and a copy's change may be noticed only after the last byte.
- With `-o -`, the report comes after the last byte, and there's none if the sending fails. A report that can't be printed gives the same exit code as it does on standard output.
- A block is credited to the first copy that holds all of it, even if a later one has it in place. It's `found across a join` only if no one copy holds it. Every copy is read, even if the earlier ones had every block.
- More copies than the system lets a program have open, or over 64 PiB of them, are refused with exit code 2.
- The salvaged file is an output like any other. Its name is refused at the start if it's taken, can't be a file's, or is the `-o` name. Names in one folder that differ only in case, or in how an accent is encoded, count as one name on every disk. Any other trouble with it, such as a folder that's missing or can't be entered, counts only if it's needed.
- If the salvaged file can't be created or stored, the report is the one that I'd get without `--salvage`, on the same stream. The message follows it, and the exit code is 2, even if the report can't be printed. If only the sync of its folder failed, the file stays, though that report says that none was written. An input that changes or fails gives no report.
- A block that no longer has its checksum when it's salvaged counts as a copy that has changed.
- A sidecar guards against accidents, and tampering is out of scope. It isn't signed, so whoever can replace it can choose the repaired file, and a forged guide can make good blocks count as lost.
- An output's name has to be free when the work starts and when it ends. Of two runs with the same output, at most one keeps it. The second to start may be refused as busy, with exit code 2.
- If an input, by any name or link, is the hidden file of the run's `-o` or `--salvage` name, the run is refused at the start with exit code 2, even if the salvage wouldn't be needed. It changes nothing, names that input, and says to rename it or choose another output.
- An output's folder has to be readable.
- An output's owner gets the rights to read and write it, less the umask. Its group and others get only those rights of mode 666, less the umask, that every input gives them. A repair's inputs are all its copies and sidecars, even those that gave nothing. The unfinished output is never more open than the finished one.
- Only owners, groups and modes count for privacy. A disk that would give an output a mode that breaks rule 7 is refused with exit code 2.
- If an output's group isn't an input's, its group and others get only what that input gives to both. If an input belongs to someone else, who can't read it, only the output's owner can read the output.
- Inputs have to be regular files, with no bytes past their stated size. Any other is refused with exit code 2 and no output. An input that has a sector that can't be read, or that changes while it's read, ends the run with exit code 2, and isn't counted as damage. A change is judged by the file's size and time, and `protect` also refuses a file that gave different bytes in its several readings.
- The usual block size is the smallest power of two that's at least 64, is at least four times the square root of the file's size, and gives at most 32,768 blocks. A share of parity is rounded up to a whole block.
- A sidecar's checksums may come from any of the sidecars that are given: from enough different shards among them all, or from one whole copy in an old one. With less than that, they're refused with exit code 2.
- With one byte in 200,000 spoiled at random, and its last tenth cut off or not, at most 1 new sidecar in 100 is refused.
- With the default options, the sidecar of a file of 16 MiB or more is at most a twentieth larger than an old one.
- An old sidecar's record may hold any bytes, even a marker or a whole record. If that outer record is damaged, what's inside is read as records. Once false sizes have cost four passes over a sidecar, a record that holds a marker may count as damaged. Both need bytes made on purpose, and a new sidecar masks such bytes in its checksums and parity.
- The checksums with the most surviving copies say which file is meant, and records of any other file or block size count as damage. Shards count as a copy for each end that they'd fill, or as one if they're merely enough. A tie is refused, and so is a sidecar that has no good record for that file. A parity block that's given twice counts once.
- One surviving block stands in for all blocks with the same bytes. If none survives, each takes a parity block of its own.
- Where rolling checksums match other bytes more often than once in a block's length, some matches aren't tried, and a block that has moved there may take parity. That needs bytes made on purpose, and there rule 6 comes before rule 3. In more than 4 MiB of such bytes, which matches are tried can depend on how the cores share the work, so two runs may differ, with or without another copy (rule 10).
- A block that isn't at its own offset is reported at the first place in its copy that has it, except that a short last block is looked for at that copy's very end first.
- If the SHA-256 doesn't match and parity was used, the report asks for a new sidecar in place of the old ones. Spare parity blocks aren't tried.
- A guide that's damaged, or was made for another file, is ignored. A file that has only a guide isn't a sidecar.
- An output's whole size is set aside on the disk when the work starts. If there's no room for a repair, or even for an empty file, too little parity is still reported, with exit code 1, and the salvage is still tried.
- A run that gets SIGINT, SIGTERM or SIGHUP removes its unfinished output, and ends by that signal. Any abrupt end, such as SIGKILL, SIGQUIT, a second Ctrl-C, a power cut or exit code 102, can leave a hidden file beside the output. The next run that creates that output clears it, unless it's an input.
- The report's offsets are the original's, count from 0, and include both ends.
