# Notes

## Open questions
- Should a repair that can't be completed still write what it found? For now it writes no file, so that a file with holes can't be mistaken for the real one.

## Rules that must always hold
1. My damaged copy is never altered, and nor is any other file that I already have.
2. A repair is called complete, and a repaired copy appears, only if the whole file's checksum matches.
3. A block whose bytes are still somewhere in my copy uses up no parity, wherever it has moved.
4. Any N good parity blocks mend any N lost blocks.
5. If I'm told that N more parity blocks are needed, then N are enough and fewer aren't.
6. The search reads my copy about once, whatever the damage is.
