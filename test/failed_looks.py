#!/usr/bin/env python3
# Runs $PROGRAM with `-o -` under strace, which fails the calls by which it looks at files.
import os
import sys
from pathlib import Path

from helpers import all_files, shell


def under_strace(options, command):
    return shell(f'strace -f -o /dev/null {options} "$PROGRAM" {command}')


def expect_refusal(options, command, message):
    before = all_files()
    run = under_strace(options, command)
    assert all_files() == before, (options, command)
    assert run.returncode == 2 and run.stderr.endswith(f"mend: {message}\n"), run


if shell("strace -o /dev/null true").returncode != 0:
    Path(os.environ["SKIP_FILE"]).write_text("strace can't run here")
    sys.exit()

shell('seq 1 200000 > numbers; mend protect numbers -o side; cp numbers copy')
expect_refusal(
    "-e inject=readlinkat:error=EACCES",
    "repair copy side -o - >> copy",
    'can\'t tell whether standard output is an input: "/dev/stdout": access is denied',
)
expect_refusal(
    "-P copy -e inject=newfstatat:error=EIO:when=1..2",
    "repair copy side -o - >> copy",
    '"copy" is an input, so it can\'t be standard output too',
)

# Each call of each kind is failed in turn: alone, with the next, and with all that follow. The
# system's errors don't all reach the program as they are, and some come out as "missing".
shell('head -c 4000 numbers > small; mend protect small -o small.mend')
command = "repair small small.mend -o -"
before = all_files()
for call in ["readlinkat", "newfstatat", "fstat", "fstatfs", "openat", "openat2"]:
    log = shell(f'strace -f -e trace={call} "$PROGRAM" {command} > /dev/null').stderr
    for n in range(1, log.count(f"{call}(") + 1):
        for when in [n, f"{n}..{n + 1}", f"{n}+"]:
            for error, name in [("EACCES", "small"), ("EIO", "small.mend"), ("ENOENT", "small")]:
                options = f"-e inject={call}:error={error}:when={when}"
                run = under_strace(options, f"{command} >> {name}")
                assert Path(name).read_bytes() == before[name] and run.returncode == 2, run
