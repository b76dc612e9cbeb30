#!/usr/bin/env python3
# Runs $PROGRAM with its standard output or standard error redirected into its own inputs.
import os
import subprocess
from pathlib import Path


def shell(line):
    script = f'mend() {{ "$PROGRAM" "$@"; }}; {line}'
    return subprocess.run(script, shell=True, capture_output=True, text=True)


def all_files():
    return {name: Path(name).read_bytes() for name in os.listdir()}


def expect_refusal(line, name):
    """`name` is the input that the message names, or None if nothing may be printed."""
    before = all_files()
    run = shell(line)
    assert all_files() == before, line
    message = f'mend: "{name}" is an input, so it can\'t be standard output too\n' if name else ""
    assert (run.returncode, run.stdout, run.stderr) == (2, "", message), (line, run)


shell("seq 1 200000 > numbers; mend protect numbers -o numbers.mend; head -c 1000000 numbers > short")
expect_refusal("mend check short numbers.mend >> short", "short")
expect_refusal("mend repair short numbers.mend -o - 2>> short", None)
expect_refusal("mend repair short numbers.mend -o - >> short 2>&1", None)
expect_refusal("mend protect numbers -o more >> numbers", "numbers")
