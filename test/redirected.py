#!/usr/bin/env python3
# Runs $PROGRAM with its standard output or standard error redirected into its own inputs.
import os
from pathlib import Path

from helpers import all_files, shell


def expect_refusal(line, name):
    """`name` is the input that the message names, or None if nothing may be printed."""
    before = all_files()
    run = shell(line)
    assert all_files() == before, line
    message = f'mend: "{name}" is an input, so it can\'t be standard output too\n' if name else ""
    assert (run.returncode, run.stdout, run.stderr) == (2, "", message), (line, run)


shell("seq 1 200000 > numbers; head -c 1000000 numbers > short")
shell("mend protect numbers -o numbers.mend")
expect_refusal("mend check short numbers.mend >> short", "short")
expect_refusal("mend repair short numbers.mend -o - 2>> short", None)
expect_refusal("mend repair short numbers.mend -o - >> short 2>&1", None)
expect_refusal("mend protect numbers -o more >> numbers", "numbers")

# Each input of each command is tried as each stream, by each kind of name. That's the first thing
# to be refused, whatever else is wrong with the run.
os.link("numbers.mend", ".out.19f79b1921bbcfff.saving~")
commands = [
    ("protect {} -o new", "numbers"),
    ("protect {} -o short", "numbers"),
    ("protect {} -o new --first-parity 32767 -p 2", "numbers"),
    ("check {} numbers.mend", "short"),
    ("check numbers {}", "numbers.mend"),
    ("check missing numbers {}", "numbers.mend"),
    ("check short/x . numbers.mend --also numbers --also {}", "short"),
    ("repair {} numbers.mend -o new", "numbers"),
    ("repair {} numbers.mend -o new --salvage part", "short"),
    ("repair {} numbers.mend -o new --salvage numbers", "short"),
    ("repair numbers {} -o out", "numbers.mend"),
    ("repair numbers numbers.mend {} -o -", "short"),
    ("repair numbers numbers.mend --also {} -o - --salvage part", "short"),
]
for command, file in commands:
    os.link(file, "hard")
    os.symlink(file, "soft")
    for given, target in [(file, file), (f"./{file}", "hard"), ("hard", "soft"), ("soft", file)]:
        line = f"mend {command.format(given)}"
        for redirection in [">> {}", "1<> {}"]:
            expect_refusal(f"{line} {redirection.format(target)}", given)
        for redirection in ["2>> {}", "2<> {}", ">> {} 2>&1"]:
            expect_refusal(f"{line} {redirection.format(target)}", None)
    os.remove("hard")
    os.remove("soft")

expect_refusal("mend check short numbers.mend >> short 2>> numbers.mend", None)

# Any other file can be either stream, and so can an input that isn't a regular file.
original = Path("numbers").read_text()
run = shell("mend repair numbers numbers.mend -o -")
Path("other").write_text("kept\n")
assert shell("mend repair numbers numbers.mend -o - >> other 2>> log").returncode == 0
assert Path("other").read_text() == f"kept\n{original}" and Path("log").read_text() == run.stderr
assert "isn't a regular file" in shell("mend check /dev/null numbers.mend > /dev/null").stderr
assert "isn't a regular file" in shell("mend check /dev/stderr numbers.mend").stderr
