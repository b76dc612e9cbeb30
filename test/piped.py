#!/usr/bin/env python3
# Runs $PROGRAM with `-o -` on real pipes, and on standard outputs that fail or are its inputs.
import os
import random
import signal
import subprocess
from pathlib import Path
from subprocess import PIPE

from helpers import mend, program

rng = random.Random(1)


def start_sending():
    """Returns a run that has begun to send, and has far more left than a pipe holds."""
    command = [program, *"repair copy side -o -".split()]
    run = subprocess.Popen(command, stdout=PIPE, stderr=PIPE, bufsize=0)
    assert run.stdout.read(1) == original[:1]
    return run


# The small blocks are as many as there can be, and have no guide.
original = rng.randbytes(32768 * 2048 - 100)
damaged = b"shift" + original[:5_000_000] + original[5_100_000:-9]
Path("file").write_bytes(original)
Path("copy").write_bytes(damaged)
Path("short").write_bytes(original[:1000])
for block_size in [2048, 32768, 1 << 20]:
    Path("side").unlink(missing_ok=True)
    mend(f"protect file -o side -b {block_size}")
    report = mend("repair copy side -o fixed").stdout
    os.remove("fixed")
    folder_time = os.stat(".").st_mtime_ns
    run = mend("repair copy side -o -")
    assert run.stdout == original and run.stderr == report
    assert os.stat(".").st_mtime_ns == folder_time  # Not even a temporary file was made.

assert mend("repair short side -o -", code=1).stdout == b""

# No name for a copy or a sidecar can be standard output, but any other file can.
os.link("short", "hard")
sidecar = Path("side").read_bytes()
for name in ["copy", "side", "hard"]:
    for mode in ["ab", "r+b"]:
        with open(name, mode) as output:
            run = mend("repair copy side --also short -o -", code=2, stdout=output)
        assert b"is an input" in run.stderr, run.stderr

assert Path("copy").read_bytes() == damaged and Path("side").read_bytes() == sidecar
assert Path("short").read_bytes() == original[:1000]
os.chmod("copy", 0o600)
with open("redirected", "wb") as output:
    os.chmod("redirected", 0o644)
    mend("repair copy side -o -", stdout=output)
assert Path("redirected").read_bytes() == original

# A reader that leaves early ends the run quietly. Any other failure has a message.
with start_sending() as run:
    run.stdout.close()
    assert (run.wait(timeout=60), run.stderr.read()) == (141, b"")

with open("file", "rb") as read_only:
    run = mend("repair copy side -o -", code=2, stdout=read_only)
assert run.stderr.startswith(b'mend: "standard output": '), run.stderr

if os.path.exists("/dev/full"):
    with open("/dev/full", "wb") as full:
        run = mend("repair copy side -o -", code=2, stdout=full)
        assert run.stderr == b'mend: "standard output": the disk is full\n', run.stderr

        # A lost report has the same exit code on either stream.
        assert mend("repair copy side -o -", code=101, stderr=full).stdout == original
        mend("repair copy side -o fixed", code=101, stdout=full)
        mend("repair short side -o -", code=1, stderr=full)
        mend("repair short side -o never", code=1, stdout=full)

reading, writing = os.pipe()
os.close(reading)
assert mend("repair copy side -o -", code=141, stderr=writing).stdout == original

# A salvage that fails has the same exit code, whether or not anyone reads the report.
Path("half").write_bytes(original[: 2 << 20])
mend("repair half side -o - --salvage nowhere/part", code=2, stderr=writing)
mend("repair half side -o never --salvage nowhere/part", code=2, stdout=writing)
mend("repair half side -o never", code=-signal.SIGPIPE, stdout=writing)

# A signal ends a run whose reader has stalled.
for stop in [signal.SIGINT, signal.SIGTERM, signal.SIGHUP]:
    signal.signal(stop, signal.SIG_DFL)  # A child would go on ignoring it, if this script did.
    with start_sending() as run:
        run.send_signal(stop)
        assert (run.wait(timeout=20), run.stderr.read()) == (-stop, b""), stop

# A copy changes while the reader waits, and keeps its size and time. No wrong byte is sent.
with start_sending() as run:
    before = os.stat("copy")
    with open("copy", "r+b") as copy:
        copy.seek(3 << 20)
        copy.write(b"a change")
    os.utime("copy", ns=(before.st_atime_ns, before.st_mtime_ns))
    assert run.stdout.readall() == original[1 : 2 << 20]
    assert run.wait(timeout=60) == 2 and b"block 2 has changed" in run.stderr.read()
