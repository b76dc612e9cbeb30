#!/usr/bin/env python3
# Runs $PROGRAM on 500 copies of a file that has the most blocks allowed, and salvages real files.
import os
import random
import signal
import subprocess
from pathlib import Path

from helpers import mend, program

rng = random.Random(1)


def bytes_read():
    """Counts what this process and its finished children have read, if the system says."""
    stats = Path("/proc/self/io")
    return int(stats.read_text().split()[1]) if stats.exists() else 0


def split(whole):
    """Cuts it into 500 files, of which some are tiny or empty, and returns their arguments."""
    cuts = rng.sample(range(len(whole) - 9), 399)
    cuts = sorted([0, len(whole), *cuts, *(cut + rng.randrange(9) for cut in cuts[:100])])
    for n in range(500):
        Path(f"piece{n}").write_bytes(whole[cuts[n] : cuts[n + 1]])
    return " --also ".join(f"piece{n}" for n in range(500))


# The small blocks are as many as there can be, and have no guide. A large one spans many pieces.
original = rng.randbytes(32768 * 2048 - 100)
Path("file").write_bytes(original)
pieces = split(original)
for block_size in [2048, 32768, 1 << 20]:
    mend(f"protect file -o side{block_size} -b {block_size} -p 0")
    report = mend(f"repair {pieces} side{block_size} -o fixed").stdout.decode()
    assert "there are 500 copies" in report and "found across a join" in report
    assert Path("fixed").read_bytes() == original
    os.remove("fixed")

    # Without its first piece it's short of parity, so the search is all that reads the copies.
    before = bytes_read()
    mend(f"check {pieces.removeprefix('piece0 --also ')} side{block_size}", code=1)
    allowed = len(original) * 65 // 64 + 2 * block_size + 3 * os.path.getsize(f"side{block_size}")
    assert bytes_read() - before < allowed + (1 << 20), (block_size, bytes_read() - before)

# A shifted copy has lost every third stretch of 32 KiB. What's salvaged is mended once those arrive.
kept, missing = bytearray(original), bytearray(len(original))
for at in range(0, len(original), 3 * 32768):
    missing[at : at + 32768], kept[at : at + 32768] = kept[at : at + 32768], bytes(32768)
Path("missing").write_bytes(missing)
pieces = split(b"shift" + kept)
for side in ["side2048", "side32768"]:
    report = mend(f"repair {pieces} {side} -o fixed --salvage=part", code=1).stdout.decode()
    assert f"({len(original) - 683 * 32768} of {len(original)} bytes were salvaged)" in report
    assert Path("part").read_bytes() == kept and not Path("fixed").exists()
    mend(f"repair part {side} --also=missing -o fixed")
    assert Path("fixed").read_bytes() == original
    os.remove("fixed")
    os.rename("part", "kept")

# No spelling of the -o name can be the salvage's.
os.mkdir("sub")
os.symlink("..", "sub/up")
names = set(os.listdir())
for name in ["out", "./out", "sub/../out", "sub/up/out", "sub/up//out", os.path.abspath("out")]:
    for outputs in [["-o", "out", "--salvage", name], ["-o", name, "--salvage", "out"]]:
        run = subprocess.run([program, "repair", "file", "side32768", *outputs], capture_output=True)
        assert run.returncode == 2 and b"the same file" in run.stderr, (outputs, run.stderr)
        assert set(os.listdir()) == names

mend("repair kept side32768 -o out --salvage sub/out", code=1)
assert os.path.getsize("sub/out") == len(original) and set(os.listdir()) == names

# A signal that comes once the salvage has begun leaves it whole or absent, and nothing else.
for stop in [signal.SIGINT, signal.SIGTERM, signal.SIGHUP]:
    Path("sub/out").unlink(missing_ok=True)
    signal.signal(stop, signal.SIG_DFL)  # A child would go on ignoring it, if this script did.
    command = [program, *"repair kept side2048 -o out --salvage sub/out".split()]
    with subprocess.Popen(command, stdout=subprocess.DEVNULL) as run:
        while os.listdir("sub") == ["up"] and run.poll() is None:
            pass
        run.send_signal(stop)

    assert set(os.listdir()) == names
    if os.listdir("sub") == ["up"]:
        assert run.returncode == -stop, run.returncode
    else:
        assert sorted(os.listdir("sub")) == ["out", "up"] and Path("sub/out").read_bytes() == kept
