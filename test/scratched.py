#!/usr/bin/env python3
# A sidecar that $PROGRAM made is still of use after it has travelled the same road as its file.
import os
import random
from pathlib import Path

from helpers import mend

rng = random.Random(1)


def sidecar_of(original, options=""):
    Path("file").write_bytes(original)
    Path("side").unlink(missing_ok=True)
    mend(f"protect file -o side {options}")
    return Path("side").read_bytes()


def changed(contents, offsets):
    spoiled = bytearray(contents)
    for at in offsets:
        spoiled[at] ^= rng.randrange(1, 256)
    return spoiled


def scratched(contents):
    """Each byte has one chance in 200,000 of being changed."""
    offsets, at = [], -1
    while (at := at + 1 + int(rng.expovariate(1 / 200_000))) < len(contents):
        offsets.append(at)
    return changed(contents, offsets)


sidecar = sidecar_of("".join(f"{n}\n" for n in range(1, 200_001)).encode())
for damaged in [changed(sidecar, [100, -100]), changed(sidecar, [100])[:-1]]:
    Path("side").write_bytes(damaged)
    assert b"The copy is intact." in mend("check file side").stdout

Path("side").write_bytes(sidecar[:3000])
mend("check file side", code=2)

original = rng.randbytes(16 << 20)
Path("empty").write_bytes(b"")
for block_size in [512, 4096]:
    sidecar = sidecar_of(original, f"-b {block_size}")
    for kept in [len(sidecar), len(sidecar) * 9 // 10]:
        # Whether a sidecar is refused doesn't depend on the copy, and an empty one is quickest.
        for _ in range(100):
            Path("side").write_bytes(scratched(sidecar)[:kept])
            mend("check empty side", code=1)

        Path("copy").write_bytes(scratched(original))
        mend("repair copy side -o fixed")
        assert Path("fixed").read_bytes() == original
        os.remove("fixed")

# In the first format, this sidecar had 948,779 bytes.
assert len(sidecar_of(original)) <= 948_779 * 21 // 20
