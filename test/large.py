#!/usr/bin/env python3
# Runs the built program, $PROGRAM, on files of many batches, and at the most blocks that it allows.
import hashlib
import os
import random
from pathlib import Path

from helpers import mend

rng = random.Random(1)


def expect_repair(original, damaged, block_size, lost):
    """Starts one parity block short, and then makes the one that the report asks for."""
    Path("file").write_bytes(original)
    Path("copy").write_bytes(damaged)
    mend(f"protect file -o side -b {block_size} -p {lost - 1}")
    report = mend("repair copy side -o fixed", code=1).stdout.decode()
    assert "it needs 1 more parity block." in report, report[-500:]
    mend("protect file -o more" + report.split("-o MORE")[1])
    report = mend("repair copy side more -o fixed").stdout.decode()
    assert hashlib.sha256(original).hexdigest() in report
    assert Path("fixed").read_bytes() == original
    assert Path("copy").read_bytes() == damaged
    for name in ["file", "copy", "side", "more", "fixed"]:
        os.remove(name)


# All 32,768 blocks are shuffled with junk between them, and 1,500 of them lose their middles.
original = rng.randbytes(32768 * 3136 - 100)
blocks = [original[at : at + 3136] for at in range(0, len(original), 3136)]
for index in rng.sample(range(32768), 1500):
    blocks[index] = blocks[index][:1000] + blocks[index][2000:]
rng.shuffle(blocks)
expect_repair(original, b"junk!".join(blocks), 3136, lost=1500)

# Nothing is left, so this takes every parity block that there can be.
expect_repair(rng.randbytes(32768 * 64), b"", 64, lost=32768)

# In zeros and short patterns, a block matches at nearly every offset. A search that hashed each of
# those matches would take hours.
mib = 1 << 20
original = rng.randbytes(mib) + bytes(20 * mib) + b"abc" * 8 * mib + rng.randbytes(mib + 5)
expect_repair(original, rng.randbytes(50 * mib) + original[1:], mib, lost=1)

# The first version of the program wrote this same parity and manifest, with no shards and no guide.
# Every part is pinned, since sidecars that exist have to go on working.
rng = random.Random(2)
original = b"".join(rng.randbytes(9 * mib + n) + bytes(mib + n) for n in range(6))
original += rng.randbytes(12345)
Path("file").write_bytes(original)
mend("protect file -o guided")
sidecar = Path("guided").read_bytes()
assert hashlib.sha256(sidecar).hexdigest()[:32] == "f1046236666251fdbf8e5ba1a0d37d38"

# Each end has 58 shards of 1,024 bytes, in records of 1,075. They're masked with their id.
end_size, manifest_size, parity_size = 58 * 1075, 44 + 1921 * 24, 97 * (32768 + 47)
body = b"".join(sidecar[at + 35 :][:1024] for at in range(0, end_size, 1075))[:manifest_size]
body = bytes(byte ^ sidecar[13 + n % 16] for n, byte in enumerate(body))
manifest = sidecar[:8] + b"M" + manifest_size.to_bytes(4, "little") + body
manifest += hashlib.sha256(manifest).digest()[:16]
first_version = manifest + sidecar[end_size:][:parity_size] + manifest
guide = sidecar[2 * end_size + parity_size :]
assert hashlib.sha256(first_version).hexdigest()[:32] == "b4b11aef5eec78f155255c32442f3026"
assert hashlib.sha256(guide).hexdigest()[:32] == "4b0e310e005481cbfc28ab4efc260558"
Path("plain").write_bytes(first_version)
Path("second").write_bytes(first_version + guide)

# The format changes no answer, for a copy with scattered damage that has lost its end.
damaged = bytearray(original[: len(original) * 99 // 100])
for _ in range(25):
    at = rng.randrange(len(damaged))
    damaged[at : at + rng.choice([0, 3000])] = rng.randbytes(rng.choice([0, 3000]))
Path("copy").write_bytes(damaged)
names = ["guided", "plain", "second"]
assert len({mend(f"check file {name}").stdout for name in names}) == 1
assert len({mend(f"repair copy {name} -o {name}.fixed").stdout for name in names}) == 1
assert all(Path(f"{name}.fixed").read_bytes() == original for name in names)
