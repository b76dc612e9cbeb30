#!/usr/bin/env python3
# What $PROGRAM writes is as private as what it read.
import os
from pathlib import Path

from helpers import mend


def mode_of_output(command):
    mend(f"{command} -o out")
    mode = os.stat("out").st_mode & 0o7777
    os.rename("out", "last")
    return f"{mode:o}"


def put(name, contents, mode, group=-1):
    Path(name).unlink(missing_ok=True)
    Path(name).write_bytes(contents)
    os.chown(name, -1, group)
    os.chmod(name, int(mode, 8))


def expect_mode(given, expected, group=-1):
    """Gives that mode to each input of each command in turn, while the others are open to all."""
    secret = b"twenty-four secret bytes"
    put("file", secret, given, group)
    assert mode_of_output("protect link") == expected, given
    assert mode_of_output("protect file") == expected, given
    sidecar = Path("last").read_bytes()
    inputs = {"copy": b"", "side": sidecar, "more": sidecar}
    for chosen in inputs:
        for name, contents in inputs.items():
            put(name, contents, "666")
        put(chosen, inputs[chosen], given, group)
        assert mode_of_output("repair copy side more") == expected, (given, chosen)
        assert Path("last").read_bytes() == secret

    put("more", b"", given, group)
    put("side", sidecar, "666")
    assert mode_of_output("repair copy side --also more") == expected, given


os.symlink("file", "link")
os.umask(0o022)
expect_mode("600", "600")
expect_mode("400", "600")
expect_mode("640", "640")
for given in ["444", "644", "755", "666"]:
    expect_mode(given, "644")

os.umask(0o077)
expect_mode("644", "600")
os.umask(0o002)
expect_mode("664", "664")
expect_mode("644", "644")

# Only root can give a file any group. src/scenes/privacy.tests tries groups on a fake disk too.
if os.geteuid() == 0:
    other = os.stat("last").st_gid + 1
    for given, expected in [("640", "600"), ("604", "600"), ("664", "644")]:
        expect_mode(given, expected, other)

    # Now new files get the folder's group, and not the user's.
    os.chown(".", -1, other)
    os.chmod(".", 0o2700)
    expect_mode("640", "640", other)
    expect_mode("640", "600", other - 1)
