#!/usr/bin/env python3
# A run of $PROGRAM that's asked to stop does so by that signal, and leaves no file behind.
import os
import signal
import subprocess
import time
from pathlib import Path

from helpers import mend, program

Path("small").write_bytes(b"some bytes")
mend("protect small -o side")

# This takes no room on the disk, and minutes to read.
with open("huge", "wb") as file:
    file.truncate(1 << 40)

names = set(os.listdir())
for command in ["protect huge -o out -p 1", "repair huge side -o out"]:
    for stop in [signal.SIGINT, signal.SIGTERM, signal.SIGHUP]:
        signal.signal(stop, signal.SIG_DFL)  # A child would go on ignoring it, if this script did.
        run = subprocess.Popen([program, *command.split()], stderr=subprocess.PIPE)
        try:
            while set(os.listdir()) == names and run.poll() is None:
                time.sleep(0.01)
            time.sleep(0.1)
            run.send_signal(stop)
            _, complaint = run.communicate(timeout=20)
        finally:
            run.kill()

        assert (run.returncode, complaint) == (-stop, b""), (command, run.returncode, complaint)
        assert set(os.listdir()) == names, (command, stop, os.listdir())
