# What the scripts share. It has no #! line, so it isn't run as one of them.
import os
import subprocess
from pathlib import Path
from subprocess import PIPE

program = os.environ["PROGRAM"]


def mend(command, code=0, stdout=PIPE, stderr=PIPE):
    """Runs the built program, checks its exit code and returns the run."""
    run = subprocess.run([program, *command.split()], stdout=stdout, stderr=stderr)
    printed = run.stdout and run.stdout[-500:]
    assert run.returncode == code, (command[:200], run.returncode, printed, run.stderr)
    return run


def shell(line):
    """Runs a line of shell, in which `mend` is the built program."""
    script = f'mend() {{ "$PROGRAM" "$@"; }}; {line}'
    return subprocess.run(script, shell=True, capture_output=True, text=True)


def all_files():
    return {name: Path(name).read_bytes() for name in os.listdir()}
