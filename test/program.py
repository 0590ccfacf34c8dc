"""Runs the built program, $PROGRAM."""
import os
import subprocess
from tempfile import TemporaryDirectory

PLAN, NO_PLAN = 0, 1


def run(farm):
    """The farm's sheets are sound, so any other exit code is a fault."""
    with TemporaryDirectory() as folder:
        command = [os.path.abspath(os.environ["PROGRAM"]), *farm.save(folder)]
        outcome = subprocess.run(command, cwd=folder, capture_output=True, text=True)
    assert outcome.returncode in (PLAN, NO_PLAN), outcome
    return outcome
