"""Runs the built program, $PROGRAM, for the scripts here and in slow/."""
import os
import subprocess


def run(letters, arguments, exit_codes=(0,), timeout=None):
    """The report on a genome that's given on standard input."""
    done = subprocess.run([os.environ["PROGRAM"], "-", *arguments.split()],
                          input=letters, capture_output=True, text=True, timeout=timeout)
    assert done.returncode in exit_codes, done
    return done.stdout
