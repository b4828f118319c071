"""Runs the built program for the scripts."""
import os
import subprocess

from fairs import write_files


def run_program(*arguments, stdout=subprocess.PIPE):
    command = [os.environ["PROGRAM"], *arguments]
    return subprocess.run(command, stdout=stdout, stderr=subprocess.PIPE, text=True)


def run_fair(fair, *options):
    """Writes the fair's files, and returns the exit code and the output. Nothing may be refused."""
    write_files(fair)
    done = run_program("fair", *options)
    assert done.stderr == "", done.stderr
    return done.returncode, done.stdout
