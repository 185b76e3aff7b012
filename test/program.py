"""Runs the built program, $PROGRAM, for the scripts in this folder."""
import os
import subprocess


def command(arguments):
    return [os.environ["PROGRAM"], *arguments.split()]


def run(arguments):
    """Returns the finished process, with its stdout and stderr as text. It has to exit with 0."""
    return subprocess.run(command(arguments), check=True, capture_output=True, text=True, timeout=600)
