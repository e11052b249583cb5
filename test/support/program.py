"""Runs the built program."""
import os
import subprocess


def run(*arguments, text=""):
    """Returns the output of a command that has to exit with 0."""
    command = [os.environ["PROGRAM"], *arguments]
    return subprocess.run(command, input=text, stdout=subprocess.PIPE, text=True, check=True).stdout


def compare_arguments(baseline, table):
    return ["compare", table.path] + (["--from", baseline.path] if baseline.path else [])


def run_compare(baseline, table):
    return run(*compare_arguments(baseline, table))


def run_replay(baseline, table, parcels):
    """Returns how a replay of the file `parcels` ended, with its output and its messages."""
    command = [os.environ["PROGRAM"], *compare_arguments(baseline, table), "--parcels", parcels]
    return subprocess.run(command, capture_output=True, text=True)
