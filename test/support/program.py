"""Runs the built program."""
import os
import subprocess


def run(*arguments, text=""):
    command = [os.environ["PROGRAM"], *arguments]
    return subprocess.run(command, input=text, stdout=subprocess.PIPE, text=True, check=True).stdout
