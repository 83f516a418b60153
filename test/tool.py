"""Runs the built program for the scripts in this folder."""
import os
import subprocess

PROGRAM = os.environ["PROGRAM"]


def command_line(shot, command):
    """The words of `command` are separated by spaces."""
    return [PROGRAM, shot, *command.split()]


def conform(shot, command):
    """Returns what the command prints. It has to succeed."""
    return subprocess.check_output(command_line(shot, command), text=True)
