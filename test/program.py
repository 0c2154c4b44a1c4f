"""Runs the built program for the scripts in this folder."""
import os
import subprocess
from typing import NamedTuple


class Result(NamedTuple):
    exit_code: int
    output: list[str]  # The lines of standard output.
    errors: list[str]  # The lines of standard error.

    @property
    def reports(self):
        """What a sort said of the lines that it set aside or left out."""
        return self.errors[:-1]

    @property
    def counts(self):
        return self.errors[-1]


def run(*arguments, input="", timeout=None):
    # The streams are bytes, since in text mode Python would change a CR to an LF.
    command = [os.environ["PROGRAM"], *arguments]
    process = subprocess.run(command, input=input.encode(), capture_output=True, timeout=timeout)
    return Result(process.returncode, whole_lines(process.stdout), whole_lines(process.stderr))


def whole_lines(stream):
    """Checks that each line ends in an LF and has no other line break. Returns them without it."""
    *lines, unfinished = stream.decode().split("\n")
    assert not unfinished, f"the last line has no end: {unfinished!a}"

    # splitlines knows every character that some program takes for the end of a line.
    hiding = [line for line in lines if line.splitlines() != [line]]
    assert not hiding, f"these lines hide others: {hiding!a}"
    return lines


def as_input(lines):
    return "".join(line + "\n" for line in lines)


def place_in(report):
    """Returns the list's name and the line number that a report begins with, such as ade.txt:3."""
    return report.split(": ")[0]
