#!/usr/bin/env python3
"""Runs each command that README.md shows after a $, with $PROGRAM as tmp/main.

What it writes to standard error and standard output has to be the indented lines below it.
"""

import os
import re
import shlex
import subprocess
import textwrap
from pathlib import Path

PROJECT = Path(__file__).resolve().parent.parent
EXAMPLE = re.compile(r"^    \$ (.*)\n((?:\n?    (?!\$ ).*\n)*)", re.MULTILINE)


def main():
    examples = EXAMPLE.findall((PROJECT / "README.md").read_text())
    assert any("tmp/main" in command for command, _ in examples)
    program = shlex.quote(os.path.abspath(os.environ["PROGRAM"]))
    for command, shown in examples:
        printed = subprocess.check_output(
            command.replace("tmp/main", program),
            shell=True,
            cwd=PROJECT,
            stderr=subprocess.STDOUT,
            text=True,
        )
        assert printed == textwrap.dedent(shown), f"{command} printed:\n{printed}"


if __name__ == "__main__":
    main()
