#!/usr/bin/env python3
"""Runs each command that README.md shows after a $, and compares what it prints with the README."""
import os
import re
import subprocess
import textwrap

with open("README.md") as file:
    examples = re.findall(r"^    \$ (tmp/noise|cat) (.*)\n((?:\n*    [^$].*\n)+)", file.read(), re.M)

assert examples, "README.md has no examples"
for program, arguments, shown in examples:
    command = ["cat" if program == "cat" else os.environ["PROGRAM"], *arguments.split()]
    printed = subprocess.check_output(command, stderr=subprocess.STDOUT, text=True)
    assert printed == textwrap.dedent(shown), f"{program} {arguments} printed:\n{printed}"
