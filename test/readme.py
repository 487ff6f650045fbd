#!/usr/bin/env python3
"""Follows README.md's examples, and checks that each command prints what it shows."""
import os
import re
import subprocess
import textwrap

from helpers import contents, write_text

SCRIPT = "demo/walk.txt"


def run(command):
    result = subprocess.run(command, shell=True, stdout=subprocess.PIPE, stderr=subprocess.STDOUT)
    return result.returncode, result.stdout.decode()


os.symlink(os.environ["PROGRAM"], "rooms")
readme = contents(os.path.join(os.path.dirname(__file__), "../README.md")).decode()
script, commands = "", 0

# An example is an indented block, and the line before it says what to do with it.
for lead, indented in re.findall(r"^(\S.*)\n\n((?:\n?    .*\n)+)", readme, re.MULTILINE):
    block = textwrap.dedent(indented)
    if lead.endswith(f"{SCRIPT}:"):
        script += block
        write_text(SCRIPT, script)
    elif "misspelled `table`" in lead:
        write_text(SCRIPT, script.replace("to table", "to tabel"))
        assert run(f"./rooms check {SCRIPT}") == (1, block)
        write_text(SCRIPT, script)
    else:
        assert block.startswith("$ "), block
        for example in re.split(r"^\$ ", block, flags=re.MULTILINE)[1:]:
            command, shown = example.split("\n", 1)
            assert run(command) == (0, shown), command
            commands += 1

assert commands == readme.count("\n    $ ") > 0
