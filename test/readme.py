#!/usr/bin/env python3
"""Runs README.md's commands as they're shown, and checks the output that it quotes."""
import os
import re
import shutil
import subprocess
import textwrap
from pathlib import Path

PROJECT = Path(__file__).resolve().parent.parent
BUILD = "stet build -o tmp/linen"


def indented_blocks(text):
    return [textwrap.dedent(block) for block in re.findall(r"(?:^    .*\n)+", text, re.MULTILINE)]


def run(command):
    """Returns what the command prints, or saves with `>`."""
    printed = subprocess.check_output(command, shell=True, encoding="utf-8")
    _, _, saved = command.partition(" > ")
    return Path(saved).read_text(encoding="utf-8") if saved else printed


def main():
    # This folder stands in for the project's top, after the build.
    shutil.copytree(PROJECT / "example", "example")
    os.makedirs("tmp", exist_ok=True)
    os.symlink(os.environ["PROGRAM"], "tmp/linen")

    output = ""
    for block in indented_blocks((PROJECT / "README.md").read_text(encoding="utf-8")):
        if block.startswith((BUILD, "tmp/linen")):
            output = "".join(run(command) for command in block.splitlines() if command != BUILD)
        else:
            assert block in output, f"the command before this doesn't print it:\n{block}"
    assert output, "README.md has no commands"


if __name__ == "__main__":
    main()
