#!/usr/bin/env python3
"""Runs the examples in README.md, and checks the rows that it shows of each input file."""
import os
import re
import subprocess
import textwrap
from pathlib import Path

PROJECT = Path(__file__).resolve().parent.parent


def blocks():
    """Yields each indented block, with the paragraph that comes before it."""
    pattern = r"((?:^\S.*\n)+)\n((?:^    .*\n(?:\n(?=    ))?)+)"
    for paragraph, block in re.findall(pattern, (PROJECT / "README.md").read_text(), flags=re.M):
        yield paragraph, textwrap.dedent(block)


if __name__ == "__main__":
    output, files_shown, outputs_shown = None, 0, 0
    for paragraph, block in blocks():
        if output is not None:
            assert block in output, block
            output, outputs_shown = None, outputs_shown + 1
        elif command := re.search(r"^tmp/convoy (.*)", block, flags=re.M):
            output = subprocess.check_output([os.environ["PROGRAM"], *command[1].split()], cwd=PROJECT, text=True)
        elif link := re.search(r"\((example/\w+\.csv)\)", paragraph):
            assert set(block.splitlines()) <= set((PROJECT / link[1]).read_text().splitlines()), block
            files_shown += 1

    assert (files_shown, outputs_shown) == (3, 4), "an example was added, or is no longer found"
