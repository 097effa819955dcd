#!/usr/bin/env python3
"""Runs each example in README.md with the built program, $PROGRAM, and compares what it prints with
the text that follows it there. A text that starts with ... is just the end of the output."""
import os
import re
import shutil
import subprocess
from pathlib import Path

PROJECT = Path(__file__).resolve().parent.parent

shutil.copytree(PROJECT / "samples", "samples")
Path("tmp").mkdir()
Path("tmp/papertape").symlink_to(os.environ["PROGRAM"])

readme = (PROJECT / "README.md").read_text()
examples = re.findall(r"```sh\n(.*?)```\n```text\n(.*?)```", readme, re.DOTALL)
assert len(examples) == readme.count("```sh") > 0, "each example needs its output"
for commands, shown in examples:
    run = subprocess.run(["sh", "-ec", commands], capture_output=True, timeout=50)
    assert (run.returncode, run.stderr) == (0, b""), (commands, run.returncode, run.stderr)

    # A report ends with a blank line, which README.md leaves out.
    printed, expected = run.stdout.decode(), shown.removeprefix("...") + "\n"
    assert printed.endswith(expected) if shown.startswith("...") else printed == expected, printed
