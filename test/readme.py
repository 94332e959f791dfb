#!/usr/bin/env python3
"""Runs each block of commands in README.md, and checks that it prints what's shown below it."""
import pathlib
import re
import subprocess

readme = (pathlib.Path(__file__).resolve().parent.parent / "README.md").read_text()
examples = re.findall(r"^```sh\n(.*?)^```\n```text\n(.*?)^```$", readme, re.MULTILINE | re.DOTALL)
assert len(examples) == readme.count("```sh") > 0

for commands, shown in examples:
    run = subprocess.run(["sh", "-c", 'skid() { "$PROGRAM" "$@"; }\n' + commands],
                         stdout=subprocess.PIPE, stderr=subprocess.STDOUT, text=True)
    assert run.stdout == shown, f"{commands}printed\n{run.stdout}"
