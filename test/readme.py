#!/usr/bin/env python3
"""Runs the built program, $PROGRAM, on README.md's first plan, just as that page shows."""
import os
import pathlib
import re
import subprocess
import textwrap

readme = (pathlib.Path(__file__).parent.parent / "README.md").read_text(encoding="utf-8")
blocks = re.findall(r"(?:^    .*\n)+", readme, re.MULTILINE)
plan, commands, report = (textwrap.dedent(block) for block in blocks[:3])
assert commands == "stet build\ntmp/main plan.json\n", commands

pathlib.Path("plan.json").write_text(plan, encoding="utf-8")
run = subprocess.run([os.environ["PROGRAM"], "plan.json"], encoding="utf-8", capture_output=True)
assert (run.returncode, run.stdout, run.stderr) == (0, report, ""), run
