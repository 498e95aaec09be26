#!/usr/bin/env python3
"""Checks that README.md shows the example design as it is, and that its commands print what it shows."""
import re
import subprocess
from pathlib import Path

project = Path(__file__).resolve().parent.parent
readme = (project / "README.md").read_text(encoding="utf-8")

assert (project / "example" / "bottle.json").read_text(encoding="utf-8") in readme

sessions = re.findall(r"^```console\n\$ (.*?)\n(.*?)^```", readme, re.MULTILINE | re.DOTALL)
assert len(sessions) == readme.count("```console") > 0
for command, shown in sessions:
    printed = subprocess.check_output(
        command.replace("tmp/main", '"$PROGRAM"'), shell=True, cwd=project, encoding="utf-8"
    )
    assert printed == shown, f"{command} prints:\n{printed}"
