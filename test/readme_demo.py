#!/usr/bin/env python3
"""Runs README's commands for the demo, and checks that they print what README shows."""

import re
import subprocess
import tempfile

from app import readme

[commands] = re.findall(r"```sh\n(.*?)```", readme, re.DOTALL)
[shown] = re.findall(r"```text\n(.*?)```", readme, re.DOTALL)

# A folder of its own stands in for tmp/, where an earlier run may have left counts.
with tempfile.TemporaryDirectory() as folder:
    script = commands.replace("tmp/", f"{folder}/tmp/")
    run = subprocess.run(["sh", "-ec", script], capture_output=True, text=True)
    assert run.returncode == 0 and run.stdout.endswith(shown), run
