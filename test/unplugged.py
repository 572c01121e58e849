#!/usr/bin/env python3
"""Runs README's script with no answer time while its matrix is unplugged."""

import subprocess
import tempfile

import readme

with tempfile.TemporaryDirectory() as folder:
    app = readme.App(folder)
    run = subprocess.run([app.build(readme.examples[1])], capture_output=True, text=True)
    assert run.returncode == 1 and str(app.device) in run.stderr, run
    assert not app.device.exists() and not (app.wear / "wear.txt").exists()
