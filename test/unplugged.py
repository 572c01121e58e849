#!/usr/bin/env python3
"""Runs every script in README and demo/ with its matrix unplugged, in each way that it can be."""

import pathlib
import subprocess
import tempfile

from app import App, examples

scripts = [example for example in examples if "fn main" in example]
demos = sorted(pathlib.Path("demo").glob("*.stet"))
assert scripts and demos
REQUESTS = {"readback.stet": ["switch", "r1:c1"]}


def check(app, name, command, asks):
    def expect_failure(state):
        before = sorted(app.device.parent.glob("*"))
        run = subprocess.run(command, capture_output=True, text=True)
        assert run.returncode == 1 and str(app.device) in run.stderr, (name, state, run)
        assert sorted(app.device.parent.glob("*")) == before, (name, state)
        assert not (app.wear / "wear.txt").exists(), (name, state)

    app.device.parent.rmdir()
    expect_failure("no folder")
    app.device.parent.mkdir()
    expect_failure("nothing there")

    # A link that gives the device a steady name stays behind when it's unplugged.
    app.device.symlink_to("ttyUSB0")
    expect_failure("a broken link")
    app.device.unlink()

    # A plain file takes commands, but can't answer.
    if not asks:
        app.device.write_text("")
        subprocess.run(command, check=True, capture_output=True)
        assert app.device.read_text().startswith("\nROUT:OPEN:ALL\nROUT:CLOS (@1!1)\n"), name


for demo in demos:
    with tempfile.TemporaryDirectory() as folder:
        app = App(folder)
        program = app.folder / "demo"
        subprocess.run(["stet", "build", demo, "--dev", "-o", program], check=True)
        command = [program, app.device, app.wear, *REQUESTS.get(demo.name, [])]
        check(app, demo, command, asks="ReadbackFile" in demo.read_text())

for number, script in enumerate(scripts, start=1):
    with tempfile.TemporaryDirectory() as folder:
        app = App(folder)
        check(app, f"README's script {number}", [app.build(script)], asks="ReadbackFile" in script)
