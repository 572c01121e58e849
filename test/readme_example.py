#!/usr/bin/env python3
"""Adds the package to a new program, with only README's grants, and tests README's example there."""

import pathlib
import re
import subprocess
import tempfile

package = pathlib.Path.cwd()
script, tests = re.findall(r"```stet\n(.*?)```", (package / "README.md").read_text(), re.DOTALL)

with tempfile.TemporaryDirectory() as folder:
    app = pathlib.Path(folder)

    def stet(*args):
        run = subprocess.run(["stet", *args], cwd=app, capture_output=True, text=True)
        return run.returncode, run.stdout + run.stderr

    code, output = stet("new", ".", "tool", "empty")
    assert code == 0, output

    # This asks for the grants, which come next.
    _, added = stet("add", package, "lab/relays")
    grants = (app / "package.stet").read_text()
    grants = grants.replace("may run nothing", "may edit /dev/relay0, /var/lib/relay0")
    (app / "package.stet").write_text(grants.rstrip() + "\n  may use files, Timer, Clock, tasks\n")

    (app / "src/main.stet").write_text(script)
    (app / "src/main.tests").write_text(tests)
    code, output = stet("test")
    assert code == 0, added + output
