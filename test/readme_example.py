#!/usr/bin/env python3
"""Tests README's example in a new program, and runs it with a pseudo-terminal as its device."""

import os
import pty
import select
import signal
import subprocess
import tempfile
import time
import tty

import readme

script, _, tests = readme.examples
matrix, terminal = pty.openpty()
tty.setraw(terminal)


def run(program, interrupt_at=None):
    """Plays the matrix, which goes silent at the Ctrl-C. Returns the exit code and the commands."""
    closed, commands, received = set(), [], b""
    give_up_at = time.monotonic() + 60
    with subprocess.Popen([program]) as process:
        while process.poll() is None or select.select([matrix], [], [], 0.05)[0]:
            if time.monotonic() > give_up_at:
                process.kill()
            if not select.select([matrix], [], [], 0.01)[0]:
                continue
            *lines, received = (received + os.read(matrix, 4096)).split(b"\n")
            for line in [line.decode() for line in lines if line]:
                if line != "ROUT:CLOS?":
                    commands.append(line)
                    (closed.add if line.startswith("ROUT:CLOS") else closed.discard)(line[12:-1])
                elif interrupt_at not in commands:
                    os.write(matrix, f"(@{','.join(closed)})\n".encode())
                if line == interrupt_at:
                    process.send_signal(signal.SIGINT)
    return process.returncode, commands


with tempfile.TemporaryDirectory() as folder:
    app = readme.App(folder)
    app.write("src/main.stet", script)
    app.write("src/main.tests", tests)
    app.stet("test")

    # With this answer time, the cleanup takes longer than the 5 s that `as_cleanup` would allow.
    assert script.count("with_answer_time(100ms)") == 1
    program = app.build(script.replace("with_answer_time(100ms)", "with_answer_time(3s)"))
    app.device.symlink_to(os.ttyname(terminal))

    code, commands = run(program)
    assert (code, len(commands), commands[-1]) == (0, 6, "ROUT:OPEN (@2!1)"), (code, commands)

    result = run(program, interrupt_at="ROUT:CLOS (@1!1)")
    assert result == (-signal.SIGINT, ["ROUT:CLOS (@1!1)", "ROUT:OPEN:ALL"]), result
