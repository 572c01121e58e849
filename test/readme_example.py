#!/usr/bin/env python3
"""Tests README's example in a new program, and runs it with a pseudo-terminal as its device."""

import signal
import tempfile

from app import App, examples
from matrix import OPEN_ALL, QUESTION, Matrix

_, script, tests = examples
matrix = Matrix()


def run(program, interrupt_at=None):
    """Returns the exit code and the commands. The matrix goes silent at the Ctrl-C."""
    code, lines, _ = matrix.run([program], signal_after=(interrupt_at, signal.SIGINT))
    return code, [line for line in lines if line != QUESTION]


with tempfile.TemporaryDirectory() as folder:
    app = App(folder)
    app.write("src/main.stet", script)
    app.write("src/main.tests", tests)
    app.stet("test")

    # With this answer time, the cleanup takes longer than the 5 s that `as_cleanup` would allow.
    assert script.count("with_answer_time(100ms)") == 1
    program = app.build(script.replace("with_answer_time(100ms)", "with_answer_time(3s)"))
    app.device.symlink_to(matrix.device)

    code, commands = run(program)
    assert (code, len(commands), commands[-1]) == (0, 6, "ROUT:OPEN (@2!1)"), (code, commands)

    result = run(program, interrupt_at="ROUT:CLOS (@1!1)")
    assert result == (-signal.SIGINT, ["ROUT:CLOS (@1!1)", OPEN_ALL]), result
