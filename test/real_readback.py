#!/usr/bin/env python3
"""Runs the built readback demo with a pseudo-terminal as its device, and plays the matrix."""

import os
import signal
import subprocess
import tempfile

from matrix import OPEN_ALL, QUESTION, Matrix

matrix = Matrix()


def run(*args, **options):
    return matrix.run([demo, matrix.device, f"{folder}/wear", *args], **options)


def expect(result, code, lines, printed=""):
    assert result[:2] == (code, lines) and printed in result[2], result


with tempfile.TemporaryDirectory() as folder:
    demo = f"{folder}/demo"
    subprocess.run(["stet", "build", "demo/readback.stet", "-o", demo], check=True)

    # An old answer is waiting unread, whole or in part.
    move = [QUESTION, "ROUT:OPEN (@1!1)", QUESTION, "ROUT:CLOS (@2!1)", QUESTION]
    for count, old in enumerate([b"(@)\n", b"(@)\r\n(@)\r\n(@"], start=1):
        matrix.closed = {"1!1"}
        matrix.say(old)
        expect(run("switch", "r2:c1"), 0, move, f"r2 to c1: {count} closures")

    expect(run("switch", "r2:c1"), 0, [QUESTION], "r2 to c1: 2 closures")

    # A killed script's answer comes while the next script is starting.
    matrix.closed = {"1!1"}
    run("look", signal_after=(QUESTION, signal.SIGKILL))
    with subprocess.Popen(["sh", "-c", "sleep 0.1; echo '(@)'"], stdout=matrix.port):
        expect(run("switch", "r2:c1"), 0, move)

    # A killed script's open lacks its newline, so it's only carried out once that's written.
    matrix.closed = {"1!1"}
    result = run("switch", "r2:c1", received=b"ROUT:OPEN (@1!1)")
    expect(result, 0, ["ROUT:OPEN (@1!1)", QUESTION, "ROUT:CLOS (@2!1)", QUESTION])
    assert matrix.times["ROUT:CLOS (@2!1)"] - matrix.times["ROUT:OPEN (@1!1)"] >= 0.03

    matrix.closed, matrix.welded = {"1!1"}, {"1!1"}
    expect(run("switch", "r2:c1"), 1, move[:3], "row 1, column 1 is wrongly closed")
    matrix.welded = set()

    matrix.closed = {"2!1", "1!1"}
    expect(run("look"), 0, [QUESTION], "1!1\n2!1\n")
    expect(run("switch", "r1:c1"), 0, [QUESTION, OPEN_ALL, QUESTION, "ROUT:CLOS (@1!1)", QUESTION])

    matrix.closed = {"1!1"}
    expect(run("connect", "r2:c2"), 0, [QUESTION, "ROUT:CLOS (@2!2)", QUESTION], "r2 to c2: 1 clos")
    expect(run("connect", "r2:c1"), 1, [QUESTION], "r1 and r2 can't both be connected to c1")
    expect(run("disconnect", "r2:c2", "r3:c2"), 0, [QUESTION, "ROUT:OPEN (@2!2)", QUESTION])
    assert matrix.closed == {"1!1"}

    for bad in [b"", b"ERROR\n", b"(@)"]:
        expect(run("switch", "r2:c1", reply=bad), 1, [QUESTION], "no answer from")
        expect(run("switch", reply=bad), 1, [QUESTION, OPEN_ALL], "no answer from")

    # This answer is far longer than a terminal's buffer.
    relays = [f"{row}!{column}" for column in range(1, 101) for row in range(1, 101)]
    matrix.closed = set(relays)
    expect(run("look"), 0, [QUESTION], "\n".join(relays))
    expect(run("disconnect", "r2:c2"), 0, [QUESTION, "ROUT:OPEN (@2!2)", QUESTION])

    unplugged = f"{folder}/unplugged"
    gone = subprocess.run([demo, unplugged, f"{folder}/wear", "look"], capture_output=True)
    assert gone.returncode == 1 and not os.path.exists(unplugged), gone
