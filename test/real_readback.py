#!/usr/bin/env python3
"""Runs the built readback demo with a pseudo-terminal as its device, and plays the matrix."""

import os
import pty
import select
import subprocess
import tempfile
import time
import tty

QUESTION = "ROUT:CLOS?"
OPEN_ALL = "ROUT:OPEN:ALL"

matrix, terminal = pty.openpty()
tty.setraw(terminal)
closed = set()
welded = set()
times = {}  # When each line last arrived.


def answer():
    """Answers in pieces, as a serial line does."""
    line = f"(@{','.join(closed)})\r\n".encode()
    for piece in [line[:1], line[1:-2], line[-2:-1], line[-1:]]:
        while piece:
            piece = piece[os.write(matrix, piece) :]
        time.sleep(0.002)


def obey(line, on_question):
    times[line] = time.monotonic()
    if line == QUESTION:
        on_question()
    elif line == OPEN_ALL:
        closed.intersection_update(welded)
    elif line.startswith("ROUT:OPEN (@"):
        closed.difference_update({line[12:-1]} - welded)
    elif line.startswith("ROUT:CLOS (@"):
        closed.add(line[12:-1])


def run(*args, on_question=answer, kill_after=None, received=b""):
    """Returns the exit code, the lines that the matrix got, and what the demo printed."""
    lines = []
    give_up_at = time.monotonic() + 60
    command = [demo, os.ttyname(terminal), f"{folder}/wear", *args]
    with tempfile.TemporaryFile("w+") as output:
        with subprocess.Popen(command, stdout=output, stderr=output) as process:
            while process.poll() is None or select.select([matrix], [], [], 0.05)[0]:
                if time.monotonic() > give_up_at:
                    process.kill()
                if select.select([matrix], [], [], 0.01)[0]:
                    *whole, received = (received + os.read(matrix, 4096)).split(b"\n")
                    for line in [line.decode() for line in whole if line]:
                        lines.append(line)
                        if line == kill_after:
                            process.kill()
                        obey(line, on_question)
        output.seek(0)
        return process.returncode, lines, output.read()


def expect(result, code, lines, printed=""):
    assert result[:2] == (code, lines) and printed in result[2], result


with tempfile.TemporaryDirectory() as folder:
    demo = f"{folder}/demo"
    subprocess.run(["stet", "build", "demo/readback.stet", "-o", demo], check=True)

    # An old answer is waiting unread, whole or in part.
    move = [QUESTION, "ROUT:OPEN (@1!1)", QUESTION, "ROUT:CLOS (@2!1)", QUESTION]
    for count, old in enumerate([b"(@)\n", b"(@)\r\n(@)\r\n(@"], start=1):
        closed = {"1!1"}
        os.write(matrix, old)
        expect(run("switch", "r2:c1"), 0, move, f"r2 to c1: {count} closures")

    expect(run("switch", "r2:c1"), 0, [QUESTION], "r2 to c1: 2 closures")

    # A killed script's answer comes while the next script is starting.
    closed = {"1!1"}
    run("look", on_question=lambda: None, kill_after=QUESTION)
    with subprocess.Popen(["sh", "-c", "sleep 0.1; echo '(@)'"], stdout=matrix):
        expect(run("switch", "r2:c1"), 0, move)

    # A killed script's open lacks its newline, so it's only carried out once that's written.
    closed = {"1!1"}
    result = run("switch", "r2:c1", received=b"ROUT:OPEN (@1!1)")
    expect(result, 0, ["ROUT:OPEN (@1!1)", QUESTION, "ROUT:CLOS (@2!1)", QUESTION])
    assert times["ROUT:CLOS (@2!1)"] - times["ROUT:OPEN (@1!1)"] >= 0.03

    closed, welded = {"1!1"}, {"1!1"}
    expect(run("switch", "r2:c1"), 1, move[:3], "row 1, column 1 is wrongly closed")
    welded = set()

    closed = {"2!1", "1!1"}
    expect(run("look"), 0, [QUESTION], "1!1\n2!1\n")
    expect(run("switch", "r1:c1"), 0, [QUESTION, OPEN_ALL, QUESTION, "ROUT:CLOS (@1!1)", QUESTION])

    closed = {"1!1"}
    expect(run("connect", "r2:c2"), 0, [QUESTION, "ROUT:CLOS (@2!2)", QUESTION], "r2 to c2: 1 clos")
    expect(run("connect", "r2:c1"), 1, [QUESTION], "r1 and r2 can't both be connected to c1")
    expect(run("disconnect", "r2:c2", "r3:c2"), 0, [QUESTION, "ROUT:OPEN (@2!2)", QUESTION])
    assert closed == {"1!1"}

    for bad in [b"", b"ERROR\n", b"(@)"]:
        reply = lambda: os.write(matrix, bad)
        expect(run("switch", "r2:c1", on_question=reply), 1, [QUESTION], "no answer from")
        expect(run("switch", on_question=reply), 1, [QUESTION, OPEN_ALL], "no answer from")

    # This answer is far longer than a terminal's buffer.
    relays = [f"{row}!{column}" for column in range(1, 101) for row in range(1, 101)]
    closed = set(relays)
    expect(run("look"), 0, [QUESTION], "\n".join(relays))
    expect(run("disconnect", "r2:c2"), 0, [QUESTION, "ROUT:OPEN (@2!2)", QUESTION])

    unplugged = f"{folder}/unplugged"
    gone = subprocess.run([demo, unplugged, f"{folder}/wear", "look"], capture_output=True)
    assert gone.returncode == 1 and not os.path.exists(unplugged), gone
