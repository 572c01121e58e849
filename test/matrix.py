"""Plays a matrix on a pseudo-terminal, for a built program to use as its device."""

import os
import pty
import select
import subprocess
import tempfile
import time
import tty

QUESTION = "ROUT:CLOS?"
OPEN_ALL = "ROUT:OPEN:ALL"


class Matrix:
    def __init__(self):
        self.port, self.terminal = pty.openpty()
        tty.setraw(self.terminal)
        self.device = os.ttyname(self.terminal)
        self.closed = set()  # A relay is written as in a command, such as "1!2".
        self.welded = set()
        self.times = {}  # When each line last arrived.

    def say(self, data):
        while data:
            data = data[os.write(self.port, data) :]

    def answer(self):
        """Answers in pieces, as a serial line does."""
        line = f"(@{','.join(self.closed)})\r\n".encode()
        for piece in [line[:1], line[1:-2], line[-2:-1], line[-1:]]:
            self.say(piece)
            time.sleep(0.002)

    def obey(self, line, reply):
        self.times[line] = time.monotonic()
        if line == QUESTION:
            self.answer() if reply is None else self.say(reply)
        elif line == OPEN_ALL:
            self.closed &= self.welded
        elif line.startswith("ROUT:OPEN (@"):
            self.closed -= {line[12:-1]} - self.welded
        elif line.startswith("ROUT:CLOS (@"):
            self.closed.add(line[12:-1])

    def has_input(self, seconds):
        return select.select([self.port], [], [], seconds)[0]

    def run(self, command, reply=None, signal_after=(None, None), received=b""):
        """Returns the exit code, the lines that the matrix got, and what the program printed.

        `reply` takes the place of each answer. `signal_after` is a line and the signal that the
        program then gets, after which the matrix is silent. `received` is a line's start that the
        matrix already has.
        """
        last_line, signal = signal_after
        lines = []
        give_up_at = time.monotonic() + 60
        with tempfile.TemporaryFile("w+") as output:
            with subprocess.Popen(command, stdout=output, stderr=output) as process:
                while process.poll() is None or self.has_input(0.05):
                    if time.monotonic() > give_up_at:
                        process.kill()
                    if not self.has_input(0.01):
                        continue
                    *whole, received = (received + os.read(self.port, 4096)).split(b"\n")
                    for line in [line.decode() for line in whole if line]:
                        lines.append(line)
                        if line == last_line:
                            process.send_signal(signal)
                            reply = b""
                        self.obey(line, reply)
            output.seek(0)
            return process.returncode, lines, output.read()
