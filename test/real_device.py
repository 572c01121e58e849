#!/usr/bin/env python3
"""Runs the built demo with a pseudo-terminal as its device, a real disk and real kills."""

import collections
import fcntl
import os
import pty
import re
import select
import subprocess
import tempfile
import time
import tty

ONE_RUN = [
    "ROUT:OPEN:ALL",
    "ROUT:CLOS (@1!1)",
    "ROUT:OPEN (@1!1)",
    "ROUT:CLOS (@2!1)",
    "ROUT:CLOS (@2!2)",
    "ROUT:OPEN (@2!1)",
    "ROUT:OPEN (@2!2)",
]
RELAYS = ["1!1", "1!2", "2!1", "2!2"]
KILLS = 40

matrix, terminal = pty.openpty()
tty.setraw(terminal)
closures = collections.Counter()


def take_commands():
    # The mark comes out after all that the demo wrote, however slow the terminal is.
    os.write(terminal, b"#")
    received = b""
    while not received.endswith(b"#"):
        received += os.read(matrix, 4096)
    commands = [line for line in received[:-1].decode().split("\n") if line]
    closures.update(line[12:-1] for line in commands if line.startswith("ROUT:CLOS"))
    return commands


with tempfile.TemporaryDirectory() as folder:
    demo = f"{folder}/demo"
    subprocess.run(["stet", "build", "demo/main.stet", "-o", demo], check=True)

    def command(device=os.ttyname(terminal)):
        return [demo, device, f"{folder}/wear"]

    def run_and_read_counts():
        output = subprocess.run(command(), check=True, capture_output=True, text=True).stdout
        assert take_commands() == ONE_RUN
        counts = re.findall(r"(\d+) closures, (\d+) unconfirmed", output)
        return [(int(sure), int(unsure)) for sure, unsure in counts]

    assert run_and_read_counts() == [(1, 0), (0, 0), (1, 0), (1, 0)]
    assert run_and_read_counts() == [(2, 0), (0, 0), (2, 0), (2, 0)]

    for device in ["/dev/full", f"{folder}/unplugged"]:
        assert subprocess.run(command(device), capture_output=True).returncode == 1

    # Another process has the lock, so the demo has to stop before it touches the device.
    with open(f"{folder}/wear/wear.lock", "r+") as lock:
        fcntl.lockf(lock, fcntl.LOCK_EX)
        refused = subprocess.run(command(), capture_output=True, text=True)
    assert refused.returncode == 1 and "another script is using" in refused.stderr, refused
    assert take_commands() == []

    # A link in place of the wear file is refused, whether or not its file is there.
    wear_file = f"{folder}/wear/wear.txt"
    os.rename(wear_file, f"{folder}/wear/real.txt")
    for target in ["real.txt", "moved.txt"]:
        os.symlink(target, wear_file)
        refused = subprocess.run(command(), capture_output=True, text=True)
        assert refused.returncode == 1 and "wear.txt" in refused.stderr, refused
        assert take_commands() == [] and os.readlink(wear_file) == target
        os.remove(wear_file)
    os.rename(f"{folder}/wear/real.txt", wear_file)

    # So is a link in place of the lock, and a broken one's file isn't created.
    lock_file = f"{folder}/wear/wear.lock"
    os.rename(lock_file, f"{folder}/wear/real.lock")
    for target in ["real.lock", "moved.lock"]:
        os.symlink(target, lock_file)
        refused = subprocess.run(command(), capture_output=True, text=True)
        assert refused.returncode == 1 and "wear.lock\": it's a symbolic link" in refused.stderr
        assert take_commands() == [] and os.readlink(lock_file) == target
        os.remove(lock_file)
    assert not os.path.exists(f"{folder}/wear/moved.lock")

    for kill in range(KILLS):
        with subprocess.Popen(command(), stdout=subprocess.DEVNULL) as process:
            assert select.select([matrix], [], [], 30)[0]
            time.sleep(kill / 1000)
            process.kill()
        commands = take_commands()
        assert commands == ONE_RUN[: len(commands)], commands

    counts = run_and_read_counts()
    for relay, (sure, unsure) in zip(RELAYS, counts, strict=True):
        assert sure <= closures[relay] <= sure + unsure, (relay, counts, closures)
    assert sum(unsure for _, unsure in counts) <= KILLS
    print(counts, dict(closures))
