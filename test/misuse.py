#!/usr/bin/env python3
"""Checks that the compiler refuses scripts that drop or reuse a transaction, or copy a Switcher."""

import pathlib
import subprocess

SCRIPT = """
import relays {{ Switcher }}

pub fn script(edit switcher: Switcher) {{
  transaction = switcher.begin([])
  {body}
}}
"""
COMMIT = "switcher.commit(take transaction)"
ROLL_BACK = "switcher.roll_back(take transaction)"

# Each names its error, so that it can't pass by being refused for something else.
MISUSES = [
    (["_ = take transaction"], "not-finished"),
    ([f"if switcher.connections() is none {{ {COMMIT} }}"], "not-finished"),
    (["switcher.switch_to([])", COMMIT], "not-finished"),
    ([COMMIT, ROLL_BACK], "use-after-move"),
    (["switcher.commit(copy transaction)", ROLL_BACK], "unmet-trait"),
    ([COMMIT, "var twin = copy switcher", "twin.switch_to([])"], "unmet-trait"),
]


def check(lines):
    path = pathlib.Path("tmp/misuse.stet")
    path.parent.mkdir(exist_ok=True)
    path.write_text(SCRIPT.format(body="\n  ".join(lines)))
    try:
        run = subprocess.run(["stet", "check", path], capture_output=True, text=True)
    finally:
        path.unlink()
    return run.returncode, run.stdout + run.stderr


for ending in [COMMIT, ROLL_BACK]:
    code, output = check([ending])
    assert code == 0, output

for lines, error in MISUSES:
    code, output = check(lines)
    assert code == 1 and f"error: {error}:" in output, (lines, output)
