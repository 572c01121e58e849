"""Makes a new program that uses the package, as README tells a user to."""

import pathlib
import re
import subprocess

package = pathlib.Path.cwd()
readme = (package / "README.md").read_text()
examples = re.findall(r"```stet\n(.*?)```", readme, re.DOTALL)


class App:
    """Its device and its wear folder are in its own folder, in place of README's."""

    def __init__(self, folder, grants="files, Timer, Clock, tasks"):
        self.folder = pathlib.Path(folder)
        self.device = self.folder / "dev/relay0"
        self.wear = self.folder / "wear"
        self.device.parent.mkdir()
        self.stet("new", ".", "tool", "empty")

        # This asks for the grants, which come next.
        subprocess.run(["stet", "add", package, "lab/relays"], cwd=folder, capture_output=True)
        limits = (self.folder / "package.stet").read_text()
        limits = limits.replace("may run nothing", "may edit /dev/relay0, /var/lib/relay0")
        self.write("package.stet", f"{limits.rstrip()}\n  may use {grants}\n")

    def write(self, name, text):
        text = text.replace("/dev/relay0", str(self.device))
        (self.folder / name).write_text(text.replace("/var/lib/relay0", str(self.wear)))

    def stet(self, *args, code=0):
        """Expects this exit code, and returns what was printed."""
        run = subprocess.run(["stet", *args], cwd=self.folder, capture_output=True, text=True)
        assert run.returncode == code, run.stdout + run.stderr
        return run.stdout + run.stderr

    def build(self, script):
        self.write("src/main.stet", script)
        self.stet("build", "--dev", "-o", "tmp/main")
        return self.folder / "tmp/main"
