"""Runs the built program, $PROGRAM, on a terminal of its own, for the scripts beside this file."""
import fcntl
import json
import os
import pty
import re
import select
import struct
import subprocess
import tempfile
import termios

DOWN, HOME, REDRAW = b"\x1b[B", b"\x1b[H", b"\x0c"


class Folder:
    """A new folder that has a plan, and any progress to start from."""

    def __init__(self, plan_lines, progress=None):
        self.path = tempfile.mkdtemp(dir=".")
        self.progress_path = f"{self.path}/progress.json"
        with open(f"{self.path}/plan.txt", "w") as file:
            file.writelines(f"{line}\n" for line in plan_lines)
        if progress is not None:
            with open(self.progress_path, "w") as file:
                json.dump(progress, file)

    def progress(self):
        with open(self.progress_path) as file:
            return json.load(file)

    def report(self):
        return subprocess.check_output([os.environ["PROGRAM"], "--report", self.path], text=True)


class Screen:
    """The program with a folder open. It may be silent for `patience` seconds at a time."""

    def __init__(self, folder, patience):
        self.patience = patience
        self.keyboard, terminal = pty.openpty()
        fcntl.ioctl(terminal, termios.TIOCSWINSZ, struct.pack("4H", 24, 80, 0, 0))
        self.program = subprocess.Popen(
            [os.environ["PROGRAM"], folder.path],
            stdin=terminal,
            stdout=terminal,
            stderr=terminal,
            start_new_session=True,
            preexec_fn=lambda: fcntl.ioctl(0, termios.TIOCSCTTY, 0),
        )
        os.close(terminal)

    def __enter__(self):
        return self

    def __exit__(self, *_):
        self.program.kill()
        self.program.wait()

    def type(self, keys):
        os.write(self.keyboard, keys)

    def wait_for(self, pattern):
        """Returns the output from now on, once it matches the regular expression."""
        output = b""
        while not re.search(pattern, output):
            assert select.select([self.keyboard], [], [], self.patience)[0], output
            output += os.read(self.keyboard, 65536)
        return output

    def skip_output(self):
        while select.select([self.keyboard], [], [], 0.01)[0]:
            os.read(self.keyboard, 65536)

    def close_terminal(self):
        os.close(self.keyboard)
