#!/usr/bin/env python3
"""Stops the built program, $PROGRAM, while it plans the next setup of a very large plan.

What was keyed just before has to be in progress.json, or the screen has to say that it isn't.
"""
import fcntl
import json
import os
import pty
import random
import select
import signal
import struct
import subprocess
import tempfile
import termios
import time

SETTINGS, OPTIONS, RUNS = 200, 20, 600


def random_setup(rng):
    return {f"S{setting}": f"o{rng.randrange(OPTIONS)}" for setting in range(SETTINGS)}


class Screen:
    """The program on a terminal of its own, in a folder of its own."""

    def __init__(self):
        self.folder = tempfile.mkdtemp(dir=".")
        options = ", ".join(f"o{option}" for option in range(OPTIONS))
        with open(f"{self.folder}/plan.txt", "w") as file:
            file.writelines(f"S{setting}: {options}\n" for setting in range(SETTINGS))

        rng = random.Random(1)
        runs = [
            {"setup": random_setup(rng), "outcome": "passed", "is_repeat": False}
            for _ in range(RUNS)
        ]
        proposal = {"setup": random_setup(rng), "is_repeat": False}
        with open(f"{self.folder}/progress.json", "w") as file:
            json.dump({"runs": runs, "unavailable": [], "proposal": proposal}, file)

        self.keyboard, terminal = pty.openpty()
        fcntl.ioctl(terminal, termios.TIOCSWINSZ, struct.pack("4H", 24, 80, 0, 0))
        self.program = subprocess.Popen(
            [os.environ["PROGRAM"], self.folder],
            stdin=terminal,
            stdout=terminal,
            stderr=terminal,
            start_new_session=True,
            preexec_fn=lambda: fcntl.ioctl(0, termios.TIOCSCTTY, 0),
        )
        os.close(terminal)

    def __enter__(self):
        return self

    def __exit__(self, *_):
        self.program.kill()
        self.program.wait()

    def wait_for(self, text):
        output = b""
        while text not in output:
            assert select.select([self.keyboard], [], [], 120)[0], output
            output += os.read(self.keyboard, 65536)
        return output

    def saved(self):
        with open(f"{self.folder}/progress.json") as file:
            return json.load(file)


for ending in ["close the terminal", "SIGTERM"]:
    with Screen() as screen:
        screen.wait_for(b"Run %d" % (RUNS + 1))
        time.sleep(1)
        os.write(screen.keyboard, b"f")
        time.sleep(0.5)
        if ending == "SIGTERM":
            screen.program.send_signal(signal.SIGTERM)
        else:
            os.close(screen.keyboard)

        screen.program.wait(60)
        runs = screen.saved()["runs"]
        assert len(runs) == RUNS + 1 and runs[-1]["outcome"] == "failed", (ending, len(runs))

with Screen() as screen:
    screen.wait_for(b"Run %d" % (RUNS + 1))
    time.sleep(1)
    os.remove(f"{screen.folder}/progress.json")
    os.write(screen.keyboard, b"f")
    assert b"failed." not in screen.wait_for(b"NOT SAVED"), "the warning waited for the next setup"
