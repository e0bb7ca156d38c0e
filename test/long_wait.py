#!/usr/bin/env python3
"""Stops the built program, $PROGRAM, while it plans the next setup of a very large plan.

What was keyed just before has to be in progress.json, or the screen has to say that it isn't.
"""
import os
import random
import signal
import time

from harness import Folder, Screen

SETTINGS, OPTIONS, RUNS = 200, 20, 600


def random_setup(rng):
    return {f"S{setting}": f"o{rng.randrange(OPTIONS)}" for setting in range(SETTINGS)}


def long_campaign():
    options = ", ".join(f"o{option}" for option in range(OPTIONS))
    rng = random.Random(1)
    runs = [
        {"setup": random_setup(rng), "outcome": "passed", "is_repeat": False} for _ in range(RUNS)
    ]
    proposal = {"setup": random_setup(rng), "is_repeat": False}
    return Folder(
        [f"S{setting}: {options}" for setting in range(SETTINGS)],
        {"runs": runs, "unavailable": [], "proposal": proposal},
    )


def read_setup(screen):
    screen.wait_for(b"Run %d" % (RUNS + 1))
    time.sleep(1)


for ending in ["close the terminal", "SIGTERM"]:
    folder = long_campaign()
    with Screen(folder, patience=120) as screen:
        read_setup(screen)
        screen.type(b"f")
        time.sleep(0.5)
        if ending == "SIGTERM":
            screen.program.send_signal(signal.SIGTERM)
        else:
            screen.close_terminal()

        screen.program.wait(60)
        runs = folder.progress()["runs"]
        assert len(runs) == RUNS + 1 and runs[-1]["outcome"] == "failed", (ending, len(runs))

folder = long_campaign()
with Screen(folder, patience=120) as screen:
    read_setup(screen)
    os.remove(folder.progress_path)
    screen.type(b"f")
    assert b"failed." not in screen.wait_for(b"NOT SAVED"), "the warning waited for the next setup"
