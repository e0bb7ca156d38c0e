#!/usr/bin/env python3
"""Plays a campaign on a large plan in the built program, $PROGRAM, and checks every proposal.

The game has one broken pair, and some equipment is away for part of the campaign. Each run has a
pause, as a tester's would, so this stops early unless it's given --whole (see slow/campaign.sh).
"""
import fcntl
import itertools
import json
import os
import pty
import random
import select
import struct
import subprocess
import sys
import termios
import time

SETTINGS, OPTIONS, PAIRINGS, MAX_RUNS = 30, 8, 150, 400
BROKEN = ((3, 1), (17, 2))
AWAY = (0, 0)
IS_WHOLE = "--whole" in sys.argv
SHORT_RUNS = 20
AWAY_FROM, AWAY_UNTIL = (20, 60) if IS_WHOLE else (5, 15)

rng = random.Random(1)
forbidden = set()
while len(forbidden) < PAIRINGS:
    first, second = sorted(rng.sample(range(SETTINGS), 2))
    forbidden.add(((first, rng.randrange(OPTIONS)), (second, rng.randrange(OPTIONS))))
assert BROKEN not in forbidden

os.mkdir("game")
with open("game/plan.txt", "w") as file:
    for setting in range(SETTINGS):
        options = ", ".join(str(option) for option in range(OPTIONS))
        print(f"{setting}{' (slow)' if setting < 3 else ''}: {options}", file=file)
    for first, second in sorted(forbidden):
        print("never: %d = %d, %d = %d" % (first + second), file=file)

keyboard, terminal = pty.openpty()
fcntl.ioctl(terminal, termios.TIOCSWINSZ, struct.pack("4H", 24, 80, 0, 0))
program = subprocess.Popen([os.environ["PROGRAM"], "game"], stdin=terminal, stdout=terminal)
os.close(terminal)


def press(keys, is_done):
    """Types the keys, and returns the saved progress once `is_done` accepts it."""
    os.write(keyboard, keys)
    deadline = time.monotonic() + 30
    while time.monotonic() < deadline:
        while select.select([keyboard], [], [], 0.01)[0]:
            os.read(keyboard, 65536)
        if os.path.exists("game/progress.json"):
            with open("game/progress.json") as file:
                saved = json.load(file)
            if is_done(saved):
                return saved
    raise TimeoutError(keys)


def pause_on(run):
    """Has the screen redrawn, and pauses once it shows the run."""
    os.write(keyboard, b"\x0c")
    output = b""
    while b"Run %d " % run not in output:
        assert select.select([keyboard], [], [], 30)[0], output
        output += os.read(keyboard, 65536)
    time.sleep(0.75)


try:
    saved = press(b"", lambda _: True)
    cleared, is_away = set(), False
    pair_count = SETTINGS * (SETTINGS - 1) // 2 * OPTIONS**2 - PAIRINGS
    while len(cleared) < pair_count - 1 and (IS_WHOLE or len(saved["runs"]) < SHORT_RUNS):
        runs = len(saved["runs"])
        assert runs < MAX_RUNS
        if runs in (AWAY_FROM, AWAY_UNTIL):
            is_away = not is_away
            saved = press(b"3 1", lambda now: bool(now["unavailable"]) == is_away)

        setup = [(int(name), int(option)) for name, option in saved["proposal"]["setup"].items()]
        pairs = set(itertools.combinations(setup, 2))
        assert len(setup) == SETTINGS and not pairs & forbidden and pairs - cleared
        assert not (is_away and AWAY in setup)
        if BROKEN not in pairs:
            cleared |= pairs
        pause_on(runs + 1)
        saved = press(b"f" if BROKEN in pairs else b"p", lambda now: len(now["runs"]) > runs)
finally:
    program.kill()
    program.wait()

report = subprocess.check_output([os.environ["PROGRAM"], "--report", "game"], text=True)
percent = 100 * len(cleared) // pair_count
assert report.startswith(f"{len(cleared):,} of {pair_count:,} pairs cleared ({percent}%)"), report
if IS_WHOLE:
    assert "Seen only in failures: 1\n  3 = 1, 17 = 2  (run" in report, report
    assert "Untested: 0\n" in report, report
print(report.splitlines()[0])
