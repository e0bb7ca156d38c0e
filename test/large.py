#!/usr/bin/env python3
"""Plays a campaign on a large plan in the built program, $PROGRAM, and checks every proposal.

The game has one broken pair, and some equipment is away for part of the campaign. Each run has a
pause, as a tester's would, so this stops early unless it's given --whole (see slow/campaign.sh).
Partway through, it gets a stand-in. At the end, it files a bug and checks its fix.
"""
import itertools
import os
import random
import sys
import time

from harness import DOWN, HOME, REDRAW, Folder, Screen

SETTINGS, OPTIONS, PAIRINGS, MAX_RUNS = 30, 8, 150, 400
BROKEN = ((3, 1), (17, 2))
AWAY = (0, 0)
IS_WHOLE = "--whole" in sys.argv
SHORT_RUNS = 20
STAND_IN_AFTER = 10
AWAY_FROM, AWAY_UNTIL = (20, 60) if IS_WHOLE else (5, 15)

rng = random.Random(1)
forbidden = set()
while len(forbidden) < PAIRINGS:
    first, second = sorted(rng.sample(range(SETTINGS), 2))
    forbidden.add(((first, rng.randrange(OPTIONS)), (second, rng.randrange(OPTIONS))))
assert BROKEN not in forbidden

options = ", ".join(str(option) for option in range(OPTIONS))
folder = Folder(
    [f"{setting}{' (slow)' if setting < 3 else ''}: {options}" for setting in range(SETTINGS)]
    + ["never: %d = %d, %d = %d" % (first + second) for first, second in sorted(forbidden)]
)


def redraw_until(pattern):
    screen.type(REDRAW)
    screen.wait_for(pattern)


def press(keys, is_done):
    """Types the keys, and returns the saved progress once `is_done` accepts it."""
    screen.type(keys)
    deadline = time.monotonic() + 30
    while time.monotonic() < deadline:
        screen.skip_output()
        if os.path.exists(folder.progress_path):
            if is_done(folder.progress()):
                # A change is saved again once it's been planned for, and then the screen answers.
                redraw_until(rb"(?s)\x1b\[2J.*quit")
                return folder.progress()
    raise TimeoutError(keys)


def pause_on(run):
    """Has the screen redrawn, and pauses once it shows the run."""
    redraw_until(b"Run %d( |, a repeat)" % run)
    time.sleep(0.75)


def pairs_in(named):
    setup = [(int(name), int(option)) for name, option in named.items()]
    return set(itertools.combinations(setup, 2))


def get_stand_in(saved):
    """Marks the option in the proposal's first row, checks its stand-in, and brings it back."""
    setup, marks = saved["proposal"]["setup"], saved["unavailable"]
    coverage = folder.report().splitlines()[0]
    marked = press(b"u1", lambda now: now["unavailable"] != marks)

    missing = [mark["option"] for mark in marked["unavailable"]]
    swaps = [{**setup, "0": option} for option in map(str, range(OPTIONS)) if option not in missing]
    allowed = [swap for swap in swaps if not pairs_in(swap) & forbidden]
    tested = set().union(*(pairs_in(run["setup"]) for run in saved["runs"]))
    assert marked["proposal"]["setup"] == max(allowed, key=lambda swap: len(pairs_in(swap) - tested))
    assert folder.report().splitlines()[0] == coverage

    keys = b"3" + DOWN * int(setup["0"]) + b" " + HOME + b"1"
    back = press(keys, lambda now: now["unavailable"] == marks)
    assert back["proposal"] == marked["proposal"]
    return back


def file_and_fix_bug(saved):
    """Fails the proposal, files a bug on its options of the two broken settings, and fixes it."""
    run, setup = len(saved["runs"]) + 1, saved["proposal"]["setup"]
    (first, _), (second, _) = BROKEN
    suspects = {str(setting): setup[str(setting)] for setting in (first, second)}
    pause_on(run)
    press(b"f", lambda now: len(now["runs"]) == run)
    coverage = folder.report().splitlines()[0]

    keys = b"b" + DOWN * first + b" " + DOWN * (second - first) + b" \rquits\r"
    proposal = press(keys, lambda now: now["bugs"]).get("proposal")
    assert (proposal is None) == IS_WHOLE
    assert IS_WHOLE or not suspects.items() <= proposal["setup"].items()
    labels = ", ".join(" = ".join(name) for name in suspects.items())
    filed = folder.report()
    assert filed.startswith(f"{coverage}\n\nBugs: 1\n  Bug 1, open: {labels}\n    quits\n"), filed
    assert not IS_WHOLE or f"Held by known bugs: 1\n  {labels}  (run" in filed, filed

    press(b"5r", lambda now: now.get("proposal") == {"setup": setup, "is_repeat": True})
    pause_on(run + 1)
    press(b"p", lambda now: len(now["runs"]) > run)
    assert f"Bug 1, fixed in run {run + 1}: " in folder.report()


with Screen(folder, patience=30) as screen:
    saved = press(b"", lambda _: True)
    cleared, is_away = set(), False
    pair_count = SETTINGS * (SETTINGS - 1) // 2 * OPTIONS**2 - PAIRINGS
    while len(cleared) < pair_count - 1 and (IS_WHOLE or len(saved["runs"]) < SHORT_RUNS):
        runs = len(saved["runs"])
        assert runs < MAX_RUNS
        if runs in (AWAY_FROM, AWAY_UNTIL):
            is_away = not is_away
            saved = press(b"3 1", lambda now: bool(now["unavailable"]) == is_away)
        if runs == STAND_IN_AFTER:
            saved = get_stand_in(saved)

        setup = [(int(name), int(option)) for name, option in saved["proposal"]["setup"].items()]
        pairs = set(itertools.combinations(setup, 2))
        assert len(setup) == SETTINGS and not pairs & forbidden and pairs - cleared
        assert not (is_away and AWAY in setup)
        if BROKEN not in pairs:
            cleared |= pairs
        pause_on(runs + 1)
        saved = press(b"f" if BROKEN in pairs else b"p", lambda now: len(now["runs"]) > runs)

    report = folder.report()
    file_and_fix_bug(saved)

percent = 100 * len(cleared) // pair_count
assert report.startswith(f"{len(cleared):,} of {pair_count:,} pairs cleared ({percent}%)"), report
if IS_WHOLE:
    assert "Seen only in failures: 1\n  3 = 1, 17 = 2  (run" in report, report
    assert "Untested: 0\n" in report, report
print(report.splitlines()[0])
