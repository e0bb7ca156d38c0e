# Notes

## Open questions
- **When does the queue end if a pair is really broken?** The spec doesn't say. A pair that keeps failing is never cleared, so the queue keeps offering it, after every pair that has failed less often. The screen says when only retests are left, and the tester decides when to stop. Forbidding the pair ends its retests, but it's still counted, so the coverage stays below 100%.
- **Does a later failure take back a clearance?** We say no: a pair that has passed once stays cleared. The report lists every failed run, so such a failure isn't hidden.
- **May a repeat use unavailable equipment?** We say no. The spec excuses a repeat only from having an uncleared pair.
- **After "unavailable", should changes be counted from the abandoned setup?** We count them from the last run, for both the planner and the arrows, since we can't tell how far the tester got. If she had already changed a setting and the new setup changes it back, that row has no arrow, and she could pass a setup that she didn't run. On the example plan about half of the replans have such a row. The alternative is to mark every row that differs from either setup. The same goes for a repeat or an undo.
- **Should a line such as `forbid: Wheel, Handheld` be refused?** We read it as a setting, so it forbids nothing. It can't be told from a real one such as `Subtitles: On, Off`, whose options other settings have too. The alternative is a warning at the start, or a keyword on every line.
- **Should a result wait until the whole setup has been scrolled into view?** We say no. A screen of 24 rows shows 15 settings, and only a scroll bar says that there are more.
- **Is equipment that two settings share one thing?** We say no. Marking `Player 1 = Wheel` leaves `Player 2 = Wheel` available. Marking by name would also take every `On` at once.
- **Should a hard plan be given up on?** We search to the end, to keep rule 5, and Ctrl-C doesn't work while the screen is open and a search is going on. Eleven players who can't share ten controllers take about 9 s. The alternative is a time limit, with some pairs reported as unknown.

## Rules that must always hold
1. I'm never asked to test a forbidden pairing.
2. I'm never asked to use equipment that I've marked unavailable.
3. A pair counts as cleared only after it has appeared in a run that I passed.
4. Every setup I'm given has an uncleared pair in it, unless I asked for a repeat.
5. I'm never told that there's nothing to test while some setup I could run has an uncleared pair.
6. A result that I've keyed is never lost without my being told.

## Other rules
- Each newly planned setup has an untested pair, while any can be run. After that, each has one of the uncleared pairs that have failed least.
- The planner counts a slow change as half a run's effort, and a quick one as a twentieth. Changes are counted from the last run that passed or failed, and not from a setup that was abandoned.
- The planner prefers not to put many pairs from one failed run together again, and prefers a setup that hasn't failed before.
- `p` and `f` only count once the setup has been on the screen for 0.7 s with neither of them pressed, so a key that's held down or typed ahead gives no extra result. The screen says when one came too soon. Other keys act at once.
- "Unavailable" marks one option, records no run, and lasts until the tester takes it off, even across sessions.
- The proposed setup stays when other equipment is marked or comes back, and across a restart, as long as it still keeps rules 1, 2 and 4. So does the setup that an undo brings back. Neither is newly planned, so a retest stays even if an untested pair can now be run: the tester may be partway through it.
- A pair that no allowed setup has is ruled out, even if no `never:` line names it, and isn't counted in the coverage. A pair that has been in a run is always counted.
- A plan needs two settings. Any mistake in it stops the program with exit code 1. A name can't have a comma, and a setting's name can't have a colon or be `never`. A line ends with CR LF or any one of Unicode's line endings: LF, CR, VT, FF, NEL, U+2028 or U+2029.
- A line is refused if what's before its colon is one slip away from `never`, as in `nevr:` or `- never:`, and it would work as a pairing.
- A comment needs a line of its own. Anywhere else, `#` is part of a name.
- The plan is read only at the start, so an edit has no effect on a screen that's already open.
- Names match whatever their case, both within the plan and with saved results and marks. An option that's renamed in any other way is a new one. The old name's records are kept, and the screen lists such names at the start, as far as three rows allow, with the unavailable ones first.
- A run can't be repeated if it's forbidden now, or lacks an option for one of the plan's settings.
- Only one copy of the program can have a folder open. `--report` works at any time, and writes nothing.
- If a save fails, the screen says NOT SAVED and it's tried again every two seconds. If it still fails at the end, the progress is printed and the exit code is 1. A progress.json that can't be read is never overwritten.
