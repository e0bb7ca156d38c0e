# Notes

## Open questions
- **Should a row be marked if a dropped setup didn't have its setting at all?** That happens when a setting is added to the plan. The ticket only marks a row for "another option", but it also says that a row with no arrow is the same in every dropped setup. We mark it, since the tester may never have set it. The alternative saves her one check, and could have her pass a setup that she didn't run.

## Rules that must always hold
1. I'm never asked to test a forbidden pairing.
2. I'm never asked to use equipment that I've marked unavailable.
3. A pair counts as cleared only after it has appeared in a run that I passed.
4. Every setup I'm given has an uncleared pair in it, unless I asked for a repeat.
5. I'm never told that there's nothing to test while some setup I could run has an uncleared pair.
6. A result that I've keyed is never lost without my being told.
7. If a row has no arrow, its option is the same in the last run, if there is one, and in every setup that was dropped since I last keyed a result.
8. When some of the setup's rows are out of view, the screen says so in words.

## Other rules
- Each newly planned setup has an untested pair, while any can be run. After that, each has one of the uncleared pairs that have failed least.
- A pair that keeps failing is still offered, and the tester decides when to stop. The screen says when only retests are left. Forbidding the pair ends its retests, but it's still counted, so the coverage stays below 100%.
- A later failure doesn't take back a clearance. The report lists every failed run.
- The planner counts a slow change as half a run's effort, and a quick one as a twentieth. Changes are counted from the last run that passed or failed, and not from a setup that was dropped.
- The planner prefers not to put many pairs from one failed run together again, and prefers a setup that hasn't failed before.
- A hard plan has no time limit. Ctrl-C doesn't work while the screen is open and a search is going on.
- A setup is *dropped* when it stops being the proposal without getting a result: because of equipment, a repeat, a canceled repeat, an undo or an edit to the plan, and even if it was never shown. A run that's taken back is dropped too.
- A row that differs from the last run has a change arrow. Any other row has `← check: may have changed` if a dropped setup didn't have its option, even before the first run. No other row is marked.
- A result that counts forgets the dropped setups, and an undo doesn't bring those back. They survive a restart, and a progress.json that lists none has none.
- Whenever the setup's rows don't all fit, and only then, a line that doesn't scroll says `20 settings, 14 with an arrow. Scroll to see them all.` Both kinds of arrow count, and with none it's `20 settings. Scroll to see them all.` A result doesn't wait for the tester to scroll. A dialog can cover the line, but no result can be keyed while one is open.
- `p` and `f` only count once the setup has been on the screen for 0.7 s with neither of them pressed, so a key that's held down or typed ahead gives no extra result. The screen says when one came too soon. Other keys act at once.
- "Unavailable" marks one option, records no run, and lasts until the tester takes it off, even across sessions.
- The proposed setup stays when other equipment is marked or comes back, and across a restart, as long as it still keeps rules 1, 2 and 4. So does the setup that an undo brings back. Neither is newly planned, so a retest stays even if an untested pair can now be run: the tester may be partway through it.
- A pair that no allowed setup has is ruled out, even if no `never:` line names it, and isn't counted in the coverage. A pair that has been in a run is always counted.
- A plan needs two settings. Any mistake in it stops the program with exit code 1. A name can't have a comma, and a setting's name can't have a colon or be `never`. A line ends with CR LF or any one of Unicode's line endings: LF, CR, VT, FF, NEL, U+2028 or U+2029.
- A line is refused if what's before its colon is one slip away from `never`, as in `nevr:` or `- never:`, and it would work as a pairing.
- A comment needs a line of its own. Anywhere else, `#` is part of a name.
- The plan is read only at the start, so an edit has no effect on a screen that's already open.
- Names match whatever their case, both within the plan and with saved results and marks. An option that's renamed in any other way is a new one. The old name's records are kept, and the screen lists such names at the start, as far as three rows allow, with the unavailable ones first.
- A run can't be repeated if it needs unavailable equipment, is forbidden now, or lacks an option for one of the plan's settings.
- Only one copy of the program can have a folder open. `--report` works at any time, and writes nothing.
- If a save fails, the screen says NOT SAVED and it's tried again every two seconds. If it still fails at the end, the progress is printed and the exit code is 1. A progress.json that can't be read is never overwritten.
