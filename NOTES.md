# Notes

## Open questions
None.

## Rules that must always hold
1. I'm never asked to test a forbidden pairing.
2. I'm never asked to use equipment that I've marked unavailable.
3. A pair counts as cleared only after it has appeared in a run that I passed.
4. Every setup I'm given has an uncleared pair in it, unless I asked for a repeat.
5. I'm never told that there's nothing to test while some setup I could run has an uncleared pair. A setup with an open bug isn't one that I could run.
6. A result that I've keyed is never lost or overwritten without my being told.
7. If a row has no arrow, its option is the same in the last run, if there is one, and in every setup that was dropped since the last result that I haven't taken back.
8. When some of the setup's rows are out of view, the screen says so in words.
9. Unless I asked for a repeat, I'm never given a setup that has an open bug.
10. Filing or deleting a bug never changes the coverage.
11. A bug that I've filed is never lost or overwritten without my being told.
12. When I'm given a stand-in, every other row of the setup stays as it was.
13. Getting a stand-in records no run, and never changes the coverage.
14. A progress.json that has gone, or no longer holds what the screen last read or wrote, is left alone.
15. When there's nothing to test, what the screen says about it is true.
16. When an undo brings a setup back, each row that had an arrow has one again.
17. A result, a mark, a filed or deleted bug and an undo are each kept from the moment that I key them, however long the next setup takes.

## Other rules
- Each newly planned setup has an untested pair, while any can be run. After that, each has one of the uncleared pairs that have failed least.
- A pair that keeps failing is still offered until a bug holds it, and the tester decides when to stop. The screen says when only retests are left. Forbidding the pair ends its retests, but it's still counted, so the coverage stays below 100%.
- A later failure doesn't take back a clearance. The report lists every failed run.
- The planner counts a slow change as half a run's effort, and a quick one as a twentieth. Changes are counted from the last run that passed or failed, and not from a setup that was dropped.
- The planner prefers not to put many pairs from one failed run together again, and prefers a setup that hasn't failed before.
- A hard plan has no time limit. Ctrl-C doesn't work while the screen is open and a search is going on.
- A setup is *dropped* when it stops being the proposal without getting a result: because of equipment, a bug, a repeat, a canceled repeat, an undo or an edit to the plan, and even if it was never shown. A run that's taken back is dropped too.
- A row that differs from the last run has a change arrow. Any other row has `← check: may have changed` if a dropped setup didn't have its option, even before the first run, and even if that setup didn't have the setting at all. No other row is marked.
- A result that counts forgets the dropped setups, and taking it back brings them back, beside those that were dropped since. That holds for any number of undos. They all survive a restart, and a progress.json that lists none has none.
- Whenever the setup's rows don't all fit, and only then, a line that doesn't scroll says `20 settings, 14 with an arrow. Scroll to see them all.` Both kinds of arrow count, and with none it's `20 settings. Scroll to see them all.` A result doesn't wait for the tester to scroll. A dialog can cover the line, but no result can be keyed while one is open.
- `p` and `f` only count once the setup has been on the screen for 0.7 s with neither of them pressed, so a key that's held down or typed ahead gives no extra result. The screen says when one came too soon. Other keys act at once.
- "Unavailable" marks one option, records no run, and lasts until the tester takes it off, even across sessions.
- Marking one of the proposal's options, with `u` or on the Equipment page, puts a *stand-in* in its row: another option of that setting, with which the setup keeps rules 1, 2, 4 and 9. It's the one that gives the setup the most untested pairs, or the first in the plan if they tie. The screen says `Controller = Keyboard is unavailable. Use Gamepad instead.` If no option will do, the setup is replanned. Nothing else gives a stand-in: an undo, a filed bug and an edit to the plan all replan.
- A setup with a stand-in isn't newly planned. It may be only a retest, or a setup that has failed before, even while a new setup would have untested pairs.
- A repeat that gets a stand-in is no longer a repeat. So an option won't do if the setup would still have an open bug, or would have only cleared pairs.
- The proposed setup stays when other equipment is marked or comes back, when a bug is filed or deleted, and across a restart, as long as it still keeps rules 1, 2, 4 and 9. So does the setup that an undo brings back. Neither is newly planned, so a retest stays even if an untested pair can now be run: the tester may be partway through it.
- Canceling a repeat brings back the setup from before it, even after a restart or after going from one repeat to another, and the repeat is dropped. That setup isn't newly planned, and gets no stand-in. The queue replans if there was none, if a result has been keyed or taken back since, or if the setup doesn't keep rules 1, 2, 4 and 9 at the moment of canceling. A repeat that ends any other way brings nothing back, and nor does one from a progress.json that lists no such setup.
- A pair that no allowed setup has is ruled out, even if no `never:` line names it, and isn't counted in the coverage. A pair that has been in a run is always counted.
- Whenever the plan allows no setup, the setup page says `The forbidden pairings rule out every setup.`, whatever runs, bugs and marks there are. The report begins with that line, on the screen and printed. The counts and exit codes aren't affected, so the coverage can still be 100%.
- A finished queue only points to the Equipment page if bringing everything back would give a setup to test.
- A plan needs two settings. Any mistake in it stops the program with exit code 1. A name can't have a comma, and a setting's name can't have a colon or be `never`. A line ends with CR LF or any one of Unicode's line endings: LF, CR, VT, FF, NEL, U+2028 or U+2029.
- A line is refused if what's before its colon is one slip away from `never`, as in `nevr:` or `- never:`, and it would work as a pairing.
- A comment needs a line of its own. Anywhere else, `#` is part of a name.
- The plan is read only at the start, so an edit has no effect on a screen that's already open.
- Names match whatever their case, both within the plan and with saved results, marks and bugs. An option that's renamed in any other way is a new one. The old name's records are kept, and the screen lists such names at the start, as far as three rows allow, with the unavailable ones first.
- A run can't be repeated if it needs unavailable equipment, is forbidden now, or lacks an option for one of the plan's settings.
- A bug is filed from a failed run, on one or two of its options that are still in the plan, with a one-line note that may be empty. No options, three or more, and exactly the options of an open bug are refused before the note is typed, and the dialog stays open. Bugs are numbered from 1, and a number is never reused, even after a deletion.
- A setup *has* a bug if it has all of the bug's options. A repeat names the open bugs that it has, even one that was filed while it was waiting. Passing it fixes each of them, and nothing else does. Taking back that pass reopens them, even one whose options have been filed again since, so two open bugs can have the same options. Taking back the run that a bug was filed from leaves the bug.
- An uncleared pair is *held* if the plan allows some setup with it, and every such setup has an open bug, whatever equipment is unavailable. Held comes before the other uncleared standings. An untested pair that isn't held, and that equipment and bugs stop together, is blocked. Held pairs are counted in the coverage's total.
- While a bug is open, the tallies end with the held pairs, and a finished queue says how many there are, even if there are none. The report starts with the bugs and the held pairs, and leaves out either list if it's empty.
- `r` on a bug, open or fixed, repeats the latest failed run that has it and can be repeated now, or says why there's none. An open bug with no run that can be repeated stays open until the tester deletes it.
- A bug with an option that has left the plan stays in the list and says so. Until the option is back, no setup has the bug, so it holds nothing and can't be repeated or fixed.
- A progress.json that lists no bugs has none.
- If the program is stopped while it plans, the next start may replan, with no stand-in and without the setup that an undo would have brought back. Its arrows follow the usual rules.
- If the save before the planning fails, the top row says `NOT SAVED` at once. A signal leaves 5 s to finish, so during a longer wait, progress that isn't saved can't be printed either.
- Only one copy of the program can have a folder open. `--report` works at any time, and writes nothing.
- If a save fails, the screen says NOT SAVED and it's tried again every two seconds. If it still fails at the end, the progress is printed and the exit code is 1. A progress.json that can't be read is never overwritten.
- A progress.json that has changed or gone (rule 14) makes a save fail, and the screen says that it has changed. Nothing is merged or reloaded, and saving resumes once the same bytes are back. The file is looked at by each save and at the end, even if nothing is left to save, so an idle screen doesn't notice.
