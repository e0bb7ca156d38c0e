# Notes

## Open questions
None.

## Rules that must always hold
The code's comments cite these by number.

1. I'm never asked to test a forbidden pairing.
2. I'm never asked to use equipment that I've marked unavailable.
3. A pair counts as cleared only after it has appeared in a run that I passed.
4. Every setup I'm given has an uncleared pair in it, unless I asked for a repeat.
5. When there's nothing to test, what the screen says about it is true. So I'm never told that while some setup I could run has an uncleared pair. A setup with an open bug isn't one that I could run.
6. A result, a mark, a filed or deleted bug and an undo are each kept from the moment that I key them, however long the next setup takes. None is ever lost or overwritten without my being told.
7. If a row has no arrow, its option is the same in the last run, if there is one, and in every setup that was dropped since the last result that I haven't taken back. So when an undo brings a setup back, each row that had an arrow has one again.
8. When some of the setup's rows are out of view, the screen says so in words.
9. Unless I asked for a repeat, I'm never given a setup that has an open bug.
10. Filing a bug, deleting one or getting a stand-in never records a run or changes the coverage.
11. When I'm given a stand-in, every other row of the setup stays as it was.
12. A progress.json that has gone, or no longer holds what the screen last read or wrote, is left alone.

## Other rules
These are the ones that neither SPEC.md nor README.md gives.

### The plan
- A plan needs two settings. Any mistake in it stops the program with exit code 1. A name can't have a comma, and a setting's name can't have a colon or be `never`. A line ends with CR LF or any one of Unicode's line endings: LF, CR, VT, FF, NEL, U+2028 or U+2029.
- A line is refused if what's before its colon is one slip away from `never`, as in `nevr:` or `- never:`, and it would work as a pairing.
- A comment needs a line of its own. Anywhere else, `#` is part of a name.
- The plan is read only at the start, so an edit has no effect on a screen that's already open.
- Names match whatever their case, both within the plan and with saved results, marks and bugs. An option that's renamed in any other way is a new one. The old name's records are kept, and the screen lists such names at the start, as far as three rows allow, with the unavailable ones first.

### The next setup
- The planner counts a slow change as half a run's effort, and a quick one as a twentieth. Changes are counted from the last run, and not from a setup that was dropped.
- The planner prefers not to put many pairs from one failed run together again, and prefers a setup that hasn't failed before.
- A pair that keeps failing is offered until a bug holds it or the plan forbids it. The screen says when only retests are left.
- The proposed setup stays when other equipment is marked or comes back, when a bug is filed or deleted, and across a restart, as long as it keeps rules 1, 2, 4 and 9. So does one that an undo or a canceled repeat brings back. Otherwise it's replanned, since only marking one of its options gives a stand-in.
- A setup that stays, comes back or gets a stand-in may be only a retest, even while a new one would have untested pairs. The tester may be partway through it.
- A finished queue only points to the Equipment page if bringing everything back would give a setup to test.

### The setup page
- The 0.7 s wait before `p` or `f` counts starts when the setup is first drawn after a change. It runs on while another page hides the setup. A `p` or `f` that comes too soon starts it again, and the screen says so.
- A setup counts as dropped whatever replaced it, and even if it was never shown. It calls for a check on each option that it didn't have, even before the first run, and even if it didn't have that setting at all. Dropped setups survive a restart, and come back through any number of undos.
- The line about rows that don't fit counts both kinds of arrow, and doesn't scroll. A dialog can cover it, but no result can be keyed while one is open.

### Repeats
- A run can't be repeated if it needs unavailable equipment, is forbidden now, or lacks an option for one of the plan's settings.
- Canceling a repeat brings back the setup from before it even after a restart, or after going from one repeat to another. The queue replans if there was none, or if an undo brought the repeat back. A repeat that ends any other way brings nothing back.

### Bugs
- A bug is filed on options that are still in the plan. No options, three or more, and exactly the options of an open bug are refused before the note is typed, and the dialog stays open. Bugs are numbered from 1, and a number is never reused, even after a deletion.
- A setup *has* a bug if it has all of the bug's options. A repeat names the open bugs that it has, even one that was filed while it was waiting.
- Taking back the pass that fixed a bug reopens it, even if its options have been filed again since, so two open bugs can have the same options. Taking back the run that a bug was filed from leaves the bug.
- `r` works on a fixed bug too, and says why if no run can be repeated, as when one of the bug's options has left the plan. Such a bug can't be fixed, and can still be deleted.

### The report
- A pair that no allowed setup has is *ruled out*, even if no `never:` line names it, and isn't counted in the coverage. But a pair that has been in a run is always counted, so forbidding one that failed leaves the coverage below 100%.
- An uncleared pair is held if the plan allows some setup with it, and every such setup has an open bug, whatever equipment is unavailable. Held comes before the other uncleared standings. An untested pair that isn't held is *blocked* if unavailable equipment stops it, alone or together with bugs.
- While a bug is open, the tallies end with the held pairs, and a finished queue says how many there are, even if there are none. The report leaves out the list of bugs or of held pairs if it's empty.

### Saving
- Only one copy of the program can have a folder open. A progress.json that can't be read is never overwritten.
- A save that fails is tried again every two seconds. If it's the one before the planning, the top row says `NOT SAVED` at once. A signal leaves 5 s to finish, so during a longer wait, progress that isn't saved can't be printed either.
- progress.json is looked at by each save and at the end, so an idle screen doesn't notice that it has changed. Nothing is merged or reloaded.
- If the program is stopped while it plans, the next start may replan, with no stand-in and without the setup that an undo would have brought back.
