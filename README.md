# next-setup
A testing queue for a game tester who can't try every combination of settings. It proposes a setup that covers many untried pairs of options with few slow changes, takes pass, fail or unavailable with one key, and plans the next.

    stet build
    cp -r examples/racer tmp/racer
    tmp/main tmp/racer             # opens the queue
    tmp/main --report tmp/racer    # prints the report

The example has 147 allowed setups, and 15 passing runs clear all of its 86 pairs.

    ╭ Run 6 ────────────────────────────────────────────╮
    │ Tries 6 new pairs.                                │
    │                                                   │
    │ Language      French                              │
    │ Controller    Wheel      ← change from Keyboard   │
    │ Display mode  Windowed   ← change from Fullscreen │
    │ Saved game    Completed                           │
    │ Subtitles     Off                                 │
    ╰───────────────────────────────────────────────────╯

A row with no arrow is safe to leave alone. `← change` means that it differs from the last run. `← check: may have changed` means that you may have changed it for a setup that was then *dropped*: one that was replaced before it had a result, or a run that you took back. The next result forgets those setups, and taking it back brings them back.

If the rows don't all fit, a line below them says how many there are, and how many have an arrow.

## The plan
Make a folder, and write plan.txt in it:

    # A setting and its options. Mark it (slow) if changing it takes a while.
    Language (slow): English, French, Japanese
    Controller: Keyboard, Gamepad, Wheel
    Display mode: Fullscreen, Handheld
    Subtitles: On, Off

    # A forbidden pairing. Write `Setting = Option` if two settings share an option's name.
    never: Wheel, Handheld
    never: Japanese, Subtitles = Off

Only `never:` forbids a pairing. A line such as `forbid: Wheel, Handheld` is read as a setting called "forbid", and forbids nothing.

If the pairings leave no setup at all, the screen and the first line of the report say so. The coverage then only counts the pairs of earlier runs, so even 100% says nothing about this plan.

Equipment that two settings share has to be marked unavailable in each. Marking `Player 1 = Wheel` leaves `Player 2 = Wheel` available.

Every result, mark, bug and undo is saved at once in progress.json, in the same folder, before the next setup is planned. You can edit the plan between sessions and keep your results. To start over for a new build, quit and remove progress.json. That removes the bugs too.

If progress.json is removed or replaced while a screen is open, that screen leaves it alone, and says `NOT SAVED` at its next save. Put the file back, and saving resumes. If it's still wrong when you quit, your progress is printed and the exit code is 1. A replacement at the very instant of a save may go unseen, and be overwritten.

## When something is unavailable
Mark one of the setup's options unavailable, with `u` or on page 3, and the other rows stay as they are. That row gets a *stand-in*: the option that gives the setup the most untested pairs, or the first in the plan if they tie.

    Controller = Keyboard is unavailable. Use Gamepad instead.

A stand-in has to be available, and leave the setup with an uncleared pair, no forbidden pairing and no open bug. That goes for a repeat too, which is no longer a repeat once it has a stand-in. If no option will do, a new setup is planned. Bringing the first option back doesn't undo the swap.

## Known bugs
Once you've found what's broken, press `b` to file a bug from a failed run. Pick the option that's broken, or the two that fail together, and press Enter. Then type a note, if you like, and press Enter again.

    ╭ File a bug from run 1 ────────────────────────────────────────╮
    │ Pick the option that's broken, or the two that fail together. │
    │                                                               │
    │ 1 [ ]  Language = English                 failed 1, passed 0  │
    │ 2 [x]  Controller = Gamepad               failed 1, passed 0  │
    │ 3 [x]  Display mode = Windowed            failed 1, passed 0  │

The queue then tests around the bug. An uncleared pair that can't be tried without an open bug is *held*. It stays in the coverage's total, and the queue can finish without it.

To check a fix, press `r` on the bug on page 5. Passing that repeat, or any other that has the bug, marks it fixed. A bug with an option that has left the plan stays in the list, and holds nothing until the option is back.

## Keys
| Key | What it does |
|-|-|
| `p`, `f` | The setup passed, or failed. It has to have been shown for 0.7 s, so a double tap or a held key counts once |
| `u` | Something is unavailable. Pick it by its number, or with the arrows and Enter |
| `b` | File a bug from the latest failed run. Pick options by their numbers, or with the arrows and Space |
| `r` | Repeat the last run. Escape cancels the repeat, and brings back the setup that you had if it can still be used |
| `z`, then `y` | Take back the last result |
| `1` | The setup. The keys above work on this page |
| `2` | The report: the bugs, the pairs that they hold, those seen only in failures, those untested, and the failed runs |
| `3` | The equipment. Space marks an option unavailable, or brings it back |
| `4` | The runs. `r` repeats the selected one, and `b` files a bug from it |
| `5` | The bugs. `r` repeats the latest failed run that has the selected one and can be repeated. `x`, then `y`, deletes it |
| Arrows, Page Up, Page Down | Scroll |
| `q` | Quit |

## What's proved
The proofs hold for every plan and every sequence of actions. They cover the steps that finish: it isn't proved that the program never panics, or that a search ends in good time. They're about what each action does to the queue. That a key takes the right action, and that the screen shows the answer, are only tested.

**The queue**
- A proposal has one option of each setting, no forbidden pairing and nothing marked unavailable. Unless it's a repeat, it has an uncleared pair and no open bug. The planner is proved to keep these rules, and its answers are also checked at run time.
- There's a proposal whenever some setup that can be run has an uncleared pair. Here and below, a setup with an open bug can only be run as a repeat, so it doesn't count.
- A newly planned setup has an untested pair while any can be run, and otherwise one of the uncleared pairs that have failed least.
- When equipment is marked or comes back, or a bug is filed or deleted, the proposal stays if it still keeps the first rule above. So does one that an undo or a saved session brings back. Part of loading it is only tested, as Saving says below.
- Canceling a repeat brings back the setup from before it, through any other repeats, if that still keeps the first rule above. It replans if not, if there was none, or if an undo brought the repeat back.
- The queue only holds a repeat that was asked for, or that an undo or a saved session brought back.
- Recording a result adds the proposed setup to the runs, and changes no earlier run. Undo removes only the last. Marking an option changes no other mark, and no other action changes any.
- A result is recorded exactly when the wait to read the setup is over, and every change to the queue calls for a new wait. That the wait is 0.7 s, and starts when the setup is drawn and again at a key that came too soon, is only tested. It runs on even while another page hides the setup.

**The stand-ins**
- Marking an option gives a stand-in exactly when the proposal has that option, and another in its place gives a setup that can be run and has an uncleared pair. If the proposal has it and there's no such option, the queue replans.
- Of those options, the stand-in is the one that gives the most untested pairs, or the first in the plan if they tie.
- The stand-in takes the marked option's place, every other row stays as it was, and the setup isn't a repeat.
- Marking an option or bringing it back records no run, and doesn't change which pairs are cleared, or which are in the coverage's total.

**The bugs**
- Filing adds one open bug, with the options and the note that it was given and a higher number than any before. It's refused exactly when there are no options, three or more, or just those of an open bug. Deleting removes just that bug. No other action adds or removes one.
- Neither changes which pairs are cleared, or which are in the coverage's total.
- Passing a repeat fixes exactly the open bugs that it has, and nothing else fixes one. An undo reopens exactly those that its run fixed.
- `r` on a bug proposes the latest failed run that has it and can be repeated. If there's none, the proposal stays.

**The arrows**
- The queue gives an option no arrow exactly when the last run, if there is one, and every dropped setup have it. The arrow is a change exactly when the last run doesn't have it, and otherwise a check.
- A result forgets the dropped setups. Every other action keeps them, and adds just the proposal that it replaced. An undo also adds the run that it took back, and the setups that its result forgot.
- After an undo, each option that had an arrow when that result was keyed has one again. A run that was saved before the program kept its dropped setups has none to bring back.

**The report**
- A pair is "cleared" exactly when a recorded passing run has it. An uncleared pair is "held" exactly when the plan allows a setup with it, and every such setup has an open bug. Failing that, it's "only in failures" exactly when a failed run has it. Any other pair is "untested" if a setup that can be run has it, "blocked" if unavailable equipment stops it, alone or together with bugs, and "ruled out" if no setup could have it.
- The queue knows exactly when the plan allows no setup, and exactly which pairs bringing the equipment back would let you test. Choosing a finished queue's words from that is only tested.
- The report's count for each of those is right. It lists every uncleared pair once, under the right heading, and every bug. The runs that it lists are those that failed. The report that the screen draws from is never out of date. Turning it into text, with the total and the percentage, is only tested.

**The plan**
- Every line that isn't blank or a comment is read, or the plan is refused. Each `never:` line forbids the two options that it names, each name fits only one option, and nothing else is forbidden. The search works from those same pairings. Splitting the file into lines and names, telling that a line is a `never:` line or a misspelled one, comparing two spellings of a name, and reading the settings are only tested.

**Saving**
- Loading keeps every saved run with its outcome, every unavailable mark and every dropped setup, even one that a result forgot, however the plan has been edited. It keeps the setup that a repeat interrupted. It keeps every bug too, with its number, its note and the run that fixed it, and the last number that was used.
- Each option in those goes to the plan's option of that name, whatever its case, or is set aside if the plan has none. Comparing two spellings is only tested.
- The setup that you left is either proposed again or dropped. It's only tested that loading brings it back whenever it can stay, makes it a repeat only if it was one, and drops no other setup.
- Every change to the queue makes a save due. A save either succeeds or sets the NOT SAVED warning. When the screen closes normally, the progress is saved, or the file is checked to be as the last save left it, or else the progress is printed. That the save comes before the change is drawn is only tested.
- A result, a mark, a filed or deleted bug and an undo are each saved, or the warning is written to the screen, before anything is planned for them. The queue then has just the runs, marks and bugs that the save was given. That the next start has the right arrows is only tested. Keys that you type while it's planning aren't read, or saved, until it has finished.
- Progress is only written after the folder has been locked and loaded. Loading only starts afresh if progress.json is missing, and `--report` writes nothing.
- A save only asks to replace what this screen last read, wrote or tried to write, and there's no other way to write. Comparing that with the file is left to Stet's library.

The file itself is only tested: that a save puts everything in progress.json, and that it reads back the same.

## What's only tested
- The screen and the keys, including that `p`, `f` and `u` act on the setup that's shown, and that `b` and page 5 act on the run, options and bug that were picked. On small random plans and random keys, every page is compared with notes that are taken from the screen alone. Those follow a tester who only touches rows with an arrow, and may stop at any of them.
- That the screen says to scroll exactly when some of the setup is out of view, on random screens of 40 to 99 columns and with names that wrap. A screen that's only as tall as the page bar and the status lines has no room to say it.
- That results, marks, bugs and arrows come through a whole save, edit and restart. The real program is run through random edits to the plan, and its screen and `--report` are compared with those notes.
- That a plan is read as it was meant, on random plans with varied case, spacing, comments and line endings.
- Saving and resuming after a simulated crash, power cut or full disk, and that only one copy can have a folder open. That a progress.json which is removed, replaced or put back at any point between keys is left alone or saved to, with the right warning and exit code.
- A large plan in the built program. `stet test --scripts` plays its first 20 runs, and slow/campaign.sh plays them all. Both get a stand-in on the way, and end by filing a bug and checking its fix.
- Closing the terminal, and SIGTERM, while the built program plans for 200 settings of 20 options.
- How good the proposals are. The planner doesn't promise the fewest runs or changes.

## Speed
With 20 settings of 6 options, the next setup takes about 10 ms. With 50 of 10 it takes 0.15 s, and with 100 of 20 about a second and 300 MB for the first runs, and more as pairs are cleared. On that plan, a stand-in takes about 0.2 s, and filing or fixing a bug takes two or three seconds. Forbidden pairings can make a plan into a hard puzzle, and the program doesn't respond while it solves one. Twelve players who can't share eleven controllers, or 10,000 random pairings among 500 options, take minutes or more.
