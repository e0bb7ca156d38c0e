# next-setup
This is a testing queue for a game tester who can't try every combination of settings. You list the game's settings and their options, and it proposes one *setup* at a time, which has one option of each setting.

Many bugs come from a *pair*, which is two options of different settings, such as French with the Wheel. So the program aims to try every pair, and not every setup. A setup that you've passed or failed is a *run*. A pair is *cleared* once it has been in a run that passed, even if a later run fails. Each proposal tries many new pairs, with few slow changes from the last run.

## A first session
Build the program, and open a copy of the example.

    stet build
    cp -r examples/racer tmp/racer
    tmp/main tmp/racer

The screen shows the first setup.

    ╭ Run 1 ────────────────────────────────────────────────╮
    │ Tries 10 new pairs.                                   │
    │                                                       │
    │ Language      English                                 │
    │ Controller    Gamepad                                 │
    │ Display mode  Windowed                                │
    │ Saved game    New game                                │
    │ Subtitles     Off                                     │
    ╰───────────────────────────────────────────────────────╯

Suppose that the game works that way, and press `p` to pass it. The screen says `Run 1 passed. It cleared 10 pairs.`, and arrows show what to change for the next run.

    ╭ Run 2 ────────────────────────────────────────────────╮
    │ Tries 9 new pairs.                                    │
    │                                                       │
    │ Language      English                                 │
    │ Controller    Wheel       ← change from Gamepad       │
    │ Display mode  Fullscreen  ← change from Windowed      │
    │ Saved game    New game                                │
    │ Subtitles     On          ← change from Off           │
    ╰───────────────────────────────────────────────────────╯

Wait a second, since a result that comes too soon doesn't count, and press `f` to fail this one. That clears nothing.

Run 3 asks for the Keyboard, but suppose that somebody has borrowed it. Press `u` for unavailable, and then `2` to pick it. The screen says `Controller = Keyboard is unavailable. Use Gamepad instead.`

    ╭ Run 3 ────────────────────────────────────────────────╮
    │ Tries 9 new pairs.                                    │
    │                                                       │
    │ Language      French      ← slow change from English  │
    │ Controller    Gamepad     ← change from Wheel         │
    │ Display mode  Windowed    ← change from Fullscreen    │
    │ Saved game    Mid-career  ← slow change from New game │
    │ Subtitles     On                                      │
    ╰───────────────────────────────────────────────────────╯

Press `2` again to see the report, and `q` to quit. You can also print the report at any time, with `tmp/main --report tmp/racer`. It begins like this.

    10 of 86 pairs cleared (11%) in 2 runs
    Unavailable: Controller = Keyboard

    Seen only in failures: 9
      Language = English, Controller = Wheel  (run 2)
      Language = English, Display mode = Fullscreen  (run 2)

It goes on to list the 56 pairs that are untested, the 11 that need the Keyboard, the 3 that the plan rules out, and the failed run. Open the folder again, and you carry on from run 3.

The example has 147 allowed setups. If nothing fails or is unavailable, 15 runs clear all of its 86 pairs.

## Your own plan
Make a folder, write plan.txt in it, and give that folder to the program.

    # A setting and its options. Mark it (slow) if changing it takes a while.
    Language (slow): English, French, Japanese
    Controller: Keyboard, Gamepad, Wheel
    Display mode: Fullscreen, Handheld
    Subtitles: On, Off

    # A forbidden pairing. Write `Setting = Option` if two settings share an option's name.
    never: Wheel, Handheld
    never: Japanese, Subtitles = Off

You can edit the plan between sessions and keep your results.

## Keys
| Key | What it does |
|-|-|
| `p`, `f` | The setup passed, or failed. It only counts from 0.7 s after the setup first appears, so a double tap or a held key counts once |
| `u` | Something is unavailable. Pick it by its number, or with the arrows and Enter |
| `b` | File a bug from the latest failed run. Pick options by their numbers, or with the arrows and Space |
| `r` | Repeat the last run. Escape cancels the repeat, and brings back the setup that you had if it can still be used |
| `z`, then `y` | Take back the last result |
| `1` | The setup. The keys above work on this page |
| `2` | The report: the bugs, the pairs that they hold, those seen only in failures, those untested, and the failed runs |
| `3` | The equipment. Space marks an option unavailable, or brings it back |
| `4` | The runs. `r` repeats the selected one, and `b` files a bug from it |
| `5` | The bugs. `r` repeats the latest failed run that has the selected one and can be repeated. `x`, then `y`, deletes it |
| Arrows, Page Up, Page Down | Scroll |
| `q` | Quit |

## The arrows
A row with no arrow is safe to leave alone. `← change` and `← slow change` mean that it differs from the last run. `← check: may have changed` means that you may have changed it for a setup that was then *dropped*: one that was replaced before it had a result, or a run that you took back. The next result forgets those setups, and taking it back brings them back.

If the rows don't all fit, a line below them says how many there are, and how many have an arrow.

## When something is unavailable
Mark one of the setup's options unavailable, with `u` or on page 3, and the other rows stay as they are. That row gets a *stand-in*: the option that gives the setup the most untested pairs, or the first in the plan if they tie. The mark lasts until you take it off on page 3, even across sessions.

A stand-in has to be available, and leave the setup with an uncleared pair, no forbidden pairing and no open bug. That goes for a repeat too, which is no longer a repeat once it has a stand-in. If no option will do, a new setup is planned. Bringing the first option back doesn't undo the swap.

## Known bugs
Once you've found what's broken, press `b` to file a bug from a failed run. Pick the option that's broken, or the two that fail together, and press Enter. Then type a note, if you like, and press Enter again.

    ╭ File a bug from run 1 ────────────────────────────────────────╮
    │ Pick the option that's broken, or the two that fail together. │
    │                                                               │
    │ 1 [ ]  Language = English                 failed 1, passed 0  │
    │ 2 [x]  Controller = Gamepad               failed 1, passed 0  │
    │ 3 [x]  Display mode = Windowed            failed 1, passed 0  │

The queue then tests around the bug. An uncleared pair that can't be tried without an open bug is *held*. It stays in the coverage's total, and the queue can finish without it.

To check a fix, press `r` on the bug on page 5. Passing that repeat, or any other that has the bug, marks it fixed. A bug with an option that has left the plan stays in the list, and holds nothing until the option is back.

## Saving
Every result, mark, bug and undo is saved at once in progress.json, beside the plan, before the next setup is planned. To start over for a new build, quit and remove progress.json. That removes the bugs too.

If a save fails, the screen says `NOT SAVED`, and you can carry on. That also happens if progress.json is removed or replaced while a screen is open, since that screen leaves it alone. Put the file back, and saving resumes. If your progress still isn't saved when you quit, it's printed and the exit code is 1.

## Limits
- Only `never:` forbids a pairing. A line such as `forbid: Wheel, Handheld` is read as a setting called "forbid", and forbids nothing.
- If the pairings leave no setup at all, the screen and the first line of the report say so. The coverage then only counts the pairs of earlier runs, so even 100% says nothing about this plan.
- Equipment that two settings share has to be marked unavailable in each. Marking `Player 1 = Wheel` leaves `Player 2 = Wheel` available.
- The planner doesn't promise the fewest runs or changes.
- A plan.txt or progress.json that links out of its folder is refused, so two folders can't share a plan that way.
- A result counts even on a screen that's too short to show any setting. One that's only as tall as the page bar and the status lines has no room to tell you to scroll.
- The 0.7 s wait before a result runs on while another page hides the setup.
- Keys that you type while it's planning aren't read, or saved, until it has finished.
- A progress.json that's replaced at the very instant of a save may be overwritten with no warning.
- If an older version saved a run without its dropped setups, an undo can't bring those back.

## What's proved
These hold for every plan and every sequence of actions. It isn't proved that the program never panics, or that a search ends in good time.

- A proposal has no forbidden pairing and nothing that's marked unavailable. Unless it's a repeat, it has an uncleared pair and no open bug. There's a proposal whenever any setup would keep those rules.
- A newly planned setup has an untested pair while any can be run, and otherwise one of the uncleared pairs that have failed least.
- A pair is cleared exactly when a passing run has it. The report's counts of pairs are right and up to date, and it lists each uncleared pair once, under the right heading.
- A result adds the proposed setup to the runs, and an undo removes only the last run. Only passing a repeat fixes a bug. A mark or a bug never changes which pairs are cleared or counted.
- A stand-in is the option that's described above, and changes no other row.
- The queue gives a row no arrow exactly when the last run, if there is one, and every dropped setup have its option.
- A result, a mark, a bug or an undo is saved, or a warning is written, before anything is planned for it. When the screen closes normally, progress that couldn't be saved is printed.
- Once progress.json has been read, every run, mark, bug and dropped setup in it is kept, however the plan has been edited.
- A save only asks to replace what this screen last read, wrote or tried to write, and `--report` writes nothing.

## What's only tested
- Each key takes the right action, and the screen and the printed report show the right words, totals and percentages. That includes the length of the wait before a result, and the line about scrolling. Random sessions are compared with a tester's notebook, which shares no code with the program.
- plan.txt is read as it was meant, and two spellings of a name are taken for the same one.
- progress.json holds everything and reads back the same, so you carry on with the right setup and arrows after a restart, a power cut or an edit to the plan.
- A full disk, a signal or a closed terminal loses no result without a warning. A progress.json that somebody else has changed is left alone, and only one copy of the program can have a folder open.
- The proposals cover the pairs in few runs, and large plans work. `stet test --scripts` plays the first 20 runs of one, and slow/campaign.sh plays them all.

## Speed
With 20 settings of 6 options, the next setup takes about 10 ms. With 50 of 10 it takes 0.15 s, and with 100 of 20 about a second and 300 MB for the first runs, and more as pairs are cleared. On that plan, a stand-in takes about 0.2 s, and filing or fixing a bug takes two or three seconds. Forbidden pairings can make a plan into a hard puzzle, and the program doesn't respond while it solves one, even to Ctrl-C. Twelve players who can't share eleven controllers, or 10,000 random pairings among 500 options, take minutes or more.
