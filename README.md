# next-setup
A testing queue for a game tester who can't try every combination of settings. It proposes a setup that covers many untried pairs of options with few slow changes, takes pass, fail or unavailable with one key, and plans the next.

    stet build
    cp -r examples/racer tmp/racer
    tmp/main tmp/racer             # opens the queue
    tmp/main --report tmp/racer    # prints the report

The example has 147 allowed setups, and 15 passing runs clear all of its 86 pairs.

    ╭ Run 6 ────────────────────────────────────────────╮
    │ Tries 6 new pairs.                                │
    │                                                   │
    │ Language      French                              │
    │ Controller    Wheel      ← change from Keyboard   │
    │ Display mode  Windowed   ← change from Fullscreen │
    │ Saved game    Completed                           │
    │ Subtitles     Off                                 │
    ╰───────────────────────────────────────────────────╯

## The plan
Make a folder, and write plan.txt in it:

    # A setting and its options. Mark it (slow) if changing it takes a while.
    Language (slow): English, French, Japanese
    Controller: Keyboard, Gamepad, Wheel
    Display mode: Fullscreen, Handheld
    Subtitles: On, Off

    # A forbidden pairing. Write `Setting = Option` if two settings share an option's name.
    never: Wheel, Handheld
    never: Japanese, Subtitles = Off

Every result is saved at once in progress.json, in the same folder. You can edit the plan between sessions and keep your results. To start over for a new build, remove progress.json.

## Keys
| Key | What it does |
|-|-|
| `p`, `f` | The setup passed, or failed |
| `u` | Something is unavailable. Pick it by its number, or with the arrows and Enter |
| `r` | Repeat the last run. Escape cancels the repeat |
| `z`, then `y` | Take back the last result |
| `1` | The setup. The keys above work on this page |
| `2` | The report: the pairs seen only in failures, those untested, and the failed runs |
| `3` | The equipment. Space marks an option unavailable, or brings it back |
| `4` | The runs. `r` repeats the selected one |
| Arrows, Page Up, Page Down | Scroll |
| `q` | Quit |

## What's proved
- A pair's standing is "cleared" exactly when a recorded passing run has it, and "only in failures" exactly when a failed run has it and no passing run does.
- Recording a result adds the proposed setup to the runs, and changes no earlier run. Undo removes only the last. Marking an option changes no other mark.
- The queue only holds a repeat that was asked for, or that an undo or a saved session brought back.

## What's checked on every proposal
A proposal has one option of each setting, no forbidden pairing and nothing marked unavailable. Unless it's a repeat, it has an uncleared pair. It's proved that the queue never holds one that breaks these rules, but that's because it checks the planner's answer, and panics at a bad one. The planner itself isn't proved.

## What's only tested
- That there's a proposal whenever some setup that can be run has an uncleared pair, and which pairs are blocked or ruled out. Both are compared with trying every combination, on small random plans.
- How good the proposals are. The planner doesn't promise the fewest runs or changes.
- Reading the plan, the keys, the screen, and the report's counts and text.
- Saving and resuming, including after a simulated crash, power cut or full disk.

## Speed
With 20 settings of 6 options, the next setup takes about 10 ms. With 50 of 10 it takes 0.15 s, and with 100 of 20 about a second and 300 MB for the first runs, and more as pairs are cleared. Forbidden pairings can make a plan into a hard puzzle, and the program doesn't respond while it solves one. Twelve players who can't share eleven controllers, or 10,000 random pairings among 500 options, take minutes or more.
