# Reviews

## 2027-01-07, at d0c14be
Two bugs, neither of them in the stand-ins. Everything here was seen in the built program, on a terminal. The cases use the example plan with no progress, unless they give another.

### What I tried
- 3,600 random actions on 60 small campaigns, with 327 stand-ins, 232 filed bugs and 121 edits to the plan. After each, I compared the proposal, its arrows and the report's counts with a brute-force model of my own. They always agreed.
- Stand-ins in a row, on a repeat, with an open bug, on a setup that scrolls and on a 40-column screen. A result that's typed ahead of one is refused.
- Odd plans: names with `=`, `:` and `#`, invisible characters, near misses of `never`, and plans with one setup or none.
- A progress.json that's empty, cut short, linked or replaced, a folder that goes away and comes back, and a second copy that's started through a link.
- 100 settings of 20 options, after 600 runs. A result takes 2.4 s, a stand-in 0.5 s and `--report` 4.4 s.

### Bugs
**1. Results and bugs are lost with no warning if the folder or its progress.json is replaced while a screen is open.**
- Input: open the folder `game`, pass run 1, and leave the screen open. Put that build's results away, with `mv game old; mkdir game; cp old/plan.txt game`. Open `game` in a second terminal, fail three runs, file a bug and quit. `--report game` shows the three runs and the bug. Now press `p` on the first screen.
- Right answer: the three runs and the bug are kept, or the tester is told. NOTES.md's rules 6 and 11 say that neither a result nor a bug is ever lost without that.
- What it did: the screen said `Run 2 passed. It cleared 9 pairs.`, and both copies exited with 0. `--report game` now says `19 of 86 pairs cleared (22%) in 2 runs`. The failures and the bug are gone, and the old build's pass counts for the new one.
- One copy is enough. Start with no progress.json, copy in a backup that has three runs, and press `p`: the file then has one run. Or pass three runs, copy in an older file that has one, and press `q`: it exits with 0, and two results are gone. Neither gives a warning.

**2. The wait before a result runs on while another page hides the setup.** This one is minor.
- Input: pass run 1, and press `2` at once. Wait a second, and then press `1` and `p` a tenth of a second apart.
- Right answer: `That key came too soon to count.` Run 2's setup has been in view for about a quarter of a second, and NOTES.md says that `p` and `f` "only count once the setup has been on the screen for 0.7 s".
- What it did: `Run 2 passed. It cleared 9 pairs.`

### For the owner to decide
These look deliberate, and all but the last two are in README.md or NOTES.md. Each could hurt a tester.
- **Checking a fix loses the setup to an unrelated mark.** Fail run 1, file a bug on Gamepad and Windowed, repeat it from page 5, and mark Off. On isn't given as a stand-in, since the setup would still have the bug. It's replanned, and the controller and the display mode change too.
- **Renaming an option lifts its mark and its bugs.** Pass two runs, mark the Keyboard, and rename it `Keyboard and mouse`: run 4 asks for it. Likewise, an option with an open bug is proposed again under its new name. The setup page only warns of it at the start, with `No longer in the plan`.
- **A pairing with the wrong keyword forbids nothing.** With `Controller: Gamepad, Wheel`, `Display: TV, Handheld` and `never together: Wheel, Handheld`, the last line is read as a setting, and run 4 has the Wheel with Handheld.
- **Shared equipment has to be marked in each setting.** After `Player 1 = Wheel is unavailable. Use Gamepad instead.`, the same setup still gives Player 2 the Wheel.
- **A mark can make an easy plan hard.** Twelve players who can't share twelve controllers start at once. Mark one controller for each player in turn, and each of the last three marks freezes the screen for over 30 s.
- **Starting over only works with the screen closed.** Pass two runs, remove progress.json as README.md says, and pass another. The file is back, with all three runs.
- **A plan.txt or progress.json that links out of its folder is refused,** so two builds' folders can't share a plan that way. Nothing is lost, but the message tells the tester to edit package.stet.

## 2027-01-07, second review, at 626224b
Three more bugs, of which the last is minor. The code hasn't changed since the review above, so its two are still open. Everything here was seen in the built program. The cases use the example plan with no progress, unless they give another.

### What I tried
- How good the proposals are, against every allowed setup, in whole campaigns on 150 small random plans and four realistic ones. In 2 of about 2,400 runs, another setup had as many new pairs with fewer slow changes.
- Closing the terminal, SIGTERM and Ctrl-C, both just after a result and while saves were failing.
- Pastes on the setup page and into a note, with line breaks, escapes, odd Unicode and 900 words. No pasted letter acted as a key, and the notes read back.
- The setup and the `u` and `b` dialogs at 80×12, 80×9, 36×24 and 24×20, and scrolling 30 settings after a dialog, a stand-in and a resize.
- Edits that forbid what has been run, one folder inside another, and odd names for the folder.
- Lopsided plans: 3,000 options in one setting, 400 switches, and tables of about 5,000 `never:` lines. `--report` took 1.2 s at most.

### Bugs
**1. After an edit that rules out every setup, the campaign is called complete.**
- Input: pass two runs and quit, with 19 of 86 pairs cleared. Add these lines to plan.txt, and start again. Together with the plan's own pairings, they leave no setup.

      Platform: Switch
      never: Switch, Fullscreen
      never: Switch, Windowed
      never: Switch, Gamepad

- Right answer: `The forbidden pairings rule out every setup.`, which is what the same plan gets with no runs. Nothing has been tested on the Switch, and the plan has a mistake that the tester needs to hear of.
- What it did: the screen said `Every pair has been cleared.`, with a full bar and `19 of 19 pairs cleared (100%)`. `--report` begins `19 of 19 pairs cleared (100%) in 2 runs` and has `Untested: 0`. The only hints are the report's last list, of 85 ruled-out pairs, and `The setup that you left can't be used now.`, which is gone at the next start.

**2. A result is lost with no warning if the terminal is closed while the next setup takes over 5 s to plan.** I only saw this on plans that are larger than any that README.md times.
- Input: a plan of 200 settings with 20 options each, and a progress.json with 600 random runs that passed. Wait until the setup has been shown for a second, press `f`, and close the terminal half a second later.
- Right answer: there are 601 runs, as there are if `q` is pressed in place of closing. NOTES.md's rule 6 says that a keyed result is never lost without the tester's being told, and README.md says that it's "saved at once".
- What it did: the program ended about 5 s later, and progress.json had 600 runs. The next start says nothing of it. SIGTERM loses the result too, and only prints `stopped: the grace period after a signal ran out`. With 150 settings it was lost in some tries, and with 100 it was kept.

**3. A finished queue sends the tester to the Equipment page when nothing is unavailable.**
- Input: the plan `Controller: Gamepad, Wheel` and `Display: TV, Handheld`. Pass, pass, fail (the Wheel with Handheld) and pass. Quit, add `never: Wheel, Handheld`, which is NOTES.md's way to end a pair's retests, and start again.
- Right answer: no advice about equipment, since the pair that's left is forbidden and no equipment can bring it back.
- What it did: `The report lists the 1 left, and page 3 brings equipment back.` Page 3 has every option available.

### For the owner to decide
These follow from NOTES.md, but each could hurt a tester.
- **Taking back a stray `p` loses an arrow that's still needed.** Pass two runs, and mark the Keyboard and then the Gamepad. The Controller row says `Wheel ← check: may have changed`. Press `p` by mistake, then `z` and `y`. The same setup is back, but that row has no arrow. A tester who had plugged in the Gamepad would leave it, and clear the Wheel's pairs with it.
- **A stray `r` costs the setup that a stand-in kept.** Pass two runs, mark the Keyboard, and press `r` and Escape. English, Gamepad, Windowed, Mid-career, On becomes Japanese, Gamepad, Handheld, New game, On, so both slow settings move.
- **A comma in a number or a trailing comment makes options.** `Credits: 500, 1,000` has the options `500`, `1` and `000`, and `Subtitles: On, Off  # new, ask Sam` has `On`, `Off # new` and `ask Sam`. Neither is refused.
- **A result counts on a screen that has no room for any row.** At 80×9 it says `Scroll to see them all`, but scrolling shows nothing, and `p` records a pass.
