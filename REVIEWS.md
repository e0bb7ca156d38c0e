# Reviews

## 2027-01-07, at d0c14be
Two bugs, neither of them in the stand-ins. Everything here was seen in the built program, on a terminal. The cases use the example plan with no progress, unless they give another.

### What I tried
- 3,600 random actions on 60 small campaigns, with 327 stand-ins, 232 filed bugs and 121 edits to the plan. After each, I compared the proposal, its arrows and the report's counts with a brute-force model of my own. They always agreed.
- Stand-ins in a row, on a repeat, with an open bug, on a setup that scrolls and on a 40-column screen. A result that's typed ahead of one is refused.
- Odd plans: names with `=`, `:` and `#`, invisible characters, near misses of `never`, and plans with one setup or none.
- A progress.json that's empty, cut short, linked or replaced, a folder that goes away and comes back, and a second copy that's started through a link.
- 100 settings of 20 options, after 600 runs. A result takes 2.4 s, a stand-in 0.5 s and `--report` 4.4 s.

### Bugs
**1. Results and bugs are lost with no warning if the folder or its progress.json is replaced while a screen is open.**
- Input: open the folder `game`, pass run 1, and leave the screen open. Put that build's results away, with `mv game old; mkdir game; cp old/plan.txt game`. Open `game` in a second terminal, fail three runs, file a bug and quit. `--report game` shows the three runs and the bug. Now press `p` on the first screen.
- Right answer: the three runs and the bug are kept, or the tester is told. NOTES.md's rules 6 and 11 say that neither a result nor a bug is ever lost without that.
- What it did: the screen said `Run 2 passed. It cleared 9 pairs.`, and both copies exited with 0. `--report game` now says `19 of 86 pairs cleared (22%) in 2 runs`. The failures and the bug are gone, and the old build's pass counts for the new one.
- One copy is enough. Start with no progress.json, copy in a backup that has three runs, and press `p`: the file then has one run. Or pass three runs, copy in an older file that has one, and press `q`: it exits with 0, and two results are gone. Neither gives a warning.

**2. The wait before a result runs on while another page hides the setup.** This one is minor.
- Input: pass run 1, and press `2` at once. Wait a second, and then press `1` and `p` a tenth of a second apart.
- Right answer: `That key came too soon to count.` Run 2's setup has been in view for about a quarter of a second, and NOTES.md says that `p` and `f` "only count once the setup has been on the screen for 0.7 s".
- What it did: `Run 2 passed. It cleared 9 pairs.`

### For the owner to decide
These look deliberate, and all but the last two are in README.md or NOTES.md. Each could hurt a tester.
- **Checking a fix loses the setup to an unrelated mark.** Fail run 1, file a bug on Gamepad and Windowed, repeat it from page 5, and mark Off. On isn't given as a stand-in, since the setup would still have the bug. It's replanned, and the controller and the display mode change too.
- **Renaming an option lifts its mark and its bugs.** Pass two runs, mark the Keyboard, and rename it `Keyboard and mouse`: run 4 asks for it. Likewise, an option with an open bug is proposed again under its new name. The setup page only warns of it at the start, with `No longer in the plan`.
- **A pairing with the wrong keyword forbids nothing.** With `Controller: Gamepad, Wheel`, `Display: TV, Handheld` and `never together: Wheel, Handheld`, the last line is read as a setting, and run 4 has the Wheel with Handheld.
- **Shared equipment has to be marked in each setting.** After `Player 1 = Wheel is unavailable. Use Gamepad instead.`, the same setup still gives Player 2 the Wheel.
- **A mark can make an easy plan hard.** Twelve players who can't share twelve controllers start at once. Mark one controller for each player in turn, and each of the last three marks freezes the screen for over 30 s.
- **Starting over only works with the screen closed.** Pass two runs, remove progress.json as README.md says, and pass another. The file is back, with all three runs.
- **A plan.txt or progress.json that links out of its folder is refused,** so two builds' folders can't share a plan that way. Nothing is lost, but the message tells the tester to edit package.stet.
