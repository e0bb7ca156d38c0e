// Filing a bug, and what it then holds.
import ./bugs { Bug }
import ./fake_screen {
  FakeScreen, after_typing, bugs_after, records_after, screen_after, setup_after,
}
import ./keyboard { bug_on, digits, down, end, escape, pad_bug, toggle, toggle_and_stay }
import ./notebook { rows_of }
import ./samples { has_pair, option_named, pair_named, racer_options }

// Passes every setup until none is left, and checks that none has both options.
fn finish_without(keys: Str, first: Str, second: Str) -> (App, Text) {
  (state, screen) = after_typing(keys + "p".repeat(30))
  pair = pair_named(state.work.game, first, second)
  filed_after = records_after(keys).runs.size
  expect not state.work.records.runs[filed_after..].any(run => has_pair(run.options, pair))
  expect screen.contains("Nothing to test")
  (state, screen)
}

test "b files a bug with a note in which no key is a command, and the queue finishes around it" {
  expect screen_after("fb").count("failed 1, passed 0") == 5

  note = "GAME-12 pad quits, fix by 3pm"
  picks = each(
    digits(["Controller", "Display mode"]),
    digits(["Display mode", "Controller"]),
    "{down} {down} ",
    digits(["Language", "Controller", "Display mode", "Language"]),
  )
  keys = "fb{picks}\r{note}\r"
  (state, screen) = after_typing(keys)
  expect state.work.records.known.list
    == [Bug { number: 1, options: racer_options(["Gamepad", "Windowed"]), note }]
  expect state.work.records.runs.size == 1 and state.page is :setup
  expect state.work.records.proposal == records_after("f").proposal
  expect rows_of(screen).has("76 untested   9 only in failures   0 blocked   1 held")

  (finished, last_screen) = finish_without(keys, "Gamepad", "Windowed")
  expect last_screen.contains("85 of 86 pairs cleared (98%)")
  expect last_screen.contains("A known bug holds 1 pair.")
  expect finished.summary.text(finished.work)
    .contains("Held by known bugs: 1\n  Controller = Gamepad, Display mode = Windowed  (run 1)\n")
}

test "b takes the latest failed run on the setup page, and the selected run on the runs page" {
  expect screen_after("ffpb").contains("File a bug from run 2")
  expect screen_after("ffp4{end}b").contains("File a bug from run 1")
  expect bugs_after("ffp4{end}" + bug_on(["Controller", "Display mode"])) == bugs_after(pad_bug())
}

test "b says why it files nothing" {
  (keys, reason) = each(
    ("b", "There's no failed run"),
    ("pb", "There's no failed run"),
    ("4b", "There's no failed run"),
    ("fp4b", "Run 2 passed. A bug can only be filed from a failed run."),
    ("f" + bug_on([]), "Nothing is picked."),
    ("f" + bug_on(["Language", "Controller", "Display mode"]), "That's too many."),
  )
  expect screen_after(keys).contains(reason) and bugs_after(keys).is_empty()
}

test "Escape files nothing and cancels no repeat, and the next dialog starts afresh" {
  keys = "frb" + digits(["Controller", "Display mode"]) + each("", "\rhalf a no") + escape
  (state, screen) = after_typing(keys)
  expect state.work.records.known.list.is_empty() and state.work.is_repeating()
  expect not screen.contains("File a bug")

  var again = FakeScreen.of(state)
  _ = again.press(bug_on(["Language"]))
  expect again.state.work.records.known.list
    == [Bug { number: 1, options: racer_options(["English"]), note: "" }]
}

test "an open bug's options are refused, but one of them isn't, and a pass fixes both bugs" {
  expect bugs_after(pad_bug())
    == [Bug { number: 1, options: racer_options(["Gamepad", "Windowed"]), note: "" }]
  refused = pad_bug() + bug_on(["Display mode", "Controller"])
  expect screen_after(refused).contains("Bug 1 is already open") and bugs_after(refused).size == 1

  both = refused + digits(["Display mode"]) + "\r\r"
  expect screen_after(both).contains("Bug 2 is filed.")
  expect screen_after(both + "r").contains("Has bugs 1 and 2. A pass marks them fixed.")
  expect bugs_after(both + "rp").map(bug => bug.fixed_in) == [1, 1]
}

test "a repeat that's waiting stays when a bug is filed on it, and then names the bug" {
  expect screen_after("fr" + bug_on(["Controller", "Display mode"]))
    .contains("Has bug 1. A pass marks it fixed.")
}

test "filing drops a setup that has the bug, and the bug outlasts the run that it came from" {
  new_game_bug = "f" + bug_on(["Saved game"])
  expect screen_after(new_game_bug).contains("Bug 1 is filed. There's a new setup.")
  run_2 = records_after("f").proposal else panic("there's a second setup")
  expect records_after(new_game_bug).dropped.map(setup => setup.options) == [run_2.setup]

  // No row goes back to run 1's Gamepad, Windowed or Off, so none needs a check.
  expect setup_after(new_game_bug) == [
    "Language English",
    "Controller Wheel ← change from Gamepad",
    "Display mode Fullscreen ← change from Windowed",
    "Saved game Mid-career ← slow change from New game",
    "Subtitles On ← change from Off",
  ]

  (state, screen) = after_typing(new_game_bug + "zy5r")
  expect state.work.records.runs.is_empty() and screen.contains("Bug 1, open")
  expect state.work.records.proposal is some(shown)
    and not shown.setup.has(option_named(state.work.game, "New game"))
  expect screen.contains("No failed run has bug 1.")
}

test "a cleared pair stays cleared when a bug is filed on it" {
  dialog = screen_after("pfb")
  expect dialog.contains("English failed 1, passed 1")
    and dialog.contains("New game failed 1, passed 1")
  expect dialog.contains("Wheel failed 1, passed 0")

  keys = "pf" + bug_on(["Language", "Saved game"])
  screen = screen_after(keys)
  expect screen.contains("10 of 86 pairs cleared")
  expect screen.contains("67 untested 9 only in failures 0 blocked 0 held")

  (state, last_screen) = finish_without(keys, "English", "New game")
  expect last_screen.contains("86 of 86 pairs cleared")
    and state.work.records.known.open_count() == 1
}

test "equipment and a bug together block a pair, and equipment doesn't change what's held" {
  keys = pad_bug() + toggle_and_stay("Keyboard") + toggle("Wheel")
  expect screen_after(keys).contains("48 untested 9 only in failures 28 blocked 1 held")
  work = after_typing(keys).0.work
  expect work.standing(pair_named(work.game, "French", "Windowed")) is :blocked
  runs = finish_without(keys, "Gamepad", "Windowed").0.work.records.runs
  expect not runs[1..].any(run => run.options.has(option_named(work.game, "Windowed")))

  without_pads = keys + toggle_and_stay("Gamepad") + "5r"
  expect records_after(without_pads).proposal is none
  screen = screen_after(without_pads)
  expect screen.contains("blocked 1 held")
  expect screen.contains("Run 1 can't be repeated while Controller = Gamepad is unavailable.")
}
