// A Session runs the view with no terminal.
import random
import tasks
import ./bugs { Bug }
import ./fake_screen {
  FakeScreen, after_typing, bugs_after, options_after, records_after, rows_after, screen_after,
  setup_after,
}
import ./keyboard {
  bug_on, bursts, digits, down, end, escape, home, mark_row, pad_bug, toggle, toggle_and_stay,
}
import ./notebook { Notebook, labels_in, panel_rows, rows_of, shown_setup }
import ./plan_file
import ./progress
import ./queue { Queue }
import ./report { Report }
import ./samples { file_on, racer, racer_options, set_available }

test "the screen shows the proposed setup, and what it's for" {
  (state, _) = after_typing("")
  screen = screen_after("")
  shown = state.work.records.proposal else panic("there's a first setup")
  for option in shown.setup {
    expect screen.contains(state.work.game.label(option).replace(" = ", " "))
  }

  expect screen.contains("Run 1") and screen.contains("Tries 10 new pairs.")
  expect not screen.contains("change")
}

test "p clears the setup's pairs, and the next one is shown with its changes" {
  screen = screen_after("p")
  expect screen.contains("Run 1 passed. It cleared 10 pairs.") and screen.contains("Run 2")
  expect screen.contains("10 of 86 pairs cleared (11%)") and screen.contains("← change from")
}

test "f clears nothing" {
  screen = screen_after("f")
  expect screen.contains("Run 1 failed.") and screen.contains("0 of 86 pairs cleared")
  expect screen.contains("76 untested 10 only in failures")
}

test "when all is cleared it says so, and p and f do nothing" {
  (state, screen) = after_typing("p".repeat(30) + "f")
  expect screen.contains("Every pair has been cleared.") and screen.contains("(100%)")
  expect state.work.records.runs.size < 30
    and state.work.records.runs.all(run => run.outcome is :passed)
}

test "it says when only retests are left" {
  var fake = FakeScreen("A: a\nB: b")
  expect fake.press("ff").contains("Only retests are left. Retests A = a, B = b, after 2 failures.")
}

test "a retest that stays isn't said to be all that's left" {
  var fake = FakeScreen("A: a\nB: b1, b2")
  toggle_b2 = "3{end} 1"
  screen = rows_of(fake.press(toggle_b2 + "f" + toggle_b2))
  expect screen[2] == "Retests A = a, B = b1, after 1 failure."
  expect screen.has("1 untested   1 only in failures   0 blocked")
}

test "a finished queue says what the bugs hold, and only mentions equipment if that would help" {
  var work = Queue.new(plan_file.parse("A: a\nB: b1, b2, b3"))
  for name in ["b1", "b2"] { file_on(edit work, [name]) }
  is_blocked = each(false, true)
  if is_blocked { set_available(edit work, "b3", false) } else { _ = work.apply(:result(:passed)) }
  var fake = FakeScreen.of(App.new(work), (140, 24))
  screen = fake.render()
  expect rows_of(screen).has("Known bugs hold 2 pairs.") and screen.contains("blocked   2 held")
  expect screen.contains("page 3 brings equipment back") == is_blocked
}

test "2 shows the report, which scrolls, and 1 goes back" {
  expect screen_after("f2").contains("Seen only in failures: 10")
  expect screen_after("f2{end}").contains("Failed runs: 1")
  expect screen_after("f21").contains("Run 2")
}

test "a result can't be keyed while the setup is out of sight" {
  expect records_after("2pf").runs.is_empty()
}

test "u asks what's unavailable, and plans around it without recording a run" {
  first = records_after("").proposal else panic("there's a first setup")
  controller = first.setup[1]
  (state, screen) = after_typing(each(mark_row("Controller"), "u{down}\r"))
  expect state.work.records.unavailable.keys() == [controller]
    and state.work.records.runs.is_empty()
  expect state.work.records.proposal is some(next) and not next.setup.has(controller)
  expect screen.contains("Unavailable: Controller = ") and screen.contains("Use Keyboard instead.")
  expect not screen.contains("What's unavailable?")
}

test "other keys do nothing while it asks, and Escape marks nothing" {
  expect screen_after("upf6").contains("What's unavailable?")
  (state, screen) = after_typing("upf6{escape}")
  expect state.work.records.unavailable.is_empty() and state.work.records.runs.is_empty()
  expect not screen.contains("What's unavailable?")
}

test "the arrows reach an option that has no key" {
  var fake = FakeScreen(List.filled_by(14, setting => "s{setting}: a, b").join("\n"))
  first = copy fake.state.work.records.proposal else panic("there's a first setup")
  _ = fake.press_at_once("u{down.repeat(13)}\r")
  expect fake.state.work.records.unavailable.keys() == [first.setup[13]]
}

test "only a dialog's first nine rows have a number, and 0 picks none" {
  plan_text = List.filled_by(11, at => "S{at + 1}: a").join("\n")
  var fake = FakeScreen(plan_text)
  dialog = fake.press("fb")
  for row in 1..=11 {
    expect dialog.contains(" {if row <= 9 { "{row}" } else { " " }} [ ]  S{row} = a")
  }

  expect fake.press("90{down.repeat(10)} \r\r5").contains("Bug 1, open: S9 = a, S11 = a")

  fake = FakeScreen(plan_text)
  expect fake.press("u0").contains("What's unavailable?")
  expect fake.press("9").contains("S9 = a is unavailable.")
}

test "the equipment page marks any option, and brings it back" {
  expect screen_after(toggle_and_stay("French")).contains("unavailable Language = French")
  expect screen_after(toggle_and_stay("French")).contains("11 blocked")
  expect records_after(toggle_and_stay("French") + " ").unavailable.is_empty()
}

test "long names are shown to their ends where the tester picks what's unavailable" {
  start = "Graphics card and driver version on the test bench by the window"
  var fake = FakeScreen("{start} (left): RTX 4090 Studio\n{start} (right): RTX 4090 Beta")
  (key, title) = each(("3", "Equipment ─"), ("u", "What's unavailable?"))
  choices = copy fake.press_at_once(key).cut_text(title).1 else panic("it has a title")
  expect choices.contains("Studio") and choices.contains("Beta") and not choices.contains("…")
}

test "when the rest is blocked, it doesn't say that all is cleared" {
  expect screen_after(toggle("English") + "p".repeat(30)).contains("The report lists the 11 left")
}

test "r repeats the last run, until it has a result or is canceled" {
  screen = screen_after("pr")
  expect screen.contains("Run 2, a repeat") and screen.contains("is cleared already")
  runs = records_after("prf").runs
  expect runs[1].options == runs[0].options and runs[1].outcome is :failed
  expect not after_typing(each("prf", "pr{escape}", "r")).0.work.is_repeating()
}

test "the runs page repeats any run" {
  expect screen_after("fp4").contains("1 failed Language = ")
  (state, screen) = after_typing("fp4{down}r")
  expect screen.contains("Repeating run 1.") and screen.contains("Run 3, a repeat")
  expect state.work.records.proposal?.setup == state.work.records.runs[0].options
  expect screen_after("4r").contains("There are no runs yet.")
}

test "a repeat names its open bugs, and it says when they're fixed or reopened" {
  var work = Queue.new(plan_file.parse("A: a\nB: b"))
  _ = work.apply(:result(:failed))
  file_on(edit work, ["a"])
  file_on(edit work, ["b"])
  file_on(edit work, ["a", "b"])
  var fake = FakeScreen.of(App.new(work))
  expect panel_rows(rows_of(fake.press(each("r", "4r"))))[..2] == [
    "Only retests are left. Retests A = a, B = b, after 1 failure.",
    "Has bugs 1, 2 and 3. A pass marks them fixed.",
  ]

  expect rows_of(fake.press("p")).has("Run 2 passed. It cleared 1 pair. It fixed bugs 1, 2 and 3.")
  expect not fake.press("r").contains("Has bug")
  expect rows_of(fake.press("zy")).has("Run 2 is taken back. That reopens bugs 1, 2 and 3.")
}

test "a repeat that needs unavailable equipment is refused, with the reason" {
  expect screen_after("pr" + mark_row("Controller") + "r")
    .contains("Run 1 can't be repeated while Controller = ")
}

test "z takes back one result, after a y" {
  expect screen_after("fpz").contains("Take back run 2, which passed?")
  expect records_after(each("fpzzzn", "fpzzzyypzn")).runs.size == 2
  (state, screen) = after_typing("fpzy")
  expect state.work.records.proposal == records_after("f").proposal
  expect screen.contains("Run 2 is taken back.") and screen.contains("0 of 86 pairs cleared")
  expect not screen.contains("can't be run now")
  expect screen_after("pr" + mark_row("Controller") + "zy")
    .contains("Run 1 is taken back. Its setup can't be run now.")
}

test "Escape only closes the dialog for an undo or a mark, and cancels no repeat" {
  screen = screen_after("fr")
  expect screen.contains("Run 2, a repeat")
  expect screen.contains("Retests 10 pairs seen only in failures.")

  keys = each("frz{escape}", "frz{escape}u{escape}")
  var fake = FakeScreen(), last = ""
  for key in keys.chars { last = fake.press("{key}") }
  expect last == after_typing("fr").1 and fake.state.work.records.unavailable.is_empty()
}

test "a setting that changes back after a replan is marked" {
  expect setup_after("p")[1] == "Controller Wheel ← change from Gamepad"

  // Windowed is marked first, so that nothing can stand in for Fullscreen.
  expect setup_after("p" + toggle("Windowed") + mark_row("Display mode")) == [
    "Language English",
    "Controller Gamepad ← check: may have changed",
    "Display mode Handheld ← change from Windowed",
    "Saved game New game",
    "Subtitles On ← change from Off",
  ]
}

test "a row keeps its change arrow if it differs from a dropped setup too" {
  expect setup_after("p" + mark_row("Display mode") + mark_row("Controller")) == [
    "Language English",
    "Controller Keyboard ← change from Gamepad",
    "Display mode Windowed ← check: may have changed",
    "Saved game New game",
    "Subtitles On ← change from Off",
  ]
}

test "every setup that was dropped since the last result counts, even one that wasn't shown" {
  // The second way marks Subtitles = On and the Wheel without leaving the equipment page.
  keys = each(
    "p" + mark_row("Subtitles") + mark_row("Controller"),
    "p" + toggle_and_stay("On") + toggle("Wheel"),
  )
  expect setup_after(keys) == [
    "Language English",
    "Controller Keyboard ← change from Gamepad",
    "Display mode Fullscreen ← change from Windowed",
    "Saved game New game",
    "Subtitles Off ← check: may have changed",
  ]
}

test "a setup that was only planned behind another page is dropped too" {
  // The Gamepad goes, and then the Keyboard of the setup that replaced it.
  gamepad = toggle_and_stay("Gamepad")
  expect setup_after(gamepad + toggle("Keyboard")) == setup_after(mark_row("Controller").repeat(2))

  // If the Gamepad is back by then, only the setup that wasn't shown differs from the proposal.
  expect setup_after(gamepad + gamepad + toggle("Keyboard"))[1]
    == "Controller Gamepad ← check: may have changed"
}

test "a repeat drops the proposal, and canceling it brings back only the change arrows" {
  expect setup_after("pr") == [
    "Language English",
    "Controller Gamepad ← check: may have changed",
    "Display mode Windowed ← check: may have changed",
    "Saved game New game",
    "Subtitles Off ← check: may have changed",
  ]

  expect setup_after("pr{escape}") == [
    "Language English",
    "Controller Wheel ← change from Gamepad",
    "Display mode Fullscreen ← change from Windowed",
    "Saved game New game",
    "Subtitles On ← change from Off",
  ]
}

test "an undo drops the proposal" {
  expect setup_after("ppzy") == [
    "Language English",
    "Controller Wheel ← change from Gamepad",
    "Display mode Fullscreen ← change from Windowed",
    "Saved game New game ← check: may have changed",
    "Subtitles On ← change from Off",
  ]
}

test "rows are marked before the first run too" {
  expect setup_after(mark_row("Saved game")) == [
    "Language English",
    "Controller Gamepad",
    "Display mode Windowed",
    "Saved game Mid-career ← check: may have changed",
    "Subtitles Off",
  ]
}

test "a result forgets the dropped setups, and an undo brings them back" {
  expect not screen_after(mark_row("Controller") + each("p", "f")).contains("← check")

  // Only the setup that was dropped before run 1 is in English.
  expect setup_after(mark_row("Language") + "pzy")[0] == "Language French ← check: may have changed"
}

test "a result that comes too soon forgets nothing" {
  var fake = FakeScreen()
  _ = fake.press("p" + mark_row("Display mode"))
  screen = fake.press_at_once("p")
  expect screen.contains("came too soon") and screen.contains("← check")
}

// Passes every setup until none is left, and checks that none has both options.
fn finish_without(keys: Str, first: Str, second: Str) -> (App, Text) {
  (state, screen) = after_typing(keys + "p".repeat(30))
  pair = samples.pair_named(state.work.game, first, second)
  filed_after = records_after(keys).runs.size
  expect not state.work.records.runs[filed_after..].any(run => samples.has_pair(run.options, pair))
  expect screen.contains("Nothing to test")
  (state, screen)
}

test "b files a bug with a note in which no key is a command, and the queue finishes around it" {
  expect screen_after("fb").count("failed 1, passed 0") == 5

  note = "GAME-12 pad quits, fix by 3pm"
  picks = each(
    digits(["Controller", "Display mode"]),
    digits(["Display mode", "Controller"]),
    "{down} {down} ",
    digits(["Language", "Controller", "Display mode", "Language"]),
  )
  keys = "fb{picks}\r{note}\r"
  (state, screen) = after_typing(keys)
  expect state.work.records.known.list
    == [Bug { number: 1, options: racer_options(["Gamepad", "Windowed"]), note }]
  expect state.work.records.runs.size == 1 and state.page is :setup
  expect state.work.records.proposal == records_after("f").proposal
  expect rows_of(screen).has("76 untested   9 only in failures   0 blocked   1 held")

  (finished, last_screen) = finish_without(keys, "Gamepad", "Windowed")
  expect last_screen.contains("85 of 86 pairs cleared (98%)")
  expect last_screen.contains("A known bug holds 1 pair.")
  expect finished.summary.text(finished.work)
    .contains("Held by known bugs: 1\n  Controller = Gamepad, Display mode = Windowed  (run 1)\n")
}

test "a cleared pair stays cleared when a bug is filed on it" {
  dialog = screen_after("pfb")
  expect dialog.contains("English failed 1, passed 1")
    and dialog.contains("New game failed 1, passed 1")
  expect dialog.contains("Wheel failed 1, passed 0")

  keys = "pf" + bug_on(["Language", "Saved game"])
  screen = screen_after(keys)
  expect screen.contains("10 of 86 pairs cleared")
  expect screen.contains("67 untested 9 only in failures 0 blocked 0 held")

  (state, last_screen) = finish_without(keys, "English", "New game")
  expect last_screen.contains("86 of 86 pairs cleared")
    and state.work.records.known.open_count() == 1
}

test "b takes the latest failed run on the setup page, and the selected run on the runs page" {
  expect screen_after("ffpb").contains("File a bug from run 2")
  expect screen_after("ffp4{end}b").contains("File a bug from run 1")
  expect bugs_after("ffp4{end}" + bug_on(["Controller", "Display mode"])) == bugs_after(pad_bug())
}

test "b says why it files nothing" {
  (keys, reason) = each(
    ("b", "There's no failed run"),
    ("pb", "There's no failed run"),
    ("4b", "There's no failed run"),
    ("fp4b", "Run 2 passed. A bug can only be filed from a failed run."),
    ("f" + bug_on([]), "Nothing is picked."),
    ("f" + bug_on(["Language", "Controller", "Display mode"]), "That's too many."),
  )
  expect screen_after(keys).contains(reason) and bugs_after(keys).is_empty()
}

test "Escape files nothing and cancels no repeat, and the next dialog starts afresh" {
  keys = "frb" + digits(["Controller", "Display mode"]) + each("", "\rhalf a no") + escape
  (state, screen) = after_typing(keys)
  expect state.work.records.known.list.is_empty() and state.work.is_repeating()
  expect not screen.contains("File a bug")

  var again = FakeScreen.of(state)
  _ = again.press(bug_on(["Language"]))
  expect again.state.work.records.known.list
    == [Bug { number: 1, options: racer_options(["English"]), note: "" }]
}

test "an open bug's options are refused, but one of them isn't, and a pass fixes both bugs" {
  expect bugs_after(pad_bug())
    == [Bug { number: 1, options: racer_options(["Gamepad", "Windowed"]), note: "" }]
  refused = pad_bug() + bug_on(["Display mode", "Controller"])
  expect screen_after(refused).contains("Bug 1 is already open") and bugs_after(refused).size == 1

  both = refused + digits(["Display mode"]) + "\r\r"
  expect screen_after(both).contains("Bug 2 is filed.")
  expect screen_after(both + "r").contains("Has bugs 1 and 2. A pass marks them fixed.")
  expect bugs_after(both + "rp").map(bug => bug.fixed_in) == [1, 1]
}

test "a repeat that's waiting stays when a bug is filed on it, and then names the bug" {
  expect screen_after("fr" + bug_on(["Controller", "Display mode"]))
    .contains("Has bug 1. A pass marks it fixed.")
}

test "the bugs page and the report show each bug's number, options, note and state" {
  screen = after_typing(pad_bug("pad quits") + "rp" + bug_on(["Subtitles"]) + each("5", "2")).1
  rows = panel_rows(rows_of(screen.replace("┃", "")))  // The report has a scroll bar.
  expect rows.filter(row => row != "Bugs: 2")[..3] == [
    "Bug 1, fixed in run 2: Controller = Gamepad, Display mode = Windowed",
    "pad quits",
    "Bug 2, open: Subtitles = Off",
  ]

  expect screen_after("5rxy").contains("There are no bugs.")
}

test "x deletes the selected bug, after a y" {
  two_bugs = pad_bug() + bug_on(["Subtitles"]) + "5"
  expect screen_after(two_bugs + "{down}x").contains("Delete bug 2?")
  expect bugs_after(two_bugs + each("y", "xxn", "x{escape}")).size == 2
  expect bugs_after(two_bugs + "xyy").map(bug => bug.number) == [2]
  expect screen_after(two_bugs + "{down}xy").contains("Bug 2 is deleted.")
  expect screen_after(two_bugs + "{down}xyx").contains("Delete bug 1?")
}

test "deleting the bug that left nothing to test gives a new setup" {
  var fake = FakeScreen("A: a\nB: b")
  expect fake.press("fb1\r\r").contains("Nothing to test")
  expect rows_of(fake.press("5xy")).has("Bug 1 is deleted. There's a new setup.")
  expect rows_of(fake.press("1"))
    .has("Only retests are left. Retests A = a, B = b, after 1 failure.")
}

test "r on a bug takes the latest failed run that has it and can be repeated" {
  // Runs 1 and 2 are both in English, and only run 2 has the Wheel.
  english_bug = "ff" + bug_on(["Language"]) + "p"
  expect screen_after(english_bug + "5r").contains("Repeating run 2.")
  expect screen_after(english_bug + toggle_and_stay("Wheel") + "5r").contains("Repeating run 1.")

  // Run 4 has the bug too, but it passed.
  expect screen_after(english_bug + "5rp5r").contains("Repeating run 2.")
}

test "equipment and a bug together block a pair, and equipment doesn't change what's held" {
  keys = pad_bug() + toggle_and_stay("Keyboard") + toggle("Wheel")
  expect screen_after(keys).contains("48 untested 9 only in failures 28 blocked 1 held")
  work = after_typing(keys).0.work
  expect work.standing(samples.pair_named(work.game, "French", "Windowed")) is :blocked
  runs = finish_without(keys, "Gamepad", "Windowed").0.work.records.runs
  expect not runs[1..].any(run => run.options.has(samples.option_named(work.game, "Windowed")))

  without_pads = keys + toggle_and_stay("Gamepad") + "5r"
  expect records_after(without_pads).proposal is none
  screen = screen_after(without_pads)
  expect screen.contains("blocked 1 held")
  expect screen.contains("Run 1 can't be repeated while Controller = Gamepad is unavailable.")
}

test "filing drops a setup that has the bug, and the bug outlasts the run that it came from" {
  new_game_bug = "f" + bug_on(["Saved game"])
  expect screen_after(new_game_bug).contains("Bug 1 is filed. There's a new setup.")
  run_2 = records_after("f").proposal else panic("there's a second setup")
  expect records_after(new_game_bug).dropped.map(setup => setup.options) == [run_2.setup]

  // No row goes back to run 1's Gamepad, Windowed or Off, so none needs a check.
  expect setup_after(new_game_bug) == [
    "Language English",
    "Controller Wheel ← change from Gamepad",
    "Display mode Fullscreen ← change from Windowed",
    "Saved game Mid-career ← slow change from New game",
    "Subtitles On ← change from Off",
  ]

  (state, screen) = after_typing(new_game_bug + "zy5r")
  expect state.work.records.runs.is_empty() and screen.contains("Bug 1, open")
  expect state.work.records.proposal is some(shown)
    and not shown.setup.has(samples.option_named(state.work.game, "New game"))
  expect screen.contains("No failed run has bug 1.")
}

test "a row that goes back to the last run's option after a bug is filed needs a check" {
  var work = Queue.new(plan_file.parse("A (slow): a1, a2\nB: b1, b2\nnever: a2, b2"))
  set_available(edit work, "a2", false)
  set_available(edit work, "b2", false)
  _ = work.apply(:result(:passed))
  expect work.repeat(0)
  _ = work.apply(:result(:failed))
  set_available(edit work, "b2", true)
  set_available(edit work, "a2", true)

  // The setup that's waiting has a1 and b2, and the bug is on a1.
  var fake = FakeScreen.of(App.new(work))
  expect panel_rows(rows_of(fake.press("b1\r\r")))[1..]
    == ["A  a2  ← slow change from a1", "B  b1  ← check: may have changed"]
}

test "a stand-in keeps the other rows, and a tie goes to the option that's first in the plan" {
  keys = each("pp" + mark_row("Controller"), "pp" + toggle("Keyboard"))
  expect setup_after(keys) == [
    "Language English",
    "Controller Gamepad ← change from Wheel",
    "Display mode Windowed ← change from Fullscreen",
    "Saved game Mid-career ← slow change from New game",
    "Subtitles On",
  ]

  (state, screen) = after_typing(keys)
  expect rows_of(screen).has("Controller = Keyboard is unavailable. Use Gamepad instead.")
  expect rows_of(screen).has("Tries 6 new pairs.")
  expect state.work.records.runs.size == 2 and screen.contains("19 of 86 pairs cleared")
}

test "the stand-in is the option that gives the most untested pairs" {
  keys = "pp" + toggle_and_stay("Mid-career")
  expect rows_after(keys).has("Saved game = Mid-career is unavailable. Use Completed instead.")
  expect options_after(keys) == "English, Keyboard, Windowed, Completed, On"
  expect screen_after(keys + "1").contains("Tries 8 new pairs.")
  expect options_after(keys + "1" + mark_row("Saved game"))
    == "English, Keyboard, Windowed, New game, On"
  expect screen_after(keys + "1" + mark_row("Saved game")).contains("Tries 5 new pairs.")
}

test "a repeat that gets a stand-in is no longer a repeat" {
  keys = "fr" + mark_row("Subtitles")
  expect options_after(keys) == "English, Gamepad, Windowed, New game, On"
  screen = screen_after(keys)
  expect screen.contains("Run 2 ─") and screen.contains("Tries 4 new pairs.")
  expect not records_after(keys + "p").runs[1].is_repeat
}

test "a repeat that has an open bug only gets a stand-in that avoids it, and that fixes nothing" {
  expect options_after(pad_bug() + "r" + mark_row("Controller"))
    == "English, Keyboard, Windowed, New game, Off"
  expect bugs_after(pad_bug() + "r" + mark_row("Controller") + "p") == bugs_after(pad_bug())

  (state, screen) = after_typing(pad_bug() + "r" + mark_row("Subtitles"))
  expect rows_of(screen).has("Subtitles = Off is unavailable. There's a new setup.")
  expect state.work.records.proposal is some(shown)
    and state.work.records.known.open_in(shown.setup).is_empty()
}

test "it replans if every other option is forbidden or unavailable" {
  expect rows_after("p" + toggle("Windowed") + mark_row("Display mode"))
    .has("Display mode = Fullscreen is unavailable. There's a new setup.")
}

test "no stand-in is named for an option that isn't in the setup, or if none is left" {
  one = toggle_and_stay("Keyboard")
  expect rows_after(one).has("Controller = Keyboard is unavailable.")
  both = one + toggle_and_stay("Wheel")
  expect rows_after(both).has("Controller = Wheel is unavailable.")
  expect setup_after(both + "1") == setup_after("")

  screen = after_typing(both + "1" + mark_row("Controller")).1
  expect rows_of(screen).has("Controller = Gamepad is unavailable.")
  expect screen.contains("Nothing to test") and screen.contains("86 blocked")
}

test "an undo gives no stand-in" {
  keys = "p" + toggle("Gamepad") + "zy"
  expect rows_after(keys).has("Run 1 is taken back. Its setup can't be run now.")
  expect options_after(keys) == "Japanese, Wheel, Windowed, Mid-career, On"
}

test "canceling a repeat gives no stand-in for the setup that it interrupted" {
  // The Gamepad stands in for run 3's Keyboard, and is then marked during the repeat.
  (stand_in, gamepad) = ("pp" + mark_row("Controller"), toggle("Gamepad"))
  expect options_after("{stand_in}r{gamepad}{escape}")
    == "French, Wheel, Fullscreen, Mid-career, Off"

  // What counts is whether it can stay when the repeat is canceled.
  expect options_after("{stand_in}r{gamepad}{gamepad}{escape}") == options_after(stand_in)
}

test "canceling a repeat replans once a result has been taken back" {
  expect options_after("pp" + mark_row("Controller") + "rfzy{escape}")
    == "Japanese, Gamepad, Handheld, New game, On"
}

test "a result has to wait until the stand-in has been read" {
  var fake = FakeScreen()
  _ = fake.render()
  _ = tasks.sleep(1m)
  expect fake.press_at_once(each(mark_row("Controller"), toggle("Gamepad")) + "p")
    .contains("came too soon")
  expect fake.press("p").contains("Run 1 passed.")
}

test "no keys or clicks crash it, or leave the report out of date" (choices: List<u8>) {
  var fake = FakeScreen("A (slow): a1, a2\nB: b1, b2\nC: c1, c2\nnever: a1, b1", (60, 20))
  _ = fake.render()
  for choice in choices.first_items(60) {
    _ = tasks.sleep(1s)
    events = fake.session.active_events()
    fake.session.send_event(events[choice % events.size])
    _ = fake.render()
    expect fake.state.summary == Report.of(fake.state.work)
  }
}

test "the bugs and their dialogs can be drawn on a screen of any size" (columns: u8, rows: u8) {
  keys = pad_bug() + each("5", "5x", "b", "b" + digits(["Language"]) + "\ra note", "r")
  var fake = FakeScreen.of(after_typing(keys).0, (Int(columns), Int(rows)))
  _ = fake.render()
}

test "a screen of any size can be drawn" (columns: u8, rows: u8, page: Page) {
  var fake = FakeScreen.of(after_typing("pf{page.key}").0, (Int(columns), Int(rows)))
  _ = fake.render()
}

fn twenty_settings() -> Text { List.filled_by(20, at => "S{at}: a, b").join("\n") }

test "it says when the rows don't all fit, however far they're scrolled" {
  var fake = FakeScreen(twenty_settings())
  expect rows_of(fake.render()).has("20 settings. Scroll to see them all.")

  reminder = "20 settings, 14 with an arrow. Scroll to see them all."
  top = fake.press("p")
  expect rows_of(top).has(reminder) and top.contains("Run 1 passed") and not top.contains("S19")
  bottom = fake.press(end)
  expect rows_of(bottom).has(reminder) and bottom.contains("S19") and not bottom.contains("S0")

  fake.session.resize((80, 40))
  whole = fake.render()
  expect whole.contains("S0") and whole.contains("S19") and not whole.contains("Scroll")
}

test "a check counts as an arrow in the line about scrolling" {
  var fake = FakeScreen(twenty_settings())
  expect rows_of(fake.press("pr")).has("20 settings, 14 with an arrow. Scroll to see them all.")
}

fn random_name(most_words: Int, edit rng: random.Rng) -> Text {
  words = ["x", "xxx", "xxxxxxx", "x-x", "設定"]
  List.filled_by(1 + rng.below(most_words), _ => words[rng.below(words.size)]).join(" ")
}

// Its rows may be too long for the screen.
fn plan_with_long_names(edit rng: random.Rng) -> Text {
  most_words = 1 + rng.below(10)
  var text = ""
  for at in 0..2 + rng.below(14) {
    names = List.filled_by(3, _ => random_name(most_words, edit rng))
    text.add("{names[0]} {at}: {names[1]} a, {names[2]} b\n")
  }

  text
}

test "it says to scroll exactly when some of the setup is out of view" (seed: u32) {
  var rng = random.new(Int(seed))
  plan_text = plan_with_long_names(edit rng)
  width = 40 + rng.below(60)
  var fake = FakeScreen(plan_text, (width, 400))
  roomy = rows_of(fake.press(["", "p", "pr", "u1", "fb1\r\rr"][rng.below(5)]))
  whole = panel_rows(roomy)

  // From a screen with no room for the panel, to one with room to spare, and back.
  bottom = roomy.find_where(row => row.starts_with("╰")) else panic("it has a panel")
  heights = List.filled_by(whole.size + 5, extra => roomy.size - bottom + 2 + extra)
  for height in heights + heights.reversed() {
    fake.session.resize((width, height))
    screen = rows_of(fake.press(["", down, end][rng.below(3)]))
    is_all_in_view = screen[2..].any(row => row.starts_with("╰")) and panel_rows(screen) == whole
    expect screen.join(" ").contains("Scroll to see them all.") == not is_all_in_view
  }
}

// The screen at the start, once a campaign on a plan of 120 options has had them all renamed.
fn screen_after_renaming() -> Text {
  options = List.filled_by(12, option => "Option {option}").join(", ")
  text = List.filled_by(10, setting => "Setting {setting}: {options}").join("\n")
  var work = Queue.new(plan_file.parse(text))
  for _ in 0..12 { _ = work.apply(:result(:passed)) }
  _ = work.apply(:mark(work.game.options.size - 1, false))

  renamed = plan_file.parse(text.replace("Option", "Choice"))
  resumed = progress.decode(renamed, progress.encode(work.game, work.records))
  var fake = FakeScreen.of(App.new(resumed.work, resumed.notice))
  fake.render()
}

test "a long list of names that have left the plan doesn't hide the setup, or what matters most" {
  screen = screen_after_renaming()
  expect screen.count("Choice") == 10
  expect screen.contains("The setup that you left can't be used now.")
  expect screen.replace("\n", " ").words().list().join(" ").contains("Setting 9 = Option 11")
}

test "no notice takes the setup or a warning off the screen" (words: u16, is_saved: Bool) {
  var fake = FakeScreen.of(App.new(Queue.new(racer()), "word ".repeat(words)))
  if not is_saved { fake.state.save_problem = "the disk is full" }
  screen = fake.render()
  expect fake.state.work.game.settings.all(setting => screen.contains(setting.name))
  expect screen.contains("NOT SAVED") == not is_saved and screen.contains("q quit")
}

test "a result counts only if the tester has had time to read the setup" (steps: List<(u8, u8)>) {
  var fake = FakeScreen(size: (100, 24))
  _ = fake.render()

  // Each of these ends on the setup page, with no dialog open.
  moves: List<Text> = [
    "p",
    "f",
    "p",
    "f",
    mark_row("Controller"),
    "r",
    "zy",
    "4r1",
    toggle("French"),
    "21",
  ]

  // How long it's been since the setup changed or a result was keyed.
  var time_to_read = 0ms
  for (choice, wait) in steps.first_items(12) {
    pause = 250ms * (Int(wait) % 5)
    _ = tasks.sleep(pause)
    time_to_read += pause

    keys = moves[Int(choice) % moves.size]
    is_result = (keys == "p" or keys == "f") and fake.state.work.records.proposal is not none
    (before, run_count) = (copy fake.state.work.records.proposal, fake.state.work.records.runs.size)
    screen = rows_of(fake.press_at_once(keys))
    if is_result {
      is_recorded = fake.state.work.records.runs.size > run_count
      if time_to_read < 700ms { expect not is_recorded }
      if pause >= 700ms { expect is_recorded }
      expect screen.any(row => row.contains("came too soon")) == not is_recorded
    }

    if is_result or fake.state.work.records.proposal != before { time_to_read = 0ms }
  }
}
