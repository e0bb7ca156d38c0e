// A Session runs the view with no terminal.
import random
import tasks
import ./bugs { Bug }
import ./keyboard {
  bug_on, bursts, digits, down, end, escape, home, mark_row, pad_bug, toggle, toggle_and_stay,
}
import ./notebook { Notebook, labels_in, panel_rows, rows_of, shown_setup }
import ./plan_file
import ./progress
import ./queue { Queue }
import ./report { Report }
import ./samples { file_on, racer, set_available }

fn render(edit session: ui.Session, edit state: App) -> Text {
  session
    .render((edit provider) => with ui.View = edit provider {
      state.apply_and_plan()
      show(edit state)
    })
    .text()
}

// Types the keys with a pause before each result, and returns the screen.
fn type_slowly(edit session: ui.Session, edit state: App, keys: Str) -> Text {
  var screen = ""
  for burst in bursts(keys) {
    _ = tasks.sleep(1s)
    session.send_keys(burst)
    screen = render(edit session, edit state)
  }

  screen
}

// Types the keys on the racer's plan, and returns the state and the screen.
fn after_typing(keys: Str) -> (App, Text) {
  var state = App.new(Queue.new(racer())), session = ui.Session.new((80, 24))
  screen = type_slowly(edit session, edit state, keys)
  (state, screen)
}

// The screen's words, whatever the spaces and borders between them.
fn screen_after(keys: Str) -> Text {
  after_typing(keys).1.replace("│", "").words().list().join(" ")
}

test "the screen shows the proposed setup, and what it's for" {
  (state, _) = after_typing("")
  screen = screen_after("")
  shown = state.work.records.proposal else panic("there's a first setup")
  for option in shown.setup {
    expect screen.contains(state.work.game.label(option).replace(" = ", " "))
  }

  expect screen.contains("Run 1") and screen.contains("Tries 10 new pairs.")
  expect not screen.contains("change")
}

test "p clears the setup's pairs, and the next one is shown with its changes" {
  screen = screen_after("p")
  expect screen.contains("Run 1 passed. It cleared 10 pairs.") and screen.contains("Run 2")
  expect screen.contains("10 of 86 pairs cleared (11%)") and screen.contains("← change from")
}

test "f clears nothing" {
  screen = screen_after("f")
  expect screen.contains("Run 1 failed.") and screen.contains("0 of 86 pairs cleared")
  expect screen.contains("76 untested 10 only in failures")
}

test "when all is cleared it says so, and p and f do nothing" {
  (state, screen) = after_typing("p".repeat(30) + "f")
  expect screen.contains("Every pair has been cleared.") and screen.contains("(100%)")
  expect state.work.records.runs.size < 30
    and state.work.records.runs.all(run => run.outcome is :passed)
}

test "it says when only retests are left" {
  var state = App.new(Queue.new(plan_file.parse("A: a\nB: b"))), session = ui.Session.new((80, 24))
  expect type_slowly(edit session, edit state, "ff")
    .contains("Only retests are left. Retests A = a, B = b, after 2 failures.")
}

test "a retest that stays isn't said to be all that's left" {
  game = plan_file.parse("A: a\nB: b1, b2")
  var state = App.new(Queue.new(game)), session = ui.Session.new((80, 24))
  screen = rows_of(type_slowly(edit session, edit state, "3{end} 1f3{end} 1"))
  expect screen[2] == "Retests A = a, B = b1, after 1 failure."
  expect screen.has("1 untested   1 only in failures   0 blocked")
}

test "a finished queue says what the bugs hold, and only mentions equipment if that would help" {
  var work = Queue.new(plan_file.parse("A: a\nB: b1, b2, b3"))
  for name in ["b1", "b2"] { file_on(edit work, [name]) }
  is_blocked = each(false, true)
  if is_blocked { set_available(edit work, "b3", false) } else { _ = work.apply(:result(:passed)) }
  var state = App.new(work), session = ui.Session.new((140, 24))
  screen = render(edit session, edit state)
  expect rows_of(screen).has("Known bugs hold 2 pairs.") and screen.contains("blocked   2 held")
  expect screen.contains("page 3 brings equipment back") == is_blocked
}

test "2 shows the report, which scrolls, and 1 goes back" {
  expect screen_after("f2").contains("Seen only in failures: 10")
  expect screen_after("f2{end}").contains("Failed runs: 1")
  expect screen_after("f21").contains("Run 2")
}

test "a result can't be keyed while the setup is out of sight" {
  expect after_typing("2pf").0.work.records.runs.is_empty()
}

test "u asks what's unavailable, and plans around it without recording a run" {
  first = after_typing("").0.work.records.proposal else panic("there's a first setup")
  controller = first.setup[1]
  (state, screen) = after_typing(each(mark_row("Controller"), "u{down}\r"))
  expect state.work.records.unavailable.keys() == [controller]
    and state.work.records.runs.is_empty()
  expect state.work.records.proposal is some(next) and not next.setup.has(controller)
  expect screen.contains("Unavailable: Controller = ") and screen.contains("Use Keyboard instead.")
  expect not screen.contains("What's unavailable?")
}

test "other keys do nothing while it asks, and Escape marks nothing" {
  expect screen_after("upf6").contains("What's unavailable?")
  (state, screen) = after_typing("upf6{escape}")
  expect state.work.records.unavailable.is_empty() and state.work.records.runs.is_empty()
  expect not screen.contains("What's unavailable?")
}

test "the arrows reach an option that has no key" {
  game = plan_file.parse(List.filled_by(14, setting => "s{setting}: a, b").join("\n"))
  var state = App.new(Queue.new(game)), session = ui.Session.new((80, 24))
  first = copy state.work.records.proposal else panic("there's a first setup")
  session.send_keys("u{down.repeat(13)}\r")
  _ = render(edit session, edit state)
  expect state.work.records.unavailable.keys() == [first.setup[13]]
}

test "only a dialog's first nine rows have a number, and 0 picks none" {
  game = plan_file.parse(List.filled_by(11, at => "S{at + 1}: a").join("\n"))
  var state = App.new(Queue.new(game)), session = ui.Session.new((80, 24))
  dialog = type_slowly(edit session, edit state, "fb")
  for row in 1..=11 {
    expect dialog.contains(" {if row <= 9 { "{row}" } else { " " }} [ ]  S{row} = a")
  }

  expect type_slowly(edit session, edit state, "90{down.repeat(10)} \r\r5")
    .contains("Bug 1, open: S9 = a, S11 = a")

  (state, session) = (App.new(Queue.new(game)), ui.Session.new((80, 24)))
  expect type_slowly(edit session, edit state, "u0").contains("What's unavailable?")
  expect type_slowly(edit session, edit state, "9").contains("S9 = a is unavailable.")
}

test "the equipment page marks any option, and brings it back" {
  expect screen_after(toggle_and_stay("French")).contains("unavailable Language = French")
  expect screen_after(toggle_and_stay("French")).contains("11 blocked")
  expect after_typing(toggle_and_stay("French") + " ").0.work.records.unavailable.is_empty()
}

test "long names are shown to their ends where the tester picks what's unavailable" {
  start = "Graphics card and driver version on the test bench by the window"
  game = plan_file.parse("{start} (left): RTX 4090 Studio\n{start} (right): RTX 4090 Beta")
  var state = App.new(Queue.new(game)), session = ui.Session.new((80, 24))
  (key, title) = each(("3", "Equipment ─"), ("u", "What's unavailable?"))
  session.send_keys(key)
  choices = copy render(edit session, edit state).cut_text(title).1 else panic("it has a title")
  expect choices.contains("Studio") and choices.contains("Beta") and not choices.contains("…")
}

test "when the rest is blocked, it doesn't say that all is cleared" {
  expect screen_after(toggle("English") + "p".repeat(30)).contains("The report lists the 11 left")
}

test "r repeats the last run, until it has a result or is canceled" {
  screen = screen_after("pr")
  expect screen.contains("Run 2, a repeat") and screen.contains("is cleared already")
  runs = after_typing("prf").0.work.records.runs
  expect runs[1].options == runs[0].options and runs[1].outcome is :failed
  expect not after_typing(each("prf", "pr{escape}", "r")).0.work.is_repeating()
}

test "the runs page repeats any run" {
  expect screen_after("fp4").contains("1 failed Language = ")
  (state, screen) = after_typing("fp4{down}r")
  expect screen.contains("Repeating run 1.") and screen.contains("Run 3, a repeat")
  expect state.work.records.proposal?.setup == state.work.records.runs[0].options
  expect screen_after("4r").contains("There are no runs yet.")
}

test "a repeat names its open bugs, and it says when they're fixed or reopened" {
  var work = Queue.new(plan_file.parse("A: a\nB: b"))
  _ = work.apply(:result(:failed))
  file_on(edit work, ["a"])
  file_on(edit work, ["b"])
  file_on(edit work, ["a", "b"])
  var state = App.new(work), session = ui.Session.new((80, 24))
  expect panel_rows(rows_of(type_slowly(edit session, edit state, each("r", "4r"))))[..2] == [
    "Only retests are left. Retests A = a, B = b, after 1 failure.",
    "Has bugs 1, 2 and 3. A pass marks them fixed.",
  ]

  expect rows_of(type_slowly(edit session, edit state, "p"))
    .has("Run 2 passed. It cleared 1 pair. It fixed bugs 1, 2 and 3.")
  expect not type_slowly(edit session, edit state, "r").contains("Has bug")
  expect rows_of(type_slowly(edit session, edit state, "zy"))
    .has("Run 2 is taken back. That reopens bugs 1, 2 and 3.")
}

test "a repeat that needs unavailable equipment is refused, with the reason" {
  expect screen_after("pr" + mark_row("Controller") + "r")
    .contains("Run 1 can't be repeated while Controller = ")
}

test "z takes back one result, after a y" {
  expect screen_after("fpz").contains("Take back run 2, which passed?")
  expect after_typing(each("fpzzzn", "fpzzzyypzn")).0.work.records.runs.size == 2
  (state, screen) = after_typing("fpzy")
  expect state.work.records.proposal == after_typing("f").0.work.records.proposal
  expect screen.contains("Run 2 is taken back.") and screen.contains("0 of 86 pairs cleared")
  expect not screen.contains("can't be run now")
  expect screen_after("pr" + mark_row("Controller") + "zy")
    .contains("Run 1 is taken back. Its setup can't be run now.")
}

test "Escape only closes the dialog for an undo or a mark, and cancels no repeat" {
  screen = screen_after("fr")
  expect screen.contains("Run 2, a repeat")
  expect screen.contains("Retests 10 pairs seen only in failures.")

  keys = each("frz{escape}", "frz{escape}u{escape}")
  var state = App.new(Queue.new(racer())), session = ui.Session.new((80, 24)), last = ""
  for key in keys.chars { last = type_slowly(edit session, edit state, "{key}") }
  expect last == after_typing("fr").1 and state.work.records.unavailable.is_empty()
}

// The rows of the racer's setup, with single spaces.
fn setup_after(keys: Str) -> List<Text> {
  panel_rows(rows_of(after_typing(keys).1)).last_items(5).map(row => row.words().list().join(" "))
}

test "a setting that changes back after a replan is marked" {
  expect setup_after("p")[1] == "Controller Wheel ← change from Gamepad"

  // Windowed is marked first, so that nothing can stand in for Fullscreen.
  expect setup_after("p" + toggle("Windowed") + mark_row("Display mode")) == [
    "Language English",
    "Controller Gamepad ← check: may have changed",
    "Display mode Handheld ← change from Windowed",
    "Saved game New game",
    "Subtitles On ← change from Off",
  ]
}

test "a row keeps its change arrow if it differs from a dropped setup too" {
  expect setup_after("p" + mark_row("Display mode") + mark_row("Controller")) == [
    "Language English",
    "Controller Keyboard ← change from Gamepad",
    "Display mode Windowed ← check: may have changed",
    "Saved game New game",
    "Subtitles On ← change from Off",
  ]
}

test "every setup that was dropped since the last result counts, even one that wasn't shown" {
  // The second way marks Subtitles = On and the Wheel without leaving the equipment page.
  keys = each(
    "p" + mark_row("Subtitles") + mark_row("Controller"),
    "p" + toggle_and_stay("On") + toggle("Wheel"),
  )
  expect setup_after(keys) == [
    "Language English",
    "Controller Keyboard ← change from Gamepad",
    "Display mode Fullscreen ← change from Windowed",
    "Saved game New game",
    "Subtitles Off ← check: may have changed",
  ]
}

test "a setup that was only planned behind another page is dropped too" {
  // The Gamepad goes, and then the Keyboard of the setup that replaced it.
  gamepad = toggle_and_stay("Gamepad")
  expect setup_after(gamepad + toggle("Keyboard")) == setup_after(mark_row("Controller").repeat(2))

  // If the Gamepad is back by then, only the setup that wasn't shown differs from the proposal.
  expect setup_after(gamepad + gamepad + toggle("Keyboard"))[1]
    == "Controller Gamepad ← check: may have changed"
}

test "a repeat drops the proposal, and canceling it brings back only the change arrows" {
  expect setup_after("pr") == [
    "Language English",
    "Controller Gamepad ← check: may have changed",
    "Display mode Windowed ← check: may have changed",
    "Saved game New game",
    "Subtitles Off ← check: may have changed",
  ]

  expect setup_after("pr{escape}") == [
    "Language English",
    "Controller Wheel ← change from Gamepad",
    "Display mode Fullscreen ← change from Windowed",
    "Saved game New game",
    "Subtitles On ← change from Off",
  ]
}

test "an undo drops the proposal" {
  expect setup_after("ppzy") == [
    "Language English",
    "Controller Wheel ← change from Gamepad",
    "Display mode Fullscreen ← change from Windowed",
    "Saved game New game ← check: may have changed",
    "Subtitles On ← change from Off",
  ]
}

test "rows are marked before the first run too" {
  expect setup_after(mark_row("Saved game")) == [
    "Language English",
    "Controller Gamepad",
    "Display mode Windowed",
    "Saved game Mid-career ← check: may have changed",
    "Subtitles Off",
  ]
}

test "a result forgets the dropped setups, and an undo brings them back" {
  expect not screen_after(mark_row("Controller") + each("p", "f")).contains("← check")

  // Only the setup that was dropped before run 1 is in English.
  expect setup_after(mark_row("Language") + "pzy")[0] == "Language French ← check: may have changed"
}

test "a result that comes too soon forgets nothing" {
  var state = App.new(Queue.new(racer())), session = ui.Session.new((80, 24))
  _ = type_slowly(edit session, edit state, "p" + mark_row("Display mode"))
  session.send_keys("p")
  screen = render(edit session, edit state)
  expect screen.contains("came too soon") and screen.contains("← check")
}

fn bugs_after(keys: Str) -> List<Bug> { copy after_typing(keys).0.work.records.known.list }

// Passes every setup until none is left, and checks that none has both options.
fn finish_without(keys: Str, first: Str, second: Str) -> (App, Text) {
  (state, screen) = after_typing(keys + "p".repeat(30))
  pair = samples.pair_named(state.work.game, first, second)
  filed_after = after_typing(keys).0.work.records.runs.size
  expect not state.work.records.runs[filed_after..].any(run => samples.has_pair(run.options, pair))
  expect screen.contains("Nothing to test")
  (state, screen)
}

test "b files a bug with a note in which no key is a command, and the queue finishes around it" {
  expect screen_after("fb").count("failed 1, passed 0") == 5

  note = "GAME-12 pad quits, fix by 3pm"
  picks = each(
    digits(["Controller", "Display mode"]),
    digits(["Display mode", "Controller"]),
    "{down} {down} ",
    digits(["Language", "Controller", "Display mode", "Language"]),
  )
  keys = "fb{picks}\r{note}\r"
  (state, screen) = after_typing(keys)
  expect state.work.records.known.list == [Bug { number: 1, options: [5, 8], note }]
  expect state.work.records.runs.size == 1 and state.page is :setup
  expect state.work.records.proposal == after_typing("f").0.work.records.proposal
  expect rows_of(screen).has("76 untested   9 only in failures   0 blocked   1 held")

  (finished, last_screen) = finish_without(keys, "Gamepad", "Windowed")
  expect last_screen.contains("85 of 86 pairs cleared (98%)")
  expect last_screen.contains("A known bug holds 1 pair.")
  expect finished.summary.text(finished.work)
    .contains("Held by known bugs: 1\n  Controller = Gamepad, Display mode = Windowed  (run 1)\n")
}

test "a cleared pair stays cleared when a bug is filed on it" {
  dialog = screen_after("pfb")
  expect dialog.contains("English failed 1, passed 1")
    and dialog.contains("New game failed 1, passed 1")
  expect dialog.contains("Wheel failed 1, passed 0")

  keys = "pf" + bug_on(["Language", "Saved game"])
  screen = screen_after(keys)
  expect screen.contains("10 of 86 pairs cleared")
  expect screen.contains("67 untested 9 only in failures 0 blocked 0 held")

  (state, last_screen) = finish_without(keys, "English", "New game")
  expect last_screen.contains("86 of 86 pairs cleared")
    and state.work.records.known.open_count() == 1
}

test "b takes the latest failed run on the setup page, and the selected run on the runs page" {
  expect screen_after("ffpb").contains("File a bug from run 2")
  expect screen_after("ffp4{end}b").contains("File a bug from run 1")
  expect bugs_after("ffp4{end}" + bug_on(["Controller", "Display mode"])) == bugs_after(pad_bug())
}

test "b says why it files nothing" {
  (keys, reason) = each(
    ("b", "There's no failed run"),
    ("pb", "There's no failed run"),
    ("4b", "There's no failed run"),
    ("fp4b", "Run 2 passed. A bug can only be filed from a failed run."),
    ("f" + bug_on([]), "Nothing is picked."),
    ("f" + bug_on(["Language", "Controller", "Display mode"]), "That's too many."),
  )
  expect screen_after(keys).contains(reason) and bugs_after(keys).is_empty()
}

test "Escape files nothing and cancels no repeat, and the next dialog starts afresh" {
  keys = "frb" + digits(["Controller", "Display mode"]) + each("", "\rhalf a no") + escape
  (state, screen) = after_typing(keys)
  expect state.work.records.known.list.is_empty() and state.work.is_repeating()
  expect not screen.contains("File a bug")

  var again = state, session = ui.Session.new((80, 24))
  _ = type_slowly(edit session, edit again, bug_on(["Language"]))
  expect again.work.records.known.list == [Bug { number: 1, options: [0], note: "" }]
}

test "an open bug's options are refused, but one of them isn't, and a pass fixes both bugs" {
  expect bugs_after(pad_bug()) == [Bug { number: 1, options: [5, 8], note: "" }]
  refused = pad_bug() + bug_on(["Display mode", "Controller"])
  expect screen_after(refused).contains("Bug 1 is already open") and bugs_after(refused).size == 1

  both = refused + digits(["Display mode"]) + "\r\r"
  expect screen_after(both).contains("Bug 2 is filed.")
  expect screen_after(both + "r").contains("Has bugs 1 and 2. A pass marks them fixed.")
  expect bugs_after(both + "rp").map(bug => bug.fixed_in) == [1, 1]
}

test "a repeat that's waiting stays when a bug is filed on it, and then names the bug" {
  expect screen_after("fr" + bug_on(["Controller", "Display mode"]))
    .contains("Has bug 1. A pass marks it fixed.")
}

test "the bugs page and the report show each bug's number, options, note and state" {
  screen = after_typing(pad_bug("pad quits") + "rp" + bug_on(["Subtitles"]) + each("5", "2")).1
  rows = panel_rows(rows_of(screen.replace("┃", "")))  // The report has a scroll bar.
  expect rows.filter(row => row != "Bugs: 2")[..3] == [
    "Bug 1, fixed in run 2: Controller = Gamepad, Display mode = Windowed",
    "pad quits",
    "Bug 2, open: Subtitles = Off",
  ]

  expect screen_after("5rxy").contains("There are no bugs.")
}

test "x deletes the selected bug, after a y" {
  two_bugs = pad_bug() + bug_on(["Subtitles"]) + "5"
  expect screen_after(two_bugs + "{down}x").contains("Delete bug 2?")
  expect bugs_after(two_bugs + each("y", "xxn", "x{escape}")).size == 2
  expect bugs_after(two_bugs + "xyy").map(bug => bug.number) == [2]
  expect screen_after(two_bugs + "{down}xy").contains("Bug 2 is deleted.")
  expect screen_after(two_bugs + "{down}xyx").contains("Delete bug 1?")
}

test "deleting the bug that left nothing to test gives a new setup" {
  var state = App.new(Queue.new(plan_file.parse("A: a\nB: b"))), session = ui.Session.new((80, 24))
  expect type_slowly(edit session, edit state, "fb1\r\r").contains("Nothing to test")
  expect rows_of(type_slowly(edit session, edit state, "5xy"))
    .has("Bug 1 is deleted. There's a new setup.")
  expect rows_of(type_slowly(edit session, edit state, "1"))
    .has("Only retests are left. Retests A = a, B = b, after 1 failure.")
}

test "r on a bug takes the latest failed run that has it and can be repeated" {
  // Runs 1 and 2 are both in English, and only run 2 has the Wheel.
  english_bug = "ff" + bug_on(["Language"]) + "p"
  expect screen_after(english_bug + "5r").contains("Repeating run 2.")
  expect screen_after(english_bug + toggle_and_stay("Wheel") + "5r").contains("Repeating run 1.")

  // Run 4 has the bug too, but it passed.
  expect screen_after(english_bug + "5rp5r").contains("Repeating run 2.")
}

test "equipment and a bug together block a pair, and equipment doesn't change what's held" {
  keys = pad_bug() + toggle_and_stay("Keyboard") + toggle("Wheel")
  expect screen_after(keys).contains("48 untested 9 only in failures 28 blocked 1 held")
  work = after_typing(keys).0.work
  expect work.standing(samples.pair_named(work.game, "French", "Windowed")) is :blocked
  runs = finish_without(keys, "Gamepad", "Windowed").0.work.records.runs
  expect not runs[1..].any(run => run.options.has(samples.option_named(work.game, "Windowed")))

  without_pads = keys + toggle_and_stay("Gamepad") + "5r"
  expect after_typing(without_pads).0.work.records.proposal is none
  screen = screen_after(without_pads)
  expect screen.contains("blocked 1 held")
  expect screen.contains("Run 1 can't be repeated while Controller = Gamepad is unavailable.")
}

test "filing drops a setup that has the bug, and the bug outlasts the run that it came from" {
  new_game_bug = "f" + bug_on(["Saved game"])
  expect screen_after(new_game_bug).contains("Bug 1 is filed. There's a new setup.")
  run_2 = after_typing("f").0.work.records.proposal else panic("there's a second setup")
  expect after_typing(new_game_bug).0.work.records.dropped.map(setup => setup.options)
    == [run_2.setup]

  // No row goes back to run 1's Gamepad, Windowed or Off, so none needs a check.
  expect setup_after(new_game_bug) == [
    "Language English",
    "Controller Wheel ← change from Gamepad",
    "Display mode Fullscreen ← change from Windowed",
    "Saved game Mid-career ← slow change from New game",
    "Subtitles On ← change from Off",
  ]

  (state, screen) = after_typing(new_game_bug + "zy5r")
  expect state.work.records.runs.is_empty() and screen.contains("Bug 1, open")
  expect state.work.records.proposal is some(shown)
    and not shown.setup.has(samples.option_named(state.work.game, "New game"))
  expect screen.contains("No failed run has bug 1.")
}

test "a row that goes back to the last run's option after a bug is filed needs a check" {
  game = plan_file.parse("A (slow): a1, a2\nB: b1, b2\nnever: a2, b2")
  var work = Queue.new(game)
  set_available(edit work, "a2", false)
  set_available(edit work, "b2", false)
  _ = work.apply(:result(:passed))
  expect work.repeat(0)
  _ = work.apply(:result(:failed))
  set_available(edit work, "b2", true)
  set_available(edit work, "a2", true)

  // The setup that's waiting has a1 and b2, and the bug is on a1.
  var state = App.new(work), session = ui.Session.new((80, 24))
  expect panel_rows(rows_of(type_slowly(edit session, edit state, "b1\r\r")))[1..]
    == ["A  a2  ← slow change from a1", "B  b1  ← check: may have changed"]
}

test "a stand-in keeps the other rows, and a tie goes to the option that's first in the plan" {
  keys = each("pp" + mark_row("Controller"), "pp" + toggle("Keyboard"))
  expect setup_after(keys) == [
    "Language English",
    "Controller Gamepad ← change from Wheel",
    "Display mode Windowed ← change from Fullscreen",
    "Saved game Mid-career ← slow change from New game",
    "Subtitles On",
  ]

  (state, screen) = after_typing(keys)
  expect rows_of(screen).has("Controller = Keyboard is unavailable. Use Gamepad instead.")
  expect rows_of(screen).has("Tries 6 new pairs.")
  expect state.work.records.runs.size == 2 and screen.contains("19 of 86 pairs cleared")
}

// The options of the racer's setup, without their settings and arrows.
fn options_after(keys: Str) -> Text {
  work = after_typing(keys).0.work
  shown = work.records.proposal else panic("there's a setup")
  shown.setup.map(option => work.game.options[option].name).join(", ")
}

test "the stand-in is the option that gives the most untested pairs" {
  keys = "pp" + toggle_and_stay("Mid-career")
  expect rows_of(after_typing(keys).1)
    .has("Saved game = Mid-career is unavailable. Use Completed instead.")
  expect options_after(keys) == "English, Keyboard, Windowed, Completed, On"
  expect screen_after(keys + "1").contains("Tries 8 new pairs.")
  expect options_after(keys + "1" + mark_row("Saved game"))
    == "English, Keyboard, Windowed, New game, On"
  expect screen_after(keys + "1" + mark_row("Saved game")).contains("Tries 5 new pairs.")
}

test "a repeat that gets a stand-in is no longer a repeat" {
  keys = "fr" + mark_row("Subtitles")
  expect options_after(keys) == "English, Gamepad, Windowed, New game, On"
  screen = screen_after(keys)
  expect screen.contains("Run 2 ─") and screen.contains("Tries 4 new pairs.")
  expect not after_typing(keys + "p").0.work.records.runs[1].is_repeat
}

test "a repeat that has an open bug only gets a stand-in that avoids it, and that fixes nothing" {
  expect options_after(pad_bug() + "r" + mark_row("Controller"))
    == "English, Keyboard, Windowed, New game, Off"
  expect bugs_after(pad_bug() + "r" + mark_row("Controller") + "p") == bugs_after(pad_bug())

  (state, screen) = after_typing(pad_bug() + "r" + mark_row("Subtitles"))
  expect rows_of(screen).has("Subtitles = Off is unavailable. There's a new setup.")
  expect state.work.records.proposal is some(shown)
    and state.work.records.known.open_in(shown.setup).is_empty()
}

test "it replans if every other option is forbidden or unavailable" {
  expect rows_of(after_typing("p" + toggle("Windowed") + mark_row("Display mode")).1)
    .has("Display mode = Fullscreen is unavailable. There's a new setup.")
}

test "no stand-in is named for an option that isn't in the setup, or if none is left" {
  one = toggle_and_stay("Keyboard")
  expect rows_of(after_typing(one).1).has("Controller = Keyboard is unavailable.")
  both = one + toggle_and_stay("Wheel")
  expect rows_of(after_typing(both).1).has("Controller = Wheel is unavailable.")
  expect setup_after(both + "1") == setup_after("")

  screen = after_typing(both + "1" + mark_row("Controller")).1
  expect rows_of(screen).has("Controller = Gamepad is unavailable.")
  expect screen.contains("Nothing to test") and screen.contains("86 blocked")
}

test "an undo gives no stand-in" {
  keys = "p" + toggle("Gamepad") + "zy"
  expect rows_of(after_typing(keys).1).has("Run 1 is taken back. Its setup can't be run now.")
  expect options_after(keys) == "Japanese, Wheel, Windowed, Mid-career, On"
}

test "canceling a repeat gives no stand-in for the setup that it interrupted" {
  // The Gamepad stands in for run 3's Keyboard, and is then marked during the repeat.
  (stand_in, gamepad) = ("pp" + mark_row("Controller"), toggle("Gamepad"))
  expect options_after("{stand_in}r{gamepad}{escape}")
    == "French, Wheel, Fullscreen, Mid-career, Off"

  // What counts is whether it can stay when the repeat is canceled.
  expect options_after("{stand_in}r{gamepad}{gamepad}{escape}") == options_after(stand_in)
}

test "canceling a repeat replans once a result has been taken back" {
  expect options_after("pp" + mark_row("Controller") + "rfzy{escape}")
    == "Japanese, Gamepad, Handheld, New game, On"
}

test "a result has to wait until the stand-in has been read" {
  var state = App.new(Queue.new(racer())), session = ui.Session.new((80, 24))
  _ = render(edit session, edit state)
  _ = tasks.sleep(1m)
  session.send_keys(each(mark_row("Controller"), toggle("Gamepad")) + "p")
  expect render(edit session, edit state).contains("came too soon")
  expect type_slowly(edit session, edit state, "p").contains("Run 1 passed.")
}

test "no keys or clicks crash it, or leave the report out of date" (choices: List<u8>) {
  game = plan_file.parse("A (slow): a1, a2\nB: b1, b2\nC: c1, c2\nnever: a1, b1")
  var state = App.new(Queue.new(game)), session = ui.Session.new((60, 20))
  _ = render(edit session, edit state)
  for choice in choices.first_items(60) {
    _ = tasks.sleep(1s)
    events = session.active_events()
    session.send_event(events[choice % events.size])
    _ = render(edit session, edit state)
    expect state.summary == Report.of(state.work)
  }
}

test "the bugs and their dialogs can be drawn on a screen of any size" (columns: u8, rows: u8) {
  keys = pad_bug() + each("5", "5x", "b", "b" + digits(["Language"]) + "\ra note", "r")
  var state = after_typing(keys).0, session = ui.Session.new((Int(columns), Int(rows)))
  _ = render(edit session, edit state)
}

test "a screen of any size can be drawn" (columns: u8, rows: u8, page: Page) {
  var state = after_typing("pf{page.key}").0, session = ui.Session.new((Int(columns), Int(rows)))
  _ = render(edit session, edit state)
}

fn twenty_settings() -> App {
  App.new(Queue.new(plan_file.parse(List.filled_by(20, at => "S{at}: a, b").join("\n"))))
}

test "it says when the rows don't all fit, however far they're scrolled" {
  var state = twenty_settings(), session = ui.Session.new((80, 24))
  expect rows_of(render(edit session, edit state)).has("20 settings. Scroll to see them all.")

  reminder = "20 settings, 14 with an arrow. Scroll to see them all."
  top = type_slowly(edit session, edit state, "p")
  expect rows_of(top).has(reminder) and top.contains("Run 1 passed") and not top.contains("S19")
  bottom = type_slowly(edit session, edit state, end)
  expect rows_of(bottom).has(reminder) and bottom.contains("S19") and not bottom.contains("S0")

  session.resize((80, 40))
  whole = render(edit session, edit state)
  expect whole.contains("S0") and whole.contains("S19") and not whole.contains("Scroll")
}

test "a check counts as an arrow in the line about scrolling" {
  var state = twenty_settings(), session = ui.Session.new((80, 24))
  expect rows_of(type_slowly(edit session, edit state, "pr"))
    .has("20 settings, 14 with an arrow. Scroll to see them all.")
}

fn random_name(most_words: Int, edit rng: random.Rng) -> Text {
  words = ["x", "xxx", "xxxxxxx", "x-x", "設定"]
  List.filled_by(1 + rng.below(most_words), _ => words[rng.below(words.size)]).join(" ")
}

// Its rows may be too long for the screen.
fn plan_with_long_names(edit rng: random.Rng) -> Text {
  most_words = 1 + rng.below(10)
  var text = ""
  for at in 0..2 + rng.below(14) {
    names = List.filled_by(3, _ => random_name(most_words, edit rng))
    text.add("{names[0]} {at}: {names[1]} a, {names[2]} b\n")
  }

  text
}

test "it says to scroll exactly when some of the setup is out of view" (seed: u32) {
  var rng = random.new(Int(seed))
  var state = App.new(Queue.new(plan_file.parse(plan_with_long_names(edit rng))))
  width = 40 + rng.below(60)
  var session = ui.Session.new((width, 400))
  roomy =
    rows_of(type_slowly(edit session, edit state, ["", "p", "pr", "u1", "fb1\r\rr"][rng.below(5)]))
  whole = panel_rows(roomy)

  // From a screen with no room for the panel, to one with room to spare, and back.
  bottom = roomy.find_where(row => row.starts_with("╰")) else panic("it has a panel")
  heights = List.filled_by(whole.size + 5, extra => roomy.size - bottom + 2 + extra)
  for height in heights + heights.reversed() {
    session.resize((width, height))
    screen = rows_of(type_slowly(edit session, edit state, ["", down, end][rng.below(3)]))
    is_all_in_view = screen[2..].any(row => row.starts_with("╰")) and panel_rows(screen) == whole
    expect screen.join(" ").contains("Scroll to see them all.") == not is_all_in_view
  }
}

// The screen at the start, once a campaign on a plan of 120 options has had them all renamed.
fn screen_after_renaming() -> Text {
  options = List.filled_by(12, option => "Option {option}").join(", ")
  text = List.filled_by(10, setting => "Setting {setting}: {options}").join("\n")
  var work = Queue.new(plan_file.parse(text))
  for _ in 0..12 { _ = work.apply(:result(:passed)) }
  _ = work.apply(:mark(work.game.options.size - 1, false))

  renamed = plan_file.parse(text.replace("Option", "Choice"))
  resumed = progress.decode(renamed, progress.encode(work.game, work.records))
  var state = App.new(resumed.work, resumed.notice), session = ui.Session.new((80, 24))
  render(edit session, edit state)
}

test "a long list of names that have left the plan doesn't hide the setup, or what matters most" {
  screen = screen_after_renaming()
  expect screen.count("Choice") == 10
  expect screen.contains("The setup that you left can't be used now.")
  expect screen.replace("\n", " ").words().list().join(" ").contains("Setting 9 = Option 11")
}

test "no notice takes the setup or a warning off the screen" (words: u16, is_saved: Bool) {
  var state = App.new(Queue.new(racer()), "word ".repeat(words)), session = ui.Session.new((80, 24))
  if not is_saved { state.save_problem = "the disk is full" }
  screen = render(edit session, edit state)
  expect state.work.game.settings.all(setting => screen.contains(setting.name))
  expect screen.contains("NOT SAVED") == not is_saved and screen.contains("q quit")
}

test "a result counts only if the tester has had time to read the setup" (steps: List<(u8, u8)>) {
  var state = App.new(Queue.new(racer())), session = ui.Session.new((100, 24))
  _ = render(edit session, edit state)

  // Each of these ends on the setup page, with no dialog open.
  moves: List<Text> = [
    "p",
    "f",
    "p",
    "f",
    mark_row("Controller"),
    "r",
    "zy",
    "4r1",
    toggle("French"),
    "21",
  ]

  // How long it's been since the setup changed or a result was keyed.
  var time_to_read = 0ms
  for (choice, wait) in steps.first_items(12) {
    pause = 250ms * (Int(wait) % 5)
    _ = tasks.sleep(pause)
    time_to_read += pause

    keys = moves[Int(choice) % moves.size]
    is_result = (keys == "p" or keys == "f") and state.work.records.proposal is not none
    (before, run_count) = (copy state.work.records.proposal, state.work.records.runs.size)
    session.send_keys(keys)
    screen = rows_of(render(edit session, edit state))
    if is_result {
      is_recorded = state.work.records.runs.size > run_count
      if time_to_read < 700ms { expect not is_recorded }
      if pause >= 700ms { expect is_recorded }
      expect screen.any(row => row.contains("came too soon")) == not is_recorded
    }

    if is_result or state.work.records.proposal != before { time_to_read = 0ms }
  }
}

// A tester who knows only what's on the screen, and what she has written down.
type Tester { notes: Notebook, state: App, session: ui.Session }

// Types the keys, and returns the screen's rows.
fn Tester.press(edit self, keys: Str) -> List<Text> {
  rows_of(type_slowly(edit @session, edit @state, keys))
}

fn Tester.check_setup_page(edit self) {
  screen = @press("1")
  @notes.read_setup_page(screen)
}

fn Tester.check_other_pages(edit self) {
  report_rows = panel_rows(@press("2"))
  @notes.expect_lists(@notes.expect_opening(report_rows))

  equipment_rows = panel_rows(@press("3"))
  expect equipment_rows == @notes.options().map(option => {
    if @notes.unavailable.has(option) { "unavailable  {option}" } else { "available    {option}" }
  })

  bug_rows = panel_rows(@press("5"))
  if not @notes.bugs.is_empty() { expect @notes.expect_bugs(bug_rows) == bug_rows.size }

  run_rows = panel_rows(@press("4")).reversed()
  if @notes.runs.is_empty() { return }
  expect run_rows.size == @notes.runs.size
  for index, run in @notes.runs {
    start = "{index + 1}  {if run.has_passed { "passed" } else { "failed" }}"
    expect labels_in(run_rows[index].trim_prefix(start)) == Set.of(run.setup)
  }
}

type Action =
  | pass
  | failure
  | lack(u8)
  | toggle(u8)
  | repeat(u8)
  | repeat_last
  | cancel_repeat
  | undo
  | file_bug(u8, u8)
  | delete_bug(u8)
  | repeat_bug(u8)
  | pass_bug(u8)

// Each action starts on the setup page.
fn Tester.act(edit self, action: Action) {
  before = @press("1")
  shown = shown_setup(before)
  match action {
    :pass | :failure => {
      screen = @press(if action is :pass { "p" } else { "f" })
      setup = shown else return
      cleared_before = @notes.tally().cleared.size
      @notes.note_result(setup, has_passed: action is :pass)
      newly_cleared = (@notes.tally().cleared.size - cleared_before).with_noun("pair", "pairs")
      outcome = if action is :pass { "passed. It cleared {newly_cleared}" } else { "failed" }
      fixed = @notes.bugs.filter(bug => bug.fixed_in == @notes.runs.size).map(bug => "{bug.number}")
      fixes = match fixed {
        [] => ""
        [only] => " It fixed bug {only}."
        else => " It fixed bugs {fixed[..fixed.size - 1].join(", ")} and {fixed[fixed.size - 1]}."
      }

      expect screen.has("Run {@notes.runs.size} {outcome}.{fixes}")
    }
    :lack(choice) => if shown is some(setup) {
      row = Int(choice) % setup.size
      expect @press("u").any(line => line.contains("{row + 1}  {setup[row]}"))
      screen = @press("{row + 1}")
      @notes.note_unavailable(setup[row], screen)
    }
    :toggle(choice) => {
      options = @notes.options()
      row = Int(choice) % options.size
      screen = @press("3{home}{down.repeat(row)} 1")
      if not @notes.unavailable.swap_remove(options[row]) {
        @notes.note_unavailable(options[row], screen)
      } else if shown is not none {
        expect shown_setup(screen) == shown and screen.has("{options[row]} is available.")
      }
    }
    :repeat(choice) => if not @notes.runs.is_empty() {
      row = Int(choice) % @notes.runs.size
      setup = @notes.runs[@notes.runs.size - 1 - row].setup
      after = shown_setup(@press("4{home}{down.repeat(row)}r1"))
      expect after == if @notes.allowed_setups().has(setup) { setup } else { shown }
    }
    :repeat_last => if not before[1].contains("a repeat")
        and (copy @notes.runs.last()) is some(last) {
      after = shown_setup(@press("r"))
      expect after == if @notes.allowed_setups().has(last.setup) { last.setup } else { shown }
    }
    :cancel_repeat => {
      screen = @press(escape)
      @notes.expect_canceled(screen)
    }
    :undo => {
      _ = @press("zy")
      @notes.note_undo()
    }
    :file_bug(run, picks) => {
      // She fails the setup first if need be, so that many sessions have bugs.
      if @notes.runs.all(noted => noted.has_passed) {
        @act(:failure)
        @check_setup_page()
      }

      if not @notes.runs.is_empty() { @file_bug(Int(run) % @notes.runs.size, picks) }
    }
    :delete_bug(choice) => if not @notes.bugs.is_empty() {
      row = Int(choice) % @notes.bugs.size
      screen = @press("5{home}{down.repeat(row)}xy")
      deleted = @notes.bugs.remove(row)
      expect screen.any(line => line.starts_with("Bug {deleted.number} is deleted."))
      expect screen.any(line => line.starts_with(@notes.tally().coverage()))
      if shown is not none { expect shown_setup(@press("1")) == shown }
    }
    :pass_bug(choice) => {
      @act(:repeat_bug(choice))
      @check_setup_page()
      @act(:pass)
    }
    :repeat_bug(choice) => if not @notes.bugs.is_empty() {
      row = Int(choice) % @notes.bugs.size
      screen = @press("5{home}{down.repeat(row)}r1")
      if @notes.run_for(@notes.bugs[row]) is some(run) {
        expect screen.has("Repeating run {run + 1}.")
          and shown_setup(screen) == @notes.runs[run].setup
      } else {
        expect screen.any(line => line.starts_with("No failed run"))
          and shown_setup(screen) == shown
      }
    }
  }
}

// Each bit of `picks` picks one of the run's options.
fn Tester.file_bug(edit self, index: Size, picks: u8) {
  run = copy @notes.runs[index]
  dialog = @press("4{home}{down.repeat(@notes.runs.size - 1 - index)}b")
  expect dialog.any(row => row.contains("File a bug from run {index + 1} ")) == not run.has_passed
  if run.has_passed { return }

  var picked = List<Text>()
  for at, option in run.setup {
    expect dialog.any(row => row.contains(option) and row.contains(@notes.record_of(option)))
    if (picks >> at) % 2 == 1 {
      picked.push(option)
      _ = @press("{at + 1}")
    }
  }

  coverage = @notes.tally().coverage()
  is_accepted = @notes.note_bug(picked, "q 1 zy")
  screen = @press(if is_accepted { "\rq 1 zy\r" } else { "\r\r{escape}" })
  expect screen.any(row => row.starts_with(coverage))
}

fn Tester.on_random_plan(edit rng: random.Rng) -> Tester {
  var notes = Notebook {}
  notes.rewrite_plan(edit rng)
  state = App.new(Queue.new(plan_file.parse(notes.plan_text)))
  var tester = Tester { notes, state, session: ui.Session.new((120, 100)) }
  tester.check_setup_page()
  tester
}

fn Tester.play(edit self, actions: [Action]) {
  for action in actions {
    @act(action)
    @check_setup_page()
  }
}

test "every page agrees with notes that were taken from the screen" (
  seed: u32,
  actions: List<Action>,
) {
  var rng = random.new(Int(seed)), tester = Tester.on_random_plan(edit rng)
  tester.play(actions.first_items(16))
  tester.check_other_pages()
}

test "what a finished queue says is true, whatever was done under an earlier plan" (
  seed: u32,
  actions: List<Action>,
) {
  var rng = random.new(Int(seed)), tester = Tester.on_random_plan(edit rng)
  tester.play([Action.pass, :failure] + actions.first_items(4))

  tester.notes.forbid_more(10 + rng.below(40), edit rng)
  saved = progress.encode(tester.state.work.game, tester.state.work.records)
  tester.state = App.new(progress.decode(plan_file.parse(tester.notes.plan_text), saved).work)
  tester.check_setup_page()
  while tester.notes.proposed is not none { tester.play([:pass]) }

  tester.check_other_pages()
  tester.notes.expect_report(tester.state.summary.text(tester.state.work))
}

test "no arrow is lost, however many results are taken back" (seed: u32, actions: List<Action>) {
  var rng = random.new(Int(seed)), tester = Tester.on_random_plan(edit rng)
  for action in actions.first_items(3) {
    // A mark that's taken off again leaves a dropped setup, and the whole plan to test.
    option = u8(rng.below(256))
    tester.play([action, :toggle(option), :toggle(option), :failure])
  }

  while not tester.notes.runs.is_empty() { tester.play([:undo]) }
}

test "a repeat that's canceled costs no setup, whatever is done meanwhile" (
  seed: u32,
  actions: List<Action>,
) {
  var rng = random.new(Int(seed)), tester = Tester.on_random_plan(edit rng)
  option = u8(rng.below(256))
  tester.play([Action.failure, :toggle(option), :toggle(option), :repeat_last])
  tester.play(actions.first_items(2) + [Action.cancel_repeat])
}
