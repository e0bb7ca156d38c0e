// Listing the bugs, checking a fix, and deleting one.
import server/scenarios
import ./fake_screen { FakeScreen, after_typing, bugs_after, screen_after }
import ./keyboard { bug_on, down, escape, pad_bug, toggle_and_stay }
import ./machine { press, printed_report, quit, screen_of, start, with_program }
import ./notebook { panel_rows, rows_of }
import ./plan_file
import ./queue { Queue }
import ./samples { file_on, racer_text }

test "the bugs page and the report show each bug's number, options, note and state" {
  screen = after_typing(pad_bug("pad quits") + "rp" + bug_on(["Subtitles"]) + each("5", "2")).1
  rows = panel_rows(rows_of(screen.replace("┃", "")))  // The report has a scroll bar.
  expect rows.filter(row => row != "Bugs: 2")[..3] == [
    "Bug 1, fixed in run 2: Controller = Gamepad, Display mode = Windowed",
    "pad quits",
    "Bug 2, open: Subtitles = Off",
  ]

  expect screen_after("5rxy").contains("There are no bugs.")
}

test "r on a bug takes the latest failed run that has it and can be repeated" {
  // Runs 1 and 2 are both in English, and only run 2 has the Wheel.
  english_bug = "ff" + bug_on(["Language"]) + "p"
  expect screen_after(english_bug + "5r").contains("Repeating run 2.")
  expect screen_after(english_bug + toggle_and_stay("Wheel") + "5r").contains("Repeating run 1.")

  // Run 4 has the bug too, but it passed.
  expect screen_after(english_bug + "5rp5r").contains("Repeating run 2.")
}

test "a repeat names its open bugs, and it says when they're fixed or reopened" {
  var work = Queue.new(plan_file.parse("A: a\nB: b"))
  _ = work.apply(:result(:failed))
  file_on(edit work, ["a"])
  file_on(edit work, ["b"])
  file_on(edit work, ["a", "b"])
  var fake = FakeScreen.of(App.new(work))
  expect panel_rows(rows_of(fake.press(each("r", "4r"))))[..2] == [
    "Only retests are left. Retests A = a, B = b, after 1 failure.",
    "Has bugs 1, 2 and 3. A pass marks them fixed.",
  ]

  expect rows_of(fake.press("p")).has("Run 2 passed. It cleared 1 pair. It fixed bugs 1, 2 and 3.")
  expect not fake.press("r").contains("Has bug")
  expect rows_of(fake.press("zy")).has("Run 2 is taken back. That reopens bugs 1, 2 and 3.")
}

test "a fix is checked by a repeat, and can be taken back after a restart" with scenarios {
  with_program(racer_text, app => {
    press(app, pad_bug("GAME-12 pad quits, fix by 3pm"), "Bug 1 is filed.")
    var runs = 1
    while not screen_of(app).contains("A known bug holds 1 pair.") {
      runs += 1
      press(app, "p", "Run {runs} passed.")
    }

    warning = "Has bug 1. A pass marks it fixed."
    press(app, "5r", warning)
    expect screen_of(app).contains("Repeating run 1.")
    press(app, "f5", "Bug 1, open")
    press(app, "r", warning)
    press(app, "p5", "Bug 1, fixed in run {runs + 2}")
    expect screen_of(app).contains("86 of 86 pairs cleared") and not screen_of(app).contains("held")
    quit(app)
    expect printed_report().contains(
      "Bug 1, fixed in run {runs + 2}: Controller = Gamepad, Display mode = Windowed\n    GAME-12 pad quits, fix by 3pm\n"
    )

    again = start("Every pair has been cleared.")
    press(again, "zy", warning)
    expect screen_of(again).contains("85 of 86 pairs cleared")
      and screen_of(again).contains("blocked   1 held")
    press(again, "5", "Bug 1, open")
    quit(again)
  })
}

test "x deletes the selected bug, after a y" {
  two_bugs = pad_bug() + bug_on(["Subtitles"]) + "5"
  expect screen_after(two_bugs + "{down}x").contains("Delete bug 2?")
  expect bugs_after(two_bugs + each("y", "xxn", "x{escape}")).size == 2
  expect bugs_after(two_bugs + "xyy").map(bug => bug.number) == [2]
  expect screen_after(two_bugs + "{down}xy").contains("Bug 2 is deleted.")
  expect screen_after(two_bugs + "{down}xyx").contains("Delete bug 1?")
}

test "deleting the bug that left nothing to test gives a new setup" {
  var fake = FakeScreen("A: a\nB: b")
  expect fake.press("fb1\r\r").contains("Nothing to test")
  expect rows_of(fake.press("5xy")).has("Bug 1 is deleted. There's a new setup.")
  expect rows_of(fake.press("1"))
    .has("Only retests are left. Retests A = a, B = b, after 1 failure.")
}

test "a deleted bug holds nothing, and its number isn't used again" with scenarios {
  with_program(racer_text, app => {
    press(
      app,
      "f" + bug_on(["Controller"]),
      "59 untested   6 only in failures   0 blocked   21 held",
    )
    held =
      rows_of(printed_report().cut_text("Seen only").0).filter(row => not row.starts_with("Bug"))
    expect held.count(row => row.contains("Gamepad")) == 12
    expect held.count(row => row.contains("Handheld") and not row.contains("Gamepad")) == 9

    press(app, "5xy", "Bug 1 is deleted.")
    expect rows_of(screen_of(app)).has("76 untested   10 only in failures   0 blocked")
    quit(app)

    again = start("Run 2")
    press(again, bug_on(["Controller"]), "Bug 2 is filed.")
    quit(again)
  })
}
