// Listing the bugs, checking a fix, and deleting one.
import ./fake_screen { FakeScreen, after_typing, bugs_after, screen_after }
import ./keyboard { bug_on, down, escape, pad_bug, toggle_and_stay }
import ./notebook { panel_rows, rows_of }
import ./plan_file
import ./queue { Queue }
import ./samples { file_on }

test "the bugs page and the report show each bug's number, options, note and state" {
  screen = after_typing(pad_bug("pad quits") + "rp" + bug_on(["Subtitles"]) + each("5", "2")).1
  rows = panel_rows(rows_of(screen.replace("┃", "")))  // The report has a scroll bar.
  expect rows.filter(row => row != "Bugs: 2")[..3] == [
    "Bug 1, fixed in run 2: Controller = Gamepad, Display mode = Windowed",
    "pad quits",
    "Bug 2, open: Subtitles = Off",
  ]

  expect screen_after("5rxy").contains("There are no bugs.")
}

test "r on a bug takes the latest failed run that has it and can be repeated" {
  // Runs 1 and 2 are both in English, and only run 2 has the Wheel.
  english_bug = "ff" + bug_on(["Language"]) + "p"
  expect screen_after(english_bug + "5r").contains("Repeating run 2.")
  expect screen_after(english_bug + toggle_and_stay("Wheel") + "5r").contains("Repeating run 1.")

  // Run 4 has the bug too, but it passed.
  expect screen_after(english_bug + "5rp5r").contains("Repeating run 2.")
}

test "a repeat names its open bugs, and it says when they're fixed or reopened" {
  var work = Queue.new(plan_file.parse("A: a\nB: b"))
  _ = work.apply(:result(:failed))
  file_on(edit work, ["a"])
  file_on(edit work, ["b"])
  file_on(edit work, ["a", "b"])
  var fake = FakeScreen.of(App.new(work))
  expect panel_rows(rows_of(fake.press(each("r", "4r"))))[..2] == [
    "Only retests are left. Retests A = a, B = b, after 1 failure.",
    "Has bugs 1, 2 and 3. A pass marks them fixed.",
  ]

  expect rows_of(fake.press("p")).has("Run 2 passed. It cleared 1 pair. It fixed bugs 1, 2 and 3.")
  expect not fake.press("r").contains("Has bug")
  expect rows_of(fake.press("zy")).has("Run 2 is taken back. That reopens bugs 1, 2 and 3.")
}

test "x deletes the selected bug, after a y" {
  two_bugs = pad_bug() + bug_on(["Subtitles"]) + "5"
  expect screen_after(two_bugs + "{down}x").contains("Delete bug 2?")
  expect bugs_after(two_bugs + each("y", "xxn", "x{escape}")).size == 2
  expect bugs_after(two_bugs + "xyy").map(bug => bug.number) == [2]
  expect screen_after(two_bugs + "{down}xy").contains("Bug 2 is deleted.")
  expect screen_after(two_bugs + "{down}xyx").contains("Delete bug 1?")
}

test "deleting the bug that left nothing to test gives a new setup" {
  var fake = FakeScreen("A: a\nB: b")
  expect fake.press("fb1\r\r").contains("Nothing to test")
  expect rows_of(fake.press("5xy")).has("Bug 1 is deleted. There's a new setup.")
  expect rows_of(fake.press("1"))
    .has("Only retests are left. Retests A = a, B = b, after 1 failure.")
}
