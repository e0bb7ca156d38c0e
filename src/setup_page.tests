// Keying a result, and what the page says when little or nothing is left.
import ./fake_screen { FakeScreen, after_typing, screen_after }
import ./keyboard { end, toggle }
import ./notebook { rows_of }
import ./plan_file
import ./samples { file_on, set_available }

test "the screen shows the proposed setup, and what it's for" {
  (state, _) = after_typing("")
  screen = screen_after("")
  shown = state.work.records.proposal else panic("there's a first setup")
  for option in shown.setup {
    expect screen.contains(state.work.game.label(option).replace(" = ", " "))
  }

  expect screen.contains("Run 1") and screen.contains("Tries 10 new pairs.")
  expect not screen.contains("change")
}

test "p clears the setup's pairs, and the next one is shown with its changes" {
  screen = screen_after("p")
  expect screen.contains("Run 1 passed. It cleared 10 pairs.") and screen.contains("Run 2")
  expect screen.contains("10 of 86 pairs cleared (11%)") and screen.contains("← change from")
}

test "f clears nothing" {
  screen = screen_after("f")
  expect screen.contains("Run 1 failed.") and screen.contains("0 of 86 pairs cleared")
  expect screen.contains("76 untested 10 only in failures")
}

test "it says when only retests are left" {
  var fake = FakeScreen("A: a\nB: b")
  expect fake.press("ff").contains("Only retests are left. Retests A = a, B = b, after 2 failures.")
}

test "a retest that stays isn't said to be all that's left" {
  var fake = FakeScreen("A: a\nB: b1, b2")
  toggle_b2 = "3{end} 1"
  screen = rows_of(fake.press(toggle_b2 + "f" + toggle_b2))
  expect screen[2] == "Retests A = a, B = b1, after 1 failure."
  expect screen.has("1 untested   1 only in failures   0 blocked")
}

test "when all is cleared it says so, and p and f do nothing" {
  (state, screen) = after_typing("p".repeat(30) + "f")
  expect screen.contains("Every pair has been cleared.") and screen.contains("(100%)")
  expect state.work.records.runs.size < 30
    and state.work.records.runs.all(run => run.outcome is :passed)
}

test "when the rest is blocked, it doesn't say that all is cleared" {
  expect screen_after(toggle("English") + "p".repeat(30)).contains("The report lists the 11 left")
}

test "a finished queue says what the bugs hold, and only mentions equipment if that would help" {
  var work = Queue.new(plan_file.parse("A: a\nB: b1, b2, b3"))
  for name in ["b1", "b2"] { file_on(edit work, [name]) }
  is_blocked = each(false, true)
  if is_blocked { set_available(edit work, "b3", false) } else { _ = work.apply(:result(:passed)) }
  var fake = FakeScreen.of(App.new(work), (140, 24))
  screen = fake.render()
  expect rows_of(screen).has("Known bugs hold 2 pairs.") and screen.contains("blocked   2 held")
  expect screen.contains("page 3 brings equipment back") == is_blocked
}
