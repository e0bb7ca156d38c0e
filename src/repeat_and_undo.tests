// Repeating a run, canceling that, and taking back a result.
import server/scenarios
import ./fake_screen { after_typing, options_after, records_after, screen_after }
import ./keyboard { down, escape, mark_row }
import ./machine { panel, press, quit, screen_of, start, with_plan }
import ./samples { racer_text }

test "r repeats the last run, until it has a result or is canceled" {
  screen = screen_after("pr")
  expect screen.contains("Run 2, a repeat") and screen.contains("is cleared already")
  runs = records_after("prf").runs
  expect runs[1].options == runs[0].options and runs[1].outcome is :failed
  expect not after_typing(each("prf", "pr{escape}", "r")).0.work.is_repeating()
}

test "the runs page repeats any run" {
  expect screen_after("fp4").contains("1 failed Language = ")
  (state, screen) = after_typing("fp4{down}r")
  expect screen.contains("Repeating run 1.") and screen.contains("Run 3, a repeat")
  expect state.work.records.proposal?.setup == state.work.records.runs[0].options
  expect screen_after("4r").contains("There are no runs yet.")
}

test "a repeat that needs unavailable equipment is refused, with the reason" {
  expect screen_after("pr" + mark_row("Controller") + "r")
    .contains("Run 1 can't be repeated while Controller = ")
}

test "canceling a repeat brings back the setup, even after another repeat and a restart"
    with scenarios {
  is_roundabout = each(false, true)
  with_plan(racer_text, () => {
    var app = start("Run 1")
    press(app, "pp" + mark_row("Controller") + "r", "Repeating run 2.")
    if is_roundabout {
      press(app, "4{down}r", "Repeating run 1.")
      quit(app)
      app = start("Run 3, a repeat")
    }

    press(app, escape, "The repeat is canceled.")
    expect not screen_of(app).contains("a repeat")
    expect panel(app) == [
      "Tries 6 new pairs.",
      "Language      English",
      "Controller    Gamepad     ← change from Wheel",
      "Display mode  Windowed    ← change from Fullscreen",
      "Saved game    Mid-career  ← slow change from New game",
      if is_roundabout {
        "Subtitles     On          ← check: may have changed"
      } else {
        "Subtitles     On"
      },
    ]

    quit(app)
  })
}

test "canceling a repeat replans once a result has been taken back" {
  expect options_after("pp" + mark_row("Controller") + "rfzy{escape}")
    == "Japanese, Gamepad, Handheld, New game, On"
}

test "z takes back one result, after a y" {
  expect screen_after("fpz").contains("Take back run 2, which passed?")
  expect records_after(each("fpzzzn", "fpzzzyypzn")).runs.size == 2
  (state, screen) = after_typing("fpzy")
  expect state.work.records.proposal == records_after("f").proposal
  expect screen.contains("Run 2 is taken back.") and screen.contains("0 of 86 pairs cleared")
  expect not screen.contains("can't be run now")
  expect screen_after("pr" + mark_row("Controller") + "zy")
    .contains("Run 1 is taken back. Its setup can't be run now.")
}
