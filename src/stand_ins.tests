// When there's a stand-in, and which option it is.
import server/scenarios
import ./fake_screen {
  after_typing, bugs_after, options_after, records_after, rows_after, screen_after, setup_after,
}
import ./keyboard { escape, mark_row, pad_bug, toggle, toggle_and_stay }
import ./machine { panel, press, quit, start, with_program }
import ./notebook { rows_of }
import ./samples { racer_text }

test "a stand-in keeps the other rows, and a tie goes to the option that's first in the plan" {
  keys = each("pp" + mark_row("Controller"), "pp" + toggle("Keyboard"))
  expect setup_after(keys) == [
    "Language English",
    "Controller Gamepad ← change from Wheel",
    "Display mode Windowed ← change from Fullscreen",
    "Saved game Mid-career ← slow change from New game",
    "Subtitles On",
  ]

  (state, screen) = after_typing(keys)
  expect rows_of(screen).has("Controller = Keyboard is unavailable. Use Gamepad instead.")
  expect rows_of(screen).has("Tries 6 new pairs.")
  expect state.work.records.runs.size == 2 and screen.contains("19 of 86 pairs cleared")
}

test "the stand-in is the option that gives the most untested pairs" {
  keys = "pp" + toggle_and_stay("Mid-career")
  expect rows_after(keys).has("Saved game = Mid-career is unavailable. Use Completed instead.")
  expect options_after(keys) == "English, Keyboard, Windowed, Completed, On"
  expect screen_after(keys + "1").contains("Tries 8 new pairs.")
  expect options_after(keys + "1" + mark_row("Saved game"))
    == "English, Keyboard, Windowed, New game, On"
  expect screen_after(keys + "1" + mark_row("Saved game")).contains("Tries 5 new pairs.")
}

test "a stand-in gets one in its turn, which stays when the first option is back and after a restart"
    with scenarios {
  with_program(racer_text, app => {
    press(
      app,
      "pp" + mark_row("Controller").repeat(2),
      "Controller = Gamepad is unavailable. Use Wheel instead.",
    )
    rows = panel(app)
    expect rows[1..] == [
      "Language      English",
      "Controller    Wheel       ← check: may have changed",
      "Display mode  Windowed    ← change from Fullscreen",
      "Saved game    Mid-career  ← slow change from New game",
      "Subtitles     On",
    ]

    press(app, toggle_and_stay("Keyboard"), "Controller = Keyboard is available.")
    quit(app)

    again = start("Run 3")
    expect panel(again) == rows
    press(again, "p", "25 of 86 pairs cleared")
    press(again, "4", "3  passed  Language = English, Controller = Wheel,")
    quit(again)
  })
}

test "a repeat that gets a stand-in is no longer a repeat" {
  keys = "fr" + mark_row("Subtitles")
  expect options_after(keys) == "English, Gamepad, Windowed, New game, On"
  screen = screen_after(keys)
  expect screen.contains("Run 2 ─") and screen.contains("Tries 4 new pairs.")
  expect not records_after(keys + "p").runs[1].is_repeat
}

test "a repeat that has an open bug only gets a stand-in that avoids it, and that fixes nothing" {
  expect options_after(pad_bug() + "r" + mark_row("Controller"))
    == "English, Keyboard, Windowed, New game, Off"
  expect bugs_after(pad_bug() + "r" + mark_row("Controller") + "p") == bugs_after(pad_bug())

  (state, screen) = after_typing(pad_bug() + "r" + mark_row("Subtitles"))
  expect rows_of(screen).has("Subtitles = Off is unavailable. There's a new setup.")
  expect state.work.records.proposal is some(shown)
    and state.work.records.known.open_in(shown.setup).is_empty()
}

test "it replans if every other option is forbidden or unavailable" {
  expect rows_after("p" + toggle("Windowed") + mark_row("Display mode"))
    .has("Display mode = Fullscreen is unavailable. There's a new setup.")
}

test "no stand-in is named for an option that isn't in the setup, or if none is left" {
  one = toggle_and_stay("Keyboard")
  expect rows_after(one).has("Controller = Keyboard is unavailable.")
  both = one + toggle_and_stay("Wheel")
  expect rows_after(both).has("Controller = Wheel is unavailable.")
  expect setup_after(both + "1") == setup_after("")

  screen = after_typing(both + "1" + mark_row("Controller")).1
  expect rows_of(screen).has("Controller = Gamepad is unavailable.")
  expect screen.contains("Nothing to test") and screen.contains("86 blocked")
}

test "an undo gives no stand-in" {
  keys = "p" + toggle("Gamepad") + "zy"
  expect rows_after(keys).has("Run 1 is taken back. Its setup can't be run now.")
  expect options_after(keys) == "Japanese, Wheel, Windowed, Mid-career, On"
}

test "canceling a repeat gives no stand-in for the setup that it interrupted" {
  // The Gamepad stands in for run 3's Keyboard, and is then marked during the repeat.
  (stand_in, gamepad) = ("pp" + mark_row("Controller"), toggle("Gamepad"))
  expect options_after("{stand_in}r{gamepad}{escape}")
    == "French, Wheel, Fullscreen, Mid-career, Off"

  // What counts is whether it can stay when the repeat is canceled.
  expect options_after("{stand_in}r{gamepad}{gamepad}{escape}") == options_after(stand_in)
}
