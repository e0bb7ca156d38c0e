// Which rows have an arrow after each way to drop a setup.
import server/scenarios { power_loss }
import ./app { App }
import ./fake_screen { FakeScreen, screen_after, setup_after }
import ./keyboard { escape, mark_row, toggle, toggle_and_stay }
import ./machine { panel, press, quit, start, with_plan, with_program }
import ./notebook { panel_rows, rows_of }
import ./plan_file
import ./queue { Queue }
import ./samples { racer_text, set_available }

test "a setting that changes back after a replan is marked" {
  expect setup_after("p")[1] == "Controller Wheel ← change from Gamepad"

  // Windowed is marked first, so that nothing can stand in for Fullscreen.
  expect setup_after("p" + toggle("Windowed") + mark_row("Display mode")) == [
    "Language English",
    "Controller Gamepad ← check: may have changed",
    "Display mode Handheld ← change from Windowed",
    "Saved game New game",
    "Subtitles On ← change from Off",
  ]
}

test "a row keeps its change arrow if it differs from a dropped setup too" {
  expect setup_after("p" + mark_row("Display mode") + mark_row("Controller")) == [
    "Language English",
    "Controller Keyboard ← change from Gamepad",
    "Display mode Windowed ← check: may have changed",
    "Saved game New game",
    "Subtitles On ← change from Off",
  ]
}

test "every setup that was dropped since the last result counts, even one that wasn't shown" {
  // The second way marks Subtitles = On and the Wheel without leaving the equipment page.
  keys = each(
    "p" + mark_row("Subtitles") + mark_row("Controller"),
    "p" + toggle_and_stay("On") + toggle("Wheel"),
  )
  expect setup_after(keys) == [
    "Language English",
    "Controller Keyboard ← change from Gamepad",
    "Display mode Fullscreen ← change from Windowed",
    "Saved game New game",
    "Subtitles Off ← check: may have changed",
  ]
}

test "a setup that was only planned behind another page is dropped too" {
  // The Gamepad goes, and then the Keyboard of the setup that replaced it.
  gamepad = toggle_and_stay("Gamepad")
  expect setup_after(gamepad + toggle("Keyboard")) == setup_after(mark_row("Controller").repeat(2))

  // If the Gamepad is back by then, only the setup that wasn't shown differs from the proposal.
  expect setup_after(gamepad + gamepad + toggle("Keyboard"))[1]
    == "Controller Gamepad ← check: may have changed"
}

test "a repeat drops the proposal, and canceling it brings back only the change arrows" {
  expect setup_after("pr") == [
    "Language English",
    "Controller Gamepad ← check: may have changed",
    "Display mode Windowed ← check: may have changed",
    "Saved game New game",
    "Subtitles Off ← check: may have changed",
  ]

  expect setup_after("pr{escape}") == [
    "Language English",
    "Controller Wheel ← change from Gamepad",
    "Display mode Fullscreen ← change from Windowed",
    "Saved game New game",
    "Subtitles On ← change from Off",
  ]
}

test "an undo drops the proposal" {
  expect setup_after("ppzy") == [
    "Language English",
    "Controller Wheel ← change from Gamepad",
    "Display mode Fullscreen ← change from Windowed",
    "Saved game New game ← check: may have changed",
    "Subtitles On ← change from Off",
  ]
}

test "rows are marked before the first run too" {
  expect setup_after(mark_row("Saved game")) == [
    "Language English",
    "Controller Gamepad",
    "Display mode Windowed",
    "Saved game Mid-career ← check: may have changed",
    "Subtitles Off",
  ]
}

test "a row that goes back to the last run's option after a bug is filed needs a check" {
  var work = Queue.new(plan_file.parse("A (slow): a1, a2\nB: b1, b2\nnever: a2, b2"))
  set_available(edit work, "a2", false)
  set_available(edit work, "b2", false)
  _ = work.apply(:result(:passed))
  expect work.repeat(0)
  _ = work.apply(:result(:failed))
  set_available(edit work, "b2", true)
  set_available(edit work, "a2", true)

  // The setup that's waiting has a1 and b2, and the bug is on a1.
  var fake = FakeScreen.of(App.new(work))
  expect panel_rows(rows_of(fake.press("b1\r\r")))[1..]
    == ["A  a2  ← slow change from a1", "B  b1  ← check: may have changed"]
}

test "a result forgets the dropped setups, and an undo brings them back" {
  expect not screen_after(mark_row("Controller") + each("p", "f")).contains("← check")

  // Only the setup that was dropped before run 1 is in English.
  expect setup_after(mark_row("Language") + "pzy")[0] == "Language French ← check: may have changed"
}

test "a result that comes too soon forgets nothing" {
  var fake = FakeScreen()
  _ = fake.press("p" + mark_row("Display mode"))
  screen = fake.press_at_once("p")
  expect screen.contains("came too soon") and screen.contains("← check")
}

test "the arrows survive a restart, until there's a result" with scenarios {
  is_power_cut = each(false, true)
  with_program(racer_text, app => {
    // Windowed is away while Fullscreen is marked, so the setup is replanned.
    press(
      app,
      "p" + toggle("Windowed") + mark_row("Display mode") + toggle("Windowed"),
      "Windowed is available.",
    )
    press(app, "", "← check")
    before = panel(app)
    if is_power_cut { power_loss() } else { quit(app) }

    again = start("Run 2")
    expect panel(again) == before
    press(again, "p", "Run 3")
    expect panel(again)[1..] == [
      "Language      English",
      "Controller    Keyboard   ← change from Gamepad",
      "Display mode  Windowed   ← change from Handheld",
      "Saved game    Completed  ← slow change from New game",
      "Subtitles     On",
    ]

    quit(again)
  })
}

test "an undo brings back the arrows that its result forgot, even after a restart" with scenarios {
  (results, restarts) = each((1, false), (2, true))
  with_plan(racer_text, () => {
    var app = start("Run 1")
    press(
      app,
      "pp" + mark_row("Controller").repeat(2) + "p".repeat(results),
      "Run {2 + results} passed.",
    )
    if restarts {
      quit(app)
      app = start("Run 5")
    }

    press(app, "zy".repeat(results), "Run 3 is taken back.")
    expect panel(app)[1..] == [
      "Language      English     ← check: may have changed",
      "Controller    Wheel       ← check: may have changed",
      "Display mode  Windowed    ← change from Fullscreen",
      "Saved game    Mid-career  ← slow change from New game",
      "Subtitles     On          ← check: may have changed",
    ]

    quit(app)
  })
}
