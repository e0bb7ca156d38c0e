// What the screen says after the plan has been edited between sessions.
import server/scenarios { run_command }
import ./keyboard { escape, mark_row, pad_bug }
import ./machine { panel, press, printed_report, quit, screen_of, start, with_program, write_plan }
import ./notebook { rows_of }
import ./samples { racer_text }

fn racer_without_subtitles() -> Text {
  racer_text.lines().filter(line => not line.contains("Subtitles")).join("\n")
}

test "it says what has left the plan, and won't repeat a run that had it" with scenarios {
  with_program("A: a\nB: b", first => {
    press(first, "p", "Run 1 passed")
    quit(first)

    write_plan("A: a\nB: renamed")
    again = start("No longer in the plan: B = b.")
    press(again, "r", "Run 1 can't be repeated, because the plan has changed since.")
    quit(again)
  })
}

test "a repeat and the setup that it interrupted outlast a setting that leaves the plan"
    with scenarios {
  with_program(racer_text, first => {
    press(first, "pp" + mark_row("Controller") + "r", "Repeating run 2.")
    quit(first)

    write_plan(racer_without_subtitles())
    again = start("Run 3, a repeat")
    expect screen_of(again).contains("11 of 61 pairs cleared")
    press(again, escape, "The repeat is canceled.")
    expect panel(again) == [
      "Tries 3 new pairs.",
      "Language      English",
      "Controller    Gamepad     ← change from Wheel",
      "Display mode  Windowed    ← change from Fullscreen",
      "Saved game    Mid-career  ← slow change from New game",
    ]
    quit(again)
  })
}

test "an undo brings back its setup without a setting that has left the plan" with scenarios {
  with_program(racer_text, first => {
    press(first, "pp", "Run 2 passed.")
    quit(first)

    write_plan(racer_without_subtitles())
    again = start("Run 3")
    press(again, "zy", "6 of 61 pairs cleared")
    expect rows_of(screen_of(again)).has("Run 2 is taken back.")
      and screen_of(again).contains("Run 2 ─")
    expect panel(again)[1..] == [
      "Language      English",
      "Controller    Wheel       ← change from Gamepad",
      "Display mode  Fullscreen  ← change from Windowed",
      "Saved game    New game    ← check: may have changed",
    ]
    quit(again)
  })
}

test "no bug can be filed from a run whose options have all left the plan" with scenarios {
  with_program("A: a\nB: b", first => {
    press(first, "f", "Run 1 failed")
    quit(first)

    write_plan("A: x\nB: y")
    again = start("Run 2")
    press(
      again,
      "b",
      "A bug can't be filed from run 1, because its options have all left the plan.",
    )
    expect not screen_of(again).contains("File a bug")
    expect panel(again)[1..] == ["A  x  ← change", "B  y  ← change"]
    quit(again)
  })
}

test "a bug holds nothing while one of its options is out of the plan" with scenarios {
  with_program(racer_text, first => {
    press(first, pad_bug(), "Bug 1 is filed.")
    quit(first)

    write_plan(racer_text.replace("Windowed, ", ""))
    second = start("blocked   0 held")
    press(second, "5", "Display mode = Windowed has left the plan.")
    press(second, "r", "Bug 1 can't be checked, because Display mode = Windowed has left the plan.")
    press(second, "1p", "Run 2 passed.")
    quit(second)

    write_plan(racer_text.replace("Windowed", "windowed"))
    third = start("blocked   1 held")
    var runs = 2
    while not screen_of(third).contains("A known bug holds 1 pair.") {
      options = panel(third).map(row => copy row.cut_text("←").0).join(" ")
      expect not (options.contains("Gamepad") and options.contains("windowed"))
      runs += 1
      press(third, "p", "Run {runs} passed.")
    }

    quit(third)
  })
}

test "a plan that an edit leaves with no setup says so, and keeps its counts" with scenarios {
  (keys, cleared, percent) = each(("pp", 19, 100), ("pf", 10, 52))
  with_program(racer_text, first => {
    press(first, keys, "Run 3")
    quit(first)

    pairings = ["Fullscreen", "Windowed", "Gamepad"].map(option => "never: Switch, {option}\n")
    write_plan("{racer_text}Platform: Switch\n{pairings.join("")}")
    no_setup = "The forbidden pairings rule out every setup."
    coverage = "{cleared} of 19 pairs cleared ({percent}%)"
    for _ in 0..2 {
      app = start(coverage)
      expect panel(app) == [no_setup]
      press(app, "2", "Untested: 0")
      expect panel(app)[0].starts_with(no_setup)
      quit(app)
    }

    report = run_command("--report game")
    expect report.exit_code == 0 and report.stdout.starts_with("{no_setup}\n{coverage} in 2 runs\n")

    write_plan(racer_text)
    expect printed_report().starts_with("{cleared} of 86 pairs cleared")
  })
}

test "a finished queue doesn't mention equipment for a failed pair that's now forbidden"
    with scenarios {
  plan_text = "Controller: Gamepad, Wheel\nDisplay: TV, Handheld\n"
  with_program(plan_text, first => {
    press(first, "ppfp", "Retests Controller = Wheel, Display = Handheld")
    quit(first)

    write_plan(plan_text + "never: Wheel, Handheld")
    again = start("Nothing to test")
    expect panel(again).join(" ")
      == "No setup that you can run now has an uncleared pair. The report lists the 1 left."
    quit(again)
  })
}
