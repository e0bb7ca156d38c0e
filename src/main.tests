// These tests run the real main on a simulated machine.
import io
import tasks
import unix
import server/scenarios {
  CommandResult, HostProcess, becomes_true, run_command, start_command, main_host, power_loss,
  read_file, remove_file, set_disk_fault, write_file,
}

import ./keyboard {
  bug_on, bursts, ctrl_c, digits, down, escape, mark_row, pad_bug, toggle, toggle_and_stay,
}
import ./machine {
  panel, press, printed_report, quit, quit_unsaved, runs_in, saved_progress, screen_of, start,
  with_plan, with_program, write_plan,
}
import ./notebook { Notebook, panel_rows, rows_of, shown_setup }
import ./samples { racer_text, small_plan }

// Runs the scene on a machine whose disk is empty.
pub fn on_machine(scene: fn()) { scenarios.run(main, autostart: false, scene) }

fn refusal(message: Str) -> CommandResult {
  CommandResult { exit_code: 1, stderr: "next-setup: {message}\n" }
}

test "q quits, and Ctrl-C isn't a success" with scenarios {
  (key, exit_code) = each(("q", 0), (ctrl_c, 130))
  with_plan(small_plan, () => {
    app = start("Language")
    app.type_text(key)
    expect app.wait_for_exit(5s) == exit_code
  })
}

test "it says why it can't start" with scenarios {
  on_machine(() => {
    write_file("game/notes.txt", "")
    expect run_command("game")
      == refusal(`can't read the plan: "game/plan.txt": no such file or folder`)

    write_plan(small_plan + "never: Wheel, German")
    expect run_command("game") == refusal("plan.txt, line 3: there's no option called `German`")

    write_plan(small_plan)
    expect run_command("game").stderr.starts_with("next-setup: can't use the terminal")
  })
}

test "a folder that doesn't exist is refused, and isn't made" with scenarios {
  on_machine(() => {
    result = run_command("game")
    expect result.exit_code == 1 and result.stderr.starts_with("next-setup: can't open the folder:")
    main_host().run_function(() => { expect not io.exists("game") })
  })
}

test "after a quit, a signal or a power cut, it carries on with the same setup" with scenarios {
  ending = each("quit", "hangup", "power cut")
  with_program(small_plan, app => {
    press(app, "pf" + mark_row("Controller"), "Unavailable: Controller")
    before = screen_of(app)
    match ending {
      "quit" => quit(app)
      "hangup" => {
        app.signal(:hup)
        expect app.wait_for_exit(5s) is not none
      }
      else => power_loss()
    }

    again = start("1 of 4 pairs cleared")
    expect screen_of(again).contains("1 only in failures")
    expect screen_of(again).contains("Unavailable: Controller")
    expect screen_of(again).lines().first_items(6) == before.lines().first_items(6)
    quit(again)
  })
}

test "the arrows survive a restart, until there's a result" with scenarios {
  is_power_cut = each(false, true)
  with_program(racer_text, app => {
    // Windowed is away while Fullscreen is marked, so the setup is replanned.
    press(
      app,
      "p" + toggle("Windowed") + mark_row("Display mode") + toggle("Windowed"),
      "Windowed is available.",
    )
    press(app, "", "← check")
    before = panel(app)
    if is_power_cut { power_loss() } else { quit(app) }

    again = start("Run 2")
    expect panel(again) == before
    press(again, "p", "Run 3")
    expect panel(again)[1..] == [
      "Language      English",
      "Controller    Keyboard   ← change from Gamepad",
      "Display mode  Windowed   ← change from Handheld",
      "Saved game    Completed  ← slow change from New game",
      "Subtitles     On",
    ]

    quit(again)
  })
}

test "a stand-in gets one in its turn, which stays when the first option is back and after a restart"
    with scenarios {
  with_program(racer_text, app => {
    press(
      app,
      "pp" + mark_row("Controller").repeat(2),
      "Controller = Gamepad is unavailable. Use Wheel instead.",
    )
    rows = panel(app)
    expect rows[1..] == [
      "Language      English",
      "Controller    Wheel       ← check: may have changed",
      "Display mode  Windowed    ← change from Fullscreen",
      "Saved game    Mid-career  ← slow change from New game",
      "Subtitles     On",
    ]

    press(app, toggle_and_stay("Keyboard"), "Controller = Keyboard is available.")
    quit(app)

    again = start("Run 3")
    expect panel(again) == rows
    press(again, "p", "25 of 86 pairs cleared")
    press(again, "4", "3  passed  Language = English, Controller = Wheel,")
    quit(again)
  })
}

test "an undo brings back the arrows that its result forgot, even after a restart" with scenarios {
  (results, restarts) = each((1, false), (2, true))
  with_plan(racer_text, () => {
    var app = start("Run 1")
    press(
      app,
      "pp" + mark_row("Controller").repeat(2) + "p".repeat(results),
      "Run {2 + results} passed.",
    )
    if restarts {
      quit(app)
      app = start("Run 5")
    }

    press(app, "zy".repeat(results), "Run 3 is taken back.")
    expect panel(app)[1..] == [
      "Language      English     ← check: may have changed",
      "Controller    Wheel       ← check: may have changed",
      "Display mode  Windowed    ← change from Fullscreen",
      "Saved game    Mid-career  ← slow change from New game",
      "Subtitles     On          ← check: may have changed",
    ]

    quit(app)
  })
}

test "canceling a repeat brings back the setup, even after another repeat and a restart"
    with scenarios {
  is_roundabout = each(false, true)
  with_plan(racer_text, () => {
    var app = start("Run 1")
    press(app, "pp" + mark_row("Controller") + "r", "Repeating run 2.")
    if is_roundabout {
      press(app, "4{down}r", "Repeating run 1.")
      quit(app)
      app = start("Run 3, a repeat")
    }

    press(app, escape, "The repeat is canceled.")
    expect not screen_of(app).contains("a repeat")
    expect panel(app) == [
      "Tries 6 new pairs.",
      "Language      English",
      "Controller    Gamepad     ← change from Wheel",
      "Display mode  Windowed    ← change from Fullscreen",
      "Saved game    Mid-career  ← slow change from New game",
      if is_roundabout {
        "Subtitles     On          ← check: may have changed"
      } else {
        "Subtitles     On"
      },
    ]

    quit(app)
  })
}

test "whatever fails, a result that was shown with no warning is still there" with scenarios {
  with_program(small_plan, app => {
    press(app, "f", "Run 1 failed")
    _ = tasks.sleep(1s)
    simulate(() => {
      app.type_text("p")
      _ = becomes_true(1s, () => screen_of(app).contains("Run 2 passed"))
    })

    was_confirmed =
      screen_of(app).contains("Run 2 passed") and not screen_of(app).contains("NOT SAVED")
    power_loss()
    again = start("1 only in failures")
    if was_confirmed { expect screen_of(again).contains("1 of 4 pairs cleared") }
    quit(again)
  })
}

test "a save that fails is shown, and tried again" with scenarios {
  fault = each(scenarios.DiskFault.full, :error_after(2))
  with_program(small_plan, app => {
    set_disk_fault(fault)
    press(app, "p", "NOT SAVED")
    set_disk_fault(:ok)
    expect becomes_true(5s, () => not screen_of(app).contains("NOT SAVED"))
    power_loss()
    quit(start("1 of 4 pairs cleared"))
  })
}

test "a save that fails after it has replaced the file isn't taken for somebody else's"
    with scenarios {
  syncs = each(0..4)  // A save has two, and a result is saved before and after the planning.
  with_program(small_plan, app => {
    set_disk_fault(:error_after(syncs))
    press(app, "p", "NOT SAVED")
    expect runs_in(saved_progress()) == min(syncs, 1)
    press(app, "f", "Run 2 failed")
    expect not screen_of(app).contains("has changed")

    set_disk_fault(:ok)
    expect becomes_true(5s, () => not screen_of(app).contains("NOT SAVED"))
    power_loss()
    expect runs_in(saved_progress()) == 2
  })
}

test "keys that are typed ahead act on the next setup, even while saves fail" with scenarios {
  (keys, notice) = each(
    ("pr", "Repeating run 1."),
    (
      "pp" + mark_row("Controller").repeat(2),
      "Controller = Gamepad is unavailable. Use Wheel instead.",
    ),
    ("f" + bug_on(["Language"]) + "5xy1zy", "Run 1 is taken back."),
  )
  with_program(racer_text, app => {
    set_disk_fault(:full)
    press(app, keys, notice)
    expect screen_of(app).contains("NOT SAVED")
  })
}

test "a result is kept if a signal comes while it's being saved" with scenarios {
  (signal, delay) = (each(unix.SignalKind.hup, :term), 200ms * each(1..10))
  with_program(small_plan, app => {
    _ = tasks.sleep(1s)
    set_disk_fault(:slow(450ms))
    app.type_text("f")
    _ = tasks.sleep(delay)
    app.signal(signal)
    expect app.wait_for_exit(5s) is not none
    expect runs_in(saved_progress()) == 1
  })
}

test "progress that can't be saved by the end is printed" with scenarios {
  with_program(small_plan, app => {
    set_disk_fault(:full)
    _ = tasks.sleep(1s)
    app.type_text("pq")
    expect app.wait_for_exit(5s) == 1
    expect app.terminal_output().contains(`"outcome": "passed"`)
  })
}

const changed_warning = "NOT SAVED: progress.json has changed"

fn rename(from: Path, to: Path) { main_host().run_function(() => io.rename(from, to)) }

test "a screen whose folder has been replaced leaves the new folder's results alone"
    with scenarios {
  with_program(racer_text, first => {
    press(first, "p", "Run 1 passed")
    rename("game", "old")

    write_plan(racer_text)
    second = start("Run 1")
    press(second, "fff" + bug_on(["Language"]), "Bug 1 is filed.")
    quit(second)

    press(first, "p", changed_warning)
    expect quit_unsaved(first) == 2
    report = printed_report()
    expect report.contains("Failed runs: 3") and report.contains("Bug 1, open")
    expect run_command("--report old").stdout.starts_with("10 of 86 pairs cleared (11%) in 1 run\n")
  })
}

test "progress that has been replaced is printed at the end, though nothing was keyed since"
    with scenarios {
  with_program(racer_text, app => {
    press(app, "p", "Run 1 passed")
    older = saved_progress()
    press(app, "pp", "Run 3 passed")
    write_file("game/progress.json", older)
    expect quit_unsaved(app) == 3 and saved_progress() == older
  })
}

test "a progress.json that's moved away isn't made again, and saving resumes once it's back"
    with scenarios {
  with_program(racer_text, app => {
    press(app, "pp", "Run 2 passed")
    rename("game/progress.json", "aside.json")
    press(app, "p", changed_warning)
    _ = tasks.sleep(10s)
    expect read_file("game/progress.json") is none

    rename("aside.json", "game/progress.json")
    expect becomes_true(5s, () => not screen_of(app).contains("NOT SAVED"))
    expect runs_in(saved_progress()) == 3
    quit(app)
  })
}

test "an empty folder in place of progress.json is left alone" with scenarios {
  with_program(racer_text, app => {
    press(app, "p", "Run 1 passed")
    remove_file("game/progress.json")
    main_host().run_function(() => io.make_folders("game/progress.json"))
    press(app, "p", "{changed_warning} since this screen last read or wrote it")
    expect quit_unsaved(app) == 2
    main_host().run_function(() => { expect io.list_names("game/progress.json").is_empty() })
  })
}

// What the tester does on the screen, or what somebody does to its progress.json.
type Meddling = result | mark | undo | pause | remove | copy_in(u8) | scribble | put_back

test "whatever is done to progress.json stays done, and the screen's runs are saved or printed" (
  steps: List<Meddling>,
  is_interrupted: Bool,
) with scenarios {
  with_program(racer_text, app => {
    // All that the screen has written, with the latest last.
    var versions: List<Text> = [saved_progress()], runs = 0, is_behind = false
    for step in steps.first_items(10) {
      own = copy versions[versions.size - 1]
      match step {
        :remove => remove_file("game/progress.json")
        :copy_in(choice) => write_file("game/progress.json", versions[Int(choice) % versions.size])
        :scribble => write_file("game/progress.json", own.replace("Language", "LANGUAGE"))
        :put_back => write_file("game/progress.json", own)
        else => {}
      }

      left = read_file("game/progress.json")
      (keys, more_runs) = match step {
        :result => ("f", 1)
        :mark => (toggle("English"), 0)
        :undo if runs > 0 => ("zy", -1)
        else => ("", 0)
      }

      press(app, keys, "Setup")
      _ = tasks.sleep(3s)
      runs += more_runs
      if left == own {
        is_behind = false
        versions.push(saved_progress())
        expect runs_in(saved_progress()) == runs
      } else {
        is_behind = is_behind or not keys.is_empty()
        expect read_file("game/progress.json") == left
      }

      expect screen_of(app).contains(changed_warning) == is_behind
    }

    left = read_file("game/progress.json")
    app.type_text(if is_interrupted { ctrl_c } else { "q" })
    exit_code = app.wait_for_exit(5s)
    expect read_file("game/progress.json") == left
    if left == versions[versions.size - 1] {
      expect exit_code == if is_interrupted { 130 } else { 0 }
    } else {
      expect exit_code == 1 and app.terminal_output().contains(`"runs"`)
      expect runs_in(app.terminal_output()) == runs
    }
  })
}

test "a key that's held down gives only one result" with scenarios {
  with_program(small_plan, app => {
    _ = tasks.sleep(1m)
    app.type_text("p")

    // A keyboard waits before it starts to repeat.
    _ = tasks.sleep(660ms)
    for _ in 0..100 {
      app.type_text("p")
      _ = tasks.sleep(40ms)
    }

    quit(app)
    expect printed_report().starts_with("1 of 4 pairs cleared (25%) in 1 run\n")
  })
}

test "a result that's typed while the program starts or saves isn't recorded" with scenarios {
  with_plan(small_plan, () => {
    set_disk_fault(:slow(3s))
    app = start_command("game", has_terminal: true)
    for keys in ["p", "f", "p"] {
      app.type_text(keys)
      _ = tasks.sleep(if keys == "f" { 2s } else { 1m })
    }

    quit(app)
    expect printed_report().starts_with("0 of 4 pairs cleared (0%) in 1 run\n")
  })
}

test "a second copy can't use the same folder until the first has quit" with scenarios {
  with_program(small_plan, first => {
    expect run_command("game") == refusal("another next-setup is using that folder")
    press(first, "p", "Run 1 passed")
    quit(first)
    quit(start("1 of 4 pairs cleared"))
  })
}

test "damaged progress is refused and left alone" with scenarios {
  with_plan(small_plan, () => {
    write_file("game/progress.json", "shopping list")
    result = run_command("game")
    expect result.exit_code == 1 and result.stderr.contains("progress.json is damaged")
    expect read_file("game/progress.json") == "shopping list"
  })
}

test "progress that can't be opened isn't taken for a fresh start" with scenarios {
  with_plan(small_plan, () => {
    write_file("game/progress.json/inside", "")
    result = run_command(each("game", "--report game"))
    expect result.exit_code == 1 and result.stderr.contains("can't read the progress")
  })
}

test "it says what has left the plan, and won't repeat a run that had it" with scenarios {
  with_program("A: a\nB: b", first => {
    press(first, "p", "Run 1 passed")
    quit(first)

    write_plan("A: a\nB: renamed")
    again = start("No longer in the plan: B = b.")
    press(again, "r", "Run 1 can't be repeated, because the plan has changed since.")
    quit(again)
  })
}

test "no bug can be filed from a run whose options have all left the plan" with scenarios {
  with_program("A: a\nB: b", first => {
    press(first, "f", "Run 1 failed")
    quit(first)

    write_plan("A: x\nB: y")
    again = start("Run 2")
    press(
      again,
      "b",
      "A bug can't be filed from run 1, because its options have all left the plan.",
    )
    expect not screen_of(again).contains("File a bug")
    expect panel(again)[1..] == ["A  x  ← change", "B  y  ← change"]
    quit(again)
  })
}

fn racer_without_subtitles() -> Text {
  racer_text.lines().filter(line => not line.contains("Subtitles")).join("\n")
}

test "a repeat and the setup that it interrupted outlast a setting that leaves the plan"
    with scenarios {
  with_program(racer_text, first => {
    press(first, "pp" + mark_row("Controller") + "r", "Repeating run 2.")
    quit(first)

    write_plan(racer_without_subtitles())
    again = start("Run 3, a repeat")
    expect screen_of(again).contains("11 of 61 pairs cleared")
    press(again, escape, "The repeat is canceled.")
    expect panel(again) == [
      "Tries 3 new pairs.",
      "Language      English",
      "Controller    Gamepad     ← change from Wheel",
      "Display mode  Windowed    ← change from Fullscreen",
      "Saved game    Mid-career  ← slow change from New game",
    ]
    quit(again)
  })
}

test "an undo brings back its setup without a setting that has left the plan" with scenarios {
  with_program(racer_text, first => {
    press(first, "pp", "Run 2 passed.")
    quit(first)

    write_plan(racer_without_subtitles())
    again = start("Run 3")
    press(again, "zy", "6 of 61 pairs cleared")
    expect rows_of(screen_of(again)).has("Run 2 is taken back.")
      and screen_of(again).contains("Run 2 ─")
    expect panel(again)[1..] == [
      "Language      English",
      "Controller    Wheel       ← change from Gamepad",
      "Display mode  Fullscreen  ← change from Windowed",
      "Saved game    New game    ← check: may have changed",
    ]
    quit(again)
  })
}

test "a plan that an edit leaves with no setup says so, and keeps its counts" with scenarios {
  (keys, cleared, percent) = each(("pp", 19, 100), ("pf", 10, 52))
  with_program(racer_text, first => {
    press(first, keys, "Run 3")
    quit(first)

    pairings = ["Fullscreen", "Windowed", "Gamepad"].map(option => "never: Switch, {option}\n")
    write_plan("{racer_text}Platform: Switch\n{pairings.join("")}")
    no_setup = "The forbidden pairings rule out every setup."
    coverage = "{cleared} of 19 pairs cleared ({percent}%)"
    for _ in 0..2 {
      app = start(coverage)
      expect panel(app) == [no_setup]
      press(app, "2", "Untested: 0")
      expect panel(app)[0].starts_with(no_setup)
      quit(app)
    }

    report = run_command("--report game")
    expect report.exit_code == 0 and report.stdout.starts_with("{no_setup}\n{coverage} in 2 runs\n")

    write_plan(racer_text)
    expect printed_report().starts_with("{cleared} of 86 pairs cleared")
  })
}

test "a finished queue doesn't mention equipment for a failed pair that's now forbidden"
    with scenarios {
  plan_text = "Controller: Gamepad, Wheel\nDisplay: TV, Handheld\n"
  with_program(plan_text, first => {
    press(first, "ppfp", "Retests Controller = Wheel, Display = Handheld")
    quit(first)

    write_plan(plan_text + "never: Wheel, Handheld")
    again = start("Nothing to test")
    expect panel(again).join(" ")
      == "No setup that you can run now has an uncleared pair. The report lists the 1 left."
    quit(again)
  })
}

test "--report prints the report, and writes nothing, even while the screen is open"
    with scenarios {
  with_plan("A: a\nB: b", () => {
    expect run_command("--report game") == CommandResult {
      stdout: "0 of 1 pair cleared (0%) in 0 runs\n\nSeen only in failures: 0\n\nUntested: 1\n  A = a, B = b\n",
    }

    expect read_file("game/progress.json") is none

    app = start("Run 1")
    press(app, "p", "Run 1 passed")
    expect printed_report().starts_with("1 of 1 pair cleared (100%) in 1 run\n")
    quit(app)
  })
}

test "a fix is checked by a repeat, and can be taken back after a restart" with scenarios {
  with_program(racer_text, app => {
    press(app, pad_bug("GAME-12 pad quits, fix by 3pm"), "Bug 1 is filed.")
    var runs = 1
    while not screen_of(app).contains("A known bug holds 1 pair.") {
      runs += 1
      press(app, "p", "Run {runs} passed.")
    }

    warning = "Has bug 1. A pass marks it fixed."
    press(app, "5r", warning)
    expect screen_of(app).contains("Repeating run 1.")
    press(app, "f5", "Bug 1, open")
    press(app, "r", warning)
    press(app, "p5", "Bug 1, fixed in run {runs + 2}")
    expect screen_of(app).contains("86 of 86 pairs cleared") and not screen_of(app).contains("held")
    quit(app)
    expect printed_report().contains(
      "Bug 1, fixed in run {runs + 2}: Controller = Gamepad, Display mode = Windowed\n    GAME-12 pad quits, fix by 3pm\n"
    )

    again = start("Every pair has been cleared.")
    press(again, "zy", warning)
    expect screen_of(again).contains("85 of 86 pairs cleared")
      and screen_of(again).contains("blocked   1 held")
    press(again, "5", "Bug 1, open")
    quit(again)
  })
}

test "a deleted bug holds nothing, and its number isn't used again" with scenarios {
  with_program(racer_text, app => {
    press(
      app,
      "f" + bug_on(["Controller"]),
      "59 untested   6 only in failures   0 blocked   21 held",
    )
    held =
      rows_of(printed_report().cut_text("Seen only").0).filter(row => not row.starts_with("Bug"))
    expect held.count(row => row.contains("Gamepad")) == 12
    expect held.count(row => row.contains("Handheld") and not row.contains("Gamepad")) == 9

    press(app, "5xy", "Bug 1 is deleted.")
    expect rows_of(screen_of(app)).has("76 untested   10 only in failures   0 blocked")
    quit(app)

    again = start("Run 2")
    press(again, bug_on(["Controller"]), "Bug 2 is filed.")
    quit(again)
  })
}

test "a bug holds nothing while one of its options is out of the plan" with scenarios {
  with_program(racer_text, first => {
    press(first, pad_bug(), "Bug 1 is filed.")
    quit(first)

    write_plan(racer_text.replace("Windowed, ", ""))
    second = start("blocked   0 held")
    press(second, "5", "Display mode = Windowed has left the plan.")
    press(second, "r", "Bug 1 can't be checked, because Display mode = Windowed has left the plan.")
    press(second, "1p", "Run 2 passed.")
    quit(second)

    write_plan(racer_text.replace("Windowed", "windowed"))
    third = start("blocked   1 held")
    var runs = 2
    while not screen_of(third).contains("A known bug holds 1 pair.") {
      options = panel(third).map(row => copy row.cut_text("←").0).join(" ")
      expect not (options.contains("Gamepad") and options.contains("windowed"))
      runs += 1
      press(third, "p", "Run {runs} passed.")
    }

    quit(third)
  })
}

test "whatever fails, a bug that was shown with no warning is still there" with scenarios {
  with_program(small_plan, app => {
    press(app, "fb" + digits(["Language"]) + "\rno sound", "no sound")
    simulate(() => {
      app.type_text("\r")
      _ = becomes_true(1s, () => screen_of(app).contains("Bug 1 is filed"))
    })

    was_confirmed =
      screen_of(app).contains("Bug 1 is filed") and not screen_of(app).contains("NOT SAVED")
    power_loss()
    again = start("Run 2")
    if was_confirmed { press(again, "5", "no sound") }
    quit(again)
  })
}
