// What's kept after a signal, a power cut or a disk that fails.
import tasks
import unix
import server/scenarios { becomes_true, power_loss, set_disk_fault }
import ./keyboard { bug_on, digits, mark_row }
import ./machine { press, quit, runs_in, saved_progress, screen_of, start, with_program }
import ./samples { racer_text, small_plan }

test "after a quit, a signal or a power cut, it carries on with the same setup" with scenarios {
  ending = each("quit", "hangup", "power cut")
  with_program(small_plan, app => {
    press(app, "pf" + mark_row("Controller"), "Unavailable: Controller")
    before = screen_of(app)
    match ending {
      "quit" => quit(app)
      "hangup" => {
        app.signal(:hup)
        expect app.wait_for_exit(5s) is not none
      }
      else => power_loss()
    }

    again = start("1 of 4 pairs cleared")
    expect screen_of(again).contains("1 only in failures")
    expect screen_of(again).contains("Unavailable: Controller")
    expect screen_of(again).lines().first_items(6) == before.lines().first_items(6)
    quit(again)
  })
}

test "a result is kept if a signal comes while it's being saved" with scenarios {
  (signal, delay) = (each(unix.SignalKind.hup, :term), 200ms * each(1..10))
  with_program(small_plan, app => {
    _ = tasks.sleep(1s)
    set_disk_fault(:slow(450ms))
    app.type_text("f")
    _ = tasks.sleep(delay)
    app.signal(signal)
    expect app.wait_for_exit(5s) is not none
    expect runs_in(saved_progress()) == 1
  })
}

test "whatever fails, a result that was shown with no warning is still there" with scenarios {
  with_program(small_plan, app => {
    press(app, "f", "Run 1 failed")
    _ = tasks.sleep(1s)
    simulate(() => {
      app.type_text("p")
      _ = becomes_true(1s, () => screen_of(app).contains("Run 2 passed"))
    })

    was_confirmed =
      screen_of(app).contains("Run 2 passed") and not screen_of(app).contains("NOT SAVED")
    power_loss()
    again = start("1 only in failures")
    if was_confirmed { expect screen_of(again).contains("1 of 4 pairs cleared") }
    quit(again)
  })
}

test "whatever fails, a bug that was shown with no warning is still there" with scenarios {
  with_program(small_plan, app => {
    press(app, "fb" + digits(["Language"]) + "\rno sound", "no sound")
    simulate(() => {
      app.type_text("\r")
      _ = becomes_true(1s, () => screen_of(app).contains("Bug 1 is filed"))
    })

    was_confirmed =
      screen_of(app).contains("Bug 1 is filed") and not screen_of(app).contains("NOT SAVED")
    power_loss()
    again = start("Run 2")
    if was_confirmed { press(again, "5", "no sound") }
    quit(again)
  })
}

test "a save that fails is shown, and tried again" with scenarios {
  fault = each(scenarios.DiskFault.full, :error_after(2))
  with_program(small_plan, app => {
    set_disk_fault(fault)
    press(app, "p", "NOT SAVED")
    set_disk_fault(:ok)
    expect becomes_true(5s, () => not screen_of(app).contains("NOT SAVED"))
    power_loss()
    quit(start("1 of 4 pairs cleared"))
  })
}

test "a save that fails after it has replaced the file isn't taken for somebody else's"
    with scenarios {
  syncs = each(0..4)  // A save has two, and a result is saved before and after the planning.
  with_program(small_plan, app => {
    set_disk_fault(:error_after(syncs))
    press(app, "p", "NOT SAVED")
    expect runs_in(saved_progress()) == min(syncs, 1)
    press(app, "f", "Run 2 failed")
    expect not screen_of(app).contains("has changed")

    set_disk_fault(:ok)
    expect becomes_true(5s, () => not screen_of(app).contains("NOT SAVED"))
    power_loss()
    expect runs_in(saved_progress()) == 2
  })
}

test "keys that are typed ahead act on the next setup, even while saves fail" with scenarios {
  (keys, notice) = each(
    ("pr", "Repeating run 1."),
    (
      "pp" + mark_row("Controller").repeat(2),
      "Controller = Gamepad is unavailable. Use Wheel instead.",
    ),
    ("f" + bug_on(["Language"]) + "5xy1zy", "Run 1 is taken back."),
  )
  with_program(racer_text, app => {
    set_disk_fault(:full)
    press(app, keys, notice)
    expect screen_of(app).contains("NOT SAVED")
  })
}

test "progress that can't be saved by the end is printed" with scenarios {
  with_program(small_plan, app => {
    set_disk_fault(:full)
    _ = tasks.sleep(1s)
    app.type_text("pq")
    expect app.wait_for_exit(5s) == 1
    expect app.terminal_output().contains(`"outcome": "passed"`)
  })
}
