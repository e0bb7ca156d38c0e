// A result only counts once the tester has had time to read the setup.
import tasks
import server/scenarios { set_disk_fault, start_command }
import ./fake_screen { FakeScreen, records_after }
import ./keyboard { mark_row, toggle }
import ./machine { printed_report, quit, with_plan, with_program }
import ./notebook { rows_of }
import ./samples { small_plan }

test "a result counts only if the tester has had time to read the setup" (steps: List<(u8, u8)>) {
  var fake = FakeScreen(size: (100, 24))
  _ = fake.render()

  // Each of these ends on the setup page, with no dialog open.
  moves: List<Text> = [
    "p",
    "f",
    "p",
    "f",
    mark_row("Controller"),
    "r",
    "zy",
    "4r1",
    toggle("French"),
    "21",
  ]

  // How long it's been since the setup changed or a result was keyed.
  var time_to_read = 0ms
  for (choice, wait) in steps.first_items(12) {
    pause = 250ms * (Int(wait) % 5)
    _ = tasks.sleep(pause)
    time_to_read += pause

    keys = moves[Int(choice) % moves.size]
    is_result = (keys == "p" or keys == "f") and fake.state.work.records.proposal is not none
    (before, run_count) = (copy fake.state.work.records.proposal, fake.state.work.records.runs.size)
    screen = rows_of(fake.press_at_once(keys))
    if is_result {
      is_recorded = fake.state.work.records.runs.size > run_count
      if time_to_read < 700ms { expect not is_recorded }
      if pause >= 700ms { expect is_recorded }
      expect screen.any(row => row.contains("came too soon")) == not is_recorded
    }

    if is_result or fake.state.work.records.proposal != before { time_to_read = 0ms }
  }
}

test "a result can't be keyed while the setup is out of sight" {
  expect records_after("2pf").runs.is_empty()
}

test "a result has to wait until the stand-in has been read" {
  var fake = FakeScreen()
  _ = fake.render()
  _ = tasks.sleep(1m)
  expect fake.press_at_once(each(mark_row("Controller"), toggle("Gamepad")) + "p")
    .contains("came too soon")
  expect fake.press("p").contains("Run 1 passed.")
}

test "a key that's held down gives only one result" with scenarios {
  with_program(small_plan, app => {
    _ = tasks.sleep(1m)
    app.type_text("p")

    // A keyboard waits before it starts to repeat.
    _ = tasks.sleep(660ms)
    for _ in 0..100 {
      app.type_text("p")
      _ = tasks.sleep(40ms)
    }

    quit(app)
    expect printed_report().starts_with("1 of 4 pairs cleared (25%) in 1 run\n")
  })
}

test "a result that's typed while the program starts or saves isn't recorded" with scenarios {
  with_plan(small_plan, () => {
    set_disk_fault(:slow(3s))
    app = start_command("game", has_terminal: true)
    for keys in ["p", "f", "p"] {
      app.type_text(keys)
      _ = tasks.sleep(if keys == "f" { 2s } else { 1m })
    }

    quit(app)
    expect printed_report().starts_with("0 of 4 pairs cleared (0%) in 1 run\n")
  })
}
