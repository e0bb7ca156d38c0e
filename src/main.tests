// These tests run the real main on a simulated machine.
import extra/tui
import server/scenarios {
  CommandResult, HostProcess, becomes_true, run_command, start_command, write_file,
}

const small_plan = "Language (slow): English, French\nController: Gamepad, Wheel\n"

fn screen(app: HostProcess) -> Text {
  var pane = tui.Pane.new(80, 24, 0)
  _ = pane.push(app.terminal_output().bytes)
  pane.frame(0).text()
}

// Types the keys, and waits for the screen to show the text.
fn press(app: HostProcess, keys: Str, expected: Str) {
  app.type_text(keys)
  expect becomes_true(5s, () => screen(app).contains(expected))
}

fn start(expected: Str) -> HostProcess {
  app = start_command("game", has_terminal: true)
  press(app, "", expected)
  app
}

fn refusal(message: Str) -> CommandResult {
  CommandResult { exit_code: 1, stderr: "next-setup: {message}\n" }
}

test "q quits, and Ctrl-C isn't a success" with scenarios {
  (key, exit_code) = each(("q", 0), ("\x03", 130))
  scenarios.run(main, autostart: false, () => {
    write_file("game/plan.txt", small_plan)
    app = start("Language")
    app.type_text(key)
    expect app.wait_for_exit(5s) == exit_code
  })
}

test "it says why it can't start" with scenarios {
  scenarios.run(main, autostart: false, () => {
    write_file("game/notes.txt", "")
    expect run_command("game")
      == refusal(`can't read the plan: "game/plan.txt": no such file or folder`)

    write_file("game/plan.txt", small_plan + "never: Wheel, German")
    expect run_command("game") == refusal("plan.txt, line 3: there's no option called `German`")

    write_file("game/plan.txt", small_plan)
    expect run_command("game").stderr.starts_with("next-setup: can't use the terminal")
  })
}
