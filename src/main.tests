// The command line and the exit codes.
import io
import server/scenarios { CommandResult, main_host, read_file, run_command, write_file }
import ./keyboard { ctrl_c }
import ./machine { press, printed_report, quit, start, with_plan, with_program, write_plan }
import ./samples { small_plan }

// Runs the scene on a machine whose disk is empty.
pub fn on_machine(scene: fn()) { scenarios.run(main, autostart: false, scene) }

fn refusal(message: Str) -> CommandResult {
  CommandResult { exit_code: 1, stderr: "next-setup: {message}\n" }
}

test "q quits, and Ctrl-C isn't a success" with scenarios {
  (key, exit_code) = each(("q", 0), (ctrl_c, 130))
  with_plan(small_plan, () => {
    app = start("Language")
    app.type_text(key)
    expect app.wait_for_exit(5s) == exit_code
  })
}

test "it says why it can't start" with scenarios {
  on_machine(() => {
    write_file("game/notes.txt", "")
    expect run_command("game")
      == refusal(`can't read the plan: "game/plan.txt": no such file or folder`)

    write_plan(small_plan + "never: Wheel, German")
    expect run_command("game") == refusal("plan.txt, line 3: there's no option called `German`")

    write_plan(small_plan)
    expect run_command("game").stderr.starts_with("next-setup: can't use the terminal")
  })
}

test "a folder that doesn't exist is refused, and isn't made" with scenarios {
  on_machine(() => {
    result = run_command("game")
    expect result.exit_code == 1 and result.stderr.starts_with("next-setup: can't open the folder:")
    main_host().run_function(() => { expect not io.exists("game") })
  })
}

test "a second copy can't use the same folder until the first has quit" with scenarios {
  with_program(small_plan, first => {
    expect run_command("game") == refusal("another next-setup is using that folder")
    press(first, "p", "Run 1 passed")
    quit(first)
    quit(start("1 of 4 pairs cleared"))
  })
}

test "--report prints the report, and writes nothing, even while the screen is open"
    with scenarios {
  with_plan("A: a\nB: b", () => {
    expect run_command("--report game") == CommandResult {
      stdout: "0 of 1 pair cleared (0%) in 0 runs\n\nSeen only in failures: 0\n\nUntested: 1\n  A = a, B = b\n",
    }

    expect read_file("game/progress.json") is none

    app = start("Run 1")
    press(app, "p", "Run 1 passed")
    expect printed_report().starts_with("1 of 1 pair cleared (100%) in 1 run\n")
    quit(app)
  })
}
