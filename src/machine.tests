// Runs the real main on a simulated machine, in the folder `game`.
import tasks
import extra/tui
import server/scenarios {
  HostProcess, becomes_true, read_file, run_command, start_command, write_file,
}
import ./keyboard { bursts }
import ./main { on_machine }
import ./notebook { panel_rows, rows_of }
import ./tester { Desk }

// Runs the scene with a folder that has just the plan.
pub fn with_plan(plan_text: Str, scene: fn()) {
  on_machine(() => {
    write_plan(plan_text)
    scene()
  })
}

// The same, once the program has started and shows its first setup.
pub fn with_program(plan_text: Str, scene: fn(HostProcess)) {
  with_plan(plan_text, () => scene(start("Run 1")))
}

pub fn write_plan(plan_text: Str) { write_file("game/plan.txt", plan_text) }

fn new_pane() -> tui.Pane { tui.Pane.new(80, 24, 0) }

pub fn screen_of(app: HostProcess) -> Text {
  var pane = new_pane()
  _ = pane.push(app.terminal_output().bytes)
  pane.frame(0).text()
}

// Types the keys with a pause before each result, and waits for the screen to show the text.
pub fn press(app: HostProcess, keys: Str, expected: Str) {
  for burst in bursts(keys) {
    _ = tasks.sleep(1s)
    app.type_text(burst)
  }

  expect becomes_true(5s, () => screen_of(app).contains(expected))
}

pub fn start(expected: Str) -> HostProcess {
  app = start_command("game", has_terminal: true)
  press(app, "", expected)
  app
}

pub fn quit(app: HostProcess) {
  app.type_text("q")
  expect app.wait_for_exit(5s) == 0
}

pub fn saved_progress() -> Text {
  read_file("game/progress.json") else panic("it has been saved")
}

pub fn runs_in(progress_text: Str) -> Int { progress_text.count(`"outcome"`) }

// Quits a screen that can't save, and returns how many runs it prints.
pub fn quit_unsaved(app: HostProcess) -> Int {
  app.type_text("q")
  expect app.wait_for_exit(5s) == 1
  runs_in(app.terminal_output())
}

pub fn panel(app: HostProcess) -> List<Text> { panel_rows(rows_of(screen_of(app))) }

pub fn printed_report() -> Text { run_command("--report game").stdout }

// It keeps its pane, since a long session is slow to play again from the start.
pub data ProgramDesk { app: HostProcess, pane: tui.Pane = new_pane(), bytes_played: Size = 0 }

pub ProgramDesk is Desk {
  fn rows_after(edit self, keys: Str) -> List<Text> {
    @app.type_text(keys)
    _ = tasks.sleep(1s)
    output = @app.terminal_output()
    _ = @pane.push(output.bytes[@bytes_played..])
    @bytes_played = output.size
    rows_of(@pane.frame(0).text())
  }
}
