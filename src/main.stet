// next-setup [--report] FOLDER
//
// Proposes the next setup to test, from the plan in FOLDER/plan.txt, and saves each result in
// FOLDER/progress.json.
import cli
import io
import screen_io { ScreenIo }
import terminal
import extra/term_ui as ui
import ./app { App }
import ./folder { Failure }
import ./plan { OptionName }
import ./progress
import ./report { Report }
import ./view

// Proposes game setups to test, so that every pair of options gets tried.
data Options {
  folder: cli.File,  // has plan.txt, which lists the settings and the forbidden pairings
  report: Bool,      // print the report, and don't open the screen
}

Options is cli.Cli { folder as "FOLDER", report as "--report" }

// How long the program has to finish after a signal such as SIGTERM.
const time_to_stop = 5s
const save_retry_interval = 2s

// `saved_revision` is the app's revision when a save was last tried.
type State { app: App, retired_marks: List<OptionName>, saved_revision: Int? = none }

fn State.is_saved(self) -> Bool {
  @saved_revision == @app.revision and @app.save_problem is none
}

// This runs before a change is drawn, so a result that's on the screen is either on the disk or has
// a warning beside it. After a failure the tester can carry on, and the save is tried again.
fn autosave(path: Path, edit state: State) {
  is_retry_due = state.app.save_problem is not none and ui.every("save", save_retry_interval)
  if state.saved_revision == state.app.revision and not is_retry_due { return }

  state.saved_revision = state.app.revision
  state.app.save_problem = none
  folder.save(path, state.app.work, state.retired_marks) catch e { state.app.save_problem = "{e}" }
}

// Takes over the terminal, runs the view until it ends, and then puts the terminal back.
fn run_on_screen(path: Path, edit state: State) -> ui.Ending {
  // With the mouse off, the tester can select a setup and copy it into a bug report.
  screen_options = ui.Options { uses_mouse: false }
  (ending, received) = terminal.full_screen(time_to_stop, screen => with ScreenIo = screen.io() {
    ui.run(edit state, screen_options, (edit draft, edit provider) => with ui.View = edit provider {
      view.show(edit draft.app)
      autosave(path, edit draft)
    })
  }) catch e {
    fail Failure { message: "can't use the terminal: {e}" }
  }

  // If a signal stopped the program, it exits by that signal once main has returned.
  if received is some(signal) { Signals.exit_with_signal(signal) }
  ending
}

fn run(path: Path) -> u8 {
  _lock = folder.lock(path)
  progress.Resumed { work, retired_marks, notice } = folder.load(path)
  var state = State { app: App.new(work, notice), retired_marks }
  ending = run_on_screen(path, edit state)
  if not state.is_saved() {
    folder.save(path, state.app.work, state.retired_marks) catch e {
      Console.print(progress.encode(state.app.work, state.retired_marks))
      fail Failure { message: "can't save, so progress.json is printed above: {e}" }
    }
  }

  match ending {
    :quit => 0
    :interrupted => 130  // as a shell reports Ctrl-C
  }
}

// This only reads, so it needs no lock, and works while the tester has the folder open.
fn print_report(path: Path) -> u8 {
  work = folder.load(path).work
  Console.print(Report.of(work).text(work).trim_end())
  0
}

fn main() -> u8 {
  options = cli.read<Options>("next-setup") catch e { return cli.report(e) }
  path = options.folder.path()
  (if options.report { print_report(path) } else { run(path) }) catch failure {
    io.report(1, "next-setup: {failure.message}")
  }
}
