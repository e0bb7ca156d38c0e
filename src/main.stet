// next-setup [--report] FOLDER
//
// Proposes the next setup to test, from the plan in FOLDER/plan.txt, and saves each result in
// FOLDER/progress.json.
import cli
import file_changes
import io
import screen_io { ScreenIo }
import terminal
import extra/term_ui as ui
import ./app { App }
import ./folder { Failure, LastSeen }
import ./planner
import ./progress
import ./report { Report }
import ./search
import ./view

// Proposes game setups to test, so that every pair of options gets tried.
data Options {
  folder: cli.File,  // has plan.txt, which lists the settings and the forbidden pairings
  report: Bool,      // print the report, and don't open the screen
}

Options is cli.Cli { folder as "FOLDER", report as "--report" }

// How long the program has to finish after a signal such as SIGTERM.
const time_to_stop = 5s
const save_retry_interval = 2s

// Only `folder.save` writes, and only once the folder is locked and its progress has been read. So
// a progress.json that can't be read is never overwritten.
claim never uses files except [files.read, folder.lock, folder.save]
claim before folder.save(_, _, _, _) { folder.lock returned _ and folder.load returned _ }

// **Rule 12.** Nothing is written over a file without first comparing it with what's known.
claim never uses files except [files.read, folder.lock, file_changes.Snapshot.replace_if_unchanged]

// **Rule 6.** Once the screen is open, slow work waits for `keep_up`, which saves first. The keys
// for a repeat don't wait, since they change nothing that has to be kept.
claim never uses planner.propose except [folder.load, App.settle, App.cancel_repeat]
claim never uses search.reachable_pairs except [folder.load, App.settle]
claim never uses Report.of except [print_report, App.new, App.settle]
claim never uses App.settle except [keep_up]

// `saved_revision` is the app's revision when a save was last tried.
type State { app: App, seen: LastSeen, saved_revision: Int? = none }

fn State.is_saved(self) -> Bool {
  @saved_revision == @app.revision and @app.save_problem is none
}

// The latest save was of this state, and it succeeded.
spec fn has_saved(path: Path, app: App) -> Bool {
  last folder.save(to, _, game, records) returned _
    and to == path
    and identical(game, app.work.game)
    and identical(records, app.records_to_save())
}

fn autosave(path: Path, edit state: State) {
  // **Rule 6.** The progress is saved or there's a warning, and it only counts as saved if it was.
  claim state.is_saved() or state.app.save_problem is not none
  claim if state.is_saved() { (old state).is_saved() or has_saved(path, state.app) }
  claim identical(state.app.work, old state.app.work)
    and state.app.keyed == old state.app.keyed
    and state.app.revision == old state.app.revision

  if state.saved_revision == state.app.revision { return }

  state.saved_revision = state.app.revision
  state.app.save_problem = none

  // A signal mustn't cut this short, since the planning after it may outlast `time_to_stop`.
  as_cleanup(() => {
    folder.save(path, edit state.seen, state.app.work.game, state.app.records_to_save())
  }) catch e {
    state.app.save_problem = "{e.message}"
  }
}

// This runs before a change is drawn, so a result that's on the screen is either on the disk or has
// a warning beside it. After a failure the tester can carry on, and the save is tried again.
fn keep_up(path: Path, edit state: State) {
  // **Rule 6.** What was keyed is saved, or a warning is shown, before anything is planned for it.
  claim before App.settle(app) {
    warn_at_once called or (old state).is_saved() or has_saved(path, app)
  }

  claim state.app.keyed is none and (state.is_saved() or state.app.save_problem is not none)

  if state.app.save_problem is not none and ui.every("save", save_retry_interval) {
    state.saved_revision = none
  }

  autosave(path, edit state)
  if state.app.keyed is none { return }

  if state.app.save_problem is some(problem) { warn_at_once(problem) }
  state.app.settle()
  autosave(path, edit state)
}

// There's no frame until the next setup has been planned, so this writes over the screen's top row.
fn warn_at_once(problem: Str) {
  ScreenIo.write("\x1b[H\x1b[0;1;7m NOT SAVED: {problem} \x1b[0m\x1b[K")
  ui.repaint()
}

// Takes over the terminal, runs the view until it ends, and then puts the terminal back.
fn run_on_screen(path: Path, edit state: State) -> ui.Ending {
  // With the mouse off, the tester can select a setup and copy it into a bug report.
  screen_options = ui.Options { uses_mouse: false }
  (ending, received) = terminal.full_screen(time_to_stop, screen => with ScreenIo = screen.io() {
    ui.run(edit state, screen_options, (edit draft, edit provider) => with ui.View = edit provider {
      // The save comes first, so that a slow disk doesn't count as time to read the setup.
      keep_up(path, edit draft)
      view.show(edit draft.app)
    })
  }) catch e {
    fail Failure { message: "can't use the terminal: {e}" }
  }

  // If a signal stopped the program, it exits by that signal once main has returned.
  if received is some(signal) { Signals.exit_with_signal(signal) }
  ending
}

fn save_or_print(path: Path, edit state: State) {
  // **Rule 6.** Progress that isn't in the file at the end is printed, and the program fails.
  claim if succeeds {
    ((old state).is_saved() and folder.check returned _) or has_saved(path, old state.app)
  } else {
    Console.print called
  }

  (if state.is_saved() {
    _ = folder.check(path, state.seen)
  } else {
    folder.save(path, edit state.seen, state.app.work.game, state.app.records_to_save())
  }) catch e {
    Console.print(progress.encode(state.app.work.game, state.app.records_to_save()))
    fail Failure { message: "can't save, so progress.json is printed above: {e.message}" }
  }
}

fn run(path: Path) -> u8 {
  claim if succeeds { save_or_print returned _ }

  _lock = folder.lock(path)
  (progress.Resumed { work, notice }, seen) = folder.load(path)
  var state = State { app: App.new(work, notice), seen }
  ending = run_on_screen(path, edit state)
  save_or_print(path, edit state)
  match ending {
    :quit => 0
    :interrupted => 130  // as a shell reports Ctrl-C
  }
}

// This only reads, so it needs no lock, and works while the tester has the folder open.
fn print_report(path: Path) -> u8 {
  claim never uses files except [files.read]

  work = folder.load(path).0.work
  Console.print(Report.of(work).text(work).trim_end())
  0
}

fn main() -> u8 {
  options = cli.read<Options>("next-setup") catch e { return cli.report(e) }
  path = options.folder.path()
  (if options.report { print_report(path) } else { run(path) }) catch failure {
    io.report(1, "next-setup: {failure.message}")
  }
}
