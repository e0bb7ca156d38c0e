// next-setup FOLDER
//
// Proposes the next setup to test, from the plan in FOLDER/plan.txt.
import cli
import io
import screen_io { ScreenIo }
import system
import terminal
import extra/term_ui as ui
import ./app { App }
import ./plan { Plan }
import ./plan_file
import ./queue { Queue }
import ./view

// Proposes game setups to test, so that every pair of options gets tried.
data Options {
  folder: cli.File,  // has plan.txt, which lists the settings and the forbidden pairings
}

Options is cli.Cli { folder as "FOLDER" }

// How long the program has to finish after a signal such as SIGTERM.
const time_to_stop = 5s

type Failure { message: LogLine }

fn load_plan(folder: Path) -> Plan {
  text = io.read_text("{folder}/plan.txt") catch e {
    fail Failure { message: "can't read the plan: {e}" }
  }

  plan_file.parse(text) catch mistake {
    place: LogLine = if mistake.line is some(line) { "plan.txt, line {line}" } else { "plan.txt" }
    fail Failure { message: "{place}: {system.unquoted_line(mistake.message)}" }
  }
}

// Takes over the terminal, runs the view until it ends, and then puts the terminal back.
fn run_on_screen(edit state: App) -> ui.Ending {
  (ending, received) = terminal.full_screen(time_to_stop, screen => with ScreenIo = screen.io() {
    ui.run(edit state, (edit draft, edit provider) => with ui.View = edit provider {
      view.show(edit draft)
    })
  }) catch e {
    fail Failure { message: "can't use the terminal: {e}" }
  }

  // If a signal stopped the program, it exits by that signal once main has returned.
  if received is some(signal) { Signals.exit_with_signal(signal) }
  ending
}

fn run(folder: Path) -> u8 {
  var state = App.new(Queue.new(load_plan(folder)))
  match run_on_screen(edit state) {
    :quit => 0
    :interrupted => 130  // as a shell reports Ctrl-C
  }
}

fn main() -> u8 {
  options = cli.read<Options>("next-setup") catch e { return cli.report(e) }
  run(options.folder.path()) catch failure { io.report(1, "next-setup: {failure.message}") }
}
