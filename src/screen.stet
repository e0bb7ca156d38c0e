// Runs the view on the terminal.
import screen_io { ScreenIo }
import terminal
import extra/term_ui as ui
import ./app { App }
import ./folder { Failure }
import ./saving { Saver }
import ./view

// How long the program has to finish after a signal such as SIGTERM.
const time_to_stop = 5s

pub data State { app: App, saver: Saver }

// Takes over the terminal, runs the view until it ends, and then puts the terminal back.
pub fn run(edit state: State) -> ui.Ending {
  // With the mouse off, the tester can select a setup and copy it into a bug report.
  screen_options = ui.Options { uses_mouse: false }
  (ending, received) = terminal.full_screen(time_to_stop, screen => with ScreenIo = screen.io() {
    ui.run(edit state, screen_options, (edit draft, edit provider) => with ui.View = edit provider {
      // The save comes first, so that a slow disk doesn't count as time to read the setup.
      draft.saver.save_then_plan(edit draft.app)
      view.show(edit draft.app)
    })
  }) catch e {
    fail Failure { message: "can't use the terminal: {e}" }
  }

  // If a signal stopped the program, it exits by that signal once main has returned.
  if received is some(signal) { Signals.exit_with_signal(signal) }
  ending
}
