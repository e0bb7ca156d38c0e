// The page that lists the runs so far, latest first, to choose one to repeat or to file a bug from.
import extra/term_ui as ui
import extra/tui { Style }
import ./app { App }

pub fn show(edit state: App) {
  count = state.work.records.runs.size
  ui.panel("Runs", height: :fill, padding: (1, 0), () => {
    if count == 0 { return ui.text("There are no runs yet.") }
    state.selected_run_row = ui.list("runs", count, state.selected_run_row, row => {
      run = state.work.records.runs[count - 1 - row]
      color: tui.Color = match run.outcome {
        :passed => :green
        :failed => :red
      }

      ui.row(gap: 2, () => {
        ui.label("{count - row}".pad_start("{count}".size))
        ui.label(run.outcome.name, style: Style { color })
        ui.text(run.text(state.work.game), width: :fill)
      })
    })
  })

  if count > 0 and ui.is_pressed(:char('r'), help: "repeat this run") {
    state.repeat(count - 1 - state.selected_run_row)
  }

  if ui.is_pressed(:char('b'), help: "file a bug") {
    state.start_bug(if count > 0 { count - 1 - state.selected_run_row } else { none })
  }
}
