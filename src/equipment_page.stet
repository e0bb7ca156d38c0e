// The page that lists every option, to mark it unavailable or to bring it back.
import extra/term_ui as ui
import extra/tui { Style }
import ./app { App }

pub fn show(edit state: App) {
  count = state.work.game.options.size
  ui.panel("Equipment", height: :fill, padding: (1, 0), () => {
    state.selected_option = ui.list("equipment", count, state.selected_option, option => {
      label = state.work.game.label(option)
      if state.work.records.unavailable.has(option) {
        ui.text("unavailable  {label}", style: Style { color: :yellow })
      } else {
        ui.text("available    {label}")
      }
    })
  })

  is_missing = state.work.records.unavailable.has(state.selected_option)
  if ui.is_pressed(
    :char(' '),
    help: if is_missing { "mark available" } else { "mark unavailable" },
  ) {
    state.key(:mark(state.selected_option, is_missing))
  }
}
