// The page that lists the bugs, to check a fix or to delete one.
import extra/term_ui as ui
import extra/tui { Style }
import ./app { App }
import ./dialogs

pub fn show(edit state: App) {
  count = state.work.records.known.list.size
  ui.panel("Bugs", height: :fill, padding: (1, 0), () => {
    if count == 0 {
      return ui.text("There are no bugs. To file one, press b after a failed run.")
    }

    state.selected_bug = ui.list("bugs", count, state.selected_bug, at => {
      bug = state.work.records.known.list[at]
      color: tui.Color = if bug.is_open() { :red } else { :green }
      ui.text(bug.headline(state.work.game), style: Style { color })
      ui.column(padding: (2, 0), () => for detail in bug.details() { ui.text(detail) })
    })
  })

  if count == 0 { return }
  if ui.is_pressed(:char('r'), help: "repeat a run that has it") {
    state.repeat_bug(state.selected_bug)
  }

  if ui.is_pressed(:char('x'), help: "delete") { state.is_confirming_deletion = true }
  if state.is_confirming_deletion { confirm_deletion(edit state) }
}

fn confirm_deletion(edit state: App) {
  question = "Delete bug {state.work.records.known.list[state.selected_bug].number}?"
  if dialogs.confirm(question, "delete it", edit state.is_confirming_deletion) {
    state.key(:delete_bug(state.selected_bug))
  }
}
