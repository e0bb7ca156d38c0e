// What the screen shows, and what each key does.
import extra/term_ui as ui
import ./plan { Plan }

pub fn show(shown: Plan) {
  ui.panel("Plan", height: :fill, () => {
    for id in 0..shown.options.size { ui.label(shown.label(id)) }
  })

  if ui.is_pressed(:char('q'), help: "quit") { ui.quit() }
  ui.key_help()
}
