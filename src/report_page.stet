// The page that shows the report.
import extra/term_ui as ui
import extra/tui { Style }
import ./app { App }
import ./report { Line }

pub fn show(state: App) {
  ui.panel("Report", height: :fill, padding: (1, 0), () => {
    if state.work.allows_no_setup() {
      ui.text(report.no_setup, style: Style { bold: true, color: :red })
    }

    ui.scroll_list("report", state.summary.lines.size, row => {
      line = state.summary.lines[row]
      ui.text(state.summary.line_text(state.work, line), style: style_of(line))
    })
  })
}

fn style_of(line: Line) -> Style {
  match line {
    :heading(:only_failed) | :failed_runs_heading => Style { bold: true, color: :red }
    :heading(:blocked) => Style { bold: true, color: :yellow }
    :heading(:held) => Style { bold: true, color: :magenta }
    :heading(_) | :bugs_heading => Style { bold: true }
    :blank | :bug(_) | :pair(_) | :run(_) => Style {}
  }
}
