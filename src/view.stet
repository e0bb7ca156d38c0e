// What the screen shows, and what each key does.
import screen_io { ScreenIo }
import extra/term_ui as ui
import extra/tui { Style }
import ./app { App, Page }
import ./bug_dialog
import ./bugs_page
import ./equipment_page
import ./report_page
import ./runs_page
import ./setup_page

// A longer notice is cut short, to leave room for the setup.
const max_notice_rows = 3

// This runs again after every key or timer, so change the state only inside a handler, such as
// `if ui.is_pressed(…)` or `if ui.every(…)`. The caller has to apply what was keyed.
pub fn show(edit state: App) {
  ui.column(padding: (1, 0), () => {
    page_bar(edit state)
    match state.page {
      :setup => setup_page.show(edit state)
      :report => report_page.show(state)
      :equipment => equipment_page.show(edit state)
      :runs => runs_page.show(edit state)
      :bugs => bugs_page.show(edit state)
    }

    bug_dialog.show(edit state)
    status(state)
    if ui.is_pressed(:char('q'), help: "quit") { ui.quit() }
    ui.key_help()
  })
}

fn page_bar(edit state: App) {
  ui.row(gap: 1, () => {
    for page in Page.all {
      is_current = page == state.page
      ui.label(" {page.key} {page.title} ", style: Style { reverse: is_current, bold: is_current })
      if ui.is_pressed(:char(page.key)) { state.page = page }
    }
  })
}

fn status(state: App) {
  summary = state.summary
  ui.row(gap: 2, () => {
    ui.label(summary.coverage(), style: Style { bold: true })
    ui.progress_bar(summary.count(:cleared), summary.total(), style: Style { color: :green })
  })

  ui.row(gap: 3, () => {
    tally(summary.count(:untested), "untested", :usual)
    tally(summary.count(:only_failed), "only in failures", :red)
    tally(summary.count(:blocked), "blocked", :yellow)
    if state.work.records.known.open_count() > 0 { tally(summary.count(:held), "held", :magenta) }
  })

  if not state.work.records.unavailable.is_empty() {
    missing = state.work.game.labels(state.work.records.unavailable.keys())
    ui.label("Unavailable: {missing}", style: Style { color: :yellow })
  }

  if state.save_problem is some(problem) {
    ui.text("NOT SAVED: {problem}", style: Style { color: :red, bold: true })
  }

  ui.column(height: :at_most(max_notice_rows), () => {
    ui.text(state.notice, style: Style { color: :cyan })
  })
}

const go_to_top_left = "\x1b[H"
const bold_reverse_style = "\x1b[0;1;7m"
const plain_style = "\x1b[0m"
const erase_rest_of_row = "\x1b[K"

// There's no frame until the next setup has been planned, so this writes over the screen's top row.
pub fn warn_at_once(problem: Str) {
  warning = "{bold_reverse_style} NOT SAVED: {problem} {plain_style}"
  ScreenIo.write("{go_to_top_left}{warning}{erase_rest_of_row}")
  ui.repaint()
}

fn tally(count: Size, meaning: Str, color: tui.Color) {
  ui.label(
    "{count.with_commas()} {meaning}",
    style: if count == 0 { Style { dim: true } } else { Style { color } },
  )
}
