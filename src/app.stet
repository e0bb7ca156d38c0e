// The state of the interface, and what the tester can do to it. This module knows nothing about
// the screen.
import ./history { Outcome }
import ./queue { Queue }
import ./report { Report }

pub table Page | key: Char | title: Str {
  setup        | '1'       | "Setup"
  report       | '2'       | "Report"
}

pub type App {
  pub readonly work: Queue,
  // The report on `work`, which is kept so that it isn't worked out for every frame.
  pub readonly summary: Report,
  // What the last action did.
  pub readonly notice: Text = "",
  pub page: Page = :setup,
}

pub fn App.new(take work: Queue) -> App { App { summary: Report.of(work), work } }

pub fn App.record(edit self, outcome: Outcome) {
  cleared_before = @summary.count(:cleared)
  @work.record(outcome)
  @after_change("Run {@work.past.runs.size} {outcome.name}.")
  if outcome is :passed {
    newly_cleared = @summary.count(:cleared) - cleared_before
    @notice.add(" It cleared {newly_cleared.with_noun("pair", "pairs")}.")
  }
}

fn App.after_change(edit self, take notice: Text) {
  @summary = Report.of(@work)
  @notice = notice
}
