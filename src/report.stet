// The report: the coverage, the pairs seen only in failures, and what remains untested.
import ./plan { Pair }
import ./queue { Queue, Standing }

// A large plan has a line for each of very many pairs, so a line's text is made only when it's
// shown.
pub type Line = blank | heading(Standing) | pair(Pair) | failed_runs_heading | run(Size)

pub type Report { counts: Map<Standing, Int>, pub readonly lines: List<Line> }

table title(standing: Standing) -> Str {
  :cleared     => "Cleared"
  :only_failed => "Seen only in failures"
  :untested    => "Untested"
  :blocked     => "Untested, and blocked by unavailable equipment"
  :ruled_out   => "Ruled out by the forbidden pairings, and not counted"
}

pub fn Report.of(work: Queue) -> Report {
  var pairs = Map<Standing, List<Pair>>()
  for standing in Standing.all { pairs[standing] = [] }
  for pair in work.game.pairs() { pairs[work.standing(pair)].push(pair) }
  pairs[:only_failed].sort_by_int(pair => -work.past.failure_count(pair))

  var lines = List<Line>()
  for standing in [Standing.only_failed, :untested, :blocked, :ruled_out] {
    // The first two are what the reader came for, so they're worth a heading even when empty.
    if pairs[standing].is_empty() and standing is :blocked | :ruled_out { continue }
    if not lines.is_empty() { lines.push(:blank) }
    lines.push(:heading(standing))
    for pair in pairs[standing] { lines.push(:pair(pair)) }
  }

  if work.past.runs.any(run => run.outcome is :failed) {
    lines.extend([Line.blank, :failed_runs_heading])
    for index, run in work.past.runs {
      if run.outcome is :failed { lines.push(:run(index)) }
    }
  }

  Report { counts: Map.of(Standing.all, standing => (standing, Int(pairs[standing].size))), lines }
}

pub fn Report.count(self, standing: Standing) -> Size { @counts[standing] }

// The pairs that have been tried or could be, given all the equipment.
pub fn Report.total(self) -> Size { @counts.values().sum() - @count(:ruled_out) }

// The percentage is rounded down, so that 100% means all.
pub fn Report.coverage(self) -> Text {
  if @total() == 0 { return "No pairs to test" }
  percent = 100 * @count(:cleared) / @total()
  "{@count(:cleared).with_commas()} of {@total().with_noun("pair", "pairs")} cleared ({percent}%)"
}

pub fn Report.line_text(self, work: Queue, line: Line) -> Text {
  match line {
    :blank => ""
    :heading(standing) => "{title(standing)}: {@count(standing).with_commas()}"
    :pair(pair) => "  {work.game.labels([pair.first, pair.second])}{failures_of(work, pair)}"
    :failed_runs_heading => "Failed runs: {work.past.runs.count(run => run.outcome is :failed)}"
    :run(index) => "  {index + 1}. {failed_run_text(work, index)}"
  }
}

pub fn Report.text(self, work: Queue) -> Text {
  var text = "{@coverage()} in {work.past.runs.size.with_noun("run", "runs")}\n"
  if not work.unavailable.is_empty() {
    text.add("Unavailable: {work.game.labels(work.unavailable.keys())}\n")
  }

  text.add("\n")
  for line in @lines { text.add("{@line_text(work, line)}\n") }
  text
}

fn failures_of(work: Queue, pair: Pair) -> Text {
  if work.standing(pair) is not :only_failed { return "" }
  var numbers = List<Text>()
  for index, run in work.past.runs {
    if run.options.has(pair.first) and run.options.has(pair.second) { numbers.push("{index + 1}") }
  }

  "  ({if numbers.size == 1 { "run" } else { "runs" }} {numbers.join(", ")})"
}

// A failure that no pair explains comes from three or more options together, or doesn't always
// happen.
fn failed_run_text(work: Queue, index: Size) -> Text {
  run = work.past.runs[index]
  var has_suspect = not run.retired.is_empty()
  plan.each_pair_in(run.options, pair => if not work.past.is_cleared(pair) { has_suspect = true })
  note = if has_suspect { "" } else { "  (each pair passed in another run)" }
  "{run.text(work.game)}{note}"
}
