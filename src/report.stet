// The report: the coverage, the bugs, the pairs seen only in failures, and what remains untested.
import ./plan { Pair, is_pair }
import ./queue { Queue, Standing }
import ./records { has_only_proposed }

pub const no_setup = "The forbidden pairings rule out every setup."

// A large plan has a line for each of very many pairs, so a line's text is made only when it's
// shown.
pub type Line =
  | blank
  | bugs_heading
  | bug(Size)
  | heading(Standing)
  | pair(Pair)
  | failed_runs_heading
  | run(Size)

pub type Report { counts: Map<Standing, Int>, pub readonly lines: List<Line> }

table title(standing: Standing) -> Str {
  :cleared     => "Cleared"
  :held        => "Held by known bugs"
  :only_failed => "Seen only in failures"
  :untested    => "Untested"
  :blocked     => "Untested, and blocked by unavailable equipment"
  :ruled_out   => "Ruled out by the forbidden pairings, and not counted"
}

// The report says what the queue does.
pub spec fn Report.describes(self, work: Queue) -> Bool {
  // Each count is the number of pairs with that standing.
  (every standing: Standing {
    @counts.has(standing)
      and @counts[standing] == work.game.pairs().count(pair => work.standing(pair) == standing)
  })
    // Each uncleared pair is listed once, and no other.
    and (every pair: Pair {
      @lines.count_of(:pair(pair))
        == if is_pair(work.game, pair) and work.standing(pair) is not :cleared { 1 } else { 0 }
    })
    and are_under_headings(@lines, work)
    // The runs that are listed are those that failed.
    and (every index: Size {
      @lines.has(:run(index))
        == (index < work.records.runs.size and work.records.runs[index].outcome is :failed)
    })
    and lists_bugs(@lines, work)
}

// The report says nothing of the proposal, so a repeat needs no new one.
pub proof fn outlasts_proposal(summary: Report, before: Queue, after: Queue) {
  require summary.describes(before)
  require identical(after.game, before.game) and has_only_proposed(before.records, after.records)

  claim summary.describes(after)
}

// Every bug is listed, whether it's open or fixed.
spec fn lists_bugs(lines: [Line], work: Queue) -> Bool {
  every index: Size {
    lines.has(:bug(index)) == (index < work.records.known.list.size)
  }
}

// A pair comes just after the heading for its standing, or after another pair with that standing.
spec fn are_under_headings(lines: [Line], work: Queue) -> Bool {
  every at, line in lines {
    if line is :pair(pair) {
      is_pair(work.game, pair)
        and at > 0
        and is_in_section(lines[at - 1], work, work.standing(pair))
    }
  }
}

spec fn is_in_section(line: Line, work: Queue, standing: Standing) -> Bool {
  line == :heading(standing)
    or (line is :pair(pair) and is_pair(work.game, pair) and work.standing(pair) == standing)
}

pub fn Report.of(work: Queue) -> Report {
  claim result.describes(work)

  var pairs = pairs_by_standing(work)
  pairs[:only_failed].sort_by_int(pair => -work.results.failure_count(pair))

  var lines = bug_lines(work)
  if not pairs[:held].is_empty() { add_section(edit lines, work, :held, pairs[:held]) }

  // These two are what the reader came for, so they're worth a heading even when empty.
  add_section(edit lines, work, :only_failed, pairs[:only_failed])
  add_section(edit lines, work, :untested, pairs[:untested])
  if not pairs[:blocked].is_empty() { add_section(edit lines, work, :blocked, pairs[:blocked]) }
  if not pairs[:ruled_out].is_empty() {
    add_section(edit lines, work, :ruled_out, pairs[:ruled_out])
  }

  add_failed_runs(edit lines, work)

  Report { counts: Map.of(Standing.all, standing => (standing, Int(pairs[standing].size))), lines }
}

fn pairs_by_standing(work: Queue) -> Map<Standing, List<Pair>> {
  claim every standing: Standing {
    result.has(standing)
      and result[standing].size == work.game.pairs().count(pair => work.standing(pair) == standing)
  }

  claim every standing: Standing {
    every pair: Pair {
      result[standing].count_of(pair)
        == if is_pair(work.game, pair) and work.standing(pair) == standing { 1 } else { 0 }
    }
  }

  var groups = Map<Standing, List<Pair>>()
  for standing in Standing.all { groups[standing] = [] }
  prove every standing: Standing { groups.has(standing) and groups[standing].is_empty() }

  pairs = work.game.pairs()
  for at, pair in pairs {
    invariant every standing: Standing {
      groups.has(standing)
        and groups[standing].size == pairs[..at].count(done => work.standing(done) == standing)
    }

    invariant every standing: Standing {
      every other: Pair {
        groups[standing].count_of(other)
          == if is_pair(work.game, other) and work.standing(other) == standing {
            pairs[..at].count_of(other)
          } else {
            0
          }
      }
    }

    groups[work.standing(pair)].push(pair)
  }

  groups
}

fn bug_lines(work: Queue) -> List<Line> {
  claim lists_bugs(result, work) and every line in result { line is :bugs_heading | :bug(_) }

  var lines = List<Line>()
  if not work.records.known.list.is_empty() { lines.push(:bugs_heading) }
  for index in 0..work.records.known.list.size { lines.push(:bug(index)) }
  lines
}

fn add_section(edit lines: List<Line>, work: Queue, standing: Standing, pairs: [Pair]) {
  proved require are_under_headings(lines, work)
  proved require every pair in pairs {
    is_pair(work.game, pair) and work.standing(pair) == standing
  }

  claim are_under_headings(lines, work)
  claim every pair: Pair {
    lines.count_of(:pair(pair)) == (old lines).count_of(:pair(pair)) + pairs.count_of(pair)
  }

  claim every index: Size { lines.has(:run(index)) == (old lines).has(:run(index)) }
  claim every index: Size { lines.has(:bug(index)) == (old lines).has(:bug(index)) }

  if not lines.is_empty() { lines.push(:blank) }
  lines.push(:heading(standing))
  for pair in pairs {
    invariant are_under_headings(lines, work)
      and lines.size > 0
      and is_in_section(lines[lines.size - 1], work, standing)

    lines.push(:pair(pair))
  }
}

fn add_failed_runs(edit lines: List<Line>, work: Queue) {
  proved require are_under_headings(lines, work)

  claim are_under_headings(lines, work)
  claim every pair: Pair {
    lines.count_of(:pair(pair)) == (old lines).count_of(:pair(pair))
  }

  claim every index: Size {
    lines.has(:run(index))
      == ((old lines).has(:run(index))
        or (index < work.records.runs.size and work.records.runs[index].outcome is :failed))
  }

  claim every index: Size { lines.has(:bug(index)) == (old lines).has(:bug(index)) }

  if not work.records.runs.any(run => run.outcome is :failed) { return }
  lines.extend([Line.blank, :failed_runs_heading])
  for index, run in work.records.runs {
    if run.outcome is :failed { lines.push(:run(index)) }
  }
}

pub fn Report.count(self, standing: Standing) -> Size { @counts[standing] }

// The pairs that have been tried or could be, given all the equipment.
pub fn Report.total(self) -> Size { @counts.values().sum() - @count(:ruled_out) }

// The percentage is rounded down, so that 100% means all.
pub fn Report.coverage(self) -> Text {
  if @total() == 0 { return "No pairs to test" }
  percent = 100 * @count(:cleared) / @total()
  "{@count(:cleared).with_commas()} of {@total().with_noun("pair", "pairs")} cleared ({percent}%)"
}

pub fn Report.line_text(self, work: Queue, line: Line) -> Text {
  match line {
    :blank => ""
    :bugs_heading => "Bugs: {work.records.known.list.size}"
    :bug(index) => bug_text(work, index)
    :heading(standing) => "{title(standing)}: {@count(standing).with_commas()}"
    :pair(pair) => "  {work.game.labels([pair.first, pair.second])}{failures_of(work, pair)}"
    :failed_runs_heading => "Failed runs: {work.records.runs.count(run => run.outcome is :failed)}"
    :run(index) => "  {index + 1}. {failed_run_text(work, index)}"
  }
}

pub fn Report.text(self, work: Queue) -> Text {
  var text = if work.allows_no_setup() { "{no_setup}\n" } else { "" }
  text.add("{@coverage()} in {work.records.runs.size.with_noun("run", "runs")}\n")
  if not work.records.unavailable.is_empty() {
    text.add("Unavailable: {work.game.labels(work.records.unavailable.keys())}\n")
  }

  text.add("\n")
  for line in @lines { text.add("{@line_text(work, line)}\n") }
  text
}

fn bug_text(work: Queue, index: Size) -> Text {
  bug = work.records.known.list[index]
  var text = "  {bug.headline(work.game)}"
  for detail in bug.details() { text.add("\n    {detail}") }
  text
}

// The pair is uncleared, so each run that had it failed.
fn failures_of(work: Queue, pair: Pair) -> Text {
  if work.results.failure_count(pair) == 0 { return "" }
  var numbers = List<Text>()
  for index, run in work.records.runs {
    if run.options.has(pair.first) and run.options.has(pair.second) { numbers.push("{index + 1}") }
  }

  "  ({if numbers.size == 1 { "run" } else { "runs" }} {numbers.join(", ")})"
}

// A failure that no pair explains comes from three or more options together, or doesn't always
// happen.
fn failed_run_text(work: Queue, index: Size) -> Text {
  run = work.records.runs[index]
  var has_suspect = not run.retired.is_empty()
  plan.each_pair_in(run.options, pair => if not work.results.is_cleared(pair) {
    has_suspect = true
  })

  note = if has_suspect { "" } else { "  (each pair passed in another run)" }
  "{run.text(work.game)}{note}"
}
