// What a tester would have if she kept her own notes, by name. It uses none of the program's code.
import random

// An option as the program shows it, such as "Pad = x".
pub type Label = Text

// Settings share their options' names, and there are few, so that a name often comes back.
const setting_names: List<Text> = ["Pad", "Screen", "Chat", "HDR"]
const option_names: List<Text> = ["x", "y", "z"]

const no_setup = "The forbidden pairings rule out every setup."

// The last three fields are the notebook's own, as they were when the result was keyed.
pub data NotedRun {
  setup: List<Label>,
  has_passed: Bool,
  dropped: List<List<Label>>,
  maybe_set: Set<Label>,
  with_arrow: List<Label>,
}

// `fixed_in` is a run's number.
pub data NotedBug { number: Int, options: List<Label>, note: Text, fixed_in: Int? = none }

pub data Notebook {
  plan_text: Text = "",
  // Each setting's options.
  settings: List<List<Label>> = [],
  forbidden: List<List<Label>> = [],
  runs: List<NotedRun> = [],
  unavailable: Set<Label> = Set(),
  bugs: List<NotedBug> = [],
  filed_count: Int = 0,
  // The setup that's waiting for a result, and those that were dropped since the last result.
  proposed: List<Label>? = none,
  dropped: List<List<Label>> = [],
  // What the game could be set to now, however far she got with each setup.
  maybe_set: Set<Label> = Set(),
  // The options that had an arrow on the setup page, and the run that has just been taken back.
  with_arrow: List<Label> = [],
  undone: NotedRun? = none,
  // The latest setup that wasn't a repeat, unless she has taken back a result since.
  before_repeat: List<Label>? = none,
}

fn setting_of(option: Label) -> Text { copy option.cut(' ').0 }

pub fn Notebook.note_result(edit self, setup: [Label], has_passed: Bool) {
  @runs.push(NotedRun {
    setup,
    has_passed,
    dropped: @dropped,
    maybe_set: @maybe_set,
    with_arrow: @with_arrow,
  })

  for edit bug in @bugs {
    if has_passed and bug.is_open_in(setup) { bug.fixed_in = @runs.size }
  }

  (@proposed, @dropped) = (none, [])
  @maybe_set.retain(
    option => setup.has(option) or not setup.map(setting_of).has(setting_of(option))
  )
}

pub fn Notebook.note_undo(edit self) {
  for edit bug in @bugs {
    if bug.fixed_in == @runs.size { bug.fixed_in = none }
  }

  // The result may have been a slip, so she may never have set its setup up.
  undone = @runs.pop() else return
  @dropped += undone.dropped + [undone.setup]
  @maybe_set.add_all(undone.maybe_set)
  (@undone, @before_repeat) = (undone, none)
}

fn NotedBug.is_open_in(self, setup: [Label]) -> Bool {
  @fixed_in is none and has_all(setup, @options)
}

// The run's options that the plan still has, in the plan's order.
pub fn Notebook.still_in_plan(self, run: NotedRun) -> List<Label> {
  @options().filter(option => run.setup.has(option))
}

pub fn Notebook.record_of(self, option: Label) -> Text {
  with_option = @runs.filter(run => run.setup.has(option))
  passes = with_option.count(run => run.has_passed)
  "failed {with_option.size - passes}, passed {passes}"
}

// Returns false if the bug should be refused.
pub fn Notebook.note_bug(edit self, options: [Label], note: Str) -> Bool {
  if options.size is not 1 | 2 { return false }
  if @bugs.any(bug => bug.fixed_in is none and Set.of(bug.options) == Set.of(options)) {
    return false
  }

  @filed_count += 1
  @bugs.push(NotedBug { number: @filed_count, options, note })
  true
}

// The position of the run that `r` should repeat for a bug.
pub fn Notebook.run_for(self, bug: NotedBug) -> Size? {
  allowed = @allowed_setups()
  @runs.find_last_where(run => {
    not run.has_passed
      and has_all(@still_in_plan(run), bug.options)
      and allowed.has(@still_in_plan(run))
  })
}

fn some_of(names: [Text], at_least: Int, edit rng: random.Rng) -> List<Text> {
  var chosen = copy names
  rng.shuffle(edit chosen)
  chosen.truncate(at_least + rng.below(names.size - at_least + 1))
  chosen
}

// Adds, removes and reorders settings, options and pairings.
pub fn Notebook.rewrite_plan(edit self, edit rng: random.Rng) {
  (@plan_text, @settings, @forbidden) = ("", [], [])
  for setting in some_of(setting_names, 2, edit rng) {
    options = some_of(option_names, 1, edit rng)
    marker = if rng.below(2) == 0 { " (slow)" } else { "" }
    @plan_text.add("{setting}{marker}: {options.join(", ")}\n")
    @settings.push(options.map(option => "{setting} = {option}"))
  }

  @forbid_more(rng.below(3) * 15, edit rng)
}

pub fn Notebook.forbid_more(edit self, percent: Int, edit rng: random.Rng) {
  for pair in @pairs() {
    if rng.below(100) >= percent { continue }
    @plan_text.add("never: {pair.join(", ")}\n")
    @forbidden.push(pair)
  }
}

pub fn Notebook.options(self) -> List<Label> { @settings.flat_map(options => options) }

fn Notebook.pairs(self) -> List<List<Label>> {
  var pairs = List<List<Label>>()
  for at, options in @settings {
    for first in options {
      for later in @settings[at + 1..] {
        for second in later { pairs.push([first, second]) }
      }
    }
  }

  pairs
}

fn has_all(setup: [Label], labels: [Label]) -> Bool { labels.all(label => setup.has(label)) }

fn Notebook.possible_setups(self) -> List<List<Label>> {
  var setups: List<List<Label>> = [[]]
  for options in @settings {
    setups = setups.flat_map(start => options.map(option => start + [option]))
  }

  setups.filter(setup => not @forbidden.any(pair => has_all(setup, pair)))
}

pub fn Notebook.allowed_setups(self) -> List<List<Label>> {
  @possible_setups().filter(setup => not setup.any(option => @unavailable.has(option)))
}

fn Notebook.without_bugs(self, setups: [List<Label>]) -> List<List<Label>> {
  setups.filter(setup => not @bugs.any(bug => bug.is_open_in(setup)))
}

fn Notebook.is_cleared(self, pair: [Label]) -> Bool {
  @runs.any(run => run.has_passed and has_all(run.setup, pair))
}

pub fn Notebook.has_uncleared_pair(self, setup: [Label]) -> Bool {
  setup.any(first => setup.any(second => first != second and not @is_cleared([first, second])))
}

// The report's line for each pair, by its standing.
pub data Tally {
  cleared: List<Text> = [],
  held: List<Text> = [],
  only_failed: List<Text> = [],
  untested: List<Text> = [],
  blocked: List<Text> = [],
  ruled_out: List<Text> = [],
}

pub fn Notebook.tally(self) -> Tally {
  (possible, allowed) = (@possible_setups(), @without_bugs(@allowed_setups()))
  var tally = Tally {}
  for pair in @pairs() {
    line = pair.join(", ")
    var numbers = List<Text>()
    for index, run in @runs {
      if has_all(run.setup, pair) { numbers.push("{index + 1}") }
    }

    noun = if numbers.size == 1 { "run" } else { "runs" }
    failures = if numbers.is_empty() { "" } else { "  ({noun} {numbers.join(", ")})" }
    with_pair = possible.filter(setup => has_all(setup, pair))
    if @is_cleared(pair) {
      tally.cleared.push(line)
    } else if not with_pair.is_empty() and @without_bugs(with_pair).is_empty() {
      tally.held.push("{line}{failures}")
    } else if not numbers.is_empty() {
      tally.only_failed.push("{line}{failures}")
    } else if allowed.any(setup => has_all(setup, pair)) {
      tally.untested.push(line)
    } else if possible.any(setup => has_all(setup, pair)) {
      tally.blocked.push(line)
    } else {
      tally.ruled_out.push(line)
    }
  }

  // A line has one more comma for each failure.
  tally.only_failed.sort_by_int(line => -line.count(","))
  tally
}

pub fn Tally.coverage(self) -> Text {
  total = @cleared.size + @held.size + @only_failed.size + @untested.size + @blocked.size
  if total == 0 { return "No pairs to test" }
  "{@cleared.size} of {total.with_noun("pair", "pairs")} cleared ({100 * @cleared.size / total}%)"
}

// The options of a run or of the unavailable list, which can be in any order.
pub fn labels_in(list: Str) -> Set<Label> {
  Set.of(list.split(',').map(label => copy label.trim()))
}

fn section(title: Str, lines: [Text]) -> List<Text> {
  heading: List<Text> = ["{title}: {lines.size}"]
  heading + lines
}

// Checks the list of bugs at the top of `rows`, and returns how many rows it takes.
pub fn Notebook.expect_bugs(self, rows: [Text]) -> Size {
  var at = 0
  for bug in @bugs {
    status = if bug.fixed_in is some(run) { "fixed in run {run}" } else { "open" }
    expect labels_in(rows[at].trim_prefix("Bug {bug.number}, {status}: ")) == Set.of(bug.options)
    gone = bug.options.filter(option => not @options().has(option))
    expect Set.of(rows[at + 1..at + 1 + gone.size])
      == Set.of(gone.map(option => "{option} has left the plan."))
    at += 1 + gone.size
    if not bug.note.is_empty() {
      expect rows[at] == bug.note
      at += 1
    }
  }

  at
}

// Checks that the report begins by saying so if the plan allows no setup, and returns the rest.
pub fn Notebook.expect_opening(self, shown: [Text]) -> List<Text> {
  if not @possible_setups().is_empty() { return copy shown }
  expect shown[0] == no_setup
  copy shown[1..]
}

// Checks the report from its first heading on.
pub fn Notebook.expect_lists(self, shown: [Text]) {
  var lines = shown.filter(line => not line.is_blank()).map(line => copy line.trim())
  if not @bugs.is_empty() {
    expect lines[0] == "Bugs: {@bugs.size}"
    lines.remove_range(0, 1 + @expect_bugs(lines[1..]))
  }

  tally = @tally()
  var expected = List<Text>()
  if not tally.held.is_empty() { expected += section("Held by known bugs", tally.held) }
  expected += section("Seen only in failures", tally.only_failed)
    + section("Untested", tally.untested)
  if not tally.blocked.is_empty() {
    expected += section("Untested, and blocked by unavailable equipment", tally.blocked)
  }

  if not tally.ruled_out.is_empty() {
    expected += section("Ruled out by the forbidden pairings, and not counted", tally.ruled_out)
  }

  failed = List.filled_by(@runs.size, index => index).filter(index => not @runs[index].has_passed)
  if not failed.is_empty() { expected.push("Failed runs: {failed.size}") }

  expect lines.first_items(expected.size) == expected and lines.size == expected.size + failed.size
  for at, index in failed {
    setup = @runs[index].setup
    (list, note) = lines[expected.size + at].trim_prefix("{index + 1}. ").cut_text("  ")
    expect labels_in(list) == Set.of(setup)
    is_unexplained = has_all(@options(), setup) and not @has_uncleared_pair(setup)
    expect (note == "(each pair passed in another run)") == is_unexplained
  }
}

// Checks a line such as "Unavailable: Pad = x", which only has the options that are in the plan.
pub fn Notebook.expect_unavailable(self, shown: [Text]) {
  list = shown.filter_map(line => line.trim().strip_prefix("Unavailable: ")).first()
  marked = Set.of(@options().filter(option => @unavailable.has(option)))
  expect (list.map(labels => labels_in(labels)) else Set()) == marked
}

// A screen's rows, without their borders.
pub fn rows_of(screen: Str) -> List<Text> {
  screen.replace("│", "").lines().map(row => copy row.trim())
}

// The rows inside the page's panel.
pub fn panel_rows(screen: [Text]) -> List<Text> {
  bottom = screen.find_where(row => row.starts_with("╰")) else panic("every page has a panel")
  screen[2..bottom].filter(row => not row.is_empty())
}

pub fn shown_setup(screen: [Text]) -> List<Label>? {
  if screen[1].contains("Nothing to test") { return none }
  panel_rows(screen).filter_map(row => {
    [setting, option, ..] = row.words().list() else return none
    if setting_names.has(setting) { "{setting} = {option}" } else { none }
  })
}

// Checks the setup page, and notes the setup that it shows.
pub fn Notebook.read_setup_page(edit self, screen: [Text]) {
  shown = shown_setup(screen)
  if @proposed != shown and @proposed is some(left) { @dropped.push(left) }
  @proposed = shown
  if not screen[1].contains("a repeat") { @before_repeat = shown }
  if shown is some(setup) { @follow_arrows(screen, setup) }
  if @undone.take() is some(undone) and shown == undone.setup {
    expect has_all(@with_arrow, undone.with_arrow)
  }

  @expect_setup_page(screen)
}

// Checks the setup page after Escape.
pub fn Notebook.expect_canceled(self, screen: [Text]) {
  expect not screen[1].contains("a repeat")
  earlier = @before_repeat else return
  setup = @options().filter(option => earlier.has(option))
  if @without_bugs(@allowed_setups()).has(setup) and @has_uncleared_pair(setup) {
    expect shown_setup(screen) == setup
  }
}

// Notes a mark, and checks what the setup page says and shows after it.
pub fn Notebook.note_unavailable(edit self, missing: Label, screen: [Text]) {
  _ = @unavailable.add(missing)
  shown = shown_setup(screen)
  var notice = "{missing} is unavailable."
  if not (@proposed is some(setup) and setup.has(missing)) {
    expect shown == @proposed
  } else if @stand_in_for(missing) is some((stand_in, swapped)) {
    expect shown == swapped and not screen[1].contains("a repeat")
    notice.add(" Use {stand_in.trim_prefix("{setting_of(missing)} = ")} instead.")
  } else if shown is not none {
    notice.add(" There's a new setup.")
  }

  expect screen.has(notice)
}

// The stand-in that she should be given, and the setup that has it.
fn Notebook.stand_in_for(self, missing: Label) -> (Label, List<Label>)? {
  setup = try @proposed
  runnable = @without_bugs(@allowed_setups())
  untested = @pairs().filter(pair => not @runs.any(run => has_all(run.setup, pair)))
  choices = @options().filter_map(other => {
    swapped = setup.map(option => if option == missing { other } else { option })
    if runnable.has(swapped) and @has_uncleared_pair(swapped) { (other, swapped) } else { none }
  })

  copy choices.max_by(((_, swapped)) => untested.count(pair => has_all(swapped, pair)))
}

// She sets up the first setup in full. After that she only touches the rows that have an arrow, and
// may stop at any of them. Every other row has to be right already, or she'd test another setup.
fn Notebook.follow_arrows(edit self, screen: [Text], setup: [Label]) {
  if @maybe_set.is_empty() { @maybe_set.extend(setup) }
  @with_arrow.clear()
  for at, row in panel_rows(screen).last_items(setup.size) {
    if row.contains("←") {
      @with_arrow.push(setup[at])
      _ = @maybe_set.add(setup[at])
    } else {
      could_be = @maybe_set.keys().filter(option => setting_of(option) == setting_of(setup[at]))
      expect could_be == [setup[at]]
    }
  }
}

fn Notebook.expect_setup_page(self, screen: [Text]) {
  tally = @tally()
  var counts = "{tally.untested.size} untested   {tally.only_failed.size} only in failures   {tally.blocked.size} blocked"
  has_open_bug = @bugs.any(bug => bug.fixed_in is none)
  if has_open_bug { counts.add("   {tally.held.size} held") }
  expect screen.any(row => row.starts_with(tally.coverage())) and screen.has(counts)
  @expect_unavailable(screen)

  allowed = @allowed_setups()
  setup = shown_setup(screen) else {
    expect not @without_bugs(allowed).any(other => @has_uncleared_pair(other))
    expect panel_rows(screen).join(" ") == @why_finished(tally)
    return
  }

  expect allowed.has(setup) and screen[1].contains("Run {@runs.size + 1}")
  expect screen[1].contains("a repeat") or @has_uncleared_pair(setup)
  @expect_bug_warning(screen, setup)
  @expect_purpose(screen, setup, tally)
  @expect_arrows(screen, setup)
}

// All that should be said when there's nothing to test.
fn Notebook.why_finished(self, tally: Tally) -> Text {
  left = (tally.held + tally.only_failed + tally.untested + tally.blocked).size
  var text = "No setup that you can run now has an uncleared pair. The report lists the {left} left"
  would_equipment_help = @without_bugs(@possible_setups()).any(setup => @has_uncleared_pair(setup))
  text.add(if would_equipment_help { ", and page 3 brings equipment back." } else { "." })
  if left == 0 { text = "Every pair has been cleared." }
  if @possible_setups().is_empty() { text = no_setup }

  open_bugs = @bugs.count(bug => bug.fixed_in is none)
  held = tally.held.size.with_noun("pair", "pairs")
  if open_bugs == 1 { text.add(" A known bug holds {held}.") }
  if open_bugs > 1 { text.add(" Known bugs hold {held}.") }
  text
}

fn Notebook.expect_bug_warning(self, screen: [Text], setup: [Label]) {
  numbers = @bugs.filter(bug => bug.is_open_in(setup)).map(bug => bug.number)
  expect numbers.is_empty() or screen[1].contains("a repeat")
  warnings = screen.filter(row => row.starts_with("Has bug")).join(" ")
  expect warnings.words().filter_map(word => word.trim_chars(ascii_set(",.")).to_int()) == numbers
}

fn Notebook.expect_purpose(self, screen: [Text], setup: [Label], tally: Tally) {
  purpose = screen[2]
  new_pairs = tally.untested.count(line => has_all(setup, labels_in(line).keys()))
  expect purpose.contains("Tries ") == (new_pairs > 0)
  if new_pairs > 0 { expect purpose.starts_with("Tries {new_pairs} new pair") }
  expect purpose.contains("Only retests are left")
    == (tally.untested.is_empty() and @has_uncleared_pair(setup))
}

fn Notebook.expect_arrows(self, screen: [Text], setup: [Label]) {
  rows = panel_rows(screen).last_items(setup.size)
  for at, option in setup {
    is_changed = @runs.last() is some(last) and not last.setup.has(option)
    needs_check = not is_changed and @dropped.any(other => not other.has(option))
    expect (rows[at].contains("← change") or rows[at].contains("← slow change")) == is_changed
    expect rows[at].ends_with("← check: may have changed") == needs_check
    expect rows[at].contains("←") == (is_changed or needs_check)
  }
}

// Checks what `--report` prints.
pub fn Notebook.expect_report(self, text: Str) {
  rows = @expect_opening(rows_of(text))
  expect rows[0] == "{@tally().coverage()} in {@runs.size.with_noun("run", "runs")}"
  @expect_unavailable(rows)
  @expect_lists(rows[rows.find("") else panic("a blank line comes before the lists")..])
}
