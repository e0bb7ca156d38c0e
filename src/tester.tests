// A tester who knows only what's on the screen, and what she has written in her notebook. Like the
// notebook, she uses none of the program's code.
import ./keyboard { down, escape, home }
import ./notebook { Notebook, labels_in, panel_rows, shown_setup }

// Where she sits: at the view alone, or at the whole program.
pub trait Desk {
  // Types the keys, and returns the screen's rows once it has answered.
  rows_after(edit self, keys: Str) -> List<Text>
}

pub data Tester<D: Desk> { notes: Notebook, desk: D }

// A number chooses a row from whichever list the action needs.
pub type Action =
  | pass
  | failure
  | lack(u8)
  | toggle(u8)
  | repeat(u8)
  | repeat_last
  | cancel_repeat
  | undo
  | file_bug(run: u8, picks: u8)
  | file_from_last_failure(first: u8, second: u8, has_note: Bool)
  | delete_bug(u8)
  | repeat_bug(u8)
  | pass_bug(u8)

// Each of these is a command outside the dialog.
const tricky_note = "q 1 zy"

pub fn Tester.play(edit self, actions: [Action]) {
  for action in actions {
    @act(action)
    @check_setup_page()
  }
}

// Starts on the setup page, which she has read. She writes down what she did, but not the setup
// that she's given next.
pub fn Tester.act(edit self, action: Action) {
  match action {
    :pass => @key_result(has_passed: true)
    :failure => @key_result(has_passed: false)
    :lack(choice) => @lack(choice)
    :toggle(choice) => @toggle(choice)
    :repeat(choice) => @repeat(choice)
    :repeat_last => @repeat_last()
    :cancel_repeat => {
      screen = @press(escape)
      @notes.expect_canceled(screen)
    }
    :undo => {
      _ = @press("zy")
      @notes.note_undo()
    }
    :file_bug(run, picks) => @file_from_runs_page(run, picks)
    :file_from_last_failure(first, second, has_note) => {
      @file_from_last_failure([first, second], if has_note { tricky_note } else { "" })
    }
    :delete_bug(choice) => @delete_bug(choice)
    :repeat_bug(choice) => @repeat_bug(choice)
    :pass_bug(choice) => {
      @repeat_bug(choice)
      @check_setup_page()
      @key_result(has_passed: true)
    }
  }
}

pub fn Tester.check_setup_page(edit self) {
  screen = @press("1")
  @notes.read_setup_page(screen)
}

pub fn Tester.check_other_pages(edit self) {
  report_rows = panel_rows(@press("2"))
  @notes.expect_lists(@notes.expect_opening(report_rows))

  equipment_rows = panel_rows(@press("3"))
  expect equipment_rows == @notes.options().map(option => {
    if @notes.unavailable.has(option) { "unavailable  {option}" } else { "available    {option}" }
  })

  bug_rows = panel_rows(@press("5"))
  if not @notes.bugs.is_empty() { expect @notes.expect_bugs(bug_rows) == bug_rows.size }

  run_rows = panel_rows(@press("4")).reversed()
  if @notes.runs.is_empty() { return }
  expect run_rows.size == @notes.runs.size
  for index, run in @notes.runs {
    start = "{index + 1}  {if run.has_passed { "passed" } else { "failed" }}"
    expect labels_in(run_rows[index].trim_prefix(start)) == Set.of(run.setup)
  }
}

fn Tester.press(edit self, keys: Str) -> List<Text> { @desk.rows_after(keys) }

fn select(page: Int, row: Size) -> Text { "{page}{home}{down.repeat(row)}" }

fn Tester.key_result(edit self, has_passed: Bool) {
  screen = @press(if has_passed { "p" } else { "f" })
  setup = (copy @notes.proposed) else return
  cleared_before = @notes.tally().cleared.size
  @notes.note_result(setup, has_passed)
  newly_cleared = (@notes.tally().cleared.size - cleared_before).with_noun("pair", "pairs")
  outcome = if has_passed { "passed. It cleared {newly_cleared}" } else { "failed" }
  fixed = @notes.bugs.filter(bug => bug.fixed_in == @notes.runs.size).map(bug => "{bug.number}")
  fixes = match fixed {
    [] => ""
    [only] => " It fixed bug {only}."
    else => " It fixed bugs {fixed[..fixed.size - 1].join(", ")} and {fixed[fixed.size - 1]}."
  }

  expect screen.has("Run {@notes.runs.size} {outcome}.{fixes}")
}

fn Tester.lack(edit self, choice: Size) {
  setup = (copy @notes.proposed) else return
  row = choice % setup.size
  expect @press("u").any(line => line.contains("{row + 1}  {setup[row]}"))
  screen = @press("{row + 1}")
  @notes.note_unavailable(setup[row], screen)
}

fn Tester.toggle(edit self, choice: Size) {
  options = @notes.options()
  row = choice % options.size
  screen = @press("{select(page: 3, row: row)} 1")
  if not @notes.unavailable.swap_remove(options[row]) {
    @notes.note_unavailable(options[row], screen)
  } else if @notes.proposed is not none {
    expect shown_setup(screen) == @notes.proposed and screen.has("{options[row]} is available.")
  }
}

fn Tester.repeat(edit self, choice: Size) {
  if @notes.runs.is_empty() { return }
  row = choice % @notes.runs.size
  screen = @press("{select(page: 4, row: row)}r1")
  @expect_repeat(@notes.runs.size - 1 - row, screen)
}

fn Tester.repeat_last(edit self) {
  was_repeating = @press("1")[1].contains("a repeat")
  screen = @press("r")
  if was_repeating or @notes.runs.is_empty() {
    expect shown_setup(screen) == @notes.proposed
  } else {
    @expect_repeat(@notes.runs.size - 1, screen)
  }
}

// The run's setup is shown if it can be run, and otherwise the one that she had.
fn Tester.expect_repeat(self, run: Size, screen: [Text]) {
  setup = @notes.still_in_plan(@notes.runs[run])
  expect shown_setup(screen)
    == if @notes.allowed_setups().has(setup) { setup } else { @notes.proposed }
}

// Each bit of `picks` picks one of the run's options.
fn Tester.file_from_runs_page(edit self, choice: Size, picks: u8) {
  // She fails the setup first if need be, so that many sessions have bugs.
  if @notes.runs.all(run => run.has_passed) {
    @key_result(has_passed: false)
    @check_setup_page()
  }

  if @notes.runs.is_empty() { return }
  run = choice % @notes.runs.size
  dialog = @press("{select(page: 4, row: @notes.runs.size - 1 - run)}b")
  rows = List.filled_by(@notes.still_in_plan(@notes.runs[run]).size, row => Size(row))
  @fill_in_bug(run, dialog, rows.filter(row => (picks >> row) % 2 == 1), tricky_note)
}

fn Tester.file_from_last_failure(edit self, choices: [Size], note: Str) {
  dialog = @press("b")
  run = @notes.runs.find_last_where(noted => not noted.has_passed) else return
  @fill_in_bug(run, dialog, choices, note)
}

fn Tester.fill_in_bug(edit self, run: Size, dialog: [Text], choices: [Size], note: Str) {
  suspects = @notes.still_in_plan(@notes.runs[run])
  can_file = not @notes.runs[run].has_passed and not suspects.is_empty()
  expect dialog.any(row => row.contains("File a bug from run {run + 1} ")) == can_file
  if not can_file { return }

  for option in suspects {
    expect dialog.any(row => row.contains(option) and row.contains(@notes.record_of(option)))
  }

  rows = Set.of(choices.map(choice => choice % suspects.size)).keys()
  for row in rows { _ = @press("{row + 1}") }

  coverage = @notes.tally().coverage()
  is_accepted = @notes.note_bug(rows.map(row => copy suspects[row]), note)
  screen = @press(if is_accepted { "\r{note}\r" } else { "\r\r{escape}" })
  expect screen.any(row => row.starts_with(coverage))
}

fn Tester.delete_bug(edit self, choice: Size) {
  if @notes.bugs.is_empty() { return @expect_same_setup_after("5xy1") }
  row = choice % @notes.bugs.size
  screen = @press("{select(page: 5, row: row)}xy")
  deleted = @notes.bugs.remove(row)
  expect screen.any(line => line.starts_with("Bug {deleted.number} is deleted."))
  expect screen.any(line => line.starts_with(@notes.tally().coverage()))
  if @notes.proposed is not none { @expect_same_setup_after("1") }
}

fn Tester.repeat_bug(edit self, choice: Size) {
  if @notes.bugs.is_empty() { return @expect_same_setup_after("5r1") }
  row = choice % @notes.bugs.size
  screen = @press("{select(page: 5, row: row)}r1")
  if @notes.run_for(@notes.bugs[row]) is some(run) {
    expect screen.has("Repeating run {run + 1}.")
    expect shown_setup(screen) == @notes.still_in_plan(@notes.runs[run])
  } else {
    bug = @notes.bugs[row]
    is_in_plan = bug.options.all(option => @notes.options().has(option))
    reason: Text = if is_in_plan { "No failed run" } else { "Bug {bug.number} can't be checked" }
    expect screen.any(line => line.starts_with(reason))
    expect shown_setup(screen) == @notes.proposed
  }
}

fn Tester.expect_same_setup_after(edit self, keys: Str) {
  screen = @press(keys)
  expect shown_setup(screen) == @notes.proposed
}
