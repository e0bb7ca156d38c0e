// The state of the interface, and what the tester can do to it. This module knows nothing about
// the screen.
import ./bugs { Refusal }
import ./history { Outcome }
import ./plan { OptionId, is_allowed }
import ./queue { Queue }
import ./records { Change, Records, has_only_proposed, is_made }
import ./report { Report }

// A result that comes sooner than this was typed ahead, or is from a key that's held down.
// Keyboards usually wait up to 660 ms before they start to repeat.
const time_to_read = 700ms

pub table Page | key: Char | title: Str {
  setup        | '1'       | "Setup"
  report       | '2'       | "Report"
  equipment    | '3'       | "Equipment"
  runs         | '4'       | "Runs"
  bugs         | '5'       | "Bugs"
}

// A bug that the tester is partway through filing.
pub data BugDraft {
  run: Size,
  row: Size = 0,
  picked: List<OptionId> = [],
  // Why the options that are picked weren't accepted.
  refusal: Refusal? = none,
  is_writing_note: Bool = false,
  note: Text = "",
}

pub type App {
  pub readonly work: Queue,
  // The report on `work`, which is kept so that it isn't worked out for every frame.
  pub readonly summary: Report,
  // What the last action did.
  pub readonly notice: Text = "",
  // A change that's waiting for `apply_and_plan`, so that it can be saved before that slow work.
  pub readonly keyed: Change? = none,
  // Counts the changes to `work` and `keyed`.
  pub readonly revision: Int = 0,
  // When the setup was first drawn, or when a result last came too soon for it.
  pub readonly reading_since: MonotonicTime? = none,
  pub save_problem: Text? = none,
  pub page: Page = :setup,
  pub selected_option: OptionId = 0,
  pub selected_run_row: Size = 0,
  pub selected_bug: Size = 0,
  pub is_confirming_undo: Bool = false,
  pub is_confirming_deletion: Bool = false,
  // The selected row, while the tester is being asked what's unavailable.
  pub blocker_row: Size? = none,
  pub bug_draft: BugDraft? = none,
}
  // The counts and the lists on the screen are never out of date.
  claim @summary.describes(@work)

  // **Rule 6.** A save is due whenever the revision has changed, so every change has to count.
  claim every method {
    @revision > old @revision
      or (@revision == old @revision and identical(@work, old @work) and @keyed == old @keyed)
  }

  // Nothing comes between a key and its change, or takes that change's place.
  claim every pub method except [apply_and_plan] {
    if (old @keyed) is not none { @keyed == old @keyed and identical(@work, old @work) }
  }

  // After any change, the setup has to be drawn and read again.
  claim every method { @revision == old @revision or @reading_since is none }

pub fn App.new(take work: Queue, notice: Str = "") -> App {
  App { summary: Report.of(work), work, notice }
}

pub fn App.note_setup_drawn(edit self, now: MonotonicTime) {
  if @reading_since is none { @reading_since = now }
}

pub fn App.key_result(edit self, outcome: Outcome, now: MonotonicTime) {
  require @keyed is none

  // A result only counts if the tester has had time to read the setup.
  claim identical(@work, old @work)
  claim if (old @reading_since) is some(since) and now - since >= time_to_read {
    @keyed == :result(outcome)
  } else {
    @keyed is none
  }

  if now - (@reading_since else now) < time_to_read {
    @reading_since = now
    @notice =
      "Run {@work.records.runs.size + 1} has no result yet. That key came too soon to count."
    return
  }

  @keyed = :result(outcome)
  @after_change("")
}

pub fn App.key(edit self, take change: Change) {
  require @keyed is none
  proved require change is not :result(_)

  claim @keyed == old change and identical(@work, old @work)

  @keyed = change
  @after_change("")
}

// A change that has been keyed is saved as made. If the program stops there, loading plans for it.
pub fn App.records_to_save(self) -> Records {
  var records = copy @work.records
  if @keyed is some(change) { records.apply(change) }
  records
}

// Makes the change that was keyed, plans the next setup, and says what has happened.
pub fn App.apply_and_plan(edit self) {
  claim @keyed is none
  claim if (old @keyed) is some(change) { is_made(change, old @work.records, @work.records) }

  // **Rule 6.** The runs, marks and bugs are then just those that could be saved beforehand.
  claim if (old @keyed) is not none {
    ahead = (old self).records_to_save()
    @work.records.runs == ahead.runs
      and @work.records.unavailable == ahead.unavailable
      and @work.records.known == ahead.known
  } else {
    identical(@work, old @work)
  }

  change = @keyed.take() else return
  (before, cleared_before) = (copy @work.records, @summary.count(:cleared))
  stand_in = @work.apply(change)  // allow(slow-guard): a bug has two options at most
  @summary = Report.of(@work)
  @after_change(match change {
    :result(outcome) => @result_notice(outcome, @summary.count(:cleared) - cleared_before)
    :mark(option, is_available) => @mark_notice(option, is_available, stand_in, before)
    :file_bug(_, _) => "Bug {@work.records.known.last_number} is filed.{@new_setup_notice(before)}"
    :delete_bug(at) => "Bug {before.known.list[at].number} is deleted.{@new_setup_notice(before)}"
    :undo => @undo_notice(before)
  })
}

fn App.result_notice(self, outcome: Outcome, newly_cleared: Int) -> Text {
  number = @work.records.runs.size
  var notice = "Run {number} {outcome.name}."
  if outcome is :passed {
    notice.add(" It cleared {newly_cleared.with_noun("pair", "pairs")}.")
    fixed = @work.records.known.fixed_by(number - 1)
    if not fixed.is_empty() { notice.add(" It fixed {bugs.by_number(fixed)}.") }
  }

  notice
}

fn App.mark_notice(
  self,
  option: OptionId,
  is_available: Bool,
  stand_in: OptionId?,
  before: Records,
) -> Text {
  mark = "{@work.game.label(option)} is {if is_available { "available" } else { "unavailable" }}."
  if stand_in is some(other) {
    "{mark} Use {@work.game.options[other].name} instead."
  } else {
    "{mark}{@new_setup_notice(before)}"
  }
}

fn App.undo_notice(self, before: Records) -> Text {
  undone = before.runs.size - 1
  var notice = "Run {undone + 1} is taken back."
  reopened = before.known.fixed_by(undone)
  if not reopened.is_empty() { notice.add(" That reopens {bugs.by_number(reopened)}.") }
  if @work.records.proposal?.setup != before.runs[undone].options {
    notice.add(" Its setup can't be run now.")
  }

  notice
}

// A sentence to follow another, or nothing.
fn App.new_setup_notice(self, before: Records) -> Str {
  proposal = @work.records.proposal
  if proposal is not none and proposal != before.proposal { " There's a new setup." } else { "" }
}

pub fn App.repeat(edit self, run: Size) {
  require @keyed is none

  claim has_only_proposed(old @work.records, @work.records)
  claim if is_allowed(@work.game, @work.records.unavailable, @work.records.runs[run].options) {
    @work.is_repeating() and @work.records.proposal?.setup == @work.records.runs[run].options
  } else {
    @work.records.proposal == old @work.records.proposal
  }

  spec before = @work
  can_repeat = @work.repeat(run)
  proof report.outlasts_proposal(@summary, before, @work)
  if can_repeat {
    @page = :setup
    @after_change("Repeating run {run + 1}.")
  } else {
    @notice = @why_not_repeatable(run)
  }
}

fn App.why_not_repeatable(self, run: Size) -> Text {
  if @work.records.runs[run].options.first_where(option => @work.records.unavailable.has(option))
      is some(missing) {
    "Run {run + 1} can't be repeated while {@work.game.label(missing)} is unavailable."
  } else {
    "Run {run + 1} can't be repeated, because the plan has changed since."
  }
}

pub fn App.cancel_repeat(edit self) {
  require @keyed is none

  claim has_only_proposed(old @work.records, @work.records) and not @work.is_repeating()

  spec before = @work
  @work.cancel_repeat()
  proof report.outlasts_proposal(@summary, before, @work)
  @after_change("The repeat is canceled.")
}

// Opens the dialog that files a bug from the run, or says why it can't.
pub fn App.start_bug(edit self, run: Size?) {
  claim identical(@work, old @work)

  at = run else {
    @notice = "There's no failed run to file a bug from."
    return
  }

  if @work.records.runs[at].outcome is :passed {
    @notice = "Run {at + 1} passed. A bug can only be filed from a failed run."
  } else if @work.records.runs[at].options.is_empty() {
    @notice = "A bug can't be filed from run {at + 1}, because its options have all left the plan."
  } else {
    @bug_draft = BugDraft { run: at }
  }
}

// Repeats the latest failed run that has the bug and can be repeated now, or says why there's none.
pub fn App.repeat_bug(edit self, at: Size) {
  require at < @work.records.known.list.size and @keyed is none

  claim has_only_proposed(old @work.records, @work.records)
  claim if (old @work).run_to_check(@work.records.known.list[at]) is some(run) {
    @work.is_repeating() and @work.records.proposal?.setup == @work.records.runs[run].options
  } else {
    @work.records.proposal == old @work.records.proposal
  }

  bug = copy @work.records.known.list[at]
  if @work.run_to_check(bug) is some(run) { return @repeat(run) }

  latest =
    @work.records.runs.find_last_where(run => run.outcome is :failed and bug.is_in(run.options))
  @notice = if bug.retired.first() is some(name) {
    "Bug {bug.number} can't be checked, because {name.label()} has left the plan."
  } else if latest is some(run) {
    "No failed run that has bug {bug.number} can be repeated now. {@why_not_repeatable(run)}"
  } else {
    "No failed run has bug {bug.number}."
  }
}

fn App.after_change(edit self, take notice: Text) {
  @notice = notice
  @revision += 1
  @reading_since = none
}
