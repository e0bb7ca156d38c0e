// All that's saved of a queue. Changing it is quick however large the plan is, because nothing here
// is planned or counted.
import ./bugs { KnownBugs, are_fixed, are_reopened, is_deleted, is_filed }
import ./history { Dropped, Outcome, Run }
import ./plan { OptionId, OptionName, Setup }

pub data Proposal {
  setup: Setup,
  is_repeat: Bool = false,
  // The setup that canceling this repeat would bring back.
  interrupted: Dropped? = none,
} where is_repeat or interrupted is none

pub data Records {
  runs: List<Run> = [],
  unavailable: Set<OptionId> = Set(),
  // The unavailable options that have left the plan.
  retired_marks: List<OptionName> = [],
  known: KnownBugs = KnownBugs.new(),
  // Until a queue has planned for the last change, this may be missing, or one that can't stay.
  proposal: Proposal? = none,
  // What has been dropped since the last run had its result.
  dropped: List<Dropped> = [],
}

// What the tester can key that must never be lost.
pub type Change =
  | result(Outcome)
  | mark(option: OptionId, is_available: Bool)
  | file_bug(options: List<OptionId>, note: Text)
  | delete_bug(at: Size)
  | undo

// What each change does to the runs, the marks and the bugs.
pub spec fn is_made(change: Change, before: Records, after: Records) -> Bool {
  has_same_runs = after.runs == before.runs
  has_same_marks = identical(after.unavailable, before.unavailable)
  match change {
    :result(outcome) => has_same_marks and is_recorded(outcome, before, after)
    :mark(option, is_available) => has_same_runs
      and after.known == before.known
      and every other: OptionId {
        after.unavailable.has(other)
          == if other == option { not is_available } else { before.unavailable.has(other) }
      }
    :file_bug(options, note) => {
      has_same_runs and has_same_marks and is_filed(before.known, after.known, options, note)
    }
    :delete_bug(at) =>
      has_same_runs and has_same_marks and is_deleted(before.known, after.known, at)
    :undo => {
      not before.runs.is_empty()
        and after.runs == before.runs[..before.runs.size - 1]
        and has_same_marks
        and are_reopened(before.known, after.known, after.runs.size)
    }
  }
}

// The proposal has become the last run. Only passing a repeat fixes a bug.
spec fn is_recorded(outcome: Outcome, before: Records, after: Records) -> Bool {
  shown = before.proposal else return false
  run = Run { options: shown.setup, outcome, is_repeat: shown.is_repeat, forgot: before.dropped }
  after.runs == before.runs + [run]
    and if shown.is_repeat and outcome is :passed {
      are_fixed(before.known, after.known, shown.setup, before.runs.size)
    } else {
      after.known == before.known
    }
}

// The runs, the marks and the bugs are as they were.
pub spec fn has_only_proposed(before: Records, after: Records) -> Bool {
  identical(after, Records { ..before, proposal: after.proposal, dropped: after.dropped })
}

pub fn Records.apply(edit self, change: Change) {
  match change {
    :result(outcome) => @record(outcome)
    :mark(option, is_available) => {
      if is_available { _ = @unavailable.swap_remove(option) } else { _ = @unavailable.add(option) }
    }
    // allow(slow-guard): it looks through the bugs once for each filing
    :file_bug(options, note) => @known.file(options, note)
    :delete_bug(at) => @known.delete(at)
    :undo => @undo()
  }
}

// The proposal that should follow the change, if it can still be run.
pub fn Records.proposal_to_keep(self, change: Change) -> Proposal? {
  match change {
    :result(_) => none
    :undo => @runs.last().map(run => Proposal { setup: run.options, is_repeat: run.is_repeat })
    :mark(_, _) | :file_bug(_, _) | :delete_bug(_) => @proposal
  }
}

// Drops the proposal, unless `next` has the same setup. `retired` has the dropped setup's options
// that have left the plan.
pub fn Records.propose(edit self, take next: Proposal?, retired: [OptionName] = []) {
  if @proposal is some(left) and next?.setup != left.setup {
    @dropped.push_unique(Dropped { options: left.setup, retired })
  }

  @proposal = next
}

fn Records.record(edit self, outcome: Outcome) {
  shown = @proposal.take() else panic("a result is for a proposal")
  if shown.is_repeat and outcome is :passed { @known.fix(shown.setup, @runs.size) }
  @runs.push(Run { options: shown.setup, outcome, is_repeat: shown.is_repeat, forgot: @dropped })
  @dropped.clear()
}

fn Records.undo(edit self) {
  run = @runs.pop() else panic("an undo has a run to take back")
  @known.reopen(@runs.size)
  take_back(edit @dropped, run)
  if @proposal.take() is some(left) { @dropped.push_unique(Dropped { options: left.setup }) }
}

pub spec fn comes_back_with(setup: Dropped, run: Run) -> Bool {
  (setup.options == run.options and setup.retired == run.retired) or run.forgot.has(setup)
}

fn take_back(edit dropped: List<Dropped>, run: Run) {
  claim every setup: Dropped {
    dropped.has(setup) == ((old dropped).has(setup) or comes_back_with(setup, run))
  }

  for setup in run.forgot { dropped.push_unique(setup) }
  dropped.push_unique(Dropped { options: run.options, retired: run.retired })
}
