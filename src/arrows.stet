// Which rows of a setup the tester can't leave alone, and the rules for the dropped setups that
// decide it.
import ./history { Dropped, Run }
import ./plan { OptionId, OptionName }
import ./records { Proposal, Records, comes_back_with }

pub type Arrow =
  | change  // it differs from the last run
  | check   // it may have been changed for a setup that was dropped

// The arrow beside one of the proposal's options.
pub fn arrow_for(records: Records, option: OptionId) -> Arrow? {
  // **Rule 7.** A row has no arrow exactly when the last run and every dropped setup have its
  // option.
  spec is_in_last_run = if records.runs.last() is some(last) { last.options.has(option) }
  claim (result is none)
    == (is_in_last_run and every setup in records.dropped { setup.options.has(option) })
  claim (result is some(:change)) == not is_in_last_run

  if records.runs.last() is some(last) and not last.options.has(option) { return :change }
  if records.dropped.any(setup => not setup.options.has(option)) { :check } else { none }
}

// A result forgets the dropped setups, and its run keeps them. Any other step keeps them, and adds
// just the proposal that it replaced. An undo always replaces it, and also adds the run that it
// took back, with those that the run kept. `retired` has the replaced proposal's options that have
// left the plan.
pub spec fn tracks_dropped(before: Records, after: Records, retired: [OptionName]) -> Bool {
  if after.runs.size > before.runs.size {
    after.dropped.is_empty() and after.runs[after.runs.size - 1].forgot == before.dropped
  } else {
    is_undo = after.runs.size < before.runs.size
    every setup: Dropped {
      after.dropped.has(setup)
        == (before.dropped.has(setup)
          or is_replaced(
            setup,
            before.proposal,
            retired,
            if is_undo { none } else { after.proposal },
          )
          or is_taken_back(setup, before.runs, after.runs))
    }
  }
}

spec fn is_replaced(
  setup: Dropped,
  earlier: Proposal?,
  retired: [OptionName],
  next: Proposal?,
) -> Bool {
  earlier is some(left)
    and setup.options == left.setup
    and setup.retired == retired
    and not (next is some(shown) and shown.setup == left.setup)
}

spec fn is_taken_back(setup: Dropped, before: [Run], after: [Run]) -> Bool {
  any run in before[after.size..] { comes_back_with(setup, run) }
}

// After an undo, each option that had an arrow when the result was keyed has one again.
pub spec fn has_arrows_back(undone: Run, after: Records) -> Bool {
  every option: OptionId {
    if (after.runs.last() is some(previous) and not previous.options.has(option))
        or any setup in undone.forgot { not setup.options.has(option) } {
      arrow_for(after, option) is not none
    }
  }
}
