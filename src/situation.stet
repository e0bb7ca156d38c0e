// Decides what to propose: an earlier setup if it can stay, and otherwise a newly planned one.
//
// The planner is proved to keep the rules. Its answers are checked here too, so that rules 1, 2, 4
// and 9 don't depend on that proof.
import ./bugs { is_runnable, is_testable }
import ./history { PairResults, Run, appears_in, failures_in }
import ./plan { OptionId, Pair, Plan, Setup, is_allowed, is_among }
import ./planner
import ./reach { Reach }
import ./records { Proposal, Records }

// All that a proposal depends on. A queue lends it while its own proposal is out of date.
pub type Situation {
  pub readonly game: read Plan,
  pub readonly records: read Records,
  pub readonly results: read PairResults,
  reach: read Reach,
}
  claim @results.runs == @records.runs and @reach.describes(@game, @records)

pub fn Situation.new(
  game: Plan,
  records: Records,
  results: PairResults,
  reach: Reach,
) -> Situation {
  proved require results.runs == records.runs and reach.describes(game, records)

  Situation { game, records, results, reach }
}

pub fn Situation.keep_or_replan(self, earlier: Proposal?) -> Proposal? {
  if earlier is some(kept) and @can_propose(kept) { return kept }
  @plan_next()
}

// An earlier proposal can stay as long as it keeps rules 1, 2, 4 and 9.
pub spec fn can_stay(game: Plan, records: Records, earlier: Proposal?) -> Bool {
  earlier is some(kept)
    and if kept.is_repeat {
      is_allowed(game, records.unavailable, kept.setup)
    } else {
      is_worth_running(game, records, kept.setup)
    }
}

// The setup keeps those rules without being a repeat.
pub spec fn is_worth_running(game: Plan, records: Records, setup: [OptionId]) -> Bool {
  is_runnable(game, records.unavailable, records.known.list, setup)
    and is_useful(records.runs, setup)
}

pub fn Situation.can_propose(self, proposal: Proposal) -> Bool {
  can_run(@game, @records.unavailable, proposal.setup)
    and (proposal.is_repeat
      or (@has_uncleared_pair(proposal.setup)
        and @records.known.open_in(proposal.setup).is_empty()))
}

pub spec fn is_finished(game: Plan, records: Records) -> Bool {
  every setup: Setup { not is_worth_running(game, records, setup) }
}

// A newly planned setup has one of the least failed open pairs, so an untested one while there is
// any. One that stays needn't, since the tester may be partway through it.
pub spec fn is_newly_planned(game: Plan, records: Records, proposal: Proposal?) -> Bool {
  if proposal is some(shown) {
    not shown.is_repeat and any pair: Pair {
      is_among(pair, shown.setup) and is_most_wanted(game, records, pair)
    }
  }
}

// The pair is uncleared and can be tested, and no other such pair has failed less often.
spec fn is_most_wanted(game: Plan, records: Records, pair: Pair) -> Bool {
  is_wanted(game, records, pair) and every other: Pair {
    if is_wanted(game, records, other) {
      failures_in(records.runs, pair) <= failures_in(records.runs, other)
    }
  }
}

spec fn is_wanted(game: Plan, records: Records, pair: Pair) -> Bool {
  is_testable(game, records.unavailable, records.known.list, pair)
    and not appears_in(records.runs, :passed, pair)
}

fn Situation.plan_next(self) -> Proposal? {
  claim if result is none { is_finished(@game, @records) }
  claim is_newly_planned(@game, @records, result)
  claim if result is some(next) {
    not next.is_repeat and is_worth_running(@game, @records, next.setup)
  }

  Records { runs, unavailable, known, .. } = @records
  detour = known.detour(@game, unavailable)
  setup = try planner.propose(detour.game, runs, @results, detour.unavailable, @reach.testable)
  if not can_run(@game, unavailable, setup) { panic("the planner chose a setup that can't be run") }
  if not @has_uncleared_pair(setup) { panic("the planner chose a setup with nothing to test") }
  if not known.open_in(setup).is_empty() { panic("the planner chose a setup with an open bug") }
  Proposal { setup }
}

pub spec fn is_useful(runs: [Run], setup: [OptionId]) -> Bool {
  any first in setup {
    any second in setup {
      first != second and not appears_in(runs, :passed, Pair { first, second })
    }
  }
}

fn Situation.has_uncleared_pair(self, setup: [OptionId]) -> Bool {
  claim result == is_useful(@records.runs, setup)

  setup.any(first => {
    setup.any(second => first != second and not @results.is_cleared(Pair { first, second }))
  })
}

pub fn can_run(game: Plan, unavailable: Set<OptionId>, setup: [OptionId]) -> Bool {
  claim result == is_allowed(game, unavailable, setup)

  if setup.size != game.settings.size { return false }
  for at, option in setup {
    if not game.settings[at].options.has(option) or unavailable.has(option) { return false }
  }

  not game.forbidden.any(pair => setup.has(pair.first) and setup.has(pair.second))
}
