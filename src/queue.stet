// The testing queue: the setup that's proposed now, and what the tester can do about it.
//
// The planner is proved to keep the rules. Its answers are checked here too, so that rules 1, 2, 4
// and 9 don't depend on that proof.
part standings

import ./arrows { has_arrows_back, tracks_dropped }
import ./bugs {
  Bug, KnownBugs, are_fixed, are_reopened, has_bug, has_open_bug, is_deleted, is_filed, is_runnable,
  is_testable,
}
import ./history { Dropped, PairResults, Outcome, Run, appears_in, failures_in, untested_in }
import ./plan {
  OptionId, OptionName, Pair, Plan, SettingId, Setup, is_allowed, is_among, is_reachable,
}
import ./planner
import ./reach { Reach }
import ./records { Change, Proposal, Records, has_only_proposed, is_made }

pub type Queue {
  pub readonly game: Plan,
  pub readonly records: Records,
  // The rest is worked out from those two.
  pub readonly results: PairResults,
  reach: Reach,
}
  // **Rules 1 and 2.** A proposal has no forbidden pairing and nothing that's unavailable.
  claim if @records.proposal is some(shown) { is_allowed(@game, @records.unavailable, shown.setup) }

  // **Rule 4.** Unless it's a repeat, a proposal has a pair that no passing run has had.
  claim if @records.proposal is some(shown) {
    shown.is_repeat or is_useful(@records.runs, shown.setup)
  }

  // **Rule 9.** Unless it's a repeat, a proposal has no open bug.
  claim if @records.proposal is some(shown) {
    shown.is_repeat or not has_open_bug(shown.setup, @records.known.list)
  }

  // **Rule 5.** There's a proposal whenever some setup that can be run has an uncleared pair.
  claim if @records.proposal is none {
    is_finished(@game, @records.runs, @records.unavailable, @records.known.list)
  }

  claim @results.runs == @records.runs and @reach.describes(@game, @records)

  // The rules would mean little if a method could drop a pairing from the plan.
  claim every method { identical(@game, old @game) }

  // **Rule 7.** No step loses track of a setup that was dropped.
  claim every pub method { tracks_dropped(old @records, @records, []) }

  // A repeat remembers the setup from before it, through any other repeats. One that an undo brings
  // back has none.
  claim every pub method {
    if @records.proposal is some(shown) and shown.is_repeat {
      if @records.runs.size != (old @records.runs).size {
        shown.interrupted is none
      } else if (old @records.proposal) is some(left) and left.is_repeat {
        shown.interrupted == left.interrupted
      } else {
        shown.interrupted?.options == (old @records.proposal)?.setup
      }
    }
  }

spec fn is_useful(runs: [Run], setup: [OptionId]) -> Bool {
  any first in setup {
    any second in setup {
      first != second and not appears_in(runs, :passed, Pair { first, second })
    }
  }
}

spec fn is_finished(game: Plan, runs: [Run], unavailable: Set<OptionId>, bugs: [Bug]) -> Bool {
  every setup: Setup {
    not (is_runnable(game, unavailable, bugs, setup) and is_useful(runs, setup))
  }
}

// An earlier proposal can stay as long as it keeps rules 1, 2, 4 and 9.
spec fn can_stay(
  game: Plan,
  runs: [Run],
  unavailable: Set<OptionId>,
  bugs: [Bug],
  earlier: Proposal?,
) -> Bool {
  earlier is some(kept)
    and is_allowed(game, unavailable, kept.setup)
    and (kept.is_repeat or (is_useful(runs, kept.setup) and not has_open_bug(kept.setup, bugs)))
}

// A stand-in has to keep those rules too, and not as a repeat. `chosen` is none only if no option
// does. Otherwise none that does gives more untested pairs, and none before it gives as many.
spec fn is_best_stand_in(
  game: Plan,
  runs: [Run],
  unavailable: Set<OptionId>,
  bugs: [Bug],
  setup: Setup,
  row: SettingId,
  chosen: OptionId?,
) -> Bool {
  require row < setup.size and row < game.settings.size

  options = game.settings[row].options
  if chosen is some(stand_in) {
    best = setup.with_item_at(row, stand_in)
    will_do(game, runs, unavailable, bugs, best) and any place in 0..options.size {
      options[place] == stand_in and every at, option in options {
        other = setup.with_item_at(row, option)
        if will_do(game, runs, unavailable, bugs, other) {
          untested_in(runs, other) < untested_in(runs, best)
            or (untested_in(runs, other) == untested_in(runs, best) and place <= at)
        }
      }
    }
  } else {
    every option in options {
      not will_do(game, runs, unavailable, bugs, setup.with_item_at(row, option))
    }
  }
}

spec fn will_do(
  game: Plan,
  runs: [Run],
  unavailable: Set<OptionId>,
  bugs: [Bug],
  setup: [OptionId],
) -> Bool {
  is_runnable(game, unavailable, bugs, setup) and is_useful(runs, setup)
}

// The pair is uncleared and can be tested, and no other such pair has failed less often.
spec fn is_most_wanted(
  game: Plan,
  runs: [Run],
  unavailable: Set<OptionId>,
  bugs: [Bug],
  pair: Pair,
) -> Bool {
  is_testable(game, unavailable, bugs, pair)
    and not appears_in(runs, :passed, pair)
    and every other: Pair {
      if is_testable(game, unavailable, bugs, other) and not appears_in(runs, :passed, other) {
        failures_in(runs, pair) <= failures_in(runs, other)
      }
    }
}

// A newly planned setup has one of the least failed open pairs, so an untested one while there is
// any. One that stays needn't, since the tester may be partway through it.
spec fn is_newly_planned(
  game: Plan,
  runs: [Run],
  unavailable: Set<OptionId>,
  bugs: [Bug],
  proposal: Proposal?,
) -> Bool {
  if proposal is some(shown) {
    not shown.is_repeat and any pair: Pair {
      is_among(pair, shown.setup) and is_most_wanted(game, runs, unavailable, bugs, pair)
    }
  }
}

spec fn Queue.has_planned_anew(self) -> Bool {
  is_newly_planned(
    @game, @records.runs, @records.unavailable, @records.known.list, @records.proposal,
  )
}

spec fn Queue.has_kept_or_replanned(self, earlier: Proposal?) -> Bool {
  if can_stay(@game, @records.runs, @records.unavailable, @records.known.list, earlier) {
    @records.proposal == earlier
  } else {
    @has_planned_anew()
  }
}

pub fn Queue.new(take game: Plan) -> Queue {
  claim result.records.runs.is_empty() and result.records.unavailable.is_empty()
  claim identical(result.game, old game) and not result.is_repeating()
  claim result.has_planned_anew() and result.records.dropped.is_empty()
  claim result.records.known.list.is_empty() and result.records.known.last_number == 0

  Queue.resume(game, Records {})
}

// Carries on from an earlier session, with the proposal that it left if that's still a fair one.
// `retired` has that proposal's options that have left the plan.
pub fn Queue.resume(take game: Plan, take records: Records, retired: [OptionName] = []) -> Queue {
  spec left = old records
  claim identical(result.game, old game)
  claim has_only_proposed(left, result.records)
  claim if result.is_repeating() { result.records.proposal == left.proposal }
  claim result.has_kept_or_replanned(left.proposal)
  claim tracks_dropped(left, result.records, retired)

  var results = PairResults.new()
  results.recount(records.runs)
  reach = Reach.of(game, records)
  next = keep_or_replan(game, records, results, reach, records.proposal)
  records.propose(next, retired)
  Queue { game, records, results, reach }
}

// Makes the change, and plans what to propose after it. Returns the stand-in, if it gave one.
pub fn Queue.apply(edit self, change: Change) -> OptionId? {
  require if change is :mark(option, _) { option < @game.options.size }
  require if change is :file_bug(options, _) {
    every option in options { option < @game.options.size }
  }

  spec earlier = old @records.proposal
  claim is_made(change, old @records, @records)

  // A result is followed by a newly planned setup. After any other change the tester may be partway
  // through one, so it stays or comes back if it can.
  claim if change is :result(_) { not @is_repeating() and @has_planned_anew() }
  claim if change is :file_bug(_, _) { @has_kept_or_replanned(earlier) }
  claim if change is :delete_bug(_) {
    if earlier is none { @has_planned_anew() } else { @records.proposal == earlier }
  }

  claim if change is :mark(_, _) and result is none { @has_kept_or_replanned(earlier) }
  claim if change is :mark(option, _) {
    if @is_repeating() or (earlier is some(shown) and not shown.setup.has(option)) {
      @records.proposal == earlier
    }
  }

  claim if change is :undo {
    (old @records.runs).last() is some(undone)
      and @has_kept_or_replanned(Proposal { setup: undone.options, is_repeat: undone.is_repeat })
      and (undone.is_repeat or not @is_repeating())
  }

  // Only marking one of the proposal's options gives a stand-in.
  claim if change is :mark(missing, false) and earlier is some(shown) and shown.setup.has(missing) {
    is_best_stand_in(
      @game,
      @records.runs,
      @records.unavailable,
      @records.known.list,
      shown.setup,
      @game.options[missing].setting,
      result,
    )
  } else {
    result is none
  }

  // **Rule 11.** A stand-in takes the option's place, and every other row stays as it was.
  claim if change is :mark(missing, _) and result is some(stand_in) {
    earlier is some(shown)
      and @records.proposal is some(after)
      and not after.is_repeat
      and after.setup == shown.setup.map(kept => if kept == missing { stand_in } else { kept })
  }

  // **Rule 10.** A mark or a bug records no run, and the coverage stays.
  claim if change is :mark(_, _) | :file_bug(_, _) | :delete_bug(_) {
    @records.runs == old @records.runs and @has_coverage_of(old self)
  }

  // **Rule 7.** An undo brings back the arrows that its result took away.
  claim if change is :undo {
    has_arrows_back((old @records.runs)[@records.runs.size], @records)
  }

  var wanted = @records.proposal_to_keep(change)
  before = copy @records
  @records.apply(change)
  if change is :result(_) { @results.add(@records.runs[before.runs.size]) }
  if change is :undo { @results.recount(@records.runs) }
  @reach.update(@game, before, @records)

  var stand_in: OptionId? = none
  if change is :mark(option, false)
      and @records.proposal is some(shown)
      and shown.setup.has(option) {
    row = @game.options[option].setting
    stand_in = best_stand_in(@game, @records, @results, shown.setup, row)
    if stand_in is some(other) {
      wanted = Proposal { setup: with_option(shown.setup, row, other) }
    }
  }

  next = keep_or_replan(@game, @records, @results, @reach, wanted)
  @records.propose(next)
  stand_in
}

// Proposes an earlier run's setup again. Returns false if that can't be run now.
pub fn Queue.repeat(edit self, run: Size) -> Bool {
  require run < @records.runs.size

  claim has_only_proposed(old @records, @records)
  claim result == is_allowed(@game, @records.unavailable, @records.runs[run].options)
  claim if result {
    @records.proposal is some(shown)
      and shown.is_repeat
      and shown.setup == @records.runs[run].options
  } else {
    @records.proposal == old @records.proposal
  }

  if not can_run(@game, @records.unavailable, @records.runs[run].options) { return false }
  interrupted = match @records.proposal {
    some(shown) if shown.is_repeat => shown.interrupted
    some(shown) => Dropped { options: shown.setup }
    none => none
  }

  next = Proposal { setup: @records.runs[run].options, is_repeat: true, interrupted }
  @records.propose(next)
  true
}

// Brings back the setup that the repeat interrupted, if that can still stay.
pub fn Queue.cancel_repeat(edit self) {
  claim has_only_proposed(old @records, @records)
  claim not @is_repeating()
  claim if (old self).is_repeating() {
    if (old @records.proposal) is some(shown) and shown.interrupted is some(left) {
      @has_kept_or_replanned(Proposal { setup: left.options })
    } else {
      @has_planned_anew()
    }
  } else {
    @records.proposal == old @records.proposal
  }

  if @records.proposal is some(shown) and shown.is_repeat {
    earlier = shown.interrupted.map(left => Proposal { setup: left.options })
    next = keep_or_replan(@game, @records, @results, @reach, earlier)
    @records.propose(next)
  }
}

pub spec fn Queue.can_check_with(self, bug: Bug, run: Run) -> Bool {
  run.outcome is :failed
    and has_bug(run.options, bug)
    and is_allowed(@game, @records.unavailable, run.options)
}

// The latest failed run that has the bug and can be repeated now.
pub fn Queue.run_to_check(self, bug: Bug) -> Size? {
  claim if result is some(at) {
    at < @records.runs.size and @can_check_with(bug, @records.runs[at])
  }

  claim every at, run in @records.runs {
    if @can_check_with(bug, run) { result is some(latest) and at <= latest }
  }

  @records.runs.find_last_where(run => {
    run.outcome is :failed
      and bug.is_in(run.options)
      and can_run(@game, @records.unavailable, run.options)
  })
}

pub fn Queue.is_repeating(self) -> Bool { @records.proposal is some(shown) and shown.is_repeat }

fn keep_or_replan(
  game: Plan,
  records: Records,
  results: PairResults,
  reach: Reach,
  earlier: Proposal?,
) -> Proposal? {
  proved require results.runs == records.runs
  proved require reach.describes(game, records)

  if earlier is some(kept) and can_propose(game, records, results, kept) { return kept }
  plan_next(game, records, results, reach)
}

// The option for this row that gives the setup the most untested pairs, or the first if they tie.
fn best_stand_in(
  game: Plan,
  records: Records,
  results: PairResults,
  setup: Setup,
  row: SettingId,
) -> OptionId? {
  require row < setup.size and row < game.settings.size
  proved require results.runs == records.runs

  claim is_best_stand_in(
    game, records.runs, records.unavailable, records.known.list, setup, row, result,
  )

  choices = game.settings[row].options.filter(option => {
    can_propose(game, records, results, Proposal { setup: with_option(copy setup, row, option) })
  })

  choices.max_by(option => results.untested_count(with_option(copy setup, row, option)))
}

fn with_option(take setup: Setup, row: SettingId, option: OptionId) -> Setup {
  setup[row] = option
  setup
}

fn plan_next(game: Plan, records: Records, results: PairResults, reach: Reach) -> Proposal? {
  proved require results.runs == records.runs
  proved require reach.describes(game, records)

  claim if result is none {
    is_finished(game, records.runs, records.unavailable, records.known.list)
  }

  claim is_newly_planned(game, records.runs, records.unavailable, records.known.list, result)
  claim if result is some(next) {
    not next.is_repeat
      and is_runnable(game, records.unavailable, records.known.list, next.setup)
      and is_useful(records.runs, next.setup)
  }

  detour = records.known.detour(game, records.unavailable)
  setup =
    try planner.propose(detour.game, records.runs, results, detour.unavailable, reach.testable)
  if not can_run(game, records.unavailable, setup) {
    panic("the planner chose a setup that can't be run")
  }

  if not has_uncleared_pair(results, setup) {
    panic("the planner chose a setup with nothing to test")
  }

  if not records.known.open_in(setup).is_empty() {
    panic("the planner chose a setup with an open bug")
  }

  Proposal { setup }
}

fn can_propose(game: Plan, records: Records, results: PairResults, proposal: Proposal) -> Bool {
  can_run(game, records.unavailable, proposal.setup)
    and (proposal.is_repeat
      or (has_uncleared_pair(results, proposal.setup)
        and records.known.open_in(proposal.setup).is_empty()))
}

fn can_run(game: Plan, unavailable: Set<OptionId>, setup: [OptionId]) -> Bool {
  claim result == is_allowed(game, unavailable, setup)

  if setup.size != game.settings.size { return false }
  for at, option in setup {
    if not game.settings[at].options.has(option) or unavailable.has(option) { return false }
  }

  not game.forbidden.any(pair => setup.has(pair.first) and setup.has(pair.second))
}

fn has_uncleared_pair(results: PairResults, setup: [OptionId]) -> Bool {
  claim result == is_useful(results.runs, setup)

  setup.any(
    first => setup.any(second => first != second and not results.is_cleared(Pair { first, second }))
  )
}
