// The testing queue: the setup that's proposed now, and what the tester can do about it.
part standings

import ./arrows { has_arrows_back, tracks_dropped }
import ./bugs { Bug, has_bug, has_open_bug, is_testable }
import ./history { Dropped, PairResults, Run, appears_in }
import ./plan { OptionId, OptionName, Pair, Plan, Setup, is_allowed, is_reachable }
import ./reach { Reach }
import ./records { Change, Proposal, Records, has_only_proposed, is_made }
import ./situation { Situation, can_run, can_stay, is_finished, is_newly_planned, is_useful }
import ./stand_ins { best_stand_in, is_best_stand_in, with_option }

pub type Queue {
  pub readonly game: Plan,
  pub readonly records: Records,
  // The rest is worked out from those two.
  pub readonly results: PairResults,
  reach: Reach,
}
  // **Rules 1 and 2.** A proposal has no forbidden pairing and nothing that's unavailable.
  claim if @records.proposal is some(shown) { is_allowed(@game, @records.unavailable, shown.setup) }

  // **Rule 4.** Unless it's a repeat, a proposal has a pair that no passing run has had.
  claim if @records.proposal is some(shown) {
    shown.is_repeat or is_useful(@records.runs, shown.setup)
  }

  // **Rule 9.** Unless it's a repeat, a proposal has no open bug.
  claim if @records.proposal is some(shown) {
    shown.is_repeat or not has_open_bug(shown.setup, @records.known.list)
  }

  // **Rule 5.** There's a proposal whenever some setup that can be run has an uncleared pair.
  claim if @records.proposal is none { is_finished(@game, @records) }

  claim @results.runs == @records.runs and @reach.describes(@game, @records)

  // The rules would mean little if a method could drop a pairing from the plan.
  claim every method { identical(@game, old @game) }

  // A mark on an option that has left the plan is kept, in case the option comes back.
  claim every method { @records.retired_marks == old @records.retired_marks }

  // **Rule 7.** No step loses track of a setup that was dropped.
  claim every pub method { tracks_dropped(old @records, @records, []) }

  // A repeat remembers the setup from before it, through any other repeats. One that an undo brings
  // back has none.
  claim every pub method {
    if @records.proposal is some(shown) and shown.is_repeat {
      if @records.runs.size != (old @records.runs).size {
        shown.interrupted is none
      } else if (old @records.proposal) is some(left) and left.is_repeat {
        shown.interrupted == left.interrupted
      } else {
        shown.interrupted?.options == (old @records.proposal)?.setup
      }
    }
  }

spec fn Queue.has_planned_anew(self) -> Bool {
  is_newly_planned(@game, @records, @records.proposal)
}

spec fn Queue.has_kept_or_replanned(self, earlier: Proposal?) -> Bool {
  if can_stay(@game, @records, earlier) {
    @records.proposal == earlier
  } else {
    @has_planned_anew()
  }
}

pub fn Queue.new(take game: Plan) -> Queue {
  claim result.records.runs.is_empty() and result.records.unavailable.is_empty()
  claim identical(result.game, old game) and not result.is_repeating()
  claim result.has_planned_anew() and result.records.dropped.is_empty()
  claim result.records.known.list.is_empty() and result.records.known.last_number == 0

  Queue.resume(game, Records {})
}

// Carries on from an earlier session, with the proposal that it left if that's still a fair one.
// `retired` has that proposal's options that have left the plan.
pub fn Queue.resume(take game: Plan, take records: Records, retired: [OptionName] = []) -> Queue {
  spec left = old records
  claim identical(result.game, old game)
  claim has_only_proposed(left, result.records)
  claim if result.is_repeating() { result.records.proposal == left.proposal }
  claim result.has_kept_or_replanned(left.proposal)
  claim tracks_dropped(left, result.records, retired)

  var results = PairResults.new()
  results.recount(records.runs)
  reach = Reach.of(game, records)
  next = Situation(game, records, results, reach).keep_or_replan(records.proposal)
  records.propose(next, retired)
  Queue { game, records, results, reach }
}

// Makes the change, and plans what to propose after it. Returns the stand-in, if it gave one.
pub fn Queue.apply(edit self, change: Change) -> OptionId? {
  require if change is :mark(option, _) { option < @game.options.size }
  require if change is :file_bug(options, _) {
    every option in options { option < @game.options.size }
  }

  spec earlier = old @records.proposal
  claim is_made(change, old @records, @records)

  // A result is followed by a newly planned setup. After any other change the tester may be partway
  // through one, so it stays or comes back if it can.
  claim if change is :result(_) { not @is_repeating() and @has_planned_anew() }
  claim if change is :file_bug(_, _) { @has_kept_or_replanned(earlier) }
  claim if change is :delete_bug(_) {
    if earlier is none { @has_planned_anew() } else { @records.proposal == earlier }
  }

  claim if change is :mark(_, _) and result is none { @has_kept_or_replanned(earlier) }
  claim if change is :mark(option, _) {
    if @is_repeating() or (earlier is some(shown) and not shown.setup.has(option)) {
      @records.proposal == earlier
    }
  }

  claim if change is :undo {
    (old @records.runs).last() is some(undone)
      and @has_kept_or_replanned(Proposal { setup: undone.options, is_repeat: undone.is_repeat })
      and (undone.is_repeat or not @is_repeating())
  }

  // Only marking one of the proposal's options gives a stand-in.
  claim if change is :mark(missing, false) and earlier is some(shown) and shown.setup.has(missing) {
    is_best_stand_in(@game, @records, shown.setup, @game.options[missing].setting, result)
  } else {
    result is none
  }

  // **Rule 11.** A stand-in takes the option's place, and every other row stays as it was.
  claim if change is :mark(missing, _) and result is some(stand_in) {
    earlier is some(shown)
      and @records.proposal is some(after)
      and not after.is_repeat
      and after.setup == shown.setup.map(kept => if kept == missing { stand_in } else { kept })
  }

  // **Rule 10.** A mark or a bug records no run, and the coverage stays.
  claim if change is :mark(_, _) | :file_bug(_, _) | :delete_bug(_) {
    @records.runs == old @records.runs and @has_coverage_of(old self)
  }

  // **Rule 7.** An undo brings back the arrows that its result took away.
  claim if change is :undo {
    has_arrows_back((old @records.runs)[@records.runs.size], @records)
  }

  var wanted = @records.proposal_to_keep(change)
  before = copy @records
  @records.apply(change)
  if change is :result(_) { @results.add(@records.runs[before.runs.size]) }
  if change is :undo { @results.recount(@records.runs) }
  @reach.update(@game, before, @records)

  now = Situation(@game, @records, @results, @reach)
  var stand_in: OptionId? = none
  if change is :mark(option, false)
      and @records.proposal is some(shown)
      and shown.setup.has(option) {
    row = @game.options[option].setting
    stand_in = best_stand_in(now, shown.setup, row)
    if stand_in is some(other) {
      wanted = Proposal { setup: with_option(shown.setup, row, other) }
    }
  }

  next = now.keep_or_replan(wanted)
  @records.propose(next)
  stand_in
}

// Proposes an earlier run's setup again. Returns false if that can't be run now.
pub fn Queue.repeat(edit self, run: Size) -> Bool {
  require run < @records.runs.size

  claim has_only_proposed(old @records, @records)
  claim result == is_allowed(@game, @records.unavailable, @records.runs[run].options)
  claim if result {
    @records.proposal is some(shown)
      and shown.is_repeat
      and shown.setup == @records.runs[run].options
  } else {
    @records.proposal == old @records.proposal
  }

  if not can_run(@game, @records.unavailable, @records.runs[run].options) { return false }
  interrupted = match @records.proposal {
    some(shown) if shown.is_repeat => shown.interrupted
    some(shown) => Dropped { options: shown.setup }
    none => none
  }

  next = Proposal { setup: @records.runs[run].options, is_repeat: true, interrupted }
  @records.propose(next)
  true
}

// Brings back the setup that the repeat interrupted, if that can still stay.
pub fn Queue.cancel_repeat(edit self) {
  claim has_only_proposed(old @records, @records)
  claim not @is_repeating()
  claim if (old self).is_repeating() {
    if (old @records.proposal) is some(shown) and shown.interrupted is some(left) {
      @has_kept_or_replanned(Proposal { setup: left.options })
    } else {
      @has_planned_anew()
    }
  } else {
    @records.proposal == old @records.proposal
  }

  if @records.proposal is some(shown) and shown.is_repeat {
    earlier = shown.interrupted.map(left => Proposal { setup: left.options })
    next = Situation(@game, @records, @results, @reach).keep_or_replan(earlier)
    @records.propose(next)
  }
}

pub spec fn Queue.can_check_with(self, bug: Bug, run: Run) -> Bool {
  run.outcome is :failed
    and has_bug(run.options, bug)
    and is_allowed(@game, @records.unavailable, run.options)
}

// The latest failed run that has the bug and can be repeated now.
pub fn Queue.run_to_check(self, bug: Bug) -> Size? {
  claim if result is some(at) {
    at < @records.runs.size and @can_check_with(bug, @records.runs[at])
  }

  claim every at, run in @records.runs {
    if @can_check_with(bug, run) { result is some(latest) and at <= latest }
  }

  @records.runs.find_last_where(run => {
    run.outcome is :failed
      and bug.is_in(run.options)
      and can_run(@game, @records.unavailable, run.options)
  })
}

pub fn Queue.is_repeating(self) -> Bool { @records.proposal is some(shown) and shown.is_repeat }
