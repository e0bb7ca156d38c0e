// The runs so far, and what they say about each pair.
import printf
import ./plan { OptionId, OptionName, Pair, Plan, is_among }

pub table Outcome {
  passed
  failed
}

// A setup that stopped being the proposal with no result, or a run that was taken back. The tester
// may have set up any part of it. `retired` has its options that have left the plan.
pub data Dropped { options: List<OptionId>, retired: List<OptionName> = [] }

pub data Run {
  // A whole setup, unless the plan has been edited since the run.
  options: List<OptionId>,
  outcome: Outcome,
  is_repeat: Bool = false,
  // The run's other options, which have left the plan.
  retired: List<OptionName> = [],
  // The dropped setups that this result forgot, which an undo brings back.
  forgot: List<Dropped> = [],
}

// Everything that the run had, whether or not it's still in the plan.
pub fn Run.names(self, game: Plan) -> List<OptionName> {
  @options.map(option => game.name_of(option)) + @retired
}

// A retired name comes straight from progress.json, so it may have any characters.
pub fn Run.text(self, game: Plan) -> Text {
  printf.replace_control_chars(@names(game).map(name => name.label()).join(", "))
}

// What some runs say about each pair, which saves looking through them. `cleared` and `failures`
// have a pair in both orders.
pub type PairResults {
  pub readonly runs: ProofOnly<List<Run>> = proof_only([]),
  cleared: Set<Pair> = Set(),
  failures: Map<Pair, Int> = Map(),
}
  claim every pair: Pair { @cleared.has(pair) == appears_in(@runs, :passed, pair) }
  claim every pair: Pair { (@failures.get(pair) else 0) == failures_in(@runs, pair) }

pub spec fn appears_in(runs: [Run], outcome: Outcome, pair: Pair) -> Bool {
  pair.first != pair.second and any run in runs {
    run.outcome == outcome and run.options.has(pair.first) and run.options.has(pair.second)
  }
}

pub spec fn failures_in(runs: [Run], pair: Pair) -> Int {
  claim (result > 0) == appears_in(runs, :failed, pair)

  runs.count(run => run.outcome is :failed and is_among(pair, run.options))
}

pub spec fn untested_in(runs: [Run], setup: [OptionId]) -> Int {
  setup.sum(first => setup.count(second => {
    first < second and not any run in runs { run.options.has(first) and run.options.has(second) }
  }))
}

pub fn PairResults.new() -> PairResults {
  claim result.runs.is_empty()

  PairResults {}
}

pub fn PairResults.add(edit self, run: Run) {
  claim @runs == old @runs + [run]

  pairs = ordered_pairs(run.options)
  match run.outcome {
    :passed => @cleared.extend(pairs)
    :failed => count_failure(edit @failures, Set.of(pairs))
  }

  @runs = proof_only(@runs + [run])
}

// Starts again from just these runs.
pub fn PairResults.recount(edit self, runs: [Run]) {
  claim @runs == runs

  self = PairResults.new()
  for run in runs { @add(run) }
}

// **Rule 3.** A pair is cleared exactly when a passing run has had it.
pub fn PairResults.is_cleared(self, pair: Pair) -> Bool {
  claim result == appears_in(@runs, :passed, pair)

  @cleared.has(pair)
}

pub fn PairResults.failure_count(self, pair: Pair) -> Size {
  claim result == failures_in(@runs, pair)

  @failures.get(pair) else 0
}

// How many of the setup's pairs have never been in a run.
pub fn PairResults.untested_count(self, setup: [OptionId]) -> Int {
  claim result == untested_in(@runs, setup)

  setup.sum(first => setup.count(second => first < second and @is_untested(Pair { first, second })))
}

fn PairResults.is_untested(self, pair: Pair) -> Bool {
  not @is_cleared(pair) and @failure_count(pair) == 0
}

fn count_failure(edit failures: Map<Pair, Int>, pairs: Set<Pair>) {
  claim every pair: Pair {
    (failures.get(pair) else 0)
      == ((old failures).get(pair) else 0) + if pairs.has(pair) { 1 } else { 0 }
  }

  for pair in pairs {
    invariant every other: Pair {
      (failures.get(other) else 0)
        == ((old failures).get(other) else 0)
          + if pairs.has(other) and not _rest.has(other) { 1 } else { 0 }
    }

    failures.get_or_insert(pair, 0) += 1
  }
}

fn ordered_pairs(options: [OptionId]) -> List<Pair> {
  claim every pair: Pair {
    result.has(pair)
      == (pair.first != pair.second and options.has(pair.first) and options.has(pair.second))
  }

  var pairs = List<Pair>()
  for first in options {
    for second in options {
      if first != second { pairs.push(Pair { first, second }) }
    }
  }

  pairs
}
