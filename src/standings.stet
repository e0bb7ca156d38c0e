// What the queue knows about each pair, for the report and for a queue that has finished.
part of queue

// What's known about a pair. The last three have never been in a run.
pub type Standing =
  | cleared
  | held  // it's uncleared, and every setup that has it has an open bug
  | only_failed
  | untested
  | blocked    // every setup that has it needs something that's unavailable, or has an open bug
  | ruled_out  // every setup that has it has a forbidden pairing

// **Rule 3.** A pair is shown as cleared exactly when a passing run has had it. The claims settle
// every other standing too.
pub fn Queue.standing(self, pair: Pair) -> Standing {
  require pair.first < @game.options.size and pair.second < @game.options.size

  spec is_new =
    not appears_in(@records.runs, :passed, pair) and not appears_in(@records.runs, :failed, pair)
  spec is_held =
    is_reachable(@game, Set(), pair) and not is_testable(@game, Set(), @records.known.list, pair)
  spec can_be_tested = is_testable(@game, @records.unavailable, @records.known.list, pair)
  claim (result is :cleared) == appears_in(@records.runs, :passed, pair)
  claim (result is :held) == (is_held and not appears_in(@records.runs, :passed, pair))
  claim (result is :only_failed)
    == (appears_in(@records.runs, :failed, pair)
      and not appears_in(@records.runs, :passed, pair)
      and not is_held)
  claim (result is :untested) == (is_new and can_be_tested)
  claim (result is :blocked)
    == (is_new and is_reachable(@game, Set(), pair) and not is_held and not can_be_tested)
  claim (result is :ruled_out) == (is_new and not is_reachable(@game, Set(), pair))

  if @results.is_cleared(pair) { return :cleared }
  if @reach.possible.get(pair) and not @reach.bug_free.get(pair) { return :held }
  if @results.failure_count(pair) > 0 { return :only_failed }
  if @reach.testable.get(pair) { return :untested }
  if @reach.possible.get(pair) { :blocked } else { :ruled_out }
}

// **Rule 10.** The same pairs are cleared, and the same pairs are left out of the total.
spec fn Queue.has_coverage_of(self, other: Queue) -> Bool {
  @game.options.size == other.game.options.size and every pair: Pair {
    if pair.first < @game.options.size and pair.second < @game.options.size {
      (@standing(pair) is :cleared) == (other.standing(pair) is :cleared)
        and (@standing(pair) is :ruled_out) == (other.standing(pair) is :ruled_out)
    }
  }
}

// Whether the forbidden pairings leave no setup at all, whatever runs, bugs and marks there are.
pub fn Queue.allows_no_setup(self) -> Bool {
  require @game.settings.size >= 2

  claim result == every setup: Setup { not is_allowed(@game, Set(), setup) }

  // Any setup would have a pair from the first two settings.
  prove every setup: Setup {
    if is_allowed(@game, Set(), setup) {
      is_reachable(@game, Set(), Pair { first: setup[0], second: setup[1] })
    }
  }

  not @game.settings[0].options.any(first => {
    @game.settings[1].options.any(second => @is_possible(Pair { first, second }))
  })
}

fn Queue.is_possible(self, pair: Pair) -> Bool {
  require pair.first < @game.options.size and pair.second < @game.options.size

  claim result == is_reachable(@game, Set(), pair)

  @reach.possible.get(pair)
}

// The pair can't be tested now, but could be with all of the equipment.
pub fn Queue.needs_equipment(self, pair: Pair) -> Bool {
  require pair.first < @game.options.size and pair.second < @game.options.size

  claim result
    == (is_testable(@game, Set(), @records.known.list, pair)
      and not is_testable(@game, @records.unavailable, @records.known.list, pair))

  @reach.bug_free.get(pair) and not @reach.testable.get(pair)
}
