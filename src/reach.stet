// Which pairs can be tested at all. Each table takes a search, so they're kept between changes.
import ./bugs { Bug, KnownBugs, is_testable }
import ./pair_table { PairTable, is_marked }
import ./plan { OptionId, Pair, Plan }
import ./records { Records }
import ./search { shows_reachable }

pub type Reach {
  // The pairs that some setup has.
  pub readonly possible: PairTable<Bool>,
  // Those that one has with no open bug.
  pub readonly bug_free: PairTable<Bool>,
  // Those that one has with no unavailable option either.
  pub readonly testable: PairTable<Bool>,
}

pub spec fn Reach.describes(self, game: Plan, records: Records) -> Bool {
  shows_reachable(@possible, game, Set())
    and shows_testable(@bug_free, game, Set(), records.known.list)
    and shows_testable(@testable, game, records.unavailable, records.known.list)
}

// The table is true for exactly the pairs that some setup that can be run has.
spec fn shows_testable(
  table: PairTable<Bool>,
  game: Plan,
  unavailable: Set<OptionId>,
  bugs: [Bug],
) -> Bool {
  every pair: Pair {
    if pair.first < game.options.size and pair.second < game.options.size {
      table.covers(pair) and is_marked(table, pair) == is_testable(game, unavailable, bugs, pair)
    }
  }
}

pub fn Reach.of(game: Plan, records: Records) -> Reach {
  claim result.describes(game, records)

  possible = search.reachable_pairs(game, Set())
  (bug_free, testable) = pairs_around_bugs(game, records.unavailable, records.known, possible)
  Reach { possible, bug_free, testable }
}

// Searches again only for what has changed.
pub fn Reach.update(edit self, game: Plan, before: Records, after: Records) {
  proved require @describes(game, before)

  claim @describes(game, after)

  if after.known != before.known {
    (@bug_free, @testable) = pairs_around_bugs(game, after.unavailable, after.known, @possible)
  } else if after.unavailable != before.unavailable {
    @testable = testable_pairs(game, after.unavailable, after.known)
  }
}

// Returns the pairs that can be tested with all of the equipment, and with what's available.
fn pairs_around_bugs(
  game: Plan,
  unavailable: Set<OptionId>,
  known: KnownBugs,
  possible: PairTable<Bool>,
) -> (PairTable<Bool>, PairTable<Bool>) {
  proved require shows_reachable(possible, game, Set())

  claim shows_testable(result.0, game, Set(), known.list)
  claim shows_testable(result.1, game, unavailable, known.list)

  // Each search takes a while on a large plan, so one is skipped if its answer is known.
  bug_free = if known.open_count() == 0 {
    copy possible
  } else {
    testable_pairs(game, Set(), known)
  }

  if unavailable.is_empty() { return (bug_free, bug_free) }
  (bug_free, testable_pairs(game, unavailable, known))
}

fn testable_pairs(game: Plan, unavailable: Set<OptionId>, known: KnownBugs) -> PairTable<Bool> {
  claim shows_testable(result, game, unavailable, known.list)

  detour = known.detour(game, unavailable)
  search.reachable_pairs(detour.game, detour.unavailable)
}
