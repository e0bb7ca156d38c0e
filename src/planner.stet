// Chooses the next setup.
//
// It starts from each of several target pairs, finds an allowed setup around it, and then changes
// one option at a time while that helps. The result is a good setup, and may not be the best.
import random
import ./history { PairResults, Run, appears_in, failures_in }
import ./pair_table { PairTable }
import ./plan {
  OptionId, Pair, Plan, SettingId, Setup, is_allowed, is_among, is_pair, is_reachable,
}
import ./search

// How many of the targets nearest to the last setup are tried, and how many others.
const targets_of_each_kind = 24

// The tester's effort for the run itself, and for each change before it.
const run_effort = 20
const slow_change_effort = 10
const quick_change_effort = 1

// Prospects are in millionths, so that adding them and taking them away is exact.
const one = 1_000_000

// What a pair, an option or a whole setup has to offer. An untested pair is worth one, and each
// failed run spreads one unit of suspicion over its uncleared pairs.
data Prospect { worth: Int = 0, suspicion: Int = 0, effort: Int = 0 }

fn Prospect.plus(self, other: Prospect) -> Prospect {
  Prospect {
    worth: @worth + other.worth,
    suspicion: @suspicion + other.suspicion,
    effort: @effort + other.effort,
  }
}

fn Prospect.minus(self, other: Prospect) -> Prospect {
  @plus(Prospect { worth: -other.worth, suspicion: -other.suspicion, effort: -other.effort })
}

// The logarithm of the worth for each unit of effort, discounted by the risk of failing again. The
// factor of two makes it best to retest half of a failed run's suspects, as a bisection would.
fn Prospect.score(self) -> F64 {
  (F64(@worth) / F64(@effort)).ln() - 2.0 * F64(@suspicion) / F64(one)
}

type Planner {
  game: read Plan,
  unavailable: read Set<OptionId>,
  pairs: PairTable<Prospect>,
  // What it takes to have each option, coming from the last run.
  efforts: List<Int>,
  failed_setups: Set<Setup>,
}

// A setup that hasn't failed before beats any that has.
type Rating = (Bool, F64)

// The pair is uncleared, and some setup that can be run has it.
pub spec fn is_open(game: Plan, runs: [Run], unavailable: Set<OptionId>, pair: Pair) -> Bool {
  is_reachable(game, unavailable, pair) and not appears_in(runs, :passed, pair)
}

// No open pair has failed less often than this one. An untested pair has never failed.
pub spec fn is_least_failed(
  game: Plan,
  runs: [Run],
  unavailable: Set<OptionId>,
  pair: Pair,
) -> Bool {
  is_open(game, runs, unavailable, pair) and every other: Pair {
    if is_open(game, runs, unavailable, other) {
      failures_in(runs, pair) <= failures_in(runs, other)
    }
  }
}

// Returns an allowed setup that has one of the least failed of the uncleared pairs that can be
// reached, or none if there are no such pairs. So while any is untested, each run tries a new one.
pub fn propose(
  game: Plan,
  runs: [Run],
  results: PairResults,
  unavailable: Set<OptionId>,
  reachable: PairTable<Bool>,
) -> Setup? {
  proved require results.runs == runs
  proved require search.shows_reachable(reachable, game, unavailable)

  claim if result is some(setup) {
    is_allowed(game, unavailable, setup) and any pair: Pair {
      is_among(pair, setup) and is_least_failed(game, runs, unavailable, pair)
    }
  } else {
    every pair: Pair { not is_open(game, runs, unavailable, pair) }
  }

  last: List<OptionId> = if runs.last() is some(run) { run.options } else { [] }
  planner = Planner {
    game,
    unavailable,
    pairs: pair_prospects(game, runs, results),
    efforts: change_efforts(game, last),
    failed_setups: Set.of(runs.filter(run => run.outcome is :failed).map(run => run.options)),
  }

  var rng = random.new(runs.size)
  targets =
    planner.pick_targets(least_failed_pairs(game, results, unavailable, reachable), edit rng)
  candidates = targets.map(target => {
    start = search.find_setup(
      game,
      unavailable,
      [target.first, target.second],
      hint(game, last, edit rng),
    )
    planner.improve(start else panic("a target is reachable"), target)
  })

  best = try candidates.max_by(setup => planner.rate(setup, planner.prospect_of(setup)))
  copy best
}

fn least_failed_pairs(
  game: Plan,
  results: PairResults,
  unavailable: Set<OptionId>,
  reachable: PairTable<Bool>,
) -> List<Pair> {
  proved require search.shows_reachable(reachable, game, unavailable)

  claim every pair in result {
    is_pair(game, pair) and is_least_failed(game, results.runs, unavailable, pair)
  }

  claim every pair: Pair {
    if is_open(game, results.runs, unavailable, pair) { not result.is_empty() }
  }

  var pairs = List<Pair>(), fewest = Int.max_value()
  all_pairs = game.pairs()
  for at, pair in all_pairs {
    invariant if pairs.is_empty() { fewest == Int.max_value() }
    invariant every done in all_pairs[..at] {
      if is_open(game, results.runs, unavailable, done) {
        not pairs.is_empty() and fewest <= failures_in(results.runs, done)
      }
    }

    invariant every kept in pairs {
      is_pair(game, kept)
        and is_open(game, results.runs, unavailable, kept)
        and failures_in(results.runs, kept) == fewest
    }

    if not reachable.get(pair) or results.is_cleared(pair) { continue }
    failures = results.failure_count(pair)
    if failures < fewest { (pairs, fewest) = ([], failures) }
    if failures == fewest { pairs.push(pair) }
  }

  // The list has each pair in only one order, and the claims are about both.
  prove every pair: Pair {
    if is_open(game, results.runs, unavailable, pair) {
      not pairs.is_empty() and fewest <= failures_in(results.runs, pair)
    }
  } by {
    spec swapped = Pair { first: pair.second, second: pair.first }
    prove is_open(game, results.runs, unavailable, swapped)
    prove all_pairs.has(pair) or all_pairs.has(swapped)
    prove failures_in(results.runs, swapped) == failures_in(results.runs, pair)
  }

  pairs
}

fn pair_prospects(game: Plan, runs: [Run], results: PairResults) -> PairTable<Prospect> {
  var pairs = PairTable.new(game.options.size, Prospect {})
  for pair in game.pairs() {
    if results.is_cleared(pair) { continue }
    pairs.set(pair, Prospect { worth: one.ceil_div(1 + results.failure_count(pair)) })
  }

  for run in runs {
    if run.outcome is not :failed { continue }
    var suspects = List<Pair>()
    plan.each_pair_in(run.options, pair => if not results.is_cleared(pair) { suspects.push(pair) })
    for pair in suspects {
      pairs.set(pair, pairs.get(pair).plus(Prospect { suspicion: one / suspects.size }))
    }
  }

  pairs
}

// Before the first run, nothing counts as a change.
fn change_efforts(game: Plan, last: [OptionId]) -> List<Int> {
  List.filled_by(game.options.size, option => {
    if last.is_empty() or last.has(option) { return 0 }
    if game.setting_of(option).is_slow { slow_change_effort } else { quick_change_effort }
  })
}

// Keeps the slow settings as they are, and varies the rest.
fn hint(game: Plan, last: [OptionId], edit rng: random.Rng) -> Setup {
  var setup = search.random_setup(game, edit rng)
  for option in last {
    if game.setting_of(option).is_slow { setup[game.options[option].setting] = option }
  }

  setup
}

fn Planner.pick_targets(self, take pairs: List<Pair>, edit rng: random.Rng) -> List<Pair> {
  claim result.is_empty() == (old pairs).is_empty()
  claim every pair in result { (old pairs).has(pair) }

  if pairs.size <= 2 * targets_of_each_kind { return pairs }
  rng.shuffle(edit pairs)
  var rest = pairs.split_off(targets_of_each_kind)
  rest.sort_by_int(pair => @efforts[pair.first] + @efforts[pair.second])
  pairs.extend(rest[..targets_of_each_kind])
  pairs
}

// Changes options outside the target until no single change gives a better rating.
fn Planner.improve(self, take setup: Setup, target: Pair) -> Setup {
  proved require is_allowed(@game, @unavailable, setup) and is_among(target, setup)

  claim is_allowed(@game, @unavailable, result) and is_among(target, result)

  var total = @prospect_of(setup), rating = @rate(setup, total), has_improved = true
  while has_improved {
    invariant is_allowed(@game, @unavailable, setup) and is_among(target, setup)

    has_improved = false
    for setting, listed in @game.settings {
      var kept = setup[setting]
      if kept == target.first or kept == target.second { continue }

      rest = total.minus(@share_of(setup, setting))
      for option in listed.options {
        // So the best option so far can be put back after the loop.
        invariant is_allowed(@game, @unavailable, setup.with_item_at(setting, kept))

        if not @fits(setup, option) { continue }
        setup[setting] = option
        changed = rest.plus(@share_of(setup, setting))
        changed_rating = @rate(setup, changed)
        if changed_rating > rating {
          (kept, total, rating, has_improved) = (option, changed, changed_rating, true)
        }
      }

      setup[setting] = kept
    }
  }

  setup
}

fn Planner.fits(self, setup: Setup, option: OptionId) -> Bool {
  proved require is_allowed(@game, @unavailable, setup) and option < @game.options.size

  claim if result {
    is_allowed(@game, @unavailable, setup.with_item_at(@game.options[option].setting, option))
  }

  not @unavailable.has(option)
    and not @game.options[option].conflicts.any(
      other => setup[@game.options[other].setting] == other
    )
}

fn Planner.prospect_of(self, setup: Setup) -> Prospect {
  var total = Prospect { effort: run_effort + setup.sum(option => @efforts[option]) }
  plan.each_pair_in(setup, pair => total = total.plus(@pairs.get(pair)))
  total
}

// The part of a setup's prospect that depends on one setting.
fn Planner.share_of(self, setup: Setup, setting: SettingId) -> Prospect {
  first = setup[setting]
  var share = Prospect { effort: @efforts[first] }
  for second in setup {
    if second != first { share = share.plus(@pairs.get(Pair { first, second })) }
  }

  share
}

fn Planner.rate(self, setup: Setup, prospect: Prospect) -> Rating {
  (not @failed_setups.has(setup), prospect.score())
}
