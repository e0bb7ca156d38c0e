import ./history { Run }
import ./plan_file
import ./samples { all_pairs, has_pair, option_named, pair_named, racer }

// Runs what's proposed until nothing is left, or for `max_runs`.
fn campaign(game: Plan, max_runs: Int, is_broken: fn(Setup) -> Bool) -> List<Run> {
  reachable = search.reachable_pairs(game, Set())
  var runs = List<Run>(), results = PairResults.new()
  while runs.size < max_runs and propose(game, runs, results, Set(), reachable) is some(setup) {
    run = Run { options: setup, outcome: if is_broken(setup) { :failed } else { :passed } }
    results.add(run)
    runs.push(run)
  }

  runs
}

fn uncleared(game: Plan, runs: [Run]) -> List<Pair> {
  reachable = search.reachable_pairs(game, Set())
  all_pairs(game).filter(pair => {
    reachable.get(pair)
      and not runs.any(run => run.outcome is :passed and has_pair(run.options, pair))
  })
}

// Counts the changes to settings that are slow in `game`.
fn slow_changes(game: Plan, runs: [Run]) -> Int {
  var count = 0
  for at in 1..runs.size {
    count += runs[at].options.count(option => {
      game.setting_of(option).is_slow and not runs[at - 1].options.has(option)
    })
  }

  count
}

// Ten settings of five options each, of which the first few are slow.
fn wide_plan(slow_count: Int) -> Plan {
  var game = Plan.new()
  for setting in 0..10 {
    game.add_setting("s{setting}", setting < slow_count, List.filled_by(5, option => "o{option}"))
  }

  game
}

test "the racer's 147 setups are covered in a few more than the 12 runs that any plan needs" {
  game = racer()
  runs = campaign(game, 100, _ => false)
  expect samples.allowed_setups(game, Set()).size == 147
  expect uncleared(game, runs).is_empty()
  expect runs.size <= 16 and slow_changes(game, runs) <= 16
}

test "marking two settings as slow halves their changes, for some more runs" {
  marked = campaign(wide_plan(2), 100, _ => false)
  unmarked = campaign(wide_plan(0), 100, _ => false)
  expect unmarked.size <= 46 and marked.size <= 60
  expect 2 * slow_changes(wide_plan(2), marked) <= slow_changes(wide_plan(2), unmarked)
}

test "of two setups that cover as much, it takes the one with the quick change" {
  game = plan_file.parse(each("A (slow): a1, a2\nB: b1, b2", "B: b1, b2\nA (slow): a1, a2"))
  expect slow_changes(game, campaign(game, 100, _ => false)) == 1
}

test "retests narrow the failures down to the one pair that's broken" {
  game = racer()
  reachable = search.reachable_pairs(game, Set())
  for broken in all_pairs(game).filter(pair => reachable.get(pair)) {
    // Pairs that can't be tried without the broken one can't be cleared either.
    passing = samples.allowed_setups(game, Set()).filter(setup => not has_pair(setup, broken))
    expect uncleared(game, campaign(game, 26, setup => has_pair(setup, broken)))
      == all_pairs(game).filter(pair => {
        reachable.get(pair) and not passing.any(setup => has_pair(setup, pair))
      })
  }
}

test "a broken option doesn't keep other options' pairs from being cleared" {
  game = racer()
  german = option_named(game, "German")
  left = uncleared(game, campaign(game, 26, setup => setup.has(german)))
  expect left.size == 11 and left.all(pair => pair.first == german)
}

test "the last broken pair is retested in new company" {
  game = racer()
  broken = pair_named(game, "German", "Wheel")
  failed =
    campaign(game, 26, setup => has_pair(setup, broken)).filter(run => run.outcome is :failed)
  expect failed.size >= 5 and Set.of(failed.map(run => run.options)).size == failed.size
}
