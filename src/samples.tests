// Plans for the tests, and a slow, plain account of which setups they allow.
import random
import ./plan { OptionId, Pair, Plan, Setup }
import ./plan_file
import ./queue { Queue }

pub const racer_text: Str = embed "../examples/racer/plan.txt"

pub fn racer() -> Plan { plan_file.parse(racer_text) }

// Its settings are in the same rows as the racer's.
pub const small_plan = "Language (slow): English, French\nController: Gamepad, Wheel\n"

// Up to five settings of up to four options, with anything from no forbidden pairings to so many
// that no setup is left.
pub fn random_plan(edit rng: random.Rng) -> Plan {
  var game = Plan.new()
  for setting in 0..2 + rng.below(4) {
    names = List.filled_by(1 + rng.below(4), option => "o{option}")
    game.add_setting("s{setting}", rng.below(2) == 0, names)
  }

  percent = rng.below(5) * 10
  for pair in all_pairs(game) {
    if rng.below(100) < percent { game.forbid(pair.second, pair.first) }
  }

  game
}

pub fn all_pairs(game: Plan) -> List<Pair> {
  var pairs = List<Pair>()
  for first, one in game.options {
    for second, other in game.options {
      if one.setting < other.setting { pairs.push(Pair { first, second }) }
    }
  }

  pairs
}

pub fn has_pair(options: [OptionId], pair: Pair) -> Bool {
  options.has(pair.first) and options.has(pair.second)
}

// Tries every combination.
pub fn allowed_setups(game: Plan, unavailable: Set<OptionId>) -> List<Setup> {
  var setups: List<Setup> = [[]]
  for setting in game.settings {
    setups = setups.flat_map(start => setting.options.map(option => start + [option]))
  }

  setups.filter(setup => {
    not setup.any(option => unavailable.has(option))
      and not game.forbidden.any(pair => has_pair(setup, pair))
  })
}

pub fn option_named(game: Plan, name: Str) -> OptionId {
  game.options.find_where(option => option.name == name) else panic("no option is called {name}")
}

pub fn racer_options(names: [Str]) -> List<OptionId> {
  names.map(name => option_named(racer(), name))
}

pub fn pair_named(game: Plan, first: Str, second: Str) -> Pair {
  Pair { first: option_named(game, first), second: option_named(game, second) }
}

pub fn set_available(edit work: Queue, name: Str, is_available: Bool) {
  _ = work.apply(:mark(option_named(work.game, name), is_available))
}

pub fn file_on(edit work: Queue, names: [Str]) {
  _ = work.apply(:file_bug(names.map(name => option_named(work.game, name)), ""))
}
