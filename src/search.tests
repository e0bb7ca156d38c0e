import ./plan_file
import ./samples { all_pairs, allowed_setups, has_pair, option_named, pair_named, random_plan }

test "a search agrees with trying every combination" (seed: u32) {
  var rng = random.new(Int(seed)), unavailable = Set<OptionId>()
  game = random_plan(edit rng)
  for _ in 0..rng.below(3) { _ = unavailable.add(rng.below(game.options.size)) }

  allowed = allowed_setups(game, unavailable)
  reachable = reachable_pairs(game, unavailable)
  for pair in all_pairs(game) {
    exists = allowed.any(setup => has_pair(setup, pair))
    expect reachable.get(pair) == exists

    found = find_setup(game, unavailable, [pair.first, pair.second], random_setup(game, edit rng))
    expect (found is not none) == exists
    if found is some(setup) { expect allowed.has(setup) and has_pair(setup, pair) }
  }
}

test "pairings can rule out a pair that none of them names" {
  game = plan_file.parse("""
    Language: English, Japanese
    Controller: Gamepad, Wheel
    Display: TV, Handheld
    never: Wheel, Handheld
    never: Japanese, TV
    """)
  reachable = reachable_pairs(game, Set())
  expect not reachable.get(pair_named(game, "Japanese", "Wheel"))
  expect reachable.get(pair_named(game, "English", "Wheel"))

  without_tv = reachable_pairs(game, Set.of([option_named(game, "TV")]))
  expect not without_tv.get(pair_named(game, "English", "Wheel"))
}

test "a hint that's allowed is kept" {
  game = plan_file.parse("A: a1, a2, a3\nB: b1, b2, b3\nC: c1, c2\nnever: a1, b1")
  for setup in allowed_setups(game, Set()) { expect find_setup(game, Set(), [], setup) == setup }
}

test "sixty unrelated switches don't delay giving up on four players with three pads" {
  var game = Plan.new()
  for switch in 0..60 { game.add_setting("Switch {switch}", false, ["On", "Off"]) }
  for player in 0..4 {
    game.add_setting("Player {player}", false, ["Red", "Green", "Blue"])
  }

  for pair in all_pairs(game) {
    if pair.first >= 120 and game.options[pair.first].name == game.options[pair.second].name {
      game.forbid(pair.first, pair.second)
    }
  }

  var rng = random.new(0)
  expect find_setup(game, Set(), [], random_setup(game, edit rng)) is none
}

// With about this many pairings, plans change from easy to impossible, so the search backtracks
// most.
test "backjumping skips no setup in a tangled plan" (seed: u32) {
  var rng = random.new(Int(seed)), game = Plan.new()
  for setting in 0..7 { game.add_setting("s{setting}", false, ["a", "b", "c"]) }
  for pair in all_pairs(game) {
    if rng.below(100) < 25 { game.forbid(pair.first, pair.second) }
  }

  allowed = allowed_setups(game, Set())
  reachable = reachable_pairs(game, Set())
  for pair in all_pairs(game) {
    expect reachable.get(pair) == allowed.any(setup => has_pair(setup, pair))
  }
}
