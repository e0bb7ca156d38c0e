// Finds setups that have no forbidden pairing and no unavailable option.
//
// Forbidden pairings can combine to rule out a pair that none of them names, so this is a complete
// search: it only answers "none" when there really is no such setup.
import random
import ./pair_table { PairTable, is_marked }
import ./plan { OptionId, Pair, Plan, SettingId, Setup, is_allowed, is_among, is_reachable }

// Why an option can't be chosen at this point of a search.
type Ban = unavailable | conflicts_with(SettingId)

// A setup that's partly chosen. `open_counts` has each setting's number of options with no ban.
// `unavailable` is only there for the proofs.
type Search {
  chosen: List<OptionId?>,
  bans: List<Ban?>,
  open_counts: List<Int>,
  unavailable: ProofOnly<Set<OptionId>>,
}

// The choices keep the rules, and an option is banned exactly when there's a reason.
spec fn is_sound(search: Search, game: Plan) -> Bool {
  search.chosen.size == game.settings.size
    and search.open_counts.size == game.settings.size
    and search.bans.size == game.options.size
    and (every option, ban in search.bans {
      match ban {
        none => not search.unavailable.has(option)
        :unavailable => search.unavailable.has(option)
        :conflicts_with(setting) => setting < search.chosen.size
          and search.chosen[setting] is some(culprit)
          and culprit < game.options.size
          and game.options[culprit].conflicts.has(option)
      }
    })
    and (every setting, choice in search.chosen {
      if choice is some(option) {
        option < game.options.size
          and game.options[option].setting == setting
          and search.bans[option] is none
          and every other in game.options[option].conflicts {
            other < search.bans.size and search.bans[other] is not none
          }
      }
    })
}

// The setup has what was chosen for each of these settings.
spec fn agrees(setup: [OptionId], chosen: [OptionId?], settings: Set<SettingId>) -> Bool {
  every setting in settings {
    setting < chosen.size and setting < setup.size and chosen[setting] == setup[setting]
  }
}

// A dead end lists the settings whose choices led to it.
type Ending = complete | dead_end(Set<SettingId>)

// Returns an allowed setup that has all of `pinned`, which are options of different settings. It
// tries the options in `hint` first.
pub fn find_setup(
  game: Plan,
  unavailable: Set<OptionId>,
  pinned: [OptionId],
  hint: Setup,
) -> Setup? {
  require every option in pinned { option < game.options.size }
  require every j in 0..pinned.size {
    every i in 0..j {
      game.options[pinned[i]].setting != game.options[pinned[j]].setting
    }
  }

  claim if result is some(setup) {
    is_allowed(game, unavailable, setup) and every option in pinned { setup.has(option) }
  }

  claim if result is none {
    every setup: Setup {
      not (is_allowed(game, unavailable, setup) and every option in pinned { setup.has(option) })
    }
  }

  var search = Search.new(game, unavailable)
  for at, option in pinned {
    invariant every choice in search.chosen {
      if choice is some(made) { pinned[..at].has(made) }
    }

    invariant every done in pinned[..at] { search.chosen[game.options[done].setting] == done }

    if search.bans[option] is not none { return none }
    _ = search.choose(game, option)
  }

  if search.extend(game, hint) is not :complete { return none }
  search.chosen.map(option => option else panic("a complete search has chosen every setting"))
}

// The table is true for exactly the pairs that some allowed setup has.
pub spec fn shows_reachable(
  table: PairTable<Bool>,
  game: Plan,
  unavailable: Set<OptionId>,
) -> Bool {
  every pair: Pair {
    if pair.first < game.options.size and pair.second < game.options.size {
      table.covers(pair) and is_marked(table, pair) == is_reachable(game, unavailable, pair)
    }
  }
}

// Says for each pair whether any allowed setup has it.
pub fn reachable_pairs(game: Plan, unavailable: Set<OptionId>) -> PairTable<Bool> {
  claim shows_reachable(result, game, unavailable)

  var reachable = PairTable.new(game.options.size, false), rng = random.new(0)
  if find_setup(game, unavailable, [], random_setup(game, edit rng)) is none { return reachable }

  // Settling each option first saves a failed search for every pair that it's in.
  var is_usable = List<Bool>()
  for option in 0..game.options.size {
    invariant is_usable.size == option
    invariant every setup: Setup {
      if is_allowed(game, unavailable, setup) {
        every done, answer in is_usable {
          if setup.has(done) { answer }
        }
      }
    }

    is_usable.push(
      find_setup(game, unavailable, [option], random_setup(game, edit rng)) is not none
    )
  }

  // One setup vouches for all of its pairs, and random hints make each vouch for many new ones.
  pairs = game.pairs()
  for at, pair in pairs {
    invariant every done in pairs[..at] {
      if is_reachable(game, unavailable, done) { reachable.get(done) }
    }

    if reachable.get(pair) or not is_usable[pair.first] or not is_usable[pair.second] { continue }
    hint = random_setup(game, edit rng)
    if find_setup(game, unavailable, [pair.first, pair.second], hint) is some(setup) {
      mark_pairs(edit reachable, setup)
    }
  }

  // The list has each pair in only one order, and the table has both.
  prove every pair: Pair {
    if is_reachable(game, unavailable, pair) { reachable.get(pair) }
  } by {
    spec swapped = Pair { first: pair.second, second: pair.first }
    prove is_reachable(game, unavailable, swapped)
    prove pairs.has(pair) or pairs.has(swapped)
    prove reachable.get(swapped) == reachable.get(pair)
  }

  reachable
}

fn mark_pairs(edit table: PairTable<Bool>, setup: [OptionId]) {
  proved require every j in 0..setup.size {
    every i in 0..j { setup[i] != setup[j] }
  }

  claim every pair: Pair {
    if (old table).covers(pair) {
      table.covers(pair) and table.get(pair) == ((old table).get(pair) or is_among(pair, setup))
    }
  }

  for at, first in setup {
    invariant every pair: Pair {
      if (old table).covers(pair) {
        table.covers(pair)
          and table.get(pair) == ((old table).get(pair) or is_among(pair, setup[..at]))
      }
    }

    for done, second in setup[..at] {
      invariant every pair: Pair {
        if (old table).covers(pair) {
          table.covers(pair)
            and table.get(pair)
              == ((old table).get(pair)
                or is_among(pair, setup[..at])
                or (pair.first == first and setup[..done].has(pair.second))
                or (pair.second == first and setup[..done].has(pair.first)))
        }
      }

      table.set(Pair { first, second }, true)
    }
  }
}

// Returns any option for each setting, to use as a hint. It may not be allowed.
pub fn random_setup(game: Plan, edit rng: random.Rng) -> Setup {
  game.settings.map(setting => setting.options[rng.below(setting.options.size)])
}

fn Search.new(game: Plan, unavailable: Set<OptionId>) -> Search {
  claim is_sound(result, game) and identical(result.unavailable, unavailable)
  claim every choice in result.chosen { choice is none }

  var search = Search {
    chosen: List.filled(game.settings.size, none),
    bans: List.filled(game.options.size, none),
    open_counts: game.settings.map(setting => Int(setting.options.size)),
    unavailable: proof_only(unavailable),
  }

  for option in unavailable {
    invariant every other, ban in search.bans {
      if unavailable.has(other) and not _rest.has(other) {
        ban is :unavailable
      } else {
        ban is none
      }
    }

    search.ban(game, option, :unavailable)
  }

  search
}

fn Search.ban(edit self, game: Plan, option: OptionId, reason: Ban) {
  @bans[option] = reason
  @open_counts[game.options[option].setting] -= 1
}

// Returns the options that this choice bans, for `take_back`.
fn Search.choose(edit self, game: Plan, option: OptionId) -> List<OptionId> {
  proved require is_sound(self, game) and option < game.options.size
  proved require @bans[option] is none and @chosen[game.options[option].setting] is none

  claim is_sound(self, game) and identical(@unavailable, old @unavailable)
  claim @chosen == (old @chosen).with_item_at(game.options[option].setting, option)
  claim every other, ban in old @bans {
    if result.has(other) { ban is none } else { @bans[other] == ban }
  }

  setting = game.options[option].setting
  @chosen[setting] = option
  var banned = List<OptionId>()
  conflicts = game.options[option].conflicts
  for at, other in conflicts {
    invariant every id, ban in old @bans {
      if ban is none and conflicts[..at].has(id) {
        banned.has(id) and @bans[id] == :conflicts_with(setting)
      } else {
        not banned.has(id) and @bans[id] == ban
      }
    }

    if @bans[other] is none {
      @ban(game, other, :conflicts_with(setting))
      banned.push(other)
    }
  }

  banned
}

fn Search.take_back(edit self, game: Plan, setting: SettingId, banned: [OptionId]) {
  claim @chosen == (old @chosen).with_item_at(setting, none)
  claim @bans.size == old @bans.size and @open_counts.size == old @open_counts.size
  claim every option, ban in @bans {
    ban == if banned.has(option) { none } else { (old @bans)[option] }
  }

  claim identical(@unavailable, old @unavailable)

  @chosen[setting] = none
  for option in banned {
    @bans[option] = none
    @open_counts[game.options[option].setting] += 1
  }
}

// The unchosen setting with the fewest options left, which meets a dead end soonest.
fn Search.tightest_setting(self) -> SettingId? {
  proved require @chosen.size == @open_counts.size

  claim if result is some(setting) {
    setting < @chosen.size and @chosen[setting] is none
  } else {
    every choice in @chosen { choice is not none }
  }

  var tightest: SettingId? = none
  for setting, count in @open_counts {
    if @chosen[setting] is not none { continue }
    if tightest is some(best) and @open_counts[best] <= count { continue }
    tightest = setting
  }

  tightest
}

// Chooses the remaining settings, by backtracking with conflict-directed backjumping.
fn Search.extend(edit self, game: Plan, hint: Setup) -> Ending {
  proved require is_sound(self, game)

  claim is_sound(self, game) and identical(@unavailable, old @unavailable)
  claim every setting, choice in old @chosen { choice is none or @chosen[setting] == choice }
  claim if result is :complete {
    every choice in @chosen { choice is not none }
  }

  // A dead end changes nothing, and no allowed setup has all of its culprits' choices.
  claim if result is :dead_end(culprits) {
    @chosen == old @chosen
      and @bans == old @bans
      and (every culprit in culprits { culprit < @chosen.size and @chosen[culprit] is not none })
      and every setup: Setup {
        not (is_allowed(game, @unavailable, setup) and agrees(setup, @chosen, culprits))
      }
  }

  setting = @tightest_setting() else return :complete
  options = game.settings[setting].options
  start = options.find(hint[setting]) else panic("a hint has one option of each setting")

  var culprits = Set<SettingId>()
  for offset in 0..options.size {
    invariant is_sound(self, game) and identical(@unavailable, old @unavailable)
    invariant @chosen == old @chosen and @bans == old @bans
    invariant every culprit in culprits {
      culprit < @chosen.size and (culprit == setting or @chosen[culprit] is not none)
    }

    // An allowed setup that agrees with the culprits has none of the options tried so far.
    invariant every setup: Setup {
      if is_allowed(game, @unavailable, setup) and every culprit in culprits {
        culprit == setting or @chosen[culprit] == setup[culprit]
      } {
        every at, tried in options {
          if start <= at < start + offset or at < start + offset - options.size {
            setup[setting] != tried
          }
        }
      }
    }

    option = options[(start + offset) % options.size]
    if @bans[option] is some(ban) {
      if ban is :conflicts_with(culprit) { _ = culprits.add(culprit) }
      continue
    }

    banned = @choose(game, option)
    :dead_end(deeper) = @extend(game, hint) else return :complete
    @take_back(game, setting, banned)

    // If this setting played no part, its other options would meet the same dead end. Without this
    // jump, every unrelated setting would multiply the time that it takes to give up.
    if not deeper.has(setting) { return :dead_end(deeper) }
    culprits.add_all(deeper)
  }

  _ = culprits.swap_remove(setting)
  :dead_end(culprits)
}
