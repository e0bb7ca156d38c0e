// Finds setups that have no forbidden pairing and no unavailable option.
//
// Forbidden pairings can combine to rule out a pair that none of them names, so this is a complete
// search: it only answers "none" when there really is no such setup.
import random
import ./pair_table { PairTable }
import ./plan { OptionId, Pair, Plan, SettingId, Setup }

// Why an option can't be chosen at this point of a search.
type Ban = unavailable | conflicts_with(SettingId)

// A setup that's partly chosen. `open_counts` has each setting's number of options with no ban.
type Search { chosen: List<OptionId?>, bans: List<Ban?>, open_counts: List<Int> }

// A dead end lists the settings whose choices led to it.
type Ending = complete | dead_end(Set<SettingId>)

// Returns an allowed setup that has all of `pinned`, which are options of different settings. It
// tries the options in `hint` first.
pub fn find_setup(
  game: Plan,
  unavailable: Set<OptionId>,
  pinned: [OptionId],
  hint: Setup,
) -> Setup? {
  var search = Search.new(game, unavailable)
  for option in pinned {
    if search.bans[option] is not none { return none }
    _ = search.choose(game, option)
  }

  if search.extend(game, hint) is not :complete { return none }
  search.chosen.map(option => option else panic("a complete search has chosen every setting"))
}

// Says for each pair whether any allowed setup has it.
pub fn reachable_pairs(game: Plan, unavailable: Set<OptionId>) -> PairTable<Bool> {
  var reachable = PairTable.new(game.options.size, false), rng = random.new(0)
  if find_setup(game, unavailable, [], random_setup(game, edit rng)) is none { return reachable }

  // Settling each option first saves a failed search for every pair that it's in.
  is_usable = List.filled_by(game.options.size, option => {
    find_setup(game, unavailable, [option], random_setup(game, edit rng)) is not none
  })

  // One setup vouches for all of its pairs, and random hints make each vouch for many new ones.
  game.each_pair(pair => {
    if reachable.get(pair) or not is_usable[pair.first] or not is_usable[pair.second] { return }
    hint = random_setup(game, edit rng)
    if find_setup(game, unavailable, [pair.first, pair.second], hint) is some(setup) {
      plan.each_pair_in(setup, found => reachable.set(found, true))
    }
  })

  reachable
}

// Returns any option for each setting, to use as a hint. It may not be allowed.
pub fn random_setup(game: Plan, edit rng: random.Rng) -> Setup {
  game.settings.map(setting => setting.options[rng.below(setting.options.size)])
}

fn Search.new(game: Plan, unavailable: Set<OptionId>) -> Search {
  var search = Search {
    chosen: List.filled(game.settings.size, none),
    bans: List.filled(game.options.size, none),
    open_counts: game.settings.map(setting => Int(setting.options.size)),
  }

  for option in unavailable { search.ban(game, option, :unavailable) }
  search
}

fn Search.ban(edit self, game: Plan, option: OptionId, reason: Ban) {
  @bans[option] = reason
  @open_counts[game.options[option].setting] -= 1
}

// Returns the options that this choice bans, for `take_back`.
fn Search.choose(edit self, game: Plan, option: OptionId) -> List<OptionId> {
  setting = game.options[option].setting
  @chosen[setting] = option
  var banned = List<OptionId>()
  for other in game.options[option].conflicts {
    if @bans[other] is none {
      @ban(game, other, :conflicts_with(setting))
      banned.push(other)
    }
  }

  banned
}

fn Search.take_back(edit self, game: Plan, setting: SettingId, banned: [OptionId]) {
  @chosen[setting] = none
  for option in banned {
    @bans[option] = none
    @open_counts[game.options[option].setting] += 1
  }
}

// The unchosen setting with the fewest options left, which meets a dead end soonest.
fn Search.tightest_setting(self) -> SettingId? {
  var tightest: SettingId? = none
  for setting, count in @open_counts {
    if @chosen[setting] is not none { continue }
    if tightest is some(best) and @open_counts[best] <= count { continue }
    tightest = setting
  }

  tightest
}

// Chooses the remaining settings, by backtracking with conflict-directed backjumping.
fn Search.extend(edit self, game: Plan, hint: Setup) -> Ending {
  setting = @tightest_setting() else return :complete
  options = game.settings[setting].options
  start = options.find(hint[setting]) else panic("a hint has one option of each setting")

  var culprits = Set<SettingId>()
  for offset in 0..options.size {
    option = options[(start + offset) % options.size]
    if @bans[option] is some(ban) {
      if ban is :conflicts_with(culprit) { _ = culprits.add(culprit) }
      continue
    }

    banned = @choose(game, option)
    :dead_end(deeper) = @extend(game, hint) else return :complete
    @take_back(game, setting, banned)

    // If this setting played no part, its other options would meet the same dead end. Without this
    // jump, every unrelated setting would multiply the time that it takes to give up.
    if not deeper.has(setting) { return :dead_end(deeper) }
    culprits.add_all(deeper)
  }

  _ = culprits.swap_remove(setting)
  :dead_end(culprits)
}
