// What there is to test: the game's settings, their options, and the forbidden pairings.
import unicode

// Positions in a plan's `settings` and `options`.
pub type SettingId = Size
pub type OptionId = Size

// One option for each setting, in the order of the settings.
pub type Setup = List<OptionId>

pub data GameSetting { name: Text, is_slow: Bool, options: List<OptionId> }

// `conflicts` has the options that this one is forbidden with.
pub data Option { name: Text, setting: SettingId, conflicts: List<OptionId> = [] }

// Identifies an option even after the plan has been edited.
pub data OptionName { setting: Text, option: Text }

// An option is shown with its setting, since "On" or "Low" says little by itself.
pub fn OptionName.label(self) -> Text { "{@setting} = {@option}" }

// The same for every way to write one name, whatever its case or how its accents were typed.
pub fn OptionName.key(self) -> OptionName {
  OptionName { setting: unicode.name_key(@setting), option: unicode.name_key(@option) }
}

// Two options of different settings.
pub data Pair { first: OptionId, second: OptionId }

// Options are numbered through the whole plan, setting by setting.
pub type Plan {
  pub readonly settings: List<GameSetting> = [],
  pub readonly options: List<Option> = [],
  pub readonly forbidden: List<Pair> = [],
}
  // Each option is listed by its own setting, and by no other.
  claim every id, setting in @settings {
    every option in setting.options { option < @options.size and @options[option].setting == id }
  }

  claim every id, option in @options {
    option.setting < @settings.size and @settings[option.setting].options.has(id)
  }

  claim every pair in @forbidden {
    pair.first < @options.size
      and pair.second < @options.size
      and @options[pair.first].setting != @options[pair.second].setting
  }

  // **Rule 1** is claimed of `forbidden`, and the search reads `conflicts`. They always agree.
  claim every pair in @forbidden {
    @options[pair.first].conflicts.has(pair.second)
      and @options[pair.second].conflicts.has(pair.first)
  }

  claim every id, option in @options {
    every other in option.conflicts { has_pairing(@forbidden, id, other) }
  }

  // A pairing that has been forbidden stays forbidden.
  claim every method { (old @forbidden).is_prefix_of(@forbidden) }

// One of the pairs has these two options, in either order.
pub spec fn has_pairing(pairs: [Pair], one: Int, other: Int) -> Bool {
  any pair in pairs {
    (pair.first == one and pair.second == other) or (pair.first == other and pair.second == one)
  }
}

// A setup that can be run has one option of each setting, no forbidden pairing and nothing that's
// unavailable.
pub spec fn is_allowed(game: Plan, unavailable: Set<OptionId>, setup: [OptionId]) -> Bool {
  setup.size == game.settings.size
    and (every at in 0..setup.size { game.settings[at].options.has(setup[at]) })
    and (every pair in game.forbidden { not (setup.has(pair.first) and setup.has(pair.second)) })
    and (every option in setup { not unavailable.has(option) })
}

pub spec fn is_among(pair: Pair, options: [OptionId]) -> Bool {
  pair.first != pair.second and options.has(pair.first) and options.has(pair.second)
}

// Some setup that can be run has the pair.
pub spec fn is_reachable(game: Plan, unavailable: Set<OptionId>, pair: Pair) -> Bool {
  any setup: Setup {
    is_allowed(game, unavailable, setup) and is_among(pair, setup)
  }
}

pub fn Plan.new() -> Plan { Plan {} }

pub fn Plan.add_setting(edit self, name: Str, is_slow: Bool, option_names: [Text]) {
  require not option_names.is_empty()

  var options = List<OptionId>()
  for option_name in option_names {
    options.push(@options.size)
    @options.push(Option { name: option_name, setting: @settings.size })
  }

  @settings.push(GameSetting { name, is_slow, options })
}

pub fn Plan.forbid(edit self, first: OptionId, second: OptionId) {
  require first < @options.size and second < @options.size
  require @options[first].setting != @options[second].setting

  claim @forbidden == old @forbidden + [Pair { first, second }]
  claim @settings == old @settings and @options.size == old @options.size
  claim every id, option in old @options {
    @options[id].name == option.name and @options[id].setting == option.setting
  }

  @forbidden.push(Pair { first, second })
  @options[first].conflicts.push(second)
  @options[second].conflicts.push(first)
}

pub fn Plan.setting_of(self, option: OptionId) -> read GameSetting {
  @settings[@options[option].setting]
}

pub fn Plan.name_of(self, option: OptionId) -> OptionName {
  OptionName { setting: @setting_of(option).name, option: @options[option].name }
}

pub fn Plan.label(self, option: OptionId) -> Text { @name_of(option).label() }

pub fn Plan.labels(self, options: [OptionId]) -> Text {
  options.map(option => @label(option)).join(", ")
}

// Two options of different settings, with the earlier one first.
pub spec fn is_pair(game: Plan, pair: Pair) -> Bool {
  pair.first < pair.second < game.options.size
    and game.options[pair.first].setting != game.options[pair.second].setting
}

// Lists every pair once, forbidden or not, in the order of the plan.
pub fn Plan.pairs(self) -> List<Pair> {
  claim every pair: Pair {
    result.count_of(pair) == if is_pair(self, pair) { 1 } else { 0 }
  }

  claim every pair: Pair { result.has(pair) == is_pair(self, pair) }

  var pairs = List<Pair>()
  pairs.reserve(@options.size * @options.size / 2)
  for first, one in @options {
    for second in first + 1..@options.size {
      invariant every pair: Pair {
        pairs.count_of(pair)
          == if is_pair(self, pair)
              and (pair.first < first or (pair.first == first and pair.second < second)) {
                1
              } else {
                0
              }
      }

      if @options[second].setting != one.setting { pairs.push(Pair { first, second }) }
    }
  }

  pairs
}

// Visits every pair among the options of one setup.
pub fn each_pair_in(options: [OptionId], visit: fn(Pair)) {
  for at, first in options {
    for second in options[at + 1..] { visit(Pair { first, second }) }
  }
}
