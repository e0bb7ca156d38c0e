// Finds the option that takes the place of one that's been marked unavailable.
import ./history { untested_in }
import ./plan { OptionId, Plan, SettingId, Setup }
import ./records { Proposal, Records }
import ./situation { Situation, is_worth_running }

// A stand-in has to leave the setup worth running. `chosen` is none only if no option does.
// Otherwise none that does gives more untested pairs, and none before it gives as many.
pub spec fn is_best_stand_in(
  game: Plan,
  records: Records,
  setup: Setup,
  row: SettingId,
  chosen: OptionId?,
) -> Bool {
  require row < setup.size and row < game.settings.size

  (options, runs) = (game.settings[row].options, records.runs)
  if chosen is some(stand_in) {
    best = setup.with_item_at(row, stand_in)
    is_worth_running(game, records, best) and any place in 0..options.size {
      options[place] == stand_in and every at, option in options {
        other = setup.with_item_at(row, option)
        if is_worth_running(game, records, other) {
          untested_in(runs, other) < untested_in(runs, best)
            or (untested_in(runs, other) == untested_in(runs, best) and place <= at)
        }
      }
    }
  } else {
    every option in options {
      not is_worth_running(game, records, setup.with_item_at(row, option))
    }
  }
}

// The option for this row that gives the setup the most untested pairs, or the first if they tie.
pub fn best_stand_in(now: Situation, setup: Setup, row: SettingId) -> OptionId? {
  require row < setup.size and row < now.game.settings.size

  claim is_best_stand_in(now.game, now.records, setup, row, result)

  choices = now.game.settings[row].options.filter(option => {
    now.can_propose(Proposal { setup: with_option(copy setup, row, option) })
  })

  choices.max_by(option => now.results.untested_count(with_option(copy setup, row, option)))
}

pub fn with_option(take setup: Setup, row: SettingId, option: OptionId) -> Setup {
  setup[row] = option
  setup
}
