// The tester's progress as it's saved. Options are saved by name, so the plan can be edited between
// sessions, and a name that has left the plan is kept in case it comes back.
import json { Json }
import ./bugs { Bug, KnownBugs }
import ./history { Dropped, Outcome, Run }
import ./plan { OptionId, OptionName, Plan }
import ./queue { Queue }
import ./records { Proposal, Records }

// From each setting's name to its option's.
type NamedSetup = Map<Text, Text>

data SavedRun {
  setup: NamedSetup,
  outcome: Outcome,
  is_repeat: Bool,
  forgot: List<NamedSetup> = [],
}

data SavedProposal { setup: NamedSetup, is_repeat: Bool }

data SavedBug { number: Size, options: List<OptionName>, note: Text, fixed_in: Size? }
  where 1 <= options.size <= 2, "a bug has one option or two"

data Saved {
  runs: List<SavedRun>,
  unavailable: List<OptionName>,
  proposal: SavedProposal?,
  dropped: List<NamedSetup> = [],
  interrupted: NamedSetup? = none,
  bugs: List<SavedBug> = [],
  last_bug_number: Size = 0,
}
  where every bug in bugs { 1 <= bug.number <= last_bug_number }, "a bug's number is out of range",
    every at in 1..bugs.size { bugs[at - 1].number < bugs[at].number }, "the bugs are out of order",
    every bug in bugs {
      if bug.fixed_in is some(run) { run < runs.size }
    }, "a bug was fixed in a run that isn't there"

Saved is Json { is_saved = true }

// `notice` says what an edit to the plan has affected.
pub data Resumed { work: Queue, notice: Text = "" }

pub fn encode(game: Plan, records: Records) -> Text {
  saved = Saved {
    runs: records.runs.map(run => SavedRun {
      setup: named_setup(run.names(game)),
      outcome: run.outcome,
      is_repeat: run.is_repeat,
      forgot: run.forgot.map(setup => named_dropped(game, setup)),
    }),
    unavailable: names_of(game, records.unavailable.keys()) + records.retired_marks,
    proposal: records.proposal.map(shown => SavedProposal {
      setup: named_setup(names_of(game, shown.setup)),
      is_repeat: shown.is_repeat,
    }),
    dropped: records.dropped.map(setup => named_dropped(game, setup)),
    interrupted: (records.proposal?.interrupted).map(setup => named_dropped(game, setup)),
    bugs: records.known.list.map(bug => SavedBug {
      number: bug.number,
      options: bug.names(game),
      note: bug.note,
      fixed_in: bug.fixed_in,
    }),
    last_bug_number: records.known.last_number,
  }

  "{json.pretty(json.encode(saved))}\n"
}

// Fails on a field that it doesn't know, because the next save would drop that.
pub fn decode(take game: Plan, bytes: [u8]) -> Resumed {
  restore(game, json.decode_saved<Saved>(bytes))
}

// `options` has the plan's option for each of the names, and `retired` has the names that aren't in
// the plan, however they're written. Neither has anything else.
spec fn follows_names(
  game: Plan,
  names: [OptionName],
  options: [OptionId],
  retired: [OptionName],
) -> Bool {
  opaque

  (every id in options {
    id < game.options.size and any name in names { game.name_of(id).key() == name.key() }
  })
    and (every name in names {
      retired.has(name) or any id in options { game.name_of(id).key() == name.key() }
    })
    and every name in retired {
      names.has(name) and every id in 0..game.options.size { game.name_of(id).key() != name.key() }
    }
}

spec fn is_restored(game: Plan, saved: SavedRun, run: Run) -> Bool {
  run.outcome == saved.outcome
    and run.is_repeat == saved.is_repeat
    and follows_names(game, names_in(saved.setup), run.options, run.retired)
    and run.forgot.size == saved.forgot.size
    and every at, setup in run.forgot {
      follows_names(game, names_in(saved.forgot[at]), setup.options, setup.retired)
    }
}

spec fn is_same_bug(game: Plan, saved: SavedBug, bug: Bug) -> Bool {
  bug.number == saved.number
    and bug.note == saved.note
    and bug.fixed_in == saved.fixed_in
    and follows_names(game, saved.options, bug.options, bug.retired)
}

spec fn has_dropped(work: Queue, saved: NamedSetup) -> Bool {
  any setup in work.records.dropped {
    follows_names(work.game, names_in(saved), setup.options, setup.retired)
  }
}

spec fn is_proposed(work: Queue, saved: NamedSetup) -> Bool {
  work.records.proposal is some(shown) and any retired: List<OptionName> {
    follows_names(work.game, names_in(saved), shown.setup, retired)
  }
}

fn restore(take game: Plan, saved: Saved) -> Resumed {
  // However the plan has been edited, no result or mark is dropped, or moves to another name.
  claim identical(result.work.game, old game) and result.work.records.runs.size == saved.runs.size
  claim every at, run in result.work.records.runs { is_restored(old game, saved.runs[at], run) }
  claim follows_names(
    old game,
    saved.unavailable,
    result.work.records.unavailable.keys(),
    result.work.records.retired_marks,
  )

  // **Rule 6.** Nor is any bug, and no number is free to be used again.
  claim result.work.records.known.list.size == saved.bugs.size
  claim every at, bug in result.work.records.known.list {
    is_same_bug(old game, saved.bugs[at], bug)
  }

  claim result.work.records.known.last_number == saved.last_bug_number

  // **Rule 7.** What was dropped still is, and so is the setup that was left, unless it stays.
  claim every named in saved.dropped { has_dropped(result.work, named) }
  claim if saved.proposal is some(left) {
    has_dropped(result.work, left.setup) or is_proposed(result.work, left.setup)
  }

  // A repeat that's canceled can still bring back the setup that it interrupted.
  claim if result.work.records.proposal is some(shown) and shown.is_repeat {
    if saved.interrupted is some(named) {
      shown.interrupted is some(setup)
        and follows_names(old game, names_in(named), setup.options, setup.retired)
    } else {
      shown.interrupted is none
    }
  }

  ids = ids_by_key(game)
  runs = saved.runs.map(run => restore_run(game, ids, run))
  prove every at, run in runs { is_restored(game, saved.runs[at], run) }
  (unavailable, retired_marks) = look_up(game, ids, saved.unavailable)
  dropped = saved.dropped.map(setup => restore_dropped(game, ids, setup))
  known = KnownBugs.of(saved.bugs.map(bug => restore_bug(game, ids, bug)), saved.last_bug_number)
  var earlier: Proposal? = none, earlier_retired = List<OptionName>()
  if saved.proposal is some(shown) {
    (setup, gone) = look_up(game, ids, names_in(shown.setup))
    interrupted = saved.interrupted.map(named => restore_dropped(game, ids, named))
    earlier = if shown.is_repeat {
      Proposal { setup, is_repeat: true, interrupted }
    } else {
      Proposal { setup }
    }

    earlier_retired = gone
  }

  records = Records {
    runs,
    unavailable: Set.of(unavailable),
    retired_marks,
    known,
    proposal: earlier,
    dropped,
  }

  work = Queue.resume(game, records, earlier_retired)

  // The screen may cut this short, so what affects the next run comes first.
  var notes = List<Text>()
  if earlier is not none and work.records.proposal != earlier {
    notes.push("The setup that you left can't be used now.")
  }

  retired = Set.of(
    retired_marks
      + work.records.known.list.flat_map(bug => bug.retired)
      + work.records.runs.flat_map(run => run.retired)
  )
  if not retired.is_empty() {
    notes.push("No longer in the plan: {retired.map(name => name.label()).join(", ")}.")
  }

  Resumed { work, notice: notes.join(" ") }
}

fn restore_run(game: Plan, ids: Map<OptionName, OptionId>, saved: SavedRun) -> Run {
  proved require is_index_of(ids, game)

  claim is_restored(game, saved, result)

  (options, retired) = look_up(game, ids, names_in(saved.setup))
  forgot = saved.forgot.map(setup => restore_dropped(game, ids, setup))
  Run { options, outcome: saved.outcome, is_repeat: saved.is_repeat, retired, forgot }
}

fn restore_dropped(game: Plan, ids: Map<OptionName, OptionId>, saved: NamedSetup) -> Dropped {
  proved require is_index_of(ids, game)

  claim follows_names(game, names_in(saved), result.options, result.retired)

  (options, retired) = look_up(game, ids, names_in(saved))
  Dropped { options, retired }
}

fn restore_bug(game: Plan, ids: Map<OptionName, OptionId>, saved: SavedBug) -> Bug {
  proved require is_index_of(ids, game)

  claim is_same_bug(game, saved, result)

  (options, retired) = look_up(game, ids, saved.options)
  Bug { number: saved.number, options, retired, note: saved.note, fixed_in: saved.fixed_in }
}

fn names_of(game: Plan, options: [OptionId]) -> List<OptionName> {
  options.map(option => game.name_of(option))
}

fn named_setup(names: [OptionName]) -> NamedSetup {
  Map.of(names, name => (name.setting, name.option))
}

fn named_dropped(game: Plan, setup: Dropped) -> NamedSetup {
  named_setup(names_of(game, setup.options) + setup.retired)
}

fn names_in(setup: NamedSetup) -> List<OptionName> {
  setup.map((setting, option) => OptionName { setting, option })
}

spec fn is_index_of(ids: Map<OptionName, OptionId>, game: Plan) -> Bool {
  (every key, id in ids { id < game.options.size and game.name_of(id).key() == key })
    and every id in 0..game.options.size { ids.has(game.name_of(id).key()) }
}

fn ids_by_key(game: Plan) -> Map<OptionName, OptionId> {
  claim is_index_of(result, game)

  var ids = Map<OptionName, OptionId>()
  for id in 0..game.options.size { ids[game.name_of(id).key()] = id }
  ids
}

// Returns the options that are in the plan, in its order, and the names that aren't.
fn look_up(
  game: Plan,
  ids: Map<OptionName, OptionId>,
  names: [OptionName],
) -> (List<OptionId>, List<OptionName>) {
  proved require is_index_of(ids, game)

  claim follows_names(game, names, result.0, result.1)

  (
    names.filter_map(name => ids.get(name.key())).sorted(),
    names.filter(name => not ids.has(name.key())),
  )
}
