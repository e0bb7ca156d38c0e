import random
import ./history { Outcome }
import ./plan_file
import ./samples {
  all_pairs, allowed_setups, file_on, has_pair, option_named, pair_named, racer, random_plan,
}

fn Queue.setup(self) -> Setup { (@records.proposal else panic("nothing is proposed")).setup }

test "unavailable equipment is planned around, and its pairs are offered once it's back" {
  var queue = Queue.new(racer())
  wheel = option_named(queue.game, "Wheel")
  _ = queue.apply(:mark(wheel, false))
  while queue.records.proposal is not none { _ = queue.apply(:result(:passed)) }
  expect not queue.records.runs.any(run => run.options.has(wheel))

  _ = queue.apply(:mark(wheel, true))
  expect queue.setup().has(wheel)
}

test "nothing is proposed while all of a setting's options are unavailable" {
  var queue = Queue.new(racer())
  for name in ["On", "Off"] {
    _ = queue.apply(:mark(option_named(queue.game, name), false))
  }

  expect queue.records.proposal is none
}

test "a plan whose pairings rule out everything has nothing to propose" {
  expect Queue.new(plan_file.parse("A: a\nB: b\nnever: a, b")).records.proposal is none
}

test "a repeat is allowed when all is cleared, but not with unavailable equipment" {
  var queue = Queue.new(racer())
  first = queue.setup()
  while queue.records.proposal is not none { _ = queue.apply(:result(:passed)) }
  expect queue.repeat(0) and queue.setup() == first

  _ = queue.apply(:mark(first[1], false))
  expect queue.records.proposal is none
  expect not queue.repeat(0)
}

test "undoing a pass takes back its clearances, and shows its setup again" {
  var queue = Queue.new(racer())
  first = queue.setup()
  _ = queue.apply(:result(:passed))
  _ = queue.apply(:undo)
  expect queue.setup() == first and not queue.is_repeating()
  expect not all_pairs(queue.game).any(pair => queue.results.is_cleared(pair))
}

test "a retest stays when an untested pair comes back, and the next setup has that pair" {
  var queue = Queue.new(plan_file.parse("A: a\nB: b1, b2"))
  b2 = option_named(queue.game, "b2")
  _ = queue.apply(:mark(b2, false))
  _ = queue.apply(:result(:failed))
  _ = queue.apply(:mark(b2, true))
  expect queue.game.labels(queue.setup()) == "A = a, B = b1"

  _ = queue.apply(:result(:failed))
  expect queue.game.labels(queue.setup()) == "A = a, B = b2"
}

test "a stand-in may only give a retest, but never a setup that's all cleared" {
  var queue = Queue.new(plan_file.parse("A: a1, a2\nB: b1, b2"))
  (a2, b1, b2) = (1, 2, 3)
  outcome = each(Outcome.all)
  _ = queue.apply(:mark(a2, false))
  for _ in 0..2 { _ = queue.apply(:result(outcome)) }
  _ = queue.apply(:mark(a2, true))
  expect queue.repeat(if queue.records.runs[0].options.has(b1) { 0 } else { 1 })

  stand_in = queue.apply(:mark(b1, false))
  match outcome {
    :failed => expect stand_in == b2 and queue.game.labels(queue.setup()) == "A = a1, B = b2"
    :passed => expect stand_in is none and queue.game.labels(queue.setup()) == "A = a2, B = b2"
  }
}

test "a bug is planned around, and its pair is offered once it's deleted" {
  var queue = Queue.new(racer())
  broken = pair_named(queue.game, "Gamepad", "Windowed")
  _ = queue.apply(:result(:failed))
  file_on(edit queue, ["Gamepad", "Windowed"])
  while queue.records.proposal is not none {
    expect not has_pair(queue.setup(), broken)
    _ = queue.apply(:result(:passed))
  }

  _ = queue.apply(:delete_bug(0))
  expect has_pair(queue.setup(), broken)
}

test "an undo reopens a bug that has been filed again, and the next pass fixes both" {
  var queue = Queue.new(racer())
  _ = queue.apply(:result(:failed))
  file_on(edit queue, ["Gamepad"])
  expect queue.repeat(0)
  _ = queue.apply(:result(:passed))
  file_on(edit queue, ["Gamepad"])
  _ = queue.apply(:undo)
  expect queue.is_repeating() and queue.records.known.open_in(queue.setup()) == [1, 2]

  _ = queue.apply(:result(:passed))
  expect queue.records.known.fixed_by(1) == [1, 2]
}

data ModelBug { number: Int, options: Set<OptionId>, fixed_in: Int? = none }

// What the spec's words say about a queue, kept without any of its code.
type Model {
  runs: List<(Setup, Outcome)> = [],
  unavailable: Set<OptionId> = Set(),
  // The setups that the tester has asked to repeat.
  asked_for: Set<Setup> = Set(),
  bugs: List<ModelBug> = [],
  filed_count: Int = 0,
}

fn ModelBug.is_open_in(self, setup: Setup) -> Bool {
  @fixed_in is none and @options.all(option => setup.has(option))
}

fn Model.without_bugs(self, setups: [Setup]) -> List<Setup> {
  setups.filter(setup => not @bugs.any(bug => bug.is_open_in(setup)))
}

fn Model.is_cleared(self, pair: Pair) -> Bool {
  @runs.any(((setup, outcome)) => outcome is :passed and has_pair(setup, pair))
}

fn Model.failure_count(self, pair: Pair) -> Int {
  @runs.count(((setup, outcome)) => outcome is :failed and has_pair(setup, pair))
}

fn Model.standing(self, pair: Pair, possible: [Setup], allowed: [Setup]) -> Standing {
  if @is_cleared(pair) { return :cleared }
  with_pair = possible.filter(setup => has_pair(setup, pair))
  if not with_pair.is_empty() and @without_bugs(with_pair).is_empty() { return :held }
  if @runs.any(((setup, _)) => has_pair(setup, pair)) { return :only_failed }
  if not possible.any(setup => has_pair(setup, pair)) { return :ruled_out }
  if allowed.any(setup => has_pair(setup, pair)) { :untested } else { :blocked }
}

// What the setup becomes if one of its options has been marked, and a stand-in will do.
fn Model.with_stand_in(self, game: Plan, shown: Setup) -> Setup? {
  missing = try shown.first_where(option => @unavailable.has(option))
  uncleared = all_pairs(game).filter(pair => not @is_cleared(pair))
  untested = uncleared.filter(pair => @failure_count(pair) == 0)
  choices = @without_bugs(allowed_setups(game, @unavailable)).filter(setup => {
    shown.all(option => option == missing or setup.has(option))
      and uncleared.any(pair => has_pair(setup, pair))
  })

  copy choices.max_by(setup => untested.count(pair => has_pair(setup, pair)))
}

// `earlier` is the proposal that the last step left in place, brought back or gave a stand-in.
fn Model.check(self, queue: Queue, earlier: Proposal? = none) {
  pairs = all_pairs(queue.game)
  possible = allowed_setups(queue.game, Set())
  allowed = allowed_setups(queue.game, @unavailable)
  runnable = @without_bugs(allowed)
  for pair in pairs {
    expect queue.standing(pair) == @standing(pair, possible, runnable)
  }

  expect @bugs == queue.records.known.list.map(bug => ModelBug {
    number: bug.number,
    options: Set.of(bug.options),
    fixed_in: bug.fixed_in,
  })

  open =
    pairs.filter(pair => not @is_cleared(pair) and runnable.any(setup => has_pair(setup, pair)))
  shown = queue.records.proposal else {
    expect open.is_empty()
    expect not (earlier is some(kept) and kept.is_repeat and allowed.has(kept.setup))
    return
  }

  expect allowed.has(shown.setup)
  if shown.is_repeat {
    expect @asked_for.has(shown.setup)
  } else {
    expect runnable.has(shown.setup) and open.any(pair => has_pair(shown.setup, pair))
  }

  if earlier is some(kept)
      and allowed.has(kept.setup)
      and (kept.is_repeat
        or (runnable.has(kept.setup) and open.any(pair => has_pair(kept.setup, pair)))) {
    expect shown == kept
  } else {
    fewest = open.map(pair => @failure_count(pair)).min()
    expect not shown.is_repeat
    expect open.any(pair => has_pair(shown.setup, pair) and @failure_count(pair) == fewest)
  }
}

type Step = record(Outcome) | toggle(u8) | repeat(u8) | cancel_repeat | undo | file_bug | delete_bug

test "any session on any plan keeps the rules" (seed: u32, steps: List<Step>) {
  var rng = random.new(Int(seed))
  var queue = Queue.new(random_plan(edit rng)), model = Model {}
  model.check(queue)

  // The latest proposal that wasn't a repeat, unless a result has been taken back since.
  var before_repeat: Proposal? = none
  for step in steps.first_items(30) {
    var earlier = copy queue.records.proposal
    if not queue.is_repeating() { before_repeat = earlier }
    match step {
      :record(outcome) => if earlier.take() is some(shown) {
        for edit bug in model.bugs {
          if shown.is_repeat and outcome is :passed and bug.is_open_in(shown.setup) {
            bug.fixed_in = model.runs.size
          }
        }

        model.runs.push((shown.setup, outcome))
        _ = queue.apply(:result(outcome))
      }
      :repeat(choice) => if not model.runs.is_empty() {
        run = Int(choice) % model.runs.size
        setup = model.runs[run].0
        _ = model.asked_for.add(setup)
        can_repeat = allowed_setups(queue.game, model.unavailable).has(setup)
        expect queue.repeat(run) == can_repeat
        interrupted = before_repeat.map(left => Dropped { options: left.setup })
        if can_repeat { earlier = Proposal { setup, is_repeat: true, interrupted } }
      }
      :cancel_repeat => {
        earlier = copy before_repeat
        queue.cancel_repeat()
      }
      :undo => if model.runs.pop() is some((setup, _)) {
        before_repeat = none
        earlier = Proposal { setup, is_repeat: queue.records.runs[model.runs.size].is_repeat }
        for edit bug in model.bugs {
          if bug.fixed_in == model.runs.size { bug.fixed_in = none }
        }

        _ = queue.apply(:undo)
      }
      :toggle(choice) => {
        option = Int(choice) % queue.game.options.size
        was_unavailable = model.unavailable.swap_remove(option)
        if not was_unavailable { _ = model.unavailable.add(option) }
        var stand_in: OptionId? = none
        if copy earlier is some(shown)
            and model.with_stand_in(queue.game, shown.setup) is some(setup) {
          stand_in = setup.first_where(other => not shown.setup.has(other))
          earlier = Proposal { setup }
        }

        expect queue.apply(:mark(option, was_unavailable)) == stand_in
      }
      :file_bug => if not model.runs.is_empty() {
        var options = copy model.runs[rng.below(model.runs.size)].0
        rng.shuffle(edit options)
        options.truncate([0, 1, 1, 2, 2, 2, 3][rng.below(7)])
        is_refused = options.size is 0 | 3
          or model.bugs.any(bug => bug.fixed_in is none and bug.options == Set.of(options))
        expect (queue.records.known.refusal(options) is not none) == is_refused
        if not is_refused {
          model.filed_count += 1
          model.bugs.push(ModelBug { number: model.filed_count, options: Set.of(options) })
          _ = queue.apply(:file_bug(options, ""))
        }
      }
      :delete_bug => if not model.bugs.is_empty() {
        at = rng.below(model.bugs.size)
        _ = model.bugs.remove(at)
        _ = queue.apply(:delete_bug(at))
      }
    }

    model.check(queue, earlier)
  }
}

test "even if every run fails, each tries a new pair until none is left" (seed: u32) {
  var rng = random.new(Int(seed))
  var queue = Queue.new(random_plan(edit rng)), model = Model {}
  allowed = allowed_setups(queue.game, Set())
  var untested = all_pairs(queue.game).filter(pair => allowed.any(setup => has_pair(setup, pair)))
  while not untested.is_empty() {
    setup = queue.setup()
    expect untested.any(pair => has_pair(setup, pair))
    model.runs.push((setup, :failed))
    _ = queue.apply(:result(:failed))
    untested.retain(pair => not has_pair(setup, pair))
  }

  model.check(queue)
}
