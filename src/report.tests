import ./history { Outcome }
import ./plan_file
import ./samples { option_named }

// Only three setups are allowed, and marking options unavailable picks among them.
const small_plan = "Pad: Stick, Wheel\nScreen: TV, Handheld\nnever: Wheel, Handheld"

fn run_only(edit work: Queue, pad: Str, screen: Str, outcome: Outcome) {
  for id in 0..work.game.options.size {
    name = copy work.game.options[id].name
    _ = work.apply(:mark(id, name == pad or name == screen))
  }

  _ = work.apply(:result(outcome))
  for id in 0..work.game.options.size { _ = work.apply(:mark(id, true)) }
}

test "the report sorts every pair by its standing" {
  var work = Queue.new(plan_file.parse(small_plan))
  run_only(edit work, "Stick", "TV", :failed)
  _ = work.apply(:mark(option_named(work.game, "Wheel"), false))
  expect Report.of(work).text(work) == """
    0 of 3 pairs cleared (0%) in 1 run
    Unavailable: Pad = Wheel

    Seen only in failures: 1
      Pad = Stick, Screen = TV  (run 1)

    Untested: 1
      Pad = Stick, Screen = Handheld

    Untested, and blocked by unavailable equipment: 1
      Pad = Wheel, Screen = TV

    Ruled out by the forbidden pairings, and not counted: 1
      Pad = Wheel, Screen = Handheld

    Failed runs: 1
      1. Pad = Stick, Screen = TV

    """
}

test "the pair that has failed most comes first" {
  var work = Queue.new(plan_file.parse(small_plan))
  run_only(edit work, "Stick", "TV", :failed)
  for _ in 0..2 { run_only(edit work, "Wheel", "TV", :failed) }
  expect Report.of(work)
    .text(work)
    .contains(
      "failures: 2\n  Pad = Wheel, Screen = TV  (runs 2, 3)\n  Pad = Stick, Screen = TV  (run 1)\n"
    )
}

test "a pass clears a pair that had failed, and the failure stays on record" {
  var work = Queue.new(plan_file.parse(small_plan))
  run_only(edit work, "Stick", "TV", :failed)
  run_only(edit work, "Stick", "TV", :passed)
  run_only(edit work, "Wheel", "TV", :passed)
  text = Report.of(work).text(work)
  expect text.starts_with("2 of 3 pairs cleared (66%) in 3 runs\n\nSeen only in failures: 0\n")
  expect text.ends_with("  1. Pad = Stick, Screen = TV  (each pair passed in another run)\n")
}

test "a plan that allows no setup isn't called covered" {
  expect Report.of(Queue.new(plan_file.parse("A: a\nB: b\nnever: a, b"))).coverage()
    == "No pairs to test"
}

test "held pairs have a list of their own, with their failed runs, and stay in the total" {
  var work = Queue.new(plan_file.parse(small_plan))
  run_only(edit work, "Stick", "TV", :failed)
  _ = work.apply(:file_bug([option_named(work.game, "Stick")], "It drifts"))
  _ = work.apply(:mark(option_named(work.game, "Handheld"), false))
  expect Report.of(work).text(work) == """
    0 of 3 pairs cleared (0%) in 1 run
    Unavailable: Screen = Handheld

    Bugs: 1
      Bug 1, open: Pad = Stick
        It drifts

    Held by known bugs: 2
      Pad = Stick, Screen = TV  (run 1)
      Pad = Stick, Screen = Handheld

    Seen only in failures: 0

    Untested: 1
      Pad = Wheel, Screen = TV

    Ruled out by the forbidden pairings, and not counted: 1
      Pad = Wheel, Screen = Handheld

    Failed runs: 1
      1. Pad = Stick, Screen = TV

    """
}
