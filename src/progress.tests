import random
import unicode
import ./arrows { Arrow, arrow_for }
import ./plan_file
import ./report { Report }
import ./samples { option_named, pair_named, random_plan }

const wheel_run = `{"setup":{"Pad":"Wheel","Screen":"TV"},"outcome":"passed","is_repeat":false}`
const wheel_mark = `{"setting":"Pad","option":"Wheel"}`
const stick_proposal = `{"setup":{"Pad":"Stick","Screen":"TV"},"is_repeat":false}`

const session =
  "\{\"runs\":[{wheel_run}],\"unavailable\":[{wheel_mark}],\"proposal\":{stick_proposal}}"

const original_plan = "Pad: Stick, Wheel\nScreen: TV, Handheld"

fn resume(plan_text: Str, saved: Str) -> Resumed { decode(plan_file.parse(plan_text), saved) }

test "a session reads back as it was saved" (seed: u32, outcomes: List<Outcome>, note: Text) {
  var rng = random.new(Int(seed))
  var work = Queue.new(random_plan(edit rng))
  for outcome in outcomes.first_items(10) {
    if work.records.proposal is not none { _ = work.apply(:result(outcome)) }
    if rng.below(3) == 0 {
      _ = work.apply(:mark(rng.below(work.game.options.size), rng.below(2) == 0))
    }

    if rng.below(3) == 0 and not work.records.runs.is_empty() { _ = work.repeat(0) }
    if rng.below(3) == 0 and (copy work.records.runs.first()) is some(run) {
      at = rng.below(run.options.size - 1)
      options = run.options[at..at + 1 + rng.below(2)]
      if work.records.known.refusal(options) is none { _ = work.apply(:file_bug(options, note)) }
    }

    if rng.below(6) == 0 and not work.records.known.list.is_empty() {
      _ = work.apply(:delete_bug(rng.below(work.records.known.list.size)))
    }
  }

  resumed = decode(work.game, encode(work.game, work.records))
  expect resumed.work.records.runs == work.records.runs
    and resumed.work.records.proposal == work.records.proposal
  expect resumed.work.records.unavailable == work.records.unavailable and resumed.notice == ""
  expect resumed.work.records.dropped == work.records.dropped
    and resumed.work.records.known == work.records.known
}

test "progress from before bugs were saved has none" {
  expect resume(original_plan, session).work.records.known == KnownBugs.new()
}

const stick_bug = `{"number":2,"options":[{"setting":"Pad","option":"Stick"},{"setting":"Screen","option":"TV"}],"note":"","fixed_in":null}`

fn with_bugs(list: Str) -> Text {
  session.replace(`"proposal"`, "\"bugs\":[{list}],\"last_bug_number\":2,\"proposal\"")
}

test "a saved proposal is dropped if it has an open bug, unless it's a repeat" {
  is_repeat = each(false, true)
  saved = with_bugs(stick_bug).replace(`"is_repeat":false`, "\"is_repeat\":{is_repeat}")
  work = resume(original_plan, saved).work
  screen = if is_repeat { "TV" } else { "Handheld" }
  expect work.records.proposal is some(shown)
    and work.game.labels(shown.setup) == "Pad = Stick, Screen = {screen}"
}

test "a bug that has lost an option isn't taken for a bug on the other" {
  var without = resume("Pad: Keys\nScreen: TV", with_bugs(stick_bug))
  expect without.notice.contains("Pad = Stick") and Report.of(without.work).count(:held) == 0
  expect without.work.records.known.refusal([option_named(without.work.game, "TV")]) is none
  _ = without.work.apply(:result(:passed))
  expect without.work.repeat(1)
  _ = without.work.apply(:result(:passed))

  work = resume("Screen: tv\nPad: STICK", encode(without.work.game, without.work.records)).work
  expect work.standing(pair_named(work.game, "tv", "STICK")) is :held
}

test "a hand-written bug that names one setting twice doesn't stop the queue" {
  (option, held) = each(("stick", 2), ("Wheel", 0))
  bug = stick_bug.replace("Screen", "Pad").replace("TV", option)
  expect Report.of(resume(original_plan, with_bugs(bug)).work).count(:held) == held
}

test "progress from before dropped setups were saved has none" {
  work = resume(original_plan, session).work
  expect work.records.dropped.is_empty() and work.records.runs[0].forgot.is_empty()
}

test "a repeat from before its interrupted setup was saved replans when it's canceled" {
  var work =
    resume(original_plan, session.replace(`"is_repeat":false}}`, `"is_repeat":true}}`)).work
  expect work.is_repeating() and work.records.proposal?.interrupted is none
  work.cancel_repeat()
  expect work.records.proposal is some(shown) and not shown.is_repeat
}

test "an interrupted setup keeps an option that leaves the plan and comes back" {
  var work = Queue.new(samples.racer())
  for _ in 0..2 { _ = work.apply(:result(:passed)) }
  _ = work.apply(:mark(option_named(work.game, "Keyboard"), false))
  before = copy work.records.proposal
  expect work.repeat(0)

  without =
    resume(samples.racer_text.replace("Mid-career, ", ""), encode(work.game, work.records)).work
  var back = resume(samples.racer_text, encode(without.game, without.records)).work
  back.cancel_repeat()
  expect back.records.proposal == before
}

// Run 1 hasn't been played, and the tester may have set up its Stick and its TV.
const first_setup_left = "\{\"runs\":[],\"unavailable\":[],\"proposal\":{stick_proposal}}"

fn arrows_in(work: Queue) -> List<Arrow?> {
  (work.records.proposal else panic("there's a proposal")).setup.map(
    option => arrow_for(work.records, option)
  )
}

test "an edit to the plan drops the setup that was left, if it can't stay" {
  expect arrows_in(resume("Pad: Keys, Stick\nScreen: TV", first_setup_left).work) == [none, none]
  edited = each("Pad: Keys\nScreen: TV", "Pad: Keys, Stick\nScreen: TV\nnever: Stick, TV")
  expect arrows_in(resume(edited, first_setup_left).work) == [:check, none]
}

test "a setting that a dropped setup didn't have needs a check" {
  expect arrows_in(resume("Pad: Stick\nScreen: TV\nHDR: On", first_setup_left).work)
    == [none, none, :check]
}

test "a dropped setup keeps an option that leaves the plan and comes back" {
  without = resume("Pad: Keys\nScreen: TV\nnever: Keys, TV", first_setup_left).work
  expect arrows_in(resume("Screen: tv\nPad: stick", encode(without.game, without.records)).work)
    == [none, none]
}

test "results and marks follow their names when the plan is reordered" {
  work = resume("Screen: Handheld, TV\nPad: Wheel, Keys, Stick", session).work
  expect work.standing(pair_named(work.game, "TV", "Wheel")) is :cleared
  expect Report.of(work).count(:cleared) == 1
  expect work.records.unavailable.keys() == [option_named(work.game, "Wheel")]
  expect work.records.proposal is some(shown)
    and work.game.labels(shown.setup) == "Screen = TV, Pad = Stick"
}

test "equipment is still unavailable after the case of its name is corrected" {
  work = resume("Pad: Stick, WHEEL\nScreen: TV, Handheld", session).work
  expect work.records.unavailable.keys() == [option_named(work.game, "WHEEL")]
  expect work.standing(pair_named(work.game, "TV", "WHEEL")) is :cleared
}

// The same words, in any case and with their accents typed either way.
fn respelled(words: Str, edit rng: random.Rng) -> Text {
  cased = if rng.below(2) == 0 { unicode.upper(words) } else { unicode.lower(words) }
  if rng.below(2) == 0 { unicode.nfc(cased) } else { unicode.nfd(cased) }
}

fn respelled_plan(edit rng: random.Rng) -> Plan {
  words = "Écran : Télé , Fenêtré \n Pad : Stick , Wheel , Keys \n HDR : On , Off".split(' ').list()
  plan_file.parse(words.map(word => respelled(word, edit rng)).join(" "))
}

test "writing the plan's names another way changes no result, mark or proposal" (seed: u32) {
  var rng = random.new(Int(seed))
  var work = Queue.new(respelled_plan(edit rng))
  for outcome in Outcome.all { _ = work.apply(:result(outcome)) }
  _ = work.apply(:mark(rng.below(work.game.options.size), false))

  resumed = decode(respelled_plan(edit rng), encode(work.game, work.records))
  expect resumed.work.records.runs == work.records.runs
    and resumed.work.records.proposal == work.records.proposal
  expect resumed.work.records.unavailable == work.records.unavailable and resumed.notice == ""
}

test "a new setting's pairs start untested, and a run without it can't be repeated" {
  var resumed = resume(original_plan + "\nHDR: On, Off", session)
  expect Report.of(resumed.work).count(:cleared) == 1
  expect resumed.notice == "The setup that you left can't be used now."
  _ = resumed.work.apply(:mark(option_named(resumed.work.game, "Wheel"), true))
  expect not resumed.work.repeat(0)
}

test "a saved proposal is dropped if it has become forbidden" {
  work = resume(original_plan + "\nnever: Stick, TV", session).work
  expect work.records.proposal is some(shown)
    and work.game.labels(shown.setup) == "Pad = Stick, Screen = Handheld"
}

test "an option that leaves the plan and comes back has its results and its mark" {
  without = resume("Pad: Stick\nScreen: TV, Handheld", session)
  expect without.notice == "No longer in the plan: Pad = Wheel."
  expect Report.of(without.work).count(:cleared) == 0

  work = resume(original_plan, encode(without.work.game, without.work.records)).work
  expect work.standing(pair_named(work.game, "Wheel", "TV")) is :cleared
  expect work.records.unavailable.keys() == [option_named(work.game, "Wheel")]
}

test "a failed run is reported whole after one of its options has left the plan" {
  work = resume("Pad: Stick\nScreen: TV", session.replace("passed", "failed")).work
  expect Report.of(work).text(work).ends_with("Failed runs: 1\n  1. Screen = TV, Pad = Wheel\n")
}

test "a saved name can't send control characters to the terminal through the report" {
  work =
    resume(original_plan, session.replace("passed", "failed").replace("TV", `\u001b[2J\n`)).work
  expect Report.of(work).text(work).ends_with("  1. Pad = Wheel, Screen = \u{fffd}[2J\u{fffd}\n")
}

test "nor can a bug's names or its note" {
  bug = stick_bug.replace("TV", `\u001b[2J`).replace(`""`, `"a\nb"`)
  work = resume(original_plan, with_bugs(bug)).work
  expect Report.of(work).text(work).lines()[4..7] == [
    "  Bug 2, open: Pad = Stick, Screen = \u{fffd}[2J",
    "    Screen = \u{fffd}[2J has left the plan.",
    "    a\u{fffd}b",
  ]
}

test "a file that isn't understood is refused" {
  damaged = each(
    "",
    "\{}",
    session.replace("passed", "skipped"),
    session.replace(`"outcome"`, `"note":"x","outcome"`),
    session.replace(`"Screen":"TV"`, `"Pad":"Stick"`),
    with_bugs("{stick_bug},{stick_bug}"),
    with_bugs(stick_bug.replace("2", "3")),
    with_bugs(stick_bug.replace("2", "0")),
    with_bugs(stick_bug.replace("null", "1")),
    with_bugs(stick_bug.replace("[", "[{wheel_mark},")),
    with_bugs(`{"number":1,"options":[],"note":"","fixed_in":null}`),
  )
  expect resume(original_plan, damaged) fails json.Error { .. }
}
