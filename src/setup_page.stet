// The page that shows the setup to test next, and takes its result.
import unicode
import extra/term_ui as ui
import extra/tui { Style }
import ./app { App }
import ./arrows { arrow_for }
import ./bugs
import ./dialogs
import ./plan { OptionId, Pair }
import ./queue { Queue }
import ./records { Proposal }
import ./report { Report }

// Some text in one style.
type Span = tui.Run

pub fn show(edit state: App) {
  if copy state.work.records.proposal is some(shown) {
    show_proposal(edit state, shown)
  } else {
    ui.panel("Nothing to test", height: :fill, padding: (1, 0), () => {
      ui.text(why_finished(state.work, state.summary))
      open_bugs = state.work.records.known.open_count()
      if open_bugs > 0 {
        ui.text(what_bugs_hold(open_bugs, state.summary.count(:held)))
      }
    })
  }

  if ui.is_pressed(:char('b'), help: "bug") {
    state.start_bug(state.work.records.runs.find_last_where(run => run.outcome is :failed))
  }

  if state.work.records.runs.is_empty() { return }
  if state.work.is_repeating() {
    if ui.is_pressed(:escape, help: "cancel repeat") { state.cancel_repeat() }
  } else if ui.is_pressed(:char('r'), help: "repeat last") {
    state.repeat(state.work.records.runs.size - 1)
  }

  if ui.is_pressed(:char('z'), help: "undo") { state.is_confirming_undo = true }
  if state.is_confirming_undo { confirm_undo(edit state) }
}

fn show_proposal(edit state: App, shown: Proposal) {
  now = Clock.monotonic()
  state.note_setup_drawn(now)

  setup_panel(state, shown)

  if ui.is_pressed(:char('p'), help: "pass") { state.key_result(:passed, now) }
  if ui.is_pressed(:char('f'), help: "fail") { state.key_result(:failed, now) }
  if ui.is_pressed(:char('u'), help: "unavailable") { state.blocker_row = 0 }
  if state.blocker_row is some(row) { ask_for_blocker(edit state, shown, row) }
}

// **Rule 8.** The setup is either shown whole, or scrolls and says so. Its rows are measured, since
// they can wrap, and `ui.visible_items` counts one that's only partly in view.
fn setup_panel(state: App, shown: Proposal) {
  title = "Run {state.work.records.runs.size + 1}{if shown.is_repeat { ", a repeat" } else { "" }}"
  heading = [Span { text: purpose(state, shown) }, bug_warning(state.work, shown.setup)]
  rows = option_rows(state.work, shown.setup)
  ui.with_size((width, height) => {
    if whole_panel_height(heading, rows, width) <= height {
      // Not a list, which can keep its scroll bar after a resize and so push a row out of view.
      return ui.panel(title, height: :fill, gap: 1, padding: (1, 0), () => {
        ui.styled_text(heading)
        ui.control("setup", _ => for row in rows { ui.styled_text(row) })
      })
    }

    // On a small screen, the reminder gets its room before the panel does.
    reminder = Span { text: scroll_reminder(state.work, shown.setup), style: Style { bold: true } }
    room = max(height - tui.wrap([reminder], width).size, 0)
    ui.panel(title, height: :fixed(room), padding: (1, 0), () => {
      ui.styled_text(heading)

      // The name changes with the setup, so that a long list starts at its top.
      ui.scroll_list("setup {shown.setup}", rows.size, at => ui.styled_text(rows[at]))
    })

    ui.styled_text([reminder])
  })
}

// This includes the border, and the blank line below the heading.
fn whole_panel_height(heading: [Span], rows: [List<Span>], width: Size) -> Int {
  inside = max(width - 4, 1)  // Each side has a border and a column of padding.
  3 + tui.wrap(heading, inside).size + rows.sum(row => tui.wrap(row, inside).size)
}

fn scroll_reminder(work: Queue, setup: [OptionId]) -> Text {
  arrows = setup.count(option => arrow_for(work.records, option) is not none)
  marked = if arrows == 0 { "" } else { ", {arrows} with an arrow" }
  "{setup.size} settings{marked}. Scroll to see them all."
}

fn ask_for_blocker(edit state: App, shown: Proposal, selected: Size) {
  ui.dialog("blocker", "What's unavailable?", width: :at_most(64), gap: 1, () => {
    var row = selected
    count = shown.setup.size
    chosen = dialogs.numbered_list("blockers", count, edit row, :enter, "mark it", (at, digit) => {
      ui.text("{digit}  {state.work.game.label(shown.setup[at])}")
    })

    state.blocker_row = row
    if ui.is_pressed(:escape, help: "cancel") or chosen is not none { state.blocker_row = none }
    if chosen is some(at) { state.key(:mark(shown.setup[at], false)) }
    ui.key_help()
  })
}

// It asks first, since a key that's held down would otherwise erase every result.
fn confirm_undo(edit state: App) {
  runs = state.work.records.runs
  question = "Take back run {runs.size}, which {runs[runs.size - 1].outcome.name}?"
  if dialogs.confirm(question, "take it back", edit state.is_confirming_undo) { state.key(:undo) }
}

fn why_finished(work: Queue, summary: Report) -> Text {
  if work.allows_no_setup() { return report.no_setup }
  left = summary.total() - summary.count(:cleared)
  if left == 0 { return "Every pair has been cleared." }
  would_help = summary.lines.any(line => line is :pair(pair) and work.needs_equipment(pair))
  advice = if would_help { ", and page 3 brings equipment back" } else { "" }
  "No setup that you can run now has an uncleared pair. The report lists the {left} left{advice}."
}

fn what_bugs_hold(open_bugs: Size, held: Size) -> Text {
  subject = if open_bugs == 1 { "A known bug holds" } else { "Known bugs hold" }
  "{subject} {held.with_noun("pair", "pairs")}."
}

fn purpose(state: App, shown: Proposal) -> Text {
  var untested = 0, retested = List<Pair>()
  plan.each_pair_in(shown.setup, pair => match state.work.standing(pair) {
    :untested => untested += 1
    // Only a repeat can have a held pair, and the run that it repeats had that pair too.
    :only_failed | :held => retested.push(pair)
    else => {}
  })

  if untested == 0 and retested.is_empty() { return "Every pair in this setup is cleared already." }

  var sentences = List<Text>()
  if state.summary.count(:untested) == 0 { sentences.push("Only retests are left.") }
  if untested > 0 {
    sentences.push("Tries {untested.with_noun("new pair", "new pairs")}.")
  }

  match retested {
    [] => {}
    [pair] => {
      failures = state.work.results.failure_count(pair).with_noun("failure", "failures")
      sentences.push(
        "Retests {state.work.game.labels([pair.first, pair.second])}, after {failures}."
      )
    }
    else => sentences.push("Retests {retested.size} pairs seen only in failures.")
  }

  sentences.join(" ")
}

// A line of its own below the purpose, or nothing if the setup has no open bug.
fn bug_warning(work: Queue, setup: [OptionId]) -> Span {
  numbers = work.records.known.open_in(setup)
  if numbers.is_empty() { return Span { text: "" } }
  pronoun = if numbers.size == 1 { "it" } else { "them" }
  Span {
    text: "\nHas {bugs.by_number(numbers)}. A pass marks {pronoun} fixed.",
    style: Style { color: :red },
  }
}

fn option_rows(work: Queue, setup: [OptionId]) -> List<List<Span>> {
  game = work.game
  setting_width = widest(game.settings.map(setting => setting.name))
  option_width = widest(setup.map(option => game.options[option].name))
  setup.map(option => {
    note = arrow_note(work, option)
    [
      Span { text: unicode.pad_end(game.setting_of(option).name, setting_width + 2) },
      Span {
        text: unicode.pad_end(game.options[option].name, option_width + 2),
        style: Style { bold: true, color: note.style.color },
      },
      note,
    ]
  })
}

fn widest(names: [Text]) -> Int { names.map(name => unicode.display_width(name)).max() else 0 }

fn arrow_note(work: Queue, option: OptionId) -> Span {
  match arrow_for(work.records, option) {
    none => Span { text: "" }
    some(:change) => change_note(work, option)
    some(:check) => Span { text: "← check: may have changed", style: Style { color: :magenta } }
  }
}

// Says what the tester has to change since the last run.
fn change_note(work: Queue, option: OptionId) -> Span {
  game = work.game
  last = work.records.runs.last() else panic("a change is from the last run")
  before =
    last.options.first_where(other => game.options[other].setting == game.options[option].setting)
  from = if before is some(other) { " from {game.options[other].name}" } else { "" }
  if game.setting_of(option).is_slow {
    Span { text: "← slow change{from}", style: Style { color: :yellow } }
  } else {
    Span { text: "← change{from}", style: Style { color: :cyan } }
  }
}
