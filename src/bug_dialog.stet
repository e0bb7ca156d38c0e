// The dialog that files a bug from a failed run. It asks for the options, and then for a note.
import extra/term_ui as ui
import extra/tui { Style }
import ./app { App, BugDraft }
import ./bugs { Refusal }
import ./dialogs { numbered_list }
import ./history { Outcome, Run }
import ./plan { OptionId }
import ./queue { Queue }

pub fn show(edit state: App) {
  var draft = (copy state.bug_draft) else return
  var is_closed = false
  ui.dialog("bug", "File a bug from run {draft.run + 1}", width: :at_most(76), gap: 1, () => {
    if not draft.is_writing_note {
      pick_options(state.work, edit draft)
    } else {
      ui.text(state.work.game.labels(draft.picked))

      // The input has the focus, so it takes every letter and digit.
      if ui.text_input("note", edit draft.note, "A note, if you like", width: :at_most(72)) {
        state.key(:file_bug(draft.picked, draft.note))
        is_closed = true
      }

      ui.label("Enter files the bug.")
    }

    if ui.is_pressed(:escape, help: "cancel") { is_closed = true }
    ui.key_help()
  })

  state.bug_draft = if is_closed { none } else { draft }
}

fn pick_options(work: Queue, edit draft: BugDraft) {
  options = work.records.runs[draft.run].options
  if draft.refusal is some(reason) {
    ui.text(explain(reason), style: Style { color: :red, bold: true })
  } else {
    ui.text("Pick the option that's broken, or the two that fail together.")
  }

  count = options.size
  chosen = numbered_list("suspects", count, edit draft.row, :char(' '), "pick", (at, digit) => {
    ui.row(gap: 2, () => {
      ui.label("{digit} [{if draft.picked.has(options[at]) { "x" } else { " " }}]")
      ui.text(work.game.label(options[at]), width: :fill)
      ui.label(record_of(work.records.runs, options[at]))
    })
  })

  if chosen is some(at) {
    draft.picked = options.filter(option => draft.picked.has(option) != (option == options[at]))
    draft.refusal = none
  }

  if ui.is_pressed(:enter, help: "go on to the note") {
    draft.refusal = work.records.known.refusal(draft.picked)
    draft.is_writing_note = draft.refusal is none
  }
}

fn record_of(runs: [Run], option: OptionId) -> Text {
  "failed {runs_with(runs, option, :failed)}, passed {runs_with(runs, option, :passed)}"
}

fn runs_with(runs: [Run], option: OptionId, outcome: Outcome) -> Size {
  runs.count(run => run.outcome == outcome and run.options.has(option))
}

fn explain(reason: Refusal) -> Text {
  match reason {
    :no_options => "Nothing is picked. Pick one option or two, by number or with Space."
    :too_many_options => "That's too many. Pick one option or two."
    :already_open(number) => "Bug {number} is already open for exactly that."
  }
}
