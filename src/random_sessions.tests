// Random keys on small random plans, with every screen compared with the tester's notebook.
import random
import server/scenarios { power_loss, set_disk_fault }
import ./app { App }
import ./fake_screen { FakeScreen }
import ./machine { ProgramDesk, printed_report, quit, start, write_plan }
import ./main { on_machine }
import ./notebook { Notebook }
import ./plan_file
import ./progress
import ./tester { Action, Tester }

fn on_random_plan(edit rng: random.Rng) -> Tester<FakeScreen> {
  var notes = Notebook {}
  notes.rewrite_plan(edit rng)
  var tester = Tester { desk: FakeScreen(notes.plan_text, (120, 100)), notes }
  tester.check_setup_page()
  tester
}

// Starts the whole program on the notebook's plan, and keys a few results, marks, repeats, undos
// and bugs.
fn start_and_play(take notes: Notebook, edit rng: random.Rng) -> Tester<ProgramDesk> {
  write_plan(notes.plan_text)
  var tester = Tester { notes, desk: ProgramDesk { app: start("Setup") } }
  tester.check_setup_page()
  tester.play(List.filled_by(rng.below(12), _ => random_action(edit rng)))
  tester
}

// Results, repeats and bugs are twice as likely as the rest.
fn random_action(edit rng: random.Rng) -> Action {
  row = u8(rng.below(256))
  match rng.below(13) {
    0 | 1 => :pass
    2 | 3 => :failure
    4 | 5 => :repeat_last
    6 | 7 => :file_from_last_failure(row, u8(rng.below(256)), rng.below(2) == 0)
    8 => :lack(row)
    9 => :cancel_repeat
    10 => :undo
    11 => :repeat_bug(row)
    else => :delete_bug(row)
  }
}

// An action that's saved before anything is planned for it.
fn random_change(edit rng: random.Rng) -> Action {
  row = u8(rng.below(256))
  match rng.below(5) {
    0 => if rng.below(2) == 0 { :pass } else { :failure }
    1 => :lack(row)
    2 => :file_from_last_failure(row, u8(rng.below(256)), rng.below(2) == 0)
    3 => :delete_bug(row)
    else => :undo
  }
}

test "every page agrees with notes that were taken from the screen" (
  seed: u32,
  actions: List<Action>,
) {
  var rng = random.new(Int(seed)), tester = on_random_plan(edit rng)
  tester.play(actions.first_items(16))
  tester.check_other_pages()
}

test "what a finished queue says is true, whatever was done under an earlier plan" (
  seed: u32,
  actions: List<Action>,
) {
  var rng = random.new(Int(seed)), tester = on_random_plan(edit rng)
  tester.play([Action.pass, :failure] + actions.first_items(4))

  tester.notes.forbid_more(10 + rng.below(40), edit rng)
  saved = progress.encode(tester.desk.state.work.game, tester.desk.state.work.records)
  tester.desk.state = App.new(progress.decode(plan_file.parse(tester.notes.plan_text), saved).work)
  tester.check_setup_page()
  while tester.notes.proposed is not none { tester.play([:pass]) }

  tester.check_other_pages()
  tester.notes.expect_report(tester.desk.state.summary.text(tester.desk.state.work))
}

test "no arrow is lost, however many results are taken back" (seed: u32, actions: List<Action>) {
  var rng = random.new(Int(seed)), tester = on_random_plan(edit rng)
  for action in actions.first_items(3) {
    // A mark that's taken off again leaves a dropped setup, and the whole plan to test.
    option = u8(rng.below(256))
    tester.play([action, :toggle(option), :toggle(option), :failure])
  }

  while not tester.notes.runs.is_empty() { tester.play([:undo]) }
}

test "a repeat that's canceled costs no setup, whatever is done meanwhile" (
  seed: u32,
  actions: List<Action>,
) {
  var rng = random.new(Int(seed)), tester = on_random_plan(edit rng)
  option = u8(rng.below(256))
  tester.play([Action.failure, :toggle(option), :toggle(option), :repeat_last])
  tester.play(actions.first_items(2) + [Action.cancel_repeat])
}

test "results, marks, bugs and arrows follow their names through any edits to the plan" (seed: u32)
    with scenarios {
  on_machine(() => {
    var rng = random.new(Int(seed)), notes = Notebook {}
    for _ in 0..4 {
      notes.rewrite_plan(edit rng)
      tester = start_and_play(notes, edit rng)
      if rng.below(2) == 0 { quit(tester.desk.app) } else { power_loss() }
      notes = tester.notes
      notes.expect_report(printed_report())
    }
  })
}

test "the save that comes before the planning has the change, and gives the right arrows" (
  seed: u32,
) with scenarios {
  on_machine(() => {
    var rng = random.new(Int(seed)), notes = Notebook {}
    for session in 0..4 {
      if session % 2 == 0 { notes.rewrite_plan(edit rng) }
      var tester = start_and_play(notes, edit rng)

      // Only one more save gets through, and she takes no note of the setup that's planned after
      // it.
      set_disk_fault(:error_after(2), optional: true)
      tester.act(random_change(edit rng))
      power_loss()
      set_disk_fault(:ok)
      notes = tester.notes
      notes.expect_report(printed_report())
    }
  })
}
