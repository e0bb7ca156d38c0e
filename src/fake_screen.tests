// Runs the view with no terminal and no folder.
import tasks
import extra/term_ui as ui
import ./app { App }
import ./bugs { Bug }
import ./keyboard { bursts }
import ./notebook { panel_rows, rows_of }
import ./plan_file
import ./queue { Queue }
import ./records { Records }
import ./samples { racer_text }
import ./tester { Desk }
import ./view

pub data FakeScreen { state: App, session: ui.Session }

pub fn FakeScreen.of(take state: App, size: (Int, Int) = (80, 24)) -> FakeScreen {
  FakeScreen { state, session: ui.Session.new(size) }
}

// Starts a plan that has no progress.
pub fn FakeScreen.new(plan_text: Str = racer_text, size: (Int, Int) = (80, 24)) -> FakeScreen {
  FakeScreen.of(App.new(Queue.new(plan_file.parse(plan_text))), size)
}

pub fn FakeScreen.render(edit self) -> Text {
  edit state = @state
  @session
    .render((edit provider) => with ui.View = edit provider {
      state.apply_and_plan()
      view.show(edit state)
    })
    .text()
}

// Types the keys with no pause, and returns the screen.
pub fn FakeScreen.press_at_once(edit self, keys: Str) -> Text {
  @session.send_keys(keys)
  @render()
}

// Types the keys with a pause before each result, and returns the screen.
pub fn FakeScreen.press(edit self, keys: Str) -> Text {
  var screen = ""
  for burst in bursts(keys) {
    _ = tasks.sleep(1s)
    screen = @press_at_once(burst)
  }

  screen
}

pub FakeScreen is Desk {
  fn rows_after(edit self, keys: Str) -> List<Text> { rows_of(@press(keys)) }
}

// Types the keys on the racer's plan, and returns the state and the screen. Each function below
// returns a part of those.
pub fn after_typing(keys: Str) -> (App, Text) {
  var fake = FakeScreen()
  screen = fake.press(keys)
  (fake.state, screen)
}

pub fn records_after(keys: Str) -> Records { after_typing(keys).0.work.records }

pub fn bugs_after(keys: Str) -> List<Bug> { records_after(keys).known.list }

pub fn rows_after(keys: Str) -> List<Text> { rows_of(after_typing(keys).1) }

// The screen's words, whatever the spaces and borders between them.
pub fn screen_after(keys: Str) -> Text {
  after_typing(keys).1.replace("│", "").words().list().join(" ")
}

// The rows of the racer's setup, with single spaces.
pub fn setup_after(keys: Str) -> List<Text> {
  panel_rows(rows_after(keys)).last_items(5).map(row => row.words().list().join(" "))
}

// The options of the racer's setup, without their settings and arrows.
pub fn options_after(keys: Str) -> Text {
  work = after_typing(keys).0.work
  shown = work.records.proposal else panic("there's a setup")
  shown.setup.map(option => work.game.options[option].name).join(", ")
}
