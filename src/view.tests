// The pages and the status lines, on screens of any size.
import tasks
import ./fake_screen { FakeScreen, after_typing, screen_after }
import ./keyboard { digits, end, pad_bug }
import ./plan_file
import ./progress
import ./queue { Queue }
import ./report { Report }
import ./samples { racer }

// The screen at the start, once a campaign on a plan of 120 options has had them all renamed.
fn screen_after_renaming() -> Text {
  options = List.filled_by(12, option => "Option {option}").join(", ")
  text = List.filled_by(10, setting => "Setting {setting}: {options}").join("\n")
  var work = Queue.new(plan_file.parse(text))
  for _ in 0..12 { _ = work.apply(:result(:passed)) }
  _ = work.apply(:mark(work.game.options.size - 1, false))

  renamed = plan_file.parse(text.replace("Option", "Choice"))
  resumed = progress.decode(renamed, progress.encode(work.game, work.records))
  var fake = FakeScreen.of(App.new(resumed.work, resumed.notice))
  fake.render()
}

test "2 shows the report, which scrolls, and 1 goes back" {
  expect screen_after("f2").contains("Seen only in failures: 10")
  expect screen_after("f2{end}").contains("Failed runs: 1")
  expect screen_after("f21").contains("Run 2")
}

test "no keys or clicks crash it, or leave the report out of date" (choices: List<u8>) {
  var fake = FakeScreen("A (slow): a1, a2\nB: b1, b2\nC: c1, c2\nnever: a1, b1", (60, 20))
  _ = fake.render()
  for choice in choices.first_items(60) {
    _ = tasks.sleep(1s)
    events = fake.session.active_events()
    fake.session.send_event(events[choice % events.size])
    _ = fake.render()
    expect fake.state.summary == Report.of(fake.state.work)
  }
}

test "a screen of any size can be drawn" (columns: u8, rows: u8, page: Page) {
  var fake = FakeScreen.of(after_typing("pf{page.key}").0, (Int(columns), Int(rows)))
  _ = fake.render()
}

test "the bugs and their dialogs can be drawn on a screen of any size" (columns: u8, rows: u8) {
  keys = pad_bug() + each("5", "5x", "b", "b" + digits(["Language"]) + "\ra note", "r")
  var fake = FakeScreen.of(after_typing(keys).0, (Int(columns), Int(rows)))
  _ = fake.render()
}

test "a long list of names that have left the plan doesn't hide the setup, or what matters most" {
  screen = screen_after_renaming()
  expect screen.count("Choice") == 10
  expect screen.contains("The setup that you left can't be used now.")
  expect screen.replace("\n", " ").words().list().join(" ").contains("Setting 9 = Option 11")
}

test "no notice takes the setup or a warning off the screen" (words: u16, is_saved: Bool) {
  var fake = FakeScreen.of(App.new(Queue.new(racer()), "word ".repeat(words)))
  if not is_saved { fake.state.save_problem = "the disk is full" }
  screen = fake.render()
  expect fake.state.work.game.settings.all(setting => screen.contains(setting.name))
  expect screen.contains("NOT SAVED") == not is_saved and screen.contains("q quit")
}
