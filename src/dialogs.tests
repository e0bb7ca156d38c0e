// What the dialogs have in common.
import ./fake_screen { FakeScreen, after_typing, screen_after }
import ./keyboard { down, escape }

test "the arrows reach an option that has no key" {
  var fake = FakeScreen(List.filled_by(14, setting => "s{setting}: a, b").join("\n"))
  first = copy fake.state.work.records.proposal else panic("there's a first setup")
  _ = fake.press_at_once("u{down.repeat(13)}\r")
  expect fake.state.work.records.unavailable.keys() == [first.setup[13]]
}

test "only a dialog's first nine rows have a number, and 0 picks none" {
  plan_text = List.filled_by(11, at => "S{at + 1}: a").join("\n")
  var fake = FakeScreen(plan_text)
  dialog = fake.press("fb")
  for row in 1..=11 {
    expect dialog.contains(" {if row <= 9 { "{row}" } else { " " }} [ ]  S{row} = a")
  }

  expect fake.press("90{down.repeat(10)} \r\r5").contains("Bug 1, open: S9 = a, S11 = a")

  fake = FakeScreen(plan_text)
  expect fake.press("u0").contains("What's unavailable?")
  expect fake.press("9").contains("S9 = a is unavailable.")
}

test "Escape only closes the dialog for an undo or a mark, and cancels no repeat" {
  screen = screen_after("fr")
  expect screen.contains("Run 2, a repeat")
  expect screen.contains("Retests 10 pairs seen only in failures.")

  keys = each("frz{escape}", "frz{escape}u{escape}")
  var fake = FakeScreen(), last = ""
  for key in keys.chars { last = fake.press("{key}") }
  expect last == after_typing("fr").1 and fake.state.work.records.unavailable.is_empty()
}
