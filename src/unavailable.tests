// Marking an option unavailable, with u or on the equipment page.
import ./fake_screen { FakeScreen, after_typing, records_after, screen_after }
import ./keyboard { down, escape, mark_row, toggle_and_stay }

test "u asks what's unavailable, and plans around it without recording a run" {
  first = records_after("").proposal else panic("there's a first setup")
  controller = first.setup[1]
  (state, screen) = after_typing(each(mark_row("Controller"), "u{down}\r"))
  expect state.work.records.unavailable.keys() == [controller]
    and state.work.records.runs.is_empty()
  expect state.work.records.proposal is some(next) and not next.setup.has(controller)
  expect screen.contains("Unavailable: Controller = ") and screen.contains("Use Keyboard instead.")
  expect not screen.contains("What's unavailable?")
}

test "other keys do nothing while it asks, and Escape marks nothing" {
  expect screen_after("upf6").contains("What's unavailable?")
  (state, screen) = after_typing("upf6{escape}")
  expect state.work.records.unavailable.is_empty() and state.work.records.runs.is_empty()
  expect not screen.contains("What's unavailable?")
}

test "the equipment page marks any option, and brings it back" {
  expect screen_after(toggle_and_stay("French")).contains("unavailable Language = French")
  expect screen_after(toggle_and_stay("French")).contains("11 blocked")
  expect records_after(toggle_and_stay("French") + " ").unavailable.is_empty()
}

test "long names are shown to their ends where the tester picks what's unavailable" {
  start = "Graphics card and driver version on the test bench by the window"
  var fake = FakeScreen("{start} (left): RTX 4090 Studio\n{start} (right): RTX 4090 Beta")
  (key, title) = each(("3", "Equipment ─"), ("u", "What's unavailable?"))
  choices = copy fake.press_at_once(key).cut_text(title).1 else panic("it has a title")
  expect choices.contains("Studio") and choices.contains("Beta") and not choices.contains("…")
}
