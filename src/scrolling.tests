// A setup whose rows don't all fit.
import random
import ./fake_screen { FakeScreen }
import ./keyboard { down, end }
import ./notebook { panel_rows, rows_of }

fn twenty_settings() -> Text { List.filled_by(20, at => "S{at}: a, b").join("\n") }

fn random_name(most_words: Int, edit rng: random.Rng) -> Text {
  words = ["x", "xxx", "xxxxxxx", "x-x", "設定"]
  List.filled_by(1 + rng.below(most_words), _ => words[rng.below(words.size)]).join(" ")
}

// Its rows may be too long for the screen.
fn plan_with_long_names(edit rng: random.Rng) -> Text {
  most_words = 1 + rng.below(10)
  var text = ""
  for at in 0..2 + rng.below(14) {
    names = List.filled_by(3, _ => random_name(most_words, edit rng))
    text.add("{names[0]} {at}: {names[1]} a, {names[2]} b\n")
  }

  text
}

test "it says when the rows don't all fit, however far they're scrolled" {
  var fake = FakeScreen(twenty_settings())
  expect rows_of(fake.render()).has("20 settings. Scroll to see them all.")

  reminder = "20 settings, 14 with an arrow. Scroll to see them all."
  top = fake.press("p")
  expect rows_of(top).has(reminder) and top.contains("Run 1 passed") and not top.contains("S19")
  bottom = fake.press(end)
  expect rows_of(bottom).has(reminder) and bottom.contains("S19") and not bottom.contains("S0")

  fake.session.resize((80, 40))
  whole = fake.render()
  expect whole.contains("S0") and whole.contains("S19") and not whole.contains("Scroll")
}

test "a check counts as an arrow in the line about scrolling" {
  var fake = FakeScreen(twenty_settings())
  expect rows_of(fake.press("pr")).has("20 settings, 14 with an arrow. Scroll to see them all.")
}

test "it says to scroll exactly when some of the setup is out of view" (seed: u32) {
  var rng = random.new(Int(seed))
  plan_text = plan_with_long_names(edit rng)
  width = 40 + rng.below(60)
  var fake = FakeScreen(plan_text, (width, 400))
  roomy = rows_of(fake.press(["", "p", "pr", "u1", "fb1\r\rr"][rng.below(5)]))
  whole = panel_rows(roomy)

  // From a screen with no room for the panel, to one with room to spare, and back.
  bottom = roomy.find_where(row => row.starts_with("╰")) else panic("it has a panel")
  heights = List.filled_by(whole.size + 5, extra => roomy.size - bottom + 2 + extra)
  for height in heights + heights.reversed() {
    fake.session.resize((width, height))
    screen = rows_of(fake.press(["", down, end][rng.below(3)]))
    is_all_in_view = screen[2..].any(row => row.starts_with("╰")) and panel_rows(screen) == whole
    expect screen.join(" ").contains("Scroll to see them all.") == not is_all_in_view
  }
}
