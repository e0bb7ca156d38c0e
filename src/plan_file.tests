fn mistake_in(text: Str) -> Text {
  _ = parse(text) catch e { return "{e.line else 0}: {e.message}" }
  "none"
}

fn pairings(text: Str) -> List<Text> {
  parsed = parse(text)
  parsed.forbidden.map(pair => "{parsed.label(pair.first)} / {parsed.label(pair.second)}")
}

test "settings keep their order, their options and whether they're slow" {
  parsed =
    parse("\u{feff}# Racer\r\n\r\n Saved \t game (SLOW) : New Game+, 100%\r\nShape: 16:9\r\n")
  expect parsed.settings.map(setting => setting.is_slow) == [true, false]
  expect List.filled_by(parsed.options.size, id => parsed.label(id))
    == ["Saved game = New Game+", "Saved game = 100%", "Shape = 16:9"]
}

test "a pairing names an option alone or with its setting, in any case, anywhere in the file" {
  expect pairings("Never: wheel, hdr=ON\nPad: Wheel, Stick\nHDR: On, Off\nChat: On, Off")
    == ["Pad = Wheel / HDR = On"]
}

test "a pairing that can't be understood is refused, and never skipped" {
  settings = "Pad: Wheel, Stick\nHDR: On, Off\nChat: On, Off\n"
  expect mistake_in(settings + "never: Weel, HDR = On") == "4: there's no option called `Weel`"
  expect mistake_in(settings + "never: Wheel, On") == "4: `On` could be `HDR = On` or `Chat = On`"
  expect mistake_in(settings + "never: Wheel, Stick") == "4: both options belong to `Pad`"
  expect mistake_in(settings + each("never: Wheel", "never: Wheel, HDR = On, Chat = On"))
    == "4: `never:` takes two options, with a comma between them"
  expect mistake_in(settings + "never Wheel, HDR = On")
    == "4: expected a line like `Language: English, French`"
}

test "a mistake in a setting is reported with its line" {
  expect mistake_in("A: x\na (slow): y") == "2: the setting `a` is listed twice"
  expect mistake_in("A: x, X") == "1: `X` is listed twice"
  expect mistake_in(each("A:", "A: x,, y", ": x", "(slow): x")) == "1: a name is missing"
  expect mistake_in("A: x\x1b[2J") == "1: a name has a control character in it"
  expect mistake_in(each("", "A: x, y")) == "0: a plan needs at least two settings"
}

test "a setting can't be called never, even if it's slow" {
  (head, name) = each(("never (slow)", "never"), ("NEVER(Slow)", "NEVER"))
  expect mistake_in("A: a\nB: b\n{head}: a, b") == "3: a setting can't be called `{name}`"
}

test "any text is read or refused" (text: Text) { _ = mistake_in("A: x\nB: y\n{text}") }
