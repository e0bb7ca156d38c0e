import random

fn mistake_in(text: Str) -> Text {
  _ = parse(text) catch e { return "{e.line else 0}: {e.message}" }
  "none"
}

fn pairings(text: Str) -> List<Text> {
  parsed = parse(text)
  parsed.forbidden.map(pair => "{parsed.label(pair.first)} / {parsed.label(pair.second)}")
}

test "settings keep their order, their options and whether they're slow" {
  parsed =
    parse("\u{feff}# Racer\r\n\r\n Saved \t game (SLOW) : New Game+, 100%\r\nShape: 16:9\r\n")
  expect parsed.settings.map(setting => setting.is_slow) == [true, false]
  expect List.filled_by(parsed.options.size, id => parsed.label(id))
    == ["Saved game = New Game+", "Saved game = 100%", "Shape = 16:9"]
}

test "a pairing names an option alone or with its setting, in any case, anywhere in the file" {
  expect pairings("Never: wheel, hdr=ON\nPad: Wheel, Stick\nHDR: On, Off\nChat: On, Off")
    == ["Pad = Wheel / HDR = On"]
}

test "a pairing that can't be understood is refused, and never skipped" {
  settings = "Pad: Wheel, Stick\nHDR: On, Off\nChat: On, Off\n"
  expect mistake_in(settings + "never: Weel, HDR = On") == "4: there's no option called `Weel`"
  expect mistake_in(settings + "never: Wheel, On") == "4: `On` could be `HDR = On` or `Chat = On`"
  expect mistake_in(settings + "never: Wheel, Stick") == "4: both options belong to `Pad`"
  expect mistake_in(settings + each("never: Wheel", "never: Wheel, HDR = On, Chat = On"))
    == "4: `never:` takes two options, with a comma between them"
  expect mistake_in(settings + "never Wheel, HDR = On")
    == "4: expected a line like `Language: English, French`"
}

test "a pairing after a lone carriage return isn't taken as part of the line above" {
  above = each("# The wheel needs a TV", "HDR: On, Off")
  expect pairings("Pad: Wheel, Stick\nScreen: TV, Handheld\n{above}\rnever: Wheel, Handheld")
    == ["Pad = Wheel / Screen = Handheld"]
  expect mistake_in("A: a\r\nB: b\rC") == "3: expected a line like `Language: English, French`"
}

test "a pairing after a line separator isn't taken as part of the comment above" {
  expect pairings("Pad: Wheel\nScreen: TV, Handheld\n# It needs a TV\u{2028}never: Wheel, Handheld")
    == ["Pad = Wheel / Screen = Handheld"]
}

test "a comment ends at any white space that isn't a gap between words" {
  for code in u32(0)..=0xffff {
    char = Char.of(code) else continue
    if not char.is_space() { continue }
    is_gap = char == '\t' or unicode.category(char).label == "Zs"
    expect pairings("A: a\nB: b\n# A note{char}never: a, b").is_empty() == is_gap
  }
}

test "a mistake in a setting is reported with its line" {
  expect mistake_in("A: x\na (slow): y") == "2: the setting `a` is listed twice"
  expect mistake_in("A: x, X") == "1: `X` is listed twice"
  expect mistake_in(each("A:", "A: x,, y", ": x", "(slow): x")) == "1: a name is missing"
  expect mistake_in("A: x\x1b[2J") == "1: a name has a control character in it"
  expect mistake_in(each("", "A: x, y")) == "0: a plan needs at least two settings"
}

test "a setting can't be called never, even if it's slow" {
  (head, name) = each(("never (slow)", "never"), ("NEVER(Slow)", "NEVER"))
  expect mistake_in("A: a\nB: b\n{head}: a, b") == "3: a setting can't be called `{name}`"
}

test "a pairing whose keyword is misspelled isn't taken for a setting" {
  expect mistake_in("Pad: Stick, Wheel\nScreen: TV, Handheld\nnevr: Wheel, Handheld")
    == "3: this looks like a pairing, so it should begin with `never:`"
}

// The word with a character dropped, added or changed, or two swapped, or with a list's marks.
fn slips_of(word: Str) -> List<Text> {
  var slips: List<Text> = ["- {word}", "1. {word}", "{word} 12", "**{word}**"]
  for at in 0..=word.size {
    for stray in "abcdefghijklmnopqrstuvwxyzé3; \u{200b}\u{feff}".char_list() {
      slips.push("{word[..at]}{stray}{word[at..]}")
      if at < word.size { slips.push("{word[..at]}{stray}{word[at + 1..]}") }
    }

    if at < word.size { slips.push(word[..at] + word[at + 1..]) }
    if at + 2 <= word.size {
      slips.push("{word[..at]}{word[at + 1..at + 2]}{word[at..at + 1]}{word[at + 2..]}")
    }
  }

  slips
}

test "after any slip in its keyword, a pairing is still forbidden or the plan is refused" {
  above = "Pad: Stick, Wheel\nScreen: TV, Handheld\n{each("", "nver: Stick, Handheld")}"
  for slip in slips_of(each("never", "NEVER")) {
    text = "{above}\n{slip}: Wheel, Handheld"
    expect mistake_in(text) != "none" or pairings(text).has("Pad = Wheel / Screen = Handheld")
  }
}

test "a setting that only has the name or the options of a misspelled pairing is read" {
  line = each("Lever: Up, Down", "Fever: On, Auto", "Fever: On, Off, Auto", "Level: On, Off")
  expect parse("HDR: On, Auto\nSmoothing: Off, MSAA\n{line}").settings.size == 3
}

test "any text is read or refused" (text: Text) { _ = mistake_in("A: x\nB: y\n{text}") }

// Settings share these names, so that a pairing often has to give the setting too.
const setting_names: List<Text> = ["Pad", "Saved game", "Éclairage", "Never mind", "HDR"]
const option_names: List<Text> = ["On", "Off", "16:9", "New Game+", "never", "Écran #2", "Pad"]

fn one_of(choices: [Str], edit rng: random.Rng) -> Text { choices[rng.below(choices.size)] }

// Another way to write the same words.
fn respelled(words: Str, edit rng: random.Rng) -> Text {
  cased = one_of([words, unicode.upper(words), unicode.lower(words)], edit rng)
  cased
    .replace(" = ", one_of([" = ", "="], edit rng))
    .replace(" ", one_of([" ", " \t", "\u{a0}"], edit rng))
}

fn reference_to(name: OptionName, names: [OptionName], edit rng: random.Rng) -> Text {
  is_shared = names.count(other => other.option == name.option) > 1
  words = if is_shared or rng.below(2) == 0 {
    "{name.setting} = {name.option}"
  } else {
    name.option
  }

  respelled(words, edit rng)
}

test "a plan is read as it was meant, however it's written" (seed: u32) {
  var rng = random.new(Int(seed))
  var lines = List<Text>()
  var names = List<OptionName>()
  var slow = List<Bool>()
  for setting in setting_names.first_items(2 + rng.below(4)) {
    var options = copy option_names
    rng.shuffle(edit options)
    options.truncate(1 + rng.below(3))
    is_slow = rng.below(2) == 0
    marker = if is_slow { respelled(" (slow)", edit rng) } else { "" }
    lines.push("{setting}{marker}: {options.join(", ")}")
    slow.push(is_slow)
    for option in options { names.push(OptionName { setting, option }) }
  }

  var forbidden = List<Pair>()
  for _ in 0..rng.below(8) {
    pair = Pair { first: rng.below(names.size), second: rng.below(names.size) }
    if names[pair.first].setting == names[pair.second].setting { continue }
    first = reference_to(names[pair.first], names, edit rng)
    second = reference_to(names[pair.second], names, edit rng)
    line = "{respelled("never", edit rng)}{one_of([":", " : "], edit rng)}{first},{second}"
    lines.insert(rng.below(lines.size + 1), line)
    forbidden.push(pair)
  }

  var text = ""
  for line in lines {
    text.add(one_of(["", "  ", "\n", "# never: On, Off\n"], edit rng))
    text.add(line + one_of(["\n", " \n", "\r\n", "\r", "\u{85}", "\u{2029}"], edit rng))
  }

  parsed = parse(if rng.below(2) == 0 { text } else { text.trim_end() })
  expect List.filled_by(parsed.options.size, id => parsed.name_of(id)) == names
  expect parsed.settings.map(setting => setting.is_slow) == slow
  expect Set.of(parsed.forbidden) == Set.of(forbidden)
}
