// Reads the plan that the tester wrote:
//
//     # A comment
//     Language (slow): English, Japanese
//     Controller: Gamepad, Wheel
//     never: Japanese, Controller = Wheel
import unicode
import ./plan { OptionId, Plan }

// `line` is none for a mistake in the plan as a whole.
pub data Mistake { line: Int?, message: Text }

const pairing_keyword = "never"
const slow_marker = "(slow)"
const byte_order_mark = "\u{feff}"

// A line of the form `head: item, item`.
data Entry { line: Int, head: Text, items: List<Text> }

fn Entry.mistake(self, message: Str) -> Mistake { Mistake { line: @line, message } }

fn Entry.is_pairing(self) -> Bool { is_same_name(@head, pairing_keyword) }

pub fn parse(text: Str) -> Plan {
  entries = read_entries(text)
  var parsed = Plan.new()
  for entry in entries {
    if not entry.is_pairing() { add_setting(edit parsed, entry) }
  }

  // The pairings come second, so that one may name a setting further down.
  for entry in entries {
    if entry.is_pairing() { add_pairing(edit parsed, entry) }
  }

  if parsed.settings.size < 2 {
    fail Mistake { line: none, message: "a plan needs at least two settings" }
  }

  parsed
}

fn read_entries(text: Str) -> List<Entry> {
  var entries = List<Entry>()
  for index, raw in text.trim_prefix(byte_order_mark).lines() {
    content = unicode.trim(raw)
    if content.is_empty() or content.starts_with("#") { continue }

    line = index + 1
    (head, some(rest)) = content.cut(':')
      else fail Mistake { line, message: "expected a line like `Language: English, French`" }
    items = rest.split(',').map(item => read_name(item, line))
    entries.push(Entry { line, head: read_name(head, line), items })
  }

  entries
}

fn read_name(text: Str, line: Int) -> Text {
  name = unicode.words(text).join(" ")
  if name.is_empty() { fail Mistake { line, message: "a name is missing" } }
  if name.char_list().any(char => char.is_unsafe_to_print()) {
    fail Mistake { line, message: "a name has a control character in it" }
  }

  name
}

fn add_setting(edit parsed: Plan, entry: Entry) {
  is_slow = entry.head.lower_ascii().ends_with(slow_marker)
  name_size = entry.head.size - if is_slow { slow_marker.size } else { 0 }
  name = read_name(entry.head[..name_size], entry.line)

  // Otherwise `never (slow): Wheel, Handheld` would be a setting, and would forbid nothing.
  if is_same_name(name, pairing_keyword) {
    fail entry.mistake("a setting can't be called `{name}`")
  }

  if parsed.settings.any(setting => is_same_name(setting.name, name)) {
    fail entry.mistake("the setting `{name}` is listed twice")
  }

  var seen = Set<Text>()
  for item in entry.items {
    if not seen.add(unicode.name_key(item)) { fail entry.mistake("`{item}` is listed twice") }
  }

  parsed.add_setting(name, is_slow, entry.items)
}

fn add_pairing(edit parsed: Plan, entry: Entry) {
  [first_name, second_name] =
    entry.items else fail entry.mistake("`never:` takes two options, with a comma between them")
  first = find_option(parsed, first_name, entry)
  second = find_option(parsed, second_name, entry)
  if parsed.options[first].setting == parsed.options[second].setting {
    fail entry.mistake("both options belong to `{parsed.setting_of(first).name}`")
  }

  parsed.forbid(first, second)
}

// Finds the one option that's called `Option` or `Setting = Option`.
fn find_option(parsed: Plan, name: Str, entry: Entry) -> OptionId {
  wanted = reference_key(name)
  var matches = List<OptionId>()
  for id, option in parsed.options {
    if wanted == reference_key(option.name) or wanted == reference_key(parsed.label(id)) {
      matches.push(id)
    }
  }

  match matches {
    [] => fail entry.mistake("there's no option called `{name}`")
    [only] => only
    [one, another, ..] => {
      fail entry.mistake("`{name}` could be `{parsed.label(one)}` or `{parsed.label(another)}`")
    }
  }
}

// Spaces around an equals sign don't count.
fn reference_key(name: Str) -> Text {
  name.split('=').map(part => unicode.name_key(part)).join("=")
}

fn is_same_name(a: Str, b: Str) -> Bool { unicode.name_key(a) == unicode.name_key(b) }
