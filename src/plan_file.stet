// Reads the plan that the tester wrote:
//
//     # A comment
//     Language (slow): English, Japanese
//     Controller: Gamepad, Wheel
//     never: Japanese, Controller = Wheel
import unicode
import ./plan { OptionId, OptionName, Pair, Plan }

// `line` is none for a mistake in the plan as a whole.
pub data Mistake { line: Int?, message: Text }

const pairing_keyword = "never"
const slow_marker = "(slow)"
const byte_order_mark = "\u{feff}"
const other_line_endings: List<Text> = ["\r", "\u{b}", "\u{c}", "\u{85}", "\u{2028}", "\u{2029}"]

// A line of the form `head: item, item`.
data Entry { line: Int, head: Text, items: List<Text> }

fn Entry.mistake(self, message: Str) -> Mistake { Mistake { line: @line, message } }

fn Entry.is_pairing(self) -> Bool { is_same_name(@head, pairing_keyword) }

// The option is the only one that has this name.
spec fn is_named(game: Plan, id: Int, name: Str) -> Bool {
  0 <= id < game.options.size and every other in 0..game.options.size {
    is_called(game.name_of(other), reference_key(name)) == (other == id)
  }
}

spec fn is_pairing_of(game: Plan, pair: Pair, entry: Entry) -> Bool {
  entry.items.size == 2
    and is_named(game, pair.first, entry.items[0])
    and is_named(game, pair.second, entry.items[1])
}

spec fn is_read_from(lines: [Text], entry: Entry) -> Bool {
  any index, raw in lines {
    read_entry(raw, index + 1) returns some(found) and found == entry
  }
}

pub fn parse(text: Str) -> Plan {
  // **Rule 1.** Each `never:` line of the text is in the plan's forbidden list.
  claim if succeeds {
    every index, raw in split_lines(text) {
      if read_entry(raw, index + 1) returns some(entry) and entry.is_pairing() {
        any pair in result.forbidden { is_pairing_of(result, pair, entry) }
      }
    }
  }

  // Nothing is forbidden without such a line.
  claim if succeeds {
    every pair in result.forbidden {
      any entry: Entry {
        is_read_from(split_lines(text), entry)
          and entry.is_pairing()
          and is_pairing_of(result, pair, entry)
      }
    }
  }

  plan_of(read_entries(split_lines(text)))
}

fn plan_of(entries: [Entry]) -> Plan {
  // **Rule 1.** Each `never:` line forbids the two options that it names, and nothing else is
  // forbidden.
  claim if succeeds {
    every entry in entries {
      if entry.is_pairing() {
        any pair in result.forbidden { is_pairing_of(result, pair, entry) }
      }
    }
  }

  claim if succeeds {
    every pair in result.forbidden {
      any entry in entries { entry.is_pairing() and is_pairing_of(result, pair, entry) }
    }
  }

  var parsed = Plan.new()
  for entry in entries {
    if not entry.is_pairing() { add_setting(edit parsed, entry) }
  }

  refuse_misspelled_pairings(entries)

  // The pairings come second, so that one may name a setting further down.
  for at, entry in entries {
    invariant every done in entries[..at] {
      if done.is_pairing() {
        any pair in parsed.forbidden { is_pairing_of(parsed, pair, done) }
      }
    }

    if entry.is_pairing() { add_pairing(edit parsed, entry) }
  }

  if parsed.settings.size < 2 {
    fail Mistake { line: none, message: "a plan needs at least two settings" }
  }

  parsed
}

// `nevr: Wheel, Handheld` would be a setting, and would forbid nothing. But `Lever: Up, Down` is a
// fair one, so a line is only refused if it would work as a pairing among the other settings.
fn refuse_misspelled_pairings(entries: [Entry]) {
  var others = Plan.new()
  for entry in entries {
    if not resembles_keyword(entry.head) { add_setting(edit others, entry) }
  }

  for entry in entries {
    if entry.is_pairing() or not resembles_keyword(entry.head) { continue }
    add_pairing(edit others, entry) catch _ { continue }
    fail entry.mistake("this looks like a pairing, so it should begin with `never:`")
  }
}

// Its letters are the keyword's, but for at most one that's dropped, added or changed, or one swap.
fn resembles_keyword(head: Str) -> Bool {
  var typed = unicode.name_key(head).char_list().filter(char => unicode.is_letter(char))
  var meant = pairing_keyword.char_list()
  while not meant.is_empty() and typed.first() == meant.first() {
    _ = (typed.remove(0), meant.remove(0))
  }

  while not meant.is_empty() and typed.last() == meant.last() { _ = (typed.pop(), meant.pop()) }
  (typed.size <= 1 and meant.size <= 1) or (typed.size == 2 and typed == meant.reversed())
}

// An editor may show any of Unicode's line endings as a break, so a `never:` after one has to
// count.
fn split_lines(text: Str) -> List<Text> {
  var unified = text.trim_prefix(byte_order_mark).replace("\r\n", "\n")
  for ending in other_line_endings { unified = unified.replace(ending, "\n") }
  unified.lines().map(line => copy line)
}

fn read_entries(lines: [Text]) -> List<Entry> {
  // No line is passed over, unless it's blank or a comment.
  claim if succeeds {
    every index, raw in lines {
      if read_entry(raw, index + 1) is some(entry) { result.has(entry) }
    }
  }

  claim if succeeds {
    every entry in result { is_read_from(lines, entry) }
  }

  var entries = List<Entry>()
  for index, raw in lines {
    if read_entry(raw, index + 1) is some(entry) { entries.push(entry) }
  }

  entries
}

fn read_entry(raw: Str, line: Int) -> Entry? {
  claim if succeeds and result is none {
    unicode.trim(raw).is_empty() or unicode.trim(raw).starts_with("#")
  }

  content = unicode.trim(raw)
  if content.is_empty() or content.starts_with("#") { return none }

  (head, some(rest)) = content.cut(':')
    else fail Mistake { line, message: "expected a line like `Language: English, French`" }
  items = rest.split(',').map(item => read_name(item, line))
  Entry { line, head: read_name(head, line), items }
}

fn read_name(text: Str, line: Int) -> Text {
  name = unicode.words(text).join(" ")
  if name.is_empty() { fail Mistake { line, message: "a name is missing" } }
  if name.char_list().any(char => char.is_unsafe_to_print()) {
    fail Mistake { line, message: "a name has a control character in it" }
  }

  name
}

fn add_setting(edit parsed: Plan, entry: Entry) {
  is_slow = entry.head.lower_ascii().ends_with(slow_marker)
  name_size = entry.head.size - if is_slow { slow_marker.size } else { 0 }
  name = read_name(entry.head[..name_size], entry.line)

  // Otherwise `never (slow): Wheel, Handheld` would be a setting, and would forbid nothing.
  if is_same_name(name, pairing_keyword) {
    fail entry.mistake("a setting can't be called `{name}`")
  }

  if parsed.settings.any(setting => is_same_name(setting.name, name)) {
    fail entry.mistake("the setting `{name}` is listed twice")
  }

  var seen = Set<Text>()
  for item in entry.items {
    if not seen.add(unicode.name_key(item)) { fail entry.mistake("`{item}` is listed twice") }
  }

  parsed.add_setting(name, is_slow, entry.items)
}

fn add_pairing(edit parsed: Plan, entry: Entry) {
  claim if succeeds {
    parsed.forbidden.last() is some(pair)
      and parsed.forbidden == old parsed.forbidden + [pair]
      and is_pairing_of(parsed, pair, entry)
  }

  claim every id: OptionId {
    every name: Text {
      if is_named(old parsed, id, name) { is_named(parsed, id, name) }
    }
  }

  [first_name, second_name] =
    entry.items else fail entry.mistake("`never:` takes two options, with a comma between them")
  first = find_option(parsed, first_name, entry)
  second = find_option(parsed, second_name, entry)
  if parsed.options[first].setting == parsed.options[second].setting {
    fail entry.mistake("both options belong to `{parsed.setting_of(first).name}`")
  }

  parsed.forbid(first, second)
}

// Finds the one option that's called `Option` or `Setting = Option`.
fn find_option(parsed: Plan, name: Str, entry: Entry) -> OptionId {
  claim if succeeds { is_named(parsed, result, name) }

  wanted = reference_key(name)
  var matches = List<OptionId>()
  for id in 0..parsed.options.size {
    invariant every other in 0..parsed.options.size {
      matches.has(other) == (other < id and is_called(parsed.name_of(other), wanted))
    }

    invariant every found in matches { found < id }

    if is_called(parsed.name_of(id), wanted) { matches.push(id) }
  }

  match matches {
    [] => fail entry.mistake("there's no option called `{name}`")
    [only] => only
    [one, another, ..] => {
      fail entry.mistake("`{name}` could be `{parsed.label(one)}` or `{parsed.label(another)}`")
    }
  }
}

fn is_called(name: OptionName, key: Str) -> Bool {
  key == reference_key(name.option) or key == reference_key(name.label())
}

// Spaces around an equals sign don't count.
fn reference_key(name: Str) -> Text {
  name.split('=').map(part => unicode.name_key(part)).join("=")
}

fn is_same_name(a: Str, b: Str) -> Bool { unicode.name_key(a) == unicode.name_key(b) }
