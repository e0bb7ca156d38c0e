// What the dialogs have in common.
import extra/term_ui as ui
import extra/tui

const digit_keys = "123456789"

// Asks before something is thrown away, and returns true at a yes. Either answer closes it.
pub fn confirm(question: Str, yes_help: Str, edit is_open: Bool) -> Bool {
  var is_confirmed = false
  ui.dialog("confirm", question, () => {
    if ui.is_pressed(:char('y'), help: yes_help) { (is_confirmed, is_open) = (true, false) }
    if ui.is_pressed(:char('n'), help: "keep it") or ui.is_pressed(:escape) { is_open = false }
    ui.key_help()
  })

  is_confirmed
}

// A list whose first nine rows have a digit each, and the arrows reach them all. `show_row` gets a
// row's position, and its digit or a space. Returns the row that has just been chosen, by its digit
// or by `choose_key`.
pub fn numbered_list(
  name: Str,
  count: Size,
  edit selected: Size,
  choose_key: tui.Key,
  choose_help: Str,
  show_row: fn(Size, Str),
) -> Size? {
  selected = ui.list(name, count, selected, height: :at_most(12), at => {
    show_row(at, if at < digit_keys.size { digit_keys[at..at + 1] } else { " " })
  })

  var chosen: Size? = if ui.is_pressed(choose_key, help: choose_help) { selected } else { none }
  for at, digit in digit_keys.first_bytes(count).char_list() {
    if ui.is_pressed(:char(digit)) { chosen = at }
  }

  chosen
}
