// Keys for the tests. The functions take names from the racer's plan.
import ./samples { option_named, racer }

pub const down = "\x1b[B"
pub const home = "\x1b[H"
pub const end = "\x1b[F"
pub const escape = "\x1b"
pub const ctrl_c = "\x03"

// On the setup page, marks the setup's option for this setting unavailable.
pub fn mark_row(setting: Str) -> Text { "u{digits([setting])}" }

// Goes to the equipment page, and marks the option unavailable or brings it back. It stays there.
pub fn toggle_and_stay(option: Str) -> Text {
  "3{home}{down.repeat(option_named(racer(), option))} "
}

// The same, and then goes back to the setup page.
pub fn toggle(option: Str) -> Text { "{toggle_and_stay(option)}1" }

// Files a bug on the failed run's options for these settings.
pub fn bug_on(settings: [Str], note: Str = "") -> Text { "b{digits(settings)}\r{note}\r" }

// Fails run 1, and files a bug on its Gamepad and Windowed.
pub fn pad_bug(note: Str = "") -> Text { "f" + bug_on(["Controller", "Display mode"], note) }

// What picks these settings' rows in a dialog.
pub fn digits(settings: [Str]) -> Text {
  names = racer().settings.map(setting => copy setting.name)
  settings
    .map(name => "{(names.find(name) else panic("no setting is called {name}")) + 1}")
    .join("")
}

// Cuts the keys before each p or f, where a tester would stop to run the setup.
pub fn bursts(keys: Str) -> List<Text> {
  keys.replace("p", "\0p").replace("f", "\0f").split('\0').map(burst => copy burst)
}
