// The README's example runs as it's shown there.
import server/scenarios
import ./fake_screen { records_after }
import ./keyboard { mark_row }
import ./machine { panel, press, printed_report, quit, start, with_program }
import ./notebook { rows_of }
import ./samples { racer_text }

const readme: Str = embed "../README.md"

// The README has these rows together, apart from any blank ones.
fn is_shown(rows: [Text]) -> Bool { unspaced(rows_of(readme)).contains(unspaced(rows)) }

fn unspaced(rows: [Text]) -> Text { rows.filter(row => not row.is_empty()).join("\n") }

test "the first session has the README's setups, notices and report" with scenarios {
  with_program(racer_text, app => {
    expect is_shown(panel(app))
    press(app, "p", "Run 1 passed. It cleared 10 pairs.")
    expect is_shown(panel(app))
    press(app, "f" + mark_row("Controller"), "Keyboard is unavailable. Use Gamepad instead.")
    expect is_shown(panel(app))
    press(app, "2", "Untested: 56")
    quit(app)
    expect is_shown(rows_of(printed_report())[..6])
    quit(start("Run 3"))
  })
}

test "the example takes 15 passing runs" { expect records_after("p".repeat(30)).runs.size == 15 }
