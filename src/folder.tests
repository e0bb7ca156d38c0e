// A progress.json that can't be read, or that somebody else changes.
import io
import tasks
import server/scenarios { becomes_true, main_host, read_file, remove_file, run_command, write_file }
import ./keyboard { bug_on, ctrl_c, toggle }
import ./machine {
  press, printed_report, quit, quit_unsaved, runs_in, saved_progress, screen_of, start, with_plan,
  with_program, write_plan,
}
import ./samples { racer_text, small_plan }

const changed_warning = "NOT SAVED: progress.json has changed"

fn rename(from: Path, to: Path) { main_host().run_function(() => io.rename(from, to)) }

// What the tester does on the screen, or what somebody does to its progress.json.
type Meddling = result | mark | undo | pause | remove | copy_in(u8) | scribble | put_back

test "damaged progress is refused and left alone" with scenarios {
  with_plan(small_plan, () => {
    write_file("game/progress.json", "shopping list")
    result = run_command("game")
    expect result.exit_code == 1 and result.stderr.contains("progress.json is damaged")
    expect read_file("game/progress.json") == "shopping list"
  })
}

test "progress that can't be opened isn't taken for a fresh start" with scenarios {
  with_plan(small_plan, () => {
    write_file("game/progress.json/inside", "")
    result = run_command(each("game", "--report game"))
    expect result.exit_code == 1 and result.stderr.contains("can't read the progress")
  })
}

test "a screen whose folder has been replaced leaves the new folder's results alone"
    with scenarios {
  with_program(racer_text, first => {
    press(first, "p", "Run 1 passed")
    rename("game", "old")

    write_plan(racer_text)
    second = start("Run 1")
    press(second, "fff" + bug_on(["Language"]), "Bug 1 is filed.")
    quit(second)

    press(first, "p", changed_warning)
    expect quit_unsaved(first) == 2
    report = printed_report()
    expect report.contains("Failed runs: 3") and report.contains("Bug 1, open")
    expect run_command("--report old").stdout.starts_with("10 of 86 pairs cleared (11%) in 1 run\n")
  })
}

test "progress that has been replaced is printed at the end, though nothing was keyed since"
    with scenarios {
  with_program(racer_text, app => {
    press(app, "p", "Run 1 passed")
    older = saved_progress()
    press(app, "pp", "Run 3 passed")
    write_file("game/progress.json", older)
    expect quit_unsaved(app) == 3 and saved_progress() == older
  })
}

test "a progress.json that's moved away isn't made again, and saving resumes once it's back"
    with scenarios {
  with_program(racer_text, app => {
    press(app, "pp", "Run 2 passed")
    rename("game/progress.json", "aside.json")
    press(app, "p", changed_warning)
    _ = tasks.sleep(10s)
    expect read_file("game/progress.json") is none

    rename("aside.json", "game/progress.json")
    expect becomes_true(5s, () => not screen_of(app).contains("NOT SAVED"))
    expect runs_in(saved_progress()) == 3
    quit(app)
  })
}

test "an empty folder in place of progress.json is left alone" with scenarios {
  with_program(racer_text, app => {
    press(app, "p", "Run 1 passed")
    remove_file("game/progress.json")
    main_host().run_function(() => io.make_folders("game/progress.json"))
    press(app, "p", "{changed_warning} since this screen last read or wrote it")
    expect quit_unsaved(app) == 2
    main_host().run_function(() => { expect io.list_names("game/progress.json").is_empty() })
  })
}

test "whatever is done to progress.json stays done, and the screen's runs are saved or printed" (
  steps: List<Meddling>,
  is_interrupted: Bool,
) with scenarios {
  with_program(racer_text, app => {
    // All that the screen has written, with the latest last.
    var versions: List<Text> = [saved_progress()], runs = 0, is_behind = false
    for step in steps.first_items(10) {
      own = copy versions[versions.size - 1]
      match step {
        :remove => remove_file("game/progress.json")
        :copy_in(choice) => write_file("game/progress.json", versions[Int(choice) % versions.size])
        :scribble => write_file("game/progress.json", own.replace("Language", "LANGUAGE"))
        :put_back => write_file("game/progress.json", own)
        else => {}
      }

      left = read_file("game/progress.json")
      (keys, more_runs) = match step {
        :result => ("f", 1)
        :mark => (toggle("English"), 0)
        :undo if runs > 0 => ("zy", -1)
        else => ("", 0)
      }

      press(app, keys, "Setup")
      _ = tasks.sleep(3s)
      runs += more_runs
      if left == own {
        is_behind = false
        versions.push(saved_progress())
        expect runs_in(saved_progress()) == runs
      } else {
        is_behind = is_behind or not keys.is_empty()
        expect read_file("game/progress.json") == left
      }

      expect screen_of(app).contains(changed_warning) == is_behind
    }

    left = read_file("game/progress.json")
    app.type_text(if is_interrupted { ctrl_c } else { "q" })
    exit_code = app.wait_for_exit(5s)
    expect read_file("game/progress.json") == left
    if left == versions[versions.size - 1] {
      expect exit_code == if is_interrupted { 130 } else { 0 }
    } else {
      expect exit_code == 1 and app.terminal_output().contains(`"runs"`)
      expect runs_in(app.terminal_output()) == runs
    }
  })
}
