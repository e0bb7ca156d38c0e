// When the progress is saved, and what happens if it can't be.
//
// A change is saved twice: as soon as it's keyed, and again once the next setup has been planned.
// After a failure the tester can carry on, and whatever is unsaved at the end is printed.
import extra/term_ui as ui
import ./app { App }
import ./folder { Failure, LastSeen }
import ./progress
import ./view

const retry_interval = 2s

pub type Saver {
  path: Path,
  seen: LastSeen,
  // The app's revision when a save was last tried, whether or not it succeeded.
  tried_revision: Int? = none,
}
  claim every method { identical(@path, old @path) }

pub fn Saver.new(take path: Path, take seen: LastSeen) -> Saver { Saver { path, seen } }

// This runs before a change is drawn, so a result that's on the screen is either on the disk or has
// a warning beside it.
pub fn Saver.save_then_plan(edit self, edit app: App) {
  // **Rule 6.** What was keyed is saved, or a warning is shown, before anything is planned for it.
  claim before App.apply_and_plan(waiting) {
    view.warn_at_once called or (old self).is_saved(old app) or has_saved(old @path, waiting)
  }

  claim app.keyed is none and (@is_saved(app) or app.save_problem is not none)

  is_retry_due = app.save_problem is not none and ui.every("save", retry_interval)
  if @tried_revision != app.revision or is_retry_due { @try_to_save(edit app) }
  if app.keyed is none { return }

  if app.save_problem is some(problem) { view.warn_at_once(problem) }
  app.apply_and_plan()
  @try_to_save(edit app)
}

// This runs once the screen has closed.
pub fn Saver.save_or_print(edit self, app: App) {
  // **Rule 6.** Progress that isn't in the file at the end is printed, and the program fails.
  claim if succeeds {
    ((old self).is_saved(app) and folder.check returned _) or has_saved(@path, app)
  } else {
    Console.print called
  }

  (if @is_saved(app) {
    _ = folder.check(@path, @seen)
  } else {
    folder.save(@path, edit @seen, app.work.game, app.records_to_save())
  }) catch e {
    Console.print(progress.encode(app.work.game, app.records_to_save()))
    fail Failure { message: "can't save, so progress.json is printed above: {e.message}" }
  }
}

fn Saver.try_to_save(edit self, edit app: App) {
  // **Rule 6.** The progress is saved or there's a warning, and it only counts as saved if it was.
  claim @is_saved(app) or app.save_problem is not none
  claim if @is_saved(app) { has_saved(@path, app) }
  claim identical(app.work, old app.work)
    and app.keyed == old app.keyed
    and app.revision == old app.revision

  @tried_revision = app.revision
  app.save_problem = none

  // A signal mustn't cut this short, since the planning after it may outlast the time to stop.
  as_cleanup(() => folder.save(@path, edit @seen, app.work.game, app.records_to_save())) catch e {
    app.save_problem = "{e.message}"
  }
}

fn Saver.is_saved(self, app: App) -> Bool {
  @tried_revision == app.revision and app.save_problem is none
}

// The latest save was of this app, and it succeeded.
spec fn has_saved(path: Path, app: App) -> Bool {
  last folder.save(to, _, game, records) returned _
    and to == path
    and identical(game, app.work.game)
    and identical(records, app.records_to_save())
}
