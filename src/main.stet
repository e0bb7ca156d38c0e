// next-setup [--report] FOLDER
//
// Proposes the next setup to test, from the plan in FOLDER/plan.txt, and saves each result in
// FOLDER/progress.json.
import cli
import file_changes
import io
import ./app { App }
import ./folder
import ./planner
import ./progress { Resumed }
import ./report { Report }
import ./saving { Saver }
import ./screen
import ./search

// Proposes game setups to test, so that every pair of options gets tried.
data Options {
  folder: cli.File,  // has plan.txt, which lists the settings and the forbidden pairings
  report: Bool,      // print the report, and don't open the screen
}

Options is cli.Cli { folder as "FOLDER", report as "--report" }

// Only `folder.save` writes, and only once the folder is locked and its progress has been read. So
// a progress.json that can't be read is never overwritten.
claim never uses files except [files.read, folder.lock, folder.save]
claim before folder.save(_, _, _, _) { folder.lock returned _ and folder.load returned _ }

// **Rule 12.** Nothing is written over a file without first comparing it with what's known.
claim never uses files except [files.read, folder.lock, file_changes.Snapshot.replace_if_unchanged]

// **Rule 6.** Once the screen is open, slow work waits for `save_then_plan`. The keys for a repeat
// don't wait, since they change nothing that has to be kept.
claim never uses planner.propose except [folder.load, App.apply_and_plan, App.cancel_repeat]
claim never uses search.reachable_pairs except [folder.load, App.apply_and_plan]
claim never uses Report.of except [print_report, App.new, App.apply_and_plan]
claim never uses App.apply_and_plan except [Saver.save_then_plan]

fn run(path: Path) -> u8 {
  claim if succeeds { Saver.save_or_print returned _ }

  _lock = folder.lock(path)
  (Resumed { work, notice }, seen) = folder.load(path)
  var state = screen.State { app: App.new(work, notice), saver: Saver.new(path, seen) }
  ending = screen.run(edit state)
  state.saver.save_or_print(state.app)
  match ending {
    :quit => 0
    :interrupted => 130  // as a shell reports Ctrl-C
  }
}

// This only reads, so it needs no lock, and works while the tester has the folder open.
fn print_report(path: Path) -> u8 {
  claim never uses files except [files.read]

  work = folder.load(path).0.work
  Console.print(Report.of(work).text(work).trim_end())
  0
}

fn main() -> u8 {
  options = cli.read<Options>("next-setup") catch e { return cli.report(e) }
  path = options.folder.path()
  (if options.report { print_report(path) } else { run(path) }) catch failure {
    io.report(1, "next-setup: {failure.message}")
  }
}
