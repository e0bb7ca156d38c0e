// The folder that the tester works in. She writes plan.txt, and the program writes progress.json.
import io
import system
import ./plan { OptionName, Plan }
import ./plan_file
import ./progress { Resumed }
import ./queue { Queue }

pub data Failure { message: LogLine }

// Keeps a second copy of the program from saving over this one's results.
pub fn lock(folder: Path) -> io.Lock {
  io.lock("{folder}/", 0s) catch e {
    if e.reason is :busy {
      fail Failure { message: "another next-setup is using that folder" }
    }

    fail Failure { message: "can't open the folder: {e}" }
  }
}

pub fn load(folder: Path) -> Resumed {
  // It only starts afresh if there's no progress.json.
  claim if succeeds {
    (any progress.decode returned decoded { identical(result, decoded) })
      or io.read failed io.Error { reason: :missing, .. }
  }

  game = load_plan(folder)
  bytes = io.read("{folder}/progress.json") catch e {
    if e.reason is :missing { return Resumed { work: Queue.new(game) } }
    fail Failure { message: "can't read the progress: {e}" }
  }

  progress.decode(game, bytes) catch e {
    fail Failure { message: "progress.json is damaged, and was left as it is: {e}" }
  }
}

pub fn save(folder: Path, work: Queue, retired_marks: [OptionName]) {
  claim if succeeds {
    any io.save(_, bytes, _) returned _ { bytes == progress.encode(work, retired_marks).bytes }
  }

  io.save("{folder}/progress.json", progress.encode(work, retired_marks))
}

fn load_plan(folder: Path) -> Plan {
  text = io.read_text("{folder}/plan.txt") catch e {
    fail Failure { message: "can't read the plan: {e}" }
  }

  plan_file.parse(text) catch mistake {
    place: LogLine = if mistake.line is some(line) { "plan.txt, line {line}" } else { "plan.txt" }
    fail Failure { message: "{place}: {system.unquoted_line(mistake.message)}" }
  }
}
