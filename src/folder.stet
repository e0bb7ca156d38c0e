// The folder that the tester works in. She writes plan.txt, and the program writes progress.json.
import file_changes { Snapshot }
import io
import system
import ./plan { Plan }
import ./plan_file
import ./progress { Resumed }
import ./queue { Queue }
import ./records { Records }

pub data Failure { message: LogLine }

// What this copy of the program last read from progress.json or wrote to it, or none if there was
// no such file. A save that fails may still have replaced the file, and `attempted` has its bytes.
pub type LastSeen { contents: List<u8>?, attempted: List<u8>? = none }

pub spec fn LastSeen.is_own(self, found: Snapshot) -> Bool {
  found.bytes == @contents or (found.bytes is not none and found.bytes == @attempted)
}

const changed: LogLine = "progress.json has changed since this screen last read or wrote it"

// Keeps a second copy of the program from saving over this one's results.
pub fn lock(folder: Path) -> io.Lock {
  io.lock("{folder}/", 0s) catch e {
    if e.reason is :busy {
      fail Failure { message: "another next-setup is using that folder" }
    }

    fail Failure { message: "can't open the folder: {e}" }
  }
}

pub fn load(folder: Path) -> (Resumed, LastSeen) {
  // It only starts afresh if there's no progress.json.
  claim if succeeds {
    (any progress.decode(_, bytes) returned decoded {
      identical(result.0, decoded) and result.1.contents is some(contents) and contents == bytes
    }) or (io.read failed io.Error { reason: :missing, .. } and result.1.contents is none)
  }

  claim if succeeds { result.1.attempted is none }

  game = load_plan(folder)
  bytes = io.read("{folder}/progress.json") catch e {
    if e.reason is :missing {
      return (Resumed { work: Queue.new(game) }, LastSeen { contents: none })
    }

    fail Failure { message: "can't read the progress: {e}" }
  }

  resumed = progress.decode(game, bytes) catch e {
    fail Failure { message: "progress.json is damaged, and was left as it is: {e}" }
  }

  (resumed, LastSeen { contents: bytes })
}

// Reads progress.json, and fails if somebody else has changed or removed it.
pub fn check(folder: Path, seen: LastSeen) -> Snapshot {
  claim if succeeds {
    seen.is_own(result) and any file_changes.snapshot returned found { found.bytes == result.bytes }
  }

  found = file_changes.snapshot("{folder}/progress.json") catch e { fail failure_to_save(e) }
  if found.bytes == seen.contents { return found }
  if found.bytes is none or found.bytes != seen.attempted { fail Failure { message: changed } }
  found
}

pub fn save(folder: Path, edit seen: LastSeen, game: Plan, records: Records) {
  // **Rule 12.** It only replaces what this copy read or wrote, and takes nothing else for its own.
  claim before Snapshot.replace_if_unchanged(replaced, _, _, _) { (old seen).is_own(replaced) }
  claim every found: Snapshot {
    if seen.is_own(found) {
      (old seen).is_own(found)
        or (found.bytes is some(contents) and contents == progress.encode(game, records).bytes)
    }
  }

  claim if succeeds {
    any Snapshot.replace_if_unchanged(_, _, bytes, _) returned _ {
      bytes == progress.encode(game, records).bytes
        and seen.contents is some(contents)
        and contents == bytes
        and seen.attempted is none
    }
  }

  found = check(folder, seen)
  bytes = progress.encode(game, records).into_bytes()
  seen = LastSeen { contents: found.bytes, attempted: bytes }
  found.replace_if_unchanged("{folder}/progress.json", bytes) catch e { fail failure_to_save(e) }
  seen = LastSeen { contents: bytes }
}

fn failure_to_save(problem: io.Error) -> Failure {
  is_changed = problem.reason is :changed | :is_folder | :not_folder
  Failure { message: if is_changed { changed } else { "{problem}" } }
}

fn load_plan(folder: Path) -> Plan {
  text = io.read_text("{folder}/plan.txt") catch e {
    fail Failure { message: "can't read the plan: {e}" }
  }

  plan_file.parse(text) catch mistake {
    place: LogLine = if mistake.line is some(line) { "plan.txt, line {line}" } else { "plan.txt" }
    fail Failure { message: "{place}: {system.unquoted_line(mistake.message)}" }
  }
}
