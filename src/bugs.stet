// The bugs that the tester has filed, and how to plan around those that are open.
import printf
import ./plan { OptionId, OptionName, Pair, Plan, Setup, is_allowed, is_among }

pub data Bug {
  number: Size,
  options: List<OptionId>,
  // The bug's other options, which have left the plan.
  retired: List<OptionName> = [],
  note: Text,
  // The position of the run that fixed it.
  fixed_in: Size? = none,
} where 1 <= options.size + retired.size <= 2

// A setup has a bug if it has all of the bug's options, so never while one is out of the plan.
pub spec fn has_bug(setup: [OptionId], bug: Bug) -> Bool {
  bug.retired.is_empty() and every option in bug.options { setup.has(option) }
}

pub spec fn has_open_bug(setup: [OptionId], bugs: [Bug]) -> Bool {
  any bug in bugs { bug.fixed_in is none and has_bug(setup, bug) }
}

// A setup that the tester could run without asking for a repeat.
pub spec fn is_runnable(
  game: Plan,
  unavailable: Set<OptionId>,
  bugs: [Bug],
  setup: [OptionId],
) -> Bool {
  is_allowed(game, unavailable, setup) and not has_open_bug(setup, bugs)
}

// Some such setup has the pair.
pub spec fn is_testable(game: Plan, unavailable: Set<OptionId>, bugs: [Bug], pair: Pair) -> Bool {
  any setup: Setup {
    is_runnable(game, unavailable, bugs, setup) and is_among(pair, setup)
  }
}

pub fn Bug.is_open(self) -> Bool { @fixed_in is none }

// Everything that the bug is on, whether or not it's still in the plan.
pub fn Bug.names(self, game: Plan) -> List<OptionName> {
  @options.map(option => game.name_of(option)) + @retired
}

// The first line about a bug in a list. A retired name and the note come straight from
// progress.json, so they may have any characters.
pub fn Bug.headline(self, game: Plan) -> Text {
  status = if @fixed_in is some(run) { "fixed in run {run + 1}" } else { "open" }
  labels = @names(game).map(name => name.label()).join(", ")
  printf.replace_control_chars("Bug {@number}, {status}: {labels}")
}

// The lines below the headline.
pub fn Bug.details(self) -> List<Text> {
  var lines = @retired.map(name => "{name.label()} has left the plan.")
  if not @note.is_empty() { lines.push(@note) }
  lines.map(line => printf.replace_control_chars(line))
}

pub fn Bug.is_in(self, setup: [OptionId]) -> Bool {
  claim result == has_bug(setup, self)

  @retired.is_empty() and @options.all(option => setup.has(option))
}

// Why a bug can't be filed on some options. `already_open` has the other bug's number.
pub type Refusal = no_options | too_many_options | already_open(Size)

// `last_number` outlasts a bug that's deleted, so that its number is never reused.
pub type KnownBugs { pub readonly list: List<Bug> = [], pub readonly last_number: Size = 0 }
  claim every bug in @list { 1 <= bug.number <= @last_number }
  claim every j in 0..@list.size {
    every i in 0..j { @list[i].number < @list[j].number }
  }
  claim every method { @last_number >= old @last_number }

pub fn KnownBugs.new() -> KnownBugs {
  claim result.list.is_empty() and result.last_number == 0

  KnownBugs {}
}

pub fn KnownBugs.of(take list: List<Bug>, last_number: Size) -> KnownBugs {
  require every bug in list { 1 <= bug.number <= last_number }
  require every at in 1..list.size { list[at - 1].number < list[at].number }

  claim result.list == old list and result.last_number == last_number

  KnownBugs { list, last_number }
}

pub fn KnownBugs.refusal(self, options: [OptionId]) -> Refusal? {
  claim (result is none)
    == (1 <= options.size <= 2 and not any bug in @list {
      bug.fixed_in is none
        and has_bug(options, bug)
        and every option in options { bug.options.has(option) }
    })

  if options.is_empty() { return :no_options }
  if options.size > 2 { return :too_many_options }
  same = try @list.first_where(bug => {
    bug.is_open() and bug.is_in(options) and options.all(option => bug.options.has(option))
  })

  :already_open(same.number)
}

// `after` has one more bug, which is open and has a number that no bug has had before.
pub spec fn is_filed(before: KnownBugs, after: KnownBugs, options: [OptionId], note: Str) -> Bool {
  after.list.last() is some(bug)
    and after.list == before.list + [bug]
    and bug.number == before.last_number + 1
    and after.last_number == bug.number
    and bug.options == options
    and bug.retired.is_empty()
    and bug.note == note
    and bug.fixed_in is none
}

pub fn KnownBugs.file(edit self, options: [OptionId], note: Str) {
  require @refusal(options) is none

  claim is_filed(old self, self, options, note)

  @last_number += 1
  @list.push(Bug { number: @last_number, options, note })
}

pub spec fn is_deleted(before: KnownBugs, after: KnownBugs, at: Size) -> Bool {
  at < before.list.size
    and after.list == before.list[..at] + before.list[at + 1..]
    and after.last_number == before.last_number
}

pub fn KnownBugs.delete(edit self, at: Size) {
  require at < @list.size

  claim is_deleted(old self, self, at)

  _ = @list.remove(at)
}

// Only the bugs' `fixed_in` differ.
spec fn has_same_bugs(before: KnownBugs, after: KnownBugs) -> Bool {
  after.last_number == before.last_number
    and after.list.size == before.list.size
    and every at, bug in before.list {
      after.list[at] == Bug { ..bug, fixed_in: after.list[at].fixed_in }
    }
}

// The run has fixed each open bug that its setup has, and no other.
pub spec fn are_fixed(before: KnownBugs, after: KnownBugs, setup: [OptionId], run: Size) -> Bool {
  has_same_bugs(before, after) and every at, bug in before.list {
    if bug.fixed_in is none and has_bug(setup, bug) {
      after.list[at].fixed_in == run
    } else {
      after.list[at].fixed_in == bug.fixed_in
    }
  }
}

pub fn KnownBugs.fix(edit self, setup: [OptionId], run: Size) {
  claim are_fixed(old self, self, setup, run)

  for edit bug in @list {
    if bug.is_open() and bug.is_in(setup) { bug.fixed_in = run }
  }
}

// Each bug that the run fixed is open again, and no other has changed.
pub spec fn are_reopened(before: KnownBugs, after: KnownBugs, run: Size) -> Bool {
  has_same_bugs(before, after) and every at, bug in before.list {
    if bug.fixed_in == run {
      after.list[at].fixed_in is none
    } else {
      after.list[at].fixed_in == bug.fixed_in
    }
  }
}

pub fn KnownBugs.reopen(edit self, run: Size) {
  claim are_reopened(old self, self, run)

  for edit bug in @list {
    if bug.fixed_in == run { bug.fixed_in = none }
  }
}

// The numbers of the bugs that the run fixed.
pub fn KnownBugs.fixed_by(self, run: Size) -> List<Size> {
  claim result.is_empty() == every bug in @list { bug.fixed_in != run }

  @list.filter(bug => bug.fixed_in == run).map(bug => bug.number)
}

pub fn KnownBugs.open_count(self) -> Size { @list.count(bug => bug.is_open()) }

// The numbers of the open bugs that the setup has.
pub fn KnownBugs.open_in(self, setup: [OptionId]) -> List<Size> {
  claim result.is_empty() == not has_open_bug(setup, @list)

  @list.filter(bug => bug.is_open() and bug.is_in(setup)).map(bug => bug.number)
}

// "bug 1", or "bugs 1, 2 and 5".
pub fn by_number(numbers: [Size]) -> Text {
  require not numbers.is_empty()

  last = numbers[numbers.size - 1]
  others = numbers[..numbers.size - 1].map(number => "{number}")
  if others.is_empty() { "bug {last}" } else { "bugs {others.join(", ")} and {last}" }
}

// What to give the search and the planner, which know nothing of bugs. An open bug on two options
// is like a forbidden pairing, and one on a single option is like unavailable equipment.
pub data Detour { game: Plan, unavailable: Set<OptionId> }

pub fn KnownBugs.detour(self, game: Plan, unavailable: Set<OptionId>) -> Detour {
  claim result.game.options.size == game.options.size
  claim every setup: Setup {
    is_allowed(result.game, result.unavailable, setup)
      == is_runnable(game, unavailable, @list, setup)
  }

  var detour = Detour { game, unavailable }
  for bug in @list {
    if not bug.is_open() or not bug.retired.is_empty() { continue }

    // Only a progress.json that was edited by hand has a bug on two options of one setting.
    (first, second) = (bug.options[0], bug.options[bug.options.size - 1])
    if first == second {
      _ = detour.unavailable.add(first)
    } else if game.options[first].setting != game.options[second].setting {
      detour.game.forbid(first, second)
    }
  }

  detour
}
