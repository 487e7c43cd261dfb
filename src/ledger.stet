// What a journal's lines add up to, which is all that a replay needs of them.
import ./journal { Anchor, Damage, Entry, Side }
import ./requests { Answer, Request }

pub data Step {
  entry: Size,  // The index of the entry that recorded it.
  request: Request,
  answer: Answer,  // The latest.
  // A replay has to come to completed steps in the order of their ranks. One that's set aside has
  // none, so a replay may come to it at any point, or not at all.
  rank: Size?,
}

pub fn Step.is_before(self, end: Size) -> Bool { @rank is some(rank) and rank < end }

pub data Ledger {
  steps: List<Step>,  // A step's number in the log is its index plus 1.
  sides: Map<Text, Side>,
}

spec fn has_latest_answer(step: Step, number: Int, entries: [Entry]) -> Bool {
  step.entry < entries.size
    and entries[step.entry].request() == step.request
    and step.answer == latest_answer(step.entry, number, entries)
}

spec fn latest_answer(recorded: Int, number: Int, entries: [Entry]) -> Answer? {
  last = try entries.last()
  corrects_it = last.subject is :correction(corrected, _) and corrected == number
  if entries.size - 1 == recorded or corrects_it { return last.answer }
  latest_answer(recorded, number, entries[..entries.size - 1])
}

// Returns a journal's entries, and what they add up to.
pub fn load(saved: [u8]) -> (List<Entry>, Ledger) fails Damage {
  entries = journal.parse(saved) catch journal.Unclear(unclear) {
    _ = read(unclear.above)  // If a line above doesn't fit, that one is named.
    fail damage(unclear.above.size, "a line has to be either a step or a correction")
  }

  recorded = read(entries)
  (entries, recorded)
}

pub fn read(entries: [Entry]) -> Ledger fails Damage {
  claim if succeeds { identical(result.sides, journal.recorded_sides(entries)) }
  claim if succeeds and journal.is_one_sided(entries) {
    every entry in entries {
      every name, side in entry.versions { result.sides.get(name) == side }
    }
  }

  // Every step that was recorded is there, and no other, whatever corrections follow it.
  claim if succeeds {
    result.steps.map(step => step.request) == entries.filter_map(entry => entry.request())
  }

  // A step's answer is from the last line about it, which is its own or a correction of its number.
  claim if succeeds {
    every index, step in result.steps { has_latest_answer(step, index + 1, entries) }
  }

  // A correction with an anchor is on the line that it was written as, and goes to its own
  // question.
  claim if succeeds {
    every index, entry in entries {
      if entry.subject is :correction(number, some(anchor)) {
        anchor.line == index + 2 and result.steps.get(number - 1)?.request == anchor.request
      }
    }
  }

  var steps = List<Step>(), next_rank: Size = 0
  steps.reserve(entries.size)
  for index, entry in entries {
    invariant every at, step in steps { has_latest_answer(step, at + 1, entries[..index]) }

    match entry.subject {
      :step(request) => {
        steps.push(Step { entry: index, request, answer: entry.answer, rank: next_rank })
        next_rank += 1
      }
      :correction(number, anchor) => {
        if anchor is some(written) { check_anchor(written, number, steps, index) }
        edit step = steps[index_of(number, steps.size, index)]
        if step.request.question is none or not step.request.accepts(entry.answer) {
          fail damage(index, "the correction doesn't fit step {number}")
        }

        step.answer = entry.answer
      }
    }

    for number in entry.set_aside { steps[index_of(number, steps.size, index)].rank = none }
    for number in entry.order {
      steps[index_of(number, steps.size, index)].rank = next_rank
      next_rank += 1
    }
  }

  Ledger { steps, sides: journal.recorded_sides(entries) }
}

fn check_anchor(anchor: Anchor, number: Int, steps: [Step], entry: Size) fails Damage {
  if anchor.line != journal.line_of(entry) {
    fail damage(
      entry,
      "this correction was written as line {anchor.line}, so a line above it has been deleted or added",
    )
  }

  if steps[index_of(number, steps.size, entry)].request != anchor.request {
    fail damage(entry, "step {number} is no longer the question that this corrects")
  }
}

fn index_of(number: Int, steps: Size, entry: Size) -> Size fails Damage {
  if not (1 <= number <= steps) { fail damage(entry, "there's no step {number} by then") }
  number - 1
}

fn damage(entry: Size, reason: Str) -> Damage { Damage { line: journal.line_of(entry), reason } }

// Leaves out the completed steps from this rank on.
pub fn Ledger.before(self, end: Size) -> Ledger {
  Ledger { steps: @steps.filter(step => step.rank is none or step.is_before(end)), sides: @sides }
}

pub fn Ledger.has_set_aside(self) -> Bool { @steps.any(step => step.rank is none) }

pub fn Ledger.without_set_aside(self) -> Ledger {
  Ledger { steps: @steps.filter(step => step.rank is not none), sides: @sides }
}

pub fn Ledger.with_all_set_aside(take self) -> Ledger {
  for edit step in @steps { step.rank = none }
  self
}

// Counts just the route's steps as completed, and in its order.
pub fn Ledger.following(self, route: [Size]) -> Ledger {
  var steps = @steps.map(step => Step { ..step, rank: none })
  for rank, index in route { steps[index].rank = rank }
  Ledger { steps, sides: @sides }
}

// Has the entry say what it takes for just the route's steps to be completed, and in its order.
pub fn Ledger.record_route(self, edit entry: Entry, route: [Size]) {
  entry.set_aside = @left_off(route)
  entry.order = @moves_for(route)
}

// Returns the numbers of the completed steps that aren't on the route.
fn Ledger.left_off(self, route: [Size]) -> List<Int> {
  reached = Set.of(route)
  var numbers = List<Int>()
  for index, step in @steps {
    if step.rank is not none and not reached.has(index) { numbers.push(index + 1) }
  }

  numbers
}

// Returns the numbers of the steps that have to go last, for the ranks to be in the route's order.
fn Ledger.moves_for(self, route: [Size]) -> List<Int> {
  claim if route.any(index => @steps.get(index) is some(step) and step.rank is none) {
    not result.is_empty()
  }

  var kept = 0, earliest = 0
  while kept < route.size and @steps[route[kept]].rank is some(rank) and rank >= earliest {
    earliest = rank + 1
    kept += 1
  }

  route[kept..].map(index => index + 1)
}
