// What a journal's lines add up to, which is all that a replay needs of them.
import ./journal { Entry, Side }
import ./requests { Answer, Request }

pub data Step {
  entry: Size,  // The index of the entry that recorded it.
  request: Request,
  answer: Answer,
}

pub data Ledger {
  steps: List<Step>,  // A step's number in the log is its index plus 1.
  sides: Map<Text, Side>,
}

pub fn read(entries: [Entry]) -> Ledger {
  claim identical(result.sides, journal.recorded_sides(entries))

  // Every step that was recorded is there, and no other.
  claim result.steps.map(step => step.request) == entries.map(entry => entry.request)

  var steps = List<Step>()
  for index, entry in entries {
    steps.push(Step { entry: index, request: entry.request, answer: entry.answer })
  }

  Ledger { steps, sides: journal.recorded_sides(entries) }
}

// Leaves out this step and those that follow it.
pub fn Ledger.before(self, index: Size) -> Ledger {
  Ledger { steps: copy @steps[..index], sides: @sides }
}
