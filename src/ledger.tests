import ./requests { Question }

fn errand() -> Entry {
  Entry { subject: :step(Request { wording: "Sweep" }), answer: :done, at: Moment.epoch() }
}

fn question() -> Entry {
  request = Request { wording: "Dues?", question: Question { name: "dues", kind: :number } }
  Entry { subject: :step(request), answer: :number(1), at: Moment.epoch() }
}

fn correction(number: Int, answer: Answer, anchor: Anchor? = none) -> Entry {
  Entry { subject: :correction(number, anchor), answer, at: Moment.epoch() }
}

test "a correction takes no number, and the last one counts" {
  steps = read([question(), correction(1, :number(2)), errand(), correction(1, :number(3))]).steps
  expect steps.map(step => (step.entry, step.answer)) == [(0, :number(3)), (2, :done)]
}

test "a line can set steps aside, and put others at the end of the order" {
  aside = Entry { ..correction(1, :number(2)), set_aside: [2, 3] }
  entries: List<Entry> = [question(), errand(), errand(), aside]
  expect read(entries).steps.map(step => step.rank) == [0, none, none]
  expect read(entries + [Entry { ..errand(), order: [3, 2] }]).steps.map(step => step.rank)
    == [0, 5, 4, 3]
}

test "a line that doesn't fit the steps before it is damage" {
  line = each(
    correction(0, :number(2)),
    correction(3, :number(2)),
    correction(1, :text("2")),
    correction(2, :done),
    Entry { ..correction(1, :number(2)), set_aside: [3] },
    Entry { ..errand(), order: [Int.min_value()] },
    correction(1, :number(2), Anchor { line: 4, request: Request { wording: "?" } }),
  )
  expect read([question(), errand(), line, question()]) fails Damage { line: 4, .. }
}

// Returns a journal of a question, this entry, a line with these fields and another question.
fn journal_with(second: Entry, fields: Str) -> List<u8> {
  above = journal.extended(journal.extended(journal.new(Moment.epoch()), question()), second)
  journal.extended(concat([above, `{"at":"2027-01-05T09:00:00Z",`, fields, "}"]), question())
}

test "a line that's neither a step nor a correction, or has parts of both, is damage" {
  fields = each(
    `"answer":"done"`,
    `"request":{"wording":"Dues?","question":{"name":"dues","kind":"number"}},`
      + `"answer":{"number":1},"corrects":1`,
    `"request":{"wording":"Sweep"},"answer":"done",`
      + `"anchor":{"line":4,"request":{"wording":"Sweep"}}`,
  )
  expect load(journal_with(errand(), fields)) fails Damage {
    line: 4,
    reason: "a line has to be either a step or a correction",
  }

  // Damage above that line is named first, and so is a line anywhere that isn't JSON.
  expect load(journal_with(correction(2, :done), fields)) fails Damage { line: 3, .. }
  expect load(concat([journal_with(errand(), fields), "?"])) fails Damage { line: 6, .. }
}
