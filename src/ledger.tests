import ./requests { Question }

fn errand() -> Entry {
  Entry { request: Request { wording: "Sweep" }, answer: :done, at: Moment.epoch() }
}

fn question() -> Entry {
  request = Request { wording: "Dues?", question: Question { name: "dues", kind: :number } }
  Entry { request, answer: :number(1), at: Moment.epoch() }
}

fn correction(number: Int, answer: Answer) -> Entry {
  Entry { corrects: number, answer, at: Moment.epoch() }
}

test "a correction takes no number, and the last one counts" {
  steps = read([question(), correction(1, :number(2)), errand(), correction(1, :number(3))]).steps
  expect steps.map(step => (step.entry, step.answer)) == [(0, :number(3)), (2, :done)]
}

test "a line can set steps aside, and put others at the end of the order" {
  aside = Entry { ..correction(1, :number(2)), set_aside: [2, 3] }
  entries: List<Entry> = [question(), errand(), errand(), aside]
  expect read(entries).steps.map(step => step.rank) == [0, none, none]
  expect read(entries + [Entry { ..errand(), order: [3, 2] }]).steps.map(step => step.rank)
    == [0, 5, 4, 3]
}

test "a line that doesn't fit the steps before it is damage" {
  line = each(
    correction(0, :number(2)),
    correction(3, :number(2)),
    correction(1, :text("2")),
    correction(2, :done),
    Entry { ..correction(1, :number(2)), set_aside: [3] },
    Entry { ..errand(), order: [Int.min_value()] },
    Entry { ..question(), corrects: 1 },
    Entry { ..errand(), request: none },
    Entry { ..errand(), anchor: Anchor { line: 4, request: Request { wording: "Sweep" } } },
    Entry {
      ..correction(1, :number(2)),
      anchor: Anchor { line: 4, request: Request { wording: "?" } },
    },
  )
  expect read([question(), errand(), line, question()]) fails Damage { line: 4, .. }
}
