import ./requests { Question }

const header = `{"baton_run_started":"2027-01-08T09:00:00Z"}`

const step =
  `{"request":{"place":["branch bank"],"wording":"Open?","question":{"name":"open","kind":"yesno"},`
    + `"occurrence":2},"answer":{"yesno":true},"at":"1970-01-01T00:00:00.000Z","by":"Ann"}`

fn sample() -> Entry {
  question = Question { name: "open", kind: :yesno }
  request = Request { place: ["branch bank"], wording: "Open?", question, occurrence: 2 }
  Entry { subject: :step(request), answer: :yesno(true), at: Moment.epoch(), by: "Ann" }
}

test "a step's line is spelled as it was first written" {
  expect extended("{header}\n", sample()).utf8() == "{header}\n{step}\n"
}

test "a correction's line is spelled as it was first written" {
  line = `{"corrects":1,"answer":{"yesno":false},"at":"1970-01-01T00:00:00.000Z",`
    + `"set_aside":[2],"order":[4,3]}`
  entry = Entry {
    subject: :correction(1, none),
    answer: :yesno(false),
    at: Moment.epoch(),
    set_aside: [2],
    order: [4, 3],
  }

  expect extended("{header}\n", entry).utf8() == "{header}\n{line}\n"
  expect parse("{header}\n{line}\n") == [entry]

  anchor = Anchor { line: 7, request: Request { wording: "Open?" } }
  anchored = Entry { ..entry, subject: :correction(1, anchor) }
  longer = line.trim_suffix("}")
    + `,"anchor":{"line":7,"request":{"place":[],"wording":"Open?","occurrence":1}}}`
  expect extended("{header}\n", anchored).utf8() == "{header}\n{longer}\n"
  expect parse("{header}\n{longer}\n") == [anchored]
}

test "what's added reads back" (request: Request, name: Text, items: List<Text>, by: Text?) {
  question = Question { name, kind: :list }
  subject = Subject.step(Request { ..request, question })
  entry = Entry { ..sample(), subject, answer: :list(items), by }
  expect parse(extended(extended(new(Moment.epoch()), entry), sample())) == [entry, sample()]
}

test "an editor's line endings do no harm" {
  saved = each("{header}\n{step}", "{header}\r\n{step}\r\n")
  expect parse(extended(saved, sample())) == [sample(), sample()]
}

test "damage is reported with its line" {
  expect parse(each("", "\{}", "do \"Sweep\"", step[..])) fails Damage { line: 1, .. }
  damaged: Text = each(
    "{step[..50]}",
    "",
    step.replace(`{"yesno":true}`, `"done"`),
    step.replace(`"by"`, `"from_a_later_release"`),
  )
  expect parse("{header}\n{step}\n{damaged}\n{step}\n") fails Damage { line: 3, .. }
}

test "a journal can't take both sides of a version" {
  first: Map<Text, Side> = Map.of_pairs([("v", :old)])
  second: Map<Text, Side> = Map.of_pairs([("v", :new)])
  saved = extended(new(Moment.epoch()), Entry { ..sample(), versions: first })
  expect recorded_sides(parse(saved)) == first
  expect parse(extended(saved, Entry { ..sample(), versions: second })) fails Damage { line: 3, .. }
}
