// Words what the commands print, as a list of lines.
import time
import ./codes
import ./journal { Entry }
import ./ledger { Step }
import ./replay { Disagreement, Position }
import ./requests { Answer, Request }
import ./routes
import ./script { Source }

pub fn agenda(position: Position, steps: [Step]) -> List<Text> {
  var lines = List<Text>()
  for name, side in position.versions {
    if side is :old {
      lines.push("This run keeps the steps from before version {name}.")
    }
  }

  for note in position.notes { lines.push("Note: {note}") }
  if not lines.is_empty() { lines.push("") }

  done = position.done.size.with_noun("step", "steps")
  if position.stop_reason is some(reason) {
    lines.push("Stopped after {done}: {reason}")
    return lines
  }

  if position.open.is_empty() {
    lines.push(
      if position.faults.is_empty() { "Finished after {done}." } else { "Stuck after {done}." }
    )
    return lines
  }

  lines.push("{done} done. Next:")
  for index, code in codes.assign(position.open, steps) {
    lines.append(described("  {code}  ", position.open[index].request))
  }

  lines
}

// Shows every field, so that two different requests never look the same.
fn described(margin: Str, request: Request) -> List<Text> {
  var details = List<Text>()
  if request.question is some(question) {
    details.push("{question.name}: {question.kind.described()}")
  }

  if request.assignee is some(assignee) { details.push("by {assignee}") }
  if not request.place.is_empty() { details.push(place_of(request)) }
  if request.occurrence != 1 { details.push("round {request.occurrence}") }

  verb = if request.question is none { "do " } else { "ask" }
  var lines: List<Text> = ["{margin}{verb} {request.wording}"]
  if not details.is_empty() {
    lines.push("{" ".repeat(margin.size)}    ({details.join("; ")})")
  }

  lines
}

pub fn disagreement(found: Disagreement, source: Source, journal_name: Str) -> List<Text> {
  var lines: List<Text> = [
    "the procedure and the journal first disagree at step {found.index + 1}.",
    "{journal_name}:{journal.line_of(found.step.entry)} records:",
  ]
  lines.append(described("  ", found.step.request))
  for open in found.open {
    lines.push("but {source.locate(open.at)} is waiting for:")
    lines.append(described("  ", open.request))
  }

  for fault in found.faults {
    lines.push("but the procedure stops at {source.describe(fault.mistake)}")
  }

  for stop in found.stops {
    lines.push("but the run is stopped at {source.locate(stop.at)}: {stop.reason}")
  }

  if found.open.is_empty() and found.faults.is_empty() and found.stops.is_empty() {
    lines.push("but the procedure has finished by then.")
  }

  lines + [
    "The journal is untouched. Undo the edit, or declare it and keep the old steps:",
    `  version NAME { new steps } else { old steps }`,
  ]
}

pub fn log(entries: [Entry], steps: [Step]) -> List<Text> {
  if steps.is_empty() { return ["Nothing has been done yet."] }
  corrections = corrections_by_step(entries, steps.size)
  var lines = List<Text>()
  for index, step in steps {
    lines.push("{index + 1}. {step_line(step.request, entries[step.entry])}")
    lines.append(lines_under(step, corrections[index]))
  }

  lines
}

pub fn already_recorded(entries: [Entry], steps: [Step], index: Size) -> List<Text> {
  step = steps[index]
  lines: List<Text> = ["that's already recorded: {step_line(step.request, entries[step.entry])}"]
  lines + lines_under(step, corrections_by_step(entries, steps.size)[index])
}

fn corrections_by_step(entries: [Entry], steps: Size) -> List<List<Entry>> {
  var corrections = List.filled(steps, List<Entry>())
  for entry in entries {
    if entry.subject is :correction(number, _) { corrections[number - 1].push(entry) }
  }

  corrections
}

fn lines_under(step: Step, corrections: [Entry]) -> List<Text> {
  var lines = corrections.map(
    entry => "   corrected to {answer_text(entry.answer)} ({date_and_author(entry)})"
  )
  if step.rank is none { lines.push("   set aside") }
  lines
}

// Confirms the entry that's been added after these steps.
pub fn recorded(entry: Entry, steps: [Step]) -> Text {
  match entry.subject {
    :step(request) => "Recorded: {step_line(request, entry)}"
    :correction(number, _) => {
      step = steps[number - 1]
      "Corrected: {number}. {step.request.wording} -> {answer_text(entry.answer)} "
        + "(was {answer_text(step.answer)})"
    }
  }
}

// Says which steps went and which came back, between two routes. A step that was just recorded
// isn't among `steps`, and did neither.
pub fn set_aside_and_back(steps: [Step], before: [Size], after: [Size]) -> List<Text> {
  listed("Set aside: ", steps, routes.only_in(before, after))
    + listed("Back: ", steps, routes.only_in(after, before).filter(index => index < steps.size))
}

pub fn would_set_aside(steps: [Step], indexes: [Size]) -> List<Text> {
  var lines: List<Text> = ["that would set aside {indexes.size.with_noun("step", "steps")}:"]
  lines.append(listed("  ", steps, indexes))
  lines.push(
    "Steps that are set aside can come back, whenever the run makes the same request again."
  )
  lines.push("Nothing was recorded. To go ahead, add --anyway.")
  lines
}

fn listed(margin: Str, steps: [Step], indexes: [Size]) -> List<Text> {
  indexes.map(index => {
    "{margin}{index + 1}. {steps[index].request.wording} -> {answer_text(steps[index].answer)}"
  })
}

// Shows a step as it was first recorded.
fn step_line(request: Request, entry: Entry) -> Text {
  var line = "{request.wording} -> {answer_text(entry.answer)} ({date_and_author(entry)}"
  if not request.place.is_empty() { line.add("; {place_of(request)}") }
  line + ")"
}

fn answer_text(answer: Answer) -> Text {
  match answer {
    :done => "done"
    :text(text) => text
    :number(number) => "{number}"
    :yesno(truth) => if truth { "yes" } else { "no" }
    :list(items) => "[{items.join(", ")}]"
  }
}

fn date_and_author(entry: Entry) -> Text {
  date = time.date(entry.at)
  if entry.by is some(name) { "{date}; by {name}" } else { "{date}" }
}

fn place_of(request: Request) -> Text { "in {request.place.join(" > ")}" }
