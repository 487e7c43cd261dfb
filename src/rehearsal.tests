// Helpers for tests that start a run, edit its procedure and replay it.
import ./journal { Entry }
import ./ledger
import ./parser
import ./replay { Position }
import ./requests { Answer }
import ./scope

pub fn position(source: Str, entries: [Entry]) -> Position {
  procedure = parser.parse(source)
  scope.check_names(procedure)
  replay.replay(procedure, ledger.read(entries))
}

// Completes some steps, each given as an errand's wording or as "question=answer".
pub fn complete(source: Str, steps: [Str], after: [Entry] = []) -> List<Entry> {
  var entries = copy after
  for step in steps {
    (wording, typed) = step.cut('=')
    current = position(source, entries)
    open = current.open.first_where(each => each.request.wording == wording) else panic("not open")
    answer: Answer = match (open.request.question, typed) {
      (some(question), some(text)) => question.kind.read(text) else panic("the answer doesn't fit")
      else => :done
    }

    versions = current.unrecorded_sides(entries)
    entries.push(Entry { subject: :step(open.request), answer, at: Moment.epoch(), versions })
  }

  entries
}

// Says what can be done next, or which entry disagrees and what the procedure has in its place.
pub fn next(source: Str, entries: [Entry] = []) -> Text {
  current = position(source, entries) catch replay.Disagreement(found) {
    instead = found.open.map(open => open.request.wording)
      + found.faults.map(fault => fault.mistake.message)
      + found.stops.map(stop => "stopped: {stop.reason}")
    return "entry {found.index} isn't [{instead.join("; ")}]"
  }

  wordings = current.open.map(open => open.request.wording)
  var parts = current.notes + wordings + current.faults.map(fault => fault.mistake.message)
  if current.stop_reason is some(reason) { parts.push("stopped: {reason}") }
  parts.join("; ")
}
