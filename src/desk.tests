// A helper for tests that reply, correct and edit as the commands would, through a journal's bytes.
import ./journal
import ./replay { Position }
import ./requests { Request }
import ./runs { Correction, Reply, Run }
import ./script { Script }

pub type Desk { pub source: Text, pub saved: List<u8> = journal.new(Moment.epoch()) }

// Starts a run, and completes these steps.
pub fn Desk.new(source: Str, steps: [Str] = []) -> Desk {
  var desk = Desk { source }
  for step in steps { desk.complete(step) }
  desk
}

// Returns the same run, with its procedure edited.
pub fn Desk.under(self, source: Str) -> Desk { Desk { ..self, source } }

pub fn Desk.run(self) -> Run { runs.resume(Script("p", @source), "j", @saved) }

pub fn Desk.position(self) -> Position {
  (_, recorded) = runs.read_journal("j", @saved)
  replay.replay(Script("p", @source).procedure, recorded)
}

// The step is an errand's wording, or "question=answer".
pub fn Desk.complete(edit self, step: Str) {
  (wording, typed) = step.cut('=')
  run = @run()
  open =
    run.position.open.first_where(each => each.request.wording == wording) else panic("not open")
  @reply(run, open.request, typed)
}

// `run` is the one that this desk has now, and that lists the request.
pub fn Desk.reply(edit self, run: Run, request: Request, typed: Str?) {
  reply = Reply { code: request.fingerprint(), typed, by: none }
  @saved = journal.extended(@saved, run.entry_for(reply, Moment.epoch()))
}

pub fn Desk.correct(edit self, step: Int, typed: Str, may_set_aside: Bool = true) {
  correction = Correction { step, typed, by: none, may_set_aside }
  @saved = journal.extended(@saved, @run().correction_for(correction, Moment.epoch()))
}

// Lists the notes, what's open, any mistakes and why the run is stopped. Or else it names the step
// that disagrees, by its number in the log, and what the procedure has in its place.
pub fn Desk.next(self) -> Text {
  position = @position() catch replay.Disagreement(found) {
    instead = found.open.map(open => open.request.wording)
      + found.faults.map(fault => fault.mistake.message)
      + found.stops.map(stop => "stopped: {stop.reason}")
    return "step {found.index + 1} isn't [{instead.join("; ")}]"
  }

  wordings = position.open.map(open => open.request.wording)
  var parts = position.notes + wordings + position.faults.map(fault => fault.mistake.message)
  if position.stop_reason is some(reason) { parts.push("stopped: {reason}") }
  parts.join("; ")
}

// Gives the numbers of the steps that are done, in order, and then what's next.
pub fn Desk.state(self) -> Text {
  "{@position().done.map(index => index + 1)} {@next()}".trim()
}

// Runs a procedure to its end, always completing the first open request. Lists the steps' wordings,
// and then what `next` does.
pub fn play(source: Str, answers: [Str] = []) -> Text {
  var desk = Desk(source), parts = List<Text>(), asked = 0
  loop {
    run = desk.run()
    request = run.position.open.first()?.request else break
    desk.reply(run, request, if request.question is none { none } else { answers[asked] })
    if request.question is not none { asked += 1 }
    parts.push(request.wording)
  }

  ending = desk.next()
  if not ending.is_empty() { parts.push(ending) }
  parts.join("; ")
}
