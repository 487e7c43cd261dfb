// A helper for tests that reply, correct and edit as the commands would, through a journal's bytes.
import ./journal
import ./replay
import ./runs { Correction, Reply, Run }
import ./script { Script }

pub type Desk { pub source: Text, pub saved: List<u8> = journal.new(Moment.epoch()) }

pub fn Desk.new(source: Str, steps: [Str]) -> Desk {
  var desk = Desk { source }
  for step in steps { desk.complete(step) }
  desk
}

pub fn Desk.run(self) -> Run { runs.resume(Script("p", @source), "j", @saved) }

// The step is an errand's wording, or "question=answer".
pub fn Desk.complete(edit self, step: Str) {
  (wording, typed) = step.cut('=')
  run = @run()
  open =
    run.position.open.first_where(each => each.request.wording == wording) else panic("not open")
  reply = Reply { code: open.request.fingerprint(), typed, by: none }
  @saved = journal.extended(@saved, run.entry_for(reply, Moment.epoch()))
}

pub fn Desk.correct(edit self, step: Int, typed: Str, may_set_aside: Bool = true) {
  correction = Correction { step, typed, by: none, may_set_aside }
  @saved = journal.extended(@saved, @run().correction_for(correction, Moment.epoch()))
}

// Gives the numbers of the steps that are done, in order, and then what's open. Or else it names
// the step that disagrees.
pub fn Desk.state(self) -> Text {
  (_, recorded) = runs.read_journal("j", @saved)
  position = replay.replay(
    Script("p", @source).procedure,
    recorded,
  ) catch replay.Disagreement(found) {
    return "step {found.index + 1} disagrees"
  }

  open = position.open.map(each => each.request.wording)
  "{position.done.map(index => index + 1)} {open.join("; ")}".trim()
}

pub fn Desk.state_under(self, source: Str) -> Text { Desk { ..self, source }.state() }
