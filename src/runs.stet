// One run of a procedure: its journal, and the position that the journal leads to.
import ./codes
import ./journal { Anchor, Entry, Side, Subject }
import ./ledger { Ledger }
import ./refusal { Refusal }
import ./replay { Position }
import ./report
import ./requests { Answer, Kind, Request }
import ./routes
import ./script { Script }
import ./syntax { Procedure }

pub type Run {
  procedure: Procedure,
  pub readonly entries: List<Entry>,
  pub readonly ledger: Ledger,
  pub readonly position: Position,
}
  // A run takes every side that its journal records.
  claim journal.is_one_sided(@entries) and journal.agrees_with(@entries, @position.versions)
  // No line's request is open, whatever has been corrected or set aside since.
  claim every open in @position.open {
    every entry in @entries { entry.request() != open.request }
  }
  // While it's stopped, nobody is asked for anything.
  claim @position.stop_reason is none or @position.open.is_empty()

// What a person reports. `typed` is none if they say that an errand is done.
pub data Reply { code: Text, typed: Text?, by: Text? }

// `step` is a question's number in the log.
pub data Correction { step: Int, typed: Text, by: Text?, may_set_aside: Bool }

pub fn read_journal(journal_name: Str, saved: [u8]) -> (List<Entry>, Ledger) fails Refusal {
  ledger.load(saved) catch damage {
    fail Refusal(:bad_file, "{journal_name}:{damage.line}: can't be read: {damage.reason}")
  }
}

pub fn resume(script: Script, journal_name: Str, saved: [u8]) -> Run fails Refusal {
  claim if succeeds { identical(result.entries, journal.parse(saved)) }
  claim if succeeds { identical(result.ledger, ledger.read(result.entries)) }
  claim if succeeds {
    identical(result.position, replay.replay(script.procedure, result.ledger))
  }

  (entries, recorded) = read_journal(journal_name, saved)
  position = replay.replay(script.procedure, recorded) catch found {
    fail Refusal {
      reason: :disagreement,
      lines: report.disagreement(found, script.source, journal_name),
    }
  }

  Run { procedure: script.procedure, entries, ledger: recorded, position }
}

// With this entry, the journal records each side that the run has reached. Any other that the entry
// records is new, and no earlier entry has it.
spec fn Run.keeps_sides(self, added: Entry) -> Bool {
  (every name, side in @position.versions {
    journal.records(@entries, name, side) or added.versions.get(name) == side
  })
    and every name, side in added.versions {
      side == (@position.versions.get(name) else Side.new)
        and every entry in @entries { not entry.versions.has(name) }
    }
}

pub fn Run.entry_for(self, reply: Reply, now: Moment) -> Entry fails Refusal {
  // A reply is only recorded against an open request that has its code.
  claim if succeeds {
    result.subject is :step(request)
      and codes.names(reply.code, request)
      and @position.open.any(open => open.request == request)
  }

  // It's accepted just when its code names one open request and no recorded one, and it suits that.
  spec named = @position.open.filter(open => codes.names(reply.code, open.request))
  claim succeeds
    == (not @ledger.steps.any(step => codes.names(reply.code, step.request))
      and named.size == 1
      and match (named[0].request.question, reply.typed) {
        (none, none) => true
        (some(question), some(typed)) => question.kind.read(typed) is not none
        else => false
      })

  // The entry holds the reply itself, in a form that the journal can be read with.
  claim if succeeds {
    result.by == reply.by and result.at == now and match (result.request()?.question, reply.typed) {
      (none, none) => result.answer is :done
      (some(question), some(typed)) => question.kind.read(typed) == result.answer
      else => false
    }
  }

  claim if succeeds {
    result.subject is :step(request) and request.accepts(result.answer)
  }

  // A stopped run takes none.
  claim if @position.stop_reason is not none { fails Refusal { reason: :bad_reply, .. } }

  claim if succeeds { @keeps_sides(result) }

  // It only records a side that the run hasn't reached if the reply brings steps back.
  claim if succeeds and result.order.is_empty() {
    every name, side in result.versions { @position.versions.get(name) == side }
  }

  claim if succeeds { journal.is_one_sided(@entries + [result]) }

  request = @open_request(reply.code)
  var entry = @new_entry(:step(request), read_answer(request, reply), reply.by, now)
  if not @ledger.has_set_aside() { return entry }

  // Steps may come back through this reply, or may have through an edit since the last line.
  longer = @ledger_with(entry)
  ahead = replay.look_ahead(@procedure, longer)
  if not ahead.done.any(index => longer.steps[index].rank is none) { return entry }
  longer.record_route(edit entry, ahead.done)

  // The reply adds one step, so any more have come back through it. Those may follow a version that
  // it leads to. If there are none, that version's side is left open, as after any other reply.
  brings_steps_back = ahead.done.size > @position.done.size + 1
  if brings_steps_back { @add_sides(edit entry, ahead) }
  entry
}

fn Run.open_request(self, code: Str) -> Request {
  if @ledger.steps.find_where(step => codes.names(code, step.request)) is some(index) {
    lines = report.already_recorded(@entries, @ledger.steps, index)
    fail Refusal { reason: :bad_reply, lines }
  }

  if @position.stop_reason is some(reason) {
    fail Refusal(:bad_reply, "this run is stopped: {reason}")
  }

  match @position.open.filter(open => codes.names(code, open.request)) {
    [only] => only.request
    [] => fail Refusal(:bad_reply, "nothing open has the code {code}. See `baton next`")
    else => fail Refusal(:bad_reply, "several requests have the code {code}. See `baton next`")
  }
}

fn read_answer(request: Request, reply: Reply) -> Answer {
  match (request.question, reply.typed) {
    (none, none) => :done
    (none, some(_)) => fail Refusal(:bad_reply, "that's an errand, so use `baton done`")
    (some(_), none) => fail Refusal(:bad_reply, "that's a question, so use `baton answer`")
    (some(question), some(typed)) => read_typed(question.kind, typed)
  }
}

fn read_typed(kind: Kind, typed: Str) -> Answer {
  kind.read(typed) else fail Refusal(:bad_reply, "the answer has to be {kind.described()}")
}

pub fn Run.correction_for(self, correction: Correction, now: Moment) -> Entry fails Refusal {
  // It's only accepted for a question in the log and another answer that suits it, and with
  // --anyway it always is.
  spec is_sound = @ledger.steps.get(correction.step - 1) is some(step)
    and step.request.question is some(question)
    and question.kind.read(correction.typed) is some(answer)
    and answer != step.answer
  claim if succeeds { is_sound } else { not is_sound or not correction.may_set_aside }

  // The entry holds the correction itself.
  claim if succeeds {
    result.subject is :correction(number, _)
      and number == correction.step
      and result.by == correction.by
      and result.at == now
      and @ledger.steps[correction.step - 1].request.question is some(question)
      and question.kind.read(correction.typed) == result.answer
  }

  // It's anchored to that question, and to the line after the header and the earlier entries.
  claim if succeeds {
    result.subject is :correction(_, some(anchor))
      and anchor.request == @ledger.steps[correction.step - 1].request
      and anchor.line == @entries.size + 2
  }

  // Without --anyway, it sets aside no step that counts as done.
  claim if succeeds and not correction.may_set_aside {
    every index in @position.done { not result.set_aside.has(index + 1) }
  }

  claim if succeeds {
    @keeps_sides(result) and journal.is_one_sided(@entries + [result])
  }

  answer = @corrected_answer(correction)
  request = @ledger.steps[correction.step - 1].request
  anchor = Anchor { line: journal.line_of(@entries.size), request }
  var entry = @new_entry(:correction(correction.step, anchor), answer, correction.by, now)

  // Unlike a reply, a correction may lead to the completed steps in another order. Setting them all
  // aside lets each come back wherever the run now reaches it.
  ahead = replay.look_ahead(@procedure, @ledger_with(entry).with_all_set_aside())
  lost = routes.only_in(@position.done, ahead.done)
  if not lost.is_empty() and not correction.may_set_aside {
    fail Refusal { reason: :bad_reply, lines: report.would_set_aside(@ledger.steps, lost) }
  }

  @ledger.record_route(edit entry, ahead.done)
  @add_sides(edit entry, ahead)
  entry
}

fn Run.corrected_answer(self, correction: Correction) -> Answer {
  number = correction.step
  if not (1 <= number <= @ledger.steps.size) {
    fail Refusal(:bad_reply, "there's no step {number}. See `baton log`")
  }

  step = @ledger.steps[number - 1]
  question = step.request.question
    else fail Refusal(:bad_reply, "step {number} is an errand, and only an answer can be corrected")
  answer = read_typed(question.kind, correction.typed)
  if answer == step.answer {
    fail Refusal(:bad_reply, "step {number} already has that answer")
  }

  answer
}

fn Run.new_entry(self, subject: Subject, answer: Answer, by: Text?, now: Moment) -> Entry {
  claim @keeps_sides(result)

  Entry { subject, answer, at: now, by, versions: @position.unrecorded_sides(@entries) }
}

// Records the versions that are first reached through an entry. Otherwise the completed steps that
// follow them would make them old.
fn Run.add_sides(self, edit entry: Entry, ahead: Position) {
  claim if @keeps_sides(old entry) { @keeps_sides(entry) }
  claim identical(entry, Entry { ..old entry, versions: entry.versions })

  for name, _ in ahead.unrecorded_sides(@entries) {
    if not entry.versions.has(name) { entry.versions[name] = :new }
  }
}

fn Run.ledger_with(self, entry: Entry) -> Ledger {
  ledger.read(@entries + [entry]) catch _ { panic("a new entry fits the steps before it") }
}
