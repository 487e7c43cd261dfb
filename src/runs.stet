// One run of a procedure: its journal, and the position that the journal leads to.
import ./codes
import ./journal { Entry }
import ./ledger { Ledger }
import ./refusal { Refusal }
import ./replay { Position }
import ./report
import ./requests { Answer, Request }
import ./script { Script }

pub type Run {
  pub readonly entries: List<Entry>,
  pub readonly ledger: Ledger,
  pub readonly position: Position,
}
  // A run takes every side that its journal records.
  claim journal.is_one_sided(@entries) and journal.agrees_with(@entries, @position.versions)

// What a person reports. `typed` is none if they say that an errand is done.
pub data Reply { code: Text, typed: Text?, by: Text? }

pub fn read_journal(journal_name: Str, saved: [u8]) -> (List<Entry>, Ledger) fails Refusal {
  {
    entries = journal.parse(saved)
    (entries, ledger.read(entries))
  } catch damage {
    fail Refusal(:bad_file, "{journal_name}:{damage.line}: can't be read: {damage.reason}")
  }
}

pub fn resume(script: Script, journal_name: Str, saved: [u8]) -> Run fails Refusal {
  claim if succeeds { identical(result.entries, journal.parse(saved)) }
  claim if succeeds { identical(result.ledger, ledger.read(result.entries)) }
  claim if succeeds {
    identical(result.position, replay.replay(script.procedure, result.ledger))
  }

  (entries, recorded) = read_journal(journal_name, saved)
  position = replay.replay(script.procedure, recorded) catch found {
    fail Refusal {
      reason: :disagreement,
      lines: report.disagreement(found, script.source, journal_name),
    }
  }

  Run { entries, ledger: recorded, position }
}

pub fn Run.entry_for(self, reply: Reply, now: Moment) -> Entry fails Refusal {
  // A reply is only recorded against an open request that has its code.
  claim if succeeds {
    result.corrects is none
      and result.request is some(request)
      and codes.names(reply.code, request)
      and @position.open.any(open => open.request == request)
  }

  // It's accepted just when its code names one open request and no recorded one, and it suits that.
  spec named = @position.open.filter(open => codes.names(reply.code, open.request))
  claim succeeds
    == (not @ledger.steps.any(step => codes.names(reply.code, step.request))
      and named.size == 1
      and match (named[0].request.question, reply.typed) {
        (none, none) => true
        (some(question), some(typed)) => question.kind.read(typed) is not none
        else => false
      })

  // The entry holds the reply itself, in a form that the journal can be read with.
  claim if succeeds {
    result.by == reply.by and result.at == now and match (result.request?.question, reply.typed) {
      (none, none) => result.answer is :done
      (some(question), some(typed)) => question.kind.read(typed) == result.answer
      else => false
    }
  }

  claim if succeeds {
    result.request is some(request) and request.accepts(result.answer)
  }

  // With the new entry, the journal records each side that the run has reached, and no other.
  claim if succeeds {
    every name, side in @position.versions {
      journal.records(@entries, name, side) or result.versions.get(name) == side
    }
  }

  claim if succeeds {
    every name, side in result.versions { @position.versions.get(name) == side }
  }

  claim if succeeds { journal.is_one_sided(@entries + [result]) }

  request = @open_request(reply.code)
  versions = @position.unrecorded_sides(@entries)
  Entry { request, answer: read_answer(request, reply), at: now, by: reply.by, versions }
}

fn Run.open_request(self, code: Str) -> Request {
  if @ledger.steps.first_where(step => codes.names(code, step.request)) is some(step) {
    fail Refusal(:bad_reply, "that's already recorded: {report.entry_line(@entries[step.entry])}")
  }

  match @position.open.filter(open => codes.names(code, open.request)) {
    [only] => only.request
    [] => fail Refusal(:bad_reply, "nothing open has the code {code}. See `baton next`")
    else => fail Refusal(:bad_reply, "several requests have the code {code}. See `baton next`")
  }
}

fn read_answer(request: Request, reply: Reply) -> Answer {
  match (request.question, reply.typed) {
    (none, none) => :done
    (none, some(_)) => fail Refusal(:bad_reply, "that's an errand, so use `baton done`")
    (some(_), none) => fail Refusal(:bad_reply, "that's a question, so use `baton answer`")
    (some(question), some(typed)) => question.kind.read(typed)
      else fail Refusal(:bad_reply, "the answer has to be {question.kind.described()}")
  }
}
