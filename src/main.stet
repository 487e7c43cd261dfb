// The command line. No other module reads or writes a file.
import cli
import file_changes
import io
import printf
import ./journal
import ./refusal { Refusal }
import ./replay
import ./report
import ./runs { Correction, Reply, Run }
import ./script { Script }

// A journal is only ever added to, and never once a replay has found a disagreement.
claim before file_changes.Snapshot.replace_if_unchanged(seen, _, bytes, _) {
  seen.bytes is some(saved) and bytes.starts_with(saved)
}

claim before file_changes.Snapshot.replace_if_unchanged(_, _, _, _) {
  replay.replay returned _ and replay.replay never failed
}

// What's added is the entry for a reply or a correction, which was judged against the journal as it
// now stands.
claim before file_changes.Snapshot.replace_if_unchanged(seen, _, bytes, _) {
  seen.bytes is some(saved)
    and last runs.resume(_, _, replayed) returned run
    and replayed == saved
    and ((last runs.Run.entry_for(judge, _, _) returned entry
        and identical(judge, run)
        and bytes == journal.extended(saved, entry))
      or (last runs.Run.correction_for(corrector, _, _) returned correction
        and identical(corrector, run)
        and bytes == journal.extended(saved, correction)))
}

// That reply is the one on the command line.
claim before runs.Run.entry_for(_, reply, _) {
  any cli.read<Command>(_, _, _, _, _) returned command { is_reply_of(reply, command) }
}

spec fn is_reply_of(reply: Reply, command: Command) -> Bool {
  match command {
    :done(_, _, code, signature) =>
      reply.code == code and reply.typed is none and reply.by == signature.by
    :answer(_, _, code, typed, signature) =>
      reply.code == code and reply.typed == typed and reply.by == signature.by
    else => false
  }
}

// So is that correction.
claim before runs.Run.correction_for(_, correction, _) {
  any cli.read<Command>(_, _, _, _, _) returned command {
    command is :correct(_, _, step, typed, options)
      and correction == Correction { step, typed, by: options.by, may_set_aside: options.anyway }
  }
}

// There's no other way to write, except to make a file that doesn't exist.
claim never uses files except [files.read, io.save_new, file_changes.Snapshot.replace_if_unchanged]

// Runs a checklist that waits for people, by replaying a journal of what they've done.
type Command =
  | check(procedure: cli.File)  // look for mistakes in a procedure, without running it
  | start(procedure: cli.File, journal: cli.File)  // begin a run in a new journal
  | next(procedure: cli.File, journal: cli.File)  // list what can be done now
  // record that an errand is done
  | done(procedure: cli.File, journal: cli.File, code: Text, Signature)
  // record the answer to a question
  | answer(procedure: cli.File, journal: cli.File, code: Text, answer: Text, Signature)
  // change the answer to a question, by its number in the log
  | correct(procedure: cli.File, journal: cli.File, step: Int, answer: Text, CorrectOptions)
  | log(journal: cli.File)  // list what has been done

data Signature {
  by: Text?,  // your name, for the log
}

data CorrectOptions {
  by: Text?,     // your name, for the log
  anyway: Bool,  // go ahead even if completed steps would be set aside
}

Command is cli.Cli
CorrectOptions is cli.Cli { by as "--by NAME" }
Signature is cli.Cli { by as "--by NAME" }

type Addition = reply(Reply) | correction(Correction)

fn main() -> u8 {
  command = cli.read<Command>("baton") catch e { return cli.report(e) }
  perform(command) catch e {
    return refuse(match e {
      Refusal(refused) => refused
      io.Error(error) => Refusal(:bad_file, "{error}")
    })
  }

  0
}

fn perform(command: Command) {
  match command {
    :check(procedure) => {
      _ = load(procedure)
      print(["No mistakes found."])
    }
    :start(procedure, file) => start(load(procedure), file)
    :next(procedure, file) => {
      loaded = load(procedure)
      show(loaded, runs.resume(loaded, file.text(), io.read(file.path())))
    }
    :done(procedure, file, code, signature) => {
      record(load(procedure), file, :reply(Reply { code, typed: none, by: signature.by }))
    }
    :answer(procedure, file, code, typed, signature) => {
      record(load(procedure), file, :reply(Reply { code, typed, by: signature.by }))
    }
    :correct(procedure, file, step, typed, options) => {
      correction = Correction { step, typed, by: options.by, may_set_aside: options.anyway }
      record(load(procedure), file, :correction(correction))
    }
    :log(file) => {
      (entries, ledger) = runs.read_journal(file.text(), io.read(file.path()))
      print(report.log(entries, ledger.steps))
    }
  }
}

fn load(file: cli.File) -> Script { Script(file.text(), io.read_text(file.path())) }

fn start(script: Script, file: cli.File) {
  saved = journal.new(Clock.now())
  run = runs.resume(script, file.text(), saved)
  io.save_new(file.path(), saved)
  show(script, run)
}

fn record(script: Script, file: cli.File, addition: Addition) {
  // Nobody is told that a line is recorded until it is, and it's only recorded once.
  claim before print(_) { file_changes.Snapshot.replace_if_unchanged returned _ }
  claim if succeeds { file_changes.Snapshot.replace_if_unchanged returned _ }
  claim before file_changes.Snapshot.replace_if_unchanged(_, _, _, _) {
    not file_changes.Snapshot.replace_if_unchanged returned _
  }

  loop {
    seen = file_changes.snapshot(file.path())
    saved = seen.bytes else fail io.error(file.path(), :missing)
    before = runs.resume(script, file.text(), saved)
    entry = match addition {
      :reply(reply) => before.entry_for(reply, Clock.now())
      :correction(correction) => before.correction_for(correction, Clock.now())
    }

    extended = journal.extended(saved, entry)

    // If someone else has recorded something meanwhile, this has to be judged again.
    seen.replace_if_unchanged(file.path(), extended) catch io.Error { reason: :changed, .. } {
      continue
    }

    // The line is saved first, so that it's kept whatever is wrong with the steps after it.
    print([report.recorded(entry, before.ledger.steps)])
    after = runs.resume(script, file.text(), extended)
    (done_before, done_after) = (before.position.done, after.position.done)
    print(report.set_aside_and_back(before.ledger.steps, done_before, done_after) + [""])
    return show(script, after)
  }
}

fn show(script: Script, run: Run) {
  print(report.agenda(run.position, run.ledger.steps))
  lines = run.position.faults.map(fault => script.source.describe(fault.mistake))
  if not lines.is_empty() { fail Refusal { reason: :mistake, lines } }
}

fn print(lines: [Text]) { Console.print(printable(lines)) }

fn refuse(refused: Refusal) -> u8 {
  io.print_error("baton: {printable(refused.lines)}")
  refused.reason.exit_code
}

// Both files pass through many hands, so neither may send control codes to a terminal.
fn printable(lines: [Text]) -> Text {
  lines.map(line => printf.replace_control_chars(line)).join("\n")
}
