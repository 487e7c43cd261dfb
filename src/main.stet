// The command line. No other module reads or writes a file.
import cli
import io
import printf
import ./journal
import ./refusal { Refusal }
import ./report
import ./runs { Run }
import ./script { Script }

// Runs a checklist that waits for people, by replaying a journal of what they've done.
type Command =
  | check(procedure: cli.File)  // look for mistakes in a procedure, without running it
  | start(procedure: cli.File, journal: cli.File)  // begin a run in a new journal
  | next(procedure: cli.File, journal: cli.File)  // list what can be done now

Command is cli.Cli

fn main() -> u8 {
  command = cli.read<Command>("baton") catch e { return cli.report(e) }
  perform(command) catch e {
    return refuse(match e {
      Refusal(refused) => refused
      io.Error(error) => Refusal(:bad_file, "{error}")
    })
  }

  0
}

fn perform(command: Command) {
  match command {
    :check(procedure) => {
      _ = load(procedure)
      print(["No mistakes found."])
    }
    :start(procedure, file) => start(load(procedure), file)
    :next(procedure, file) => {
      loaded = load(procedure)
      show(loaded, runs.resume(loaded, file.text(), io.read(file.path())))
    }
  }
}

fn load(file: cli.File) -> Script { Script(file.text(), io.read_text(file.path())) }

fn start(script: Script, file: cli.File) {
  saved = journal.new(Clock.now())
  run = runs.resume(script, file.text(), saved)
  io.save_new(file.path(), saved)
  show(script, run)
}

fn show(script: Script, run: Run) {
  print(report.agenda(run.position, run.entries))
  lines = run.position.faults.map(fault => script.source.describe(fault.mistake))
  if not lines.is_empty() { fail Refusal { reason: :mistake, lines } }
}

fn print(lines: [Text]) { Console.print(printable(lines)) }

fn refuse(refused: Refusal) -> u8 {
  io.print_error("baton: {printable(refused.lines)}")
  refused.reason.exit_code
}

// Both files pass through many hands, so neither may send control codes to a terminal.
fn printable(lines: [Text]) -> Text {
  lines.map(line => printf.replace_control_chars(line)).join("\n")
}
