// Tests starting a run and replying to it. The helpers run the real main on a simulated machine,
// with the procedure in p and the journal in j, and other files' tests use them too.
import time
import server/scenarios {
  CommandResult, check_all_or_nothing, check_concurrent, read_file, run_command, write_file,
}

pub const dues = """
  say "Welcome"
  do "Find the ledger" by "Ann"
  ask dues: number "What are the dues?"
  say "Each pays \{600 / dues}"
  """

pub fn with_run(source: Str, scene: fn()) {
  scenarios.run(main, autostart: false, files: [("p", source.bytes)], () => {
    expect run_command("start p j").exit_code == 0
    scene()
  })
}

// Starts a run and completes some steps, each given as an errand's wording or as "question=answer".
pub fn with_steps(source: Str, steps: [Str], scene: fn()) {
  with_run(source, () => {
    for step in steps {
      command = match step.cut('=') {
        (wording, some(typed)) => "answer p j {code_of(wording)} '{typed}'"
        (wording, none) => "done p j {code_of(wording)}"
      }

      expect run_command(command).stdout.starts_with("Recorded: ")
    }

    scene()
  })
}

pub fn code_of(wording: Str) -> Text {
  listing = run_command("next p j").stdout
  lines = listing.lines()
  line = lines.first_where(each => each.ends_with(wording)) else panic("it isn't listed")
  line.trim().cut(' ').0
}

pub fn refused(exit_code: u8, message: Str) -> CommandResult {
  CommandResult { exit_code, stderr: "baton: {message}\n" }
}

test "a run goes from start to finish, one command at a time" with scenarios {
  with_run(dues, () => {
    today = time.date(Clock.now())
    expect run_command("log j").stdout == "Nothing has been done yet.\n"
    expect run_command("done p j {code_of("ledger").upper_ascii()} --by Bo").exit_code == 0
    second = "What are the dues? -> 20 ({today})"
    expect run_command("answer p j {code_of("dues?")} 20") == CommandResult {
      stdout: "Recorded: {second}\n\nNote: Each pays 30\n\nFinished after 2 steps.\n",
    }

    expect run_command("log j").stdout
      == "1. Find the ledger -> done ({today}; by Bo)\n2. {second}\n"
  })
}

test "`next` lists what can be done" with scenarios {
  stdout = """
    Note: Welcome

    0 steps done. Next:
      b250ffff  do  Find the ledger
                    (by Ann)

    """
  with_run(dues, () => { expect run_command("next p j") == CommandResult { stdout } })
}

test "control codes don't reach the terminal" with scenarios {
  with_run("do \"\u{1b}[2J\"", () => {
    expect run_command("next p j").stdout.contains("do  \u{fffd}[2J")
  })
}

test "a journal is never started over, by `start` or by a mistyped name" with scenarios {
  with_run(dues, () => {
    before = read_file("j")
    expect run_command("start p j").exit_code == 2 and read_file("j") == before
    expect run_command("next p k") == refused(2, `"k": no such file or folder`)
    write_file("j", "")
    expect run_command("next p j")
      == refused(2, "j:1: can't be read: this isn't the start of a journal")
  })
}

test "a mistake in the procedure is located, and no run starts" with scenarios {
  with_run("\u{feff}do \"a\"\r\n", () => {
    expect run_command("check p") == CommandResult { stdout: "No mistakes found.\n" }
    write_file("p", "do \"a\"\nsay nmae")
    expect run_command(each("check p", "next p j", "start p k"))
      == refused(3, "p:2:5: `nmae` isn't set at this point")
    expect read_file("k") is none
  })
}

test "each kind of answer is logged and used as it was given" with scenarios {
  (kind, typed, logged, used) = each(
    ("text", " Zoë  Li ", "Zoë  Li", "Zoë  Li"),
    ("number", "+07", "7", "7"),
    ("yesno", "Y", "yes", "yes"),
    ("yesno", "No", "no", "no"),
    ("list", "Bo,, Al ,Bo", "[Bo, Al, Bo]", "Bo, Al, Bo"),
    (`one of ["Cash", "Card"]`, "card", "Card", "Card"),
  )
  with_run("ask x: {kind} \"What?\" say x", () => {
    expect run_command("answer p j {code_of("What?")} '{typed}'").exit_code == 0
    expect run_command("log j").stdout == "1. What? -> {logged} ({time.date(Clock.now())})\n"
    expect run_command("next p j").stdout == "Note: {used}\n\nFinished after 1 step.\n"
  })
}

test "an answer is kept even if it leads to a mistake" with scenarios {
  with_run(dues, () => {
    expect run_command("done p j {code_of("ledger")}").exit_code == 0
    outcome = run_command("answer p j {code_of("dues?")} 0")
    expect outcome.exit_code == 3 and outcome.stderr == "baton: p:4:17: this divides by 0\n"
    expect outcome.stdout.ends_with("Stuck after 2 steps.\n")
    write_file("p", dues.replace("/", "+"))
    expect run_command("next p j").stdout == "Note: Each pays 600\n\nFinished after 2 steps.\n"
  })
}

test "a reply that's refused leaves the journal alone" with scenarios {
  with_run(dues, () => {
    errand = code_of("ledger")
    expect run_command("answer p j {errand} 5")
      == refused(1, "that's an errand, so use `baton done`")
    expect run_command("done p j {errand}").exit_code == 0

    (question, before) = (code_of("dues?"), read_file("j"))
    expect run_command("done p j {errand}")
      == refused(1, "that's already recorded: Find the ledger -> done ({time.date(Clock.now())})")
    expect run_command("done p j {question}")
      == refused(1, "that's a question, so use `baton answer`")
    expect run_command("answer p j {question} ten")
      == refused(1, "the answer has to be a whole number")
    expect run_command("answer p j '' 5").exit_code == 1
    expect run_command("answer p k {question} 5") == refused(2, `"k": no such file or folder`)
    expect read_file("j") == before
  })
}

test "a code that was read before an edit doesn't answer the new question" with scenarios {
  with_run(`ask ok: yesno "Keep the account?"`, () => {
    code = code_of("account?")
    write_file("p", `ask ok: yesno "Close the account?"`)
    expect run_command("answer p j {code} yes")
      == refused(1, "nothing open has the code {code}. See `baton next`")
  })
}

test "a code that's cut short isn't guessed at" with scenarios {
  with_run(dues, () => {
    code = code_of("ledger").first_bytes(7)
    expect run_command("done p j {code}")
      == refused(1, "nothing open has the code {code}. See `baton next`")
  })
}

// These two wordings were found by searching.
test "requests whose codes start alike aren't mixed up" with scenarios {
  with_run(`parallel { branch a { do "Job 34011" } branch b { do "Job 426" } }`, () => {
    expect code_of("Job 34011") == "4be7d289b" and code_of("Job 426") == "4be7d289f"
    expect run_command("done p j 4be7d289")
      == refused(1, "several requests have the code 4be7d289. See `baton next`")
    expect run_command("done p j 4be7d289f").stdout.starts_with("Recorded: Job 426 ")

    // The other code stays long, since its start now names a recorded step.
    expect code_of("Job 34011") == "4be7d289b"
    expect run_command("done p j 4be7d289").exit_code == 1
    expect run_command("done p j 4be7d289b").stdout.ends_with("Finished after 2 steps.\n")
  })
}

test "of two answers at once to one question, only one is kept" with scenarios {
  with_run(`ask n: number "Dues?"`, () => {
    command = "answer p j {code_of("Dues?")}"
    check_concurrent("{command} 1", "{command} -2", reads: ["log j"])
  })
}

test "two people who finish different errands at once are both recorded" with scenarios {
  with_run(`parallel for job in ["Sweep", "Dust"] { do "{job}" }`, () => {
    check_concurrent("done p j {code_of("Sweep")}", "done p j {code_of("Dust")}", reads: ["log j"])
  })
}

test "whatever fails, a step is recorded whole or not at all" with scenarios {
  with_run(dues, () => {
    expect run_command("done p j {code_of("ledger")}").exit_code == 0
    check_all_or_nothing("answer p j {code_of("dues?")} 20", reads: ["log j", "next p j"])
  })
}
