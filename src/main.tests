// These tests run the real main on a simulated machine, with the procedure in p and the journal in
// j.
import time
import server/scenarios {
  CommandResult, check_all_or_nothing, check_concurrent, read_file, run_command, write_file,
}

pub const dues = """
  say "Welcome"
  do "Find the ledger" by "Ann"
  ask dues: number "What are the dues?"
  say "Each pays \{600 / dues}"
  """

pub fn with_run(source: Str, scene: fn()) {
  scenarios.run(main, autostart: false, files: [("p", source.bytes)], () => {
    expect run_command("start p j").exit_code == 0
    scene()
  })
}

pub fn refused(exit_code: u8, message: Str) -> CommandResult {
  CommandResult { exit_code, stderr: "baton: {message}\n" }
}

pub fn code_of(wording: Str) -> Text {
  listing = run_command("next p j").stdout
  lines = listing.lines()
  line = lines.first_where(each => each.ends_with(wording)) else panic("it isn't listed")
  line.trim().cut(' ').0
}

test "`next` lists what can be done" with scenarios {
  stdout = """
    Note: Welcome

    0 steps done. Next:
      b250ffff  do  Find the ledger
                    (by Ann)

    """
  with_run(dues, () => { expect run_command("next p j") == CommandResult { stdout } })
}

test "a journal is never started over, by `start` or by a mistyped name" with scenarios {
  with_run(dues, () => {
    before = read_file("j")
    expect run_command("start p j").exit_code == 2 and read_file("j") == before
    expect run_command("next p k") == refused(2, `"k": no such file or folder`)
    write_file("j", "")
    expect run_command("next p j")
      == refused(2, "j:1: can't be read: this isn't the start of a journal")
  })
}

test "a mistake in the procedure is located, and no run starts" with scenarios {
  with_run("\u{feff}do \"a\"\r\n", () => {
    expect run_command("check p") == CommandResult { stdout: "No mistakes found.\n" }
    write_file("p", "do \"a\"\nsay nmae")
    expect run_command(each("check p", "next p j", "start p k"))
      == refused(3, "p:2:5: `nmae` isn't set at this point")
    expect read_file("k") is none
  })
}

test "control codes don't reach the terminal" with scenarios {
  with_run("do \"\u{1b}[2J\"", () => {
    expect run_command("next p j").stdout.contains("do  \u{fffd}[2J")
  })
}

test "a run goes from start to finish, one command at a time" with scenarios {
  with_run(dues, () => {
    today = time.date(Clock.now())
    expect run_command("log j").stdout == "Nothing has been done yet.\n"
    expect run_command("done p j {code_of("ledger").upper_ascii()} --by Bo").exit_code == 0
    second = "What are the dues? -> 20 ({today})"
    expect run_command("answer p j {code_of("dues?")} 20") == CommandResult {
      stdout: "Recorded: {second}\n\nNote: Each pays 30\n\nFinished after 2 steps.\n",
    }

    expect run_command("log j").stdout
      == "1. Find the ledger -> done ({today}; by Bo)\n2. {second}\n"
  })
}

test "a reply that's refused leaves the journal alone" with scenarios {
  with_run(dues, () => {
    errand = code_of("ledger")
    expect run_command("answer p j {errand} 5")
      == refused(1, "that's an errand, so use `baton done`")
    expect run_command("done p j {errand}").exit_code == 0

    (question, before) = (code_of("dues?"), read_file("j"))
    expect run_command("done p j {errand}")
      == refused(1, "that's already recorded: Find the ledger -> done ({time.date(Clock.now())})")
    expect run_command("done p j {question}")
      == refused(1, "that's a question, so use `baton answer`")
    expect run_command("answer p j {question} ten")
      == refused(1, "the answer has to be a whole number")
    expect run_command("answer p j '' 5").exit_code == 1
    expect run_command("answer p k {question} 5") == refused(2, `"k": no such file or folder`)
    expect read_file("j") == before
  })
}

test "a code that was read before an edit doesn't answer the new question" with scenarios {
  with_run(`ask ok: yesno "Keep the account?"`, () => {
    code = code_of("account?")
    write_file("p", `ask ok: yesno "Close the account?"`)
    expect run_command("answer p j {code} yes")
      == refused(1, "nothing open has the code {code}. See `baton next`")
  })
}

test "a code that's cut short isn't guessed at" with scenarios {
  with_run(dues, () => {
    code = code_of("ledger").first_bytes(7)
    expect run_command("done p j {code}")
      == refused(1, "nothing open has the code {code}. See `baton next`")
  })
}

// These two wordings were found by searching.
test "requests whose codes start alike aren't mixed up" with scenarios {
  with_run(`parallel { branch a { do "Job 34011" } branch b { do "Job 426" } }`, () => {
    expect code_of("Job 34011") == "4be7d289b" and code_of("Job 426") == "4be7d289f"
    expect run_command("done p j 4be7d289")
      == refused(1, "several requests have the code 4be7d289. See `baton next`")
    expect run_command("done p j 4be7d289f").stdout.starts_with("Recorded: Job 426 ")

    // The other code stays long, since its start now names a recorded step.
    expect code_of("Job 34011") == "4be7d289b"
    expect run_command("done p j 4be7d289").exit_code == 1
    expect run_command("done p j 4be7d289b").stdout.ends_with("Finished after 2 steps.\n")
  })
}

test "a disagreement is named, and the journal is untouched" with scenarios {
  message = """
    the procedure and the journal first disagree at step 1.
    j:2 records:
      do  Find the ledger
          (by Ann)
    but p:2:1 is waiting for:
      do  Burn the ledger
          (by Ann)
    The journal is untouched. Undo the edit, or declare it and keep the old steps:
      version NAME \{ new steps } else \{ old steps }
    """
  with_run(dues, () => {
    expect run_command("done p j {code_of("ledger")}").exit_code == 0
    (code, before) = (code_of("dues?"), read_file("j"))
    write_file("p", dues.replace("Find", "Burn"))
    expect run_command("next p j") == refused(4, message)
    expect run_command("answer p j {code} 5") == refused(4, message)
    expect read_file("j") == before
  })
}

test "a disagreement tells rounds apart, and says if the procedure ends, stops or goes wrong"
    with scenarios {
  with_run(`do "Knock" do "Knock"`, () => {
    for _ in 0..2 {
      expect run_command("done p j {code_of("Knock")}").exit_code == 0
    }

    (rest, instead) = each(
      ("", "the procedure has finished by then."),
      ("say 1 / 0", "the procedure stops at p:1:16: this divides by 0"),
      (`stop "Nobody home" do "Knock"`, "the run is stopped at p:1:12: Nobody home"),
    )
    write_file("p", `do "Knock" ` + rest)
    expect run_command("next p j").stderr
      .contains("step 2.\nj:3 records:\n  do  Knock\n      (round 2)\nbut {instead}\nThe journal")
  })
}

test "each kind of answer is logged and used as it was given" with scenarios {
  (kind, typed, logged, used) = each(
    ("text", " Zoë  Li ", "Zoë  Li", "Zoë  Li"),
    ("number", "+07", "7", "7"),
    ("yesno", "Y", "yes", "yes"),
    ("yesno", "No", "no", "no"),
    ("list", "Bo,, Al ,Bo", "[Bo, Al, Bo]", "Bo, Al, Bo"),
    (`one of ["Cash", "Card"]`, "card", "Card", "Card"),
  )
  with_run("ask x: {kind} \"What?\" say x", () => {
    expect run_command("answer p j {code_of("What?")} '{typed}'").exit_code == 0
    expect run_command("log j").stdout == "1. What? -> {logged} ({time.date(Clock.now())})\n"
    expect run_command("next p j").stdout == "Note: {used}\n\nFinished after 1 step.\n"
  })
}

test "an answer is kept even if it leads to a mistake" with scenarios {
  with_run(dues, () => {
    expect run_command("done p j {code_of("ledger")}").exit_code == 0
    outcome = run_command("answer p j {code_of("dues?")} 0")
    expect outcome.exit_code == 3 and outcome.stderr == "baton: p:4:17: this divides by 0\n"
    expect outcome.stdout.ends_with("Stuck after 2 steps.\n")
    write_file("p", dues.replace("/", "+"))
    expect run_command("next p j").stdout == "Note: Each pays 600\n\nFinished after 2 steps.\n"
  })
}

test "of two answers at once to one question, only one is kept" with scenarios {
  with_run(`ask n: number "Dues?"`, () => {
    command = "answer p j {code_of("Dues?")}"
    check_concurrent("{command} 1", "{command} -2", reads: ["log j"])
  })
}

test "whatever fails, a step is recorded whole or not at all" with scenarios {
  with_run(dues, () => {
    expect run_command("done p j {code_of("ledger")}").exit_code == 0
    check_all_or_nothing("answer p j {code_of("dues?")} 20", reads: ["log j", "next p j"])
  })
}

test "two people who finish different errands at once are both recorded" with scenarios {
  with_run(`parallel for job in ["Sweep", "Dust"] { do "{job}" }`, () => {
    check_concurrent("done p j {code_of("Sweep")}", "done p j {code_of("Dust")}", reads: ["log j"])
  })
}

test "two runs of one procedure each keep their own side of a version" with scenarios {
  with_run(`do "Count" do "Sort" do "Pay 10"`, () => {
    count = code_of("Count")
    expect run_command("done p j {count}").exit_code == 0
    write_file("p", `version raise { fee = 20 } else { fee = 10 } do "Count" do "Pay {fee}"`)
    old_run = run_command("next p j").stdout
    expect old_run.starts_with("This run keeps the steps from before version raise.\n")
    expect old_run.ends_with("Pay 10\n")
    expect run_command("start p k").exit_code == 0
    expect run_command("done p k {count}").stdout.ends_with("Pay 20\n")
  })
}

test "comparing an answer with another kind of value is a mistake" with scenarios {
  with_run("ask ok: yesno \"Paid?\"\nif ok == \"yes\" \{ do \"Send the receipt\" }", () => {
    expect run_command("answer p j {code_of("Paid?")} yes").exit_code == 3
    expect run_command("next p j") == CommandResult {
      exit_code: 3,
      stdout: "Stuck after 1 step.\n",
      stderr: "baton: p:2:4: `==` doesn't work on a yes or no and text\n",
    }
  })
}

test "looking for an answer in a list of another kind is a mistake" with scenarios {
  signers = """
    ask n: one of [1, 2] "How many signers?"
    parallel \{
      branch bank \{ if n in [1, 2] \{ do "Tell the bank" } else \{ do "Close the account" } }
      branch union \{ do "Tell the union: \{n in []}, \{n in [2, "1"]}, \{[n] == [1]}" }
    }
    """
  stdout = """
    1 step done. Next:
      9e2f5f1c  do  Tell the union: no, yes, no
                    (in branch union)

    """
  with_run(signers, () => {
    expect run_command("answer p j {code_of("signers?")} 1").exit_code == 3
    expect run_command("next p j") == CommandResult {
      exit_code: 3,
      stdout,
      stderr: "baton: p:3:20: `in` doesn't work on text and a list with no item of that kind\n",
    }
  })
}

test "a value that outgrows its limit is located" with scenarios {
  with_run(dues, () => {
    write_file(
      "p",
      `line = "-" i = 0 while i < 60 { line = line + line i = i + 1 } do "Draw {line}"`,
    )
    expect run_command("start p k") == CommandResult {
      exit_code: 3,
      stdout: "Stuck after 0 steps.\n",
      stderr: "baton: p:1:40: this value is over the limit on size\n",
    }
  })
}

// Starts a run and completes some steps, each given as an errand's wording or as "question=answer".
pub fn with_steps(source: Str, steps: [Str], scene: fn()) {
  with_run(source, () => {
    for step in steps {
      command = match step.cut('=') {
        (wording, some(typed)) => "answer p j {code_of(wording)} '{typed}'"
        (wording, none) => "done p j {code_of(wording)}"
      }

      expect run_command(command).stdout.starts_with("Recorded: ")
    }

    scene()
  })
}

test "what's on the line after a `return` doesn't run" with scenarios {
  source = """
    function order() \{ do "Order food" return 1 }
    function party() \{
      do "Ask for the hall"
      return
      order()
    }
    function posters() \{
      return  # Not this year.
      do "Print the posters"
    }
    function fee() \{
      return 10 +
        20
    }
    party()
    posters()
    do "Pay \{fee()}"
    """
  with_steps(each(source.replace(`do "Print the posters"`, ""), source), ["the hall"], () => {
    expect run_command("next p j")
      == CommandResult { stdout: "1 step done. Next:\n  68bb1559  do  Pay 30\n" }
  })
}

test "a question can be moved under one version name, and its answer used" with scenarios {
  moved = """
    version m \{ ask who: text "Who?" }
    do "Book"
    version m \{ } else \{ ask who: text "Who?" }
    do "Tell \{who}"
    """
  stdout = """
    This run keeps the steps from before version m.

    2 steps done. Next:
      5f3e55b0  do  Tell Ann

    """
  with_steps(`do "Book" ask who: text "Who?" do "Tell {who}"`, ["Book", "Who?=Ann"], () => {
    write_file("p", moved)
    expect run_command("next p j") == CommandResult { stdout }
    expect run_command("start p k").stdout.contains("ask Who?")

    write_file(
      "p",
      """
        ask late: yesno "Is it late?"
        version m \{ ask who: text "Who?" }
        do "Book"
        if late \{ version m \{ } else \{ ask who: text "Who?" } }
        do "Tell \{who}"
        """,
    )
    expect run_command("check p") == refused(3, "p:5:11: `who` isn't always set at this point")
  })
}

test "a branch may change a name that only versions have set, unless another reads it"
    with scenarios {
  source = """
    version m \{ fee = 20 }
    version m \{ } else \{ fee = 10 }
    parallel \{
      branch hall \{ fee = 30 do "Pay \{fee}" }
      branch keys \{ do "Return the keys" }
    }
    """
  stdout = """
    0 steps done. Next:
      4e9ef292  do  Pay 30
                    (in branch hall)
      74bde53c  do  Return the keys
                    (in branch keys)

    """
  with_run(source, () => {
    expect run_command("start p k") == CommandResult { stdout }
    write_file("p", source.replace("the keys", `the keys and {fee}`))
    expect run_command("check p")
      == refused(3, "p:4:17: `fee` is set before this parallel branch, which can't change it")
  })
}

test "a run that followed an edit before it was declared is told of no old side" with scenarios {
  declared = """
    version drive \{ do "Share the drive" } else \{ do "Hand over the binder" }
    do "Tell the union"
    """
  with_steps(`do "Share the drive"`, ["the drive"], () => {
    write_file("p", declared)
    expect run_command("next p j")
      == CommandResult { stdout: "1 step done. Next:\n  7a295fde  do  Tell the union\n" }
  })
}
