// These tests run the real main on a simulated machine, with the procedure in p and the journal in
// j.
import time
import server/scenarios {
  CommandResult, check_all_or_nothing, check_concurrent, read_file, run_command, write_file,
}

const dues = """
  say "Welcome"
  do "Find the ledger" by "Ann"
  ask dues: number "What are the dues?"
  say "Each pays \{600 / dues}"
  """

fn with_run(source: Str, scene: fn()) {
  scenarios.run(main, autostart: false, files: [("p", source.bytes)], () => {
    expect run_command("start p j").exit_code == 0
    scene()
  })
}

fn refused(exit_code: u8, message: Str) -> CommandResult {
  CommandResult { exit_code, stderr: "baton: {message}\n" }
}

fn code_of(wording: Str) -> Text {
  listing = run_command("next p j").stdout
  lines = listing.lines()
  line = lines.first_where(each => each.ends_with(wording)) else panic("it isn't listed")
  line.trim().cut(' ').0
}

test "`next` lists what can be done" with scenarios {
  stdout = """
    Note: Welcome

    0 steps done. Next:
      b250ffff  do  Find the ledger
                    (by Ann)

    """
  with_run(dues, () => { expect run_command("next p j") == CommandResult { stdout } })
}

test "a journal is never started over, by `start` or by a mistyped name" with scenarios {
  with_run(dues, () => {
    before = read_file("j")
    expect run_command("start p j").exit_code == 2 and read_file("j") == before
    expect run_command("next p k") == refused(2, `"k": no such file or folder`)
    write_file("j", "")
    expect run_command("next p j")
      == refused(2, "j:1: can't be read: this isn't the start of a journal")
  })
}

test "a mistake in the procedure is located, and no run starts" with scenarios {
  with_run("\u{feff}do \"a\"\r\n", () => {
    expect run_command("check p") == CommandResult { stdout: "No mistakes found.\n" }
    write_file("p", "do \"a\"\nsay nmae")
    expect run_command(each("check p", "next p j", "start p k"))
      == refused(3, "p:2:5: `nmae` isn't set at this point")
    expect read_file("k") is none
  })
}

test "control codes don't reach the terminal" with scenarios {
  with_run("do \"\u{1b}[2J\"", () => {
    expect run_command("next p j").stdout.contains("do  \u{fffd}[2J")
  })
}

test "a run goes from start to finish, one command at a time" with scenarios {
  with_run(dues, () => {
    today = time.date(Clock.now())
    expect run_command("log j").stdout == "Nothing has been done yet.\n"
    expect run_command("done p j {code_of("ledger").upper_ascii()} --by Bo").exit_code == 0
    second = "What are the dues? -> 20 ({today})"
    expect run_command("answer p j {code_of("dues?")} 20") == CommandResult {
      stdout: "Recorded: {second}\n\nNote: Each pays 30\n\nFinished after 2 steps.\n",
    }

    expect run_command("log j").stdout
      == "1. Find the ledger -> done ({today}; by Bo)\n2. {second}\n"
  })
}

test "a reply that's refused leaves the journal alone" with scenarios {
  with_run(dues, () => {
    errand = code_of("ledger")
    expect run_command("answer p j {errand} 5")
      == refused(1, "that's an errand, so use `baton done`")
    expect run_command("done p j {errand}").exit_code == 0

    (question, before) = (code_of("dues?"), read_file("j"))
    expect run_command("done p j {errand}")
      == refused(1, "that's already recorded: Find the ledger -> done ({time.date(Clock.now())})")
    expect run_command("done p j {question}")
      == refused(1, "that's a question, so use `baton answer`")
    expect run_command("answer p j {question} ten")
      == refused(1, "the answer has to be a whole number")
    expect run_command("answer p j '' 5").exit_code == 1
    expect run_command("answer p k {question} 5") == refused(2, `"k": no such file or folder`)
    expect read_file("j") == before
  })
}

test "a code that was read before an edit doesn't answer the new question" with scenarios {
  with_run(`ask ok: yesno "Keep the account?"`, () => {
    code = code_of("account?")
    write_file("p", `ask ok: yesno "Close the account?"`)
    expect run_command("answer p j {code} yes")
      == refused(1, "nothing open has the code {code}. See `baton next`")
  })
}

test "a code that's cut short isn't guessed at" with scenarios {
  with_run(dues, () => {
    code = code_of("ledger").first_bytes(7)
    expect run_command("done p j {code}")
      == refused(1, "nothing open has the code {code}. See `baton next`")
  })
}

// These two wordings were found by searching.
test "requests whose codes start alike aren't mixed up" with scenarios {
  with_run(`parallel { branch a { do "Job 34011" } branch b { do "Job 426" } }`, () => {
    expect code_of("Job 34011") == "4be7d289b" and code_of("Job 426") == "4be7d289f"
    expect run_command("done p j 4be7d289")
      == refused(1, "several requests have the code 4be7d289. See `baton next`")
    expect run_command("done p j 4be7d289f").stdout.starts_with("Recorded: Job 426 ")

    // The other code stays long, since its start now names a recorded step.
    expect code_of("Job 34011") == "4be7d289b"
    expect run_command("done p j 4be7d289").exit_code == 1
    expect run_command("done p j 4be7d289b").stdout.ends_with("Finished after 2 steps.\n")
  })
}

test "a disagreement is named, and the journal is untouched" with scenarios {
  message = """
    the procedure and the journal first disagree at step 1.
    j:2 records:
      do  Find the ledger
          (by Ann)
    but p:2:1 is waiting for:
      do  Burn the ledger
          (by Ann)
    The journal is untouched. Undo the edit, or declare it and keep the old steps:
      version NAME \{ new steps } else \{ old steps }
    """
  with_run(dues, () => {
    expect run_command("done p j {code_of("ledger")}").exit_code == 0
    (code, before) = (code_of("dues?"), read_file("j"))
    write_file("p", dues.replace("Find", "Burn"))
    expect run_command("next p j") == refused(4, message)
    expect run_command("answer p j {code} 5") == refused(4, message)
    expect read_file("j") == before
  })
}

test "a disagreement tells rounds apart, and says if the procedure ends, stops or goes wrong"
    with scenarios {
  with_run(`do "Knock" do "Knock"`, () => {
    for _ in 0..2 {
      expect run_command("done p j {code_of("Knock")}").exit_code == 0
    }

    (rest, instead) = each(
      ("", "the procedure has finished by then."),
      ("say 1 / 0", "the procedure stops at p:1:16: this divides by 0"),
      (`stop "Nobody home" do "Knock"`, "the run is stopped at p:1:12: Nobody home"),
    )
    write_file("p", `do "Knock" ` + rest)
    expect run_command("next p j").stderr
      .contains("step 2.\nj:3 records:\n  do  Knock\n      (round 2)\nbut {instead}\nThe journal")
  })
}

test "each kind of answer is logged and used as it was given" with scenarios {
  (kind, typed, logged, used) = each(
    ("text", " Zoë  Li ", "Zoë  Li", "Zoë  Li"),
    ("number", "+07", "7", "7"),
    ("yesno", "Y", "yes", "yes"),
    ("yesno", "No", "no", "no"),
    ("list", "Bo,, Al ,Bo", "[Bo, Al, Bo]", "Bo, Al, Bo"),
    (`one of ["Cash", "Card"]`, "card", "Card", "Card"),
  )
  with_run("ask x: {kind} \"What?\" say x", () => {
    expect run_command("answer p j {code_of("What?")} '{typed}'").exit_code == 0
    expect run_command("log j").stdout == "1. What? -> {logged} ({time.date(Clock.now())})\n"
    expect run_command("next p j").stdout == "Note: {used}\n\nFinished after 1 step.\n"
  })
}

test "an answer is kept even if it leads to a mistake" with scenarios {
  with_run(dues, () => {
    expect run_command("done p j {code_of("ledger")}").exit_code == 0
    outcome = run_command("answer p j {code_of("dues?")} 0")
    expect outcome.exit_code == 3 and outcome.stderr == "baton: p:4:17: this divides by 0\n"
    expect outcome.stdout.ends_with("Stuck after 2 steps.\n")
    write_file("p", dues.replace("/", "+"))
    expect run_command("next p j").stdout == "Note: Each pays 600\n\nFinished after 2 steps.\n"
  })
}

test "of two answers at once to one question, only one is kept" with scenarios {
  with_run(`ask n: number "Dues?"`, () => {
    command = "answer p j {code_of("Dues?")}"
    check_concurrent("{command} 1", "{command} -2", reads: ["log j"])
  })
}

test "whatever fails, a step is recorded whole or not at all" with scenarios {
  with_run(dues, () => {
    expect run_command("done p j {code_of("ledger")}").exit_code == 0
    check_all_or_nothing("answer p j {code_of("dues?")} 20", reads: ["log j", "next p j"])
  })
}

test "two people who finish different errands at once are both recorded" with scenarios {
  with_run(`parallel for job in ["Sweep", "Dust"] { do "{job}" }`, () => {
    check_concurrent("done p j {code_of("Sweep")}", "done p j {code_of("Dust")}", reads: ["log j"])
  })
}

test "two runs of one procedure each keep their own side of a version" with scenarios {
  with_run(`do "Count" do "Sort" do "Pay 10"`, () => {
    count = code_of("Count")
    expect run_command("done p j {count}").exit_code == 0
    write_file("p", `version raise { fee = 20 } else { fee = 10 } do "Count" do "Pay {fee}"`)
    old_run = run_command("next p j").stdout
    expect old_run.starts_with("This run keeps the steps from before version raise.\n")
    expect old_run.ends_with("Pay 10\n")
    expect run_command("start p k").exit_code == 0
    expect run_command("done p k {count}").stdout.ends_with("Pay 20\n")
  })
}

test "every command refuses a procedure with two alike questions" with scenarios {
  closing = """
    say "About the bank account"
    ask ok: yesno "Close it?"
    say "About the mailing list"
    ask ok: yesno "Close it?"
    if ok \{ do "Close the mailing list" }
    """
  with_run(`ask ok: yesno "Close it?"`, () => {
    (code, before) = (code_of("Close it?"), read_file("j"))
    write_file("p", closing)
    command = each(
      "check p",
      "start p k",
      "next p j",
      "done p j {code}",
      "answer p j {code} yes",
      "correct p j 1 no",
    )
    expect run_command(command) == refused(
      3,
      "p:4:1: this question and the one at p:2:1 are alike, so they could trade answers. "
        + "Reword one of them, or for a run under way, declare both under one new version name",
    )
    expect read_file("j") == before and read_file("k") is none
  })
}

test "a run under way can reword two alike questions by declaring both" with scenarios {
  mended = """
    version named \{ ask ok: yesno "Close the account?" } else \{ ask ok: yesno "Close it?" }
    do "Tell the committee"
    version named \{ ask ok: yesno "Close the mailing list?" } else \{ ask ok: yesno "Close it?" }
    do "Tell the committee"
    parallel \{
      branch bank \{ ask fine: yesno "Done?" }
      branch list \{ ask fine: yesno "Done?" }
    }
    """
  stdout = """
    This run keeps the steps from before version named.

    4 steps done. Next:
      51ab7cf5  ask Done?
                    (fine: yes or no; in branch bank)
      d2ca3e0a  ask Done?
                    (fine: yes or no; in branch list)

    """
  with_run(`repeat { ask ok: yesno "Close it?" do "Tell the committee" } until not ok`, () => {
    for typed in ["yes", "no"] {
      expect run_command("answer p j {code_of("Close it?")} {typed}").exit_code == 0
      expect run_command("done p j {code_of("committee")}").exit_code == 0
    }

    write_file("p", mended)
    expect run_command("next p j") == CommandResult { stdout }

    // Declaring just the second isn't enough.
    write_file("p", `ask ok: yesno "Close it?" ` + mended.lines()[1..].join("\n"))
    outcome = run_command("next p j")
    expect outcome.exit_code == 3 and outcome.stderr.contains("alike")
  })
}

test "a run that has recorded a version of one alike question can still reword both"
    with scenarios {
  named =
    `version named { ask ok: yesno "Close the mailing list?" } else { ask ok: yesno "Close it?" }`
  mended = """
    version apart \{ ask ok: yesno "Close the account?" } else \{ ask ok: yesno "Close it?" }
    version apart \{ ask ok: yesno "Close the mailing list?" } else \{ {named} }
    if ok \{ do "Close the mailing list" }
    """
  stdout = """
    This run keeps the steps from before version apart.

    2 steps done. Next:
      8b4ccd07  do  Close the mailing list

    """
  earlier = `ask ok: yesno "Close it?" version named { ask ok: yesno "Close the mailing list?" }`
  with_steps(earlier, ["Close it?=no", "list?=yes"], () => {
    write_file("p", mended)
    expect run_command("next p j") == CommandResult { stdout }
  })
}

test "comparing an answer with another kind of value is a mistake" with scenarios {
  with_run("ask ok: yesno \"Paid?\"\nif ok == \"yes\" \{ do \"Send the receipt\" }", () => {
    expect run_command("answer p j {code_of("Paid?")} yes").exit_code == 3
    expect run_command("next p j") == CommandResult {
      exit_code: 3,
      stdout: "Stuck after 1 step.\n",
      stderr: "baton: p:2:4: `==` doesn't work on a yes or no and text\n",
    }
  })
}

test "looking for an answer in a list of another kind is a mistake" with scenarios {
  signers = """
    ask n: one of [1, 2] "How many signers?"
    parallel \{
      branch bank \{ if n in [1, 2] \{ do "Tell the bank" } else \{ do "Close the account" } }
      branch union \{ do "Tell the union: \{n in []}, \{n in [2, "1"]}, \{[n] == [1]}" }
    }
    """
  stdout = """
    1 step done. Next:
      9e2f5f1c  do  Tell the union: no, yes, no
                    (in branch union)

    """
  with_run(signers, () => {
    expect run_command("answer p j {code_of("signers?")} 1").exit_code == 3
    expect run_command("next p j") == CommandResult {
      exit_code: 3,
      stdout,
      stderr: "baton: p:3:20: `in` doesn't work on text and a list with no item of that kind\n",
    }
  })
}

test "a value that outgrows its limit is located" with scenarios {
  with_run(dues, () => {
    write_file(
      "p",
      `line = "-" i = 0 while i < 60 { line = line + line i = i + 1 } do "Draw {line}"`,
    )
    expect run_command("start p k") == CommandResult {
      exit_code: 3,
      stdout: "Stuck after 0 steps.\n",
      stderr: "baton: p:1:40: this value is over the limit on size\n",
    }
  })
}

const corrected_journal = [
  `{"baton_run_started":"2027-01-04T09:00:00Z"}`,
  `{"request":{"wording":"Who?","question":{"name":"chair","kind":"text"}},"answer":{"text":"Zeo"},`
    + `"at":"2027-01-05T09:00:00Z","by":"Ann"}`,
  `{"request":{"wording":"Greet Zeo"},"answer":"done","at":"2027-01-05T09:00:00Z"}`,
  `{"corrects":1,"answer":{"text":"Zoe"},"at":"2027-01-06T09:00:00Z","set_aside":[2]}`,
  `{"corrects":1,"answer":{"text":"Zoë"},"at":"2027-01-08T09:00:00Z","by":"Bo"}`,
  `{"request":{"wording":"Greet Zoë"},"answer":"done","at":"2027-01-08T09:00:00Z"}`,
].join("\n")

test "a journal's corrections are logged under their steps, and a replay follows them"
    with scenarios {
  stdout = """
    1. Who? -> Zeo (2027-01-05; by Ann)
       corrected to Zoe (2027-01-06)
       corrected to Zoë (2027-01-08; by Bo)
    2. Greet Zeo -> done (2027-01-05)
       set aside
    3. Greet Zoë -> done (2027-01-08)

    """
  source = `ask chair: text "Who?" do "Greet {chair}"`
  with_run(source, () => {
    write_file("j", corrected_journal)
    expect run_command("log j") == CommandResult { stdout }
    expect run_command("next p j") == CommandResult { stdout: "Finished after 2 steps.\n" }
    write_file("p", source.replace("Greet", "Thank"))
    expect run_command("next p j").stderr.contains("at step 3.\nj:6 records:\n  do  Greet Zoë\n")
  })
}

const handover = """
  ask chair: text "Who is the new chair?"
  parallel \{
    branch binder \{
      do "Walk \{chair} through the binder"
      do "Shred the old binder"
    }
    branch keys \{ do "Return the keys" }
  }
  do "Tell the union about \{chair}"
  """

// Starts a run and completes some steps, each given as an errand's wording or as "question=answer".
fn with_steps(source: Str, steps: [Str], scene: fn()) {
  with_run(source, () => {
    for step in steps {
      command = match step.cut('=') {
        (wording, some(typed)) => "answer p j {code_of(wording)} '{typed}'"
        (wording, none) => "done p j {code_of(wording)}"
      }

      expect run_command(command).stdout.starts_with("Recorded: ")
    }

    scene()
  })
}

fn with_handover(scene: fn()) {
  with_steps(handover, ["chair?=Zeo", "the binder", "the keys", "old binder"], scene)
}

test "a correction sets steps aside, and correcting it back restores them" with scenarios {
  warning = """
    that would set aside 2 steps:
      2. Walk Zeo through the binder -> done
      4. Shred the old binder -> done
    Steps that are set aside can come back, whenever the run makes the same request again.
    Nothing was recorded. To go ahead, add --anyway.
    """
  there = """
    Corrected: 1. Who is the new chair? -> Zoë (was Zeo)
    Set aside: 2. Walk Zeo through the binder -> done
    Set aside: 4. Shred the old binder -> done

    2 steps done. Next:
      7907c35d  do  Walk Zoë through the binder
                    (in branch binder)

    """
  back = """
    Corrected: 1. Who is the new chair? -> Zeo (was Zoë)
    Back: 2. Walk Zeo through the binder -> done
    Back: 4. Shred the old binder -> done

    4 steps done. Next:
      37a50fe6  do  Tell the union about Zeo

    """
  with_handover(() => {
    before = read_file("j") else panic("the run has begun")
    expect run_command("correct p j 1 Zoë") == refused(1, warning) and read_file("j") == before
    expect run_command("correct p j 1 Zoë --by Bo --anyway") == CommandResult { stdout: there }
    expect read_file("j")?.strip_prefix(before)?.count("\n") == 1
    expect run_command("log j").stdout.contains("to Zoë ({time.date(Clock.now())}; by Bo)\n2. ")
    expect run_command("correct p j 1 Zeo") == CommandResult { stdout: back }
    expect not run_command("log j").stdout.contains("set aside")

    write_file("p", handover.replace("Shred", "Burn"))
    (outcome, saved) = (run_command(each("next p j", "correct p j 1 Al --anyway")), read_file("j"))
    expect outcome.exit_code == 4 and outcome.stdout == "" and saved?.count("\n") == 7
    expect outcome.stderr.contains("at step 4.\nj:5 records:")
  })
}

test "a correction leaves steps done even if it changes their order" with scenarios {
  source = """
    ask roles: list "Which roles change hands?"
    for role in roles \{ do "Hand over the \{role}'s binder" }
    """
  stdout = """
    Corrected: 1. Which roles change hands? -> [treasurer, chair, secretary] (was [chair, treasurer])

    3 steps done. Next:
      03c4b085  do  Hand over the secretary's binder
                    (in role = "secretary")

    """
  with_steps(source, ["hands?=chair, treasurer", "chair's binder", "treasurer's binder"], () => {
    expect run_command("correct p j 1 'treasurer, chair, secretary'") == CommandResult { stdout }
    expect run_command("correct p j 2 no --anyway")
      == refused(1, "step 2 is an errand, and only an answer can be corrected")

    // The new order is the one that edits are held to.
    write_file("p", source.replace("in roles", `in ["chair", "treasurer"]`))
    expect run_command("next p j").stderr.contains("at step 3.\nj:4 records:")
  })
}

test "a correction that's refused leaves the journal alone" with scenarios {
  (operands, message) = each(
    ("0 5", "there's no step 0. See `baton log`"),
    ("3 5", "there's no step 3. See `baton log`"),
    ("-9223372036854775808 5", "there's no step -9223372036854775808. See `baton log`"),
    ("2 ten", "the answer has to be a whole number"),
    ("2 ' +020'", "step 2 already has that answer"),
  )
  with_steps(dues, ["ledger", "dues?=10"], () => {
    expect run_command("correct p j 2 20").exit_code == 0
    before = read_file("j")
    expect run_command("correct p j {operands} --anyway") == refused(1, message)
    expect read_file("j") == before
  })
}

test "a correction can free a run that's stuck, and is kept if it leads to a mistake"
    with scenarios {
  source = "ask members: number \"How many members are there?\"\n"
    + `do "Charge each member {120 / members}"`
  stdout = """
    Corrected: 1. How many members are there? -> 10 (was 0)

    1 step done. Next:
      de739286  do  Charge each member 12

    """
  with_steps(source, ["there?=0"], () => {
    expect run_command("correct p j 1 10") == CommandResult { stdout }
    expect run_command("correct p j 1 0") == CommandResult {
      exit_code: 3,
      stdout: "Corrected: 1. How many members are there? -> 0 (was 10)\n\nStuck after 1 step.\n",
      stderr: "baton: p:2:25: this divides by 0\n",
    }

    expect run_command("next p j").exit_code == 3
  })
}

test "a step waits behind a new one, and comes back when that's done" with scenarios {
  source = """
    ask paid: yesno "Have the dues been paid?"
    if paid \{ } else \{
      version email \{ do "Email a reminder" } else \{ }
    }
    ask keys: number "How many keys came back?"
    do "Give the porter \{keys} keys"
    """
  stdout = """
    Corrected: 1. Have the dues been paid? -> no (was yes)
    Set aside: 2. How many keys came back? -> 3

    1 step done. Next:
      0cf773bf  do  Email a reminder

    """
  with_steps(source, ["paid?=yes", "back?=3"], () => {
    expect run_command("correct p j 1 N --anyway") == CommandResult { stdout }
    expect run_command("done p j 0cf773bf").stdout.starts_with(
      "Recorded: Email a reminder -> done ({time.date(Clock.now())})\n"
        + "Back: 2. How many keys came back? -> 3\n\n3 steps done. Next:\n"
    )
    expect not run_command("log j").stdout.contains("set aside")
  })
}

test "an answer can be corrected while it's set aside, but not given again" with scenarios {
  with_run(`ask lent: yesno "Lent?" if lent { ask keys: number "Keys?" say keys }`, () => {
    expect run_command("answer p j {code_of("Lent?")} yes").exit_code == 0
    (code, today) = (code_of("Keys?"), time.date(Clock.now()))
    expect run_command("answer p j {code} 3").exit_code == 0
    expect run_command("correct p j 1 no --anyway").exit_code == 0
    expect run_command("correct p j 2 4").stdout
      == "Corrected: 2. Keys? -> 4 (was 3)\n\nFinished after 1 step.\n"
    expect run_command("answer p j {code} 5") == refused(
      1,
      "that's already recorded: Keys? -> 3 ({today})\n   corrected to 4 ({today})\n   set aside",
    )
    expect run_command("correct p j 1 y").stdout
      .ends_with("\nBack: 2. Keys? -> 4\n\nNote: 4\n\nFinished after 2 steps.\n")
  })
}

test "a correction and another command at once are each judged on what the other left"
    with scenarios {
  with_steps(handover, ["chair?=Zeo"], () => {
    other = each("done p j {code_of("the binder")}", "correct p j 1 Zoë", "correct p j 1 Al")
    check_concurrent("correct p j 1 Zoë", other, reads: ["log j", "next p j"])
  })
}

test "whatever fails, a correction is recorded whole or not at all" with scenarios {
  with_handover(() => {
    check_all_or_nothing("correct p j 1 Zoë --anyway", reads: ["log j", "next p j"])
  })
}

const meeting = """
  ask present: number "How many members came?"
  if present < 10 \{
    say "Call another meeting."
    stop "Only \{present} came"
  }
  do "Hold the vote"
  """

test "a run that's stopped says why, and goes on once the `stop` is edited out" with scenarios {
  with_steps(meeting, ["came?=7"], () => {
    expect run_command("next p j") == CommandResult {
      stdout: "Note: Call another meeting.\n\nStopped after 1 step: Only 7 came\n",
    }

    expect read_file("j")?.count("\n") == 2
    write_file("p", meeting.replace("stop", "say"))
    expect run_command("next p j").stdout.ends_with("do  Hold the vote\n")
  })
}

test "a correction can stop a run, and another can let it go on" with scenarios {
  stdout = """
    Corrected: 1. How many members came? -> 2 (was 12)
    Set aside: 2. Hold the vote -> done

    Note: Call another meeting.

    Stopped after 1 step: Only 2 came

    """
  with_steps(meeting, ["came?=12", "the vote"], () => {
    expect run_command("correct p j 1 2").exit_code == 1
    expect run_command("correct p j 1 2 --anyway") == CommandResult { stdout }
    expect run_command("correct p j 1 12").stdout
      .ends_with("\nBack: 2. Hold the vote -> done\n\nFinished after 2 steps.\n")
  })
}

test "the first branch to stop gives the reason, and another's mistake isn't reported"
    with scenarios {
  tables = """
    parallel for n in [0, 20, 3, 2] \{
      if 60 / n > 10 \{ stop "A table of \{n} is too small" }
      do "Lay a table for \{n}"
    }
    """
  with_run(tables, () => {
    expect run_command("start p k")
      == CommandResult { stdout: "Stopped after 0 steps: A table of 3 is too small\n" }
  })
}

test "a path that stops needn't set a name, but has to give a reason" with scenarios {
  source = """
    ask free: yesno "Is the hall free?"
    if free \{ ask fee: number "What does it cost?" } else \{
      stop "No hall"
      say "Never shown"
    }
    do "Pay \{fee} for the hall"
    """
  with_run(source, () => {
    expect run_command("check p") == CommandResult { stdout: "No mistakes found.\n" }
    write_file(
      "p",
      "ask free: yesno \"Is the hall free?\"\nif not free \{ stop }\ndo \"Pay for the hall\"\n",
    )
    expect run_command("check p") == refused(3, "p:2:20: expected text in quotes")
  })
}

const party = """
  function book(day) \{
    ask free: yesno "Is the hall free on \{day}?"
    if not free \{ stop "No hall on \{day}" }
  }
  parallel \{
    branch posters \{
      say "The printer is slow."
      do "Print the posters"
    }
    branch hall \{
      for day in ["Thursday", "Friday", "Saturday"] \{ book(day) }
    }
    branch food \{ do "Order the food" }
  }
  do "Hold the party"
  """

test "no branch of a stopped run takes a reply, until a correction lets it go on" with scenarios {
  stdout = """
    Corrected: 2. Is the hall free on Friday? -> yes (was no)

    Note: The printer is slow.

    2 steps done. Next:
      e8f63531  do  Print the posters
                    (in branch posters)
      938bfb1d  ask Is the hall free on Saturday?
                    (free: yes or no; in branch hall > day = "Saturday" > book("Saturday"))
      3f9c9a84  do  Order the food
                    (in branch food)

    """
  stopped = "Stopped after 2 steps: No hall on Friday\n"
  with_steps(party, ["Thursday?=yes"], () => {
    friday = code_of("Friday?")
    outcome = run_command("answer p j {friday} no")
    expect outcome.exit_code == 0 and outcome.stdout.ends_with(")\n\n{stopped}")
    expect run_command("next p j") == CommandResult { stdout: stopped }

    before = read_file("j")
    for reply in [
      "done p j e8f63531",
      "done p j 3f9c9a84",
      "answer p j 938bfb1d no",
      "done p j x",
    ] {
      expect run_command(reply) == refused(1, "this run is stopped: No hall on Friday")
    }

    again = run_command("answer p j {friday} yes")
    expect again.exit_code == 1 and again.stderr.starts_with("baton: that's already recorded: ")
    expect read_file("j") == before
    expect run_command("correct p j 2 yes") == CommandResult { stdout }
  })
}

test "a reply at the same time as one that stops the run comes before it, or is refused"
    with scenarios {
  with_steps(party, ["Thursday?=yes"], () => {
    stopping = each("answer p j {code_of("Friday?")} no", "correct p j 1 no")
    check_concurrent(stopping, "done p j {code_of("the food")}", reads: ["log j", "next p j"])
  })
}

test "a correction can't hand an old side's answer to an alike question" with scenarios {
  original = `ask bank: yesno "Is there an account?" if bank { ask ok: yesno "Close it?" }`
  edited = """
    ask bank: yesno "Is there an account?"
    if bank \{
      version named \{ ask ok: yesno "Close the account?" } else \{ ask ok: yesno "Close it?" }
    }
    ask ok: yesno "Close it?"
    if ok \{ do "Close the mailing list" }
    """
  with_steps(original, ["account?=yes", "Close it?=yes"], () => {
    before = read_file("j")
    write_file("p", edited)
    outcome = run_command("correct p j 1 no")
    expect outcome.exit_code == 3 and outcome.stdout == "" and read_file("j") == before
    expect outcome.stderr.starts_with("baton: p:5:1: this question and the one at p:3:63 are alike")
  })
}

const roles = """
  parallel \{
    branch keys \{ do "Return the keys" }
    branch roles \{
      ask chair: text "Who is the chair?"
      ask treasurer: text "Who is the treasurer?"
      do "Tell the union about \{chair} and \{treasurer}"
    }
  }
  """

fn journal_without(word: Str) -> Text {
  saved = read_file("j") else panic("the run has begun")
  saved.lines().filter(line => not line.contains(word)).join("\n")
}

test "every command refuses a journal that has lost a line above a correction" with scenarios {
  with_steps(roles, ["the keys", "chair?=Zeo", "treasurer?=Bo"], () => {
    expect run_command("correct p j 2 Zoë").exit_code == 0
    (code, damaged) = (code_of("Zoë and Bo"), journal_without("keys"))
    write_file("j", damaged)
    command =
      each("next p j", "log j", "done p j {code}", "answer p j {code} x", "correct p j 1 Al")
    expect run_command(command) == refused(
      2,
      "j:4: can't be read: this correction was written as line 5, so a line above it has been "
        + "deleted or added",
    )
    expect read_file("j") == damaged
  })
}

test "a correction that an earlier release wrote is read as before" with scenarios {
  stdout = """
    3 steps done. Next:
      b902309e  do  Tell the union about Zoë and Bo
                    (in branch roles)

    """
  with_steps(roles, ["the keys", "chair?=Zeo", "treasurer?=Bo"], () => {
    saved = read_file("j") else panic("the run has begun")
    write_file("j", saved + `{"corrects":2,"answer":{"text":"Zoë"},"at":"2027-01-06T09:00:00Z"}`)
    expect run_command("next p j") == CommandResult { stdout }

    // A new correction below it guards it too.
    expect run_command("correct p j 3 Cy").exit_code == 0
    write_file("j", journal_without(each("keys", "Zoë")))
    expect run_command("log j").exit_code == 2
  })
}

test "what's on the line after a `return` doesn't run" with scenarios {
  source = """
    function order() \{ do "Order food" return 1 }
    function party() \{
      do "Ask for the hall"
      return
      order()
    }
    function posters() \{
      return  # Not this year.
      do "Print the posters"
    }
    function fee() \{
      return 10 +
        20
    }
    party()
    posters()
    do "Pay \{fee()}"
    """
  with_steps(each(source.replace(`do "Print the posters"`, ""), source), ["the hall"], () => {
    expect run_command("next p j")
      == CommandResult { stdout: "1 step done. Next:\n  68bb1559  do  Pay 30\n" }
  })
}

test "a question can be moved under one version name, and its answer used" with scenarios {
  moved = """
    version m \{ ask who: text "Who?" }
    do "Book"
    version m \{ } else \{ ask who: text "Who?" }
    do "Tell \{who}"
    """
  stdout = """
    This run keeps the steps from before version m.

    2 steps done. Next:
      5f3e55b0  do  Tell Ann

    """
  with_steps(`do "Book" ask who: text "Who?" do "Tell {who}"`, ["Book", "Who?=Ann"], () => {
    write_file("p", moved)
    expect run_command("next p j") == CommandResult { stdout }
    expect run_command("start p k").stdout.contains("ask Who?")

    write_file(
      "p",
      """
        ask late: yesno "Is it late?"
        version m \{ ask who: text "Who?" }
        do "Book"
        if late \{ version m \{ } else \{ ask who: text "Who?" } }
        do "Tell \{who}"
        """,
    )
    expect run_command("check p") == refused(3, "p:5:11: `who` isn't always set at this point")
  })
}

test "a mistyped loop shows only its first ten notes" with scenarios {
  source = """
    say "The rota is on the board."
    parallel \{
      branch rota \{ i = 0 while i < 10 \{ say "at \{i}" i = i - 1 } }
      branch keys \{
        k = 0
        while k < 11 \{ say "key \{k}" k = k + 1 }
        do "Return the keys"
      }
    }
    """
  stdout = "Note: The rota is on the board.\n"
    + List.filled_by(10, i => "Note: at {-i}\n").join("")
    + "Note: (later notes are left out)\n"
    + List.filled_by(11, k => "Note: key {k}\n").join("")
    + "\n0 steps done. Next:\n  74bde53c  do  Return the keys\n                (in branch keys)\n"
  with_run(dues, () => {
    write_file("p", source)
    outcome = run_command("start p k")
    expect outcome.stdout.size == stdout.size and outcome.stdout == stdout
    expect outcome.exit_code == 3 and outcome.stderr.contains("limit")
  })
}

const greeting = """
  parallel \{
    branch keys \{ do "Return the keys" }
    branch roles \{
      ask chair: text "Who is the chair?"
      do "Greet \{chair}"
    }
  }
  """

const chair_request = `{"place":["branch roles"],"wording":"Who is the chair?",`
  + `"question":{"name":"chair","kind":"text"},"occurrence":1}`

const greeting_journal = [
  `{"baton_run_started":"2027-01-04T09:00:00Z"}`,
  `{"request":{"place":["branch keys"],"wording":"Return the keys","occurrence":1},`
    + `"answer":"done","at":"2027-01-05T09:00:00Z"}`,
  `{"request":` + chair_request + `,"answer":{"text":"Zeo"},"at":"2027-01-05T09:00:00Z"}`,
  `{"request":{"place":["branch roles"],"wording":"Greet Zeo","occurrence":1},`
    + `"answer":"done","at":"2027-01-05T09:00:00Z"}`,
  `{"corrects":2,"answer":{"text":"Zoë"},"at":"2027-01-06T09:00:00Z","by":"Bo","set_aside":[3],`
    + `"anchor":{"line":5,"request":`
    + chair_request
    + "}}\n",
].join("\n")

fn with_greeting(scene: fn()) {
  with_run(greeting, () => {
    write_file("j", greeting_journal)
    scene()
  })
}

test "the log gives a step's branch on its own line, and not on its correction's" with scenarios {
  stdout = """
    1. Return the keys -> done (2027-01-05; in branch keys)
    2. Who is the chair? -> Zeo (2027-01-05; in branch roles)
       corrected to Zoë (2027-01-06; by Bo)
    3. Greet Zeo -> done (2027-01-05; in branch roles)
       set aside

    """
  with_greeting(() => { expect run_command("log j") == CommandResult { stdout } })
}

test "a saved correction is refused once a line above it is deleted" with scenarios {
  with_greeting(() => {
    write_file("j", journal_without("keys"))
    outcome = run_command("next p j")
    expect outcome.exit_code == 2 and outcome.stdout == "" and outcome.stderr.contains("j:4:")
  })
}

test "an errand that's set aside can't be done again" with scenarios {
  with_greeting(() => {
    expect run_command("done p j e1836e5b") == refused(
      1,
      "that's already recorded: Greet Zeo -> done (2027-01-05; in branch roles)\n   set aside",
    )
  })
}

test "a step that an edit brings back is counted, with no \"Back:\" line" with scenarios {
  stdout = """
    3 steps done. Next:
      94a07363  do  Greet Zoë
                    (in branch roles)

    """
  with_greeting(() => {
    write_file("p", greeting.replace(`do "Greet`, `do "Greet Zeo" do "Greet`))
    expect run_command("next p j") == CommandResult { stdout }
  })
}

test "a branch may change a name that only versions have set, unless another reads it"
    with scenarios {
  source = """
    version m \{ fee = 20 }
    version m \{ } else \{ fee = 10 }
    parallel \{
      branch hall \{ fee = 30 do "Pay \{fee}" }
      branch keys \{ do "Return the keys" }
    }
    """
  stdout = """
    0 steps done. Next:
      4e9ef292  do  Pay 30
                    (in branch hall)
      74bde53c  do  Return the keys
                    (in branch keys)

    """
  with_run(source, () => {
    expect run_command("start p k") == CommandResult { stdout }
    write_file("p", source.replace("the keys", `the keys and {fee}`))
    expect run_command("check p")
      == refused(3, "p:4:17: `fee` is set before this parallel branch, which can't change it")
  })
}

test "a loop's notes are all shown if its mistake comes in a branch inside it" with scenarios {
  source = """
    for n in [11, 10, 9, 8, 7, 6, 5, 4, 3, 2, 1, 0] \{
      say "Table of \{n}"
      parallel \{ branch cost \{ each = 60 / n } }
    }
    """
  notes = List.filled_by(12, index => "Note: Table of {11 - index}\n").join("")
  with_run(dues, () => {
    write_file("p", source)
    expect run_command("start p k") == CommandResult {
      exit_code: 3,
      stdout: "{notes}\nStuck after 0 steps.\n",
      stderr: "baton: p:3:35: this divides by 0\n",
    }
  })
}

test "a run that followed an edit before it was declared is told of no old side" with scenarios {
  declared = """
    version drive \{ do "Share the drive" } else \{ do "Hand over the binder" }
    do "Tell the union"
    """
  with_steps(`do "Share the drive"`, ["the drive"], () => {
    write_file("p", declared)
    expect run_command("next p j")
      == CommandResult { stdout: "1 step done. Next:\n  7a295fde  do  Tell the union\n" }
  })
}
