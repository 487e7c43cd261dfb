// Tests `baton correct`, and what the other commands say of corrections and steps that are set
// aside.
import time
import server/scenarios {
  CommandResult, check_all_or_nothing, check_concurrent, read_file, run_command, write_file,
}
import ./main { code_of, dues, refused, with_run, with_steps }

const handover = """
  ask chair: text "Who is the new chair?"
  parallel \{
    branch binder \{
      do "Walk \{chair} through the binder"
      do "Shred the old binder"
    }
    branch keys \{ do "Return the keys" }
  }
  do "Tell the union about \{chair}"
  """

fn with_handover(scene: fn()) {
  with_steps(handover, ["chair?=Zeo", "the binder", "the keys", "old binder"], scene)
}

const corrected_journal = [
  `{"baton_run_started":"2027-01-04T09:00:00Z"}`,
  `{"request":{"wording":"Who?","question":{"name":"chair","kind":"text"}},"answer":{"text":"Zeo"},`
    + `"at":"2027-01-05T09:00:00Z","by":"Ann"}`,
  `{"request":{"wording":"Greet Zeo"},"answer":"done","at":"2027-01-05T09:00:00Z"}`,
  `{"corrects":1,"answer":{"text":"Zoe"},"at":"2027-01-06T09:00:00Z","set_aside":[2]}`,
  `{"corrects":1,"answer":{"text":"Zoë"},"at":"2027-01-08T09:00:00Z","by":"Bo"}`,
  `{"request":{"wording":"Greet Zoë"},"answer":"done","at":"2027-01-08T09:00:00Z"}`,
].join("\n")

const greeting = """
  parallel \{
    branch keys \{ do "Return the keys" }
    branch roles \{
      ask chair: text "Who is the chair?"
      do "Greet \{chair}"
    }
  }
  """

const chair_request = `{"place":["branch roles"],"wording":"Who is the chair?",`
  + `"question":{"name":"chair","kind":"text"},"occurrence":1}`

const greeting_journal = [
  `{"baton_run_started":"2027-01-04T09:00:00Z"}`,
  `{"request":{"place":["branch keys"],"wording":"Return the keys","occurrence":1},`
    + `"answer":"done","at":"2027-01-05T09:00:00Z"}`,
  `{"request":` + chair_request + `,"answer":{"text":"Zeo"},"at":"2027-01-05T09:00:00Z"}`,
  `{"request":{"place":["branch roles"],"wording":"Greet Zeo","occurrence":1},`
    + `"answer":"done","at":"2027-01-05T09:00:00Z"}`,
  `{"corrects":2,"answer":{"text":"Zoë"},"at":"2027-01-06T09:00:00Z","by":"Bo","set_aside":[3],`
    + `"anchor":{"line":5,"request":`
    + chair_request
    + "}}\n",
].join("\n")

// The chair has been corrected from Zeo to Zoë, which has set "Greet Zeo" aside.
pub fn with_greeting(scene: fn()) {
  with_run(greeting, () => {
    write_file("j", greeting_journal)
    scene()
  })
}

test "a correction sets steps aside, and correcting it back restores them" with scenarios {
  warning = """
    that would set aside 2 steps:
      2. Walk Zeo through the binder -> done
      4. Shred the old binder -> done
    Steps that are set aside can come back, whenever the run makes the same request again.
    Nothing was recorded. To go ahead, add --anyway.
    """
  there = """
    Corrected: 1. Who is the new chair? -> Zoë (was Zeo)
    Set aside: 2. Walk Zeo through the binder -> done
    Set aside: 4. Shred the old binder -> done

    2 steps done. Next:
      7907c35d  do  Walk Zoë through the binder
                    (in branch binder)

    """
  back = """
    Corrected: 1. Who is the new chair? -> Zeo (was Zoë)
    Back: 2. Walk Zeo through the binder -> done
    Back: 4. Shred the old binder -> done

    4 steps done. Next:
      37a50fe6  do  Tell the union about Zeo

    """
  with_handover(() => {
    before = read_file("j") else panic("the run has begun")
    expect run_command("correct p j 1 Zoë") == refused(1, warning) and read_file("j") == before
    expect run_command("correct p j 1 Zoë --by Bo --anyway") == CommandResult { stdout: there }
    expect read_file("j")?.strip_prefix(before)?.count("\n") == 1
    expect run_command("log j").stdout.contains("to Zoë ({time.date(Clock.now())}; by Bo)\n2. ")
    expect run_command("correct p j 1 Zeo") == CommandResult { stdout: back }
    expect not run_command("log j").stdout.contains("set aside")

    write_file("p", handover.replace("Shred", "Burn"))
    (outcome, saved) = (run_command(each("next p j", "correct p j 1 Al --anyway")), read_file("j"))
    expect outcome.exit_code == 4 and outcome.stdout == "" and saved?.count("\n") == 7
    expect outcome.stderr.contains("at step 4.\nj:5 records:")
  })
}

test "a correction leaves steps done even if it changes their order" with scenarios {
  source = """
    ask roles: list "Which roles change hands?"
    for role in roles \{ do "Hand over the \{role}'s binder" }
    """
  stdout = """
    Corrected: 1. Which roles change hands? -> [treasurer, chair, secretary] (was [chair, treasurer])

    3 steps done. Next:
      03c4b085  do  Hand over the secretary's binder
                    (in role = "secretary")

    """
  with_steps(source, ["hands?=chair, treasurer", "chair's binder", "treasurer's binder"], () => {
    expect run_command("correct p j 1 'treasurer, chair, secretary'") == CommandResult { stdout }
    expect run_command("correct p j 2 no --anyway")
      == refused(1, "step 2 is an errand, and only an answer can be corrected")

    // The new order is the one that edits are held to.
    write_file("p", source.replace("in roles", `in ["chair", "treasurer"]`))
    expect run_command("next p j").stderr.contains("at step 3.\nj:4 records:")
  })
}

test "a correction can free a run that's stuck, and is kept if it leads to a mistake"
    with scenarios {
  source = "ask members: number \"How many members are there?\"\n"
    + `do "Charge each member {120 / members}"`
  stdout = """
    Corrected: 1. How many members are there? -> 10 (was 0)

    1 step done. Next:
      de739286  do  Charge each member 12

    """
  with_steps(source, ["there?=0"], () => {
    expect run_command("correct p j 1 10") == CommandResult { stdout }
    expect run_command("correct p j 1 0") == CommandResult {
      exit_code: 3,
      stdout: "Corrected: 1. How many members are there? -> 0 (was 10)\n\nStuck after 1 step.\n",
      stderr: "baton: p:2:25: this divides by 0\n",
    }

    expect run_command("next p j").exit_code == 3
  })
}

test "a correction that's refused leaves the journal alone" with scenarios {
  (operands, message) = each(
    ("0 5", "there's no step 0. See `baton log`"),
    ("3 5", "there's no step 3. See `baton log`"),
    ("-9223372036854775808 5", "there's no step -9223372036854775808. See `baton log`"),
    ("2 ten", "the answer has to be a whole number"),
    ("2 ' +020'", "step 2 already has that answer"),
  )
  with_steps(dues, ["ledger", "dues?=10"], () => {
    expect run_command("correct p j 2 20").exit_code == 0
    before = read_file("j")
    expect run_command("correct p j {operands} --anyway") == refused(1, message)
    expect read_file("j") == before
  })
}

test "a step waits behind a new one, and comes back when that's done" with scenarios {
  source = """
    ask paid: yesno "Have the dues been paid?"
    if paid \{ } else \{
      version email \{ do "Email a reminder" } else \{ }
    }
    ask keys: number "How many keys came back?"
    do "Give the porter \{keys} keys"
    """
  stdout = """
    Corrected: 1. Have the dues been paid? -> no (was yes)
    Set aside: 2. How many keys came back? -> 3

    1 step done. Next:
      0cf773bf  do  Email a reminder

    """
  with_steps(source, ["paid?=yes", "back?=3"], () => {
    expect run_command("correct p j 1 N --anyway") == CommandResult { stdout }
    expect run_command("done p j 0cf773bf").stdout.starts_with(
      "Recorded: Email a reminder -> done ({time.date(Clock.now())})\n"
        + "Back: 2. How many keys came back? -> 3\n\n3 steps done. Next:\n"
    )
    expect not run_command("log j").stdout.contains("set aside")
  })
}

test "a step that an edit brings back is counted, with no \"Back:\" line" with scenarios {
  stdout = """
    3 steps done. Next:
      94a07363  do  Greet Zoë
                    (in branch roles)

    """
  with_greeting(() => {
    write_file("p", greeting.replace(`do "Greet`, `do "Greet Zeo" do "Greet`))
    expect run_command("next p j") == CommandResult { stdout }
  })
}

test "an answer can be corrected while it's set aside, but not given again" with scenarios {
  with_run(`ask lent: yesno "Lent?" if lent { ask keys: number "Keys?" say keys }`, () => {
    expect run_command("answer p j {code_of("Lent?")} yes").exit_code == 0
    (code, today) = (code_of("Keys?"), time.date(Clock.now()))
    expect run_command("answer p j {code} 3").exit_code == 0
    expect run_command("correct p j 1 no --anyway").exit_code == 0
    expect run_command("correct p j 2 4").stdout
      == "Corrected: 2. Keys? -> 4 (was 3)\n\nFinished after 1 step.\n"
    expect run_command("answer p j {code} 5") == refused(
      1,
      "that's already recorded: Keys? -> 3 ({today})\n   corrected to 4 ({today})\n   set aside",
    )
    expect run_command("correct p j 1 y").stdout
      .ends_with("\nBack: 2. Keys? -> 4\n\nNote: 4\n\nFinished after 2 steps.\n")
  })
}

test "an errand that's set aside can't be done again" with scenarios {
  with_greeting(() => {
    expect run_command("done p j e1836e5b") == refused(
      1,
      "that's already recorded: Greet Zeo -> done (2027-01-05; in branch roles)\n   set aside",
    )
  })
}

test "a journal's corrections are logged under their steps, and a replay follows them"
    with scenarios {
  stdout = """
    1. Who? -> Zeo (2027-01-05; by Ann)
       corrected to Zoe (2027-01-06)
       corrected to Zoë (2027-01-08; by Bo)
    2. Greet Zeo -> done (2027-01-05)
       set aside
    3. Greet Zoë -> done (2027-01-08)

    """
  source = `ask chair: text "Who?" do "Greet {chair}"`
  with_run(source, () => {
    write_file("j", corrected_journal)
    expect run_command("log j") == CommandResult { stdout }
    expect run_command("next p j") == CommandResult { stdout: "Finished after 2 steps.\n" }
    write_file("p", source.replace("Greet", "Thank"))
    expect run_command("next p j").stderr.contains("at step 3.\nj:6 records:\n  do  Greet Zoë\n")
  })
}

test "the log gives a step's branch on its own line, and not on its correction's" with scenarios {
  stdout = """
    1. Return the keys -> done (2027-01-05; in branch keys)
    2. Who is the chair? -> Zeo (2027-01-05; in branch roles)
       corrected to Zoë (2027-01-06; by Bo)
    3. Greet Zeo -> done (2027-01-05; in branch roles)
       set aside

    """
  with_greeting(() => { expect run_command("log j") == CommandResult { stdout } })
}

test "a correction and another command at once are each judged on what the other left"
    with scenarios {
  with_steps(handover, ["chair?=Zeo"], () => {
    other = each("done p j {code_of("the binder")}", "correct p j 1 Zoë", "correct p j 1 Al")
    check_concurrent("correct p j 1 Zoë", other, reads: ["log j", "next p j"])
  })
}

test "whatever fails, a correction is recorded whole or not at all" with scenarios {
  with_handover(() => {
    check_all_or_nothing("correct p j 1 Zoë --anyway", reads: ["log j", "next p j"])
  })
}
