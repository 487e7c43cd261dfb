// Tests calling a run off with `stop`.
import server/scenarios { CommandResult, check_concurrent, read_file, run_command, write_file }
import ./desk { Desk }
import ./main { code_of, refused, with_run, with_steps }
import ./replay { forked }
import ./templates { nested }

const blocks = [
  `INNER`,
  `if yes { INNER }`,
  `repeat { INNER } until no`,
  `for xDEPTH in [1, 2] { INNER }`,
  `version v { INNER }`,
  `parallel { branch a { do "a" } branch b { INNER } branch c { say 1 / 0 } }`,
  `parallel for xDEPTH in [1, 2] { INNER } collect xDEPTH as ys`,
]

const meeting = """
  ask present: number "How many members came?"
  if present < 10 \{
    say "Call another meeting."
    stop "Only \{present} came"
  }
  do "Hold the vote"
  """

const party = """
  function book(day) \{
    ask free: yesno "Is the hall free on \{day}?"
    if not free \{ stop "No hall on \{day}" }
  }
  parallel \{
    branch posters \{
      say "The printer is slow."
      do "Print the posters"
    }
    branch hall \{
      for day in ["Thursday", "Friday", "Saturday"] \{ book(day) }
    }
    branch food \{ do "Order the food" }
  }
  do "Hold the party"
  """

test "a `stop` ends the whole run, from anywhere" {
  stopping = each(`stop "No {1 + 1}"`, `do "{f()}"`, `stop "Not {f()}"`)
  then_more = `INNER say "never" do "never"`
  source = nested(stopping, [then_more, each(blocks), then_more, each(blocks)])
  expect Desk(`function f() { stop "No 2" } ` + source).next() == "stopped: No 2"
}

test "a run isn't stopped until its reason is worked out" {
  source = `function why() { ask x: text "Why?" return x } stop "{why()}"`
  expect Desk(source).next() == "Why?"
  expect Desk(source, ["Why?=Rain"]).next() == "stopped: Rain"
  expect Desk(`stop "{1 / 0}"`).next() == "this divides by 0"
}

test "steps that other branches completed before a `stop` still fit, and are counted" {
  source = `parallel for x in [1, 2, 3] { do "{x}" if x == 2 { stop "No" } do "more" }`
  desk = Desk(source, ["3", "more", "1", "2"])
  expect desk.next() == "stopped: No" and desk.position().done == [0, 1, 2, 3]
}

test "of several stops, the first to be listed gives the reason, whichever step came first" {
  source = `parallel for x in [1, 2] { do "{x}" parallel for y in [1, 2] { } }`
  desk = Desk(source, each(["1", "2"], ["2", "1"]))
  expect desk.under(source.replace(`{ }`, `{ stop "{x}{y}" }`)).next() == "stopped: 11"
}

test "a `stop` doesn't hide a disagreement, and is named if it's the cause" {
  desk = Desk(forked, ["go", "b1"])
  stopped = forked.replace(`do "a1"`, `stop "A"`)
  expect desk.under(stopped).next() == "stopped: A"
  expect desk.under(stopped.replace("b1", "b0")).next() == "step 2 isn't [b0]"
  expect desk.under(stopped.replace(`do "b1"`, `stop "B" do "b1"`)).next()
    == "step 2 isn't [stopped: B]"
}

test "a run that's stopped says why, and goes on once the `stop` is edited out" with scenarios {
  with_steps(meeting, ["came?=7"], () => {
    expect run_command("next p j") == CommandResult {
      stdout: "Note: Call another meeting.\n\nStopped after 1 step: Only 7 came\n",
    }

    expect read_file("j")?.count("\n") == 2
    write_file("p", meeting.replace("stop", "say"))
    expect run_command("next p j").stdout.ends_with("do  Hold the vote\n")
  })
}

test "the first branch to stop gives the reason, and another's mistake isn't reported"
    with scenarios {
  tables = """
    parallel for n in [0, 20, 3, 2] \{
      if 60 / n > 10 \{ stop "A table of \{n} is too small" }
      do "Lay a table for \{n}"
    }
    """
  with_run(tables, () => {
    expect run_command("start p k")
      == CommandResult { stdout: "Stopped after 0 steps: A table of 3 is too small\n" }
  })
}

test "a path that stops needn't set a name, but has to give a reason" with scenarios {
  source = """
    ask free: yesno "Is the hall free?"
    if free \{ ask fee: number "What does it cost?" } else \{
      stop "No hall"
      say "Never shown"
    }
    do "Pay \{fee} for the hall"
    """
  with_run(source, () => {
    expect run_command("check p") == CommandResult { stdout: "No mistakes found.\n" }
    write_file(
      "p",
      "ask free: yesno \"Is the hall free?\"\nif not free \{ stop }\ndo \"Pay for the hall\"\n",
    )
    expect run_command("check p") == refused(3, "p:2:20: expected text in quotes")
  })
}

test "a correction can stop a run, and another can let it go on" with scenarios {
  stdout = """
    Corrected: 1. How many members came? -> 2 (was 12)
    Set aside: 2. Hold the vote -> done

    Note: Call another meeting.

    Stopped after 1 step: Only 2 came

    """
  with_steps(meeting, ["came?=12", "the vote"], () => {
    expect run_command("correct p j 1 2").exit_code == 1
    expect run_command("correct p j 1 2 --anyway") == CommandResult { stdout }
    expect run_command("correct p j 1 12").stdout
      .ends_with("\nBack: 2. Hold the vote -> done\n\nFinished after 2 steps.\n")
  })
}

test "no branch of a stopped run takes a reply, until a correction lets it go on" with scenarios {
  stdout = """
    Corrected: 2. Is the hall free on Friday? -> yes (was no)

    Note: The printer is slow.

    2 steps done. Next:
      e8f63531  do  Print the posters
                    (in branch posters)
      938bfb1d  ask Is the hall free on Saturday?
                    (free: yes or no; in branch hall > day = "Saturday" > book("Saturday"))
      3f9c9a84  do  Order the food
                    (in branch food)

    """
  stopped = "Stopped after 2 steps: No hall on Friday\n"
  with_steps(party, ["Thursday?=yes"], () => {
    friday = code_of("Friday?")
    outcome = run_command("answer p j {friday} no")
    expect outcome.exit_code == 0 and outcome.stdout.ends_with(")\n\n{stopped}")
    expect run_command("next p j") == CommandResult { stdout: stopped }

    before = read_file("j")
    for reply in [
      "done p j e8f63531",
      "done p j 3f9c9a84",
      "answer p j 938bfb1d no",
      "done p j x",
    ] {
      expect run_command(reply) == refused(1, "this run is stopped: No hall on Friday")
    }

    again = run_command("answer p j {friday} yes")
    expect again.exit_code == 1 and again.stderr.starts_with("baton: that's already recorded: ")
    expect read_file("j") == before
    expect run_command("correct p j 2 yes") == CommandResult { stdout }
  })
}

test "a reply at the same time as one that stops the run comes before it, or is refused"
    with scenarios {
  with_steps(party, ["Thursday?=yes"], () => {
    stopping = each("answer p j {code_of("Friday?")} no", "correct p j 1 no")
    check_concurrent(stopping, "done p j {code_of("the food")}", reads: ["log j", "next p j"])
  })
}
