// Tests that no correction moves to another question when a journal's lines are deleted or moved.
import random { Rng }
import server/scenarios { CommandResult, read_file, run_command, write_file }
import ./corrections { with_greeting }
import ./desk { Desk }
import ./main { code_of, refused, with_steps }
import ./refusal { Refusal }
import ./requests { Request }
import ./runs { read_journal }

const roles = """
  parallel \{
    branch keys \{ do "Return the keys" }
    branch roles \{
      ask chair: text "Who is the chair?"
      ask treasurer: text "Who is the treasurer?"
      do "Tell the union about \{chair} and \{treasurer}"
    }
  }
  """

fn journal_without(word: Str) -> Text {
  saved = read_file("j") else panic("the run has begun")
  saved.lines().filter(line => not line.contains(word)).join("\n")
}

// Returns the lines of a journal of random replies and corrections, whose last is a correction.
// Each answer starts with its question's branch and round, which are all that tell them apart.
fn corrected_lines(edit rng: Rng) -> List<Text> {
  asking = `repeat { ask x: text "?" } until no`
  source = "parallel \{ branch a \{ {asking} } branch b \{ {asking} } "
    + `branch c { repeat { do "Knock" } until no } }`
  var desk = Desk(source), corrections = 1 + rng.below(3)
  while corrections > 0 {
    run = desk.run()
    number = rng.below(3 * run.ledger.steps.size + 1) + 1
    if run.ledger.steps.get(number - 1) is some(step) and step.request.question is not none {
      desk.correct(number, "{label_of(step.request)} {corrections}")
      corrections -= 1
    } else {
      request = run.position.open[rng.below(3)].request
      typed: Text? = if request.question is none { none } else { label_of(request) }
      desk.reply(run, request, typed)
    }
  }

  desk.saved.utf8_lossy().lines().map(line => "{line}")
}

fn label_of(request: Request) -> Text { "{request.place[0]} ({request.occurrence})" }

test "every command refuses a journal that has lost a line above a correction" with scenarios {
  with_steps(roles, ["the keys", "chair?=Zeo", "treasurer?=Bo"], () => {
    expect run_command("correct p j 2 Zoë").exit_code == 0
    (code, damaged) = (code_of("Zoë and Bo"), journal_without("keys"))
    write_file("j", damaged)
    command =
      each("next p j", "log j", "done p j {code}", "answer p j {code} x", "correct p j 1 Al")
    expect run_command(command) == refused(
      2,
      "j:4: can't be read: this correction was written as line 5, so a line above it has been "
        + "deleted or added",
    )
    expect read_file("j") == damaged
  })
}

test "a saved correction is refused once a line above it is deleted" with scenarios {
  with_greeting(() => {
    write_file("j", journal_without("keys"))
    outcome = run_command("next p j")
    expect outcome.exit_code == 2 and outcome.stdout == "" and outcome.stderr.contains("j:4:")
  })
}

test "a correction that an earlier release wrote is read as before" with scenarios {
  stdout = """
    3 steps done. Next:
      b902309e  do  Tell the union about Zoë and Bo
                    (in branch roles)

    """
  with_steps(roles, ["the keys", "chair?=Zeo", "treasurer?=Bo"], () => {
    saved = read_file("j") else panic("the run has begun")
    write_file("j", saved + `{"corrects":2,"answer":{"text":"Zoë"},"at":"2027-01-06T09:00:00Z"}`)
    expect run_command("next p j") == CommandResult { stdout }

    // A new correction below it guards it too.
    expect run_command("correct p j 3 Cy").exit_code == 0
    write_file("j", journal_without(each("keys", "Zoë")))
    expect run_command("log j").exit_code == 2
  })
}

test "a journal is damaged once any lines above a correction are deleted" (seed: u32) {
  var rng = random.new(seed)
  lines = corrected_lines(edit rng)
  _ = read_journal("j", lines.join("\r\n"))
  for index in 0..lines.size - 1 {
    var rest = copy lines
    _ = rest.remove(index)
    while rest.size > 1 and rng.below(3) == 0 { _ = rest.remove(rng.below(rest.size - 1)) }
    expect read_journal("j", rest.join("\n")) fails Refusal { reason: :bad_file, .. }
  }
}

test "however lines are deleted, doubled or moved, no answer goes to another question" (seed: u32) {
  var rng = random.new(seed)
  lines = corrected_lines(edit rng)
  for _ in 0..30 {
    var mangled = copy lines
    for _ in 0..=rng.below(2) {
      if mangled.size > 2 and rng.below(4) > 0 {
        _ = mangled.remove(1 + rng.below(mangled.size - 1))
      }

      if rng.below(4) > 0 {
        mangled.insert(1 + rng.below(mangled.size), lines[1 + rng.below(lines.size - 1)])
      }
    }

    (_, recorded) = read_journal("j", mangled.join("\n")) catch refused {
      expect refused.reason is :bad_file
      continue
    }

    for step in recorded.steps {
      if step.answer is :text(text) { expect text.starts_with(label_of(step.request)) }
    }
  }
}
