// Tests which notes are shown after a step, a mistake or a `stop`.
import server/scenarios { CommandResult, run_command, write_file }
import ./desk { Desk, play }
import ./main { dues, with_run }
import ./plans { Slip }
import ./runaway { helpers, numbers }
import ./templates { nested }

const left_out = "(later notes are left out)"

fn saying(word: Str, count: Int) -> Text {
  "for n{word} in {numbers(count)} \{ say \"{word} \{n{word}}\" }"
}

fn said(word: Str, count: Int) -> List<Text> {
  List.filled_by(count, index => "{word} {index + 1}")
}

test "a note lasts until the step after it is done" {
  expect play(`say "first" do "a" say "second" say [1, yes]`) == "a; second; 1, yes"
}

test "a step clears the notes that led to it, and not another branch's" {
  source = `say "top" parallel for x in ["a", "b"] { say "note {x}" do "{x}" }`
  expect Desk(source).next() == "top; note a; note b; a; b"
  expect Desk(source, ["a"]).next() == "note b; b"
  expect Desk(source, ["b"]).next() == "note a; a"
}

test "whatever mistake stops a branch, it shows its first ten notes, and all others are kept" {
  mistake = each(Slip.all.map(slip => "{slip.source}") + ["dive()"])
  (before, beside) = (saying("before", 12), saying("beside", 12))
  (template, earlier, later) = each<(Text, List<Text>, List<Text>)>(
    ("INNER", [], []),
    ("f() function f() \{ INNER }", [], []),
    ("{before} do \"a\" INNER", [], []),
    ("{before} parallel \{ branch a \{ INNER } }", said("before", 12), []),
    ("{before} parallel \{ branch a \{ say 0 do \"a\" INNER } }", [], []),
    (
      "parallel \{ branch a \{ {before} } branch b \{ INNER } branch c \{ {beside} do \"c\" } }",
      said("before", 12),
      said("beside", 12),
    ),
    (
      "{before} parallel for x in [1] \{ {beside} parallel \{ branch a \{ INNER } } }",
      said("before", 12) + said("beside", 12),
      [],
    ),
    (
      "{before} parallel \{ branch a \{ parallel for x in [1] \{ do \"a\" } INNER } "
        + "branch b \{ {beside} } }",
      [],
      said("beside", 12),
    ),
  )

  // The notes of branches that it started, and that have ended, count as its own.
  manner = each("", "parallel ")
  for count in [0, 9, 10, 11, 30] {
    own = manner + saying("own", count)
    source = `function dive() { dive() } ` + nested("{own} {mistake}", [template])
    current = Desk(source, if source.contains(`do "a"`) { ["a"] } else { [] }).position()
    shown = if count <= 10 { said("own", count) } else { said("own", 10) + [left_out] }
    expect current.faults.size == 1 and current.notes == earlier + shown + later
  }
}

test "each branch that the shared limit stops shows ten notes, though only one is reported" {
  source = helpers + "parallel for x in {numbers(5)} \{ {saying("own", 11)} spin() }"
  current = Desk(source).position()
  expect current.faults.size == 2
  expect current.notes == List.filled(5, said("own", 10) + [left_out]).flat_map(notes => notes)
}

test "a branch that waits, ends or stops the run shows all of its notes" {
  own = saying("own", 30) + each(` do "a"`, "", ` stop "No"`)
  source = nested(own, [each("INNER", `parallel { branch a { say 1 / 0 } branch b { INNER } }`)])
  expect Desk(source).position().notes == said("own", 30)
}

test "a mistyped loop shows only its first ten notes" with scenarios {
  source = """
    say "The rota is on the board."
    parallel \{
      branch rota \{ i = 0 while i < 10 \{ say "at \{i}" i = i - 1 } }
      branch keys \{
        k = 0
        while k < 11 \{ say "key \{k}" k = k + 1 }
        do "Return the keys"
      }
    }
    """
  stdout = "Note: The rota is on the board.\n"
    + List.filled_by(10, i => "Note: at {-i}\n").join("")
    + "Note: (later notes are left out)\n"
    + List.filled_by(11, k => "Note: key {k}\n").join("")
    + "\n0 steps done. Next:\n  74bde53c  do  Return the keys\n                (in branch keys)\n"
  with_run(dues, () => {
    write_file("p", source)
    outcome = run_command("start p k")
    expect outcome.stdout.size == stdout.size and outcome.stdout == stdout
    expect outcome.exit_code == 3 and outcome.stderr.contains("limit")
  })
}

test "a loop's notes are all shown if its mistake comes in a branch inside it" with scenarios {
  source = """
    for n in [11, 10, 9, 8, 7, 6, 5, 4, 3, 2, 1, 0] \{
      say "Table of \{n}"
      parallel \{ branch cost \{ each = 60 / n } }
    }
    """
  notes = List.filled_by(12, index => "Note: Table of {11 - index}\n").join("")
  with_run(dues, () => {
    write_file("p", source)
    expect run_command("start p k") == CommandResult {
      exit_code: 3,
      stdout: "{notes}\nStuck after 0 steps.\n",
      stderr: "baton: p:3:35: this divides by 0\n",
    }
  })
}

test "a stopped run shows only the notes on the way to its `stop`" {
  beside = each(`say "other"`, `say "other" do "x"`, `parallel for n in [1] { say "other" do "x" }`)
  source = """
    say "top" parallel for n in [1, 2] \{ say "joined \{n}" }
    parallel \{
      branch a \{ {beside} }
      branch b \{ say "outer" parallel for m in [1, 2, 3] \{ say m if m > 1 \{ stop "No \{m}" } } }
      branch c \{ {beside} }
      branch d \{ say "later" stop "Later" }
    }
    """
  expect Desk(source).next() == "top; joined 1; joined 2; outer; 2; stopped: No 2"
}

test "a note on the way to a `stop` goes once a step after it is done, in any branch" {
  source = `say "top" parallel for x in [1, 2, 3] { say x do "{x}" say "after {x}" }`
  stopping = source.replace(`say x`, `say x if x == 2 { stop "No" }`)
  expect Desk(stopping).next() == "top; 2; stopped: No"
  expect Desk(source, [each("1", "3")]).under(stopping).next() == "2; stopped: No"
}
