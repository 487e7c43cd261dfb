// Tests which pairs of questions are refused as alike, and how a run under way gets past that.
import server/scenarios { CommandResult, read_file, run_command, write_file }
import ./journal { Entry }
import ./ledger
import ./machine
import ./main { code_of, refused, with_run, with_steps }
import ./parser
import ./requests { Answer }
import ./script { Script }
import ./templates { nested }
import ./trail { Sides }

fn verdict(source: Str) -> Text {
  _ = Script("p", source) catch refused { return refused.lines.join("\n") }
  "ok"
}

fn is_refused_as_alike(source: Str) -> Bool {
  said = verdict(source)
  expect said == "ok" or said.contains("alike")
  said != "ok"
}

// Each of these runs what's in it exactly once.
table Setting | source: Str {
  branch_x    | `parallel { branch x { INNER } }`
  branch_y    | `parallel { branch y { INNER } }`
  for_x       | `for x in [1] { INNER }`
  for_y       | `for y in [1] { INNER }`
  parallel_z  | `parallel for zDEPTH in [1] { INNER }`
  for_z       | `for zDEPTH in [1] { INNER }`
  first_arm   | `if yes { INNER }`
  later_arm   | `if no { } else if yes { INNER }`
  last_arm    | `if no { } else { INNER }`
  repeated    | `repeat { INNER } until yes`
  looped      | `goDEPTH = yes while goDEPTH { goDEPTH = no INNER }`
  new_side    | `version v { INNER }`
}

const questions: List<Text> = [
  `ask a: text "Who?"`,
  "ask a :text # A comment.\n  \"Who?\"",
  `ask b: text "Who?"`,
  `ask a: text "Who else?"`,
  `ask a: text "Who?" by "Al"`,
  `ask a: text "Who?" by "Bo"`,
  `ask a: list "Who?"`,
  `ask a: one of ["Al"] "Who?"`,
  `ask a: one of [ "Al", ] "Who?"`,
  `ask a: one of ["Al", "Bo"] "Who?"`,
]

// Runs a procedure without checking it, and says whether the journal could only tell two of its
// requests apart by counting.
fn could_trade_answers(source: Str) -> Bool {
  procedure = parser.parse(source)
  var entries = List<Entry>()
  while machine.run(procedure, ledger.read(entries), Sides {}).history.open.first() is some(open) {
    answer: Answer = open.request.question?.kind.read("Al") else :done
    entries.push(Entry { subject: :step(open.request), answer, at: Moment.epoch() })
  }

  ledger.read(entries).steps.any(step => step.request.occurrence != 1)
}

data Layer { version: Version, is_old: Bool }
type Version = u | v | w
type Nest = List<Layer> where it.size <= 3
type Nests = List<Nest> where it.size <= 5

fn in_versions(nest: [Layer]) -> Text {
  var source = copy questions[0]
  for layer in nest {
    skipped = if layer.is_old { `{ } else ` } else { "" }
    source = "version {layer.version.name} {skipped}\{ {source} }"
  }

  source
}

fn should_allow(first: [Layer], second: [Layer]) -> Bool {
  first.any(a => second.any(b => a.version == b.version and (a.is_old or b.is_old)))
}

test "two questions are refused just when they could trade answers" {
  for first in questions {
    for second in questions {
      source = "{first} {second}"
      expect is_refused_as_alike(source) == could_trade_answers(source)
    }
  }
}

test "wherever two copies of a question stand, they're refused just when they could trade answers" {
  var spots: List<List<Str>> = [[]]
  for outer in Setting.all {
    spots.push([outer.source])
    for inner in [Setting.branch_x, :for_z, :first_arm] { spots.push([inner.source, outer.source]) }
  }

  // The `if` hides the names that are set in it, which a later parallel branch couldn't change.
  placed = spots.map(spot => nested(questions[0], spot + [`if yes { INNER }`]))
  whole = each(`INNER`, `function f() { INNER } f()`)
  for first in placed {
    for second in placed {
      source = nested("{first} {second}", [whole])
      expect is_refused_as_alike(source) == could_trade_answers(source)
    }
  }
}

test "holes, choices and assignees are compared as written, but for layout" {
  written = [
    `a`,
    `b`,
    `1`,
    `2`,
    `yes`,
    `no`,
    `"a"`,
    `"{a}"`,
    `"1"`,
    `""`,
    `[a]`,
    `[a , b]`,
    `[[a] , b]`,
    `[[a , b]]`,
    `f( a )`,
    `f( b )`,
    `g( a )`,
    `count( a )`,
    `- a`,
    `not  a`,
    `a + b`,
    `a - b`,
    `b + a`,
    `a + b * a`,
    `( a + b ) * a`,
    `a [ b ]`,
  ]
  question = each(`ask x: text "{E}"`, `ask x: one of E "?"`, `ask x: text "?" by E`)
  for first in written {
    for second in written {
      tight = second.replace("  ", "\n").replace(" ", "")
      source = `function f(n) { } function g(n) { } a = 1 b = 1 `
        + "{question.replace("E", first)} {question.replace("E", tight)}"
      expect is_refused_as_alike(source) == (first == second)
    }
  }
}

test "questions are alike even if no run comes to both" {
  source = each(
    `if yes { ASK } else { ASK }`,
    `function unused() { ASK return 1 ASK }`,
    `for x in [1] { ASK } for x in [2] { ASK }`,
    `version v { ASK } version w { ASK }`,
    `ASK version v { } else { ASK }`,
    `version v { ASK } else { ASK } version w { ASK } else { ASK }`,
    `function f() { ASK ASK } version v { } else { f() }`,
    `ask x: text "a}" ask x: text "a\}"`,
  )
  expect is_refused_as_alike(source.replace("ASK", questions[0]))
}

test "a pair is allowed just within versions of one name, with one of them on its old side" {
  sides = Version.all.flat_map(version => [true, false].map(is_old => Layer { version, is_old }))
  var nests: List<List<Layer>> = [[]]
  for outer in sides {
    nests.push([outer])
    for inner in sides { nests.push([inner, outer]) }
  }

  for first in nests {
    for second in nests {
      expect is_refused_as_alike("{in_versions(first)} {in_versions(second)}")
        != should_allow(first, second)
    }
  }
}

test "among several alike questions, every pair has to be allowed" (nests: Nests, shared: Layer) {
  // Without a version that they all stand in, few would be.
  all = nests.map(nest => if nest.size == 2 { nest } else { nest + [shared] })
  var has_bad_pair = false
  for index, second in all {
    if all[..index].any(first => not should_allow(first, second)) { has_bad_pair = true }
  }

  expect is_refused_as_alike(all.map(nest => in_versions(nest)).join("\n")) == has_bad_pair
}

test "one version's sides, other functions, rounds, repeated calls and errands aren't refused" {
  source = each(
    `version v { ASK } version v { } else { ASK ASK }`,
    `version v { ASK } else { version w { ASK } else { ASK } }`,
    `ASK function f() { ASK } function g() { ASK } f() f() g()`,
    `repeat { ASK } until a == "Al"`,
    `ask x: text "{1}" ask x: text "1"`,
    `do "Knock" do "Knock"`,
  )
  expect verdict(source.replace("ASK", questions[0])) == "ok"
}

test "every command refuses a procedure with two alike questions" with scenarios {
  closing = """
    say "About the bank account"
    ask ok: yesno "Close it?"
    say "About the mailing list"
    ask ok: yesno "Close it?"
    if ok \{ do "Close the mailing list" }
    """
  with_run(`ask ok: yesno "Close it?"`, () => {
    (code, before) = (code_of("Close it?"), read_file("j"))
    write_file("p", closing)
    command = each(
      "check p",
      "start p k",
      "next p j",
      "done p j {code}",
      "answer p j {code} yes",
      "correct p j 1 no",
    )
    expect run_command(command) == refused(
      3,
      "p:4:1: this question and the one at p:2:1 are alike, so they could trade answers. "
        + "Reword one of them, or for a run under way, declare both under one new version name",
    )
    expect read_file("j") == before and read_file("k") is none
  })
}

test "a run under way can reword two alike questions by declaring both" with scenarios {
  mended = """
    version named \{ ask ok: yesno "Close the account?" } else \{ ask ok: yesno "Close it?" }
    do "Tell the committee"
    version named \{ ask ok: yesno "Close the mailing list?" } else \{ ask ok: yesno "Close it?" }
    do "Tell the committee"
    parallel \{
      branch bank \{ ask fine: yesno "Done?" }
      branch list \{ ask fine: yesno "Done?" }
    }
    """
  stdout = """
    This run keeps the steps from before version named.

    4 steps done. Next:
      51ab7cf5  ask Done?
                    (fine: yes or no; in branch bank)
      d2ca3e0a  ask Done?
                    (fine: yes or no; in branch list)

    """
  with_run(`repeat { ask ok: yesno "Close it?" do "Tell the committee" } until not ok`, () => {
    for typed in ["yes", "no"] {
      expect run_command("answer p j {code_of("Close it?")} {typed}").exit_code == 0
      expect run_command("done p j {code_of("committee")}").exit_code == 0
    }

    write_file("p", mended)
    expect run_command("next p j") == CommandResult { stdout }

    // Declaring just the second isn't enough.
    write_file("p", `ask ok: yesno "Close it?" ` + mended.lines()[1..].join("\n"))
    outcome = run_command("next p j")
    expect outcome.exit_code == 3 and outcome.stderr.contains("alike")
  })
}

test "a run that has recorded a version of one alike question can still reword both"
    with scenarios {
  named =
    `version named { ask ok: yesno "Close the mailing list?" } else { ask ok: yesno "Close it?" }`
  mended = """
    version apart \{ ask ok: yesno "Close the account?" } else \{ ask ok: yesno "Close it?" }
    version apart \{ ask ok: yesno "Close the mailing list?" } else \{ {named} }
    if ok \{ do "Close the mailing list" }
    """
  stdout = """
    This run keeps the steps from before version apart.

    2 steps done. Next:
      8b4ccd07  do  Close the mailing list

    """
  earlier = `ask ok: yesno "Close it?" version named { ask ok: yesno "Close the mailing list?" }`
  with_steps(earlier, ["Close it?=no", "list?=yes"], () => {
    write_file("p", mended)
    expect run_command("next p j") == CommandResult { stdout }
  })
}

test "a correction can't hand an old side's answer to an alike question" with scenarios {
  original = `ask bank: yesno "Is there an account?" if bank { ask ok: yesno "Close it?" }`
  edited = """
    ask bank: yesno "Is there an account?"
    if bank \{
      version named \{ ask ok: yesno "Close the account?" } else \{ ask ok: yesno "Close it?" }
    }
    ask ok: yesno "Close it?"
    if ok \{ do "Close the mailing list" }
    """
  with_steps(original, ["account?=yes", "Close it?=yes"], () => {
    before = read_file("j")
    write_file("p", edited)
    outcome = run_command("correct p j 1 no")
    expect outcome.exit_code == 3 and outcome.stdout == "" and read_file("j") == before
    expect outcome.stderr.starts_with("baton: p:5:1: this question and the one at p:3:63 are alike")
  })
}
