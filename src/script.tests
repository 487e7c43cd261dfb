import ./ledger
import ./machine
import ./journal { Entry }
import ./requests { Answer }
import ./templates { nested }
import ./trail { Sides }

fn verdict(source: Str) -> Text {
  _ = Script("p", source) catch refused { return refused.lines.join("\n") }
  "ok"
}

fn is_refused_as_alike(source: Str) -> Bool {
  said = verdict(source)
  expect said == "ok" or said.contains("alike")
  said != "ok"
}

// Each of these runs what's in it exactly once.
table Setting | source: Str {
  branch_x    | `parallel { branch x { INNER } }`
  branch_y    | `parallel { branch y { INNER } }`
  for_x       | `for x in [1] { INNER }`
  for_y       | `for y in [1] { INNER }`
  parallel_z  | `parallel for zDEPTH in [1] { INNER }`
  for_z       | `for zDEPTH in [1] { INNER }`
  first_arm   | `if yes { INNER }`
  later_arm   | `if no { } else if yes { INNER }`
  last_arm    | `if no { } else { INNER }`
  repeated    | `repeat { INNER } until yes`
  looped      | `goDEPTH = yes while goDEPTH { goDEPTH = no INNER }`
  new_side    | `version v { INNER }`
}

const questions: List<Text> = [
  `ask a: text "Who?"`,
  "ask a :text # A comment.\n  \"Who?\"",
  `ask b: text "Who?"`,
  `ask a: text "Who else?"`,
  `ask a: text "Who?" by "Al"`,
  `ask a: text "Who?" by "Bo"`,
  `ask a: list "Who?"`,
  `ask a: one of ["Al"] "Who?"`,
  `ask a: one of [ "Al", ] "Who?"`,
  `ask a: one of ["Al", "Bo"] "Who?"`,
]

// Runs a procedure without checking it, and says whether the journal could only tell two of its
// requests apart by counting.
fn could_trade_answers(source: Str) -> Bool {
  procedure = parser.parse(source)
  var entries = List<Entry>()
  while machine.run(procedure, ledger.read(entries), Sides {}).history.open.first() is some(open) {
    answer: Answer = open.request.question?.kind.read("Al") else :done
    entries.push(Entry { subject: :step(open.request), answer, at: Moment.epoch() })
  }

  ledger.read(entries).steps.any(step => step.request.occurrence != 1)
}

test "two questions are refused just when they could trade answers" {
  for first in questions {
    for second in questions {
      source = "{first} {second}"
      expect is_refused_as_alike(source) == could_trade_answers(source)
    }
  }
}

test "wherever two copies of a question stand, they're refused just when they could trade answers" {
  var spots: List<List<Str>> = [[]]
  for outer in Setting.all {
    spots.push([outer.source])
    for inner in [Setting.branch_x, :for_z, :first_arm] { spots.push([inner.source, outer.source]) }
  }

  // The `if` hides the names that are set in it, which a later parallel branch couldn't change.
  placed = spots.map(spot => nested(questions[0], spot + [`if yes { INNER }`]))
  whole = each(`INNER`, `function f() { INNER } f()`)
  for first in placed {
    for second in placed {
      source = nested("{first} {second}", [whole])
      expect is_refused_as_alike(source) == could_trade_answers(source)
    }
  }
}

test "holes, choices and assignees are compared as written, but for layout" {
  written = [
    `a`,
    `b`,
    `1`,
    `2`,
    `yes`,
    `no`,
    `"a"`,
    `"{a}"`,
    `"1"`,
    `""`,
    `[a]`,
    `[a , b]`,
    `[[a] , b]`,
    `[[a , b]]`,
    `f( a )`,
    `f( b )`,
    `g( a )`,
    `count( a )`,
    `- a`,
    `not  a`,
    `a + b`,
    `a - b`,
    `b + a`,
    `a + b * a`,
    `( a + b ) * a`,
    `a [ b ]`,
  ]
  question = each(`ask x: text "{E}"`, `ask x: one of E "?"`, `ask x: text "?" by E`)
  for first in written {
    for second in written {
      tight = second.replace("  ", "\n").replace(" ", "")
      source = `function f(n) { } function g(n) { } a = 1 b = 1 `
        + "{question.replace("E", first)} {question.replace("E", tight)}"
      expect is_refused_as_alike(source) == (first == second)
    }
  }
}

test "questions are alike even if no run comes to both" {
  source = each(
    `if yes { ASK } else { ASK }`,
    `function unused() { ASK return 1 ASK }`,
    `for x in [1] { ASK } for x in [2] { ASK }`,
    `version v { ASK } version w { ASK }`,
    `ASK version v { } else { ASK }`,
    `version v { ASK } else { ASK } version w { ASK } else { ASK }`,
    `function f() { ASK ASK } version v { } else { f() }`,
    `ask x: text "a}" ask x: text "a\}"`,
  )
  expect is_refused_as_alike(source.replace("ASK", questions[0]))
}

data Within { version: Version, is_old: Bool }
type Version = u | v | w
type Nest = List<Within> where it.size <= 3
type Nests = List<Nest> where it.size <= 5

fn in_versions(nest: [Within]) -> Text {
  var source = copy questions[0]
  for within in nest {
    skipped = if within.is_old { `{ } else ` } else { "" }
    source = "version {within.version.name} {skipped}\{ {source} }"
  }

  source
}

fn is_allowed(first: [Within], second: [Within]) -> Bool {
  first.any(a => second.any(b => a.version == b.version and (a.is_old or b.is_old)))
}

test "a pair is allowed just within versions of one name, with one of them on its old side" {
  sides = Version.all.flat_map(version => [true, false].map(is_old => Within { version, is_old }))
  var nests: List<List<Within>> = [[]]
  for outer in sides {
    nests.push([outer])
    for inner in sides { nests.push([inner, outer]) }
  }

  for first in nests {
    for second in nests {
      expect is_refused_as_alike("{in_versions(first)} {in_versions(second)}")
        != is_allowed(first, second)
    }
  }
}

test "among several alike questions, every pair has to be allowed" (nests: Nests, shared: Within) {
  // Without a version that they all stand in, few would be.
  all = nests.map(nest => if nest.size == 2 { nest } else { nest + [shared] })
  var has_bad_pair = false
  for index, second in all {
    if all[..index].any(first => not is_allowed(first, second)) { has_bad_pair = true }
  }

  expect is_refused_as_alike(all.map(nest => in_versions(nest)).join("\n")) == has_bad_pair
}

test "one version's sides, other functions, rounds, repeated calls and errands aren't refused" {
  source = each(
    `version v { ASK } version v { } else { ASK ASK }`,
    `version v { ASK } else { version w { ASK } else { ASK } }`,
    `ASK function f() { ASK } function g() { ASK } f() f() g()`,
    `repeat { ASK } until a == "Al"`,
    `ask x: text "{1}" ask x: text "1"`,
    `do "Knock" do "Knock"`,
  )
  expect verdict(source.replace("ASK", questions[0])) == "ok"
}
