// Tests which edits a journal still fits, and replays of parallel branches.
import server/scenarios { read_file, run_command, write_file }
import ./desk { Desk }
import ./main { code_of, dues, refused, with_run }
import ./templates { nested }

pub const forked =
  `do "go" parallel { branch a { do "a1" do "a2" } branch b { do "b1" do "b2" } } do "end"`

// Each kind of statement that can run what's in it more than once, beside other steps.
const fans = [
  `for x in [1, 2] { INNER }`,
  `parallel { branch a { INNER } branch b { INNER } }`,
  `parallel { branch a { do "a" } branch b { INNER } branch c { INNER } branch d { do "d" } }`,
  `parallel for x in [n, n + 1] { INNER y = x } collect y as ys`,
]

test "layout, comments and anything that's still ahead can be edited freely" {
  desk = Desk(`do "a" do "b" do "c"`, ["a", "b"])
  expect desk.under("# New\n\nx = \"b\"\ndo \"a\"\nsay 1\ndo \"\{x}\"\ndo \"z\"").next() == "z"
}

test "an edit to what's been done is found at the first step that doesn't fit" {
  desk = Desk(`do "a" do "b" do "c" do "d"`, ["a", "b", "c"])
  expect desk.under(`do "a" do "new" do "b" do "c"`).next() == "step 2 isn't [new]"
  expect desk.under(`do "a" do "c" do "d"`).next() == "step 2 isn't [c]"
  expect desk.under(`do "a" do "c" do "b"`).next() == "step 2 isn't [c]"
  expect desk.under(`do "A" do "b" do "C"`).next() == "step 1 isn't [A]"
  expect desk.under(`do "a" do "b"`).next() == "step 3 isn't []"
  expect desk.under(`do "a" say 1 / 0 do "b" do "c"`).next() == "step 2 isn't [this divides by 0]"
}

test "a question that changed in any way doesn't get the old answer" {
  desk = Desk(`ask x: one of ["a", "b"] "Which?" by "Al"`, ["Which?=a"])
  edited = each(
    `ask y: one of ["a", "b"] "Which?" by "Al"`,
    `ask x: one of ["a", "c"] "Which?" by "Al"`,
    `ask x: text "Which?" by "Al"`,
    `ask x: one of ["a", "b"] "Which not?" by "Al"`,
    `ask x: one of ["a", "b"] "Which?" by "Bo"`,
    `do "Which?" by "Al"`,
  )
  expect desk.under(edited).next().starts_with("step 1 isn't [Which")
}

test "questions that are worded alike don't trade answers" {
  desk = Desk(`ask chair: text "Who?" ask clerk: text "Who?"`, ["Who?=Al", "Who?=Bo"])
  expect desk.under(`ask clerk: text "Who?" ask chair: text "Who?"`).next() == "step 1 isn't [Who?]"
}

test "a loop's items keep their answers" {
  body = `{ ask size: text "Size?" }`
  desk = Desk(`for who in ["Al", "Bo"] ` + body, ["Size?=S"])
  expect desk.under(`for who in ["Bo", "Al"] ` + body).next() == "step 1 isn't [Size?]"
  expect desk.under(`for who in ["Al", "Cy", "Bo"] ` + body).next() == "Size?"
}

test "swapping two calls doesn't swap their answers" {
  helper = ` function measure(who) { ask size: text "Size?" }`
  desk = Desk(`measure("Al") measure("Bo")` + helper, ["Size?=S"])
  expect desk.under(`measure("Bo") measure("Al")` + helper).next() == "step 1 isn't [Size?]"
}

test "a disagreement is the first in the journal, and is explained from its own branch" {
  desk = Desk(forked, ["go", "b1", "a1"])
  expect desk.under(forked.replace("1", "0")).next() == "step 2 isn't [b0]"
}

test "a disagreement is named, and the journal is untouched" with scenarios {
  message = """
    the procedure and the journal first disagree at step 1.
    j:2 records:
      do  Find the ledger
          (by Ann)
    but p:2:1 is waiting for:
      do  Burn the ledger
          (by Ann)
    The journal is untouched. Undo the edit, or declare it and keep the old steps:
      version NAME \{ new steps } else \{ old steps }
    """
  with_run(dues, () => {
    expect run_command("done p j {code_of("ledger")}").exit_code == 0
    (code, before) = (code_of("dues?"), read_file("j"))
    write_file("p", dues.replace("Find", "Burn"))
    expect run_command("next p j") == refused(4, message)
    expect run_command("answer p j {code} 5") == refused(4, message)
    expect read_file("j") == before
  })
}

test "a disagreement tells rounds apart, and says if the procedure ends, stops or goes wrong"
    with scenarios {
  with_run(`do "Knock" do "Knock"`, () => {
    for _ in 0..2 {
      expect run_command("done p j {code_of("Knock")}").exit_code == 0
    }

    (rest, instead) = each(
      ("", "the procedure has finished by then."),
      ("say 1 / 0", "the procedure stops at p:1:16: this divides by 0"),
      (`stop "Nobody home" do "Knock"`, "the run is stopped at p:1:12: Nobody home"),
    )
    write_file("p", `do "Knock" ` + rest)
    expect run_command("next p j").stderr
      .contains("step 2.\nj:3 records:\n  do  Knock\n      (round 2)\nbut {instead}\nThe journal")
  })
}

test "branches go on in any order, and the step after them waits for all" {
  expect Desk(forked, ["go"]).next() == "a1; b1"
  expect Desk(forked, ["go", "b1", "a1", "b2"]).next() == "a2"
  expect Desk(forked, ["go", "b1", "a1", "b2", "a2"]).next() == "end"
}

test "branches can be reordered, and added until the run has gone past them" {
  edited = `do "go" parallel { branch c { do "c" } branch b { do "b1" do "b2" } `
    + `branch a { do "a1" do "a2" } } do "end"`
  expect Desk(forked, ["go", "a1", "b1"]).under(edited).next() == "c; b2; a2"
  expect Desk(forked, ["go", "a1", "b1", "a2", "b2", "end"]).under(edited).next()
    == "step 6 isn't [c]"
}

test "answers are collected in the order of the items" {
  source = `parallel for x in [1, 2, 1] { ask y: text "{x}?" } collect y as all say all`
  expect Desk(source, ["2?=b", "1?=a", "1?=c"]).next() == "a, b, c"
  expect Desk(`parallel for x in [] { } collect x as all say count(all)`).next() == "0"
}

test "a mistake in one branch doesn't hold up another" {
  source = `parallel for x in [0, 1] { do "{1 / x}" } do "end"`
  expect Desk(source).next() == "1; this divides by 0"
  expect Desk(source, ["1"]).next() == "this divides by 0"
  expect Desk(`function f() { parallel { branch a { f() } } } ` + each(`f()`, `if yes { f() }`))
      .next()
    == "calls are nested too deeply here"
}

test "a function that calls itself forever in two branches is a mistake too" {
  runaway = `function brief(group) { parallel for part in ["a", "b"] { brief(group) } } `
  expect Desk(runaway + `brief("club")`).next().ends_with("calls are nested too deeply here")
  expect Desk(runaway + `version mended { do "Brief" } else { brief("club") }`).next() == "Brief"
}

test "however a recursion fans out, it's reported, and the branches around it go on" {
  functions = nested("g(n + 1)", [each(fans), `function f(n) { INNER } `])
    + nested("f(n)", [each(fans), `function g(n) { INNER } `])
  source = functions + `parallel for n in [0, 1] { if n == 0 { f(n) } do "other" }`
  faults = Desk(source, ["other"]).position().faults
  expect Set.of(faults.map(fault => fault.mistake.message)).keys()
    == ["calls are nested too deeply here"]
}

test "a completed step in a recursion still fits when a branch beside it runs away" {
  source = """
    function visit(depth) \{
      parallel for part in ["a", "b"] \{
        if depth == 1 \{ visit(2) } else \{ check(part) }
      }
    }
    function check(part) \{ ask ok: yesno "\{part}?" if ok \{ do "Go on" } else \{ spin() } }
    function spin() \{ spin() }
    visit(1)
    """
  expect Desk(source, ["b?=yes", "a?=no"]).next()
    == "Go on; a?; b?; calls are nested too deeply here"
}

test "a step after the branches has to follow all of them in the journal" {
  source = `parallel { branch a { do "a" } branch b { do "b" } } do "end"`
  desk = Desk(source, each(["a", "b", "end"], ["b", "a", "end"]))
  late = desk.run().ledger.steps[1].request.wording
  var lines = desk.saved.split('\n').list()
  lines.swap(2, 3)
  expect Desk { source, saved: lines.join("\n") }.next() == "step 2 isn't [{late}]"
}

test "a replay lists its steps in the journal's order, however the branches took turns" {
  steps = ["go", "b1", "a1", "a2", "b2", "end"]
  count = each(0..=6)
  expect Desk(forked, steps[..count]).position().done == List.filled_by(count, index => index)
}
