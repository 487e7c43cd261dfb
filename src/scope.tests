// Tests the check on names and calls by example. paths.tests compares it with a model.
import server/scenarios { CommandResult, run_command, write_file }
import ./main { refused, with_run }
import ./parser

fn verdict(source: Str) -> Text {
  check_names(parser.parse(source)) catch mistake { return mistake.message }
  "ok"
}

fn moved(statement: Str) -> Text {
  "version m \{ {statement} } version m \{ } else \{ {statement} } "
}

test "a name has to be set before it's read" {
  expect verdict(`x = 1 ask y: text "{x}?" say y`) == "ok"
  source = each(
    `say x`,
    `x = x`,
    `do "{x}"`,
    `do "a" by x`,
    `stop "{x}"`,
    `ask x: one of x "?"`,
    `ask x: text "{x}"`,
    `if no { } else if x { }`,
    `while x { x = no }`,
    `repeat { } until x`,
    `for x in x { }`,
    `say [1, -x]`,
    `say not 1 == x`,
  )
  expect verdict(source) == "`x` isn't set at this point"
}

test "a name has to be set on every path" {
  expect verdict(`if yes { x = 1 } else if no { x = 2 } else { x = 3 } say x`) == "ok"
  expect verdict(`repeat { ask x: yesno "?" } until x say x`) == "ok"
  source =
    each(`if yes { x = 1 }`, `if yes { } else { x = 1 }`, `while no { x = 1 }`, `for x in [] { }`)
  expect verdict("{source} say x") == "`x` isn't always set at this point"
}

test "calls are checked, and a function sees only its parameters" {
  expect verdict(`f(1) function f(x) { say x }`) == "ok"
  expect verdict(`x = 1 function f() { say x }`) == "`x` isn't set at this point"
  expect verdict(`say f(x) function f(x) { }`) == "`x` isn't set at this point"
  expect verdict(`f()`) == "there's no function named `f`"
  expect verdict(`say f(1, 2) function f(x) { }`) == "`f` takes 1 value, not 2"
  expect verdict(`function f() { } function f() { }`) == "there's already a function named `f`"
  expect verdict(`function f(a, a) { }`) == "two of the parameters have the same name"
  expect verdict(`return 1`) == "`return` can only leave a function, and not from a parallel branch"
}

test "a path that returns needn't set a name" {
  expect verdict(`function f() { if yes { x = 1 } else { return } say x }`) == "ok"
  expect verdict(`function f() { if yes { return } else { x = 1 } say x }`) == "ok"
  expect verdict(`function f() { if yes { x = 1 return } say x }`)
    == "`x` isn't always set at this point"
}

test "a path that stops needn't set a name" {
  stopping = each(
    `stop "No"`,
    `stop "No" say 1`,
    `repeat { stop "No" } until yes`,
    `version v { stop "No" } else { stop "Never" }`,
    `parallel { branch a { } branch b { stop "No" } }`,
  )
  expect verdict("if yes \{ x = 1 } else \{ {stopping} } say x") == "ok"
  expect verdict("{stopping} if yes \{ x = 1 } else \{ x = 2 } say x") == "ok"
  expect verdict(`parallel for n in [] { if yes { x = 1 } else { stop "No" } } collect x as xs`)
    == "ok"
}

test "a path that only might stop has to set a name" {
  doubtful = each(
    `if no { stop "No" }`,
    `while no { stop "No" }`,
    `for n in [] { stop "No" }`,
    `parallel for n in [] { stop "No" }`,
    `parallel { branch a { if no { stop "No" } } }`,
    `version v { stop "No" }`,
  )
  expect verdict("if yes \{ x = 1 } else \{ {doubtful} } say x")
    == "`x` isn't always set at this point"
}

test "what follows the end of every path is checked as if it could run" {
  (start, end) = (`function f() { return 0 `, ` say x }`)
  sound = each(
    `if yes { x = 1 } else { x = 2 }`,
    `if yes { x = 1 } else { return }`,
    `if yes { x = 1 return } else { x = 2 return }`,
  )
  expect verdict(start + sound + end) == "ok"
  expect verdict(start + end) == "`x` isn't set at this point"
  expect verdict(start + `if yes { x = 1 }` + end) == "`x` isn't always set at this point"
}

test "parallel branches can't affect each other" {
  expect verdict(`parallel { branch a { x = 1 } branch b { y = 2 } } say x + y`) == "ok"
  expect verdict(`parallel { branch a { x = 1 } branch b { say x } }`)
    == "`x` isn't set at this point"
  clash = each(
    `parallel { branch a { x = 1 } branch b { if no { x = 2 } } }`,
    `parallel { branch a { x = 1 } branch b { parallel for x in [] { } } }`,
    `parallel for y in [1] { x = y }`,
  )
  expect verdict("{clash} say x") == "`x` isn't always set at this point"
  expect verdict("x = 0 {clash}") == "`x` is set before this parallel branch, which can't change it"
}

test "a `parallel` can't collect a name that isn't set, name two branches alike or return" {
  expect verdict(`parallel for x in [] { } collect y as all`) == "`y` isn't set at this point"
  expect verdict(`parallel { branch a { } branch a { } }`) == "there's already a branch named `a`"
  expect verdict(`function f() { parallel for x in [] { return } }`)
    .starts_with("`return` can only")
}

test "a name counts as set if both sides of one version name set it" {
  source = each(
    moved(`x = 1`) + `say x`,
    moved(`x = 1 y = 2`) + `parallel for n in [x] { say x + y }`,
    `version m { x = 1 } do "a" version m { say x }`,
    `version m { stop "No" } version m { } else { x = 1 } say x`,
    `function f() { version m { x = 1 } version m { } else { return } say x }`,
    `stop "No" ` + moved(`x = 1`) + `say x`,
    `parallel for n in [1] { ` + moved(`x = 1`) + `} collect x as xs`,
    `version m { x = 1 } parallel { branch a { version m { } else { x = 2 } } } say x`,
    `parallel { branch a { version m { x = 1 } } branch b { version m { } else { x = 2 } } } say x`,
    `parallel { branch a { version m { stop "No" } } } version m { } else { x = 1 } say x`,
    `parallel { branch a { x = 1 } branch b { version m { x = 2 } } } version m { x = 3 } say x`,
    moved(`x = 1`) + `parallel for n in [1] { say x } collect n as x say x`,
  )
  expect verdict(source) == "ok"
}

test "a name doesn't count as set if that takes two version names, or a look inside a call" {
  source = each(
    `version m { x = 1 } version n { } else { x = 2 }`,
    `version m { x = 1 } version m { } else { y = 2 }`,
    "if yes \{ {moved(`x = 1`)} } else \{ {moved(`x = 1`).replace(" m ", " n ")} }",
    `version m { x = 1 } f() function f() { version m { } else { stop "No" } }`,
    `version m { x = 1 stop "No" } else { stop "Never" }`,
  )
  expect verdict("{source} say x") == "`x` isn't always set at this point"
}

test "a branch can only change a name that versions have set if nothing relies on that" {
  change = each(
    `x = 2`,
    `ask x: text "?"`,
    `for x in [] { }`,
    `parallel for x in [] { }`,
    `parallel for n in [] { } collect n as x`,
  )
  expect verdict(moved(`x = 1`) + "parallel \{ branch a \{ {change} } }") == "ok"
  relying = each(
    `parallel { branch a { CHANGE } branch b { say x } }`,
    `parallel { branch a { say x } branch b { CHANGE } }`,
    `parallel for i in [1, 2] { say x CHANGE }`,
    `parallel { branch a { if no { CHANGE } } } say x`,
    `parallel for x in [x] { } say x`,
  )
  expect verdict(moved(`x = 1`) + relying.replace("CHANGE", change))
    == "`x` is set before this parallel branch, which can't change it"
}

test "a branch may change a name that only versions have set, unless another reads it"
    with scenarios {
  source = """
    version m \{ fee = 20 }
    version m \{ } else \{ fee = 10 }
    parallel \{
      branch hall \{ fee = 30 do "Pay \{fee}" }
      branch keys \{ do "Return the keys" }
    }
    """
  stdout = """
    0 steps done. Next:
      4e9ef292  do  Pay 30
                    (in branch hall)
      74bde53c  do  Return the keys
                    (in branch keys)

    """
  with_run(source, () => {
    expect run_command("start p k") == CommandResult { stdout }
    write_file("p", source.replace("the keys", `the keys and {fee}`))
    expect run_command("check p")
      == refused(3, "p:4:17: `fee` is set before this parallel branch, which can't change it")
  })
}
