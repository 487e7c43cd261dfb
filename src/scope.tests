import ./parser

fn verdict(source: Str) -> Text {
  check_names(parser.parse(source)) catch mistake { return mistake.message }
  "ok"
}

test "a name has to be set before it's read" {
  expect verdict(`x = 1 ask y: text "{x}?" say y`) == "ok"
  source = each(
    `say x`,
    `x = x`,
    `do "{x}"`,
    `do "a" by x`,
    `ask x: one of x "?"`,
    `ask x: text "{x}"`,
    `if no { } else if x { }`,
    `while x { x = no }`,
    `repeat { } until x`,
    `for x in x { }`,
    `say [1, -x]`,
    `say not 1 == x`,
  )
  expect verdict(source) == "`x` isn't set at this point"
}

test "a name has to be set on every path" {
  expect verdict(`if yes { x = 1 } else if no { x = 2 } else { x = 3 } say x`) == "ok"
  expect verdict(`repeat { ask x: yesno "?" } until x say x`) == "ok"
  source =
    each(`if yes { x = 1 }`, `if yes { } else { x = 1 }`, `while no { x = 1 }`, `for x in [] { }`)
  expect verdict("{source} say x") == "`x` isn't always set at this point"
}

test "calls are checked, and a function sees only its parameters" {
  expect verdict(`f(1) function f(x) { say x }`) == "ok"
  expect verdict(`x = 1 function f() { say x }`) == "`x` isn't set at this point"
  expect verdict(`say f(x) function f(x) { }`) == "`x` isn't set at this point"
  expect verdict(`f()`) == "there's no function named `f`"
  expect verdict(`say f(1, 2) function f(x) { }`) == "`f` takes 1 value, not 2"
  expect verdict(`function f() { } function f() { }`) == "there's already a function named `f`"
  expect verdict(`function f(a, a) { }`) == "two of the parameters have the same name"
  expect verdict(`return 1`) == "`return` can only leave a function"
}

test "a path that returns needn't set a name" {
  expect verdict(`function f() { if yes { x = 1 } else { return } say x }`) == "ok"
  expect verdict(`function f() { if yes { return } else { x = 1 } say x }`) == "ok"
  expect verdict(`function f() { if yes { x = 1 return } say x }`)
    == "`x` isn't always set at this point"
}
