import ./parser

fn verdict(source: Str) -> Text {
  check_names(parser.parse(source)) catch mistake { return mistake.message }
  "ok"
}

test "a name has to be set before it's read" {
  expect verdict(`x = 1 ask y: text "{x}?" say y`) == "ok"
  source = each(
    `say x`,
    `x = x`,
    `do "{x}"`,
    `do "a" by x`,
    `ask x: one of x "?"`,
    `ask x: text "{x}"`,
    `if no { } else if x { }`,
    `while x { x = no }`,
    `repeat { } until x`,
    `for x in x { }`,
    `say [1, -x]`,
    `say not 1 == x`,
  )
  expect verdict(source) == "`x` isn't set at this point"
}

test "a name has to be set on every path" {
  expect verdict(`if yes { x = 1 } else if no { x = 2 } else { x = 3 } say x`) == "ok"
  expect verdict(`repeat { ask x: yesno "?" } until x say x`) == "ok"
  source =
    each(`if yes { x = 1 }`, `if yes { } else { x = 1 }`, `while no { x = 1 }`, `for x in [] { }`)
  expect verdict("{source} say x") == "`x` isn't always set at this point"
}
