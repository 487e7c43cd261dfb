fn only_action(source: Str) -> Action {
  [statement] = parse(source).body else panic("expected one statement")
  statement.action
}

fn complaint(source: Str) -> Text {
  _ = parse(source) catch mistake { return "{mistake.at}: {mistake.message}" }
  "none"
}

test "each kind of statement is read" {
  expect only_action(`do "Sweep"  # with a broom`) is :errand(Prompt { assignee: none, .. })
  expect only_action(`do "Sweep" by "Ann"`) is :errand(Prompt { assignee: some(_), .. })
  expect only_action(`ask dues: number "How much?"`) is :ask("dues", :number, _)
  expect only_action(`ask bank: one of ["A", "B"] "Which?"`) is :ask("bank", :one_of(_), _)
  expect only_action(`say "# is no comment here"`) is :say(_)
  expect only_action(`done = no`) is :set("done", _)
  expect only_action(`while yes { }`) is :while_loop(_, [])
  expect only_action(`repeat { do "Call" } until yes`) is :repeat_loop([_], _)
  expect only_action(`for key in keys { do "a" do "b" }`) is :for_loop(Each { body: [_, _], .. })
  expect only_action(`if a { } else if b { } else { do "c" }`) is :choose([_, _], [_])
}

test "a mistake in a statement says where it is" {
  expect complaint(`do Sweep`) == "3: expected text in quotes"
  expect complaint(`ask "Who?"`) == "4: expected a name for the answer"
  expect complaint(`ask x: date "When?"`)
    == "7: expected `text`, `number`, `yesno`, `list` or `one of`"
  expect complaint(`if a { do "b"`) == "5: this `\{` is never closed"
  expect complaint(`repeat { }`) == "10: expected `until`"
  expect complaint(`}`) == "0: expected a statement"
  expect complaint(`Do "a"`) == "0: expected a statement, such as `do`, `ask` or `Do = …`"
}

test "`stop` needs a reason in quotes, and can still be a name" {
  expect only_action(`stop "No {x}"`) is :stop([:literal("No "), :hole(_)])
  expect complaint(each(`stop`, `stop}`)) == "4: expected text in quotes"
  expect complaint(each(`stop why`, `stop 1`, `stop do "a"`)) == "5: expected text in quotes"
  expect only_action(`stop = stop`) is :set("stop", _)
  expect only_action(`stop("a")`) is :call(_)
  expect only_action(`ask stop: yesno "Stop?"`) is :ask("stop", _, _)
}

test "deep nesting is a mistake like any other" {
  source = each("if a \{".repeat(5000), "x = " + "(".repeat(5000))
  expect complaint(source).ends_with("this is nested too deeply")
}

// There's one for each way that a statement can start or end.
const statements: List<Text> = [
  `do "a"`,
  `do "a" by x`,
  `ask x: text "a"`,
  `say x`,
  `say 1`,
  `x = f()`,
  `x = [1]`,
  `byline = yes`,
  `inside = no`,
  `f()`,
  `f(x)`,
  `if x { }`,
  `if x { } else { }`,
  `while x { }`,
  `repeat { } until x`,
  `for x in x { }`,
  `parallel { }`,
  `parallel for x in x { }`,
  `parallel for x in x { } collect x as y`,
  `version v { }`,
  `version v { } else { }`,
  `return`,
  `return x`,
  `return f()`,
  `stop "a"`,
  `stop = 1`,
]

fn body_of(lines: Str) -> List<Statement> { parse("function f() \{{lines}}").functions["f"].body }

test "a statement means the same whatever statement is on the next line" {
  line_break = each("\n", "\r\n", "\r", " \t\n\n  ", "# Skip it.\n", "\n# Skip it.\n")
  for first in statements {
    for second in statements {
      margin = " ".repeat(first.size + line_break.size)
      expect body_of(first + line_break + second) == body_of(first) + body_of(margin + second)
    }
  }
}

test "a `return`'s value has to begin on its line, but may go on" {
  source = each("return\t1", "return(1)", "return 1 +\n2", "return 1\n+ 2", "return [\n]")
  expect only_action(source) is :leave(some(_))
  expect complaint("return\n1") == "7: expected a statement"
  expect complaint(`return do "a"`) == "7: expected a value, not the keyword `do`"
}
