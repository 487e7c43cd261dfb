// Tests what each statement does, and the mistakes that show as a procedure runs.
import server/scenarios { CommandResult, run_command, write_file }
import ./desk { play }
import ./main { code_of, dues, with_run, with_steps }

const too_large = "this value is over the limit on size"
const too_deep = "this list is over the limit on depth"

test "answers steer the procedure" {
  source =
    `ask n: number "How many?" if n > 5 { do "many" } else if n > 0 { do "{n}" } else { do "0" }`
  expect play(source, ["9"]) == "How many?; many"
  expect play(source, ["2"]) == "How many?; 2"
  expect play(source, ["-1"]) == "How many?; 0"
  expect play(`ask n: one of [1, 2] "Which?" say n + "!"`, ["2"]) == "Which?; 2!"
}

test "each round of a loop is a request of its own" {
  expect play(`repeat { do "Call" ask ok: yesno "Ok?" } until ok`, ["no", "yes"])
    == "Call; Ok?; Call; Ok?"
  expect play(`n = 0 while n < 3 { do "Knock" n = n + 1 }`) == "Knock; Knock; Knock"
  expect play(`ask all: list "Who?" for who in all { do "Thank {who}" }`, ["Al, Bo, Al"])
    == "Who?; Thank Al; Thank Bo; Thank Al"
}

test "`and` and `or` stop as soon as they know" {
  expect play(`say no and 1 / 0 == 1 say no or yes or 1 / 0 == 1 say yes and not yes`)
    == "no; yes; no"
}

test "a function can wait in the middle of an expression" {
  source = `function cost(item) { ask n: number "{item}?" return n } say cost("a") + cost("b")`
  expect play(source, ["3", "4"]) == "a?; b?; 7"
}

test "`return` leaves a function's loops" {
  source = """
    function pick(all) \{ for who in all \{ ask ok: yesno "\{who}?" if ok \{ return who } } }
    do "Thank \{pick(["Al", "Bo", "Cy"])}"
    """
  expect play(source, ["no", "yes"]) == "Al?; Bo?; Thank Bo"
  expect play(source, ["no", "no", "no"]) == "Al?; Bo?; Cy?; `pick` didn't return a value"
}

test "what's on the line after a `return` doesn't run" with scenarios {
  source = """
    function order() \{ do "Order food" return 1 }
    function party() \{
      do "Ask for the hall"
      return
      order()
    }
    function posters() \{
      return  # Not this year.
      do "Print the posters"
    }
    function fee() \{
      return 10 +
        20
    }
    party()
    posters()
    do "Pay \{fee()}"
    """
  with_steps(each(source.replace(`do "Print the posters"`, ""), source), ["the hall"], () => {
    expect run_command("next p j")
      == CommandResult { stdout: "1 step done. Next:\n  68bb1559  do  Pay 30\n" }
  })
}

test "a mistake stops the procedure where it is" {
  expect play(`do "a" if 1 { } do "b"`) == "a; expected a yes or no, but this is a number"
  expect play(`for x in "ab" { }`) == "expected a list, but this is text"
  expect play(`say -"a"`) == "expected a number, but this is text"
  expect play(`ask x: one of [] "Which?"`) == "there's nothing to choose from"
}

test "comparing an answer with another kind of value is a mistake" with scenarios {
  with_run("ask ok: yesno \"Paid?\"\nif ok == \"yes\" \{ do \"Send the receipt\" }", () => {
    expect run_command("answer p j {code_of("Paid?")} yes").exit_code == 3
    expect run_command("next p j") == CommandResult {
      exit_code: 3,
      stdout: "Stuck after 1 step.\n",
      stderr: "baton: p:2:4: `==` doesn't work on a yes or no and text\n",
    }
  })
}

test "looking for an answer in a list of another kind is a mistake" with scenarios {
  signers = """
    ask n: one of [1, 2] "How many signers?"
    parallel \{
      branch bank \{ if n in [1, 2] \{ do "Tell the bank" } else \{ do "Close the account" } }
      branch union \{ do "Tell the union: \{n in []}, \{n in [2, "1"]}, \{[n] == [1]}" }
    }
    """
  stdout = """
    1 step done. Next:
      9e2f5f1c  do  Tell the union: no, yes, no
                    (in branch union)

    """
  with_run(signers, () => {
    expect run_command("answer p j {code_of("signers?")} 1").exit_code == 3
    expect run_command("next p j") == CommandResult {
      exit_code: 3,
      stdout,
      stderr: "baton: p:3:20: `in` doesn't work on text and a list with no item of that kind\n",
    }
  })
}

test "a function can call itself, but not forever" {
  expect play(`function f(n) { if n > 0 { f(n - 1) do "{n}" } } f(count([7, 7]))`) == "1; 2"
  body = each("f()", "return {"[".repeat(90)}f(){"]".repeat(90)}")
  expect play("function f() \{ {body} } f()") == "calls are nested too deeply here"
}

test "a loop that goes in circles without a step is a mistake" {
  circle = each(
    `while yes { }`,
    `repeat { say "again" } until no`,
    `i = -500 while i < 500 { i = (i + 1) % 97 }`,
    `i = 0 while yes { if i < 500 { i = i + 1 } }`,
    `while yes { if no { do "never" } parallel for x in [1] { } }`,
  )
  expect play("do \"a\" {circle} do \"b\"").ends_with("; this loop never ends")
}

test "a loop that gets somewhere isn't taken for one that goes in circles" {
  expect play(`i = 0 while i < 1000 { i = i + 1 } say i`) == "1000"
  expect play(`xs = [] while count(xs) < 300 { xs = xs + [0] } say count(xs)`) == "300"

  // Its names stay the same here, but each round has a step.
  replies = List.filled(200, "no"[..]) + ["yes"]
  expect play(`repeat { ask ok: yesno "Ok?" } until ok say "end"`, replies).ends_with("Ok?; end")
}

test "a value that keeps doubling is a mistake" {
  doubling = each(
    `x = "-" while yes { x = x + x }`,
    `x = "-" while yes { x = "{x}{x}" }`,
    `x = ["-"] while yes { x = x + x }`,
    `x = [] while yes { x = [x, x] }`,
    `x = [] while yes { parallel for n in [1, 2] { y = x } collect y as x }`,
  )
  expect play(doubling) == too_large
}

test "a list that's nested ever deeper is a mistake" {
  wrap = each(`xs = [xs]`, `xs = [1] + [xs]`, `parallel for n in [1] { y = xs } collect y as xs`)
  expect play("xs = [] i = 0 while i < 2000 \{ {wrap} i = i + 1 } say i") == too_deep
}

test "a value can be just as large and deep as the limits" {
  large = `s = "1234567890" for n in [1, 2, 3, 4, 5, 6] { s = "{s}{s}{s}{s}{s}" s = s + s } `
  expect play(large + `say "ok" s = s + "!"`) == "ok; {too_large}"
  expect play(large + `say "ok" do "{s}!"`) == "ok; {too_large}"

  deep = `function f(a) { } xs = [7] i = 1 while i < 1000 { xs = [xs] i = i + 1 } `
  expect play(deep + `f(xs) say xs say xs == xs + [] xs = [xs]`) == "7; yes; {too_deep}"
}

test "a value that outgrows its limit is located" with scenarios {
  with_run(dues, () => {
    write_file(
      "p",
      `line = "-" i = 0 while i < 60 { line = line + line i = i + 1 } do "Draw {line}"`,
    )
    expect run_command("start p k") == CommandResult {
      exit_code: 3,
      stdout: "Stuck after 0 steps.\n",
      stderr: "baton: p:1:40: this value is over the limit on size\n",
    }
  })
}
