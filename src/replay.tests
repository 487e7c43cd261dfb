import ./rehearsal { complete, next }

test "layout, comments and anything that's still ahead can be edited freely" {
  entries = complete(`do "a" do "b" do "c"`, ["a", "b"])
  expect next("# New\n\nx = \"b\"\ndo \"a\"\nsay 1\ndo \"\{x}\"\ndo \"z\"", entries) == "z"
}

test "an edit to what's been done is found at the first entry that doesn't fit" {
  entries = complete(`do "a" do "b" do "c" do "d"`, ["a", "b", "c"])
  expect next(`do "a" do "new" do "b" do "c"`, entries) == "entry 1 isn't [new]"
  expect next(`do "a" do "c" do "d"`, entries) == "entry 1 isn't [c]"
  expect next(`do "a" do "c" do "b"`, entries) == "entry 1 isn't [c]"
  expect next(`do "A" do "b" do "C"`, entries) == "entry 0 isn't [A]"
  expect next(`do "a" do "b"`, entries) == "entry 2 isn't []"
  expect next(`do "a" say 1 / 0 do "b" do "c"`, entries) == "entry 1 isn't [this divides by 0]"
}

test "a question that changed in any way doesn't get the old answer" {
  entries = complete(`ask x: one of ["a", "b"] "Which?" by "Al"`, ["Which?=a"])
  edited = each(
    `ask y: one of ["a", "b"] "Which?" by "Al"`,
    `ask x: one of ["a", "c"] "Which?" by "Al"`,
    `ask x: text "Which?" by "Al"`,
    `ask x: one of ["a", "b"] "Which not?" by "Al"`,
    `ask x: one of ["a", "b"] "Which?" by "Bo"`,
    `do "Which?" by "Al"`,
  )
  expect next(edited, entries).starts_with("entry 0 isn't [Which")
}

test "questions that are worded alike don't trade answers" {
  entries = complete(`ask chair: text "Who?" ask clerk: text "Who?"`, ["Who?=Al", "Who?=Bo"])
  expect next(`ask clerk: text "Who?" ask chair: text "Who?"`, entries) == "entry 0 isn't [Who?]"
}

test "a loop's items keep their answers" {
  body = `{ ask size: text "Size?" }`
  entries = complete(`for who in ["Al", "Bo"] ` + body, ["Size?=S"])
  expect next(`for who in ["Bo", "Al"] ` + body, entries) == "entry 0 isn't [Size?]"
  expect next(`for who in ["Al", "Cy", "Bo"] ` + body, entries) == "Size?"
}

test "swapping two calls doesn't swap their answers" {
  helper = ` function measure(who) { ask size: text "Size?" }`
  entries = complete(`measure("Al") measure("Bo")` + helper, ["Size?=S"])
  expect next(`measure("Bo") measure("Al")` + helper, entries) == "entry 0 isn't [Size?]"
}
