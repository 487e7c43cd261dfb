// Tests the limit on computing. test/runaway.sh tests that it comes soon enough.
import ./desk { Desk }
import ./templates { nested }

// `burn(n)` does a little over n million units of work. It looks in a huge list whose first item
// matches, which counts as much work but takes little time.
pub const helpers = """
  function burn(millions) \{
    huge = [] i = 0
    while i < 18 \{ huge = [huge, huge] i = i + 1 }
    while i < 18 + millions * 8 and 1 in [1, huge] \{ i = i + 1 }
  }
  function spin() \{ i = 0 while yes \{ burn(1) i = i + 1 } }

  """

const own_limit = "this goes over the limit on computing between steps"
const shared_limit = "this goes over the limit on computing that parallel branches share"

pub fn numbers(count: Int) -> Text {
  "[{List.filled_by(count, index => "{index + 1}").join(", ")}]"
}

// Each of these runs what's in it at least once.
const blocks = [
  `INNER`,
  `for xDEPTH in [1, 2] { INNER }`,
  `repeat { INNER } until yes`,
  `version vDEPTH { INNER } else { INNER }`,
  `parallel { branch a { INNER } branch b { INNER } }`,
  `parallel for xDEPTH in [1, 2, 3, 4, 5, 6] { INNER }`,
]

// The branches do this many millions before and after their first step.
type Millions = Int where 0 <= it <= 60
type Loads = List<(Millions, Millions)> where it.size <= 6

test "wherever computing runs away, it's a mistake, and the other branches go on" {
  endless = each(
    `spin()`,
    `twice(60)`,
    `fan(60)`,
    `if yes { i = 0 while yes { i = i + 1 parallel { branch a { burn(9) } } } }`,
  )
  source = helpers + """
    function twice(n) \{ burn(1) if n > 0 \{ twice(n - 1) twice(n - 1) } }
    function fan(n) \{ burn(1) if n > 0 \{ parallel for x in [1, 2] \{ fan(n - 1) } } }
    parallel \{
      branch before \{ burn(1) do "before" }
      branch away \{ {nested(endless, [each(blocks), each(blocks)])} do "never" }
      branch after \{ burn(25) do "after" do "last" }
    }
    """
  current = Desk(source, ["after"]).position()
  expect current.open.map(open => open.request.wording) == ["before", "last"]
  expect 0 < current.faults.size < 10
  expect current.faults.all(fault => [own_limit, shared_limit].has(fault.mistake.message))
}

test "the limit on computing is where README.md says" {
  expect Desk(helpers + `burn(47) do "a"`).next() == "a"
  expect Desk(helpers + `burn(48) do "a"`).next() == own_limit
}

test "each step starts the count of work again" {
  source = helpers + each(
    `for n in [1, 2, 3, 4] { burn(45) do "{n}" } burn(45) do "end"`,
    `for n in [1, 2, 3, 4] { parallel for x in [1] { do "{n}" burn(45) } burn(45) } do "end"`,
    `for n in [1, 2, 3, 4] { burn(45) parallel for x in [1] { burn(45) do "{n}" } } do "end"`,
    `parallel for n in [1, 2, 3, 4] { do "{n}" burn(45) } burn(45) do "end"`,
  )
  expect Desk(source, ["1", "2", "3", "4"]).next() == "end"
}

test "a branch keeps its share however many others run away" {
  source =
    helpers + "parallel for n in {numbers(20)} \{ if n < 20 \{ spin() } burn(4) do \"last\" }"
  expect Set.of(Desk(source).next().split_text("; ").map(part => "{part}")).keys()
    == ["last", own_limit, shared_limit]
}

test "a branch has the whole limit if only one other runs away" {
  source = helpers
    + "parallel for n in {numbers(20)} \{ "
    + `if n == 1 { spin() } if n == 20 { burn(45) do "last" } }`
  expect Desk(source).next() == "last; {own_limit}"
}

test "a runaway in a recursion doesn't hold back the branches beside it" {
  source = helpers + """
    function visit(depth) \{
      parallel for n in [1, 2] \{
        if n == 2 \{ do "\{depth}" } else if depth == 3 \{ spin() } else \{ visit(depth + 1) }
      }
    }
    visit(1)
    """
  expect Desk(source).next() == "3; 2; 1; {own_limit}"
}

test "a branch with a completed step leaves the shared limit to the others" {
  source = helpers + `parallel for n in [1, 2, 3, 4] { burn(40) do "{n}" }`
  expect Desk(source).next() == "1; 2; {shared_limit}"
  expect Desk(source, ["2"]).next() == "1; 3; {shared_limit}"
  expect Desk(source, ["2", "3", "4", "1"]).next() == ""
}

test "a step in an earlier loop over the same items doesn't let a branch off the shared limit" {
  source =
    helpers + `parallel for n in [1, 2, 3] { do "{n}" } parallel for n in [1, 2, 3] { spin() }`

  // The first leaves less than half of the pool. The others stop at one point, which is named once.
  expect Desk(source, ["1", "2", "3"]).next() == "{own_limit}; {shared_limit}"
}

test "whatever the branches compute, doing one step never withdraws another" (
  loads: Loads,
  order: [u8],
) {
  var branches = ""
  for index, (before, after) in loads {
    branches.add("branch b{index} \{ parallel for n in [1, 2] \{ ")
    branches.add("burn({before}) do \"{index} \{n}\" burn({after}) } do \"{index}\" } ")
  }

  source = helpers + "parallel \{ {branches}}"
  var desk = Desk(source)
  for choice in order {
    listed = desk.position().open.map(open => open.request)
    if listed.is_empty() { break }
    chosen = listed[choice % listed.size]
    desk.complete(chosen.wording)
    remaining = desk.position().open.map(open => open.request)
    expect listed.all(request => request == chosen or remaining.has(request))
  }
}

test "new sides that run away don't strand a branch beside them" {
  before = helpers + `parallel for n in [1, 2, 3, 4] { if n == 4 { burn(45) do "a" do "b" } EDIT }`
  desk = Desk(before.replace("EDIT", ""), ["a"])
  expect desk.under(before.replace("EDIT", `version v { spin() }`))
    .next()
    .starts_with("b; {own_limit}")
}

test "declaring an edit doesn't take a run over the limit" {
  declarations = `version v { } version w { } `.repeat(100)
  counting = `burn(47) i = 0 while i < 5000 { EDIT i = i + 1 } do "a" do "b"`
  desk = Desk(helpers + counting.replace("EDIT", ""), ["a"])
  expect desk.under(helpers + counting.replace("EDIT", declarations)).next() == "b"
}

test "an endless old side is named in a disagreement, unless the new side fits" {
  source = helpers + `version v { } else { spin() } do "a" do "b"`
  expect Desk(`do "z"`, ["z"]).under(source).next() == "step 1 isn't [{own_limit}]"
  expect Desk(`do "a"`, ["a"]).under(source).next() == "b"
}

test "a correction leaves a completed step done when branches beside it run away" {
  source = helpers
    + `ask x: text "X?" parallel for n in [1, 2, 3, 4] { `
    + `if n < 4 and x != "a" { spin() } burn(40) if x != "c" { do "{n}" } }`
  var desk = Desk(source, ["X?=a", "1", "2", "3", "4"])
  desk.correct(1, "b")
  expect desk.state() == "[1, 5] {own_limit}; {shared_limit}"
  desk.correct(1, "c")
  expect desk.state() == "[1] {own_limit}; {shared_limit}"
  desk.correct(1, "b")
  expect desk.state() == "[1, 5] {own_limit}; {shared_limit}"
  desk.correct(1, "a")
  expect desk.state() == "[1, 2, 3, 4, 5]"
}

test "a step that's set aside doesn't let its branch off the shared limit" {
  source = helpers + `ask x: text "X?" parallel for n in [1, 2, 3] { burn(40) do "{x}{n}" }`
  var desk = Desk(source, ["X?=a", "a1", "a2", "a3"])
  desk.correct(1, "b")
  expect desk.state() == "[1] b1; b2; {shared_limit}"
}

test "a step that now waits for a crowded-out branch is set aside, and doesn't disagree" {
  source = helpers
    + `ask x: text "X?" `
    + `parallel for n in [1, 2, 3, 4] { if x == "a" or n == 4 { do "{n}" } else { burn(40) } } do "end"`
  var desk = Desk(source, ["X?=a", "1", "2", "3", "4", "end"])
  desk.correct(1, "b")
  expect desk.state() == "[1, 5] {shared_limit}"
}
