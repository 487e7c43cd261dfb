import ./rehearsal { complete, next }

const original = `do "a" do "old" do "c" do "d"`
const revised = `do "a" version v { do "new" } else { do "old" } do "c" do "d"`

test "a run that has gone past a version keeps its old side" {
  expect next(revised, complete(original, ["a", "old"])) == "c"
  inserted = `version v { do "new" } do "a" do "old" do "c"`
  expect next(inserted, complete(original, ["a"])) == "old"
}

test "a run that hasn't takes its new side" {
  expect next(revised, complete(original, ["a"])) == "new"
  expect next(revised, complete(revised, ["a", "new"])) == "c"
}

test "a side is remembered even if both would fit" {
  source = `version v { fee = 20 } else { fee = 10 } do "a" do "b" do "Pay {fee}"`
  expect next(source, complete(source, ["a", "b"])) == "Pay 20"
  entries = complete(source, ["b"], after: complete(original, ["a"]))
  expect next(source, entries) == "Pay 10"

  // Moving the version ahead of the run doesn't change its side.
  expect next(`do "a" do "b" version v { do "new" } else { do "old" }`, entries) == "old"
}

test "an errand that a version moves is done once" {
  moved = `version v { } else { do "a" } do "b" version v { do "a" } do "end"`
  expect next(moved, complete(moved, ["b"], after: complete(`do "a" do "b"`, ["a"]))) == "end"
  expect next(moved, complete(moved, ["b", "a"])) == "end"
}

test "progress in one branch doesn't count as passing a version in another" {
  before = `parallel { branch x { do "x" } branch y { do "y" } } do "z" do "end"`
  after = before.replace(`do "x"`, `do "x" version v { do "new" }`)
  expect next(after, complete(before, ["x", "y"])) == "new"
  expect next(after, complete(before, ["x", "y", "z"])) == "end"
}

test "every branch takes the same side" {
  entries = complete(`parallel for n in [1, 2] { do "old {n}" }`, ["old 2"])
  expect next(`parallel for n in [1, 2] { version v { do "new" } else { do "old {n}" } }`, entries)
    == "old 1"
}

test "a version can revise another" {
  twice = revised.replace(`do "new"`, `version w { do "newer" } else { do "new" }`)
  expect next(twice, complete(original, ["a"])) == "newer"
  expect next(twice, complete(original, ["a", "old"])) == "c"
  expect next(twice, complete(revised, ["a", "new"])) == "c"
}

test "a version can be declared after a run has followed its new side" {
  expect next(revised, complete(original.replace("old", "new"), ["a", "new", "c"])) == "d"
}

test "that isn't spoiled by another version whose new side starts alike" {
  source = `version w { do "a" } version v { do "a" do "b" } do "c"`
  expect next(source, complete(`do "a" do "b" do "c"`, ["a", "b"])) == "c"
}

test "several versions can be declared late, if each lets more of the history fit" {
  source = `version v { do "a" } else { do "x" } version w { do "b" } do "c"`
  expect next(source, complete(`do "a" do "b" do "c"`, ["a", "b"])) == "c"
}

test "those aren't spoiled by a version whose new side starts alike, either" {
  source = `version w { do "a" } version v { do "a" do "b" } version u { do "c" } do "d"`
  expect next(source, complete(`do "a" do "b" do "c" do "d"`, ["a", "b", "c"])) == "d"
}

test "late edits that only fit together need one name" {
  entries = complete(`do "c" do "d"`, ["c"])
  source = `version v { } else { do "a" } version w { } else { do "b" } do "c" do "d"`
  expect next(source, entries) == "entry 0 isn't [a]"
  expect next(source.replace("version w", "version v"), entries) == "d"
}

test "a version can be retired once no run needs its old side" {
  retired = original.replace("old", "new")
  expect next(retired, complete(revised, ["a", "new"])) == "c"
  expect next(retired, complete(original, ["a", "old"])) == "entry 1 isn't [new]"
}

test "a version doesn't excuse an edit that it doesn't cover" {
  entries = complete(original, ["a", "old", "c"])
  expect next(revised.replace(`"c"`, `"C"`), entries) == "entry 2 isn't [C]"
  expect next(revised.replace("old", "Old"), entries) == "entry 1 isn't [Old]"
}

// Loops that only end on the new side of `count_up`.
fn endless_if_old() -> Text {
  each(
    `i = 0 while i < 2 { version count_up { i = i + 1 } } `,
    `i = 0 repeat { version count_up { i = i + 1 } else { i = i - 1 } } until i == 2 `,
    `version count_up { step = 1 } else { step = -1 } i = 0 while i < 2 { i = i + step } `,
    `i = 0 s = "x" while i < 2 { s = s + s version count_up { i = i + 1 } } `,
  )
}

test "an old side that never ends doesn't hold up a run that hasn't gone past it" {
  ahead = endless_if_old() + `do "Lock up"`
  expect next(ahead) == "Lock up"
  expect next(ahead, complete(ahead, ["Lock up"])) == ""
  expect next(`do "a" ` + ahead, complete(original, ["a"])) == "Lock up"
}

test "nor does it hold up another branch, or hide that branch's versions" {
  (left, right) = (`branch x { ` + endless_if_old() + `do "x" } `, `branch y { ` + revised + ` } `)
  entries = complete(`parallel { branch x { do "x" } branch y { ` + original + ` } }`, ["a", "old"])
  expect next("parallel \{ {left}{right}}", entries) == "x; c"
  expect next("parallel \{ {right}{left}}", entries) == "c; x"
}

test "an old side that takes many rounds is still kept" {
  slow = `i = 0 while i < 5000 { i = i + 1 } `
  source = `version v { i = 0 } else { ` + slow + `} do "a" version w { do "new {i}" }`
  expect next(source, complete(slow + `do "a"`, ["a"])) == "new 5000"
}

const circling = `i = 0 while i < 2 { version count_up { i = i + 1 } } do "a" do "b"`

test "a run can't have come through an old side that goes in circles" {
  expect next(circling, complete(`do "a"`, ["a"])) == "b"
  expect next(circling, complete(`do "z"`, ["z"])) == "entry 0 isn't [this loop never ends]"
}

test "a new side that never ends doesn't hold up the search for one that fits" {
  source = `version w { i = 0 while yes { i = i + 1 } } do "a" version v { do "b" } do "c"`
  expect next(source, complete(`do "a" do "b" do "c"`, ["a", "b"])) == "c"
}

test "a run that's past a comparison of two kinds goes on once an old side says what it did" {
  (paid, file) = (`ask ok: yesno "Paid?" `, ` do "File it" do "Rest"`)
  entries = complete(paid + file, ["Paid?=yes", "File it"])
  expect next(paid + `if ok == "yes" { do "Send the receipt" }` + file, entries)
    == "entry 1 isn't [`==` doesn't work on a yes or no and text]"

  mended = paid + `version receipt { if ok { do "Send the receipt" } } else { }` + file
  expect next(mended, entries) == "Rest"
  expect next(mended, entries[..1]) == "Send the receipt"
}

test "a declared `stop` only stops a run that hasn't gone past it" {
  added = original.replace(`do "old"`, `version v { stop "Off" } do "old"`)
  expect next(added, complete(original, ["a"])) == "stopped: Off"
  expect next(added, complete(original, ["a", "old"])) == "c"
}

test "a run that an old side had stopped takes the new one, whatever other branches have done" {
  before = `parallel { branch x { do "x" stop "Off" } branch y { do "y" do "z" } }`
  after = before.replace(`stop "Off"`, `version v { do "new" } else { stop "Off" }`)
  expect next(after, complete(before, ["y", "x"])) == "new; z"
}
