// Tests which side of a version a run takes.
import server/scenarios { CommandResult, run_command, write_file }
import ./desk { Desk }
import ./main { code_of, refused, with_run, with_steps }

const original = `do "a" do "old" do "c" do "d"`
const revised = `do "a" version v { do "new" } else { do "old" } do "c" do "d"`

// Loops that only end on the new side of `count_up`.
fn endless_if_old() -> Text {
  each(
    `i = 0 while i < 2 { version count_up { i = i + 1 } } `,
    `i = 0 repeat { version count_up { i = i + 1 } else { i = i - 1 } } until i == 2 `,
    `version count_up { step = 1 } else { step = -1 } i = 0 while i < 2 { i = i + step } `,
    `i = 0 s = "x" while i < 2 { s = s + s version count_up { i = i + 1 } } `,
  )
}

const circling = `i = 0 while i < 2 { version count_up { i = i + 1 } } do "a" do "b"`

test "a run that has gone past a version keeps its old side" {
  expect Desk(original, ["a", "old"]).under(revised).next() == "c"
  inserted = `version v { do "new" } do "a" do "old" do "c"`
  expect Desk(original, ["a"]).under(inserted).next() == "old"
}

test "a run that hasn't gone past a version takes its new side" {
  expect Desk(original, ["a"]).under(revised).next() == "new"
  expect Desk(revised, ["a", "new"]).next() == "c"
}

test "two runs of one procedure each keep their own side of a version" with scenarios {
  with_run(`do "Count" do "Sort" do "Pay 10"`, () => {
    count = code_of("Count")
    expect run_command("done p j {count}").exit_code == 0
    write_file("p", `version raise { fee = 20 } else { fee = 10 } do "Count" do "Pay {fee}"`)
    old_run = run_command("next p j").stdout
    expect old_run.starts_with("This run keeps the steps from before version raise.\n")
    expect old_run.ends_with("Pay 10\n")
    expect run_command("start p k").exit_code == 0
    expect run_command("done p k {count}").stdout.ends_with("Pay 20\n")
  })
}

test "a side is remembered even if both would fit" {
  source = `version v { fee = 20 } else { fee = 10 } do "a" do "b" do "Pay {fee}"`
  expect Desk(source, ["a", "b"]).next() == "Pay 20"
  var desk = Desk(original, ["a"]).under(source)
  desk.complete("b")
  expect desk.next() == "Pay 10"

  // Moving the version ahead of the run doesn't change its side.
  expect desk.under(`do "a" do "b" version v { do "new" } else { do "old" }`).next() == "old"
}

test "an errand that a version moves is done once" {
  moved = `version v { } else { do "a" } do "b" version v { do "a" } do "end"`
  var desk = Desk(`do "a" do "b"`, ["a"]).under(moved)
  desk.complete("b")
  expect desk.next() == "end"
  expect Desk(moved, ["b", "a"]).next() == "end"
}

test "a question can be moved under one version name, and its answer used" with scenarios {
  moved = """
    version m \{ ask who: text "Who?" }
    do "Book"
    version m \{ } else \{ ask who: text "Who?" }
    do "Tell \{who}"
    """
  stdout = """
    This run keeps the steps from before version m.

    2 steps done. Next:
      5f3e55b0  do  Tell Ann

    """
  with_steps(`do "Book" ask who: text "Who?" do "Tell {who}"`, ["Book", "Who?=Ann"], () => {
    write_file("p", moved)
    expect run_command("next p j") == CommandResult { stdout }
    expect run_command("start p k").stdout.contains("ask Who?")

    write_file(
      "p",
      """
        ask late: yesno "Is it late?"
        version m \{ ask who: text "Who?" }
        do "Book"
        if late \{ version m \{ } else \{ ask who: text "Who?" } }
        do "Tell \{who}"
        """,
    )
    expect run_command("check p") == refused(3, "p:5:11: `who` isn't always set at this point")
  })
}

test "progress in one branch doesn't count as passing a version in another" {
  before = `parallel { branch x { do "x" } branch y { do "y" } } do "z" do "end"`
  after = before.replace(`do "x"`, `do "x" version v { do "new" }`)
  expect Desk(before, ["x", "y"]).under(after).next() == "new"
  expect Desk(before, ["x", "y", "z"]).under(after).next() == "end"
}

test "every branch takes the same side" {
  desk = Desk(`parallel for n in [1, 2] { do "old {n}" }`, ["old 2"])
  expect desk.under(`parallel for n in [1, 2] { version v { do "new" } else { do "old {n}" } }`)
      .next()
    == "old 1"
}

test "a version can revise another" {
  twice = revised.replace(`do "new"`, `version w { do "newer" } else { do "new" }`)
  expect Desk(original, ["a"]).under(twice).next() == "newer"
  expect Desk(original, ["a", "old"]).under(twice).next() == "c"
  expect Desk(revised, ["a", "new"]).under(twice).next() == "c"
}

test "a version can be declared after a run has followed its new side" {
  expect Desk(original.replace("old", "new"), ["a", "new", "c"]).under(revised).next() == "d"
}

test "a run that followed an edit before it was declared is told of no old side" with scenarios {
  declared = """
    version drive \{ do "Share the drive" } else \{ do "Hand over the binder" }
    do "Tell the union"
    """
  with_steps(`do "Share the drive"`, ["the drive"], () => {
    write_file("p", declared)
    expect run_command("next p j")
      == CommandResult { stdout: "1 step done. Next:\n  7a295fde  do  Tell the union\n" }
  })
}

test "a version that's declared late isn't confused with another whose new side starts alike" {
  source = `version w { do "a" } version v { do "a" do "b" } do "c"`
  expect Desk(`do "a" do "b" do "c"`, ["a", "b"]).under(source).next() == "c"
}

test "several versions can be declared late, if each lets more of the history fit" {
  source = `version v { do "a" } else { do "x" } version w { do "b" } do "c"`
  expect Desk(`do "a" do "b" do "c"`, ["a", "b"]).under(source).next() == "c"
}

test "several late versions aren't confused with another whose new side starts alike" {
  source = `version w { do "a" } version v { do "a" do "b" } version u { do "c" } do "d"`
  expect Desk(`do "a" do "b" do "c" do "d"`, ["a", "b", "c"]).under(source).next() == "d"
}

test "late edits that only fit together need one name" {
  desk = Desk(`do "c" do "d"`, ["c"])
  source = `version v { } else { do "a" } version w { } else { do "b" } do "c" do "d"`
  expect desk.under(source).next() == "step 1 isn't [a]"
  expect desk.under(source.replace("version w", "version v")).next() == "d"
}

test "a version can be retired once no run needs its old side" {
  retired = original.replace("old", "new")
  expect Desk(revised, ["a", "new"]).under(retired).next() == "c"
  expect Desk(original, ["a", "old"]).under(retired).next() == "step 2 isn't [new]"
}

test "a version doesn't excuse an edit that it doesn't cover" {
  desk = Desk(original, ["a", "old", "c"])
  expect desk.under(revised.replace(`"c"`, `"C"`)).next() == "step 3 isn't [C]"
  expect desk.under(revised.replace("old", "Old")).next() == "step 2 isn't [Old]"
}

test "an old side that never ends doesn't hold up a run that hasn't gone past it" {
  ahead = endless_if_old() + `do "Lock up"`
  expect Desk(ahead).next() == "Lock up"
  expect Desk(ahead, ["Lock up"]).next() == ""
  expect Desk(original, ["a"]).under(`do "a" ` + ahead).next() == "Lock up"
}

test "an old side that never ends doesn't hold up another branch, or hide its versions" {
  (left, right) = (`branch x { ` + endless_if_old() + `do "x" } `, `branch y { ` + revised + ` } `)
  desk = Desk(`parallel { branch x { do "x" } branch y { ` + original + ` } }`, ["a", "old"])
  expect desk.under("parallel \{ {left}{right}}").next() == "x; c"
  expect desk.under("parallel \{ {right}{left}}").next() == "c; x"
}

test "an old side that takes many rounds is still kept" {
  slow = `i = 0 while i < 5000 { i = i + 1 } `
  source = `version v { i = 0 } else { ` + slow + `} do "a" version w { do "new {i}" }`
  expect Desk(slow + `do "a"`, ["a"]).under(source).next() == "new 5000"
}

test "a run can't have come through an old side that goes in circles" {
  expect Desk(`do "a"`, ["a"]).under(circling).next() == "b"
  expect Desk(`do "z"`, ["z"]).under(circling).next() == "step 1 isn't [this loop never ends]"
}

test "a new side that never ends doesn't hold up the search for one that fits" {
  source = `version w { i = 0 while yes { i = i + 1 } } do "a" version v { do "b" } do "c"`
  expect Desk(`do "a" do "b" do "c"`, ["a", "b"]).under(source).next() == "c"
}

test "a run that's past a comparison of two kinds goes on once an old side says what it did" {
  (paid, file) = (`ask ok: yesno "Paid?" `, ` do "File it" do "Rest"`)
  desk = Desk(paid + file, ["Paid?=yes", "File it"])
  expect desk.under(paid + `if ok == "yes" { do "Send the receipt" }` + file).next()
    == "step 2 isn't [`==` doesn't work on a yes or no and text]"

  mended = paid + `version receipt { if ok { do "Send the receipt" } } else { }` + file
  expect desk.under(mended).next() == "Rest"
  expect Desk(paid + file, ["Paid?=yes"]).under(mended).next() == "Send the receipt"
}

test "a declared `stop` only stops a run that hasn't gone past it" {
  added = original.replace(`do "old"`, `version v { stop "Off" } do "old"`)
  expect Desk(original, ["a"]).under(added).next() == "stopped: Off"
  expect Desk(original, ["a", "old"]).under(added).next() == "c"
}

test "a run that an old side had stopped takes the new one, whatever other branches have done" {
  before = `parallel { branch x { do "x" stop "Off" } branch y { do "y" do "z" } }`
  after = before.replace(`stop "Off"`, `version v { do "new" } else { stop "Off" }`)
  expect Desk(before, ["y", "x"]).under(after).next() == "new; z"
}
