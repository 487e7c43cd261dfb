// Tests how corrections, replies and edits bear on each other.
import ./desk { Desk }

const gated = `ask ok: yesno "Ok?" if not ok { do "new" } `

const fees = `version v { fee = 20 } else { fee = 10 } do "a" do "Pay {fee}"`

const asked = `ask ok: yesno "Ok?" `

test "steps that a reply brings back are held to their wording and order at once" {
  var desk = Desk(gated + `do "a" do "b"`, ["Ok?=yes", "a", "b"])
  desk.correct(1, "no")
  expect desk.under(gated + `do "b" do "c"`).state() == "[1] new"
  desk.complete("new")
  expect desk.state() == "[1, 4, 2, 3]"
  expect desk.under(gated + `do "a" do "B"`).next() == "step 3 isn't [B]"
  expect desk.under(gated + `do "b" do "a"`).next() == "step 2 isn't [b]"
  expect desk.under(`ask ok: yesno "Ok?" do "a" do "b" do "new"`).next() == "step 4 isn't [a]"
}

test "a step that an edit brings back is only held to its wording and order by the next line" {
  asking = `ask ok: yesno "Ok?" ask n: number "N?" `
  var desk = Desk(asking + `if ok { do "a" } do "b" do "c"`, ["Ok?=yes", "N?=1", "a", "b"])
  desk.correct(1, "no")
  (steps, state, instead) =
    each((`do "a" do "b" `, "[1, 2, 3, 4]", "b"), (`do "b" do "a" `, "[1, 2, 4, 3]", "c"))
  desk.source = asking + steps + `do "c"`
  expect desk.state() == "{state} c"
  expect desk.under(asking + `do "b" do "c"`).state() == "[1, 2, 4] c"

  if each(true, false) { desk.complete("c") } else { desk.correct(2, "2", may_set_aside: false) }
  expect desk.state().starts_with(state.trim_suffix("]"))
  expect desk.under(asking + `do "b" do "c"`).next() == "step 3 isn't [{instead}]"
}

test "a correction needs --anyway to take away a step that an edit brought back" {
  var desk = Desk(`ask x: text "X?" do "{x}"`, ["X?=a", "a"])
  desk.correct(1, "b")
  desk.source = `ask x: text "X?" if x == "b" { do "a" }`
  expect desk.correct(1, "c", may_set_aside: false) fails Refusal { reason: :bad_reply, .. }
}

test "steps that only counting tells apart are matched by counting" {
  source = `repeat { do "Call" ask ok: yesno "Ok?" } until ok do "End"`
  var desk = Desk(source, ["Call", "Ok?=no", "Call", "Ok?=yes", "End"])
  desk.correct(2, "yes")
  expect desk.state() == "[1, 2, 5]"
  desk.correct(4, "no")
  desk.correct(2, "no")
  expect desk.state() == "[1, 2, 3, 4] Call"
}

test "a long loop whose steps come back isn't taken for one that never ends" {
  var desk = Desk(gated + `repeat { ask more: yesno "More?" } until not more`, ["Ok?=yes"])
  for _ in 0..140 { desk.complete("More?=yes") }
  desk.correct(1, "no")
  desk.complete("new")
  expect desk.run().position.done.size == 142 and desk.state().ends_with("More?")
}

test "a correction keeps a side that the run had reached, even if no line had recorded it" {
  var desk = Desk(gated + `do "a"`, ["Ok?=yes", "a"])
  desk.source = gated + fees
  desk.correct(1, "no")
  if each(true, false) { desk.complete("new") } else { desk.correct(1, "yes") }
  expect desk.state().ends_with("Pay 10")
}

test "a version that's first reached with steps that come back stays new" {
  var desk = Desk(gated + `do "a"`, ["Ok?=yes", "a"])
  desk.correct(1, "no")
  desk.source = gated + fees
  if each(true, false) { desk.complete("new") } else { desk.correct(1, "yes") }
  expect desk.state().ends_with("Pay 20")
}

test "a version that a correction puts before steps that stay done is new" {
  source = `ask ok: yesno "Ok?" fee = 0 if ok { ` + fees.replace(` do "a"`, ` } do "a"`)
  var desk = Desk(source, ["Ok?=no", "a"])
  desk.correct(1, "yes", may_set_aside: false)
  expect desk.state() == "[1, 2] Pay 20"
}

test "a step that's set aside doesn't hold a version on its old side" {
  var desk = Desk(asked + `if ok { do "a" } do "b"`, ["Ok?=yes", "a", "b"])
  desk.correct(1, "no")
  expect desk.under(asked + `do "b" version v { do "new" } else { do "a" }`).state() == "[1, 3] new"
  expect desk.under(asked + `do "b" ` + fees).state() == "[1, 3, 2] Pay 20"
  expect desk.under(asked + `version v { } else { do "a" } do "b"`).state() == "[1, 3]"
}

test "a step that's set aside holds no old side when another comes back between completed ones" {
  var desk = Desk(asked + `if ok { do "z" do "a" } do "b"`, ["Ok?=yes", "z", "a", "b"])
  desk.correct(1, "no")
  expect desk.under(asked + `do "z" do "b" ` + fees).state() == "[1, 2, 4, 3] Pay 20"
}

test "a completed step holds a version on its old side, even beyond or beside one that comes back" {
  steps = each(`do "a" do "b"`, `parallel { branch x { do "a" } branch y { do "b" } }`)
  var desk = Desk(asked + steps.replace(`do "a"`, `if ok { do "a" }`), ["Ok?=yes", "a", "b"])
  desk.correct(1, "no")
  expect desk.under(asked + fees.replace(`do "a"`, steps)).state() == "[1, 2, 3] Pay 10"
}

test "a correction that stops the run leaves other branches' steps done, and they can come back" {
  source = gated + """
    parallel \{
      branch a \{ do "a" }
      branch hall \{ ask free: yesno "Free?" if not free \{ stop "No hall" } do "Pay" }
      branch b \{ do "b" do "c" }
    }
    """
  var desk = Desk(source, ["Ok?=yes", "Free?=yes", "a", "Pay", "b"])
  desk.correct(2, "no")
  expect desk.state() == "[1, 2, 3, 5] stopped: No hall"
  desk.correct(1, "no")
  expect desk.state() == "[1] new"
  desk.correct(1, "yes")
  expect desk.state() == "[1, 2, 3, 5] stopped: No hall"
  desk.correct(2, "yes")
  expect desk.state() == "[1, 2, 3, 4, 5] c"
}
