test "each kind of answer is read" {
  expect Kind.text.read(" Zoë Li ") == :text("Zoë Li")
  expect Kind.number.read("-40") == :number(-40)
  expect Kind.yesno.read(each("yes", "Y")) == :yesno(true)
  expect Kind.yesno.read(each("No", "n")) == :yesno(false)
  expect Kind.list.read("Ann, Bo Li,") == :list(["Ann", "Bo Li"])
  expect Kind.list.read("") == :list([])
  expect Kind.one_of(["Cash", "Card"]).read("card") == :text("Card")
  expect Kind.one_of(["us", "US"]).read("US") == :text("US")
}

test "a choice that's offered twice is still one choice" {
  expect Kind.one_of(["Bo", "Bo"]).read("bo") == :text("Bo")
}

test "an answer that doesn't fit its kind is refused" {
  expect Kind.text.read(each("", "  ", "two\nlines")) is none
  expect Kind.number.read(each("", "1.5", "ten", "9223372036854775808")) is none
  expect Kind.yesno.read("maybe") is none
  expect Kind.one_of(["us", "US"]).read(each("Us", "uk")) is none
}

test "a question accepts whatever its kind reads" (kind: Kind, typed: Text) {
  request = Request { wording: "?", question: Question { name: "x", kind } }
  if kind.read(typed) is some(answer) { expect request.accepts(answer) }
  expect not request.accepts(:done)
}

test "a change to any field changes the fingerprint" {
  base = Request { wording: "Sign" }
  variants = [
    base,
    Request { ..base, place: [""] },
    Request { ..base, wording: "Sign." },
    Request { ..base, assignee: "" },
    Request { ..base, occurrence: 2 },
    Request { ..base, question: Question { name: "a", kind: :text } },
    Request { ..base, question: Question { name: "b", kind: :text } },
    Request { ..base, question: Question { name: "a", kind: :list } },
  ]
  expect Set.of(variants.map(request => request.fingerprint())).size == variants.size
}
