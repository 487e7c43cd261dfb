fn errand(wording: Str) -> Request { Request { wording } }

fn history_of(wordings: [Str]) -> History {
  History(wordings.map(each => Step { entry: 0, request: errand(each), answer: :done }))
}

test "a recorded request is answered, and any other is opened" {
  var history = history_of(["a"])
  expect history.meet(errand("a"), 0, 0) == Recalled { index: 0, answer: :done }
  expect history.meet(errand("b"), 7, 1) is none
  expect history.open == [Open { request: errand("b"), at: 7 }]
  expect history.first_misfit() is none
}

test "an entry that's out of order is neither answered nor requested" {
  var history = history_of(["a", "b"])
  expect history.meet(errand("b"), 0, 0) is not none
  expect history.meet(errand("a"), 0, 2) is none
  expect history.open.is_empty() and history.first_misfit() == 0
}

test "the second copy of an entry is a misfit" {
  var history = history_of(["a", "a"])
  expect history.meet(errand("a"), 0, 0) is not none
  expect history.first_misfit() == 1
}
