fn errand(wording: Str) -> Request { Request { wording } }

fn step(wording: Str, rank: Size?) -> Step {
  Step { entry: 0, request: errand(wording), answer: :done, rank }
}

fn history_of(wordings: [Str]) -> History {
  History(List.filled_by(wordings.size, index => step(wordings[index], index)))
}

test "a recorded request is answered, and any other is opened" {
  var history = history_of(["a"])
  expect history.meet(errand("a"), 0, 0) == Recalled { index: 0, answer: :done }
  expect history.meet(errand("b"), 7, 1) is none
  expect history.open == [Open { request: errand("b"), at: 7 }]
  expect history.first_misfit() is none
}

test "an entry that's out of order is neither answered nor requested" {
  var history = history_of(["a", "b"])
  expect history.meet(errand("b"), 0, 0) is not none
  expect history.meet(errand("a"), 0, 2) is none
  expect history.open.is_empty() and history.first_misfit()?.index == 0
}

test "the second copy of an entry is a misfit" {
  var history = history_of(["a", "a"])
  expect history.meet(errand("a"), 0, 0) is not none
  expect history.first_misfit()?.index == 1
}

test "the first misfit is the one with the lowest rank" {
  history = History([step("a", 7), step("b", none), step("c", 3)])
  expect history.first_misfit() == Misfit { index: 2, rank: 3 }
}

test "a step that's set aside is no misfit, and is answered at any point" {
  var history = History([step("a", none)])
  expect history.first_misfit() is none
  expect history.meet(errand("a"), 0, 9) == Recalled { index: 0, answer: :done }
}
