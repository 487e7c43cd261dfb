// A route lists the steps that a run came to, by index, in an order that they could be done in.

// Merges the routes of parallel branches. Each keeps its own order, and of the steps that could
// come next, the one that was recorded first does.
pub fn interleaved(routes: [List<Size>]) -> List<Size> {
  // A step has to wait for the latest one before it in its branch.
  var turns = List<(Size, Size)>()
  for route in routes {
    var latest: Size = 0
    for index in route {
      latest = max(latest, index)
      turns.push((latest, index))
    }
  }

  turns.sort_by_int(turn => turn.0)
  turns.map(turn => turn.1)
}

// Returns the steps that only the first route has, by number.
pub fn only_in(route: [Size], other: [Size]) -> List<Size> {
  others = Set.of(other)
  route.filter(index => not others.has(index)).sorted()
}

test "branches are merged in the journal's order, as far as their own allows" {
  expect interleaved([]).is_empty()
  expect interleaved([[1, 3], [0, 2, 4]]) == [0, 1, 2, 3, 4]
  expect interleaved([[4, 0, 6], [1, 5, 2], [3]]) == [1, 3, 4, 0, 5, 2, 6]
}
