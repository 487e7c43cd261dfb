// What a replay has met on the way to some point, and that no step follows yet.
//
// A step follows what came earlier in its own branch, and what came before each `parallel` around
// it. It follows nothing in the branches beside it, though a replay runs those one after another.

pub type Backlog {
  pub readonly items: List<Text> = [],  // Those that a step at this point would follow.
  forks: List<Fork> = [],               // One for each `parallel` around this point.
}

type Fork {
  start: Size,              // How many of the items are from before this `parallel`.
  beside: List<Text> = [],  // What its earlier branches have left.
}

pub fn Backlog.new() -> Backlog { Backlog {} }

pub fn Backlog.into_items(take self) -> List<Text> { @items }

pub fn Backlog.add(edit self, take item: Text) { @items.push(item) }

// Drops the items, since a step now follows them. Those of other branches stay.
pub fn Backlog.clear(edit self) {
  @items.clear()
  for edit fork in @forks { fork.start = 0 }
}

pub fn Backlog.fork(edit self) { @forks.push(Fork { start: @items.size }) }

// Puts the branch's own items out of the next one's reach, until the branches join.
pub fn Backlog.end_branch(edit self) {
  edit fork = @forks[@forks.size - 1]
  if @items.size > fork.start { fork.beside.append(@items.split_off(fork.start)) }
}

pub fn Backlog.join(edit self) {
  fork = @forks.pop() else panic("each join has its fork")
  if not fork.beside.is_empty() { @items.append(fork.beside) }
}

// Keeps at most this many of the running branch's own items, and returns whether it had more.
pub fn Backlog.shorten_branch(edit self, most: Size) -> Bool {
  end = (@forks.last()?.start else 0) + most
  if @items.size <= end { return false }
  @items.truncate(end)
  true
}

pub fn Backlog.drop_other_branches(edit self) {
  for edit fork in @forks { fork.beside.clear() }
}

test "a step clears what came before its `parallel`, but not what's in a branch beside it" {
  var backlog = Backlog()
  backlog.add("before")
  backlog.fork()
  backlog.add("beside")
  backlog.end_branch()
  backlog.add("own")
  expect backlog.items == ["before", "own"]

  backlog.clear()
  backlog.add("after")
  backlog.end_branch()
  backlog.join()
  expect backlog.items == ["beside", "after"]
}
