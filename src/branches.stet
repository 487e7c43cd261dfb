// Runs parallel branches, one after another.
part of machine

// What the parallel branches that have run so far leave for the steps after them.
type Fork {
  at: Size,
  start: Size,  // The earliest rank that a step in any of the branches may have.
  end: Size,    // The earliest that one after them may have.
  pool: Pool,
  routes: List<List<Size>> = [],  // One for each branch that has come to a step.
  is_waiting: Bool = false,
}

fn Machine.run_parallel(edit self, branches: [Branch], at: Size, edit names: Names) {
  var fork = @fork(branches.size, at)
  for branch in branches {
    @run_branch(edit fork, places.of_branch(branch.name), branch.body, edit names)
  }

  @join(fork)
}

fn Machine.run_parallel_for(edit self, each: Each, collect: Collect?, edit names: Names) {
  items = @labeled_items(each, names)
  var fork = @fork(items.size, each.items.at), collected = List<Value>()
  for (label, item) in items {
    names[each.name] = item
    @run_branch(edit fork, label, each.body, edit names)
    if not fork.is_waiting and collect is some(wanted) {
      collected.push(look_up(names, wanted.name))
    }
  }

  @join(fork)
  if collect is some(wanted) { names[wanted.list_name] = list_of(collected, wanted.at) }
}

fn Machine.fork(edit self, branches: Int, at: Size) -> Fork {
  @budget.spend(branches * work.of_branch(@place), at)
  @notes.fork()
  @trail.fork()
  Fork { at, start: @earliest, end: @earliest, pool: @sharing.pool_for(branches, @budget, at) }
}

fn Machine.run_branch(
  edit self,
  edit fork: Fork,
  label: Str,
  body: [Statement],
  edit names: Names,
) {
  (depth, steps) = (@place.size, @route.size)
  @place.push(label)
  if @sharing.terms_for(fork.pool, @place, fork.start) is some(terms) {
    @start_branch(fork, terms)
    if not @try_block(body, fork.at, edit names) { fork.is_waiting = true }
    @end_branch(edit fork, terms, steps)
  } else {
    fork.is_waiting = true
  }

  @place.truncate(depth)
}

// Each branch starts from the fork, so the journal may interleave their steps in any way.
fn Machine.start_branch(edit self, fork: Fork, terms: Terms) {
  @earliest = fork.start
  @budget = @sharing.start_branch(fork.pool, terms)
}

fn Machine.end_branch(edit self, edit fork: Fork, terms: Terms, earlier_steps: Size) {
  has_step = @route.size > earlier_steps
  if has_step { fork.routes.push(@route.split_off(earlier_steps)) }
  fork.end = max(fork.end, @earliest)
  @sharing.end_branch(edit fork.pool, terms, @budget, has_step)
  @notes.end_branch()
  @trail.end_branch()
}

fn Machine.join(edit self, take fork: Fork) {
  if not fork.routes.is_empty() { @route.append(routes.interleaved(fork.routes)) }
  @earliest = fork.end
  @budget = fork.pool.budget_after()
  @notes.join()
  @trail.join()
  if fork.is_waiting { fail Waiting {} }
}
