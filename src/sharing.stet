// Decides how much each parallel branch may compute, so that no number of branches can keep a
// replay from ending.
import ./ledger { Step }
import ./work { Budget }
import ./syntax { Mistake }

pub type Sharing {
  last_ranks: Map<List<Text>, Size>,  // The rank of the last step that's anywhere in each place.
  hopes: Set<List<Text>>,             // The places that are searched for a step that's set aside.
  in_vain: Int = 0,                   // The work of the branches where that search found none.
  overflows: Int = 0,                 // How often calls have been nested too deeply.
  enclosing: List<Size> = [],         // Where each `parallel` around this point is in the source.
  crowded_out: Set<Mistake> = Set(),  // Where the shared limit has stopped a branch.
}

// What the branches of one `parallel` draw on.
pub type Pool {
  at: Size,
  budget: Budget,  // That of the branch which started them.
  share: Int,
  earlier_overflows: Int,
  has_step: Bool = false,
}

// The terms on which a branch runs.
pub type Terms =
  | shared
  // It has a completed step. Other branches never stop it, or the journal would stop fitting.
  | exempt
  // It has a step that's set aside, and is exempt in the hope that this comes back.
  | hoped_for(earlier_in_vain: Int)

// With `is_hopeful`, a branch is let off the shared limit for a step that's set aside, as it will
// be if that step comes back.
pub fn Sharing.new(steps: [Step], is_hopeful: Bool) -> Sharing {
  Sharing {
    last_ranks: last_ranks_in(steps),
    hopes: if is_hopeful { places_set_aside(steps) } else { Set() },
  }
}

fn last_ranks_in(steps: [Step]) -> Map<List<Text>, Size> {
  var last_ranks = Map<List<Text>, Size>()
  for step in reverse steps {
    rank = step.rank else continue
    for depth in reverse 0..step.request.place.size {
      place = step.request.place[..=depth]
      if last_ranks.get(place) is some(last) and last > rank { break }
      last_ranks[copy place] = rank
    }
  }

  last_ranks
}

fn places_set_aside(steps: [Step]) -> Set<List<Text>> {
  var found = Set<List<Text>>()
  for step in steps {
    if step.rank is not none { continue }
    for depth in reverse 0..step.request.place.size {
      if not found.add(copy step.request.place[..=depth]) { break }
    }
  }

  found
}

pub fn Sharing.count_overflow(edit self) { @overflows += 1 }

pub fn Sharing.pool_for(self, branches: Int, budget: Budget, at: Size) -> Pool {
  Pool { at, budget, share: budget.split(branches), earlier_overflows: @overflows }
}

// Returns none if the branch at `place` is held back. A step only counts as that branch's if its
// rank is at least `earliest`, since an earlier loop may have been in the same place.
pub fn Sharing.terms_for(self, pool: Pool, place: [Text], earliest: Size) -> Terms? {
  if @last_ranks.get(place) is some(rank) and rank >= earliest { return :exempt }
  if @in_vain < work.most_in_vain and @hopes.has(place) { return :hoped_for(@in_vain) }

  // An endless recursion through a `parallel` would reach the depth limit once for each path
  // through its branches. So when it has, the inner levels start no more branches.
  if @overflows != pool.earlier_overflows and @enclosing.has(pool.at) { none } else { :shared }
}

pub fn Sharing.start_branch(edit self, pool: Pool, terms: Terms) -> Budget {
  @enclosing.push(pool.at)
  if terms is :shared { pool.budget.for_branch(pool.share) } else { Budget() }
}

// A branch that came to a step leaves the pool to the others.
pub fn Sharing.end_branch(edit self, edit pool: Pool, terms: Terms, spent: Budget, has_step: Bool) {
  _ = @enclosing.pop()
  if has_step {
    pool.has_step = true
    return
  }

  pool.budget.add_branch(spent)

  // This replaces what its inner branches added, since `spent` includes their work.
  if terms is :hoped_for(earlier_in_vain) { @in_vain = earlier_in_vain + spent.used() }
}

// Returns the budget for what follows the branches. A step in any of them starts the count again.
pub fn Pool.budget_after(self) -> Budget {
  if @has_step { Budget() } else { @budget }
}

// Any number of branches may be crowded out at one point, and that's only worth saying once.
pub fn Sharing.is_worth_reporting(edit self, mistake: Mistake, spent: Budget) -> Bool {
  not spent.is_crowded_out() or @crowded_out.add(mistake)
}
