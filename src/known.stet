// The names that count as set at one point in a procedure. A run takes the same side of every
// version with one name, so a name is set if it is in both of that version's cases.
import ./changes { Case, Changes }

pub type Known {
  pub readonly always: Set<Text>,          // The names that are set on every path to this point.
  in_cases: Map<Text, Set<Case>> = Map(),  // The cases in which any other is set on every path.
  ruled_out: Set<Case> = Set(),            // The cases that have no path to this point.
}

pub fn Known.new(names: [Text]) -> Known { Known { always: Set.of(names) } }

pub fn Known.has(self, name: Str) -> Bool {
  @always.has(name)
    or @ruled_out.any(case => @holds(name, case.opposite()))
    or (@in_cases.get(name) is some(cases) and cases.any(case => cases.has(case.opposite())))
}

fn Known.holds(self, name: Str, case: Case) -> Bool {
  @always.has(name)
    or @ruled_out.has(case)
    or (@in_cases.get(name) is some(cases) and cases.has(case))
}

pub fn Known.add(edit self, name: Str) {
  @always.add(name)
  _ = @in_cases.swap_remove(name)
}

fn Known.add_in(edit self, name: Str, case: Case) { @in_cases.get_or_insert(name, Set()).add(case) }

pub fn Known.enter(edit self, case: Case) { @ruled_out.add(case.opposite()) }

pub fn Known.keep_only_in(edit self, name: Str, kept: Set<Case>) {
  if edit @in_cases.get(name) is some(cases) { cases = cases.intersection(kept) }
}

// Returns what's known where two paths meet.
pub fn Known.merged(self, other: Known) -> Known {
  var merged = Known {
    always: @always.intersection(other.always),
    ruled_out: @ruled_out.intersection(other.ruled_out),
  }

  merged.add_shared(self, other)
  merged.add_shared(other, self)
  merged
}

// Adds each case in which the first path sets a name, if it holds on the second path too.
fn Known.add_shared(edit self, first: Known, second: Known) {
  for name, cases in first.in_cases {
    for case in cases {
      if second.holds(name, case) { @add_in(name, case) }
    }
  }

  for case in second.ruled_out.difference(@ruled_out) {
    for name in first.always.difference(@always) { @add_in(name, case) }
  }
}

// Goes on from parallel branches, given what each knows at its end and what it may set. In any one
// case, a name outlasts its branch unless another branch sets it too.
pub fn Known.join_cases(edit self, lanes: [Known], changes: [Changes]) {
  for index, lane in lanes {
    @ruled_out.add_all(lane.ruled_out)
    for name, change in changes[index].by_name {
      for case in change.spared.union(lane.in_cases.get(name) else Set()) {
        if lanes.any(each => each.holds(name, case))
            and changes.count(each => each.has(name, case)) <= 1 {
          @add_in(name, case)
        }
      }
    }
  }
}
