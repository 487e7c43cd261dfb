// The names that count as set at one point in a procedure. A run takes the same side of every
// version with one name, so a name is set if it is in both of that version's cases.
import ./assignments { Assignment, Assignments }
import ./cases { Case }

pub type Known {
  pub readonly always: Set<Text>,          // The names that are set on every path to this point.
  in_cases: Map<Text, Set<Case>> = Map(),  // The cases in which any other is set on every path.
  stands_on: Set<Case> = Set(),            // The sides that every path to this point takes.
}

pub fn Known.new(names: [Text]) -> Known { Known { always: Set.of(names) } }

pub fn Known.has(self, name: Str) -> Bool {
  @always.has(name)
    or @stands_on.any(case => @is_set_in(name, case))
    or (@in_cases.get(name) is some(cases) and cases.any(case => cases.has(case.opposite())))
}

// Says whether each of the case's paths to this point sets the name, which is so if it has none.
fn Known.is_set_in(self, name: Str, case: Case) -> Bool {
  @always.has(name)
    or (@in_cases.get(name) is some(cases) and cases.has(case))
    or not case.can_reach(@stands_on)
}

pub fn Known.add(edit self, name: Str) {
  @always.add(name)
  _ = @in_cases.swap_remove(name)
}

fn Known.add_in(edit self, name: Str, case: Case) { @in_cases.get_or_insert(name, Set()).add(case) }

pub fn Known.enter(edit self, case: Case) { @stands_on.add(case) }

// Forgets the name in each case that can reach the assignment.
pub fn Known.forget(edit self, name: Str, assignment: Assignment) {
  if edit @in_cases.get(name) is some(cases) {
    cases.retain(case => not case.can_reach(assignment.stands_on))
  }
}

// Returns what's known where two paths meet.
pub fn Known.merged(self, other: Known) -> Known {
  var merged = Known {
    always: @always.intersection(other.always),
    stands_on: @stands_on.intersection(other.stands_on),
  }

  merged.add_shared(self, other)
  merged.add_shared(other, self)
  merged
}

// Adds each case in which the first path sets a name, if it holds on the second path too.
fn Known.add_shared(edit self, first: Known, second: Known) {
  for name, cases in first.in_cases {
    for case in cases {
      if second.is_set_in(name, case) { @add_in(name, case) }
    }
  }

  // If the second path stands on a side, the other side's case can only come by the first.
  for side in second.stands_on.difference(@stands_on) {
    case = side.opposite()
    for name in first.always.difference(@always) { @add_in(name, case) }
  }
}

// Goes on from parallel branches, given what each knows at its end and what it may set. In any one
// case, a name outlasts its branch unless another branch sets it too.
pub fn Known.join_cases(edit self, lanes: [Known], assigned: [Assignments]) {
  for index, lane in lanes {
    @stands_on.add_all(lane.stands_on)
    for name, assignment in assigned[index].by_name {
      for case in Set.of(assignment.stands_on.map(side => side.opposite()))
          .union(lane.in_cases.get(name) else Set()) {
        if lanes.any(each => each.is_set_in(name, case))
            and assigned.count(each => each.may_set(name, case)) <= 1 {
          @add_in(name, case)
        }
      }
    }
  }
}
