// The names that count as set at one point in a procedure. A run takes the same side of every
// version with one name, so a name is set if it is in both of that version's cases.
import ./assignments { Assignment, Assignments }
import ./cases { Case }

pub type Known {
  pub readonly always: Set<Text>,          // The names that are set on every path to this point.
  in_cases: Map<Text, Set<Case>> = Map(),  // The cases in which any other is set on every path.
  stands_on: Set<Case> = Set(),            // The sides that every path to this point takes.
}

pub fn Known.new(names: [Text]) -> Known { Known { always: Set.of(names) } }

pub fn Known.has(self, name: Str) -> Bool {
  @always.has(name)
    or @stands_on.any(case => @is_set_in(name, case))
    or (@in_cases.get(name) is some(cases) and cases.any(case => cases.has(case.opposite())))
}

// Says whether each of the case's paths to this point sets the name, which is so if it has none.
fn Known.is_set_in(self, name: Str, case: Case) -> Bool {
  @always.has(name)
    or (@in_cases.get(name) is some(cases) and cases.has(case))
    or not case.can_reach(@stands_on)
}

pub fn Known.add(edit self, name: Str) {
  @always.add(name)
  _ = @in_cases.swap_remove(name)
}

fn Known.add_in(edit self, name: Str, case: Case) { @in_cases.get_or_insert(name, Set()).add(case) }

pub fn Known.enter(edit self, case: Case) { @stands_on.add(case) }

// Forgets the name in each case that can reach the assignment.
pub fn Known.forget(edit self, name: Str, assignment: Assignment) {
  if edit @in_cases.get(name) is some(cases) {
    cases.retain(case => not case.can_reach(assignment.stands_on))
  }
}

// Returns what's known where two paths meet.
pub fn Known.merged(self, other: Known) -> Known {
  var merged = Known {
    always: @always.intersection(other.always),
    stands_on: @stands_on.intersection(other.stands_on),
  }

  merged.add_shared(self, other)
  merged.add_shared(other, self)
  merged
}

// Adds each case in which the first path sets a name, if it holds on the second path too.
fn Known.add_shared(edit self, first: Known, second: Known) {
  for name, cases in first.in_cases {
    for case in cases {
      if second.is_set_in(name, case) { @add_in(name, case) }
    }
  }

  // If the second path stands on a side, the other side's case can only come by the first.
  for side in second.stands_on.difference(@stands_on) {
    case = side.opposite()
    for name in first.always.difference(@always) { @add_in(name, case) }
  }
}

// A parallel branch that may set some name, and what's known at its end.
type Setter { assignment: read Assignment, end: read Known }

// Goes on from parallel branches, given what each may set and what's known at its end.
pub fn Known.join(edit self, assigned: [Assignments], ends: [Known]) {
  var by_name = Map<Text, List<Setter>>()
  for index, end in ends {
    @stands_on.add_all(end.stands_on)
    for name, assignment in assigned[index].by_name {
      by_name.get_or_insert(name, []).push(Setter { assignment, end })
    }
  }

  for name, setters in by_name {
    if outlasts(name, setters, :all) {
      @add(name)
      continue
    }

    for case in telling_cases(name, setters) {
      if outlasts(name, setters, :only(case)) { @add_in(name, case) }
    }
  }
}

type Paths = all | only(Case)

// A name outlasts its branch unless another branch may set it too.
fn outlasts(name: Str, setters: [Setter], paths: Paths) -> Bool {
  setters.any(setter => setter.surely_sets(name, paths))
    and setters.count(setter => setter.may_set(paths)) <= 1
}

fn Setter.surely_sets(self, name: Str, paths: Paths) -> Bool {
  match paths {
    :all => @end.always.has(name)
    :only(case) => @end.is_set_in(name, case)
  }
}

fn Setter.may_set(self, paths: Paths) -> Bool {
  match paths {
    :all => true
    :only(case) => case.can_reach(@assignment.stands_on)
  }
}

// Returns the cases in which some branch is sure to set the name, or sure not to. In any other,
// the name fares as it does on all paths.
fn telling_cases(name: Str, setters: [Setter]) -> Set<Case> {
  var found = Set<Case>()
  for setter in setters {
    if setter.end.in_cases.get(name) is some(cases) { found.add_all(cases) }
    for side in setter.assignment.stands_on { found.add(side.opposite()) }
  }

  found
}
