// Finds the names that some statements may set.
import ./cases { Case }
import ./syntax { Statement }

pub data Assignment {
  at: Size,              // The first statement that sets the name.
  stands_on: Set<Case>,  // The sides that every such statement stands on.
}

pub data Assignments { by_name: Map<Text, Assignment> = Map() }

pub fn Assignments.new(body: [Statement]) -> Assignments {
  var assignments = Assignments {}
  assignments.gather(body, Set())
  assignments
}

pub fn Assignments.add(edit self, name: Str, at: Size, stands_on: Set<Case> = Set()) {
  if edit @by_name.get(name) is some(assignment) {
    assignment.stands_on.retain(case => stands_on.has(case))
  } else {
    @by_name[name] = Assignment { at, stands_on }
  }
}

fn Assignments.gather(edit self, body: [Statement], stands_on: Set<Case>) {
  for statement in body {
    match statement.action {
      :ask(name, _, _) | :set(name, _) => @add(name, statement.at, stands_on)
      :choose(arms, otherwise) => {
        for arm in arms { @gather(arm.body, stands_on) }
        @gather(otherwise, stands_on)
      }
      :version(version, new_body, old_body) => {
        @gather(new_body, Set.of([Case { version, side: :new }]).union(stands_on))
        @gather(old_body, Set.of([Case { version, side: :old }]).union(stands_on))
      }
      :while_loop(_, inner) | :repeat_loop(inner, _) => @gather(inner, stands_on)
      :for_loop(each) | :parallel_for(each, _) => {
        @add(each.name, statement.at, stands_on)
        @gather(each.body, stands_on)
        if statement.action is :parallel_for(_, some(collect)) {
          @add(collect.list_name, collect.at, stands_on)
        }
      }
      :parallel(branches) => for branch in branches { @gather(branch.body, stands_on) }
      :errand(_) | :say(_) | :call(_) | :leave(_) | :stop(_) => {}
    }
  }
}
