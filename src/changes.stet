// Finds the names that a parallel branch may set, before any of the branches beside it is checked.
import ./journal { Side }
import ./syntax { Statement }

// The paths that take only this side of the versions with this name.
pub data Case { version: Text, side: Side }

pub fn Case.opposite(self) -> Case {
  Case { ..self, side: if @side is :new { :old } else { :new } }
}

// `at` is the first statement that sets a name. The cases in `spared` come to none that does.
pub data Change { at: Size, spared: Set<Case> }

pub data Changes { by_name: Map<Text, Change> = Map() }

pub fn Changes.new(body: [Statement]) -> Changes {
  var changes = Changes {}
  changes.gather(body, Set())
  changes
}

pub fn Changes.has(self, name: Str, case: Case) -> Bool {
  @by_name.get(name) is some(change) and not change.spared.has(case)
}

pub fn Changes.add(edit self, name: Str, at: Size, spared: Set<Case> = Set()) {
  edit change = @by_name.get_or_insert(name, Change { at, spared: copy spared })
  change.spared = change.spared.intersection(spared)
}

fn Changes.gather(edit self, body: [Statement], spared: Set<Case>) {
  for statement in body {
    match statement.action {
      :ask(name, _, _) | :set(name, _) => @add(name, statement.at, spared)
      :choose(arms, otherwise) => {
        for arm in arms { @gather(arm.body, spared) }
        @gather(otherwise, spared)
      }
      :version(version, new_body, old_body) => {
        @gather(new_body, Set.of([Case { version, side: :old }]).union(spared))
        @gather(old_body, Set.of([Case { version, side: :new }]).union(spared))
      }
      :while_loop(_, inner) | :repeat_loop(inner, _) => @gather(inner, spared)
      :for_loop(each) | :parallel_for(each, _) => {
        @add(each.name, statement.at, spared)
        @gather(each.body, spared)
        if statement.action is :parallel_for(_, some(collect)) {
          @add(collect.list_name, collect.at, spared)
        }
      }
      :parallel(branches) => for branch in branches { @gather(branch.body, spared) }
      :errand(_) | :say(_) | :call(_) | :leave(_) | :stop(_) => {}
    }
  }
}
