// Checks a procedure's names without running it, so that a misspelling is found today and not three
// weeks into the handover.
import ./assignments { Assignments }
import ./cases { Case }
import ./known { Known }
import ./syntax {
  Branch, Call, Collect, Each, Expression, Mistake, Piece, Procedure, Prompt, Statement,
}

// What holds at one point in a procedure.
type Scope {
  procedure: read Procedure,
  may_return: Bool,
  known: Known,
  has_ended: Bool = false,  // No path through this block reaches this point.
  conflicts: Map<Text, Conflict> = Map(),
  // The statements that lead here from the start of this branch or function, block by block.
  earlier: List<[Statement]> = [],
}

// A parallel branch may set a name that's set before it. This says when that's a mistake.
type Conflict =
  | when_set
  // Only versions had set the name, so the branch may change it, but nothing may rely on it.
  | when_read(set_at: Size)

pub fn check_names(procedure: Procedure) fails Mistake {
  for _, function in procedure.functions {
    known = Known(function.parameters)
    _ = Scope { procedure, may_return: true, known }.after(function.body)
  }

  _ = Scope { procedure, may_return: false, known: Known([]) }.after(procedure.body)
}

fn Scope.check_block(edit self, body: [Statement]) {
  from body

  outer = @earlier.size
  for index, statement in body {
    @check_statement(statement)
    @earlier.truncate(outer)
    @earlier.push(body[..=index])
  }
}

fn Scope.check_statement(edit self, statement: Statement) {
  from statement

  at = statement.at
  match statement.action {
    :errand(prompt) => @check_prompt(prompt)
    :ask(name, wanted, prompt) => {
      if wanted is :one_of(choices) { @check_expression(choices) }
      @check_prompt(prompt)
      @set(name, at)
    }
    :say(message) => @check_expression(message)
    :set(name, value) => {
      @check_expression(value)
      @set(name, at)
    }
    :choose(arms, otherwise) => {
      var paths = List<Scope>()
      for arm in arms {
        @check_expression(arm.condition)
        paths.push(@after(arm.body))
      }

      paths.push(@after(otherwise))
      @merge_paths(paths)
    }
    :version(version, new_body, old_body) => @merge_paths([
      @after_side(Case { version, side: :new }, new_body),
      @after_side(Case { version, side: :old }, old_body),
    ])
    :while_loop(condition, body) => {
      @check_expression(condition)
      _ = @after(body)
    }
    :repeat_loop(body, until) => {
      @check_block(body)
      @check_expression(until)
    }
    :for_loop(each) => {
      @check_expression(each.items)
      _ = @after_item(each, at)
    }
    :parallel(branches) => @check_branches(branches)
    :parallel_for(each, collect) => @check_parallel_for(each, collect, at)
    :call(call) => @check_call(call, at)
    :leave(result) => {
      if not @may_return {
        fail Mistake {
          at,
          message: "`return` can only leave a function, and not from a parallel branch",
        }
      }

      if result is some(value) { @check_expression(value) }
      @has_ended = true
    }
    :stop(reason) => {
      @check_text(reason)
      @has_ended = true
    }
  }
}

fn Scope.set(edit self, name: Str, at: Size) {
  if @conflicts.get(name) is some(:when_set) { fail conflict(name, at) }
  @known.add(name)
}

fn conflict(name: Str, at: Size) -> Mistake {
  Mistake { at, message: "`{name}` is set before this parallel branch, which can't change it" }
}

// A block is checked as if it could be reached, even if it follows the end of every path.
fn Scope.after(take self, body: [Statement]) -> Scope {
  @has_ended = false
  @check_block(body)
  self
}

fn Scope.after_side(take self, case: Case, body: [Statement]) -> Scope {
  @known.enter(case)
  @after(body)
}

fn Scope.after_item(take self, each: Each, at: Size) -> Scope {
  @set(each.name, at)
  @after(each.body)
}

// A parallel branch can't change anything that another reads. So the order in which people work
// makes no difference, and a replay can run the branches one after another.
fn Scope.fork(take self) -> Scope { Scope { ..self, may_return: false, earlier: [] } }

// This has to see every branch before any is checked, since one may read what a later one sets.
fn Scope.find_conflicts(edit self, assigned: Assignments) {
  for name, assignment in assigned.by_name {
    if @known.always.has(name) {
      @conflicts[name] = :when_set
      continue
    }

    was_known = @known.has(name)
    @known.forget(name, assignment)
    if was_known and not @known.has(name) { @conflicts[name] = :when_read(assignment.at) }
  }
}

fn Scope.check_branches(edit self, branches: [Branch]) {
  assigned = branches.map(branch => Assignments(branch.body))
  for each in assigned { @find_conflicts(each) }

  ends = branches.map(branch => @fork().after(branch.body))
  if ends.any(end => end.has_ended) { @has_ended = true }
  @known.join(assigned, ends.map(end => end.known))
}

fn Scope.check_parallel_for(edit self, each: Each, collect: Collect?, at: Size) {
  @fork().check_expression(each.items)
  var assigned = Assignments(each.body)
  assigned.add(each.name, at)
  @find_conflicts(assigned)

  end = @fork().after_item(each, at)
  if collect is some(wanted) {
    end.check_known(wanted.name, wanted.at)
    @set(wanted.list_name, wanted.at)
  }
}

// Goes on from a choice at which exactly one of these paths was taken.
fn Scope.merge_paths(edit self, paths: [Scope]) {
  have_all_ended = paths.all(path => path.has_ended)
  var is_first = true
  for path in paths {
    if path.has_ended and not have_all_ended { continue }
    @known = if is_first { path.known } else { @known.merged(path.known) }
    is_first = false
  }

  if have_all_ended { @has_ended = true }
}

fn Scope.check_prompt(self, prompt: Prompt) {
  @check_text(prompt.wording)
  if prompt.assignee is some(assignee) { @check_expression(assignee) }
}

fn Scope.check_text(self, pieces: [Piece]) {
  for piece in pieces {
    if piece is :hole(inner) { @check_expression(inner) }
  }
}

fn Scope.check_expression(self, expression: Expression) {
  match expression.form {
    :number(_) | :truth(_) => {}
    :text(pieces) => @check_text(pieces)
    :list(items) => for item in items { @check_expression(item) }
    :name(name) => @check_known(name, expression.at)
    :call(call) => @check_call(call, expression.at)
    :count(inner) | :opposite(inner) | :negative(inner) => @check_expression(inner)
    :chain(first, links) => {
      @check_expression(first)
      for link in links { @check_expression(link.operand) }
    }
  }
}

fn Scope.check_known(self, name: Str, at: Size) {
  if @known.has(name) { return }
  if @conflicts.get(name) is some(:when_read(set_at)) { fail conflict(name, set_at) }
  may_be_set = @earlier.any(statements => Assignments(statements).by_name.has(name))
  problem = if may_be_set { "isn't always set" } else { "isn't set" }
  fail Mistake { at, message: "`{name}` {problem} at this point" }
}

fn Scope.check_call(self, call: Call, at: Size) {
  function = @procedure.functions.get(call.name)
    else fail Mistake { at, message: "there's no function named `{call.name}`" }

  if call.arguments.size != function.parameters.size {
    wanted = function.parameters.size.with_noun("value", "values")
    fail Mistake { at, message: "`{call.name}` takes {wanted}, not {call.arguments.size}" }
  }

  for argument in call.arguments { @check_expression(argument) }
}
