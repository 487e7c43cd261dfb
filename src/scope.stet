// Checks a procedure's names without running it, so that a misspelling is found today and not three
// weeks into the handover.
import ./syntax { Each, Expression, Mistake, Piece, Procedure, Prompt, Statement }

// What holds at one point in a procedure.
type Scope {
  known: Set<Text> = Set(),    // The names that are set on every path to this point.
  written: Set<Text> = Set(),  // The names that are set on some path.
}

pub fn check_names(procedure: Procedure) fails Mistake {
  var scope = Scope {}
  scope.check_block(procedure.body)
}

fn Scope.check_block(edit self, body: [Statement]) {
  for statement in body { @check_statement(statement) }
}

fn Scope.check_statement(edit self, statement: Statement) {
  at = statement.at
  match statement.action {
    :errand(prompt) => @check_prompt(prompt)
    :ask(name, wanted, prompt) => {
      if wanted is :one_of(choices) { @check_expression(choices) }
      @check_prompt(prompt)
      @set(name, at)
    }
    :say(message) => @check_expression(message)
    :set(name, value) => {
      @check_expression(value)
      @set(name, at)
    }
    :choose(arms, otherwise) => {
      var paths = List<Scope>()
      for arm in arms {
        @check_expression(arm.condition)
        paths.push(@after(arm.body))
      }

      @merge_paths(@after(otherwise), paths)
    }
    :while_loop(condition, body) => {
      @check_expression(condition)
      @written = @after(body).written
    }
    :repeat_loop(body, until) => {
      @check_block(body)
      @check_expression(until)
    }
    :for_loop(each) => @written = @after_item(each, at).written
  }
}

fn Scope.set(edit self, name: Str, _at: Size) {
  @known.add(name)
  @written.add(name)
}

fn Scope.after(take self, body: [Statement]) -> Scope {
  @check_block(body)
  self
}

fn Scope.after_item(take self, each: Each, at: Size) -> Scope {
  @check_expression(each.items)
  @set(each.name, at)
  @after(each.body)
}

// Goes on from a fork at which exactly one of these paths was taken.
fn Scope.merge_paths(edit self, take first: Scope, others: [Scope]) {
  self = first
  for path in others {
    @known = @known.intersection(path.known)
    @written.add_all(path.written)
  }
}

fn Scope.check_prompt(self, prompt: Prompt) {
  @check_text(prompt.wording)
  if prompt.assignee is some(assignee) { @check_expression(assignee) }
}

fn Scope.check_text(self, pieces: [Piece]) {
  for piece in pieces {
    if piece is :hole(inner) { @check_expression(inner) }
  }
}

fn Scope.check_expression(self, expression: Expression) {
  match expression.form {
    :number(_) | :truth(_) => {}
    :text(pieces) => @check_text(pieces)
    :list(items) => for item in items { @check_expression(item) }
    :name(name) => if not @known.has(name) {
      problem = if @written.has(name) { "isn't always set" } else { "isn't set" }
      fail Mistake { at: expression.at, message: "`{name}` {problem} at this point" }
    }
    :opposite(inner) | :negative(inner) => @check_expression(inner)
    :chain(first, links) => {
      @check_expression(first)
      for link in links { @check_expression(link.operand) }
    }
  }
}
