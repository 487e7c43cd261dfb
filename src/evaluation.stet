// Works out the values of expressions, and counts that work.
part of machine

fn Machine.evaluate(edit self, expression: Expression, names: Names) -> Value {
  max_depth deepest_nesting

  at = expression.at
  @budget.spend(work.of_form(expression.form), at)
  match expression.form {
    :number(number) => :number(number)
    :truth(truth) => :truth(truth)
    :text(pieces) => text_of(@fill(pieces, at, names), at)
    :list(items) => list_of(@evaluate_all(items, names), at)
    :name(name) => look_up(names, name)
    :call(call) => @call(call, at, names)
      else fail Mistake { at, message: "`{call.name}` didn't return a value" }
    :count(inner) => :number(@evaluate(inner, names).as_list(inner.at).all.size)
    :opposite(inner) => :truth(not @holds(inner, names))
    :negative(inner) => {
      number = @evaluate(inner, names).as_number(inner.at)
      values.apply(:minus, :number(0), :number(number), at)
    }
    :chain(first, links) => @evaluate_chain(first, links, names)
  }
}

fn look_up(names: Names, name: Str) -> Value {
  names.get(name) else panic("the scope check found that every name is set")
}

fn Machine.evaluate_all(edit self, expressions: [Expression], names: Names) -> List<Value> {
  var results = List<Value>()
  for expression in expressions { results.push(@evaluate(expression, names)) }
  results
}

fn Machine.evaluate_chain(edit self, first: Expression, links: [Link], names: Names) -> Value {
  var value = @evaluate(first, names)
  for link in links {
    // A chain's operators are all of one level, so the rest of it can't change this result.
    if (link.operator, value) is (:either, :truth(true)) | (:both, :truth(false)) { break }
    operand = @evaluate(link.operand, names)
    @budget.spend(work.of_operator(link.operator, value, operand), first.at)
    value = values.apply(link.operator, value, operand, first.at)
  }

  value
}

fn Machine.holds(edit self, condition: Expression, names: Names) -> Bool {
  @evaluate(condition, names).as_truth(condition.at)
}

fn Machine.show(edit self, expression: Expression, names: Names) -> Text {
  value = @evaluate(expression, names)
  @budget.spend(work.of_showing(value), expression.at)
  value.shown()
}

fn Machine.fill(edit self, pieces: [Piece], at: Size, names: Names) -> Text {
  var text = ""
  for piece in pieces {
    match piece {
      :literal(literal) => {
        @budget.spend(work.of_copying(literal), at)
        text.add(literal)
      }
      :hole(inner) => text.add(@show(inner, names))
    }

    values.check_size(text.size, at)
  }

  text
}
