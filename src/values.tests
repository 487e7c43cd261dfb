fn outcome(left: Value, operator: Operator, right: Value) -> Text {
  apply(operator, left, right, 0).spelled() catch mistake { mistake.message }
}

fn pair() -> Value { list_of([text_of("a", 0), :number(2)], 0) }

test "each operator gives the right result on two numbers" {
  operators = Operator.all.filter(each => each is not :either | :both | :member | :item)
  expect operators.map(each => "{each.symbol} {outcome(:number(-7), each, :number(2))}").join("; ")
    == "== no; != yes; <= yes; >= no; < yes; > no; + -5; - -9; * -14; / -3; % -1"
  expect operators.map(each => "{each.symbol} {outcome(:number(3), each, :number(3))}").join("; ")
    == "== yes; != no; <= yes; >= yes; < no; > no; + 6; - 0; * 9; / 1; % 0"
}

test "text and lists can be joined, and a list can be searched and indexed" {
  expect outcome(text_of("a", 0), :plus, text_of("b", 0)) == `"ab"`
  expect outcome(pair(), :plus, list_of([:truth(true)], 0)) == `["a", 2, yes]`
  expect outcome(:number(2), :member, pair()) == "yes"
  expect outcome(text_of("2", 0), :member, pair()) == "no"
  expect outcome(pair(), :item, :number(1)) == `"a"`
  expect pair().shown() == "a, 2"
}

test "what can't be computed is a mistake" {
  expect outcome(:number(1), each(:divide, :remainder), :number(0)) == "this divides by 0"
  expect outcome(:number(Int.min_value()), each(:plus, :times, :divide), :number(-1))
    == "the result is too large"
  expect outcome(text_of("a", 0), :plus, :number(1)) == "`+` doesn't work on text and a number"
  position = each(0, 3)
  expect outcome(pair(), :item, :number(position)) == "there's no item {position} in a list of 2"
}

// Values are made from these, since a list has to know its own size and depth.
type Sample = number(Int) | truth(Bool) | text(Text) | list(List<Sample>)

fn Sample.value(self) -> Value {
  match self {
    :number(number) => :number(number)
    :truth(truth) => :truth(truth)
    :text(text) => text_of(text, 0)
    :list(items) => list_of(items.map(item => item.value()), 0)
  }
}

test "no operator panics" (left: Sample, operator: Operator, right: Sample) {
  _ = outcome(left.value(), operator, right.value())
}

test "different values are spelled differently" (first: Sample, second: Sample) {
  (a, b) = (first.value(), second.value())
  expect (a.spelled() == b.spelled()) == (first == second) and (a == b) == (first == second)
  expect text_of(a.shown(), 0).spelled() != a.spelled() or a is :text(_)
}
