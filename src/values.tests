fn outcome(left: Value, operator: Operator, right: Value) -> Text {
  apply(operator, left, right, 0).spelled() catch mistake { mistake.message }
}

fn pair() -> Value { list_of([:text("a"), :number(2)]) }

test "each operator on two numbers" {
  operators = Operator.all.filter(each => each is not :either | :both | :member | :item)
  expect operators.map(each => "{each.symbol} {outcome(:number(-7), each, :number(2))}").join("; ")
    == "== no; != yes; <= yes; >= no; < yes; > no; + -5; - -9; * -14; / -3; % -1"
  expect operators.map(each => "{each.symbol} {outcome(:number(3), each, :number(3))}").join("; ")
    == "== yes; != no; <= yes; >= yes; < no; > no; + 6; - 0; * 9; / 1; % 0"
}

test "operators on text and lists" {
  expect outcome(:text("a"), :plus, :text("b")) == `"ab"`
  expect outcome(pair(), :plus, list_of([:truth(true)])) == `["a", 2, yes]`
  expect outcome(:number(2), :member, pair()) == "yes"
  expect outcome(:text("2"), :member, pair()) == "no"
  expect outcome(pair(), :item, :number(1)) == `"a"`
  expect pair().shown() == "a, 2"
}

test "what can't be computed is a mistake" {
  expect outcome(:number(1), each(:divide, :remainder), :number(0)) == "this divides by 0"
  expect outcome(:number(Int.min_value()), each(:plus, :times, :divide), :number(-1))
    == "the result is too large"
  expect outcome(:text("a"), :plus, :number(1)) == "`+` doesn't work on text and a number"
  position = each(0, 3)
  expect outcome(pair(), :item, :number(position)) == "there's no item {position} in a list of 2"
}

test "no operator panics" (left: Value, operator: Operator, right: Value) {
  _ = outcome(left, operator, right)
}

test "different values are spelled differently" (a: Value, b: Value) {
  expect (a.spelled() == b.spelled()) == (a == b)
  expect Value.text(a.shown()).spelled() != a.spelled() or a is :text(_)
}
