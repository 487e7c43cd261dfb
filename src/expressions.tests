// Shows how an expression was grouped.
fn outline(expression: Expression) -> Text {
  match expression.form {
    :number(number) => "{number}"
    :truth(truth) => "{truth}"
    :name(name) => name
    :text(pieces) => pieces.map(outline_piece).join("")
    :list(items) => "[{items.map(outline).join(" ")}]"
    :call(call) => "{call.name}({call.arguments.map(outline).join(" ")})"
    :count(inner) => "(count {outline(inner)})"
    :opposite(inner) => "(not {outline(inner)})"
    :negative(inner) => "(-{outline(inner)})"
    :chain(first, links) => {
      rest = links.map(link => " {link.operator.symbol} {outline(link.operand)}")
      "({outline(first)}{rest.join("")})"
    }
  }
}

fn outline_piece(piece: Piece) -> Text {
  match piece {
    :literal(text) => text
    :hole(inner) => "<{outline(inner)}>"
  }
}

fn parsed(source: Str) -> Text {
  var input = scan.new(source)
  outline(parse_expression(edit input)) catch Mistake(mistake) { "{mistake.at}: {mistake.message}" }
}

test "operators bind as usual" {
  expect parsed("1 + 2 * 3 - -4") == "(1 + (2 * 3) - (-4))"
  expect parsed("f(a, g())[count(b)]") == "(f(a g()) [] (count b))"
  expect parsed("(1 + 2) * 3") == "((1 + 2) * 3)"
  expect parsed("not a in b or c <= 1 and yes") == "((not (a in b)) or ((c <= 1) and true))"
  expect parsed("-[1, 2,][n]") == "(-([1 2] [] n))"
}

test "a name may start with a keyword" {
  expect parsed("nothing or yesterday in index") == "(nothing or (yesterday in index))"
}

test "text has holes and escapes" {
  expect parsed(`"Pay {fee * 2} to \"{"Zoë"}\" \{\\\}"`) == `Pay <(fee * 2)> to "<Zoë>" {\}`
}

test "a mistake in an expression says where it is" {
  expect parsed("1 +") == "3: expected a value"
  expect parsed("[1 2]") == "3: expected `,` or `]`"
  expect parsed("1 + do") == "4: expected a value, not the keyword `do`"
  expect parsed("1 < 2 < 3") == "0: comparisons have to be joined by `and` or `or`"
  expect parsed("9223372036854775808") == "0: this number is too large"
  expect parsed(" \"open\n\"") == "1: this text isn't closed on its line"
  expect parsed(`"\n"`) == "2: expected a quote, a brace or a backslash after `\\`"
}

test "deep nesting doesn't overflow the stack" {
  expect parsed(each("(", "[", "-", "not ", "\"\{", "a[").repeat(5000)) fails TooDeep {}
}
