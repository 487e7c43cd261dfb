// Reads expressions, and the words that they're made of.
import scan { Scanner }
import ./syntax { Call, Expression, Form, Level, Link, Mistake, Operator, Piece }

const digits = ascii_set("0123456789")
const word_bytes = ascii_set_where(c => c is 'a'..='z' | 'A'..='Z' | '0'..='9' | '_')
const text_stops = ascii_set("\"\\\{\r\n")

const keywords: List<Text> = [
  "and", "ask", "by", "collect", "do", "else", "for", "function", "if", "in", "no", "not", "or",
  "parallel", "repeat", "return", "say", "until", "version", "while", "yes",
]

pub fn next_offset(edit input: Scanner) -> Size {
  _ = input.skip_to_token()
  input.offset()
}

pub fn expected(edit input: Scanner, what: Str) -> Mistake {
  Mistake { at: next_offset(edit input), message: "expected {what}" }
}

// Consumes a keyword or a piece of punctuation, if it comes next.
pub fn eat(edit input: Scanner, token: Str) -> Bool {
  if word_bytes.has(token[0]) {
    input.eat_keyword(token, word_bytes)
  } else {
    input.eat_token(token)
  }
}

pub fn need(edit input: Scanner, token: Str) {
  if not eat(edit input, token) { fail expected(edit input, "`{token}`") }
}

// `what` describes the name, for the message if there isn't one.
pub fn parse_name(edit input: Scanner, what: Str) -> Text {
  at = next_offset(edit input)
  name: Text = input.eat_word(word_bytes)
  if name.is_empty() or name[0].is_digit() { fail Mistake { at, message: "expected {what}" } }
  if keywords.has(name) {
    fail Mistake { at, message: "expected {what}, not the keyword `{name}`" }
  }

  name
}

// Reads items that are separated by commas, and then `close`. A last comma is allowed.
pub fn parse_items<T: Owned, E>(
  edit input: Scanner,
  close: Str,
  parse_item: fn(edit Scanner) -> T fails E,
) -> List<T> {
  var items = List<T>()
  while not eat(edit input, close) {
    items.push(parse_item(edit input))
    if eat(edit input, close) { break }
    if not eat(edit input, ",") { fail expected(edit input, "`,` or `{close}`") }
  }

  items
}

pub fn parse_expression(edit input: Scanner) -> Expression { parse_level(edit input, :disjunction) }

// Reads an expression whose operators bind at least as tightly as `level`.
fn parse_level(edit input: Scanner, level: Level) -> Expression {
  max_depth 600  // That's 100 brackets, since each goes through every level.

  at = next_offset(edit input)
  if level is :comparison and eat(edit input, "not") {
    return Expression { at, form: :opposite(parse_level(edit input, level)) }
  }

  if level is :operand {
    if not eat(edit input, "-") { return parse_indexed(edit input) }
    return Expression { at, form: :negative(parse_level(edit input, level)) }
  }

  tighter = Level.all[Int(level) + 1]
  first = parse_level(edit input, tighter)
  var links = List<Link>()
  while eat_operator(edit input, level) is some(operator) {
    links.push(Link { operator, operand: parse_level(edit input, tighter) })
  }

  if level is :comparison and links.size > 1 {
    fail Mistake { at, message: "comparisons have to be joined by `and` or `or`" }
  }

  chained(first, links)
}

fn eat_operator(edit input: Scanner, level: Level) -> Operator? {
  for operator in Operator.all {
    if operator.level == level and eat(edit input, operator.symbol) { return operator }
  }

  none
}

fn chained(take first: Expression, take links: List<Link>) -> Expression {
  if links.is_empty() { first } else { Expression { at: first.at, form: :chain(first, links) } }
}

fn parse_indexed(edit input: Scanner) -> Expression {
  first = Expression { at: next_offset(edit input), form: parse_atom(edit input) }
  var links = List<Link>()
  while eat(edit input, "[") {
    links.push(Link { operator: :item, operand: parse_expression(edit input) })
    need(edit input, "]")
  }

  chained(first, links)
}

fn parse_atom(edit input: Scanner) -> Form {
  at = next_offset(edit input)
  if input.peek_byte() == '"' { return :text(parse_text(edit input)) }
  if eat(edit input, "yes") { return :truth(true) }
  if eat(edit input, "no") { return :truth(false) }
  if eat(edit input, "[") { return :list(parse_items(edit input, "]", parse_expression)) }
  if eat(edit input, "(") {
    inner = parse_expression(edit input)
    need(edit input, ")")
    return inner.form
  }

  number = input.eat_while(digits)
  if not number.is_empty() {
    return :number(number.to_int() else fail Mistake { at, message: "this number is too large" })
  }

  name = parse_name(edit input, "a value")
  if not eat(edit input, "(") { return :name(name) }
  call = parse_call(edit input, name)
  if name != "count" { return :call(call) }
  [list] = call.arguments else fail Mistake { at, message: "`count` takes one list" }
  :count(list)
}

// Reads the rest of a call, after its opening bracket.
pub fn parse_call(edit input: Scanner, name: Str) -> Call {
  Call { name, arguments: parse_items(edit input, ")", parse_expression) }
}

// Reads text in quotes, in which an expression may stand between braces.
pub fn parse_text(edit input: Scanner) -> List<Piece> {
  at = next_offset(edit input)
  if not input.eat("\"") { fail expected(edit input, "text in quotes") }
  var pieces = List<Piece>()
  while not input.eat("\"") {
    if input.eat("\{") {
      pieces.push(:hole(parse_expression(edit input)))
      need(edit input, "}")
    } else if input.eat("\\") {
      pieces.push(:literal(parse_escaped(edit input)))
    } else {
      literal = input.eat_until_one_of(text_stops)
      if literal.is_empty() {
        fail Mistake { at, message: "this text isn't closed on its line" }
      }

      pieces.push(:literal(literal))
    }
  }

  pieces
}

fn parse_escaped(edit input: Scanner) -> Text {
  for mark in ["\"", "\\", "\{", "}"] {
    if input.eat(mark) { return mark }
  }

  fail Mistake {
    at: input.offset(),
    message: "expected a quote, a brace or a backslash after `\\`",
  }
}
