// Reads a procedure's statements.
import scan { Scanner }
import ./expressions {
  eat, expected, need, next_offset, parse_call, parse_expression, parse_items, parse_name,
  parse_text,
}
import ./syntax {
  Action, Arm, Branch, Collect, Each, Function, Mistake, Procedure, Prompt, Statement, Wanted,
}

pub fn parse(source: Str) -> Procedure fails Mistake {
  var input = scan.new(source, scan.Comments { line: "#" })
  parse_procedure(edit input) catch TooDeep(_) {
    fail Mistake { at: input.offset(), message: "this is nested too deeply" }
  }
}

fn parse_procedure(edit input: Scanner) -> Procedure {
  var procedure = Procedure { body: [], functions: Map() }
  while input.skip_to_token() is not none {
    if eat(edit input, "function") {
      parse_function(edit input, edit procedure.functions)
    } else {
      procedure.body.push(parse_statement(edit input))
    }
  }

  procedure
}

fn parse_function(edit input: Scanner, edit functions: Map<Text, Function>) {
  at = next_offset(edit input)
  name = parse_name(edit input, "the function's name")
  if functions.has(name) or name == "count" {
    fail Mistake { at, message: "there's already a function named `{name}`" }
  }

  need(edit input, "(")
  parameters = parse_items(edit input, ")", (edit rest) => parse_name(edit rest, "a parameter"))
  if Set.of(parameters).size < parameters.size {
    fail Mistake { at, message: "two of the parameters have the same name" }
  }

  functions[name] = Function { parameters, body: parse_block(edit input) }
}

fn parse_block(edit input: Scanner) -> List<Statement> {
  max_depth 100

  at = next_offset(edit input)
  need(edit input, "\{")
  var statements = List<Statement>()
  while not eat(edit input, "}") {
    if input.skip_to_token() is none { fail Mistake { at, message: "this `\{` is never closed" } }
    statements.push(parse_statement(edit input))
  }

  statements
}

fn parse_statement(edit input: Scanner) -> Statement {
  Statement { at: next_offset(edit input), action: parse_action(edit input) }
}

fn parse_action(edit input: Scanner) -> Action {
  if eat(edit input, "do") { return :errand(parse_prompt(edit input)) }
  if eat(edit input, "ask") { return parse_ask(edit input) }
  if eat(edit input, "say") { return :say(parse_expression(edit input)) }
  if eat(edit input, "if") { return parse_if(edit input) }
  if eat(edit input, "for") { return :for_loop(parse_each(edit input)) }
  if eat(edit input, "parallel") { return parse_parallel(edit input) }
  if eat(edit input, "version") { return parse_version(edit input) }
  if eat(edit input, "while") {
    return :while_loop(parse_expression(edit input), parse_block(edit input))
  }

  if eat(edit input, "repeat") {
    body = parse_block(edit input)
    need(edit input, "until")
    return :repeat_loop(body, parse_expression(edit input))
  }

  if eat(edit input, "return") { return parse_return(edit input) }

  at = next_offset(edit input)
  name = parse_name(edit input, "a statement")
  if eat(edit input, "(") { return :call(parse_call(edit input, name)) }
  if eat(edit input, "=") { return :set(name, parse_expression(edit input)) }

  // This isn't a keyword, since a run under way may have recorded it as a name.
  if name == "stop" { return :stop(parse_text(edit input)) }
  fail Mistake { at, message: "expected a statement, such as `do`, `ask` or `{name} = …`" }
}

// This is the one place where a line break matters. A call on the next line could pass for a value.
fn parse_return(edit input: Scanner) -> Action {
  end = input.offset()
  next = input.skip_to_token()
  gap = input.text_since(end)
  if next == '}' or gap.has('\n') or gap.has('\r') { return :leave(none) }
  :leave(parse_expression(edit input))
}

fn parse_prompt(edit input: Scanner) -> Prompt {
  wording = parse_text(edit input)
  Prompt {
    wording,
    assignee: if eat(edit input, "by") { parse_expression(edit input) } else { none },
  }
}

fn parse_ask(edit input: Scanner) -> Action {
  name = parse_name(edit input, "a name for the answer")
  need(edit input, ":")
  :ask(name, parse_wanted(edit input), parse_prompt(edit input))
}

fn parse_wanted(edit input: Scanner) -> Wanted {
  if eat(edit input, "text") { return :text }
  if eat(edit input, "number") { return :number }
  if eat(edit input, "yesno") { return :yesno }
  if eat(edit input, "list") { return :list }
  if eat(edit input, "one") {
    need(edit input, "of")
    return :one_of(parse_expression(edit input))
  }

  fail expected(edit input, "`text`, `number`, `yesno`, `list` or `one of`")
}

fn parse_if(edit input: Scanner) -> Action {
  var arms = List<Arm>()
  loop {
    arms.push(Arm { condition: parse_expression(edit input), body: parse_block(edit input) })
    if not eat(edit input, "else") { return :choose(arms, []) }
    if not eat(edit input, "if") { return :choose(arms, parse_block(edit input)) }
  }
}

fn parse_each(edit input: Scanner) -> Each {
  name = parse_name(edit input, "a name for each item")
  need(edit input, "in")
  Each { name, items: parse_expression(edit input), body: parse_block(edit input) }
}

fn parse_parallel(edit input: Scanner) -> Action {
  if eat(edit input, "for") {
    return :parallel_for(parse_each(edit input), parse_collect(edit input))
  }

  need(edit input, "\{")
  var branches = List<Branch>()
  while not eat(edit input, "}") {
    need(edit input, "branch")
    at = next_offset(edit input)
    name = parse_name(edit input, "the branch's name")
    if branches.any(branch => branch.name == name) {
      fail Mistake { at, message: "there's already a branch named `{name}`" }
    }

    branches.push(Branch { name, body: parse_block(edit input) })
  }

  :parallel(branches)
}

fn parse_collect(edit input: Scanner) -> Collect? {
  if not eat(edit input, "collect") { return none }
  at = next_offset(edit input)
  name = parse_name(edit input, "the name to collect")
  need(edit input, "as")
  Collect { at, name, list_name: parse_name(edit input, "a name for the list") }
}

fn parse_version(edit input: Scanner) -> Action {
  name = parse_name(edit input, "the version's name")
  new_body = parse_block(edit input)
  :version(name, new_body, if eat(edit input, "else") { parse_block(edit input) } else { [] })
}
