// A procedure as it was written. Each `at` is a byte offset in its source.

// Something that's wrong with a procedure, whether it was found by reading it or by running it.
pub data Mistake { at: Size, message: Text }

pub data Expression { at: Size, form: Form }

pub type Form =
  | number(Int)
  | truth(Bool)
  | text(List<Piece>)
  | list(List<Expression>)
  | name(Text)
  | call(Call)
  | count(Expression)
  | opposite(Expression)
  | negative(Expression)
  // Operators that apply from left to right. They're in a list so that a long sum isn't a deep
  // tree.
  | chain(Expression, List<Link>)

pub type Piece = literal(Text) | hole(Expression)
pub data Call { name: Text, arguments: List<Expression> }
pub data Link { operator: Operator, operand: Expression }

// A symbol has to come before any that it starts with, since the parser tries them in order.
pub table Operator | symbol: Str | level: Level {
  either           | "or"        | :disjunction
  both             | "and"       | :conjunction
  equal            | "=="        | :comparison
  unequal          | "!="        | :comparison
  at_most          | "<="        | :comparison
  at_least         | ">="        | :comparison
  below            | "<"         | :comparison
  above            | ">"         | :comparison
  member           | "in"        | :comparison
  plus             | "+"         | :sum
  minus            | "-"         | :sum
  times            | "*"         | :product
  divide           | "/"         | :product
  remainder        | "%"         | :product
  item             | "[]"        | :operand
}

// How tightly an operator binds, loosest first.
pub type Level = disjunction | conjunction | comparison | sum | product | operand

pub data Procedure { body: List<Statement>, functions: Map<Text, Function> }
pub data Function { parameters: List<Text>, body: List<Statement> }

pub data Statement { at: Size, action: Action }

pub type Action =
  | errand(Prompt)
  | ask(name: Text, Wanted, Prompt)
  | say(Expression)
  | set(name: Text, Expression)
  | choose(List<Arm>, otherwise: List<Statement>)
  | while_loop(condition: Expression, body: List<Statement>)
  | repeat_loop(body: List<Statement>, until: Expression)
  | for_loop(Each)
  | parallel(List<Branch>)
  | parallel_for(Each, Collect?)
  | call(Call)
  | version(name: Text, new_body: List<Statement>, old_body: List<Statement>)
  | leave(result: Expression?)
  | stop(reason: List<Piece>)

pub data Prompt { wording: List<Piece>, assignee: Expression? }

// The kind of answer that a question wants.
pub type Wanted = text | number | yesno | list | one_of(Expression)

// One `if` or `else if`.
pub data Arm { condition: Expression, body: List<Statement> }

pub data Each { name: Text, items: Expression, body: List<Statement> }

pub data Branch { name: Text, body: List<Statement> }

// Makes a list of the value that `name` had at the end of each item's branch.
pub data Collect { at: Size, name: Text, list_name: Text }
