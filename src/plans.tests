// Random procedures for model.tests, with every kind of statement that a step can be in.
//
// Each branch and function has a topic: some text that answers set, and that steers choices and
// shows in wordings. So a value that's stored wrongly turns into a wrong request.
import random { Rng }
import ./requests { Kind }

// With only two, many steps look alike.
pub type Word = a | b

pub data Step { word: Word, shows_topic: Bool, by: Word? }

pub type Node =
  | errand(Step)
  | question(Step, name: Word, Kind)
  | set(Word)
  | choice(if_first: List<Node>, otherwise: List<Node>)
  | twice(List<Node>)
  | until_no(List<Node>)
  | items(Items, List<Node>)
  | fork(left: List<Node>, right: List<Node>)
  | parallel_items(Items, List<Node>)
  | call(function: Text, argument: Word, body: List<Node>)
  | leave
  | stop(Word)
  | mistake(Slip)
  | revision(Revision, after: List<Node>, before: List<Node>)

// The loop that runs away looks in a huge list, which counts as much work but takes little time.
pub table Slip | source: Str {
  division     | `say 1 / 0`
  mixed_kinds  | `say 1 == "1"`
  circle       | `while yes { }`
  doubling     | `z = [] while yes { z = [z, z] }`
  runaway      | `i = 0 z = [] while i < 18 { z = [z, z] i = i + 1 } while 1 in [1, z] { i = i + 1 }`
}

pub type Items = written(List<Word>) | asked

// One of the edits that may be made to a procedure. If it's declared, this is its version's name.
pub type Revision = u | v | w

// How a revision appears in the source.
pub type Edition = original | undeclared | declared

pub fn pick<T: Copy>(edit rng: Rng, options: [T]) -> T { options[rng.below(options.size)] }

pub fn random_plan(edit rng: Rng, depth: Int, may_return: Bool = false) -> List<Node> {
  var plan = List<Node>()
  for _ in 0..rng.below(2) + depth.sign() { plan.push(random_node(edit rng, depth, may_return)) }
  plan
}

// Has an answer choose between steps that often look alike, so that a correction matters.
pub fn steered(edit rng: Rng) -> List<Node> {
  step = Step { word: pick(edit rng, Word.all), shows_topic: false, by: none }
  var plan: List<Node> = [:question(step, pick(edit rng, Word.all), :text)]
  plan.push(:choice(random_errands(edit rng), random_plan(edit rng, 1)))
  plan.push(pick(edit rng, random_row(edit rng)))
  plan + random_plan(edit rng, 2)
}

// Has an answer stop the run, between branches that have steps of their own.
pub fn stoppable(edit rng: Rng) -> List<Node> {
  step = Step { word: pick(edit rng, Word.all), shows_topic: false, by: :a }
  stop = Node.stop(pick(edit rng, Word.all))
  stopping = pick(edit rng, [stop, :revision(:u, [stop], []), :revision(:v, [], [stop])])
  var deciding: List<Node> = [:question(step, :a, :text), :choice([], [stopping])]
  deciding.append(random_plan(edit rng, 1))
  inner = Node.fork(deciding, random_plan(edit rng, 2))
  steered(edit rng) + [:fork(random_plan(edit rng, 2), [inner])] + random_errands(edit rng)
}

// Makes each revision in turn to a few plain errands, so that one's steps often pass for another's.
pub fn random_row(edit rng: Rng) -> List<Node> {
  Revision.all.map(
    revision => Node.revision(revision, random_errands(edit rng), random_errands(edit rng))
  )
}

fn random_errands(edit rng: Rng) -> List<Node> {
  random_words(edit rng).map(word => Node.errand(Step { word, shows_topic: false, by: none }))
}

fn random_node(edit rng: Rng, depth: Int, may_return: Bool) -> Node {
  if depth == 0 or rng.below(5) == 0 { return random_leaf(edit rng, may_return) }
  shape = rng.below(11)

  // Shapes 0 and 1 are parallel, and 2 is a call.
  inner_may_return = shape == 2 or (may_return and shape > 2)
  first = random_plan(edit rng, depth - 1, inner_may_return)
  second = random_plan(edit rng, depth - 1, inner_may_return)
  match shape {
    0 => :fork(first, second)
    1 => :parallel_items(random_items(edit rng), first)
    2 => :call("f{rng.below(1 << 40)}", pick(edit rng, Word.all), first)
    3 => :choice(first, second)
    4 => :twice(first)
    5 => :until_no(first)
    6 => :items(random_items(edit rng), first)
    else => :revision(pick(edit rng, Revision.all), first, second)
  }
}

fn random_leaf(edit rng: Rng, may_return: Bool) -> Node {
  word = pick(edit rng, Word.all)
  by: Word? = if rng.below(4) == 0 { pick(edit rng, Word.all) } else { none }
  step = Step { word: pick(edit rng, Word.all), shows_topic: rng.below(3) == 0, by }
  kinds: List<Kind> = [:text, :number, :yesno, :list, :one_of(["a", "b"]), :one_of(["b"])]
  match rng.below(41) {
    0 => :mistake(pick(edit rng, Slip.all))
    1..=8 if may_return => :leave
    9..=12 => :set(word)
    13..=26 => :question(step, word, pick(edit rng, kinds))
    40 => :stop(word)
    else => :errand(step)
  }
}

fn random_items(edit rng: Rng) -> Items {
  if rng.below(3) == 0 { :asked } else { :written(random_words(edit rng)) }
}

pub fn random_words(edit rng: Rng) -> List<Word> {
  List.filled_by(pick(edit rng, [0, 1, 1, 2, 2, 2]), _ => pick(edit rng, Word.all))
}

pub fn source(plan: [Node], editions: Map<Revision, Edition>) -> Text {
  var writer = Writer { editions }
  body = writer.lines(plan, 0)
  "t0 = \"a\"\n{body}\n{writer.functions}"
}

type Writer { editions: Map<Revision, Edition>, functions: Text = "", counters: Int = 0 }

// `forks` counts the parallel branches around the plan. A branch can't set a name from before it,
// so each has its own topic, and an `if yes` hides any other name from the branches that follow.
fn Writer.lines(edit self, plan: [Node], forks: Int) -> Text {
  var lines = List<Text>()
  for node in plan { lines.push(@statement(node, forks)) }
  lines.join("\n")
}

fn Writer.statement(edit self, node: Node, forks: Int) -> Text {
  (topic, inner) = ("t{forks}", "t{forks + 1}")
  match node {
    :errand(step) => "do {prompt(step, topic)}"
    :question(step, name, kind) =>
      hidden("ask {name.name}: {wanted(kind)} {prompt(step, topic)} {topic} = {shown(name.name)}")
    :set(word) => "{topic} = {quoted(word.name)}"
    :choice(if_first, otherwise) => "if {topic} in [\"a\", \"1\", \"yes\"] "
      + "{braced(@lines(if_first, forks))} else {braced(@lines(otherwise, forks))}"
    :twice(body) => {
      @counters += 1
      n = "n{@counters}"
      hidden("{n} = 0 while {n} < 2 {braced("{n} = {n} + 1 {@lines(body, forks)}")}")
    }
    :until_no(body) =>
      hidden("repeat {braced("{@lines(body, forks)} ask again: yesno \"Again?\"")} until not again")
    :items(items, body) => {
      block = braced("{topic} = x{forks} {@lines(body, forks)}")
      hidden("{listing(items, forks)} for x{forks} in xs{forks} {block}")
    }
    :fork(left, right) => {
      (l, r) = (@branch("l", left, forks), @branch("r", right, forks))
      hidden("parallel {braced("{l} {r}")} {topic} = l{forks} + r{forks}")
    }
    :parallel_items(items, body) => {
      block = braced("{inner} = x{forks + 1} {@lines(body, forks + 1)}")
      hidden(
        "{listing(items, forks)} parallel for x{forks + 1} in xs{forks} {block} "
          + "collect {inner} as all {topic} = {shown("all")}"
      )
    }
    :call(function, argument, body) => {
      block = braced("{@lines(body, 0)} return t0")
      @functions.add("function {function}(t0) {block}\n")
      "{topic} = {function}({quoted(argument.name)})"
    }
    :leave => "return {topic}"
    :stop(word) => "stop {quoted("{word.name} \{{topic}}")}"
    :mistake(slip) => hidden(slip.source)
    :revision(revision, after, before) => match @editions[revision] {
      :original => @lines(before, forks)
      :undeclared => @lines(after, forks)
      :declared => "version {revision.name} {braced(@lines(after, forks))} "
        + "else {braced(@lines(before, forks))}"
    }
  }
}

// The branch leaves its last topic in a name of its own.
fn Writer.branch(edit self, name: Str, body: [Node], forks: Int) -> Text {
  inner = "t{forks + 1}"
  "branch {name} {braced("{inner} = t{forks} {@lines(body, forks + 1)} {name}{forks} = {inner}")}"
}

fn prompt(step: Step, topic: Str) -> Text {
  wording = quoted(if step.shows_topic { "{step.word.name} \{{topic}}" } else { step.word.name })
  if step.by is some(who) { "{wording} by {quoted(who.name)}" } else { wording }
}

fn wanted(kind: Kind) -> Text {
  match kind {
    :text => "text"
    :number => "number"
    :yesno => "yesno"
    :list => "list"
    :one_of(choices) => "one of [{choices.map(choice => quoted(choice)).join(", ")}]"
  }
}

fn listing(items: Items, forks: Int) -> Text {
  match items {
    :written(words) => "xs{forks} = [{words.map(word => quoted(word.name)).join(", ")}]"
    :asked => "ask xs{forks}: list \"Which?\""
  }
}

fn quoted(text: Str) -> Text { "\"{text}\"" }
fn shown(name: Str) -> Text { quoted("\{{name}}") }
fn braced(body: Str) -> Text { "\{ {body} }" }
fn hidden(body: Str) -> Text { "if yes {braced(body)}" }
