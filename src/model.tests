// Compares replay with a plain model, on random procedures, histories and edits. Where the real
// replay walks the procedure and looks entries up, the model walks the journal and ticks steps off.
import random { Rng }
import ./journal { Entry }
import ./rehearsal { position }
import ./replay
import ./requests { Answer, Request }

// With only two, many steps look alike.
type Word = a | b

type Node =
  | errand(Word)
  | question(Word, if_yes: List<Node>, if_no: List<Node>)
  | item(Word, List<Node>)
  | twice(List<Node>)
  | fork(left: List<Node>, right: List<Node>)
  | change(Word, after: List<Node>, before: List<Node>)

fn random_plan(edit rng: Rng, depth: Int) -> List<Node> {
  var plan = List<Node>()
  for _ in 0..rng.below(2) + depth.sign() {
    word = Word.all[rng.below(2)]
    if depth == 0 {
      plan.push(:errand(word))
      continue
    }

    (first, second) = (random_plan(edit rng, depth - 1), random_plan(edit rng, depth - 1))
    plan.push(match rng.below(7) {
      0 => :errand(word)
      1 => :question(word, first, second)
      2 => :item(word, first)
      3 => :twice(first)
      4 => :fork(first, second)
      else => :change(word, first, second)
    })
  }

  plan
}

// How a plan's changes appear in its source.
type Edition = original | undeclared | declared

fn source(plan: [Node], edition: Edition, depth: Int = 0) -> Text {
  plan.map(node => statement(node, edition, depth + 1)).join("\n")
}

fn block(plan: [Node], edition: Edition, depth: Int) -> Text {
  "\{ {source(plan, edition, depth)} }"
}

fn statement(node: Node, edition: Edition, depth: Int) -> Text {
  match node {
    :errand(word) => "do \"{word.name}\""
    :question(word, if_yes, if_no) => {
      "if confirm(\"{word.name}\") {block(if_yes, edition, depth)} else {block(if_no, edition, depth)}"
    }
    :item(word, body) => "for x{depth} in [\"{word.name}\"] {block(body, edition, depth)}"
    :twice(body) => {
      n = "n{depth}"

      // The `if` hides the counter from a later branch, which can't set a name from before it.
      "if yes \{ {n} = 0 while {n} < 2 \{ {n} = {n} + 1 {source(body, edition, depth)} } }"
    }
    :fork(left, right) => {
      "parallel \{ branch l {block(left, edition, depth)} branch r {block(right, edition, depth)} }"
    }
    :change(word, after, before) => match edition {
      :original => source(before, edition, depth)
      :undeclared => source(after, edition, depth)
      :declared => {
        "version {word.name} {block(after, edition, depth)} else {block(before, edition, depth)}"
      }
    }
  }
}

fn program(plan: [Node], edition: Edition) -> Text {
  `function confirm(word) { ask ok: yesno "?" return ok } ` + source(plan, edition)
}

// What's left to do.
type Task = step(key: Text, if_yes: List<Task>, if_no: List<Task>) | both(List<Task>, List<Task>)

// `made` has the changes that apply. Each change named `blocked` begins with a step that nobody
// does.
data Choice { made: List<Word>, blocked: Word? = none }

fn tasks_of(plan: [Node], choice: Choice, path: Str = "", depth: Int = 1) -> List<Task> {
  var tasks = List<Task>()
  for node in plan {
    inner = depth + 1
    tasks.append(match node {
      :errand(word) => [:step("{path}{word.name}", [], [])]
      :question(word, if_yes, if_no) => {
        key = "{path}confirm(\"{word.name}\")/?"
        [:step(key, tasks_of(if_yes, choice, path, inner), tasks_of(if_no, choice, path, inner))]
      }
      :item(word, body) => tasks_of(body, choice, "{path}x{depth} = \"{word.name}\"/", inner)
      :twice(body) => tasks_of(body + body, choice, path, inner)
      :fork(left, right) => [
        :both(
          tasks_of(left, choice, "{path}branch l/", inner),
          tasks_of(right, choice, "{path}branch r/", inner),
        ),
      ]
      :change(word, _, _) if choice.blocked == word => [:step("blocked", [], [])]
      :change(word, after, _) if choice.made.has(word) => tasks_of(after, choice, path, inner)
      :change(_, _, before) => tasks_of(before, choice, path, inner)
    })
  }

  tasks
}

fn ready(tasks: [Task]) -> List<Text> {
  for task in tasks {
    keys: List<Text> = match task {
      :step(key, _, _) => [key]
      :both(left, right) => ready(left) + ready(right)
    }

    if not keys.is_empty() { return keys }
  }

  []
}

fn ticked(tasks: [Task], entry: Entry) -> List<Task> {
  if not ready(tasks).has(key_of(entry.request)) { return copy tasks }
  if ready(tasks[..1]).is_empty() { return ticked(tasks[1..], entry) }
  first: List<Task> = match tasks[0] {
    :step(_, if_yes, if_no) => if entry.answer == :yesno(true) { if_yes } else { if_no }
    :both(left, right) => [:both(ticked(left, entry), ticked(right, entry))]
  }

  first + tasks[1..]
}

fn key_of(request: Request) -> Text { (request.place + [request.wording]).join("/") }

type Verdict = open(List<Text>) | misfit(Int)

fn modeled(plan: [Node], choice: Choice, entries: [Entry]) -> Verdict {
  var tasks = tasks_of(plan, choice)
  for index, entry in entries {
    if not ready(tasks).has(key_of(entry.request)) { return :misfit(index) }
    tasks = ticked(tasks, entry)
  }

  :open(ready(tasks))
}

fn replayed(text: Str, entries: [Entry]) -> Verdict {
  current = position(text, entries) catch replay.Disagreement(found) { return :misfit(found.index) }
  :open(current.open.map(open => key_of(open.request)))
}

// Completes up to `count` random steps, and compares with the model before each.
fn work(
  edit rng: Rng,
  plan: [Node],
  edition: Edition,
  choice: Choice,
  edit entries: List<Entry>,
  count: Int,
) {
  text = program(plan, edition)
  for _ in 0..count {
    expect replayed(text, entries) == modeled(plan, choice, entries)
    current = position(text, entries)
    request = (rng.choice(current.open) else return).request
    answer: Answer = if request.question is none { :done } else { :yesno(rng.below(2) == 0) }
    versions = current.unrecorded_sides(entries)
    entries.push(Entry { request, answer, at: Moment.epoch(), versions })
  }
}

test "replay agrees with the model, before and after an edit" (seed: u32) {
  var rng = random.new(seed)
  for _ in 0..10 {
    plan = random_plan(edit rng, 3) + random_plan(edit rng, 2)
    var entries = List<Entry>()
    steps = rng.below(10)
    work(edit rng, plan, :original, Choice { made: [] }, edit entries, steps)

    every_change = Choice { made: [:a, :b] }
    expect replayed(program(plan, :undeclared), entries) == modeled(plan, every_change, entries)

    // A declared change is made unless a step at that point would have held up the history.
    made = Word.all.filter(
      word => modeled(plan, Choice { made: [], blocked: word }, entries) is :open(_)
    )
    work(edit rng, plan, :declared, Choice { made }, edit entries, 100)
  }
}
