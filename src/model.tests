// Compares replay with a plain model, on random procedures, histories and edits. The model knows
// nothing of order or of guessing sides. It only lists what's open once some steps are done, and a
// journal fits if each entry was open after the ones before it.
import random { Rng }
import ./codes
import ./journal { Entry }
import ./plans { Change, Edition, Items, Node, Step, pick, random_plan, random_words }
import ./replay
import ./requests { Answer, Kind, Question, Request }
import ./runs { Reply }
import ./script { Script }

// `made` has the changes that apply. Nothing gets past one that's `blocked`.
data Choice { made: List<Change>, blocked: Change? = none }

type Walk {
  choice: Choice,
  entries: [Entry],
  met: List<Request> = [],
  open: List<Request> = [],
  mistakes: Int = 0,
}

data Lane { place: List<Text> = [], topic: Text, depth: Int = 0 }

type Stop = stuck | returned

fn Walk.block(edit self, plan: [Node], edit lane: Lane) fails Stop {
  for node in plan { @node(node, edit lane) }
}

fn Walk.node(edit self, node: Node, edit lane: Lane) fails Stop {
  match node {
    :errand(step) => _ = @answer(request_of(step, lane))
    :question(step, name, kind) => {
      question = Question { name: name.name, kind }
      lane.topic = typed(@answer(Request { ..request_of(step, lane), question }))
    }
    :set(word) => lane.topic = word.name
    :choice(if_first, otherwise) => {
      is_first = lane.topic is "a" | "1" | "yes"
      @block(if is_first { if_first } else { otherwise }, edit lane)
    }
    :twice(body) => @block(body + body, edit lane)
    :until_no(body) => loop {
      @block(body, edit lane)
      if @ask("again", :yesno, "Again?", lane) == :yesno(false) { break }
    }
    :items(items, body) => for (label, item) in @labeled(items, "x{lane.depth}", lane) {
      lane.topic = item
      lane.place.push(label)
      @block(body, edit lane)
      _ = lane.place.pop()
    }
    :fork(left, right) => {
      ends = [
        @branch("branch l", lane.topic, left, lane),
        @branch("branch r", lane.topic, right, lane),
      ]
      lane.topic = joined(ends, "")
    }
    :parallel_items(items, body) => {
      branches = @labeled(items, "x{lane.depth + 1}", lane)
      lane.topic = joined(branches.map(((label, item)) => @branch(label, item, body, lane)), ", ")
    }
    :call(function, argument, body) => {
      label = "{function}(\"{argument.name}\")"
      var inner = Lane { place: lane.place + [label], topic: argument.name }
      @block(body, edit inner) catch :returned {}
      lane.topic = inner.topic
    }
    :leave => fail :returned
    :mistake(_) => {
      @mistakes += 1
      fail :stuck
    }
    :change(change, after, before) => {
      if @choice.blocked == change { fail :stuck }
      @block(if @choice.made.has(change) { after } else { before }, edit lane)
    }
  }
}

// Returns the branch's last topic, or none if it's stuck.
fn Walk.branch(edit self, label: Str, topic: Str, body: [Node], outer: Lane) -> Text? {
  var lane = Lane { place: outer.place + [label], topic, depth: outer.depth + 1 }
  @block(body, edit lane) catch _ { return none }
  lane.topic
}

fn joined(ends: [Text?], separator: Str) -> Text fails Stop {
  ends.map(end => end else fail Stop.stuck).join(separator)
}

fn Walk.labeled(edit self, items: Items, name: Str, lane: Lane) -> List<(Text, Text)> fails Stop {
  words: List<Text> = match items {
    :written(written) => written.map(word => "{word.name}")
    :asked => {
      :list(answered) = @ask("xs{lane.depth}", :list, "Which?", lane) else panic("it's a list")
      answered
    }
  }

  List.filled_by(words.size, index => {
    count = words[..index].count(word => word == words[index]) + 1
    ("{name} = \"{words[index]}\"{if count == 1 { "" } else { " #{count}" }}", words[index])
  })
}

fn request_of(step: Step, lane: Lane) -> Request {
  wording: Text = if step.shows_topic { "{step.word.name} {lane.topic}" } else { step.word.name }
  Request { place: lane.place, wording, assignee: step.by.map(who => "{who.name}") }
}

fn Walk.ask(edit self, name: Str, kind: Kind, wording: Str, lane: Lane) -> Answer fails Stop {
  @answer(Request { place: lane.place, wording, question: Question { name, kind } })
}

fn Walk.answer(edit self, first: Request) -> Answer fails Stop {
  @met.push(first)
  request = Request { ..first, occurrence: @met.count(each => each == first) }
  if @entries.first_where(entry => entry.request == request) is some(entry) { return entry.answer }
  @open.push(request)
  fail :stuck
}

// Returns an answer as a person types it, which is also how it shows in a wording.
fn typed(answer: Answer) -> Text {
  match answer {
    :done => panic("nothing is typed for an errand")
    :text(text) => text
    :number(number) => "{number}"
    :yesno(truth) => if truth { "yes" } else { "no" }
    :list(items) => items.join(", ")
  }
}

type Verdict = fits(open: List<Request>, mistakes: Int) | misfit(Int)

fn walked(plan: [Node], choice: Choice, entries: [Entry]) -> Walk {
  var walk = Walk { choice, entries }, lane = Lane { topic: "a" }
  walk.block(plan, edit lane) catch _ {}
  walk
}

fn modeled(plan: [Node], choice: Choice, entries: [Entry]) -> Verdict {
  for index, entry in entries {
    if not walked(plan, choice, entries[..index]).open.has(entry.request) { return :misfit(index) }
  }

  walk = walked(plan, choice, entries)
  :fits(walk.open, walk.mistakes)
}

fn replayed(script: Script, entries: [Entry]) -> Verdict {
  position = replay.replay(script.procedure, entries) catch found { return :misfit(found.index) }
  :fits(position.open.map(open => open.request), position.faults.size)
}

fn random_answer(edit rng: Rng, request: Request) -> Answer {
  question = request.question else return :done
  match question.kind {
    :text => :text(pick(edit rng, ["a", "b"]))
    :number => :number(pick(edit rng, [1, -2]))
    :yesno => :yesno(rng.below(3) == 0)
    :list => :list(random_words(edit rng).map(word => "{word.name}"))
    :one_of(choices) => :text(pick(edit rng, choices))
  }
}

// Completes up to `count` random steps as the commands would, by their listed codes and through the
// journal's bytes. Compares with the model before each.
fn work(
  edit rng: Rng,
  plan: [Node],
  script: Script,
  choice: Choice,
  edit saved: List<u8>,
  count: Int,
) {
  for _ in 0..count {
    run = runs.resume(script, "j", saved)
    walk = walked(plan, choice, run.entries)
    expect run.position.open.map(open => open.request) == walk.open
    expect run.position.faults.size == walk.mistakes
    if walk.open.is_empty() { return }

    index = rng.below(walk.open.size)
    answer = random_answer(edit rng, walk.open[index])
    reply = Reply {
      code: codes.assign(run.position.open, run.entries)[index],
      typed: if answer is :done { none } else { typed(answer) },
      by: none,
    }

    saved = journal.extended(saved, run.entry_for(reply, Moment.epoch()))
    [.., added] = journal.parse(saved) else panic("an entry was added")
    expect added.request == walk.open[index] and added.answer == answer
  }
}

fn script_of(plan: [Node], edition: Edition) -> Script { Script("p", plans.source(plan, edition)) }

test "replay agrees with the model, before and after an edit" (seed: u32) {
  var rng = random.new(seed)
  for _ in 0..10 {
    plan = random_plan(edit rng, 3) + random_plan(edit rng, 2)
    var saved = journal.new(Moment.epoch())
    steps = rng.below(10)
    work(edit rng, plan, script_of(plan, :original), Choice { made: [] }, edit saved, steps)

    entries = journal.parse(saved)
    every_change = Choice { made: copy Change.all }
    expect replayed(script_of(plan, :undeclared), entries) == modeled(plan, every_change, entries)

    // A declared change is made unless a step at that point would have held up the history.
    made = Change.all.filter(
      change => modeled(plan, Choice { made: [], blocked: change }, entries) is :fits(_, _)
    )
    work(edit rng, plan, script_of(plan, :declared), Choice { made }, edit saved, 100)
  }
}
