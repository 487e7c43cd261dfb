// Compares replay with a plain model, on random procedures, histories, corrections and edits. The
// model knows nothing of ranks or of guessing sides. It only lists what's open once some steps are
// done, and a history fits if each step was open after the ones before it and those that are set
// aside.
import random { Rng }
import ./codes
import ./journal { Side }
import ./ledger
import ./plans { Revision, Edition, Items, Node, Step, pick, random_plan, random_words }
import ./refusal { Refusal }
import ./replay { Position }
import ./requests { Answer, Kind, Question, Request }
import ./runs { Correction, Reply }
import ./script { Script }

// `made` has the revisions that apply. Nothing gets past one that's `blocked`.
data Choice { made: List<Revision>, blocked: Revision? = none }

data Recorded { number: Int, request: Request, answer: Answer }

type Walk {
  choice: Choice,
  steps: [Recorded],
  met: List<Request> = [],
  used: Set<Int> = Set(),
  open: List<Request> = [],  // What each branch waits for, even if another has stopped the run.
  stop_reasons: List<Text> = [],
  mistakes: Int = 0,
  has_run_away: Bool = false,
  reached: Set<Revision> = Set(),
}

// The branch or the call that a walk is in. `forks` counts the parallel branches around it, within
// its function.
data Frame { place: List<Text> = [], topic: Text, forks: Int = 0 }

// Why a walk leaves a block before its end.
type EarlyExit = stuck | returned

fn Walk.block(edit self, plan: [Node], edit frame: Frame) fails EarlyExit {
  for node in plan { @node(node, edit frame) }
}

fn Walk.node(edit self, node: Node, edit frame: Frame) fails EarlyExit {
  match node {
    :errand(step) => _ = @answer(request_of(step, frame))
    :question(step, name, kind) => {
      question = Question { name: name.name, kind }
      frame.topic = typed(@answer(Request { ..request_of(step, frame), question }))
    }
    :set(word) => frame.topic = word.name
    :choice(if_first, otherwise) => {
      is_first = frame.topic is "a" | "1" | "yes"
      @block(if is_first { if_first } else { otherwise }, edit frame)
    }
    :twice(body) => @block(body + body, edit frame)
    :until_no(body) => loop {
      @block(body, edit frame)
      if @ask("again", :yesno, "Again?", frame) == :yesno(false) { break }
    }
    :items(items, body) => for (label, item) in @labeled(items, "x{frame.forks}", frame) {
      frame.topic = item
      frame.place.push(label)
      @block(body, edit frame)
      _ = frame.place.pop()
    }
    :fork(left, right) => {
      ends = [
        @branch("branch l", frame.topic, left, frame),
        @branch("branch r", frame.topic, right, frame),
      ]
      frame.topic = joined(ends, "")
    }
    :parallel_items(items, body) => {
      branches = @labeled(items, "x{frame.forks + 1}", frame)
      frame.topic = joined(branches.map(((label, item)) => @branch(label, item, body, frame)), ", ")
    }
    :call(function, argument, body) => {
      label = "{function}(\"{argument.name}\")"
      var inner = Frame { place: frame.place + [label], topic: argument.name }
      @block(body, edit inner) catch :returned {}
      frame.topic = inner.topic
    }
    :leave => fail :returned
    :stop(word) => {
      @stop_reasons.push("{word.name} {frame.topic}")
      fail :stuck
    }
    :mistake(slip) => {
      if slip is :runaway { @has_run_away = true } else { @mistakes += 1 }
      fail :stuck
    }
    :revision(revision, after, before) => {
      if @choice.blocked == revision { fail :stuck }
      @reached.add(revision)
      @block(if @choice.made.has(revision) { after } else { before }, edit frame)
    }
  }
}

// Returns the branch's last topic, or none if it's stuck.
fn Walk.branch(edit self, label: Str, topic: Str, body: [Node], outer: Frame) -> Text? {
  var frame = Frame { place: outer.place + [label], topic, forks: outer.forks + 1 }
  @block(body, edit frame) catch _ { return none }
  frame.topic
}

fn joined(ends: [Text?], separator: Str) -> Text fails EarlyExit {
  ends.map(end => end else fail EarlyExit.stuck).join(separator)
}

fn Walk.labeled(edit self, items: Items, name: Str, frame: Frame) -> List<(Text, Text)>
    fails EarlyExit {
  words: List<Text> = match items {
    :written(written) => written.map(word => "{word.name}")
    :asked => {
      :list(answered) = @ask("xs{frame.forks}", :list, "Which?", frame) else panic("it's a list")
      answered
    }
  }

  List.filled_by(words.size, index => {
    count = words[..index].count(word => word == words[index]) + 1
    ("{name} = \"{words[index]}\"{if count == 1 { "" } else { " #{count}" }}", words[index])
  })
}

fn request_of(step: Step, frame: Frame) -> Request {
  wording: Text = if step.shows_topic { "{step.word.name} {frame.topic}" } else { step.word.name }
  Request { place: frame.place, wording, assignee: step.by.map(who => "{who.name}") }
}

fn Walk.ask(edit self, name: Str, kind: Kind, wording: Str, frame: Frame) -> Answer
    fails EarlyExit {
  @answer(Request { place: frame.place, wording, question: Question { name, kind } })
}

fn Walk.answer(edit self, first: Request) -> Answer fails EarlyExit {
  @met.push(first)
  request = Request { ..first, occurrence: @met.count(each => each == first) }
  if @steps.first_where(step => step.request == request) is some(step) {
    @used.add(step.number)
    return step.answer
  }

  @open.push(request)
  fail :stuck
}

// Returns an answer as a person types it, which is also how it shows in a wording.
fn typed(answer: Answer) -> Text {
  match answer {
    :done => panic("nothing is typed for an errand")
    :text(text) => text
    :number(number) => "{number}"
    :yesno(truth) => if truth { "yes" } else { "no" }
    :list(items) => items.join(", ")
  }
}

fn walked(plan: [Node], choice: Choice, steps: [Recorded]) -> Walk {
  var walk = Walk { choice, steps }, frame = Frame { topic: "a" }
  walk.block(plan, edit frame) catch _ {}
  walk
}

// An `ask` statement, with the function and the `branch` and `for` names that it stands under.
data Asking { under: List<Text>, name: Text, kind: Kind, step: Step? = none }

// `sides` has the side of each declared revision that a statement stands within.
data Spot { under: List<Text> = [], forks: Int = 0, sides: List<(Revision, Side)> = [] }

fn Spot.inside(self, name: Text, forks: Int) -> Spot {
  Spot { ..self, under: @under + [name], forks }
}

fn Spot.on(self, revision: Revision, side: Side) -> Spot {
  Spot { ..self, sides: @sides + [(revision, side)] }
}

type Survey { editions: Map<Revision, Edition>, askings: List<(Asking, Spot)> = [] }

fn Survey.block(edit self, plan: [Node], spot: Spot) {
  for node in plan { @node(node, spot) }
}

fn Survey.node(edit self, node: Node, spot: Spot) {
  match node {
    :errand(_) | :set(_) | :leave | :stop(_) | :mistake(_) => {}
    :question(step, name, kind) => @add(spot, name.name, kind, step)
    :choice(if_first, otherwise) => @block(if_first + otherwise, spot)
    :twice(body) => @block(body, spot)
    :until_no(body) => {
      @block(body, spot)
      @add(spot, "again", :yesno)
    }
    :items(items, body) => @items(items, body, spot, spot.forks)
    :parallel_items(items, body) => @items(items, body, spot, spot.forks + 1)
    :fork(left, right) => {
      @block(left, spot.inside("branch l", spot.forks + 1))
      @block(right, spot.inside("branch r", spot.forks + 1))
    }
    :call(function, _, body) => @block(body, Spot { under: [function] })
    :revision(revision, after, before) => match @editions[revision] {
      :original => @block(before, spot)
      :undeclared => @block(after, spot)
      :declared => {
        @block(after, spot.on(revision, :new))
        @block(before, spot.on(revision, :old))
      }
    }
  }
}

fn Survey.items(edit self, items: Items, body: [Node], spot: Spot, forks: Int) {
  if items is :asked { @add(spot, "xs", :list) }
  @block(body, spot.inside("for x{forks}", forks))
}

fn Survey.add(edit self, spot: Spot, name: Str, kind: Kind, step: Step? = none) {
  @askings.push((Asking { under: spot.under, name, kind, step }, spot))
}

// Both stand within versions of one name, and at least one is on that name's old side.
fn is_allowed(a: Spot, b: Spot) -> Bool {
  a.sides.any(first => b.sides.any(second => {
    first.0 == second.0 and (first.1 is :old or second.1 is :old)
  }))
}

fn Survey.has_bad_pair(self) -> Bool {
  for index, (asking, spot) in @askings {
    if @askings[..index].any(other => other.0 == asking and not is_allowed(other.1, spot)) {
      return true
    }
  }

  false
}

// A run, whose procedure is edited as it goes.
type World {
  plan: List<Node>,
  editions: Map<Revision, Edition> = Map.of(Revision.all, revision => (revision, Edition.original)),
  saved: List<u8> = journal.new(Moment.epoch()),
  done: List<Recorded> = [],  // In the order that edits have to keep.
  aside: List<Recorded> = [],
  makes_corrections: Bool = false,
  kept: Map<Text, Side> = Map(),  // The sides that the run had reached when a line was written.
}

data Outlook {
  done: Set<Int>,
  open: List<Request> = [],
  mistakes: Int = 0,
  has_run_away: Bool = false,
  sides: Map<Text, Side>,
  stop_reason: Text? = none,
}

type Verdict = fits(Outlook) | misfit(Int)

fn World.outlook(self, choice: Choice) -> Outlook {
  steps = @done + @aside
  walk = walked(@plan, choice, steps)
  declared = walk.reached.keys().filter(revision => @editions[revision] is :declared)
  sides = Map.of(declared, revision => {
    ("{revision.name}", if choice.made.has(revision) { Side.new } else { Side.old })
  })

  if walk.stop_reasons.first() is some(stop_reason) {
    return Outlook { done: walk.used, sides, stop_reason }
  }

  Outlook {
    done: walk.used,
    open: walk.open,
    mistakes: walk.mistakes,
    has_run_away: walk.has_run_away,
    sides,
  }
}

// Counts the completed steps that fit, from the first.
fn World.reach(self, choice: Choice) -> Int {
  for index, step in @done {
    if not walked(@plan, choice, @aside + @done[..index]).open.has(step.request) { return index }
  }

  @done.size
}

fn World.fits(self, choice: Choice) -> Bool { @reach(choice) == @done.size }

fn World.modeled(self, choice: Choice) -> Verdict {
  if @fits(choice) { :fits(@outlook(choice)) } else { :misfit(@done[@reach(choice)].number) }
}

// Returns the versions whose side isn't kept yet.
fn World.undecided(self) -> List<Revision> {
  Revision.all.filter(revision => @editions[revision] is :declared and not @kept.has(revision.name))
}

// Supposes that the run followed the `late` revisions before they were declared. Any other
// undecided one is made unless a step at that point would have held up the history.
fn World.supposing(self, late: [Revision]) -> Choice {
  made = late + Revision.all.filter(revision => match @editions[revision] {
    :original => false
    :undeclared => true
    :declared => @kept.get(revision.name) == :new
  })

  Choice { made: made + @undecided().filter(revision => @fits(Choice { made, blocked: revision })) }
}

// Returns the choices that the rules allow. There are only several if the run may have followed
// more than one revision before it was declared.
fn World.allowed_choices(self) -> List<Choice> {
  if not @aside.is_empty() {
    bare = World { ..self, aside: [] }
    fitting = bare.allowed_choices().filter(choice => bare.fits(choice))
    if not fitting.is_empty() { return fitting }
  }

  singles = @undecided().map(revision => @supposing([revision])).filter(single => @fits(single))
  if not @fits(@supposing([])) and not singles.is_empty() { return singles }

  choices = @improvements([])
  furthest = choices.map(choice => @reach(choice)).max()
  choices.filter(choice => @reach(choice) == furthest)
}

// Returns every choice that comes of adding late revisions one at a time, where each lets more fit.
fn World.improvements(self, late: [Revision]) -> List<Choice> {
  var choices: List<Choice> = [@supposing(late)]
  for revision in @undecided() {
    if @reach(@supposing(late + [revision])) > @reach(choices[0]) {
      choices.append(@improvements(late + [revision]))
    }
  }

  choices
}

fn World.script(self) -> Script { Script("p", plans.source(@plan, @editions)) }

// A procedure is refused just when it has two alike questions that no version name allows.
fn World.is_refused(self) -> Bool {
  var survey = Survey { editions: @editions }
  survey.block(@plan, Spot {})
  if not survey.has_bad_pair() { return false }
  expect @script() fails Refusal { reason: :mistake, .. }
  true
}

fn outlook_of(position: Position) -> Outlook {
  open = position.open.map(each => each.request)
  mistakes = position.faults.count(fault => not fault.mistake.message.contains("on computing"))
  Outlook {
    done: Set.of(position.done.map(index => index + 1)),
    open,
    mistakes,
    has_run_away: mistakes < position.faults.size,
    sides: position.versions,
    stop_reason: position.stop_reason,
  }
}

fn World.replayed(self) -> Verdict {
  position = replay.replay(
    @script().procedure,
    ledger.read(journal.parse(@saved)),
  ) catch replay.Disagreement(found) {
    return :misfit(found.index + 1)
  }

  :fits(outlook_of(position))
}

fn random_answer(edit rng: Rng, request: Request) -> Answer {
  question = request.question else return :done
  match question.kind {
    :text => :text(pick(edit rng, ["a", "b"]))
    :number => :number(pick(edit rng, [1, -2]))
    :yesno => :yesno(rng.below(3) == 0)
    :list => :list(random_words(edit rng).map(word => "{word.name}"))
    :one_of(choices) => :text(pick(edit rng, choices))
  }
}

// Completes up to `count` random steps as the commands would, by their listed codes and through the
// journal's bytes. Compares with the model before each.
fn World.work(edit self, edit rng: Rng, choice: Choice, count: Int) {
  script = @script()
  for _ in 0..count {
    (run, outlook) = (runs.resume(script, "j", @saved), @outlook(choice))
    expect outlook_of(run.position) == outlook
    if outlook.stop_reason is some(reason) { @expect_refusals(run, choice, reason) }
    if @makes_corrections and rng.below(3) == 0 {
      @correct_at_random(edit rng, choice)
      continue
    }

    if outlook.open.is_empty() { return }

    index = rng.below(outlook.open.size)
    answer = random_answer(edit rng, outlook.open[index])
    reply = Reply {
      code: codes.assign(run.position.open, run.ledger.steps)[index],
      typed: if answer is :done { none } else { typed(answer) },
      by: none,
    }

    @saved = journal.extended(@saved, run.entry_for(reply, Moment.epoch()))
    number = @done.size + @aside.size + 1
    @done.push(Recorded { number, request: outlook.open[index], answer })
    @keep(outlook)
    after = @outlook(choice)
    if after.done.size > outlook.done.size + 1 { @keep(after) }
    if after.done.size > @done.size { @start_over(choice) }
    @expect_one_more_than(run.entries)
  }
}

// A stopped run takes no reply, even for what a branch would otherwise be waiting for.
fn World.expect_refusals(self, run: runs.Run, choice: Choice, reason: Str) {
  for request in walked(@plan, choice, @done + @aside).open {
    reply = Reply { code: request.fingerprint(), typed: none, by: none }
    _ = run.entry_for(reply, Moment.epoch()) catch refused {
      expect refused == Refusal(:bad_reply, "this run is stopped: {reason}")
      continue
    }

    panic("a stopped run took a reply")
  }
}

fn World.keep(edit self, outlook: Outlook) {
  for name, side in outlook.sides { @kept[name] = side }
}

// Goes through the run again, always taking the first recorded step that's open.
fn World.start_over(edit self, choice: Choice) {
  @aside = (@done + @aside).sorted_by(step => step.number)
  @done = []
  loop {
    open = walked(@plan, choice, @done).open
    index = @aside.find_where(step => open.has(step.request)) else return
    @done.push(@aside.remove(index))
  }
}

// The journal has gained one line, and now says what the model does.
fn World.expect_one_more_than(self, earlier: [journal.Entry]) {
  entries = journal.parse(@saved)
  expect entries[..entries.size - 1] == earlier and journal.recorded_sides(entries) == @kept

  steps = ledger.read(entries).steps
  all = List.filled_by(steps.size, index => {
    Recorded { number: index + 1, request: steps[index].request, answer: steps[index].answer }
  })

  done = all.filter(each => steps[each.number - 1].rank is not none)
  expect all == (@done + @aside).sorted_by(step => step.number)
  expect done.sorted_by(each => steps[each.number - 1].rank else 0) == @done
}

// Corrects some answer, and may correct it straight back.
fn World.correct_at_random(edit self, edit rng: Rng, choice: Choice) {
  questions = (@done + @aside).filter(step => step.request.question is not none)
  if questions.is_empty() { return }
  step = pick(edit rng, questions)
  (answer, before) = (random_answer(edit rng, step.request), @outlook(choice))
  if answer == step.answer { return }
  @correct(choice, step.number, answer)
  if rng.below(3) == 0 {
    @correct(choice, step.number, step.answer)
    expect @replayed() == :fits(before)
  }
}

fn World.correct(edit self, choice: Choice, number: Int, answer: Answer) {
  (run, before) = (runs.resume(@script(), "j", @saved), @outlook(choice))
  for edit step in @done {
    if step.number == number { step.answer = answer }
  }

  for edit step in @aside {
    if step.number == number { step.answer = answer }
  }

  after = @outlook(choice)

  // --anyway is needed just when a step would be set aside.
  may_set_aside = not after.done.has_all(before.done)
  correction = Correction { step: number, typed: typed(answer), by: none, may_set_aside }
  if may_set_aside {
    expect run.correction_for(
      Correction { ..correction, may_set_aside: false },
      Moment.epoch(),
    ) fails Refusal { reason: :bad_reply, .. }
  }

  @saved = journal.extended(@saved, run.correction_for(correction, Moment.epoch()))
  @keep(before)
  @keep(after)
  @start_over(choice)
  @expect_one_more_than(run.entries)
  expect @replayed() == :fits(after)
}

// Edits the procedure, and then works on. An edit that's refused or doesn't fit is undone.
fn World.revise(edit self, edit rng: Rng, editions: Map<Revision, Edition>, steps: Int) {
  if World { ..self, editions }.is_refused() { return }
  before = replace(edit @editions, editions)
  (verdict, choices) = (@replayed(), @allowed_choices())
  expect choices.map(choice => @modeled(choice)).has(verdict)
  if verdict is :fits(_) {
    choice = choices.first_where(each => @modeled(each) == verdict) else panic("one was found")
    return @work(edit rng, choice, steps)
  }

  // Whatever the model says, declaring a new version never strands a run.
  expect Revision.all.any(
    revision => editions[revision] != before[revision]
      and (before[revision] is not :original or not @undecided().has(revision))
  )
  @editions = before
}

fn World.revise_at_random(edit self, edit rng: Rng) {
  var editions = copy @editions
  for _ in 0..=rng.below(2) {
    editions[pick(edit rng, Revision.all)] = pick(edit rng, Edition.all)
  }

  @revise(edit rng, editions, rng.below(4))
}

fn started(edit rng: Rng) -> World {
  var world = World { plan: random_plan(edit rng, 3) + random_plan(edit rng, 2) }
  if world.is_refused() { return started(edit rng) }
  world.work(edit rng, Choice { made: [] }, rng.below(10))
  world
}

fn all_as(edition: Edition) -> Map<Revision, Edition> {
  Map.of(Revision.all, revision => (revision, edition))
}

test "replay agrees with the model, before and after an edit" (seed: u32) {
  var rng = random.new(seed)
  for _ in 0..10 {
    var world = started(edit rng)
    edited = World { ..world, editions: all_as(:undeclared) }
    if not edited.is_refused() {
      expect edited.replayed() == edited.modeled(Choice { made: copy Revision.all })
    }

    world.revise(edit rng, all_as(:declared), 100)
  }
}

test "replay agrees with the model as edits are made, declared late, retired and undone" (
  seed: u32,
) {
  var rng = random.new(seed)
  for _ in 0..10 {
    var world = started(edit rng)
    for _ in 0..12 { world.revise_at_random(edit rng) }
  }
}

fn correct_among_edits(edit rng: Rng, plan: [Node]) {
  var world = World { plan: copy plan, makes_corrections: true }
  if world.is_refused() { return }
  world.work(edit rng, Choice { made: [] }, rng.below(20))
  for _ in 0..12 { world.revise_at_random(edit rng) }
}

test "replay agrees with the model as answers are corrected among edits" (seed: u32) {
  var rng = random.new(seed)
  for _ in 0..10 {
    plan = plans.steered(edit rng) + plans.steered(edit rng)
    correct_among_edits(edit rng, plan)
  }
}

test "replay agrees with the model as corrections and edits stop a run and let it go on" (
  seed: u32,
) {
  var rng = random.new(seed)
  for _ in 0..10 {
    plan = plans.stoppable(edit rng)
    correct_among_edits(edit rng, plan)
  }
}

// Has a run follow some of the revisions, and then declares them all.
fn declare_late(edit rng: Rng, plan: [Node]) {
  var world = World { plan: copy plan }
  followed =
    Map.of(Revision.all, revision => (revision, pick(edit rng, [Edition.original, :undeclared])))
  world.revise(edit rng, followed, rng.below(15))
  world.revise(edit rng, all_as(:declared), 100)
}

test "replay agrees with the model when a run has followed edits before they're declared" (
  seed: u32,
) {
  var rng = random.new(seed)
  for _ in 0..10 {
    plan = random_plan(edit rng, 2) + random_plan(edit rng, 2) + random_plan(edit rng, 1)
    declare_late(edit rng, plan)
  }
}

test "replay agrees with the model when late edits are side by side, and their steps look alike" (
  seed: u32,
) {
  var rng = random.new(seed)
  for _ in 0..20 {
    plan = plans.random_row(edit rng)
    declare_late(edit rng, plan)
  }
}
