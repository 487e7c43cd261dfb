// Runs a procedure from its start, as far as a journal's answers take it.
part branches, evaluation

import ./history { History }
import ./journal { Side }
import ./ledger { Ledger }
import ./loops { Idling }
import ./notes { Notes }
import ./places
import ./requests { Answer, Kind, Question, Request }
import ./routes
import ./sharing { Pool, Sharing, Terms }
import ./syntax {
  Branch, Call, Collect, Each, Expression, Link, Mistake, Piece, Procedure, Prompt, Statement,
  Wanted,
}
import ./trail { Sides, Trail }
import ./values { Names, Value, list_of, text_of }
import ./work { Budget }

pub data Trace {
  history: History,
  route: List<Size>,
  faults: List<Fault>,
  stops: List<Stop>,         // In the order that their branches are listed.
  notes: List<Text>,         // What the procedure has said that no completed step follows.
  reached: Map<Text, Side>,  // The versions that the run came to.
  passed: Set<Text>,         // Those that a completed step follows, unless it's set aside.
  is_cut_short: Bool,        // A loop was stopped for want of patience.
}

// A mistake that showed as the procedure ran.
pub data Fault { mistake: Mistake, place: List<Text> }

// A `stop` that was reached. The machine still runs the other branches, since the steps that
// they've completed have to fit. It's the replay's position that leaves out what they wait for.
pub data Stop { at: Size, reason: Text, place: List<Text> }

type Machine {
  procedure: read Procedure,
  sides: read Sides,
  patience: Int?,

  // Where the running branch has come to.
  place: List<Text> = [],
  route: List<Size> = [],  // The steps that led to this point.
  earliest: Size = 0,      // The rank after that of the last of those.
  budget: Budget,

  // What has been found so far, in any branch.
  history: History,
  occurrences: Map<Request, Int> = Map(),  // The key is a request's first occurrence.
  faults: List<Fault> = [],
  stops: List<Stop> = [],
  is_cut_short: Bool = false,

  // These have rules of their own, and are only told what happens.
  notes: Notes,
  trail: Trail,
  sharing: Sharing,
}
  claim every name, side in @trail.reached { side == @sides.of(name) }
  claim @trail.passed.is_empty() or @history.steps.any(step => step.rank is not none)
  claim every method {
    every name, _ in old @trail.reached { @trail.reached.has(name) }
  }
  // Nothing that runs later takes back the first `stop`, or changes its reason.
  claim every method {
    (old @stops).is_empty() or @stops.first() == (old @stops).first()
  }

// Unwinds a branch that has reached a request with no answer, or a `stop`.
type Waiting {}

// Unwinds to the function's call.
type Returned { value: Value? }

const deepest_nesting = 1000

// A side that's only a guess may never end. So with `patience`, once the run has made a guess, a
// loop that goes more rounds than that without a step stops its branch, as if it were waiting.
// `Sharing.new` explains `is_hopeful`.
pub fn run(
  procedure: Procedure,
  ledger: Ledger,
  sides: Sides,
  patience: Int? = none,
  is_hopeful: Bool = false,
) -> Trace {
  claim result.history.steps == ledger.steps
  claim every name, side in result.reached { side == sides.of(name) }
  claim if ledger.steps.all(step => step.rank is none) { result.passed.is_empty() }

  var machine = Machine {
    procedure,
    sides,
    patience,
    budget: Budget(),
    history: History(ledger.steps),
    notes: Notes(),
    trail: Trail(ledger.sides),
    sharing: Sharing(ledger.steps, is_hopeful),
  }

  var names = Names()
  _ = machine.try_block(procedure.body, 0, edit names)
  Trace {
    history: machine.history,
    route: machine.route,
    faults: machine.faults,
    stops: machine.stops,
    notes: machine.notes.shown(),
    reached: machine.trail.reached,
    passed: machine.trail.passed,
    is_cut_short: machine.is_cut_short,
  }
}

// Runs statements until they end, wait or go wrong, and returns whether they ended.
fn Machine.try_block(edit self, body: [Statement], at: Size, edit names: Names) -> Bool {
  @run_block(body, edit names) catch cause {
    match cause {
      Waiting(_) => return false
      Mistake(mistake) => @report(mistake)
      TooDeep(_) => {
        mistake = @overflow(at)
        @report(mistake)
      }
      Returned(_) => panic("the scope check keeps `return` in its function, and out of branches")
    }

    return false
  }

  true
}

fn Machine.report(edit self, mistake: Mistake) {
  @budget.count(work.of_listing(@place))
  @notes.reach_mistake()
  if @sharing.is_worth_reporting(mistake, @budget) {
    @faults.push(Fault { mistake, place: @place })
  }
}

fn Machine.overflow(edit self, at: Size) -> Mistake {
  @sharing.count_overflow()
  Mistake { at, message: "calls are nested too deeply here" }
}

fn Machine.run_block(edit self, body: [Statement], edit names: Names) {
  max_depth deepest_nesting

  for statement in body { @run_statement(statement, edit names) }
}

fn Machine.run_statement(edit self, statement: Statement, edit names: Names) {
  // A question's name gets the answer that the journal has for the request that it just made.
  claim if succeeds and statement.action is :ask(name, _, _) {
    last History.meet(_, asked, _, _) returned some(found)
      and asked.question?.name == name
      and @history.steps.get(found.index) is some(step)
      and step.request == asked
      and names.get(name) is some(value)
      and stands_for(value, step.answer)
  }

  // No other name changes.
  claim if statement.action is :ask(name, _, _) {
    every other: Text {
      other == name or identical(names.get(other), (old names).get(other))
    }
  }

  // A version runs the steps of the side that was chosen, and notes that it did.
  claim if statement.action is :version(name, new_body, old_body) {
    if old @sides.of(name) is :new {
      Machine.run_block(body: new_body) called
    } else {
      Machine.run_block(body: old_body) called
    }
  }

  claim if statement.action is :version(name, _, _) { @trail.reached.has(name) }

  // A branch never gets past a `stop`.
  claim if statement.action is :stop(_) { fails }

  match statement.action {
    :errand(prompt) => _ = @request(prompt, none, statement.at, names)
    :ask(name, wanted, prompt) => {
      question = Question { name, kind: @kind_of(wanted, names) }
      names[name] = value_of(@request(prompt, question, statement.at, names), statement.at)
    }
    :say(message) => {
      note = @show(message, names)
      @budget.spend(work.of_printing(note), statement.at)
      @notes.say(note)
    }
    :set(name, value) => names[name] = @evaluate(value, names)
    :choose(arms, otherwise) => {
      for arm in arms {
        if @holds(arm.condition, names) { return @run_block(arm.body, edit names) }
      }

      @run_block(otherwise, edit names)
    }
    :version(name, new_body, old_body) => {
      side = @sides.of(name)
      @trail.reach_version(name, side)
      @run_block(if side is :new { new_body } else { old_body }, edit names)
    }
    :while_loop(condition, body) => @run_while(condition, body, edit names)
    :repeat_loop(body, until) => @run_repeat(body, until, edit names)
    :for_loop(each) => for (label, item) in @labeled_items(each, names) {
      names[each.name] = item
      @place.push(label)
      @run_block(each.body, edit names)
      _ = @place.pop()
    }
    :parallel(branches) => @run_parallel(branches, statement.at, edit names)
    :parallel_for(each, collect) => @run_parallel_for(each, collect, edit names)
    :call(call) => _ = @call(call, statement.at, names)
    :leave(none) => fail Returned { value: none }
    :leave(some(result)) => fail Returned { value: @evaluate(result, names) }
    :stop(pieces) => {
      reason = @fill(pieces, statement.at, names)
      @budget.spend(work.of_printing(reason), statement.at)
      @budget.count(work.of_listing(@place))
      @stops.push(Stop { at: statement.at, reason, place: @place })
      @notes.reach_stop()
      fail Waiting {}
    }
  }
}

fn Machine.run_while(edit self, condition: Expression, body: [Statement], edit names: Names) {
  var idling = Idling(@route.size)
  while @holds(condition, names) {
    @run_block(body, edit names)
    @end_round(edit idling, condition.at, names)
  }
}

fn Machine.run_repeat(edit self, body: [Statement], until: Expression, edit names: Names) {
  var idling = Idling(@route.size)
  loop {
    @run_block(body, edit names)
    if @holds(until, names) { break }
    @end_round(edit idling, until.at, names)
  }
}

fn Machine.end_round(edit self, edit idling: Idling, at: Size, names: Names) {
  match idling.end_round(@route.size, names) {
    :had_step => {}
    :circling => fail Mistake { at, message: "this loop never ends" }
    :idle => if @trail.has_guessed and @patience is some(most) and idling.rounds > most {
      @is_cut_short = true
      fail Waiting {}
    }
  }
}

fn Machine.call(edit self, call: Call, at: Size, names: Names) -> Value? {
  function = @procedure.functions.get(call.name) else panic("the scope check found every function")
  arguments = @evaluate_all(call.arguments, names)
  @budget.spend(work.of_call(arguments), at)
  var locals = Names(), value: Value? = none
  for index, parameter in function.parameters { locals[parameter] = arguments[index] }

  depth = @place.size
  @place.push(places.of_call(call.name, arguments))
  @run_block(function.body, edit locals) catch cause {
    match cause {
      Returned(returned) => value = returned.value
      TooDeep(_) => fail @overflow(at)
      Waiting(waiting) => fail waiting
      Mistake(mistake) => fail mistake
    }
  }

  @place.truncate(depth)
  value
}

fn Machine.labeled_items(edit self, each: Each, names: Names) -> List<(Text, Value)> {
  items = @evaluate(each.items, names).as_list(each.items.at)
  @budget.spend(work.of_items(items.value), each.items.at)
  places.of_items(each.name, items.all)
}

fn Machine.request(
  edit self,
  prompt: Prompt,
  question: Question?,
  at: Size,
  names: Names,
) -> Answer {
  claim if succeeds {
    last History.meet(_, asked, _, _) returned some(found)
      and asked.question == question
      and asked.place == @place
      and @history.steps.get(found.index) is some(step)
      and step.request == asked
      and step.answer == result
  }

  wording = @fill(prompt.wording, at, names)
  assignee: Text? = if prompt.assignee is some(who) { @show(who, names) } else { none }
  first = Request { place: @place, wording, assignee, question }
  @budget.spend(work.of_request(first), at)
  occurrence = (@occurrences.get(first) else 0) + 1
  @occurrences[first] = occurrence

  found = @history.meet(Request { ..first, occurrence }, at, @earliest) else fail Waiting {}
  @route.push(found.index)
  @budget = Budget()

  // A step that was set aside counts as done once it's reached, so the notes before it go. But it
  // has no rank, so it says nothing about order, and mustn't hold a version on its old side.
  @notes.reach_step()
  if @history.steps[found.index].rank is some(rank) {
    @earliest = rank + 1
    @trail.reach_completed_step()
  }

  found.answer
}

spec fn stands_for(value: Value, answer: Answer) -> Bool {
  match (value, answer) {
    (:text(held), :text(given)) => held.text == given
    (:number(held), :number(given)) => held == given
    (:truth(held), :yesno(given)) => held == given
    (:list(held), :list(given)) => held.all.size == given.size and every index in 0..given.size {
      held.all[index] is :text(item) and item.text == given[index]
    }
    else => false
  }
}

fn value_of(answer: Answer, at: Size) -> Value {
  claim if succeeds { stands_for(result, answer) }

  match answer {
    :text(text) => text_of(text, at)
    :number(number) => :number(number)
    :yesno(truth) => :truth(truth)
    :list(items) => list_of(items.map(item => text_of(item, at)), at)
    :done => panic("a journal only holds answers that fit their requests")
  }
}

fn Machine.kind_of(edit self, wanted: Wanted, names: Names) -> Kind {
  match wanted {
    :text => :text
    :number => :number
    :yesno => :yesno
    :list => :list
    :one_of(list) => {
      offered = @evaluate(list, names)
      @budget.spend(work.of_showing(offered), list.at)
      choices = offered.as_list(list.at).all.map(choice => choice.shown())
      if choices.is_empty() {
        fail Mistake { at: list.at, message: "there's nothing to choose from" }
      }

      :one_of(choices)
    }
  }
}
