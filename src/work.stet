// Counts a procedure's computing, and limits it. A unit is the work of evaluating one name or
// number. The other costs were measured, so that no unit takes much more time or memory than that.
// Raising one could strand a run that fits today.
import ./requests { Request }
import ./syntax { Form, Mistake, Operator }
import ./values { Items, Value }

const most_between_steps = 50_000_000
const most_among_branches = 100_000_000

// How much work a look for recorded steps may spend outside the shared limit, on branches that turn
// out not to reach one. Thousands of them may have been made to run away by one correction.
pub const most_in_vain = 5 * most_between_steps

// What a branch has computed since its last step, and how much it may.
//
// Each branch has a limit of its own, so that one which runs away doesn't stop the next. But there
// can be any number of branches. So all that follow one step also draw on one pool, and each has a
// share that it may use even if the others have emptied that.
pub type Budget {
  pool: Int,
  share: Int,
  own: Int = 0,
  total: Int = 0,  // This includes the work of the branches that it has started.
}

pub fn Budget.new() -> Budget {
  Budget { pool: most_among_branches, share: most_among_branches }
}

// Counts work that's about to be done, and fails if it's too much.
pub fn Budget.spend(edit self, work: Int, at: Size) {
  @count(work)
  if @own > most_between_steps { fail over_limit("between steps", at) }
  if @is_crowded_out() { fail over_limit("that parallel branches share", at) }
}

fn over_limit(which: Str, at: Size) -> Mistake {
  Mistake { at, message: "this goes over the limit on computing {which}" }
}

pub fn Budget.count(edit self, work: Int) {
  @own += work
  @total += work
}

pub fn Budget.used(self) -> Int { @total }

pub fn Budget.is_crowded_out(self) -> Bool { @total > @pool and @total > @share }

// Returns the share for each of some branches that are about to start.
pub fn Budget.split(self, branches: Int) -> Int {
  if branches == 0 { 0 } else { (@share - @total) / branches }
}

pub fn Budget.for_branch(self, share: Int) -> Budget { Budget { pool: @pool - @total, share } }

pub fn Budget.add_branch(edit self, branch: Budget) { @total += branch.total }

const of_allocating = 4

pub fn of_form(form: Form) -> Int {
  if form is :text(_) | :list(_) { of_allocating } else { 1 }
}

pub fn of_operator(operator: Operator, left: Value, right: Value) -> Int {
  match (operator, left, right) {
    (:equal | :unequal, _, _) => of_comparing(min(left.size(), right.size()))
    (:member, _, _) => of_comparing(right.size())
    (:plus, :text(a), :text(b)) => of_copying(a.text) + of_copying(b.text)
    (:plus, :list(a), :list(b)) => of_allocating + a.all.size + b.all.size
    else => 0
  }
}

pub fn of_comparing(size: Int) -> Int { size / 40 }

pub fn of_copying(text: Str) -> Int { 2 + text.size / 10 }

pub fn of_showing(value: Value) -> Int {
  if value is :text(words) { of_copying(words.text) } else { of_allocating + value.size() / 2 }
}

// A loop's items and a call's arguments are spelled out for their labels.
pub fn of_items(items: Items) -> Int { 10 * items.all.size + items.size / 2 }

pub fn of_call(arguments: [Value]) -> Int { 10 + arguments.sum(value => 10 + value.size() / 2) }

pub fn of_branch(place: [Text]) -> Int { 10 + place.sum(label => of_copying(label)) }

// Notes, mistakes and requests are kept until they're printed, so they cost far more.
pub fn of_printing(text: Str) -> Int { 20 + 2 * text.size }

pub fn of_listing(place: [Text]) -> Int { 300 + 10 * place.sum(label => of_copying(label)) }

pub fn of_request(request: Request) -> Int {
  var work = of_listing(request.place) + of_printing(request.wording)
  if request.assignee is some(assignee) { work += of_printing(assignee) }
  if request.question?.kind is some(:one_of(choices)) {
    work += choices.sum(choice => of_printing(choice))
  }

  work
}
