// Tests the check on names, on random procedures that set and read one name, `x`. A plain model
// says which have to be accepted, and those that are accepted are then run.
import random { Rng }
import ./journal { Entry, Side }
import ./ledger
import ./machine
import ./parser
import ./plans { pick }
import ./requests { Answer }
import ./scope
import ./syntax { Procedure }
import ./trail { Sides }

type Version = u | v

// Each number is different, and tells a statement from the others.
type Node =
  | set(Int)
  | read(Int)
  | choice(Int, first: Arm, second: Arm)
  | version(Version, new: Arm, old: Arm)
  | maybe(Int, List<Node>)
  | once_or_more(Int, List<Node>)
  | fork(left: List<Node>, right: List<Node>)
  | parallel_items(Int, List<Node>, is_collected: Bool)

data Arm { body: List<Node> = [], stops: Bool = false }

fn random_plan(edit rng: Rng, depth: Int) -> List<Node> {
  var plan = List<Node>()
  for _ in 0..rng.below(3) { plan.push(random_node(edit rng, depth)) }
  plan
}

fn random_node(edit rng: Rng, depth: Int) -> Node {
  (number, version) = (rng.below(1 << 40), pick(edit rng, [Version.u, :u, :v]))
  if depth == 0 or rng.below(3) == 0 {
    leaf: Node = if rng.below(4) == 0 { :read(number) } else { :set(number) }
    alone = Arm { body: [leaf] }
    return pick(edit rng, [
      leaf,
      :version(version, alone, Arm {}),
      :version(version, Arm {}, alone),
    ])
  }

  stopping = rng.below(8)
  first = Arm { body: random_plan(edit rng, depth - 1), stops: stopping == 0 }
  second = Arm { body: random_plan(edit rng, depth - 1), stops: stopping == 1 }
  match rng.below(9) {
    0 => :choice(number, first, second)
    1 => :maybe(number, first.body)
    2 => :once_or_more(number, first.body)
    3 | 4 => :fork(first.body, second.body)
    5 => :parallel_items(number, first.body, rng.below(3) == 0)
    else => :version(version, first, second)
  }
}

fn written(plan: [Node]) -> Text { plan.map(node => statement(node)).join(" ") }

fn block(body: [Node], stops: Bool = false) -> Text {
  "\{ {written(body)} {if stops { `stop "No"` } else { "" }} }"
}

fn statement(node: Node) -> Text {
  match node {
    :set(number) => "flip({number}) x = {number}"
    :read(number) => "do \"{number}: \{x}\""
    :choice(number, a, b) =>
      "if flip({number}) {block(a.body, a.stops)} else {block(b.body, b.stops)}"
    :version(version, a, b) =>
      "version {version.name} {block(a.body, a.stops)} else {block(b.body, b.stops)}"
    :maybe(number, body) => "while flip({number}) {block(body)}"
    :once_or_more(number, body) => "repeat {block(body)} until not flip({number})"
    :fork(left, right) => "parallel \{ branch l {block(left)} branch r {block(right)} }"
    :parallel_items(number, body, is_collected) => "parallel for n{number} in [1, 2] {block(body)}"
      + if is_collected { " collect x as xs{number}" } else { "" }
  }
}

// Each ends by reading `x`.
fn random_procedure(edit rng: Rng) -> (List<Node>, Procedure) {
  var plan = random_plan(edit rng, 0) + random_plan(edit rng, 2)
  plan.append([random_node(edit rng, 1), :read(0)])
  (plan, parser.parse(`function flip(n) { ask ok: yesno "?" return ok } ` + written(plan)))
}

fn is_accepted(procedure: Procedure) -> Bool {
  scope.check_names(procedure) catch _ { return false }
  true
}

// What holds on the paths to a point, from best to worst.
type State = unreached | set | unset

fn worse(a: State, b: State) -> State {
  if Int(a) > Int(b) { a } else { b }
}

// Follows the paths that take only one side of one version name, or else all paths.
type Walk {
  only: (Version, Side)? = none,
  unset_reads: Set<Int> = Set(),
  changes_in_branch: Bool = false,
}

fn Walk.takes(self, version: Version, side: Side) -> Bool {
  @only is none or @only?.0 != version or @only?.1 == side
}

fn Walk.block(edit self, plan: [Node], start: State) -> State {
  var state = start
  for node in plan { state = @node(node, state) }
  state
}

fn Walk.arm(edit self, arm: Arm, state: State) -> State {
  end = @block(arm.body, state)
  if arm.stops { :unreached } else { end }
}

fn Walk.node(edit self, node: Node, state: State) -> State {
  if state is :unreached { return state }
  match node {
    :set(_) => :set
    :read(number) => {
      if state is :unset { @unset_reads.add(number) }
      state
    }
    :choice(_, first, second) => worse(@arm(first, state), @arm(second, state))
    :version(version, new, old) => worse(
      @arm(new, if @takes(version, :new) { state } else { :unreached }),
      @arm(old, if @takes(version, :old) { state } else { :unreached }),
    )
    :maybe(_, body) => {
      _ = @block(body, state)
      state
    }
    :once_or_more(_, body) => @block(body, state)
    :fork(left, right) => {
      start = @branch_start(left + right, state)
      ends = [@block(left, start), @block(right, start)]
      if ends.has(:unreached) { return :unreached }
      if ends.has(:set) and not (@sets(left) and @sets(right)) { :set } else { :unset }
    }
    :parallel_items(number, body, is_collected) => {
      start = @branch_start(body, state)
      if @block(body, start) is :unset and is_collected { @unset_reads.add(number) }
      start
    }
  }
}

// A value from before some branches can't be relied on if one of them changes it.
fn Walk.branch_start(edit self, branches: [Node], state: State) -> State {
  if not @sets(branches) { return state }
  if state is :set { @changes_in_branch = true }
  :unset
}

fn Walk.sets(self, plan: [Node]) -> Bool {
  plan.any(node => match node {
    :set(_) => true
    :read(_) => false
    :choice(_, first, second) => @sets(first.body + second.body)
    :version(version, new, old) =>
      (@takes(version, :new) and @sets(new.body)) or (@takes(version, :old) and @sets(old.body))
    :maybe(_, body) | :once_or_more(_, body) | :parallel_items(_, body, _) => @sets(body)
    :fork(left, right) => @sets(left + right)
  })
}

fn walked(plan: [Node], only: (Version, Side)?) -> Walk {
  var walk = Walk { only }
  _ = walk.block(plan, :unset)
  walk
}

fn should_accept(plan: [Node]) -> Bool {
  all = walked(plan, none)
  not all.changes_in_branch and all.unset_reads.all(number => Version.all.any(version => {
    Side.all.all(side => not walked(plan, (version, side)).unset_reads.has(number))
  }))
}

test "a name counts as set just if every path sets it, or each side of one version does" (
  seed: u32,
) {
  var rng = random.new(seed)
  for _ in 0..100 {
    (plan, procedure) = random_procedure(edit rng)
    expect (written(plan), is_accepted(procedure)) == (written(plan), should_accept(plan))
  }
}

// Reading a name that isn't set would panic. And a value that depended on how far another branch
// had come would change the wording of a step that's done, which would then be a misfit.
fn work_through(edit rng: Rng, procedure: Procedure, sides: Sides) {
  var entries = List<Entry>()
  for _ in 0..40 {
    history = machine.run(procedure, ledger.read(entries), sides).history
    expect history.first_misfit() is none
    if history.open.is_empty() { return }
    request = pick(edit rng, history.open).request
    answer: Answer = if request.question is none { :done } else { :yesno(rng.below(3) == 0) }
    entries.push(Entry { subject: :step(request), answer, at: Moment.epoch() })
  }
}

test "an accepted procedure never reads a name that isn't set, or that another branch changes" (
  seed: u32,
) {
  var rng = random.new(seed)
  for _ in 0..30 {
    (_, procedure) = random_procedure(edit rng)
    if not is_accepted(procedure) { continue }
    for u in Side.all {
      for v in Side.all {
        work_through(edit rng, procedure, Sides { chosen: Map.of_pairs([("u", u), ("v", v)]) })
      }
    }
  }
}
