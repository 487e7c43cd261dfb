// Tracks the versions that a replay comes to, and which of them the run has gone past.
import ./backlog { Backlog }
import ./journal { Side }

// The side of each version to take.
pub data Sides { chosen: Map<Text, Side> = Map(), otherwise: Side = :new }

pub fn Sides.of(self, version: Str) -> Side { @chosen.get(version) else @otherwise }

pub type Trail {
  pub readonly reached: Map<Text, Side> = Map(),  // The side that was taken of each version.
  pub readonly passed: Set<Text> = Set(),         // The versions that a completed step follows.
  pub readonly has_guessed: Bool = false,         // One was reached whose side isn't recorded.
  recorded: Map<Text, Side>,
  unpassed: Backlog,
  last_added: Map<Text, Size> = Map(),  // Where each version was last put in `unpassed`.
}

pub fn Trail.new(take recorded: Map<Text, Side>) -> Trail {
  Trail { recorded, unpassed: Backlog() }
}

pub fn Trail.reach_version(edit self, name: Str, side: Side) {
  if not @recorded.has(name) { @has_guessed = true }
  @reached[name] = side

  // A version costs no work, so that declaring an edit can't take a run over the limit. So a loop
  // mustn't add it again in every round.
  if @last_added.get(name) is some(index) and @unpassed.items.get(index) == name { return }
  @last_added[name] = @unpassed.items.size
  @unpassed.add(name)
}

pub fn Trail.reach_completed_step(edit self) {
  for name in @unpassed.items { @passed.add(name) }
  @unpassed.clear()
}

pub fn Trail.fork(edit self) { @unpassed.fork() }
pub fn Trail.end_branch(edit self) { @unpassed.end_branch() }
pub fn Trail.join(edit self) { @unpassed.join() }
