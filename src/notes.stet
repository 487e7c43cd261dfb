// Decides which notes are shown. The machine only says what happens, and the whole rule is here:
// - A note is shown until a step after it is done, or comes back.
// - A branch that a mistake has stopped shows only the first ten of its own.
// - A run that's stopped shows only those on the way to its first `stop`.
import ./backlog { Backlog }

const most_before_mistake = 10

pub type Notes { backlog: Backlog, is_run_stopped: Bool = false }

pub fn Notes.new() -> Notes { Notes { backlog: Backlog() } }

pub fn Notes.shown(take self) -> List<Text> { @backlog.into_items() }

// Whatever runs after the first `stop` is in another branch.
pub fn Notes.say(edit self, take note: Text) {
  if not @is_run_stopped { @backlog.add(note) }
}

pub fn Notes.reach_step(edit self) { @backlog.clear() }

// A loop that runs away may have said something in every round.
pub fn Notes.reach_mistake(edit self) {
  if @backlog.shorten_branch(most_before_mistake) { @backlog.add("(later notes are left out)") }
}

pub fn Notes.reach_stop(edit self) {
  if @is_run_stopped { return }
  @is_run_stopped = true
  @backlog.drop_other_branches()
}

pub fn Notes.fork(edit self) { @backlog.fork() }
pub fn Notes.end_branch(edit self) { @backlog.end_branch() }
pub fn Notes.join(edit self) { @backlog.join() }
