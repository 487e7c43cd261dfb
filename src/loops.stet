// Watches each `while` and `repeat` for rounds that have no step in them.
import ./values { Names }
import ./work

const rounds_between_checks = 64

// The rounds that one loop has made since its last step.
pub type Idling {
  steps: Size,  // How many steps led to the first of those rounds.
  pub readonly rounds: Int = 0,
  checkpoint: Names? = none,
}

pub fn Idling.new(steps: Size) -> Idling { Idling { steps } }

pub type Round =
  | had_step
  | idle
  | circling  // The loop has come back to the same values with no step, so it never ends.

// Returns what sort of round has just ended, given how many steps lead to its end.
pub fn Idling.end_round(edit self, steps: Size, names: Names) -> Round {
  if steps != @steps {
    self = Idling(steps)
    return :had_step
  }

  @rounds += 1
  if @rounds % rounds_between_checks == 0 and @has_circled(names) { :circling } else { :idle }
}

// With no step in a round, its names decide all that it does. The checkpoints get ever further
// apart, so any cycle fits between two of them.
fn Idling.has_circled(edit self, names: Names) -> Bool {
  // Watching isn't counted as work, so large values are compared that much less often.
  is_due = (@rounds & -@rounds) >= work.of_comparing(names.values().sum(value => value.size()))
  if is_due and @checkpoint is some(earlier) and earlier == names { return true }
  if (@rounds & (@rounds - 1)) == 0 { @checkpoint = names }
  false
}
