// Decides which side of each `version NAME { new } else { old }` a run takes. It takes the same
// side wherever that name appears, so a step that a version moves is done exactly once.
import ./journal { Entry }
import ./machine { Sides, Trace }
import ./syntax { Procedure }

// A side that the journal records stands. Any other version was added since the last step, and is
// old if the run has already gone past it, and new if it hasn't.
pub fn choose_sides(procedure: Procedure, entries: [Entry]) -> Sides {
  claim every name, side in journal.recorded_sides(entries) { result.chosen.get(name) == side }

  // A run with nothing done takes every new side.
  claim if entries.is_empty() { result.chosen.is_empty() and result.otherwise is :new }

  var sides = Sides { chosen: journal.recorded_sides(entries), otherwise: :old }
  loop {
    invariant every name, side in journal.recorded_sides(entries) { sides.chosen.get(name) == side }

    outcome = trial(procedure, entries, sides)
    if outcome.history.first_misfit() is none {
      // No entry follows the other versions, so making them new can't change what fits.
      for name in outcome.passed { sides.chosen[name] = sides.of(name) }
      return Sides { ..sides, otherwise: :new }
    }

    sides = closer_fit(procedure, entries, sides, outcome) else return sides
  }
}

// Finds how the history fits some sides. One that the run hasn't gone through may never end, so
// idle loops get more rounds only while there are entries that they might lead to.
fn trial(procedure: Procedure, entries: [Entry], sides: Sides) -> Trace {
  var patience = 1
  loop {
    outcome = machine.run(procedure, entries, sides, patience)
    if not outcome.is_cut_short or outcome.history.first_misfit() is none { return outcome }
    patience *= 2
  }
}

// A run may have followed an edit before anyone declared it as a version. Its history then stops
// fitting the old side, and goes further on the new one. Another version's new side may go further
// too, by chance, so one that makes the whole history fit comes first.
fn closer_fit(procedure: Procedure, entries: [Entry], sides: Sides, outcome: Trace) -> Sides? {
  claim if result is some(closer) {
    every name, side in sides.chosen { closer.chosen.get(name) == side }
  }

  var closer: Sides? = none
  for name, _ in outcome.reached {
    if sides.chosen.has(name) { continue }
    var flipped = copy sides
    flipped.chosen[name] = :new
    fitting = reach(trial(procedure, entries, flipped))
    if fitting == entries.size { return flipped }
    if closer is none and fitting > reach(outcome) { closer = flipped }
  }

  closer
}

// Returns how many entries fit, from the journal's start.
fn reach(outcome: Trace) -> Int {
  outcome.history.first_misfit() else outcome.history.entries.size
}
