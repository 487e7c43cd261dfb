// Rebuilds a run's position from its journal, or finds where the journal stops fitting.
import ./history { Open }
import ./journal { Entry, Side }
import ./ledger { Ledger, Step }
import ./machine { Fault, Stop, Trace }
import ./syntax { Procedure }
import ./trail { Sides }
import ./versions

pub data Position {
  done: List<Size>,  // The index of each step that counts as done, in the run's order.
  open: List<Open>,
  faults: List<Fault>,
  notes: List<Text>,
  versions: Map<Text, Side>,
  stop_reason: Text?,  // This is none unless the run is stopped.
}

// Returns the sides that the next entry has to record, so that later replays take them too.
pub fn Position.unrecorded_sides(self, entries: [Entry]) -> Map<Text, Side> {
  claim every name, side in result {
    @versions.get(name) == side and every entry in entries { not entry.versions.has(name) }
  }

  claim every name, _ in @versions {
    result.has(name) or any entry in entries { entry.versions.has(name) }
  }

  recorded = journal.recorded_sides(entries)
  var sides = copy @versions
  sides.retain((name, _) => not recorded.has(name))
  sides
}

pub data Disagreement {
  index: Size,
  step: Step,
  // What the procedure does after the steps before this one, in the part that's nearest to it.
  open: List<Open>,
  faults: List<Fault>,
  stops: List<Stop>,
}

pub fn replay(procedure: Procedure, ledger: Ledger) -> Position fails Disagreement {
  // Nothing that's been completed is requested again.
  claim if succeeds {
    every open in result.open {
      every step in ledger.steps { step.request != open.request }
    }
  }

  // A run never changes sides once it has recorded one.
  claim if succeeds {
    every name, side in ledger.sides {
      not result.versions.has(name) or result.versions.get(name) == side
    }
  }

  // It succeeds just when every completed step was replayed, and otherwise names the first that
  // wasn't.
  spec chosen = versions.choose_sides(procedure, ledger)
  spec ran = machine.run(procedure, ledger, chosen)
  spec is_replayed = ran.history.is_replayed
  claim succeeds == every index, step in ledger.steps { step.rank is none or is_replayed[index] }
  claim if fails Disagreement(found) {
    found.step == ledger.steps[found.index]
      and not is_replayed[found.index]
      and found.step.rank is some(rank)
      and every index, step in ledger.steps {
        if step.is_before(rank) { is_replayed[index] }
      }
  }

  // No version that the run came to is left out, and nor is an open request, unless it's stopped.
  claim if succeeds {
    identical(result.versions, ran.reached)
      and if ran.stops.is_empty() { result.open == ran.history.open }
  }

  // It's stopped just when the machine found a `stop`, and then has no request or mistake to show.
  claim if succeeds {
    result.stop_reason == ran.stops.first()?.reason
      and if result.stop_reason is not none { result.open.is_empty() and result.faults.is_empty() }
  }

  sides = versions.choose_sides(procedure, ledger)
  outcome = machine.run(procedure, ledger, sides)
  if outcome.history.first_misfit() is some(misfit) {
    before = machine.run(procedure, ledger.before(misfit.rank), sides)
    fail explain(misfit.index, ledger.steps[misfit.index], before)
  }

  position_of(outcome)
}

// Returns where a line that's about to be written leads. That line records the side of every
// version that the run has reached, so any other is reached through it, and is new.
pub fn look_ahead(procedure: Procedure, ledger: Ledger) -> Position {
  claim every name, side in result.versions { side == (ledger.sides.get(name) else Side.new) }

  sides = Sides { chosen: ledger.sides }
  var route = machine.run(procedure, ledger, sides, is_hopeful: true).route

  // A later replay only lets a branch off the shared limit for a completed step. What it wouldn't
  // reach has to be left out, or the journal would disagree with the procedure.
  loop {
    outcome = machine.run(procedure, ledger.following(route), sides)
    if outcome.history.first_misfit() is none { return position_of(outcome) }
    route.retain(index => outcome.history.is_replayed[index])
  }
}

fn position_of(take outcome: Trace) -> Position {
  stop_reason = outcome.stops.first()?.reason
  Position {
    done: outcome.route,
    open: if stop_reason is none { outcome.history.open } else { [] },
    faults: if stop_reason is none { outcome.faults } else { [] },
    notes: outcome.notes,
    versions: outcome.reached,
    stop_reason,
  }
}

fn explain(index: Size, step: Step, before: Trace) -> Disagreement {
  place = step.request.place
  depths = before.history.open.map(open => shared_depth(open.request.place, place))
    + before.faults.map(fault => shared_depth(fault.place, place))
    + before.stops.map(stop => shared_depth(stop.place, place))
  nearest = depths.max()
  Disagreement {
    index,
    step,
    open: before.history.open.filter(open => shared_depth(open.request.place, place) == nearest),
    faults: before.faults.filter(fault => shared_depth(fault.place, place) == nearest),
    stops: before.stops.filter(stop => shared_depth(stop.place, place) == nearest),
  }
}

fn shared_depth(a: [Text], b: [Text]) -> Int {
  var depth = 0
  while depth < min(a.size, b.size) and a[depth] == b[depth] { depth += 1 }
  depth
}
