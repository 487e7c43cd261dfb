// Decides which side of each `version NAME { new } else { old }` a run takes. It takes the same
// side wherever that name appears, so a step that a version moves is done exactly once.
import ./journal { Side }
import ./ledger { Ledger }
import ./machine { Trace }
import ./syntax { Procedure, Statement }
import ./trail { Sides }

// A replay may take all that the limit on computing allows, so only a few are spent on finding out
// that a loop never ends.
const patience_growth = 4096

const whole_history = Int.max_value()

// A side that the journal records stands. Any other version was added since the last step, and is
// old if the run has already gone past it, and new if it hasn't.
pub fn choose_sides(procedure: Procedure, ledger: Ledger) -> Sides {
  claim every name, side in ledger.sides { result.chosen.get(name) == side }

  // A run with nothing done takes every new side that it can, whatever is set aside.
  claim if ledger.steps.all(step => step.rank is none) {
    result.chosen == ledger.sides and result.otherwise is :new
  }

  // With nothing to choose, trying sides would only double the time that a runaway takes to report.
  recorded = ledger.sides
  if not has_unrecorded(procedure.body, recorded)
      and not procedure.functions.any((_, function) => has_unrecorded(function.body, recorded)) {
    return Sides { chosen: recorded }
  }

  // Steps that are set aside have no say, unless the completed ones only fit with some in between.
  if ledger.has_set_aside() {
    found = search(procedure, ledger.without_set_aside())
    if found.fits { return found.sides }
  }

  search(procedure, ledger).sides
}

data Found { sides: Sides, fits: Bool }

fn search(procedure: Procedure, ledger: Ledger) -> Found {
  claim every name, side in ledger.sides { result.sides.chosen.get(name) == side }
  claim if ledger.steps.is_empty() {
    result.fits and result.sides.chosen == ledger.sides and result.sides.otherwise is :new
  }

  // A side that the run hasn't gone through may never end. So idle loops get more rounds only while
  // there are steps that they might lead to.
  var sides = Sides { chosen: ledger.sides, otherwise: :old }, patience = 1
  var leads = Leads {}
  loop {
    invariant every name, side in ledger.sides { sides.chosen.get(name) == side }
    invariant every lead in leads.found {
      every name, side in ledger.sides { lead.sides.chosen.get(name) == side }
    }

    outcome = machine.run(procedure, ledger, sides, patience)
    if outcome.history.first_misfit() is none {
      // No step follows the other versions, so making them new can't change what fits.
      for name in outcome.passed { sides.chosen[name] = sides.of(name) }
      return Found { sides: Sides { ..sides, otherwise: :new }, fits: true }
    }

    if outcome.is_cut_short {
      patience *= patience_growth
      continue
    }

    // A run may have followed an edit before anyone declared it as a version. Its history then
    // stops fitting the old side, and goes further on the new one. Another version's new side may
    // go further too, by chance, so one that makes the whole history fit comes first, and the
    // others are followed in turn.
    switches = try_switches(procedure, ledger, sides, outcome, patience)
    if switches.first_where(switch => switch.reach == whole_history) is some(switch) {
      sides = copy switch.sides
    } else if switches.any(switch => switch.is_cut_short) {
      patience *= patience_growth
    } else {
      leads.add(switches.filter(switch => switch.reach > reach(outcome)))

      // If every lead comes to a dead end, the disagreement is where the furthest one stopped.
      lead = leads.next() else {
        furthest = leads.found.max_by(each => each.reach)?.sides else sides
        return Found { sides: furthest, fits: false }
      }

      sides = copy lead.sides
    }
  }
}

// Says whether there's a version among these statements whose side isn't recorded.
fn has_unrecorded(body: [Statement], recorded: Map<Text, Side>) -> Bool {
  body.any(statement => match statement.action {
    :version(name, new_body, old_body) => not recorded.has(name)
      or has_unrecorded(new_body, recorded)
      or has_unrecorded(old_body, recorded)
    :choose(arms, otherwise) =>
      arms.any(arm => has_unrecorded(arm.body, recorded)) or has_unrecorded(otherwise, recorded)
    :while_loop(_, inner) | :repeat_loop(inner, _) => has_unrecorded(inner, recorded)
    :for_loop(each) | :parallel_for(each, _) => has_unrecorded(each.body, recorded)
    :parallel(branches) => branches.any(branch => has_unrecorded(branch.body, recorded))
    :errand(_) | :ask(_, _, _) | :say(_) | :set(_, _) | :call(_) | :leave(_) | :stop(_) => false
  })
}

// How the history fits with one more version on its new side.
data Switch { sides: Sides, reach: Int, is_cut_short: Bool }

// The switches that have let more of the history fit. `waiting` indexes those not yet followed.
type Leads { found: List<Switch> = [], waiting: List<Size> = [] }

// The first of these will be followed next. One that was found before is only followed once.
fn Leads.add(edit self, switches: [Switch]) {
  claim every lead in @found {
    (any known in old @found { identical(known, lead) })
      or any switch in switches { identical(switch, lead) }
  }

  for switch in reverse switches {
    if @found.has(switch) { continue }
    @waiting.push(@found.size)
    @found.push(switch)
  }
}

fn Leads.next(edit self) -> Switch? { @found[try @waiting.pop()] }

// Tries each version that `outcome` reached, unless its side is already chosen.
fn try_switches(
  procedure: Procedure,
  ledger: Ledger,
  sides: Sides,
  outcome: Trace,
  patience: Int,
) -> List<Switch> {
  claim every switch in result {
    every name, side in sides.chosen { switch.sides.chosen.get(name) == side }
  }

  var switches = List<Switch>()
  for name, _ in outcome.reached {
    if sides.chosen.has(name) { continue }
    var switched = copy sides
    switched.chosen[name] = :new
    tried = machine.run(procedure, ledger, switched, patience)
    switches.push(Switch { sides: switched, reach: reach(tried), is_cut_short: tried.is_cut_short })
  }

  switches
}

// Returns the rank up to which the steps fit.
fn reach(outcome: Trace) -> Int { outcome.history.first_misfit()?.rank else whole_history }
