// The journal as a replay sees it. A replay gets every answer, and puts every request to a person,
// through `meet`, so the claims here hold whatever the procedure says.
import ./ledger { Step }
import ./requests { Answer, Request }

// A request that's waiting for a person. `at` is where the procedure makes it.
pub data Open { request: Request, at: Size }

pub data Recalled { index: Size, answer: Answer }

pub data Misfit { index: Size, rank: Size }

pub type History {
  pub readonly steps: List<Step>,
  pub readonly is_replayed: List<Bool>,
  pub readonly open: List<Open> = [],
  indexes: Map<Request, Size>,
}
  // Nothing that the journal records is requested again.
  claim every open in @open {
    every step in @steps { step.request != open.request }
  }
  claim @is_replayed.size == @steps.size
  claim every step in @steps { @indexes.has(step.request) }
  claim every request, index in @indexes {
    index < @steps.size and @steps[index].request == request
  }

pub fn History.new(steps: [Step]) -> History {
  claim result.steps == steps and result.open.is_empty()
  claim not result.is_replayed.has(true)

  var indexes = Map<Request, Size>()
  for index, step in steps {
    if not indexes.has(step.request) { indexes[step.request] = index }
  }

  History { steps: copy steps, is_replayed: List.filled(steps.size, false), indexes }
}

// Returns the recorded answer to a request, or none if the replay has to stop there. The steps that
// lead to it have ranks below `earliest`, so one that does too is out of order, and is left
// to be reported as a disagreement.
pub fn History.meet(edit self, request: Request, at: Size, earliest: Size) -> Recalled? {
  // An answer goes only to the request that it was recorded for, only once and only in order.
  claim if result is some(found) {
    found.index < @steps.size
      and not @steps[found.index].is_before(earliest)
      and @steps[found.index].request == request
      and @steps[found.index].answer == found.answer
      and not (old @is_replayed)[found.index]
  }

  // A step counts as replayed only when its answer has been handed over.
  claim every index in 0..@steps.size {
    @is_replayed[index] == ((old @is_replayed)[index] or result?.index == index)
  }

  // A step that's set aside comes back, wherever its request is made.
  claim every index, step in @steps {
    if step.request == request
        and step.rank is none
        and @steps.count(each => each.request == request) == 1 {
      @is_replayed[index]
    }
  }

  // Whatever isn't recorded is requested.
  claim if @steps.any(step => step.request == request) {
    @open == old @open
  } else {
    @open == old @open + [Open { request, at }]
  }

  claim @steps == old @steps

  index = @indexes.get(request) else {
    @open.push(Open { request, at })
    return none
  }

  if @steps[index].is_before(earliest) or @is_replayed[index] { return none }
  @is_replayed[index] = true
  Recalled { index, answer: @steps[index].answer }
}

spec fn History.is_misfit(self, index: Int) -> Bool {
  0 <= index < @steps.size and @steps[index].rank is not none and not @is_replayed[index]
}

// Returns the first completed step that the replay found no use for. One that's set aside needs
// none.
pub fn History.first_misfit(self) -> Misfit? {
  claim (result is none) == every index in 0..@steps.size { not @is_misfit(index) }
  claim if result is some(first) {
    @is_misfit(first.index)
      and @steps[first.index].rank == first.rank
      and every index, step in @steps {
        if step.is_before(first.rank) { @is_replayed[index] }
      }
  }

  var first: Misfit? = none
  for index, step in @steps {
    rank = step.rank else continue
    if @is_replayed[index] or (first is some(earlier) and earlier.rank <= rank) { continue }
    first = Misfit { index, rank }
  }

  first
}
