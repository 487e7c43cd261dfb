// Finds questions that a journal could only tell apart by counting. If the first of two such
// questions were deleted, its answer would go to the second.
import ./syntax { Expression, Piece, Procedure, Statement, Wanted }

// Where two alike `ask` statements are, in the order that they're written.
pub data Pair { first: Size, second: Size }

// What's written for a question, without its layout. `under` has the function, branches and `for`
// loops that it stands in.
data Likeness { under: List<Text>, name: Text, kind: Text, wording: Text, assignee: Text? }

data Asking { at: Size, likeness: Likeness }

pub fn find_pair(procedure: Procedure) -> Pair? {
  var found = List<Asking>()
  gather(procedure.body, [], edit found)
  for name, function in procedure.functions {
    gather(function.body, ["function {name}"], edit found)
  }

  first_pair(found)
}

fn first_pair(askings: [Asking]) -> Pair? {
  claim if result is none {
    every second in 0..askings.size {
      every first in 0..second { askings[first].likeness != askings[second].likeness }
    }
  }

  claim if result is some(pair) {
    any second in 0..askings.size {
      askings[second].at == pair.second and any first in 0..second {
        askings[first].at == pair.first and askings[first].likeness == askings[second].likeness
      }
    }
  }

  var seen = Map<Likeness, Size>()
  for index, asking in askings {
    invariant every likeness, earlier in seen {
      earlier < index and askings[earlier].likeness == likeness
    }

    if seen.get(asking.likeness) is some(earlier) {
      return Pair { first: askings[earlier].at, second: asking.at }
    }

    seen[asking.likeness] = index
  }

  none
}

fn gather(body: [Statement], under: [Text], edit found: List<Asking>) {
  for statement in body {
    match statement.action {
      :ask(name, wanted, prompt) => {
        likeness = Likeness {
          under: copy under,
          name,
          kind: spelled_kind(wanted),
          wording: spelled_text(prompt.wording),
          assignee: prompt.assignee.map(spelled),
        }

        found.push(Asking { at: statement.at, likeness })
      }
      :choose(arms, otherwise) => {
        for arm in arms { gather(arm.body, under, edit found) }
        gather(otherwise, under, edit found)
      }
      :while_loop(_, inner) | :repeat_loop(inner, _) => gather(inner, under, edit found)
      :for_loop(each) | :parallel_for(each, _) =>
        gather(each.body, copy under + ["for {each.name}"], edit found)
      :parallel(branches) => for branch in branches {
        gather(branch.body, copy under + ["branch {branch.name}"], edit found)
      }
      // The old side is left out, so that a run under way can reword a question by declaring it.
      :version(_, new_body, _) => gather(new_body, under, edit found)
      :errand(_) | :say(_) | :set(_, _) | :call(_) | :leave(_) | :stop(_) => {}
    }
  }
}

fn spelled_kind(wanted: Wanted) -> Text {
  match wanted {
    :text => "text"
    :number => "number"
    :yesno => "yesno"
    :list => "list"
    :one_of(choices) => "one of {spelled(choices)}"
  }
}

// Two expressions are spelled alike just when they're the same but for their offsets.
fn spelled(expression: Expression) -> Text {
  match expression.form {
    :number(number) => "{number}"
    :truth(truth) => if truth { "yes" } else { "no" }
    :text(pieces) => spelled_text(pieces)
    :list(items) => "[{items.map(spelled).join(", ")}]"
    :name(name) => name
    :call(call) => "{call.name}({call.arguments.map(spelled).join(", ")})"
    :count(inner) => "count({spelled(inner)})"
    :opposite(inner) => "(not {spelled(inner)})"
    :negative(inner) => "(-{spelled(inner)})"
    :chain(first, links) => {
      rest = links.map(link => " {link.operator.symbol} {spelled(link.operand)}")
      "({spelled(first)}{rest.join("")})"
    }
  }
}

fn spelled_text(pieces: [Piece]) -> Text {
  var text = "\""
  for piece in pieces {
    match piece {
      :literal(literal) =>
        text.add(literal.replace(`\`, `\\`).replace(`"`, `\"`).replace(`{`, `\{`))
      :hole(inner) => text.add("\{{spelled(inner)}}")
    }
  }

  text + "\""
}
