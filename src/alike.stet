// Finds questions that a journal could only tell apart by counting. If the first of two such
// questions were deleted, its answer would go to the second.
import ./journal { Side }
import ./syntax { Expression, Piece, Procedure, Statement, Wanted }

// Where two alike `ask` statements are, in the order that they're written.
pub data Pair { first: Size, second: Size }

// What's written for a question, without its layout. `under` has the function, branches and `for`
// loops that it stands in.
data Likeness { under: List<Text>, name: Text, kind: Text, wording: Text, assignee: Text? }

// The versions that a statement stands within. One is old if any side of it around there is.
type Within = Map<Text, Side>

data Asking { at: Size, likeness: Likeness, within: Within }

pub fn find_pair(procedure: Procedure) -> Pair? {
  var found = List<Asking>()
  gather(procedure.body, [], Within(), edit found)
  for name, function in procedure.functions {
    gather(function.body, ["function {name}"], Within(), edit found)
  }

  first_pair(found)
}

// Alike questions are only allowed within versions of one name, with one or both on its old side.
// That's how a run under way can reword them.
spec fn clash(a: Asking, b: Asking) -> Bool {
  a.likeness == b.likeness and every name, side in a.within {
    not b.within.has(name) or (side is :new and b.within.get(name) == Side.new)
  }
}

fn first_pair(askings: [Asking]) -> Pair? {
  claim if result is none {
    every second in 0..askings.size {
      every first in 0..second { not clash(askings[first], askings[second]) }
    }
  }

  claim if result is some(pair) {
    any second in 0..askings.size {
      askings[second].at == pair.second and any first in 0..second {
        askings[first].at == pair.first and clash(askings[first], askings[second])
      }
    }
  }

  // Of those that stand within just the same versions, only the first needs comparing with others.
  var seen = Map<Likeness, List<Size>>()
  for index, asking in askings {
    invariant every likeness, kept in seen {
      every earlier in kept { earlier < index and askings[earlier].likeness == likeness }
    }

    invariant every past in 0..index {
      seen.get(askings[past].likeness) is some(kept)
        and any earlier in kept { askings[earlier].within == askings[past].within }
    }

    invariant every second in 0..index {
      every first in 0..second { not clash(askings[first], askings[second]) }
    }

    edit alike = seen.get_or_insert(asking.likeness, [])
    for earlier in alike {
      if not is_allowed(askings[earlier].within, asking.within) {
        return Pair { first: askings[earlier].at, second: asking.at }
      }
    }

    if not alike.any(earlier => askings[earlier].within == asking.within) { alike.push(index) }
  }

  none
}

fn is_allowed(a: Within, b: Within) -> Bool {
  a.any((name, side) => b.get(name) is some(other) and (side is :old or other is :old))
}

fn gather(body: [Statement], under: [Text], within: Within, edit found: List<Asking>) {
  for statement in body {
    match statement.action {
      :ask(name, wanted, prompt) => {
        likeness = Likeness {
          under: copy under,
          name,
          kind: canonical_kind(wanted),
          wording: canonical_text(prompt.wording),
          assignee: prompt.assignee.map(canonical),
        }

        found.push(Asking { at: statement.at, likeness, within: copy within })
      }
      :choose(arms, otherwise) => {
        for arm in arms { gather(arm.body, under, within, edit found) }
        gather(otherwise, under, within, edit found)
      }
      :while_loop(_, inner) | :repeat_loop(inner, _) => gather(inner, under, within, edit found)
      :for_loop(each) | :parallel_for(each, _) =>
        gather(each.body, copy under + ["for {each.name}"], within, edit found)
      :parallel(branches) => for branch in branches {
        gather(branch.body, copy under + ["branch {branch.name}"], within, edit found)
      }
      :version(name, new_body, old_body) => {
        var inner = copy within
        if not inner.has(name) { inner[name] = :new }
        gather(new_body, under, inner, edit found)
        inner[name] = :old
        gather(old_body, under, inner, edit found)
      }
      :errand(_) | :say(_) | :set(_, _) | :call(_) | :leave(_) | :stop(_) => {}
    }
  }
}

fn canonical_kind(wanted: Wanted) -> Text {
  match wanted {
    :text => "text"
    :number => "number"
    :yesno => "yesno"
    :list => "list"
    :one_of(choices) => "one of {canonical(choices)}"
  }
}

// Two expressions have the same canonical form just when they're the same but for their offsets.
fn canonical(expression: Expression) -> Text {
  match expression.form {
    :number(number) => "{number}"
    :truth(truth) => if truth { "yes" } else { "no" }
    :text(pieces) => canonical_text(pieces)
    :list(items) => "[{items.map(canonical).join(", ")}]"
    :name(name) => name
    :call(call) => "{call.name}({call.arguments.map(canonical).join(", ")})"
    :count(inner) => "count({canonical(inner)})"
    :opposite(inner) => "(not {canonical(inner)})"
    :negative(inner) => "(-{canonical(inner)})"
    :chain(first, links) => {
      rest = links.map(link => " {link.operator.symbol} {canonical(link.operand)}")
      "({canonical(first)}{rest.join("")})"
    }
  }
}

fn canonical_text(pieces: [Piece]) -> Text {
  var text = "\""
  for piece in pieces {
    match piece {
      :literal(literal) =>
        text.add(literal.replace(`\`, `\\`).replace(`"`, `\"`).replace(`{`, `\{`))
      :hole(inner) => text.add("\{{canonical(inner)}}")
    }
  }

  text + "\""
}
