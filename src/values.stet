// The values that a procedure computes with, and what the operators do to them.
import json
import ./syntax { Mistake, Operator }

const largest_size = 10_000_000
const size_of_item = 10
const deepest_list = 1000

// Text and lists are shared, so that a value is copied in a moment however large it is.
pub type Value = number(Int) | truth(Bool) | text(Frozen<Words>) | list(Frozen<Items>)

// What each name has been set to.
pub type Names = Map<Text, Value>

pub type Words { pub readonly text: Text }
  claim @text.size <= largest_size

// A list that's in another twice counts twice, since it would be shown and compared twice.
pub type Items { pub readonly size: Size, depth: Size, pub readonly all: List<Value> }
  claim @size == @all.sum(item => size_of_item + item.size())
  claim every item in @all { item.depth() < @depth }
  claim @size <= largest_size and @depth <= deepest_list

pub fn Value.size(self) -> Size {
  match self {
    :number(_) | :truth(_) => 0
    :text(words) => words.text.size
    :list(items) => items.size
  }
}

fn Value.depth(self) -> Size {
  if self is :list(items) { items.depth } else { 0 }
}

pub fn check_size(size: Int, at: Size) {
  if size > largest_size {
    fail Mistake { at, message: "this value is over the limit on size" }
  }
}

pub fn text_of(take text: Text, at: Size) -> Value {
  claim succeeds == (text.size <= largest_size)

  check_size(text.size, at)
  :text(Frozen.of(Words { text }))
}

pub fn list_of(take all: List<Value>, at: Size) -> Value {
  claim succeeds
    == (all.sum(item => size_of_item + item.size()) <= largest_size
      and every item in all { item.depth() < deepest_list })

  var size = 0, depth = 1
  for item in all {
    size += size_of_item + item.size()
    depth = max(depth, item.depth() + 1)
  }

  check_size(size, at)
  if depth > deepest_list {
    fail Mistake { at, message: "this list is over the limit on depth" }
  }

  :list(Frozen.of(Items { size, depth, all }))
}

fn joined(a: Items, b: Items, at: Size) -> Value {
  (size, depth) = (a.size + b.size, max(a.depth, b.depth))
  check_size(size, at)
  :list(Frozen.of(Items { size, depth, all: copy a.all + b.all }))
}

// Returns the value as it reads in a sentence.
pub fn Value.shown(self) -> Text {
  var text = ""
  @write(edit text, is_spelled: false)
  text
}

// Returns the value with its quotes and brackets, so that no two values are spelled alike.
pub fn Value.spelled(self) -> Text {
  var text = ""
  @write(edit text, is_spelled: true)
  text
}

// Every level adds to one text, so that the time depends on the value's size and not its depth.
fn Value.write(self, edit text: Text, is_spelled: Bool) {
  match self {
    :number(number) => text.add_int(number)
    :truth(truth) => text.add(if truth { "yes" } else { "no" })
    :text(words) => if is_spelled { text.add(json.quote(words.text)) } else { text.add(words.text) }
    :list(items) => {
      if is_spelled { text.add("[") }
      for index, item in items.all {
        if index > 0 { text.add(", ") }
        item.write(edit text, is_spelled)
      }

      if is_spelled { text.add("]") }
    }
  }
}

table ValueKind | described: Str {
  number        | "a number"
  truth         | "a yes or no"
  text          | "text"
  list          | "a list"
}

fn Value.kind(self) -> ValueKind {
  match self {
    :number(_) => :number
    :truth(_) => :truth
    :text(_) => :text
    :list(_) => :list
  }
}

fn Value.mismatch(self, wanted: Str, at: Size) -> Mistake {
  Mistake { at, message: "expected {wanted}, but this is {@kind().described}" }
}

pub fn Value.as_number(self, at: Size) -> Int {
  :number(number) = self else fail @mismatch("a number", at)
  number
}

pub fn Value.as_truth(self, at: Size) -> Bool {
  :truth(truth) = self else fail @mismatch("a yes or no", at)
  truth
}

pub fn Value.as_list(self, at: Size) -> Frozen<Items> {
  :list(items) = self else fail @mismatch("a list", at)
  items
}

spec fn are_one_kind(a: Value, b: Value) -> Bool {
  (a, b) is (:number(_), :number(_))
    | (:truth(_), :truth(_))
    | (:text(_), :text(_))
    | (:list(_), :list(_))
}

pub fn apply(operator: Operator, left: Value, right: Value, at: Size) -> Value {
  // No comparison is settled just by its values being of different kinds.
  claim if succeeds and operator.level is :comparison and operator is not :member {
    are_one_kind(left, right)
  }

  // Values of one kind can always be told equal or not.
  claim if operator is :equal | :unequal and are_one_kind(left, right) {
    succeeds and result == :truth((left == right) == (operator is :equal))
  }

  // `in` gives an answer just when its list is empty or has an item of the right kind.
  claim if operator is :member and right is :list(items) {
    if items.all.is_empty() or any item in items.all { are_one_kind(left, item) } {
      succeeds and result == :truth(items.all.has(left))
    } else {
      fails
    }
  }

  match (operator, left, right) {
    (:equal, _, _) if left.kind() == right.kind() => :truth(left == right)
    (:unequal, _, _) if left.kind() == right.kind() => :truth(left != right)
    (:either, :truth(a), :truth(b)) => :truth(a or b)
    (:both, :truth(a), :truth(b)) => :truth(a and b)
    (:at_most, :number(a), :number(b)) => :truth(a <= b)
    (:at_least, :number(a), :number(b)) => :truth(a >= b)
    (:below, :number(a), :number(b)) => :truth(a < b)
    (:above, :number(a), :number(b)) => :truth(a > b)
    (:member, _, :list(items)) => :truth(is_among(left, items.all, at))
    (:plus, :text(a), :text(b)) => text_of(a.text + b.text, at)
    (:plus, :list(a), :list(b)) => joined(a.value, b.value, at)
    (:divide | :remainder, :number(_), :number(0)) => fail Mistake {
      at,
      message: "this divides by 0",
    }
    (:plus, :number(a), :number(b)) => fitted(i128(a) + b, at)
    (:minus, :number(a), :number(b)) => fitted(i128(a) - b, at)
    (:times, :number(a), :number(b)) => fitted(i128(a) * b, at)
    (:divide, :number(a), :number(b)) => fitted(i128(a) / b, at)
    (:remainder, :number(a), :number(b)) => fitted(i128(a) % b, at)
    (:item, :list(items), :number(position)) => item_at(items.all, position, at)
    else => fail Mistake {
      at,
      message: "`{operator.symbol}` doesn't work on {left.kind().described} "
        + "and {right.kind().described}",
    }
  }
}

fn is_among(value: Value, items: [Value], at: Size) -> Bool {
  if items.is_empty() or items.any(item => item.kind() == value.kind()) { return items.has(value) }
  fail Mistake {
    at,
    message: "`in` doesn't work on {value.kind().described} and a list with no item of that kind",
  }
}

fn fitted(number: i128, at: Size) -> Value {
  :number(Int.of(number) else fail Mistake { at, message: "the result is too large" })
}

// Positions count from 1.
fn item_at(items: [Value], position: Int, at: Size) -> Value {
  if 1 <= position <= items.size { return items[position - 1] }
  fail Mistake { at, message: "there's no item {position} in a list of {items.size}" }
}
