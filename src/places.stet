// The labels that say where a request is made. People read them, and they're also part of each
// recorded request, so a change to their spelling would strand every journal.
import codec
import sha256
import ./values { Value, text_of }

const longest_spelling = 60
const digest_bytes = 12

// Labels a loop's items by their values, so that a list can be edited without one item getting
// another's answers.
pub fn of_items(name: Str, items: [Value]) -> List<(Text, Value)> {
  var counts = Map<Text, Int>(), labeled = List<(Text, Value)>()
  for item in items {
    label = "{name} = {abridged(item)}"
    edit count = counts.get_or_insert(label, 0)
    count += 1
    labeled.push((if count == 1 { label } else { "{label} #{count}" }, item))
  }

  labeled
}

pub fn of_branch(name: Str) -> Text { "branch {name}" }

// The arguments are in the label, so that swapping two calls doesn't swap their answers.
pub fn of_call(name: Str, arguments: [Value]) -> Text {
  "{name}({arguments.map(abridged).join(", ")})"
}

// Each step repeats the labels around it, so a long value is cut to its start and a digest.
fn abridged(value: Value) -> Text {
  spelling = value.spelled()
  if spelling.size <= longest_spelling { return spelling }
  digest = codec.hex(sha256.sha256(spelling)[..digest_bytes])
  "{spelling.first_bytes(longest_spelling - 2 * digest_bytes)}…{digest}"
}

test "equal items are numbered" {
  labels = of_items("key", [text_of("1", 0), :number(1), text_of("1", 0)]).map(pair => pair.0)
  expect labels == [`key = "1"`, `key = 1`, `key = "1" #2`]
}

test "long values stay short and distinct" {
  start = "é".repeat(500)
  (a, b) = (abridged(text_of("{start}a", 0)), abridged(text_of("{start}b", 0)))
  expect a != b and a.char_count() <= longest_spelling
}

test "labels are spelled as saved journals have them" {
  expect of_call("f", [
    :number(-1),
    :truth(true),
    values.list_of([text_of("a\"b", 0), :number(2)], 0),
  ]) == `f(-1, yes, ["a\"b", 2])`
  expect abridged(text_of("x".repeat(58), 0)) == "\"{"x".repeat(58)}\""
  expect abridged(text_of("x".repeat(59), 0)) == "\"{"x".repeat(35)}…0a5cb5a02a715769a0731029"
}
