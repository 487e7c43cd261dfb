// What a procedure asks of a person, and what they may answer.
import codec
import json { Json }
import sha256
import unicode

// Every field is part of a request's identity: if any differs, it's a different request. Its line
// in the procedure is left out on purpose, so that an edit elsewhere doesn't change it.
pub data Request {
  // The branches, loop items and function calls that it's in, outermost first.
  place: List<Text> = [],
  wording: Text,
  assignee: Text? = none,
  question: Question? = none,  // This is none for an errand.
  // Tells apart requests that are otherwise the same, such as those of a `while` loop.
  occurrence: Int = 1,
}

pub data Question { name: Text, kind: Kind }
pub type Kind = text | number | yesno | list | one_of(List<Text>)
pub type Answer = done | text(Text) | number(Int) | yesno(Bool) | list(List<Text>)

pub Request is Json

pub fn Request.accepts(self, answer: Answer) -> Bool {
  question = @question else return answer is :done
  match question.kind {
    :text => answer is :text(_)
    :number => answer is :number(_)
    :yesno => answer is :yesno(_)
    :list => answer is :list(_)
    :one_of(choices) => answer is :text(choice) and choices.has(choice)
  }
}

// People name a request by the start of this. A position in a list would go to a different request
// if the procedure were edited between reading the list and answering.
pub fn Request.fingerprint(self) -> Text {
  claim every byte in result.bytes { byte is '0'..='9' | 'a'..='f' }

  codec.hex(sha256.sha256(json.encode(self)))
}

// Reads what a person typed, or returns none if it isn't an answer of this kind.
pub fn Kind.read(self, typed: Str) -> Answer? {
  spec line = unicode.trim(typed)

  // An answer says what was typed, apart from outer spaces, and the case of a yes, no or choice.
  claim if result is some(answer) {
    match self {
      :text => answer is :text(text) and text == line
      :number => answer is :number(number) and parsed_int(line) == number
      :yesno => answer is :yesno(truth)
        and if truth { line.lower_ascii() is "yes" | "y" } else { line.lower_ascii() is "no" | "n" }
      :list => answer is :list(items) and items == line.split(',').filter_map(read_item)
      :one_of(choices) => answer is :text(choice)
        and choices.has(choice)
        and if choices.any(each => each == line) {
          choice == line
        } else {
          could_mean(line, choice)
        }
    }
  }

  // One line of the right kind is never refused. Nor is a choice in another case, unless it could
  // mean two different ones.
  claim result is not none
    or line.char_list().any(char => char.is_unsafe_to_print())
    or match self {
      :text => line.is_empty()
      :number => line.to_int() is none
      :yesno => line.lower_ascii() is not "yes" | "y" | "no" | "n"
      :list => false
      :one_of(choices) => not choices.any(choice => choice == line) and every choice in choices {
        if could_mean(line, choice) {
          any other in choices { could_mean(line, other) and other != choice }
        }
      }
    }

  text = unicode.trim(typed)
  if text.char_list().any(char => char.is_unsafe_to_print()) { return none }
  match self {
    :text => if text.is_empty() { none } else { :text(text) }
    :number => :number(try text.to_int())
    :yesno => match text.lower_ascii() {
      "yes" | "y" => :yesno(true)
      "no" | "n" => :yesno(false)
      else => none
    }
    :list => :list(text.split(',').filter_map(read_item))
    :one_of(choices) => :text(try find_choice(choices, text))
  }
}

spec fn could_mean(line: Str, choice: Str) -> Bool {
  unicode.lower(unicode.trim(choice)) == unicode.lower(line)
}

fn read_item(typed: Str) -> Text? {
  claim (result else "") == unicode.trim(typed) and result != ""

  item = unicode.trim(typed)
  if item.is_empty() { none } else { item }
}

// Case and outer spaces are ignored, unless that would leave several different choices.
fn find_choice(choices: [Text], typed: Str) -> Text? {
  if choices.any(choice => choice == typed) { return typed }
  lower = unicode.lower(typed)
  alike = choices.filter(choice => unicode.lower(unicode.trim(choice)) == lower)
  first = try alike.first()
  if alike.all(choice => choice == first) { first } else { none }
}

pub fn Kind.described(self) -> Text {
  match self {
    :text => "a line of text"
    :number => "a whole number"
    :yesno => "yes or no"
    :list => "a list, with commas"
    :one_of(choices) => "one of {choices.join(" / ")}"
  }
}
