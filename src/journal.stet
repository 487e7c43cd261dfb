// The journal's format: a header, and then a line of JSON for each step that's been completed,
// and for each correction of an answer.
import json { Json }
import ./requests { Answer, Request }

// The header keeps an empty file, or someone else's, from passing for a run with nothing done.
data Header { baton_run_started: Moment }

// What one line after the header says.
pub data Entry {
  subject: Subject,
  answer: Answer,
  at: Moment,
  by: Text? = none,
  // The versions that the run had reached by this step, apart from those in earlier entries.
  versions: Map<Text, Side> = Map(),
  set_aside: List<Int> = [],  // The numbers of the steps that no longer count as done.
  // Those of the steps that come back or move. They now follow all others, in this order.
  order: List<Int> = [],
}

// What an entry's answer is for. A correction has an anchor, unless an earlier release wrote it.
pub type Subject = step(Request) | correction(number: Int, anchor: Anchor?)

pub spec fn Entry.request(self) -> Request? {
  if @subject is :step(request) { request } else { none }
}

// The line that a correction was written as, and the question that it's for. A step's number only
// counts the lines above it, so it would name another step if those were changed.
pub data Anchor { line: Int, request: Request }

pub type Side = old | new

// An entry as its line spells it. A step has a `request`, and a correction has `corrects`.
data SavedEntry {
  request: Request? = none,
  corrects: Int? = none,
  answer: Answer,
  at: Moment,
  by: Text? = none,
  versions: Map<Text, Side> = Map(),
  set_aside: List<Int> = [],
  order: List<Int> = [],
  anchor: Anchor? = none,
}

Header is Json { is_saved = true }

SavedEntry is Json {
  is_saved = true
  omits_defaults = true
}

fn Entry.to_saved(self) -> SavedEntry {
  Entry { subject, answer, at, by, versions, set_aside, order } = self
  common = SavedEntry { answer, at, by, versions, set_aside, order }
  match subject {
    :step(request) => SavedEntry { ..common, request }
    :correction(number, anchor) => SavedEntry { ..common, corrects: number, anchor }
  }
}

// Returns none if the line is neither a step nor a correction, or has parts of both.
fn SavedEntry.to_entry(take self) -> Entry? {
  claim if result is some(entry) { identical(entry.to_saved(), old self) }

  SavedEntry { request, corrects, answer, at, by, versions, set_aside, order, anchor } = take self
  subject: Subject = match take (request, corrects, anchor) {
    (some(asked), none, none) => :step(asked)
    (none, some(number), anchored) => :correction(number, anchored)
    else => return none
  }

  Entry { subject, answer, at, by, versions, set_aside, order }
}

pub data Damage { line: Int, reason: Text }

// The line after these entries is neither a step nor a correction.
pub data Unclear { above: List<Entry> }

pub fn new(now: Moment) -> List<u8> {
  concat([json.encode(Header { baton_run_started: now }), "\n"])
}

// Returns the line, counted from 1, that holds the entry with this index.
pub fn line_of(index: Size) -> Int { index + 2 }

pub spec fn records(entries: [Entry], version: Text, side: Side) -> Bool {
  any entry in entries { entry.versions.get(version) == side }
}

// No entry records the other side of any of these versions.
pub spec fn agrees_with(entries: [Entry], sides: Map<Text, Side>) -> Bool {
  every entry in entries {
    every name, side in entry.versions { not sides.has(name) or sides.get(name) == side }
  }
}

pub spec fn is_one_sided(entries: [Entry]) -> Bool {
  every entry in entries { agrees_with(entries, entry.versions) }
}

spec fn lines_of(saved: [u8]) -> [[u8]] { (saved.strip_suffix("\n") else saved).parts('\n') }

// The line means this entry, and nothing else.
spec fn is_read_from(entry: Entry, line: [u8]) -> Bool {
  json.means_as_saved(json.unmarked(line), entry.to_saved()) and every meant: SavedEntry {
    if json.means_as_saved(json.unmarked(line), meant) { entry.to_saved() == meant }
  }
}

pub fn parse(saved: [u8]) -> List<Entry> fails Damage | Unclear {
  // Each line after the header gives one entry, in order, and its answer fits its request.
  claim if succeeds {
    result.size == lines_of(saved).size - 1 and every index, entry in result {
      is_read_from(entry, lines_of(saved)[index + 1])
        and if entry.subject is :step(request) { request.accepts(entry.answer) }
    }
  }

  // A journal that takes both sides of a version is refused.
  claim if succeeds { is_one_sided(result) }

  lines = (saved.strip_suffix("\n") else saved).split('\n').list()
  _ = json.decode_saved<Header>(lines[0]) catch _ {
    fail Damage { line: 1, reason: "this isn't the start of a journal" }
  }

  var entries = List<Entry>(), sides = Map<Text, Side>(), is_clear = true
  for index, text in lines[1..] {
    invariant entries.size <= index and if is_clear { entries.size == index }
    invariant every earlier in entries {
      if earlier.subject is :step(request) { request.accepts(earlier.answer) }
    }

    invariant every earlier in entries {
      every name, side in earlier.versions { sides.get(name) == side }
    }

    line = line_of(index)
    entry = json.decode_saved<SavedEntry>(text) catch e { fail Damage { line, reason: "{e}" } }
    if entry.request is some(request) and not request.accepts(entry.answer) {
      fail Damage { line, reason: "the answer doesn't fit its request" }
    }

    for name, side in entry.versions {
      if sides.get_or_insert(name, side) != side {
        fail Damage { line, reason: "an earlier line takes the other side of version {name}" }
      }
    }

    // The lines after an unclear one are still checked, and their damage is named before it.
    if is_clear and entry.to_entry() is some(clear) {
      prove every name, side in clear.versions { sides.get(name) == side }
      entries.push(clear)
    } else {
      is_clear = false
    }
  }

  if not is_clear { fail Unclear { above: entries } }
  entries
}

pub fn extended(saved: [u8], entry: Entry) -> List<u8> {
  claim result.starts_with(saved)

  // What's added is one whole line, which says the entry.
  spec start = saved.size + if saved.ends_with("\n") { 0 } else { 1 }
  claim start < result.size and result[start - 1] == '\n' and result.last() == '\n'
  claim json.spells(result[start..result.size - 1], entry.to_saved())
  claim lines_of(result) == lines_of(saved) + [result[start..result.size - 1]]

  // An editor may have dropped the last line break.
  line_break = if saved.ends_with("\n") { "" } else { "\n" }
  concat([saved, line_break, json.encode(entry.to_saved()), "\n"])
}

// Adding an entry doesn't change how the earlier ones read, and it reads back as it was.
pub proof fn reads_back(saved: [u8], entry: Entry) {
  claim if parse(saved) returns earlier and parse(extended(saved, entry)) returns later {
    later == earlier + [entry]
  }
}

pub fn recorded_sides(entries: [Entry]) -> Map<Text, Side> {
  claim every name, side in result { records(entries, name, side) }
  claim every entry in entries {
    every name, _ in entry.versions { result.has(name) }
  }

  var sides = Map<Text, Side>()
  for entry in entries {
    for name, side in entry.versions { sides[name] = side }
  }

  sides
}
