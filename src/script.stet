// A procedure that's been read from its file and checked.
import scan
import ./parser
import ./refusal { Refusal }
import ./scope
import ./syntax { Mistake, Procedure }

pub type Script { pub readonly procedure: Procedure, pub readonly source: Source }

pub type Source { file_name: Text, text: Text }

pub fn Script.new(file_name: Str, contents: Str) -> Script fails Refusal {
  text = contents.trim_prefix("\u{feff}")  // Some editors write a byte-order mark.
  source = Source { file_name, text }
  procedure = parse_and_check(text) catch mistake {
    fail Refusal(:mistake, source.describe(mistake))
  }

  Script { procedure, source }
}

fn parse_and_check(text: Str) -> Procedure {
  procedure = parser.parse(text)
  scope.check_names(procedure)
  procedure
}

pub fn Source.locate(self, at: Size) -> Text {
  position = scan.position(@text, at)
  "{@file_name}:{position.line}:{position.column}"
}

pub fn Source.describe(self, mistake: Mistake) -> Text {
  "{@locate(mistake.at)}: {mistake.message}"
}
