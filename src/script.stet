// A procedure that's been read from its file and checked.
import scan
import ./alike
import ./parser
import ./refusal { Refusal }
import ./scope
import ./syntax { Mistake, Procedure }

pub type Script { pub readonly procedure: Procedure, pub readonly source: Source }
  // Every command runs its procedure from a Script, so alike questions only run if they're allowed.
  claim alike.find_pair(@procedure) is none

pub type Source { file_name: Text, text: Text }

pub fn Script.new(file_name: Str, contents: Str) -> Script fails Refusal {
  text = contents.trim_prefix("\u{feff}")  // Some editors write a byte-order mark.
  source = Source { file_name, text }
  procedure = parse_and_check(source) catch mistake {
    fail Refusal(:mistake, source.describe(mistake))
  }

  Script { procedure, source }
}

fn parse_and_check(source: Source) -> Procedure {
  procedure = parser.parse(source.text)
  scope.check_names(procedure)
  if alike.find_pair(procedure) is some(pair) {
    fail Mistake {
      at: pair.second,
      message: "this question and the one at {source.locate(pair.first)} are alike, so they could "
        + "trade answers. Reword one of them, or for a run under way, declare both under one "
        + "new version name",
    }
  }

  procedure
}

pub fn Source.locate(self, at: Size) -> Text {
  position = scan.position(@text, at)
  "{@file_name}:{position.line}:{position.column}"
}

pub fn Source.describe(self, mistake: Mistake) -> Text {
  "{@locate(mistake.at)}: {mistake.message}"
}
