// The short codes by which people name a request. Each is the start of its fingerprint.
import ./history { Open }
import ./ledger { Step }
import ./requests { Request }

const shortest_code = 8

// Returns a code for each open request, which no other request in the run shares.
pub fn assign(open: [Open], steps: [Step]) -> List<Text> {
  // Each request can be named by the code that's listed beside it.
  claim result.size == open.size
  claim every index, code in result { names(code, open[index].request) }

  fingerprints = open.map(each => each.request.fingerprint())
  size = telling_size(fingerprints + steps.map(step => step.request.fingerprint()))
  fingerprints.map(each => "{each[..size]}")
}

pub fn names(code: Str, request: Request) -> Bool {
  code.size >= shortest_code and request.fingerprint().starts_with(code.lower_ascii())
}

fn telling_size(fingerprints: [Text]) -> Int {
  claim result >= shortest_code

  distinct = Set.of(fingerprints).size
  var size = shortest_code
  while Set.of(fingerprints.map(each => "{each[..size]}")).size < distinct { size += 1 }
  size
}

test "codes grow only when they'd collide" {
  expect telling_size(["0123456789ab", "0123456f89ab"]) == 8
  expect telling_size(["0123456789ab", "0123456789fb"]) == 11
}
