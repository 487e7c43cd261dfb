// One run of a procedure: its journal, and the position that the journal leads to.
import ./journal { Entry }
import ./refusal { Refusal }
import ./replay { Position }
import ./report
import ./script { Script }

pub type Run { pub readonly entries: List<Entry>, pub readonly position: Position }

pub fn read_entries(journal_name: Str, saved: [u8]) -> List<Entry> fails Refusal {
  journal.parse(saved) catch damage {
    fail Refusal(:bad_file, "{journal_name}:{damage.line}: can't be read: {damage.reason}")
  }
}

pub fn resume(script: Script, journal_name: Str, saved: [u8]) -> Run fails Refusal {
  entries = read_entries(journal_name, saved)
  position = replay.replay(script.procedure, entries) catch found {
    fail Refusal {
      reason: :disagreement,
      lines: report.disagreement(found, script.source, journal_name),
    }
  }

  Run { entries, position }
}
