// Everything between the bytes of a file and the text that's printed.
import ./history { Choices }
import ./renames
import ./replay
import ./report

pub data Printout { text: Text, is_flagged: Bool }

pub fn make(input: [u8], choices: Choices) -> Printout {
  found = history.read(input, choices)
  var outcome = replay.run(found.entries)
  outcome.flags.extend(found.flags)
  outcome.flags.append(renames.suggest(found.listings, found.entries, outcome.ledger))
  Printout { text: report.write(found.dates, outcome), is_flagged: not outcome.flags.is_empty() }
}
