// Everything between the bytes of a file and the text that's printed.
import ./history { Choices }
import ./renames
import ./replay
import ./report

pub data Printout { text: Text, is_flagged: Bool }

// The whole file is followed, even if just one account is to be shown.
pub fn make(input: [u8], choices: Choices, account: Text? = none) -> Printout {
  // No flag is lost on its way to the report or the exit code.
  claim if succeeds {
    any history.read returned found {
      any replay.run(all) returned replayed {
        any report.write(settled, shown, _) returned text {
          all == found.entries
            and settled == found.dates
            and text == result.text
            and identical(shown.ledger, replayed.ledger)
            and (replayed.flags + found.flags).is_prefix_of(shown.flags)
            and result.is_flagged == (shown.flags.size > 0)
        }
      }
    }
  }

  found = history.read(input, choices)
  only: Text? = if account is some(name) { found.account_named(name) } else { none }
  var outcome = replay.run(found.entries)
  outcome.flags.extend(found.flags)
  outcome.flags.append(renames.suggest(found.listings, found.entries, outcome.ledger))
  Printout {
    text: report.write(found.dates, outcome, only),
    is_flagged: not outcome.flags.is_empty(),
  }
}
