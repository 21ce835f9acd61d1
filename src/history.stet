// Turns a whole file into one list of entries, oldest first.
import unicode
import ./dates { Settled }
import ./entries { Dialect, Entry, joined }
import ./evidence
import ./flags { Flag }
import ./names { Names }
import ./numbers { SplitStyle }
import ./qif
import ./reading
import ./renames { Listing }
import ./repeats
import ./signs

// What the user has said about the file.
pub data Choices {
  order: dates.Order? = none,
  splits: SplitStyle? = none,
  renames: List<Text> = [],
}

pub data History {
  entries: List<Entry>,
  dates: Settled,
  listings: List<Listing>,
  flags: List<Flag>,
}

pub data NoInvestments {}
pub data NoSuchAccount { name: Text }

// The file's own spelling of an account that the user has named.
pub fn History.account_named(self, name: Str) -> Text {
  spec key = unicode.name_key(name)
  claim succeeds == any entry in @entries { unicode.name_key(entry.place.account) == key }
  claim if succeeds {
    unicode.name_key(result) == key and any entry in @entries { entry.place.account == result }
  }

  accounts = Set.of(@entries.map(entry => entry.place.account)).keys()
  accounts.first_where(account => unicode.name_key(account) == unicode.name_key(name))
    else fail NoSuchAccount { name }
}

pub fn read(input: [u8], choices: Choices) -> History {
  claim if succeeds {
    reading.is_reading_of(qif.read(input), result.dates.order, result.entries, result.flags)
  }

  // The order is the user's or the whole file's, and a guess is flagged.
  claim if succeeds {
    if choices.order is some(order) {
      result.dates.order == order
    } else {
      result.dates == dates.settle(evidence.date_runs(qif.read(input)))
    }
  }

  claim if succeeds and result.dates.reason is :guess {
    result.flags.any(flag => flag.line is none)
  }

  // The entries are oldest first.
  claim if succeeds {
    result.entries.map(entry => entry.date.day_number()).is_sorted()
  }

  sections = qif.read(input)
  if not sections.any(reading.has_investments) { fail NoInvestments {} }

  var flags = List<Flag>()
  settled = evidence.settle_order(sections, choices.order, edit flags)
  dialect = Dialect { order: settled.order, splits: choices.splits }
  var lists = reading.entries_by_section(sections, dialect, edit flags)

  var names = Names(choices.renames, lists)
  names.unify(edit lists)
  flags.append(repeats.find(lists) + signs.find(lists))

  prove reading.is_reading_of(sections, settled.order, joined(lists), flags)
  History {
    entries: oldest_first(lists),
    dates: settled,
    listings: names.listings_in(sections),
    flags,
  }
}

// The entries of one day stay in the order that they're given.
fn oldest_first(take lists: List<List<Entry>>) -> List<Entry> {
  claim is_permutation(result, joined(old lists))
  claim result.map(entry => entry.date.day_number()).is_sorted()

  var all = List<Entry>()
  for at, list in take lists {
    invariant all == joined((old lists)[..at])

    all.append(list)
  }

  all.sort_by_int(entry => entry.date.day_number())
  all
}
