// Turns a whole file into one list of entries, oldest first.
import unicode
import ./dates { Settled }
import ./entries { Dialect, Entry }
import ./evidence
import ./flags { Flag }
import ./names { Names }
import ./numbers { SplitStyle }
import ./qif { Record, Section }
import ./renames { Listing }
import ./repeats
import ./signs

// What the user has said about the file.
pub data Choices {
  order: dates.Order? = none,
  splits: SplitStyle? = none,
  renames: List<Text> = [],
}

pub data History {
  entries: List<Entry>,
  dates: Settled,
  listings: List<Listing>,
  flags: List<Flag>,
}

pub data NoInvestments {}
pub data NoSuchAccount { name: Text }

// The file's own spelling of an account that the user has named.
pub fn History.account_named(self, name: Str) -> Text {
  spec key = unicode.name_key(name)
  claim succeeds == any entry in @entries { unicode.name_key(entry.place.account) == key }
  claim if succeeds {
    unicode.name_key(result) == key and any entry in @entries { entry.place.account == result }
  }

  accounts = Set.of(@entries.map(entry => entry.place.account)).keys()
  accounts.first_where(account => unicode.name_key(account) == unicode.name_key(name))
    else fail NoSuchAccount { name }
}

fn left_out(record: Record, why: Str) -> Flag {
  about = [record.get('N'), record.get('Y')].filter_map(word => word).join(" ")
  subject = if about.is_empty() { "This record" } else { "This record ({about})" }
  Flag { line: record.line, message: "{subject} was left out: {why}." }
}

// One sign isn't enough, since other lists use these letters too. A memorized transaction, which
// has a K line, is only a template.
fn looks_like_trade(record: Record) -> Bool {
  signs = [entries.names_trade(record), record.get('Y') is not none, record.get('Q') is not none]
  signs.count(is_there => is_there) >= 2 and record.get('K') is none
}

// True if each record that could change shares, or is cut short, has an entry or a flag at its
// line.
spec fn accounts_for(kind: qif.Kind, records: [Record], found: [Entry], flags: [Flag]) -> Bool {
  every record in records {
    (record.is_finished
        and if kind is :investments {
          entries.is_harmless(record)
        } else {
          not looks_like_trade(record)
        })
      or found.any(entry => entry.line == record.line)
      or flags.any(flag => flag.line == record.line)
  }
}

// True if each entry is from one of the records, and no record gave more than one.
spec fn come_from(found: [Entry], records: [Record], order: dates.Order) -> Bool {
  (every entry in found {
    any record in records { entry.is_from(record, order) }
  })
    and every line: Int {
      found.count(entry => entry.line == line) <= records.count(record => record.line == line)
    }
}

fn entries_of(section: Section, dialect: Dialect, edit flags: List<Flag>) -> List<Entry> {
  claim accounts_for(section.kind, section.records, result, flags)
  claim come_from(result, section.records, dialect.order)
  claim (old flags).is_prefix_of(flags)

  var found = List<Entry>()
  for at, record in section.records {
    invariant accounts_for(section.kind, section.records[..at], found, flags)
    invariant come_from(found, section.records[..at], dialect.order)

    if section.kind is :investments {
      entry = entries.read(record, section.account, dialect, edit flags) catch e {
        flags.push(left_out(record, e.why))
        continue
      }

      if entry is some(usable) { found.push(usable) }
    } else if looks_like_trade(record) {
      flags.push(left_out(record, "it isn't under a !Type:Invst header"))
    } else if not record.is_finished {
      message = "This record doesn't end in ^, so the file may be cut short, with trades missing."
      flags.push(Flag { line: record.line, message })
    }
  }

  // This puts the records of one day in the order that they happened.
  if dates.is_newest_first(evidence.dates_of(section), dialect.order) { found.reverse() }
  found
}

fn has_investments(section: Section) -> Bool {
  section.records.any(record => {
    looks_like_trade(record)
      or (section.kind is :investments
        and record.get('D') is not none
        and record.get('N') is not none)
  })
}

spec fn records_in(sections: [Section]) -> [Record] {
  sections.flat_map(section => section.records)
}

// True if nothing that could change shares is left out without a flag, nothing is read twice, and
// every date is read in the one order.
spec fn is_reading_of(
  sections: [Section],
  order: dates.Order,
  found: [Entry],
  flags: [Flag],
) -> Bool {
  come_from(found, records_in(sections), order)
    and every section in sections { accounts_for(section.kind, section.records, found, flags) }
}

pub fn read(input: [u8], choices: Choices) -> History {
  claim if succeeds {
    is_reading_of(qif.read(input), result.dates.order, result.entries, result.flags)
  }

  // The order is the user's or the whole file's, and a guess is flagged.
  claim if succeeds {
    if choices.order is some(order) {
      result.dates.order == order
    } else {
      result.dates == dates.settle(evidence.date_runs(qif.read(input)))
    }
  }

  claim if succeeds and result.dates.reason is :guess {
    result.flags.any(flag => flag.line is none)
  }

  // The entries are oldest first.
  claim if succeeds {
    result.entries.map(entry => entry.date.day_number()).is_sorted()
  }

  sections = qif.read(input)
  if not sections.any(has_investments) { fail NoInvestments {} }
  var flags = List<Flag>(), all = List<Entry>()
  settled = evidence.settle_order(sections, choices.order, edit flags)
  dialect = Dialect { order: settled.order, splits: choices.splits }
  for at, section in sections {
    invariant is_reading_of(sections[..at], settled.order, all, flags)
    invariant if settled.reason is :guess { flags.any(flag => flag.line is none) }

    all.append(entries_of(section, dialect, edit flags))
  }

  var names = Names(choices.renames, all.map(entry => entry.place.security))
  spec as_read = all
  names.unify(edit all)
  section_lines = sections.map(section => section.records[0].line)
  flags.append(repeats.find(all, section_lines) + signs.find(all, section_lines))
  prove all.size == as_read.size
    and every i, entry in all { entry == Entry { ..as_read[i], place: entry.place } }
  prove is_reading_of(sections, settled.order, all, flags)

  listings = names.listings_in(sections)
  all.sort_by_int(entry => entry.date.day_number())
  History { entries: all, dates: settled, listings, flags }
}
