// Turns each section's records into entries, and flags those that have to be left out.
import ./dates
import ./entries { Dialect, Entry, joined }
import ./evidence
import ./flags { Flag }
import ./qif { Record, Section }

fn left_out(record: Record, why: Str) -> Flag {
  about = [record.get('N'), record.get('Y')].filter_map(word => word).join(" ")
  subject = if about.is_empty() { "This record" } else { "This record ({about})" }
  Flag { line: record.line, message: "{subject} was left out: {why}." }
}

// One sign isn't enough, since other lists use these letters too. A memorized transaction, which
// has a K line, is only a template.
fn looks_like_trade(record: Record) -> Bool {
  signs = [entries.names_trade(record), record.get('Y') is not none, record.get('Q') is not none]
  signs.count(is_there => is_there) >= 2 and record.get('K') is none
}

// True if each record that could change shares, or is cut short, has an entry or a flag at its
// line.
spec fn accounts_for(kind: qif.Kind, records: [Record], found: [Entry], flags: [Flag]) -> Bool {
  every record in records {
    (record.is_finished
        and if kind is :investments {
          entries.is_harmless(record)
        } else {
          not looks_like_trade(record)
        })
      or found.any(entry => entry.line == record.line)
      or flags.any(flag => flag.line == record.line)
  }
}

// True if each entry is from one of the records, and no record gave more than one.
spec fn come_from(found: [Entry], records: [Record], order: dates.Order) -> Bool {
  (every entry in found {
    any record in records { entry.is_from(record, order) }
  })
    and every line: Int {
      found.count(entry => entry.line == line) <= records.count(record => record.line == line)
    }
}

fn entries_of(section: Section, dialect: Dialect, edit flags: List<Flag>) -> List<Entry> {
  claim accounts_for(section.kind, section.records, result, flags)
  claim come_from(result, section.records, dialect.order)
  claim (old flags).is_prefix_of(flags)

  var found = List<Entry>()
  for at, record in section.records {
    invariant accounts_for(section.kind, section.records[..at], found, flags)
    invariant come_from(found, section.records[..at], dialect.order)

    if section.kind is :investments {
      entry = entries.read(record, section.account, dialect, edit flags) catch e {
        flags.push(left_out(record, e.why))
        continue
      }

      if entry is some(usable) { found.push(usable) }
    } else if looks_like_trade(record) {
      flags.push(left_out(record, "it isn't under a !Type:Invst header"))
    } else if not record.is_finished {
      message = "This record doesn't end in ^, so the file may be cut short, with trades missing."
      flags.push(Flag { line: record.line, message })
    }
  }

  // This puts the records of one day in the order that they happened.
  if dates.is_newest_first(evidence.dates_of(section), dialect.order) { found.reverse() }
  found
}

pub fn has_investments(section: Section) -> Bool {
  section.records.any(record => {
    looks_like_trade(record)
      or (section.kind is :investments
        and record.get('D') is not none
        and record.get('N') is not none)
  })
}

spec fn records_in(sections: [Section]) -> [Record] {
  sections.flat_map(section => section.records)
}

// True if nothing that could change shares is left out without a flag, nothing is read twice, and
// every date is read in the one order.
pub spec fn is_reading_of(
  sections: [Section],
  order: dates.Order,
  found: [Entry],
  flags: [Flag],
) -> Bool {
  come_from(found, records_in(sections), order)
    and every section in sections { accounts_for(section.kind, section.records, found, flags) }
}

pub fn entries_by_section(
  sections: [Section],
  dialect: Dialect,
  edit flags: List<Flag>,
) -> List<List<Entry>> {
  claim is_reading_of(sections, dialect.order, joined(result), flags)
  claim (old flags).is_prefix_of(flags)

  var lists = List<List<Entry>>()
  for at, section in sections {
    invariant is_reading_of(sections[..at], dialect.order, joined(lists), flags)

    lists.push(entries_of(section, dialect, edit flags))
  }

  lists
}
