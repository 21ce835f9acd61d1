// Turns a whole file into one list of entries, oldest first.
import unicode
import ./dates { Settled, Written }
import ./entries { Dialect, Entry }
import ./flags { Flag }
import ./ledger { Place }
import ./numbers { SplitStyle }
import ./qif { Record, Section }
import ./renames { Listing, Renames }

// What the user has said about the file.
pub data Choices {
  order: dates.Order? = none,
  splits: SplitStyle? = none,
  renames: List<Text> = [],
}

pub data History {
  entries: List<Entry>,
  dates: Settled,
  listings: List<Listing>,
  flags: List<Flag>,
}

pub data NoInvestments {}

fn dates_of(section: Section) -> List<Written> {
  section.records.filter_map(record => {
    field = try record.field('D')
    Written { line: field.line, text: field.value }
  })
}

// A price is one line, such as "IBM",12 3/8," 1/ 2/96".
fn price_date(field: qif.Field) -> Written? {
  (_, last) = field.value.cut_last(',')
  Written { line: field.line, text: (try last).replace("\"", "").trim() }
}

// Every date in the file is evidence of the order, even in a bank account or a list of prices.
fn date_runs(sections: [Section]) -> List<List<Written>> {
  var runs = List<List<Written>>()
  for section in sections {
    match section.kind {
      :investments | :banking => runs.push(dates_of(section))
      :prices => for record in section.records {
        // Prices come in no set sequence, so each is a run of its own.
        for date in record.fields.filter_map(price_date) { runs.push([date]) }
      }
      :accounts | :securities | :other => {}
    }
  }

  runs
}

// Names that differ only in case are one name, which is spelled as it was first.
type Spellings { by_key: Map<Text, Text> = Map() }

fn Spellings.of(edit self, name: Str) -> Text {
  @by_key.get_or_insert(unicode.name_key(name), name)
}

fn left_out(record: Record, why: Str) -> Flag {
  about = [record.get('N'), record.get('Y')].filter_map(word => word).join(" ")
  subject = if about.is_empty() { "This record" } else { "This record ({about})" }
  Flag { line: record.line, message: "{subject} was left out: {why}." }
}

// One sign isn't enough, since other lists use these letters too. A memorized transaction, which
// has a K line, is only a template.
fn looks_like_trade(record: Record) -> Bool {
  signs = [entries.names_trade(record), record.get('Y') is not none, record.get('Q') is not none]
  signs.count(is_there => is_there) >= 2 and record.get('K') is none
}

fn entries_of(section: Section, dialect: Dialect, edit flags: List<Flag>) -> List<Entry> {
  var found = List<Entry>()
  for record in section.records {
    if section.kind is :investments {
      entry = entries.read(record, section.account, dialect, edit flags) catch e {
        flags.push(left_out(record, e.why))
        continue
      }

      if entry is some(usable) { found.push(usable) }
    } else if looks_like_trade(record) {
      flags.push(left_out(record, "it isn't under a !Type:Invst header"))
    }
  }

  // This puts the records of one day in the order that they happened.
  if dates.is_newest_first(dates_of(section), dialect.order) { found.reverse() }
  found
}

fn listing_of(record: Record) -> Listing? {
  Listing { line: record.line, name: try record.get('N'), symbol: try record.get('S') }
}

fn has_investments(section: Section) -> Bool {
  section.records.any(record => {
    looks_like_trade(record)
      or (section.kind is :investments
        and record.get('D') is not none
        and record.get('N') is not none)
  })
}

pub fn read(input: [u8], choices: Choices) -> History {
  sections = qif.read(input)
  if not sections.any(has_investments) { fail NoInvestments {} }
  settled = if choices.order is some(order) {
    Settled { order, reason: :chosen }
  } else {
    dates.settle(date_runs(sections))
  }

  var flags = List<Flag>(), all = List<Entry>()
  if settled.reason is :guess {
    message = "The file doesn't settle the order of its dates. If they aren't {settled.order.label}, say so with --dates."
    flags.push(Flag { line: none, message })
  }

  dialect = Dialect { order: settled.order, splits: choices.splits }
  for section in sections { all.append(entries_of(section, dialect, edit flags)) }

  renamed = Renames.read(choices.renames, all.map(entry => entry.place.security))
  var accounts = Spellings {}, securities = Spellings {}
  for edit entry in all {
    entry.place = Place {
      account: accounts.of(entry.place.account),
      security: securities.of(renamed.apply(entry.place.security)),
    }
  }

  var listings = sections
    .filter(section => section.kind is :securities)
    .flat_map(section => section.records.filter_map(listing_of))
  for edit listing in listings { listing.name = securities.of(renamed.apply(listing.name)) }

  all.sort_by_int(entry => entry.date.day_number())
  History { entries: all, dates: settled, listings, flags }
}
