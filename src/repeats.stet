// Finds events that seem to be in the file twice, as when two exports that overlap were joined.
import time { Date }
import ./entries { Action, Entry }
import ./flags { Flag }
import ./holding { Lot, Purchase }
import ./ledger { Place }
import ./splits { most_days_apart }

// What an entry says happened, apart from where the file says it.
data Trade { date: Date, place: Place, action: Action }

fn without_line(lot: Lot) -> Lot {
  Lot { ..lot, purchase: Purchase { ..lot.purchase, line: 0 } }
}

fn trade_of(entry: Entry) -> Trade {
  action: Action = match entry.action {
    :buy(lot) => :buy(without_line(lot))
    :arrive(lot) => :arrive(without_line(lot))
    :sell(_) | :leave(_) | :split(_) | :return_capital(_) => entry.action
  }

  Trade { date: entry.date, place: entry.place, action }
}

fn repeat_flag(entry: Entry, first_line: Int) -> Flag {
  entry.flag(
    "this repeats line {first_line}, and both were followed. "
      + "If it only happened once, delete one of them."
  )
}

data Sighting { batch: Int, line: Int }

// A batch is the entries of one day that stand together in one section. Like trades in one batch
// are common, as when an order is filled in parts.
fn repeated_trades(sections: [List<Entry>]) -> List<Flag> {
  var seen = Map<Trade, Sighting>(), found = List<Flag>()
  batches = sections.flat_map(section => section.chunks_by(entry => entry.date))
  for batch, members in batches {
    for entry in members {
      if entry.action is :split(_) { continue }
      first = seen.get_or_insert(trade_of(entry), Sighting { batch, line: entry.line })
      if first.batch != batch { found.push(repeat_flag(entry, first.line)) }
    }
  }

  found
}

// A holding doesn't split twice in one way within a month, wherever the records stand.
fn repeated_splits(sections: [List<Entry>]) -> List<Flag> {
  recorded = sections.flat_map(section => section.filter(entry => entry.action is :split(_)))
  in_order = recorded.sorted_by(split => split.date)
  var found = List<Flag>()
  for _, alike in in_order.group_by(split => (split.place, split.action)) {
    for at, split in alike {
      since = split.date.day_number() - most_days_apart
      earliest = alike.partition_point(other => other.date.day_number() < since)
      if earliest < at { found.push(repeat_flag(split, alike[earliest].line)) }
    }
  }

  found
}

// Takes each section's entries.
pub fn find(sections: [List<Entry>]) -> List<Flag> {
  repeated_trades(sections) + repeated_splits(sections)
}
