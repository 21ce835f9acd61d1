// Finds events that seem to be in the file twice, as when two exports that overlap were joined.
import time { Date }
import ./entries { Action, Entry }
import ./flags { Flag }
import ./holding { Lot, Purchase }
import ./ledger { Place }

// What an entry says happened, apart from where the file says it.
data Event { date: Date, place: Place, action: Action }

fn without_line(lot: Lot) -> Lot {
  Lot { ..lot, purchase: Purchase { ..lot.purchase, line: 0 } }
}

fn event_of(entry: Entry) -> Event {
  action: Action = match entry.action {
    :buy(lot) => :buy(without_line(lot))
    :arrive(lot) => :arrive(without_line(lot))
    :sell(_) | :leave(_) | :split(_) | :return_capital(_) => entry.action
  }

  Event { date: entry.date, place: entry.place, action }
}

data Sighting { batch: Int, line: Int }

// A batch is the entries of one day that stand together in one section. Like trades in one batch
// are common, as when an order is filled in parts, but a holding doesn't split twice in one way.
// `all` is in the order of the sections, and `section_lines` has the line where each begins.
pub fn find(all: [Entry], section_lines: [Int]) -> List<Flag> {
  var seen = Map<Event, Sighting>(), found = List<Flag>()
  batches = all.chunks_by(entry => {
    (entry.date, section_lines.partition_point(line => line <= entry.line))
  })

  for batch, members in batches {
    for entry in members {
      here = Sighting { batch, line: entry.line }
      first = seen.get_or_insert(event_of(entry), here)
      if first.batch != batch or (first != here and entry.action is :split(_)) {
        message = "this repeats line {first.line}, and both were followed. "
          + "If it only happened once, delete one of them."
        found.push(entry.flag(message))
      }
    }
  }

  found
}
