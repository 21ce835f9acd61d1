// Decides the order of things within a day, since QIF has no times.
import ./entries { Entry }
import ./ledger { Place }
import ./pairs { Pair }

pub type Event = single(Entry) | pair(Pair)

// The entry whose line and date stand for the event.
pub fn Event.entry(self) -> read Entry {
  match self {
    :single(entry) => entry
    :pair(pair) => pair.departures[0]
  }
}

fn is_trade(entry: Entry) -> Bool { entry.action is not :split(_) }
fn is_outgoing(entry: Entry) -> Bool { entry.action is :sell(_) | :leave(_) }

// Entries keep the file's order, except that a sale waits for the purchases beside it. The oldest
// shares are sold first anyway, so that only matters to a sale that would otherwise be short, as
// when a fund is closed on the day of its last dividend. Nothing is moved past a split.
fn sales_last(singles: [Entry]) -> List<Event> {
  singles.chunks_by(is_trade)
    .flat_map(run => run.sorted_by(is_outgoing))
    .map(entry => Event.single(entry))
}

// The two halves of a pair may be far apart in the file, under different accounts. So every other
// entry goes before the day's pairs or after them, by the half that's in its own place.
fn order_day(day: [Entry]) -> List<Event> {
  found = pairs.find(day)
  paired_lines =
    Set.of(found.flat_map(pair => pair.departures + pair.arrivals).map(part => part.line))

  // A sale of the odd fraction that a merger leaves is often written before the merger. So it
  // waits, unless a split or a departure there makes its place in the day matter.
  var awaited = Set.of(found.map(pair => pair.move.to))
  for entry in day {
    is_fixed = entry.action is :split(_) | :leave(_)
    if is_fixed { _ = awaited.swap_remove(entry.place) }
  }

  var before = List<Entry>(), after = List<Entry>(), passed = Set<Place>()
  for entry in day {
    if paired_lines.has(entry.line) {
      _ = passed.add(entry.place)
    } else if passed.has(entry.place) or (is_outgoing(entry) and awaited.has(entry.place)) {
      after.push(entry)
    } else {
      before.push(entry)
    }
  }

  sales_last(before) + found.map(pair => Event.pair(pair)) + sales_last(after)
}

// The entries have to be sorted by date.
pub fn of(all: [Entry]) -> List<Event> { all.chunks_by(entry => entry.date).flat_map(order_day) }
