// Finds a day's moves and puts the day in order, since QIF has no times. `order_day` has the steps.
//
// QIF has no record for a renaming, a merger or a transfer. Each is a move: shares that leave one
// place and shares that arrive in another on the same day. A place is one security in one account.
import ../entries { Entry }
import ../ledger { Ledger }
import ./belief
import ./courses { Courses }
import ./pairs { Pair, Pairing }
import ./routes
import ./sides { Sides }
import ./slots { Progress, Slot }
import ./turns { Turns }

pub type Event =
  | single(Entry)
  | part(Entry)  // a departure whose shares wait in transit for the rest of their move
  | pair(Pair)
  | out_of_turn(Entry)  // a warning that this record of a pair couldn't keep its place in the day

// The entry whose line and date stand for the event.
pub fn Event.entry(self) -> read Entry {
  match self {
    :single(entry) | :part(entry) | :out_of_turn(entry) => entry
    :pair(pair) => pair.departures[0]
  }
}

// The entries that are followed when the event is.
pub spec fn Event.entries(self) -> [Entry] {
  match self {
    :single(entry) | :part(entry) => [entry]
    :pair(pair) => pair.entries()
    :out_of_turn(_) => []
  }
}

// How many times following the events follows this entry.
pub spec fn times_followed(events: [Event], entry: Entry) -> Int {
  events.sum(event => event.entries().count_of(entry))
}

// `opening` has what was held before any of these entries.
pub fn order_day(day: [Entry], opening: Ledger) -> List<Event> {
  // Every entry is followed exactly once, alone or in a pair, and nothing else is.
  claim every entry: Entry { times_followed(result, entry) == day.count_of(entry) }

  // 1. Add up what leaves each place, and what arrives.
  sides = Sides(day)

  // 2. Count each holding's shares through the day, to see where some only pass through.
  courses = Courses(day, opening)

  // 3. Match departures with arrivals, and drop the matches that are surely no move.
  matches = belief.screen(routes.find(sides, courses), sides, courses)

  // 4. Join the records of each match in a pair.
  found = Pairing(matches, sides, courses)

  // 5. Put the pairs in order.
  turns = Turns(day, found, courses.passing)

  // 6. Fit the other entries around them.
  var events = in_slot_order(timed_events(day, found, turns))

  // 7. Warn of each pair that couldn't keep its place.
  for misplaced in turns.misplaced { events.push(:out_of_turn(misplaced)) }

  events
}

spec fn events_of(timed: [(Slot, Event)]) -> [Event] { timed.map(((_, event)) => event) }

// The day's entries that aren't followed with a pair, each with its slot.
fn singles_of(day: [Entry], found: Pairing, turns: Turns) -> List<(Slot, Event)> {
  claim every entry: Entry {
    times_followed(events_of(result), entry)
      == if found.role_of(entry) is :paired(_) { 0 } else { day.count_of(entry) }
  }

  var singles = List<(Slot, Event)>(), places = slots.start(day, found, turns)
  for at, entry in day {
    invariant every other: Entry {
      times_followed(events_of(singles), other)
        == if found.role_of(other) is :paired(_) { 0 } else { day[..at].count_of(other) }
    }

    var quiet = Progress()
    edit progress = places.get(entry.place) else quiet
    match found.role_of(entry) {
      :single => singles.push((progress.fit_single(entry), :single(entry)))
      :part(_) => singles.push((progress.fit_part(), :part(entry)))
      :paired(_) => {}
    }

    if turns.marks[at] is some(position) { progress.pass(entry, turns.of_pairs[position]) }
  }

  singles
}

fn timed_events(day: [Entry], found: Pairing, turns: Turns) -> List<(Slot, Event)> {
  proved require found.accounts_for(day)
  claim every entry: Entry {
    times_followed(events_of(result), entry) == day.count_of(entry)
  }

  var timed = List<(Slot, Event)>()
  for position, pair in found.pairs {
    invariant every entry: Entry {
      times_followed(events_of(timed), entry)
        == pairs.entries_of(found.pairs[..position]).count_of(entry)
    }

    timed.push((Slot.of_pair(turns.of_pairs[position]), :pair(pair)))
  }

  timed.append(singles_of(day, found, turns))
  timed
}

fn in_slot_order(take timed: List<(Slot, Event)>) -> List<Event> {
  spec unsorted = events_of(old timed)
  claim every entry: Entry {
    times_followed(result, entry) == times_followed(unsorted, entry)
  }

  timed.sort_by(((slot, _)) => slot.order())
  spec sorted = events_of(timed)
  var events = List<Event>()
  for at, (_, event) in take timed {
    invariant events == sorted[..at]

    events.push(event)
  }

  events
}
