// Finds a day's moves and puts the day in order, since QIF has no times. `order_day` has the steps.
//
// QIF has no record for a renaming, a merger or a transfer. Each is a move: shares that leave one
// place and shares that arrive in another on the same day. A place is one security in one account.
import ../entries { Entry }
import ../ledger { Ledger, Place }
import ./belief
import ./courses { Courses }
import ./pairs { Pair, Pairing }
import ./routes
import ./sides { Sides }
import ./turns { Turns }

pub type Event =
  | single(Entry)
  | part(Entry)  // a departure whose shares wait in transit for the rest of their move
  | pair(Pair)
  | out_of_turn(Entry)  // a warning that this record of a pair couldn't keep its place in the day

// The entry whose line and date stand for the event.
pub fn Event.entry(self) -> read Entry {
  match self {
    :single(entry) | :part(entry) | :out_of_turn(entry) => entry
    :pair(pair) => pair.departures[0]
  }
}

// The entries that are followed when the event is.
pub spec fn Event.entries(self) -> [Entry] {
  match self {
    :single(entry) | :part(entry) => [entry]
    :pair(pair) => pair.entries()
    :out_of_turn(_) => []
  }
}

// How many times following the events follows this entry.
pub spec fn times_followed(events: [Event], entry: Entry) -> Int {
  events.sum(event => event.entries().count_of(entry))
}

// When an event happens in its day: in which turn, after how many splits of its own shares, with
// how many parts of them in transit, and at which stage. Events in the same slot keep the file's
// order.
data Slot { turn: Int, splits: Int = 0, parts: Int = 0, stage: Stage }

// A sale waits for the purchases beside it. The oldest shares are sold first anyway, so that only
// matters to a sale that would otherwise be short, as when a fund is closed on the day of its last
// dividend.
type Stage = move | incoming | outgoing | part | split

fn stage_of(entry: Entry) -> Stage {
  match entry.action {
    :buy(_) | :arrive(_) => :incoming
    :sell(_) | :leave(_) => :outgoing
    :split(_) => :split
    :return_capital(_) => panic("a day's returns of capital are followed before it's put in order")
  }
}

spec fn events_of(timed: [(Slot, Event)]) -> [Event] { timed.map(((_, event)) => event) }

// The two halves of a pair may be far apart in the file, under different accounts. So every other
// entry goes in the turn of the last half that's written before it in its own place, or in turn 0.
fn singles_by_turn(day: [Entry], found: Pairing, turns: Turns) -> List<(Slot, Event)> {
  claim every entry: Entry {
    times_followed(events_of(result), entry)
      == if found.position_of(entry) is none { day.count_of(entry) } else { 0 }
  }

  // A sale of the odd fraction that a merger leaves is often written before the merger. So it
  // waits, unless a split or a departure there makes its place in the day matter.
  var awaited = copy found.targets
  for entry in day {
    is_fixed = entry.action is :split(_) | :leave(_)
    if is_fixed { _ = awaited.swap_remove(entry.place) }
  }

  var singles = List<(Slot, Event)>(), passed = Map<Place, Int>(), splits = Map<Place, Int>()
  var unfinished = copy found.in_parts, parts = Map<Place, Int>()
  for at, entry in day {
    invariant every other: Entry {
      times_followed(events_of(singles), other)
        == if found.position_of(other) is none { day[..at].count_of(other) } else { 0 }
    }

    place = entry.place
    if found.position_of(entry) is none {
      is_part = entry.action is :leave(_) and unfinished.has(place)
      stage: Stage = if is_part { :part } else { stage_of(entry) }
      follows = passed.get(place) else if stage is :outgoing { awaited.get(place) } else { none }
      var turn = if follows is some(position) { turns.of_pairs[position] } else { 0 }

      // Whatever else is out of turn, a move comes after its parts and all that's between them.
      if unfinished.get(place) is some(position) { turn = min(turn, turns.of_pairs[position] - 1) }
      slot = Slot { turn, splits: splits.get(place) else 0, parts: parts.get(place) else 0, stage }
      singles.push((slot, if is_part { :part(entry) } else { :single(entry) }))
      if stage is :split { splits.increment(place) }
      if is_part { parts.increment(place) }
    }

    if turns.marks[at] is some(position) {
      passed[place] = position
      if entry.action is :leave(_) {
        _ = unfinished.swap_remove(place)
        _ = parts.swap_remove(place)
      }
    }
  }

  singles
}

// `opening` has what was held before any of these entries.
pub fn order_day(day: [Entry], opening: Ledger) -> List<Event> {
  // Every entry is followed exactly once, alone or in a pair, and nothing else is.
  claim every entry: Entry { times_followed(result, entry) == day.count_of(entry) }

  // 1. Add up what leaves each place, and what arrives.
  sides = Sides(day)

  // 2. Count each holding's shares through the day, to see where some only pass through.
  courses = Courses(day, opening)

  // 3. Match departures with arrivals, and drop the matches that are surely no move.
  matches = belief.screen(routes.find(sides, courses), sides, courses)

  // 4. Join the records of each match in a pair.
  found = Pairing(matches, sides, courses)

  // 5. Put the pairs in order.
  turns = Turns(day, found, courses.passing)

  // 6. Fit the other entries around them.
  var timed = List<(Slot, Event)>()
  for position, pair in found.pairs {
    invariant every entry: Entry {
      times_followed(events_of(timed), entry)
        == pairs.entries_of(found.pairs[..position]).count_of(entry)
    }

    timed.push((Slot { turn: turns.of_pairs[position], stage: :move }, :pair(pair)))
  }

  timed.append(singles_by_turn(day, found, turns))
  spec unsorted = events_of(timed)
  prove every entry: Entry { times_followed(unsorted, entry) == day.count_of(entry) }
  timed.sort_by(((slot, _)) => (slot.turn, slot.splits, slot.parts, Int(slot.stage)))
  var events = timed.map(((_, event)) => event)
  prove is_permutation(events_of(timed), unsorted)
  prove is_permutation(events, unsorted)
  prove every entry: Entry { times_followed(events, entry) == day.count_of(entry) } by {
    permutation_sum(events, unsorted, event => event.entries().count_of(entry))
  }

  for misplaced in turns.misplaced {
    invariant every entry: Entry { times_followed(events, entry) == day.count_of(entry) }

    events.push(:out_of_turn(misplaced))
  }

  events
}
