// Joins the records of each of a day's moves, and says which move a record belongs to.
import ../amounts { Money }
import ../entries { Entry }
import ../ledger { Move, Place }
import ./courses { Course, Courses }
import ./routes { Route }
import ./sides { Side, Sides, move_of, shares_moved }

// A move, with the records that it's written in.
pub type Pair {
  pub readonly move: Move,
  pub readonly departures: List<Entry>,
  pub readonly arrivals: List<Entry>,
}
  // The move is just what its records add up to.
  claim @departures.size > 0 and @move.sent.units == shares_moved(@departures)
  claim @arrivals.size > 0 and @move.received.units == shares_moved(@arrivals)
  claim every entry in @departures {
    entry.action is :leave(_)
      and (@move.from == entry.place or @move.from == entry.place.in_transit())
  }

  claim every entry in @arrivals { entry.action is :arrive(_) and entry.place == @move.to }

// A move is in parts if its departures have trades between them. Each of those departures is a
// part, which is followed where it's written and puts its shares in transit. The move is then an
// ordinary one that starts from there.
pub fn Pair.is_in_parts(self) -> Bool { @move.from.is_in_transit }

// The entries that are followed when the move is made.
pub spec fn Pair.entries(self) -> [Entry] {
  if @is_in_parts() { @arrivals } else { @departures + @arrivals }
}

pub spec fn entries_of(pairs: [Pair]) -> [Entry] { pairs.flat_map(pair => pair.entries()) }

fn pair_of(from: Side, to: Side, course: Course) -> Pair {
  proved require every entry in from.entries {
    entry.action is :leave(_) and entry.place == from.place
  }

  proved require every entry in to.entries {
    entry.action is :arrive(_) and entry.place == to.place
  }

  claim result.departures == from.entries and result.arrivals == to.entries
  claim result.move.to == to.place

  var move = move_of(from, to)
  if course.is_in_parts(move) { move.from = from.place.in_transit() }
  Pair { move, departures: from.entries, arrivals: to.entries }
}

// The cost that the arrivals give, in cents. It's zero if they give none.
fn Pair.stated_cents(self) -> i128 {
  var stated: i128 = 0
  for arrival in @arrivals {
    if arrival.action is :arrive(lot) { stated += lot.cost.units }
  }

  stated
}

// Returns true if the arrivals give a cost, and it isn't this one.
pub fn Pair.disputes(self, cost: Money) -> Bool {
  stated = @stated_cents()
  stated != 0 and stated != cost.units
}

// Returns true if only their day and their account tie the shares that arrive to those that left.
pub fn Pair.is_guess(self) -> Bool {
  @move.from.security != @move.to.security and @move.sent != @move.received and @stated_cents() == 0
}

// A day's pairs, with the position of the one that leaves each place and of the one that arrives.
pub type Pairing {
  pub readonly pairs: List<Pair> = [],
  sources: Map<Place, Int> = Map(),
  targets: Map<Place, Int> = Map(),
}
  claim every _, position in @sources { 0 <= position < @pairs.size }

// How an entry is followed. Each number is the position of its pair.
pub type Role =
  | single
  | paired(Int)  // when the move is made
  | part(Int)    // ahead of its move

pub fn Pairing.role_of(self, entry: Entry) -> Role {
  match entry.action {
    :leave(_) if @sources.get(entry.place) is some(position) => if @pairs[position].is_in_parts() {
      :part(position)
    } else {
      :paired(position)
    }
    :arrive(_) if @targets.get(entry.place) is some(position) => :paired(position)
    :leave(_) | :arrive(_) | :buy(_) | :sell(_) | :split(_) | :return_capital(_) => :single
  }
}

// True if the pairs have each of the day's entries that's paired, once, and no others.
pub spec fn Pairing.accounts_for(self, day: [Entry]) -> Bool {
  every entry: Entry {
    entries_of(@pairs).count_of(entry)
      == if @role_of(entry) is :paired(_) { day.count_of(entry) } else { 0 }
  }
}

fn Pairing.add(edit self, from: Place, take pair: Pair) {
  claim entries_of(@pairs) == entries_of(old @pairs) + (old pair).entries()
  claim every entry: Entry {
    (@role_of(entry) is :paired(_)) == match entry.action {
      :leave(_) if entry.place == from => not (old pair).is_in_parts()
      :arrive(_) if entry.place == (old pair).move.to => true
      else => (old self).role_of(entry) is :paired(_)
    }
  }

  @sources[from] = @pairs.size
  @targets[pair.move.to] = @pairs.size
  @pairs.push(pair)
}

// Makes a pair of the two sides of each match.
pub fn Pairing.new(matches: [Route], sides: Sides, courses: Courses) -> Pairing {
  claim result.accounts_for(sides.day)

  var found = Pairing {}
  for route in matches {
    invariant found.accounts_for(sides.day)

    if found.sources.has(route.from) or found.targets.has(route.to) {
      panic("a side has one match")
    }

    course = courses.by_place[route.from]
    found.add(route.from, pair_of(sides.departures[route.from], sides.arrivals[route.to], course))
  }

  found
}
