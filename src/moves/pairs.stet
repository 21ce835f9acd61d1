// Joins the records of each of a day's moves, and says which move a record belongs to.
import ../amounts { Money }
import ../entries { Entry }
import ../ledger { Move, Place }
import ./courses { Courses }
import ./routes { Route }
import ./sides { Side, Sides, move_of, shares_moved }

// If it's in parts, each departure puts its shares in transit, and the move takes them from there.
pub type Pair {
  pub readonly move: Move,
  pub readonly departures: List<Entry>,
  pub readonly arrivals: List<Entry>,
  pub readonly is_in_parts: Bool,
}
  // The move is just what its records add up to.
  claim @departures.size > 0 and @move.sent.units == shares_moved(@departures)
  claim @arrivals.size > 0 and @move.received.units == shares_moved(@arrivals)
  claim every entry in @departures {
    entry.action is :leave(_)
      and @move.from == if @is_in_parts { entry.place.in_transit() } else { entry.place }
  }

  claim every entry in @arrivals { entry.action is :arrive(_) and entry.place == @move.to }

// The entries that are followed when the move is made.
pub spec fn Pair.entries(self) -> [Entry] {
  if @is_in_parts { @arrivals } else { @departures + @arrivals }
}

pub spec fn entries_of(pairs: [Pair]) -> [Entry] { pairs.flat_map(pair => pair.entries()) }

// A day's pairs, with the position of the one that leaves each place and of the one that arrives.
pub data Pairing {
  pairs: List<Pair> = [],
  sources: Map<Place, Int> = Map(),
  in_parts: Map<Place, Int> = Map(),  // in place of `sources`, for the pairs that are in parts
  targets: Map<Place, Int> = Map(),
}

// The position of the pair that one of the day's entries is followed with.
pub fn Pairing.position_of(self, entry: Entry) -> Int? {
  match entry.action {
    :leave(_) => @sources.get(entry.place)
    :arrive(_) => @targets.get(entry.place)
    :buy(_) | :sell(_) | :split(_) | :return_capital(_) => none
  }
}

// True if the pairs have each of the day's entries that has a position, once, and no others.
pub spec fn Pairing.accounts_for(self, day: [Entry]) -> Bool {
  every entry: Entry {
    entries_of(@pairs).count_of(entry)
      == if @position_of(entry) is none { 0 } else { day.count_of(entry) }
  }
}

fn Pairing.add(edit self, from: Side, to: Side, is_in_parts: Bool) {
  proved require every entry in from.entries {
    entry.action is :leave(_) and entry.place == from.place
  }

  proved require every entry in to.entries {
    entry.action is :arrive(_) and entry.place == to.place
  }

  claim entries_of(@pairs)
    == entries_of(old @pairs) + if is_in_parts { to.entries } else { from.entries + to.entries }
  claim every place: Place {
    @sources.has(place) == ((place == from.place and not is_in_parts) or (old @sources).has(place))
      and @targets.has(place) == (place == to.place or (old @targets).has(place))
  }

  var move = move_of(from, to)
  if is_in_parts {
    move.from = from.place.in_transit()
    @in_parts[from.place] = @pairs.size
  } else {
    @sources[from.place] = @pairs.size
  }

  @targets[to.place] = @pairs.size
  @pairs.push(Pair { move, departures: from.entries, arrivals: to.entries, is_in_parts })
}

// Makes a pair of the two sides of each route.
pub fn Pairing.new(routes: [Route], sides: Sides, courses: Courses) -> Pairing {
  claim result.accounts_for(sides.day)

  var found = Pairing {}
  for route in routes {
    invariant found.accounts_for(sides.day)

    if found.sources.has(route.from) or found.targets.has(route.to) {
      panic("a side has one match")
    }

    from = sides.departures[route.from]
    to = sides.arrivals[route.to]
    found.add(from, to, courses.by_place[route.from].is_in_parts(move_of(from, to)))
  }

  found
}

// The cost that the arrivals give, in cents. It's zero if they give none.
fn Pair.stated_cents(self) -> i128 {
  var stated: i128 = 0
  for arrival in @arrivals {
    if arrival.action is :arrive(lot) { stated += lot.cost.units }
  }

  stated
}

// Returns true if the arrivals give a cost, and it isn't this one.
pub fn Pair.disputes(self, cost: Money) -> Bool {
  stated = @stated_cents()
  stated != 0 and stated != cost.units
}

// Returns true if only their day and their account tie the shares that arrive to those that left.
pub fn Pair.is_guess(self) -> Bool {
  @move.from.security != @move.to.security and @move.sent != @move.received and @stated_cents() == 0
}
