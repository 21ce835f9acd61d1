// QIF has no record for a renaming, a merger or a transfer. Each is written as shares that leave
// one place and shares that arrive in another on the same day, often with a record for each lot.
import ./amounts { Money, Shares }
import ./entries { Entry }
import ./ledger { Move, Place }

// The shares that a record takes out of its place or brings into it, if it's half of a move.
spec fn shares_moved(parts: [Entry]) -> Int {
  parts.sum(part => match part.action {
    :leave(shares) => shares.units
    :arrive(lot) => lot.shares.units
    :buy(_) | :sell(_) | :split(_) | :return_capital(_) => 0
  })
}

// All that left one place on a day, or all that arrived there.
type Side { place: Place, shares: Shares, parts: List<Entry> }
  claim @parts.size > 0 and @shares.units == shares_moved(@parts)

pub type Pair {
  pub readonly move: Move,
  pub readonly departures: List<Entry>,
  pub readonly arrivals: List<Entry>,
}
  // The move is just what its records add up to.
  claim @departures.size > 0 and @move.sent.units == shares_moved(@departures)
  claim @arrivals.size > 0 and @move.received.units == shares_moved(@arrivals)
  claim every part in @departures { part.action is :leave(_) and part.place == @move.from }
  claim every part in @arrivals { part.action is :arrive(_) and part.place == @move.to }

pub spec fn parts_of(pairs: [Pair]) -> [Entry] {
  pairs.flat_map(pair => pair.departures + pair.arrivals)
}

fn shares_of(entry: Entry) -> Shares {
  match entry.action {
    :leave(shares) => shares
    :arrive(lot) => lot.shares
    :buy(_) | :sell(_) | :split(_) | :return_capital(_) =>
      panic("only departures and arrivals are paired")
  }
}

// A side that's too large to add up can't match anything. Its records are followed one by one.
fn side_of(place: Place, parts: [Entry]) -> Side? {
  require not parts.is_empty()

  var shares: Shares = 0
  for part in parts { shares = try shares.checked_add(shares_of(part)) }

  Side { place, shares, parts }
}

// True if each side has all of its place's records, and no two sides have the same place.
spec fn are_sides(sides: [Side], parts: [Entry]) -> Bool {
  (every side in sides { side.parts == parts.filter(part => part.place == side.place) })
    and every one in sides {
      every other in sides { one.place != other.place or one == other }
    }
}

fn sides_of(parts: [Entry]) -> List<Side> {
  claim are_sides(result, parts)

  parts.group_by(part => part.place).filter_map((place, group) => side_of(place, group))
}

// What two sides have to share, from the surest sign to the least sure.
type Likeness = transfer | renaming | exchange

fn Side.key(self, likeness: Likeness) -> (Text, Shares?) {
  match likeness {
    :transfer => (@place.security, @shares)
    :renaming => (@place.account, @shares)
    :exchange => (@place.account, none)
  }
}

// A day's pairs, with the position of the one that leaves each place and of the one that arrives.
pub data Pairing {
  pairs: List<Pair> = [],
  sources: Map<Place, Int> = Map(),
  targets: Map<Place, Int> = Map(),
}

// The position of the pair that one of the day's entries is part of.
pub fn Pairing.position_of(self, entry: Entry) -> Int? {
  match entry.action {
    :leave(_) => @sources.get(entry.place)
    :arrive(_) => @targets.get(entry.place)
    :buy(_) | :sell(_) | :split(_) | :return_capital(_) => none
  }
}

// True if the pairs have each of the day's entries that has a position, once, and no others.
pub spec fn Pairing.accounts_for(self, day: [Entry]) -> Bool {
  every entry: Entry {
    parts_of(@pairs).count_of(entry)
      == if @position_of(entry) is none { 0 } else { day.count_of(entry) }
  }
}

fn Pairing.add(edit self, from: Side, to: Side) {
  proved require every part in from.parts { part.action is :leave(_) and part.place == from.place }
  proved require every part in to.parts { part.action is :arrive(_) and part.place == to.place }
  claim parts_of(@pairs) == parts_of(old @pairs) + from.parts + to.parts
  claim every place: Place {
    @sources.has(place) == (place == from.place or (old @sources).has(place))
      and @targets.has(place) == (place == to.place or (old @targets).has(place))
  }

  move = Move { from: from.place, to: to.place, sent: from.shares, received: to.shares }
  @sources[from.place] = @pairs.size
  @targets[to.place] = @pairs.size
  @pairs.push(Pair { move, departures: from.parts, arrivals: to.parts })
}

// Pairs the sides of one day. Two are only paired if no third has the same likeness.
pub fn find(day: [Entry]) -> Pairing {
  claim result.accounts_for(day)

  spec left = day.filter(entry => entry.action is :leave(_))
  spec came = day.filter(entry => entry.action is :arrive(_))
  var departures = sides_of(day.filter(entry => entry.action is :leave(_)))
  var arrivals = sides_of(day.filter(entry => entry.action is :arrive(_)))
  var found = Pairing {}
  for likeness in Likeness.all {
    invariant found.accounts_for(day)
    invariant are_sides(departures, left) and are_sides(arrivals, came)
    invariant every side in departures { not found.sources.has(side.place) }
    invariant every side in arrivals { not found.targets.has(side.place) }

    arrivals_by_key = arrivals.group_by(side => side.key(likeness))
    departures_by_key = departures.group_by(side => side.key(likeness))
    for key, alike in departures_by_key {
      invariant found.accounts_for(day)
      invariant every side in departures {
        if _rest.has(side.key(likeness)) { not found.sources.has(side.place) }
      }

      invariant every side in arrivals {
        if _rest.has(side.key(likeness)) { not found.targets.has(side.place) }
      }

      [from] = alike else continue
      some([to]) = arrivals_by_key.get(key) else continue
      prove departures.has(from) and from.key(likeness) == key
      prove arrivals.has(to) and to.key(likeness) == key
      prove not found.sources.has(from.place) and not found.targets.has(to.place)
      prove every entry: Entry {
        from.parts.count_of(entry)
          == if entry.action is :leave(_) and entry.place == from.place {
            day.count_of(entry)
          } else {
            0
          }
      }

      prove every entry: Entry {
        to.parts.count_of(entry)
          == if entry.action is :arrive(_) and entry.place == to.place {
            day.count_of(entry)
          } else {
            0
          }
      }

      found.add(from, to)
    }

    departures.retain(side => not found.sources.has(side.place))
    arrivals.retain(side => not found.targets.has(side.place))
  }

  found
}

// The cost that the arrivals give, in cents. It's zero if they give none.
fn Pair.stated_cents(self) -> i128 {
  var stated: i128 = 0
  for arrival in @arrivals {
    if arrival.action is :arrive(lot) { stated += lot.cost.units }
  }

  stated
}

// Returns true if the arrivals give a cost, and it isn't this one.
pub fn Pair.disputes(self, cost: Money) -> Bool {
  stated = @stated_cents()
  stated != 0 and stated != cost.units
}

// Returns true if only their day and their account tie the shares that arrive to those that left.
pub fn Pair.is_guess(self) -> Bool {
  @move.from.security != @move.to.security and @move.sent != @move.received and @stated_cents() == 0
}
