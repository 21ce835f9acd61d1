// QIF has no record for a renaming, a merger or a transfer. Each is written as shares that leave
// one place and shares that arrive in another on the same day, often with a record for each lot.
import ./amounts { Money, Shares }
import ./entries { Entry }
import ./ledger { Move, Place }

// All that left one place on a day, or all that arrived there.
data Side { place: Place, shares: Shares, parts: List<Entry> }

pub data Pair { move: Move, departures: List<Entry>, arrivals: List<Entry> }

fn shares_of(entry: Entry) -> Shares {
  match entry.action {
    :leave(shares) => shares
    :arrive(lot) => lot.shares
    :buy(_) | :sell(_) | :split(_) => panic("only departures and arrivals are paired")
  }
}

// A side that's too large to add up can't match anything. Its records are followed one by one.
fn side_of(place: Place, parts: [Entry]) -> Side? {
  var shares: Shares = 0
  for part in parts { shares = try shares.checked_add(shares_of(part)) }
  Side { place, shares, parts }
}

fn sides_of(parts: [Entry]) -> List<Side> {
  parts.group_by(part => part.place).filter_map((place, group) => side_of(place, group))
}

// What two sides have to share, from the surest sign to the least sure.
type Likeness = transfer | renaming | exchange

fn Side.key(self, likeness: Likeness) -> (Text, Shares?) {
  match likeness {
    :transfer => (@place.security, @shares)
    :renaming => (@place.account, @shares)
    :exchange => (@place.account, none)
  }
}

// A day's pairs, with the position of the one that leaves each place and of the one that arrives.
pub data Pairing {
  pairs: List<Pair> = [],
  sources: Map<Place, Int> = Map(),
  targets: Map<Place, Int> = Map(),
}

// The position of the pair that one of the day's entries is part of.
pub fn Pairing.position_of(self, entry: Entry) -> Int? {
  match entry.action {
    :leave(_) => @sources.get(entry.place)
    :arrive(_) => @targets.get(entry.place)
    :buy(_) | :sell(_) | :split(_) => none
  }
}

fn Pairing.add(edit self, from: Side, to: Side) {
  move = Move { from: from.place, to: to.place, sent: from.shares, received: to.shares }
  @sources[from.place] = @pairs.size
  @targets[to.place] = @pairs.size
  @pairs.push(Pair { move, departures: from.parts, arrivals: to.parts })
}

// Pairs the sides of one day. Two are only paired if no third has the same likeness.
pub fn find(day: [Entry]) -> Pairing {
  var departures = sides_of(day.filter(entry => entry.action is :leave(_)))
  var arrivals = sides_of(day.filter(entry => entry.action is :arrive(_)))
  var found = Pairing {}
  for likeness in Likeness.all {
    arrivals_by_key = arrivals.group_by(side => side.key(likeness))
    for key, alike in departures.group_by(side => side.key(likeness)) {
      [from] = alike else continue
      some([to]) = arrivals_by_key.get(key) else continue
      found.add(from, to)
    }

    departures.retain(side => not found.sources.has(side.place))
    arrivals.retain(side => not found.targets.has(side.place))
  }

  found
}

// Returns true if the arrivals give a cost, and it isn't this one.
pub fn Pair.disputes(self, cost: Money) -> Bool {
  var stated: i128 = 0
  for arrival in @arrivals {
    if arrival.action is :arrive(lot) { stated += lot.cost.units }
  }

  stated != 0 and stated != cost.units
}
