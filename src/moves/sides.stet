// Adds up a day's ShrsOut and ShrsIn records for each place, since a move often has one for each
// lot.
import ../amounts { Shares }
import ../entries { Entry }
import ../ledger { Move, Place }

// The shares that a record takes out of its place or brings into it, if it's half of a move.
pub spec fn shares_moved(entries: [Entry]) -> Int {
  entries.sum(entry => match entry.action {
    :leave(shares) => shares.units
    :arrive(lot) => lot.shares.units
    :buy(_) | :sell(_) | :split(_) | :return_capital(_) => 0
  })
}

// All that left one place on a day, or all that arrived there.
pub type Side {
  pub readonly place: Place,
  pub readonly shares: Shares,
  pub readonly entries: List<Entry>,
}
  claim @entries.size > 0 and @shares.units == shares_moved(@entries)

pub type Sides {
  pub readonly departures: Map<Place, Side>,
  pub readonly arrivals: Map<Place, Side>,
  pub readonly day: [Entry],
}
  claim are_sides_of(@departures, @day.filter(entry => entry.action is :leave(_)))
  claim are_sides_of(@arrivals, @day.filter(entry => entry.action is :arrive(_)))

// True if each side has all of its place's records.
spec fn are_sides_of(sides: Map<Place, Side>, entries: [Entry]) -> Bool {
  every place, side in sides {
    side.place == place and side.entries == entries.filter(entry => entry.place == place)
  }
}

fn shares_of(entry: Entry) -> Shares {
  match entry.action {
    :leave(shares) => shares
    :arrive(lot) => lot.shares
    :buy(_) | :sell(_) | :split(_) | :return_capital(_) =>
      panic("only departures and arrivals are paired")
  }
}

// A side that's too large to add up can't match anything. Its records are followed one by one.
fn side_of(place: Place, entries: [Entry]) -> Side? {
  require not entries.is_empty()

  var shares: Shares = 0
  for entry in entries { shares = try shares.checked_add(shares_of(entry)) }

  Side { place, shares, entries }
}

fn sides_of(entries: [Entry]) -> Map<Place, Side> {
  claim are_sides_of(result, entries)

  var sides = Map<Place, Side>()
  for place, group in entries.group_by(entry => entry.place) {
    if side_of(place, group) is some(side) { sides[place] = side }
  }

  sides
}

pub fn Sides.new(day: [Entry]) -> Sides {
  claim result.day == day

  Sides {
    departures: sides_of(day.filter(entry => entry.action is :leave(_))),
    arrivals: sides_of(day.filter(entry => entry.action is :arrive(_))),
    day,
  }
}

pub fn move_of(from: Side, to: Side) -> Move {
  Move { from: from.place, to: to.place, sent: from.shares, received: to.shares }
}
