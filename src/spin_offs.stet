// QIF has no record for a spin-off. It's written as a return of capital from the parent, and a
// purchase of the new security for the same amount, in the same account and on the same day.
import ./amounts { Money }
import ./entries { Entry }
import ./ledger { Place, SpinOff }

// True if a return and a purchase on one day match, unless either is part of a reinvestment.
pub spec fn could_match(returned: Entry, purchase: Entry) -> Bool {
  returned.action is :return_capital(amount)
    and purchase.action is :buy(lot)
    and lot.purchase.origin is :bought
    and lot.cost == amount
    and lot.cost.units * 1_000_000_000 != lot.shares.units * 100
    and purchase.place.account == returned.place.account
    and purchase.place != returned.place
}

// True if a purchase buys more of a return's own security with it, given that they're on one day.
spec fn reinvests(purchase: Entry, returned: Entry) -> Bool {
  returned.action is :return_capital(amount)
    and purchase.action is :buy(lot)
    and lot.purchase.origin is :bought
    and lot.cost == amount
    and purchase.place == returned.place
}

spec fn is_in_reinvestment(day: [Entry], entry: Entry) -> Bool {
  any other in day { reinvests(entry, other) or reinvests(other, entry) }
}

pub spec fn matches(day: [Entry], returned: Entry, purchase: Entry) -> Bool {
  could_match(returned, purchase)
    and not is_in_reinvestment(day, returned)
    and not is_in_reinvestment(day, purchase)
}

// Cash that's swept into a money fund buys shares at exactly 1.00 each.
fn is_sweep(entry: Entry) -> Bool {
  entry.action is :buy(lot) and i128(lot.cost.units) * 10_000_000 == lot.shares.units
}

// What a return or a purchase is looked up by.
data Key { is_return: Bool, account: Text, amount: Money }

fn Key.opposite(self) -> Key { Key { ..self, is_return: not @is_return } }

fn key_of(entry: Entry) -> Key? {
  account = entry.place.account
  match entry.action {
    :return_capital(amount) => Key { is_return: true, account, amount }
    :buy(lot) if lot.purchase.origin is :bought => Key {
      is_return: false,
      account,
      amount: lot.cost,
    }
    :buy(_) | :sell(_) | :split(_) | :arrive(_) | :leave(_) => none
  }
}

// The position in its day of the only record that matches one, if there's just one.
pub type Match = nothing | only(Size) | several

// True if each entry has its key, unless it's a sweep or part of a reinvestment.
spec fn are_keys_of(keys: [Key?], day: [Entry]) -> Bool {
  keys.size == day.size and every at, entry in day {
    keys[at] == if is_sweep(entry) or is_in_reinvestment(day, entry) { none } else { key_of(entry) }
  }
}

fn keys_of(day: [Entry]) -> List<Key?> {
  claim are_keys_of(result, day)

  written = Set.of(day.filter_map(entry => (try key_of(entry), entry.place)))
  day.map(entry => {
    key = try key_of(entry)
    is_reinvestment = written.has((key.opposite(), entry.place))
    if is_reinvestment or is_sweep(entry) { none } else { key }
  })
}

// A day's returns and purchases that are free to match, with their positions by key. Two with
// opposite keys are never of one security, since that would be a reinvestment.
pub type Candidates { keys: List<Key?>, groups: Groups, pub readonly day: [Entry] }
  claim are_keys_of(@keys, @day) and are_groups_of(@groups, @keys, @keys.size)

type Groups = Map<Key, List<Size>>

// True if the groups have just the positions of the first `count` keys, each in its own, once.
spec fn are_groups_of(groups: Groups, keys: [Key?], count: Int) -> Bool {
  count <= keys.size
    and (every at in 0..count {
      if keys[at] is some(key) { groups.get(key) is some(positions) and positions.has(at) }
    })
    and every key, positions in groups {
      positions.size > 0
        and (positions.size == 1 or positions[0] != positions[1])
        and every at in positions { at < count and keys[at] == key }
    }
}

pub fn Candidates.new(day: [Entry]) -> Candidates {
  claim result.day == day

  keys = keys_of(day)
  var groups: Groups = Map()
  for at, key in keys {
    invariant are_groups_of(groups, keys, at)

    if key is some(free) { groups.get_or_insert(free, []).push(at) }
  }

  Candidates { keys, groups, day }
}

spec fn go_together(day: [Entry], one: Entry, other: Entry) -> Bool {
  matches(day, one, other) or matches(day, other, one)
}

// Finds the purchases that the return at a position matches, or the returns that a purchase does.
fn Candidates.search(self, position: Size) -> Match {
  require position < @day.size
  spec entry = @day[position]
  claim match result {
    :nothing => every other in @day { not go_together(@day, entry, other) }
    :only(at) => at < @day.size
      and every i, other in @day { go_together(@day, entry, other) == (i == at) }
    :several => any i in 0..@day.size {
      any j in 0..@day.size {
        i != j and go_together(@day, entry, @day[i]) and go_together(@day, entry, @day[j])
      }
    }
  }

  key = @keys[position] else return :nothing
  positions = @groups.get(key.opposite()) else return :nothing
  if positions is [at] { :only(at) } else { :several }
}

// True if the records at these positions match each other, and neither has a second match.
pub spec fn match_alone(day: [Entry], returned: Int, purchase: Int) -> Bool {
  0 <= returned < day.size and 0 <= purchase < day.size and every i, other in day {
    matches(day, day[returned], other) == (i == purchase)
      and matches(day, other, day[purchase]) == (i == returned)
  }
}

// A return only has its purchase to itself if that matches no other return.
pub fn Candidates.match_of(self, returned: Size) -> Match {
  require returned < @day.size and @day[returned].action is :return_capital(_)
  claim (result is :nothing) == every other in @day { not matches(@day, @day[returned], other) }
  claim every purchase: Size {
    (result == :only(purchase)) == match_alone(@day, returned, purchase)
  }

  found = @search(returned)
  if found is :only(at) and @search(at) is :several { :several } else { found }
}

// The spin-off that a return and its matching purchase would be.
pub fn of(returned: Entry, purchase: Entry) -> SpinOff {
  proved require could_match(returned, purchase)
  claim result.parent == returned.place and returned.action == :return_capital(result.cost)
  claim result.child == purchase.place
    and purchase.action is :buy(bought)
    and bought.shares == result.shares

  :buy(lot) = purchase.action else never
  SpinOff { parent: returned.place, child: purchase.place, shares: lot.shares, cost: lot.cost }
}

spec fn is_matched_on(day: [Entry], place: Place) -> Bool {
  any purchase in day {
    purchase.place == place and any returned in day { matches(day, returned, purchase) }
  }
}

// The places of the day's purchases that match a return, alone or not.
fn matched_places(day: [Entry]) -> Set<Place> {
  claim every place: Place { result.has(place) == is_matched_on(day, place) }

  var places = Set<Place>()
  if not day.any(entry => entry.action is :return_capital(_)) { return places }
  candidates = Candidates(day)
  for at, entry in day {
    invariant every place: Place {
      places.has(place) == any purchase in day[..at] {
        purchase.place == place and any returned in day { matches(day, returned, purchase) }
      }
    }

    if entry.action is :buy(_) and candidates.search(at) is not :nothing {
      _ = places.add(entry.place)
    }
  }

  places
}

// A company is spun off once, so purchases that match returns on several days are only purchases.
pub spec fn is_recurring(days: [[Entry]], place: Place) -> Bool {
  days.count(day => is_matched_on(day, place)) >= 2
}

pub fn recurring_places(days: [[Entry]]) -> Set<Place> {
  claim every place: Place { result.has(place) == is_recurring(days, place) }

  var seen = Set<Place>(), recurring = Set<Place>()
  for at, day in days {
    invariant every place: Place {
      seen.has(place) == (days[..at].count(done => is_matched_on(done, place)) >= 1)
        and recurring.has(place) == is_recurring(days[..at], place)
    }

    today = matched_places(day)
    recurring.add_all(today.intersection(seen))
    seen.add_all(today)
  }

  recurring
}
