// Finds the accounts that seem to have missed a split that another account records.
import time { Date }
import ./amounts { Shares, shares_text }
import ./entries { Entry }
import ./flags { Flag }
import ./ledger { Ledger, Place }

// Two records may give one split different dates, such as its record date and the day it was paid.
// repeats.stet depends on this too: two like splits of one holding this near are flagged as a
// repeat.
pub const most_days_apart = 31

// A history's splits, and each security's places in the tables' order of accounts.
pub type Splits {
  by_date: Map<Date, List<Entry>>,
  days: Map<Place, Set<Int>>,  // the numbers of the days on which each place records one
  places: Map<Text, List<Place>>,
  pub readonly all: ProofOnly<List<Entry>>,
}
  claim every date: Date {
    (@by_date.get(date) else []) == splits_in(@all).filter(split => split.date == date)
  }

  claim are_days_of(@days, splits_in(@all))
  claim are_places_of(@places, @all)

spec fn splits_in(all: [Entry]) -> [Entry] { all.filter(entry => entry.action is :split(_)) }

spec fn are_days_of(days: Map<Place, Set<Int>>, splits: [Entry]) -> Bool {
  every place: Place {
    every day: Int {
      (days.get(place) is some(own) and own.has(day))
        == any split in splits { split.place == place and split.date.day_number() == day }
    }
  }
}

fn days_by_place(splits: [Entry]) -> Map<Place, Set<Int>> {
  claim are_days_of(result, splits)

  var days = Map<Place, Set<Int>>()
  for at, split in splits {
    invariant are_days_of(days, splits[..at])

    _ = days.get_or_insert(split.place, Set()).add(split.date.day_number())
  }

  days
}

// True if each place that's named is listed under its own security, and under no other.
spec fn are_places_of(places: Map<Text, List<Place>>, all: [Entry]) -> Bool {
  (every entry in all { (places.get(entry.place.security) else []).has(entry.place) })
    and every security, group in places {
      every place in group { place.security == security }
    }
}

fn places_by_security(all: [Entry]) -> Map<Text, List<Place>> {
  claim are_places_of(result, all)

  places = Set.of(all.map(entry => entry.place)).keys().sorted_by(place => place.table_order())
  prove every entry in all { places.has(entry.place) }
  groups = places.group_by(place => place.security)
  prove every place in places { (groups.get(place.security) else []).has(place) }
  groups
}

pub fn Splits.new(all: [Entry]) -> Splits {
  claim result.all == all

  found = all.filter(entry => entry.action is :split(_))
  Splits {
    by_date: found.group_by(split => split.date),
    days: days_by_place(found),
    places: places_by_security(all),
    all: proof_only(all),
  }
}

spec fn splits_near(all: [Entry], place: Place, date: Date) -> Bool {
  any split in splits_in(all) {
    split.place == place and -31 <= split.date.day_number() - date.day_number() <= 31
  }
}

fn Splits.has_near(self, place: Place, date: Date) -> Bool {
  claim result == splits_near(@all, place, date)

  prove every split in splits_in(@all) {
    @days.get(split.place) is some(days) and days.has(split.date.day_number())
  }

  own = @days.get(place) else return false
  today: Int = date.day_number()
  for day in today - most_days_apart..today + most_days_apart + 1 {
    if own.has(day) { return true }
  }

  false
}

// A place that held these shares as a split's day began, and has no record of the split.
pub data Miss { split: Entry, place: Place, held: Shares }

// The flag has the split's line and date, and the place that missed it.
pub fn Miss.flag(self) -> Flag {
  message = "{shares_text(@held)} held, but only another account records this split. "
    + "If it applies here too, add a record of it."
  Flag.about(@split.line, @split.date, @place, message)
}

spec fn Miss.is_real(self, all: [Entry], opening: Ledger) -> Bool {
  @place.security == @split.place.security
    and @held > 0
    and @held == opening.shares_at(@place)
    and not splits_near(all, @place, @split.date)
}

// True if these are all the misses of the splits, among the places that the history names.
spec fn are_misses_of(misses: [Miss], splits: [Entry], all: [Entry], opening: Ledger) -> Bool {
  (every miss in misses { splits.has(miss.split) and miss.is_real(all, opening) })
    and every miss: Miss {
      if splits.has(miss.split)
          and all.any(entry => entry.place == miss.place)
          and miss.is_real(all, opening) {
        misses.has(miss)
      }
    }
}

// A security's places are searched once a day, however many accounts record its split then.
fn Splits.missed_alike(
  self,
  alike: [Entry],
  security: Text,
  date: Date,
  opening: Ledger,
) -> List<Miss> {
  proved require every split in alike { split.place.security == security and split.date == date }
  claim are_misses_of(result, alike, @all, opening)

  lacking = @places[security].filter(place => {
    opening.shares_at(place) > 0 and not @has_near(place, date)
  })

  prove every miss: Miss {
    if alike.has(miss.split)
        and @all.any(entry => entry.place == miss.place)
        and miss.is_real(@all, opening) {
      lacking.has(miss.place)
    }
  }

  alike.flat_map(split => lacking.map(place => Miss {
    split,
    place,
    held: opening.shares_at(place),
  }))
}

// Returns the misses of one day's splits. `opening` is the ledger as that day began.
pub fn Splits.missed_on(self, date: Date, opening: Ledger) -> List<Miss> {
  claim are_misses_of(result, splits_in(@all).filter(split => split.date == date), @all, opening)

  found = @by_date.get(date) else return []
  by_security = found.group_by(split => split.place.security)
  var misses = List<Miss>()
  for security, alike in by_security {
    invariant every miss in misses { found.has(miss.split) and miss.is_real(@all, opening) }
    invariant every miss: Miss {
      if found.has(miss.split)
          and not _rest.has(miss.split.place.security)
          and @all.any(entry => entry.place == miss.place)
          and miss.is_real(@all, opening) {
        misses.has(miss)
      }
    }

    misses.append(@missed_alike(alike, security, date, opening))
  }

  misses
}
