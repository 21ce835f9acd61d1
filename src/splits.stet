// Finds the accounts that seem to have missed a split that another account records.
import time { Date }
import ./amounts { Shares }
import ./entries { Entry }
import ./ledger { Ledger, Place }

// Two accounts may give one split different dates, such as its record date and the day it was paid.
const most_days_apart = 31

// A history's splits, and each security's places in the tables' order of accounts.
pub type Splits {
  by_date: Map<Date, List<Entry>>,
  by_place: Map<Place, List<Entry>>,
  places: Map<Text, List<Place>>,
  pub readonly all: ProofOnly<List<Entry>>,
}
  claim every date: Date {
    (@by_date.get(date) else []) == splits_in(@all).filter(split => split.date == date)
  }

  claim every place: Place {
    (@by_place.get(place) else []) == splits_in(@all).filter(split => split.place == place)
  }

  claim are_places_of(@places, @all)

spec fn splits_in(all: [Entry]) -> [Entry] { all.filter(entry => entry.action is :split(_)) }

// True if each place that's named is listed under its own security, and under no other.
spec fn are_places_of(places: Map<Text, List<Place>>, all: [Entry]) -> Bool {
  (every entry in all { (places.get(entry.place.security) else []).has(entry.place) })
    and every security, group in places {
      every place in group { place.security == security }
    }
}

fn places_by_security(all: [Entry]) -> Map<Text, List<Place>> {
  claim are_places_of(result, all)

  places = Set.of(all.map(entry => entry.place)).keys().sorted_by(place => place.table_order())
  prove every entry in all { places.has(entry.place) }
  groups = places.group_by(place => place.security)
  prove every place in places { (groups.get(place.security) else []).has(place) }
  groups
}

pub fn Splits.new(all: [Entry]) -> Splits {
  claim result.all == all

  found = all.filter(entry => entry.action is :split(_))
  Splits {
    by_date: found.group_by(split => split.date),
    by_place: found.group_by(split => split.place),
    places: places_by_security(all),
    all: proof_only(all),
  }
}

spec fn splits_near(all: [Entry], place: Place, date: Date) -> Bool {
  any split in splits_in(all) {
    split.place == place and -31 <= split.date.day_number() - date.day_number() <= 31
  }
}

fn Splits.has_near(self, place: Place, date: Date) -> Bool {
  claim result == splits_near(@all, place, date)

  recorded = @by_place.get(place) else return false
  recorded.any(split => (split.date.day_number() - date.day_number()).abs() <= most_days_apart)
}

// A place that held these shares as a split's day began, and has no record of the split.
pub data Miss { split: Entry, place: Place, held: Shares }

spec fn Miss.is_real(self, all: [Entry], opening: Ledger) -> Bool {
  @place.security == @split.place.security
    and @held > 0
    and @held == opening.shares_at(@place)
    and not splits_near(all, @place, @split.date)
}

// Returns the misses of one day's splits. `opening` is the ledger as that day began.
pub fn Splits.missed_on(self, date: Date, opening: Ledger) -> List<Miss> {
  spec todays = splits_in(@all).filter(split => split.date == date)
  claim every miss in result { todays.has(miss.split) and miss.is_real(@all, opening) }

  // No place that the history names is overlooked.
  claim every miss: Miss {
    if todays.has(miss.split)
        and @all.any(entry => entry.place == miss.place)
        and miss.is_real(@all, opening) {
      result.has(miss)
    }
  }

  found = @by_date.get(date) else return []
  found.flat_map(split => @places[split.place.security].filter_map(place => {
    held = opening.shares_at(place)
    if held == 0 or @has_near(place, date) { none } else { Miss { split, place, held } }
  }))
}
