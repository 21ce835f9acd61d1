// What one holding's records of one day come to, by their numbers alone. That has to be known to
// pair the day's records and put them in order, which is before any of them is followed.
import ../amounts { Billionths, Shares, TooLarge }
import ../entries { Entry }
import ../ledger { Ledger, Move, Place }

// `held` is negative while a sale is waiting for a purchase.
data Tally { held: Billionths, gone: Shares = 0 }

// Returns true if any ShrsOut is short.
fn Tally.follow(edit self, records: [Entry]) -> Bool {
  var is_short = false
  for entry in records {
    there: Shares = max(@held, 0)
    match entry.action {
      :buy(lot) | :arrive(lot) => @held = @held.checked_add(lot.shares) else fail TooLarge {}
      :sell(wanted) => @held = @held.checked_sub(wanted) else fail TooLarge {}
      :split(ratio) => @held = ratio.apply(there, amounts.step_of(there))
      :leave(wanted) => {
        taken = min(wanted, there)
        if taken < wanted { is_short = true }
        @held = there - taken
        @gone = @gone.checked_add(taken) else fail TooLarge {}
      }
      :return_capital(_) => {}
    }
  }

  is_short
}

// The shares that a holding had, and the day's records of it up to its last ShrsOut.
pub type Course { opening: Shares, records: List<Entry> }

// The course of each holding that shares leave, and those of them that shares pass through.
pub data Courses { by_place: Map<Place, Course>, passing: Set<Place> }

pub fn Courses.new(day: [Entry], opening: Ledger) -> Courses {
  var last_departures = Map<Place, Int>(), found = Map<Place, Course>()
  for at, entry in day {
    if is_departure(entry) { last_departures[entry.place] = at }
  }

  for at, entry in day {
    if last_departures.get(entry.place) is some(last) and at <= last {
      empty = Course { opening: opening.shares_at(entry.place), records: [] }
      found.get_or_insert(entry.place, empty).records.push(entry)
    }
  }

  passing = Set.of(found.keys().filter(place => found[place].passes_through()))
  Courses { by_place: found, passing }
}

fn is_arrival(entry: Entry) -> Bool { entry.action is :arrive(_) }
fn is_departure(entry: Entry) -> Bool { entry.action is :leave(_) }
fn is_split(entry: Entry) -> Bool { entry.action is :split(_) }

pub fn Course.has_arrival(self) -> Bool { @records.any(is_arrival) }

// The records from the first that passes a test, which the last ShrsOut has to.
fn Course.since(self, is_first: fn(Entry) -> Bool) -> [Entry] {
  @records[(@records.find_where(is_first) else panic("a course ends with a ShrsOut"))..]
}

// True if a ShrsOut comes after a ShrsIn, and would be short without some of the records from
// that ShrsIn on.
fn Course.is_short_without(self, is_left_out: fn(Entry) -> Bool) -> Bool {
  first = @records.find_where(is_arrival) else return false
  var tally = Tally { held: @opening }
  {
    _ = tally.follow(@records[..first])
    tally.follow(@records[first..].filter(entry => not is_left_out(entry)))
  } catch _ {
    false
  }
}

// True if shares arrive before a ShrsOut that would be short without them.
fn Course.passes_through(self) -> Bool { @is_short_without(is_arrival) }

// True if the move's ShrsOut records have to be followed one by one, each where it's written,
// and not all at the move's first record here. A split after that would change what their shares
// are worth, so it's flagged instead.
pub fn Course.is_in_parts(self, move: Move) -> Bool {
  comes_back = move.from == move.to
  if @since(entry => is_departure(entry) or (comes_back and is_arrival(entry))).any(is_split) {
    return false
  }

  // A purchase may also come between the move's own ShrsIn and a ShrsOut that needs it.
  if comes_back and @is_short_without(entry => not is_departure(entry)) { return true }
  between = @since(is_departure)
  between.any(entry => entry.action is :buy(_) | :sell(_))
    or (between.any(is_arrival) and @passes_through())
}

// The shares that the move has to draw on: those that leave, and those that then stay behind.
// Returns none if they're too many to count, or fewer than none.
pub fn Course.shares_for(self, move: Move) -> Shares? {
  var tally = Tally { held: @opening }
  others = @records.filter(entry => not is_arrival(entry) or move.from != move.to)
  _ = tally.follow(others) catch _ { return none }
  Shares.of(try tally.held.checked_add(tally.gone))
}
