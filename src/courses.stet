// What one holding's records of one day come to, by their numbers alone. That has to be known to
// pair the day's records and put them in order, which is before any of them is followed.
import ./amounts { Billionths, Shares, TooLarge }
import ./entries { Entry }
import ./ledger { Ledger, Move, Place }

// `held` is negative while a sale is waiting for a purchase.
data Tally { held: Billionths, gone: Shares = 0 }

fn Tally.follow(edit self, records: [Entry]) {
  for entry in records {
    there: Shares = max(@held, 0)
    match entry.action {
      :buy(lot) | :arrive(lot) => @held = @held.checked_add(lot.shares) else fail TooLarge {}
      :sell(wanted) => @held = @held.checked_sub(wanted) else fail TooLarge {}
      :split(ratio) => @held = ratio.apply(there, amounts.step_of(there))
      :leave(wanted) => {
        taken = min(wanted, there)
        @held = there - taken
        @gone = @gone.checked_add(taken) else fail TooLarge {}
      }
      :return_capital(_) => {}
    }
  }
}

// The shares that a holding had, and the day's records of it up to its last ShrsOut.
pub type Course { opening: Shares, records: List<Entry> }

// The course of each holding that shares leave.
pub fn of(day: [Entry], opening: Ledger) -> Map<Place, Course> {
  var last_departures = Map<Place, Int>(), found = Map<Place, Course>()
  for at, entry in day {
    if entry.action is :leave(_) { last_departures[entry.place] = at }
  }

  for at, entry in day {
    if last_departures.get(entry.place) is some(last) and at <= last {
      empty = Course { opening: opening.shares_at(entry.place), records: [] }
      found.get_or_insert(entry.place, empty).records.push(entry)
    }
  }

  found
}

// True if the move's ShrsOut records have to be followed one by one, since trades come between
// them. A split there would change what their shares are worth, so that's flagged instead.
pub fn Course.is_in_parts(self) -> Bool {
  first = @records.find_where(entry => entry.action is :leave(_)) else panic("shares leave")
  between = @records[first..]
  between.any(entry => entry.action is :buy(_) | :sell(_))
    and not between.any(entry => entry.action is :split(_))
}

// True if the move is believable, given the shares that leave and those that then stay behind.
pub fn Course.bears_out(self, move: Move) -> Bool {
  var tally = Tally { held: @opening }
  others = @records.filter(entry => entry.action is not :arrive(_) or move.from != move.to)
  tally.follow(others) catch _ { return false }
  tally.held.checked_add(tally.gone) is some(held) and move.is_believable(held)
}
