// Dates as QIF files write them, and which order a whole file's dates are in.
import time { Date }

pub table Order | label: Str {
  mdy           | "month/day/year"
  dmy           | "day/month/year"
  ymd           | "year/month/day"
}

const month_names: List<Text> = [
  "january", "february", "march", "april", "may", "june", "july", "august", "september", "october",
  "november", "december",
]

const separators = ascii_set("/-.,' ")

fn month_named(word: Str) -> Int? {
  if word.size < 3 { return none }
  lower = word.lower_ascii()
  1 + (try month_names.find_where(name => name.starts_with(lower)))
}

fn small_number(word: Str) -> Int? {
  if word.size > 2 { none } else { word.parse_digits(10) }
}

// Quicken puts an apostrophe before the years from 2000 on, but people write '96 too, so only the
// digits give the century. The clock has no say, so that a file always gives the same table.
fn read_year(word: Str) -> Int? {
  if word.size == 4 and not word.starts_with("0") { return word.parse_digits(10) }
  short = try small_number(word)
  if short < 50 { 2000 + short } else { 1900 + short }
}

// A date that begins with a full year, or names its month, is the same in every order.
pub fn read(text: Str, order: Order) -> Date? {
  [first, second, third] =
    text.split_in(separators).filter(word => not word.is_empty()) else return none

  own_order: Order = if month_named(first) is not none {
    :mdy
  } else if first.size == 4 {
    :ymd
  } else if month_named(second) is not none {
    :dmy
  } else {
    order
  }

  if own_order is :ymd and text.has('\'') { return none }
  (year, month, day) = match own_order {
    :mdy => (third, first, second)
    :dmy => (third, second, first)
    :ymd => (first, second, third)
  }

  month_number = try (small_number(month) else month_named(month))
  Date.of(try read_year(year), month_number, try small_number(day))
}

// A date as the file has it.
pub data Written { line: Int, text: Text }

fn Written.fits(self, order: Order) -> Bool { read(@text, order) is not none }

pub type Reason =
  | chosen  // by the user
  | shown_by(Written)
  | sequence  // only this order has the records running through time in one direction
  | no_difference
  | guess

pub data Settled { order: Order, reason: Reason }

// The file has a date that can only be month first, and one that can only be day first.
pub data Mixed { month_first: Written, day_first: Written }

// A run is the dates of one list of records, which is usually oldest first or newest first. This is
// how often it goes on to a later day, and how often to an earlier one.
data Steps { forward: Size, back: Size }

fn steps_of(run: [Written], order: Order) -> Steps {
  days = run.filter_map(date => read(date.text, order))
  var forward = 0, back = 0
  for at in 1..days.size {
    if days[at - 1] < days[at] { forward += 1 }
    if days[at - 1] > days[at] { back += 1 }
  }

  Steps { forward, back }
}

// How many steps go against the way that their run mostly does.
fn strays(runs: [List<Written>], order: Order) -> Size {
  runs.sum(run => {
    steps = steps_of(run, order)
    min(steps.forward, steps.back)
  })
}

// A few records may be out of place, so this goes by the way that most of the steps do.
pub fn is_newest_first(run: [Written], order: Order) -> Bool {
  steps = steps_of(run, order)
  steps.back > steps.forward
}

fn settle_month_and_day(runs: [List<Written>], all: [Written]) -> Settled {
  spec needs_month_first = all.any(date => date.fits(:mdy) and not date.fits(:dmy))
  spec needs_day_first = all.any(date => date.fits(:dmy) and not date.fits(:mdy))
  claim fails == (needs_month_first and needs_day_first)
  claim if succeeds { result.order is not :ymd }
  claim if succeeds and needs_month_first { result.order is :mdy and result.reason is :shown_by(_) }
  claim if succeeds and needs_day_first { result.order is :dmy and result.reason is :shown_by(_) }

  only_mdy = all.first_where(date => date.fits(:mdy) and not date.fits(:dmy))
  only_dmy = all.first_where(date => date.fits(:dmy) and not date.fits(:mdy))
  if only_mdy is some(month_first) {
    if only_dmy is some(day_first) { fail Mixed { month_first, day_first } }
    return Settled { order: :mdy, reason: :shown_by(month_first) }
  }

  if only_dmy is some(day_first) { return Settled { order: :dmy, reason: :shown_by(day_first) } }
  if all.all(date => read(date.text, :mdy) == read(date.text, :dmy)) {
    return Settled { order: :mdy, reason: :no_difference }
  }

  match (strays(runs, :mdy) == 0, strays(runs, :dmy) == 0) {
    (true, false) => Settled { order: :mdy, reason: :sequence }
    (false, true) => Settled { order: :dmy, reason: :sequence }
    else => Settled { order: :mdy, reason: :guess }
  }
}

// `lead` is how many more dates it reads. A single such date may be a slip, such as 31/02/05.
fn settle_year_first(all: [Written], lead: Int) -> Settled {
  witness = all.first_where(date => date.fits(:ymd) and not date.fits(:mdy) and not date.fits(:dmy))
  Settled {
    order: :ymd,
    reason: if lead > 1 and witness is some(date) { :shown_by(date) } else { :guess },
  }
}

// True if some date can only be read in another order.
fn is_contradicted(all: [Written], order: Order) -> Bool {
  all.any(date => not date.fits(order) and (date.fits(:mdy) or date.fits(:dmy) or date.fits(:ymd)))
}

spec fn reads_all(runs: [List<Written>], order: Order) -> Bool {
  every date in runs.flat_map(run => run) { date.fits(order) }
}

// True if the order reads every date, and no other that does has the records nearer to a sequence.
spec fn could_be_meant(runs: [List<Written>], order: Order) -> Bool {
  reads_all(runs, order) and every other: Order {
    if reads_all(runs, other) { strays(runs, order) <= strays(runs, other) }
  }
}

// Year first is rare, and nearly any day-first date of this century can be read that way. So it's
// only used if it reads more dates than either of the other orders.
pub fn settle(runs: [List<Written>]) -> Settled {
  spec written = runs.flat_map(run => run)

  // However the dates were meant, they're read that way or the order is called a guess.
  claim every meant: Order {
    if could_be_meant(runs, meant) {
      succeeds
        and (result.reason is :guess
          or every date in written { read(date.text, result.order) == read(date.text, meant) })
    }
  }

  // It's a guess if it can't read a date that another order can.
  claim if succeeds and result.reason is not :guess {
    every date in written {
      every other: Order { not date.fits(other) or date.fits(result.order) }
    }
  }

  // If month first or day first is the only order that reads every date, that's no guess.
  claim every only: Order {
    if only is not :ymd
        and every order: Order { written.all(date => date.fits(order)) == (order == only) } {
      succeeds and result.order == only and result.reason is :shown_by(_)
    }
  }

  // A file is only refused if it has one date that needs the month first, and one that needs the
  // day.
  claim if fails {
    written.any(date => date.fits(:mdy) and not date.fits(:dmy))
      and written.any(date => date.fits(:dmy) and not date.fits(:mdy))
  }

  all = runs.flat_map(run => run)
  year_last = max(all.count(date => date.fits(:mdy)), all.count(date => date.fits(:dmy)))
  lead = all.count(date => date.fits(:ymd)) - year_last
  prove (all.count(date => date.fits(:mdy)) == all.size) == all.all(date => date.fits(:mdy))
  prove (all.count(date => date.fits(:dmy)) == all.size) == all.all(date => date.fits(:dmy))
  prove (all.count(date => date.fits(:ymd)) == all.size) == all.all(date => date.fits(:ymd))
  settled = if lead > 0 { settle_year_first(all, lead) } else { settle_month_and_day(runs, all) }
  is_rivaled = lead == 0
    and strays(runs, :ymd) <= strays(runs, settled.order)
    and all.any(date => read(date.text, :ymd) != read(date.text, settled.order))

  // If one order reads every date, there's no need to read them all again.
  if is_rivaled or (year_last < all.size and is_contradicted(all, settled.order)) {
    return Settled { ..settled, reason: :guess }
  }

  settled
}
