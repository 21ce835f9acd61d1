// Values that the tests of several modules use.
import time
import ./amounts { Money, Shares }
import ./dates { Order }
import ./holding { Lot, Purchase }

pub fn lot(year: Int, shares: Shares, cost: Money) -> Lot {
  date = time.Date.of(year, 1, 1) else panic("that's a date")
  Lot {
    purchase: Purchase { line: year, date, origin: :bought, is_cost_known: true },
    shares,
    cost,
  }
}

pub fn lot_of_unknown_cost(year: Int, shares: Shares) -> Lot {
  known = lot(year, shares, 0)
  Lot { ..known, purchase: Purchase { ..known.purchase, is_cost_known: false } }
}

pub fn spun_off_lot(year: Int, shares: Shares, cost: Money) -> Lot {
  bought = lot(year, shares, cost)
  Lot { ..bought, purchase: Purchase { ..bought.purchase, origin: :spun_off } }
}

// Makes a file from records whose fields are written with | between them. A header has no caret.
pub fn file(records: [Text]) -> Text {
  var text = ""
  for record in records {
    text.add(record.replace("|", "\n"))
    text.add(if record.starts_with("!") and not record.has('|') { "\n" } else { "\n^\n" })
  }

  text
}

// The models' own way to write an amount.
pub fn money(cents: Int) -> Text { "{(cents / 100).with_commas()}.{(cents % 100).zero_pad(2)}" }

// Writes a date with a two-digit year.
pub fn date_text(date: time.Date, order: Order) -> Text {
  year = (date.year % 100).zero_pad(2)
  match order {
    :mdy => "{date.month}/{date.day}/{year}"
    :dmy => "{date.day}/{date.month}/{year}"
    :ymd => "{year}/{date.month}/{date.day}"
  }
}

// The models' own way to divide a whole number by weights, rounding the running total half up.
pub fn parts_of(number: Int, weights: [Int]) -> List<Int> {
  whole = i128(weights.sum())
  running = List.filled_by(weights.size + 1, count => {
    Int((2 * i128(number) * weights[..count].sum() + whole) / (2 * whole))
  })

  List.filled_by(weights.size, at => running[at + 1] - running[at])
}
