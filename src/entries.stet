// Works out what an investment record does to the shares.
import time { Date }
import ./amounts { Money, Ratio, Shares }
import ./dates
import ./flags { Flag }
import ./holding { Lot, Origin, Purchase }
import ./ledger { Place }
import ./numbers { Number, SplitStyle }
import ./qif { Record }

pub type Action =
  | buy(Lot)
  | sell(Shares)
  | split(Ratio)
  | arrive(Lot)
  | leave(Shares)
  | return_capital(Money)

pub data Entry {
  line: Int,
  date: Date,
  place: Place,
  action: Action,
  is_negative: Bool,  // whether the record's quantity has a minus sign, which the action leaves out
}

pub fn Entry.flag(self, message: Str) -> Flag { Flag.about(@line, @date, @place, message) }

pub spec fn joined(lists: [List<Entry>]) -> [Entry] { lists.flat_map(list => list) }

// How this file writes what QIF leaves open. `splits` is none unless the user has said.
pub data Dialect { order: dates.Order, splits: SplitStyle? }

// Why a record has to be left out.
pub data Unusable { why: Text }

type Verb = buy | reinvest | sell | split | arrive | leave | return_capital | cash_only | unknown

table verb_of(name: Str) -> Verb {
  "buy" or "buyx"         => :buy
  "reinvdiv" or "reinvint" or "reinvlg" or "reinvmd" or "reinvsh" => :reinvest
  "sell" or "sellx"       => :sell
  "stksplit"              => :split
  "shrsin"                => :arrive
  "shrsout"               => :leave
  "rtrncap" or "rtrncapx" => :return_capital
  "div" or "divx" or "intinc" or "intincx" or "margint" or "margintx" => :cash_only
  "cglong" or "cglongx" or "cgmid" or "cgmidx" or "cgshort" or "cgshortx" => :cash_only
  "miscinc" or "miscincx" or "miscexp" or "miscexpx" or "reminder" or "reprice" => :cash_only
  "cash" or "xin" or "xout" or "contribx" or "withdrwx" => :cash_only
  else                    => :unknown
}

// True if the record's action is one that changes shares or their cost.
pub fn names_trade(record: Record) -> Bool {
  record.get('N') is some(name) and verb_of(name.lower_ascii()) is not :cash_only | :unknown
}

fn required(record: Record, letter: u8, what: Str) -> Str {
  record.get(letter) else fail Unusable { why: "it has no {what}" }
}

fn unreadable(what: Str, text: Str) -> Unusable {
  Unusable { why: "its {what}, \"{text}\", can't be read" }
}

// A field that's missing is zero.
fn number_in(record: Record, letter: u8, what: Str) -> Number {
  text = record.get(letter) else return Number.whole(0)
  numbers.read(text) else fail unreadable(what, text)
}

fn shares_of(quantity: Number) -> Shares {
  if quantity.is_negative() { fail Unusable { why: "its number of shares is negative" } }
  shares = quantity.to_shares() else fail Unusable { why: "its number of shares is too large" }
  if shares == 0 { fail Unusable { why: "it has no number of shares" } }
  shares
}

// Some programs write money that goes out as negative.
fn total_of(record: Record) -> Number {
  total = number_in(record, 'T', "total").abs()
  if total.is_zero() { number_in(record, 'U', "total").abs() } else { total }
}

fn amount_returned(record: Record) -> Money {
  amount = total_of(record).to_money() else fail Unusable { why: "its total is too large" }
  if amount == 0 { fail Unusable { why: "it has no total" } }
  amount
}

// The total is what she really paid, and includes the commission. The price is often rounded, so
// it's only used where there's no total.
fn cost_of(record: Record, quantity: Number) -> Money {
  var cost = total_of(record)
  if cost.is_zero() {
    price = number_in(record, 'I', "price").abs()
    if price.is_zero() { fail Unusable { why: "it has no total and no price" } }
    cost = price.times(quantity).plus(number_in(record, 'O', "commission").abs())
  }

  cost.to_money() else fail Unusable { why: "its cost is too large" }
}

// Shares whose cost can't be told are still held, so they're kept and flagged.
fn lot_of(record: Record, date: Date, origin: Origin, edit flags: List<Flag>) -> Lot {
  quantity = number_in(record, 'Q', "number of shares")
  shares = shares_of(quantity)
  purchase = Purchase { line: record.line, date, origin, is_cost_known: true }
  cost = cost_of(record, quantity) catch e {
    // Shares that arrive may yet get their cost from the place they left.
    if origin is not :added {
      flags.push(Flag {
        line: record.line,
        message: "The cost of this purchase is unknown: {e.why}.",
      })
    }

    return Lot { purchase: Purchase { ..purchase, is_cost_known: false }, shares, cost: 0 }
  }

  Lot { purchase, shares, cost }
}

// Some programs write shares that go out as negative.
fn outgoing_shares(record: Record) -> Shares {
  shares_of(number_in(record, 'Q', "number of shares").abs())
}

fn ratio_of(record: Record, style: SplitStyle?, edit flags: List<Flag>) -> Ratio {
  // If a split would add shares as it's plainly written, it adds some or the user is asked.
  claim if succeeds
      and style is none
      and record.get('Q') is some(written)
      and numbers.read_split(written, :plain) is some(meant)
      and meant.after > meant.before {
    result.after > result.before or flags.any(flag => flag.line == record.line)
  }

  text = required(record, 'Q', "ratio")
  ratio = numbers.read_split(text, style else :quicken) else fail unreadable("ratio", text)

  // Q2 is a rare 1 for 5 from Quicken, but a common 2 for 1 from a program that writes it plainly.
  // Q10 is no split at all, or 10 for 1.
  if style is none
      and ratio.after <= ratio.before
      and numbers.read_split(text, :plain) is some(plain)
      and plain.after > plain.before {
    message = "This split was read as {ratio.after} for {ratio.before}, as Quicken writes it. "
      + "If it was {plain.after} for {plain.before}, add --splits plain. If not, add --splits quicken."
    flags.push(Flag { line: record.line, message })
  }

  ratio
}

fn check_whole(record: Record) {
  if not record.is_finished {
    fail Unusable { why: "it doesn't end in ^, so it may be cut short" }
  }

  for letter in "DNYQITO".bytes {
    if record.fields.count(field => field.letter == letter) > 1 {
      fail Unusable { why: "it has more than one {Char(letter)} line, so a ^ may be missing" }
    }
  }

  // Other lines in lower case are passed over, since they may be the rest of a memo.
  if record.fields.any(field => field.letter == 'q' and numbers.read(field.value) is not none) {
    fail Unusable { why: "it has a number of shares after a small q" }
  }
}

// A record with no action may have lost it, unless it has a date and no sign of any shares.
fn is_plain_cash(record: Record) -> Bool {
  record.get('D') is not none
    and record.get('N') is none
    and record.get('Y') is none
    and record.get('Q') is none
}

// Some programs write Q0 in every record.
fn gives_shares(record: Record) -> Bool {
  text = record.get('Q') else return false
  quantity = numbers.read(text) else return true
  not quantity.is_zero()
}

// True if the record is whole, is only about cash, and gives no number of shares but zero.
pub spec fn is_harmless(record: Record) -> Bool {
  record.is_finished
    and record.fields.count(field => field.letter == 'N') <= 1
    and (if record.get('Q') is some(text) { numbers.read(text)?.is_zero() == true } else { true })
    and if record.get('N') is some(name) {
      verb_of(name.lower_ascii()) is :cash_only
    } else {
      record.get('Y') is none and record.get('Q') is none
    }
}

// True if the entry, and any lot that it brings, has the record's line and its date in this order.
pub spec fn Entry.is_from(self, record: Record, order: dates.Order) -> Bool {
  @line == record.line
    and record.get('D') is some(written)
    and dates.read(written, order) == @date
    and if @action is :buy(lot) | :arrive(lot) {
      lot.purchase.line == @line and lot.purchase.date == @date
    } else {
      true
    }
}

// Returns none for a record that leaves the shares and their cost as they are.
pub fn read(record: Record, account: Str, dialect: Dialect, edit flags: List<Flag>) -> Entry? {
  claim if succeeds and result is none { is_harmless(record) }
  claim if succeeds and result is some(entry) { entry.is_from(record, dialect.order) }
  claim (old flags).is_prefix_of(flags)

  check_whole(record)
  if is_plain_cash(record) { return none }
  name = required(record, 'N', "action")
  verb = verb_of(name.lower_ascii())
  if verb is :cash_only | :return_capital and gives_shares(record) {
    fail Unusable { why: "its action is only about cash, but it gives a number of shares" }
  }

  if verb is :cash_only { return none }
  security = required(record, 'Y', "security")
  written = required(record, 'D', "date")
  date = dates.read(written, dialect.order)
    else fail Unusable { why: "its date, \"{written}\", can't be read as {dialect.order.label}" }
  action: Action = match verb {
    :buy => :buy(lot_of(record, date, :bought, edit flags))
    :reinvest => :buy(lot_of(record, date, :reinvested, edit flags))
    :arrive => :arrive(lot_of(record, date, :added, edit flags))
    :sell => :sell(outgoing_shares(record))
    :leave => :leave(outgoing_shares(record))
    :split => :split(ratio_of(record, dialect.splits, edit flags))
    :return_capital => :return_capital(amount_returned(record))
    :unknown => fail Unusable { why: "this program doesn't follow the action \"{name}\"" }
    :cash_only => never
  }

  is_negative = record.get('Q') is some(quantity) and quantity.starts_with("-")
  Entry { line: record.line, date, place: Place { account, security }, action, is_negative }
}
