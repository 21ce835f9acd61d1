// Writes the table of what's still held, and what's needed to check it.
import printf
import unicode
import ./amounts { Money, Shares, money_text, shares_text }
import ./dates { Settled }
import ./flags { Flag }
import ./holding { Holding }
import ./ledger { Ledger, Place }
import ./replay { Outcome }
import ./totals { Totals }

fn dates_line(settled: Settled) -> Text {
  reading = "Dates are read as {settled.order.label}"
  match settled.reason {
    :chosen => "{reading}, as you asked."
    :shown_by(date) => "{reading}, because line {date.line} has {date.text}."
    :sequence => "{reading}, because only that puts the records in sequence."
    :no_difference => "Dates read the same with the month or the day first."
    :guess => "{reading}, which is a guess."
  }
}

// The size of the point and what follows it.
fn fraction_size(text: Str) -> Int { text.size - text.bytes.find_or_end('.') }

// Pads the number so that the points in its column line up.
fn shares_cell(shares: Shares, widest_fraction: Int) -> Text {
  text = shares_text(shares)
  text + " ".repeat(widest_fraction - fraction_size(text))
}

fn holding_rows(security: Str, held: Holding, widest_fraction: Int) -> List<List<Text>> {
  var rows = List<List<Text>>()
  for lot in held.lots {
    purchase = lot.purchase
    shares = shares_cell(lot.shares, widest_fraction)
    cost = if purchase.is_cost_known { money_text(lot.cost) } else { "unknown" }
    rows.push([security, "{purchase.date}", purchase.origin.label, shares, cost, "{purchase.line}"])
  }

  if held.lots.size > 1 {
    cost = if held.is_cost_known() { money_text(held.cost()) } else { "unknown" }
    rows.push([security, "total", "", shares_cell(held.shares, widest_fraction), cost])
  }

  rows
}

fn account_table(ledger: Ledger, places: [Place]) -> Text {
  var widest_fraction = 0
  for place in places {
    for lot in ledger.holdings[place].lots {
      widest_fraction = max(widest_fraction, fraction_size(shares_text(lot.shares)))
    }
  }

  var rows: List<List<Text>> = [["Security", "Date", "How", "Shares", "Cost", "Line"]]
  for index, place in places {
    if index > 0 { rows.push([]) }
    rows.append(holding_rows(place.security, ledger.holdings[place], widest_fraction))
  }

  unicode.format_table(rows, [:left, :left, :left, :right, :right, :right])
}

fn holdings(ledger: Ledger, only: Text?) -> Text {
  places = ledger.holdings.keys()
    .filter(place => only is none or only == place.account)
    .filter(place => not ledger.holdings[place].lots.is_empty())
    .sorted_by(place => place.table_order())
  if places.is_empty() {
    in_account = if only is some(name) and not name.is_empty() { " in {name}" } else { "" }
    return line("No shares are still held{in_account}.")
  }

  tables = places.chunks_by(place => place.account).map(group => {
    account = group[0].account
    title = if account.is_empty() { "Still held" } else { "Still held in {account}" }
    line(title) + account_table(ledger, group)
  })

  tables.join("\n")
}

fn totals_table(totals: Totals, remaining: Money) -> Text {
  rows: List<List<Text>> = [
    ["Cost sold or removed", money_text(totals.sold)],
    ["Cost remaining", money_text(remaining)],
    ["Cost paid", money_text(totals.paid)],
  ]
  var text = unicode.format_table(rows, [:left, :right])
  if totals.returned > 0 {
    text.add(
      "The cost sold or removed includes {money_text(totals.returned)} of capital returned.\n"
    )
  }

  transferred = money_text(totals.transferred.abs())
  if totals.transferred > 0 {
    text.add("The cost paid includes a net {transferred} transferred from other accounts.\n")
  } else if totals.transferred < 0 {
    text.add("The cost paid leaves out a net {transferred} transferred to other accounts.\n")
  }

  if totals.has_unknown_cost {
    text.add("These totals leave out the costs that are unknown.\n")
  }

  text
}

// Names come from the file, so they mustn't be able to send commands to the terminal.
fn line(text: Str) -> Text { printf.replace_control_chars(text) + "\n" }

fn flag_line(flag: Flag) -> Text {
  line(if flag.line is some(number) { "Line {number}: {flag.message}" } else { flag.message })
}

// The flags come last, where they're still on the screen after a long table. They're the whole
// file's, even if `only` names the one account to show.
pub fn write(settled: Settled, outcome: Outcome, only: Text?) -> Text {
  ledger = outcome.ledger
  var parts: List<Text> = [line(dates_line(settled)), holdings(ledger, only)]
  changes = outcome.changes.filter_map(change => {
    if only is some(account) and not change.accounts.has(account) { return none }
    line("{change.date}  {change.description}")
  })

  if not changes.is_empty() {
    parts.push("Splits, renamings and transfers\n" + changes.join(""))
  }

  parts.push(
    if only is some(account) {
      totals_table(ledger.totals_in(account), ledger.remaining_in(account))
    } else {
      totals_table(ledger.totals(), ledger.remaining())
    }
  )

  if not outcome.flags.is_empty() {
    flagged = outcome.flags.sorted_by(flag => flag.line else 0).map(flag_line)
    parts.push("FLAGGED: {flagged.size.with_noun("thing", "things")} to check\n" + flagged.join(""))
  }

  parts.join("\n")
}
