// Reads one record, whose lines are written with | between them.
fn read_one(lines: Str, edit flags: List<Flag>) -> Entry? {
  sections = qif.read(lines.replace("|", "\n"))
  read(sections[0].records[0], "IRA", Dialect { order: :mdy, splits: none }, edit flags)
}

fn action(fields: Str) -> Action? {
  var flags = List<Flag>()
  entry = try read_one("D1/2/96|YAcme|{fields}|^", edit flags)
  expect flags.is_empty()
  entry.action
}

fn cost(fields: Str) -> Money? {
  :buy(lot) = try action("NBuy|{fields}") else return none
  lot.cost
}

expect cost("Q100|I12 3/8|O30|T1,267.51") == 1267.51
expect cost("Q100|I12 3/8|O30") == 1267.50
expect cost("Q100|I12 3/8|T0.00") == 1237.50
expect cost("Q100|Iabout 12|T-1,200") == 1200
expect cost("Q100|U1,200") == 1200
expect cost("Q3|I1/8") == 0.38

expect action("NReinvDiv|Q1.5|T30")
  is some(:buy(Lot { purchase: Purchase { origin: :reinvested, .. }, .. }))

expect action("NShrsIn|Q5")
  is some(:arrive(Lot { purchase: Purchase { is_cost_known: false, .. }, .. }))

expect action(each("NSell|Q5", "NSELLX|Q-5")) == :sell(5)
expect action("NShrsOut|Q5|MThe|quarterly fee") == :leave(5)
expect action("NShrsOut|Q5") == :leave(5)
expect action("NStkSplit|Q15") == :split(Ratio { after: 3, before: 2 })

test "every action that Quicken has for cash leaves the shares alone" {
  names = "Div DivX IntInc IntIncX MargInt MargIntX CGLong CGLongX CGMid CGMidX CGShort CGShortX "
    + "MiscInc MiscIncX MiscExp MiscExpX Reminder Reprice Cash XIn XOut ContribX WithdrwX"
  for name in names.words() { expect action("N{name}|T5") is none }

  var flags = List<Flag>()
  expect read_one("D1/2/96|T5|^", edit flags) is none
}

test "every other action is followed or refused" {
  for name in "Buy BuyX ReinvDiv ReinvInt ReinvLg ReinvMd ReinvSh".words() {
    expect action("N{name}|Q5|T9") is some(:buy(lot)) and lot.shares == 5 and lot.cost == 9
  }

  for name in "RtrnCap RtrnCapX ShtSell CvrShrt Grant Vest Exercise ExercisX Expire".words() {
    expect action("N{name}|Q5|T9") fails Unusable { .. }
  }
}

test "a purchase whose cost can't be told is kept and flagged" {
  var flags = List<Flag>()
  entry = read_one(
    "D1/2/96|NBuy|YAcme|Q5|{each("O10", "T12,50", "Ix", "T99999999999999999")}|^",
    edit flags,
  )
  expect entry?.action is some(:buy(lot)) and lot.shares == 5 and not lot.purchase.is_cost_known
  expect flags.size == 1
}

test "a split that could go either way is flagged" {
  var flags = List<Flag>()
  entry = read_one("D1/2/96|NStkSplit|YAcme|Q2|^", edit flags)
  expect entry?.action == :split(Ratio { after: 1, before: 5 })
  expect flags is [flag] and flag.message.contains("If it was 2 for 1, add --splits plain.")
  expect action("NStkSplit|{each("Q1", "Q1:5", "Q0.5")}") is some(:split(_))
}

test "a record that can't be followed says why" {
  (lines, why) = each(
    ("D1/2/96|NBuy|YAcme|Q10", "it doesn't end in ^, so it may be cut short"),
    ("D1/2/96|NDiv|D1/3/96|NBuy|^", "it has more than one D line, so a ^ may be missing"),
    ("D1/2/96|YAcme|Q10|^", "it has no action"),
    ("D1/2/96|YAcme|T5|^", "it has no action"),
    ("d1/2/96|nSell|yAcme|^", "it has no action"),
    ("D1/2/96|NDiv|d1/3/96|nBuy|yAcme|q10|^", "it has a number of shares after a small q"),
    ("D1/2/96|NBuy|Q10|^", "it has no security"),
    ("NBuy|YAcme|Q10|^", "it has no date"),
    ("D2/30/96|NBuy|YAcme|Q10|^", `its date, "2/30/96", can't be read as month/day/year`),
    ("D1/2/96|NBuy|YAcme|I5|T50|^", "it has no number of shares"),
    ("D1/2/96|NBuy|YAcme|Q-10|^", "its number of shares is negative"),
    ("D1/2/96|NSell|YAcme|Qall|^", `its number of shares, "all", can't be read`),
    ("D1/2/96|NSell|YAcme|Q99999999999|^", "its number of shares is too large"),
    ("D1/2/96|NStkSplit|YAcme|Q0|^", `its ratio, "0", can't be read`),
    ("D1/2/96|NShtSell|YAcme|Q5|^", `this program doesn't follow the action "ShtSell"`),
  )
  var flags = List<Flag>()
  expect read_one(lines, edit flags) fails Unusable { why }
}

test "a 10-for-1 split that's written plainly isn't taken for no split in silence" {
  var flags = List<Flag>()
  _ = read_one("D1/2/96|NStkSplit|YAcme|Q10|^", edit flags)
  expect flags is [flag] and flag.message.contains("If it was 10 for 1, add --splits plain.")
}

test "a cash record that gives a number of shares is refused, unless that's zero" {
  name = each("Div", "XIn", "MiscExp")
  expect action("N{name}|{each("Q5", "Q-0.25", "Qfive")}|T50") fails Unusable {
    why: "its action is only about cash, but it gives a number of shares",
  }

  expect action("N{name}|{each("Q", "Q0", "Q0.000")}|T50") is none
}

test "a minus sign on any amount of money is ignored" {
  name = each("Buy", "ReinvDiv", "ShrsIn")
  sign = each("", "-")
  others = "I{each("", "-")}12 3/8|O{each("", "-")}39.00"
  (total, paid) = each(("M", 1276_50), ("T{sign}1,300", 1300_00), ("U{sign}1,400", 1400_00))
  expect action("N{name}|Q100|{others}|{total}") is some(:buy(lot) | :arrive(lot))
    and lot.cost.units == paid
}

test "a return of capital's amount is T, or else U, whatever its sign" {
  name = each("RtrnCap", "RTRNCAPX")
  total = each("T45", "T-45.00", "U-45", "T45|U9", "T0|U45", "T44.995", "T45|Q0|I3|O2")
  expect action("N{name}|{total}") == :return_capital(45)
}

test "a return of capital that can't be followed says why" {
  (fields, why) = each(
    ("I5|O2", "it has no total"),
    ("T0.00|U0", "it has no total"),
    ("T0.004", "it has no total"),
    ("T12,50|U12.50", `its total, "12,50", can't be read`),
    ("T99999999999999999", "its total is too large"),
    ("Q5|T45", "its action is only about cash, but it gives a number of shares"),
    ("Qfive", "its action is only about cash, but it gives a number of shares"),
  )
  expect action("N{each("RtrnCap", "RtrnCapX")}|{fields}") fails Unusable { why }
}
