import ./history
import ./samples { file }

fn replayed(records: [Text]) -> Outcome {
  run(history.read(file(records), history.Choices { order: :mdy }).entries)
}

fn Outcome.lots(self) -> List<Text> {
  var lines = List<Text>()
  for place, held in @ledger.holdings {
    for lot in held.lots {
      lines.push("{place.label()} {lot.purchase.date} {shares_text(lot.shares)} {lot.cost}")
    }
  }

  lines
}

fn Outcome.messages(self) -> List<Text> { @flags.map(flag => flag.message) }

test "purchases are followed through a dividend, a split and a sale" {
  outcome = replayed([
    "D1/2/96|NBuy|YA|Q100|I12 3/8|O30",
    "D6/1/97|NReinvDiv|YA|Q2.5|T40",
    "D1/2/98|NStkSplit|YA|Q20",
    "D1/2' 3|NSell|YA|Q150",
  ])
  expect outcome.lots() == ["A 1996-01-02 50 316.87", "A 1997-06-01 5 40.00"]
  expect outcome.changes[0].description == "A split 2 for 1: 102.5 became 205"
  expect outcome.flags.is_empty()
}

test "a sale of more than the history shows is flagged" {
  outcome = replayed([
    "D1/2/96|NBuy|YA|Q100|T1000",
    "D1/2/97|NSell|YA|Q150",
    "D1/2/97|NShrsOut|YB|Q1",
    "D1/3/97|NBuy|YA|Q10|T50",
  ])
  expect outcome.lots() == ["A 1997-01-03 10 50.00"]
  expect outcome.messages() == [
    "1997-01-02, A: 150 sold, but the history shows only 100. No purchase was invented for the missing 50.",
    "1997-01-02, B: 1 removed, but the history shows none. No purchase was invented for the missing 1.",
  ]
}

test "a sale waits for the same day's purchase" {
  outcome = replayed(["D1/2/96|NSell|YA|Q4", "D1/2/96|NBuy|YA|Q10|T50"])
  expect outcome.lots() == ["A 1996-01-02 6 30.00"] and outcome.flags.is_empty()
}

test "a trade stays on its side of the same day's split" {
  outcome = replayed([
    "D1/2/96|NBuy|YA|Q10|T50",
    "D1/2/96|NSell|YA|Q4",
    "D1/2/96|NStkSplit|YA|Q20",
    "D1/2/96|NBuy|YA|Q1|T3",
  ])
  expect outcome.lots() == ["A 1996-01-02 12 30.00", "A 1996-01-02 1 3.00"]
}

test "each account has its own shares" {
  outcome = replayed([
    "!Account|NIRA",
    "!Type:Invst|D1/2/96|NBuy|YA|Q10|T50",
    "!Account|NJoint",
    "!Type:Invst|D1/2/97|NBuy|YA|Q10|T80",
    "D1/2/98|NSell|YA|Q5",
  ])
  expect outcome.lots() == ["A in IRA 1996-01-02 10 50.00", "A in Joint 1997-01-02 5 40.00"]
}

test "a split of nothing, and shares from nowhere, are flagged" {
  expect replayed(["D1/2/96|NStkSplit|YA|Q20", "D1/2/97|NShrsIn|YA|Q10"]).messages() == [
    "1996-01-02, A: a split, but the history shows no shares to split.",
    "1997-01-02, A: 10 added with no purchase, so shown with this date and an unknown cost. If they came from another name or account, give both records the same date.",
  ]
}

test "a total that's too large names its line" {
  expect replayed(["D1/2/96|NBuy|YA|Q9000000000|T1", "D1/2/97|NStkSplit|YA|Q20"]) fails Overflow {
    line: 7,
  }
}

fn after_two_purchases(records: [Text]) -> Outcome {
  purchases: List<Text> = ["D1/2/96|NBuy|YOld|Q100|T1000", "D1/2/97|NBuy|YOld|Q50|T900"]
  replayed(purchases + records)
}

test "a renaming keeps each purchase's date and cost" {
  outcome = after_two_purchases([
    "D1/2/99|NShrsIn|YNew|Q150",
    "D1/2/99|NShrsOut|YOld|Q150",
    "D1/3/99|NSell|YNew|Q10",
  ])
  expect outcome.lots() == ["New 1996-01-02 90 900.00", "New 1997-01-02 50 900.00"]
  expect outcome.changes[0].description == "150 Old became 150 New, at the same cost of 1,900.00"
  expect outcome.flags.is_empty()
}

test "a merger may arrive lot by lot, after the sale of its odd fraction" {
  outcome = after_two_purchases([
    "D1/2/99|NSell|YNew|Q0.5",
    "D1/2/99|NShrsOut|YOld|Q150",
    "D1/2/99|NShrsIn|YNew|Q25|T1000",
    "D1/2/99|NShrsIn|YNew|Q12.5|T900",
  ])
  expect outcome.lots() == ["New 1996-01-02 24.5 980.00", "New 1997-01-02 12.5 900.00"]
  expect outcome.flags.is_empty()
}

test "a transfer comes between the day's records of both accounts" {
  outcome = replayed([
    "!Account|NTo",
    "!Type:Invst|D1/2/99|NShrsIn|YA|Q11",
    "D1/2/99|NStkSplit|YA|Q20",
    "!Account|NFrom",
    "!Type:Invst|D1/2/96|NBuy|YA|Q10|T50",
    "D1/2/99|NReinvDiv|YA|Q1|T7",
    "D1/2/99|NShrsOut|YA|Q11",
  ])
  expect outcome.lots() == ["A in To 1996-01-02 20 50.00", "A in To 1999-01-02 2 7.00"]

  // A split is judged by what was held as its day began, even if those shares then leave.
  expect outcome.messages() == [
    "1999-01-02, A in From: 10 held, but only another account records this split. If it applies here too, add a record of it.",
  ]
}

test "a renaming of too many shares, or at another cost, is flagged" {
  outcome = after_two_purchases(["D1/2/99|NShrsOut|YOld|Q160", "D1/2/99|NShrsIn|YNew|Q160|T5000"])
  expect outcome.lots() == ["New 1996-01-02 100 1000.00", "New 1997-01-02 50 900.00"]
  expect outcome.messages() == [
    "1999-01-02, Old: 160 moved, but the history shows only 150. No purchase was invented for the missing 10.",
    "1999-01-02, New: these shares keep the cost of 1,900.00 that they had as Old, though the file gives another here.",
  ]
}

test "a merger is only a guess if none of its arrivals gives a cost" {
  day: List<Text> = ["D1/2/99|NShrsOut|YOld|Q150", "D1/2/99|NShrsIn|YNew|Q25"]
  guessed = after_two_purchases(day + ["D1/2/99|NShrsIn|YNew|Q50|{each("M", "T0", "T12,50")}"])
  expect guessed.flags is [Flag { line: some(18), message }] and message.contains("a guess")

  costed = after_two_purchases(day + ["D1/2/99|NShrsIn|YNew|Q50|{each("T1900", "U1900", "I38")}"])
  expect costed.flags.is_empty() and costed.lots() == guessed.lots()
}

test "two names that are joined aren't a merger" {
  input = file(["D1/2/96|NBuy|YOld|Q9|T9", "D1/2/99|NShrsOut|YOld|Q9", "D1/2/99|NShrsIn|YNew|Q4"])
  outcome = run(history.read(input, history.Choices { order: :mdy, renames: ["Old=New"] }).entries)
  expect outcome.lots() == ["New 1996-01-02 4 9.00"] and outcome.flags.is_empty()
}

test "a fee and a gift on one day aren't a merger" {
  outcome = after_two_purchases(["D1/2/99|NShrsOut|YOld|Q1", "D1/2/99|NShrsIn|YGift|Q20|T60"])
  expect outcome.lots()
    == ["Old 1996-01-02 99 990.00", "Old 1997-01-02 50 900.00", "Gift 1999-01-02 20 60.00"]
  expect outcome.flags.size == 1
}

test "shares that could have become either of two aren't paired" {
  outcome = after_two_purchases([
    "D1/2/99|NShrsOut|YOld|Q150",
    "D1/2/99|NShrsIn|YB|Q150",
    "D1/2/99|NShrsIn|YC|Q150",
  ])
  expect outcome.changes.map(change => change.description) == ["150 Old removed"]
  expect outcome.flags.size == 2
}

// Old becomes 50 New, beside 40 newer ones, and some New are transferred on the same day.
fn merged_and_transferred(day: [Text]) -> Outcome {
  opening: List<Text> = [
    "!Account|NTo",
    "!Type:Invst|D1/2/99|NShrsIn|YNew|Q30",
    "!Account|NFrom",
    "!Type:Invst|D1/2/96|NBuy|YOld|Q100|T1000",
    "D1/2/97|NBuy|YNew|Q40|T700",
  ]
  replayed(opening + day)
}

const old_leaves = "D1/2/99|NShrsOut|YOld|Q100"
const new_arrives = "D1/2/99|NShrsIn|YNew|Q50"
const new_leaves = "D1/2/99|NShrsOut|YNew|Q30"
const guess = "1999-01-02, New in From: taken for a merger from Old, which is a guess. If that's wrong, give unrelated records different dates."

test "two moves on one day happen in the order that they're written" {
  merged_first = merged_and_transferred([old_leaves, new_arrives, new_leaves])
  expect merged_first.lots() == [
    "New in From 1996-01-02 20 400.00",
    "New in From 1997-01-02 40 700.00",
    "New in To 1996-01-02 30 600.00",
  ]
  merged_last = merged_and_transferred([new_leaves, old_leaves, new_arrives])
  expect merged_last.lots() == [
    "New in From 1996-01-02 50 1000.00",
    "New in From 1997-01-02 10 175.00",
    "New in To 1997-01-02 30 525.00",
  ]
  expect merged_first.messages() == [guess] and merged_last.messages() == [guess]
}

test "a split between two moves stays between them" {
  outcome =
    merged_and_transferred([old_leaves, new_arrives, "D1/2/99|NStkSplit|YNew|Q20", new_leaves])
  expect outcome.lots() == [
    "New in From 1996-01-02 70 700.00",
    "New in From 1997-01-02 80 700.00",
    "New in To 1996-01-02 30 300.00",
  ]
  expect outcome.messages() == [guess]
}

test "a move with a split between its parts is flagged" {
  part = "D1/2/99|NShrsOut|YNew|Q15"
  expect merged_and_transferred([part, "D1/2/99|NStkSplit|YNew|Q20", part]).messages()
    == ["1999-01-02, New in From: {out_of_turn}"]
}

test "two moves that each come before the other are flagged" {
  outcome = merged_and_transferred([
    "D1/2/99|NShrsOut|YOld|Q10",
    "D1/2/99|NShrsOut|YNew|Q7",
    "D1/2/99|NShrsIn|YNew|Q10",
    "D1/2/99|NShrsIn|YOld|Q7",
  ])
  expect outcome.messages().count(message => message.contains(out_of_turn)) == 1
}

test "a purchase in '96 is older than one in '03" {
  outcome = replayed([
    "D1/25'96|NBuy|YA|Q100|T1000",
    "D1/25'03|NBuy|YA|Q100|T5000",
    "D1/25'05|NSell|YA|Q100",
  ])
  expect outcome.lots() == ["A 2003-01-25 100 5000.00"]
}

test "a sale waits for the day's dividend, past another security's split" {
  outcome = replayed([
    "D1/2/96|NBuy|YA|Q100|T1000",
    "D1/2/96|NBuy|YB|Q1|T9",
    "D1/2/97|NSell|YA|Q105",
    "D1/2/97|NStkSplit|YB|Q20",
    "D1/2/97|NReinvDiv|YA|Q5|T50",
  ])
  expect outcome.lots() == ["B 1996-01-02 2 9.00"] and outcome.flags.is_empty()
}

table Trade | fields: Str {
  buy       | "NBuy|Q3|T10"
  sell      | "NSell|Q2"
  remove    | "NShrsOut|Q1"
  split     | "NStkSplit|Q2:3"
}

fn Outcome.about_acme(self) -> List<Text> {
  changes = @changes.map(change => change.description)
  (@lots() + changes + @messages()).filter(text => text.contains("Acme"))
}

test "what happens to a security doesn't depend on the day's trades in another" (
  day: List<(Trade, Bool)>,
) {
  var alone: List<Text> = ["D1/2/96|NBuy|YAcme|Q1|T7"], mixed = copy alone
  for (trade, is_acme) in day {
    record = "D1/2/97|{trade.fields}|Y{if is_acme { "Acme" } else { "Other" }}"
    mixed.push(record)
    if is_acme { alone.push(record) }
  }

  expect replayed(mixed).about_acme() == replayed(alone).about_acme()
}

test "a list that runs newest first still does if one record is out of place" {
  outcome = replayed([
    "D1/2/99|NDiv|T1",
    "D1/4/99|NDiv|T1",
    "D1/2/98|NBuy|YA|Q10|T50",
    "D1/2/98|NStkSplit|YA|Q20",
    "D1/2/96|NBuy|YA|Q100|T1000",
  ])
  expect outcome.lots() == ["A 1996-01-02 200 1000.00", "A 1998-01-02 10 50.00"]
}

type Account = ira | joint | trust

// With so few accounts and numbers, one transfer's departure often looks like another's arrival.
data Transfer { from: Account, to: Account, is_small: Bool }
type Transfers = List<Transfer> where it.size <= 5

test "each security that's transferred keeps its date and cost, whatever else moves that day" (
  transfers: Transfers,
) {
  var records: List<Text> = ["D1/2/90|NDiv"], expected = List<Text>()
  for index, transfer in transfers {
    shares = if transfer.is_small { 50 } else { 100 }
    fields = "YFund {index}|Q{shares}"
    records.append([
      "!Account|N{transfer.from.name}",
      "!Type:Invst|D1/2/9{index}|NBuy|{fields}|T70{index}",
      "D1/2/99|NShrsOut|{fields}",
      "!Account|N{transfer.to.name}",
      "!Type:Invst|D1/2/99|NShrsIn|{fields}",
    ])
    expected.push("Fund {index} in {transfer.to.name} 199{index}-01-02 {shares} 70{index}.00")
  }

  outcome = replayed(records)
  expect outcome.lots().sorted() == expected and outcome.flags.is_empty()
}

fn Outcome.descriptions(self) -> List<Text> { @changes.map(change => change.description) }

test "a purchase that can't be a spin-off keeps its own place in the day" {
  outcome = replayed([
    "D1/2/96|NBuy|YA|Q10|T50",
    "D1/2/96|NBuy|YB|Q10|T90",
    "D1/2/99|NStkSplit|YB|Q20",
    "D1/2/99|NBuy|YB|Q7|T60",
    "D1/2/99|NRtrnCap|YA|T60",
    "D1/2/99|NRtrnCap|YB|T9",
  ])
  expect outcome.lots() == ["A 1996-01-02 10 0.00", "B 1996-01-02 20 81.00", "B 1999-01-02 7 60.00"]
  expect outcome.messages() is [doubt, over]
    and doubt == "1999-01-02, A: {maybe_spin_off}"
    and over.contains("10.00 of it found no cost")
}

test "a parent with no shares, or a lot of unknown cost, spins nothing off" {
  before = each("D1/2/97|NSell|YOld|Q150", "D1/2/98|NBuy|YOld|Q1")
  outcome = after_two_purchases([before, "D1/2/99|NRtrnCap|YOld|T60", "D1/2/99|NBuy|YNew|Q7|T60"])
  expect outcome.lots().last() == "New 1999-01-02 7 60.00"
  expect outcome.messages().first() == "1999-01-02, Old: {maybe_spin_off}"
}

test "a day's returns are in the day's order, even in a list that runs newest first" {
  records: List<Text> = [
    "D1/2/96|NBuy|YA|Q10|T500",
    "D1/2/99|NBuy|YC|Q1|T20",
    "D1/2/99|NRtrnCap|YA|T60",
    "D1/2/99|NRtrnCap|YB|T20",
    "D1/2/99|NBuy|YB|Q7|I8|O4",
  ]
  outcome = replayed(if each(false, true) { records.reversed() } else { records })
  expect outcome.descriptions()
    == ["A spun off 7 B, with 60.00 of its cost", "B spun off 1 C, with 20.00 of its cost"]
  expect outcome.lots()
    == ["A 1996-01-02 10 440.00", "B 1996-01-02 7 40.00", "C 1996-01-02 1 20.00"]
}

test "a purchase under another name of the same security is no spin-off" {
  input = file(["D1/2/96|NBuy|YOld|Q9|T90", "D1/2/99|NRtrnCap|YOld|T8", "D1/2/99|NBuy|YNew|Q4|T8"])
  outcome = run(history.read(input, history.Choices { order: :mdy, renames: ["Old=New"] }).entries)
  expect outcome.lots() == ["New 1996-01-02 9 82.00", "New 1999-01-02 4 8.00"]
  expect outcome.flags.is_empty()
}

test "a spin-off of too many shares to count names its line" {
  expect after_two_purchases([
    "D1/2/98|NBuy|YNew|Q9000000000|T1",
    "D1/2/99|NRtrnCap|YOld|T60",
    "D1/2/99|NBuy|YNew|Q9000000000|T60",
  ]) fails Overflow { line: 19 }
}

test "a return that's reinvested matches nothing, even at 1.00 a share or with a twin" {
  own = each("D1/2/99|NBuy|YOld|Q7|T60", "D1/2/99|NBuyX|Yold|Q60|I1")
  twin = each("D1/2/99|NDiv", "D1/2/99|NRtrnCapX|YOld|T60", "D1/2/99|NBuy|YOld|Q8|T60")
  outcome =
    after_two_purchases([own, "D1/2/99|NRtrnCap|YOld|T60", twin, "D1/2/99|NBuy|YNew|Q7|T60"])
  expect outcome.lots().last() == "New 1999-01-02 7 60.00"
  expect outcome.flags.is_empty()
}

test "a ReinvDiv, or a Buy of another cost or day, doesn't reinvest a return" {
  own = each(
    "D1/2/99|NReinvDiv|YOld|Q7|T60",
    "D1/2/99|NBuy|YOld|Q7|T60.01",
    "D1/3/99|NBuy|YOld|Q7|T60",
  )
  outcome = after_two_purchases(["D1/2/99|NRtrnCap|YOld|T60", "D1/2/99|NBuy|YNew|Q7|T60", own])
  expect outcome.descriptions() == ["Old spun off 7 New, with 60.00 of its cost"]
}

test "a purchase under another name of the same security reinvests its return" {
  input = file([
    "D1/2/96|NBuy|YOld|Q9|T90",
    "D1/2/99|NRtrnCap|YOld|T8",
    "D1/2/99|NBuy|YNew|Q4|T8",
    "D1/2/99|NBuy|YBell|Q3|T8",
  ])
  outcome = run(history.read(input, history.Choices { order: :mdy, renames: ["Old=New"] }).entries)
  expect outcome.lots()
    == ["New 1996-01-02 9 82.00", "New 1999-01-02 4 8.00", "Bell 1999-01-02 3 8.00"]
  expect outcome.flags.is_empty()
}

test "a move in parts is short where a part is, and is flagged once" {
  outcome = after_two_purchases([
    "D1/2/99|NShrsOut|YOld|Q160",
    "D1/2/99|NBuy|YOld|Q20|T600",
    "D1/2/99|NShrsOut|YOld|Q5",
    "D1/2/99|NShrsIn|YNew|Q165",
  ])
  expect outcome.lots() == [
    "Old 1999-01-02 15 450.00",
    "New 1996-01-02 100 1000.00",
    "New 1997-01-02 50 900.00",
    "New 1999-01-02 5 150.00",
  ]
  expect outcome.flags is [Flag { line: some(13), message }]
    and message.contains("165 moved, but the history shows only 155")
}

test "two fees with a sale between, and a gift, aren't a merger" {
  outcome = after_two_purchases([
    "D1/2/99|NShrsOut|YOld|Q1",
    "D1/2/99|NSell|YOld|Q100",
    "D1/2/99|NShrsOut|YOld|Q2",
    "D1/2/99|NShrsIn|YGift|Q20|T60",
  ])
  expect outcome.lots() == ["Old 1997-01-02 47 846.00", "Gift 1999-01-02 20 60.00"]
  expect outcome.descriptions() == ["1 Old removed", "2 Old removed"] and outcome.flags.size == 1
}

test "a move with a trade and a split between its parts is flagged" {
  part = "D1/2/99|NShrsOut|YNew|Q15"
  between: List<Text> = ["D1/2/99|NSell|YNew|Q1", "D1/2/99|NStkSplit|YNew|Q20"]
  expect merged_and_transferred([part] + between + [part]).messages()
    == ["1999-01-02, New in From: {out_of_turn}"]
}

test "a move in parts leaves nothing in transit, even if it's out of turn" {
  arrival = "D1/2/99|NShrsIn|YNew|Q25|T500"
  part = "D1/2/99|NShrsOut|YNew|Q15"
  outcome =
    merged_and_transferred([old_leaves, arrival, part, "D1/2/99|NSell|YNew|Q1", part, arrival])
  expect outcome.ledger.shares_at(Place { account: "To", security: "New" }) == 30
  expect outcome.ledger.shares_at(Place { account: "From", security: "New" }) == 59
  expect outcome.messages() == ["1999-01-02, New in From: {out_of_turn}"]
}

test "a merger that's written lot by lot passes through, between the parts of a transfer" {
  lot_by_lot: List<Text> = [
    "D1/2/99|NShrsOut|YOld|Q50",
    "D1/2/99|NShrsIn|YNew|Q25|T500",
    "D1/2/99|NShrsOut|YNew|Q15",
  ]
  outcome = merged_and_transferred(["D1/2/99|NSell|YNew|Q40"] + lot_by_lot + lot_by_lot)
  expect outcome.lots() == ["New in From 1996-01-02 20 400.00", "New in To 1996-01-02 30 600.00"]
  expect outcome.flags.is_empty()
}

test "shares pass through a split, and a fee is taken from a merger's shares" {
  outcome = after_two_purchases([
    "D1/2/99|NShrsOut|YOld|Q150",
    "D1/2/99|NShrsIn|YNew|Q75|T1900",
    "D1/2/99|NStkSplit|YNew|Q20",
    "D1/2/99|NShrsOut|YNew|Q10",
  ])
  expect outcome.lots() == ["New 1996-01-02 90 900.00", "New 1997-01-02 50 900.00"]
  expect outcome.flags.is_empty()
}

test "shares can pass through another account and come back" {
  outcome = after_two_purchases([
    "D1/2/99|NShrsOut|YOld|Q150",
    "D1/2/99|NShrsIn|YOld|Q150",
    "!Account|NIRA",
    "!Type:Invst|D1/2/99|NShrsIn|YOld|Q150",
    "D1/2/99|NShrsOut|YOld|Q150",
  ])
  expect outcome.lots() == ["Old 1996-01-02 100 1000.00", "Old 1997-01-02 50 900.00"]
  expect outcome.changes.size == 2 and outcome.flags.is_empty()
}

test "shares that pass through, and could have become either of two, leave alone" {
  outcome = after_two_purchases([
    "D1/2/99|NShrsOut|YOld|Q150",
    "D1/2/99|NShrsIn|YB|Q150",
    "D1/2/99|NShrsOut|YB|Q150",
    "D1/2/99|NShrsIn|YC|Q150",
    "D1/2/99|NShrsIn|YD|Q150",
  ])
  expect outcome.descriptions()
    == ["150 Old became 150 B, at the same cost of 1,900.00", "150 B removed"]
  expect outcome.lots() == ["C 1999-01-02 150 0.00", "D 1999-01-02 150 0.00"]
  expect outcome.flags.size == 2
}

test "two gifts that pass through aren't taken for each other" {
  fee = each(2, 40)
  outcome = replayed([
    "D1/2/99|NShrsIn|YA|Q40|T400",
    "D1/2/99|NShrsOut|YA|Q{fee}",
    "D1/2/99|NShrsIn|YB|Q40|T800",
    "D1/2/99|NShrsOut|YB|Q{fee}",
  ])
  expect outcome.descriptions() == ["{fee} A removed", "{fee} B removed"]
  expect outcome.messages() is [a, b] and a.contains("A: 40 added") and b.contains("B: 40 added")
}

test "a split that's written as a ShrsIn and then a ShrsOut isn't confused by a gift beside it" {
  outcome = after_two_purchases([
    "D1/2/99|NShrsIn|YGift|Q40|T400",
    "D1/2/99|NShrsOut|YGift|Q40",
    "D1/2/99|NShrsIn|YOld|Q300",
    "D1/2/99|NShrsOut|YOld|Q150",
  ])
  expect outcome.lots() == ["Old 1996-01-02 200 1000.00", "Old 1997-01-02 100 900.00"]
  expect outcome.messages() is [only] and only.contains("Gift: 40 added")
}

test "a purchase inside such a split comes after it, unless the ShrsOut needs it" {
  start: List<Text> = ["D1/2/96|NBuy|YA|Q10|T50", "D1/2/99|NShrsIn|YA|Q60", "D1/2/99|NBuy|YA|Q5|T9"]
  expect replayed(start + ["D1/2/99|NShrsOut|YA|Q10"]).lots()
    == ["A 1996-01-02 60 50.00", "A 1999-01-02 5 9.00"]
  needed = replayed(start + ["D1/2/99|NShrsOut|YA|Q15"])
  expect needed.lots() == ["A 1996-01-02 40 50.00", "A 1999-01-02 20 9.00"]
  expect needed.flags.is_empty()
}

test "shares pass through after a move that's out of turn" {
  outcome = replayed([
    "!Account|NTo",
    "!Type:Invst|D1/2/99|NShrsIn|YA|Q4",
    "D1/2/99|NShrsOut|YA|Q4",
    "D1/2/99|NShrsIn|YB|Q4",
    "!Account|NFrom",
    "!Type:Invst|D1/2/96|NBuy|YA|Q4|T50",
    "D1/2/99|NShrsOut|YA|Q2",
    "D1/2/99|NStkSplit|YA|Q20",
    "D1/2/99|NShrsOut|YA|Q2",
  ])
  expect outcome.lots() == ["B in To 1996-01-02 4 50.00"]
  expect outcome.messages().count(message => message.contains(out_of_turn)) == 1
}

test "a purchase that two parts cut arrives whole, though older shares pass through between" {
  outcome = merged_and_transferred([
    "D1/2/99|NSell|YNew|Q30",
    "D1/2/99|NShrsOut|YNew|Q4",
    old_leaves,
    "D1/2/99|NShrsIn|YNew|Q20|T1000",
    "D1/2/99|NShrsOut|YNew|Q26",
  ])
  expect outcome.lots() == ["New in To 1996-01-02 20 1000.00", "New in To 1997-01-02 10 175.00"]
  expect outcome.flags.is_empty()
}

test "two moves that each come before the other are flagged, if neither needs the other's shares" {
  outcome = replayed([
    "D1/2/96|NBuy|YA|Q2|T50",
    "D1/2/96|NBuy|YB|Q1|T70",
    "D1/2/99|NShrsIn|YA|Q1",
    "D1/2/99|NShrsOut|YA|Q1",
    "D1/2/99|NShrsIn|YB|Q1",
    "D1/2/99|NShrsOut|YB|Q1",
    "D1/2/99|NSell|YB|Q1",
    "D1/2/99|NShrsOut|YA|Q1",
    "D1/2/99|NShrsIn|YB|Q1",
  ])
  expect outcome.messages().any(message => message.contains(out_of_turn))
}

test "what a short renaming does bring can still pass through, in a merger of all of it" {
  outcome = after_two_purchases([
    "D1/2/99|NShrsOut|YOld|Q160",
    "D1/2/99|NShrsIn|YB|Q160",
    "D1/2/99|NShrsOut|YB|Q150",
    "D1/2/99|NShrsIn|YC|Q75|T1900",
  ])
  expect outcome.lots() == ["C 1996-01-02 50 1000.00", "C 1997-01-02 25 900.00"]
  expect outcome.messages() is [only] and only.contains("160 moved")
}

test "a fee from a gift, and one from another holding, are listed in the day's order" {
  outcome = after_two_purchases([
    "D1/2/99|NShrsIn|YGift|Q40|T400",
    "D1/2/99|NShrsOut|YGift|Q2",
    "D1/2/99|NShrsOut|YOld|Q3",
  ])
  expect outcome.descriptions() == ["2 Gift removed", "3 Old removed"] and outcome.flags.size == 1
}
