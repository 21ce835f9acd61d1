// Which records are paired as a move, and what's flagged about one.
import ../flags { Flag }
import ../replayed { after_two_purchases, replayed }

test "a renaming keeps each purchase's date and cost" {
  outcome = after_two_purchases([
    "D1/2/99|NShrsIn|YNew|Q150",
    "D1/2/99|NShrsOut|YOld|Q150",
    "D1/3/99|NSell|YNew|Q10",
  ])
  expect outcome.lots() == ["New 1996-01-02 90 900.00", "New 1997-01-02 50 900.00"]
  expect outcome.changes[0].description == "150 Old became 150 New, at the same cost of 1,900.00"
  expect outcome.flags.is_empty()
}

test "a renaming of too many shares, or at another cost, is flagged" {
  outcome = after_two_purchases(["D1/2/99|NShrsOut|YOld|Q160", "D1/2/99|NShrsIn|YNew|Q160|T5000"])
  expect outcome.lots() == ["New 1996-01-02 100 1000.00", "New 1997-01-02 50 900.00"]
  expect outcome.messages() == [
    "1999-01-02, Old: 160 moved, but the history shows only 150. No purchase was invented for the missing 10.",
    "1999-01-02, New: these shares keep the cost of 1,900.00 that they had as Old, though the file gives another here.",
  ]
}

test "a merger is only a guess if none of its arrivals gives a cost" {
  day: List<Text> = ["D1/2/99|NShrsOut|YOld|Q150", "D1/2/99|NShrsIn|YNew|Q25"]
  guessed = after_two_purchases(day + ["D1/2/99|NShrsIn|YNew|Q50|{each("M", "T0", "T12,50")}"])
  expect guessed.flags is [Flag { line: some(18), message }] and message.contains("a guess")

  costed = after_two_purchases(day + ["D1/2/99|NShrsIn|YNew|Q50|{each("T1900", "U1900", "I38")}"])
  expect costed.flags.is_empty() and costed.lots() == guessed.lots()
}

test "two names that are joined aren't a merger" {
  outcome = replayed(
    ["D1/2/96|NBuy|YOld|Q9|T9", "D1/2/99|NShrsOut|YOld|Q9", "D1/2/99|NShrsIn|YNew|Q4"],
    renames: ["Old=New"],
  )
  expect outcome.lots() == ["New 1996-01-02 4 9.00"] and outcome.flags.is_empty()
}

test "a fee and a gift on one day aren't a merger" {
  outcome = after_two_purchases(["D1/2/99|NShrsOut|YOld|Q1", "D1/2/99|NShrsIn|YGift|Q20|T60"])
  expect outcome.lots()
    == ["Old 1996-01-02 99 990.00", "Old 1997-01-02 50 900.00", "Gift 1999-01-02 20 60.00"]
  expect outcome.flags.size == 1
}

test "two fees with a sale between, and a gift, aren't a merger" {
  outcome = after_two_purchases([
    "D1/2/99|NShrsOut|YOld|Q1",
    "D1/2/99|NSell|YOld|Q100",
    "D1/2/99|NShrsOut|YOld|Q2",
    "D1/2/99|NShrsIn|YGift|Q20|T60",
  ])
  expect outcome.lots() == ["Old 1997-01-02 47 846.00", "Gift 1999-01-02 20 60.00"]
  expect outcome.descriptions() == ["1 Old removed", "2 Old removed"] and outcome.flags.size == 1
}

test "shares that could have become either of two aren't paired" {
  outcome = after_two_purchases([
    "D1/2/99|NShrsOut|YOld|Q150",
    "D1/2/99|NShrsIn|YB|Q150",
    "D1/2/99|NShrsIn|YC|Q150",
  ])
  expect outcome.changes.map(change => change.description) == ["150 Old removed"]
  expect outcome.flags.size == 2
}

type Account = ira | joint | trust

// With so few accounts and numbers, one transfer's departure often looks like another's arrival.
data Transfer { from: Account, to: Account, is_small: Bool }
type Transfers = List<Transfer> where it.size <= 5

test "each security that's transferred keeps its date and cost, whatever else moves that day" (
  transfers: Transfers,
) {
  var records: List<Text> = ["D1/2/90|NDiv"], expected = List<Text>()
  for index, transfer in transfers {
    shares = if transfer.is_small { 50 } else { 100 }
    fields = "YFund {index}|Q{shares}"
    records.append([
      "!Account|N{transfer.from.name}",
      "!Type:Invst|D1/2/9{index}|NBuy|{fields}|T70{index}",
      "D1/2/99|NShrsOut|{fields}",
      "!Account|N{transfer.to.name}",
      "!Type:Invst|D1/2/99|NShrsIn|{fields}",
    ])
    expected.push("Fund {index} in {transfer.to.name} 199{index}-01-02 {shares} 70{index}.00")
  }

  outcome = replayed(records)
  expect outcome.lots().sorted() == expected and outcome.flags.is_empty()
}
