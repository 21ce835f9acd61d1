// Shares that arrive in a name or an account, and leave it on the same day.
import ../replayed { after_two_purchases, merged_and_transferred, out_of_turn, replayed }

test "a merger that's written lot by lot passes through, between the parts of a transfer" {
  lot_by_lot: List<Text> = [
    "D1/2/99|NShrsOut|YOld|Q50",
    "D1/2/99|NShrsIn|YNew|Q25|T500",
    "D1/2/99|NShrsOut|YNew|Q15",
  ]
  outcome = merged_and_transferred(["D1/2/99|NSell|YNew|Q40"] + lot_by_lot + lot_by_lot)
  expect outcome.lots() == ["New in From 1996-01-02 20 400.00", "New in To 1996-01-02 30 600.00"]
  expect outcome.flags.is_empty()
}

test "shares pass through a split, and a fee is taken from a merger's shares" {
  outcome = after_two_purchases([
    "D1/2/99|NShrsOut|YOld|Q150",
    "D1/2/99|NShrsIn|YNew|Q75|T1900",
    "D1/2/99|NStkSplit|YNew|Q20",
    "D1/2/99|NShrsOut|YNew|Q10",
  ])
  expect outcome.lots() == ["New 1996-01-02 90 900.00", "New 1997-01-02 50 900.00"]
  expect outcome.flags.is_empty()
}

test "shares can pass through another account and come back" {
  outcome = after_two_purchases([
    "D1/2/99|NShrsOut|YOld|Q150",
    "D1/2/99|NShrsIn|YOld|Q150",
    "!Account|NIRA",
    "!Type:Invst|D1/2/99|NShrsIn|YOld|Q150",
    "D1/2/99|NShrsOut|YOld|Q150",
  ])
  expect outcome.lots() == ["Old 1996-01-02 100 1000.00", "Old 1997-01-02 50 900.00"]
  expect outcome.changes.size == 2 and outcome.flags.is_empty()
}

test "shares that pass through, and could have become either of two, leave alone" {
  outcome = after_two_purchases([
    "D1/2/99|NShrsOut|YOld|Q150",
    "D1/2/99|NShrsIn|YB|Q150",
    "D1/2/99|NShrsOut|YB|Q150",
    "D1/2/99|NShrsIn|YC|Q150",
    "D1/2/99|NShrsIn|YD|Q150",
  ])
  expect outcome.descriptions()
    == ["150 Old became 150 B, at the same cost of 1,900.00", "150 B removed"]
  expect outcome.lots() == ["C 1999-01-02 150 0.00", "D 1999-01-02 150 0.00"]
  expect outcome.flags.size == 2
}

test "two gifts that pass through aren't taken for each other" {
  fee = each(2, 40)
  outcome = replayed([
    "D1/2/99|NShrsIn|YA|Q40|T400",
    "D1/2/99|NShrsOut|YA|Q{fee}",
    "D1/2/99|NShrsIn|YB|Q40|T800",
    "D1/2/99|NShrsOut|YB|Q{fee}",
  ])
  expect outcome.descriptions() == ["{fee} A removed", "{fee} B removed"]
  expect outcome.messages() is [a, b] and a.contains("A: 40 added") and b.contains("B: 40 added")
}

test "a split that's written as a ShrsIn and then a ShrsOut isn't confused by a gift beside it" {
  outcome = after_two_purchases([
    "D1/2/99|NShrsIn|YGift|Q40|T400",
    "D1/2/99|NShrsOut|YGift|Q40",
    "D1/2/99|NShrsIn|YOld|Q300",
    "D1/2/99|NShrsOut|YOld|Q150",
  ])
  expect outcome.lots() == ["Old 1996-01-02 200 1000.00", "Old 1997-01-02 100 900.00"]
  expect outcome.messages() is [only] and only.contains("Gift: 40 added")
}

test "shares pass through after a move that's out of turn" {
  outcome = replayed([
    "!Account|NTo",
    "!Type:Invst|D1/2/99|NShrsIn|YA|Q4",
    "D1/2/99|NShrsOut|YA|Q4",
    "D1/2/99|NShrsIn|YB|Q4",
    "!Account|NFrom",
    "!Type:Invst|D1/2/96|NBuy|YA|Q4|T50",
    "D1/2/99|NShrsOut|YA|Q2",
    "D1/2/99|NStkSplit|YA|Q20",
    "D1/2/99|NShrsOut|YA|Q2",
  ])
  expect outcome.lots() == ["B in To 1996-01-02 4 50.00"]
  expect outcome.messages().count(message => message.contains(out_of_turn)) == 1
}

test "what a short renaming does bring can still pass through, in a merger of all of it" {
  outcome = after_two_purchases([
    "D1/2/99|NShrsOut|YOld|Q160",
    "D1/2/99|NShrsIn|YB|Q160",
    "D1/2/99|NShrsOut|YB|Q150",
    "D1/2/99|NShrsIn|YC|Q75|T1900",
  ])
  expect outcome.lots() == ["C 1996-01-02 50 1000.00", "C 1997-01-02 25 900.00"]
  expect outcome.messages() is [only] and only.contains("160 moved")
}

test "a fee from a gift, and one from another holding, are listed in the day's order" {
  outcome = after_two_purchases([
    "D1/2/99|NShrsIn|YGift|Q40|T400",
    "D1/2/99|NShrsOut|YGift|Q2",
    "D1/2/99|NShrsOut|YOld|Q3",
  ])
  expect outcome.descriptions() == ["2 Gift removed", "3 Old removed"] and outcome.flags.size == 1
}
