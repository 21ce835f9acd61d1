// Moves with trades between their records.
import ../flags { Flag }
import ../ledger { Place }
import ../replayed {
  after_two_purchases, merged_and_transferred, old_leaves, out_of_turn, replayed,
}

test "a move in parts is short where a part is, and is flagged once" {
  outcome = after_two_purchases([
    "D1/2/99|NShrsOut|YOld|Q160",
    "D1/2/99|NBuy|YOld|Q20|T600",
    "D1/2/99|NShrsOut|YOld|Q5",
    "D1/2/99|NShrsIn|YNew|Q165",
  ])
  expect outcome.lots() == [
    "Old 1999-01-02 15 450.00",
    "New 1996-01-02 100 1000.00",
    "New 1997-01-02 50 900.00",
    "New 1999-01-02 5 150.00",
  ]
  expect outcome.flags is [Flag { line: some(13), message }]
    and message.contains("165 moved, but the history shows only 155")
}

test "a move with a trade and a split between its parts is flagged" {
  part = "D1/2/99|NShrsOut|YNew|Q15"
  between: List<Text> = ["D1/2/99|NSell|YNew|Q1", "D1/2/99|NStkSplit|YNew|Q20"]
  expect merged_and_transferred([part] + between + [part]).messages()
    == ["1999-01-02, New in From: {out_of_turn}"]
}

test "a move in parts leaves nothing in transit, even if it's out of turn" {
  arrival = "D1/2/99|NShrsIn|YNew|Q25|T500"
  part = "D1/2/99|NShrsOut|YNew|Q15"
  outcome =
    merged_and_transferred([old_leaves, arrival, part, "D1/2/99|NSell|YNew|Q1", part, arrival])
  expect outcome.ledger.shares_at(Place { account: "To", security: "New" }) == 30
  expect outcome.ledger.shares_at(Place { account: "From", security: "New" }) == 59
  expect outcome.messages() == ["1999-01-02, New in From: {out_of_turn}"]
}

test "a purchase inside such a split comes after it, unless the ShrsOut needs it" {
  start: List<Text> = ["D1/2/96|NBuy|YA|Q10|T50", "D1/2/99|NShrsIn|YA|Q60", "D1/2/99|NBuy|YA|Q5|T9"]
  expect replayed(start + ["D1/2/99|NShrsOut|YA|Q10"]).lots()
    == ["A 1996-01-02 60 50.00", "A 1999-01-02 5 9.00"]
  needed = replayed(start + ["D1/2/99|NShrsOut|YA|Q15"])
  expect needed.lots() == ["A 1996-01-02 40 50.00", "A 1999-01-02 20 9.00"]
  expect needed.flags.is_empty()
}

test "a purchase that two parts cut arrives whole, though older shares pass through between" {
  outcome = merged_and_transferred([
    "D1/2/99|NSell|YNew|Q30",
    "D1/2/99|NShrsOut|YNew|Q4",
    old_leaves,
    "D1/2/99|NShrsIn|YNew|Q20|T1000",
    "D1/2/99|NShrsOut|YNew|Q26",
  ])
  expect outcome.lots() == ["New in To 1996-01-02 20 1000.00", "New in To 1997-01-02 10 175.00"]
  expect outcome.flags.is_empty()
}
