// The order of a day's trades, splits and moves.
import ../replayed {
  Replayed, after_two_purchases, merged_and_transferred, new_arrives, new_leaves, old_leaves,
  out_of_turn, replayed,
}

test "a sale waits for the same day's purchase" {
  outcome = replayed(["D1/2/96|NSell|YA|Q4", "D1/2/96|NBuy|YA|Q10|T50"])
  expect outcome.lots() == ["A 1996-01-02 6 30.00"] and outcome.flags.is_empty()
}

test "a sale waits for the day's dividend, past another security's split" {
  outcome = replayed([
    "D1/2/96|NBuy|YA|Q100|T1000",
    "D1/2/96|NBuy|YB|Q1|T9",
    "D1/2/97|NSell|YA|Q105",
    "D1/2/97|NStkSplit|YB|Q20",
    "D1/2/97|NReinvDiv|YA|Q5|T50",
  ])
  expect outcome.lots() == ["B 1996-01-02 2 9.00"] and outcome.flags.is_empty()
}

test "a trade stays on its side of the same day's split" {
  outcome = replayed([
    "D1/2/96|NBuy|YA|Q10|T50",
    "D1/2/96|NSell|YA|Q4",
    "D1/2/96|NStkSplit|YA|Q20",
    "D1/2/96|NBuy|YA|Q1|T3",
  ])
  expect outcome.lots() == ["A 1996-01-02 12 30.00", "A 1996-01-02 1 3.00"]
}

test "a list that runs newest first still does if one record is out of place" {
  outcome = replayed([
    "D1/2/99|NDiv|T1",
    "D1/4/99|NDiv|T1",
    "D1/2/98|NBuy|YA|Q10|T50",
    "D1/2/98|NStkSplit|YA|Q20",
    "D1/2/96|NBuy|YA|Q100|T1000",
  ])
  expect outcome.lots() == ["A 1996-01-02 200 1000.00", "A 1998-01-02 10 50.00"]
}

table Trade | fields: Str {
  buy       | "NBuy|Q3|T10"
  sell      | "NSell|Q2"
  remove    | "NShrsOut|Q1"
  split     | "NStkSplit|Q2:3"
}

fn about_acme(outcome: Replayed) -> List<Text> {
  changes = outcome.descriptions()
  (outcome.lots() + changes + outcome.messages()).filter(text => text.contains("Acme"))
}

test "what happens to a security doesn't depend on the day's trades in another" (
  day: List<(Trade, Bool)>,
) {
  var alone: List<Text> = ["D1/2/96|NBuy|YAcme|Q1|T7"], mixed = copy alone
  for (trade, is_acme) in day {
    record = "D1/2/97|{trade.fields}|Y{if is_acme { "Acme" } else { "Other" }}"
    mixed.push(record)
    if is_acme { alone.push(record) }
  }

  expect about_acme(replayed(mixed)) == about_acme(replayed(alone))
}

test "a merger may arrive lot by lot, after the sale of its odd fraction" {
  outcome = after_two_purchases([
    "D1/2/99|NSell|YNew|Q0.5",
    "D1/2/99|NShrsOut|YOld|Q150",
    "D1/2/99|NShrsIn|YNew|Q25|T1000",
    "D1/2/99|NShrsIn|YNew|Q12.5|T900",
  ])
  expect outcome.lots() == ["New 1996-01-02 24.5 980.00", "New 1997-01-02 12.5 900.00"]
  expect outcome.flags.is_empty()
}

test "a transfer comes between the day's records of both accounts" {
  outcome = replayed([
    "!Account|NTo",
    "!Type:Invst|D1/2/99|NShrsIn|YA|Q11",
    "D1/2/99|NStkSplit|YA|Q20",
    "!Account|NFrom",
    "!Type:Invst|D1/2/96|NBuy|YA|Q10|T50",
    "D1/2/99|NReinvDiv|YA|Q1|T7",
    "D1/2/99|NShrsOut|YA|Q11",
  ])
  expect outcome.lots() == ["A in To 1996-01-02 20 50.00", "A in To 1999-01-02 2 7.00"]

  // A split is judged by what was held as its day began, even if those shares then leave.
  expect outcome.messages() == [
    "1999-01-02, A in From: 10 held, but only another account records this split. If it applies here too, add a record of it.",
  ]
}

const guess = "1999-01-02, New in From: taken for a merger from Old, which is a guess. If that's wrong, give unrelated records different dates."

test "two moves on one day happen in the order that they're written" {
  merged_first = merged_and_transferred([old_leaves, new_arrives, new_leaves])
  expect merged_first.lots() == [
    "New in From 1996-01-02 20 400.00",
    "New in From 1997-01-02 40 700.00",
    "New in To 1996-01-02 30 600.00",
  ]
  merged_last = merged_and_transferred([new_leaves, old_leaves, new_arrives])
  expect merged_last.lots() == [
    "New in From 1996-01-02 50 1000.00",
    "New in From 1997-01-02 10 175.00",
    "New in To 1997-01-02 30 525.00",
  ]
  expect merged_first.messages() == [guess] and merged_last.messages() == [guess]
}

test "a split between two moves stays between them" {
  outcome =
    merged_and_transferred([old_leaves, new_arrives, "D1/2/99|NStkSplit|YNew|Q20", new_leaves])
  expect outcome.lots() == [
    "New in From 1996-01-02 70 700.00",
    "New in From 1997-01-02 80 700.00",
    "New in To 1996-01-02 30 300.00",
  ]
  expect outcome.messages() == [guess]
}

test "a move with a split between its parts is flagged" {
  part = "D1/2/99|NShrsOut|YNew|Q15"
  expect merged_and_transferred([part, "D1/2/99|NStkSplit|YNew|Q20", part]).messages()
    == ["1999-01-02, New in From: {out_of_turn}"]
}

test "two moves that each come before the other are flagged" {
  outcome = merged_and_transferred([
    "D1/2/99|NShrsOut|YOld|Q10",
    "D1/2/99|NShrsOut|YNew|Q7",
    "D1/2/99|NShrsIn|YNew|Q10",
    "D1/2/99|NShrsIn|YOld|Q7",
  ])
  expect outcome.messages().count(message => message.contains(out_of_turn)) == 1
}

test "two moves that each come before the other are flagged, if neither needs the other's shares" {
  outcome = replayed([
    "D1/2/96|NBuy|YA|Q2|T50",
    "D1/2/96|NBuy|YB|Q1|T70",
    "D1/2/99|NShrsIn|YA|Q1",
    "D1/2/99|NShrsOut|YA|Q1",
    "D1/2/99|NShrsIn|YB|Q1",
    "D1/2/99|NShrsOut|YB|Q1",
    "D1/2/99|NSell|YB|Q1",
    "D1/2/99|NShrsOut|YA|Q1",
    "D1/2/99|NShrsIn|YB|Q1",
  ])
  expect outcome.messages().any(message => message.contains(out_of_turn))
}
