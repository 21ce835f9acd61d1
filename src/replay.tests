// Records that are followed one by one. Those in moves/ and replay/ test the rest.
import ./replayed { replayed }

test "purchases are followed through a dividend, a split and a sale" {
  outcome = replayed([
    "D1/2/96|NBuy|YA|Q100|I12 3/8|O30",
    "D6/1/97|NReinvDiv|YA|Q2.5|T40",
    "D1/2/98|NStkSplit|YA|Q20",
    "D1/2' 3|NSell|YA|Q150",
  ])
  expect outcome.lots() == ["A 1996-01-02 50 316.87", "A 1997-06-01 5 40.00"]
  expect outcome.changes[0].description == "A split 2 for 1: 102.5 became 205"
  expect outcome.flags.is_empty()
}

test "a sale of more than the history shows is flagged" {
  outcome = replayed([
    "D1/2/96|NBuy|YA|Q100|T1000",
    "D1/2/97|NSell|YA|Q150",
    "D1/2/97|NShrsOut|YB|Q1",
    "D1/3/97|NBuy|YA|Q10|T50",
  ])
  expect outcome.lots() == ["A 1997-01-03 10 50.00"]
  expect outcome.messages() == [
    "1997-01-02, A: 150 sold, but the history shows only 100. No purchase was invented for the missing 50.",
    "1997-01-02, B: 1 removed, but the history shows none. No purchase was invented for the missing 1.",
  ]
}

test "a purchase in '96 is older than one in '03" {
  outcome = replayed([
    "D1/25'96|NBuy|YA|Q100|T1000",
    "D1/25'03|NBuy|YA|Q100|T5000",
    "D1/25'05|NSell|YA|Q100",
  ])
  expect outcome.lots() == ["A 2003-01-25 100 5000.00"]
}

test "each account has its own shares" {
  outcome = replayed([
    "!Account|NIRA",
    "!Type:Invst|D1/2/96|NBuy|YA|Q10|T50",
    "!Account|NJoint",
    "!Type:Invst|D1/2/97|NBuy|YA|Q10|T80",
    "D1/2/98|NSell|YA|Q5",
  ])
  expect outcome.lots() == ["A in IRA 1996-01-02 10 50.00", "A in Joint 1997-01-02 5 40.00"]
}

test "a split of nothing, and shares from nowhere, are flagged" {
  expect replayed(["D1/2/96|NStkSplit|YA|Q20", "D1/2/97|NShrsIn|YA|Q10"]).messages() == [
    "1996-01-02, A: a split, but the history shows no shares to split.",
    "1997-01-02, A: 10 added with no purchase, so shown with this date and an unknown cost. If they came from another name or account, give both records the same date.",
  ]
}

test "a total that's too large names its line" {
  expect replayed(["D1/2/96|NBuy|YA|Q9000000000|T1", "D1/2/97|NStkSplit|YA|Q20"]) fails Overflow {
    line: 7,
  }
}
