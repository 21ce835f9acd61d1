// Which returns of capital are spin-offs, and their place in the day.
import ../replayed { after_two_purchases, replayed }

test "a purchase that can't be a spin-off keeps its own place in the day" {
  outcome = replayed([
    "D1/2/96|NBuy|YA|Q10|T50",
    "D1/2/96|NBuy|YB|Q10|T90",
    "D1/2/99|NStkSplit|YB|Q20",
    "D1/2/99|NBuy|YB|Q7|T60",
    "D1/2/99|NRtrnCap|YA|T60",
    "D1/2/99|NRtrnCap|YB|T9",
  ])
  expect outcome.lots() == ["A 1996-01-02 10 0.00", "B 1996-01-02 20 81.00", "B 1999-01-02 7 60.00"]
  expect outcome.messages() is [doubt, over]
    and doubt == "1999-01-02, A: {maybe_spin_off}"
    and over.contains("10.00 of it found no cost")
}

test "a parent with no shares, or a lot of unknown cost, spins nothing off" {
  before = each("D1/2/97|NSell|YOld|Q150", "D1/2/98|NBuy|YOld|Q1")
  outcome = after_two_purchases([before, "D1/2/99|NRtrnCap|YOld|T60", "D1/2/99|NBuy|YNew|Q7|T60"])
  expect outcome.lots().last() == "New 1999-01-02 7 60.00"
  expect outcome.messages().first() == "1999-01-02, Old: {maybe_spin_off}"
}

test "a day's returns are in the day's order, even in a list that runs newest first" {
  records: List<Text> = [
    "D1/2/96|NBuy|YA|Q10|T500",
    "D1/2/99|NBuy|YC|Q1|T20",
    "D1/2/99|NRtrnCap|YA|T60",
    "D1/2/99|NRtrnCap|YB|T20",
    "D1/2/99|NBuy|YB|Q7|I8|O4",
  ]
  outcome = replayed(if each(false, true) { records.reversed() } else { records })
  expect outcome.descriptions()
    == ["A spun off 7 B, with 60.00 of its cost", "B spun off 1 C, with 20.00 of its cost"]
  expect outcome.lots()
    == ["A 1996-01-02 10 440.00", "B 1996-01-02 7 40.00", "C 1996-01-02 1 20.00"]
}

test "a purchase under another name of the same security is no spin-off" {
  outcome = replayed(
    ["D1/2/96|NBuy|YOld|Q9|T90", "D1/2/99|NRtrnCap|YOld|T8", "D1/2/99|NBuy|YNew|Q4|T8"],
    renames: ["Old=New"],
  )
  expect outcome.lots() == ["New 1996-01-02 9 82.00", "New 1999-01-02 4 8.00"]
  expect outcome.flags.is_empty()
}

test "a spin-off of too many shares to count names its line" {
  expect after_two_purchases([
    "D1/2/98|NBuy|YNew|Q9000000000|T1",
    "D1/2/99|NRtrnCap|YOld|T60",
    "D1/2/99|NBuy|YNew|Q9000000000|T60",
  ]) fails Overflow { line: 19 }
}

test "a return that's reinvested matches nothing, even at 1.00 a share or with a twin" {
  own = each("D1/2/99|NBuy|YOld|Q7|T60", "D1/2/99|NBuyX|Yold|Q60|I1")
  twin = each("D1/2/99|NDiv", "D1/2/99|NRtrnCapX|YOld|T60", "D1/2/99|NBuy|YOld|Q8|T60")
  outcome =
    after_two_purchases([own, "D1/2/99|NRtrnCap|YOld|T60", twin, "D1/2/99|NBuy|YNew|Q7|T60"])
  expect outcome.lots().last() == "New 1999-01-02 7 60.00"
  expect outcome.flags.is_empty()
}

test "a ReinvDiv, or a Buy of another cost or day, doesn't reinvest a return" {
  own = each(
    "D1/2/99|NReinvDiv|YOld|Q7|T60",
    "D1/2/99|NBuy|YOld|Q7|T60.01",
    "D1/3/99|NBuy|YOld|Q7|T60",
  )
  outcome = after_two_purchases(["D1/2/99|NRtrnCap|YOld|T60", "D1/2/99|NBuy|YNew|Q7|T60", own])
  expect outcome.descriptions() == ["Old spun off 7 New, with 60.00 of its cost"]
}

test "a purchase under another name of the same security reinvests its return" {
  outcome = replayed(
    [
      "D1/2/96|NBuy|YOld|Q9|T90",
      "D1/2/99|NRtrnCap|YOld|T8",
      "D1/2/99|NBuy|YNew|Q4|T8",
      "D1/2/99|NBuy|YBell|Q3|T8",
    ],
    renames: ["Old=New"],
  )
  expect outcome.lots()
    == ["New 1996-01-02 9 82.00", "New 1999-01-02 4 8.00", "Bell 1999-01-02 3 8.00"]
  expect outcome.flags.is_empty()
}
