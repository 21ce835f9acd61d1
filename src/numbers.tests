fn shares(text: Str) -> Shares? { (try read(text)).to_shares() }

expect shares("1,234.5") == 1234.5
expect shares(".125") == 0.125
expect shares("100.") == 100
expect shares("$+5") is none
expect shares("+$5") == 5
expect shares("12 3/8") == 12.375
expect shares("12-3/8") == 12.375
expect shares("1,012 1/256") == 1012.00390625
expect shares("15/16") == 0.9375
expect shares("0.30000000000000000000000004") == 0.3
expect shares("-5") is none
expect shares("10,000,000,000") is none

test "what isn't plainly a number is refused" {
  text =
    each("", ".", "-", "12,50", "0,375", "1.234,50", "1 2", "1/0", "1/", "1 2 3/4", "1e3", "--1")
  expect read(text) is none
}

test "a fractional price is multiplied exactly, and rounded once" {
  price = read("10 1/3") else panic("that's a number")
  expect price.times(Number.whole(3_000_000)).to_money() == 31_000_000
  eighth = read("1/8") else panic("that's a number")
  expect eighth.to_money() == 0.13
}

test "shares read back as they're printed" (amount: Shares) {
  expect shares(amount.text().with_commas()) == amount
}

fn split(text: Str, style: SplitStyle = :quicken) -> (Int, Int)? {
  ratio = try read_split(text, style)
  (ratio.after, ratio.before)
}

expect split("20") == (2, 1)
expect split("20.000") == (2, 1)
expect split("15") == (3, 2)
expect split("1") == (1, 10)
expect split("10.5") == (21, 20)
expect split("10.25") == (41, 40)
expect split("13.333") == (4, 3)
expect split("13 1/3") == (4, 3)
expect split("6.67") == (2, 3)
expect split("3.3333333333333333") == (1, 3)
expect split("0.666666") == (1, 15)
expect split("3.3") == (33, 100)
expect split("3:2") == (3, 2)
expect split("3 : 2") == (3, 2)
expect split("3/2") == (3, 2)
expect split("2", :plain) == (2, 1)
expect split("1.11", :plain) == (111, 100)
expect split("1.3333", :plain) == (4, 3)
expect split(each("0", "-20", "-13.333", "1:0", "two")) is none
