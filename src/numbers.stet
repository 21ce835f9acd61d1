// Numbers as QIF files write them: 1,234.50, 12 3/8, and the ratios of splits.
import big { Integer }
import ./amounts { Billionths, Cents, Money, Positive, Ratio, Shares }

// An exact fraction. It's only rounded when it becomes money or shares.
pub type Number { numerator: Integer, denominator: Integer }

pub fn Number.whole(n: Int) -> Number {
  Number { numerator: Integer.from_int(n), denominator: Integer.from_int(1) }
}

pub fn Number.is_zero(self) -> Bool { @numerator.is_zero() }
pub fn Number.is_negative(self) -> Bool { @numerator.negative }
pub fn Number.abs(self) -> Number { Number { ..self, numerator: @numerator.abs() } }

pub fn Number.plus(self, other: Number) -> Number {
  Number {
    numerator: @numerator.mul(other.denominator).add(other.numerator.mul(@denominator)),
    denominator: @denominator.mul(other.denominator),
  }
}

pub fn Number.times(self, other: Number) -> Number {
  Number {
    numerator: @numerator.mul(other.numerator),
    denominator: @denominator.mul(other.denominator),
  }
}

fn Number.to_units(self, units_in_one: Int) -> Int? {
  rounded = @numerator.mul_int(units_in_one).div_rounded(@denominator, :half_up)
    else panic("no denominator is zero")
  rounded.to_int()
}

// These two return none for a number that's negative or too large.
pub fn Number.to_money(self) -> Money? { Money.of(Cents.units(try @to_units(100))) }

pub fn Number.to_shares(self) -> Shares? {
  Shares.of(Billionths.units(try @to_units(1_000_000_000)))
}

fn read_digits(text: Str) -> Integer? { (try big.Nat.parse_decimal(text)).to_integer() }

// Commas have to mark thousands, so that 12,50 is refused and not read as 1250.
fn without_commas(text: Str) -> Text? {
  groups = text.split(',').list()
  if groups.size > 1 {
    if not (1 <= groups[0].size <= 3) or groups[0].starts_with("0") { return none }
    if groups[1..].any(group => group.size != 3) { return none }
  }

  groups.join("")
}

fn read_decimal(text: Str) -> Number? {
  (whole, after_point) = text.cut('.')
  places = after_point else ""
  numerator = try read_digits("{try without_commas(whole)}{places}")
  Number { numerator, denominator: Integer.from_int(10).pow(places.size) }
}

// Reads 3/8, 12 3/8 or 12-3/8.
fn read_fraction(above: Str, below: Str) -> Number? {
  denominator = try read_digits(below.trim())
  if denominator.is_zero() { return none }
  match above.replace("-", " ").words().list() {
    [top] => Number { numerator: try read_digits(top), denominator }
    [whole, top] => {
      part = Number { numerator: try read_digits(top), denominator }
      (try read_decimal(whole)).plus(part)
    }
    else => none
  }
}

pub fn read(text: Str) -> Number? {
  is_negative = text.starts_with("-")
  unsigned = text.trim_prefix(if is_negative { "-" } else { "+" }).trim_prefix("$")
  (above, slashed) = unsigned.cut('/')
  size = try if slashed is some(below) { read_fraction(above, below) } else { read_decimal(above) }
  if is_negative { size.times(Number.whole(-1)) } else { size }
}

// What a split's quantity is for a split that changes nothing.
pub table SplitStyle | unchanged: Int {
  quicken            | 10
  plain              | 1
}

// Returns `after` for `before` in lowest terms, or none unless both are positive.
fn ratio_of(after: Number, before: Number) -> Ratio? {
  if after.numerator.sign() <= 0 or before.numerator.sign() <= 0 { return none }
  top = after.numerator.mul(before.denominator).magnitude
  bottom = before.numerator.mul(after.denominator).magnitude
  common = top.gcd(bottom)
  Ratio { after: try divided(top, common), before: try divided(bottom, common) }
}

fn divided(number: big.Nat, factor: big.Nat) -> Positive? {
  division = number.div_rem(factor) else panic("no factor is zero")
  Positive.of(try division.quotient.to_integer().to_int())
}

// A 4-for-3 split is written as 13.333, and taken at its word would turn 300 shares into 399.99.
// This finds the simple ratio that such a decimal was cut from: one whose terms are at most ten, or
// one for any whole number, that differs by less than the last digit.
fn simple_ratio(written: Number, style: SplitStyle) -> Ratio? {
  digits = try written.numerator.to_int()
  scale = try written.denominator.mul_int(style.unchanged).to_int()

  // A short decimal, such as the 11.1 of an 11% stock dividend, means just what it says.
  if digits < 100 or scale < 1000 { return none }
  var candidates = List<Ratio>()
  for before in 1..=10 {
    for after in 1..=10 { candidates.push(Ratio { after, before }) }
  }

  nearest = scale.mul_div(1, digits, :half_up) else panic("a quotient is no larger")
  if nearest > 10 { candidates.push(Ratio { after: 1, before: nearest }) }
  candidates.first_where(ratio => {
    -i128(ratio.before) < i128(digits) * ratio.before - i128(scale) * ratio.after < ratio.before
  })
}

// Reads a split's quantity. One with two terms, such as 3:2 or 3/2, is the same in either style.
pub fn read_split(text: Str, style: SplitStyle) -> Ratio? {
  (first, second) = text.cut(if text.has(' ') or text.has(':') { ':' } else { '/' })
  written = try read(first.trim())
  if second is some(before) { return ratio_of(written, try read(before.trim())) }
  if text.has('.') and simple_ratio(written, style) is some(simple) { return simple }
  ratio_of(written, Number.whole(style.unchanged))
}
