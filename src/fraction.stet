// Exact fractions of any size. Nested splits multiply their denominators, which soon outgrow an
// Int.
part proofs/fraction

import big { Nat }

// A fraction that's 0 or more. It's kept in lowest terms, so `==` compares values.
pub type Fraction { numerator: Nat, denominator: Nat } where not denominator.is_zero()

// Claims are about these two whole numbers, so that they don't rest on the arithmetic below.
pub spec fn Fraction.top(self) -> Int {
  claim result >= 0

  @numerator.value()
}

pub spec fn Fraction.bottom(self) -> Int {
  claim result > 0

  @denominator.value()
}

// Says that this is exactly `top` divided by `bottom`.
pub spec fn Fraction.is_ratio(self, top: Int, bottom: Int) -> Bool {
  bottom > 0 and @top() * bottom == top * @bottom()
}

pub spec fn Fraction.is_sum(self, x: Fraction, y: Fraction) -> Bool {
  @is_ratio(x.top() * y.bottom() + y.top() * x.bottom(), x.bottom() * y.bottom())
}

pub spec fn Fraction.is_difference(self, x: Fraction, y: Fraction) -> Bool {
  @is_ratio(x.top() * y.bottom() - y.top() * x.bottom(), x.bottom() * y.bottom())
}

pub spec fn Fraction.is_product(self, x: Fraction, y: Fraction) -> Bool {
  @is_ratio(x.top() * y.top(), x.bottom() * y.bottom())
}

pub spec fn Fraction.is_quotient(self, x: Fraction, y: Fraction) -> Bool {
  @is_ratio(x.top() * y.bottom(), x.bottom() * y.top())
}

// Says that this is less than 1 away from `whole`.
pub spec fn Fraction.is_near(self, whole: Int) -> Bool {
  (whole - 1) * @bottom() < @top() < (whole + 1) * @bottom()
}

pub spec fn Fraction.is_within(self, limit: Int) -> Bool { @top() <= limit * @bottom() }

pub spec fn Fraction.is_at_most(self, other: Fraction) -> Bool {
  @top() * other.bottom() <= other.top() * @bottom()
}

pub fn Fraction.new(whole: Size) -> Fraction {
  claim result.top() == whole and result.bottom() == 1

  Fraction { numerator: Nat.from_u64(u64(whole)), denominator: Nat.from_u64(1) }
}

// Reads digits with an optional decimal point, such as "12" or "0.25".
pub fn Fraction.parse(text: Str) -> Fraction? {
  claim if result is some(number) {
    (whole, after_point) = text.bytes.cut('.')
    places = after_point else []
    number.is_ratio(value_of_digits(whole + places, 10), big.power(10, places.size))
  }

  (whole, after_point) = text.cut('.')
  if whole.is_empty() or after_point == "" { return none }
  places = after_point else ""
  reduced(try Nat.parse_decimal(whole + places), Nat.from_u64(10).pow(places.size))
}

fn divide(dividend: Nat, divisor: Nat) -> big.NatDivision {
  dividend.div_rem(divisor) else panic("a divisor isn't zero")
}

// Two numbers, as their greatest common divisor and what's left of each.
data Factored { common: Nat, first: Nat, second: Nat }

// This is most of the program's work. It's quick if either number is short, or if nearly all of
// them is common. So the arithmetic below cancels before it multiplies.
fn factor(first: Nat, second: Nat) -> Factored {
  claim result.common.value() > 0
  claim first.value() == result.first.value() * result.common.value()
  claim second.value() == result.second.value() * result.common.value()

  common = first.gcd(second)
  if common.to_u64() == 1 {
    return Factored { common, first: copy first, second: copy second }
  }

  (x, y) = (divide(first, common), divide(second, common))

  // The library's gcd isn't proved, so this is what shows that the values are kept.
  if not (x.remainder.is_zero() and y.remainder.is_zero()) { panic("a gcd divides both") }
  Factored { common, first: x.quotient, second: y.quotient }
}

fn reduced(numerator: Nat, denominator: Nat) -> Fraction {
  claim result.is_ratio(numerator.value(), denominator.value())

  parts = factor(numerator, denominator)
  Fraction { numerator: parts.first, denominator: parts.second }
}

// Divides the numerator of a sum or a difference by the least common multiple of its terms'
// denominators. The terms were in lowest terms, so only what those have in common can cancel.
fn over_both(numerator: Nat, bottoms: Factored) -> Fraction {
  claim result.is_ratio(
    numerator.value(),
    bottoms.common.value() * bottoms.first.value() * bottoms.second.value(),
  )

  part = reduced(numerator, bottoms.common)
  Fraction {
    numerator: part.numerator,
    denominator: part.denominator.mul(bottoms.first).mul(bottoms.second),
  }
}

pub fn Fraction.is_zero(self) -> Bool {
  claim result == (@top() == 0)

  @numerator.is_zero()
}

pub fn Fraction.is_whole(self) -> Bool { @denominator == Nat.from_u64(1) }

pub fn Fraction.is_below(self, other: Fraction) -> Bool {
  claim result == (@top() * other.bottom() < other.top() * @bottom())

  @numerator.mul(other.denominator).compare(other.numerator.mul(@denominator)) < 0
}

pub fn Fraction.plus(self, other: Fraction) -> Fraction {
  claim result.is_sum(self, other)

  if @is_zero() { return other }
  bottoms = factor(@denominator, other.denominator)
  over_both(@numerator.mul(bottoms.second).add(other.numerator.mul(bottoms.first)), bottoms)
}

pub fn sum(terms: [Fraction]) -> Fraction {
  var total = Fraction(0)
  for term in terms { total = total.plus(term) }
  total
}

pub fn Fraction.minus(self, other: Fraction) -> Fraction {
  claim result.is_difference(self, other)

  bottoms = factor(@denominator, other.denominator)
  difference = @numerator.mul(bottoms.second).checked_sub(other.numerator.mul(bottoms.first))
    else panic("a fraction isn't negative")
  over_both(difference, bottoms)
}

pub fn Fraction.times(self, other: Fraction) -> Fraction {
  claim result.is_product(self, other)

  (x, y) = (reduced(@numerator, other.denominator), reduced(other.numerator, @denominator))
  Fraction {
    numerator: x.numerator.mul(y.numerator),
    denominator: x.denominator.mul(y.denominator),
  }
}

pub fn Fraction.over(self, other: Fraction) -> Fraction {
  require not other.is_zero()
  claim result.is_quotient(self, other)

  @times(Fraction { numerator: other.denominator, denominator: other.numerator })
}

// Takes this as a percentage, and returns exactly that part of `whole`.
pub fn Fraction.percent_of(self, whole: Size) -> Fraction {
  claim every count: Size {
    (100 * count * @bottom() <= @top() * whole) == (count * result.bottom() <= result.top())
  }

  hundredths = @times(Fraction(whole))
  exact = hundredths.over(Fraction(100))
  prove every count: Size {
    (100 * count * @bottom() <= @top() * whole) == (count * exact.bottom() <= exact.top())
  } by {
    compares_as(hundredths, @top() * whole, @bottom(), 100 * count, 1)
    compares_as(exact, hundredths.top(), hundredths.bottom() * 100, count, 1)
  }

  exact
}

// Rounds down. This is for amounts of buckets, which are no larger than the table.
pub fn Fraction.floor(self) -> Size {
  claim result * @bottom() <= @top() < (result + 1) * @bottom()

  whole = divide(@numerator, @denominator).quotient.to_u64() else panic("an amount fits a table")
  Size(whole)
}

pub fn Fraction.ceiling(self) -> Size {
  claim (result - 1) * @bottom() < @top() <= result * @bottom()

  floor = @floor()
  if Fraction(floor).is_below(self) { floor + 1 } else { floor }
}

// Writes the number with at most `places` decimal places. If that isn't exact, it's rounded to the
// nearest and marked, as in "~0.667".
pub fn Fraction.decimal(self, places: Size) -> Text {
  scaled = divide(@numerator.mul(Nat.from_u64(10).pow(places)), @denominator)
  rounds_up = scaled.remainder.shl(1).compare(@denominator) >= 0
  nearest = if rounds_up { scaled.quotient.add(Nat.from_u64(1)) } else { scaled.quotient }
  digits = nearest.decimal().pad_start(places + 1, '0')
  point = digits.size - places
  text = "{digits[..point]}.{digits[point..]}"
  if scaled.remainder.is_zero() { without_trailing_zeros(text) } else { "~{text.trim_suffix(".")}" }
}

// Writes every digit of a number whose decimal ends, as a sum of parsed ones does. Its denominator
// is a product of 2s and 5s, so it needs fewer places than that has bits.
pub fn Fraction.full_decimal(self) -> Text { @decimal(@denominator.bit_length()) }

fn without_trailing_zeros(number: Str) -> Text {
  var text: Text = copy number
  while text.ends_with("0") { text.truncate(text.size - 1) }
  text.trim_suffix(".")
}

// Writes the exact value, as "3" or "1000/3".
pub Fraction is Shown {
  fn text(self) -> Text {
    if @is_whole() { "{@numerator}" } else { "{@numerator}/{@denominator}" }
  }
}
