fn ratio(numerator: Size, denominator: Size) -> Fraction {
  Fraction(numerator).over(Fraction(denominator))
}

type Positive = Int where 1 <= it <= 100_000

test "arithmetic agrees with whole numbers" (a: u16, b: Positive, c: u16, d: Positive) {
  x = ratio(a, b)
  y = ratio(c, d)
  expect x.plus(y) == ratio(a * d + c * b, b * d)
  expect x.plus(y).minus(y) == x
  expect x.times(y) == ratio(Int(a) * c, b * d)
  expect x.percent_of(d) == ratio(a * d, b * 100)
  expect x.is_below(y) == (a * d < c * b)
  expect x.floor() == a / b
  expect x.ceiling() == Int(a).ceil_div(b)
  expect x.is_whole() == (a % b == 0)
}

type Small = Int where 1 <= it <= 60

fn in_lowest_terms(top: Int, bottom: Int) -> Text {
  common = top.gcd(bottom)
  "{top / common}/{bottom / common}".trim_suffix("/1")
}

test "every answer is in lowest terms" (a: u8, b: Small, c: Small, d: Small) {
  (x, y) = (ratio(a, b), ratio(c, d))
  expect "{x.plus(y)}" == in_lowest_terms(a * d + c * b, b * d)
  expect "{x.plus(y).minus(y)}" == in_lowest_terms(a, b)
  expect "{x.times(y)}" == in_lowest_terms(a * c, b * d)
  expect "{x.over(y)}" == in_lowest_terms(a * d, b * c)
  expect "{x.minus(x)}" == "0"
}

test "a denominator can outgrow an Int" {
  var tiny = Fraction(1)
  for _ in 0..50 { tiny = tiny.over(Fraction(10)) }
  expect "{tiny}" == "1/1{"0".repeat(50)}"
  expect Fraction(1).minus(tiny).floor() == 0
}

test "decimals are read exactly" {
  expect Fraction.parse("12") == Fraction(12)
  expect Fraction.parse("0.250") == ratio(1, 4)
  expect Fraction.parse(each("", ".", "1.", ".5", "-1", "+1", "1.2.3", "1e3", "1 ")) is none
}

test "a decimal that isn't exact says so" {
  expect Fraction(100).decimal(3) == "100"
  expect Fraction(0).decimal(3) == "0"
  expect ratio(1, 8).decimal(3) == "0.125"
  expect ratio(1, 8).decimal(2) == "~0.13"
  expect ratio(2, 3).decimal(3) == "~0.667"
  expect ratio(99_999, 100_000).decimal(3) == "~1.000"
  expect "{ratio(2000, 6)}" == "1000/3"
}
