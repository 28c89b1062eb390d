// Lemmas that follow a value through several steps of arithmetic. In each, `x` is `a` / `b`.
part of fraction

// A fraction compares with `c` / `d` as any ratio that it equals does.
pub proof fn compares_as(x: Fraction, a: Int, b: Int, c: Int, d: Int) {
  require x.is_ratio(a, b)
  claim (c * x.bottom() <= x.top() * d) == (c * b <= a * d)
  claim (c * x.bottom() >= x.top() * d) == (c * b >= a * d)
}

pub proof fn adds(total: Fraction, y: Fraction, x: Fraction, a: Int, b: Int) {
  require x.is_ratio(a, b), total.is_sum(y, x)
  claim total.is_ratio(y.top() * b + a * y.bottom(), y.bottom() * b)
}

// `product` is `x` times `c` / `d`.
pub proof fn multiplies(product: Fraction, x: Fraction, a: Int, b: Int, c: Int, d: Int) {
  require x.is_ratio(a, b), product.is_ratio(x.top() * c, x.bottom() * d), d > 0
  claim product.is_ratio(a * c, b * d)
}
