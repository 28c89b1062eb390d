// Lemmas that follow a value through several steps of arithmetic. In each, `x` is `a` / `b`, and
// `y` is `c` / `d`.
part of fraction

// A fraction compares with `c` / `d` as any ratio that it equals does.
pub proof fn compares_as(x: Fraction, a: Int, b: Int, c: Int, d: Int) {
  require x.is_ratio(a, b)
  claim (c * x.bottom() <= x.top() * d) == (c * b <= a * d)
  claim (c * x.bottom() >= x.top() * d) == (c * b >= a * d)

  prove (c * x.bottom() - x.top() * d) * b == (c * b - a * d) * x.bottom()
}

pub proof fn same_ratio(x: Fraction, a: Int, b: Int, c: Int, d: Int) {
  require x.is_ratio(a, b), d > 0, a * d == c * b
  claim x.is_ratio(c, d)

  compares_as(x, a, b, c, d)
}

pub proof fn order_is_transitive(x: Fraction, y: Fraction, z: Fraction) {
  require x.is_at_most(y), y.is_at_most(z)
  claim x.is_at_most(z)

  prove x.top() * y.bottom() * z.bottom() <= y.top() * x.bottom() * z.bottom()
  prove y.top() * z.bottom() * x.bottom() <= z.top() * y.bottom() * x.bottom()
}

pub proof fn adds(total: Fraction, y: Fraction, x: Fraction, a: Int, b: Int) {
  require x.is_ratio(a, b), total.is_sum(y, x)
  claim total.is_ratio(y.top() * b + a * y.bottom(), y.bottom() * b)

  same_ratio(
    total,
    y.top() * x.bottom() + x.top() * y.bottom(),
    y.bottom() * x.bottom(),
    y.top() * b + a * y.bottom(),
    y.bottom() * b,
  )
}

// `product` is `x` times `c` / `d`.
pub proof fn multiplies(product: Fraction, x: Fraction, a: Int, b: Int, c: Int, d: Int) {
  require x.is_ratio(a, b), product.is_ratio(x.top() * c, x.bottom() * d), d > 0
  claim product.is_ratio(a * c, b * d)

  same_ratio(product, x.top() * c, x.bottom() * d, a * c, b * d)
}
