// Measures the traffic that reaches one place, as it's poured at changing rates.
//
// Exact amounts can have thousands of digits when many rules share many clusters, and reducing them
// is most of the program's work. So a meter only adds up when its own rate changes.
import ./fraction { Fraction }

// It had measured `amount` when `since` buckets had been poured in all.
pub type Meter { amount: Fraction, since: Fraction, rate: Fraction }

pub fn Meter.new() -> Meter {
  Meter { amount: Fraction(0), since: Fraction(0), rate: Fraction(0) }
}

pub fn Meter.reading(self, poured: Fraction) -> Fraction {
  if @rate.is_zero() { @amount } else { @amount.plus(@rate.times(poured.minus(@since))) }
}

// Returns true if that's a change.
pub fn Meter.set_rate(edit self, rate: Fraction, poured: Fraction) -> Bool {
  if rate == @rate { return false }
  self = Meter { amount: @reading(poured), since: poured, rate }
  true
}

// How much will have been poured in all when it reads `limit`, if its rate stays the same.
pub fn Meter.reaches(self, limit: Fraction) -> Fraction? {
  if @rate.is_zero() { none } else { @since.plus(limit.minus(@amount).over(@rate)) }
}

test "a meter follows a change of rate" {
  var meter = Meter()
  expect meter.reaches(Fraction(7)) is none
  expect meter.set_rate(Fraction(1), Fraction(2)) and not meter.set_rate(Fraction(1), Fraction(3))
  expect meter.set_rate(Fraction(1).over(Fraction(2)), Fraction(6))
  expect meter.reading(Fraction(8)) == Fraction(5)
  expect meter.reaches(Fraction(7)) == Fraction(12)
}
