// Measures the traffic that reaches one place, as it's poured at changing rates.
//
// Exact amounts can have thousands of digits when many rules share many clusters, and reducing them
// is most of the program's work. So a meter only adds up when its own rate changes.
part proofs/meter

import ./fraction { Fraction }

// It had measured `amount` when `since` buckets had been poured in all.
pub type Meter { amount: Fraction, since: Fraction, rate: Fraction }

// What it reads when `poured` buckets have been poured is `top_at` divided by `bottom_at`. That's
// amount + rate * (poured - since).
pub spec fn Meter.top_at(self, poured: Fraction) -> Int {
  elapsed = poured.top() * @since.bottom() - @since.top() * poured.bottom()
  @amount.top() * poured.bottom() * @since.bottom() * @rate.bottom()
    + elapsed * @rate.top() * @amount.bottom()
}

pub spec fn Meter.bottom_at(self, poured: Fraction) -> Int {
  @amount.bottom() * poured.bottom() * @since.bottom() * @rate.bottom()
}

pub spec fn Meter.is_within(self, limit: Int, poured: Fraction) -> Bool {
  @top_at(poured) <= limit * @bottom_at(poured)
}

pub fn Meter.new() -> Meter {
  claim every poured: Fraction { result.top_at(poured) == 0 }

  Meter { amount: Fraction(0), since: Fraction(0), rate: Fraction(0) }
}

pub fn Meter.reading(self, poured: Fraction) -> Fraction {
  claim result.is_ratio(@top_at(poured), @bottom_at(poured))
  claim every limit: Size { result.is_within(limit) == @is_within(limit, poured) } by {
    fraction.compares_as(result, @top_at(poured), @bottom_at(poured), limit, 1)
  }

  if @rate.is_zero() { return @amount }
  elapsed = poured.minus(@since)
  added = @rate.times(elapsed)
  total = @amount.plus(added)
  proof reading_is_exact(self, poured, elapsed, added, total)
  total
}

// Returns true if that's a change.
pub fn Meter.set_rate(edit self, rate: Fraction, poured: Fraction) -> Bool {
  claim result or identical(self, old self)
  claim every limit: Size {
    @is_within(limit, poured) == (old self).is_within(limit, poured)
  }

  if rate == @rate { return false }
  self = Meter { amount: @reading(poured), since: poured, rate }
  true
}

// How much will have been poured in all when it reads `limit`, if its rate stays the same.
pub fn Meter.reaches(self, limit: Size) -> Fraction? {
  claim if result is some(moment) {
    every poured: Fraction { @is_within(limit, poured) == poured.is_at_most(moment) }
  } else {
    every early: Fraction {
      every late: Fraction { @is_within(limit, early) == @is_within(limit, late) }
    }
  }

  if @rate.is_zero() { return none }
  room = Fraction(limit).minus(@amount)
  wait = room.over(@rate)
  moment = @since.plus(wait)
  proof moment_is_exact(self, limit, room, wait, moment)
  moment
}

test "a meter follows a change of rate" {
  var meter = Meter()
  expect meter.reaches(7) is none
  expect meter.set_rate(Fraction(1), Fraction(2)) and not meter.set_rate(Fraction(1), Fraction(3))
  expect meter.set_rate(Fraction(1).over(Fraction(2)), Fraction(6))
  expect meter.reading(Fraction(8)) == Fraction(5)
  expect meter.reaches(7) == Fraction(12)
}
