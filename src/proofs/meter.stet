// Lemmas that follow a meter's arithmetic.
part of meter

proof fn reads_its_amount(meter: Meter, limit: Int, poured: Fraction) {
  about meter.is_within(limit, poured)
  claim if meter.rate.top() == 0 or identical(meter.since, poured) {
    meter.is_within(limit, poured) == meter.amount.is_within(limit)
  }

  if meter.rate.top() == 0 or identical(meter.since, poured) {
    fraction.compares_as(meter.amount, meter.top_at(poured), meter.bottom_at(poured), limit, 1)
  }
}

proof fn reading_is_exact(
  meter: Meter,
  poured: Fraction,
  elapsed: Fraction,
  added: Fraction,
  total: Fraction,
) {
  require elapsed.is_difference(poured, meter.since), added.is_product(meter.rate, elapsed)
  require total.is_sum(meter.amount, added)
  claim total.is_ratio(meter.top_at(poured), meter.bottom_at(poured))

  (since, rate) = (meter.since, meter.rate)
  top = poured.top() * since.bottom() - since.top() * poured.bottom()
  bottom = poured.bottom() * since.bottom()
  fraction.multiplies(added, elapsed, top, bottom, rate.top(), rate.bottom())
  fraction.adds(total, meter.amount, added, top * rate.top(), bottom * rate.bottom())
}

proof fn moment_is_exact(
  meter: Meter,
  limit: Size,
  room: Fraction,
  wait: Fraction,
  moment: Fraction,
) {
  require room.is_ratio(limit * meter.amount.bottom() - meter.amount.top(), meter.amount.bottom())
  require wait.is_quotient(room, meter.rate), moment.is_sum(meter.since, wait)
  claim every poured: Fraction { meter.is_within(limit, poured) == poured.is_at_most(moment) }

  (amount, since, rate) = (meter.amount, meter.since, meter.rate)
  room_top = limit * amount.bottom() - amount.top()
  (top, bottom) = (room_top * rate.bottom(), amount.bottom() * rate.top())
  fraction.adds(moment, since, wait, top, bottom)

  (end_top, end_bottom) = (since.top() * bottom + top * since.bottom(), since.bottom() * bottom)
  prove every poured: Fraction { meter.is_within(limit, poured) == poured.is_at_most(moment) } by {
    fraction.compares_as(moment, end_top, end_bottom, poured.top(), poured.bottom())
  }
}
