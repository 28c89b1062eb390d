// The value of `--step`: a number of buckets, or a percentage of the table.
import ./fraction { Fraction }
import ./plan { BucketCount }

// `amount` is a Fraction even when it's whole, since it may be too large for an Int.
pub type StepSize { amount: Fraction, is_percent: Bool }

pub StepSize is Shown {
  fn text(self) -> Text {
    @amount.full_decimal() + if @is_percent { "%" } else { "" }
  }
}

pub StepSize is FromText {
  misfit = "must be at least one bucket, written as in 50 or 2.5%"

  fn read(text: Str) -> StepSize? {
    is_percent = text.ends_with("%")
    amount = try Fraction.parse(text.trim_suffix("%"))
    if amount.is_zero() or (text.has('.') and not is_percent) { return none }
    StepSize { amount, is_percent }
  }
}

// Says that moving `count` buckets, in a table of `total`, is within this step. Nothing is rounded.
pub spec fn StepSize.allows(self, count: Int, total: Int) -> Bool {
  if @is_percent {
    return 100 * count * @amount.bottom() <= @amount.top() * total
  }

  count * @amount.bottom() <= @amount.top()
}

// How many buckets may move in a table of `total`, or none if that's less than one. A step that
// exceeds the table lets all of them move.
pub fn StepSize.in_buckets(self, total: BucketCount) -> BucketCount? {
  claim every count in 0..=total { @allows(count, total) == (count <= (result else 0)) }

  exact = @exact_buckets(total)
  if exact.is_below(Fraction(total)) { BucketCount.of(exact.floor()) } else { total }
}

fn StepSize.exact_buckets(self, total: BucketCount) -> Fraction {
  claim every count: Size {
    @allows(count, total) == (count * result.bottom() <= result.top())
  }

  if @is_percent { @amount.percent_of(total) } else { @amount }
}
