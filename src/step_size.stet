// The value of `--step`: a number of buckets, or a percentage of the table.
import ./fraction { Fraction }
import ./plan { BucketCount }

// `amount` is a Fraction even when it's whole, since it may be too large for an Int.
pub type StepSize { amount: Fraction, is_percent: Bool }

pub StepSize is Shown {
  fn text(self) -> Text {
    @amount.full_decimal() + if @is_percent { "%" } else { "" }
  }
}

pub StepSize is FromText {
  misfit = "must be at least one bucket, written as in 50 or 2.5%"

  fn read(text: Str) -> StepSize? {
    is_percent = text.ends_with("%")
    amount = try Fraction.parse(text.trim_suffix("%"))
    if amount.is_zero() or (text.has('.') and not is_percent) { return none }
    StepSize { amount, is_percent }
  }
}

// How many buckets may move in a table of `total`, or none if that's less than one. A step that
// exceeds the table lets all of them move.
pub fn StepSize.in_buckets(self, total: BucketCount) -> BucketCount? {
  whole_table = Fraction(total)
  exact = if @is_percent { @amount.times(whole_table).over(Fraction(100)) } else { @amount }
  if exact.is_below(whole_table) { BucketCount.of(exact.floor()) } else { total }
}
