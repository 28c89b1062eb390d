fn of_1000(text: Str) -> BucketCount? {
  (StepSize.read(text) else panic("it's a step")).in_buckets(1000)
}

test "a step is a number of buckets, or a percentage that's rounded down" {
  expect of_1000(each("50", "050", "5%", "5.0%", "5.099999999999999999999%")) == 50
  expect of_1000(each("1", "0.1%")) == 1
  expect of_1000("0.099999999999999999999%") is none
}

test "a step may exceed the table by any amount" {
  expect of_1000(each("1000", "1001", "9".repeat(40)) + each("", "%")) == 1000
}

test "any other form is refused, and so is 0" {
  expect StepSize.read(each("", "%", "5%%", "5.0", "2.5", ".5%", "5.%", "+5", "-5", "-5%")) is none
  expect StepSize.read(each(" 5", "5 %", "5 buckets", "1e3", "1_000", "1,000", "1.2.3%")) is none
  expect StepSize.read(each("0", "00", "0%", "0.0%")) is none
}
