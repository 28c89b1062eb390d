import ./table_helpers { owner_names }

type Owner = Int where 0 <= it <= 2

test "a table has a line for each bucket" {
  expect BucketTable { names: ["a", "b"], owners: [1, 0, 1] }.encode() == "0 b\n1 a\n2 b\n"
}

test "a table reads back as it was written" (owners: List<Owner>) {
  written = BucketTable { names: ["a", "10.0.0.1:80", "7"], owners: owners.map(id => Size(id)) }
  expect owner_names(parse(written.encode())) == owner_names(written)
}

test "a bucket can't be missing, or have two owners or none" {
  expect parse("0 a\n2 a\n") fails source.Mistake { line: 2, message: "expected bucket 1, not '2'" }
  expect parse("0 a\n0 b\n") fails source.Mistake { line: 2, message: "expected bucket 1, not '0'" }
  expect parse(each("0 a b\n", "0\n", "0 a,b\n")) fails source.Mistake { line: 1, .. }
}
