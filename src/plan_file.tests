// Returns the mistake in a plan, after its line number.
fn mistake_in(text: Str) -> Text {
  _ = parse(text) catch e { return "{e.line else 0}: {e.message}" }
  "no mistake"
}

fn limit_of(options: Str) -> Size {
  parsed = parse("buckets 64\ncluster a {options}\n")
  parsed.clusters[0].limit(parsed.buckets)
}

test "a cap is rounded down to whole buckets, and a drained cluster has no room" {
  expect limit_of("") == 64
  expect limit_of("cap 25%") == 16
  expect limit_of("cap 26.5%") == 16
  expect limit_of("cap 1%") == 0
  expect limit_of("cap 1 bucket") == 1
  expect limit_of("cap 900 buckets") == 900
  expect limit_of(each("drained", "cap 25% drained", "drained cap 9 buckets")) == 0
}

test "comments, blank lines, CR LF and a byte-order mark are ignored" {
  expect parse("\u{feff}# é\r\nbuckets 4 # four\r\n \r\ncluster\ta#drained\r\n")
    == parse("buckets 4\ncluster a")
}

test "mistakes in the number of buckets" {
  expect mistake_in("") == "0: a plan needs a line such as 'buckets 1000'"
  expect mistake_in("buckets") == "1: expected a line such as 'buckets 1000'"
  expect mistake_in("buckets 0") == "1: a table can't have 0 buckets"
  expect mistake_in("buckets -1") == "1: '-1' isn't a number of buckets"
  expect mistake_in("buckets 9000000000000000000")
    == "1: a table can't have 9000000000000000000 buckets"
  expect mistake_in("buckets 1\n\nbuckets 1") == "3: the number of buckets was already given"
}

test "mistakes in a cluster" {
  expect mistake_in("cluster") == "1: a cluster needs a name"
  expect mistake_in("cluster a\ncluster a") == "2: cluster a was already declared"
  expect mistake_in("cluster split") == "1: 'split' is a keyword, and can't name a cluster"
  expect mistake_in("cluster é") == "1: 'é' isn't a name: use ASCII letters, digits and - _ . :"
  expect mistake_in("cluster a cap 100.1%") == "1: 100.1% is more than 100%"
  expect mistake_in("cluster a cap 5%%") == "1: '5%%' isn't a percentage such as 30% or 0.5%"
  expect mistake_in("cluster a cap 1.5 buckets") == "1: '1.5' isn't a number of buckets"
  expect mistake_in("cluster a {each("cap 30", "draned", "cap 1% cap 2%", "drained drained")}")
    == "1: expected options such as 'cap 30%', 'cap 300 buckets' or 'drained'"
}
