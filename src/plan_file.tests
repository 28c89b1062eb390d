import random
import ./compiler
import ./model
import ./report

// Returns the mistake in a plan, after its line number.
fn mistake_in(text: Str) -> Text {
  _ = parse(text) catch e { return "{e.line else 0}: {e.message}" }
  "no mistake"
}

fn limit_of(options: Str) -> Size {
  parsed = parse("buckets 64\ncluster a {options}\na")
  parsed.clusters[0].goal_limit(parsed.buckets)
}

test "a cap is rounded down to whole buckets, and a drained cluster has no room" {
  expect limit_of("") == 64
  expect limit_of("cap 25%") == 16
  expect limit_of("cap 26.5%") == 16
  expect limit_of("cap 1%") == 0
  expect limit_of("cap 1 bucket") == 1
  expect limit_of("cap 900 buckets") == 900
  expect limit_of("cap 20000000 buckets") == 20_000_000
  expect limit_of(each("drained", "cap 25% drained", "drained cap 9 buckets")) == 0
}

test "a cluster may be leaving wherever it may be drained" {
  status = each(Status.drained, Status.leaving)
  (options, cap) = each(
    ("{status.name}", none),
    ("{status.name} cap 9 buckets", some(Cap.buckets(9))),
    ("cap 25% {status.name}", some(Cap.percent(Fraction(25)))),
  )
  name = each("a", "drained", "leaving")
  expect parse("buckets 64\ncluster {name} {options}\n{name}").clusters
    == [Cluster { name, cap, status }]
  expect limit_of(options) == 0
}

test "a cluster can't be both drained and leaving" {
  options = each("drained leaving", "leaving cap 5% drained", "cap 5% leaving drained")
  expect mistake_in("cluster a {options}") == "1: a cluster can't be both drained and leaving"
}

test "comments, blank lines, CR LF and a byte-order mark are ignored" {
  expect parse("\u{feff}# é\r\nbuckets 4 # four\r\n \r\ncluster\ta#drained\r\na\r\n")
    == parse("\nbuckets 4\n\ncluster a\na")
}

test "mistakes in the number of buckets" {
  expect mistake_in("") == "0: a plan needs a line such as 'buckets 1000'"
  expect mistake_in("buckets") == "1: expected a line such as 'buckets 1000'"
  expect mistake_in("buckets 0") == "1: a table can't have 0 buckets"
  expect mistake_in("buckets -1") == "1: '-1' isn't a number of buckets"
  expect mistake_in("buckets 9000000000000000000")
    == "1: a table can't have 9000000000000000000 buckets: the limit is 16777216"
  expect mistake_in("buckets 1\n\nbuckets 1") == "3: the number of buckets was already given"
}

test "a size of any magnitude is accepted up to the limit, and refused above it" {
  count = Int(2).pow(each(1..=62)) + each(-1, 0, 1)
  text = "cluster a\nbuckets {count}\na"
  if count <= 16_777_216 {
    expect parse(text).buckets == count
  } else {
    expect mistake_in(text) == "2: a table can't have {count} buckets: the limit is 16777216"
  }
}

test "a keyword can't name a cluster" {
  word = each("buckets", "cluster", "fallback", "sliver", "split")
  expect mistake_in("cluster {word}") == "1: '{word}' is a keyword, and can't name a cluster"
}

test "mistakes in a cluster" {
  expect mistake_in("cluster") == "1: a cluster needs a name"
  expect mistake_in("cluster a\ncluster a") == "2: cluster a was already declared"
  expect mistake_in("cluster split") == "1: 'split' is a keyword, and can't name a cluster"
  expect mistake_in("cluster é") == "1: 'é' isn't a name: use ASCII letters, digits and - _ . :"
  expect mistake_in("cluster a cap 100.1%") == "1: 100.1% is more than 100%"
  expect mistake_in("cluster a cap 5%%") == "1: '5%%' isn't a percentage such as 30% or 0.5%"
  expect mistake_in("cluster a cap 1.5 buckets") == "1: '1.5' isn't a number of buckets"
  expect mistake_in("cluster a {each("cap 30", "draned", "cap 1% cap 2%", "drained drained")}")
    == "1: expected options such as 'cap 30%', 'cap 300 buckets', 'leaving' or 'drained'"
}

test "the hint for a cluster's options offers every status that can be written" {
  status = each(Status.all.filter(status => status is not :active))
  expect mistake_in("cluster a oops").contains("'{status.name}'")
  expect parse("buckets 1\ncluster a {status.name}\na").clusters[0].status == status
}

// The rules begin on line 4.
const declarations = "buckets 10\ncluster a\ncluster b\n"

test "indentation nests the rules" {
  rules = """
    split world
      62.5% fallback
          b
          a
      37.5% a
    """
  expect parse(declarations + rules).rules == [
    Rule {
      line: 4,
      name: "world",
      action: :split([
        Branch { rule: 1, weight: Fraction(125).over(Fraction(2)), is_percent: true },
        Branch { rule: 4, weight: Fraction(75).over(Fraction(2)), is_percent: true },
      ]),
    },
    Rule { line: 5, name: none, action: :fallback([2, 3]) },
    Rule { line: 6, name: "b", action: :send(1) },
    Rule { line: 7, name: "a", action: :send(0) },
    Rule { line: 8, name: "a", action: :send(0) },
  ]
}

fn mistake_in_rules(rules: Str) -> Text { mistake_in(declarations + rules) }

test "mistakes in the nesting" {
  expect mistake_in_rules("") == "0: a plan needs a rule that says where traffic goes"
  expect mistake_in_rules("a\nb")
    == "5: a plan has one top rule, so indent this line below a split or a fallback"
  expect mistake_in_rules("a\n b")
    == "5: only a split or a fallback can have lines indented below it"
  expect mistake_in_rules("fallback\n\ta") == "5: indent with spaces, not tabs"
  expect mistake_in_rules("fallback\n    a\n  b") == "6: this line doesn't line up with line 5"
  expect mistake_in_rules("fallback\n a\n {each("split", "fallback")}")
    == "6: this rule has no branches indented below it"
  expect mistake_in_rules("a\ncluster c") == "5: 'cluster' lines come before the rules"
  expect mistake_in("cluster a\na\nbuckets 1") == "3: 'buckets' lines come before the rules"
  expect mistake_in_rules("fallback\n  a\n b") == "6: this line doesn't line up with line 5"
  expect mistake_in_rules("  fallback\n    a\n{each(" ", "  ")}b")
    == "6: a plan has one top rule, so indent this line below a split or a fallback"
}

test "mistakes in a branch" {
  expect mistake_in_rules("fallback\n c") == "5: no cluster is named 'c'"
  expect mistake_in_rules(each("fallback\n 50% a", "split\n 1", "split\n 1 a drained"))
    == "5: expected a cluster's name, 'split [LABEL]' or 'fallback [LABEL]'"
  expect mistake_in_rules("split\n a")
    == "5: a split's branch begins with a weight such as 3 or 25%, not 'a'"
  expect mistake_in_rules("split\n 50% a\n 50 b")
    == "4: this split mixes percentages with plain weights"
  expect mistake_in_rules("split\n 50% a\n 49.9% b")
    == "4: this split's percentages add up to 99.9%, not 100%"
  expect mistake_in_rules("split\n 50% a\n 50.1% b")
    == "4: this split's percentages add up to 100.1%, not 100%"
  expect mistake_in_rules("split a,b\n 1 a")
    == "4: 'a,b' isn't a name: use ASCII letters, digits and - _ . :"
  expect mistake_in_rules(each("split\n 0 a", "split\n 0 a\n sliver 1 b"))
    == "4: this split needs a branch that has a weight above 0 and isn't a sliver"
  expect mistake_in_rules("split\n sliver") == "5: a sliver needs a weight"
}

test "keep lines go anywhere before the rule, and may repeat or overlap" {
  text = "keep 9\nbuckets 10\n keep 0-09 # all\ncluster a\nkeep\t3-3\nkeep 9\na"
  expect parse(text).keeps == [
    Keep { line: 1, first: 9, last: 9 },
    Keep { line: 3, first: 0, last: 9 },
    Keep { line: 5, first: 3, last: 3 },
    Keep { line: 6, first: 9, last: 9 },
  ]
}

test "a keep line names one bucket or one range" {
  rest = each("a", "-1", "+1", "1-", "-", "1--2", "1-2-3", "1 2", "1,2", "1 - 2", "1.0", "5%")
  expect mistake_in_rules("keep {rest}\na")
    == "4: expected a line such as 'keep 599' or 'keep 390-399'"
  expect mistake_in_rules("keep 4-3\na") == "4: the range 4-3 runs backwards"
  expect mistake_in_rules("keep\na") == "4: no cluster is named 'keep'"
}

test "a kept bucket is in the table, even if its line comes before the size" {
  expect mistake_in("keep 9\nkeep {each("10", "0-10")}\nkeep 11\n{declarations}a")
    == "2: there's no bucket 10: the table's last is 9"
  expect mistake_in_rules("keep 0-{each("9223372036854775807", "9".repeat(30))}\na")
    .starts_with("4: ")
}

test "a keep line can't come after the rule has begun" {
  rules = each("a\nkeep 1", "fallback\n keep 1\n a", "split\n keep 1-2\n 1 a")
  expect mistake_in_rules(rules) == "5: 'keep' lines come before the rules"
}

test "a cluster or a label may be called keep" {
  rules = each("keep", "fallback\n keep", "split\n 1 keep", "fallback keep\n keep")
  parsed = parse("buckets 4\ncluster keep\nkeep 1\n{rules}")
  expect parsed.keeps.size == 1 and parsed.rules.last()?.action == :send(0)
}

test "a sum keeps every digit, even of the longest percentage that can be read" {
  places = each("0".repeat(4996) + "1", "9".repeat(4997), "0009765625")
  expect mistake_in_rules("split\n 100% a\n 0.{places}% b")
    == "4: this split's percentages add up to 100.{places}%, not 100%"
}

// A percentage with up to 40 decimal places.
fn random_percent(edit rng: random.Rng) -> Text {
  places = List.filled_by(rng.below(41), _ => "{rng.below(10)}").join("")
  "{rng.below(100)}.{places}".trim_suffix(".")
}

test "a sum that isn't 100% is given exactly, in as few digits as it needs" (seed: u64) {
  var rng = random.new(seed)
  written = List.filled_by(1 + rng.below(4), _ => random_percent(edit rng))
  sum = fraction.sum(written.map(word => Fraction.parse(word) else panic("it's a number")))
  if sum == Fraction(100) { return }

  message = mistake_in_rules("split\n" + written.map(word => " {word}% a\n").join(""))
  shown = message.trim_prefix("4: this split's percentages add up to ").trim_suffix("%, not 100%")
  expect Fraction.parse(shown) == sum
  expect not (shown.has('.') and shown.ends_with("0"))
}

fn misleading(line: Int, label: Str) -> Text {
  "{line}: '{label}' is a label here, and a label sends no traffic. "
    + "Put cluster {label} on a line of its own below this one"
}

test "a label may be a cluster's name if a line below it sends there" {
  rules = each(
    "fallback a\n a\n b",
    "split a\n 1 b\n 1 fallback\n  b\n  split\n   1 a",
    "split a\n 0 a\n 1 b",
    "split a\n 0% fallback\n  a\n 100% b",
    "split a\n 1 b\n sliver 1 a",
    "fallback a\n fallback a\n  a",
    "fallback A\n b",
  )
  expect mistake_in_rules(rules) == "no mistake"
}

test "a line elsewhere doesn't count for a label, and nor does another label" {
  expect mistake_in_rules("split a\n 1 b") == misleading(4, "a")
  expect mistake_in_rules("fallback\n fallback a\n  b\n a") == misleading(5, "a")
  expect mistake_in_rules("fallback\n a\n fallback a\n  b") == misleading(6, "a")
  expect mistake_in_rules("fallback a\n fallback a\n  b") == misleading(4, "a")
  expect mistake_in_rules("fallback\n fallback b\n  a\n fallback a\n  b") == misleading(5, "b")
}

test "a plan's other mistakes are reported before its labels" {
  expect mistake_in_rules("fallback a") == "4: this rule has no branches indented below it"
  expect mistake_in_rules("fallback a\n split\n  99% b")
    == "5: this split's percentages add up to 99%, not 100%"
  expect mistake_in("buckets 1\ncluster a\ncluster b\nkeep 1\nfallback a\n b")
    == "4: there's no bucket 1: the table's last is 0"
}

test "a plan is refused at its first misleading label, and for no other label" (seed: u64) {
  var rng = random.new(seed)
  sketch = model.random_sketch(edit rng, 20)
  labels = sketch.random_labels(edit rng)
  text = sketch.labeled_source(labels)
  if labels.first_where(label => sketch.is_misleading(label)) is some(wrong) {
    expect mistake_in(text) == misleading(wrong.line, wrong.name)
  } else {
    expect parse(text).rules.map(rule => rule.action)
      == parse(sketch.source()).rules.map(rule => rule.action)
  }
}

const every_feature = """
  buckets 20
  cluster a cap 12.5%
  cluster b cap 9 buckets drained
  cluster c # spare
  keep 3-19
  split top
   99% fallback
    a
    split
     1 b
     2 c
   sliver 1% c
  """

test "a damaged plan is compiled or rejected, and never panics" {
  at = each(0..every_feature.size)
  patch = each("", " ", "\n", "0", "%", "#", "a")
  cut = each(at + 1, every_feature.size)
  input = parse(every_feature[..at] + patch + every_feature[cut..]) catch Mistake(_) { return }
  compiled = compiler.compile(input, none) catch _ { return }
  expect report.describe(input, none, compiled).starts_with("cluster")
}
