// Reads a plan. README.md describes the language.
import ./fraction { Fraction }
import ./plan { Action, Branch, BucketCount, Cap, Cluster, Keep, Plan, Rule, Status }
import ./source { Line, Mistake }

const keywords: List<Text> = ["buckets", "cluster", "fallback", "sliver", "split"]

// The part of a plan that has been read so far.
type Draft {
  buckets: BucketCount? = none,
  clusters: List<Cluster> = [],
  cluster_ids: Map<Text, Size> = Map(),
  keeps: List<Keep> = [],
  rules: List<Rule> = [],
  nesting: List<Level> = [],  // The latest rule and those that it's inside, from the root down.
}
  claim plan.has_good_names(@clusters)
  claim every id, cluster in @clusters { @cluster_ids.get(cluster.name) == id }
  claim every id, rule in @rules {
    every below in rule.branch_rules() { id < below }
  }

type Level { rule: Size, indent: Size }

pub fn parse(text: Str) -> Plan {
  var draft = Draft {}
  for index, raw in text.lines() {
    if Line.parse(index + 1, raw) is some(line) { draft.add(line) }
  }

  buckets = draft.buckets else fail whole_file("a plan needs a line such as 'buckets 1000'")
  if draft.rules.is_empty() {
    fail whole_file("a plan needs a rule that says where traffic goes")
  }

  check_keeps(draft.keeps, buckets)
  for rule in draft.rules {
    if problem_with(rule.action) is some(message) { fail Mistake { line: rule.line, message } }
  }

  draft.check_labels()
  Plan(buckets, draft.clusters, draft.keeps, draft.rules)
}

fn whole_file(message: Str) -> Mistake { Mistake { line: none, message } }

fn Draft.add(edit self, line: Line) {
  match line.words[0] {
    "keep" if line.words.size == 1 => @add_rule(line)  // This sends to a cluster called keep.
    "buckets" | "cluster" | "keep" if not @rules.is_empty() => {
      fail line.mistake("'{line.words[0]}' lines come before the rules")
    }
    "buckets" => @set_buckets(line)
    "cluster" => @add_cluster(line)
    "keep" => @keeps.push(parse_keep(line))
    else => @add_rule(line)
  }
}

fn Draft.set_buckets(edit self, line: Line) {
  if @buckets is not none { fail line.mistake("the number of buckets was already given") }
  [_, word] = line.words else fail line.mistake("expected a line such as 'buckets 1000'")
  count = parse_count(line, word)
  if count > plan.max_buckets {
    fail line.mistake("a table can't have {word} buckets: the limit is {plan.max_buckets}")
  }

  @buckets = BucketCount.of(count) else fail line.mistake("a table can't have {word} buckets")
}

fn Draft.add_cluster(edit self, line: Line) {
  cluster = parse_cluster(line)
  if @cluster_ids.has(cluster.name) {
    fail line.mistake("cluster {cluster.name} was already declared")
  }

  @cluster_ids[cluster.name] = @clusters.size
  @clusters.push(cluster)
}

// cluster NAME [cap P% | cap N buckets] [drained | leaving], with the options in either order
fn parse_cluster(line: Line) -> Cluster {
  name = line.name(line.words.get(1) else fail line.mistake("a cluster needs a name"))
  if keywords.has(name) {
    fail line.mistake("'{name}' is a keyword, and can't name a cluster")
  }

  options = line.words[2..]
  if options.has("drained") and options.has("leaving") {
    fail line.mistake("a cluster can't be both drained and leaving")
  }

  (status, cap_words) = match options {
    ["drained", ..] => (Status.drained, options[1..])
    ["leaving", ..] => (Status.leaving, options[1..])
    [.., "drained"] => (Status.drained, options[..options.size - 1])
    [.., "leaving"] => (Status.leaving, options[..options.size - 1])
    else => (Status.active, options)
  }

  Cluster { name, cap: parse_cap(line, cap_words), status }
}

// A cap has to have a unit, since "cap 30" could mean either.
fn parse_cap(line: Line, words: [Str]) -> Cap? {
  match words {
    [] => none
    ["cap", word] if word.ends_with("%") => :percent(parse_percent(line, word))
    ["cap", word, "bucket" | "buckets"] => {
      count = parse_count(line, word)
      :buckets(Size.of(count) else fail line.mistake("a table can't have {word} buckets"))
    }
    else => fail line.mistake(
      "expected options such as 'cap 30%', 'cap 300 buckets', 'leaving' or 'drained'"
    )
  }
}

// keep BUCKET | keep FIRST-LAST
fn parse_keep(line: Line) -> Keep {
  wrong_form = line.mistake("expected a line such as 'keep 599' or 'keep 390-399'")
  [_, word] = line.words else fail wrong_form
  (start, end) = word.cut('-')
  first = start.parse_digits(10) else fail wrong_form
  last = (end else start).parse_digits(10) else fail wrong_form
  if last < first { fail line.mistake("the range {word} runs backwards") }
  Keep { line: line.number, first, last }
}

// This waits for the whole plan, since a `keep` line may come before the number of buckets.
fn check_keeps(keeps: [Keep], buckets: BucketCount) {
  claim succeeds == every keep in keeps { keep.last < buckets }

  if keeps.first_where(keep => keep.last >= buckets) is some(outside) {
    fail Mistake {
      line: outside.line,
      message: "there's no bucket {outside.last}: the table's last is {buckets - 1}",
    }
  }
}

fn Draft.add_rule(edit self, line: Line) {
  id = @rules.size
  var target = line.words[..]
  if @find_parent(line) is some(parent) {
    match edit @rules[parent].action {
      :send(_) => fail line.mistake("only a split or a fallback can have lines indented below it")
      :fallback(choices) => choices.push(id)
      :split(branches) => {
        branch = parse_branch(line, id)
        target = target[if branch.is_sliver { 2 } else { 1 }..]
        branches.push(branch)
      }
    }
  }

  rule = @parse_target(line, target)
  @rules.push(rule)
  @nesting.push(Level { rule: id, indent: line.indent.size })
}

// Leaves the rules that this line isn't inside, and returns the one that it's a branch of.
fn Draft.find_parent(edit self, line: Line) -> Size? {
  if line.indent.has('\t') { fail line.mistake("indent with spaces, not tabs") }
  if @rules.is_empty() { return none }

  indent = line.indent.size
  if indent <= @nesting[0].indent {
    fail line.mistake("a plan has one top rule, so indent this line below a split or a fallback")
  }

  depth = @nesting.count(level => level.indent < indent)
  if @nesting.get(depth) is some(sibling) and sibling.indent != indent {
    fail line.mistake("this line doesn't line up with line {@rules[sibling.rule].line}")
  }

  @nesting.truncate(depth)
  @nesting[depth - 1].rule
}

// [sliver] WEIGHT, at the start of a line
fn parse_branch(line: Line, rule: Size) -> Branch {
  is_sliver = line.words[0] == "sliver"
  word = line.words.get(Int(is_sliver)) else fail line.mistake("a sliver needs a weight")
  is_percent = word.ends_with("%")
  weight = if is_percent { parse_percent(line, word) } else { parse_weight(line, word) }
  Branch { rule, weight, is_percent, is_sliver }
}

fn parse_weight(line: Line, word: Str) -> Fraction {
  Fraction.parse(word)
    else fail line.mistake("a split's branch begins with a weight such as 3 or 25%, not '{word}'")
}

// split [LABEL] | fallback [LABEL] | CLUSTER
fn Draft.parse_target(self, line: Line, words: [Str]) -> Rule {
  action: Action = match words {
    ["split"] | ["split", _] => :split([])
    ["fallback"] | ["fallback", _] => :fallback([])
    [name] => :send(@cluster_ids.get(name) else fail line.mistake("no cluster is named '{name}'"))
    else => fail line.mistake("expected a cluster's name, 'split [LABEL]' or 'fallback [LABEL]'")
  }

  name = if action is :send(_) { words.first() } else { words.get(1) }
  Rule { line: line.number, name: name.map(word => line.name(word)), action }
}

// Checks what can only be known once all of a rule's branches have been read.
fn problem_with(action: Action) -> Text? {
  match action {
    :send(_) => none
    :fallback([]) | :split([]) => "this rule has no branches indented below it"
    :fallback(_) => none
    :split(branches) => problem_with_weights(branches)
  }
}

fn problem_with_weights(branches: [Branch]) -> Text? {
  total = plan.total_weight(branches)
  if branches.any(branch => branch.is_percent) {
    if not branches.all(branch => branch.is_percent) {
      return "this split mixes percentages with plain weights"
    }

    if total != Fraction(100) {
      return "this split's percentages add up to {total.full_decimal()}%, not 100%"
    }
  }

  if not branches.any(branch => branch.takes_spill()) {
    return "this split needs a branch that has a weight above 0 and isn't a sliver"
  }

  none
}

// Fails at the first label that's the name of a cluster which no line below it sends to.
fn Draft.check_labels(self) {
  claim if succeeds { plan.has_true_labels(@clusters, @rules) }

  for id, rule in @rules {
    if rule.action is :send(_) { continue }
    label = rule.name else continue
    cluster = @cluster_ids.get(label) else continue
    if not @sends_to(id, cluster) {
      fail Mistake {
        line: rule.line,
        message: "'{label}' is a label here, and a label sends no traffic. "
          + "Put cluster {label} on a line of its own below this one",
      }
    }
  }
}

// Looks at every line below `top`, even one that's switched off. A plan may nest too deeply for
// recursion.
fn Draft.sends_to(self, top: Size, cluster: Size) -> Bool {
  claim if result { plan.leads_to(@rules, top, cluster) }

  var pending: List<Size> = [top]
  while pending.pop() is some(id) {
    invariant every below in pending {
      if plan.leads_to(@rules, below, cluster) { plan.leads_to(@rules, top, cluster) }
    }

    if @rules[id].action == :send(cluster) { return true }
    pending.append(@rules[id].branch_rules())
  }

  false
}

fn parse_count(line: Line, word: Str) -> Int {
  word.parse_digits(10) else fail line.mistake("'{word}' isn't a number of buckets")
}

fn parse_percent(line: Line, word: Str) -> Fraction {
  percent = Fraction.parse(word.trim_suffix("%"))
    else fail line.mistake("'{word}' isn't a percentage such as 30% or 0.5%")
  if Fraction(100).is_below(percent) { fail line.mistake("{word} is more than 100%") }
  percent
}
