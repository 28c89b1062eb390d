// A slow model of README.md's rules, for tests to compare with. It calls nothing of the program's.
import random

// Some of these are alike, so that a loose match of names would be noticed.
pub const names: List<Text> = ["a", "A", "ab", "b", "1", "01", "c.d:80"]

pub fn name_of(site: Int) -> Text { names.get(site) else "site-{site}" }

pub type Node = site(Int) | split(List<Part>) | fallback(List<Node>)

// `weight` is in hundredths. If it's a percentage, so are the other weights of its split.
pub data Part { weight: Int, is_percent: Bool = false, is_sliver: Bool, node: Node }

// `goal_limit` is the most buckets that `options` allow in the goal, and `step_limit` on the way
// there.
pub data Site { options: Text, goal_limit: Int, step_limit: Int }

fn Site.new(options: Str, goal_limit: Int) -> Site {
  Site { options, goal_limit, step_limit: goal_limit }
}

// The plan only has the `declared` ones of `sites`, in that order. Each of `keeps` is a first and a
// last bucket.
pub data Sketch {
  buckets: Int,
  sites: List<Site>,
  declared: List<Int>,
  top: Node,
  keeps: List<(Int, Int)> = [],
}

// Makes a plan with few clusters, so that its rules often share one. If it's `plain`, it has no
// slivers and no weights of 0.
pub fn random_sketch(edit rng: random.Rng, buckets: Int, plain: Bool = false) -> Sketch {
  var sites = List<Site>()
  for _ in names { sites.push(random_site(edit rng, buckets)) }
  declared = rng.sample(List.filled_by(names.size, at => Int(at)), 5)
  Sketch { buckets, sites, declared, top: random_node(edit rng, declared, 3, plain) }
}

// Makes a plan with many clusters, so that most of its rules have theirs to themselves.
pub fn random_fleet(edit rng: random.Rng, buckets: Int) -> Sketch {
  declared = List.filled_by(100, at => Int(at))
  var sites = List<Site>()
  for _ in declared { sites.push(random_site(edit rng, buckets)) }
  Sketch { buckets, sites, declared, top: random_node(edit rng, declared, 4, false) }
}

// Makes a plan of even splits that share clusters, so that who holds a spare bucket often decides
// who gets it.
pub fn random_ties(edit rng: random.Rng, buckets: Int) -> Sketch {
  declared = List.filled_by(names.size, at => Int(at))
  regions = List.filled_by(1 + rng.below(3), _ => {
    even_split(rng.sample(declared, 2 + rng.below(4)).map(at => Node.site(at)))
  })

  Sketch { buckets, sites: names.map(_ => Site("", buckets)), declared, top: even_split(regions) }
}

fn even_split(nodes: [Node]) -> Node {
  :split(nodes.map(node => Part { weight: 100, is_sliver: false, node }))
}

// Adds a few short `keep` lines, in no order.
pub fn Sketch.add_keeps(edit self, edit rng: random.Rng) {
  for _ in 0..=rng.below(4) {
    first = rng.below(@buckets)
    @keeps.push((first, min(first + rng.below(2) * rng.below(8), @buckets - 1)))
  }
}

// Keeps so many buckets that a cluster often has more kept ones than its share.
pub fn Sketch.add_many_keeps(edit self, edit rng: random.Rng) {
  odds = 1 + rng.below(4)
  for bucket in 0..@buckets {
    if rng.below(4) < odds { @keeps.push((bucket, bucket)) }
  }
}

pub fn Sketch.is_kept(self, bucket: Int) -> Bool {
  @keeps.any(((first, last)) => first <= bucket <= last)
}

// What an engineer may do to a plan between two runs.
pub type Edit = rewrite | reorder | change_options | add_cluster | remove_cluster | change_keeps

pub fn Sketch.apply(edit self, change: Edit, edit rng: random.Rng) {
  place = rng.below(@declared.size)
  match change {
    :rewrite => self = random_sketch(edit rng, @buckets)
    :reorder => {
      rng.shuffle(edit @declared)
      @top.shuffle_splits(edit rng)
    }
    :change_options => @sites[@declared[place]] = random_site(edit rng, @buckets)
    :add_cluster => for at, _ in names {
      if @declared.has(at) { continue }
      @declared.insert(place, at)
      @top = :split([
        Part { weight: 300, is_sliver: false, node: @top },
        Part { weight: 100, is_sliver: false, node: :site(at) },
      ])
      return
    }
    :remove_cluster => if @declared.size > 1 {
      gone = @declared.remove(place)
      @top.redirect(gone, @declared[0])
    }
    :change_keeps => {
      @keeps.truncate(rng.below(2))
      @add_keeps(edit rng)
    }
  }
}

fn Node.shuffle_splits(edit self, edit rng: random.Rng) {
  match edit self {
    :site(_) => {}
    :fallback(nodes) => for edit node in nodes { node.shuffle_splits(edit rng) }
    :split(parts) => {
      rng.shuffle(edit parts)
      for edit part in parts { part.node.shuffle_splits(edit rng) }
    }
  }
}

fn Node.redirect(edit self, from: Int, to: Int) {
  match edit self {
    :site(at) => if at == from { at = to }
    :fallback(nodes) => for edit node in nodes { node.redirect(from, to) }
    :split(parts) => for edit part in parts { part.node.redirect(from, to) }
  }
}

fn random_site(edit rng: random.Rng, buckets: Int) -> Site {
  capped = random_cap(edit rng, buckets)
  match rng.below(16) {
    0 => Site("drained {capped.options}", 0)
    1 => Site("{capped.options} drained", 0)
    2 => Site { options: "leaving {capped.options}", goal_limit: 0, step_limit: capped.goal_limit }
    3 => Site { options: "{capped.options} leaving", goal_limit: 0, step_limit: capped.goal_limit }
    else => capped
  }
}

fn random_cap(edit rng: random.Rng, buckets: Int) -> Site {
  count = rng.below(buckets + 1)
  percent = random_hundredths(edit rng, if rng.below(8) == 0 { 100 } else { 70 })
  match rng.below(5) {
    0 => Site("", buckets)
    1 => Site("cap {count} buckets", count)
    else => Site("cap {as_decimal(percent)}%", buckets * percent / 10_000)
  }
}

// Returns a number from 0 to `most`, in hundredths. It's often whole, so that there are ties.
fn random_hundredths(edit rng: random.Rng, most: Int) -> Int {
  if rng.below(3) == 0 { rng.between(0, most * 100) } else { rng.between(0, most) * 100 }
}

fn as_decimal(hundredths: Int) -> Text {
  (whole, rest) = (hundredths / 100, hundredths % 100)
  if rest == 0 { "{whole}" } else { "{whole}.{rest.zero_pad(2).trim_suffix("0")}" }
}

fn random_node(edit rng: random.Rng, sites: [Int], depth: Int, plain: Bool) -> Node {
  if rng.below(depth * 2 + 1) == 0 { return :site(sites[rng.below(sites.size)]) }
  var parts = List<Part>()
  for at in 0..1 + rng.below(3) {
    is_ordinary = plain or at == 0
    weight = random_hundredths(edit rng, 6) + 100 * Int(is_ordinary)
    is_sliver = not is_ordinary and rng.below(3) == 0
    parts.push(Part { weight, is_sliver, node: random_node(edit rng, sites, depth - 1, plain) })
  }

  if rng.below(2) == 0 { make_percentages(edit parts) }
  rng.shuffle(edit parts)
  if rng.below(3) == 0 { :fallback(parts.map(part => part.node)) } else { :split(parts) }
}

// Scales the weights so that they add up to 100%. The first gets what's lost by rounding.
fn make_percentages(edit parts: List<Part>) {
  whole = parts.sum(part => part.weight)
  for edit part in parts {
    part.weight = part.weight * 10_000 / whole
    part.is_percent = true
  }

  parts[0].weight += 10_000 - parts.sum(part => part.weight)
}

pub fn Sketch.source(self) -> Text {
  var text = "buckets {@buckets}\n"
  for at in @declared { text.add("cluster {name_of(at)} {@sites[at].options}\n") }
  for (first, last) in @keeps {
    text.add(if first == last { "keep {first}\n" } else { "keep {first}-{last}\n" })
  }

  text + @top.source(0)
}

fn Node.source(self, depth: Int) -> Text {
  indent = "  ".repeat(depth + 1)
  match self {
    :site(at) => "{name_of(at)}\n"
    :fallback(nodes) => "fallback\n" + nodes.map(node => indent + node.source(depth + 1)).join("")
    :split(parts) => {
      var text = "split\n"
      for part in parts {
        marker = if part.is_sliver { "sliver " } else { "" }
        unit = if part.is_percent { "%" } else { "" }
        text.add("{indent}{marker}{as_decimal(part.weight)}{unit} {part.node.source(depth + 1)}")
      }

      text
    }
  }
}

// This rule, and all that are inside it.
pub fn Node.rules(self) -> List<Node> {
  inside: List<Node> = match self {
    :site(_) => []
    :fallback(nodes) => nodes.flat_map(node => node.rules())
    :split(parts) => parts.flat_map(part => part.node.rules())
  }

  [self] + inside
}

// The sites that this rule sends to, with an item for each line that does.
pub fn Node.sites(self) -> List<Int> {
  @rules().filter_map(rule => if rule is :site(at) { at } else { none })
}

// A label, and the number of the line that it's on.
pub data Label { line: Int, name: Text }

// Labels some of the splits and fallbacks. A label is often the name of a site below it, and may
// be that of any site, declared or not.
pub fn Sketch.random_labels(self, edit rng: random.Rng) -> List<Label> {
  var labels = List<Label>()
  for at, rule in @top.rules() {
    if rule is :site(_) { continue }
    below = rule.sites()
    name = match rng.below(4) {
      0 => continue
      1 => names[rng.below(names.size)]
      else => name_of(below[rng.below(below.size)])
    }

    labels.push(Label { line: @first_rule_line() + at, name })
  }

  labels
}

fn Sketch.first_rule_line(self) -> Int { @declared.size + @keeps.size + 2 }

pub fn Sketch.labeled_source(self, labels: [Label]) -> Text {
  var lines: List<Text> = @source().lines().map(line => "{line}")
  for label in labels { lines[label.line - 1].add(" {label.name}") }
  lines.join("\n")
}

// Says that the label is a declared cluster's name, and that no line below it sends there.
pub fn Sketch.is_misleading(self, label: Label) -> Bool {
  below = @top.rules()[label.line - @first_rule_line()].sites()
  @declared.any(at => name_of(at) == label.name) and not below.any(at => name_of(at) == label.name)
}

const tiny = 1e-10

// Sends the traffic in drops, and halves a drop that would overfill a cluster. Returns none if the
// plan doesn't fit.
pub fn Sketch.shares(self) -> List<F64>? {
  var room = @sites.map(site => F64(site.goal_limit)), left = F64(@buckets), drop = 1.0
  while left > 1e-8 {
    if not @top.is_open(room) { return none }
    drop = min(drop, left)
    var after = copy room
    @top.send(drop, room, edit after)
    if after.any(space => space < 0.0) {
      drop /= 2.0
    } else {
      room = after
      left -= drop
      drop *= 2.0
    }
  }

  List.filled_by(room.size, at => F64(@sites[at].goal_limit) - room[at])
}

fn Node.is_open(self, room: [F64]) -> Bool {
  match self {
    :site(at) => room[at] > tiny
    :fallback(nodes) => nodes.any(node => node.is_open(room))
    :split(parts) =>
      parts.any(part => part.weight > 0 and not part.is_sliver and part.node.is_open(room))
  }
}

fn Node.send(self, drop: F64, room: [F64], edit after: List<F64>) {
  match self {
    :site(at) => after[at] -= drop
    :fallback(nodes) => nodes.filter(node => node.is_open(room))[0].send(drop, room, edit after)
    :split(parts) => {
      whole = F64(parts.sum(part => part.weight))
      open = parts.filter(part => part.weight > 0 and part.node.is_open(room))
      spilled = whole - F64(open.sum(part => part.weight))
      takers = F64(open.sum(part => if part.is_sliver { 0 } else { part.weight }))
      for part in open {
        extra = if part.is_sliver { 0.0 } else { spilled * F64(part.weight) / takers }
        part.node.send(drop * (F64(part.weight) + extra) / whole, room, edit after)
      }
    }
  }
}

// Cuts `total` buckets into uneven counts.
pub fn random_counts(edit rng: random.Rng, clusters: Int, total: Int) -> List<Size> {
  var cuts: List<Int> = [0, total]
  for _ in 1..clusters { cuts.push(rng.below(total + 1)) }
  cuts.sort()
  List.filled_by(clusters, at => cuts[at + 1] - cuts[at])
}

// Makes a table in which most clusters have their shares rounded up, so that more of them hold a
// spare bucket than can have one. Each owner is a position in `names`.
pub fn Sketch.random_crowd(self, shares: [F64], edit rng: random.Rng) -> List<Size> {
  var owners = List<Size>()
  for at in rng.sample(@declared, @declared.size) {
    for _ in 0..shares[at].ceil().to_int_clamped(0, @buckets) { owners.push(at) }
  }

  owners.truncate(@buckets)
  rng.shuffle(edit owners)
  owners
}

// How many of these buckets each declared cluster owns.
pub fn Sketch.counts(self, owners: [Text]) -> List<Size> {
  @declared.map(at => owners.count(owner => owner == name_of(at)))
}

// The same, without the buckets that are forced to move.
pub fn Sketch.unforced(self, owners: [Text]) -> List<Size> {
  held = @counts(owners)
  List.filled_by(held.size, place => min(held[place], @sites[@declared[place]].step_limit))
}

// The table with these counts that follows `before`. A cluster that has too many gives up its
// highest bucket that isn't kept, or its highest if they all are, again and again.
pub fn Sketch.reassign(self, before: [Text], counts: [Size]) -> List<Text> {
  planned = @declared.map(at => name_of(at))
  var owners: List<Text> = before.map(owner => if planned.has(owner) { owner } else { "" })
  for place, name in planned {
    while owners.count(owner => owner == name) > counts[place] {
      own = List.filled_by(@buckets, at => Int(at)).filter(at => owners[at] == name)
      owners[own.last_where(at => not @is_kept(at)) else own[own.size - 1]] = ""
    }
  }

  for place, name in planned {
    while owners.count(owner => owner == name) < counts[place] {
      owners[owners.find("") else panic("the counts add up")] = name
    }
  }

  owners
}

// The counts after a step. `unforced` is what each cluster holds once its forced moves have left
// it.
pub fn after_step(unforced: [Size], goal: [Size], step: Int) -> List<Size> {
  above = List.filled_by(unforced.size, at => max(unforced[at] - goal[at], 0))
  below = List.filled_by(unforced.size, at => max(goal[at] - unforced[at], 0))
  forced = goal.sum() - unforced.sum()
  var others = 0
  while forced + others < step and others < above.sum() { others += 1 }
  (taken, given) = (deal(others, above), deal(forced + others, below))
  List.filled_by(unforced.size, at => unforced[at] - taken[at] + given[at])
}

// Deals buckets one at a time, each to the first cluster that's furthest below its exact part.
fn deal(buckets: Int, weights: [Int]) -> List<Int> {
  var dealt = List.filled(weights.size, 0)
  for _ in 0..buckets {
    owed = List.filled_by(weights.size, at => buckets * weights[at] - dealt[at] * weights.sum())
    var next = 0
    for at, amount in owed {
      if amount > owed[next] { next = at }
    }

    dealt[next] += 1
  }

  dealt
}

test "the random plans use every part of the language, and many of them fit and many don't" {
  var rng = random.new(1), text = "", fitting = 0
  for _ in 0..100 {
    sketch = random_sketch(edit rng, 20)
    text.add(sketch.source())
    fitting += Int(sketch.shares() is not none)
  }

  expect 30 <= fitting <= 70
  for feature in ["% split", "% fallback", "sliver", " 0 ", " 0% ", "% drained", "drained cap"] {
    expect text.contains(feature)
  }

  expect text.contains("% leaving") and text.contains("leaving cap")

  with_decimals = text.lines().filter(line => line.has('.'))
  expect with_decimals.any(line => line.contains("cap"))
  expect with_decimals.any(line => line.contains("% "))
  expect with_decimals.any(line => not line.has('%'))
}
