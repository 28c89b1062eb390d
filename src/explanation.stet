// Says why each cluster has its share: the routes that reach it, the spill, its cap and the
// rounding.
import ./compiler { Compiled }
import ./flow { DoesNotFit, Flow, Route }
import ./fraction { Fraction }
import ./plan { Branch, Cluster, Plan, Rule }

// Returns a paragraph for each cluster.
pub fn of_shares(input: Plan, compiled: Compiled) -> Text {
  links = links_to_parents(input)
  planned = flow.as_written(input)
  var by_cluster = List<Text>.filled(input.clusters.size, "")
  for id, rule in input.rules {
    :send(cluster) = rule.action else continue
    by_cluster[cluster].add(describe_route(input, links, compiled.flow, id, planned[id]))
  }

  var paragraphs = List<Text>()
  for id, cluster in input.clusters {
    share = compiled.flow.shares[id]
    (count, goal) = (compiled.counts[id], compiled.goal[id])
    var text = "{cluster.name}: {plan.buckets_text(count)}"
    text.add(if count == goal { "\n" } else { ", on the way to {goal}\n" })
    text.add(if by_cluster[id].is_empty() { "  No rule sends to it.\n" } else { by_cluster[id] })
    if obstacle(input, cluster, share) is some(reason) { text.add("  It {reason}.\n") }
    if not share.is_whole() { text.add(describe_rounding(share, goal)) }
    paragraphs.push(text)
  }

  paragraphs.join("\n")
}

// Says why each cluster takes no more.
pub fn of_refusal(input: Plan, refusal: DoesNotFit) -> Text {
  placed = fraction.sum(refusal.shares).floor()
  var text = "the plan doesn't fit: its rules can only fill {placed} of "
  text.add(plan.buckets_text(input.buckets))
  for id, cluster in input.clusters {
    reason = obstacle(input, cluster, refusal.shares[id]) else "has room, but no rule spills to it"
    text.add("\n  {cluster.name} {reason}")
  }

  text
}

fn obstacle(input: Plan, cluster: Cluster, share: Fraction) -> Text? {
  if cluster.status is not :active { return "is {cluster.status.name}" }
  if not cluster.is_full(share, input.buckets) { return none }
  allowed = plan.buckets_text(cluster.goal_limit(input.buckets))
  match try cluster.cap {
    :percent(percent) => "is full: its cap of {percent.full_decimal()}% allows {allowed}"
    :buckets(_) => "is full: its cap is {allowed}"
  }
}

fn describe_rounding(share: Fraction, count: Size) -> Text {
  direction = if count > share.floor() { "up" } else { "down" }
  "  Its exact share is {share} buckets ({share.decimal(3)}), which is rounded {direction}.\n"
}

// How a rule is reached from the one above it.
data Link { parent: Size, step: Text, position: Size }

fn links_to_parents(input: Plan) -> List<Link?> {
  var links = List<Link?>.filled(input.rules.size, none)
  for parent, rule in input.rules {
    match rule.action {
      :send(_) => {}
      :fallback(choices) => for position, choice in choices {
        links[choice] = Link { parent, step: "choice {position + 1} of {title(rule)}", position }
      }
      :split(branches) => {
        total = plan.total_weight(branches)
        for position, branch in branches {
          step = "{portion(branch, total)} of {title(rule)}"
          links[branch.rule] = Link { parent, step, position }
        }
      }
    }
  }

  links
}

fn title(rule: Rule) -> Text {
  kind = if rule.action is :fallback(_) { "fallback" } else { "split" }
  rule.name else "the {kind} on line {rule.line}"
}

fn portion(branch: Branch, total: Fraction) -> Text {
  weight = branch.weight.decimal(6)
  part = if branch.is_percent { "{weight}%" } else { "{weight}/{total.decimal(6)}" }
  if branch.is_sliver { "a {part} sliver" } else { part }
}

fn describe_route(input: Plan, links: [Link?], poured: Flow, id: Size, planned: Fraction) -> Text {
  var path = List<Link>(), at = id
  while links[at] is some(link) {
    path.push(link)
    at = link.parent
  }

  delivered = poured.carried[id]
  var text = "  Line {input.rules[id].line} sends it {input.percent(delivered)}"
  if delivered != planned {
    text.add(" ({input.percent(planned)} without caps and drains)")
  }

  text.add("\n")
  if not path.is_empty() {
    text.add("    by way of {path.reversed().map(link => link.step).join(" > ")}\n")
  }

  sources = spill_sources(input, poured.routes, id, path)
  if not sources.is_empty() {
    text.add("    with spill from {list_some(input, sources)}\n")
  }

  text
}

// Returns the rules whose traffic came this way. Those are the ones that spill into some step of
// the path, and had closed while it was still in use.
fn spill_sources(input: Plan, routes: [Route], id: Size, path: [Link]) -> List<Size> {
  last_round = routes[id].last_round_used else return []
  neighbors = path.flat_map(link => rules_that_spill_into(input, link))
  neighbors.filter(neighbor => routes[neighbor].rounds_open <= last_round)
}

fn rules_that_spill_into(input: Plan, link: Link) -> List<Size> {
  match input.rules[link.parent].action {
    :fallback(choices) => choices[..link.position]
    :split(branches) if branches[link.position].takes_spill() => {
      branches.filter_map(branch => if branch.weight.is_zero() { none } else { branch.rule })
    }
    :split(_) | :send(_) => []
  }
}

const max_sources_shown = 5

fn list_some(input: Plan, rules: [Size]) -> Text {
  var titles = Set<Text>()
  for rule in rules { titles.add(title(input.rules[rule])) }
  shown = titles.keys().first_items(max_sources_shown).join(", ")
  hidden = titles.size - max_sources_shown
  if hidden > 0 { "{shown} and {hidden} more" } else { shown }
}
