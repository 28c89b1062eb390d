// Reads a plan. README.md describes the language.
import ./fraction { Fraction }
import ./plan { BucketCount, Cap, Cluster, Plan }
import ./source { Line, Mistake }

const keywords: List<Text> = ["buckets", "cluster", "fallback", "sliver", "split"]

// The part of a plan that has been read so far.
type Draft {
  buckets: BucketCount? = none,
  clusters: List<Cluster> = [],
  cluster_ids: Map<Text, Size> = Map(),
}

pub fn parse(text: Str) -> Plan {
  var draft = Draft {}
  source.each_line(text, line => draft.add(line))
  buckets = draft.buckets else fail whole_file("a plan needs a line such as 'buckets 1000'")
  Plan { buckets, clusters: draft.clusters }
}

fn whole_file(message: Str) -> Mistake { Mistake { line: none, message } }

fn Draft.add(edit self, line: Line) {
  match line.words[0] {
    "buckets" => @set_buckets(line)
    "cluster" => @add_cluster(line)
    else => fail line.mistake("expected 'buckets' or 'cluster'")
  }
}

fn Draft.set_buckets(edit self, line: Line) {
  if @buckets is not none { fail line.mistake("the number of buckets was already given") }
  [_, word] = line.words else fail line.mistake("expected a line such as 'buckets 1000'")
  @buckets = BucketCount.of(parse_count(line, word))
    else fail line.mistake("a table can't have {word} buckets")
}

fn Draft.add_cluster(edit self, line: Line) {
  cluster = parse_cluster(line)
  if @cluster_ids.has(cluster.name) {
    fail line.mistake("cluster {cluster.name} was already declared")
  }

  @cluster_ids[cluster.name] = @clusters.size
  @clusters.push(cluster)
}

// cluster NAME [cap P% | cap N buckets] [drained], with the options in either order
fn parse_cluster(line: Line) -> Cluster {
  name = line.name(line.words.get(1) else fail line.mistake("a cluster needs a name"))
  if keywords.has(name) {
    fail line.mistake("'{name}' is a keyword, and can't name a cluster")
  }

  options = line.words[2..]
  (is_drained, cap_words) = match options {
    ["drained", ..] => (true, options[1..])
    [.., "drained"] => (true, options[..options.size - 1])
    else => (false, options)
  }

  Cluster { name, cap: parse_cap(line, cap_words), is_drained }
}

// A cap has to have a unit, since "cap 30" could mean either.
fn parse_cap(line: Line, words: [Str]) -> Cap? {
  match words {
    [] => none
    ["cap", word] if word.ends_with("%") => :percent(parse_percent(line, word))
    ["cap", word, "bucket" | "buckets"] => :buckets(parse_count(line, word))
    else => fail line.mistake("expected options such as 'cap 30%', 'cap 300 buckets' or 'drained'")
  }
}

fn parse_count(line: Line, word: Str) -> Size {
  number = word.parse_digits(10) else fail line.mistake("'{word}' isn't a number of buckets")
  Size.of(number) else fail line.mistake("a table can't have {word} buckets")
}

fn parse_percent(line: Line, word: Str) -> Fraction {
  percent = Fraction.parse(word.trim_suffix("%"))
    else fail line.mistake("'{word}' isn't a percentage such as 30% or 0.5%")
  if Fraction(100).is_below(percent) { fail line.mistake("{word} is more than 100%") }
  percent
}
