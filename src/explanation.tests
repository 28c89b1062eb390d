import ./plan_file

fn explain(text: Str) -> Text {
  input = plan_file.parse(text)
  compiled = compiler.compile(input, none) catch DoesNotFit(e) { return of_refusal(input, e) }
  of_shares(input, compiled)
}

test "each share is traced to its routes, its spill, its cap and its rounding" {
  text = """
    buckets 10
    cluster a cap 25%
    cluster b
    cluster c drained
    cluster d
    cluster idle
    split world
      2 fallback
        a
        c
        b
      1 split
        75% b
        sliver 25% d
    """
  expect explain(text) == """
    a: 2 buckets
      Line 9 sends it 20% (~66.667% without caps and drains)
        by way of 2/3 of world > choice 1 of the fallback on line 8
      It is full: its cap of 25% allows 2 buckets.

    b: 7 buckets
      Line 11 sends it ~46.667% (0% without caps and drains)
        by way of 2/3 of world > choice 3 of the fallback on line 8
        with spill from a, c
      Line 13 sends it 25%
        by way of 1/3 of world > 75% of the split on line 12
      Its exact share is 43/6 buckets (~7.167), which is rounded down.

    c: 0 buckets
      Line 10 sends it 0%
        by way of 2/3 of world > choice 2 of the fallback on line 8
      It is drained.

    d: 1 bucket
      Line 14 sends it ~8.333%
        by way of 1/3 of world > a 25% sliver of the split on line 12
      Its exact share is 5/6 buckets (~0.833), which is rounded up.

    idle: 0 buckets
      No rule sends to it.

    """
}

fn spill_lines(text: Str) -> List<Text> {
  explain(text)
    .lines()
    .filter_map(line => line.strip_prefix("    with spill from ").map(rest => "{rest}"))
}

test "spill only comes from a branch that closed earlier, and never reaches a sliver" {
  clusters = "buckets 10\ncluster a cap 10%\ncluster b cap 30%\ncluster c\ncluster d\n"
  expect spill_lines(clusters + "split\n 1 a\n 1 b\n 1 c\n sliver 1 d") == ["a", "a, b"]
}

test "no spill comes from a branch that's switched off, or reaches a choice that isn't used" {
  clusters = "buckets 10\ncluster a drained\ncluster b\ncluster c\n"
  expect spill_lines(clusters + "split\n 0 a\n 1 b") == []
  expect spill_lines(clusters + "fallback\n a\n b\n c") == ["a"]
}

test "five sources are all listed" {
  clusters = "buckets 1\ncluster z\n"
    + ["a", "b", "c", "d", "e"].map(name => "cluster {name} drained\n").join("")
  expect spill_lines(clusters + "fallback\n a\n b\n c\n d\n e\n z") == ["a, b, c, d, e"]
}

test "a long list of sources is cut short" {
  names = List.filled_by(7, at => "s{at}")
  clusters = names.map(name => "cluster {name} drained\n").join("")
  expect spill_lines("buckets 1\n{clusters}cluster z\nfallback\n {names.join("\n ")}\n z")
    == ["s0, s1, s2, s3, s4 and 2 more"]
}

test "a refusal says why each cluster takes no more" {
  clusters = "buckets 10\ncluster a cap 3 buckets\ncluster b drained\ncluster c\n"
  expect explain(clusters + "split\n 45% a\n 45% b\n sliver 10% c") == """
    the plan doesn't fit: its rules can only fill 3 of 10 buckets
      a is full: its cap is 3 buckets
      b is drained
      c has room, but no rule spills to it
    """
}

type Digit = Int where 0 <= it <= 9

test "a cap is quoted with every digit that it needs" (whole: Digit, places: List<Digit>) {
  written = "{whole}.{places.map(digit => "{digit}").join("")}0"
  needed = places[..(places.find_last_where(digit => digit > 0) else -1) + 1]
  quoted = "{whole}.{needed.map(digit => "{digit}").join("")}".trim_suffix(".")

  // The first plan fits, and the second is refused.
  rules = each("fallback\n a\n b", "a")
  expect explain("buckets 100\ncluster a cap {written}%\ncluster b\n{rules}")
    .contains("is full: its cap of {quoted}% allows {plan.buckets_text(whole)}")
}
