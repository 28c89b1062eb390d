# Notes

## Open questions
- Should a dry run refuse a TABLE that's a link to a missing name ending in `/` or `/.`? Today it exits with 0, and the real run then exits with 2 and writes nothing.

## Rules that must always hold
1. Every bucket has exactly one destination, and it's a cluster of my plan.
2. A drained cluster gets no bucket. A leaving one gains none, and has none once the goal is reached.
3. No cluster gets more than its cap, not even by rounding, or for one step.
4. A plan that can't fit is refused, and my table stays as it was.
5. Only as many buckets change owner as the new counts require.
6. Each cluster's goal is the exact share that my rules give it, rounded up or down to a whole bucket, with or without `--step`. So is each region's or sliver's as a whole. Only an unfinished step may stop short of the goal. Each cluster's count then lies between what it was and its goal, though a region's or a sliver's total may overshoot. Repeating one plan and step reaches the first run's goal in the steps announced, and no bucket moves twice.
7. My table is never half written, and a dry run never touches it.
8. A rule whose label is a cluster's name always has a line below it that sends to that cluster, or the plan is refused and my table stays as it was.
9. A table has at most 16777216 buckets.
10. No step moves more buckets than the step or the forced moves, whichever is more. A move is forced only if its cluster is drained, isn't in the plan, or holds more than its cap.
11. A kept bucket stays with its cluster, in a whole run and in every step, unless the cluster's new count is less than the kept buckets that it had. Then the cluster is left with nothing but kept buckets, and the run succeeds, so drains, caps and shares win over `keep`. It changes no share, and changes a count in just one way: where a tie in rounding shares lets either a kept bucket or another move, the other moves. Adding or removing a `keep` line moves nothing by itself, and a first table is the same with or without it.
12. Once a run has saved my table, no run that started before it replaces that table. A drain that waits behind just one run still goes through, and a killed run holds up no other.

## Other rules
- A plan fits only if its exact shares fit, and a sliver isn't rounded up to make it. With 1,024 buckets, `99% prod` at `cap 99%` beside `sliver 1% trial` is refused.
- The buckets that clusters give up are handed out in rising order, to clusters in the order that they're declared.
- A cluster that's drained and restored may get other buckets than it had. That goes for kept ones too, since a kept bucket that had to move is then kept with its new cluster.
- Clusters are matched by name, with case. Renaming one moves all its buckets.
- The number of buckets can't change, since a balancer would then hash nearly every visitor to another bucket. A file that isn't a table of the plan's size, even an empty one, is never overwritten.
- A table that's a link is saved where the link leads, so that's the folder which has to exist.
- A run that gives way to a later one exits with 5, even if it would have saved the same table, or its plan wouldn't have fit.
- Comments and blank lines in a table are ignored, and are gone once it's saved.
- A cluster that no rule names is allowed, and gets nothing. A rule that names an undeclared cluster is an error.
- Of several wrong labels, the first in the file is reported. Any other mistake in the plan is reported before them.
- When a split's percentages don't add up to 100%, the message gives their exact sum, with every digit that it needs.
- A step is written as a plan's numbers are, so `+5`, `5.0` and `.5%` are refused, as are more than 5,000 digits. But a percentage may be above 100%.
- A step under one bucket is refused even for a first table, and is reported before a plan that doesn't fit.
- `buckets`, `cluster`, `fallback`, `sliver` and `split` can't name a cluster. `keep` with nothing after it is a rule that sends to the cluster of that name.
