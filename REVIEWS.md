# Reviews

## 2027-01-09, of c55bba5
**No bug found.**

### What was tried
- 12,000 random plans with shared clusters, caps, drains, slivers and `keep` lines, each from a scrambled table, against a separate model in exact fractions. Each that fit was run whole and then in steps, 30,000 in all, with a dry run before each step. Refusals, counts, moves, announced steps, exit codes and the reports' moves all agreed.
- 26 forms of `keep` line, clusters called `keep`, `cap`, `drained` and `7`, and wrong arguments.
- A table that's cut short, doubled, empty, in CR LF, a link, a pipe or the plan itself. A plan from a pipe, and a report that can't be printed.
- Twelve steps at once, which took turns. Runs on the largest table killed at 13 different moments, which always left the old table or the new one.
- The largest table with a million `keep` lines (1 s), 40,000 clusters (4 s), and rules 3,000 deep (1 s).

### For the owner to decide
README.md or NOTES.md already names each of these, but each could hurt a user. The worst is first.

1. **Should `keep` win a tie for a spare bucket?** Today a kept bucket can move where that could be avoided for good. Give `a` buckets 0-2 and `b` buckets 3-5, and run:

       buckets 6
       cluster a
       cluster b
       cluster c
       keep 3-5
       split
         5 a
         5 b
         2 c

   `a` and `b` each have a share of 2.5. Kept bucket 5 moves, "since no other bucket could move instead". But swap the lines that declare `a` and `b`, and bucket 2 moves instead, with the same shares. So the report's reason misleads here.
2. **Should a step take kept buckets last, across all clusters?** From the same table, mark `a` and `b` as `leaving`, send everything to `c`, add `keep 0-2`, and run with `--step 1`. Kept bucket 2 moves first, with the same reason, while `b` has three that aren't kept. It would have had to move in the end.
3. **Should a kept bucket move at all?** This is the open question in NOTES.md. Add `keep 0-9` to README.md's example, and drain us-east. The ten move to us-west, and stay there when us-east is restored. The exit code is 0, so a script can only tell from the report.
4. **Should `--step` hold back a cluster that's missing from the plan?** Rename `eu-west` throughout README.md's example, and run with `--step 10`. All of its 395 buckets move at once. The report says so, but the table is saved by then.
5. **Is a minute too long for a drain?** With 100 capped clusters and 200 splits that each use them all, a run took 65 s. With 50 splits it took 5 s, or 21 s with five-digit weights. Other runs on the table wait meanwhile.
6. **Should a plan be refused over a part of a bucket?** With 1,024 buckets, `99% prod` at `cap 99%` beside `sliver 1% trial` is refused, though 1,013 and 11 would keep the cap and round the sliver up by less than a bucket.
7. **Should a trial that gets no bucket be flagged?** With 100 buckets, `sliver 0.4% trial` gets none. The report shows the 0 with no warning, and the exit code is 0.

### What README.md called proved
Two sentences said more than their claims, and README.md is corrected in the next commit. The program does the right thing in both cases. In a scratch copy with both of these slips, all 114 claims were still proved:
- "A plan that can't fit is never saved." With slivers allowed to take spill, `99% prod` (drained) beside `sliver 1% trial` was saved, with every bucket on the trial.
- "No other run of a plan exits with 4." With `build` calling every step from a previous table unfinished, a run at its goal exited with 4, so README.md's loop would never end.
