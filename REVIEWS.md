# Reviews

## 2027-01-09, of c55bba5
**No bug found.**

### What was tried
- 12,000 random plans with shared clusters, caps, drains, slivers and `keep` lines, each from a scrambled table, against a separate model in exact fractions. Each that fit was run whole and then in steps, 30,000 in all, with a dry run before each step. Refusals, counts, moves, announced steps, exit codes and the reports' moves all agreed.
- 26 forms of `keep` line, clusters called `keep`, `cap`, `drained` and `7`, and wrong arguments.
- A table that's cut short, doubled, empty, in CR LF, a link, a pipe or the plan itself. A plan from a pipe, and a report that can't be printed.
- Twelve steps at once, which took turns. Runs on the largest table killed at 13 different moments, which always left the old table or the new one.
- The largest table with a million `keep` lines (1 s), 40,000 clusters (4 s), and rules 3,000 deep (1 s).

### For the owner to decide
README.md or NOTES.md already names each of these, but each could hurt a user. The worst is first.

1. **Should `keep` win a tie for a spare bucket?** Today a kept bucket can move where that could be avoided for good. Give `a` buckets 0-2 and `b` buckets 3-5, and run:

       buckets 6
       cluster a
       cluster b
       cluster c
       keep 3-5
       split
         5 a
         5 b
         2 c

   `a` and `b` each have a share of 2.5. Kept bucket 5 moves, "since no other bucket could move instead". But swap the lines that declare `a` and `b`, and bucket 2 moves instead, with the same shares. So the report's reason misleads here.
2. **Should a step take kept buckets last, across all clusters?** From the same table, mark `a` and `b` as `leaving`, send everything to `c`, add `keep 0-2`, and run with `--step 1`. Kept bucket 2 moves first, with the same reason, while `b` has three that aren't kept. It would have had to move in the end.
3. **Should a kept bucket move at all?** This is the open question in NOTES.md. Add `keep 0-9` to README.md's example, and drain us-east. The ten move to us-west, and stay there when us-east is restored. The exit code is 0, so a script can only tell from the report.
4. **Should `--step` hold back a cluster that's missing from the plan?** Rename `eu-west` throughout README.md's example, and run with `--step 10`. All of its 395 buckets move at once. The report says so, but the table is saved by then.
5. **Is a minute too long for a drain?** With 100 capped clusters and 200 splits that each use them all, a run took 65 s. With 50 splits it took 5 s, or 21 s with five-digit weights. Other runs on the table wait meanwhile.
6. **Should a plan be refused over a part of a bucket?** With 1,024 buckets, `99% prod` at `cap 99%` beside `sliver 1% trial` is refused, though 1,013 and 11 would keep the cap and round the sliver up by less than a bucket.
7. **Should a trial that gets no bucket be flagged?** With 100 buckets, `sliver 0.4% trial` gets none. The report shows the 0 with no warning, and the exit code is 0.

### What README.md called proved
Two sentences said more than their claims, and README.md is corrected in the next commit. The program does the right thing in both cases. In a scratch copy with both of these slips, all 114 claims were still proved:
- "A plan that can't fit is never saved." With slivers allowed to take spill, `99% prod` (drained) beside `sliver 1% trial` was saved, with every bucket on the trial.
- "No other run of a plan exits with 4." With `build` calling every step from a previous table unfinished, a run at its goal exited with 4, so README.md's loop would never end.

## 2027-01-09, of bed45d9
**One bug found.**

### Bug: a run that's waiting its turn can undo a later drain
This drains a cluster as README.md's example does, with a second plan file. The table is large only so that a run takes a second, and the others have to wait.

    printf 'buckets 16777216\ncluster a\ncluster b\nsplit\n  1 a\n  1 b\n' > world.plan
    sed 's/cluster a/& drained/' world.plan > drained.plan
    splits world.plan table
    splits world.plan table & sleep 0.2    # has the turn
    splits world.plan table & sleep 0.2    # waits
    splits drained.plan table; wait        # the drain, which is started last
    grep -c ' a$' table

- **The right answer** is 0. README.md says that runs "take turns, so that an earlier one can't undo a later one's plan". No run was started after the drain, and SPEC.md gives a drained cluster no bucket.
- **The program** left `a` with 8388608 buckets in 17 of 40 tries. The drain reported `a` at 0 and "The table is saved." Then the run that had been waiting longer moved half the table back to `a`. Every run exited with 0, and none warned.
- With `--step 5%` on the waiting run, as in README.md's loop, `a` got 838860 buckets back in 8 of 12 tries. With its plan from a pipe, the drain was undone in 4 of 12. When all three runs named one plan file, and the drain was made in that file, it held in all 12.

### What was tried
This looked where the last review didn't.
- Every figure and reason in the reports' explanations, and the refusals' messages, on 20,000 random plans against a separate model in exact fractions. All agreed. Shuffling the `cluster` lines and the splits' branches of each plan that fit moved no bucket.
- README.md's example cut short at every byte, and with 2,088 one-byte changes. None panicked. About 50 odd forms of weight, cap, branch, white space and encoding.
- A plan from a redirect or a here-document, options in any position, closed standard streams, and a table with a long or non-UTF-8 name. A table keeps its mode and owner.
- Too little memory (exit 102), a limit on file size (exit 2), and SIGINT, SIGTERM and SIGHUP. A table that's replaced or removed during a run, or reached by a link and by its own name at once.
- Nineteen large plans, such as 1,000 cities that spill among 300 sites (1 s), 4,000 capped clusters in nested regions (5 s), and 20,000 clusters with half drained (5 s). The largest table, with every other bucket moving, took 1.4 s and 0.7 GB, or 4 s and 2.9 GB with 50-letter names.

Still not tried: permissions as an ordinary user, and a disk that's really full.

### For the owner to decide
These are besides the last review's seven. The worst is first.

1. **Should a plan that's cut short be noticed?** A split with plain weights is still a plan without its last lines. Cut `1 east`, `1 west`, `1 north` after the first branch, as a failed copy might. Every bucket goes to `east`, and the exit code is 0. The report says "No rule sends to it" of the others, but the table is saved by then. A top split in percentages is refused if it loses a branch.
2. **Should a sliver be a part of all the traffic?** Put `99% east` and `sliver 1% trial` in one half of a split, and drain the other half. The trial doubles, from 0.5% to 1% of all visitors. That's README.md's rule, but it recommends slivers because "an ordinary branch grows when its neighbors fail".
3. **Should `cap 101%` be allowed?** README.md says that a cap "may be larger than the table". That's so of `cap 101 buckets` in a table of 100, but `cap 101%` is a mistake in the plan. The tests ask for that, so README.md may be what should change.

## 2027-01-09, the owner's answers
The bug above is fixed. A kept bucket now wins a tie for a spare, and a trial that gets no bucket is flagged. The other questions in both reviews are settled, and the program stays as it is:
- A step divides its moves without looking at `keep`.
- Drains, caps and shares win over `keep`, and the run succeeds.
- A cluster that's missing from the plan loses all its buckets in one step.
- The time that a large shared plan takes stays, as does refusing a plan over a part of a bucket.
- A plan that's cut short may still be a plan.
- A sliver is a part of its own split, so it grows when that split takes spill.
- `cap 101%` is a mistake.
