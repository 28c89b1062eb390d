# splits

`splits` is a command for traffic engineers, who decide which cluster of servers each visitor goes to. You describe that in a *plan* of nested rules, which can split traffic by weight among regions, send a sliver to a trial, and spill over when a cluster is full or drained.

A load balancer can't follow such rules. It only understands a *table*, which is a fixed row of numbered *buckets* that each name one cluster. It hashes each visitor to a bucket, and sends them to the cluster that the bucket names. So a bucket is an equal part of all the visitors, and they all move when it changes owner.

`splits` turns a plan into that table. It computes each cluster's exact share, rounds the shares to whole buckets, and moves as few buckets as it can from the previous table. It also prints a report that explains each share.

## A first run
Run these commands from the top of this project. They build the program, put it on your PATH, and go to a scratch folder with a copy of the example plan.

    stet build -o tmp/splits
    export PATH="$PWD/tmp:$PATH"
    cp examples/world.plan tmp/
    cd tmp

This is the plan:

    buckets 1000

    cluster us-east   cap 45%
    cluster us-west   cap 300 buckets
    cluster eu-west
    cluster trial
    cluster overflow  cap 30%

    split world
      60% fallback americas
        split us
          2 us-east
          1 us-west
        overflow
      39.5% eu-west
      sliver 0.5% trial

It sends 60% of the visitors to the Americas, where us-east gets two for each one that us-west gets, and overflow takes whatever they can't. Another 39.5% go to eu-west, and 0.5% to a trial. A cap is the most that a cluster may get.

Make a first table:

    splits world.plan world.table

world.table now has a line for each bucket, in order from `0 us-east` to `999 trial`. That's the file for your load balancer.

To take us-east out of service, mark it as drained in the plan, and run the same command again:

    sed -i 's/cap 45%/drained/' world.plan
    splits world.plan world.table

Only the 400 buckets that us-east had are moved. The report begins with a summary, has a paragraph like us-west's for each cluster, and ends with the moves:

    cluster   share  buckets  before  change
    us-east      0%        0     400    -400  drained
    us-west     30%      300     200    +100  full
    eu-west   39.5%      395     395       0
    trial      0.5%        5       5       0
    overflow    30%      300       0    +300  full
    ...
    us-west: 300 buckets
      Line 13 sends it 30% (20% without caps and drains)
        by way of 60% of world > choice 1 of americas > 1/3 of us
        with spill from us-east
      It is full: its cap is 300 buckets.
    ...
    Changing owner: 400 buckets (40%)
      us-east -> us-west: 100 buckets (0-99)
      us-east -> overflow: 300 buckets (100-399)

    The table is saved.

A `~` marks a number that's rounded for display. A cap is always given exactly. A cluster whose share is above 0, but whose goal is no bucket, has the note `rounded to none`, which doesn't change the exit code.

## Plans
A plan has its `buckets`, `cluster` and `keep` lines, and then one rule. A rule's branches are indented below it with spaces. `#` begins a comment. Names have ASCII letters, digits and `- _ . :`.

| Line | Meaning |
|-|-|
| `buckets N` | This sets the size of the table, from 1 to 16777216. |
| `cluster NAME` | This declares a destination. It may be followed by `cap 30%` or `cap 300 buckets`, and by `drained` or `leaving`, either of which gives it no share. They only differ [in a step](#moving-in-steps). A cap covers all the rules that lead to the cluster. A percentage is of the whole table, rounded down to whole buckets. Only a cap in buckets may be larger than the table, so `cap 101%` is a mistake. |
| `keep N` or `keep N-M` | This [keeps a bucket where it is](#keeping-buckets-where-they-are), or a range with both ends included. The buckets have to be in the table, and a range can't run backwards. Lines may repeat or overlap. A cluster may still be called `keep`. |
| `NAME` | This rule sends traffic to that cluster. |
| `split [LABEL]` | This rule divides traffic among its branches. Each begins with a percentage, and they add up to 100%, or else each begins with a plain weight. A branch of 0 is switched off. |
| `fallback [LABEL]` | This rule sends traffic to the first of its branches that can take it. |
| `sliver 1% …` | This is a split's branch that never gets more than its own part of what the split carries, apart from rounding up to a whole bucket. Use it for a trial, since an ordinary branch grows when its neighbors fail. A sliver is a part of its own split, so it still grows when that split takes spill. Put a cap on a trial that must never grow. |

A plan that's cut short may still be a plan. A split with plain weights is valid without its last branches, and the others then get their traffic. So check a copied or generated plan with `--dry-run`.

A label names a rule in the report, and sends no traffic. So it may only be a cluster's name if some line below that rule, at any depth, sends to that cluster. A line counts even if it's switched off or its cluster is drained.

When a branch is full or drained, the split's other branches share its traffic by their weights. When none but slivers can take more, the split is full, and the rule above it sends the rest elsewhere. If the top rule is full before all the traffic is placed, the plan is refused, even if a sliver's cluster still has room. Traffic flows down all of a split's branches at once, so branches that share a cluster fill it in proportion to what they send.

Each exact share is rounded down, and the spare buckets go to the largest remainders. A tie goes to a cluster that would lose a kept bucket without the spare, then to one that already has the extra bucket, and then to the one that's declared first. A cluster is passed over if its spare would leave a split, a fallback or a branch a whole bucket away from its own exact share. So an even split between two regions stays even, however many clusters they have.

## The command
There are three ways to run it:

    splits PLAN TABLE              # replaces TABLE, or creates it
    splits PLAN TABLE --dry-run    # prints the same report, and writes nothing
    splits PLAN TABLE --step 50    # moves only 50 buckets, unless more are forced

TABLE is replaced all at once, so it's never half written, and runs on the same table [take turns](#runs-that-overlap). TABLE's folder has to exist, even for a dry run. A dry run doesn't check permissions or free space.

The exit code says how the run ended.

| Code | Meaning |
|-|-|
| 0 | The run succeeded, and nothing is left to move. |
| 1 | The plan doesn't fit. Nothing was written. |
| 2 | The arguments, the plan or the previous table are wrong, or a file couldn't be read or written. |
| 3 | The report couldn't be printed. Unless it was a dry run, the table was saved. |
| 4 | The step didn't reach the goal, so run it again. Unless it was a dry run, the table was saved. |
| 5 | A run that started later has saved the table. Nothing was written. |
| 102 | Memory ran out. The table is the old one or the new one. |

## Moving in steps
A large change can be made a little at a time. `--step 50` allows 50 buckets to move. `--step 2.5%` is a part of the whole table, rounded down. A step has to be at least one bucket, and may exceed the table. The run exits with 4 until it reaches its *goal*, which is the counts that it would give without `--step`. So this restores us-east after [the first run](#a-first-run), by 5% a minute:

    sed -i 's/drained/cap 45%/' world.plan
    while
      splits world.plan world.table --step 5%
      code=$?
      [ "$code" -eq 4 ]
    do
      sleep 60
    done
    [ "$code" -eq 0 ]  # Any other code is a failure.

The first of its eight reports has the counts and moves of that step. Its shares, notes and explanations describe the goal.

    cluster   share  buckets  before  change  goal
    us-east     40%       50       0     +50   400
    us-west     20%      287     300     -13   200
    eu-west   39.5%      395     395       0   395
    trial      0.5%        5       5       0     5
    overflow     0%      263     300     -37     0

    us-east: 50 buckets, on the way to 400
    ...
    Changing owner: 50 buckets (5%)
      overflow -> us-east: 37 buckets (363-399)
      us-west -> us-east: 13 buckets (587-599)
    Still to move: 350 buckets (35%), in 7 more steps.

Only the table is remembered, so the plan may change on the way. A first table is written whole.

Some moves are *forced*: every bucket of a cluster that's drained or not in the plan, and whatever a cluster holds above its cap. They count toward the step, and all happen even if they exceed it, which the report then says. So a cluster that's missing from the plan loses all its buckets in one step. To empty a cluster step by step, mark it `leaving` in place of `drained`. It can't be both.

The rest of the step is taken from the clusters above their goals, in proportion to what each has still to lose. All the moving buckets go to those below their goals, in proportion to what each lacks. Both times the spares go to the largest remainders, and a tie to the cluster that's declared first.

So each cluster stays between what it had and its goal. The total of a region or a sliver may not: a sliver's new cluster can fill faster than its old one empties. Only a cap holds at every step.

## Keeping buckets where they are
A shrinking cluster gives up its highest buckets, so the same visitors may move again and again. To have others move instead, add any number of lines like these, anywhere before the plan's rule:

    keep 599
    keep 390-399

A kept bucket stays with the cluster that has it in the previous table, in a whole run and in every step. The cluster gives up its highest buckets that aren't kept. `keep` changes no share, and changes a count only by deciding a tie for a spare bucket. So it doesn't decide which cluster a step takes from. A first table is the same without it, and adding or removing a line moves nothing by itself.

`keep` never overrides a drain, a cap or a share. If a cluster is left with fewer buckets than it had kept ones, or with none because it's drained, has finished leaving or isn't in the plan, its highest kept buckets move too. The run succeeds, and its report names them, as does a dry run's:

    Kept, but moved: 10 buckets (390-399), since no other bucket of the same cluster could move instead.

## Runs that overlap
Runs on one table take turns, in no set order. Each uses PLAN as it is when its turn comes, unless it's a pipe. A run never saves over the table of one that started after it. It has its turn first, or else it writes nothing, says why, and exits with 5. That's so even if the later run found the table right already. The last run to start is never refused for this, and a killed run holds up no other. A run whose plan is a pipe starts once it has read it. A dry run takes no turn.

There are limits:
- **A run that's started later with the old plan still undoes a drain,** as the next round of a loop or a scheduled job would. So drain by editing the one plan that they all use.
- A later run only wins if it saves. One that's refused or killed first leaves the earlier runs to go on.
- A run that's suspended in its turn holds up the others until it's resumed or killed.
- A run starts when it first reads the clock, so runs that are launched together may start in any order. Only runs on one machine are put in order.
- The start of the run that saved a table is kept in the file's attribute `user.splits.started`, as the time since the machine booted. It's lost if another program removes the table or replaces it without its attributes. Very rarely, one from before a restart looks like a later run's. Then just run again.
- On a disk that has no attributes, the table's modification time is set to that start instead, and the file is replaced even if nothing moves. There the order is only as exact as the disk's times, setting the date can upset it, and another program's edit counts as a later run.

## What's proved, and what isn't
A proved rule holds for every input, while a tested one has only been tried on some. The proofs start from the plan and the step as they were parsed, and from the bytes of the previous table. They end at the bytes that are written. src/promises.stet states the rules for tables, and src/plan.stet the one for labels.

### Proved
These hold of the text of every table that's saved:
- Every bucket has exactly one destination, which is the name of a cluster of the plan.
- The table has at most 16777216 buckets.
- A drained cluster gets no bucket, and no cluster exceeds its cap. A percentage is compared exactly, with no rounding. So a plan whose caps and drains leave too little room is never saved.
- Only as many buckets change owner as the new counts require.
- After a run that exits with 0, each cluster's count is less than one bucket from the share that the program computed, and a leaving cluster has no bucket.
- After any step, each cluster's count is less than one bucket from that share, or lies between what it was and that share. A leaving cluster never grows.
- With `--step`, no more buckets change owner than the step or the forced moves, whichever is more.
- A kept bucket moves only if its cluster shrinks and has given up every bucket that isn't kept. That holds in a whole run and in a step.
- The table reads back as the same owners, and only replaces a file that's a table of the same size.

These hold of the command:
- It writes no bytes to a file but those of such a table, apart from the attribute that records the run's start, and replaces nothing unless it has built one. So a refusal, or a mistake in the plan or the previous table, leaves the table alone.
- A dry run writes no file. Any other run of a plan that exits with 0 or 4 has saved its table, or has judged the file to be right already and left it in place.
- A run that finds a later run's start recorded on the table writes nothing.
- Saving a first table, or one without `--step`, never exits with 4.

These hold of plans and their numbers:
- In every plan that's accepted, a rule whose label is a cluster's name has a line below it that sends to that cluster.
- The arithmetic of fractions is exact, as is rounding one up or down.
- A percentage cap is converted to the most whole buckets that fit in it.

### Checked on every run
The proofs rely on two checks, which are made before anything is written. A run that failed one would stop with a panic.
- The counts add up to the size of the table, and a step's parts to the buckets that it moves.
- Canceling a common factor doesn't change a fraction's value.

### Only tested
Nothing in this section is proved. These are tested of plans and shares:
- A plan's caps, drains, leaving clusters, `keep` lines, labels and rules are parsed as they were written, and so is `--step`.
- A good label or size isn't refused, and the message about a mistake says what's wrong.
- The exact shares are computed correctly, and just the plans that don't fit are refused. That includes a plan whose rules can't reach the room that's left, as when only a sliver has any. Both are compared with a model that sends traffic drop by drop, on random plans that use the whole language, and whose clusters join, leave and change places between runs.
- A sliver doesn't grow within its split, and rounding leaves a whole region or sliver less than a bucket from its share.

These are tested of the moves and the report:
- The spare buckets go to the right clusters, and a cluster gives up its highest buckets. The moves are compared with a model's.
- A step moves as many buckets as it may, and divides them in proportion. Its counts are compared with a model's, on random plans that change between steps.
- Repeating one plan and step reaches the first run's goal in the steps announced, and moves no bucket twice. A step exits with 4 until it reaches its goal, and then with 0.
- `keep` lines decide a tie so that the fewest kept buckets move, which is compared with every rounding that the shares allow. They change no other count, and no first table.
- The report's counts and moves, and the kept buckets that it says moved, match the saved tables. Its `rounded to none` notes match the model's shares.

These are tested of the command:
- A run doesn't panic or loop forever.
- A dry run fails as the real run does when the table's folder is missing.
- A run builds on what the file holds and saves all of the new text, and only leaves the file in place if it really is right already. A crash or a failing disk leaves the old table or the new one.
- The runs' starts are recorded and compared correctly. Runs take turns, none saves over the table of one that started later, and a killed one holds up no other. A run is held up or killed at each of its file operations, and up to four are run at once in varied orders.

## Speed
There's no limit on clusters or rules. The time depends on how many clusters fill, and on how many splits share them. Other runs on the table wait meanwhile.

| Plan | Time |
|-|-|
| A million buckets and 500 capped clusters, few of them shared | under a second |
| 16777216 buckets and two clusters | 3 s |
| 200 capped clusters, and 200 splits that use 10 each | 4 s |
| 100 capped clusters, and 50 splits that each use them all | 6 s |
| 200 capped clusters, and 50 splits that each use them all | 70 s |
| 5,000 clusters that all fill, in one split | 20 s |

The table has to fit in memory, which takes about 55 bytes a bucket with short names, or 1 GB for the largest.
