# Notes

## Open questions
SPEC.md is a short brief. These are the answers that the program gives, and the owner may want others.

- **Where does a full or drained branch's traffic go?** To the other branches of its split, by their weights. It only goes on to a fallback's next choice when the whole split can take no more. So draining one of five sites needs no other edit.
- **May a trial cluster grow when its neighbors fail?** Not if its branch is marked `sliver`, or it has a cap. An unmarked 1% branch is an ordinary one, and may end up with everything.
- **May rounding be bent to move fewer buckets?** Only in a tie. The counts follow the plan, and the moves follow the counts.
- **May the number of buckets change?** No. A balancer would then hash nearly every visitor to another bucket, so a plan whose size differs from the previous table's is an error.

## Rules that must always hold
1. Every bucket has exactly one destination, and it's a cluster of my plan.
2. A drained cluster gets no bucket.
3. No cluster gets more than its cap, not even by rounding.
4. A plan that can't fit is refused, and my table stays as it was.
5. Only as many buckets change owner as the new counts require.
6. Each cluster gets the exact share that my rules give it, rounded up or down to a whole bucket.
7. My table is never half written, and a dry run never touches it.
