// What a traffic engineer asks for: a number of buckets, some clusters, and the rules between them.
import ./fraction { Fraction }

pub type BucketCount = Int where 1 <= it <= Size.max_items()

pub data Plan { buckets: BucketCount, clusters: List<Cluster> }

pub data Cluster { name: Text, cap: Cap? = none, is_drained: Bool = false }

pub type Cap = percent(Fraction) | buckets(Size)

// The most buckets that this cap allows in a table of `total`. A part of a bucket doesn't count,
// so a share that's within this is still within it when it's rounded up.
pub fn Cap.in_buckets(self, total: BucketCount) -> Size {
  match self {
    :percent(percent) => percent.times(Fraction(total)).over(Fraction(100)).floor()
    :buckets(count) => count
  }
}

// The most buckets that this cluster may have in a table of `total`.
pub fn Cluster.limit(self, total: BucketCount) -> Size {
  if @is_drained { return 0 }
  if @cap is some(cap) { cap.in_buckets(total) } else { total }
}
