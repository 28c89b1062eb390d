// Builds and compares tables for the tests. A table is a list of names here, one for each bucket.
import ./bucket_table { BucketTable }

// Gives each of these owners a run of buckets.
pub fn in_runs(runs: [(Str, Int)]) -> List<Text> {
  runs.flat_map(((owner, count)) => List<Text>.filled(count, owner))
}

// The file for these owners. It's written without the help of the program's encoder.
pub fn table_text(owners: [Text]) -> Text {
  List.filled_by(owners.size, bucket => "{bucket} {owners[bucket]}\n").join("")
}

// The file in which one cluster has every bucket.
pub fn all_to(owner: Str, buckets: Int) -> Text { table_text(in_runs([(owner, buckets)])) }

pub fn owner_names(rows: BucketTable) -> List<Text> { rows.owners.map(owner => rows.names[owner]) }

pub fn moved_buckets(before: [Text], after: [Text]) -> List<Int> {
  List.filled_by(after.size, at => Int(at)).filter(at => before[at] != after[at])
}
