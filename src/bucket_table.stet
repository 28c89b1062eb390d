// The table that load balancers read. Its file has a line such as "17 us-east" for each bucket.
import ./source

// Each bucket's owner is a position in `names`.
pub data BucketTable { names: List<Text>, owners: List<Size> }
  where every owner in owners { owner < names.size }

// The name of each bucket's owner.
pub spec fn BucketTable.by_bucket(self) -> List<List<u8>> {
  claim result.size == @owners.size
  claim every bucket, owner in @owners { result[bucket] == @names[owner] }

  @owners.map(owner => @names[owner].bytes)
}

pub fn BucketTable.counts_by_name(self) -> Map<Text, Int> {
  var counts = Map<Text, Int>()
  for owner in @owners { counts.increment(@names[owner]) }
  counts
}

pub fn BucketTable.encode(self) -> Text {
  var text = ""
  for bucket, owner in @owners { text.add("{bucket} {@names[owner]}\n") }
  text
}

// The buckets have to be in order from 0, which rules out a gap and a second owner.
pub fn parse(text: Str) -> BucketTable {
  var ids = Map<Text, Size>(), owners = List<Size>()
  source.each_line(text, line => {
    [bucket, word] = line.words else fail line.mistake("expected a bucket and a cluster's name")
    if bucket.parse_digits(10) != owners.size {
      fail line.mistake("expected bucket {owners.size}, not '{bucket}'")
    }

    next_id = ids.size
    owners.push(ids.get_or_insert(line.name(word), next_id))
  })

  BucketTable { names: ids.keys(), owners }
}
