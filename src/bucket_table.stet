// The table that load balancers read. Its file has a line such as "17 us-east" for each bucket.
part proofs/bucket_table

import ./source { Line }

// Each bucket's owner is a position in `names`.
pub data BucketTable { names: List<Text>, owners: List<Size> }
  where every owner in owners { owner < names.size }

// The name of each bucket's owner.
pub spec fn BucketTable.by_bucket(self) -> List<List<u8>> {
  claim result.size == @owners.size
  claim every bucket, owner in @owners { result[bucket] == @names[owner] }

  @owners.map(owner => @names[owner].bytes)
}

pub fn BucketTable.counts_by_name(self) -> Map<Text, Int> {
  var counts = Map<Text, Int>()
  for owner in @owners { counts.increment(@names[owner]) }
  counts
}

// The file for these owners.
pub spec fn text_of(owners: [[u8]]) -> [u8] {
  if owners.size == 0 { return [] }
  last = owners.size - 1
  text_of(owners[..last]) + decimal(last) + " " + owners[last] + "\n"
}

pub fn BucketTable.encode(self) -> Text {
  claim result == text_of(@by_bucket())
  claim if every name in @names { source.is_name(name) } { owners_in(result) == @by_bucket() }

  var text = ""
  for bucket, owner in @owners { text.add("{bucket} {@names[owner]}\n") }

  proof if every name in @names { source.is_name(name) } { reads_back(@by_bucket()) }
  text
}

// The owners that a file lists, or none if it isn't a table.
pub spec fn owners_in(text: [u8]) -> List<List<u8>>? { owners_on(source.lines_in(text)) }

// The buckets have to be in order from 0, which rules out a gap and a second owner.
spec fn owners_on(lines: [[u8]]) -> List<List<u8>>? {
  if lines.size == 0 { return some([]) }
  earlier = try owners_on(lines[..lines.size - 1])
  match source.words_on(lines[lines.size - 1]) {
    [] => earlier
    [bucket, name] if bucket.parse_digits(10) == earlier.size and source.is_name(name) =>
      earlier + [name]
    else => none
  }
}

pub fn parse(text: Str) -> BucketTable {
  claim if succeeds { owners_in(text) == result.by_bucket() } else { owners_in(text) is none }

  var ids = Map<Text, Size>(), owners = List<Size>()
  lines = text.lines()
  prove lines == source.lines_in(text)
  for index, raw in lines {
    invariant every id, name in ids.keys() { ids.get(name) == id }
    invariant every owner in owners { owner < ids.size }
    invariant owners_on(lines[..index]) is some(names)
      and names.size == owners.size
      and every bucket, owner in owners { names[bucket] == ids.keys()[owner] }

    proof mistakes_last(lines, index + 1)
    line = Line.parse(index + 1, raw) else continue
    [bucket, word] = line.words else fail line.mistake("expected a bucket and a cluster's name")
    if bucket.parse_digits(10) != owners.size {
      fail line.mistake("expected bucket {owners.size}, not '{bucket}'")
    }

    next_id = ids.size
    owners.push(ids.get_or_insert(line.name(word), next_id))
  }

  BucketTable { names: ids.keys(), owners }
}
