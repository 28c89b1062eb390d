// Lemmas about the text of a table.
part of bucket_table

// No later line makes up for a mistake in the first `count`.
proof fn mistakes_last(lines: [[u8]], count: Int) {
  decreases lines.size
  require 0 <= count <= lines.size
  claim if owners_on(lines[..count]) is none { owners_on(lines) is none }

  if count < lines.size { mistakes_last(lines[..lines.size - 1], count) }
}
