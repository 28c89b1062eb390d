// Lemmas about the text of a table.
part of bucket_table

// No later line makes up for a mistake in the first `count`.
proof fn mistakes_last(lines: [[u8]], count: Int) {
  decreases lines.size
  require 0 <= count <= lines.size
  claim if owners_on(lines[..count]) is none { owners_on(lines) is none }

  if count < lines.size { mistakes_last(lines[..lines.size - 1], count) }
}

proof fn reads_back(owners: [[u8]]) {
  require owners.size <= Size.max_items(), every owner in owners { source.is_name(owner) }
  claim owners_in(text_of(owners)) == owners

  lines_read_back(owners)
}

proof fn lines_read_back(owners: [[u8]]) {
  decreases owners.size
  require owners.size <= Size.max_items(), every owner in owners { source.is_name(owner) }

  spec text = text_of(owners)
  claim owners_on(text.line_list()) == owners
  claim text.size == 0 or text[0] == '0' and text[text.size - 1] == '\n'

  if owners.size > 0 {
    last = owners.size - 1
    lines_read_back(owners[..last])
    two_words(decimal(last), owners[last])
    number_reads_back(last, 0)
  }
}

proof fn two_words(first: [u8], second: [u8]) {
  require source.is_name(first), source.is_name(second)
  claim source.words_on(first + " " + second) == [first, second]

  line = first + " " + second
  prove line.cut('#').0 == line
}
