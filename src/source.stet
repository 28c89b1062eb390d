// What the plan and the table have in common as files: lines, names and mistakes.

// Something that's wrong with a file. `line` is none if it's about the file as a whole.
pub data Mistake { line: Int?, message: Text }

// A line with its comment removed. It has at least one word.
pub data Line { number: Int, indent: Str, words: List<Str> } where words.size > 0

pub fn Line.mistake(self, message: Str) -> Mistake { Mistake { line: @number, message } }

const blanks = ascii_set(" \t")

// Calls `handle` on each line that has more than blanks and a comment.
pub fn each_line<E>(text: Str, handle: fn(Line) fails E) {
  for index, line in text.trim_prefix("\u{feff}").lines() {
    (content, _) = line.cut('#')
    words = content.words().list()
    if words.is_empty() { continue }
    handle(Line { number: index + 1, indent: content[..content.skip(0, blanks)], words })
  }
}

const name_bytes =
  ascii_set_where(c => c is 'a'..='z' | 'A'..='Z' | '0'..='9' | '-' | '_' | '.' | ':')

pub spec fn is_name(word: [u8]) -> Bool {
  word.size > 0 and every c in word { name_bytes.has(c) }
}

// Returns `word` if it's a name. Names are ASCII, so that two that look alike are the same.
pub fn Line.name(self, word: Str) -> Text {
  claim succeeds == is_name(word)
  claim if succeeds { result == word }

  if word.is_empty() or word.skip(0, name_bytes) < word.size {
    fail @mistake("'{word}' isn't a name: use ASCII letters, digits and - _ . :")
  }

  word
}
