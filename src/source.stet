// What the plan and the table have in common as files: lines, names and mistakes.

// Something that's wrong with a file. `line` is none if it's about the file as a whole.
pub data Mistake { line: Int?, message: Text }

// A line with its comment removed. It has at least one word.
pub data Line { number: Int, indent: Str, words: List<Str> } where words.size > 0

pub fn Line.mistake(self, message: Str) -> Mistake { Mistake { line: @number, message } }

const blanks = ascii_set(" \t")

// A file's lines, after any byte-order mark.
pub spec fn lines_in(text: [u8]) -> List<List<u8>> {
  lines = text.line_list()
  if lines.size > 0 and lines[0].starts_with("\u{feff}") {
    if text.size == 3 { [] } else { [lines[0][3..]] + lines[1..] }
  } else {
    lines
  }
}

// The words of a line, up to any comment.
pub spec fn words_on(line: [u8]) -> List<List<u8>> { line.cut('#').0.word_list() }

// Returns none if the line only has blanks and a comment.
pub fn Line.parse(number: Int, text: Str) -> Line? {
  claim if result is some(line) { line.words == words_on(text) } else { words_on(text).size == 0 }

  (content, _) = text.cut('#')
  words = content.words().list()
  if words.is_empty() { return none }
  Line { number, indent: content[..content.skip(0, blanks)], words }
}

const name_bytes =
  ascii_set_where(c => c is 'a'..='z' | 'A'..='Z' | '0'..='9' | '-' | '_' | '.' | ':')

pub spec fn is_name(word: [u8]) -> Bool {
  word.size > 0 and every c in word { name_bytes.has(c) }
}

// Returns `word` if it's a name. Names are ASCII, so that two that look alike are the same.
pub fn Line.name(self, word: Str) -> Text {
  claim succeeds == is_name(word)
  claim if succeeds { result == word }

  if word.is_empty() or word.skip(0, name_bytes) < word.size {
    fail @mistake("'{word}' isn't a name: use ASCII letters, digits and - _ . :")
  }

  word
}
