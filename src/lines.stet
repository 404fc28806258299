// What graph files and trace files share: lines of words, with comments.

// Something wrong with a file. Lines are numbered from 1.
pub data Mistake { line: Int, message: Text }

// Yields a file's lines without their endings. LF, CR LF and a lone CR each end one.
pub fn split(file: [u8]) -> Lines { Lines { rest: file } }

pub type Lines { rest: [u8] }

const line_ends = ascii_set("\r\n")

pub Lines is Iterator {
  fn next(edit self) -> [u8]? {
    if @rest.is_empty() { return none }
    (line, after) = @rest.cut_in(line_ends)
    @rest = @rest[line.size..].strip_prefix("\r\n") else after else ""
    without_byte_order_marks(line)
  }
}

// Any line may have begun a file, before several were joined.
fn without_byte_order_marks(line: [u8]) -> [u8] {
  var rest = line
  while rest.strip_prefix("\u{feff}") is some(after) { rest = after }
  rest
}

expect split("a\nb\r\nc\rd\n\r\r\ne").list().join("|") == "a|b|c|d|||e"

// Returns the words before any comment, which starts at a word that begins with #. But after a
// line's first word, one like `#2` doesn't. It's kept if the first word is `before_name`, and is
// otherwise a mistake.
pub fn words(bytes: [u8], line: Int, before_name: Str? = none) -> List<Str> {
  text = bytes.utf8() else fail Mistake { line, message: "the line isn't UTF-8" }
  var found = List<Str>()
  for word in text.words() {
    if word.starts_with("#") {
      if found.is_empty() or word.get(1) is not some('0'..='9') { break }
      if found[0] != before_name {
        problem = "{word} doesn't begin a comment, and can't be a name"
        fail Mistake { line, message: "{problem}. To write a comment, put a space after the #" }
      }
    }

    // Names are printed as they are, so they mustn't be able to control a terminal.
    if word.chars.any(char => char.is_unsafe_to_print()) {
      fail Mistake { line, message: "a name has a control character in it" }
    }

    found.push(word)
  }

  found
}

expect words("  a#1\t-> b # why", 1) == ["a#1", "->", "b"]
expect words([0xff], 7) fails Mistake { line: 7, .. }
expect words("a\u{1b}[2J", 7) fails Mistake { line: 7, .. }
expect words("trace #1 #x #2", 1, before_name: "trace") == ["trace", "#1"]
expect words("trace #1", 7) fails Mistake { line: 7, .. }
expect words("trace #1\u{1b}[2J", 7, before_name: "trace") fails Mistake { line: 7, .. }
