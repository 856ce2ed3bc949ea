// The words of one line of a layout, read in order.

// What's wrong with a line, in words for its author.
pub data Mistake { message: Text }

pub fn mistake(message: Str) -> Mistake { Mistake { message } }

const name_characters =
  ascii_set_where(c => c is 'a'..='z' | 'A'..='Z' | '0'..='9' | '.' | '_' | '-')

pub type Words { reversed: List<Text> }

// A bracket is a word by itself, and # starts a comment.
pub fn Words.of(line: Str) -> Words {
  (code, _) = line.cut('#')
  spaced = code.replace("[", " [ ").replace("]", " ] ")
  Words { reversed: spaced.words().map(word => copy word).reversed() }
}

pub fn Words.remaining(self) -> Size { @reversed.size }

// `wanted` describes the word, in case it's missing.
pub fn Words.next(edit self, wanted: Str) -> Text {
  @reversed.pop() else fail mistake("expected {wanted} at the end of the line")
}

// Passes over the next word if it's this one.
pub fn Words.accept(edit self, word: Str) -> Bool {
  if @reversed.last() is some(next) and next == word {
    @reversed.pop()
    return true
  }

  false
}

pub fn Words.keyword(edit self, keyword: Str) {
  word = @next("`{keyword}`")
  if word != keyword { fail mistake("expected `{keyword}`, but found `{word}`") }
}

pub fn Words.name(edit self, wanted: Str) -> Text { parse_name(@next(wanted)) }

pub fn Words.number(edit self, wanted: Str, low: Int, high: Int) -> Int {
  claim if succeeds { low <= result <= high }

  parse_number(@next(wanted), wanted, low, high)
}

pub fn Words.finish(self) {
  if @reversed.last() is some(word) { fail mistake("didn't expect `{word}`") }
}

pub fn parse_name(word: Str) -> Text {
  if word.is_empty() or word.skip(0, name_characters) < word.size {
    fail mistake("`{word}` isn't a name, which has only letters, digits, `.`, `_` and `-`")
  }

  word
}

pub fn parse_number(word: Str, wanted: Str, low: Int, high: Int) -> Int {
  claim if succeeds { low <= result <= high }

  if word.to_int() is some(number) and low <= number <= high { return number }
  fail mistake("expected {wanted} from {low} to {high}, but found `{word}`")
}
