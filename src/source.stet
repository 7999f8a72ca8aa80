// The words, comments and line numbers of a diet file.
import scan
import unicode

// A mistake in the file.
pub data Problem { line: Int, message: Text }

// A position in the file. Between calls it's never at a space or a comment.
pub type Source {
  input: scan.Scanner,
  pub readonly line: Int,
  line_start: Size = 0,  // The offset where this line's indentation ends.
}

pub fn Source.new(text: Str) -> Source {
  var source = Source { input: scan.new(text), line: 1 }
  source.skip_indentation()
  source
}

pub fn Source.problem(self, take message: Text) -> Problem { Problem { line: @line, message } }

pub fn Source.is_at_end(self) -> Bool { @input.is_at_end() }

pub fn Source.is_at_line_start(self) -> Bool { @input.offset() == @line_start }

pub fn Source.is_at_line_end(self) -> Bool { @input.peek() is none | some('\n') }

pub fn Source.is_at_digit(self) -> Bool { @input.peek() is some('0'..='9') }

// A comment needs a space after its #, so that "pellet #5" keeps its number.
fn Source.is_at_comment(self) -> Bool {
  after_mark = @input.rest.strip_prefix("#") else return false
  after = after_mark.trim_start_chars("#")
  (next, _) = after.decode_char(0) else return true
  next.is_space()
}

fn Source.skip_spaces(edit self) {
  _ = @input.eat_chars_while(c => c.is_space() and c != '\n')
  if @is_at_comment() { _ = @input.eat_until('\n') }
}

fn Source.skip_indentation(edit self) {
  @skip_spaces()
  @line_start = @input.offset()
}

// Moves to the next line that has something on it, if this one has nothing left.
pub fn Source.skip_line_ends(edit self) {
  while @input.eat("\n") {
    @line += 1
    @skip_indentation()
  }
}

// Consumes a punctuation mark if it comes next, and returns whether it did.
pub fn Source.eat(edit self, mark: Str) -> Bool {
  is_found = @input.eat(mark)
  @skip_spaces()
  is_found
}

// Returns the next word, which is empty at a comma, a bracket or the end of the line. Fails at a
// comma between digits, where it's unclear whether the word has ended.
pub fn Source.word(edit self) -> Text {
  word: Text = @input.eat_chars_while(c => not c.is_space() and c is not ',' | '[' | ']')
  if is_split_number(word, @input.rest) {
    fail @problem("a comma between digits is unclear: put a space after it, or use quotes")
  }

  @skip_spaces()
  word
}

// Without this, "[1,5 kg fish]" would be a rotation of "1" and "5 kg fish".
fn is_split_number(before: Str, after: Str) -> Bool {
  (next, _) = after.strip_prefix(",")?.decode_char(0) else return false
  unicode.is_digit(next) and before.char_list() is [.., last] and unicode.is_digit(last)
}

// Consumes a word if it comes next, in any case, and returns whether it did.
pub fn Source.eat_keyword(edit self, keyword: Str) -> Bool {
  var ahead = copy self
  is_found = ahead.word().equals_no_case_ascii(keyword)
  if is_found { self = ahead }
  is_found
}

// Returns the words before the next comma, bracket or end of line.
pub fn Source.words(edit self) -> List<Text> {
  var words = List<Text>()
  loop {
    word = @word()
    if word.is_empty() { return words }
    words.push(word)
  }
}

// Returns what's between a pair of quotes, or none if no quote comes next.
pub fn Source.quoted(edit self) -> Text? {
  if not @input.eat("\"") { return none }
  text: Text = @input.eat_chars_while(c => c is not '"' | '\n')
  if not @eat("\"") { fail @problem("this quote isn't closed") }
  if text.chars.all(c => c.is_space()) { fail @problem("there's nothing in these quotes") }

  text.replace("\t", " ")  // A sheet's columns can't hold a tab.
}
