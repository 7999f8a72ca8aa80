// Finds the slips that would feed an animal wrongly if they were served as a meal. Each function
// takes the words of a meal or a supplement that isn't in quotes.
import time { Date }
import ./weekday { Weekday }

const punctuation = ascii_set_where(c => c is '!'..='~' and not c.is_letter() and not c.is_digit())

// A schedule that was written inside a meal, with its date.
pub type ScheduleSlip = on_weekday | on_date(Text) | from(Text) | end(Text)

// Without this, "1 rat on Sunday" would be served every day, and "hay from 2027-02-01" at once.
pub fn first_schedule(words: [Text]) -> ScheduleSlip? {
  for at in 1..words.size {
    word = words[at - 1].trim_chars(punctuation)
    next = words[at].trim_chars(punctuation)
    if word.equals_no_case_ascii("on") and is_weekday(next) { return :on_weekday }
    if word.equals_no_case_ascii("on") and is_date(next) { return :on_date(next) }
    if word.equals_no_case_ascii("from") and is_date(next) { return :from(next) }
    if word.equals_no_case_ascii("end") and is_date(next) { return :end(next) }
  }

  none
}

fn is_date(word: Str) -> Bool { Date.parse(word) is not none }

fn is_weekday(word: Str) -> Bool {
  Weekday.parse(word) is not none
    or Weekday.from_name(word.lower_ascii().trim_suffix("s")) is not none
}

// Without this, "[fruit (apple, pear)]" would be a rotation of two meals.
pub fn open_mark(words: [Text]) -> Char? {
  if leaves_open(words, '(', ')') { return '(' }
  if leaves_open(words, '{', '}') { return '{' }
  open_single_quote(words)
}

// A closing mark with nothing to close is just text, as in "a) hay".
fn leaves_open(words: [Text], opening: u8, closing: u8) -> Bool {
  var depth = 0
  for word in words {
    for byte in word.bytes {
      if byte == opening { depth += 1 }
      if byte == closing and depth > 0 { depth -= 1 }
    }
  }

  depth > 0
}

// Only a mark that begins a word opens a quotation, since one inside a word is an apostrophe.
fn open_single_quote(words: [Text]) -> Char? {
  var open: Char? = none
  for word in words {
    var is_first = true
    for c in word.chars {
      if c is '\'' | '’' { open = none }
      if is_first and c is '\'' | '‘' { open = open else c }
      is_first = false
    }
  }

  open
}

// Without this, "[hay #no oats, bran]" would serve bran. A number such as "#5" isn't a comment.
pub fn has_comment(words: [Text]) -> Bool {
  words.any(word => word.starts_with("#") and word.get(1) is not some('0'..='9'))
}
