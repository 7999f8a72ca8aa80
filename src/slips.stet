// Finds slips: text that could be read as it stands, but would then feed an animal wrongly. Each
// check returns the message for the keeper, or none if it finds nothing.
import time { Date }
import unicode
import ./date_set { DateRange }
import ./keyword { Keyword }
import ./weekday { Weekday, Weekdays }

// These are written alike, and differ only in their messages.
pub type Item = meal | supplement

// Where an item is written. `rotation_line` is the line of the innermost [ that's open, if any.
pub data Position { rotation_line: Int?, begins_line: Bool }

// Checks a meal or a supplement that isn't in quotes. Only the first slip is reported, so the order
// matters. For example, a comment's words may look like a schedule or an open mark.
pub fn in_item(item: Item, words: [Text], position: Position) -> Text? {
  open_quotation(words)
    else stray_rule(item, words, position)
    else unspaced_comment(item, words)
    else misplaced_schedule(item, words)
    else open_mark(item, words)
}

// Checks an animal's name that isn't in quotes. It may hold any of a meal's other slips.
pub fn in_name(words: [Text]) -> Text? { open_quotation(words) }

// Without this, "fast on Tuesday, 2027-01-05", meant as one day, would make every Tuesday a fast.
pub fn in_fast(weekdays: Weekdays, dates: [DateRange]) -> Text? {
  range = try dates.first_where(each => weekdays.has(Weekday.on(each.first)))
  "a date is written without its weekday, as in `fast on {Date.from_day_number(range.first)}`, "
    + "and a weekly fast goes on its own line"
}

// Without this, [“beef, lean”] would be a rotation of two meals.
fn open_quotation(words: [Text]) -> Text? {
  if not leaves_double_quote_open(words) { return none }
  "a quotation mark is left open: put straight \"quotes\" around the whole name or meal"
}

// Languages point their marks in different ways, so it's a mark's place in its word that says
// whether it opens or closes.
fn leaves_double_quote_open(words: [Text]) -> Bool {
  var open = List<Char>()  // The innermost quotation's mark is last.
  for word in words {
    has_text = word.chars.any(c => unicode.is_letter(c) or unicode.is_digit(c))
    chars = word.char_list()
    var is_front = true
    for at, c in chars {
      if not is_double_quote(c) {
        is_front = false
        continue
      }

      // A mark that stands apart, as in « pâté », could be at either end of a quotation.
      opens = if has_text { is_front } else { at == 0 and open.is_empty() }
      may_be_inches = c == '"' and at > 0 and unicode.is_digit(chars[at - 1])
      if opens { open.push(c) } else if not may_be_inches or open.last() == '"' { _ = open.pop() }
    }
  }

  not open.is_empty()
}

// The last six are the full-width mark, two reversed ones and the three double primes.
fn is_double_quote(c: Char) -> Bool {
  c is '"' | '“' | '”' | '„' | '«' | '»'
    or c is '\u{ff02}' | '\u{201f}' | '\u{2e42}' | '\u{301d}'..='\u{301f}'
}

// Without this, a rule that strayed into a rotation would be served as a meal.
fn stray_rule(item: Item, words: [Text], position: Position) -> Text? {
  first = try words.first()
  keyword = try Keyword.from_name(first.lower_ascii())
  match keyword.reserved {
    :nowhere => none
    :at_line_start_in_rotation => {
      if position.rotation_line is none or not position.begins_line { return none }
      "a supplement goes outside the brackets, and quotes keep this text as a meal"
    }
    :everywhere => {
      message = misplaced_schedule(item, words.first_items(2))
        else "a {item.name} that begins with `{keyword.name}` needs quotes"
      line = position.rotation_line else return message
      "{message}, and a rule can't be inside the [ on line {line}"
    }
  }
}

// Without this, "[hay #no oats, bran]" would serve bran. After the first word, a number such as
// "#5" isn't a comment.
fn unspaced_comment(item: Item, words: [Text]) -> Text? {
  for at, word in words {
    if word.starts_with("#") and (at == 0 or word.get(1) is not some('0'..='9')) {
      return "put a space after # for a comment, or put the {item.name} in quotes"
    }
  }

  none
}

// Without this, "1 rat on Sunday" would be served every day, and "hay from 2027-02-01" at once.
fn misplaced_schedule(item: Item, words: [Text]) -> Text? {
  slip = try first_schedule(words)
  "a schedule is written as {right_form(item, slip)}, and quotes keep this text as a {item.name}"
}

// A schedule that was written inside a meal, with its date.
type ScheduleSlip = on_weekday | on_date(Text) | from(Text) | end(Text)

// A supplement has no `from` or `end`, so it's shown a range of dates.
table right_form(item: Item, slip: ScheduleSlip) -> Text {
  :meal       | :on_weekday    => "`on Sunday feed ...`"
  :meal       | :on_date(date) => "`on {date} feed ...`"
  :meal       | :from(date)    => "`from {date} feed ...`"
  :meal       | :end(date)     => "`end {date}` on a line of its own"
  :supplement | :on_weekday    => "`on Sunday add ...`"
  :supplement | :on_date(date) => "`on Sunday add ...` or `on {date} add ...`"
  :supplement | :from(date)    => "`on Sunday add ...` or `on {date} to DATE add ...`"
  :supplement | :end(date)     => "`on Sunday add ...` or `on DATE to {date} add ...`"
}

const punctuation = ascii_set_where(c => c is '!'..='~' and not c.is_letter() and not c.is_digit())

fn first_schedule(words: [Text]) -> ScheduleSlip? {
  for at in 1..words.size {
    word = words[at - 1].trim_chars(punctuation)
    next = words[at].trim_chars(punctuation)
    if word.equals_no_case_ascii("on") and is_weekday(next) { return :on_weekday }
    if word.equals_no_case_ascii("on") and is_date(next) { return :on_date(next) }
    if word.equals_no_case_ascii("from") and is_date(next) { return :from(next) }
    if word.equals_no_case_ascii("end") and is_date(next) { return :end(next) }
  }

  none
}

fn is_date(word: Str) -> Bool { Date.parse(word) is not none }

fn is_weekday(word: Str) -> Bool {
  Weekday.parse(word) is not none
    or Weekday.from_name(word.lower_ascii().trim_suffix("s")) is not none
}

// Without this, "[fruit (apple, pear)]" would be a rotation of two meals.
fn open_mark(item: Item, words: [Text]) -> Text? {
  mark = try first_open_mark(words)
  "a {mark} is left open: put the whole {item.name} in straight double quotes"
}

fn first_open_mark(words: [Text]) -> Char? {
  if leaves_open(words, '(', ')') { return '(' }
  if leaves_open(words, '{', '}') { return '{' }
  open_single_quote(words)
}

// A closing mark with nothing to close is just text, as in "a) hay".
fn leaves_open(words: [Text], opening: u8, closing: u8) -> Bool {
  var depth = 0
  for word in words {
    for byte in word.bytes {
      if byte == opening { depth += 1 }
      if byte == closing and depth > 0 { depth -= 1 }
    }
  }

  depth > 0
}

// Only a mark that begins a word opens a quotation, since one inside a word is an apostrophe.
fn open_single_quote(words: [Text]) -> Char? {
  var open: Char? = none
  for word in words {
    var is_first = true
    for c in word.chars {
      if c is '\'' | '’' { open = none }
      if is_first and c is '\'' | '‘' { open = open else c }
      is_first = false
    }
  }

  open
}
