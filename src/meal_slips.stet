// Finds the slips that would feed an animal wrongly if they were served as a meal. Each function
// takes the words of a meal that isn't in quotes.
import time { Date }
import ./weekday { Weekday }

const punctuation = ascii_set_where(c => c is '!'..='~' and not c.is_letter() and not c.is_digit())

// Without this, "1 rat on Sunday" would be served every day.
pub fn has_schedule(words: [Text]) -> Bool {
  for at in 1..words.size {
    follows_on = words[at - 1].trim_chars(punctuation).equals_no_case_ascii("on")
    if follows_on and is_day(words[at].trim_chars(punctuation)) { return true }
  }

  false
}

fn is_day(word: Str) -> Bool {
  Weekday.parse(word) is not none
    or Weekday.all.any(weekday => word.equals_no_case_ascii("{weekday.name}s"))
    or Date.parse(word) is not none
}
