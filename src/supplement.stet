// What's added to an animal's food, such as a vitamin, and on which days.
import time { Date }
import ./date_set { DateSet, includes }
import ./weekday { Weekday, Weekdays, calendar_weekday }

pub data Supplement { when: When, text: Text }
pub type When = daily | weekly(Weekdays) | dated(DateSet)

pub spec fn names_date(when: When, date: Date) -> Bool {
  match when {
    :daily => true
    :weekly(weekdays) => weekdays.has(calendar_weekday(date))
    :dated(dates) => includes(dates.ranges, date.day_number())
  }
}

pub fn When.has(self, date: Date) -> Bool {
  claim result == names_date(self, date)

  match self {
    :daily => true
    :weekly(weekdays) => weekdays.has(Weekday.on(date.day_number()))
    :dated(dates) => dates.has(date.day_number())
  }
}
