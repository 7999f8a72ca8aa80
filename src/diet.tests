import ./date_set { DateRange }
import ./menu { Menu }
import ./schedule { Effect, undated }
import ./weekday { Weekday, Weekdays }

// January 4, 2027 is a Monday.
fn january(day: Int) -> Date { Date.of(2027, 1, day) else panic("that's not in January") }

fn plain_diet(start: Date, take usual: Menu) -> Diet {
  rules = Schedule.of([StandingRule { from: undated, effect: :feed(usual) }])
  Diet.new("Pip", start, none, rules, DateSet.of([]), [], [])
}

fn otter() -> Diet {
  fish = Menu.rotation([:meal("herring"), :meal("smelt"), :meal("trout")])
  plain_diet(january(4), :rotation([fish, :meal("clams")]))
}

fn Diet.served(self, first: Int, last: Int) -> Text {
  january(first)
    .through(january(last))
    .map(date => match @serving_on(date) {
      :not_started => "."
      :ended(_) => "x"
      :fast => "-"
      :special(meal) => "{meal}*"
      :exception(meal) => "{meal}!"
      :usual(meal) => "{meal}"
    })
    .join(" ")
}

test "the rotation counts from the diet's start" {
  expect otter().served(3, 8) == ". herring clams smelt clams trout"
  expect otter().served(6, 8) == "smelt clams trout"
}

fn on(days: [Weekday]) -> Weekdays {
  var weekdays = Weekdays.empty()
  for day in days { weekdays.add(day) }
  weekdays
}

fn Diet.add_rule(edit self, take effect: Effect, from: Date? = none) {
  rule = StandingRule { from: from?.day_number() else undated, effect }
  @schedule = Schedule.of(@schedule.rules + [rule])
}

test "every rotation waits for a weekly fast or an exception" {
  var pip = otter()
  pip.add_rule(:fast(on([:wednesday])))
  pip.add_rule(:exception(on([:saturday]), :meal("ice")))
  expect pip.served(4, 13) == "herring clams - smelt clams ice! trout clams herring -"
}

test "an exception's own rotation moves on only on its weekdays" {
  var pip = otter()
  pip.add_rule(:exception(on([:monday, :friday]), :rotation([:meal("a"), :meal("b")])))
  expect pip.served(1, 11) == ". . . a! herring clams smelt b! clams trout a!"
}

fn fast(first: Int, last: Int) -> DateRange {
  DateRange { first: january(first).day_number(), last: january(last).day_number() }
}

fn Diet.add_fast(edit self, range: DateRange) {
  fasts = DateSet.of(@fasts.ranges + [range])
  self = Diet.new(@name, @start, @end, @schedule, fasts, @specials, @supplements)
}

test "a fast on dates doesn't make the otter skip a fish" {
  var pip = otter()
  pip.add_fast(fast(4, 4))
  pip.add_fast(fast(7, 9))
  expect pip.served(4, 13) == "- herring clams - - - smelt clams trout clams"
}

test "fasts may overlap and come in any order, and a day counts once" {
  var pip = otter()
  for days in [fast(8, 10), fast(6, 6), fast(5, 9), fast(6, 6), fast(11, 11)] { pip.add_fast(days) }
  expect pip.served(4, 14) == "herring - - - - - - - clams smelt clams"
}

test "a fast on a date beats an exception, whose rotation waits" {
  var pip = otter()
  pip.add_rule(:exception(on([:tuesday]), :rotation([:meal("a"), :meal("b")])))
  pip.add_rule(:fast(on([:wednesday])))
  pip.add_fast(fast(12, 13))
  expect pip.served(4, 19)
    == "herring a! - clams smelt clams trout clams - - herring clams smelt clams trout b!"
}

test "a diet can span the whole calendar" {
  first = Date { year: 0, month: 1, day: 1 }
  last = Date { year: 9999, month: 12, day: 31 }
  var ancient = plain_diet(first, :rotation([:meal("a"), :meal("b")]))
  expect ancient.serving_on(last) == :usual("a")  // That's after 3,652,424 meals.
  ancient.add_fast(DateRange { first: first.day_number() + 1, last: last.day_number() - 1 })
  expect ancient.serving_on(last) == :usual("b")
  ancient.add_fast(DateRange { first: first.day_number(), last: last.day_number() })
  expect ancient.serving_on(each(first, last)) == :fast
}

test "a new usual menu begins at its first entry when it's first served" {
  var pip = otter()
  pip.add_rule(:feed(:rotation([:meal("a"), :meal("b")])), january(10))
  pip.add_rule(:feed(:rotation([:meal("a"), :meal("b")])), january(6))
  pip.add_fast(fast(6, 6))
  expect pip.served(4, 12) == "herring clams - a b a a b a"
}

test "an exception that loses a weekday carries on, and so does the usual menu that gains it" {
  var pip = otter()
  pip.add_rule(:exception(on([:monday, :tuesday]), :rotation([:meal("a"), :meal("b"), :meal("c")])))
  pip.add_rule(:usual(on([:monday, :wednesday])), january(11))
  expect pip.served(4, 19)
    == "a! b! herring clams smelt clams trout clams c! herring clams smelt clams trout clams a!"
}

test "a change on the calendar's first day replaces an undated rule" {
  first = Date { year: 0, month: 1, day: 1 }
  var ancient = plain_diet(first, :meal("old"))
  ancient.add_rule(:feed(:meal("new")), first)
  expect ancient.serving_on(first) == :usual("new")
}

test "special meals can span the whole calendar" {
  first = Date { year: 0, month: 1, day: 1 }
  last = Date { year: 9999, month: 12, day: 31 }
  dates = DateSet.of([DateRange { first: first.day_number(), last: last.day_number() }])
  special = Special { dates, menu: :rotation([:meal("a"), :meal("b")]) }
  var ancient = Diet.new("Tortoise", first, last, otter().schedule, DateSet.of([]), [special], [])
  expect ancient.serving_on(last) == :special("a")
  ancient.add_fast(fast(4, 4))
  expect ancient.serving_on(last) == :special("b")
}
