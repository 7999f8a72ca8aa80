// January 4, 2027 is a Monday.
fn january(day: Int) -> Date { Date.of(2027, 1, day) else panic("that's not in January") }

fn otter() -> Diet {
  fish = Menu.rotation([:meal("herring"), :meal("smelt"), :meal("trout")])
  Diet.new("Pip", january(4), :rotation([fish, :meal("clams")]))
}

fn Diet.served(self, first: Int, last: Int) -> Text {
  january(first)
    .through(january(last))
    .map(date => match @serving_on(date) {
      :not_started => "."
      :fast => "-"
      :exception(meal) => "{meal}!"
      :usual(meal) => "{meal}"
    })
    .join(" ")
}

test "the rotation counts from the diet's start" {
  expect otter().served(3, 8) == ". herring clams smelt clams trout"
  expect otter().served(6, 8) == "smelt clams trout"
}

fn weekly_rule(line: Int, days: [Weekday], take action: Action) -> WeeklyRule {
  var weekdays = Weekdays.empty()
  for day in days { weekdays.add(day) }
  WeeklyRule { line, weekdays, action }
}

test "every rotation waits for a weekly fast or an exception" {
  var pip = otter()
  pip.add_weekly(weekly_rule(1, [:wednesday], :fast))
  pip.add_weekly(weekly_rule(2, [:saturday], :feed(:meal("ice"))))
  expect pip.served(4, 13) == "herring clams - smelt clams ice! trout clams herring -"
}

test "an exception's own rotation moves on only on its weekdays" {
  var pip = otter()
  pip.add_weekly(weekly_rule(1, [:monday, :friday], :feed(:rotation([:meal("a"), :meal("b")]))))
  expect pip.served(1, 11) == ". . . a! herring clams smelt b! clams trout a!"
}

test "a weekday can't have two rules" {
  var pip = otter()
  pip.add_weekly(weekly_rule(1, [:monday], :fast))
  pip.add_weekly(weekly_rule(2, [:tuesday, :friday], :fast))
  expect pip.add_weekly(
    weekly_rule(3, [:thursday, :friday], each(Action.fast, :feed(:meal("ice"))))
  ) fails Clash { weekday: :friday, earlier_line: 2 }
}
