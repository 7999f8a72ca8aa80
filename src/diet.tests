// January 4, 2027 is a Monday.
fn january(day: Int) -> Date { Date.of(2027, 1, day) else panic("that's not in January") }

fn otter() -> Diet {
  fish = Menu.rotation([:meal("herring"), :meal("smelt"), :meal("trout")])
  Diet.new("Pip", january(4), :rotation([fish, :meal("clams")]))
}

fn Diet.served(self, first: Int, last: Int) -> Text {
  january(first)
    .through(january(last))
    .map(date => match @serving_on(date) {
      :not_started => "."
      :usual(meal) => "{meal}"
    })
    .join(" ")
}

test "the rotation counts from the diet's start" {
  expect otter().served(3, 8) == ". herring clams smelt clams trout"
  expect otter().served(6, 8) == "smelt clams trout"
}
