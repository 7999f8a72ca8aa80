fn rotation_of(meals: [Str]) -> Menu { :rotation(meals.map(meal => Menu.meal(meal))) }

fn first_meals(menu: Menu, count: Size) -> Text {
  List.filled_by(count, servings => "{menu.meal_after(servings)}").join(" ")
}

test "a single meal is served every time" { expect first_meals(:meal("hay"), 3) == "hay hay hay" }

test "a rotation starts again after its last entry" {
  expect first_meals(rotation_of(["a", "b", "c"]), 5) == "a b c a b"
}

test "the otter alternates fish and shellfish, and the fish cycle" {
  otter = Menu.rotation([rotation_of(["herring", "smelt", "trout"]), :meal("clams")])
  expect first_meals(otter, 8) == "herring clams smelt clams trout clams herring clams"
}

test "a rotation three deep moves on only when it's reached" {
  menu = Menu.rotation([:rotation([rotation_of(["a", "b"]), :meal("c")]), :meal("x")])
  expect first_meals(menu, 9) == "a x c x b x c x a"
}
