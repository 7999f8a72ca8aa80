// One animal's diet, and what it's served on each date.
import time { Date }
import ./menu { Menu }

pub type Diet { pub readonly name: Text, pub readonly start: Date, usual: Menu }

pub type Serving = not_started | usual(Str)

pub fn Diet.new(take name: Text, start: Date, take usual: Menu) -> Diet {
  Diet { name, start, usual }
}

// This depends on nothing but the diet and the date, so the printed range can't change it.
pub fn Diet.serving_on(self, date: Date) -> Serving {
  days = time.days_between(@start, date)
  if days < 0 { :not_started } else { :usual(@usual.meal_after(days)) }
}
