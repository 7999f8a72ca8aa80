// Meals, and rotations of them.

// What a rule feeds: one meal, or a rotation whose entries are taken in turn.
pub type Menu = meal(Text) | rotation(Entries)
pub type Entries = List<Menu> where it.size > 0

// How many of a rotation's first `turns` turns go to one of its entries.
spec fn times_served(entry: Int, entry_count: Int, turns: Int) -> Int {
  claim result >= 0

  if turns <= 0 or entry_count <= 0 { return 0 }
  earlier = times_served(entry, entry_count, turns - 1)
  if (turns - 1) % entry_count == entry { earlier + 1 } else { earlier }
}

// The rule for rotations: entries are taken in turn, and an inner rotation has moved on once for
// each earlier time that it was served.
pub spec fn meal_in_turn(menu: Menu, turn: Int) -> Text {
  match menu {
    :meal(meal) => meal
    :rotation(entries) => {
      entry = turn.floor_mod(entries.size)
      meal_in_turn(entries[entry], times_served(entry, entries.size, turn))
    }
  }
}

proof fn served_once_a_lap(entry: Int, entry_count: Int, turns: Int) {
  require 0 <= entry < entry_count, turns >= 0
  claim times_served(entry, entry_count, turns)
    == turns / entry_count + if entry < turns % entry_count { 1 } else { 0 }

  if turns > 0 { served_once_a_lap(entry, entry_count, turns - 1) }
}

// Returns the meal that's due once this menu has been served `servings` times.
pub fn Menu.meal_after(self, servings: Size) -> Str {
  claim result == meal_in_turn(self, servings)

  // This is a loop so that rotations can nest to any depth.
  var menu: read Menu = self, turn = servings
  loop {
    // Going down a level doesn't change which meal is due.
    invariant turn >= 0 and meal_in_turn(menu, turn) == meal_in_turn(self, servings)

    match menu {
      :meal(meal) => return meal
      :rotation(entries) => {
        proof served_once_a_lap(turn % entries.size, entries.size, turn)
        menu = entries[turn % entries.size]
        turn /= entries.size
      }
    }
  }
}
