// A dish counts once, whichever of its names an order uses.
import ../inbox { from_ann }

table Name | text: Str      | dish: Size {
  tomato   | "Tomato soup"  | 0
  broth    | "broth"        | 0
  salad    | "salad"        | 1
  caesar   | "CAESAR"       | 1
  leaves   | "mixed-leaves" | 1
  creme    | "creme brulee" | 2
  custard  | "Custard"      | 2
}

test "whichever names an order uses for a dish, it counts once, and a repeat is listed" (
  dish_names: List<Name>,
) {
  gap = each("\n", ", ", " and ")
  mail = from_ann("\n{dish_names.map(name => name.text).join(gap)}")
  expect mail.dishes == Set.of(dish_names.map(name => name.dish)).keys()
  expect mail.unmatched.is_empty() == (mail.dishes.size == dish_names.size)
}

test "two names side by side count once if they're one dish's, and else not at all" {
  (first, second) = (each(Name.all), each(Name.all))
  line = each("ONE TWO", "ONE (TWO) please", "Main: ONE - TWO", "[x] ONE (TWO)", "ONE also TWO")
    .replace("ONE", first.text)
    .replace("TWO", second.text)
  mail = from_ann("\n{line}")
  expect mail.dishes == if first.dish == second.dish { [first.dish] } else { List<Size>() }
  expect mail.unmatched == [line]
}
