const menu_text = "Soup\nSalad\nChicken\nFish & chips\nCrème brûlée\n7up"

// Returns the names of the dishes that a line asks for, and "?" if the cook has to see the line.
fn reading(text: Str) -> Text {
  menu = Menu.parse(menu_text)
  line = read(text, menu)
  var parts = line.dishes.map(dish => copy menu.dishes[dish].name)
  if not line.is_understood { parts.push("?") }
  parts.join(" ")
}

test "a dish may be asked for politely, or in a form" {
  expect reading(
    each(
      "soup",
      "Hi, I'd like the SOUP today, please!",
      "Sorry, make that soup instead :)",
      "Please change my order to soup",
      "I'll go with the soup",
      "- 1x soup",
      "2. Soup",
      "Main course: Soup",
      "Soup: yes",
      "[x] Soup",
    )
  ) == "Soup"
}

test "a line may ask for several dishes" {
  expect reading("fish and chips and a creme brulee + 7up") == "Fish & chips Crème brûlée 7up"
  expect reading("Chicken, salad") == "Chicken Salad"
}

test "a dish that isn't on the menu is never taken for one that is" {
  expect reading(each("Pizza", "pea soup", "chicken salad", "sopu", "🍕", "Dessert", "寿司")) == "?"
  expect reading(each("Soup and pizza", "pizza, soup", "Soup and dessert")) == "Soup ?"
}

test "a dish counts despite a remark, which the cook sees" {
  expect reading(
    each(
      "Soup, no croutons",
      "Soup with chicken",
      "Soup instead of salad",
      "Soup, not salad",
      "Salad? No, soup",
      "2 x soup",
      "99999999999999999999 soup",
      "Also a soup",
    )
  ) == "Soup ?"
}

test "a dish that may not be wanted isn't counted" {
  expect reading(
    each(
      "Cancel my soup and salad",
      "Soup, cancelled",
      "I don't want soup and salad",
      "Soup? No thanks",
      "Is the soup vegan?",
      "Allergies: chicken",
      "Soup:",
      "[x] Soup [ ] Salad",
    )
  ) == "?"
}

test "a greeting or a declined field needs nobody's attention" {
  expect reading(each("Hi all,", "Many thanks!", "[ ] Soup", "Soup: 0", "Soup: no", "Side: none"))
    == ""
}

test "a field that asks for something without naming it is shown to the cook" {
  expect reading(each("Dessert: yes", "Drink: ✓", "Main course: 1", "Side: yes, please")) == "?"
  expect reading(each("Main: soup, dessert: yes", "Dessert: yes Main: soup")) == "Soup ?"
  expect reading(each("Dessert:", "Dessert: ____", "Quantity: 1", "Qty: none")) == ""
}

// Random text rarely names a dish, so lines are built from these.
table Piece | text: Str {
  soup      | "soup"
  salad     | "salad"
  please    | "please"
  comma     | ","
  colon     | ":"
  no        | "no"
  label     | "main"
  box       | "[ ]"
  two       | "2"
  with_     | "with"
}

test "a line with an unknown dish is never passed over" (before: List<Piece>, after: List<Piece>) {
  pieces = before.map(piece => piece.text) + ["pizza"] + after.map(piece => piece.text)
  expect reading(pieces.join(" ")).ends_with("?")
}
