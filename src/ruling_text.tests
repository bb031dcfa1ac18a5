const plain_menu = "Tomato soup\nMac & cheese\nCrème brûlée\nChef's special!"

// Returns each dish of a ruling with its portions.
fn served(text: Str, menu_text: Str = plain_menu) -> List<Text> {
  menu = Menu.parse(menu_text)
  :order(servings) = read(text, menu) else panic("it should be an order")
  servings.map(serving => "{menu.dishes[serving.dish].name}: {serving.portions}")
}

test "a message may be nothing, or not an order, in any case" {
  menu = Menu.parse("Nothing\nNot an order")
  expect read(each("nothing", " NOTHING "), menu) == :order([])
  expect read(each("not an order", "Not  An Order"), menu) == :not_an_order
  expect served("1 x nothing", "Nothing") == ["Nothing: 1"]
  expect served("Nothing but greens", "Nothing but greens") == ["Nothing but greens: 1"]
}

test "dishes keep their order, and are spelled as freely as in an order" {
  expect served("CREME-brulee + mac and cheese+(tomato soup).")
    == ["Crème brûlée: 1", "Mac & cheese: 1", "Tomato soup: 1"]
  expect served(each("Chef's special!", "chefs special")) == ["Chef's special!: 1"]
}

test "a dish has 1 to 99 portions" {
  expect served("99 x Tomato soup + 1 X Mac & cheese + 2x Crème brûlée")
    == ["Tomato soup: 99", "Mac & cheese: 1", "Crème brûlée: 2"]
  number = each("0", "100", "-2", "1.5", "99999999999999999999")
  expect served("{number} x Tomato soup") fails :bad_portions(number)
}

test "the longest name wins" {
  menu = "Soup\nBread\nSoup + bread\nBread pudding\nRoll\n2 x Roll\n100 x Peas\nC++"
  (text, expected) = each(
    ("Soup + Bread", "Soup + bread: 1"),
    ("Bread + Soup", "Bread: 1, Soup: 1"),
    ("2 x Soup + Bread + Soup", "Soup + bread: 2, Soup: 1"),
    ("Soup + 1 x Bread", "Soup: 1, Bread: 1"),
    ("Soup + Bread pudding", "Soup: 1, Bread pudding: 1"),
    ("2 x Roll", "2 x Roll: 1"),
    ("3 x Roll + 2 x 2 x Roll", "Roll: 3, 2 x Roll: 2"),
    ("100 x Peas", "100 x Peas: 1"),
    ("C++ + Soup", "C++: 1, Soup: 1"),
  )

  expect served(text, menu).join(", ") == expected
}

test "only a whole name is a dish" {
  name = each(
    "Pizza",
    "soup",
    "nothing",
    "Tomato soup please",
    "Tomato soup, Mac & cheese",
    "2 Tomato soup",
    "x Tomato soup",
    "Tomato soup x 2",
  )

  expect served("Crème brûlée + {each("", "2 x ")}{name}") fails :off_menu(name)
}

test "a dish can't be left out or repeated" {
  expect served(each("", "+", "Tomato soup +", "+ Tomato soup", "2 x")) fails :missing_dish
  expect served("Tomato soup + Mac & cheese + 2 x TOMATO SOUP") fails BadRuling.repeated(
    "Tomato soup"
  )
}

table Awkward | written: Str {
  soup        | "Soup"
  bread       | "Bread"
  both        | "Soup + bread"
  pudding     | "Bread pudding"
  two_rolls   | "2 x Roll"
  plus        | "Salad+"
  excited     | "Pie (hot)!"
}

test "dishes with awkward names read back as they were written" (wanted: Map<Awkward, Portions>) {
  if wanted.is_empty() { return }

  menu = Awkward.all.map(dish => dish.written).join("\n")
  text = wanted.map((dish, portions) => "{portions} x {dish.written}").join(" + ")
  expect served(text, menu) == wanted.map((dish, portions) => "{dish.written}: {portions}")
}

test "a short name stands for its dish, and two names for one are refused" {
  menu = "Soup = broth\nBread = roll, 2 x bun\nPlatter = broth + roll + jam + tea"
  expect served("2 x BROTH + roll.", menu) == ["Soup: 2", "Bread: 1"]
  expect served("3 x broth + roll + jam + tea + 2 x bun", menu) == ["Platter: 3", "Bread: 1"]
  expect served(
    each("roll + Bread", "Bread + 2 x roll", "roll + 2 x bun"),
    menu,
  ) fails BadRuling.repeated("Bread")
}
