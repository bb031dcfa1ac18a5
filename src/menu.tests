test "a menu has a dish on each line" {
  menu = Menu.parse("\u{feff}# Thursday\r\n Tomato soup \r\n\r\nCrème brûlée")
  expect menu.dishes.map(dish => copy dish.name) == ["Tomato soup", "Crème brûlée"]
}

test "a menu that can't be matched against is refused" {
  expect Menu.parse("# Thursday\n\n") fails :empty
  expect Menu.parse("Soup\n-----\n") fails :no_name(2)
  expect Menu.parse("Mac & cheese\nSoup\nMAC AND CHEESE.\n") fails :repeated(3)
}

test "the longest name wins" {
  menu = Menu.parse("Fish\nFish and chips\nFish and")
  expect menu.dish_at_start(words.split("fish & chips, please")) == Match { dish: 1, length: 3 }
  expect menu.dish_at_start(words.split("fish, chips")) == Match { dish: 0, length: 1 }
  expect menu.dish_at_start(words.split(each("fishcake", "no fish", ""))) is none
}
