test "a menu has a dish on each line" {
  menu = Menu.parse("\u{feff}# Thursday\r\n Tomato soup \r\n\r\nCrème brûlée")
  expect menu.dishes.map(dish => copy dish.name) == ["Tomato soup", "Crème brûlée"]
}

test "a menu that can't be matched against is refused" {
  expect Menu.parse("# Thursday\n\n") fails :empty
  expect Menu.parse("Soup\n-----\n") fails :no_name(2)
  expect Menu.parse("Mac & cheese\nSoup\nMAC AND CHEESE.\n") fails :repeated(3)
}

test "the longest name wins" {
  menu = Menu.parse("Fish\nFish and chips\nFish and")
  expect menu.dish_at_start(words.split("fish & chips, please")) == Match { dish: 1, length: 3 }
  expect menu.dish_at_start(words.split("fish, chips")) == Match { dish: 0, length: 1 }
  expect menu.dish_at_start(words.split(each("fishcake", "no fish", ""))) is none
}

test "a dish may have short names, which aren't part of its own" {
  menu = Menu.parse("""
    # dish = short names = optional
    Tomato soup=soup
    Rice, peas and beans
    Fish, chips and peas \u{a0}=  fish ,Cod & chips\t,\u{a0}brûlée!
    """)

  expect menu.dishes.map(dish => copy dish.name)
    == ["Tomato soup", "Rice, peas and beans", "Fish, chips and peas"]
  expect menu.dish_named(each("tomato soup", "SOUP")) == 0
  expect menu.dish_named(each("fish, chips & peas", "Fish", "cod and chips", "brulee")) == 2
  expect menu.dish_named(each("optional", "tomato", "Tomato soup=soup", "rice", "cod", "")) is none
}

test "the longest name wins, whether it's full or short" {
  menu = Menu.parse("Fish pie = fish\nFish and chips\nPlatter = fish and chips and peas")
  expect menu.dish_at_start(words.split("fish and peas")) == Match { dish: 0, length: 1 }
  expect menu.dish_at_start(words.split("fish pie")) == Match { dish: 0, length: 2 }
  expect menu.dish_at_start(words.split("fish and chips")) == Match { dish: 1, length: 3 }
  expect menu.dish_at_start(words.split("fish & chips & peas")) == Match { dish: 2, length: 5 }
}

fn complaint_about(text: Str) -> Text {
  _ = Menu.parse(text) catch e { return "{e}" }
  panic("the menu was accepted")
}

test "the first wrong line is named, with what's wrong with it" {
  (line, complaint) = each(
    ("Pea soup = pea = green", "has a second \"=\""),
    ("Pea soup ==", "has a second \"=\""),
    ("= pea", "has no dish's name"),
    ("--- = pea", "has no dish's name"),
    ("Pea soup =", "has an empty short name"),
    ("Pea soup = pea,", "has an empty short name"),
    ("Pea soup = pea, , green", "has an empty short name"),
    ("Pea soup = -", "has an empty short name"),
    ("Soup.", "repeats an earlier dish or short name"),
    ("Tomato-soup = red", "repeats an earlier dish or short name"),
    ("Pea soup = pea, SOUP", "repeats the name SOUP"),
    ("Pea soup = tomato soup", "repeats the name \"tomato soup\""),
    ("Pea soup = pea, Péa", "repeats the name \"Péa\""),
    ("Peas = peas", "repeats the name peas"),
  )

  expect complaint_about("# Wednesday\nTomato soup = soup\n\n{line}\nChicken curry =\n")
    == "line 4 of the menu {complaint}"
}

// Names that are spelled differently match if they have the same key. One with no key is empty.
table Name | text: Str        | key: Str {
  soup     | "Soup"           | "soup"
  loud     | " SOUP! "        | "soup"
  pea_soup | "Pea soup"       | "pea soup"
  pea      | "pea"            | "pea"
  mac      | "Mac & cheese"   | "mac"
  dashed   | "mac-and-cheese" | "mac"
  creme    | "Crème"          | "creme"
  salad    | "salad"          | "salad"
  fish     | "fish"           | "fish"
  dash     | " - "            | ""
}

test "a menu is refused at its first wrong line, or else each name means its own line's dish" (
  first: (Name, List<Name>),
  more: List<(Name, List<Name>)>,
) {
  var text = "", meanings = Map<Text, Size>()
  for dish, (full, short) in [first] + more {
    text.add(full.text)
    if not short.is_empty() { text.add("={short.map(name => name.text).join(",")}") }
    text.add("\n")
    for name in [full] + short {
      if name.key == "" or meanings.has(name.key) {
        expect complaint_about(text + "==").starts_with("line {dish + 1} of the menu ")
        return
      }

      meanings[name.key] = dish
    }

    menu = Menu.parse(text)
    expect menu.dishes.size == dish + 1 and menu.dishes[dish].name == full.text.trim()
    expect Name.all.all(name => menu.dish_named(name.text) == meanings.get(name.key))
  }
}
