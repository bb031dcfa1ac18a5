// Reads what a ruling says that its message is, such as "2 x Soup + Salad" or "not an order".
import unicode
import ./mail { Portions, Ruling, Serving }
import ./menu { Menu }

pub type BadRuling = missing_dish | off_menu(Text) | repeated(Text) | bad_portions(Text)

pub BadRuling is Shown {
  fn text(self) -> LogLine {
    match self {
      :missing_dish => "has no dish where one is needed"
      :off_menu(name) => "has {name}, which isn't on the menu"
      :repeated(name) => "has {name} twice"
      :bad_portions(number) => "has {number} portions, and only 1 to 99 are allowed"
    }
  }
}

pub fn read(text: Str, menu: Menu) -> Ruling {
  // Each dish is on the menu, and is there once, so the counts miss none of its portions.
  claim if succeeds and result is :order(servings) {
    every i in 0..servings.size {
      servings[i].dish < menu.dishes.size
        and every j in 0..i { servings[j].dish != servings[i].dish }
    }
  }

  match unicode.words(text.lower_ascii()) {
    ["nothing"] => :order([])
    ["not", "an", "order"] => :not_an_order
    else => :order(read_servings(text.split('+').list(), menu))
  }
}

// The pieces are the text between one "+" and the next.
fn read_servings(pieces: [Str], menu: Menu) -> List<Serving> {
  var servings = List<Serving>(), rest = pieces
  while not rest.is_empty() {
    (serving, length) = serving_at_start(rest, menu)
    if servings.any(earlier => earlier.dish == serving.dish) {
      fail BadRuling.repeated(menu.dishes[serving.dish].name)
    }

    servings.push(serving)
    rest = rest[length..]
  }

  servings
}

// Returns the first serving, and how many pieces it takes up. A name may have "+" or "2 x" in it,
// so the longest is tried first.
fn serving_at_start(pieces: [Str], menu: Menu) -> (Serving, Size) {
  // Each "+" in a name is one of its words.
  for length in reverse 1..min(menu.most_words() + 1, pieces.size) + 1 {
    if serving_of(pieces[..length].join("+"), menu) is some(serving) { return (serving, length) }
  }

  name = unicode.trim(cut_portions(pieces[0])?.1 else pieces[0])
  if name.is_empty() { fail BadRuling.missing_dish }
  fail BadRuling.off_menu(name)
}

fn serving_of(text: Str, menu: Menu) -> Serving? {
  if menu.dish_named(text) is some(dish) { return Serving { dish, portions: 1 } }
  (number, name) = try cut_portions(text)
  dish = try menu.dish_named(name)
  count = number.to_int() else fail BadRuling.bad_portions(number)
  Serving { dish, portions: Portions.of(count) else fail BadRuling.bad_portions(number) }
}

// Cuts "2 x Soup" into its number and its name. "-2" and "1.5" are numbers too, so that they're
// refused as portions.
fn cut_portions(text: Str) -> (Str, Str)? {
  (number, rest) = unicode.split_prefix_where(unicode.trim(text), c => c is '0'..='9' | '-' | '.')
  (times, name) = unicode.split_prefix_where(unicode.trim(rest), c => not c.is_space())
  if number.is_empty() or times is not ("x" | "X") { return none }
  (number, name)
}
