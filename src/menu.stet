// The day's menu.
import unicode
import ./words

pub type Dish { pub readonly name: Text, words: List<Text> } where words.size > 0
pub type Menu { pub readonly dishes: List<Dish> }

pub type MenuError = empty | no_name(Size) | repeated(Size)  // These hold a line's number.

pub MenuError is Shown {
  fn text(self) -> LogLine {
    match self {
      :empty => "the menu has no dishes"
      :no_name(line) => "line {line} of the menu has no dish's name"
      :repeated(line) => "line {line} of the menu repeats an earlier dish"
    }
  }
}

// Reads one dish from each line, apart from blank lines and those that begin with #.
pub fn Menu.parse(text: Str) -> Menu {
  var dishes = List<Dish>(), seen = Set<List<Text>>()
  for index, line in text.trim_prefix("\u{feff}").lines() {
    name = unicode.trim(line)
    if name.is_empty() or name.starts_with("#") { continue }
    name_words = words_of(name)
    if name_words.is_empty() { fail MenuError.no_name(index + 1) }
    if not seen.add(name_words) { fail MenuError.repeated(index + 1) }
    dishes.push(Dish { name, words: name_words })
  }

  if dishes.is_empty() { fail MenuError.empty }
  Menu { dishes }
}

const closing_punctuation = ascii_set(".,;:!")

fn words_of(name: Str) -> List<Text> { words.split(name.trim_chars(closing_punctuation)) }

// Returns the position of the dish whose name is the whole of this text.
pub fn Menu.dish_named(self, text: Str) -> Size? {
  name_words = words_of(unicode.trim(text))
  @dishes.find_where(dish => dish.words == name_words)
}

// How many words the longest name has.
pub fn Menu.most_words(self) -> Size { @dishes.map(dish => dish.words.size).max() else 0 }

// A dish's position in the menu, and how many words its name has.
pub data Match { dish: Size, length: Size } where length > 0

// Finds the dish whose name these words begin with. The longest name wins, so "fish and chips" is
// one dish even if the menu has "fish" too.
pub fn Menu.dish_at_start(self, sentence: [Text]) -> Match? {
  // A dish is found exactly when its whole name is there, so nothing else is taken for it.
  claim if result is some(found) {
    found.dish < @dishes.size
      and found.length <= sentence.size
      and sentence[..found.length] == @dishes[found.dish].words
  }

  claim every dish in @dishes {
    if dish.words.is_prefix_of(sentence) {
      result is some(found) and found.length >= dish.words.size
    }
  }

  var best: Match? = none
  for position, dish in @dishes {
    length = dish.words.size
    if length > (best?.length else 0) and sentence.first_items(length) == dish.words[..] {
      best = Match { dish: position, length }
    }
  }

  best
}
