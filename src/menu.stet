// The day's menu.
import unicode
import ./words

pub type Dish { pub readonly name: Text }  // This is its full name.

pub type Menu {
  pub readonly dishes: List<Dish>,
  names: Map<List<Text>, Size>,  // the words of each name, full or short, and its dish's position
}
  claim every name, dish in @names { name.size > 0 and dish < @dishes.size }

// Each number is a line's.
pub type MenuError =
  | empty
  | second_equals(Size)
  | no_name(Size)
  | repeated(Size)
  | empty_short_name(Size)
  | repeated_short_name(Size, Text)

pub MenuError is Shown {
  fn text(self) -> LogLine {
    match self {
      :empty => "the menu has no dishes"
      :second_equals(line) => "line {line} of the menu has a second \"=\""
      :no_name(line) => "line {line} of the menu has no dish's name"
      :repeated(line) => "line {line} of the menu repeats an earlier dish or short name"
      :empty_short_name(line) => "line {line} of the menu has an empty short name"
      :repeated_short_name(line, name) => "line {line} of the menu repeats the name {name}"
    }
  }
}

// Reads one dish from each line, apart from blank lines and those that begin with #.
pub fn Menu.parse(text: Str) -> Menu {
  // Each dish comes from its own line, and every name on that line means it. So no two lines share
  // a name, and there are no other names.
  spec lines = text.trim_prefix("\u{feff}").lines()
  claim if succeeds { result.is_made_of(entries_in(lines)) }

  var menu = Menu { dishes: [], names: Map() }
  for index, line in text.trim_prefix("\u{feff}").lines() {
    invariant menu.is_made_of(entries_in(lines[..index]))

    entry = unicode.trim(line)
    if entry.is_empty() or entry.starts_with("#") { continue }
    menu.add_dish(entry, line: index + 1)
  }

  if menu.dishes.is_empty() { fail MenuError.empty }
  menu
}

spec fn entries_in(lines: [Str]) -> [Str] {
  lines.map(line => unicode.trim(line)).filter(line => line != "" and not line.starts_with("#"))
}

spec fn Menu.is_made_of(self, entries: [Str]) -> Bool {
  @dishes.size == entries.size
    and (every dish in 0..entries.size { @has_entry(entries[dish], dish) })
    and every name, dish in @names { 0 <= dish < entries.size and gives_name(entries[dish], name) }
}

spec fn Menu.has_entry(self, entry: Str, dish: Int) -> Bool {
  (full_name, short_names) = names_in(entry)
  @dishes.get(dish)?.name == unicode.trim(full_name)
    and @names.get(words_of(full_name)) == dish
    and every name in short_names { @names.get(words_of(name)) == dish }
}

spec fn gives_name(entry: Str, name: [Text]) -> Bool {
  (full_name, short_names) = names_in(entry)
  words_of(full_name) == name or any short in short_names { words_of(short) == name }
}

// An entry is "Tomato soup", or "Caesar salad = salad, caesar".
fn Menu.add_dish(edit self, entry: Str, line: Size) {
  spec added = old @dishes.size
  claim if succeeds {
    @dishes.size == added + 1 and (old @dishes).is_prefix_of(@dishes) and @has_entry(entry, added)
  }

  claim every name, dish in old @names { @names.get(name) == dish }
  claim every name, dish in @names {
    (old @names).get(name) == dish or (dish == added and gives_name(entry, name))
  }

  if entry.count("=") > 1 { fail MenuError.second_equals(line) }
  (full_name, short_names) = names_in(entry)
  dish = @dishes.size
  @dishes.push(Dish { name: unicode.trim(full_name) })

  full_words = words_of(full_name)
  if full_words.is_empty() { fail MenuError.no_name(line) }
  if @names.has(full_words) { fail MenuError.repeated(line) }
  @names[full_words] = dish

  for name in short_names {
    short_words = words_of(name)
    if short_words.is_empty() { fail MenuError.empty_short_name(line) }
    if @names.has(short_words) { fail MenuError.repeated_short_name(line, unicode.trim(name)) }
    @names[short_words] = dish
  }
}

// Returns the full name and the short ones, with any spaces that are around them.
fn names_in(entry: Str) -> (Str, List<Str>) {
  (full_name, some(rest)) = entry.cut('=') else return (entry, [])
  (full_name, rest.split(',').list())
}

const closing_punctuation = ascii_set(".,;:!")

fn words_of(name: Str) -> List<Text> {
  words.split(unicode.trim(name).trim_chars(closing_punctuation))
}

// Returns the position of the dish that has the whole of this text as a name.
pub fn Menu.dish_named(self, text: Str) -> Size? { @names.get(words_of(text)) }

pub fn Menu.is_short_name(self, text: Str) -> Bool {
  @dish_named(text) is some(dish) and words_of(text) != words_of(@dishes[dish].name)
}

// How many words the longest name has.
pub fn Menu.most_words(self) -> Size { @names.map((name, _) => name.size).max() else 0 }

// A dish's position in the menu, and how many words the name that was used for it has.
pub data Match { dish: Size, length: Size } where length > 0

// Finds the dish whose name these words begin with. The longest name wins, full or short, so "fish
// and chips" is one dish even if the menu has "fish" too.
pub fn Menu.dish_at_start(self, sentence: [Text]) -> Match? {
  // A dish is found exactly when the whole of a name is there, so nothing else is taken for it.
  claim if result is some(found) {
    found.dish < @dishes.size
      and found.length <= sentence.size
      and @names.get(sentence[..found.length]) == found.dish
  }

  claim every name, _ in @names {
    if name.is_prefix_of(sentence) { result is some(found) and found.length >= name.size }
  }

  var best: Match? = none
  for name, dish in @names {
    length = name.size
    if length > (best?.length else 0) and sentence.first_items(length) == name[..] {
      best = Match { dish, length }
    }
  }

  best
}
