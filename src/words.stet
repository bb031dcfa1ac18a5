// Splits text into words, so that two ways of typing a dish's name compare equal.
import unicode
import ./boxes

type Kind = letter | digit | gap | ignored | symbol

fn kind_of(c: Char) -> Kind {
  // Apostrophes and accents are often left out, so "creme" is "crème" and "Id" is "I'd".
  if c is '\'' | '’' | '\u{300}'..='\u{36f}' or unicode.is_default_ignorable(c) { return :ignored }
  if c.is_space() or c is '"' | '*' | '_' | '•' | '·' { return :gap }
  match unicode.category(c) {
    :decimal_number => :digit
    :nonspacing_mark | :spacing_mark => :letter
    :dash_punctuation | :open_punctuation | :close_punctuation => :gap
    :initial_punctuation | :final_punctuation => :gap
    else => if unicode.is_letter(c) { :letter } else { :symbol }
  }
}

// Returns each run of letters, run of digits and other symbol, in lower case. Symbols are kept
// because they have meaning: "chicken, salad" isn't "chicken salad", and 🍕 is a dish. A form's
// empty box becomes ☐.
pub fn split(text: Str) -> List<Text> {
  var words = List<Text>(), previous = Kind.gap, is_in_box = false
  for c in unicode.nfkd(unicode.fold_full(text)).chars {
    kind = kind_of(c)
    match kind {
      :ignored => continue
      :gap => if is_in_box and boxes.is_closing(c) { words.push("☐") }
      :symbol => words.push(if c == '&' { "and" } else { "{c}" })
      :letter | :digit => {
        if kind != previous { words.push("") }
        words[words.size - 1].push_char(c)
      }
    }

    previous = kind
    is_in_box = boxes.is_opening(c) or (is_in_box and boxes.is_padding(c))
  }

  words
}

// Returns the words before the first colon, with spaces between them.
pub fn label_of(text: Str) -> Text? {
  (label, some(_)) = text.cut(':') else return none
  split(label).join(" ")
}

expect split("  Crème-BRÛLÉE\u{a0}(large) ") == ["creme", "brulee", "large"]
expect split("I’d like 2x mac & cheese!") == ["id", "like", "2", "x", "mac", "and", "cheese", "!"]
expect split("* so\u{ad}up, 🍕") == ["soup", ",", "🍕"]
expect split("[] (_ ) [*] (a )") == ["☐", "☐", "a"]
expect split("").is_empty()
