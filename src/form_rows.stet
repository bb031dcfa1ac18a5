// Decides whether a line is a form's row that wasn't chosen. Such a row gives no dish.
part of order_line

type Unchosen =
  | declined  // it says no and nothing else, so it's passed over
  | doubtful  // it's blank, or it may say both no and yes, so the cook has to see it

// Returns none for any other line. `tokens` are `all_tokens` without those that say yes.
fn how_unchosen(
  text: Str,
  sentence: [Text],
  all_tokens: [Token],
  tokens: [Token],
  menu: Menu,
) -> Unchosen? {
  names_dish = has_dish(tokens)
  if names_dish and has_unfilled_blank(text, menu) { return :doubtful }
  if is_declined_field(tokens) {
    also_says_yes = all_tokens.any(says_yes) or boxes.has_marked(text)
    return if also_says_yes { :doubtful } else { :declined }
  }

  is_doubtful = tokens.has(:known(:unticked))
    or (names_dish and lacks_answer(tokens, text))
    or offers_both_answers(sentence)
  if is_doubtful { :doubtful } else { none }
}

// Whether a line is a form's field that asks for nothing, such as "[ ] Soup" or "Dessert: none".
// "No soup" and "Quantity: 0" aren't, since they may take back a dish on another line.
fn is_declined_field(tokens: [Token]) -> Bool {
  match tokens {
    [:known(:unticked), :dish(_)] | [:dish(_), :known(:unticked)] => true
    [:dish(_), :known(:colon), :known(:no | :unticked)] => true
    [:known(:label | :quantity), :known(:colon), :known(:no)] => true
    else => false
  }
}

// Whether a row has "yes" beside "no". A mark between them could belong to either.
fn offers_both_answers(sentence: [Text]) -> Bool {
  unmarked = sentence
    .map(word => word[..])
    .filter(word => word is not ("☐" | ":" | "|") and not vocabulary.is_tick(word))
  for at in 0..unmarked.size {
    match unmarked[at..] {
      ["no" | "n", "yes" | "y", ..] | ["no" | "n", "/" | "or", "yes" | "y", ..] => return true
      ["yes" | "y", "no" | "n"] | ["yes" | "y", "/" | "or", "no" | "n", ..] => return true
      ["yes" | "y", "no" | "n", "circle" | "delete" | "tick" | "please", ..] => return true

      // "Yes - no croutons" has only one answer.
      ["yes" | "y", "no" | "n", next, ..] if not next.chars.any(unicode.is_letter) => return true
      else => {}
    }
  }

  false
}

// Whether a line's dish may only be the label of a form's field that has no answer, as in "Soup:",
// "Soup: -", "[-] Soup" and "| Soup | |". In "Soup: Salad", the answer is missing or is in the next
// row. The line is normalized first, so that full-width brackets and bars are seen here.
fn lacks_answer(tokens: [Token], text: Str) -> Bool {
  plain = unicode.nfkd(text)
  if boxes.has_unmarked(plain) or has_one_filled_cell(without_list_number(plain)) { return true }
  for at in 0..tokens.size {
    match tokens[at..] {
      [:dish(_), :known(:colon), :dish(_), ..] => return true
      [:dish(_), :known(:colon), ..] if not tokens[at + 2..].has(:known(:colon)) => {
        if plain.cut_last(':').1 is some(rest) and rest.chars.all(is_blank_mark) { return true }
      }
      else => {}
    }
  }

  text.ends_with(":")
}

// Whether bars part a line into several cells, of which only one has anything in it.
fn has_one_filled_cell(text: Str) -> Bool {
  cells = text.trim_prefix("|").trim_suffix("|").split('|').list()
  cells.size > 1
    and cells.count(cell => cell.chars.any(c => not boxes.is_no_answer(c) and c != '.')) == 1
}

// A star after a colon may only end bold text, while one in a box or a cell is a tick.
fn is_blank_mark(c: Char) -> Bool { boxes.is_no_answer(c) or c is '.' | '*' }
