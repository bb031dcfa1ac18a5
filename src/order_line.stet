// Finds the dishes that one line of an order asks for. It never guesses at a spelling.
part blanks, form_rows

import unicode
import ./boxes
import ./menu { Match, Menu }
import ./vocabulary { Role }
import ./words

pub data OrderLine {
  text: Text,
  dishes: List<Size>,   // what it asks for, as positions in the menu
  is_understood: Bool,  // `dishes` is all that it has to tell the cook
  named: List<Size>,    // each dish from the menu that's in it, whether or not it's wanted
  is_decision: Bool,    // it names a dish, declines or takes something back
  is_correction: Bool,  // it says "instead", or the like
  is_unchosen: Bool,    // it's a form's row that's blank, unticked or declined
  is_short_name: Bool,  // it has a dish's short name, and nothing else
  may_be_chance: Bool,  // it has an unknown word, and names dishes only by one-word names
}

pub fn OrderLine.names_dish(self) -> Bool { not @named.is_empty() }

// Whether the line has nothing to tell the kitchen, as "Hi all," and "Thanks!" haven't.
pub fn OrderLine.is_courtesy(self) -> Bool { @is_understood and not @is_decision }

type Token = dish(Match) | known(Role) | unknown

fn has_dish(tokens: [Token]) -> Bool { tokens.any(token => token is :dish(_)) }

fn dishes_in(tokens: [Token]) -> List<Size> {
  tokens.filter_map(token => if token is :dish(found) { found.dish } else { none })
}

fn says_yes(token: Token) -> Bool { token is :known(:yes | :tick) }

pub fn read(text: Str, menu: Menu) -> OrderLine {
  claim result.text == text

  // A line is understood only if each word is part of a dish's name or of a known phrase.
  spec sentence = sentence_of(text)
  claim if result.is_understood {
    every word in 0..sentence.size { is_known(sentence, word, menu) }
  }

  // Nor is it understood if a dish in it is left out, unless that's all that it says.
  spec found = tokenize(sentence, menu)
  claim every token in found {
    if token is :dish(name) { result.named.has(name.dish) and result.is_decision }
  }

  claim if result.is_understood and not only_declines(text, menu) {
    every dish in result.named { result.dishes.has(dish) }
  }

  claim result.named.is_empty() or result.is_decision
  claim if result.names_dish() and has_unfilled_blank(text, menu) {
    result.dishes.is_empty() and not result.is_understood
  }

  line_words = sentence_of(text)
  all_tokens = tokenize(line_words, menu)
  tokens = all_tokens.filter(token => not says_yes(token))
  unchosen = how_unchosen(text, line_words, all_tokens, tokens, menu)
  (dishes, is_understood) = read_tokens(tokens, unchosen)
  OrderLine {
    text,
    dishes,
    is_understood: is_understood and not has_field_without_dish(tokens, text),
    named: dishes_in(tokens),
    is_decision: tokens.any(
      token => token is :dish(_) | :known(:instead | :no | :unticked | :withdrawal)
    ),
    is_correction: tokens.has(:known(:instead)),
    is_unchosen: unchosen is not none,
    is_short_name: has_dish(tokens)
      and menu.is_short_name(without_list_number(text))
      and not boxes.has_marked(text),
    may_be_chance: tokens.has(:unknown)
      and not tokens.any(token => token is :dish(found) and found.length > 1),
  }
}

// The line has "no" or an empty box, and no unknown word, and nothing in it says yes.
pub spec fn only_declines(text: Str, menu: Menu) -> Bool {
  tokens = tokenize(sentence_of(text), menu)
  (tokens.has(:known(:no)) or tokens.has(:known(:unticked)))
    and every token in tokens { token is not (:unknown | :known(:yes | :tick)) }
}

spec fn is_known(sentence: [Text], word: Int, menu: Menu) -> Bool {
  any start in 0..min(word + 1, sentence.size) {
    (menu.dish_at_start(sentence[start..]) is some(found) and word < start + found.length)
      or (vocabulary.phrase_at_start(sentence[start..]) is some(phrase)
        and word < start + phrase.length)
  }
}

// Returns the dishes, and whether they're all that the line has to say.
fn read_tokens(tokens: [Token], unchosen: Unchosen?) -> (List<Size>, Bool) {
  claim if tokens.has(:unknown) and unchosen != :declined { not result.1 }

  match unchosen {
    some(:declined) => ([], true)
    some(:doubtful) => ([], false)
    none => if tokens.has(:known(:withdrawal)) { ([], false) } else { read_clauses(tokens) }
  }
}

fn sentence_of(text: Str) -> List<Text> { words.split(without_list_number(text)) }

fn tokenize(sentence: [Text], menu: Menu) -> List<Token> {
  claim result.has(:unknown) or every word in 0..sentence.size { is_known(sentence, word, menu) }

  var tokens = List<Token>(), at = 0
  while at < sentence.size {
    if menu.dish_at_start(sentence[at..]) is some(found) {
      tokens.push(:dish(found))
      at += found.length
    } else if vocabulary.phrase_at_start(sentence[at..]) is some(phrase) {
      if phrase.role is not (:filler | :greeting) { tokens.push(:known(phrase.role)) }
      at += phrase.length
    } else {
      tokens.push(:unknown)
      at += 1
    }
  }

  tokens
}

// The 2 in "2. Salad" isn't a quantity.
fn without_list_number(text: Str) -> Str {
  (first, some(rest)) = text.cut(' ') else return text
  number = first.strip_suffix(".") else first.strip_suffix(")") else return text
  if number.to_u64() is none { text } else { rest }
}

// "Dessert: yes" and "Main: 1" ask for something, though they have no unknown word. A field that's
// blank doesn't.
fn has_field_without_dish(tokens: [Token], text: Str) -> Bool {
  for at in 0..tokens.size {
    match tokens[at..] {
      [:known(:label), :known(:colon)] => return words.split(text).last() != ":"
      [:known(:label), :known(:colon), :known(:joiner | :label), ..] => return true
      else => {}
    }
  }

  false
}

// Returns the dishes, and whether every word was understood. A clause counts only if it names one
// dish and no unknown word, so "pea soup" isn't taken for "soup", nor "chicken salad" for two. It
// may name that dish again, as "salad (Caesar)" does, and then the dish is returned twice.
fn read_clauses(tokens: [Token]) -> (List<Size>, Bool) {
  claim if tokens.has(:unknown) { not result.1 }
  claim if result.1 {
    every token in tokens {
      if token is :dish(found) { result.0.has(found.dish) }
    }
  }

  var dishes = List<Size>(), is_understood = true, rest = tokens
  while not rest.is_empty() {
    invariant if tokens.has(:unknown) { rest.has(:unknown) or not is_understood }
    invariant if is_understood {
      every token in tokens {
        if token is :dish(found) { dishes.has(found.dish) or rest.has(token) }
      }
    }

    (clause, ending, after) = cut_clause(rest)
    rest = after
    named = dishes_in(clause)
    is_clear = named.all(dish => dish == named[0])
      and not clause.has(:unknown)
      and (ending == :colon or not clause.any(token => token is :known(:label | :quantity)))
    if is_clear { dishes.extend(named) }
    if not is_clear or clause.has(:known(:extra)) { is_understood = false }

    // What follows "Allergies:" isn't an order.
    if ending == :limit or (ending == :colon and not is_clear) { return (dishes, false) }
    if ending == :no {
      // "Soup, no croutons" wants the soup, while "Soup? No, salad" takes it back.
      if rest.first() is not (none | some(:known(:joiner))) { return (dishes, false) }
      dishes.clear()
      is_understood = false
    }
  }

  (dishes, is_understood)
}

// Returns the first clause, the role of the word that ends it, and the tokens after that word.
fn cut_clause(tokens: [Token]) -> ([Token], Role?, [Token]) {
  for at, token in tokens {
    if token is :known(role) and role is :joiner | :colon | :no | :limit {
      return (tokens[..at], role, tokens[at + 1..])
    }
  }

  (tokens, none, tokens[tokens.size..])
}
