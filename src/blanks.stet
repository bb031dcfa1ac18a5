// Finds the blanks in a line, and whether they've been filled in. form_rows.stet decides what that
// means for the row.
part of order_line

// A blank's place in its line.
data Blank { start: Size, end: Size }

fn has_unfilled_blank(line: Str, menu: Menu) -> Bool {
  text = plain_form_of(line)
  blanks = blanks_in(text)

  // The blank at each position has that piece before it, and the next one after it.
  var pieces = List<Str>(), done = 0
  for blank in blanks {
    pieces.push(text[done..blank.start])
    done = blank.end
  }

  pieces.push(text[done..])
  var at = 0
  while at < blanks.size {
    stroke = text[blanks[at].start]
    may_resume = stroke != '{' and blanks.get(at + 1) is some(next) and text[next.start] == stroke
    if may_resume and is_answer(pieces[at], pieces[at + 1], pieces[at + 2], menu) {
      at += 2
    } else if is_touched_by_mark(pieces[at], pieces[at + 1], menu) {
      at += 1
    } else {
      return true
    }
  }

  false
}

// Among other things, this turns "…" into three dots.
fn plain_form_of(line: Str) -> Text {
  var text = ""
  for c in unicode.nfkd(line).chars {
    if not unicode.is_default_ignorable(c) {
      text.push_char(if c == '·' { '.' } else { c })
    }
  }

  text
}

const empty_braces_filling = ascii_set(" \t-")

// A blank is underscores, four or more dots, or empty braces.
fn blanks_in(text: Str) -> List<Blank> {
  var blanks = List<Blank>(), start = 0
  while start < text.size {
    (end, is_blank) = match text[start] {
      '_' => {
        last = end_of_strokes(text, start, "_")
        (last, is_line_to_write_on(text[..start], text[start..last], text[last..]))
      }
      '.' => {
        last = end_of_strokes(text, start, ".")
        (last, text[start..last].count(".") >= 4)
      }
      '{' => {
        closing = text.bytes.skip(start + 1, empty_braces_filling)
        if text.get(closing) == '}' { (closing + 1, true) } else { (closing, false) }
      }
      else => (start + 1, false)
    }

    if is_blank { blanks.push(Blank { start, end }) }
    start = end
  }

  blanks
}

// "_ _ _" is one line, while "__ __" is two.
fn end_of_strokes(text: Str, start: Size, stroke: Str) -> Size {
  var end = start + 1
  step = if text[end..].starts_with(stroke) { copy stroke } else { " {stroke}" }
  while text[end..].starts_with(step) { end += step.size }
  end
}

// The underscores in "ann_lee" join two words, and those in "[__]" are an unticked box.
fn is_line_to_write_on(before: Str, strokes: Str, after: Str) -> Bool {
  joins_words = strokes == "_" and is_in_word(before.bytes.last()) and is_in_word(after.get(0))
  not joins_words and not boxes.is_between(before, after)
}

fn is_in_word(byte: u8?) -> Bool {
  byte is some(b) and (b.is_letter() or b.is_digit() or b > 127)
}

// Whether what's between two blanks was written on one, as in "Soup __2__" and "Main: __Soup__".
// It may instead be the form's own text, as in "___ Soup, Qty: ___" and "Soup ___ Salad ___".
fn is_answer(before: Str, between: Str, after: Str, menu: Menu) -> Bool {
  tokens = tokenize(words.split(between), menu)
  if tokens.any(token => token is :known(:colon | :label | :quantity)) { return false }
  if tokens.first() is some(:known(:joiner)) { return false }
  if has_dish(tokens) and is_beside_another_dish(before, after, menu) { return false }
  if between == between.trim() {
    return between.char_list().first() is some(c)
      and (unicode.is_letter(c) or is_mark(c) or c is '*' | '•')
  }

  // An answer that doesn't touch its blank is only taken for one if it can't be anything else.
  tokens is [:known(:extra)]
    or (tokens.last() is not (none | some(:known(:joiner)))
      and tokens.all(token => says_yes(token) or token is :dish(_) | :known(:joiner)))
}

// Whether the first of two blanks may belong to a dish before it, or the second to one after it.
fn is_beside_another_dish(before: Str, after: Str, menu: Menu) -> Bool {
  (left, right) = (tokenize(words.split(before), menu), tokenize(words.split(after), menu))
  is_parted_on_left =
    left.last() is some(:known(:joiner)) or left.last_items(2) is [:known(:label), :known(:colon)]
  (has_dish(left) and not is_parted_on_left)
    or (has_dish(right) and right.first() is not some(:known(:joiner | :label)))
}

fn is_touched_by_mark(before: Str, after: Str, menu: Menu) -> Bool {
  begins_with_mark(before.char_list().reversed(), tokenize(words.split(before), menu).last())
    or begins_with_mark(after.char_list(), tokenize(words.split(after), menu).first())
}

// `side` runs away from a blank, and `nearest` is its first token. A price, a row's number and a
// part of a dish's name were on the form already.
fn begins_with_mark(side: [Char], nearest: Token?) -> Bool {
  if not (side.first() is some(c) and is_mark(c) and nearest is some(:known(_))) { return false }
  rest = side[(side.find_where(next => not next.is_digit()) else side.size)..]
  is_price = rest.first_where(next => not next.is_space()) is some(sign)
    and unicode.category(sign) == :currency_symbol
  not is_price and rest is not (['.' | ')', _, ..] | [',', '0'..='9', ..])
}

fn is_mark(c: Char) -> Bool { c.is_digit() or vocabulary.is_tick("{c.lower_ascii()}") }
