// Recognizes a form's boxes, which are square or round brackets. What's in a box decides how its
// row is read, so there's a different question for each kind:
// - An empty box, "[ ]" or "[__]", plainly says no. `words.split` makes it the word ☐, since it
//   matters where it stands among the other words.
// - A dash, as in "[-]", may be a tick or may strike the row out. So it isn't ☐, whose row may be
//   passed over, and `has_unmarked` finds it for the row to be listed.
// - A mark may be no word, as in "[*]". `has_marked` finds it, so that its row isn't passed over.
import unicode

pub fn is_opening(c: Char) -> Bool { c is '[' | '(' }

pub fn is_closing(c: Char) -> Bool { c is ']' | ')' }

// Whether a box that holds this is still empty.
pub fn is_padding(c: Char) -> Bool { c.is_space() or c == '_' }

// Whether a box or a cell that holds this is still unanswered. It includes invisible characters,
// which `words.split` has left out before it looks for a box.
pub fn is_no_answer(c: Char) -> Bool {
  is_padding(c) or unicode.category(c) == :dash_punctuation or unicode.is_default_ignorable(c)
}

// Whether a box is empty, or has only dashes.
pub fn has_unmarked(text: Str) -> Bool {
  var is_in_box = false
  for c in text.chars {
    if is_in_box and is_closing(c) { return true }
    is_in_box = is_opening(c) or (is_in_box and is_no_answer(c))
  }

  false
}

// Whether a box has one mark in it. An underscore may stand for a bracket, since "_*_" and "[_*_]"
// are marked too. A 0 isn't a mark, since it says no.
pub fn has_marked(text: Str) -> Bool {
  chars = text.char_list().filter(c => not c.is_space())
  for at in 0..chars.size {
    [left, c, right, ..] = chars[at..] else break
    is_enclosed = (is_opening(left) or left == '_') and (is_closing(right) or right == '_')
    if is_enclosed and not (is_no_answer(c) or c == '0' or is_opening(c) or is_closing(c)) {
      return true
    }
  }

  false
}

// Whether a box is around the place between these two texts, whatever is there.
pub fn is_between(before: Str, after: Str) -> Bool {
  (some(left), some(right)) =
    (before.trim_end().bytes.last(), after.trim_start().get(0)) else return false
  is_opening(Char(left)) and is_closing(Char(right))
}

expect has_unmarked(each("[ ]", "(__)", "[ – ]")) and not has_unmarked(each("[x]", "[-x-]", "_-_"))
expect has_marked(each("[*]", "( • )", "_*_")) and not has_marked(each("[ ]", "[-]", "[0]", "[()]"))
expect is_between("Soup [ ", "]") and not is_between("Soup [x] ", "]")
