// Tells what an HTML form's controls show, and which of them are still waiting for some text.
import html { Tag }
import unicode
import html/appearance
import unicode/symbol_fonts { Font }
import ./vocabulary { Role }
import ./words

pub type Controls {
  pub readonly is_field_empty: Bool = false,  // a drop-down or a text area has shown nothing so far
  box_depth: Size? = none,  // how many elements are open around a box that has no label yet
}

pub fn Controls.new() -> Controls { Controls {} }

// A field is a drop-down or a text area.
pub fn Controls.start_field(edit self) { @is_field_empty = true }

// Returns whether the field showed nothing.
pub fn Controls.end_field(edit self) -> Bool { replace(edit @is_field_empty, false) }

// If a box begins its element, the next text in there is its label, even in another block.
pub fn Controls.await_label(edit self, depth: Size) { @box_depth = depth }

pub fn Controls.awaits_label(self) -> Bool { @box_depth is not none }

// `depth` is how many elements are still open.
pub fn Controls.end_element(edit self, depth: Size) {
  if @box_depth is some(around_box) and depth < around_box { @box_depth = none }
}

// Notes that some text was shown, which is the open field's answer and the waiting box's label.
pub fn Controls.fill(edit self) {
  @is_field_empty = false
  @box_depth = none
}

// What an `<input>` shows.
pub type Input = box(Text) | filled(Text) | empty | no_answer

pub fn input_of(tag: Tag) -> Input {
  value = tag.get("value") else ""
  match (tag.get("type") else "text").lower_ascii()[..] {
    "checkbox" | "radio" => :box(if tag.get("checked") is none { " [ ] " } else { " [x] " })
    "hidden" | "submit" | "reset" | "button" => :no_answer
    else => if value.is_blank() { :empty } else { :filled(value) }
  }
}

// Whether the last line of this text has more than one clause, apart from a colon at its end.
pub fn has_several_clauses(text: Str) -> Bool {
  label = text.trim_end().trim_suffix(":")
  start = label.bytes.find_last_where(byte => byte is ':' | '\n') else 0
  sentence = words.split(label[start..])
  [Role.colon, :joiner, :limit].any(role => vocabulary.has_role(sentence, role))
}

// Whether a drop-down's choice only asks for one, as "Please select" does.
pub fn is_prompt(choice: [Text]) -> Bool {
  choice.first_where(word => word != "please") is none | some("select" | "choose" | ".")
}

// Word writes a box or a tick as a letter in a font of symbols. The words beside it are often left
// in that font too, so only a letter that stands alone is taken for one.
pub fn with_boxes(text: Str, font: Font) -> Text {
  if font is not (:wingdings | :wingdings_2) { return text }
  chars = " {text} ".char_list()
  var boxed = ""
  for at in 1..chars.size - 1 {
    symbol = appearance.translate_symbols("{chars[at]}", font) else ""
    is_alone = chars[at - 1].is_space() and chars[at + 1].is_space()
    may_be_text = chars[at].utf8_size() == 1 or unicode.is_letter(chars[at])
    is_box = (is_alone or not may_be_text) and (symbol == "☐" or vocabulary.is_tick(symbol))
    if is_box { boxed.add(symbol) } else { boxed.push_char(chars[at]) }
  }

  boxed
}
