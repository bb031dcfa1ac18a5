// Turns an HTML message into the plain text that a person would read in it.
import html { Tag }
import unicode
import html/appearance
import unicode/symbol_fonts { Font }
import ./open_elements { Context, Element, OpenElements }
import ./page_styles { PageStyles }
import ./page_text { Gap, PageText }
import ./table_rows { Rows }
import ./vocabulary { Role }
import ./words

pub data Rendered {
  text: Text,
  unseen: List<Text>,  // hidden text, pictures' descriptions and choices that weren't selected
}

type Page {
  shown: PageText = PageText.new(),
  unseen: List<Text> = [""],
  styles: PageStyles = PageStyles.new(),
  elements: OpenElements = OpenElements.new(),
  rows: Rows = Rows.new(),
  box_depth: Size? = none,      // how many elements are open around a box that has no label yet
  awaits_answer: Bool = false,  // a drop-down or a text area is open, and has shown nothing so far
}

// A table's row becomes "label: value", or "___ label" if it has only an empty cell before that. A
// line begins with > for each quote that it's in, and struck text with ~. An empty control is a
// blank.
pub fn render(source: Str) -> Rendered {
  var page = Page {}
  for token in html.tokenizer(source) {
    match token {
      :start(tag) => page.start(tag)
      :end(name) => page.end(name)
      :text(text) => {
        context = page.elements.context()
        page.add_text(with_boxes(text, context.font), context)
      }
      :comment(_) => {}
    }
  }

  for name in ["select", "textarea", "table"] { page.end(name) }
  unseen = page.unseen.map(line => unicode.words(line).join(" ")).filter(line => line != "")
  Rendered { text: page.shown.text, unseen }
}

// Word writes a box or a tick as a letter in a font of symbols. The words beside it are often left
// in that font too, so only a letter that stands alone is taken for one.
fn with_boxes(text: Str, font: Font) -> Text {
  if font is not (:wingdings | :wingdings_2) { return text }
  chars = " {text} ".char_list()
  var boxed = ""
  for at in 1..chars.size - 1 {
    symbol = appearance.translate_symbols("{chars[at]}", font) else ""
    is_alone = chars[at - 1].is_space() and chars[at + 1].is_space()
    may_be_text = chars[at].utf8_size() == 1 or unicode.is_letter(chars[at])
    is_box = (is_alone or not may_be_text) and (symbol == "☐" or vocabulary.is_tick(symbol))
    if is_box { boxed.add(symbol) } else { boxed.push_char(chars[at]) }
  }

  boxed
}

fn Page.start(edit self, tag: Tag) {
  name = tag.name[..]
  if name == "option" { @end(name) }  // Its end tag is often left out.
  while @elements.innermost() is some(element) and element.is_ended_by(name) { @end(element.name) }
  outer = @elements.context()
  style = @styles.style_of(tag)
  context = outer.inside(tag, style)
  breaks_line = not context.is_hidden and open_elements.has_own_line(name, style)
  if breaks_line { @shown.end_line() }
  if context.is_hidden and (not outer.is_hidden or appearance.separates_words(name)) {
    @unseen.push("")
  }

  match name {
    "table" => @rows.start_table()
    "tr" => @end_row()
    "td" | "th" => @rows.start_cell(tag, style.is_displayed != false, context.is_hidden)
    "img" => @rows.add_picture()
    "input" => @add_input(tag, context)
    "select" | "textarea" => if not context.is_hidden { @awaits_answer = true }
    "style" => @styles.start_sheet(tag)
    else => {}
  }

  if tag.get("alt") is some(description) { @unseen.extend([copy description, ""]) }
  if html.is_void(name) { return }
  @elements.push(Element { name, breaks_line, context, start: @shown.text.size })
}

// Closes the innermost element of this name, and any that were left open inside it.
fn Page.end(edit self, name: Str) {
  if not @elements.has(name) {
    // A paragraph that another block has ended still has a line break at its own end tag.
    if name == "p" and not @elements.context().is_hidden { @shown.end_line() }
    return
  }

  if name is "tr" | "table" { @end_row() }
  while @elements.pop() is some(element) {
    if element.name == "table" { @rows.end_table() }
    if element.name[..] is "select" | "textarea" and replace(edit @awaits_answer, false) {
      @add_blank(element.context)
    }

    if @box_depth is some(depth) and @elements.depth() < depth { @box_depth = none }
    if element.context.is_hidden and appearance.separates_words(element.name) { @unseen.push("") }
    if element.breaks_line { @shown.end_line() }
    if element.name == name { return }
  }
}

fn Page.end_row(edit self) {
  match @rows.end_row() {
    some(:after_text) => @shown.add_colon()
    some(:before_text(at)) => if not has_own_field(@shown.text[at..]) { @shown.insert_blank(at) }
    none => {}
  }

  @shown.end_line()
}

// If a cell has its own place for an answer, an empty one before it only lays out the page.
fn has_own_field(cell: Str) -> Bool {
  cell.has('_') or words.split(cell).any(word => word[..] is ":" | "☐" or vocabulary.is_tick(word))
}

fn Page.add_input(edit self, tag: Tag, context: Context) {
  value = tag.get("value") else ""
  match (tag.get("type") else "text").lower_ascii()[..] {
    "checkbox" | "radio" => {
      // If a box begins its element, the next text in there is its label, even in another block.
      is_first = not context.is_hidden and @elements.innermost()?.start == @shown.text.size
      @add_text(if tag.get("checked") is none { " [ ] " } else { " [x] " }, context)
      if is_first { @box_depth = @elements.depth() }
    }
    "hidden" | "submit" | "reset" | "button" => return
    else => if value.is_blank() { @add_blank(context) } else { @add_text(" {value} ", context) }
  }

  @rows.add_input()
}

// Two lines of underscores would read as one, with the text between them written on it.
fn Page.add_blank(edit self, context: Context) {
  @add_text(if @shown.follows_rule and @gap() == :nothing { " \{ } " } else { " ___ " }, context)
}

// A drop-down's selected choice stays on its dish's line if it's an answer, such as "No". Any other
// may be a dish itself, and has its own line.
fn Page.add_choice(edit self, text: Str, context: Context) {
  choice = words.split(text)
  if is_prompt(choice) { return @unseen.extend([copy text, ""]) }
  answer = vocabulary.answer_in(choice)
  if answer is none { @shown.end_line() }
  if @gap() == :nothing { @rows.start_value() }
  precedes_dish = answer is not none and @gap() == :new_line

  if answer == :no {
    // "Soup, £3: No" would only decline the price, while an empty box declines its whole row.
    needs_box = precedes_dish or choice == ["n"] or has_several_clauses(@shown.text)
    @write(if needs_box { "[ ] " } else { "{text} " }, context)
  } else {
    @add_words("{text} ", context)
  }

  if precedes_dish { @rows.add_leading_answer() } else { @shown.end_line() }
}

// Whether the last line of this text has more than one clause, apart from a colon at its end.
fn has_several_clauses(text: Str) -> Bool {
  label = text.trim_end().trim_suffix(":")
  start = label.bytes.find_last_where(byte => byte is ':' | '\n') else 0
  sentence = words.split(label[start..])
  [Role.colon, :joiner, :limit].any(role => vocabulary.has_role(sentence, role))
}

fn is_prompt(choice: [Text]) -> Bool {
  choice.first_where(word => word != "please") is none | some("select" | "choose" | ".")
}

// Outlook puts a paragraph in every cell, which mustn't part a value from its label.
fn Page.gap(self) -> Gap {
  if @rows.awaits_value() {
    :next_cell
  } else if @shown.is_line_ended {
    :new_line
  } else {
    :nothing
  }
}

fn Page.add_text(edit self, text: Str, context: Context) {
  if @elements.innermost() is some(element) and element.name[..] is "style" | "script" {
    if element.name == "style" { @styles.add(text) }
    return
  }

  if context.is_hidden { return @unseen[@unseen.size - 1].add(text) }
  if @awaits_answer and is_blank(text) { return }
  if @elements.innermost()?.name == "option" { return @add_choice(text, context) }
  if not context.keeps_lines { return @add_words(text, context) }
  for index, line in text.split('\n').list() {
    if index > 0 {
      @shown.end_line()
      @rows.fill_cell()
    }

    @add_words(line, context)
  }
}

fn Page.add_words(edit self, text: Str, context: Context) {
  if is_blank(text) { @write(text, context) } else { @write(@rows.read(text), context) }
}

fn Page.write(edit self, text: Str, context: Context) {
  if is_blank(text) {
    if @gap() == :nothing { @shown.add(text) }
    return
  }

  @awaits_answer = false
  gap = if @box_depth.take() is none { @gap() } else { Gap.nothing }
  if @shown.add_gap(gap, context) is some(start) { @rows.start_text(start) }
  @shown.add(text)
  @rows.fill_cell()
}

fn is_blank(text: Str) -> Bool { unicode.trim(text).is_empty() }
