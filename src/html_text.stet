// Turns an HTML message into the plain text that a person would read in it.
import html { Tag }
import unicode
import html/appearance
import unicode/symbol_fonts { Font }
import ./answer_columns { RowAnswer, Table }
import ./open_elements { Context, Element, OpenElements }
import ./page_styles { PageStyles }
import ./vocabulary { Role }
import ./words

// What's written before the next text. It's held back so that tags in a row make only one gap.
type Gap = nothing | new_line | next_cell

pub data Rendered {
  text: Text,
  unseen: List<Text>,  // hidden text, pictures' descriptions and choices that weren't selected
}

// What a table's row has before its first text.
type Lead =
  | nothing
  | open_cell         // which has nothing in it so far
  | empty_cell        // and then another cell has begun
  | unanswered(Size)  // an empty cell, and the row's only text so far begins here

type Page {
  text: Text = "",
  unseen: List<Text> = [""],
  styles: PageStyles,
  gap: Gap = :new_line,
  quote_depth: Size = 0,  // of the last line
  elements: OpenElements = OpenElements.new(),
  tables: List<Table> = [],  // those that are open
  has_label: Bool = false,   // the current row of a table has text, so a further cell is its value
  lead: Lead = :nothing,
  box_depth: Size? = none,      // how many elements are open around a box that has no label yet
  awaits_answer: Bool = false,  // a drop-down or a text area is open, and has shown nothing so far
  follows_rule: Bool = false,   // the last cell or line has underscores, and no braces after them
}

// A table's row becomes "label: value", or "___ label" if it has only an empty cell before that. A
// line begins with > for each quote that it's in, and struck text with ~. An empty control is a
// blank.
pub fn render(source: Str) -> Rendered {
  var page = Page { styles: PageStyles.new() }
  for token in html.tokenizer(source) {
    match token {
      :start(tag) => page.start(tag)
      :end(name) => page.end(name)
      :text(text) => {
        context = page.elements.context()
        page.add_text(with_boxes(text, context.font), context)
      }
      :comment(_) => {}
    }
  }

  for name in ["select", "textarea", "table"] { page.end(name) }
  unseen = page.unseen.map(line => unicode.words(line).join(" ")).filter(line => line != "")
  Rendered { text: page.text, unseen }
}

// Word writes a box or a tick as a letter in a font of symbols. The words beside it are often left
// in that font too, so only a letter that stands alone is taken for one.
fn with_boxes(text: Str, font: Font) -> Text {
  if font is not (:wingdings | :wingdings_2) { return text }
  chars = " {text} ".char_list()
  var boxed = ""
  for at in 1..chars.size - 1 {
    symbol = appearance.translate_symbols("{chars[at]}", font) else ""
    is_alone = chars[at - 1].is_space() and chars[at + 1].is_space()
    may_be_text = chars[at].utf8_size() == 1 or unicode.is_letter(chars[at])
    is_box = (is_alone or not may_be_text) and (symbol == "☐" or vocabulary.is_tick(symbol))
    if is_box { boxed.add(symbol) } else { boxed.push_char(chars[at]) }
  }

  boxed
}

fn Page.start(edit self, tag: Tag) {
  name = tag.name[..]
  if name == "option" { @end(name) }  // Its end tag is often left out.
  while @elements.innermost() is some(element) and element.is_ended_by(name) { @end(element.name) }
  outer = @elements.context()
  style = @styles.style_of(tag)
  context = outer.inside(tag, style)
  is_hidden = context.is_hidden
  breaks_line = not is_hidden and open_elements.has_own_line(name, style)

  if name == "table" { @tables.push(Table.new()) }
  if name == "tr" { @end_row() }
  if name is "td" | "th" and style.is_displayed != false and edit @tables.last() is some(grid) {
    grid.start_cell(tag)
  }

  if name is "td" | "th" and @has_label { @gap = :next_cell }
  if name is "td" | "th" and not @has_label and not is_hidden {
    @lead = if @lead == :nothing { :open_cell } else { :empty_cell }
  }

  if name == "img" and not @has_label { @lead = :nothing }  // It may be a bullet or a tick.

  if breaks_line { @break_line() }
  if is_hidden and (not outer.is_hidden or appearance.separates_words(name)) { @unseen.push("") }

  if name == "style" { @styles.start_sheet(tag) }
  if name == "input" { @add_input(tag, context) }
  if name is "select" | "textarea" and not is_hidden { @awaits_answer = true }
  if tag.get("alt") is some(description) { @unseen.extend([copy description, ""]) }
  if html.is_void(name) { return }
  @elements.push(Element { name, breaks_line, context, start: @text.size })
}

// Closes the innermost element of this name, and any that were left open inside it.
fn Page.end(edit self, name: Str) {
  if not @elements.has(name) {
    // A paragraph that another block has ended still has a line break at its own end tag.
    if name == "p" and @gap == :nothing and not @elements.context().is_hidden { @gap = :new_line }
    return
  }

  if name is "tr" | "table" { @end_row() }
  while @elements.pop() is some(element) {
    if element.name == "table" { _ = @tables.pop() }
    if element.name[..] is "select" | "textarea" and replace(edit @awaits_answer, false) {
      @add_blank(element.context)
    }

    if @box_depth is some(depth) and @elements.depth() < depth { @box_depth = none }
    if element.context.is_hidden and appearance.separates_words(element.name) { @unseen.push("") }
    if element.breaks_line { @break_line() }
    if element.name == name { return }
  }
}

fn Page.end_row(edit self) {
  answer = if edit @tables.last() is some(grid) { grid.end_row() } else { RowAnswer.not_asked }
  is_blank = match answer {
    :not_asked => @gap == :next_cell
    :missing => @has_label
    :given => false
  }

  if is_blank and not @text.ends_with(":") { @text.add(":") }
  if @gap != :next_cell and @lead is :unanswered(at) and not has_own_field(@text[at..]) {
    @text.insert(at, " ___")
  }

  @lead = :nothing
  @gap = :new_line
  @has_label = false
}

// If a cell has its own place for an answer, an empty one before it only lays out the page.
fn has_own_field(cell: Str) -> Bool {
  cell.has('_') or words.split(cell).any(word => word[..] is ":" | "☐" or vocabulary.is_tick(word))
}

fn Page.add_input(edit self, tag: Tag, context: Context) {
  value = tag.get("value") else ""
  match (tag.get("type") else "text").lower_ascii()[..] {
    "checkbox" | "radio" => {
      // If a box begins its element, the next text in there is its label, even in another block.
      is_first = not context.is_hidden and @elements.innermost()?.start == @text.size
      @add_text(if tag.get("checked") is none { " [ ] " } else { " [x] " }, context)
      if is_first { @box_depth = @elements.depth() }
    }
    "hidden" | "submit" | "reset" | "button" => return
    else => if value.is_blank() { @add_blank(context) } else { @add_text(" {value} ", context) }
  }

  if @lead is :unanswered(_) { @lead = :nothing }  // The control has the row's answer.
}

// Two lines of underscores would read as one, with the text between them written on it.
fn Page.add_blank(edit self, context: Context) {
  @add_text(if @follows_rule and @gap == :nothing { " \{ } " } else { " ___ " }, context)
}

// A drop-down's selected choice stays on its dish's line if it's an answer, such as "No". Any other
// may be a dish itself, and has its own line.
fn Page.add_choice(edit self, text: Str, context: Context) {
  choice = words.split(text)
  if is_prompt(choice) { return @unseen.extend([copy text, ""]) }
  answer = vocabulary.answer_in(choice)
  if answer is none { @break_line() }
  if @gap == :nothing { @gap = :next_cell }
  precedes_dish = answer is not none and @gap == :new_line

  if answer == :no {
    // "Soup, £3: No" would only decline the price, while an empty box declines its whole row.
    needs_box = precedes_dish or choice == ["n"] or has_several_clauses(@text)
    @write(if needs_box { "[ ] " } else { "{text} " }, context)
  } else {
    @add_words("{text} ", context)
  }

  if precedes_dish { @lead = :nothing } else { @break_line() }
}

// Whether the last line of this text has more than one clause, apart from a colon at its end.
fn has_several_clauses(text: Str) -> Bool {
  label = text.trim_end().trim_suffix(":")
  start = label.bytes.find_last_where(byte => byte is ':' | '\n') else 0
  sentence = words.split(label[start..])
  [Role.colon, :joiner, :limit].any(role => vocabulary.has_role(sentence, role))
}

fn is_prompt(choice: [Text]) -> Bool {
  choice.first_where(word => word != "please") is none | some("select" | "choose" | ".")
}

// Outlook puts a paragraph in every cell, which mustn't part a value from its label.
fn Page.break_line(edit self) {
  if @gap != :next_cell { @gap = :new_line }
}

fn Page.add_text(edit self, text: Str, context: Context) {
  if @elements.innermost() is some(element) and element.name[..] is "style" | "script" {
    if element.name == "style" { @styles.add(text) }
    return
  }

  if context.is_hidden { return @unseen[@unseen.size - 1].add(text) }
  if @awaits_answer and unicode.trim(text).is_empty() { return }
  if @elements.innermost()?.name == "option" { return @add_choice(text, context) }
  if not context.keeps_lines { return @add_words(text, context) }
  for index, line in text.split('\n').list() {
    if index > 0 { @gap = :new_line }
    @add_words(line, context)
  }
}

fn Page.add_words(edit self, text: Str, context: Context) {
  if not unicode.trim(text).is_empty() and edit @tables.last() is some(grid) {
    return @write(grid.read(text), context)
  }

  @write(text, context)
}

fn Page.write(edit self, text: Str, context: Context) {
  is_blank = unicode.trim(text).is_empty()
  if @gap != :nothing and is_blank { return }
  if not is_blank { @awaits_answer = false }
  if not is_blank and @box_depth.take() is not none { @gap = :nothing }
  if context.quote_depth != @quote_depth { @gap = :new_line }  // This parts even a row's cells.
  if @gap != :nothing {
    @text.truncate(@text.trim_end().size)
    if @gap == :new_line {
      @text.add("\n{">".repeat(context.quote_depth)}")
      @quote_depth = context.quote_depth
    }

    if @gap == :next_cell and not @text.ends_with(":") { @text.add(":") }
    @lead = if @lead == :empty_cell { :unanswered(@text.size) } else { :nothing }
    if context.is_struck { @text.add(" ~") }
    @text.add(" ")
    @gap = :nothing
    @has_label = true
    @follows_rule = false
  }

  for c in text.chars {
    if c is '_' | '{' { @follows_rule = c == '_' }
    if not c.is_space() { @text.push_char(c) } else if not @text.ends_with(" ") { @text.add(" ") }
  }
}
