// Turns an HTML message into the plain text that a person would read in it.
import html { Tag }
import unicode
import html/appearance
import ./form_controls { Controls }
import ./open_elements { Context, Element, OpenElements }
import ./page_styles { PageStyles }
import ./page_text { Gap, PageText }
import ./table_rows { Rows }
import ./vocabulary
import ./words

pub data Rendered {
  text: Text,
  unseen: List<Text>,  // hidden text, pictures' descriptions and choices that weren't selected
}

type Page {
  shown: PageText = PageText.new(),
  unseen: List<Text> = [""],
  styles: PageStyles = PageStyles.new(),
  elements: OpenElements = OpenElements.new(),
  rows: Rows = Rows.new(),
  controls: Controls = Controls.new(),
}

// A table's row becomes "label: value", or "___ label" if it has only an empty cell before that. A
// line begins with > for each quote that it's in, and struck text with ~. An empty control is a
// blank.
pub fn render(source: Str) -> Rendered {
  var page = Page {}
  for token in html.tokenizer(source) {
    match token {
      :start(tag) => page.start(tag)
      :end(name) => page.end(name)
      :text(text) => {
        context = page.elements.context()
        page.add_text(form_controls.with_boxes(text, context.font), context)
      }
      :comment(_) => {}
    }
  }

  for name in ["select", "textarea", "table"] { page.end(name) }
  unseen = page.unseen.map(line => unicode.words(line).join(" ")).filter(line => line != "")
  Rendered { text: page.shown.text, unseen }
}

fn Page.start(edit self, tag: Tag) {
  name = tag.name[..]
  if name == "option" { @end(name) }  // Its end tag is often left out.
  while @elements.innermost() is some(element) and element.is_ended_by(name) { @end(element.name) }
  outer = @elements.context()
  style = @styles.style_of(tag)
  context = outer.inside(tag, style)
  breaks_line = not context.is_hidden and open_elements.has_own_line(name, style)
  if breaks_line { @shown.end_line() }
  if context.is_hidden and (not outer.is_hidden or appearance.separates_words(name)) {
    @unseen.push("")
  }

  match name {
    "table" => @rows.start_table()
    "tr" => @end_row()
    "td" | "th" => @rows.start_cell(tag, style, context)
    "img" => @rows.add_picture()
    "input" => @add_input(tag, context)
    "select" | "textarea" => if not context.is_hidden { @controls.start_field() }
    "style" => @styles.start_sheet(tag)
    else => {}
  }

  if tag.get("alt") is some(description) { @unseen.extend([copy description, ""]) }
  if html.is_void(name) { return }
  @elements.push(Element { name, breaks_line, context, start: @shown.text.size })
}

// Closes the innermost element of this name, and any that were left open inside it.
fn Page.end(edit self, name: Str) {
  if not @elements.has(name) {
    // A paragraph that another block has ended still has a line break at its own end tag.
    if name == "p" and not @elements.context().is_hidden { @shown.end_line() }
    return
  }

  if name is "tr" | "table" { @end_row() }
  while @elements.pop() is some(element) {
    if element.name == "table" { @rows.end_table() }
    if element.name[..] is "select" | "textarea" and @controls.end_field() {
      @add_blank(element.context)
    }

    @controls.end_element(@elements.depth())
    if element.context.is_hidden and appearance.separates_words(element.name) { @unseen.push("") }
    if element.breaks_line { @shown.end_line() }
    if element.name == name { return }
  }
}

fn Page.end_row(edit self) {
  match @rows.end_row() {
    some(:after_text) => @shown.add_colon()
    some(:before_text(at)) => if not has_own_field(@shown.text[at..]) { @shown.insert_blank(at) }
    none => {}
  }

  @shown.end_line()
}

// If a cell has its own place for an answer, an empty one before it only lays out the page.
fn has_own_field(cell: Str) -> Bool {
  cell.has('_') or words.split(cell).any(word => word[..] is ":" | "☐" or vocabulary.is_tick(word))
}

fn Page.add_input(edit self, tag: Tag, context: Context) {
  match form_controls.input_of(tag) {
    :box(text) => {
      begins_element = not context.is_hidden and @elements.innermost()?.start == @shown.text.size
      @add_text(text, context)
      if begins_element { @controls.await_label(@elements.depth()) }
    }
    :filled(value) => @add_text(" {value} ", context)
    :empty => @add_blank(context)
    :no_answer => return
  }

  @rows.add_input()
}

// Two lines of underscores would read as one, with the text between them written on it.
fn Page.add_blank(edit self, context: Context) {
  @add_text(if @shown.follows_rule and @gap() == :nothing { " \{ } " } else { " ___ " }, context)
}

// A drop-down's selected choice stays on its dish's line if it's an answer, such as "No". Any other
// may be a dish itself, and has its own line.
fn Page.add_choice(edit self, text: Str, context: Context) {
  choice = words.split(text)
  if form_controls.is_prompt(choice) { return @unseen.extend([copy text, ""]) }
  answer = vocabulary.answer_in(choice)
  if answer is none { @shown.end_line() }
  if @gap() == :nothing { @rows.start_value() }
  precedes_dish = answer is not none and @gap() == :new_line

  if answer == :no {
    // "Soup, £3: No" would only decline the price, while an empty box declines its whole row.
    needs_box = precedes_dish or choice == ["n"] or form_controls.has_several_clauses(@shown.text)
    @write(if needs_box { "[ ] " } else { "{text} " }, context)
  } else {
    @add_words("{text} ", context)
  }

  if precedes_dish { @rows.add_leading_answer() } else { @shown.end_line() }
}

// Outlook puts a paragraph in every cell, which mustn't part a value from its label.
fn Page.gap(self) -> Gap {
  if @rows.awaits_value() {
    :next_cell
  } else if @shown.is_line_ended {
    :new_line
  } else {
    :nothing
  }
}

fn Page.add_text(edit self, text: Str, context: Context) {
  if @elements.innermost() is some(element) and element.name[..] is "style" | "script" {
    if element.name == "style" { @styles.add(text) }
    return
  }

  if context.is_hidden { return @unseen[@unseen.size - 1].add(text) }
  if @controls.is_field_empty and is_blank(text) { return }
  if @elements.innermost()?.name == "option" { return @add_choice(text, context) }
  if not context.keeps_lines { return @add_words(text, context) }
  for index, line in text.split('\n').list() {
    if index > 0 {
      @shown.end_line()
      @rows.fill_cell()
    }

    @add_words(line, context)
  }
}

fn Page.add_words(edit self, text: Str, context: Context) {
  if is_blank(text) { return @add_spaces(text) }
  meaning = @rows.read(text) else return @add_spaces(" ")
  @write(meaning, context)
}

fn Page.add_spaces(edit self, spaces: Str) {
  if @gap() == :nothing { @shown.add(spaces) }
}

// All text that's shown and isn't blank goes through here, so the row and the controls hear of it.
fn Page.write(edit self, text: Str, context: Context) {
  gap = if @controls.awaits_label() { Gap.nothing } else { @gap() }
  if @shown.add_gap(gap, context) is some(start) { @rows.start_text(start) }
  @shown.add(text)
  @rows.fill_cell()
  @controls.fill()
}

fn is_blank(text: Str) -> Bool { unicode.trim(text).is_empty() }
