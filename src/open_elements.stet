// Keeps track of the HTML elements that are open, and of how text is shown inside them.
import html { Tag }
import html/appearance { Style }
import unicode/symbol_fonts { Font }

// How text is shown inside an element.
pub data Context {
  is_hidden: Bool = false,
  quote_depth: Size = 0,
  is_struck: Bool = false,
  keeps_lines: Bool = false,
  font: Font = :ordinary,
}

// Each line is marked once for each level, so without a limit the text could dwarf its source.
const max_quote_depth = 50

// Returns the context inside an element that begins in this one.
pub fn Context.inside(self, tag: Tag, style: Style) -> Context {
  name = tag.name[..]
  Context {
    is_hidden: @is_hidden or hides_text(tag, style),
    quote_depth: min(@quote_depth + if name == "blockquote" { 1 } else { 0 }, max_quote_depth),
    is_struck: @is_struck or strikes_text(name, style),
    keeps_lines: style.keeps_line_breaks else (@keeps_lines or name is "pre" | "textarea"),
    font: style.font else appearance.first_font(tag.get("face") else "") else @font,
  }
}

fn hides_text(tag: Tag, style: Style) -> Bool {
  style.is_displayed == false
    or style.is_invisible
    or tag.name[..] is "style" | "script" | "title"
    or (tag.name == "option" and (tag.get("selected") is none or tag.get("value") == ""))
}

fn strikes_text(name: Str, style: Style) -> Bool {
  style.is_struck or name is "s" | "strike" | "del"
}

// Struck text gets its own line too, so that it takes no other dish with it.
pub fn has_own_line(name: Str, style: Style) -> Bool {
  is_block(name) or style.is_block or strikes_text(name, style)
}

fn is_block(name: Str) -> Bool {
  name is "p" | "div" | "br" | "hr" | "li" | "ul" | "ol" | "dl" | "dt" | "dd" | "pre" | "blockquote"
    | "h1" | "h2" | "h3" | "h4" | "h5" | "h6" | "table" | "caption" | "form" | "fieldset" | "legend"
    | "section" | "article" | "header" | "footer" | "address" | "center"
}

// `start` is how much text the page had before it.
pub data Element { name: Text, breaks_line: Bool, context: Context, start: Size }

pub type OpenElements {
  stack: List<Element> = [],
  counts: Map<Text, Int> = Map(),  // so that a stray end tag needs no search
}

pub fn OpenElements.new() -> OpenElements { OpenElements {} }

pub fn OpenElements.innermost(self) -> read Element? { @stack.last() }

pub fn OpenElements.context(self) -> Context { @stack.last()?.context else Context {} }

pub fn OpenElements.depth(self) -> Size { @stack.size }

pub fn OpenElements.has(self, name: Str) -> Bool { @counts.get(name) is some(count) and count > 0 }

pub fn OpenElements.push(edit self, take element: Element) {
  @counts.increment(element.name)
  @stack.push(element)
}

pub fn OpenElements.pop(edit self) -> Element? {
  element = try @stack.pop()
  @counts[element.name] -= 1
  element
}

// Whether a start tag ends this element, whose end tag HTML lets an author leave out. If it stayed
// open and were hidden, it would hide all the text after it.
pub fn Element.is_ended_by(self, next: Str) -> Bool {
  is_row_group = next is "thead" | "tbody" | "tfoot"
  is_table_part = is_row_group or next is "tr" | "td" | "th"
  match @name[..] {
    "p" => is_table_part or (is_block(next) and next != "br")
    "li" => next == "li"
    "dt" | "dd" => next is "dt" | "dd"
    "td" | "th" | "caption" => is_table_part
    "tr" => is_row_group or next == "tr"
    "thead" | "tbody" => is_row_group
    else => false
  }
}
