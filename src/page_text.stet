// The plain text that has been written for a page so far.
import ./open_elements { Context }

// What parts some text from the text before it.
pub type Gap = nothing | new_line | next_cell

pub type PageText {
  pub readonly text: Text = "",
  quote_depth: Size = 0,  // of the last line

  // A line break is held back until the next text, so that tags in a row make only one.
  pub readonly is_line_ended: Bool = true,

  // The last cell or line has underscores, and no braces after them.
  pub readonly follows_rule: Bool = false,
}

pub fn PageText.new() -> PageText { PageText {} }

pub fn PageText.end_line(edit self) { @is_line_ended = true }

// Writes the gap before some text. Returns where a new line or value begins, if one does.
pub fn PageText.add_gap(edit self, wanted: Gap, context: Context) -> Size? {
  // A quote parts even a row's cells.
  gap = if context.quote_depth == @quote_depth { wanted } else { Gap.new_line }
  @is_line_ended = false
  if gap == :nothing { return none }
  @text.truncate(@text.trim_end().size)
  if gap == :new_line { @text.add("\n{">".repeat(context.quote_depth)}") } else { @add_colon() }
  @quote_depth = context.quote_depth
  @follows_rule = false

  start = @text.size
  @text.add(if context.is_struck { " ~ " } else { " " })
  start
}

// Each run of spaces becomes one.
pub fn PageText.add(edit self, text: Str) {
  for c in text.chars {
    if c is '_' | '{' { @follows_rule = c == '_' }
    if not c.is_space() { @text.push_char(c) } else if not @text.ends_with(" ") { @text.add(" ") }
  }
}

pub fn PageText.add_colon(edit self) {
  if not @text.ends_with(":") { @text.add(":") }
}

pub fn PageText.insert_blank(edit self, at: Size) { @text.insert(at, " ___") }
