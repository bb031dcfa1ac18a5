// Follows the rows of a page's tables, to tell which of them lack an answer.
import html { Tag }
import html/appearance { Style }
import ./answer_columns { Columns }
import ./open_elements { Context }

// How a row begins.
type Opening =
  | nothing
  | first_cell       // which has nothing in it so far
  | empty_cell       // and then another cell has begun
  | lone_text(Size)  // an empty cell, and then the row's only text so far, which begins here
  | text

// What a row has under the headings Yes and No.
type Marks = not_asked | missing | given

// All that decides whether a row was answered.
type Row {
  opening: Opening = :nothing,
  ends_in_empty_cell: Bool = false,  // which follows its text, and has nothing in it so far
  marks: Marks = :not_asked,
}

// Where a row's answer should have been.
pub type MissingAnswer = after_text | before_text(Size)

fn Row.has_text(self) -> Bool { @opening is :lone_text(_) | :text }

// A row that has cells under Yes and No may leave any others empty.
fn Row.missing_answer(self) -> MissingAnswer? {
  match (@marks, @ends_in_empty_cell, @opening) {
    (:missing, _, _) => if @has_text() { :after_text } else { none }
    (:not_asked, true, _) => :after_text
    (_, false, :lone_text(at)) => :before_text(at)
    else => none
  }
}

// A table may be in another's cell, and that row gets its marks back when this table ends.
type Table { columns: Columns, outer_marks: Marks }

// A row is followed even if no table is open, since mail may leave that tag out.
pub type Rows { row: Row = Row {}, tables: List<Table> = [] }

pub fn Rows.new() -> Rows { Rows {} }

pub fn Rows.start_table(edit self) {
  @tables.push(Table { columns: Columns.new(), outer_marks: replace(edit @row.marks, :not_asked) })
}

pub fn Rows.end_table(edit self) {
  ended = @tables.pop() else panic("a table is open")
  @row.marks = ended.outer_marks
}

pub fn Rows.start_cell(edit self, tag: Tag, style: Style, context: Context) {
  // A cell that's invisible still takes up its columns, unlike one that isn't displayed.
  if style.is_displayed != false and edit @tables.last() is some(grid) {
    grid.columns.start_cell(tag)
    if grid.columns.is_under_heading() and @row.marks == :not_asked { @row.marks = :missing }
  }

  if @row.has_text() {
    @start_value()
  } else if not context.is_hidden {
    @row.opening = if @row.opening == :nothing { :first_cell } else { :empty_cell }
  }
}

// Makes the next text the value of the text before it.
pub fn Rows.start_value(edit self) { @row.ends_in_empty_cell = true }

pub fn Rows.awaits_value(self) -> Bool { @row.ends_in_empty_cell }

// Takes some text that isn't blank, and returns what it means in its column, or none if it's only a
// place for a mark.
pub fn Rows.read(edit self, text: Str) -> Text? {
  edit grid = @tables.last() else return text
  meaning = try grid.columns.read(text)
  if grid.columns.is_under_heading() { @row.marks = :given }
  meaning
}

// Notes that the cell has text, or a line break that the page keeps.
pub fn Rows.fill_cell(edit self) { @row.ends_in_empty_cell = false }

// Notes that a line or a value begins at this place in the page's text.
pub fn Rows.start_text(edit self, at: Size) {
  @row.opening = if @row.opening == :empty_cell { :lone_text(at) } else { :text }
}

// A picture before the row's text may be a bullet or a tick.
pub fn Rows.add_picture(edit self) {
  if not @row.has_text() { @row.opening = :nothing }
}

// A control in the row's text has its answer, so an empty cell before that only lays out the page.
pub fn Rows.add_input(edit self) {
  if @row.has_text() { @row.opening = :text }
}

// So does a drop-down's answer that comes before its dish.
pub fn Rows.add_leading_answer(edit self) {
  @row.opening = if @row.has_text() { :text } else { :nothing }
}

pub fn Rows.end_row(edit self) -> MissingAnswer? {
  var row = replace(edit @row, Row {})
  if edit @tables.last() is some(grid) {
    if grid.columns.may_have_moved() { row.marks = :missing }
    grid.columns.end_row()
  }

  row.missing_answer()
}
