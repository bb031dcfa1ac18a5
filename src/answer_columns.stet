// Follows an HTML table's cells, to tell what a mark means under the headings Yes and No.
import html { Tag }
import unicode
import html/appearance
import ./vocabulary { Answer }
import ./words

// It covers the columns before `end`.
data Heading { start: Int, end: Int, answer: Answer }

data Cell { start: Int = 0, end: Int = 0, is_empty: Bool = true, under: Answer? = none }

pub type Columns {
  headings: List<Heading> = [],      // from left to right
  row_headings: List<Heading> = [],  // the cells of this row that only say Yes or No
  cell: Cell = Cell {},
  has_tall_cell: Bool = false,  // so a cell's column can't be told by counting along its row
}

pub fn Columns.new() -> Columns { Columns {} }

const widest_cell = 1000  // HTML sets this limit.

pub fn Columns.start_cell(edit self, tag: Tag) {
  if tag.get("rowspan") is some(rows) and appearance.parse_integer(rows) != 1 {
    @has_tall_cell = true
  }

  start = @cell.end
  width = appearance.parse_integer(tag.get("colspan") else "") else 1
  @cell = Cell { start, end: start + width.clamp(1, widest_cell) }
  heading = @headings.get(@headings.partition_point(left => left.end <= start))
  if heading is some(above) and above.start <= start and not @has_tall_cell {
    @cell.under = above.answer
  }
}

// Whether the current cell is under Yes or No.
pub fn Columns.is_under_heading(self) -> Bool { @cell.under is not none }

// Whether a tall cell may have moved this row's cells out from under their headings.
pub fn Columns.may_have_moved(self) -> Bool { @has_tall_cell and not @headings.is_empty() }

// Takes some of a cell's text that isn't blank, and returns what it means without its heading, or
// none if it's only a place for a mark. A mark under No is an empty box, which declines its row.
pub fn Columns.read(edit self, text: Str) -> Text? {
  if @is_under_heading() and is_unmarked(text) { return none }
  is_first = replace(edit @cell.is_empty, false)
  if is_first and heading_in(text) is some(answer) {
    @row_headings.push(Heading { start: @cell.start, end: @cell.end, answer })
  } else if @row_headings.last()?.start == @cell.start {
    _ = @row_headings.pop()
  }

  column = @cell.under else return text
  if not is_first { return text }
  match (column, vocabulary.answer_in(words.split(text))) {
    (_, some(:no)) | (:no, some(:yes)) => "[ ] "
    (:no, none) => "[ ] {text}"
    (:yes, _) => text
  }
}

pub fn Columns.end_row(edit self) {
  found = replace(edit @row_headings, [])
  if Answer.all.all(word => found.any(heading => heading.answer == word)) { @headings = found }
  @cell = Cell {}
}

fn heading_in(text: Str) -> Answer? {
  match unicode.trim(text).trim_suffix(":").lower_ascii()[..] {
    "yes" | "y" | "yes please" => :yes
    "no" | "n" | "no thanks" => :no
    else => none
  }
}

// A star or a bullet is a mark, though it's no word.
fn is_unmarked(text: Str) -> Bool {
  words.split(text).all(word => word[..] is "☐" | ".") and not text.chars.any(c => c is '*' | '•')
}
