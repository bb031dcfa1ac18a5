// Follows an HTML table's cells, to tell what a mark means under the headings Yes and No.
import html { Tag }
import unicode
import html/appearance
import ./vocabulary { Answer }
import ./words

// It covers the columns before `end`.
data Heading { start: Int, end: Int, answer: Answer }

data Cell { start: Int = 0, end: Int = 0, is_empty: Bool = true, under: Answer? = none }

// What a row has under Yes and No.
pub type RowAnswer = not_asked | missing | given

pub type Table {
  headings: List<Heading> = [],      // from left to right
  row_headings: List<Heading> = [],  // the cells of this row that only say Yes or No
  row_answer: RowAnswer = :not_asked,
  cell: Cell = Cell {},
  has_tall_cell: Bool = false,  // so a cell's column can't be told by counting along its row
}

pub fn Table.new() -> Table { Table {} }

const widest_cell = 1000  // HTML sets this limit.

pub fn Table.start_cell(edit self, tag: Tag) {
  if tag.get("rowspan") is some(rows) and appearance.parse_integer(rows) != 1 {
    @has_tall_cell = true
  }

  start = @cell.end
  width = appearance.parse_integer(tag.get("colspan") else "") else 1
  @cell = Cell { start, end: start + width.clamp(1, widest_cell) }
  heading = @headings.get(@headings.partition_point(left => left.end <= start))
  if heading is some(above) and above.start <= start and not @has_tall_cell {
    @cell.under = above.answer
    if @row_answer == :not_asked { @row_answer = :missing }
  }
}

// Takes some of a cell's text that isn't blank, and returns what it means without its heading. A
// mark under No is an empty box, which declines its whole row.
pub fn Table.read(edit self, text: Str) -> Text {
  if @cell.under is not none and is_unmarked(text) { return " " }
  is_first = replace(edit @cell.is_empty, false)
  if is_first and heading_in(text) is some(answer) {
    @row_headings.push(Heading { start: @cell.start, end: @cell.end, answer })
  } else if @row_headings.last()?.start == @cell.start {
    _ = @row_headings.pop()
  }

  column = @cell.under else return text
  @row_answer = :given
  if not is_first { return text }
  match (column, vocabulary.answer_in(words.split(text))) {
    (_, some(:no)) | (:no, some(:yes)) => "[ ] "
    (:no, none) => "[ ] {text}"
    (:yes, _) => text
  }
}

pub fn Table.end_row(edit self) -> RowAnswer {
  answer = replace(edit @row_answer, :not_asked)
  is_unclear = @has_tall_cell and not @headings.is_empty()
  found = replace(edit @row_headings, [])
  if Answer.all.all(word => found.any(heading => heading.answer == word)) { @headings = found }
  @cell = Cell {}
  if is_unclear { :missing } else { answer }
}

fn heading_in(text: Str) -> Answer? {
  match unicode.trim(text).trim_suffix(":").lower_ascii()[..] {
    "yes" | "y" | "yes please" => :yes
    "no" | "n" | "no thanks" => :no
    else => none
  }
}

// A star or a bullet is a mark, though it's no word.
fn is_unmarked(text: Str) -> Bool {
  words.split(text).all(word => word[..] is "☐" | ".") and not text.chars.any(c => c is '*' | '•')
}
