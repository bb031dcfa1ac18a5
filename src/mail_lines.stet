// Recognizes what mail programs add to a message's text, such as quote marks and headers.
import ./languages { HeaderField, Relation }
import ./subjects
import ./words

// Each of the last three begins a message that's included in this one.
pub type Kind =
  | no_words
  | text
  | forward_heading  // "Forwarded message"
  | divider          // "Original Message", or GroupWise's header
  | header           // the first line of one that has a sender and a date

pub data Line {
  text: Str,    // without its quote marks
  depth: Size,  // how many times it's quoted
  kind: Kind,
  is_subject: Bool = false,  // it gives an included message's subject
}

// Reads a message's lines in order.
pub type Reader { header_end: Size = 0 }  // The lines before this one can't begin another header.

pub fn Reader.new() -> Reader { Reader {} }

pub fn Reader.read(edit self, marked: [Text], at: Size) -> Line {
  claim result.text == without_quote_marks(marked[at]).1
  claim (result.kind == :no_words) == words.split(result.text).is_empty()

  var line = read_alone(marked[at])
  if line.kind == :no_words { return line }
  if at >= @header_end {
    @header_end = at + header_size_of(marked[at..])
    if at < @header_end and line.kind == :text { line.kind = :header }
  }

  line.is_subject =
    line.text.starts_with("Subject:") or (at < @header_end and field_of(line.text) == :subject)
  line
}

// Reads what can be told without the lines around it.
fn read_alone(marked: Str) -> Line {
  (depth, text) = without_quote_marks(marked)
  line_words = words.split(text)
  if line_words.is_empty() { return Line { text, depth, kind: :no_words } }
  if depth_of_groupwise_header(depth, text) is some(outer_depth) {
    return Line { text, depth: outer_depth, kind: :divider }
  }

  Line { text, depth, kind: kind_of(line_words.join(" ")) }
}

fn kind_of(phrase: Str) -> Kind {
  if phrase is "forwarded message" | "begin forwarded message :" { return :forward_heading }
  if languages.says_original_message(phrase) { :divider } else { :text }
}

// Returns how many times a line is quoted, and its text.
pub fn without_quote_marks(line: Str) -> (Size, Str) {
  claim line.ends_with(result.1)
  claim every k in 0..line.size - result.1.size { line[k] is '>' | ' ' }

  start = line.bytes.skip(0, quote_marks)
  (line[..start].count(">"), line[start..])
}

const quote_marks = ascii_set("> ")

// GroupWise's header is ">>> Ann Lee <ann@example.com> 1/6/2027 9:00 AM >>>". Its first three marks
// aren't a quote's, and the lines that follow it have none. Returns none for any other line.
fn depth_of_groupwise_header(marks: Size, text: Str) -> Size? {
  is_header = text.ends_with(">>>")
    and text.bytes.any(byte => byte.is_digit())
    and (text.has(':') or text.has('@'))
  if is_header { Size.of(marks - ">>>".size) } else { none }
}

fn field_of(line: Str) -> HeaderField? {
  languages.header_field(try words.label_of(languages.with_plain_colons(line)))
}

// Outlook doesn't mark each line of the message that it includes, but starts with its header.
// Returns how many of these lines are such a header, which has a sender and a date in any order.
fn header_size_of(lines: [Text]) -> Size {
  if lines[0].starts_with("A:") { return 0 }  // It's an answer, since no header begins that way.
  var fields = List<HeaderField>(), size = 0
  for at, line in lines {
    if field_of(without_quote_marks(line).1) is some(field) {
      if fields.has(field) { break }
      fields.push(field)
      size = at + 1
    } else {
      // A list of addresses may be wrapped onto many lines, and a sender's name onto a second.
      is_wrapped =
        (fields.last() is some(:to | :cc) and line.has('@')) or (at == 1 and fields == [:sender])
      if not is_wrapped { break }
    }
  }

  if fields.has(:sender) and fields.has(:date) { size } else { 0 }
}

pub fn Line.subject_relation(self) -> Relation {
  subject = languages.with_plain_colons(@text).cut(':').1 else panic("a field has a colon")
  subjects.relation_of(subject)
}

pub fn Line.says_who_wrote(self) -> Bool {
  @text.ends_with("wrote:")
    or (@text.starts_with("--") and @text.trim_end_chars("-").ends_with("wrote "))
}

// Whether a line was added by a mail program, or is a form's field about a person. `next` is the
// line below it.
pub fn is_boilerplate(line: Line, next: Str?) -> Bool {
  line.kind is :forward_heading | :divider
    or line.text.starts_with("Sent from ")
    or line.text.starts_with("Get Outlook for ")
    or line.says_who_wrote()
    or (next is some(below) and wraps_who_wrote(line.text, without_quote_marks(below).1))
    or (words.label_of(line.text) is some(name) and is_detail(name))
}

// "On Thu, 7 Jan 2027, Ann Lee wrote:" is often wrapped onto a second line.
fn wraps_who_wrote(first: Str, second: Str) -> Bool {
  first.starts_with("On ") and second.ends_with("wrote:") and not second.starts_with("On ")
}

// A header's names in other languages are left out, since "A:" or "Do:" may begin an order.
fn is_detail(field: Str) -> Bool {
  languages.english_field(field) is not none
    or field is "name" | "email" | "e mail" | "phone" | "department" | "desk"
}
