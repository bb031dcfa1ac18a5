// Separates what a sender wrote from the text around it, such as a quoted order or a signature.
import unicode
import ./languages { HeaderField, Relation }
import ./subjects
import ./words

pub data Passages {
  layers: List<List<Text>> = [],  // the sender's own lines, then those of each forwarded message
  asides: List<Text> = [],
  below_dashes: List<Text> = [],  // those of the asides that are the sender's own, after `--`
  is_forward: Bool = false,       // by its subject, or by that of a message attached to it
}

// Where a line is. A signature runs until a forwarded message, and an unmarked quote to the end.
type Place = text | signature | quote

// Whether a line is among the asides as it was written, or in a layer without its quote marks.
spec fn Passages.keeps(self, marked: Text) -> Bool {
  line = without_quote_marks(marked).1
  @asides.has(marked) or any layer in @layers {
    any text in layer { text == line }
  }
}

pub fn Passages.add_message(edit self, own_relation: Relation, lines: [Text]) {
  // However a line is sorted, it's kept if it has any words, and so is all that came before.
  claim every marked in lines {
    words.split(without_quote_marks(marked).1).is_empty() or @keeps(marked)
  }

  claim (old @layers).is_prefix_of(@layers) and (old @asides).is_prefix_of(@asides)

  var relation = own_relation, place = Place.text
  var depth = 0  // Some programs quote all that they forward, and this is how many times.
  var expects_quote = false  // The last line of text said who "wrote:" what follows.
  var header_end = 0  // The lines before this one can't begin another header.
  if relation == :forward { @is_forward = true }
  @layers.push([])
  for at, marked in lines {
    (all_marks, line) = without_quote_marks(marked)
    is_one_line_header = all_marks >= 3 and ends_groupwise_header(line)
    marks = if is_one_line_header { all_marks - 3 } else { all_marks }
    if line == "--" and marks == depth and place == :text { place = :signature }
    line_words = words.split(line)
    if line_words.is_empty() { continue }
    if expects_quote and marks <= depth { place = :quote }

    rest = lines[at..].first_items(2).map(next => copy without_quote_marks(next).1)
    header_size = if at < header_end { 0 } else { header_size_of(lines[at..]) }
    if header_size > 0 { header_end = at + header_size }
    is_divider = is_one_line_header or languages.says_original_message(line_words.join(" "))
    begins_other_message = header_size > 0 or is_divider
    is_heading = is_forward_heading(line_words)
    is_forwarded_quote = marks > depth and relation == :forward
    if place != :quote and (is_forwarded_quote or marks <= depth) {
      if begins_other_message and relation == :reply {
        place = :quote
      } else if is_forwarded_quote or is_heading or begins_other_message {
        @layers.push([])
        place = :text
        depth = marks
        relation = if is_heading { :forward } else { :unrelated }
      }
    }

    // A forwarded message may itself be a reply. A subject within a reply is that of what it
    // quotes.
    has_subject = line.starts_with("Subject:") or (at < header_end and field_of(line) == :subject)
    if relation != :reply and marks == depth and has_subject {
      relation = subjects.relation_of(
        languages.with_plain_colons(line).cut(':').1 else panic("a field has a colon")
      )
    }

    // What follows "wrote:" in a forward is the form, unless it's a reply that was forwarded.
    expects_quote =
      marks <= depth and says_who_wrote(line) and (relation == :reply or not @is_forward)

    if place == :signature and marks == 0 and @layers.size == 1 { @below_dashes.push(line) }
    if place != :text or marks > depth or is_heading or is_divider or is_boilerplate(rest) {
      @asides.push(marked)
    } else {
      @layers[@layers.size - 1].push(line)
    }
  }
}

// Returns how many times a line is quoted, and its text.
fn without_quote_marks(line: Str) -> (Size, Str) {
  claim line.ends_with(result.1)
  claim every k in 0..line.size - result.1.size { line[k] is '>' | ' ' }

  start = line.bytes.skip(0, quote_marks)
  (line[..start].count(">"), line[start..])
}

const quote_marks = ascii_set("> ")

fn is_forward_heading(line_words: [Text]) -> Bool {
  line_words.join(" ")[..] is "forwarded message" | "begin forwarded message :"
}

// GroupWise's header is ">>> Ann Lee <ann@example.com> 1/6/2027 9:00 AM >>>". Its first three marks
// aren't a quote's, and the lines that follow it have none.
fn ends_groupwise_header(line: Str) -> Bool {
  line.ends_with(">>>")
    and line.bytes.any(byte => byte.is_digit())
    and (line.has(':') or line.has('@'))
}

fn field_of(line: Str) -> HeaderField? {
  languages.header_field(try words.label_of(languages.with_plain_colons(line)))
}

// Outlook doesn't mark each line of the message that it includes, but starts with its header.
// Returns how many of these lines are such a header, which has a sender and a date in any order.
fn header_size_of(lines: [Text]) -> Size {
  if lines[0].starts_with("A:") { return 0 }  // It's an answer, since no header begins that way.
  var fields = List<HeaderField>(), size = 0
  for at, line in lines {
    if field_of(without_quote_marks(line).1) is some(field) {
      if fields.has(field) { break }
      fields.push(field)
      size = at + 1
    } else {
      // A list of addresses may be wrapped onto many lines, and a sender's name onto a second.
      is_wrapped =
        (fields.last() is some(:to | :cc) and line.has('@')) or (at == 1 and fields == [:sender])
      if not is_wrapped { break }
    }
  }

  if fields.has(:sender) and fields.has(:date) { size } else { 0 }
}

// Whether the first of these lines was added by a mail program, or is a form's field about a
// person.
fn is_boilerplate(rest: [Text]) -> Bool {
  line = rest[0]
  line.starts_with("Sent from ")
    or line.starts_with("Get Outlook for ")
    or introduces_quote(rest)
    or (words.label_of(line) is some(name) and is_detail(name))
}

// "On Thu, 7 Jan 2027, Ann Lee wrote:" is often wrapped onto a second line.
fn introduces_quote(rest: [Text]) -> Bool {
  says_who_wrote(rest[0])
    or (rest[0].starts_with("On ")
      and rest.get(1) is some(next)
      and next.ends_with("wrote:")
      and not next.starts_with("On "))
}

fn says_who_wrote(line: Str) -> Bool {
  line.ends_with("wrote:")
    or (line.starts_with("--") and line.trim_end_chars("-").ends_with("wrote "))
}

// A header's names in other languages are left out, since "A:" or "Do:" may begin an order.
fn is_detail(field: Str) -> Bool {
  languages.english_field(field) is not none
    or field is "name" | "email" | "e mail" | "phone" | "department" | "desk"
}

// Returns the names that a sender may sign with, which are their full and first names.
pub fn signed_names(name: Str) -> List<Text> {
  match unicode.words(name) {
    [surname, given, ..] if surname.ends_with(",") => [copy name, copy given]
    [given, ..] => [copy name, copy given]
    [] => []
  }
}

// Returns what comes before one of these names, if the line ends with it.
pub fn before_name(line: Str, names: [Text]) -> Str? {
  // The full stop in "Thanks, Ann." isn't part of the name, while the one in "Ann Lee Jr." is.
  for text in [line, line.trim_end_chars(full_stops)] {
    for name in names {
      if text.strip_suffix(name) is some(rest) { return rest }
    }
  }

  none
}

const full_stops = ascii_set(".!")
