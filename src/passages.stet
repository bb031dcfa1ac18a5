// Separates what a sender wrote from the text around it, such as a quoted order or a signature.
import unicode
import ./words

pub data Passages {
  layers: List<List<Text>> = [],  // the sender's own lines, then those of each forwarded message
  asides: List<Text> = [],
  below_dashes: List<Text> = [],  // those of the asides that are the sender's own, after `--`
  is_forward: Bool = false,       // by its subject, or by that of a message attached to it
}

// Where a line is. A signature runs until a forwarded message, and an unmarked quote to the end.
type Place = text | signature | quote

// How a message relates to the one that it includes.
pub type Relation = reply | forward | unrelated

pub fn relation_of(subject: Str) -> Relation {
  prefix = field_name(without_tags(subject)) else return :unrelated
  match prefix[..] {
    "re" | "aw" | "sv" => :reply
    "fw" | "fwd" | "wg" | "tr" => :forward
    else => :unrelated
  }
}

// Skips tags such as "[EXTERNAL]". Brackets with nothing after them are the subject itself, since
// some programs forward as "[Fwd: Lunch]".
fn without_tags(subject: Str) -> Str {
  var depth = 0, last_start = 0
  for (at, c) in unicode.char_indices(subject) {
    if c == '[' {
      if depth == 0 { last_start = at }
      depth += 1
    } else if depth == 0 and not c.is_space() {
      return subject[at..]
    } else if c == ']' {
      depth -= 1
    }
  }

  subject[last_start..]
}

// Whether a line is among the asides as it was written, or in a layer without its quote marks.
spec fn Passages.keeps(self, marked: Text) -> Bool {
  line = without_quote_marks(marked).1
  @asides.has(marked) or any layer in @layers {
    any text in layer { text == line }
  }
}

pub fn Passages.add_message(edit self, subject: Str, lines: [Text]) {
  // However a line is sorted, it's kept if it has any words, and so is all that came before.
  claim every marked in lines {
    words.split(without_quote_marks(marked).1).is_empty() or @keeps(marked)
  }

  claim (old @layers).is_prefix_of(@layers) and (old @asides).is_prefix_of(@asides)

  var relation = relation_of(subject), place = Place.text
  var depth = 0  // Some programs quote all that they forward, and this is how many times.
  var expects_quote = false  // The last line of text said who "wrote:" what follows.
  if relation == :forward { @is_forward = true }
  @layers.push([])
  for at, marked in lines {
    (marks, line) = without_quote_marks(marked)
    if line == "--" and marks == depth and place == :text { place = :signature }
    line_words = words.split(line)
    if line_words.is_empty() { continue }
    if expects_quote and marks <= depth { place = :quote }

    rest = lines[at..].first_items(3).map(next => copy without_quote_marks(next).1)
    is_heading = is_forward_heading(line_words)
    is_forwarded_quote = marks > depth and relation == :forward
    if place != :quote and (is_forwarded_quote or marks <= depth) {
      if begins_other_message(rest) and relation == :reply {
        place = :quote
      } else if is_forwarded_quote or is_heading or begins_other_message(rest) {
        @layers.push([])
        place = :text
        depth = marks
        relation = if is_heading { :forward } else { :unrelated }
      }
    }

    // A forwarded message may itself be a reply. A subject within a reply is that of what it
    // quotes.
    if relation != :reply and marks == depth and line.strip_prefix("Subject:") is some(inner) {
      relation = relation_of(inner)
    }

    // What follows "wrote:" in a forward is the form, unless it's a reply that was forwarded.
    expects_quote =
      marks <= depth and line.ends_with("wrote:") and (relation == :reply or not @is_forward)

    if place == :signature and marks == 0 and @layers.size == 1 { @below_dashes.push(line) }
    if place != :text or marks > depth or is_heading or is_boilerplate(rest) {
      @asides.push(marked)
    } else {
      @layers[@layers.size - 1].push(line)
    }
  }
}

// Returns how many times a line is quoted, and its text.
fn without_quote_marks(line: Str) -> (Size, Str) {
  claim line.ends_with(result.1)
  claim every k in 0..line.size - result.1.size { line[k] is '>' | ' ' }

  start = line.bytes.skip(0, quote_marks)
  (line[..start].count(">"), line[start..])
}

const quote_marks = ascii_set("> ")

fn is_forward_heading(line_words: [Text]) -> Bool {
  line_words.join(" ")[..] is "forwarded message" | "begin forwarded message :"
}

// Outlook doesn't mark each line of the message that it includes, but starts with its header.
fn begins_other_message(rest: [Text]) -> Bool {
  words.split(rest[0]) == ["original", "message"]
    or (field_name(rest[0]) == "from" and rest.first_items(3).any(line => {
      field_name(line) is some(name) and name[..] is "sent" | "date"
    }))
}

// Whether the first of these lines was added by a mail program, or is a form's field about a
// person.
fn is_boilerplate(rest: [Text]) -> Bool {
  line = rest[0]
  line.starts_with("Sent from ")
    or line.starts_with("Get Outlook for ")
    or introduces_quote(rest)
    or words.split(line) == ["original", "message"]
    or (field_name(line) is some(name) and is_detail(name))
}

// "On Thu, 7 Jan 2027, Ann Lee wrote:" is often wrapped onto a second line.
fn introduces_quote(rest: [Text]) -> Bool {
  rest[0].ends_with("wrote:")
    or (rest[0].starts_with("On ")
      and rest.get(1) is some(next)
      and next.ends_with("wrote:")
      and not next.starts_with("On "))
}

table is_detail(field: Str) -> Bool {
  "from" or "to" or "cc" or "reply to" or "date" or "sent" or "subject" => true
  "name" or "email" or "e mail" or "phone" or "department" or "desk" => true
  else => false
}

fn field_name(line: Str) -> Text? {
  (label, some(_)) = line.cut(':') else return none
  words.split(label).join(" ")
}

// Returns what comes before the sender's full or first name, if the line ends with one of those.
pub fn before_name(line: Str, name: Str) -> Str? {
  first_name = match unicode.words(name) {
    [surname, given, ..] if surname.ends_with(",") => given
    [given, ..] => given
    [] => return none
  }

  // The full stop in "Thanks, Ann." isn't part of the name, while the one in "Ann Lee Jr." is.
  for text in [line, line.trim_end_chars(full_stops)] {
    if (text.strip_suffix(name) else text.strip_suffix(first_name)) is some(rest) { return rest }
  }

  none
}

const full_stops = ascii_set(".!")
