// Separates what a sender wrote from the text around it, such as a quoted order or a signature.
import unicode
import ./words

pub data Passages { own: List<Text> = [], asides: List<Text> = [] }

// Where a line is. A signature and an unmarked quote both run to the end of the message.
type Place = text | signature | quote

pub fn split(lines: [Text]) -> Passages {
  var passages = Passages {}, place = Place.text
  for at, line in lines {
    if line == "--" and place == :text { place = :signature }
    if begins_other_message(lines[at..]) { place = :quote }
    if words.split(line).is_empty() { continue }
    if place != :text or line.starts_with(">") or is_boilerplate(lines[at..]) {
      passages.asides.push(line)
    } else {
      passages.own.push(line)
    }
  }

  passages
}

// Outlook doesn't mark each line of the message that it includes, but starts with its header.
fn begins_other_message(rest: [Text]) -> Bool {
  words.split(rest[0]) == ["original", "message"]
    or (field_name(rest[0]) == "from" and rest.first_items(3).any(line => {
      field_name(line) is some(name) and name[..] is "sent" | "date"
    }))
}

// Whether the first of these lines was added by a mail program, or is a form's field about a
// person.
fn is_boilerplate(rest: [Text]) -> Bool {
  line = rest[0]
  line.starts_with("Sent from ")
    or line.starts_with("Get Outlook for ")
    or introduces_quote(rest)
    or (field_name(line) is some(name) and is_detail(name))
}

// "On Thu, 7 Jan 2027, Ann Lee wrote:" is often wrapped onto a second line.
fn introduces_quote(rest: [Text]) -> Bool {
  rest[0].ends_with("wrote:")
    or (rest[0].starts_with("On ")
      and rest.get(1) is some(next)
      and next.ends_with("wrote:")
      and not next.starts_with("On "))
}

table is_detail(field: Str) -> Bool {
  "from" or "to" or "cc" or "reply to" or "date" or "sent" or "subject" => true
  "name" or "email" or "e mail" or "phone" or "department" or "desk" => true
  else => false
}

fn field_name(line: Str) -> Text? {
  (label, some(_)) = line.cut(':') else return none
  words.split(label).join(" ")
}

// Whether a subject begins with Re:, in which case the rest of it is an earlier message's.
pub fn is_reply(subject: Str) -> Bool { field_name(subject) == "re" }

// Returns what comes before the sender's full or first name, if the line ends with one of those.
pub fn before_name(line: Str, name: Str) -> Str? {
  first_name = try unicode.words(name).first()
  line.strip_suffix(name) else line.strip_suffix(first_name)
}
