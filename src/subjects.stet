// Reads the tags and prefixes that servers and mail programs put before a subject.
import unicode
import ./languages { Relation }
import ./words

// The first prefix that's known decides, since a server may put its own, such as "EXTERNAL:",
// first.
pub fn relation_of(subject: Str) -> Relation {
  untagged = languages.with_plain_colons(without_tags(subject))
  (labels, some(_)) = untagged.cut_last(':') else return :unrelated
  for label in labels.split(':') {
    relation = languages.relation_by(prefix_in(label))
    if relation != :unrelated { return relation }
  }

  :unrelated
}

// Leaves out the server's mark in "*EXT* Re", and the count in "Re[2]".
fn prefix_in(label: Str) -> Text {
  words.split(label.cut_last('*').1 else label).filter(word => word.to_u64() is none).join(" ")
}

// Returns the words before a subject's first colon.
pub fn label_of(subject: Str) -> Text? { words.label_of(without_tags(subject)) }

// Returns the subject that the sender wrote. Each server on the way may have added a tag.
pub fn without_server_tag(subject: Str) -> Str {
  var rest = subject
  while after_server_tag(unicode.trim(rest)) is some(after) { rest = unicode.trim(after) }
  rest
}

// The tag is EXTERNAL or EXT, in square brackets, between stars or before a colon.
fn after_server_tag(subject: Str) -> Str? {
  stars = subject.bytes.skip(0, "*")
  (word, rest) = if stars > 0 {
    (inside, after) = subject[stars..].cut('*')
    (inside, (try after).trim_prefix("*".repeat(stars - 1)))
  } else if subject.strip_prefix("[") is some(opened) {
    (inside, after) = opened.cut(']')
    (inside, try after)
  } else {
    (before, after) = subject.cut(':')
    (before, try after)
  }

  if word.trim().lower_ascii()[..] is "external" | "ext" { rest.trim_prefix(":") } else { none }
}

// Skips the server's tag, and others such as "[Staff]". Brackets with nothing after them are the
// subject itself, since some programs forward as "[Fwd: Lunch]".
fn without_tags(tagged: Str) -> Str {
  subject = without_server_tag(tagged)
  var depth = 0, last_start = 0
  for (at, c) in unicode.char_indices(subject) {
    if c == '[' {
      if depth == 0 { last_start = at }
      depth += 1
    } else if depth == 0 and not c.is_space() {
      return subject[at..]
    } else if c == ']' {
      depth -= 1
    }
  }

  subject[last_start..]
}
