// Gets the text out of a message's parts, and out of any messages or text files attached to it.
import codec
import unicode
import extra/mime { Part }
import ./envelope
import ./html_text
import ./languages { Relation }
import ./passages { Passages }
import ./words

// An attachment that can't be read.
pub data UnreadFile { name: Text, kind: FileKind }

pub type FileKind =
  | credential      // a detached digital signature or a contact card
  | inline_picture  // one that isn't in an attached message, so it may be the sender's logo
  | other

pub data Body {
  text: Passages = Passages {},
  other_versions: Passages = Passages {},  // the lines that only a version that isn't read has
  unread_files: List<UnreadFile> = [],
  is_damaged: Bool = false,
}

pub fn read(message: Part) -> Body {
  var body = Body {}
  body.add_message(message, is_attached: false)
  body
}

// The parser limits how deeply messages nest, and so how deeply this recurses.
fn Body.add_message(edit self, message: Part, is_attached: Bool) {
  parts = text_parts(message)
  files = message.attachments()
  relation = envelope.relation(message.headers)
  @add_text(relation, parts)
  @add_other_versions(relation, unread_parts(message, parts + files), parts)
  answered = envelope.answered_ids(message.headers)
  for file in files {
    if parts.any(part => part.start == file.start) { continue }
    if file.parts is [attached] {
      subject = attached.headers.get_text("subject")
      if subject is some(text) { @text.asides.push("Subject: {text}") }
      if envelope.message_ids(attached.headers).any(id => answered.has(id)) {
        @add_quote(read(attached))
      } else {
        @add_message(attached, is_attached: true)
      }
    } else if file.headers.content_type()[..] is "text/plain" | "text/html" {
      @add_text(:unrelated, [file])
    } else {
      @unread_files.push(UnreadFile {
        name: file.headers.file_name() else file.headers.content_type(),
        kind: kind_of(file, is_attached),
      })
    }
  }
}

// Some mail programs quote the message that's answered by attaching it.
fn Body.add_quote(edit self, quoted: Body) {
  for passages in [quoted.text, quoted.other_versions] {
    @text.asides.extend(passages.layers.flat_map(layer => layer) + passages.asides)
  }

  @text.asides.extend(quoted.unread_files.map(file => copy file.name))
}

fn Body.add_text(edit self, relation: Relation, parts: [Part]) {
  if parts.any(is_garbled) { @is_damaged = true }
  contents = parts.map(content_of)
  @text.add_message(relation, contents.flat_map(content => content.lines))
  @text.asides.extend(contents.flat_map(content => content.unseen))
}

// Versions of a message should agree, but nothing makes them. Each is sorted into passages whole,
// since a line's neighbors tell whether it's quoted, and then what has been read is taken out.
fn Body.add_other_versions(edit self, relation: Relation, versions: [Part], read_parts: [Part]) {
  if versions.is_empty() { return }
  read_lines = read_parts.flat_map(part => content_of(part).lines)
  read_words = read_lines.flat_map(line => unmarked_words(line))
  known = Set.of(read_lines.map(line => unmarked_words(line)))
  for version in versions {
    Content { lines, unseen } = content_of(version)
    @other_versions.asides.extend(unseen)

    // Only the wrapping differs.
    if lines.flat_map(line => unmarked_words(line)) == read_words { continue }
    var sorted = Passages {}
    sorted.add_message(relation, lines)
    for layer in sorted.layers {
      @other_versions.layers.push(layer.filter(line => not known.has(unmarked_words(line))))
    }

    @other_versions.asides.extend(sorted.asides.filter(line => not known.has(unmarked_words(line))))
  }
}

// A line's words, without the marks that stand for HTML's quotes, struck text and table cells.
fn unmarked_words(line: Str) -> List<Text> {
  words.split(line).filter(word => word[..] is not (">" | "~" | ":"))
}

// Returns the parts that have none of `taken` in them, which are a message's other versions.
fn unread_parts(part: Part, taken: [Part]) -> List<Part> {
  if part.is_multipart {
    return part.parts.flat_map(inner => unread_parts(inner, taken))
  }

  if taken.any(piece => part.start <= piece.start <= part.end) { [] } else { [part] }
}

// Returns the lines of a malformed message that the parser put in no part's body, because they ran
// into a header, or a boundary was missing or came too soon.
pub fn loose_lines(part: Part) -> List<Text> {
  var lines = List<Text>()
  for field in part.headers.fields() {
    for at, line in field.raw.utf8_lossy().lines() {
      if at > 0 and line == line.trim_start() { lines.push(line) }
    }
  }

  if not part.headers.content_type().starts_with("multipart/") {
    return lines + part.parts.flat_map(loose_lines)
  }

  var done = 0
  for inner in part.parts {
    lines.extend(lines_between_parts(part.body[done..inner.start - part.body_start]))
    lines.extend(loose_lines(inner))
    done = inner.end - part.body_start
  }

  lines + lines_between_parts(part.body[done..])
}

// Leaves out boundaries, and the full lines of Base64, of which a picture would have thousands.
fn lines_between_parts(bytes: [u8]) -> List<Text> {
  bytes.utf8_lossy().lines().map(line => copy unicode.trim(line)).filter(line => {
    is_boundary = line.starts_with("--") and not line.has(' ')
    is_base64 = line.size >= base64_line_size and codec.from_base64(line) is not none
    not (line.is_empty() or is_boundary or is_base64)
  })
}

const base64_line_size = 60  // Mail programs wrap it at 60 to 76 characters.

// The HTML version is preferred, since it shows what was struck out or left unticked.
fn text_parts(message: Part) -> List<Part> {
  parts = message.body_parts("text/html")
  if parts.any(part => not content_of(part).lines.is_empty()) {
    parts
  } else {
    message.body_parts("text/plain")
  }
}

fn kind_of(file: Part, is_attached: Bool) -> FileKind {
  match file.headers.content_type()[..] {
    "application/pkcs7-signature" | "application/x-pkcs7-signature" => :credential
    "application/pgp-signature" | "text/vcard" | "text/x-vcard" => :credential
    else => if not is_attached and is_inline_picture(file) { :inline_picture } else { :other }
  }
}

fn is_inline_picture(file: Part) -> Bool {
  (disposition, _) = (file.headers.get("content-disposition") else []).cut(';')
  file.headers.content_type().starts_with("image/")
    and disposition.trim().equals_no_case_ascii("inline")
}

// Flawed quoted-printable is common, and decoding it loses nothing.
fn is_garbled(part: Part) -> Bool {
  if part.headers.transfer_encoding() == :quoted_printable { return false }
  _ = part.decoded_body_strict() catch _ { return true }
  false
}

data Content {
  lines: List<Text>,   // trimmed, and without those that are blank
  unseen: List<Text>,  // text that the sender may never have seen, so it's no part of an order
}

fn content_of(part: Part) -> Content {
  var text = part.text_lossy(), unseen = List<Text>()
  if part.headers.content_type() == "text/html" {
    page = html_text.render(text)
    text = page.text
    unseen = page.unseen.map(line => "(not shown) {line}")
  } else if has_parameter(part, "format", "flowed") {
    text = unflow(text, deletes_space: has_parameter(part, "delsp", "yes"))
  }

  lines = text.lines().map(line => copy unicode.trim(line)).filter(line => not line.is_empty())
  Content { lines, unseen }
}

fn has_parameter(part: Part, name: Str, value: Str) -> Bool {
  part.headers.param_lossy("content-type", name) is some(found) and found.lower_ascii() == value
}

// Joins the lines that a mail program wrapped, which it marks by a space at the end (RFC 3676).
fn unflow(text: Str, deletes_space: Bool) -> Text {
  var joined = "", open_depth: Int? = none
  for line in text.lines() {
    depth = line.bytes.skip(0, ">")
    content = line[depth..].trim_prefix(" ")
    if open_depth != depth or content == "-- " { joined.add("\n{line[..depth]}") }
    is_wrapped = content.ends_with(" ") and content != "-- "
    joined.add(if is_wrapped and deletes_space { content.trim_suffix(" ") } else { content })
    open_depth = if is_wrapped { depth } else { none }
  }

  joined
}

expect unflow("tomato \nsoup \n> a \n> b\n-- \nAnn", false) == "\ntomato soup \n>a b\n-- \nAnn"
expect unflow("to \nmato  \nsoup", true) == "\ntomato soup"
