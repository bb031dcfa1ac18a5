// Reads single messages. This file has the tests of a plain order, and the helpers for
// inbox_tests/, which has a file for each rule.
import ./drawn_mail { html, multipart }

pub const soup = 0
pub const salad = 1
pub const creme = 2

pub fn day_menu() -> Menu {
  Menu.parse("Tomato soup = broth\nSalad = caesar, mixed leaves\nCrème brûlée = custard")
}

pub fn read_one(message: [u8], menu: Menu = day_menu()) -> Mail { read_message(message, menu) }

// Reads a message from Ann. `rest` has any further fields, then a blank line and the body.
pub fn from_ann(rest: [u8]) -> Mail {
  header = "Received: by kitchen; 7 Jan 2027 09:00 +0000\nFrom: Ann Lee <ann@example.com>\n"
  read_one(concat([header, rest]))
}

test "a plain order has dishes, and lines that didn't match" {
  mail = from_ann("\r\nHi,\r\n\r\nTomato soup please\r\n  Pizza\r\nSalad\r\nsalad\r\nThanks")
  expect mail.sender == "ann@example.com" and mail.is_order
  expect mail.dishes == [soup, salad]
  expect mail.unmatched == ["Pizza", "salad"]
}

test "encodings and wrapped lines are undone" {
  expect from_ann(
    each(
      "Content-Transfer-Encoding: base64\n\nQ3LDqG1lIGJyw7tsw6ll",
      "Content-Type: text/plain; charset=latin1\nContent-Transfer-Encoding: quoted-printable\n\nCr=E8me br=FB=\nl=E9e",
      "Content-Type: text/plain; format=flowed\n\nCreme \nbrulee",
    )
  ).dishes == [creme]
}

test "a second thought within one order is shown to the cook" {
  afterthought = each("No tomato soup", "Quantity: 0", "Salad instead", "Actually make that salad")
  expect from_ann("\nTomato soup\n{afterthought}").unmatched == [copy afterthought]
}

test "a dish that isn't on the menu is kept, wherever it is" (
  before: List<Fragment>,
  after: List<Fragment>,
) {
  line = each("Pizza", "> Pizza", "Name: Pizza", "On pizza")
  lines = before.map(part => part.text) + [line] + after.map(part => part.text)
  mail = from_ann("Subject: {each("Lunch", "Re: x", "Fwd: x")}\n\n{lines.join("\n")}")
  expect (mail.unmatched + mail.asides).any(text => text.contains("izza"))
}

// A line that a sender types.
pub table Typed | text: Str {
  on_menu       | "Salad please"
  off_menu      | "Lemon tart"
  thanks        | "Thanks!"
  cancel        | "Cancel my order"
  name          | "Ann Lee"
  dashes        | "--"
}

// A line that may make the reader take the ones below it for a quote, a forward or a signature.
pub table Fragment | text: Str {
  dish             | "Salad"
  heading          | "Begin forwarded message:"
  original         | "-----Original Message-----"
  from             | "From: Ann"
  sent             | "Sent: today"
  reply            | "Subject: Re: lunch"
  quote            | "> Thanks"
  signature        | "--"
  wrote            | "Ann wrote:"
}

// What a server or a mailing list puts in front of a subject.
pub table Tag | text: Str {
  external    | "[EXTERNAL] "
  unspaced    | "[Staff]"
  colon       | "[Caution: outside sender]\u{a0}"
  prefix      | "[Fwd: list] "
  nested      | "[ext [2]] "
  empty       | "[] "
}

pub fn tagged(tags: [Tag], subject: Str) -> Text { tags.map(tag => tag.text).join("") + subject }

// A field that a quoted header may have, besides its sender and its date.
pub table QuotedField | text: Str {
  to                  | "To: Ann <ann@x>,\nBob <bob@x>,\nCat <cat@x>"
  cc                  | "Cc: Staff"
  reply_to            | "Reply-To: orders@x"
  subject             | "Subject: Menu"
}

// Returns a header that has these fields in this order, with From and Date anywhere among them.
pub fn quoted_header(fields: [QuotedField], from_at: u8, date_at: u8) -> List<Str> {
  var texts = List<Str>()
  for field in fields { texts.push_unique(field.text) }
  texts.insert(Int(from_at) % (texts.size + 1), "From: Kitchen")
  texts.insert(Int(date_at) % (texts.size + 1), "Date: Wednesday")
  texts.flat_map(text => text.lines())
}

// A body of these lines, in plain text and in HTML.
pub fn bodies(lines: [Str]) -> List<Text> {
  blocks = lines.map(line => match line.strip_prefix("> ") {
    some(quoted) => "<blockquote>{quoted}</blockquote>"
    none => "<div>{line.replace("<", "&lt;")}<br></div>"
  })

  ["\n{lines.join("\n")}", html(blocks.join(""))]
}

pub fn alternatives(plain: Str, page: Str) -> Text {
  multipart("alternative", "b", ["\n{plain}", html(page)])
}

// A body of this text, followed by a part that has its own header.
pub fn with_part(text: Str, part: Str) -> Text {
  multipart("mixed", "outer", ["\n{text}", copy part])
}

pub fn attached(note: Str, content_type: Str, content: Str) -> Text {
  disposition = "Content-Disposition: attachment; filename=form"
  with_part(note, "Content-Type: {content_type}\n{disposition}\n\n{content}")
}

pub const logo = "Content-Type: image/png; name=logo.png\nContent-Disposition: INLINE; size=1\n\nx"
pub const form = "Name: Ann Lee\nMain: Tomato soup\nSide: Pizza\n[ ] Salad"

// The form, as each kind of mail program forwards it under this note.
pub fn forwards(note: Str) -> List<Text> {
  header = "From: Forms <forms@example.com>\nDate: 7 Jan 2027\nSubject: Your form\n\n"
  quoted = (header + form).replace("\n", "\n> ")
  [
    "\n{note}\n-- \nAnn\n---------- Forwarded message ---------\n{header}{form}",
    "\n{note}\n-----Original Message-----\n{header}{form}",
    "\n{note}\nBegin forwarded message:\n\n> {quoted}",
    "\n{note}\n> Begin forwarded message:\n>\n> {quoted}",
    "\n{note}\n> On Thu, Forms wrote:\n> {quoted}",
    "\n{note}\nOn Thu, Forms wrote:\n{header}{form}",
    attached(note, "text/plain", "Ann Lee wrote:\n{form}"),
    html("<pre>{note}</pre><blockquote><pre>{form}</pre></blockquote>"),
    attached(note, "message/rfc822", "Received: by x; 1 Jan 2020 00:00 +0000\n{header}{form}"),
    attached(note, "text/html", "<pre>{form}</pre>"),
  ]
}
