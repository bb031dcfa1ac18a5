import ./drawn_mail { html, multipart }

pub const soup = 0
pub const salad = 1
pub const creme = 2

pub fn day_menu() -> Menu {
  Menu.parse("Tomato soup = broth\nSalad = caesar, mixed leaves\nCrème brûlée = custard")
}

pub fn read_one(message: [u8], menu: Menu = day_menu()) -> Mail { read_message(message, menu) }

// Reads a message from Ann. `rest` has any further fields, then a blank line and the body.
pub fn from_ann(rest: [u8]) -> Mail {
  header = "Received: by kitchen; 7 Jan 2027 09:00 +0000\nFrom: Ann Lee <ann@example.com>\n"
  read_one(concat([header, rest]))
}

test "a plain order has dishes, and lines that didn't match" {
  mail = from_ann("\r\nHi,\r\n\r\nTomato soup please\r\n  Pizza\r\nSalad\r\nsalad\r\nThanks")
  expect mail.sender == "ann@example.com" and mail.is_order
  expect mail.dishes == [soup, salad]
  expect mail.unmatched == ["Pizza", "salad"]
}

test "encodings and wrapped lines are undone" {
  expect from_ann(
    each(
      "Content-Transfer-Encoding: base64\n\nQ3LDqG1lIGJyw7tsw6ll",
      "Content-Type: text/plain; charset=latin1\nContent-Transfer-Encoding: quoted-printable\n\nCr=E8me br=FB=\nl=E9e",
      "Content-Type: text/plain; format=flowed\n\nCreme \nbrulee",
    )
  ).dishes == [creme]
}

test "a damaged order counts for nothing, and its lines are shown" {
  mail = from_ann(
    each(
      "Content-Type: multipart/mixed; boundary=b\n\n--b\n\nSalad",
      "Content-Transfer-Encoding: base64\n\nU2FsYWQK!",
    )
  )

  expect mail.is_damaged and mail.is_order and mail.dishes.is_empty()
  expect mail.unmatched == ["Salad"]
}

test "a damaged order's lines are shown even if they're in none of its parts" {
  mixed = "Content-Type: multipart/mixed; boundary=b\n\n"
  picture = "{"QUJD".repeat(19)}\n".repeat(3)
  mail = from_ann(
    each(
      "{mixed}Lemon tart",
      "{mixed}--other\n\nLemon tart\n{picture}--other--",
      "{mixed}Lemon tart\n--b\n\nSalad",
      "{mixed}--b\n\nSalad\n--b--\n--b\n\nLemon tart\n--b--",
      "X-Mailer: a\n folded\nLemon tart\nNote: thanks\n\nSalad",
      attached("Salad", "message/rfc822", "{mixed}--b\n\nHi\n--b--\n--b\n\nLemon tart"),
    )
  )

  expect mail.is_damaged and mail.dishes.is_empty() and mail.asides == ["Lemon tart"]
}

test "thanks and automatic replies aren't orders, but a cancellation is" {
  expect not from_ann(each("\nThanks!", "\n", "Auto-Submitted: auto-replied\n\nI'm away")).is_order
  expect from_ann(
    each("\nCancel", "\nNo salad", "Auto-Submitted: auto-generated\n\nSalad")
  ).is_order
}

test "a From that isn't one address is shown, so the cook can tell whose order it is" {
  mail = read_one("From: a@x, b@x\n\nPizza")
  expect mail.sender is none and mail.asides == ["From: a@x, b@x"] and mail.unmatched == ["Pizza"]
}

test "a mailbox is read in order, past a message that makes no sense" {
  separator = "From x Thu Jan  7 09:00:00 2027\n"
  mailbox = "{separator}From: a@x\n\nSalad\n\n{separator}???\n\n{separator}From: b@x\n\nSalad\n"
  expect read(mailbox, day_menu()).map(mail => copy (mail.sender else "-")) == ["a@x", "-", "b@x"]
  expect read("", day_menu()).is_empty()
  expect read("Salad\n", day_menu()) fails mbox.FormatError {}
}

test "only a first message that the server never received is the folder's own data" {
  separator = "From x Thu Jan  7 09:00:00 2027\n"
  rest = "X-IMAP: 1234 0000000001\nFrom: a@x\n\nSalad\n\n"
  own = "{separator}{rest}"
  received = "{separator}Received: by kitchen; 7 Jan 2027 09:00 +0000\n{rest}"
  expect read(own, day_menu()).is_empty()
  expect read(own + own, day_menu()).size == 1
  expect read(received, day_menu()).map(mail => copy mail.dishes) == [[salad]]
}

// What a sender may write, in a header or a body, in the hope of running into the next message.
table Lure  | text: Str {
  dish      | "Salad"
  blank     | ""
  separator | "From x Thu Jan  7 09:00:00 2027"
  quoted    | ">From here"
  multipart | "Content-Type: multipart/mixed; boundary=b"
  boundary  | "--b"
  chunked   | "Transfer-Encoding: chunked"
  lines     | "Lines: 99"
  folder    | "X-IMAP: 1234 0000000001"
  returns   | "a\rb\r"
}

// `reach` is how many of the later messages its Content-Length takes in, if it has one.
data Lured { fields: List<Lure>, body: List<Lure>, reach: u8? }

test "each message is read as it would be alone, whatever the others hold" (all: List<Lured>) {
  var mailbox = "", alone = List<Mail>(), sizes = List<Int>()
  for i, lured in reverse all {
    content = lured.body.map(lure => "{lure.text}\n").join("")

    // The server keeps the sender's fields, and quotes any line that could pass for a separator.
    stored = "\n{content}".replace("\n>From ", "\n>>From ").replace("\nFrom ", "\n>From ")
    var header = "Received: by kitchen; 7 Jan 2027 09:00 +0000\nFrom: {i}@x\n"
    if lured.reach is some(reach) {
      length = stored.size - 1 + sizes.last_items(Int(reach) % (sizes.size + 1)).sum()
      header.add("Content-Length: {length}\n")
    }

    for lure in lured.fields {
      if lure.text.contains(": ") { header.add("{lure.text}\n") }
    }

    entry = "From x Thu Jan  7 09:00:00 2027\n{header}{stored}\n"
    mailbox.insert(0, entry)
    sizes.push(entry.size)
    alone.insert(0, read_one("{header}\n{content}"))
  }

  expect read(mailbox, day_menu()) == alone
}

pub fn alternatives(plain: Str, page: Str) -> Text {
  multipart("alternative", "b", ["\n{plain}", html(page)])
}

pub const form = "Name: Ann Lee\nMain: Tomato soup\nSide: Pizza\n[ ] Salad"

pub fn attached(note: Str, content_type: Str, content: Str) -> Text {
  disposition = "Content-Disposition: attachment; filename=form"
  with_part(note, "Content-Type: {content_type}\n{disposition}\n\n{content}")
}

// The form, as each kind of mail program forwards it under this note.
pub fn forwards(note: Str) -> List<Text> {
  header = "From: Forms <forms@example.com>\nDate: 7 Jan 2027\nSubject: Your form\n\n"
  quoted = (header + form).replace("\n", "\n> ")
  [
    "\n{note}\n-- \nAnn\n---------- Forwarded message ---------\n{header}{form}",
    "\n{note}\n-----Original Message-----\n{header}{form}",
    "\n{note}\nBegin forwarded message:\n\n> {quoted}",
    "\n{note}\n> Begin forwarded message:\n>\n> {quoted}",
    "\n{note}\n> On Thu, Forms wrote:\n> {quoted}",
    "\n{note}\nOn Thu, Forms wrote:\n{header}{form}",
    attached(note, "text/plain", "Ann Lee wrote:\n{form}"),
    html("<pre>{note}</pre><blockquote><pre>{form}</pre></blockquote>"),
    attached(note, "message/rfc822", "Received: by x; 1 Jan 2020 00:00 +0000\n{header}{form}"),
    attached(note, "text/html", "<pre>{form}</pre>"),
  ]
}

pub table Fragment | text: Str {
  dish             | "Salad"
  heading          | "Begin forwarded message:"
  original         | "-----Original Message-----"
  from             | "From: Ann"
  sent             | "Sent: today"
  reply            | "Subject: Re: lunch"
  quote            | "> Thanks"
  signature        | "--"
  wrote            | "Ann wrote:"
}

test "a dish that isn't on the menu is kept, wherever it is" (
  before: List<Fragment>,
  after: List<Fragment>,
) {
  line = each("Pizza", "> Pizza", "Name: Pizza", "On pizza")
  lines = before.map(part => part.text) + [line] + after.map(part => part.text)
  mail = from_ann("Subject: {each("Lunch", "Re: x", "Fwd: x")}\n\n{lines.join("\n")}")
  expect (mail.unmatched + mail.asides).any(text => text.contains("izza"))
}

test "a second thought within one order is shown to the cook" {
  afterthought = each("No tomato soup", "Quantity: 0", "Salad instead", "Actually make that salad")
  expect from_ann("\nTomato soup\n{afterthought}").unmatched == [copy afterthought]
}

// A line that a sender types.
pub table Typed | text: Str {
  on_menu       | "Salad please"
  off_menu      | "Lemon tart"
  thanks        | "Thanks!"
  cancel        | "Cancel my order"
  name          | "Ann Lee"
  dashes        | "--"
}

// A body of these lines, in plain text and in HTML.
pub fn bodies(lines: [Str]) -> List<Text> {
  blocks = lines.map(line => match line.strip_prefix("> ") {
    some(quoted) => "<blockquote>{quoted}</blockquote>"
    none => "<div>{line.replace("<", "&lt;")}<br></div>"
  })

  ["\n{lines.join("\n")}", html(blocks.join(""))]
}

// What a server or a mailing list puts in front of a subject.
pub table Tag | text: Str {
  external    | "[EXTERNAL] "
  unspaced    | "[Staff]"
  colon       | "[Caution: outside sender]\u{a0}"
  prefix      | "[Fwd: list] "
  nested      | "[ext [2]] "
  empty       | "[] "
}

pub fn tagged(tags: [Tag], subject: Str) -> Text { tags.map(tag => tag.text).join("") + subject }

pub const logo = "Content-Type: image/png; name=logo.png\nContent-Disposition: INLINE; size=1\n\nx"

// A body of this text, followed by a part that has its own header.
pub fn with_part(text: Str, part: Str) -> Text {
  multipart("mixed", "outer", ["\n{text}", copy part])
}

// A field that a quoted header may have, besides its sender and its date.
pub table QuotedField | text: Str {
  to                  | "To: Ann <ann@x>,\nBob <bob@x>,\nCat <cat@x>"
  cc                  | "Cc: Staff"
  reply_to            | "Reply-To: orders@x"
  subject             | "Subject: Menu"
}

// Returns a header that has these fields in this order, with From and Date anywhere among them.
pub fn quoted_header(fields: [QuotedField], from_at: u8, date_at: u8) -> List<Str> {
  var texts = List<Str>()
  for field in fields { texts.push_unique(field.text) }
  texts.insert(Int(from_at) % (texts.size + 1), "From: Kitchen")
  texts.insert(Int(date_at) % (texts.size + 1), "Date: Wednesday")
  texts.flat_map(text => text.lines())
}

// The ways that servers mark an answer that they wrote themselves.
table Automatic | fields: Str {
  standard      | "Subject: Away\nAuto-Submitted: Auto-Replied (vacation)"
  generated     | "Subject: Abwesend: Menu\nAuto-Submitted: auto-generated\nIn-Reply-To: <menu@x>"
  subject       | "Subject: [EXTERNAL] Automatic reply: Menu"
  autoreply     | "Subject: Re: Menu\nX-Autoreply: yes"
  autorespond   | "Subject: Re: Menu\nX-Autorespond: Menu"
  precedence    | "Subject: Re: Menu\nPrecedence: auto_reply"
}

test "whatever an automatic reply says, it's no order, and its lines are kept" (
  mark: Automatic,
  typed: List<Typed>,
) {
  text = each(bodies(["Pizza"] + typed.map(line => line.text)))
  mail = from_ann("{mark.fields}\n{text}")
  expect not mail.is_order and mail.unmatched.has("Pizza")
}

test "a form's own mail, an automatic forward and a person who's away are still orders" {
  fields = each(
    "Subject: Your form\nAuto-Submitted: auto-generated",
    "Subject: FW: Your form\nAuto-Submitted: auto-generated\nIn-Reply-To: <form@x>",
    "Subject: Re: Menu\nAuto-Submitted: no\nIn-Reply-To: <menu@x>",
    "Subject: Out of office: cancel my lunch",
  )

  expect from_ann("{fields}\n\nSalad").is_order
}
