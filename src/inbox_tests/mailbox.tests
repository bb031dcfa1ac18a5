// Telling one message from the next, and flagging those that aren't orders or can't be read.
import extra/mbox
import ../inbox { Typed, attached, bodies, day_menu, from_ann, read_one, salad }
import ../mail { Mail }

test "a mailbox is read in order, past a message that makes no sense" {
  separator = "From x Thu Jan  7 09:00:00 2027\n"
  mailbox = "{separator}From: a@x\n\nSalad\n\n{separator}???\n\n{separator}From: b@x\n\nSalad\n"
  expect inbox.read(mailbox, day_menu()).map(mail => copy (mail.sender else "-"))
    == ["a@x", "-", "b@x"]
  expect inbox.read("", day_menu()).is_empty()
  expect inbox.read("Salad\n", day_menu()) fails mbox.FormatError {}
}

test "only a first message that the server never received is the folder's own data" {
  separator = "From x Thu Jan  7 09:00:00 2027\n"
  rest = "X-IMAP: 1234 0000000001\nFrom: a@x\n\nSalad\n\n"
  own = "{separator}{rest}"
  received = "{separator}Received: by kitchen; 7 Jan 2027 09:00 +0000\n{rest}"
  expect inbox.read(own, day_menu()).is_empty()
  expect inbox.read(own + own, day_menu()).size == 1
  expect inbox.read(received, day_menu()).map(mail => copy mail.dishes) == [[salad]]
}

// What a sender may write, in a header or a body, in the hope of running into the next message.
table Lure  | text: Str {
  dish      | "Salad"
  blank     | ""
  separator | "From x Thu Jan  7 09:00:00 2027"
  quoted    | ">From here"
  multipart | "Content-Type: multipart/mixed; boundary=b"
  boundary  | "--b"
  chunked   | "Transfer-Encoding: chunked"
  lines     | "Lines: 99"
  folder    | "X-IMAP: 1234 0000000001"
  returns   | "a\rb\r"
}

// `reach` is how many of the later messages its Content-Length takes in, if it has one.
data Lured { fields: List<Lure>, body: List<Lure>, reach: u8? }

test "each message is read as it would be alone, whatever the others hold" (all: List<Lured>) {
  var mailbox = "", alone = List<Mail>(), sizes = List<Int>()
  for i, lured in reverse all {
    content = lured.body.map(lure => "{lure.text}\n").join("")

    // The server keeps the sender's fields, and quotes any line that could pass for a separator.
    stored = "\n{content}".replace("\n>From ", "\n>>From ").replace("\nFrom ", "\n>From ")
    var header = "Received: by kitchen; 7 Jan 2027 09:00 +0000\nFrom: {i}@x\n"
    if lured.reach is some(reach) {
      length = stored.size - 1 + sizes.last_items(Int(reach) % (sizes.size + 1)).sum()
      header.add("Content-Length: {length}\n")
    }

    for lure in lured.fields {
      if lure.text.contains(": ") { header.add("{lure.text}\n") }
    }

    entry = "From x Thu Jan  7 09:00:00 2027\n{header}{stored}\n"
    mailbox.insert(0, entry)
    sizes.push(entry.size)
    alone.insert(0, read_one("{header}\n{content}"))
  }

  expect inbox.read(mailbox, day_menu()) == alone
}

test "a From that isn't one address is shown, so the cook can tell whose order it is" {
  mail = read_one("From: a@x, b@x\n\nPizza")
  expect mail.sender is none and mail.asides == ["From: a@x, b@x"] and mail.unmatched == ["Pizza"]
}

test "a damaged order counts for nothing, and its lines are shown" {
  mail = from_ann(
    each(
      "Content-Type: multipart/mixed; boundary=b\n\n--b\n\nSalad",
      "Content-Transfer-Encoding: base64\n\nU2FsYWQK!",
    )
  )

  expect mail.is_damaged and mail.is_order and mail.dishes.is_empty()
  expect mail.unmatched == ["Salad"]
}

test "a damaged order's lines are shown even if they're in none of its parts" {
  mixed = "Content-Type: multipart/mixed; boundary=b\n\n"
  picture = "{"QUJD".repeat(19)}\n".repeat(3)
  mail = from_ann(
    each(
      "{mixed}Lemon tart",
      "{mixed}--other\n\nLemon tart\n{picture}--other--",
      "{mixed}Lemon tart\n--b\n\nSalad",
      "{mixed}--b\n\nSalad\n--b--\n--b\n\nLemon tart\n--b--",
      "X-Mailer: a\n folded\nLemon tart\nNote: thanks\n\nSalad",
      attached("Salad", "message/rfc822", "{mixed}--b\n\nHi\n--b--\n--b\n\nLemon tart"),
    )
  )

  expect mail.is_damaged and mail.dishes.is_empty() and mail.asides == ["Lemon tart"]
}

test "thanks and automatic replies aren't orders, but a cancellation is" {
  expect not from_ann(each("\nThanks!", "\n", "Auto-Submitted: auto-replied\n\nI'm away")).is_order
  expect from_ann(
    each("\nCancel", "\nNo salad", "Auto-Submitted: auto-generated\n\nSalad")
  ).is_order
}

// The ways that servers mark an answer that they wrote themselves.
table Automatic | fields: Str {
  standard      | "Subject: Away\nAuto-Submitted: Auto-Replied (vacation)"
  generated     | "Subject: Abwesend: Menu\nAuto-Submitted: auto-generated\nIn-Reply-To: <menu@x>"
  subject       | "Subject: [EXTERNAL] Automatic reply: Menu"
  autoreply     | "Subject: Re: Menu\nX-Autoreply: yes"
  autorespond   | "Subject: Re: Menu\nX-Autorespond: Menu"
  precedence    | "Subject: Re: Menu\nPrecedence: auto_reply"
}

test "whatever an automatic reply says, it's no order, and its lines are kept" (
  mark: Automatic,
  typed: List<Typed>,
) {
  text = each(bodies(["Pizza"] + typed.map(line => line.text)))
  mail = from_ann("{mark.fields}\n{text}")
  expect not mail.is_order and mail.unmatched.has("Pizza")
}

test "a form's own mail, an automatic forward and a person who's away are still orders" {
  fields = each(
    "Subject: Your form\nAuto-Submitted: auto-generated",
    "Subject: FW: Your form\nAuto-Submitted: auto-generated\nIn-Reply-To: <form@x>",
    "Subject: Re: Menu\nAuto-Submitted: no\nIn-Reply-To: <menu@x>",
    "Subject: Out of office: cancel my lunch",
  )

  expect from_ann("{fields}\n\nSalad").is_order
}
