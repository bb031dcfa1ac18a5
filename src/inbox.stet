// Reads each message of a mailbox as an order.
import extra/mbox
import extra/mime
import ./body
import ./envelope
import ./mail { Mail }
import ./menu { Menu }
import ./order_line { OrderLine }
import ./passages

pub fn read(mailbox: [u8], menu: Menu) -> List<Mail> {
  messages = mbox.parse(mailbox)

  // Only the first message can be the folder's own. A later one that looks like it is someone's.
  skipped = if messages.first() is some(first) and first.is_folder_data() { 1 } else { 0 }
  messages[skipped..].map(message => read_message(message.bytes, menu))
}

fn read_message(bytes: [u8], menu: Menu) -> Mail {
  (message, problems) = mime.parse(bytes, mime.Limits {})
  sender = envelope.sender(message.headers)
  content = body.read(message)
  var mail = Mail {
    sender: sender?.address,
    name: sender?.name else "",
    received_at: envelope.received_at(message.headers),
    is_damaged: content.is_damaged or not problems.is_empty(),
  }

  if sender is none and message.headers.get_text("from") is some(field) {
    mail.asides.push("From: {field}")
  }

  // A forwarded form is the order, unless what's written above it has already decided.
  var has_decision = false
  for layer in content.text.layers {
    if has_decision {
      for text in layer { mail.unmatched.push("(forwarded, not counted) {text}") }
    } else {
      has_decision = add_passage(edit mail, layer, menu)
    }
  }

  for name in content.unread_files { mail.unmatched.push("(attachment, not read: {name})") }

  // Some people put their whole order in the subject.
  subject = message.headers.get_text("subject") else ""
  subject_line = order_line.read(subject, menu)
  if not has_decision
      and mail.unmatched.is_empty()
      and passages.relation_of(subject) == :unrelated {
    add_line(edit mail, subject_line)
    has_decision = subject_line.is_decision
  } else if not subject_line.is_courtesy() {
    mail.asides.push("Subject: {subject}")
  }

  mail.asides.extend(content.text.asides)
  has_content = has_decision or mail.is_damaged or not mail.unmatched.is_empty()
  mail.is_order = has_content and not envelope.is_automatic_reply(message.headers)
  mail
}

// Adds lines to the order, and returns whether any of them decides what the sender wants.
fn add_passage(edit mail: Mail, texts: [Text], menu: Menu) -> Bool {
  var has_decision = false
  for text in texts {
    line = order_line.read(text, menu)
    if not line.is_decision and is_sign_off(text, mail.name, menu) {
      mail.asides.push(text)
    } else {
      add_line(edit mail, line)
    }

    if line.is_decision { has_decision = true }
  }

  has_decision
}

fn is_sign_off(text: Str, name: Str, menu: Menu) -> Bool {
  passages.before_name(text, name) is some(rest) and order_line.read(rest, menu).is_courtesy()
}

// An order counts once for a dish, so a line that repeats one is shown to the cook. So is an
// "instead" that may refer to another dish in the same order.
fn add_line(edit mail: Mail, line: OrderLine) {
  var is_complete = line.is_understood
  for dish in line.dishes {
    if mail.is_damaged or mail.dishes.has(dish) {
      is_complete = false
    } else {
      mail.dishes.push(dish)
    }
  }

  if line.is_correction and mail.dishes.size > 1 { is_complete = false }
  if not is_complete { mail.unmatched.push(line.text) }
}
