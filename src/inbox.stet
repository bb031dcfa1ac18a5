// Reads each message of a mailbox as an order.
import extra/mbox
import extra/mime
import ./body
import ./envelope
import ./mail { Mail }
import ./menu { Menu }
import ./order_line { OrderLine }

pub fn read(mailbox: [u8], menu: Menu) -> List<Mail> {
  messages = mbox.parse(mailbox)

  // Only the first message can be the folder's own. A later one that looks like it is someone's.
  skipped = if messages.first() is some(first) and first.is_folder_data() { 1 } else { 0 }
  messages[skipped..].map(message => read_message(message.bytes, menu))
}

fn read_message(bytes: [u8], menu: Menu) -> Mail {
  (message, problems) = mime.parse(bytes, mime.Limits {})
  sender = envelope.sender(message.headers)
  content = body.read(message)
  var mail = Mail {
    sender: sender?.address,
    name: sender?.name else "",
    received_at: envelope.received_at(message.headers),
    is_damaged: content.is_damaged or not problems.is_empty(),
  }

  if sender is none and message.headers.get_text("from") is some(field) {
    mail.asides.push("From: {field}")
  }

  lines = content.lines.map(text => order_line.read(text, menu))
  for line in lines { add_line(edit mail, line) }
  for name in content.unread_files { mail.unmatched.push("(attachment, not read: {name})") }
  has_content =
    mail.is_damaged or not mail.unmatched.is_empty() or lines.any(line => line.is_decision)
  mail.is_order = has_content and not envelope.is_automatic_reply(message.headers)
  mail
}

// An order counts once for a dish, so a line that repeats one is shown to the cook.
fn add_line(edit mail: Mail, line: OrderLine) {
  var is_complete = line.is_understood
  for dish in line.dishes {
    if mail.is_damaged or mail.dishes.has(dish) {
      is_complete = false
    } else {
      mail.dishes.push(dish)
    }
  }

  if not is_complete { mail.unmatched.push(line.text) }
}
