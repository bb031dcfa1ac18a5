// Reads who sent a message, and when the server received it.
import unicode
import zone
import extra/mime { Headers, Mailbox }

// Returns none unless From names exactly one address.
pub fn sender(headers: Headers) -> Mailbox? {
  [field] = headers.get_all("from") else return none
  mailboxes = mime.parse_mailboxes_strict(field) catch _ { return none }
  [mailbox] = mailboxes else return none
  if mailbox.address.is_blank() { return none }
  Mailbox { name: mailbox.name, address: unicode.name_key(mailbox.address) }
}

// Each server puts its stamp above the others, so the first is our own server's. If that one can't
// be read, there's nothing to fall back on: the sender can write the lower ones, as they can Date,
// and the mailbox's "From " line has no time zone.
pub fn received_at(headers: Headers) -> Moment? {
  stamp = try headers.get("received")
  (_, date) = stamp.cut_last(';')
  parsed = try zone.parse_email_date((try date).utf8_lossy().trim())
  parsed.moment()
}

pub fn is_automatic_reply(headers: Headers) -> Bool {
  submitted = headers.get("auto-submitted") else []
  submitted.lower_ascii().starts_with("auto-replied")
    or headers.content_type() == "multipart/report"
}
