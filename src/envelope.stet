// Reads who sent a message, when the server received it, and what it answers.
import unicode
import zone
import extra/mime { Headers, Mailbox }
import ./languages { Relation }
import ./subjects

// Returns none unless From names exactly one address.
pub fn sender(headers: Headers) -> Mailbox? {
  [field] = headers.get_all("from") else return none
  mailboxes = mime.parse_mailboxes_strict(field) catch _ { return none }
  [mailbox] = mailboxes else return none
  if mailbox.address.is_blank() { return none }
  Mailbox { name: mailbox.name, address: unicode.name_key(mailbox.address) }
}

// Each server puts its stamp above the others, so the first is our own server's. If that one can't
// be read, there's nothing to fall back on: the sender can write the lower ones, as they can Date,
// and the mailbox's "From " line has no time zone.
pub fn received_at(headers: Headers) -> Moment? {
  stamp = try headers.get("received")
  (_, date) = stamp.cut_last(';')
  parsed = try zone.parse_email_date((try date).utf8_lossy().trim())
  parsed.moment()
}

// A reply is still one if its sender changed the subject. The subject comes first, because forwards
// have In-Reply-To too.
pub fn relation(headers: Headers) -> Relation {
  by_subject = subjects.relation_of(headers.get_text("subject") else "")
  if by_subject == :unrelated and headers.get("in-reply-to") is not none {
    :reply
  } else {
    by_subject
  }
}

pub fn message_ids(headers: Headers) -> List<Text> {
  mime.parse_message_ids(headers.get("message-id") else [])
}

// Returns the IDs of the messages that a reply answers. A forward may name its attachment in the
// same way, so only the subject can tell them apart.
pub fn answered_ids(headers: Headers) -> Set<Text> {
  if subjects.relation_of(headers.get_text("subject") else "") != :reply { return Set() }
  Set.of(mime.parse_message_ids(headers.get("in-reply-to") else []))
}

pub fn is_automatic_reply(headers: Headers) -> Bool {
  submitted = (headers.get("auto-submitted") else []).lower_ascii()

  // Forms are auto-generated too, but they answer no message.
  is_answer = headers.get("in-reply-to") is not none and relation(headers) == :reply
  submitted.starts_with("auto-replied")
    or (submitted.starts_with("auto-generated") and is_answer)
    or subjects.label_of(headers.get_text("subject") else "") == "automatic reply"
    or ["x-autoreply", "x-autorespond"].any(name => headers.get(name) is not none)
    or (headers.get("precedence") else []).equals_no_case_ascii("auto_reply")
    or headers.content_type() == "multipart/report"
}
