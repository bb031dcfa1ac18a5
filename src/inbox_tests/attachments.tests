// Which attachments may be an order, and which only say who sent it.
import ../drawn_mail { multipart }
import ../inbox { Typed, alternatives, attached, form, from_ann, logo, salad, with_part }
import ../mail { Mail }

test "an attachment that can't be read is named" {
  mail = from_ann("Content-Type: application/pdf; name=order.pdf\n\n%PDF")
  expect mail.is_order and mail.unmatched == ["(attachment, not read: order.pdf)"]
}

test "an attached message whose parts can't be found is named like any unread attachment" {
  inner = "Content-Type: multipart/mixed; boundary=b\n\nLemon tart"
  mail = from_ann(attached("Salad", "message/rfc822", inner))
  expect mail.dishes == [salad] and mail.unmatched == ["(attachment, not read: multipart/mixed)"]
}

test "text that has a file name is read once" {
  mail = from_ann("Content-Type: text/plain; name=order.txt\n\nSalad\nPizza")
  expect mail.dishes == [salad] and mail.unmatched == ["Pizza"]
}

test "any other attachment may be an order, despite a sign-off" {
  part = each(
    "Content-Type: image/png\nContent-Disposition: attachment\n\nx",
    "Content-Type: image/png\n\nx",
    "Content-Type: application/pdf\nContent-Disposition: inline\n\nx",
    "Content-Type: message/rfc822\n\n{logo}",
  )

  mail = from_ann("Subject: Salad\n{with_part("Thanks, Ann", part)}")
  expect mail.is_order and mail.dishes.is_empty()
}

// What a mail program adds to say who sent a message, and the multipart that it's added in.
table Credential | kind: Str | content_type: Str {
  smime          | "signed"  | "application/pkcs7-signature"
  old_smime      | "signed"  | "Application/X-PKCS7-Signature; smime-type=signed-data"
  pgp            | "signed"  | "application/pgp-signature"
  loose_pgp      | "mixed"   | "application/pgp-signature"
  card           | "mixed"   | "text/vcard; charset=utf-8"
  old_card       | "related" | "TEXT/X-VCARD"
}

// Adds each of these around the last. Their names and contents look like an order's.
fn with_credentials(part: Str, credentials: [Credential]) -> Text {
  var whole = copy part
  for i, credential in credentials {
    file = "Content-Type: {credential.content_type}; name=order.txt\n\nTomato soup"
    whole = multipart(credential.kind, "c{i}.", [whole, file])
  }

  whole
}

test "a digital signature or a contact card is listed, and changes nothing else in any message" (
  typed: List<Typed>,
  first: Credential,
  second: Credential?,
) {
  credentials = [first] + [second].filter_map(credential => credential)
  subject = "Subject: {each("Re: Lunch", "Fwd: Your form", "Creme brulee", "Lunch")}\n"
  text = typed.map(line => line.text).join("\n")
  part = each(
    "\n{text}",
    alternatives(text, "<pre>{text}</pre>"),
    with_part(text, logo),
    attached(text, "text/plain", form),
  )

  parts: List<Text> = [copy part, with_credentials(part, credentials)]
  forms = each(parts, parts.map(inner => multipart("mixed", "f", [
    "\nHi",
    "Content-Type: message/rfc822\n\n{inner}",
  ])))
  (alone, mail) = (from_ann(subject + forms[0]), from_ann(subject + forms[1]))
  listed = credentials.map(_ => copy "(attachment, not read: order.txt)")
  expect mail == Mail { ..alone, unmatched: alone.unmatched + listed }
}

test "a file that's only named like a signature or a card may be an order, as may encrypted mail" {
  content_type = each(
    "application/octet-stream",
    "application/pkcs7-mime; smime-type=enveloped-data",
    "application/pkcs7-mime; smime-type=signed-data",
    "application/pgp-encrypted",
    "text/calendar",
  )

  file = "Content-Type: {content_type}; name={each("smime.p7s", "signature.asc", "ann.vcf")}\n\nx"
  mail = from_ann("Subject: Salad\n{with_part("Thanks, Ann", file)}")
  expect mail.is_order and mail.dishes.is_empty()
}
