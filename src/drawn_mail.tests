// Builds the many forms that one order can arrive in, for tests to draw from.
import codec

// How an order's lines are written in one part of a message.
pub type Layout =
  | plain
  | base64
  | quoted_printable
  | paragraphs
  | table_rows
  | unclosed_items
  | both_versions
  | tart_in_plain_version
  | tart_in_first_of_three

// Where that part is in the message.
pub type Carrier = body | beside_pdf | forwarded | attached_message

pub type Damage = intact | cut_short | garbled_part | wrong_boundary | ended_too_soon

pub data Shape { layout: Layout, carrier: Carrier, damage: Damage }

// Whether the order is left in no part of the message, so that it can only be shown as it was sent.
pub fn Shape.is_loose(self) -> Bool { @damage is :wrong_boundary | :ended_too_soon }

// Returns a message's Subject and Content fields, then a blank line and its body.
pub fn Shape.write(self, lines: [Text]) -> Text {
  form_header = "From: Forms <forms@x>\nDate: 1 Jan 2020 00:00 +0000\nSubject: Your form"
  part = laid_out(@layout, lines)
  (subject, content) = match @carrier {
    :body => ("Lunch", part)
    :beside_pdf => ("Lunch", multipart("mixed", "outer", [part, pdf]))
    :forwarded => {
      heading = "---------- Forwarded message ---------\n{form_header}"
      ("Fwd: Your form", laid_out(@layout, heading.lines().map(line => copy line) + lines))
    }
    :attached_message => {
      attached = "Content-Type: message/rfc822\n\n{form_header}\n{part}"
      ("Fwd: Your form", multipart("mixed", "outer", ["\nHi", attached]))
    }
  }

  "Subject: {subject}\n{damaged(@damage, content)}"
}

const pdf = "Content-Type: application/pdf; name=order.pdf\n\n%PDF"

fn laid_out(layout: Layout, lines: [Text]) -> Text {
  text = lines.join("\n")
  tartless = lines.filter(line => not line.contains("tart"))
  match layout {
    :plain => "Content-Type: text/plain\n\n{text}"
    :base64 => "Content-Transfer-Encoding: base64\n\n{codec.base64(text)}"
    :quoted_printable =>
      "Content-Transfer-Encoding: quoted-printable\n\n{text.replace("a", "=\n=61")}"
    :paragraphs => page(lines, "<p>", "</p>")
    :table_rows => page(lines, "<table><tr><td><b>", "</b></td></tr></table>")
    :unclosed_items => page(lines, "<li hidden>Soup<li>", "")
    :both_versions => versions([laid_out(:plain, lines), laid_out(:paragraphs, lines)])
    :tart_in_plain_version => versions([laid_out(:plain, lines), laid_out(:paragraphs, tartless)])
    :tart_in_first_of_three => versions([
      laid_out(:paragraphs, lines),
      laid_out(:plain, tartless),
      laid_out(:paragraphs, tartless),
    ])
  }
}

fn page(lines: [Text], before: Str, after: Str) -> Text {
  blocks = lines.map(line => "{before}{line.replace("<", "&lt;")}{after}")
  html(blocks.join("\n"))
}

fn versions(parts: [Text]) -> Text { multipart("alternative", "versions", parts) }

fn damaged(damage: Damage, part: Str) -> Text {
  match damage {
    :intact => copy part
    :cut_short => copy multipart("mixed", "broken", [part]).trim_suffix("--broken--")
    :garbled_part => multipart("mixed", "broken", [part, "Content-Transfer-Encoding: base64\n\n!"])
    :wrong_boundary => multipart("mixed", "broken", [part]).replace("=broken", "=wrong")
    :ended_too_soon => "{multipart("mixed", "broken", ["\nHi"])}\n--broken\n{part}\n--broken--"
  }
}

// Each part has its own fields, then a blank line and its body.
pub fn multipart(kind: Str, boundary: Str, parts: [Text]) -> Text {
  content = parts.map(part => "--{boundary}\n{part}\n").join("")
  "Content-Type: multipart/{kind}; boundary={boundary}\n\n{content}--{boundary}--"
}

// A part, or a message's Content field and body, that's this HTML.
pub fn html(source: Str, charset: Str? = none) -> Text {
  "Content-Type: text/html{charset.map(name => "; charset={name}") else ""}\n\n{source}"
}
