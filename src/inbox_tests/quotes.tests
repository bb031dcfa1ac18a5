// A reply's quote is never ordered.
import ../drawn_mail { html }
import ../inbox {
  Fragment, QuotedField, Tag, Typed, attached, bodies, from_ann, quoted_header, salad, soup, tagged,
}
import ../mail { Mail }
import ../subjects

test "the order that a reply quotes isn't counted" {
  quote = each(
    "On Thu, 7 Jan 2027, Ann Lee\n<ann@example.com> wrote:\n> Tomato soup",
    "-----Original Message-----\nTomato soup",
    "________\nFrom: Ann Lee\nSent: Thursday\nSubject: Lunch\n\nTomato soup",
  )

  mail = from_ann("Subject: Re: Tomato soup\n\nSalad instead\n\n{quote}")
  expect mail.dishes == [salad] and mail.unmatched.is_empty()
  expect mail.asides.any(line => line.trim_prefix("> ") == "Tomato soup")
  expect from_ann("Subject: Re: Tomato soup\n\nPizza\n\n{quote}").dishes.is_empty()
  expect not from_ann("Subject: Re: Tomato soup\n\nThanks, Ann\n\n{quote}").is_order
}

test "an answer may come below the quote" {
  expect from_ann("Subject: Re: Menu\n\n> Tomato soup\n> Salad\nSalad").dishes == [salad]
}

test "whatever a marked quote holds, an answer below it counts" (quoted: List<Fragment>) {
  marked = quoted.map(part => "> {part.text}")
  lines = ["Ann wrote:", "> Tomato soup"] + marked.map(line => line[..]) + ["Salad"]
  expect from_ann("Subject: {each("Re: Menu", "Lunch")}\n{each(bodies(lines))}").dishes == [salad]
}

test "a line that begins like a quote's heading is still the sender's" {
  mail = from_ann("\nOn second thoughts, salad\n\nOn Thu, Ann wrote:\n> Tomato soup")
  expect mail.dishes == [salad]
}

test "an HTML quote is one in a table's cell, and inside another quote" {
  in_cell = "<table><tr><td>Salad<td><blockquote>Tomato soup</blockquote></table>"
  reply =
    "From: Ann<br>Date: today<br>Subject: Re: Menu<p>Salad<blockquote>Tomato soup</blockquote>"
  text = each("Re: Menu\n{html(in_cell)}", "Fwd: Menu\n{html("<blockquote>{reply}</blockquote>")}")
  expect from_ann("Subject: {text}").dishes == [salad]
}

// Expects a quote to change nothing in the order that was typed, and to be printed as other text.
// It's tried below that order in plain text and in HTML, unless a body is given that has both.
fn expect_quote_unread(header: Str, typed: [Typed], quote: [Str], body: Text? = none) {
  own = typed.map(line => line.text)
  alone = from_ann("{header}\n{own.join("\n")}")
  texts: List<Text> = if body is some(given) { [given] } else { bodies(own + quote) }
  for text in texts {
    mail = from_ann(header + text)
    expect mail == Mail { ..alone, asides: mail.asides }
    expect quote.all(line => line is "" | "--" or mail.asides.any(aside => aside == line))
  }
}

test "whatever an unmarked quote holds, the order is what was typed above it" (
  typed: List<Typed>,
  first: Fragment,
  rest: List<Fragment>,
) {
  subject = each("Re: Lunch", "Lunch", "Creme brulee", "")
  heading = each("On Thu, Ann Lee <ann@example.com> wrote:", "On Thu, Ann\n<a@x> wrote:\n\n--")

  // A marked first line would make it the other kind of quote.
  opening = if first is :quote | :signature { "Tomato soup" } else { first.text }
  quoted = [opening] + rest.map(part => part.text) + ["Tomato soup"]
  expect_quote_unread("Subject: {subject}\n", typed, heading.lines() + quoted)
}

test "whatever a reply quotes below its header, the order is what was typed above it" (
  tags: List<Tag>,
  typed: List<Typed>,
  rest: List<Fragment>,
) {
  header = each(
    "From: Kitchen\nSent: Wednesday\nSubject: Menu",
    "Subject: Menu\nFrom: Kitchen\nDate: Wednesday",
    "-----Original Message-----",
  )

  quoted = ["Tomato soup"] + rest.map(part => part.text)
  expect_quote_unread("Subject: {tagged(tags, "RE: Menu")}\n", typed, header.lines() + quoted)
}

// What shows that a message is a reply.
table ReplyMark | subject: Str       | fields: Str {
  prefix        | "Re: Menu"         | ""
  numbered      | "Re[2]: Menu"      | ""
  warned        | "EXTERNAL: RE: Hi" | ""
  starred       | "*EXT* Re: Menu"   | ""
  unknown       | "Ynt: Menu"        | "In-Reply-To: <menu@x>\n"
  changed       | "Creme brulee"     | "In-Reply-To: <menu@x>\n"
  blank         | ""                 | "In-Reply-To: <menu@x>\n"
}

// If that prefix becomes known, its row needs another.
expect subjects.relation_of(ReplyMark.unknown.subject) == :unrelated

fn ReplyMark.header(self) -> Text { "Subject: {@subject}\n{@fields}" }

test "whatever marks a reply, and however its quote's header is arranged, the quote isn't ordered" (
  mark: ReplyMark,
  typed: List<Typed>,
  fields: List<QuotedField>,
  from_at: u8,
  date_at: u8,
) {
  quote = quoted_header(fields, from_at, date_at) + ["Tomato soup"]
  expect_quote_unread(mark.header(), typed, quote)
}

test "however a reply introduces its quote, the quote isn't ordered" (
  mark: ReplyMark,
  typed: List<Typed>,
) {
  heading = each(
    "-----Original Message-----",
    "---- Kitchen wrote ----",
    "Von: Kitchen\nGesendet: Mittwoch",
    "De : Kitchen\nEnvoyé : mercredi",
    "Från: Kitchen\nSkickat: onsdag",
    "Fra: Kitchen\nSendt: onsdag",
  )

  expect_quote_unread(mark.header(), typed, heading.lines() + ["Tomato soup"])
}

const attached_menu = "Message-ID: <menu@x>\nSubject: Menu\n\nTomato soup"

test "a reply that attaches the message it answers is only quoting it" (typed: List<Typed>) {
  own = typed.map(line => line.text).join("\n")
  body = "In-Reply-To: <menu@x>\n{attached(own, "message/rfc822", attached_menu)}"
  expect_quote_unread(ReplyMark.prefix.header(), typed, ["Tomato soup"], body)
}

test "any other attached message is a form" {
  header = each(
    "Subject: Re: Menu\nIn-Reply-To: <other@x>",
    "Subject: Fwd: Menu\nIn-Reply-To: <menu@x>",
    "Subject: Lunch\nIn-Reply-To: <menu@x>",
  )

  expect from_ann("{header}\n{attached("", "message/rfc822", attached_menu)}").dishes == [soup]
}
