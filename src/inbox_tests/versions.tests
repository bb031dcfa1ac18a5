// Text that's hidden, struck out or only in another version is shown, and not counted.
import ../drawn_mail { html, multipart }
import ../inbox { Fragment, Typed, alternatives, attached, from_ann, salad, soup }
import ../mail { Mail }

test "one version of an order is read, and that's the HTML unless it's blank" {
  mail = from_ann(alternatives("Tomato soup Salad", "<del>Tomato soup</del> Salad"))
  expect mail.dishes == [salad] and mail.unmatched == ["~ Tomato soup"]
  expect from_ann(alternatives("Salad", "<p></p>")).dishes == [salad]
}

test "a line that's only in the version that isn't read is listed, and not counted" {
  (plain, page) = each(
    ("Lemon tart", "Tomato soup"),
    ("Salad", "Tomato soup"),
    ("Soup", "Tomato soup"),
    ("Lemon tart", "Tomato soup<p hidden>Lemon tart"),
  )

  mail = from_ann(alternatives("Hi,\nTomato soup\n{plain}", page))
  expect mail.dishes == [soup] and mail.unmatched == ["(other version, not counted) {plain}"]
}

test "versions that differ only in their layout add nothing to the sheet" {
  (plain, page) = each(
    ("I'd like the tomato\nsoup, *please*", "I'd like the tomato soup, <b>please</b>"),
    ("Main    Salad", "<table><tr><td>Main<td>Salad</table>"),
    ("Salad\n> Pizza,\n> please", "Salad<blockquote>Pizza, please</blockquote>"),
  )

  expect from_ann(alternatives(plain, page)) == from_ann(html(page))
}

test "a quote or a signature that's only in the other version is other text" {
  mail = from_ann(alternatives("Salad\n> Pizza\n-- \nAccounts", "Salad"))
  expect mail.unmatched.is_empty() and mail.asides == ["> Pizza", "Accounts"]
}

test "whatever the other version says, it changes no order, and its own dish is kept" (
  typed: List<Typed>,
  before: List<Fragment>,
  after: List<Fragment>,
) {
  subject = "Subject: {each("Re: Lunch", "Fwd: Your form", "Creme brulee")}\n"
  page = "<p>Hi<p>{typed.map(line => line.text).join("<p>")}"
  lines = before.map(part => part.text) + ["Pizza"] + after.map(part => part.text)
  mail = from_ann(subject + alternatives(lines.join("\n"), page))
  alone = from_ann(subject + html(page))
  expect mail.dishes == alone.dishes and mail.is_order == alone.is_order
  expect (mail.unmatched + mail.asides).any(text => text.ends_with("Pizza"))
}

// Markup that keeps the text after it from being read, or may. TEXT stands for that text.
table Veil    | markup: Str {
  hidden      | "<p hidden>TEXT</p>"
  undisplayed | "<div style='display:none'><b>TEXT</b></div>"
  shown_again | "<div style='visibility:hidden'><p style='visibility:visible'>TEXT</div>"
  unclosed    | "<p><span hidden>x<p>TEXT</span>"
  choice      | "<select><option>TEXT<option>Pie</select>"
  picture     | "<img alt='TEXT'>"
  field       | "<div hidden><input value='TEXT'></div>"
  title       | "<title>TEXT</title>"
}

test "whatever HTML hides, it's kept for the cook and decides nothing" (
  typed: List<Typed>,
  veils: List<Veil>,
) {
  dish = each("Salad", "Lemon tart")
  page = typed.map(line => "<div>{line.text}</div>").join("")
  var veiled = copy page
  for i, veil in veils {
    veiled.add("<div>{veil.markup.replace("TEXT", "{dish} {i}.")}</div>")
  }

  parts: List<Text> = [html(page), html(veiled)]
  forms = each(
    parts,
    parts.map(part => attached("", "message/rfc822", part)),
    parts.map(part => multipart("alternative", "b", [part, html("Hi")])),
    [alternatives("Hi", page), alternatives("Hi", veiled)],
  )

  (alone, mail) = (from_ann(forms[0]), from_ann(forms[1]))
  expect mail == Mail { ..alone, asides: mail.asides }
  for i in 0..veils.size { expect mail.asides.any(text => text.contains("{dish} {i}.")) }
}
