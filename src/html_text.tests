fn shown(source: Str) -> Text {
  render(source).text.lines().map(line => line.trim()).filter(line => line != "").join("|")
}

test "blocks become lines, and other markup disappears" {
  expect shown("<p>To<b>mato</b>\n  soup<p>Mac&nbsp;&amp; cheese<br>Tea</i><ul><li>A<li>B</ul>")
    == "Tomato soup|Mac & cheese|Tea|A|B"
  expect shown("<pre>Soup\nSalad</pre>") == "Soup|Salad"
}

test "what a reader can't see is left out" {
  head = "<head><title>Salad</title><style>p \{}</style></head><!-- Salad -->"
  expect shown("{head}<div style='display:none'><div>a</div>Salad</div>Soup") == "Soup"
}

test "a hidden element hides nothing more if its end tag is left out" {
  expect shown(
    each(
      "<p hidden>Salad<p>Tart",
      "<p hidden>Salad<br>Soup<div>Tart</div>",
      "<ul><li hidden><p>Salad<ul><li>Soup</ul><li>Tart</ul>",
      "<dl><dt hidden>Salad<dd>Tart</dl>",
      "<table><tr><td hidden><p>Salad<td>Tart</table>",
      "<table><tr hidden><td>Salad<tr><td>Tart</table>",
      "<table><thead hidden><tr><th>Salad<tbody><tr><td>Tart</table>",
    )
  ) == "Tart"
}

expect shown("<p>a<div>b</div>c</p>d") == "a|b|c|d"

test "quoted and struck text is marked" {
  expect shown("<s>Soup</s> Salad<blockquote>a<br>b</blockquote>c") == "~ Soup|Salad|> a|> b|c"
}

test "a table's row keeps its value beside its label" {
  expect shown("<table><tr><th>Dish:<td>Soup<tr><td><p>Tea</p></td><td><p>0</p></td></table>a")
    == "Dish: Soup|Tea: 0|a"
  expect shown("a<table><tr><td>Soup</td><td>&nbsp;</td></tr><tr><td></td><td>Tea</td></tr>")
    == "a|Soup:|___ Tea"
}

test "a form shows its answers" {
  expect shown(
    "<input type=checkbox checked>Soup<br><input type=radio>Tea<br>Side: <input value=Pie>"
  ) == "[x] Soup|[ ] Tea|Side: Pie"
  expect shown("<select><option>Soup<option selected>Salad<option>Tea</select>") == "Salad"
}

table Wrapper | start: Str           | end: Str {
  paragraph   | "<p>"                | "</p>"
  inline      | "<b>"                | "</b>"
  cell        | "<table><tr><td><p>" | "</td></tr></table>"
  next_cell   | "<td>"               | "</td>"
  quote       | "<blockquote>"       | "</blockquote>"
}

test "each word has a mark for every quote that it's in" (pieces: List<[Wrapper; 3]>) {
  var source = ""
  for i, wrappers in pieces {
    for wrapper in wrappers { source.add(wrapper.start) }
    source.add("word{i}.")
    for wrapper in wrappers.reversed() { source.add(wrapper.end) }
  }

  lines = shown(source).split('|').list().map(line => copy line)
  for i, wrappers in pieces {
    line = lines.first_where(line => line.contains("word{i}.")) else panic("a word was lost")
    expect line.count(">") == wrappers.count(wrapper => wrapper == :quote)
  }
}

table Look | declaration: Str {
  struck   | "text-decoration: line-through"
  hidden   | "display: none"
  unseen   | "visibility: hidden"
  block    | "display: block"
  bold     | "font-weight: bold"
}

test "a page reads the same whether its styles are in classes or on its elements" (
  looks: List<Look>,
) {
  selector = each(".", "span.")
  var css = "", by_class = "", inline = ""
  for i, look in looks {
    css.add("{selector}c{i} \{ {look.declaration} }")
    by_class.add("<span class='other c{i}'>word{i}</span> and ")
    inline.add("<span style='{look.declaration}'>word{i}</span> and ")
  }

  expect render("<style>{css}</style>{by_class}") == render(inline)
}

test "a class hides nothing if its rule is for print, or is overridden" {
  expect shown(
    each(
      "<style media=print>.a \{ display: none }</style><p class=a>Soup",
      "<style>@media print \{ .a \{ display: none } }</style><p class=a>Soup",
      "<style>.a \{ display: none }</style><style>.a \{ display: block }</style><p class=a>Soup",
      "<style>.a \{ display: none } .b \{ display: block }</style><p class='a b'>Soup",
      "<style>.a \{ display: none }</style><p class=a style='display: block'>Soup",
    )
  ) == "Soup"
}
