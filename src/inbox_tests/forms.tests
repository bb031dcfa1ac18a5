// A form orders only the rows that were chosen. html_forms.tests has what only HTML can do.
import ../drawn_mail { html }
import ../inbox { attached, bodies, creme, day_menu, from_ann, read_one, salad, soup }
import ../menu { Menu }

// A form's row, as it's left and as it's filled in. DISH stands for the dish's name.
table Row      | blank: Str                     | filled: Str {
  box          | "[ ] DISH"                     | "[x] DISH"
  wide_box     | "[   ] DISH"                   | "[ X ] DISH"
  fixed_box    | "[\u{a0}] DISH"                | "[*] DISH"
  ruled_box    | "DISH [__]"                    | "DISH [_1_]"
  circle       | "(  ) DISH"                    | "(•) DISH"
  rule_before  | "___ DISH"                     | "_x_ DISH"
  rule_after   | "DISH ____"                    | "DISH __1__"
  ruled_field  | "DISH: ____"                   | "DISH: _yes_"
  dotted_field | "DISH: ....."                  | "DISH: 1"
  dash         | "DISH: –"                      | "DISH: ✓"
  bold_field   | "*DISH:*"                      | "*DISH:* yes"
  wide_colon   | "DISH："                       | "DISH：1"
  not_wanted   | "DISH: N/A"                    | "DISH: yes :)"
  dashed_box   | "[-] DISH"                     | "- [x] DISH"
  dashed_round | "DISH ( – )"                   | "DISH - (x)"
  dashed_field | "DISH: [——]"                   | "DISH: [-x-]"
  bars         | "| DISH | |"                   | "| DISH |"
  open_bars    | "DISH | |"                     | "DISH | x"
  wide_bars    | "｜　｜DISH｜"                 | "｜x｜DISH｜"
  first_cell   | "<tr><td><td>DISH</tr>"        | "<tr><td>x<td>DISH</tr>"
  first_input  | "<tr><td><input><td>DISH</tr>" | "<tr><td><input value=1><td>DISH</tr>"
  input        | "DISH <input>"                 | "DISH <input value=1>"
  cells        | "<tr><td>DISH<td>-</tr>"       | "<tr><td>DISH<td>1</tr>"
  label_block  | "<label><input type=radio><div>DISH</div></label>" | "<label><input type=radio checked><div>DISH</div></label>"
}

test "however a form's rows are drawn, the order is the ones that were filled in" (
  rows: [(Row, Bool); 3],
) {
  var lines = List<Text>(), wanted = List<Size>()
  for dish, (row, is_wanted) in rows {
    if is_wanted { wanted.push(dish) }
    text = if is_wanted { row.filled } else { row.blank }
    lines.push(text.replace("DISH", day_menu().dishes[dish].name))
  }

  expect from_ann(html("<div>{lines.join("</div><div>")}")).dishes == wanted
  if lines.all(line => not line.has('<')) {
    expect from_ann("\n\n{lines.join("\n")}").dishes == wanted
  }
}

test "a row that's left blank isn't cooked, whichever names it has" {
  row = each(Row.all).blank.replace("DISH", each("Caesar", "Salad (Caesar)", "Salad: Caesar"))
  expect from_ann(html("<div>{row}</div>")).dishes.is_empty()
}

test "a line that only declines a dish is passed over" {
  line = each(
    "Salad: no thanks",
    "*Salad:* not today",
    "Salad: not needed",
    "Salad: __no__",
    "0 x Salad",
    "• [ ] Salad",
    "1. [_] Salad",
  )

  mail = from_ann("\n{line}")
  expect mail.is_order and mail.dishes.is_empty() and mail.unmatched.is_empty()
}

// A piece of a row, and whether it's a sign that the dish is wanted.
table Scrap | text: Str | asks: Bool {
  colon     | ":"       | false
  no        | "no"      | false
  zero      | "0"       | false
  box       | "[ ]"     | false
  today     | "today"   | false
  yes       | "yes"     | true
  please    | "please"  | true
  one       | "1"       | true
  cross     | "[x]"     | true
  tick      | "✔️"      | true
  star      | "[*]"     | true
  dotted    | "( • )"   | true
}

test "a line that names a dish is counted or listed, unless it only declines the dish" {
  scraps = [each(Scrap.all), each(Scrap.all), each(Scrap.all)]
  for at in 0..=scraps.size {
    var pieces = scraps.map(scrap => scrap.text)
    pieces.insert(at, "Salad")
    line = pieces.join(" ")
    mail = from_ann("\n{line}")
    only_declines =
      scraps.any(scrap => scrap is :no | :zero | :box) and not scraps.any(scrap => scrap.asks)
    expect mail.dishes == [salad] or mail.unmatched == [line] or only_declines
  }
}

test "an empty box that's apart from its dish is shown to the cook" {
  text = each("\nSalad\n[ ]", html("<p>Salad<p><input type=checkbox></p>Hi"))
  expect from_ann(text).unmatched == ["[ ]"]
}

// What a form's cell may hold beside a dish's.
table Cell  | text: Str        | is_answer: Bool {
  closed    | ""               | false
  spaces    | "   "            | false
  invisible | "\u{a0}\u{200b}" | false
  dash      | " – "            | false
  rule      | " ____ "         | false
  cross     | " x "            | true
  tick      | "✓"              | true
  one       | " 1 "            | true
  star      | " * "            | true
}

test "a row between bars is listed if it lacks an answer or has a blank, and else is cooked" (
  before: List<Cell>,
  after: List<Cell>,
) {
  cells = before.map(cell => cell.text) + [" Salad "] + after.map(cell => cell.text)
  row = "|{cells.join("|")}|"
  mail = from_ann(each(bodies([row[..]]) + ["Subject: Fwd: Your form\n\n> {row}"]))
  others = before + after
  is_wanted = others.is_empty() or (others.any(cell => cell.is_answer) and not others.has(:rule))
  expect mail.is_order and mail.dishes.has(salad) == is_wanted
  expect mail.unmatched.size == if is_wanted { 0 } else { 1 }
}

// What may be beside one of a row's two answers.
table Slot   | text: Str {
  bare       | ""
  cross      | "X"
  tick       | "✓"
  rule       | "___"
  ruled_tick | "_x_"
  box        | "[ ]"
  ticked_box | "[x]"
  dotted     | "(•)"
}

test "a row that offers both answers is listed and not counted, whichever is marked" (
  yes_slot: Slot,
  no_slot: Slot,
  is_yes_first: Bool,
  are_slots_first: Bool,
) {
  answers = [("Yes", yes_slot.text), ("No", no_slot.text)].map(((word, slot)) => {
    if are_slots_first { "{slot} {word}" } else { "{word} {slot}" }
  })

  label = each("Salad:", "Tomato soup", "Caesar?", "Salad, £3:", "Dessert:")
  ordered = if is_yes_first { copy answers } else { answers.reversed() }
  row = "{label} {ordered.join(each(" ", " / ", " or ", " | "))}".trim()
  mail = from_ann("\nCustard\n{row}")
  expect mail.dishes == [creme] and mail.unmatched == [copy row]
}

test "a remark after a yes isn't a second answer" {
  line = each("Salad: yes, no croutons", "Salad: yes - no croutons", "Salad? Yes, not the soup")
  mail = from_ann("\n{line}")
  expect mail.dishes == [salad] and mail.unmatched == [copy line]
}

test "a row isn't cooked because of how its form words its instructions or draws its boxes" {
  text = each(
    "\nSalad: Yes No (circle one)",
    "\nSalad: Yes No (please delete one)",
    html("<font face=Wingdings>&uml;Salad</font>"),
    html("<table><tr><th>Dish<th>Yes:<th>No:<tr><td>Salad<td><td>X</table>"),
  )

  expect from_ann(text).dishes.is_empty()
}

// Somewhere to answer, as it's left and as it's filled in. One with a tag is for HTML.
table Blank | unfilled: Str              | filled: Str {
  rule      | "________"                 | "___x____"
  short     | "__"                       | "_ ✓ _"
  spaced    | "_ _ _ _"                  | "_ _ 1 _ _"
  wide      | "＿＿"                     | "＿1＿"
  dots      | "...."                     | "....yes...."
  ellipses  | "……"                       | "……x……"
  leader    | ". . . . ."                | ". . . . x . . . ."
  braces    | "\{ }"                     | "\{x}"
  closed    | "\{}"                      | "\{ 1 }"
  input     | "<input type=number>"      | "<input type=number value=1>"
  textarea  | "<textarea>\n </textarea>" | "<textarea>yes</textarea>"
}

const empty_drop_downs: List<Text> = [
  "<select><option>0<option>1</select>",
  "<select><option selected>--<option>Yes</select>",
  "<select><option selected>Please select…<option>Yes</select>",
  "<select><option selected value=''>How many?<option>1</select>",
]

// Where a row has it. DISH stands for the dish's name, and ? for the blank.
table Placing | text: Str {
  before      | "? DISH"
  touching    | "?DISH"
  after       | "DISH?"
  field       | "DISH: ?"
  labeled     | "Starter: DISH ?"
  priced      | "DISH, £3 ?"
  at_price    | "DISH, £3.50?"
  then_price  | "DISH: ?3.50"
  quantity    | "DISH, Qty: ?"
  numbered    | "?1. DISH"
  twice       | "? DISH, Qty: ?"
  with_other  | "DISH: ?, Custard: x"
  two_rows    | "DISH, £3 ? Custard ?"
  cells       | "<table><tr><td>DISH<td>£3<td>?</table>"
}

// A row of HTML, and of plain text too if it has no tag.
fn row_bodies(row: Str) -> List<Text> {
  page = html("<p>{row}</p>")
  if row.has('<') { [page] } else { [page, "\n{row}"] }
}

test "whatever the blank and wherever it is, a row that leaves it unfilled is only listed" {
  blanks = Blank.all.map(blank => copy blank.unfilled) + empty_drop_downs
  row = each(Placing.all).text.replace("?", each(blanks))
  for text in row_bodies(row.replace("DISH", "Salad")) {
    mail = from_ann(text)
    expect mail.is_order and not mail.dishes.has(salad)
    expect mail.unmatched.any(line => line.contains("Salad"))
  }
}

test "whatever the blank, a row that fills it in is cooked" {
  placing = each(Placing.before, :field, :labeled, :priced, :quantity, :cells)
  row = placing.text.replace("?", each(Blank.all).filled).replace("DISH", "Salad")
  expect row_bodies(row).all(text => from_ann(text).dishes == [salad])
}

test "a blank is filled by a tick or a number that touches it, or an answer that's inside it" {
  row = each(
    "Salad ___x",
    "Salad✔️____",
    "Salad: ....2",
    "___1 Salad",
    "X___ Salad",
    "Salad __*__",
    "Salad: __large__",
    "Main: __Salad__",
    "Main: __Salad, no croutons__",
    "____ Salad please ____",
    "Starter: ___ Salad ___ Dessert: __Pie__",
    "Custard and _salad_",
    "Salad...",
    "mixed_leaves",
    "Salad, says ann_lee@example.com",
  )

  expect from_ann("\n{row}").dishes.has(salad)
}

test "nothing else fills a blank" {
  row = each(
    "Salad ___ x",
    "Salad: ___yes",
    "Main: ___Salad",
    "Salad __-__",
    "Salad _x_ ___",
    "Salad (1)___",
    "Salad, 3 €___",
    "Salad, € 3___",
    "Salad: ___/___",
    "Salad: small ___ large ___",
    "Custard ___x, Salad___",
    "___ Salad, ___ Custard",
    "___ Salad, 3.50 ___",
    "\{ } Salad \{ }",
    "<input> Salad <input>",
    "<tr><td><td>Salad ___</tr>",
    "Salad <select><option>0<option>1",
    "Salad: no ___",
    "[ ] Salad ___",
  )

  for text in row_bodies(row) {
    mail = from_ann(text)
    expect mail.dishes.is_empty() and mail.unmatched.size == 1
  }
}

test "a part of a dish's name doesn't fill a blank" {
  menu = Menu.parse("Meal 1\n7up\nTex mex\nBrand X")
  row = each("Meal 1___", "___7up", "Tex mex___", "Brand X___")
  expect read_one("\n{row}", menu).dishes.is_empty()
}

test "headings that are short names add nothing to the rows that were filled in" (
  rows: [(Row, Bool); 3],
  are_headings_first: Bool,
) {
  headings = each(["Broth", "Caesar", "Custard"], ["*BROTH*", "2. Mixed leaves", "- custard -"])
  var lines = List<Text>(), wanted = List<Size>()
  for dish, (row, is_wanted) in rows {
    if is_wanted { wanted.push(dish) }
    lines.insert(if are_headings_first { dish } else { lines.size }, headings[dish])
    text = if is_wanted { row.filled } else { row.blank }
    lines.push(text.replace("DISH", day_menu().dishes[dish].name))
  }

  page = html("<div>{lines.join("</div><div>")}")
  mail = from_ann(each(page, attached("", "message/rfc822", page)))
  expect mail.dishes == wanted
  for dish, heading in headings { expect mail.unmatched.has(heading) != wanted.has(dish) }
}

test "a name is a heading only if it's short, alone, and above its own dish's row in the same text" {
  text = each(
    "Tomato soup\n[ ] Tomato soup",
    "Broth please\n[ ] Tomato soup",
    "(•) Broth\n[ ] Tomato soup",
    "[ ] Tomato soup\nBroth",
    "Broth\n[ ] Salad",
    "Broth\n> [ ] Tomato soup",
    "Broth\nBegin forwarded message:\n[ ] Tomato soup",
  )

  expect from_ann("\n{text}").dishes == [soup]
}
