// An HTML form orders only what its controls and columns chose.
import ../drawn_mail { html }
import ../inbox { day_menu, from_ann, salad }

// A row of an HTML form, as it declines its dish and as it chooses it.
table Control  | declined: Str                                        | chosen: Str {
  yes_or_no    | "DISH <select><option>Yes<option selected>No</select>" | "DISH <select><option selected>Yes<option>No</select>"
  quantity     | "DISH: <select><option selected>0</option></select>" | "DISH: <select> <option selected> 1 </option> </select>"
  polite       | "DISH<select><option selected>No thanks</select>"    | "DISH<select><option selected>Yes please</select>"
  choice_first | "<select><option selected>No</select> DISH"          | "<select><option selected>Yes</select> DISH"
  choice_cell  | "<table><tr><td>DISH<td><select><option selected>None</select></table>" | "<table><tr><td>DISH<td><select><option selected>1</select></table>"
  wingdings    | "<span style='font-family:Wingdings'>&uml;</span> DISH" | "<span style='font-family:Wingdings'>&thorn;</span> DISH"
  font_tag     | "DISH <font face='wingdings, serif'><b>o</b></font>" | "DISH <font face='wingdings, serif'><b>&yacute;</b></font>"
  private_use  | "<span class=boxes>&#xf0a8;</span>DISH"              | "<span class=boxes>&#xf0fe;</span>DISH"
  whole_line   | "<span class=boxes>&uml; DISH</span>"                | "<span class=boxes>&thorn; DISH</span>"
  wingdings_2  | "<font face='Wingdings 2'>&pound;</font> DISH"       | "<font face='Wingdings 2'>R</font> DISH"
}

test "whatever its controls, a form orders the chosen dishes and passes over the rest" (
  rows: [(Control, Bool); 3],
) {
  price = each("", ", £3")
  var page = "<style>.boxes \{ font-family: Wingdings }</style>", wanted = List<Size>()
  for dish, (control, is_wanted) in rows {
    if is_wanted { wanted.push(dish) }
    row = if is_wanted { control.chosen } else { control.declined }
    page.add("<div>{row.replace("DISH", day_menu().dishes[dish].name + price)}</div>")
  }

  mail = from_ann(html(page))
  expect mail.is_order and mail.dishes == wanted
  expect mail.unmatched.size == if price == "" { 0 } else { 3 }
}

test "a drop-down's choice may be the dish itself, whatever its label" {
  label = each("Main:", "Caesar:", "Choose your dish")
  row = "{label} <select><option selected>Salad</select> Dessert: <select><option selected>None"
  mail = from_ann(html(row))
  expect mail.dishes == [salad]
}

test "only a font of symbols makes a letter a box" {
  row = each(
    "<font face=Arial>o</font>",
    "<font face=Wingdings><font face=Arial>o</font></font>",
    "<font face=Wingdings></font>o",
  )

  expect from_ann(html("{row} Salad")).unmatched == ["o Salad"]
}

test "an empty cell that only lays out a page takes no dish away" {
  cells = each(
    "<td><td>Salad<td>x",
    "<td><td>Main: Salad",
    "<td><td>Hi,<br>Salad",
    "<td><td><input type=checkbox checked>Salad",
    "<td><img src=bullet><td>Salad",
    "<td hidden><td>Salad",
    "<td><tr><td>Salad",
  )

  mail = from_ann(html("<table><tr>{cells}</table>"))
  expect mail.dishes == [salad] and mail.unmatched.is_empty()
}

test "a form whose dishes head its columns is listed, and not counted" (marks: [Bool; 2]) {
  cells = marks.map(is_wanted => if is_wanted { "<td>x" } else { "<td>" }).join("")
  mail = from_ann(html("<table><tr><th>Tomato soup<th>Salad<tr>{cells}"))
  expect mail.is_order and mail.dishes.is_empty() and mail.unmatched.has("Tomato soup: Salad")
}

// What a cell under Yes or No holds when it's marked, and when it isn't.
table Marking | marked: Str                     | unmarked: Str {
  cross       | "X"                             | ""
  outlook     | "<p><b>✓</b></p>"               | "<p>&nbsp;</p>"
  dashes      | "1"                             | "-"
  typed_box   | "[x]"                           | "[ ]"
  ruled       | "_x_"                           | "___"
  radio       | "<input type=radio checked>"    | "<input type=radio>"
  input       | "<input value=x>"               | "<input>"
  wingdings   | "<font face=Wingdings>þ</font>" | "<font face=Wingdings>¨</font>"
}

// A table's row. DISH, YES and NO stand for what's in those columns.
table Columns | row: Str {
  usual       | "<td>DISH<td>YES<td>NO"
  no_first    | "<td>DISH<td>NO<td>YES"
  dish_last   | "<td>YES<td>NO<td>DISH"
  spaced      | "<td><td colspan=2>DISH</td><td>YES</td><td></td><td>NO</td><td></td>"
  priced      | "<td>DISH<td>£3<td>YES<td>NO"
}

fn Columns.write(self, dish: Str, yes: Str, no: Str) -> Text {
  "<tr>{@row.replace("YES", yes).replace("NO", no).replace("DISH", dish)}</tr>"
}

// Each row has whether its Yes is marked, and whether its No is.
test "under Yes and No, a dish is cooked if just Yes is marked, and listed unless just No is" (
  marking: Marking,
  rows: [(Bool, Bool); 3],
) {
  columns = each(Columns.all)
  var page = columns.write("Dish", "<b>Yes</b>", "NO")
  for dish, (is_yes, is_no) in rows {
    cells =
      [is_yes, is_no].map(is_marked => if is_marked { marking.marked } else { marking.unmarked })
    page.add(columns.write(day_menu().dishes[dish].name, cells[0], cells[1]))
  }

  grid = "<table>{page}</table>"
  mail = from_ann(html(each(grid, "<table><tr><td><td>{grid}</table>")))
  for dish, (is_yes, is_no) in rows {
    is_listed = mail.unmatched.any(line => line.contains(day_menu().dishes[dish].name))
    expect mail.dishes.has(dish) == (is_yes and not is_no)
    if is_yes == is_no { expect is_listed }
    if is_yes != is_no and columns is :usual | :no_first | :spaced { expect not is_listed }
  }
}

test "Yes and No columns end with their table, and any words in them are kept" {
  grid = "<table><tr><th>Dish<th>Yes<th>No<tr><td>Tomato soup<td><td>Pie instead</table>"
  mail = from_ann(html("{grid}<table><tr><td>Salad<td><td>X</table>"))
  expect mail.dishes == [salad] and mail.unmatched.any(line => line.ends_with("Pie instead"))
}

test "rows that a tall cell may have moved out of their columns are listed, and not cooked" {
  rows = each(
    "<th>Course<th>Dish<th>Yes<th>No<tr><td rowspan=2>Main<td>Custard<td><td>X<tr>",
    "<th rowspan=2>Dish<th colspan=2>Wanted<tr><th>No<th>Yes<tr>",
  )

  mail = from_ann(html("<table><tr>{rows}<td>Salad<td><td>X</table>"))
  expect mail.dishes.is_empty() and mail.unmatched.any(line => line.contains("Salad"))
}
