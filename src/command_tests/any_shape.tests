// Compares the whole command with a plain model, on generated mail of every shape.
import extra/mbox
import server/scenarios
import ../drawn_mail { Shape }
import ../main { Person, Stamp, run, soup_and_salad }

// What the cook may rule, how the sheet gives it, and its portions of each dish.
table Verdict  | written: Str         | shown: Str         | soups: Int | salads: Int {
  soup         | "1 x SOUP"           | "Soup"             | 1          | 0
  many_salads  | "99 x salad"         | "99 x Salad"       | 0          | 99
  both         | "salad + 2 x soup"   | "Salad + 2 x Soup" | 2          | 1
  short_names  | "3 x broth + greens" | "3 x Soup + Salad" | 3          | 1
  nothing      | "Nothing"            | "no dish"          | 0          | 0
  not_an_order | "not an order"       | "not an order"     | 0          | 0
}

// A message of any shape. It has no From without a person, and no Received without a stamp.
data Posted {
  person: Person?,
  received: Stamp?,
  dated: Stamp,
  shape: Shape,
  is_automatic: Bool,
  soup: Bool,
  salad: Bool,
  uses_short_names: Bool = false,
  verdict: Verdict? = none,
}

// Every message asks for a dish of its own that isn't on the menu.
fn off_menu_dish(position: Int) -> Text { "Lemon tart {position}b" }

fn Posted.write(self, position: Int) -> Text {
  var fields = "", lines: List<Text> = ["Hello,"]
  if @received is some(at) {
    fields.add("Received: by kitchen; 6 Jan 2027 {at.clock} +0000\n")
  }

  fields.add("Date: 6 Jan 2027 {@dated.clock} +0000\n")
  if @person is some(person) { fields.add("From: {person.written}\n") }
  if @is_automatic { fields.add("Auto-Submitted: auto-replied\n") }
  if @soup {
    lines.push(if @uses_short_names { "Broth" } else { "Soup" })
  }

  lines.push(off_menu_dish(position))
  if @salad {
    lines.push(if @uses_short_names { "Mixed leaves" } else { "Salad please" })
  }

  fields + @shape.write(lines)
}

// A dish that's only in another version decides nothing, so it leaves a bare "Hello,".
fn Posted.is_order(self) -> Bool {
  if @verdict is some(verdict) { return verdict != :not_an_order }
  reads_tart = @shape.layout is not (:tart_in_plain_version | :tart_in_first_of_three)
  not @is_automatic
    and (reads_tart or @soup or @salad or @shape.carrier == :beside_pdf or @shape.damage != :intact)
}

fn Posted.stamp(self, position: Int) -> Text {
  "#{position + 1}{@received.map(at => " at {at.clock}") else ""}"
}

// Returns its portions of soup and of salad.
fn Posted.portions(self) -> (Int, Int) {
  if @verdict is some(verdict) { return (verdict.soups, verdict.salads) }
  if @shape.damage != :intact { return (0, 0) }
  (if @soup { 1 } else { 0 }, if @salad { 1 } else { 0 })
}

fn mailbox_of(messages: [Text]) -> Text {
  var file = List<u8>()
  for text in messages {
    mbox.write(mbox.Message { bytes: copy text.bytes }, edit file)
  }

  file.into_text() else panic("the messages were text")
}

// Returns what should become of each message, from the spec and NOTES.md alone.
fn expected_labels(all: [Posted]) -> List<Str> {
  var labels = List.filled(all.size, "not counted"[..]), last = Map<Text, Size>()
  for stamp in Stamp.all {
    for i, posted in all {
      person = posted.person else continue
      if posted.received != stamp { continue }
      if stamp is :on_cutoff | :late {
        labels[i] = "late"
      } else if posted.is_order() {
        if last.get(person.address) is some(earlier) { labels[earlier] = "replaced" }
        labels[i] = "counted"
        last[person.address] = i
      }
    }
  }

  labels
}

fn rows_under(heading: Str, printed: Str) -> List<Str> {
  (_, some(rest)) = printed.cut_text("\n\n{heading}\n") else panic("a section is missing")
  rest.cut_text("\n\n").0.lines()
}

// Returns the nearest row above this one that's indented less.
fn parent_of(row: Size, rows: [Str]) -> Str {
  indent = rows[row].bytes.skip(0, " ")
  rows[..row].last_where(above => above.bytes.skip(0, " ") < indent) else ""
}

// Expects a morning's counts, and every message with its dish that isn't on the menu.
fn expect_all_shown(all: [Posted]) {
  labels = expected_labels(all)
  var messages = List<Text>(), counted = List<(Int, Int)>(), lines = List<Text>()
  for i, posted in all {
    messages.push(posted.write(i))
    if labels[i] == "counted" { counted.push(posted.portions()) }
    if posted.verdict is some(verdict) { lines.push("{posted.stamp(i)} is {verdict.written}") }
  }

  soup_row = count_row("Soup", counted.map(portions => portions.0))
  salad_row = count_row("Salad", counted.map(portions => portions.1))
  rulings_text: Text? = if lines.is_empty() { none } else { lines.reversed().join("\n") }
  printed = run([mailbox_of(messages)], soup_and_salad, rulings_text).stdout
  expect printed.contains("\n{soup_row}\n{salad_row}\n\n")
  for i, posted in all { expect_shown(printed, posted, i, labels[i]) }
  if not lines.is_empty() { expect_rulings_shown(printed, all, labels) }
}

fn count_row(dish: Str, portions: [Int]) -> Text {
  total = if portions.any(each_order => each_order > 1) {
    " ({portions.sum()} portions)"
  } else {
    ""
  }

  "    {portions.count(each_order => each_order > 0)}  {dish}{total}"
}

fn expect_rulings_shown(printed: Str, all: [Posted], labels: [Str]) {
  var rows = List<Text>()
  for i, posted in all {
    verdict = posted.verdict else continue
    read_as = match Posted { ..posted, verdict: none }.portions() {
      (0, 0) => "no dish"
      (_, 0) => "Soup"
      (0, _) => "Salad"
      else => "Soup + Salad"
    }

    summary = "{posted.stamp(i)}, {labels[i]}: {verdict.shown} (ruled)"
    expect rows_under("ALL MAIL", printed).has("    {summary}")
    rows.push("  {posted.person?.address else "(unknown sender)"}, {summary}; read as: {read_as}")
  }

  expect rows_under("RULINGS", printed).join("\n") == rows.join("\n")
}

fn expect_shown(printed: Str, posted: Posted, position: Int, label: Str) {
  sender = posted.person?.address else "(unknown sender)"
  stamp = posted.stamp(position)
  summary = "    {stamp}, {label}: "

  mail_rows = rows_under("ALL MAIL", printed)
  expect mail_rows.count(row => row.starts_with(summary)) == 1
  listed = mail_rows.find_where(row => row.starts_with(summary)) else panic("it was counted above")
  expect parent_of(listed, mail_rows) == "  {sender}"

  if not posted.shape.is_loose() {
    rows = rows_under("NOT ON THE MENU, OR NOT UNDERSTOOD", printed)
    dish =
      rows.find_where(row => row.contains(off_menu_dish(position))) else panic("a dish was dropped")
    expect parent_of(dish, rows).starts_with(summary)
    expect parent_of(rows.find(parent_of(dish, rows)) else 0, rows) == "  {sender}"
  } else if posted.shape.layout is not (:base64 | :quoted_printable) {
    // Loose text isn't decoded, so an encoded order is only flagged as damaged.
    other_text = mail_rows[listed + 1]
    expect other_text.starts_with("      other text: ")
    expect other_text.contains(off_menu_dish(position))
  }

  is_readable = posted.person is not none
    and posted.received is not none
    and (posted.verdict is not none
      or (not posted.is_automatic
        and posted.shape.damage == :intact
        and (posted.soup or posted.salad)))
  flags = rows_under("COULDN'T READ", printed)
    .count(row => [":", " ("].any(next => row.starts_with("  {sender}, {stamp}{next}")))
  expect flags == if is_readable { 0 } else { 1 }
}

test "no message or dish vanishes from a morning of mail of any shape" (all: List<Posted>)
    with scenarios {
  expect_all_shown(all.map(posted => Posted { ..posted, verdict: none }))
}

test "the cook can rule on mail of any shape, and every ruling is shown" (all: List<Posted>)
    with scenarios {
  expect_all_shown(all)
}

test "an order is counted in every shape, unless it's damaged" with scenarios {
  var all = List<Posted>()
  damage = each(drawn_mail.Damage.all)
  layout = each(drawn_mail.Layout.all)
  for i, carrier in drawn_mail.Carrier.all {
    all.push(Posted {
      person: Person.all[i],
      received: :just_in,
      dated: :late,
      shape: Shape { layout, carrier, damage },
      is_automatic: false,
      soup: true,
      salad: true,
    })
  }

  expect_all_shown(all)
}

test "a message that's cut or scrambled anywhere is listed, and the others still count" (
  shape: Shape,
  at: u16,
  noise: Text,
  keeps_rest: Bool,
) with scenarios {
  header = "Received: by kitchen; 6 Jan 2027 09:00 +0000\nFrom: "
  whole = "{header}bob@x\n{shape.write(["Lemon tart"])}"
  start = whole.first_bytes(Int(at) % whole.size)
  broken = "{start}{noise}{if keeps_rest { whole[start.size..] } else { "" }}"
  mailbox = mailbox_of(["{header}ann@x\n\nSoup", broken, "{header}cat@x\n\nSoup"])
  rows = rows_under("ALL MAIL", run([mailbox], soup_and_salad).stdout)
  expect rows.has("    #1 at 09:00:00, counted: Soup")
  expect rows.count(row => row.starts_with("    #2")) == 1
  expect rows.has("    #3 at 09:00:00, counted: Soup")
}
