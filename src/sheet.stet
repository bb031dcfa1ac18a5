// Lays out the prep sheet.
import printf
import zone { Zone }
import ./mail { Mail, Ruling, Serving }
import ./menu { Menu }
import ./tally { Fate }

pub data Morning {
  menu: Menu,
  mails: List<Mail>,
  cutoff: Moment,
  zone: Zone,
  has_rulings_file: Bool = false,  // even an empty one gets a section
}

// One sender's messages, as positions in the mailbox, in the order they were received.
data Sender { address: Text?, title: Text, positions: List<Size> }

// The rows of each section. A list of lists has one for each sender.
data Sheet {
  title: Text,
  counts: List<Text>,
  unreadable: List<List<Text>>,
  unmatched: List<List<Text>>,
  rulings: List<Text>,
  all_mail: List<List<Text>>,
}

table fate_label(fate: Fate) -> Str {
  :counted         => "counted"
  :replaced        => "replaced"
  :late            => "late"
  :no_sender       => "not counted"
  :no_receipt_time => "not counted"
  :not_an_order    => "not counted"
}

pub fn render(morning: Morning) -> Text {
  // Every row is printed, in its place, and nothing else is.
  spec rows = morning.sheet()
  claim result.bytes
    == section_text(rows.title, rows.counts)
      + "\n"
      + section_text("COULDN'T READ", rows.unreadable.flat_map(own => own))
      + "\n"
      + section_text("NOT ON THE MENU, OR NOT UNDERSTOOD", rows.unmatched.flat_map(own => own))
      + "\n"
      + (if morning.has_rulings_file { section_text("RULINGS", rows.rulings) + "\n" } else { [] })
      + section_text("ALL MAIL", rows.all_mail.flat_map(own => own))

  sheet = morning.sheet()
  section(sheet.title, sheet.counts)
    + "\n"
    + section("COULDN'T READ", sheet.unreadable.flat_map(own => own))
    + "\n"
    + section("NOT ON THE MENU, OR NOT UNDERSTOOD", sheet.unmatched.flat_map(own => own))
    + "\n"
    + (if morning.has_rulings_file { section("RULINGS", sheet.rulings) + "\n" } else { "" })
    + section("ALL MAIL", sheet.all_mail.flat_map(own => own))
}

spec fn section_text(heading: [u8], rows: [Text]) -> [u8] {
  heading
    + "\n"
    + if rows.size == 0 {
      "  (none)\n".bytes
    } else {
      rows.flat_map(row => "  {printable(row)}\n".bytes)
    }
}

fn Morning.sheet(self) -> Sheet {
  // Each dish has one row, in the menu's order, with its own count beside its name, and then its
  // portions if there are more of those.
  claim result.counts.size == @menu.dishes.size
  claim every dish in 0..@menu.dishes.size {
    count = signed_decimal(orders_for(self, dish)).pad_start(3, ' ')
    row = count + "  " + @menu.dishes[dish].name.bytes
    result.counts[dish].bytes
      == if portions_for(self, dish) > orders_for(self, dish) {
        row + " (" + signed_decimal(portions_for(self, dish)) + " portions)"
      } else {
        row
      }
  }

  // Every message is under its sender, with what became of it and any other text.
  spec all_fates = tally.fates(@mails, @cutoff)
  claim every i in 0..@mails.size {
    any rows in result.all_mail {
      is_headed_by(rows, @mails[i].sender)
        and rows.has("  {@summary(i, all_fates)}")
        and (@mails[i].asides.is_empty() or rows.has(other_text_row(@mails[i])))
    }
  }

  // So is every line that wasn't understood, whatever became of its message.
  claim every i in 0..@mails.size {
    if not @mails[i].unmatched.is_empty() {
      any rows in result.unmatched {
        is_headed_by(rows, @mails[i].sender)
          and lists(rows, "  {@summary(i, all_fates)}".bytes, @mails[i].unmatched)
      }
    }
  }

  // A message that couldn't be read is flagged too.
  claim every i in 0..@mails.size {
    if is_unreadable(@mails[i]) {
      any rows in result.unreadable {
        any row in rows {
          any title: Text {
            is_title_of(title, @mails[i].sender) and row.starts_with("{title}, {@stamp(i)}")
          }
        }
      }
    }
  }

  // Each ruling has one row, in the mailbox's order.
  spec ruled = ruled_positions(@mails, @mails.size)
  claim result.rulings.size == ruled.size
  claim every k in 0..ruled.size { is_ruling_row(result.rulings[k], self, ruled[k], all_fates) }

  fates = tally.fates(@mails, @cutoff)
  senders = @senders()
  cutoff = @zone.format("%H:%M:%S %Z on %a %-d %b %Y", @cutoff)
  Sheet {
    title: "PREP SHEET for orders received before {cutoff}",
    counts: @count_rows(fates),
    unreadable: senders.map(sender => @unreadable_rows(sender, fates)),
    unmatched: senders.map(sender => @unmatched_rows(sender, fates)),
    rulings: @ruling_rows(senders, fates),
    all_mail: senders.map(sender => @mail_rows(sender, fates)),
  }
}

// How many people asked for this dish in their last order before the cutoff.
spec fn orders_for(morning: Morning, dish: Size) -> Int {
  range_list(0, morning.mails.size).count(i => {
    tally.is_last_on_time(morning.mails, morning.cutoff, i)
      and morning.mails[i].portions_of(dish) is not none
  })
}

// How many portions of it those orders add up to.
spec fn portions_for(morning: Morning, dish: Size) -> Int {
  range_list(0, morning.mails.size).sum(i => {
    is_counted = tally.is_last_on_time(morning.mails, morning.cutoff, i)
    if is_counted and morning.mails[i].portions_of(dish) is some(wanted) { wanted } else { 0 }
  })
}

// Which of the first `done` messages have a ruling.
spec fn ruled_positions(mails: [Mail], done: Int) -> [Int] {
  range_list(0, done).filter(i => mails.get(i)?.ruling is not none)
}

spec fn is_ruling_row(row: Text, morning: Morning, position: Size, fates: [Fate]) -> Bool {
  any title: Text {
    is_title_of(title, morning.mails[position].sender)
      and row.starts_with("{title}, {morning.summary(position, fates)}; read as: ")
  }
}

spec fn is_title_of(title: [u8], address: Text?) -> Bool {
  match address {
    some(at) => title == at.bytes or title.ends_with(" <" + at.bytes + ">")
    none => title == "(unknown sender)"
  }
}

spec fn is_headed_by(rows: [Text], address: Text?) -> Bool {
  rows.first() is some(title) and is_title_of(title.bytes, address)
}

// One of the rows is `summary`, and the next ones quote each of the lines.
spec fn lists(rows: [Text], summary: [u8], lines: [Text]) -> Bool {
  any at in 0..rows.size - lines.size { lists_at(rows, at, summary, lines) }
}

spec fn lists_at(rows: [Text], at: Int, summary: [u8], lines: [Text]) -> Bool {
  0 <= at < rows.size - lines.size
    and rows[at].bytes == summary
    and every k in 0..lines.size { rows[at + 1 + k].bytes == "    > " + lines[k].bytes }
}

spec fn is_unreadable(mail: Mail) -> Bool {
  mail.sender is none
    or mail.received_at is none
    or (mail.ruling is none and (not mail.is_order or mail.is_damaged or mail.dishes.size == 0))
}

fn section(heading: Str, rows: [Text]) -> Text {
  claim result.bytes == section_text(heading.bytes, rows)

  var text = "{heading}\n"
  for row in rows { text.add("  {printable(row)}\n") }
  if rows.is_empty() { text.add("  (none)\n") }
  text
}

// Every row goes through here, so that a sender's text can't forge a row or control the terminal.
fn printable(row: Str) -> Text {
  claim every byte in result.bytes { byte >= ' ' and byte != 127 }
  spec spaced = row.replace("\t", " ")
  claim result == spaced or spaced.chars.remaining().any(c => c.is_unsafe_to_print())

  printf.replace_control_chars(row.replace("\t", " "))
}

fn Morning.senders(self) -> List<Sender> {
  claim every i in 0..@mails.size {
    any sender in result { sender.positions.has(i) }
  }

  claim every sender in result {
    every i in sender.positions {
      i < @mails.size and is_title_of(sender.title.bytes, @mails[i].sender)
    }
  }

  claim every sender in result { is_title_of(sender.title.bytes, sender.address) }

  var senders = List<Sender>()
  groups = tally.by_sender(@mails)
  for address, positions in groups {
    invariant every i in 0..@mails.size {
      _rest.has(@mails[i].sender) or any sender in senders { sender.positions.has(i) }
    }

    name = positions.map(i => @mails[i].name[..]).first_where(name => not name.is_empty())
    title = match (name, address) {
      (some(known), some(at)) => "{known} <{at}>"
      (none, some(at)) => copy at
      (_, none) => "(unknown sender)"
    }

    // Messages that have no receipt time come first.
    in_order = positions.sorted_by(i => @mails[i].received_at else Moment.epoch())
    senders.push(Sender { address, title, positions: in_order })
  }

  senders.sorted_by(sender => sender.title.lower_ascii())
}

fn Morning.count_rows(self, fates: [Fate]) -> List<Text> {
  var rows = List<Text>()
  for dish, count in tally.counts(@mails, fates, @menu.dishes.size) {
    portions = tally.portions(@mails, fates, dish)
    total = if portions > count { " ({portions} portions)" } else { "" }
    rows.push("{"{count}".pad_start(3)}  {@menu.dishes[dish].name}{total}")
  }

  rows
}

fn trouble_with(mail: Mail) -> Str? {
  if mail.sender is none { return "it doesn't have exactly one From address" }
  if mail.received_at is none { return "it has no receipt time from the server" }
  if mail.ruling is not none { return none }
  if not mail.is_order {
    return "it doesn't look like an order, so it replaces nothing"
  }

  if mail.is_damaged { return "it's damaged" }
  if mail.dishes.is_empty() { return "found no dish from the menu" }
  none
}

fn Morning.unreadable_rows(self, sender: Sender, fates: [Fate]) -> List<Text> {
  claim every i in sender.positions {
    if is_unreadable(@mails[i]) {
      any row in result { row.starts_with("{sender.title}, {@stamp(i)}") }
    }
  }

  var rows = List<Text>()
  replaced = sender.positions.last_where(i => fates[i] == :replaced)
  for i in sender.positions {
    trouble = trouble_with(@mails[i]) else continue
    status = if fates[i] is :replaced | :late { " ({fate_label(fates[i])})" } else { "" }
    rows.push("{sender.title}, {@stamp(i)}{status}: {trouble}")
    if fates[i] == :counted and replaced is some(earlier) {
      rows.push("  Nothing is counted for them, since it's later than {@summary(earlier, fates)}")
    }
  }

  rows
}

// This covers replaced and late orders too, since a dish that isn't on the menu is always listed.
fn Morning.unmatched_rows(self, sender: Sender, fates: [Fate]) -> List<Text> {
  claim result.is_empty() or result[0] == sender.title
  claim every i in sender.positions {
    @mails[i].unmatched.is_empty()
      or lists(result, "  {@summary(i, fates)}".bytes, @mails[i].unmatched)
  }

  var rows = List<Text>()
  positions = sender.positions.filter(i => not @mails[i].unmatched.is_empty())
  if not positions.is_empty() { rows.push(sender.title) }
  for done, i in positions {
    invariant every j in positions[..done] {
      lists(rows, "  {@summary(j, fates)}".bytes, @mails[j].unmatched)
    }

    rows.push("  {@summary(i, fates)}")
    rows.extend(@mails[i].unmatched.map(line => "    > {line}"))
  }

  rows
}

fn Morning.ruling_rows(self, senders: [Sender], fates: [Fate]) -> List<Text> {
  proved require every sender in senders { is_title_of(sender.title.bytes, sender.address) }
  spec ruled = ruled_positions(@mails, @mails.size)
  claim result.size == ruled.size
  claim every k in 0..ruled.size { is_ruling_row(result[k], self, ruled[k], fates) }

  titles = Map.of(senders, sender => (sender.address, sender.title))
  var rows = List<Text>()
  for i, mail in @mails {
    invariant rows.size == ruled_positions(@mails, i).size
    invariant every k in 0..rows.size {
      is_ruling_row(rows[k], self, ruled_positions(@mails, i)[k], fates)
    }

    if mail.ruling is none { continue }
    title = titles.get(mail.sender) else panic("every message has a Sender")
    rows.push(@ruling_row(title, i, fates))
  }

  rows
}

fn Morning.ruling_row(self, title: Text, position: Size, fates: [Fate]) -> Text {
  proved require position < @mails.size and is_title_of(title.bytes, @mails[position].sender)
  claim is_ruling_row(result, self, position, fates)

  "{title}, {@summary(position, fates)}; read as: {@dishes_as_read(position)}"
}

fn Morning.mail_rows(self, sender: Sender, fates: [Fate]) -> List<Text> {
  claim result.first() == sender.title
  claim every i in sender.positions {
    result.has("  {@summary(i, fates)}")
      and (@mails[i].asides.is_empty() or result.has(other_text_row(@mails[i])))
  }

  var rows: List<Text> = [sender.title]
  for i in sender.positions {
    rows.push("  {@summary(i, fates)}")
    if not @mails[i].asides.is_empty() { rows.push(other_text_row(@mails[i])) }
  }

  rows
}

fn other_text_row(mail: Mail) -> Text {
  claim result.bytes == "    other text: " + mail.asides.join(" / ").bytes

  "    other text: {mail.asides.join(" / ")}"
}

fn Morning.summary(self, position: Size, fates: [Fate]) -> Text {
  spec label = match fates[position] {
    :counted => "counted"
    :replaced => "replaced"
    :late => "late"
    else => "not counted"
  }

  claim result.starts_with("{@stamp(position)}, {label}: ")

  dishes = match @mails[position].ruling {
    some(ruling) => "{@ruling_text(ruling)} (ruled)"
    none => @dishes_as_read(position)
  }

  "{@stamp(position)}, {fate_label(fates[position])}: {dishes}"
}

fn Morning.dishes_as_read(self, position: Size) -> Text {
  dish_list(@mails[position].dishes.map(dish => copy @menu.dishes[dish].name))
}

fn Morning.ruling_text(self, ruling: Ruling) -> Text {
  match ruling {
    :order(servings) => dish_list(servings.map(serving => @serving_text(serving)))
    :not_an_order => "not an order"
  }
}

fn Morning.serving_text(self, serving: Serving) -> Text {
  name = @menu.dishes[serving.dish].name
  if serving.portions == 1 { name } else { "{serving.portions} x {name}" }
}

fn dish_list(names: [Text]) -> Text {
  if names.is_empty() { "no dish" } else { names.join(" + ") }
}

// A message's number in the mailbox and its receipt time, with the date if it's another day's.
pub fn Morning.stamp(self, position: Size) -> Text {
  claim result == "#{position + 1}" or result.starts_with("#{position + 1} at ")

  number = "#{position + 1}"
  at = @mails[position].received_at else return number
  is_same_day = @zone.to_local(at).date == @zone.to_local(@cutoff).date
  "{number} at {@zone.format(if is_same_day { "%H:%M:%S" } else { "%H:%M:%S on %-d %b %Y" }, at)}"
}
