// Lays out the prep sheet.
import printf
import zone { Zone }
import ./mail { Mail }
import ./menu { Menu }
import ./tally { Fate }

pub data Morning { menu: Menu, mails: List<Mail>, cutoff: Moment, zone: Zone }

// One sender's messages, as positions in the mailbox, in the order they were received.
data Sender { title: Text, positions: List<Size> }

table fate_label(fate: Fate) -> Str {
  :counted         => "counted"
  :replaced        => "replaced"
  :late            => "late"
  :no_sender       => "not counted"
  :no_receipt_time => "not counted"
  :not_an_order    => "not counted"
}

pub fn render(morning: Morning) -> Text {
  fates = tally.fates(morning.mails, morning.cutoff)
  senders = morning.senders()
  cutoff = morning.zone.format("%H:%M:%S %Z on %a %-d %b %Y", morning.cutoff)
  sections = [
    section("PREP SHEET for orders received before {cutoff}", morning.count_rows(fates)),
    section("COULDN'T READ", morning.unreadable_rows(senders, fates)),
    section("NOT ON THE MENU, OR NOT UNDERSTOOD", morning.unmatched_rows(senders, fates)),
    section("ALL MAIL", morning.mail_rows(senders, fates)),
  ]

  sections.join("\n")
}

// Every row goes through here, so that a sender's text can't forge a row or control the terminal.
fn section(heading: Str, rows: [Text]) -> Text {
  var text = "{heading}\n"
  for row in rows {
    text.add("  {printf.replace_control_chars(row.replace("\t", " "))}\n")
  }

  if rows.is_empty() { text.add("  (none)\n") }
  text
}

fn Morning.senders(self) -> List<Sender> {
  var senders = List<Sender>()
  for address, positions in tally.by_sender(@mails) {
    name = positions.map(i => @mails[i].name[..]).first_where(name => not name.is_empty())
    title = match (name, address) {
      (some(known), some(at)) => "{known} <{at}>"
      (none, some(at)) => copy at
      (_, none) => "(unknown sender)"
    }

    // Messages that have no receipt time come first.
    in_order = positions.sorted_by(i => @mails[i].received_at else Moment.epoch())
    senders.push(Sender { title, positions: in_order })
  }

  senders.sorted_by(sender => sender.title.lower_ascii())
}

fn Morning.count_rows(self, fates: [Fate]) -> List<Text> {
  var rows = List<Text>()
  for dish, count in tally.counts(@mails, fates, @menu.dishes.size) {
    rows.push("{"{count}".pad_start(3)}  {@menu.dishes[dish].name}")
  }

  rows
}

fn trouble_with(mail: Mail) -> Str? {
  if mail.sender is none { return "it doesn't have exactly one From address" }
  if mail.received_at is none { return "it has no receipt time from the server" }
  if not mail.is_order {
    return "it doesn't look like an order, so it replaces nothing"
  }

  if mail.is_damaged { return "it's damaged" }
  if mail.dishes.is_empty() { return "found no dish from the menu" }
  none
}

fn Morning.unreadable_rows(self, senders: [Sender], fates: [Fate]) -> List<Text> {
  var rows = List<Text>()
  for sender in senders {
    replaced = sender.positions.last_where(i => fates[i] == :replaced)
    for i in sender.positions {
      trouble = trouble_with(@mails[i]) else continue
      status = if fates[i] is :replaced | :late { " ({fate_label(fates[i])})" } else { "" }
      rows.push("{sender.title}, {@stamp(i)}{status}: {trouble}")
      if fates[i] == :counted and replaced is some(earlier) {
        rows.push("  Nothing is counted for them, since it's later than {@summary(earlier, fates)}")
      }
    }
  }

  rows
}

// This covers replaced and late orders too, since a dish that isn't on the menu is always listed.
fn Morning.unmatched_rows(self, senders: [Sender], fates: [Fate]) -> List<Text> {
  var rows = List<Text>()
  for sender in senders {
    positions = sender.positions.filter(i => not @mails[i].unmatched.is_empty())
    if not positions.is_empty() { rows.push(sender.title) }
    for i in positions {
      rows.push("  {@summary(i, fates)}")
      for line in @mails[i].unmatched { rows.push("    > {line}") }
    }
  }

  rows
}

fn Morning.mail_rows(self, senders: [Sender], fates: [Fate]) -> List<Text> {
  var rows = List<Text>()
  for sender in senders {
    rows.push(sender.title)
    for i in sender.positions {
      rows.push("  {@summary(i, fates)}")
      asides = @mails[i].asides
      if not asides.is_empty() { rows.push("    other text: {asides.join(" / ")}") }
    }
  }

  rows
}

fn Morning.summary(self, position: Size, fates: [Fate]) -> Text {
  names = @mails[position].dishes.map(dish => @menu.dishes[dish].name[..])
  dishes = if names.is_empty() { "no dish" } else { names.join(" + ") }
  "{@stamp(position)}, {fate_label(fates[position])}: {dishes}"
}

// A message's number in the mailbox and its receipt time, with the date if it's another day's.
fn Morning.stamp(self, position: Size) -> Text {
  number = "#{position + 1}"
  at = @mails[position].received_at else return number
  is_same_day = @zone.to_local(at).date == @zone.to_local(@cutoff).date
  "{number} at {@zone.format(if is_same_day { "%H:%M:%S" } else { "%H:%M:%S on %-d %b %Y" }, at)}"
}
