// Reads each message of a mailbox as an order.
import system
import extra/mbox
import extra/mime
import ./body
import ./envelope
import ./mail { Mail }
import ./menu { Menu }
import ./order_line { OrderLine }
import ./signatures { Signer, Standing }
import ./subjects

// How much a piece of a message says about what its sender wants, from least to most.
type Weight =
  | nothing
  | unclear   // it may be an order, so the message is one, and its subject isn't
  | decision  // it also overrules a form that's forwarded below it

fn Weight.at_least(self, other: Weight) -> Weight {
  if Int(self) < Int(other) { other } else { self }
}

pub fn read(mailbox: [u8], menu: Menu) -> List<Mail> {
  // Whatever is in them, every message is read, apart from a first that the server never received.
  claim if split(mailbox) returns found {
    succeeds
      and (result.size == found.size
        or (result.size == found.size - 1
          and mime.Headers.parse(found[0].bytes).get("received") is none))
      and every i in 0..result.size {
        result[i] == read_message(found[found.size - result.size + i].bytes, menu)
      }
  }

  messages = split(mailbox)

  // Only the first message can be the folder's own. A later one that looks like it is someone's.
  skipped = if messages.first() is some(first) and is_folder_data(first) { 1 } else { 0 }
  messages[skipped..].map(message => read_message(message.bytes, menu))
}

// Only the server's separator lines end a message. A sender can write Content-Length, and could
// make it reach over someone else's.
fn split(mailbox: [u8]) -> List<mbox.Message> {
  var reader = mbox.Reader.new(), unread: List<u8>? = copy mailbox, messages = List<mbox.Message>()
  reader.trusts_content_length = false
  reader.max_message_bytes = system.no_limit  // The file is in memory already.
  while reader.next(() => unread.take()) is some(message) { messages.push(message) }
  messages
}

// A sender can write the fields that mark a folder's own data, but can't keep the server from
// stamping their message.
fn is_folder_data(message: mbox.Message) -> Bool {
  message.is_folder_data() and mime.Headers.parse(message.bytes).get("received") is none
}

fn read_message(bytes: [u8], menu: Menu) -> Mail {
  spec parsed = mime.parse(bytes, mime.Limits {}).0
  spec found = body.read(parsed)
  claim result.sender == envelope.sender(parsed.headers)?.address
  claim result.received_at == envelope.received_at(parsed.headers)
  claim result.is_damaged == (found.is_damaged or mime.parse(bytes, mime.Limits {}).1.size > 0)
  claim if result.is_damaged { result.dishes.is_empty() }
  claim has_each_dish_once(result)
  claim if envelope.is_automatic_reply(parsed.headers) { not result.is_order }

  // No line is dropped unless all of its words were understood. Every dish that a line names is
  // counted, unless the line is kept or only declines it.
  spec title = parsed.headers.get_text("subject") else ""
  claim keeps_subject(result, title, menu)
  claim every layer in found.text.layers + found.other_versions.layers {
    every text in layer { loses_nothing(result, text, menu) }
  }

  claim every text in found.text.asides + found.other_versions.asides { result.asides.has(text) }
  claim every file in found.unread_files {
    result.unmatched.has("(attachment, not read: {file.name})")
  }

  // No dish comes from a quote, hidden text, another version or the server's tag.
  claim every dish in result.dishes {
    order_line.read(subjects.without_server_tag(title), menu).dishes.has(dish)
      or is_asked_for(dish, found.text.layers, menu)
  }

  (message, problems) = mime.parse(bytes, mime.Limits {})
  sender = envelope.sender(message.headers)
  content = body.read(message)
  var mail = Mail {
    sender: sender?.address,
    name: sender?.name else "",
    received_at: envelope.received_at(message.headers),
    is_damaged: content.is_damaged or not problems.is_empty(),
  }

  if sender is none and message.headers.get_text("from") is some(field) {
    mail.asides.push("From: {field}")
  }

  signer = Signer(mail.name)
  sign_off_at = signer.find_sign_off(content.text.layers[0], menu)
  var weight = add_layers(edit mail, content.text.layers, signer, menu, sign_off_at)
  has_sign_off =
    sign_off_at is not none or signer.find_sign_off(content.text.below_dashes, menu) is not none
  for file in content.unread_files {
    mail.unmatched.push("(attachment, not read: {file.name})")
    is_logo = file.kind == :inline_picture and has_sign_off
    if not (is_logo or file.kind == :credential) { weight = weight.at_least(:unclear) }
  }

  subject = message.headers.get_text("subject") else ""
  weight = weight.at_least(add_subject(edit mail, subject, signer, menu, body_weight: weight))
  mail.asides.extend(content.text.asides)
  add_other_versions(edit mail, content.other_versions.layers, menu)
  mail.asides.extend(content.other_versions.asides)
  if not problems.is_empty() { mail.asides.extend(body.loose_lines(message)) }
  has_content = weight != :nothing or mail.is_damaged
  mail.is_order = has_content and not envelope.is_automatic_reply(message.headers)
  mail
}

// The line is kept for the sheet, perhaps with a note before it.
spec fn shows(mail: Mail, line: Text) -> Bool {
  mail.asides.has(line)
    or mail.unmatched.has(line)
    or mail.unmatched.has("(forwarded, not counted) {line}")
    or mail.unmatched.has("(other version, not counted) {line}")
}

// The line is kept for the sheet. Or else it was understood, and it only declines its dishes or
// they are all in the order.
spec fn loses_nothing(mail: Mail, line: Text, menu: Menu) -> Bool {
  shows(mail, line)
    or (order_line.read(line, menu).is_understood
      and (order_line.only_declines(line, menu)
        or every dish in order_line.read(line, menu).named { mail.dishes.has(dish) }))
}

// A subject that has the server's tag is kept whole, even if the rest of it was understood.
spec fn keeps_subject(mail: Mail, subject: Text, menu: Menu) -> Bool {
  (order_line.read(subject, menu).is_understood and subjects.without_server_tag(subject) == subject)
    or mail.unmatched.has(subject)
    or mail.asides.has("Subject: {subject}")
}

spec fn is_asked_for(dish: Size, layers: [List<Text>], menu: Menu) -> Bool {
  any layer in layers {
    any text in layer { order_line.read(text, menu).dishes.has(dish) }
  }
}

spec fn has_each_dish_once(mail: Mail) -> Bool {
  every i in 0..mail.dishes.size {
    every j in 0..i { mail.dishes[j] != mail.dishes[i] }
  }
}

// Only the order's dishes and lines have changed. No dish is added twice, and no line is lost.
spec fn adds_to(before: Mail, after: Mail) -> Bool {
  after.sender == before.sender
    and after.received_at == before.received_at
    and after.is_damaged == before.is_damaged
    and (not before.is_damaged or after.dishes == before.dishes)
    and (not has_each_dish_once(before) or has_each_dish_once(after))
    and before.dishes.is_prefix_of(after.dishes)
    and before.unmatched.is_prefix_of(after.unmatched)
    and before.asides.is_prefix_of(after.asides)
}

// Adds the sender's own lines and those of each forwarded message, and returns their weight. A
// forwarded form is the order, unless what's written above it has already decided.
fn add_layers(
  edit mail: Mail,
  layers: [List<Text>],
  signer: Signer,
  menu: Menu,
  sign_off_at: Size?,
) -> Weight {
  claim adds_to(old mail, mail)
  claim every dish in mail.dishes {
    (old mail).dishes.has(dish) or is_asked_for(dish, layers, menu)
  }

  claim every layer in layers {
    every text in layer { loses_nothing(mail, text, menu) }
  }

  var weight = add_passage(edit mail, layers[0], signer, menu, sign_off_at)
  for layer in layers[1..] {
    if weight == :decision {
      add_overruled(edit mail, layer)
    } else {
      weight = weight.at_least(add_passage(edit mail, layer, signer, menu, sign_off_at: none))
    }
  }

  weight
}

fn add_overruled(edit mail: Mail, texts: [Text]) {
  claim adds_to(old mail, mail) and mail.dishes == old mail.dishes
  claim every text in texts { shows(mail, text) }

  for text in texts { mail.unmatched.push("(forwarded, not counted) {text}") }
}

// Some people put their whole order in the subject. Returns its weight.
fn add_subject(
  edit mail: Mail,
  subject: Text,
  signer: Signer,
  menu: Menu,
  body_weight: Weight,
) -> Weight {
  claim adds_to(old mail, mail) and keeps_subject(mail, subject, menu)
  claim every dish in mail.dishes {
    (old mail).dishes.has(dish)
      or order_line.read(subjects.without_server_tag(subject), menu).dishes.has(dish)
  }

  untagged = subjects.without_server_tag(subject)
  is_tagged = untagged != subject
  line = order_line.read(untagged, menu)
  may_be_order = body_weight == :nothing
    and subjects.relation_of(subject) == :unrelated
    and not signer.is_all_of(line, menu)
  if not may_be_order {
    if is_tagged or not line.is_courtesy() { mail.asides.push("Subject: {subject}") }
    return :nothing
  }

  weight = add_line(edit mail, OrderLine { ..line, text: subject })
  if is_tagged and not mail.unmatched.has(subject) { mail.asides.push("Subject: {subject}") }
  weight
}

// These lines have no weight, since a plain version may only say that the message needs HTML.
fn add_other_versions(edit mail: Mail, layers: [List<Text>], menu: Menu) {
  claim adds_to(old mail, mail) and mail.dishes == old mail.dishes
  claim every layer in layers {
    every text in layer { loses_nothing(mail, text, menu) }
  }

  for layer in layers {
    for text in layer {
      if order_line.read(text, menu).is_courtesy() { continue }
      mail.unmatched.push("(other version, not counted) {text}")
    }
  }
}

// Adds lines to the order, and returns the greatest of their weights. Only an ordinary line has
// any, so one in a signature has weight just if it names a dish from the menu, and not by chance. A
// footer is still listed if it isn't understood, in case it's a dish that isn't on the menu.
fn add_passage(
  edit mail: Mail,
  texts: [Text],
  signer: Signer,
  menu: Menu,
  sign_off_at: Size?,
) -> Weight {
  claim adds_to(old mail, mail)
  claim every dish in mail.dishes {
    (old mail).dishes.has(dish)
      or any text in texts { order_line.read(text, menu).dishes.has(dish) }
  }

  claim every text in texts { loses_nothing(mail, text, menu) }

  lines = texts.map(text => order_line.read(text, menu))
  standings = signer.standings(lines, sign_off_at, menu)
  headings = headings_among(lines, standings)
  var weight = Weight.nothing
  for at, line in lines {
    match standings[at] {
      :only_name => mail.asides.push(line.text)
      :namesake => mail.unmatched.push(line.text)
      :footer => _ = add_line(edit mail, line)
      :ordinary if headings.has(at) => mail.unmatched.push(line.text)
      :ordinary => weight = weight.at_least(add_line(edit mail, line))
    }
  }

  weight
}

// Returns the positions of a form's headings. Each is a short name that's alone on its line, above
// a row for that dish which wasn't chosen. A signature's "Friends of Soup ____" is no such row.
fn headings_among(lines: [OrderLine], standings: [Standing]) -> Set<Size> {
  var headings = Set<Size>(), unchosen_below = Set<Size>()
  for at, line in reverse lines {
    if line.is_short_name and unchosen_below.has(line.named[0]) { headings.add(at) }
    if line.is_unchosen and standings[at] == :ordinary { unchosen_below.extend(line.named) }
  }

  headings
}

// An order counts once for a dish, so a line that repeats one is shown to the cook. So is an
// "instead" that may refer to another dish in the same order.
fn add_line(edit mail: Mail, line: OrderLine) -> Weight {
  claim adds_to(old mail, mail)
  claim every dish in mail.dishes { (old mail).dishes.has(dish) or line.dishes.has(dish) }
  claim line.is_understood or mail.unmatched.has(line.text)
  claim mail.unmatched.has(line.text) or every dish in line.dishes { mail.dishes.has(dish) }

  var is_complete = line.is_understood
  for dish in line.dishes {
    if mail.is_damaged or mail.dishes.has(dish) {
      is_complete = false
    } else {
      mail.dishes.push(dish)
    }
  }

  if line.is_correction and mail.dishes.size > 1 { is_complete = false }
  if not is_complete { mail.unmatched.push(line.text) }
  if line.is_decision { :decision } else if is_complete { :nothing } else { :unclear }
}
