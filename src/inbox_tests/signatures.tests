// Thanks, sign-offs and signatures change nobody's lunch.
import ../inbox { Typed, forwards, from_ann, logo, read_one, salad, with_part }
import ../mail { Mail }

// Ways to say thanks or goodbye, taken from office mail and not from the vocabulary.
table Courtesy | text: Str {
  so_much      | "Thanks so much"
  very_much    | "Thank you very much"
  a_lot        | "Thanks a lot"
  again        | "Thanks again"
  in_advance   | "Thanks in advance"
  short        | "Thx"
  okay         | "OK, thanks"
  great        | "Great, thank you"
  perfect      | "Perfect thanks"
  appreciated  | "Much appreciated"
  smiling      | "Thanks 🙂"
  thumb        | "Cheers 👍🏽"
  warm         | "Warm regards"
  sincerely    | "Yours sincerely"
  nice_day     | "Have a nice day"
  afternoon    | "Good afternoon"
}

test "thanks change no order, however they're put and wherever they are" (
  courtesies: List<Courtesy>,
  last: Courtesy,
  typed: List<Typed>,
) {
  own = typed.map(line => line.text).join("\n")
  thanks = "{courtesies.map(line => line.text).join("!\n")}\n{own}"
  signed = "{last.text}, Ann"
  (subject, text) = each(
    ("Re: Lunch", thanks),
    ("Re: Lunch", "{own}\n{signed}\nSenior Accountant"),
    (last.text, thanks),
    (signed[..], thanks),
  )

  (mail, alone) = (from_ann("Subject: {subject}\n\n{text}"), from_ann("\n{own}"))
  expect mail.dishes == alone.dishes and mail.is_order == alone.is_order
}

test "thanks hide no dish" {
  line = "{each(Courtesy.all).text} pizza"
  mail = from_ann(each("\n{line}", "Subject: {line}\n\n"))
  expect mail.is_order and mail.unmatched == [line]
}

test "a signature is set aside, but kept" {
  mail = from_ann("\nSalad\nAnn Lee\nSent from my phone\n-- \nAccounts\nPS pizza")
  expect mail.dishes == [salad] and mail.unmatched.is_empty()
  expect mail.asides == ["Ann Lee", "Sent from my phone", "Accounts", "PS pizza"]
}

test "a signature starts only at the sender's own sign-off" {
  above = each(
    "Thanks, Bob",
    "Lee",
    "Lunch for Ann",
    "Name: Ann Lee",
    "> Thanks, Ann",
    "Begin forwarded message:\nThanks, Ann",
  )

  expect from_ann("Subject: Re: Lunch\n\n{above}\nPizza").is_order
  expect from_ann("Subject: Re: Lunch\n{with_part(above, logo)}").is_order
}

test "a first name may follow the surname in From" {
  sign_off = each("Ann", "Ann.", "Lee, Ann Jr.")
  mail = read_one("From: \"Lee, Ann Jr.\" <a@x>\n\n{sign_off}\nAccounts")
  expect not mail.is_order and mail.unmatched == ["Accounts"]
}

// A line of a signature. None names a dish from the menu, though some have words that an order has.
table Footer | text: Str {
  title      | "Senior Accountant"
  notice     | "Please do not print this email"
  opt_out    | "To cancel, click here"
  phone      | "Ext. 0 123"
  away       | "If I'm away, call Bob instead"
  off_menu   | "PS pizza"
}

table SignOff | text: Str {
  full        | "Ann Lee"
  first       | "- Ann"
  thanks      | "Thanks, Ann"
  stop        | "Thanks for lunch, Ann!"
  regards     | "Kind regards Ann Lee"
}

// Each way for a message to go on below the sender's own lines.
fn endings(own: Str) -> List<Text> {
  quotes = ["", "Bob wrote:\n> Salad", "Bob wrote:\nSalad", "From: Bob\nSent: today\nSalad"]
  quotes.map(quote => "\n{own}\n{quote}") + forwards(own)
}

test "whatever a signature says, it's listed and changes nothing, unless it names a dish" (
  typed: List<Typed>,
  sign_off: SignOff,
  footers: List<Footer>,
) {
  subject = "Subject: {each("Re: Lunch", "Fwd: Your form", "Creme brulee", "Pizza", "Lunch")}\n"
  note = typed.map(line => line.text).join("\n")
  signature = "{sign_off.text}\n{footers.map(line => line.text).join("\n")}"
  unsigned = endings(note)
  for i, text in endings("{note}\n{signature}") {
    (mail, alone) = (from_ann(subject + text), from_ann(subject + unsigned[i]))
    expect mail.dishes == alone.dishes and mail.is_order == alone.is_order
    expect alone.unmatched.all(line => mail.unmatched.has(line))
    listed = if typed.has(:dashes) { mail.asides } else { mail.unmatched }
    expect footers.all(line => listed.has(copy line.text))
  }
}

const listed_logo = "(attachment, not read: logo.png)"

test "a logo is listed and changes nothing in a message that has a sign-off" (
  typed: List<Typed>,
  sign_off: SignOff,
) {
  subject = "Subject: {each("Re: Lunch", "Creme brulee", "Lunch")}\n"
  text = "{typed.map(line => line.text).join("\n")}\n{sign_off.text}"
  (mail, alone) = (from_ann(subject + with_part(text, logo)), from_ann("{subject}\n{text}"))
  expect mail == Mail { ..alone, unmatched: alone.unmatched + [listed_logo] }
}

test "a line of a signature still decides if it names a dish in two words, or has no unknown word" {
  (line, dishes) = each(
    ("PS: salad", copy [salad][..]),
    ("Mixed leaves, no croutons", [salad]),
    ("No salad", []),
    ("Spicy tomato soup", []),
  )

  mail = from_ann("Subject: Fwd: Your form\n{each(forwards("Thanks, Ann\nAccounts\n{line}"))}")
  expect mail.is_order and mail.dishes == dishes
}

// A line of a signature that has a dish's name by chance. DISH stands for that one word.
table Namesake | text: Str {
  division     | "DISH and Wildlife Division"
  address      | "ann.DISH@example.com"
  title        | "Ann DISH | Accounts"
  street       | "12 DISH Street, Ext. 0"
  rule         | "Friends of DISH ________"
  notice       | "If I'm away, ask Bob DISH instead"
  two_dishes   | "DISH, Broth & Partners"
}

test "below a sign-off, a one-word name among unknown words is listed and changes nothing" (
  typed: List<Typed>,
  sign_off: SignOff,
  footers: List<Namesake>,
) {
  subject = "Subject: {each("Re: Lunch", "Fwd: Your form", "Creme brulee")}\n"
  name = each("Caesar", "Salad")
  note = "{each("", "Caesar\n")}{typed.map(line => line.text).join("\n")}\n{sign_off.text}"
  signature = footers.map(line => line.text.replace("DISH", name))
  unsigned = endings(note)
  for i, text in endings("{note}\n{signature.join("\n")}") {
    (mail, alone) = (from_ann(subject + text), from_ann(subject + unsigned[i]))
    expect mail.dishes == alone.dishes and mail.is_order == alone.is_order
    listed = if typed.has(:dashes) { mail.asides } else { mail.unmatched }
    expect signature.all(line => listed.has(line))
  }
}

fn from_name(name: Str, rest: Str) -> Mail { read_one("From: {name} <a@x>\n{rest}") }

test "a sign-off decides nothing, though the sender's name is a dish's" (
  typed: List<Typed>,
  sign_off: SignOff,
  footers: List<Footer>,
) {
  (first, last) = each(("Caesar", "Lee"), ("Ann", "Custard"), ("Ann", "Salad"), ("Tomato", "Soup"))
  subject = "Subject: {each("Re: Lunch", "Fwd: Your form", "Creme brulee")}\n"
  lines = typed.map(line => line.text) + [sign_off.text] + footers.map(line => line.text)
  for text in endings(lines.join("\n")) {
    renamed = text.replace("Ann", first).replace("Lee", last)
    (mail, plain) = (from_name("{first} {last}", subject + renamed), from_ann(subject + text))
    expect mail.dishes == plain.dishes and mail.is_order == plain.is_order
  }
}

test "such a sign-off is shown to the cook, in case it was meant as the dish" {
  mail = from_name("Caesar Lee", "Subject: Thanks, Caesar\n\nCaesar")
  expect not mail.is_order and mail.dishes.is_empty()
  expect mail.unmatched == ["Caesar"] and mail.asides == ["Subject: Thanks, Caesar"]
}

test "a dish's namesake can still order it" {
  expect from_name(
    "Caesar Lee",
    each(
      "\nCaesar please\nCaesar",
      "\nThe Caesar",
      "\nThanks, Caesar\nPS: mixed leaves",
      "Subject: Caesar please\n\nCaesar Lee",
      "Subject: Fwd: Your form\n\nBegin forwarded message:\nCaesar",
    ),
  ).dishes == [salad]
  expect from_name("Salad Lee", "\nSalad please").dishes == [salad]
}
