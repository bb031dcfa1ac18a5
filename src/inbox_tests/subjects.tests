// When the subject is the order, and what its tags change.
import ../inbox { Fragment, Tag, attached, from_ann, salad, tagged }
import ../mail { Mail }

test "the subject is the order only if the body has none" {
  expect from_ann("Subject: Salad\n\nThanks").dishes == [salad]
  expect from_ann("Subject: Pizza\n\n").unmatched == ["Pizza"]
  mail = from_ann("Subject: Salad\n\nPizza")
  expect mail.dishes.is_empty() and mail.asides == ["Subject: Salad"]
}

test "tags make no difference to how a message's lines are read" (
  tags: List<Tag>,
  fragments: List<Fragment>,
) {
  subject = each("RE: Menu", "Fwd: Menu", "[Fwd: Menu]", "Menu")
  text = "Pizza\n{fragments.map(part => part.text).join("\n")}"
  plain = from_ann("Subject: {subject}\n\n{text}")
  mail = from_ann("Subject: {tagged(tags, subject)}\n\n{text}")
  expect mail == Mail { ..plain, asides: ["Subject: {tagged(tags, subject)}"] + plain.asides[1..] }
}

test "tags make no difference to a forwarded reply" (tags: List<Tag>) {
  inner = "Subject: {tagged(tags, "Re: Menu")}\n\nSalad\nFrom: Kitchen\nSent: today\nCreme brulee"
  forward = each("\nFrom: Bob\nSent: today\n{inner}", attached("", "message/rfc822", inner))
  mail = from_ann("Subject: FW: Menu\n{forward}")
  expect mail.dishes == [salad] and mail.unmatched.is_empty()
}

// How a server marks mail from outside. WORD stands for its word.
table ServerTag | text: Str {
  brackets      | "[WORD] "
  unspaced      | "[WORD]"
  padded        | "[ WORD ]\u{a0}"
  with_colon    | "[WORD]: "
  stars         | "*WORD*"
  many_stars    | "*** WORD *** "
  colon         | "WORD: "
  spaced_colon  | "WORD :"
}

table TagWord | text: Str {
  upper       | "EXTERNAL"
  title       | "External"
  short       | "EXT"
  lower       | "ext"
}

table Subject | text: Str {
  blank       | ""
  courtesy    | "Lunch"
  sign_off    | "Thanks, Ann"
  dish        | "*Salad* please"
  numbered    | "1. Salad"
  twice       | "Salad, salad"
  off_menu    | "Salad and pizza"
  other_tag   | "[Pizza] Salad"
  declined    | "[ ] Salad"
  reply       | "[Staff] Re: Salad"
  forward     | "[Fwd: Salad]"
  automatic   | "Automatic reply: Salad"
}

test "the server's tag changes nothing in a message, and the subject is printed whole and once" (
  first: (ServerTag, TagWord),
  more: List<(ServerTag, TagWord)>,
  subject: Subject,
) {
  tags = ([first] + more).map(((tag, word)) => tag.text.replace("WORD", word.text))
  whole = (tags.join("") + subject.text).trim()
  rest = each(
    "\n",
    "\nThanks!",
    "\nTomato soup",
    "\nFrom: Kitchen\nSent: today\nTomato soup",
    "Content-Transfer-Encoding: base64\n\n!",
  )

  (mail, alone) =
    (from_ann("Subject: {whole}\n{rest}"), from_ann("Subject: {subject.text}\n{rest}"))
  unmatched = alone.unmatched.map(line => if line == subject.text { copy whole } else { copy line })
  expect mail == Mail { ..alone, unmatched, asides: mail.asides }
  expect mail.asides.count(line => line == "Subject: {whole}")
    == if unmatched.has(whole) { 0 } else { 1 }
}

test "anything else before a subject's dish may be part of its name" {
  start = each(
    "[Pizza]",
    "[Extra]",
    "Extra:",
    "[External pizza]",
    "External",
    "*EXT",
    "[EXT",
    "(EXT)",
    "[Pizza] [EXT]",
  )
  mail = from_ann("Subject: {start} Salad\n\n")
  expect mail.is_order and mail.dishes.is_empty() and mail.unmatched == ["{start} Salad"]
}
