// A forwarded form is the order of whoever forwarded it.
import ../inbox { QuotedField, form, forwards, from_ann, quoted_header, salad, soup }

test "a forwarded form is the order of whoever forwarded it" {
  mail = from_ann("Subject: Fwd: Your form\n{each(forwards("See below"))}")
  expect mail.dishes == [soup] and mail.unmatched == ["See below", "Side: Pizza"]
  expect mail.sender == "ann@example.com" and mail.received_at == from_ann("").received_at
}

test "what follows an unmarked heading in a forward is no quote" {
  expect from_ann("Subject: Fwd: Your form\n\nOn Thu, Forms wrote:\n{form}").dishes == [soup]
}

// Mail programs put In-Reply-To on forwards too.
test "however a forward's header is arranged, its form is the order" (
  fields: List<QuotedField>,
  from_at: u8,
  date_at: u8,
) {
  (subject, heading) = each(
    ("FW: Form", ""),
    ("EXTERNAL: FW: Form", ""),
    ("*EXT* Fwd: Re: Form", ""),
    ("Lunch", "---------- Forwarded message ---------"),
  )

  header =
    quoted_header(fields, from_at, date_at).join("\n").replace("Menu", each("Form", "Re: Form"))
  mail = from_ann("Subject: {subject}\nIn-Reply-To: <form@x>\n\n{heading}\n{header}\n{form}")
  expect mail.dishes == [soup]
}

test "a note above a forwarded form overrules it, and the form is shown" {
  (note, dishes) =
    each(("Salad please", copy [salad][..]), ("Pizza instead", []), ("Cancel this", []))
  mail = from_ann("Subject: Fwd: Your form\n{each(forwards(note))}")
  expect mail.dishes == dishes and mail.unmatched.has("(forwarded, not counted) Side: Pizza")
}

test "what a forwarded reply quotes isn't counted" {
  inner = "From: Ann\nSent: Thursday\nSubject: Re: Lunch\nPizza\n"
  quote = each("> Salad", "From: Ann\nSent: Wednesday\nSalad", "Ann wrote:\nSalad")
  mail = from_ann("Subject: FW: Lunch\n\n{inner}{quote}")
  expect mail.dishes.is_empty() and mail.unmatched == ["Pizza"]
}
