// Which attachments may be an order, and which only say who sent it.
import server/scenarios
import ../drawn_mail
import ../main { ann, bob, office_mail, sheet_for, soup_for_ann }

// A body of this text, and a file of this type.
fn with_file(kind: Str, text: Str, content_type: Str, name: Str) -> Text {
  fields =
    "Content-Type: {content_type}; name={name}\nContent-Disposition: attachment; filename={name}"
  drawn_mail.multipart(kind, "b", ["\n{text}", "{fields}\n\nx"])
}

fn signed_with(text: Str, protocol: Str, name: Str) -> Text {
  with_file("signed; protocol=\"{protocol}\"", text, protocol, name)
}

test "a digital signature or a contact card doesn't cancel lunch" with scenarios {
  mails = [
    soup_for_ann(),
    office_mail(
      ann,
      "09:10:00",
      "Re: Lunch",
      signed_with("Thanks, Ann", "application/pkcs7-signature", "smime.p7s"),
    ),
    office_mail(bob, "09:15:00", "Lunch", "\nCaesar salad"),
    office_mail(
      bob,
      "09:20:00",
      "Re: Lunch",
      with_file("mixed", "Thanks!", "text/vcard", "bob.vcf"),
    ),
  ]

  expect sheet_for(mails) == """
        1  Tomato soup
        1  Caesar salad
        0  Chicken curry

    COULDN'T READ
      Ann Lee <ann@example.com>, #2 at 09:10:00: it doesn't look like an order, so it replaces nothing
      Bob Roy <bob@example.com>, #4 at 09:20:00: it doesn't look like an order, so it replaces nothing

    NOT ON THE MENU, OR NOT UNDERSTOOD
      Ann Lee <ann@example.com>
        #2 at 09:10:00, not counted: no dish
          > (attachment, not read: smime.p7s)
      Bob Roy <bob@example.com>
        #4 at 09:20:00, not counted: no dish
          > (attachment, not read: bob.vcf)

    ALL MAIL
      Ann Lee <ann@example.com>
        #1 at 09:00:00, counted: Tomato soup
        #2 at 09:10:00, not counted: no dish
          other text: Thanks, Ann / Subject: Re: Lunch
      Bob Roy <bob@example.com>
        #3 at 09:15:00, counted: Caesar salad
        #4 at 09:20:00, not counted: no dish
          other text: Subject: Re: Lunch
    """
}

test "a signed subject is the order, and a file's name doesn't make it a card" with scenarios {
  mails = [
    office_mail(
      ann,
      "09:00:00",
      "Chicken curry",
      signed_with("Thanks", "application/pgp-signature", "signature.asc"),
    ),
    office_mail(bob, "09:15:00", "Lunch", "\nCaesar salad"),
    office_mail(
      bob,
      "09:20:00",
      "Re: Lunch",
      with_file("mixed", "Thanks!", "application/pdf", "order.vcf"),
    ),
  ]

  expect sheet_for(mails) == """
        0  Tomato soup
        0  Caesar salad
        1  Chicken curry

    COULDN'T READ
      Bob Roy <bob@example.com>, #3 at 09:20:00: found no dish from the menu
        Nothing is counted for them, since it's later than #2 at 09:15:00, replaced: Caesar salad

    NOT ON THE MENU, OR NOT UNDERSTOOD
      Ann Lee <ann@example.com>
        #1 at 09:00:00, counted: Chicken curry
          > (attachment, not read: signature.asc)
      Bob Roy <bob@example.com>
        #3 at 09:20:00, counted: no dish
          > (attachment, not read: order.vcf)

    ALL MAIL
      Ann Lee <ann@example.com>
        #1 at 09:00:00, counted: Chicken curry
      Bob Roy <bob@example.com>
        #2 at 09:15:00, replaced: Caesar salad
        #3 at 09:20:00, counted: no dish
          other text: Subject: Re: Lunch
    """
}
