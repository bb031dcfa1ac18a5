// When the subject is the order, and what its tags change.
import server/scenarios
import ../main { ann, bob, cai, office_mail, sheet_for }

test "the server's tag is passed over when the subject is the order" with scenarios {
  mails = [
    office_mail(ann, "09:00:00", "[EXTERNAL] Chicken curry", "\n"),
    office_mail(bob, "09:05:00", "Lunch", "\nTomato soup"),
    office_mail(bob, "09:10:00", "External: Lunch", "\nThanks!"),
    office_mail(cai, "09:15:00", "*EXT* Caesar salad please", "\n"),
  ]

  expect sheet_for(mails) == """
        1  Tomato soup
        1  Caesar salad
        1  Chicken curry

    COULDN'T READ
      Bob Roy <bob@example.com>, #3 at 09:10:00: it doesn't look like an order, so it replaces nothing

    NOT ON THE MENU, OR NOT UNDERSTOOD
      (none)

    ALL MAIL
      Ann Lee <ann@example.com>
        #1 at 09:00:00, counted: Chicken curry
          other text: Subject: [EXTERNAL] Chicken curry
      Bob Roy <bob@example.com>
        #2 at 09:05:00, counted: Tomato soup
        #3 at 09:10:00, not counted: no dish
          other text: Subject: External: Lunch
      Cai Wu <cai@example.com>
        #4 at 09:15:00, counted: Caesar salad
          other text: Subject: *EXT* Caesar salad please
    """
}

test "a tagged subject that isn't understood is listed whole, and another tag may be a dish"
    with scenarios {
  mails = [
    office_mail(ann, "09:00:00", "[EXT] Chicken curry and pizza", "\n"),
    office_mail(bob, "09:05:00", "[Pizza] Tomato soup", "\n"),
  ]

  expect sheet_for(mails) == """
        0  Tomato soup
        0  Caesar salad
        1  Chicken curry

    COULDN'T READ
      Bob Roy <bob@example.com>, #2 at 09:05:00: found no dish from the menu

    NOT ON THE MENU, OR NOT UNDERSTOOD
      Ann Lee <ann@example.com>
        #1 at 09:00:00, counted: Chicken curry
          > [EXT] Chicken curry and pizza
      Bob Roy <bob@example.com>
        #2 at 09:05:00, counted: no dish
          > [Pizza] Tomato soup

    ALL MAIL
      Ann Lee <ann@example.com>
        #1 at 09:00:00, counted: Chicken curry
      Bob Roy <bob@example.com>
        #2 at 09:05:00, counted: no dish
    """
}

test "a reply or a forward is still one when the server tags its subject" with scenarios {
  menu_mail =
    "From: Kitchen\nSent: Wednesday\nSubject: Menu\n\nTomato soup\nCaesar salad\nChicken curry"
  form = "From: Forms\nSent: Wednesday\nSubject: Your form\n\nMain: Chicken curry"
  reply = office_mail(ann, "09:00:00", "[EXTERNAL] RE: Menu", "\nPizza please\n\n{menu_mail}\n")
  forward = office_mail(bob, "09:05:00", "[EXTERNAL] [Staff] FW: Your form", "\n{form}")
  expect sheet_for([reply, forward]) == """
        0  Tomato soup
        0  Caesar salad
        1  Chicken curry

    COULDN'T READ
      Ann Lee <ann@example.com>, #1 at 09:00:00: found no dish from the menu

    NOT ON THE MENU, OR NOT UNDERSTOOD
      Ann Lee <ann@example.com>
        #1 at 09:00:00, counted: no dish
          > Pizza please

    ALL MAIL
      Ann Lee <ann@example.com>
        #1 at 09:00:00, counted: no dish
          other text: Subject: [EXTERNAL] RE: Menu / From: Kitchen / Sent: Wednesday / Subject: Menu / Tomato soup / Caesar salad / Chicken curry
      Bob Roy <bob@example.com>
        #2 at 09:05:00, counted: Chicken curry
          other text: Subject: [EXTERNAL] [Staff] FW: Your form / From: Forms / Sent: Wednesday / Subject: Your form
    """
}
