// Replies and forwards from mail programs that aren't in English.
import server/scenarios
import ../main { ann, bob, office_mail, one_word_menu, sheet_for, three_dishes }

test "an order that's quoted below a Spanish or a GroupWise header isn't counted" with scenarios {
  mails = [
    office_mail(ann, "09:00:00", "Lunch", "\nTomato soup"),
    office_mail(bob, "09:01:00", "Lunch", "\nTomato soup"),
    office_mail(
      ann,
      "09:10:00",
      "RE: Lunch",
      """
        In-Reply-To: <menu@example.com>
        Content-Type: text/plain; charset=utf-8

        Chicken curry instead

        ________________________________
        De: Ann Lee <ann@example.com>
        Enviado el: miércoles, 6 de enero de 2027 9:00
        Para: Kitchen
        Asunto: Lunch

        Tomato soup
        """,
    ),
    office_mail(
      bob,
      "09:11:00",
      "Re: Lunch",
      """
        In-Reply-To: <menu@example.com>

        Caesar salad instead

        >>> Bob Roy <bob@example.com> 1/6/2027 9:01 AM >>>
        Tomato soup
        """,
    ),
  ]

  expect sheet_for(mails, one_word_menu) == """
        0  Tomato soup
        1  Caesar salad
        1  Chicken curry
        0  Fish pie

    COULDN'T READ
      (none)

    NOT ON THE MENU, OR NOT UNDERSTOOD
      (none)

    ALL MAIL
      Ann Lee <ann@example.com>
        #1 at 09:00:00, replaced: Tomato soup
        #3 at 09:10:00, counted: Chicken curry
          other text: Subject: RE: Lunch / De: Ann Lee <ann@example.com> / Enviado el: miércoles, 6 de enero de 2027 9:00 / Para: Kitchen / Asunto: Lunch / Tomato soup
      Bob Roy <bob@example.com>
        #2 at 09:01:00, replaced: Tomato soup
        #4 at 09:11:00, counted: Caesar salad
          other text: Subject: Re: Lunch / >>> Bob Roy <bob@example.com> 1/6/2027 9:01 AM >>> / Tomato soup
    """
}

test "another language's \"Re:\" doesn't make thanks an order" with scenarios {
  mails = [
    office_mail(
      ann,
      "09:00:00",
      "FW: Order form",
      """

        ---------- Forwarded message ---------
        Main: Chicken curry
        """,
    ),
    office_mail(ann, "09:05:00", "Lunch", "\nTomato soup instead"),
    office_mail(bob, "09:06:00", "Lunch", "\nCaesar salad"),
    office_mail(
      ann,
      "09:10:00",
      "R: FW: Order form",
      """
        In-Reply-To: <menu@example.com>

        Thanks

        > Main: Chicken curry
        """,
    ),
    office_mail(
      bob,
      "09:11:00",
      "Antw: Lunch",
      """
        In-Reply-To: <menu@example.com>

        Thanks

        > Caesar salad
        """,
    ),
  ]

  expect sheet_for(mails, one_word_menu) == """
        1  Tomato soup
        1  Caesar salad
        0  Chicken curry
        0  Fish pie

    COULDN'T READ
      Ann Lee <ann@example.com>, #4 at 09:10:00: it doesn't look like an order, so it replaces nothing
      Bob Roy <bob@example.com>, #5 at 09:11:00: it doesn't look like an order, so it replaces nothing

    NOT ON THE MENU, OR NOT UNDERSTOOD
      (none)

    ALL MAIL
      Ann Lee <ann@example.com>
        #1 at 09:00:00, replaced: Chicken curry
          other text: Subject: FW: Order form / ---------- Forwarded message ---------
        #2 at 09:05:00, counted: Tomato soup
        #4 at 09:10:00, not counted: no dish
          other text: Subject: R: FW: Order form / > Main: Chicken curry
      Bob Roy <bob@example.com>
        #3 at 09:06:00, counted: Caesar salad
        #5 at 09:11:00, not counted: no dish
          other text: Subject: Antw: Lunch / > Caesar salad
    """
}

test "a Dutch forward is the order, and an unknown prefix is a reply by its In-Reply-To"
    with scenarios {
  mails = [
    office_mail(
      ann,
      "09:00:00",
      "Doorst: Order form",
      """
        In-Reply-To: <menu@example.com>

        Van: Forms
        Verzonden: woensdag
        Onderwerp: Order form

        Main: Chicken curry
        """,
    ),
    office_mail(
      bob,
      "09:05:00",
      "Ynt: Menu",
      """
        In-Reply-To: <menu@example.com>

        Salad please

        From: Kitchen
        Sent: Wednesday
        Subject: Menu

        Tomato soup
        Chicken curry
        """,
    ),
  ]

  expect sheet_for(mails, three_dishes) == """
        0  Tomato soup
        1  Caesar salad
        1  Chicken curry

    COULDN'T READ
      (none)

    NOT ON THE MENU, OR NOT UNDERSTOOD
      Ann Lee <ann@example.com>
        #1 at 09:00:00, counted: Chicken curry
          > Van: Forms
          > Verzonden: woensdag
          > Onderwerp: Order form

    ALL MAIL
      Ann Lee <ann@example.com>
        #1 at 09:00:00, counted: Chicken curry
          other text: Subject: Doorst: Order form
      Bob Roy <bob@example.com>
        #2 at 09:05:00, counted: Caesar salad
          other text: Subject: Ynt: Menu / From: Kitchen / Sent: Wednesday / Subject: Menu / Tomato soup / Chicken curry
    """
}
