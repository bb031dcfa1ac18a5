// Thanks, sign-offs and signatures change nobody's lunch.
import server/scenarios
import ../main { ann, bob, expect_cooked, office_mail, one_word_menu, sheet_for, soup_for_ann, tim }

test "a warmer thank-you doesn't cancel lunch" with scenarios {
  (subject, text) = each(("Re: Lunch", "Thank you very much!"), ("Thanks, Ann", ""))
  thanks = office_mail(ann, "09:10:00", subject, "\n{text}")
  expect_cooked([soup_for_ann(), thanks], soup: 1, salad: 0, curry: 0)
}

test "a thank-you with a signature doesn't cancel lunch" with scenarios {
  text = "\nThanks!\n\nAnn Lee\nSenior Accountant\nPlease do not print this email"
  expect sheet_for([soup_for_ann(), office_mail(ann, "09:10:00", "Re: Lunch", text)]) == """
        1  Tomato soup
        0  Caesar salad
        0  Chicken curry

    COULDN'T READ
      Ann Lee <ann@example.com>, #2 at 09:10:00: it doesn't look like an order, so it replaces nothing

    NOT ON THE MENU, OR NOT UNDERSTOOD
      Ann Lee <ann@example.com>
        #2 at 09:10:00, not counted: no dish
          > Senior Accountant
          > Please do not print this email

    ALL MAIL
      Ann Lee <ann@example.com>
        #1 at 09:00:00, counted: Tomato soup
        #2 at 09:10:00, not counted: no dish
          other text: Ann Lee / Subject: Re: Lunch
    """
}

test "a signature and its logo leave the subject as the order" with scenarios {
  signed = """
    Content-Type: multipart/related; boundary=b

    --b

    Kind regards,
    Ann Lee
    Senior Accountant
    --b
    Content-Type: image/png; name=logo.png
    Content-Disposition: inline; filename=logo.png

    x
    --b--
    """

  expect sheet_for([office_mail(ann, "09:00:00", "Chicken curry please", signed)]) == """
        0  Tomato soup
        0  Caesar salad
        1  Chicken curry

    COULDN'T READ
      (none)

    NOT ON THE MENU, OR NOT UNDERSTOOD
      Ann Lee <ann@example.com>
        #1 at 09:00:00, counted: Chicken curry
          > Senior Accountant
          > (attachment, not read: logo.png)

    ALL MAIL
      Ann Lee <ann@example.com>
        #1 at 09:00:00, counted: Chicken curry
          other text: Ann Lee
    """
}

test "a signature doesn't overrule the form below it" with scenarios {
  note = "Thanks, Ann\nPlease do not print this email"
  form = "---------- Forwarded message ---------\nMain: Chicken curry"
  expect sheet_for([office_mail(ann, "09:00:00", "Fwd: Your form", "\n{note}\n\n{form}")]) == """
        0  Tomato soup
        0  Caesar salad
        1  Chicken curry

    COULDN'T READ
      (none)

    NOT ON THE MENU, OR NOT UNDERSTOOD
      Ann Lee <ann@example.com>
        #1 at 09:00:00, counted: Chicken curry
          > Please do not print this email

    ALL MAIL
      Ann Lee <ann@example.com>
        #1 at 09:00:00, counted: Chicken curry
          other text: Thanks, Ann / Subject: Fwd: Your form / ---------- Forwarded message ---------
    """
}

test "a request above a sign-off still decides, and so does a dish below one" with scenarios {
  above = office_mail(ann, "09:10:00", "Lunch", "\nPizza please\n\nAnn Lee\nSenior Accountant")
  below = office_mail(bob, "09:15:00", "Lunch", "\nBob Roy\nCaesar salad\nLemon tart")
  expect sheet_for([soup_for_ann(), above, below]) == """
        0  Tomato soup
        1  Caesar salad
        0  Chicken curry

    COULDN'T READ
      Ann Lee <ann@example.com>, #2 at 09:10:00: found no dish from the menu
        Nothing is counted for them, since it's later than #1 at 09:00:00, replaced: Tomato soup

    NOT ON THE MENU, OR NOT UNDERSTOOD
      Ann Lee <ann@example.com>
        #2 at 09:10:00, counted: no dish
          > Pizza please
          > Senior Accountant
      Bob Roy <bob@example.com>
        #3 at 09:15:00, counted: Caesar salad
          > Lemon tart

    ALL MAIL
      Ann Lee <ann@example.com>
        #1 at 09:00:00, replaced: Tomato soup
        #2 at 09:10:00, counted: no dish
          other text: Ann Lee
      Bob Roy <bob@example.com>
        #3 at 09:15:00, counted: Caesar salad
          other text: Bob Roy
    """
}

test "a signature that has a dish's short name in it changes no lunch" with scenarios {
  mails = [
    office_mail(ann, "09:00:00", "Lunch", "\nTomato soup"),
    office_mail(tim, "09:01:00", "Lunch", "\nTomato soup"),
    office_mail(
      ann,
      "09:10:00",
      "Re: Lunch",
      """
        In-Reply-To: <menu@example.com>

        Thanks,
        Ann
        Fish and Wildlife Division
        """,
    ),
    office_mail(
      tim,
      "09:11:00",
      "Re: Lunch",
      """
        In-Reply-To: <menu@example.com>

        Thanks,
        Tim
        tim.curry@example.com
        """,
    ),
    office_mail(bob, "09:12:00", "Lunch", "\nBob Roy\nChicken curry, no rice\nSalad please"),
  ]

  expect sheet_for(mails, one_word_menu) == """
        2  Tomato soup
        1  Caesar salad
        1  Chicken curry
        0  Fish pie

    COULDN'T READ
      Ann Lee <ann@example.com>, #3 at 09:10:00: it doesn't look like an order, so it replaces nothing
      Tim Curry <tim.curry@example.com>, #4 at 09:11:00: it doesn't look like an order, so it replaces nothing

    NOT ON THE MENU, OR NOT UNDERSTOOD
      Ann Lee <ann@example.com>
        #3 at 09:10:00, not counted: no dish
          > Fish and Wildlife Division
      Bob Roy <bob@example.com>
        #5 at 09:12:00, counted: Chicken curry + Caesar salad
          > Chicken curry, no rice
      Tim Curry <tim.curry@example.com>
        #4 at 09:11:00, not counted: no dish
          > tim.curry@example.com

    ALL MAIL
      Ann Lee <ann@example.com>
        #1 at 09:00:00, counted: Tomato soup
        #3 at 09:10:00, not counted: no dish
          other text: Ann / Subject: Re: Lunch
      Bob Roy <bob@example.com>
        #5 at 09:12:00, counted: Chicken curry + Caesar salad
          other text: Bob Roy
      Tim Curry <tim.curry@example.com>
        #2 at 09:01:00, counted: Tomato soup
        #4 at 09:11:00, not counted: no dish
          other text: Tim / Subject: Re: Lunch
    """
}

test "a sign-off changes no lunch, even if it has a dish's full name in it" with scenarios {
  mails = [
    office_mail(tim, "09:00:00", "Lunch", "\nSoup"),
    office_mail(
      tim,
      "09:10:00",
      "Re: Lunch",
      """
        In-Reply-To: <menu@example.com>

        Thanks,
        Tim Curry
        Tim Curry | Accounts
        """,
    ),
  ]

  expect sheet_for(mails, "Soup\nCurry\n") == """
        1  Soup
        0  Curry

    COULDN'T READ
      Tim Curry <tim.curry@example.com>, #2 at 09:10:00: it doesn't look like an order, so it replaces nothing

    NOT ON THE MENU, OR NOT UNDERSTOOD
      Tim Curry <tim.curry@example.com>
        #2 at 09:10:00, not counted: no dish
          > Tim Curry
          > Tim Curry | Accounts

    ALL MAIL
      Tim Curry <tim.curry@example.com>
        #1 at 09:00:00, counted: Soup
        #2 at 09:10:00, not counted: no dish
          other text: Subject: Re: Lunch
    """
}
