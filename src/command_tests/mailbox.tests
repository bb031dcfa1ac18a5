// Telling one message from the next, and flagging those that aren't orders or can't be read.
import server/scenarios
import ../main { ann, bob, cai, expect_cooked, office_mail, sheet_for, soup_for_ann, three_dishes }

test "a Content-Length that reaches over the next message doesn't swallow it" with scenarios {
  mails = [
    office_mail(ann, "09:00:00", "Lunch", "Content-Length: 169\n\nTomato soup"),
    office_mail(bob, "09:05:00", "Lunch", "\nChicken curry"),
    office_mail(cai, "09:06:00", "Lunch", "\nCaesar salad"),
  ]

  expect sheet_for(mails) == """
        1  Tomato soup
        1  Caesar salad
        1  Chicken curry

    COULDN'T READ
      (none)

    NOT ON THE MENU, OR NOT UNDERSTOOD
      (none)

    ALL MAIL
      Ann Lee <ann@example.com>
        #1 at 09:00:00, counted: Tomato soup
      Bob Roy <bob@example.com>
        #2 at 09:05:00, counted: Chicken curry
      Cai Wu <cai@example.com>
        #3 at 09:06:00, counted: Caesar salad
    """
}

test "an out-of-office notice doesn't cancel lunch" with scenarios {
  rest = "Auto-Submitted: auto-generated\nIn-Reply-To: <menu@x>\n\nI'm in a workshop until noon."
  notice = office_mail(ann, "09:10:00", "Automatic reply: Menu", rest)
  expect_cooked([soup_for_ann(), notice], soup: 1, salad: 0, curry: 0)
}

test "an automatic reply, a damaged message and one with two senders are each flagged"
    with scenarios {
  mails = [
    office_mail(ann, "09:00:00", "Lunch", "\nSoup"),
    office_mail(
      ann,
      "09:10:00",
      "Automatic reply: Menu",
      "In-Reply-To: <menu@example.com>\n\nI'm away",
    ),
    office_mail(
      bob,
      "09:15:00",
      "Lunch",
      "Content-Type: multipart/mixed; boundary=b\n\n--b\n\nSalad",
    ),
    office_mail("cai@example.com, dee@example.com", "09:20:00", "Lunch", "\nCurry"),
  ]

  expect sheet_for(mails, three_dishes) == """
        1  Tomato soup
        0  Caesar salad
        0  Chicken curry

    COULDN'T READ
      (unknown sender), #4 at 09:20:00: it doesn't have exactly one From address
      Ann Lee <ann@example.com>, #2 at 09:10:00: it doesn't look like an order, so it replaces nothing
      Bob Roy <bob@example.com>, #3 at 09:15:00: it's damaged

    NOT ON THE MENU, OR NOT UNDERSTOOD
      Ann Lee <ann@example.com>
        #2 at 09:10:00, not counted: no dish
          > I'm away
      Bob Roy <bob@example.com>
        #3 at 09:15:00, counted: no dish
          > Salad

    ALL MAIL
      (unknown sender)
        #4 at 09:20:00, not counted: Chicken curry
          other text: From: cai@example.com, dee@example.com
      Ann Lee <ann@example.com>
        #1 at 09:00:00, counted: Tomato soup
        #2 at 09:10:00, not counted: no dish
          other text: Subject: Automatic reply: Menu
      Bob Roy <bob@example.com>
        #3 at 09:15:00, counted: no dish
    """
}
