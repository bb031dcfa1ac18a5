// A forwarded form is the order of whoever forwarded it.
import server/scenarios
import ../main { ann, bob, office_mail, sheet_for, three_dishes }

test "an attached form is the order, unless the note above it corrects it" with scenarios {
  mails = [
    office_mail(
      ann,
      "09:00:00",
      "Fwd: Your form",
      """
        Content-Type: multipart/mixed; boundary=b

        --b

        Hi
        --b
        Content-Type: message/rfc822

        From: Forms <forms@example.com>
        Subject: Your form

        Main: Chicken curry
        --b--
        """,
    ),
    office_mail(
      bob,
      "09:05:00",
      "Fwd: Your form",
      """
        Content-Type: multipart/mixed; boundary=b

        --b

        Salad instead
        --b
        Content-Type: message/rfc822

        From: Forms <forms@example.com>
        Subject: Your form

        Main: Chicken curry
        --b--
        """,
    ),
  ]

  expect sheet_for(mails, three_dishes) == """
        0  Tomato soup
        1  Caesar salad
        1  Chicken curry

    COULDN'T READ
      (none)

    NOT ON THE MENU, OR NOT UNDERSTOOD
      Bob Roy <bob@example.com>
        #2 at 09:05:00, counted: Caesar salad
          > (forwarded, not counted) Main: Chicken curry

    ALL MAIL
      Ann Lee <ann@example.com>
        #1 at 09:00:00, counted: Chicken curry
          other text: Subject: Fwd: Your form / Subject: Your form
      Bob Roy <bob@example.com>
        #2 at 09:05:00, counted: Caesar salad
          other text: Subject: Fwd: Your form / Subject: Your form
    """
}
