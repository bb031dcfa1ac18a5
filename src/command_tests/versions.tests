// Text that's hidden, struck out or only in another version is shown, and not counted.
import server/scenarios
import ../drawn_mail { html }
import ../main { ann, bob, cai, expect_cooked, office_mail, sheet_for, three_dishes }

test "a dish that's only in the plain version is listed" with scenarios {
  versions = ["\nTomato soup\nLemon tart", html("<p>Tomato soup</p>")]
  order = drawn_mail.multipart("alternative", "b", versions.map(part => copy part))
  expect sheet_for([office_mail(ann, "09:00:00", "Lunch", order)]) == """
        1  Tomato soup
        0  Caesar salad
        0  Chicken curry

    COULDN'T READ
      (none)

    NOT ON THE MENU, OR NOT UNDERSTOOD
      Ann Lee <ann@example.com>
        #1 at 09:00:00, counted: Tomato soup
          > (other version, not counted) Lemon tart

    ALL MAIL
      Ann Lee <ann@example.com>
        #1 at 09:00:00, counted: Tomato soup
    """
}

test "a dish in a drop-down or a picture's description is on the sheet" with scenarios {
  side = each("Side: <select><option>Lemon tart</select>", "<img alt='Lemon tart'>")
  order = office_mail(ann, "09:00:00", "Lunch", html("<p>Tomato soup<p>{side}"))
  expect sheet_for([order]) == """
        1  Tomato soup
        0  Caesar salad
        0  Chicken curry

    COULDN'T READ
      (none)

    NOT ON THE MENU, OR NOT UNDERSTOOD
      (none)

    ALL MAIL
      Ann Lee <ann@example.com>
        #1 at 09:00:00, counted: Tomato soup
          other text: (not shown) Lemon tart
    """
}

test "a dish that a style sheet strikes out or hides isn't cooked" with scenarios {
  sheet = "<style>.old \{ text-decoration: line-through } .unused \{ display: none }</style>"
  page = "{sheet}<p class=old>Tomato soup<p>Caesar salad<p class=unused>Chicken curry"
  order = office_mail(ann, "09:00:00", "Lunch", html(page))
  expect_cooked([order], soup: 0, salad: 1, curry: 0)
}

test "struck text, hidden text and another version are shown, and a flowed line is joined"
    with scenarios {
  mails = [
    office_mail(
      ann,
      "09:00:00",
      "Lunch",
      html(
        """
          <style>.unused \{ display: none }</style>
          <p><del>Tomato soup</del> Caesar salad</p>
          <p class=unused>Chicken curry</p>
          """,
        charset: "utf-8",
      ),
    ),
    office_mail(
      bob,
      "09:05:00",
      "Lunch",
      """
        Content-Type: multipart/alternative; boundary=b

        --b

        Soup
        Lemon tart
        --b
        Content-Type: text/html

        <p>Soup</p>
        --b--
        """,
    ),
    office_mail(
      cai,
      "09:10:00",
      "Lunch",
      "Content-Type: text/plain; format=flowed\n\nI'd like the chicken \ncurry please",
    ),
  ]

  expect sheet_for(mails, three_dishes) == """
        1  Tomato soup
        1  Caesar salad
        1  Chicken curry

    COULDN'T READ
      (none)

    NOT ON THE MENU, OR NOT UNDERSTOOD
      Ann Lee <ann@example.com>
        #1 at 09:00:00, counted: Caesar salad
          > ~ Tomato soup
      Bob Roy <bob@example.com>
        #2 at 09:05:00, counted: Tomato soup
          > (other version, not counted) Lemon tart

    ALL MAIL
      Ann Lee <ann@example.com>
        #1 at 09:00:00, counted: Caesar salad
          other text: (not shown) Chicken curry
      Bob Roy <bob@example.com>
        #2 at 09:05:00, counted: Tomato soup
      Cai Wu <cai@example.com>
        #3 at 09:10:00, counted: Chicken curry
    """
}
