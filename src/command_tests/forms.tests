// A form orders only the rows that were chosen.
import server/scenarios
import ../main { ann, bob, cai, dee, expect_cooked, office_mail, one_word_menu, sheet_for }

test "the dishes that a form leaves blank aren't cooked" with scenarios {
  form = each(
    "\nTomato soup: ____\nCaesar salad: 1\nChicken curry: -",
    "\n[  ] Tomato soup\n[x] Caesar salad\n[\u{a0}] Chicken curry",
  )

  expect_cooked([office_mail(ann, "09:00:00", "Lunch", form)], soup: 0, salad: 1, curry: 0)
}

test "a form's empty cells and dashed boxes are listed, and not cooked" with scenarios {
  forms = [
    office_mail(
      ann,
      "09:00:00",
      "Lunch",
      "\n| Tomato soup | |\n| Caesar salad | x |\n| Chicken curry | |",
    ),
    office_mail(bob, "09:05:00", "Lunch", "\n[-] Tomato soup\n[x] Chicken curry"),
    office_mail(cai, "09:06:00", "Lunch", "\n| x | Tomato soup | |\n| | Caesar salad | |"),
  ]

  expect sheet_for(forms) == """
        1  Tomato soup
        1  Caesar salad
        1  Chicken curry

    COULDN'T READ
      (none)

    NOT ON THE MENU, OR NOT UNDERSTOOD
      Ann Lee <ann@example.com>
        #1 at 09:00:00, counted: Caesar salad
          > | Tomato soup | |
          > | Chicken curry | |
      Bob Roy <bob@example.com>
        #2 at 09:05:00, counted: Chicken curry
          > [-] Tomato soup
      Cai Wu <cai@example.com>
        #3 at 09:06:00, counted: Tomato soup
          > | | Caesar salad | |

    ALL MAIL
      Ann Lee <ann@example.com>
        #1 at 09:00:00, counted: Caesar salad
      Bob Roy <bob@example.com>
        #2 at 09:05:00, counted: Chicken curry
      Cai Wu <cai@example.com>
        #3 at 09:06:00, counted: Tomato soup
    """
}

test "a row with an unfilled blank is listed, and not cooked" with scenarios {
  mails = [
    office_mail(
      ann,
      "09:00:00",
      "Lunch",
      """

        Tomato soup________
        Caesar salad________
        Chicken curry___x____
        """,
    ),
    office_mail(
      bob,
      "09:01:00",
      "Lunch",
      """

        ____Tomato soup
        Caesar salad ..........
        Starter: Tomato soup ___
        Fish pie, £3 ___
        \{ } Salad
        Main: __Chicken curry__
        """,
    ),
    office_mail(cai, "09:02:00", "Lunch", "\nTomato soup...\nFish pie ___x"),
  ]

  expect sheet_for(mails, one_word_menu) == """
        1  Tomato soup
        0  Caesar salad
        2  Chicken curry
        1  Fish pie

    COULDN'T READ
      (none)

    NOT ON THE MENU, OR NOT UNDERSTOOD
      Ann Lee <ann@example.com>
        #1 at 09:00:00, counted: Chicken curry
          > Tomato soup________
          > Caesar salad________
      Bob Roy <bob@example.com>
        #2 at 09:01:00, counted: Chicken curry
          > ____Tomato soup
          > Caesar salad ..........
          > Starter: Tomato soup ___
          > Fish pie, £3 ___
          > \{ } Salad

    ALL MAIL
      Ann Lee <ann@example.com>
        #1 at 09:00:00, counted: Chicken curry
      Bob Roy <bob@example.com>
        #2 at 09:01:00, counted: Chicken curry
      Cai Wu <cai@example.com>
        #3 at 09:02:00, counted: Tomato soup + Fish pie
    """
}

test "a row that offers both yes and no is listed" with scenarios {
  mails = [
    office_mail(ann, "09:00:00", "Lunch", "\nCurry\nTomato soup: yes _x_ no ___"),
    office_mail(bob, "09:01:00", "Lunch", "\nTomato soup [x] [ ]\nFish pie: X Yes __ No"),
    office_mail(cai, "09:02:00", "Lunch", "\nSalad\nDessert: yes _x_ no __"),
    office_mail(dee, "09:03:00", "Lunch", "\n[ ] Tomato soup\nFish pie: no\n[x] Chicken curry"),
  ]

  expect sheet_for(mails, one_word_menu) == """
        0  Tomato soup
        1  Caesar salad
        2  Chicken curry
        0  Fish pie

    COULDN'T READ
      Bob Roy <bob@example.com>, #2 at 09:01:00: found no dish from the menu

    NOT ON THE MENU, OR NOT UNDERSTOOD
      Ann Lee <ann@example.com>
        #1 at 09:00:00, counted: Chicken curry
          > Tomato soup: yes _x_ no ___
      Bob Roy <bob@example.com>
        #2 at 09:01:00, counted: no dish
          > Tomato soup [x] [ ]
          > Fish pie: X Yes __ No
      Cai Wu <cai@example.com>
        #3 at 09:02:00, counted: Caesar salad
          > Dessert: yes _x_ no __

    ALL MAIL
      Ann Lee <ann@example.com>
        #1 at 09:00:00, counted: Chicken curry
      Bob Roy <bob@example.com>
        #2 at 09:01:00, counted: no dish
      Cai Wu <cai@example.com>
        #3 at 09:02:00, counted: Caesar salad
      Dee Fox <dee@example.com>
        #4 at 09:03:00, counted: Chicken curry
    """
}

test "a heading above its dish's unticked row is listed, and not cooked" with scenarios {
  mails = [
    office_mail(ann, "09:00:00", "Lunch", "\nSoup\n[ ] Tomato soup\n[x] Chicken curry"),
    office_mail(
      bob,
      "09:01:00",
      "RE: Order form",
      """
        In-Reply-To: <menu@example.com>

        Soup

        > [ ] Tomato soup
        """,
    ),
  ]

  expect sheet_for(mails, one_word_menu) == """
        1  Tomato soup
        0  Caesar salad
        1  Chicken curry
        0  Fish pie

    COULDN'T READ
      (none)

    NOT ON THE MENU, OR NOT UNDERSTOOD
      Ann Lee <ann@example.com>
        #1 at 09:00:00, counted: Chicken curry
          > Soup

    ALL MAIL
      Ann Lee <ann@example.com>
        #1 at 09:00:00, counted: Chicken curry
      Bob Roy <bob@example.com>
        #2 at 09:01:00, counted: Tomato soup
          other text: Subject: RE: Order form / > [ ] Tomato soup
    """
}
