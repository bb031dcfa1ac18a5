// The menu, and the full and short names that stand for its dishes.
import server/scenarios
import ../drawn_mail { html }
import ../main { ann, bob, cai, dee, eli, expect_refused, office_mail, run, sheet_for, short_menu }

test "a short name orders its dish, in text, in HTML or in the subject" with scenarios {
  mails = [
    office_mail(ann, "09:00:00", "Lunch", "\nThe curry please"),
    office_mail(bob, "09:05:00", "Soup", "\n"),
    office_mail(cai, "09:10:00", "Lunch", html("<p>CAESAR &amp; soup</p>", charset: "utf-8")),
    office_mail(dee, "09:15:00", "Lunch", "\nChicken curry"),
  ]

  expect sheet_for(mails, short_menu) == """
        2  Tomato soup
        1  Caesar salad
        2  Chicken curry

    COULDN'T READ
      (none)

    NOT ON THE MENU, OR NOT UNDERSTOOD
      (none)

    ALL MAIL
      Ann Lee <ann@example.com>
        #1 at 09:00:00, counted: Chicken curry
      Bob Roy <bob@example.com>
        #2 at 09:05:00, counted: Tomato soup
      Cai Wu <cai@example.com>
        #3 at 09:10:00, counted: Caesar salad + Tomato soup
      Dee Fox <dee@example.com>
        #4 at 09:15:00, counted: Chicken curry
    """
}

test "an order by a short name is replaced or late like any other" with scenarios {
  menu_text = """
    # dish = short names = optional
    Tomato soup=soup

    Caesar salad  =  caesar ,salad
    Chicken curry = curry
    Rice, peas and beans
    """

  mails = [
    office_mail(ann, "09:00:00", "Lunch", "\nSoup please"),
    office_mail(ann, "09:10:00", "Lunch", "\nActually, salad please"),
    office_mail(ann, "10:30:00", "Lunch", "\nCurry"),
  ]

  expect sheet_for(mails, menu_text) == """
        0  Tomato soup
        1  Caesar salad
        0  Chicken curry
        0  Rice, peas and beans

    COULDN'T READ
      (none)

    NOT ON THE MENU, OR NOT UNDERSTOOD
      (none)

    ALL MAIL
      Ann Lee <ann@example.com>
        #1 at 09:00:00, replaced: Tomato soup
        #2 at 09:10:00, counted: Caesar salad
        #3 at 10:30:00, late: Chicken curry
    """
}

test "the longest name wins, and nothing more is guessed" with scenarios {
  menu_text = """
    Fish pie = fish
    Fish and chips = cod and chips
    Chicken curry = curry
    Crème brûlée = brûlée
    """

  mails = [
    office_mail(ann, "09:00:00", "Lunch", "\nfish and chips"),
    office_mail(bob, "09:05:00", "Lunch", "\nFish please"),
    office_mail(cai, "09:10:00", "Lunch", "\nCod & chips and a brulee"),
    office_mail(dee, "09:15:00", "Lunch", "\nLamb curry"),
    office_mail(eli, "09:20:00", "Lunch", "\nCurries please"),
  ]

  expect sheet_for(mails, menu_text) == """
        1  Fish pie
        2  Fish and chips
        0  Chicken curry
        1  Crème brûlée

    COULDN'T READ
      Dee Fox <dee@example.com>, #4 at 09:15:00: found no dish from the menu
      Eli Orr <eli@example.com>, #5 at 09:20:00: found no dish from the menu

    NOT ON THE MENU, OR NOT UNDERSTOOD
      Dee Fox <dee@example.com>
        #4 at 09:15:00, counted: no dish
          > Lamb curry
      Eli Orr <eli@example.com>
        #5 at 09:20:00, counted: no dish
          > Curries please

    ALL MAIL
      Ann Lee <ann@example.com>
        #1 at 09:00:00, counted: Fish and chips
      Bob Roy <bob@example.com>
        #2 at 09:05:00, counted: Fish pie
      Cai Wu <cai@example.com>
        #3 at 09:10:00, counted: Fish and chips + Crème brûlée
      Dee Fox <dee@example.com>
        #4 at 09:15:00, counted: no dish
      Eli Orr <eli@example.com>
        #5 at 09:20:00, counted: no dish
    """
}

test "two names for a dish count once, and a listed line stays as it was written" with scenarios {
  mails = [
    office_mail(ann, "09:00:00", "Lunch", "\nCaesar salad\nsalad"),
    office_mail(bob, "09:05:00", "Lunch", "\nSoup, no croutons"),
  ]

  expect sheet_for(mails, short_menu) == """
        1  Tomato soup
        1  Caesar salad
        0  Chicken curry

    COULDN'T READ
      (none)

    NOT ON THE MENU, OR NOT UNDERSTOOD
      Ann Lee <ann@example.com>
        #1 at 09:00:00, counted: Caesar salad
          > salad
      Bob Roy <bob@example.com>
        #2 at 09:05:00, counted: Tomato soup
          > Soup, no croutons

    ALL MAIL
      Ann Lee <ann@example.com>
        #1 at 09:00:00, counted: Caesar salad
      Bob Roy <bob@example.com>
        #2 at 09:05:00, counted: Tomato soup
    """
}

test "a wrong menu, or a ruling with two names for a dish, prints no sheet" with scenarios {
  (menu_text, complaint) = each(
    (short_menu, "line 1 of the rulings has \"Chicken curry\" twice"),
    (
      "# Wednesday\nTomato soup = soup\nPea soup = pea, SOUP\nChicken curry =\n",
      "line 3 of the menu",
    ),
    ("Tomato soup = soup\nChicken curry = curry,\n", "line 2 of the menu"),
  )

  mails = [office_mail(ann, "09:00:00", "Lunch", "\nTwo curries, and soup")]
  expect_refused(run(mails, menu_text, "#1 at 09:00:00 is curry + Chicken curry\n"), complaint)
}

test "a menu that's blank, or has only a comment, prints no sheet" with scenarios {
  mails = [office_mail(ann, "09:00:00", "Lunch", "\nSoup")]
  expect_refused(run(mails, each("\n", "# Wednesday\n\n")), "the menu has no dishes")
}
