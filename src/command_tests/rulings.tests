// The cook's rulings, and how the sheet shows them. any_shape.tests has them on generated mail.
import server/scenarios
import ../main {
  ann, bob, cai, expect_refused, office_mail, quoted_menu, run, sheet_for, short_menu,
  soup_and_salad, soup_for_ann,
}

fn unclear_morning() -> List<Text> {
  [
    soup_for_ann(),
    office_mail(bob, "09:05:00", "Lunch", "\nThe curry please"),
    office_mail(ann, "09:10:00", "Lunch", "\nWhat time is pickup?"),
    office_mail(cai, "09:15:00", "Lunch", "\nPizza please"),
  ]
}

test "the cook can name a dish, and let an earlier order stand" with scenarios {
  text = "#3 at 09:10:00 is not an order\n\n#2 at 09:05:00 is chicken CURRY\n"
  expect sheet_for(unclear_morning(), rulings_text: text) == """
        1  Tomato soup
        0  Caesar salad
        1  Chicken curry

    COULDN'T READ
      Cai Wu <cai@example.com>, #4 at 09:15:00: found no dish from the menu

    NOT ON THE MENU, OR NOT UNDERSTOOD
      Ann Lee <ann@example.com>
        #3 at 09:10:00, not counted: not an order (ruled)
          > What time is pickup?
      Bob Roy <bob@example.com>
        #2 at 09:05:00, counted: Chicken curry (ruled)
          > The curry please
      Cai Wu <cai@example.com>
        #4 at 09:15:00, counted: no dish
          > Pizza please

    RULINGS
      Bob Roy <bob@example.com>, #2 at 09:05:00, counted: Chicken curry (ruled); read as: no dish
      Ann Lee <ann@example.com>, #3 at 09:10:00, not counted: not an order (ruled); read as: no dish

    ALL MAIL
      Ann Lee <ann@example.com>
        #1 at 09:00:00, counted: Tomato soup
        #3 at 09:10:00, not counted: not an order (ruled)
      Bob Roy <bob@example.com>
        #2 at 09:05:00, counted: Chicken curry (ruled)
      Cai Wu <cai@example.com>
        #4 at 09:15:00, counted: no dish
    """
}

test "only a counted ruling adds portions" with scenarios {
  mails = [
    office_mail(ann, "09:00:00", "Lunch", "\n2 x Tomato soup"),
    office_mail(bob, "09:05:00", "Lunch", "\nTomato soup"),
    office_mail(cai, "09:10:00", "Lunch", "\n3 x Chicken curry"),
    office_mail(cai, "09:20:00", "Lunch", "\nChicken curry"),
  ]

  text =
    "#1 at 09:00:00 is 1 x Caesar salad + 2 x Tomato soup\n#3 at 09:10:00 is 3 x Chicken curry\n"
  expect sheet_for(mails, rulings_text: text) == """
        2  Tomato soup (3 portions)
        1  Caesar salad
        1  Chicken curry

    COULDN'T READ
      (none)

    NOT ON THE MENU, OR NOT UNDERSTOOD
      Ann Lee <ann@example.com>
        #1 at 09:00:00, counted: Caesar salad + 2 x Tomato soup (ruled)
          > 2 x Tomato soup
      Cai Wu <cai@example.com>
        #3 at 09:10:00, replaced: 3 x Chicken curry (ruled)
          > 3 x Chicken curry

    RULINGS
      Ann Lee <ann@example.com>, #1 at 09:00:00, counted: Caesar salad + 2 x Tomato soup (ruled); read as: Tomato soup
      Cai Wu <cai@example.com>, #3 at 09:10:00, replaced: 3 x Chicken curry (ruled); read as: Chicken curry

    ALL MAIL
      Ann Lee <ann@example.com>
        #1 at 09:00:00, counted: Caesar salad + 2 x Tomato soup (ruled)
      Bob Roy <bob@example.com>
        #2 at 09:05:00, counted: Tomato soup
      Cai Wu <cai@example.com>
        #3 at 09:10:00, replaced: 3 x Chicken curry (ruled)
        #4 at 09:20:00, counted: Chicken curry
    """
}

test "a ruled message that's late or has no receipt time isn't counted" with scenarios {
  mails = [
    office_mail(ann, "09:00:00", "Lunch", "\nTomato soup"),
    "From x Wed Jan  6 09:00:00 2027\nFrom: {bob}\nSubject: Lunch\n\nThe curry please\n\n",
    office_mail(ann, "10:30:00", "Lunch", "\nThe salad please"),
  ]

  expect sheet_for(mails, rulings_text: "#2 is Chicken curry\n#3 at 10:30:00 is 2 x Caesar salad\n")
    == """
          1  Tomato soup
          0  Caesar salad
          0  Chicken curry

      COULDN'T READ
        Bob Roy <bob@example.com>, #2: it has no receipt time from the server

      NOT ON THE MENU, OR NOT UNDERSTOOD
        Ann Lee <ann@example.com>
          #3 at 10:30:00, late: 2 x Caesar salad (ruled)
            > The salad please
        Bob Roy <bob@example.com>
          #2, not counted: Chicken curry (ruled)
            > The curry please

      RULINGS
        Bob Roy <bob@example.com>, #2, not counted: Chicken curry (ruled); read as: no dish
        Ann Lee <ann@example.com>, #3 at 10:30:00, late: 2 x Caesar salad (ruled); read as: no dish

      ALL MAIL
        Ann Lee <ann@example.com>
          #1 at 09:00:00, counted: Tomato soup
          #3 at 10:30:00, late: 2 x Caesar salad (ruled)
        Bob Roy <bob@example.com>
          #2, not counted: Chicken curry (ruled)
      """
}

test "a ruling overrides the rules on quotes, thanks and signatures" with scenarios {
  menu_mail = office_mail("Kitchen <kitchen@example.com>", "16:00:00", "Lunch", "\n{quoted_menu}")
  mails = [
    menu_mail.replace("Wed, 6 Jan", "Tue, 5 Jan"),
    office_mail(ann, "09:00:00", "Lunch", "\nTomato soup"),
    office_mail(ann, "09:30:00", "Lunch", "\nThanks\nAnn\nCancel"),
    office_mail(bob, "09:40:00", "Lunch", "\nThanks!\n\n> Caesar salad"),
  ]

  text = """
    #1 at 16:00:00 on 5 Jan 2027 is not an order
    #3 at 09:30:00 is Nothing
    #4 at 09:40:00 is Caesar salad
    """

  expect sheet_for(mails, rulings_text: text) == """
        0  Tomato soup
        1  Caesar salad
        0  Chicken curry

    COULDN'T READ
      (none)

    NOT ON THE MENU, OR NOT UNDERSTOOD
      Ann Lee <ann@example.com>
        #3 at 09:30:00, counted: no dish (ruled)
          > Cancel

    RULINGS
      Kitchen <kitchen@example.com>, #1 at 16:00:00 on 5 Jan 2027, not counted: not an order (ruled); read as: Tomato soup + Caesar salad + Chicken curry
      Ann Lee <ann@example.com>, #3 at 09:30:00, counted: no dish (ruled); read as: no dish
      Bob Roy <bob@example.com>, #4 at 09:40:00, counted: Caesar salad (ruled); read as: no dish

    ALL MAIL
      Ann Lee <ann@example.com>
        #2 at 09:00:00, replaced: Tomato soup
        #3 at 09:30:00, counted: no dish (ruled)
          other text: Ann
      Bob Roy <bob@example.com>
        #4 at 09:40:00, counted: Caesar salad (ruled)
          other text: > Caesar salad
      Kitchen <kitchen@example.com>
        #1 at 16:00:00 on 5 Jan 2027, not counted: not an order (ruled)
    """
}

test "a later message that can't be read replaces a ruled one" with scenarios {
  mails = [
    office_mail(ann, "09:00:00", "Lunch", "\nThe curry please"),
    office_mail(ann, "09:10:00", "Lunch", "\nPizza please"),
  ]

  expect sheet_for(mails, rulings_text: "#1 at 09:00:00 is Chicken curry\n") == """
        0  Tomato soup
        0  Caesar salad
        0  Chicken curry

    COULDN'T READ
      Ann Lee <ann@example.com>, #2 at 09:10:00: found no dish from the menu
        Nothing is counted for them, since it's later than #1 at 09:00:00, replaced: Chicken curry (ruled)

    NOT ON THE MENU, OR NOT UNDERSTOOD
      Ann Lee <ann@example.com>
        #1 at 09:00:00, replaced: Chicken curry (ruled)
          > The curry please
        #2 at 09:10:00, counted: no dish
          > Pizza please

    RULINGS
      Ann Lee <ann@example.com>, #1 at 09:00:00, replaced: Chicken curry (ruled); read as: no dish

    ALL MAIL
      Ann Lee <ann@example.com>
        #1 at 09:00:00, replaced: Chicken curry (ruled)
        #2 at 09:10:00, counted: no dish
    """
}

test "a ruling may use short names, and is shown with full ones" with scenarios {
  mails = [office_mail(ann, "09:00:00", "Lunch", "\nTwo curries, and soup")]
  expect sheet_for(mails, short_menu, "#1 at 09:00:00 is 2 x curry + Soup\n") == """
        1  Tomato soup
        0  Caesar salad
        1  Chicken curry (2 portions)

    COULDN'T READ
      (none)

    NOT ON THE MENU, OR NOT UNDERSTOOD
      Ann Lee <ann@example.com>
        #1 at 09:00:00, counted: 2 x Chicken curry + Tomato soup (ruled)
          > Two curries, and soup

    RULINGS
      Ann Lee <ann@example.com>, #1 at 09:00:00, counted: 2 x Chicken curry + Tomato soup (ruled); read as: Tomato soup

    ALL MAIL
      Ann Lee <ann@example.com>
        #1 at 09:00:00, counted: 2 x Chicken curry + Tomato soup (ruled)
    """
}

test "a bad ruling prints no sheet, and exits with 2" with scenarios {
  (text, line) = each(
    ("#3 at 09:10:00 is not an order\n\n#2 at 09:05:01 is Chicken curry\n", 3),
    ("#4 at 09:15:00 is Tomato soup + Pizza\n#9 at 09:05:00 is nothing\n", 1),
    ("#2 at 09:05:00 is 99 x Chicken curry\n#2 at 09:05:00 is Tomato soup\n", 2),
  )

  expect_refused(run(unclear_morning(), rulings_text: text), "line {line} of the rulings")
}

test "an empty file of rulings only adds an empty section" with scenarios {
  mails = [office_mail("a@x", "09:00:00", "Lunch", "\nSoup\nPizza", dated: "09:00:00")]
  expect run(mails, soup_and_salad, "\n").stdout
    == run(mails, soup_and_salad).stdout.replace("ALL MAIL", "RULINGS\n  (none)\n\nALL MAIL")
}
