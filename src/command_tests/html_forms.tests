// An HTML form orders only what its controls and columns chose.
import server/scenarios
import ../drawn_mail { html }
import ../main { ann, bob, cai, office_mail, one_word_menu, sheet_for, three_dishes }

test "an HTML form's inputs, drop-downs and checkboxes order what was filled in" with scenarios {
  mails = [
    office_mail(
      ann,
      "09:00:00",
      "Lunch",
      html(
        """
          <p>Tomato soup <input></p>
          <p>Caesar salad <textarea></textarea></p>
          <p>Chicken curry <input value=1></p>
          """,
        charset: "utf-8",
      ),
    ),
    office_mail(
      bob,
      "09:05:00",
      "Lunch",
      html(
        """
          <p>Tomato soup <select><option selected>0<option>1</select></p>
          <p>Caesar salad <select><option>0<option selected>1</select></p>
          """,
        charset: "utf-8",
      ),
    ),
    office_mail(
      cai,
      "09:10:00",
      "Lunch",
      html(
        """
          <p><input type=checkbox> Tomato soup</p>
          <p><input type=checkbox checked> Chicken curry</p>
          """,
        charset: "utf-8",
      ),
    ),
  ]

  expect sheet_for(mails, three_dishes) == """
        0  Tomato soup
        1  Caesar salad
        2  Chicken curry

    COULDN'T READ
      (none)

    NOT ON THE MENU, OR NOT UNDERSTOOD
      Ann Lee <ann@example.com>
        #1 at 09:00:00, counted: Chicken curry
          > Tomato soup ___
          > Caesar salad ___

    ALL MAIL
      Ann Lee <ann@example.com>
        #1 at 09:00:00, counted: Chicken curry
      Bob Roy <bob@example.com>
        #2 at 09:05:00, counted: Caesar salad
          other text: (not shown) 1 / (not shown) 0
      Cai Wu <cai@example.com>
        #3 at 09:10:00, counted: Chicken curry
    """
}

test "drop-downs and Word's boxes order the dishes that were chosen" with scenarios {
  mails = [
    office_mail(
      ann,
      "09:00:00",
      "Lunch",
      html(
        """
          <p>Tomato soup <select><option>Yes<option selected>No</select></p>
          <p>Chicken curry: <select><option selected>Yes<option>No</select></p>
          """,
        charset: "utf-8",
      ),
    ),
    office_mail(
      bob,
      "09:01:00",
      "Lunch",
      html(
        """
          <p><span style="font-family:Wingdings">&uml;</span> Tomato soup</p>
          <p><span style="font-family:Wingdings">&thorn;</span> Chicken curry</p>
          """,
        charset: "utf-8",
      ),
    ),
  ]

  expect sheet_for(mails, one_word_menu) == """
        0  Tomato soup
        0  Caesar salad
        2  Chicken curry
        0  Fish pie

    COULDN'T READ
      (none)

    NOT ON THE MENU, OR NOT UNDERSTOOD
      (none)

    ALL MAIL
      Ann Lee <ann@example.com>
        #1 at 09:00:00, counted: Chicken curry
          other text: (not shown) Yes / (not shown) No
      Bob Roy <bob@example.com>
        #2 at 09:01:00, counted: Chicken curry
    """
}

test "a table with Yes and No columns orders the dishes that are marked Yes" with scenarios {
  form = html("""
    <table><tr><th>Dish<th>Yes<th>No
    <tr><td>Tomato soup<td><td>X
    <tr><td>Chicken curry<td>X<td></table>
    """)

  expect sheet_for([office_mail(ann, "09:00:00", "Lunch", form)]) == """
        0  Tomato soup
        0  Caesar salad
        1  Chicken curry

    COULDN'T READ
      (none)

    NOT ON THE MENU, OR NOT UNDERSTOOD
      Ann Lee <ann@example.com>
        #1 at 09:00:00, counted: Chicken curry
          > Dish: Yes: No

    ALL MAIL
      Ann Lee <ann@example.com>
        #1 at 09:00:00, counted: Chicken curry
    """
}

test "a row with no mark under Yes or No is listed, and so is text after an empty cell"
    with scenarios {
  mails = [
    office_mail(
      ann,
      "09:00:00",
      "Lunch",
      html(
        """
          <table><tr><th>Dish<th>Yes<th>No
          <tr><td>Tomato soup<td><td>X
          <tr><td>Caesar salad<td><td>
          <tr><td>Chicken curry<td>X<td></table>
          """,
        charset: "utf-8",
      ),
    ),
    office_mail(
      bob,
      "09:05:00",
      "Lunch",
      html("<table><tr><td></td><td>Soup and salad</td></tr></table>", charset: "utf-8"),
    ),
  ]

  expect sheet_for(mails, three_dishes) == """
        0  Tomato soup
        0  Caesar salad
        1  Chicken curry

    COULDN'T READ
      Bob Roy <bob@example.com>, #2 at 09:05:00: found no dish from the menu

    NOT ON THE MENU, OR NOT UNDERSTOOD
      Ann Lee <ann@example.com>
        #1 at 09:00:00, counted: Chicken curry
          > Dish: Yes: No
          > Caesar salad:
      Bob Roy <bob@example.com>
        #2 at 09:05:00, counted: no dish
          > ___ Soup and salad

    ALL MAIL
      Ann Lee <ann@example.com>
        #1 at 09:00:00, counted: Chicken curry
      Bob Roy <bob@example.com>
        #2 at 09:05:00, counted: no dish
    """
}
