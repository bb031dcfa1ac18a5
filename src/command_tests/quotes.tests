// A reply's quote is never ordered.
import server/scenarios
import ../drawn_mail { html }
import ../main {
  ann, bob, counts, expect_cooked, office_mail, quoted_menu, run, sheet_for, soup_and_salad,
  soup_for_ann,
}

test "a correction is counted without the order that it quotes unmarked" with scenarios {
  reply = office_mail(
    ann,
    "09:10:00",
    "Re: Lunch",
    each(
      "\nCaesar salad instead\nOn Wednesday, {ann} wrote:\nTomato soup please",
      html(
        """
          <div>Caesar salad instead</div><div><div>On Wednesday, Ann Lee &lt;ann@example.com&gt; wrote:</div><div><br></div><div>Tomato soup please</div></div>
          """,
        charset: "utf-8",
      ),
    ),
  )

  expect sheet_for([soup_for_ann(), reply]) == """
        0  Tomato soup
        1  Caesar salad
        0  Chicken curry

    COULDN'T READ
      (none)

    NOT ON THE MENU, OR NOT UNDERSTOOD
      (none)

    ALL MAIL
      Ann Lee <ann@example.com>
        #1 at 09:00:00, replaced: Tomato soup
        #2 at 09:10:00, counted: Caesar salad
          other text: Subject: Re: Lunch / On Wednesday, Ann Lee <ann@example.com> wrote: / Tomato soup please
    """
}

test "an unmarked quote runs to the end, but a marked one may have an answer below it"
    with scenarios {
  wrote = "On Wednesday, Kitchen wrote:\n\n"
  above =
    office_mail(ann, "09:00:00", "Lunch", "\nCaesar salad\n\n{wrote}Tomato soup\nChicken curry")
  below = office_mail(
    bob,
    "09:05:00",
    "Re: Menu",
    "\n{wrote}> Tomato soup\n> Caesar salad\n\nChicken curry please",
  )
  expect sheet_for([above, below]) == """
        0  Tomato soup
        1  Caesar salad
        1  Chicken curry

    COULDN'T READ
      (none)

    NOT ON THE MENU, OR NOT UNDERSTOOD
      (none)

    ALL MAIL
      Ann Lee <ann@example.com>
        #1 at 09:00:00, counted: Caesar salad
          other text: On Wednesday, Kitchen wrote: / Tomato soup / Chicken curry
      Bob Roy <bob@example.com>
        #2 at 09:05:00, counted: Chicken curry
          other text: Subject: Re: Menu / On Wednesday, Kitchen wrote: / > Tomato soup / > Caesar salad
    """
}

test "a reply whose subject was changed doesn't order the menu that it quotes" with scenarios {
  quote = "From: Kitchen\nSent: Wednesday\nSubject: Menu\n\n{quoted_menu}"
  reply = office_mail(ann, "09:00:00", "Caesar salad", "In-Reply-To: <menu@x>\n\n{quote}")
  expect_cooked([reply], soup: 0, salad: 1, curry: 0)
}

test "a reply doesn't order the menu that it quotes below another kind of header" with scenarios {
  quote = "From: Kitchen\nTo: Staff\nSubject: Menu\nDate: Wednesday\n\n{quoted_menu}"
  reply = office_mail(ann, "09:00:00", "Re: Menu", "\nCaesar salad\n\n{quote}")
  expect_cooked([reply], soup: 0, salad: 1, curry: 0)
}

table Colleague | from: Str                   | first_name: Str {
  ann           | "Ann Lee <ann@example.com>" | "Ann"
  bob           | "Bob Roy <bob@example.com>" | "Bob"
}

table Answer | text: Str {
  thanks     | "Thanks!"
  soup       | "Soup please"
  salad      | "Salad instead"
  pizza      | "Pizza please"
}

table Quoting | text: Str {
  marked      | "On Wednesday, Kitchen wrote:\n> Soup\n> Salad"
  unmarked    | "On Wednesday, Kitchen wrote:\nSoup\nSalad"
  header      | "From: Kitchen\nSent: Wednesday\nSubject: Menu\n\nSoup\nSalad"
}

data Reply { sender: Colleague, answer: Answer, quoting: Quoting, is_tagged: Bool, is_signed: Bool }

test "in a morning of replies, only what was typed above the sign-off counts" (replies: List<Reply>)
    with scenarios {
  var mailbox = "", last = Map<Colleague, Answer>()
  for reply in replies {
    subject = if reply.is_tagged { "[EXTERNAL] RE: Menu" } else { "Re: Menu" }
    signature = if reply.is_signed { "{reply.sender.first_name}\nSenior Accountant" } else { "" }
    text = "\n{reply.answer.text}\n{signature}\n{reply.quoting.text}"
    mailbox.add(office_mail(reply.sender.from, "09:00:00", subject, text))
    if reply.answer != :thanks { last[reply.sender] = reply.answer }
  }

  printed = run([mailbox], soup_and_salad).stdout
  expect printed.contains(
    counts(last.count((_, a) => a == :soup), last.count((_, a) => a == :salad))
  )
  expect printed.count("      > Pizza please\n") == replies.count(reply => reply.answer == :pizza)
}
