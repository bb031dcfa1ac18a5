// Which of a sender's orders is counted, by the time that the server received it.
import time
import server/scenarios
import ../main {
  Person, Stamp, ann, bob, counts, office_mail, run, sheet_for, soup_and_salad, three_dishes,
  usual_arguments,
}

test "the server's stamp decides in any time zone, and a tie goes to the later message"
    with scenarios {
  mails = [
    office_mail(ann, "11:29:59", "Lunch", "Date: Wed, 6 Jan 2027 12:00:00 +0000\n\nSoup")
      .replace("11:29:59 +0000", "11:29:59 +0100"),
    office_mail(ann, "10:30:00", "Lunch", "Date: Wed, 6 Jan 2027 08:00:00 +0000\n\nCurry"),
    office_mail(bob, "09:05:00", "Lunch", "Date: Wed, 6 Jan 2027 09:04:00 +0000\n\nSoup"),
    office_mail(
      "Bob Roy <BOB@example.com>",
      "09:05:00",
      "Lunch",
      "Date: Wed, 6 Jan 2027 09:01:00 +0000\n\nSalad",
    ),
  ]

  expect sheet_for(mails, three_dishes) == """
        1  Tomato soup
        1  Caesar salad
        0  Chicken curry

    COULDN'T READ
      (none)

    NOT ON THE MENU, OR NOT UNDERSTOOD
      (none)

    ALL MAIL
      Ann Lee <ann@example.com>
        #1 at 10:29:59, counted: Tomato soup
        #2 at 10:30:00, late: Chicken curry
      Bob Roy <bob@example.com>
        #3 at 09:05:00, replaced: Tomato soup
        #4 at 09:05:00, counted: Caesar salad
    """
}

test "the cutoff is in the kitchen's time zone" with scenarios {
  mails = [
    office_mail("a@x", "09:00:00", "Lunch", "\nSoup", dated: "11:00:00"),
    office_mail("a@x", "10:00:00", "Lunch", "\nSalad", dated: "08:00:00"),
  ]

  expect run(mails, soup_and_salad).stdout.contains(counts(soup: 0, salad: 1))
  in_paris = run(mails, soup_and_salad, arguments: "TZ=CET-1 {usual_arguments}")
  expect in_paris.stdout.contains(counts(soup: 1, salad: 0))
}

test "the cutoff is today's unless a date is given" with scenarios {
  expect run([], arguments: "orders menu --cutoff 10:30")
    == run([], arguments: "orders menu --cutoff 10:30 --date {time.date(Clock.now())}")
}

test "a run before the cutoff gets a warning" with scenarios {
  expect run([]).stderr == ""
  early = run([], arguments: "orders menu --cutoff 10:30 --date 2999-01-01")
  expect early.exit_code == 0 and early.stderr.contains("the cutoff hasn't passed yet")
}

data Sent { person: Person, received: Stamp, dated: Stamp, soup: Bool, salad: Bool, pizza: Bool }

test "the sheet agrees with a plain reading of the spec" (all: List<Sent>) with scenarios {
  var mailbox = ""
  for i, sent in all {
    var text = "Cancel my last order\n"
    if sent.soup { text.add("soup\n") }
    if sent.pizza { text.add("pizza{i}\n") }
    if sent.salad { text.add("Salad please\n") }
    mailbox.add(
      office_mail(
        sent.person.written,
        sent.received.clock,
        "Lunch",
        "\n{text}",
        dated: sent.dated.clock,
      )
    )
  }

  var last = Map<Text, Sent>()
  for stamp in [Stamp.early, Stamp.just_in] {
    for sent in all.filter(sent => sent.received == stamp) { last[sent.person.address] = sent }
  }

  printed = run([mailbox], soup_and_salad).stdout
  expect printed.contains(counts(last.count((_, s) => s.soup), last.count((_, s) => s.salad)))
  for i, sent in all {
    if not sent.pizza { continue }
    (above, some(_)) = printed.cut_text("      > pizza{i}\n") else panic("a dish was dropped")
    expect above.lines().last_where(row => row.ends_with("@x")) == "  {sent.person.address}"
  }
}
