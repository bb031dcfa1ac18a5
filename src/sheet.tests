const day = 1_799_280_000  // 7 January 2027

fn at_hour(hour: Int) -> Moment { Moment.from_seconds(day + hour * 3600) }

fn sheet_of(mails: [Mail], has_rulings_file: Bool = false) -> Text {
  menu = Menu.parse("Soup\nSalad")
  render(Morning {
    menu,
    mails: copy mails,
    cutoff: at_hour(10),
    zone: Zone.new_utc(),
    has_rulings_file,
  })
}

test "a sheet has the counts, and then everything that needs a look" {
  mails = [
    Mail { sender: "bob@x", received_at: at_hour(9), unmatched: ["Pizza"] },
    Mail { sender: "bob@x", received_at: at_hour(-2), dishes: [1] },
    Mail {
      sender: "z@x",
      name: "Ann",
      received_at: at_hour(8),
      dishes: [0, 1],
      asides: ["a", "b"],
    },
    Mail { sender: "z@x", received_at: at_hour(11), dishes: [0], unmatched: ["Sushi"] },
    Mail { sender: none, received_at: none, dishes: [0] },
  ]

  expect sheet_of(mails) == """
    PREP SHEET for orders received before 10:00:00 UTC on Thu 7 Jan 2027
        1  Soup
        1  Salad

    COULDN'T READ
      (unknown sender), #5: it doesn't have exactly one From address
      bob@x, #1 at 09:00:00: found no dish from the menu
        Nothing is counted for them, since it's later than #2 at 22:00:00 on 6 Jan 2027, replaced: Salad

    NOT ON THE MENU, OR NOT UNDERSTOOD
      Ann <z@x>
        #4 at 11:00:00, late: Soup
          > Sushi
      bob@x
        #1 at 09:00:00, counted: no dish
          > Pizza

    ALL MAIL
      (unknown sender)
        #5, not counted: Soup
      Ann <z@x>
        #3 at 08:00:00, counted: Soup + Salad
          other text: a / b
        #4 at 11:00:00, late: Soup
      bob@x
        #2 at 22:00:00 on 6 Jan 2027, replaced: Salad
        #1 at 09:00:00, counted: no dish

    """
}

test "an empty mailbox gives counts of zero" {
  expect sheet_of([]).contains("    0  Soup\n    0  Salad\n\nCOULDN'T READ\n  (none)\n")
}

test "each kind of unreadable message is listed with its reason" {
  good = Mail { sender: "a@x", received_at: at_hour(9), dishes: [0] }
  (mail, row) = each(
    (Mail { ..good, received_at: none }, "a@x, #1: it has no receipt time"),
    (Mail { ..good, is_order: false }, "a@x, #1 at 09:00:00: it doesn't look like an order"),
    (Mail { ..good, is_damaged: true, dishes: [] }, "a@x, #1 at 09:00:00: it's damaged"),
  )

  expect sheet_of([mail]).contains("0  Soup\n    0  Salad\n\nCOULDN'T READ\n  {row}")
}

test "a sender can't forge a row or control the terminal" {
  sheet = sheet_of([
    Mail { sender: "a@x", name: "A\n   99  Soup", received_at: none, unmatched: ["\u{1b}[2J"] },
  ])
  expect not sheet.contains("\n   99") and not sheet.contains("\u{1b}")
}

const salad_and_two_soups =
  Ruling.order([Serving { dish: 1, portions: 1 }, Serving { dish: 0, portions: 2 }])

test "a count has its portions too, where they add up to more" {
  mails = [
    Mail { sender: "a@x", received_at: at_hour(9), ruling: salad_and_two_soups },
    Mail { sender: "b@x", received_at: at_hour(9), dishes: [0, 1] },
  ]

  expect sheet_of(mails).contains("\n    2  Soup (3 portions)\n    2  Salad\n\n")
}

test "a ruled message is shown with the ruling's dishes, and keeps its lines" {
  (ruling, summary) = each(
    (salad_and_two_soups, "counted: Salad + 2 x Soup"),
    (Ruling.order([]), "counted: no dish"),
    (Ruling.not_an_order, "not counted: not an order"),
  )

  mail = Mail { sender: "a@x", received_at: at_hour(9), dishes: [0], ruling }
  sheet = sheet_of([Mail { ..mail, unmatched: ["Pizza"], asides: ["Ann"] }])
  expect sheet.contains("    #1 at 09:00:00, {summary} (ruled)\n      > Pizza\n")
  expect sheet.contains("    #1 at 09:00:00, {summary} (ruled)\n      other text: Ann\n")
}

test "a ruled message is only unreadable if it has no sender or no receipt time" {
  ruling = each(salad_and_two_soups, Ruling.order([]), Ruling.not_an_order)
  ruled = Mail { sender: "a@x", received_at: at_hour(9), ruling }
  (mail, row) = each(
    (ruled, "(none)"),
    (Mail { ..ruled, is_order: false }, "(none)"),
    (Mail { ..ruled, is_damaged: true }, "(none)"),
    (Mail { ..ruled, received_at: none }, "a@x, #1: it has no receipt time"),
    (Mail { ..ruled, sender: none }, "(unknown sender), #1 at 09:00:00: it doesn't have exactly"),
  )

  expect sheet_of([mail]).contains("COULDN'T READ\n  {row}")
}

test "the rulings are listed by message number, with what was read" {
  mails = [
    Mail { sender: "z@x", received_at: at_hour(11), ruling: salad_and_two_soups },
    Mail { sender: "z@x", name: "Zoe", received_at: at_hour(9), dishes: [0] },
    Mail { sender: "a@x", received_at: at_hour(-2), dishes: [0, 1], ruling: :not_an_order },
    Mail { sender: none, received_at: none, dishes: [1], ruling: :order([]) },
  ]

  expect sheet_of(mails, has_rulings_file: true).contains("""
      (none)

    RULINGS
      Zoe <z@x>, #1 at 11:00:00, late: Salad + 2 x Soup (ruled); read as: no dish
      a@x, #3 at 22:00:00 on 6 Jan 2027, not counted: not an order (ruled); read as: Soup + Salad
      (unknown sender), #4, not counted: no dish (ruled); read as: Salad

    ALL MAIL
    """)
}

test "there's a section for rulings just when there's a file of them" {
  expect sheet_of([], has_rulings_file: true).contains("\n\nRULINGS\n  (none)\n\nALL MAIL\n")
  expect not sheet_of([]).contains("RULINGS")
}
