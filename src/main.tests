// These tests run the real main on a simulated machine.
import server/scenarios { CommandResult, run_command }

pub fn counts(soup: Int, salad: Int) -> Text { "\n    {soup}  Soup\n    {salad}  Salad\n\n" }

test "bad input prints no sheet, and exits with 2" with scenarios {
  (command, complaint) = each(
    ("orders menu", "--cutoff"),
    ("orders menu --cutoff 25:00", "--cutoff"),
    ("missing menu --cutoff 10:30", "no such file"),
    ("orders menu --cutoff 10:30 --rulings missing", "no such file"),
    ("menu menu --cutoff 10:30", "mbox"),
    ("TZ=CET-1CEST,M3.5.0,M10.5.0/3 orders menu --cutoff 02:30 --date 2020-03-29", "clocks change"),
  )

  expect_refused(run([], arguments: command), complaint)
}

pub table Person | address: Str | written: Str {
  ann            | "ann@x"      | "ann@x"
  loud_ann       | "ann@x"      | "ANN@X"
  bob            | "bob@x"      | "bob@x"
  cat            | "cat@x"      | "cat@x"
}

pub table Stamp | clock: Str {
  early         | "08:00:00"
  just_in       | "10:29:59"
  on_cutoff     | "10:30:00"
  late          | "11:00:00"
}

const example_orders: Str = embed "../example/orders.mbox"
const example_menu: Str = embed "../example/menu.txt"
const example_rulings: Str = embed "../example/rulings.txt"

test "the example in README.md" with scenarios {
  printed = run([example_orders], example_menu).stdout
  expect printed.starts_with("""
    PREP SHEET for orders received before 10:30:00 UTC on Wed 6 Jan 2027
        0  Tomato soup
        2  Caesar salad
        1  Fish and chips
        1  Crème brûlée

    COULDN'T READ
      Dee Fox <dee@example.com>, #5 at 10:12:55: found no dish from the menu

    NOT ON THE MENU, OR NOT UNDERSTOOD
      Bob Roy <bob@example.com>
        #2 at 09:05:40, counted: Fish and chips
          > Lemon tart
    """)
}

test "the example of a ruling in README.md" with scenarios {
  printed = run([example_orders], example_menu, example_rulings).stdout
  expect printed.contains("\n    1  Tomato soup (2 portions)\n    3  Caesar salad\n")
  expect printed.contains("""
    RULINGS
      Dee Fox <dee@example.com>, #5 at 10:12:55, counted: 2 x Tomato soup + Caesar salad (ruled); read as: no dish
    """)
}

// A message that the server received at this time. `rest` has any further fields, then a blank line
// and the body. If it's `dated`, that time is wherever its sender could put it, which includes the
// separator line.
pub fn office_mail(
  sender: Str,
  received: Str,
  subject: Str,
  rest: Str,
  dated: Str? = none,
) -> Text {
  claimed = dated.map(at => {
    "Received: by laptop; Wed, 6 Jan 2027 {at} +0000\nDate: Wed, 6 Jan 2027 {at} +0000\n"
  })

  """
    From x Wed Jan  6 {dated else "09:00:00"} 2027
    Received: by mail.example.com; Wed, 6 Jan 2027 {received} +0000
    {claimed else ""}From: {sender}
    Subject: {subject}
    {rest}


    """
}

pub const ann = "Ann Lee <ann@example.com>"
pub const bob = "Bob Roy <bob@example.com>"
pub const cai = "Cai Wu <cai@example.com>"
pub const dee = "Dee Fox <dee@example.com>"
const eli = "Eli Orr <eli@example.com>"
pub const tim = "Tim Curry <tim.curry@example.com>"

pub fn soup_for_ann() -> Text {
  office_mail(ann, "09:00:00", "Lunch", "\nTomato soup please")
}

const full_names = "Tomato soup\nCaesar salad\nChicken curry\n"
pub const soup_and_salad = "Soup = broth\nSalad = greens, mixed leaves\n"
pub const usual_arguments = "orders menu --cutoff 10:30 --date 2027-01-06"

// Runs the command once, on a new machine that's in UTC and has the files orders and menu.
pub fn run(
  mails: [Text],
  menu_text: Str = full_names,
  rulings_text: Str? = none,
  arguments: Str = usual_arguments,
) -> CommandResult {
  mailbox = mails.join("")
  files = [("orders", mailbox.bytes), ("menu", menu_text.bytes)]
  var outcome = CommandResult {}
  scenarios.run(main, autostart: false, settings: ["TZ=UTC"], files: files, () => {
    if rulings_text is some(text) { scenarios.write_file("rulings", text) }
    option = if rulings_text is none { "" } else { " --rulings rulings" }
    outcome = run_command("{arguments}{option}")
  })

  outcome
}

// Expects the command to succeed, and returns all of its sheet below the title.
pub fn sheet_for(mails: [Text], menu_text: Str = full_names, rulings_text: Str? = none) -> Text {
  title = "PREP SHEET for orders received before 10:30:00 UTC on Wed 6 Jan 2027\n"
  outcome = run(mails, menu_text, rulings_text)
  expect outcome.exit_code == 0
  expect outcome.stdout.starts_with(title) and outcome.stdout.ends_with("\n")
  outcome.stdout.trim_prefix(title).trim_suffix("\n")
}

// Expects the counts of a morning's soup, salad and curry.
pub fn expect_cooked(mails: [Text], soup: Int, salad: Int, curry: Int) {
  expect sheet_for(mails).lines()[..3].join("|")
    == "    {soup}  Tomato soup|    {salad}  Caesar salad|    {curry}  Chicken curry"
}

// Expects no sheet, and an error that has these words.
pub fn expect_refused(outcome: CommandResult, complaint: Str) {
  expect outcome.stderr.contains(complaint)
  expect outcome == CommandResult { exit_code: 2, stderr: outcome.stderr }
}

pub const quoted_menu = "Tomato soup\nCaesar salad\nChicken curry"
pub const short_menu = "Tomato soup = soup\nCaesar salad = salad, caesar\nChicken curry = curry\n"

test "a short name orders its dish, in text, in HTML or in the subject" with scenarios {
  mails = [
    office_mail(ann, "09:00:00", "Lunch", "\nThe curry please"),
    office_mail(bob, "09:05:00", "Soup", "\n"),
    office_mail(
      cai,
      "09:10:00",
      "Lunch",
      "Content-Type: text/html; charset=utf-8\n\n<p>CAESAR &amp; soup</p>",
    ),
    office_mail(dee, "09:15:00", "Lunch", "\nChicken curry"),
  ]

  expect sheet_for(mails, short_menu) == """
        2  Tomato soup
        1  Caesar salad
        2  Chicken curry

    COULDN'T READ
      (none)

    NOT ON THE MENU, OR NOT UNDERSTOOD
      (none)

    ALL MAIL
      Ann Lee <ann@example.com>
        #1 at 09:00:00, counted: Chicken curry
      Bob Roy <bob@example.com>
        #2 at 09:05:00, counted: Tomato soup
      Cai Wu <cai@example.com>
        #3 at 09:10:00, counted: Caesar salad + Tomato soup
      Dee Fox <dee@example.com>
        #4 at 09:15:00, counted: Chicken curry
    """
}

test "an order by a short name is replaced or late like any other" with scenarios {
  menu_text = """
    # dish = short names = optional
    Tomato soup=soup

    Caesar salad  =  caesar ,salad
    Chicken curry = curry
    Rice, peas and beans
    """

  mails = [
    office_mail(ann, "09:00:00", "Lunch", "\nSoup please"),
    office_mail(ann, "09:10:00", "Lunch", "\nActually, salad please"),
    office_mail(ann, "10:30:00", "Lunch", "\nCurry"),
  ]

  expect sheet_for(mails, menu_text) == """
        0  Tomato soup
        1  Caesar salad
        0  Chicken curry
        0  Rice, peas and beans

    COULDN'T READ
      (none)

    NOT ON THE MENU, OR NOT UNDERSTOOD
      (none)

    ALL MAIL
      Ann Lee <ann@example.com>
        #1 at 09:00:00, replaced: Tomato soup
        #2 at 09:10:00, counted: Caesar salad
        #3 at 10:30:00, late: Chicken curry
    """
}

test "the longest name wins, and nothing more is guessed" with scenarios {
  menu_text = """
    Fish pie = fish
    Fish and chips = cod and chips
    Chicken curry = curry
    Crème brûlée = brûlée
    """

  mails = [
    office_mail(ann, "09:00:00", "Lunch", "\nfish and chips"),
    office_mail(bob, "09:05:00", "Lunch", "\nFish please"),
    office_mail(cai, "09:10:00", "Lunch", "\nCod & chips and a brulee"),
    office_mail(dee, "09:15:00", "Lunch", "\nLamb curry"),
    office_mail(eli, "09:20:00", "Lunch", "\nCurries please"),
  ]

  expect sheet_for(mails, menu_text) == """
        1  Fish pie
        2  Fish and chips
        0  Chicken curry
        1  Crème brûlée

    COULDN'T READ
      Dee Fox <dee@example.com>, #4 at 09:15:00: found no dish from the menu
      Eli Orr <eli@example.com>, #5 at 09:20:00: found no dish from the menu

    NOT ON THE MENU, OR NOT UNDERSTOOD
      Dee Fox <dee@example.com>
        #4 at 09:15:00, counted: no dish
          > Lamb curry
      Eli Orr <eli@example.com>
        #5 at 09:20:00, counted: no dish
          > Curries please

    ALL MAIL
      Ann Lee <ann@example.com>
        #1 at 09:00:00, counted: Fish and chips
      Bob Roy <bob@example.com>
        #2 at 09:05:00, counted: Fish pie
      Cai Wu <cai@example.com>
        #3 at 09:10:00, counted: Fish and chips + Crème brûlée
      Dee Fox <dee@example.com>
        #4 at 09:15:00, counted: no dish
      Eli Orr <eli@example.com>
        #5 at 09:20:00, counted: no dish
    """
}

test "two names for a dish count once, and a listed line stays as it was written" with scenarios {
  mails = [
    office_mail(ann, "09:00:00", "Lunch", "\nCaesar salad\nsalad"),
    office_mail(bob, "09:05:00", "Lunch", "\nSoup, no croutons"),
  ]

  expect sheet_for(mails, short_menu) == """
        1  Tomato soup
        1  Caesar salad
        0  Chicken curry

    COULDN'T READ
      (none)

    NOT ON THE MENU, OR NOT UNDERSTOOD
      Ann Lee <ann@example.com>
        #1 at 09:00:00, counted: Caesar salad
          > salad
      Bob Roy <bob@example.com>
        #2 at 09:05:00, counted: Tomato soup
          > Soup, no croutons

    ALL MAIL
      Ann Lee <ann@example.com>
        #1 at 09:00:00, counted: Caesar salad
      Bob Roy <bob@example.com>
        #2 at 09:05:00, counted: Tomato soup
    """
}

test "a wrong menu, or a ruling with two names for a dish, prints no sheet" with scenarios {
  (menu_text, complaint) = each(
    (short_menu, "line 1 of the rulings has \"Chicken curry\" twice"),
    (
      "# Wednesday\nTomato soup = soup\nPea soup = pea, SOUP\nChicken curry =\n",
      "line 3 of the menu",
    ),
    ("Tomato soup = soup\nChicken curry = curry,\n", "line 2 of the menu"),
  )

  mails = [office_mail(ann, "09:00:00", "Lunch", "\nTwo curries, and soup")]
  expect_refused(run(mails, menu_text, "#1 at 09:00:00 is curry + Chicken curry\n"), complaint)
}

pub const one_word_menu =
  "Tomato soup = soup\nCaesar salad = salad\nChicken curry = curry\nFish pie = fish\n"

pub const three_dishes = "Tomato soup = soup\nCaesar salad = salad\nChicken curry = curry\n"

test "a menu that's blank, or has only a comment, prints no sheet" with scenarios {
  mails = [office_mail(ann, "09:00:00", "Lunch", "\nSoup")]
  expect_refused(run(mails, each("\n", "# Wednesday\n\n")), "the menu has no dishes")
}
