// Runs the real main on a simulated machine. This file has README.md's examples, the test of bad
// input, and the helpers for command_tests/, which has a file for each rule.
import server/scenarios { CommandResult, run_command }

const example_orders: Str = embed "../example/orders.mbox"
const example_menu: Str = embed "../example/menu.txt"
const example_rulings: Str = embed "../example/rulings.txt"

test "the example in README.md" with scenarios {
  printed = run([example_orders], example_menu).stdout
  expect printed.starts_with("""
    PREP SHEET for orders received before 10:30:00 UTC on Wed 6 Jan 2027
        0  Tomato soup
        2  Caesar salad
        1  Fish and chips
        1  Crème brûlée

    COULDN'T READ
      Dee Fox <dee@example.com>, #5 at 10:12:55: found no dish from the menu

    NOT ON THE MENU, OR NOT UNDERSTOOD
      Bob Roy <bob@example.com>
        #2 at 09:05:40, counted: Fish and chips
          > Lemon tart
    """)
}

test "the example of a ruling in README.md" with scenarios {
  printed = run([example_orders], example_menu, example_rulings).stdout
  expect printed.contains("\n    1  Tomato soup (2 portions)\n    3  Caesar salad\n")
  expect printed.contains("""
    RULINGS
      Dee Fox <dee@example.com>, #5 at 10:12:55, counted: 2 x Tomato soup + Caesar salad (ruled); read as: no dish
    """)
}

test "bad input prints no sheet, and exits with 2" with scenarios {
  (command, complaint) = each(
    ("orders menu", "--cutoff"),
    ("orders menu --cutoff 25:00", "--cutoff"),
    ("missing menu --cutoff 10:30", "no such file"),
    ("orders menu --cutoff 10:30 --rulings missing", "no such file"),
    ("menu menu --cutoff 10:30", "mbox"),
    ("TZ=CET-1CEST,M3.5.0,M10.5.0/3 orders menu --cutoff 02:30 --date 2020-03-29", "clocks change"),
  )

  expect_refused(run([], arguments: command), complaint)
}

pub const ann = "Ann Lee <ann@example.com>"
pub const bob = "Bob Roy <bob@example.com>"
pub const cai = "Cai Wu <cai@example.com>"
pub const dee = "Dee Fox <dee@example.com>"
pub const eli = "Eli Orr <eli@example.com>"
pub const tim = "Tim Curry <tim.curry@example.com>"

// Generated mail has few senders and times, so that its messages often share them.
pub table Person | address: Str | written: Str {
  ann            | "ann@x"      | "ann@x"
  loud_ann       | "ann@x"      | "ANN@X"
  bob            | "bob@x"      | "bob@x"
  cat            | "cat@x"      | "cat@x"
}

pub table Stamp | clock: Str {
  early         | "08:00:00"
  just_in       | "10:29:59"
  on_cutoff     | "10:30:00"
  late          | "11:00:00"
}

// A message that the server received at this time. `rest` has any further fields, then a blank line
// and the body. If it's `dated`, that time is wherever its sender could put it, which includes the
// separator line.
pub fn office_mail(
  sender: Str,
  received: Str,
  subject: Str,
  rest: Str,
  dated: Str? = none,
) -> Text {
  claimed = dated.map(at => {
    "Received: by laptop; Wed, 6 Jan 2027 {at} +0000\nDate: Wed, 6 Jan 2027 {at} +0000\n"
  })

  """
    From x Wed Jan  6 {dated else "09:00:00"} 2027
    Received: by mail.example.com; Wed, 6 Jan 2027 {received} +0000
    {claimed else ""}From: {sender}
    Subject: {subject}
    {rest}


    """
}

pub fn soup_for_ann() -> Text {
  office_mail(ann, "09:00:00", "Lunch", "\nTomato soup please")
}

pub const quoted_menu = "Tomato soup\nCaesar salad\nChicken curry"

// The menus that tests choose from.
const full_names = "Tomato soup\nCaesar salad\nChicken curry\n"
pub const three_dishes = "Tomato soup = soup\nCaesar salad = salad\nChicken curry = curry\n"
pub const short_menu = "Tomato soup = soup\nCaesar salad = salad, caesar\nChicken curry = curry\n"
pub const soup_and_salad = "Soup = broth\nSalad = greens, mixed leaves\n"

pub const one_word_menu =
  "Tomato soup = soup\nCaesar salad = salad\nChicken curry = curry\nFish pie = fish\n"

pub const usual_arguments = "orders menu --cutoff 10:30 --date 2027-01-06"

// Runs the command once, on a new machine that's in UTC and has the files orders and menu.
pub fn run(
  mails: [Text],
  menu_text: Str = full_names,
  rulings_text: Str? = none,
  arguments: Str = usual_arguments,
) -> CommandResult {
  mailbox = mails.join("")
  files = [("orders", mailbox.bytes), ("menu", menu_text.bytes)]
  var outcome = CommandResult {}
  scenarios.run(main, autostart: false, settings: ["TZ=UTC"], files: files, () => {
    if rulings_text is some(text) { scenarios.write_file("rulings", text) }
    option = if rulings_text is none { "" } else { " --rulings rulings" }
    outcome = run_command("{arguments}{option}")
  })

  outcome
}

// Expects the command to succeed, and returns all of its sheet below the title.
pub fn sheet_for(mails: [Text], menu_text: Str = full_names, rulings_text: Str? = none) -> Text {
  title = "PREP SHEET for orders received before 10:30:00 UTC on Wed 6 Jan 2027\n"
  outcome = run(mails, menu_text, rulings_text)
  expect outcome.exit_code == 0
  expect outcome.stdout.starts_with(title) and outcome.stdout.ends_with("\n")
  outcome.stdout.trim_prefix(title).trim_suffix("\n")
}

// Expects the counts of a morning's soup, salad and curry.
pub fn expect_cooked(mails: [Text], soup: Int, salad: Int, curry: Int) {
  expect sheet_for(mails).lines()[..3].join("|")
    == "    {soup}  Tomato soup|    {salad}  Caesar salad|    {curry}  Chicken curry"
}

// The rows of counts for the menu `soup_and_salad`.
pub fn counts(soup: Int, salad: Int) -> Text { "\n    {soup}  Soup\n    {salad}  Salad\n\n" }

// Expects no sheet, and an error that has these words.
pub fn expect_refused(outcome: CommandResult, complaint: Str) {
  expect outcome.stderr.contains(complaint)
  expect outcome == CommandResult { exit_code: 2, stderr: outcome.stderr }
}
