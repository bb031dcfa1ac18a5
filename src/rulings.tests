import zone { Zone }
import ./mail { Mail, Serving }
import ./menu { Menu }

const day = 1_799_280_000  // 7 January 2027

fn at_hour(hour: Int) -> Moment { Moment.from_seconds(day + hour * 3600) }

// On the sheet, these are "#1 at 09:00:00", "#2 at 22:00:00 on 6 Jan 2027" and "#3".
fn three_mails() -> Morning {
  mails = [
    Mail { sender: "a@x", received_at: at_hour(9), dishes: [0] },
    Mail { sender: "b@x", received_at: at_hour(-2) },
    Mail { sender: none, received_at: none },
  ]

  Morning { menu: Menu.parse("Soup\nThis is it"), mails, cutoff: at_hour(10), zone: Zone.new_utc() }
}

test "each ruling goes on the message that it names" {
  text = """
    #3 is This is it

    #2 at 22:00:00 on 6 Jan 2027 is not an order
    """

  mails = apply(text, three_mails()).mails
  expect mails[0] == three_mails().mails[0]
  expect mails[1].ruling == :not_an_order
  expect mails[2].ruling == :order([Serving { dish: 1, portions: 1 }])
}

test "an editor's marks and spaces make no difference" {
  text = "\u{feff} #1 at 09:00:00  is  nothing \r\n\t\u{a0}\r\n"
  expect apply(text, three_mails()).mails[0].ruling == :order([])
}

test "a message has to be named exactly as it is on the sheet" {
  name = each(
    "#1",
    "#1 at 09:00",
    "#1 at 9:00:00",
    "#1 at 09:00:01",
    "#1 at 09:00:00 on 7 Jan 2027",
    "#2 at 22:00:00",
    "#2 at 09:00:00",
    "#3 at 09:00:00",
    "#03",
    "#+3",
    "3",
    "#0",
    "#4",
    "#99999999999999999999",
  )

  expect apply("{name} is Soup", three_mails()) fails BadLine {
    number: 1,
    problem: :no_message(name),
  }
}

test "the first bad line is named, with what's wrong" {
  (line, complaint) = each(
    ("# A comment", `isn't of the form "#2 at 09:05:00 is Chicken curry"`),
    ("#1 at 09:00:00 is", `isn't of the form "#2 at 09:05:00 is Chicken curry"`),
    ("#1 at 09:05:00 is Soup", `names "#1 at 09:05:00", but the sheet calls no message that`),
    ("#3 is nothing", `names "#3", as an earlier line does`),
    ("#1 at 09:00:00 is Pea soup", `has "Pea soup", which isn't on the menu`),
    ("#1 at 09:00:00 is Soup + soup", "has Soup twice"),
    ("#1 at 09:00:00 is Soup +", "has no dish where one is needed"),
    ("#1 at 09:00:00 is 100 x Soup", "has 100 portions, and only 1 to 99 are allowed"),
  )

  var message = ""
  _ = apply("#3 is nothing\n\n{line}\nAlso bad", three_mails()) catch e { message = "{e}" }
  expect message == "line 3 of the rulings {complaint}"
}
