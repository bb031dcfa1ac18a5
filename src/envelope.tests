import time

fn stamp_of(header: Str) -> Text? {
  received_at(Headers.parse(header)).map(at => time.format(at))
}

fn sender_of(header: Str) -> Mailbox? { sender(Headers.parse(header)) }

test "the receipt time is the top stamp's" {
  header = """
    Received: from relay (a; b) by kitchen;
     Thu, 7 Jan 2027 11:45:00 +0100 (CET)
    Received: by laptop; Thu, 7 Jan 2027 08:00:00 +0000
    Date: Thu, 7 Jan 2027 08:00:00 +0000
    """

  expect stamp_of(header) == "2027-01-07T10:45:00.000Z"
}

test "nothing stands in for a top stamp that can't be read" {
  early = "Thu, 7 Jan 2027 08:00:00 +0000"
  top = each("by kitchen", "by kitchen; soon", "by kitchen; 7 Jan 2027", "x; 7 Jan 2027 09:00")
  expect stamp_of("Received: {top}\nReceived: by laptop; {early}\n") is none
  expect stamp_of("Date: {early}\n") is none
}

test "a sender is one address, in any case" {
  expect sender_of("From: Lee, Ann <ANN@Example.com>\n")
    == Mailbox { name: "Lee, Ann", address: "ann@example.com" }
  expect sender_of(each("To: a@x", "From:", "From: <>", "From: <a@x", "From: a@x, b@x")) is none
  expect sender_of("From: a@x\nFrom: b@x\n") is none
}
