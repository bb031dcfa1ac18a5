const cutoff = Moment.from_seconds(1000)

fn order(sender: Str, second: Int) -> Mail {
  Mail { sender, received_at: Moment.from_seconds(second) }
}

test "the last order received counts, wherever it is in the file" {
  expect fates([order("ann", 1), order("bob", 2), order("ann", 3)], cutoff)
    == [:replaced, :counted, :counted]
  expect fates([order("ann", 3), order("ann", 1)], cutoff) == [:counted, :replaced]
}

test "a tie goes to the order that was filed later" {
  expect fates([order("ann", 5), order("ann", 5)], cutoff) == [:replaced, :counted]
}

test "an order received at the cutoff or after it replaces nothing" {
  expect fates([order("ann", 999), order("ann", each(1000, 1001, 9_999_999_999))], cutoff)
    == [:counted, :late]
}

test "only an order with a sender and a receipt time can count" {
  later = order("ann", 2)
  mails = [
    order("ann", 1),
    Mail { ..later, sender: none },
    Mail { ..later, received_at: none },
    Mail { ..later, is_order: false },
  ]

  expect fates(mails, cutoff) == [:counted, :no_sender, :no_receipt_time, :not_an_order]
}

expect fates([], cutoff).is_empty()

test "only counted orders add to a dish's count" {
  mails = [
    Mail { ..order("ann", 1), dishes: [0] },
    Mail { ..order("ann", 2), dishes: [1, 2] },
    Mail { ..order("bob", 3), dishes: [1] },
    Mail { ..order("bob", 1000), dishes: [3] },
  ]

  expect counts(mails, fates(mails, cutoff), 4) == [0, 2, 1, 0]
  expect by_sender(mails).values() == [[0, 1], [2, 3]]
}
