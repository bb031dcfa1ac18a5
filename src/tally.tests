import ./mail { Ruling, Serving }

const cutoff = Moment.from_seconds(1000)

fn order(sender: Str, second: Int) -> Mail {
  Mail { sender, received_at: Moment.from_seconds(second) }
}

test "the last order received counts, wherever it is in the file" {
  expect fates([order("ann", 1), order("bob", 2), order("ann", 3)], cutoff)
    == [:replaced, :counted, :counted]
  expect fates([order("ann", 3), order("ann", 1)], cutoff) == [:counted, :replaced]
}

test "a tie goes to the order that was filed later" {
  expect fates([order("ann", 5), order("ann", 5)], cutoff) == [:replaced, :counted]
}

test "an order received at the cutoff or after it replaces nothing" {
  expect fates([order("ann", 999), order("ann", each(1000, 1001, 9_999_999_999))], cutoff)
    == [:counted, :late]
}

test "only an order with a sender and a receipt time can count" {
  later = order("ann", 2)
  mails = [
    order("ann", 1),
    Mail { ..later, sender: none },
    Mail { ..later, received_at: none },
    Mail { ..later, is_order: false },
  ]

  expect fates(mails, cutoff) == [:counted, :no_sender, :no_receipt_time, :not_an_order]
}

expect fates([], cutoff).is_empty()

test "only counted orders add to a dish's count" {
  mails = [
    Mail { ..order("ann", 1), dishes: [0] },
    Mail { ..order("ann", 2), dishes: [1, 2] },
    Mail { ..order("bob", 3), dishes: [1] },
    Mail { ..order("bob", 1000), dishes: [3] },
  ]

  expect counts(mails, fates(mails, cutoff), 4) == [0, 2, 1, 0]
  expect by_sender(mails).values() == [[0, 1], [2, 3]]
}

test "a ruling decides whether a message replaces an earlier order" {
  later = Mail { ..order("ann", 2), is_order: each(true, false) }
  expect fates([order("ann", 1), Mail { ..later, ruling: :order([]) }], cutoff)
    == [:replaced, :counted]
  expect fates([order("ann", 1), Mail { ..later, ruling: :not_an_order }], cutoff)
    == [:counted, :not_an_order]
}

test "a ruling doesn't make up for lateness, or for a missing sender or time" {
  ruled = Mail { ..order("ann", 1000), ruling: each(Ruling.order([]), Ruling.not_an_order) }
  mails = [
    order("ann", 1),
    ruled,
    Mail { ..ruled, sender: none },
    Mail { ..ruled, received_at: none },
  ]
  expect fates(mails, cutoff) == [:counted, :late, :no_sender, :no_receipt_time]
}

test "a ruling's dishes are counted in place of those that were read, with their portions" {
  three = Ruling.order([Serving { dish: 1, portions: 3 }])
  mails = [
    Mail { ..order("ann", 1), ruling: three },
    Mail { ..order("ann", 2), dishes: [0], ruling: three },
    Mail { ..order("bob", 3), dishes: [1, 2] },
    Mail { ..order("bob", 1000), ruling: three },
  ]

  all_fates = fates(mails, cutoff)
  expect counts(mails, all_fates, 3) == [0, 2, 1]
  expect List.filled_by(3, dish => portions(mails, all_fates, dish)) == [0, 4, 1]
}
