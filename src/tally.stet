// Decides which orders count, and adds them up.
import ./mail { Mail, differ_only_in_rulings }

// What became of one message.
pub type Fate = counted | replaced | late | no_sender | no_receipt_time | not_an_order

spec fn is_on_time_order(mail: Mail, cutoff: Moment) -> Bool {
  mail.is_taken_as_order()
    and mail.sender is not none
    and mail.received_at is some(at)
    and at < cutoff
}

// Stamps only have seconds, so a tie goes to the message that the server filed later.
spec fn came_after(mails: [Mail], later: Int, earlier: Int) -> Bool {
  mails.get(later)?.received_at is some(a)
    and mails.get(earlier)?.received_at is some(b)
    and (a > b or (a == b and later > earlier))
}

pub spec fn is_last_on_time(mails: [Mail], cutoff: Moment, i: Int) -> Bool {
  0 <= i < mails.size and is_on_time_order(mails[i], cutoff) and every j in 0..mails.size {
    if is_on_time_order(mails[j], cutoff) and mails[j].sender == mails[i].sender {
      not came_after(mails, j, i)
    }
  }
}

// Whether `fate` is true of message i. Exactly one is, since each rules out the others.
pub spec fn has_fate(mails: [Mail], cutoff: Moment, i: Int, fate: Fate) -> Bool {
  mail = mails.get(i) else return false
  match fate {
    :counted => is_last_on_time(mails, cutoff, i)
    :replaced => is_on_time_order(mail, cutoff) and not is_last_on_time(mails, cutoff, i)
    :late => mail.sender is not none and mail.received_at is some(at) and at >= cutoff
    :no_sender => mail.sender is none
    :no_receipt_time => mail.sender is not none and mail.received_at is none
    :not_an_order => mail.sender is not none
      and mail.received_at is some(at)
      and at < cutoff
      and not mail.is_taken_as_order()
  }
}

// Returns why a message is out of the running, or none if it's an order that came on time.
fn exclusion(mail: Mail, cutoff: Moment) -> Fate? {
  if mail.sender is none { return :no_sender }
  received_at = mail.received_at else return :no_receipt_time
  if received_at >= cutoff { return :late }
  if not mail.is_taken_as_order() { return :not_an_order }
  none
}

// Returns the receipt time and the position of each sender's last on-time order.
fn last_orders(mails: [Mail], cutoff: Moment) -> Map<Text, (Moment, Size)> {
  claim names_orders(result, mails, cutoff, mails.size)
  claim misses_none(result, mails, cutoff, mails.size)

  var last = Map<Text, (Moment, Size)>()
  for i, mail in mails {
    invariant names_orders(last, mails, cutoff, i)
    invariant misses_none(last, mails, cutoff, i)

    if exclusion(mail, cutoff) is not none { continue }
    (some(sender), some(at)) = (mail.sender, mail.received_at) else panic("it wasn't excluded")
    if last.get(sender) is some((latest, _)) and latest > at { continue }
    last[sender] = (at, i)
  }

  last
}

// Each entry is an on-time order of that sender's, among the first `done` messages.
spec fn names_orders(
  last: Map<Text, (Moment, Size)>,
  mails: [Mail],
  cutoff: Moment,
  done: Int,
) -> Bool {
  every sender, entry in last {
    entry.1 < done
      and entry.1 < mails.size
      and is_on_time_order(mails[entry.1], cutoff)
      and mails[entry.1].sender == sender
      and mails[entry.1].received_at == entry.0
  }
}

// No on-time order among the first `done` messages came after its sender's entry.
spec fn misses_none(
  last: Map<Text, (Moment, Size)>,
  mails: [Mail],
  cutoff: Moment,
  done: Int,
) -> Bool {
  every j in 0..min(done, mails.size) {
    if is_on_time_order(mails[j], cutoff) and mails[j].sender is some(sender) {
      last.get(sender) is some(entry) and not came_after(mails, j, entry.1)
    }
  }
}

// Returns the fate of each message, in the same order.
pub fn fates(mails: [Mail], cutoff: Moment) -> List<Fate> {
  claim result.size == mails.size
  claim every i in 0..mails.size { (result[i] == :counted) == is_last_on_time(mails, cutoff, i) }
  claim every i in 0..mails.size {
    every fate: Fate { (result[i] == fate) == has_fate(mails, cutoff, i, fate) }
  }

  // No order is called replaced unless a later one of its sender's is counted in its place.
  claim every i in 0..mails.size {
    if result[i] == :replaced {
      any j in 0..mails.size {
        result[j] == :counted and mails[j].sender == mails[i].sender and came_after(mails, j, i)
      }
    }
  }

  // Nothing late is counted, whatever the cook has ruled.
  claim every i in 0..mails.size {
    if result[i] == :counted { mails[i].received_at is some(at) and at < cutoff }
  }

  // Nobody is counted twice.
  claim every i in 0..mails.size {
    every j in 0..i {
      if result[i] == :counted and result[j] == :counted { mails[i].sender != mails[j].sender }
    }
  }

  // Nobody who ordered on time is left out.
  claim every i in 0..mails.size {
    if is_on_time_order(mails[i], cutoff) {
      any j in 0..mails.size { result[j] == :counted and mails[j].sender == mails[i].sender }
    }
  }

  last = last_orders(mails, cutoff)
  var all = List<Fate>()
  for i, mail in mails {
    invariant every k in 0..i { has_fate(mails, cutoff, k, all[k]) }

    is_last =
      mail.sender is some(sender) and last.get(sender) is some((_, position)) and position == i
    all.push(exclusion(mail, cutoff) else if is_last { :counted } else { :replaced })
  }

  all
}

// A late message, wherever it's filed, makes no difference to what becomes of the others.
pub proof fn late_mail_changes_nothing(without: [Mail], mails: [Mail], late: Size, cutoff: Moment) {
  require mails.size == without.size + 1, late < mails.size
  require mails[late].received_at is some(at) and at >= cutoff
  require every i in 0..without.size { without[i] == mails[skipping(late, i)] }

  claim fates(mails, cutoff)[late] != :counted
  claim every i in 0..without.size {
    fates(without, cutoff)[i] == fates(mails, cutoff)[skipping(late, i)]
  }

  prove every j in 0..mails.size {
    if j > late {
      mails[j] == without[j - 1]
    } else if j < late {
      mails[j] == without[j]
    } else {
      true
    }
  }
}

spec fn skipping(gap: Int, i: Int) -> Int {
  if i < gap { i } else { i + 1 }
}

// However the cook rules on other people's messages, the same becomes of each of mine.
pub proof fn others_rulings_change_nothing(
  before: [Mail],
  after: [Mail],
  me: Text,
  cutoff: Moment,
) {
  require differ_only_in_rulings(before, after)
  require every i in 0..before.size {
    if before[i].sender == me { after[i].ruling == before[i].ruling }
  }

  claim every i in 0..before.size {
    if before[i].sender == me {
      after[i] == before[i] and fates(after, cutoff)[i] == fates(before, cutoff)[i]
    }
  }
}

// Returns how many counted orders there are for each dish on the menu.
pub fn counts(mails: [Mail], all_fates: [Fate], menu_size: Size) -> List<Int> {
  require all_fates.size == mails.size
  claim result.size == menu_size
  claim every dish in 0..menu_size {
    result[dish] == range_list(0, mails.size)
      .count(i => all_fates[i] == :counted and mails[i].portions_of(dish) is not none)
  }

  var totals = List<Int>()
  for dish in 0..menu_size {
    var total = 0
    for i, mail in mails {
      if all_fates[i] == :counted and mail.portions_of(dish) is not none { total += 1 }
    }

    totals.push(total)
  }

  totals
}

// Returns how many portions of a dish the counted orders add up to.
pub fn portions(mails: [Mail], all_fates: [Fate], dish: Size) -> Int {
  require all_fates.size == mails.size
  claim result == range_list(0, mails.size).sum(i => {
    if all_fates[i] == :counted and mails[i].portions_of(dish) is some(wanted) { wanted } else { 0 }
  })

  var total = 0
  for i, mail in mails {
    if all_fates[i] == :counted and mail.portions_of(dish) is some(wanted) { total += wanted }
  }

  total
}

// Returns the positions of each sender's messages.
pub fn by_sender(mails: [Mail]) -> Map<Text?, List<Size>> {
  claim every i in 0..mails.size { result.get(mails[i].sender) is some(own) and own.has(i) }
  claim every sender, own in result {
    every i in own { i < mails.size and mails[i].sender == sender }
  }

  var groups = Map<Text?, List<Size>>()
  for i, mail in mails { groups.get_or_insert(mail.sender, []).push(i) }
  groups
}
