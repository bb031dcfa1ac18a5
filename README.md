# lunch-tally

Prints a kitchen's prep sheet from a mailbox of emailed lunch orders, which may be plain text, HTML
or forwarded forms. Each sender is counted once, for the last order that the server received before
the cutoff. The Date field is never read.

Build it with `stet build`, and try the example:

    TZ=UTC tmp/main example/orders.mbox example/menu.txt --cutoff 10:30 --date 2027-01-06

The mailbox is an mbox file. The menu has one dish on each line, and `#` begins a comment line. The
cutoff is in the machine's time zone, and is today's if you leave out `--date`. The sheet begins:

    PREP SHEET for orders received before 10:30:00 UTC on Wed 6 Jan 2027
        0  Tomato soup
        2  Caesar salad
        1  Fish and chips
        1  Crème brûlée

    COULDN'T READ
      Dee Fox <dee@example.com>, #5 at 10:12:55: found no dish from the menu

    NOT ON THE MENU, OR NOT UNDERSTOOD
      Bob Roy <bob@example.com>
        #2 at 09:05:40, counted: Fish and chips
          > Lemon tart

`#5` is the fifth message in the mailbox. The sheet ends with all the mail, by sender, and what
became of each message. NOTES.md says how an order's words are read.

It exits with 0 once it has printed a sheet, even if some orders couldn't be read, with 2 if an
option or a file is wrong, and with 3 if the sheet couldn't be written.

## Signatures
A job title can't be told from a dish, so signatures are found by one rule. A sign-off is a line,
outside any quote or forwarded form, with only the sender's full or first name as From gives it,
perhaps after thanks or a greeting ("Thanks, Ann"). The signature runs from there to a forwarded
message, or else to the end.

A line of it that names no dish from the menu decides nothing. It doesn't make the message an order,
keep the subject from being the order, or overrule a forwarded form. Nor does a picture that's
marked inline, such as a logo, in a message that has a sign-off. Both are still listed as not
understood. A line that does name a dish from the menu is read like any other.

The rule has its limits:
- "Pizza instead" or "Cancel" typed below the sign-off is listed, but an earlier order stands.
- A signature with no such sign-off, as under a nickname, is read as part of the order, so it can
  replace an earlier one. A signature after `--` is always set aside.

## What's proved
Given the sender, receipt time and dishes that were read from each message, and whether it's an
order (src/tally.stet):
- An order is counted exactly when it's its sender's last one received before the cutoff.
- Nobody is counted twice, and everyone who ordered on time has a counted order.
- A late message is never counted, and makes no difference to which of the others are.
- Each dish's count is the number of counted orders that have that dish.
- Grouping by sender puts every message under its own sender, and under no other.

## What's only tested
Reading the mail, matching dishes, working out the cutoff and printing the sheet. That includes the
rules that a dish that isn't on the menu is always listed, and that an unreadable message is too.
Telling a sender's own words from quotes and signatures is tested on generated mail.
The whole command is compared with a plain model on generated mailboxes, and run on 90,000 messages.
