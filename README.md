# lunch-tally

lunch-tally is for a workplace kitchen that takes lunch orders by email until a cutoff each morning.
It reads the morning's mailbox and the day's menu, and prints a prep sheet that says how many of
each dish to cook and which orders the cook has to look at. An order may be plain text, HTML or a
forwarded form.

Each sender is counted once, for the last order that the server received before the cutoff. The Date
field is never read, since a sender's clock may be wrong.

## Printing the sheet
Build the program with `stet build`, and try the example:

    TZ=UTC tmp/main example/orders.mbox example/menu.txt --cutoff 10:30 --date 2027-01-06

The first file is the mailbox, in mbox format, and the second is the menu. The cutoff is in the
machine's time zone, and is today's if you leave out `--date`. The sheet begins:

    PREP SHEET for orders received before 10:30:00 UTC on Wed 6 Jan 2027
        0  Tomato soup
        2  Caesar salad
        1  Fish and chips
        1  Crème brûlée

    COULDN'T READ
      Dee Fox <dee@example.com>, #5 at 10:12:55: found no dish from the menu

    NOT ON THE MENU, OR NOT UNDERSTOOD
      Bob Roy <bob@example.com>
        #2 at 09:05:40, counted: Fish and chips
          > Lemon tart

`#5` is the fifth message in the mailbox. Below the counts are the messages that are *flagged*
because they couldn't be read, and then the lines that are *listed* because they weren't fully
understood. Check both before you cook. The sheet ends with ALL MAIL, which says what became of each
message, and shows its *other text*, such as a quote or a signature. That text is never counted.

The command exits with 0 once it has printed a sheet, even if some orders couldn't be read. It exits
with 2 if an option or a file is wrong, and with 3 if the sheet couldn't be written.

## Writing the menu
The menu has one dish on each line. Blank lines are skipped, and `#` begins a comment line. A dish
may have short names after an "=", with commas between them:

    Tomato soup = soup
    Caesar salad = salad, caesar
    Chicken curry = curry

A short name stands for its dish in any message or ruling, so "The curry please" is counted. The
longest name wins, whether it's full or short, and nothing more is guessed. So "Lamb curry",
"curries" and misspellings are listed, and not counted. The counts, and the dishes beside each
message, give only full names.

Choose short names that only ever mean the dish. With "lunch" as one, "Thanks for lunch" is an
order, and with "1" as one, "Curry, 1 please" orders two dishes.

There's no sheet if the menu has no dishes, or if a line has a second "=", an empty name, or a name
that's already on that line or an earlier one. The error gives the first wrong line's number.

## Correcting the sheet
Where a message was misread, or couldn't be read, the cook can say what it is in a file of
*rulings*, and run the command again with `--rulings FILE`. The file has one ruling on each line, in
any order. It may have blank lines, but no comments.

    #2 at 09:05:00 is Chicken curry
    #4 at 09:20:00 is 2 x Tomato soup + Caesar salad
    #5 at 09:30:00 is nothing
    #1 at 16:00:00 on 5 Jan 2027 is not an order

Name the message exactly as the sheet does. Each dish is a full or short name from the menu, with 1
to 99 portions. "nothing" cancels the sender's earlier order, while "not an order" lets it stand. A
ruling overrides however the message was read, even if it's damaged or an automatic reply. It never
changes the sender or the receipt time, so a ruled message may still be late or replaced.

With `--rulings example/rulings.txt`, the example's sheet has these rows:

        1  Tomato soup (2 portions)
        3  Caesar salad

    RULINGS
      Dee Fox <dee@example.com>, #5 at 10:12:55, counted: 2 x Tomato soup + Caesar salad (ruled); read as: no dish

A count is still of orders, and its portions follow if they add up to more. If a ruling is wrong,
there's no sheet, and the error gives the first wrong line's number.

## What's proved
Once the orders have been read, the way that they're tallied and printed is proved. Working out
which dishes a sender asked for is only tested, and has the limits that are given below. The proofs
don't rule out a crash.

**The tally.** These hold for whatever was read from each message (its sender, its receipt time, its
dishes and whether it's an order), and for any ruling on it.
- An order is counted exactly when it's its sender's last one received before the cutoff.
- Nobody is counted twice, and everyone who ordered on time has a counted order.
- A message is late exactly when it has a sender and was received at the cutoff or after it. It's
  replaced exactly when it's an on-time order and a later one of its sender's is counted. All the
  rest are "not counted": they have no sender or no receipt time, or aren't orders.
- A late message makes no difference to what becomes of the others.
- No ruling gets a late order counted, or anyone counted twice. A ruling on someone else's message
  makes no difference to what becomes of mine.

**The printed sheet.** These hold for the same, and for the lines that were kept for the cook.
- Each dish has one row of the counts, with the number of counted orders for it beside its name.
  Their portions follow just when they add up to more.
- Every message is printed under its sender's address, or "(unknown sender)", with its number, what
  became of it and its other text.
- Every line that was listed as not understood is printed below its own message, under its sender,
  even if the order was late or replaced.
- A message is under COULDN'T READ if it has no sender or receipt time. So is one with no ruling
  that has no dish, is damaged, or isn't an order.
- With a file of rulings, RULINGS has one row for each ruled message, in the mailbox's order, with
  its sender, its number and what became of it.
- No row has an ASCII line break or escape in it. A row with no control character or the like is
  printed as it is. Such a character is replaced, but it isn't proved that the rest of its row
  is kept.
- The command's sheet is made from all the messages that it read. Once it has made one, it exits
  with 0 only if that was written.

**Rulings.** These hold for any text in the file of rulings.
- If there's a sheet, every line that isn't blank has put its ruling on the message that the sheet
  calls by that name. No other message is changed, and nor is anything else about that one.
- A ruling's dishes are on the menu, and none is there twice.

**The menu.** These hold for the names that were found on each line, and their words.
- If the menu is accepted, each line that isn't blank or a comment is one dish, under its full name.
  Every name on that line means that dish and no other, and there are no other names.
- Looking up a dish in a line finds only a whole name, and the longest one that begins at that word.

**Reading.** These hold for the messages that were found in the file, and the lines of text that
were found in each.
- Every message goes on to the sheet, except perhaps a first one that has no Received field.
- Telling a sender's own lines from quotes and other text loses no line that has a word.
- A line or a subject is kept for the sheet if it has an unknown word, which is one that isn't part
  of a dish's name or of a known phrase, such as "please".
- Each dish that was found in a line is among its message's dishes, or else the line is kept for the
  sheet. The one exception is a line that has a word for no or an empty box, no unknown word, and no
  tick or word for yes. That such a line does no more than decline its dish is only tested.
- A line in which a dish and an unfilled blank were found is kept, and gives no dish. Finding the
  blanks, and whether they're filled, is only tested.
- A subject in which the server's tag was found is kept whole. An attachment that was found
  unreadable is named.
- Dishes are read only from the subject, from lines taken as the sender's own, and from forwarded
  forms. None is read from a line that was recognized as a quote. The sender's own lines include a
  signature, unless it comes after `--`.
- No message has a dish twice, whichever names it uses for it.
- A message that was found to be damaged is marked so, and has no dishes. One that was found to be
  an automatic reply isn't an order.

## What's only tested
Tests, and not proofs, check that the files are read and the cutoff is worked out, and that the
mailbox is split so that no message runs into another. They also check how each message's sender,
receipt time, attachments and damage are found, and whether it's an automatic reply.

Getting the lines out of a message is only tested. That covers decoding, HTML, attached messages,
and which lines of another version are new. So the promise that a dish which isn't on the menu is
always listed is proved from those lines on, and is only tested before them.

Which dishes a message asks for, and whether it's an order at all, is only tested. That covers how a
line is split into words, which phrases are known, and the rules on quotes, thanks, signatures,
contact cards, the server's tag, other languages and forms. Tests also check that a dish which is
named twice is still counted, and that the line which repeats it is listed.

It's only tested that a good menu or a good file of rulings is accepted, and that an error names the
right line. The same goes for how a line of the menu is cut into names, that one which repeats its
own name is refused, and which dishes and portions a ruling's words mean.

On the sheet, the names, times and dishes beside each message are only tested, as is the order of
the messages. Tests also check that none is printed twice in ALL MAIL, and that a ruled message
leaves COULDN'T READ.

The whole command is compared with a plain model on generated mailboxes, which have plain, encoded
and HTML text, versions that disagree, forwarded forms, attachments, automatic replies and damaged
mail, with and without rulings and short names. It's also run on messages that are cut or scrambled
at random, on very large ones, on 90,000 small ones, with and without a ruling on each, and with a
menu of 1,000 short names.

## Limits
### The mailbox
- The server must write `>From ` for any line of a body that begins `From `, since a message ends at
  the next separator line, whatever its Content-Length says. Dovecot and Mutt may not. There a
  sender could type a separator line and a forged header, and so order after the cutoff, or replace
  or cancel someone else's order.
- From isn't authenticated, so anyone can replace or cancel a colleague's order.
- An order from an earlier day is counted again if it's still in the mailbox. Only the date beside
  it shows that.
- A plain message that's cut short looks whole, so "Fish and chips" may be read as "Fish". If it's
  cut in the middle of a line and the next message is appended, both are read as the first sender's.
- A message with no receipt time is named by its number alone, so an old ruling can match it. Such a
  message is never counted.

### Mistakes that come with no warning
Nothing is flagged or listed for these, though the lost text may be among the other text.
- A struck-out dish just after a ticked HTML checkbox is counted. So is one that's struck out in
  plain text, whether by dashes, as in "--Soup--", or by Unicode's overlay (U+0336).
- Dashes and three dots aren't blanks, so "Soup ----" is counted. So is "___ Soup ___", since a
  blank on each side of a dish is taken as filled.
- A form needs each answer and each blank on its dish's own line, as text or an HTML control. Boxes
  that are pictures aren't seen. A form's heading is counted if it's a dish's full name, or has
  another known word, as "Soup please" has.
- A dish's name orders it even in passing, as in "Thanks for the curry!", "Hi Caesar," and "Curry
  please. Thanks, Caesar". So does a line of a signature that has no unknown word, such as "Curry".
- A line that begins "On", just above a line such as "Ann Lee wrote:", is only other text. So "On
  the side, a salad" is lost there.
- A line that's indented in HTML by a `<blockquote>`, as Gmail's indent button does it, is a quote
  even in a new message.
- A dish in the subject is only other text when the body has an order too. So is "CANCEL" there.
- An attached text file is read as the order, so "Thanks" with the menu attached orders every dish.
- Someone who forwards forms for two colleagues has only the last counted. The first is just shown
  as replaced.

### Mistakes that are listed or flagged
The cook sees each of these, but the count is wrong until there's a ruling.

**A lunch may be canceled.** A later message replaces all of an earlier order, even if it only says
"Also a salad". It does so even if it can't be understood, since it may ask for something that isn't
on the menu. So a question such as "Is the curry hot?" cancels an order. Thanks do too if:
- The sign-off isn't exactly as From gives the name, as with "Annie", `*Ann Lee*`, "Thanks Ann 🙂",
  or "Ann Lee" from "Lee, Ann". Its signature is then read as part of the order too.
- They have an unknown word or symbol outside a signature, such as "❤️", an inline PGP signature or
  "Sent via the Samsung Galaxy S22". A server's banner and the text of a Gmail reaction are read as
  the sender's own words too.
- Their signature has a dish's name of several words, as "Fish and Chips Division" may.
- Their quote is introduced in an unknown way, such as "Quoting Ann Lee:" or "Am … schrieb Ann
  Lee:". "… wrote:" and "Forwarded message" are only known in English, as are an order's own words.
- They come with a logo that has only a Content-ID, a winmail.dat, a PGP public key, or a contact
  card that's sent as text/directory. With no sign-off, even a picture in the quote is enough.

**A change may be missed,** so that the earlier order stands:
- "Pizza instead", "Cancel" or "Soup, no croutons" decides nothing below the sign-off. Someone whose
  first name is Caesar has to write "Caesar please".
- "Desk: 4B, curry instead please" is taken for a form's field, and is only other text.
- "Sorry, I'm ill today" has only known words. It's flagged as not an order, but its text is nowhere
  on the sheet.

**A dish may be counted that isn't wanted:**
- A dish counts despite unknown words that are parted from it. "Soup: N", "Soup: Not selected",
  "Soup: minestrone", "Curry, lamb" and "I'm allergic to nuts and fish" each count one. "Ham and
  cheese sandwich" counts as a cheese sandwich if only that is on the menu.
- Each line is read by itself, and only format=flowed lines are joined. So a dish is counted on the
  line after "Allergies:" or "I don't want the", and a wrapped "Fish and chips" is read as "Fish".
  "Soup please" with "Actually, curry instead" below it counts both.
- "Soup: no   Curry: yes", on one line, counts just the soup.
- An empty cell isn't a blank if its row has something else that may be taken for the answer, as
  "| Soup | £3 | |" has. That doesn't apply under Yes and No, but those columns are only followed in
  HTML and in English.
- A dish that has a description on a second line of its HTML cell is counted, even if the box after
  it is unticked.
- A bare number that touches a blank fills it, even if it's a price, as in "Soup 3___".
- An unmarked quote under a header that isn't known is read as the sender's own words. A subject
  with an unknown prefix may be read as the order.
- Forwarding the kitchen's menu with the note "The lamb please" counts every dish in it.

**A dish that's wanted may not be counted:**
- Declining one thing drops the other dishes on its line. So "Main: curry, Dessert: none" and "Curry
  please. Dessert? No thanks" count nothing, and are flagged.
- The subject "Chicken curry" with the body "No rice please" counts nothing.
- Any unfilled blank keeps its whole line from being counted, even one that's for a remark. That
  includes "Soup please....", "Soup ___ x", and an HTML row that ends in an empty cell for notes.
- A filled-in field isn't counted if its label is a dish's name, as in "Soup: Tomato soup", since it
  may be a form's blank row.
- Free text in an HTML row isn't counted if only an empty layout cell comes before it.
- If a table with Yes and No columns has a cell that spans rows, no row is counted from there on.
- On a menu whose lines are numbered, "1. Tomato soup" isn't counted even when it's typed exactly.
- An attachment that isn't text, HTML or a message, such as a PDF, is named and not read. So is a
  message that's attached in Base64.
- A forward that has In-Reply-To, and whose prefix is unknown or was removed, is read as a reply
  unless it has a "Forwarded message" line.

Text that's outside the parts of an undamaged message isn't read at all.

## Working on the program
NOTES.md has the rules that must always hold, and the details of how an order's words are read.
`stet prove --thorough` checks the proofs, and `stet test --thorough --scripts` runs all the tests.

src/main.stet reads the files, and src/inbox.stet reads each message in four steps:
1. body.stet gets the lines out of its parts, and html_text.stet turns HTML into lines.
2. passages.stet tells the sender's own lines from quotes and forwarded forms.
3. order_line.stet finds the dishes in a line, and form_rows.stet says if it's an unchosen row.
4. signatures.stet says which of those lines are a signature's.

Then rulings.stet applies the cook's rulings, tally.stet decides which orders count, and sheet.stet
prints them.

The tests have a file for each rule, such as quotes.tests. Those in src/inbox_tests/ read single
messages, and those in src/command_tests/ run the whole command. The scripts in test/ run the built
program on very large inputs.
