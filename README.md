# lunch-tally

Prints a kitchen's prep sheet from a mailbox of emailed lunch orders, which may be plain text, HTML
or forwarded forms. Each sender is counted once, for the last order that the server received before
the cutoff. The Date field is never read.

Build it with `stet build`, and try the example:

    TZ=UTC tmp/main example/orders.mbox example/menu.txt --cutoff 10:30 --date 2027-01-06

The mailbox is an mbox file. The menu has one dish on each line, and `#` begins a comment line. The
cutoff is in the machine's time zone, and is today's if you leave out `--date`. The sheet begins:

    PREP SHEET for orders received before 10:30:00 UTC on Wed 6 Jan 2027
        0  Tomato soup
        2  Caesar salad
        1  Fish and chips
        1  Crème brûlée

    COULDN'T READ
      Dee Fox <dee@example.com>, #5 at 10:12:55: found no dish from the menu

    NOT ON THE MENU, OR NOT UNDERSTOOD
      Bob Roy <bob@example.com>
        #2 at 09:05:40, counted: Fish and chips
          > Lemon tart

`#5` is the fifth message in the mailbox. The sheet ends with all the mail, by sender, and what
became of each message. NOTES.md says how an order's words are read.

It exits with 0 once it has printed a sheet, even if some orders couldn't be read, with 2 if an
option or a file is wrong, and with 3 if the sheet couldn't be written.

## Short names
A line of the menu may give short names after an "=", with commas between them:

    Tomato soup = soup
    Caesar salad = salad, caesar
    Chicken curry = curry

A short name stands for its dish in any message or ruling, so "The curry please" is counted. The
longest name wins, and nothing more is guessed: "Lamb curry" and "curries" are listed, and not
counted. The counts, and the dishes beside each message, give only full names.

If a line has a second "=", an empty name or a name that's already taken, there's no sheet, and the
error gives the line's number.

A short name is read wherever the full one would be, so choose words that only mean the dish. With
"lunch" as one, "Thanks for lunch" is an order. The exceptions are a form's headings and a sender's
signature, which are described below.

## Rulings
Where a message was misread, or couldn't be read, the cook can say what it is in a file, and run the
command again with `--rulings FILE`. The file has one ruling on each line, in any order. It may have
blank lines, but no comments.

    #2 at 09:05:00 is Chicken curry
    #4 at 09:20:00 is 2 x Tomato soup + Caesar salad
    #5 at 09:30:00 is nothing
    #1 at 16:00:00 on 5 Jan 2027 is not an order

Name the message exactly as the sheet does. Each dish is a full or short name from the menu, with 1
to 99 portions. "nothing" cancels the sender's earlier order, while "not an order" lets it stand. A
ruling never changes the sender or the receipt time, so a ruled message may still be late or
replaced.

With `--rulings example/rulings.txt`, the example's sheet has these rows:

        1  Tomato soup (2 portions)
        3  Caesar salad

    RULINGS
      Dee Fox <dee@example.com>, #5 at 10:12:55, counted: 2 x Tomato soup + Caesar salad (ruled); read as: no dish

If a line is wrong, there's no sheet, and the error gives its number. A message with no receipt time
is named by its number alone, so an old ruling can match it. Such a message is never counted.

## The mailbox
The server that writes the mailbox must put `>From ` for any line of a body that begins `From `.
A message ends at the next separator line, and its Content-Length field makes no difference.

So don't use a mailbox that relies on Content-Length in place of that quoting, as Dovecot's and
Mutt's may. There a sender could type a separator line in their body, and what followed would be
read as another message, with any From and Received that they chose. They could order after the
cutoff, or replace or cancel someone else's order.

## Forms
A line with a dish and an unfilled blank is listed, and counts for no dish. A blank is underscores,
four or more dots, empty braces, or an empty HTML input, text area or drop-down. It's filled if a
tick or a number touches it, as in "Soup ___x", or it's on both sides of the answer, as in
"Main: __Soup__". A row that only declines its dish, such as "[ ] Soup", is passed over.

A row that offers both answers, such as "Soup: yes _x_ no ___" or "Soup [x] [ ]", is listed and
counts for no dish, whichever is marked. So is a short name that's alone on its line, above that
dish's blank or unticked row in the same text, since it's a heading.

HTML forms may also have Yes and No columns, drop-downs beside their dishes, and Word's boxes in
Wingdings.

These rules have their limits:
- A form needs each answer and each blank on its dish's own line, as text or an HTML control. Boxes
  that are pictures, and striking out in plain text by dashes, aren't seen.
- Any unfilled blank keeps its whole line from being counted, even one that's for a remark. "Soup
  please...." and "Soup ___ x" are listed too.
- Dashes and three dots aren't blanks, so "Soup ----" is counted. A bare number that touches a blank
  fills it, even if it's a price. A blank on each side of a dish is taken as filled.
- An empty cell isn't a blank if its row has something else, such as a price, which may be taken for
  the answer. That doesn't apply under Yes and No.
- Yes and No columns are only followed in HTML and in English. If such a table has a cell that spans
  rows, its rows are listed from there on, and not counted.
- A heading is still an order if it's the dish's full name, or has any other word.

## Replies and forwards
A reply's quote is never counted, while a forwarded form is. They're told apart by the subject's
prefix, whose colon may be full-width, or else by In-Reply-To. A quote that isn't marked by `>` is
found by its header's sender and date, in any of these languages:

| Language | Reply | Forward | Sender | Date |
|-|-|-|-|-|
| English | Re | Fw, Fwd | From | Sent, Date |
| Chinese (simplified) | 回复, 答复 | 转发 | 发件人 | 发送时间, 日期 |
| Danish, Norwegian | SV | | Fra | Sendt, Dato |
| Dutch | Antw | Doorst | Van | Verzonden, Datum |
| French | Re | TR | De | Envoyé, Date |
| German | AW | WG | Von | Gesendet, Datum |
| Italian | R | I | Da | Inviato, Data |
| Polish | Odp | PD | Od | Wysłano, Wysłane, Data |
| Portuguese | RES | ENC | De | Enviado, Enviado em, Enviada em, Data |
| Spanish | Re | RV | De | Enviado, Enviado el, Fecha |
| Swedish | SV | | Från | Skickat, Datum |

GroupWise's header, `>>> Ann Lee <ann@example.com> 1/6/2027 9:00 AM >>>`, is known if it's on one
line. "… wrote:" and "Forwarded message" are only known in English, as are an order's own words.

Under any other header, an unmarked quote is read as the sender's own words, so its dishes are
counted. A subject with any other prefix may be read as the order. A forward that has In-Reply-To,
and whose prefix is unknown or was removed, is read as a reply unless it has a "Forwarded message"
line.

## Signatures
A job title can't be told from a dish, so signatures are found by one rule. A sign-off is a line,
outside any quote or forwarded form, with only the sender's full or first name as From gives it,
perhaps after thanks or a greeting ("Thanks, Ann"). The signature runs from there to a forwarded
message, or else to the end.

A line of it that names no dish from the menu decides nothing. It doesn't make the message an order,
keep the subject from being the order, or overrule a forwarded form. Nor does a picture that's
marked inline, such as a logo, in a message that has a sign-off. Both are still listed as not
understood.

The same goes for a line that has an unknown word and names dishes only by one-word names, such as
"Fish and Wildlife Division" or "tim.curry@example.com". It also goes for a sign-off that names a
dish, such as "Thanks, Tim Curry". Any other line that names a dish is read as usual.

The rule has its limits:
- "Pizza instead", "Cancel" or "Soup, no croutons" typed below the sign-off is listed, but an
  earlier order stands. Someone whose first name is Caesar has to write "Caesar please".
- A line of a signature still decides if it has a name of several words, as "Fish and Chips
  Division" may, or if it has no unknown word, as "Curry" alone hasn't.
- A signature with no such sign-off, as under a nickname, is read as part of the order, so it can
  replace an earlier one. A signature after `--` is always set aside.

## Other limits
- A later message that can't be understood still replaces an order, and is flagged, since it may ask
  for something that isn't on the menu.
- A banner that a server adds is read as the sender's own words.
- Only format=flowed lines are joined.
- Text outside an undamaged message's parts isn't read.

## What's proved
The proofs mostly cover how orders are tallied and printed once they've been read. Working out which
dishes a sender asked for is only tested. The proofs don't rule out a crash, either.

**The tally** (src/tally.stet), given what was read from each message (its sender, its receipt time,
its dishes and whether it's an order) and the cook's ruling on it, if any:
- An order is counted exactly when it's its sender's last one received before the cutoff.
- Nobody is counted twice, and everyone who ordered on time has a counted order.
- A message is late exactly when it has a sender and was received at the cutoff or after it. It's
  replaced exactly when it's an on-time order and a later one of its sender's is counted. All the
  rest are "not counted": they have no sender or no receipt time, or aren't orders.
- A late message makes no difference to what becomes of the others.
- No ruling gets a late order counted, or anyone counted twice. A ruling on someone else's message
  makes no difference to what becomes of mine.

**The printed sheet** (src/sheet.stet), given the same, and the lines that were kept for the cook:
- Each dish has one row of the counts, with the number of counted orders for it beside its name.
  Their portions follow just when they add up to more.
- Every message is printed under its sender's address, or "(unknown sender)", with its number, what
  became of it and its other text.
- Every line that was listed as not understood is printed below its own message, under its sender,
  even if the order was late or replaced.
- A message is under COULDN'T READ if it has no sender or receipt time. So is one with no ruling
  that has no dish, is damaged, or isn't an order.
- With a file of rulings, RULINGS has one row for each ruled message, in the mailbox's order, with
  its sender, its number and what became of it.
- No row has an ASCII line break or escape in it. A row with no control character or the like is
  printed as it is. Such a character is replaced, but it isn't proved that the rest of its row
  is kept.
- The command's sheet is made from all the messages that it read. Once it has made one, it exits
  with 0 only if that was written.

**Rulings** (src/rulings.stet and src/ruling_text.stet), given the file's text:
- If there's a sheet, every line that isn't blank has put its ruling on the message that the sheet
  calls by that name. No other message is changed, and nor is anything else about that one.
- A ruling's dishes are on the menu, and none is there twice.

**The menu** (src/menu.stet), given the names that were found on each line, and their words:
- If the menu is accepted, each line that isn't blank or a comment is one dish, under its full name.
  Every name on that line means that dish and no other, and there are no other names.
- Looking up a dish in a line finds only a whole name, and the longest one that begins at that word.

**Reading** (src/inbox.stet, src/passages.stet, src/order_line.stet and src/menu.stet), given the
messages that were found in the file, and the lines of text that were found in each:
- Every message goes on to the sheet, except perhaps a first one that has no Received field.
- Telling a sender's own lines from quotes and other text loses no line that has a word.
- A line or a subject is kept for the sheet if it has an unknown word, which is one that isn't part
  of a dish's name or of a known phrase, such as "please".
- Each dish that was found in a line is among its message's dishes, or else the line is kept for the
  sheet. The one exception is a line that has a word for no or an empty box, no unknown word, and no
  tick or word for yes. That such a line does no more than decline its dish is only tested.
- A line in which a dish and an unfilled blank were found is kept, and gives no dish. Finding the
  blanks, and whether they're filled, is only tested.
- A subject in which the server's tag was found is kept whole. An attachment that was found
  unreadable is named.
- Dishes are read only from the subject, from lines taken as the sender's own, and from forwarded
  forms. None is read from a line that was recognized as a quote. The sender's own lines include a
  signature, unless it comes after `--`.
- No message has a dish twice, whichever names it uses for it.
- A message that was found to be damaged is marked so, and has no dishes. One that was found to be
  an automatic reply isn't an order.

## What's only tested
- Splitting the mailbox into messages, so that none runs into another. Finding each one's sender,
  receipt time, attachments and damage, and whether it's an automatic reply.
- Getting the lines out of a message: decoding, HTML, attached messages, and which lines of another
  version are new. So "a dish that isn't on the menu is always listed" is proved from those lines
  on, and tested before them. NOTES.md says what isn't read at all, such as a PDF.
- Splitting a line into words, and which phrases are known.
- Which dishes a message asks for, and whether it's an order. That includes the rules on quotes,
  thank-yous, signatures, digital signatures, contact cards, the server's tag, other languages, and
  a form's blanks, headings, columns and controls, which are tested on generated mail.
- That a dish which is named twice is still counted, and that the line which repeats it is listed.
- Reading the files, and working out the cutoff.
- Cutting a line of the menu into names, that a good menu is accepted, that a line which repeats its
  own name is refused, and which line an error names.
- Which dishes and portions a ruling's words mean, that a good file of rulings is accepted, and
  which line an error names. That a ruled message leaves COULDN'T READ.
- The names, times and dishes beside each message on the sheet, the order of the messages, and that
  none is printed twice in ALL MAIL.

The whole command is compared with a plain model on generated mailboxes, which have plain, encoded
and HTML text, versions that disagree, forwarded forms, attachments, automatic replies and damaged
mail, with and without rulings and short names. It's also run on messages that are cut or scrambled
at random, on very large ones, on 90,000 small ones, with and without a ruling on each, and with a
menu of 1,000 short names.
