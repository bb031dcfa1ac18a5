# Notes

## Rules that must always hold
1. I'm counted once, for the last order of mine that the server received before the cutoff.
2. An order of mine that came too late never changes what I get, whatever its Date says.
3. Each count on the sheet is the number of counted orders for that dish.
4. If I ask for something that isn't on the menu, the cook sees it under my name.
5. No mail vanishes: one that can't be read is listed, and doesn't stop the rest being counted.
6. A dish that appears only in my reply's quote is never counted for me, unless the cook rules so.
7. A reply with only thanks, my sign-off and a signature never changes what I get, unless the cook
   rules so, or a line below the sign-off names a dish in several words or with no unknown word.
8. A row that I left blank on a form is never cooked for me, unless the cook rules so.
9. A digital signature, a contact card or the server's tag never changes what I get.
10. Nothing in someone else's message can make mine a part of theirs.
11. A ruling on someone else's message never changes what I get.
12. No ruling gets a late order counted, or anyone counted twice.
13. Every ruling is on the sheet, or there's no sheet.
14. Each name on the menu means just one dish.
15. Whichever names I use for a dish, my order counts once for it.
16. A line of mine that names a dish is counted or is on the sheet, unless all that it does is
    decline the dish.

## Other rules
**Who and when**
- A sender is the From address, in any case. It isn't authenticated. A message that doesn't have
  exactly one is listed, and not counted.
- The receipt time is the top Received field's, and needs a time zone. A message without one is
  listed, and neither counts nor replaces anything.
- The entry in which a mail server keeps a folder's own data isn't mail, and isn't listed or
  numbered. It's the first in the file, with an X-IMAP field and no Received.
- An order received exactly at the cutoff is late.
- A forwarded form counts for whoever forwarded it, at the time the forward was received. So someone
  who forwards forms for two colleagues has only the last counted.
- Of two orders received in the same second, the one that's later in the file is the later.
- Orders from earlier days count too, and are shown with their date.
- A run before the cutoff prints a warning. A cutoff that the clocks skip or repeat is refused.

**Which text is the order**
- A later order replaces all of the earlier one, even if it says "also". "Cancel" leaves nothing.
- A correction that can't be read replaces the earlier order too. The sheet says so, and shows what
  it replaced.
- An automatic reply, or a message with nothing but greetings, thanks and a signature, isn't an
  order. It's listed, and replaces nothing. An automatic reply is known by its server's fields, or
  by a subject that begins "Automatic reply:".
- The HTML version is read in preference to the plain one. Struck text is listed with a `~`, and not
  counted.
- Hidden text, a page's title, a picture's description and a drop-down's choices that aren't marked
  as selected are other text, after "(not shown)". They decide nothing.
- A style sheet strikes out or hides text only by a plain class, as in `.old` or `td.old`.
- A line that's only in a version that isn't read is listed as "(other version, not counted)", or as
  other text if it's a quote or the like. It decides nothing. Versions that have the same words in
  the same order agree, however their lines are broken.
- A forwarded or attached form is the order, unless the note above it names a dish from the menu,
  declines or corrects something. Then the form's lines are listed, and not counted.
- The subject is the order if the body has none, unless it begins with Re:, Fwd: or the like, or
  has only a courtesy and the sender's name.
- The server's tag at the start of a subject is passed over, even if it's repeated. It's EXTERNAL or
  EXT, in any case, in square brackets, between stars or before a colon. The subject is printed
  whole, once: as not understood if it's read as the order and the rest of it isn't understood, and
  otherwise as other text.
- Any other tag in square brackets, such as "[Staff]", makes no difference to whether a message is a
  reply or a forward. It's read as part of an order in the subject, since it could be a dish.
- A message that has In-Reply-To is a reply, whatever its subject, unless that's a forward's.
- In a reply, a header with a sender and a date, in any order, begins a quote that runs to the end.
  So does "Original Message", or GroupWise's header, which is one line between ">>>" and ">>>" with
  a time or an address in it. Under "Re:", an attached copy of the message that's answered is a
  quote too. README.md gives the languages. A forwarded header that isn't in English is listed.
- Quoted text, a signature after `--`, other subjects and fields such as "Name:" are never counted.
  They're printed under their sender as "other text", in case they name a dish.
- If the first line of text after a line that ends in "wrote:" isn't marked as quoted, all the rest
  is a quote. That doesn't hold under a forward's subject, except inside a forwarded reply. An
  answer below a marked quote counts.
- An attachment that isn't text, HTML or a message is named, and not read. So is a message that's
  attached in Base64.
- A detached S/MIME or PGP signature, or a contact card (text/vcard or text/x-vcard), is named too,
  but decides nothing, even with no sign-off or in an attached message. It's known by its declared
  type, never by its file name. Encrypted mail is like any other attachment.
- A damaged message counts for no dish, and the lines that can be read are listed. Any that
  the damage left in none of its parts are other text, and aren't decoded.

**Sign-offs** (README.md has the rule)
- The name has to be in the same case as in From, and may have "." or "!" after it. The first name
  in "Lee, Ann" is Ann. A sender whose From has no name has no sign-off.
- "Lunch for Ann" isn't a sign-off, since it has no thanks or greeting.
- A subject that's only a sign-off isn't the order, even if it names a dish, and is other text.
- A name's words are counted as they're matched, so "stir-fry" and "7up" each have two.
- A sign-off after `--` is one too, so a logo below it decides nothing. A name or a dish
  below a forwarded message is taken as part of that message.
- A picture is marked inline only by its Content-Disposition. One inside an attached message is read
  as any other attachment.

**The menu**
- An "=" ends a dish's full name, and commas part the short names after it. A comma before the "=",
  or on a line that has none, is part of the full name.
- A line is wrong if it has a second "=", an empty name, or a name that matches another on that line
  or an earlier one. A name with no words, such as "-", is empty. The first wrong line is named,
  blank lines and comments being numbered too, and there's no sheet. An empty menu is an error too.
- The counts, and the dishes beside each message, give only full names.

**Matching dishes**
- An order may have several dishes. Each needs the whole of its full name or of a short one, apart
  from case, accents, apostrophes, dashes, brackets and "&" for "and". Misspellings and plurals are
  listed, and not guessed at.
- The longest name wins, whether it's full or short. Any name wins over a word that would be passed
  over, such as "lunch".
- An order counts once for a dish. So "2 x soup" counts once, and is listed for the cook to decide.
  So does a line that repeats a dish, by any of its names, even side by side as in "Salad (Caesar)".
- "Salad: Caesar" may be a form's blank row, so it's listed and not counted.
- Greetings, "I'd like" and similar English words (src/vocabulary.stet) are passed over, and so are
  a form's declined dishes, such as "[ ] Soup". A line with any other word is listed whole, even in
  a replaced or late order. So is a field that's filled in without naming a dish, as "Dessert: yes"
  is.
- A declined dish is listed if its line also has a tick, "yes", "please" or the like, as
  "Soup [x] [ ]" and "[ ] Soup please" have.
- A row that has "yes" beside "no", or "Y" beside "N", is listed and counts for no dish, whichever
  is marked. "Soup: yes, no croutons" isn't one.
- A line with a dish and an unfilled blank is listed, and counts for no dish. README.md says what a
  blank is. "…" is three dots, and "_ _ _" is one blank. The underscores in "ann_lee" and "[__]"
  aren't blanks. An empty control is listed as "___", or as "{ }" after another.
- A price, a row's number or a part of a dish's name doesn't fill a blank that it touches.
- Text between two blanks isn't an answer if it has a label or a colon, or if one of the blanks may
  be another dish's. If spaces part it from them, it has to be dishes, a tick, a number or "yes".
- A drop-down is empty if no choice is selected, or the selected one has an empty value, has no
  words, or begins "Select" or "Choose". That one is other text, after "(not shown)".
- A drop-down's choice that only answers, as "Yes", "2" and "No thanks" do, belongs to the text
  before it on its line, or else to the text after it. Where "No" wouldn't decline the whole row, as
  after a price, it's listed as "[ ]". Any other choice is read as a line of its own.
- An HTML table's row with a cell that only says Yes and another that only says No (or Y and N, or
  "Yes please" and "No thanks") heads those columns, and is listed. Below it, a mark under No is
  read as "[ ]", and a row with both marked or neither is listed. So is every row from one with a
  cell that spans rows, since its columns may have moved.
- In Wingdings and Wingdings 2, a character that's an empty box, a ticked box or a tick is read as
  one, unless it may be part of a word.
- A dish whose field has no answer, as in "Soup:" or "Soup: -", is listed and not counted. So are
  dishes in neighboring cells of an HTML table, which may only be its headings.
- So is any dish on a line that has a box with only a dash in it, as in "[-] Soup" or "Soup (-)".
- So is a row between bars whose other cells, one or more, are all empty, as in "| Soup | |". A cell
  with only dashes, dots or underscores is empty. "| Soup |" and "| x | Soup | |" count.
- An HTML row that has just an empty cell and then a dish is blank too, and is listed as "___ Soup".
  So is free text after a cell that only lays out the page, such as "Soup and salad". Neither is if
  its cell has its own colon, underscores, box or tick, as "Main: Soup" has.
- A short name alone on its line is a heading if that dish has a blank, unticked or declined row
  anywhere below it in the same text. It's listed and not counted. A quote, a forwarded message and
  an attachment are each another text.
- A listed line's dish still counts if punctuation, "and", "with" or the like parts it from the
  unknown words. So "soup, no croutons" counts and "pea soup" doesn't, but "ham and cheese sandwich"
  counts as a cheese sandwich if only that is on the menu.
- A dish isn't counted after "no", "or", "with" or "instead of", or on a line that says "cancel".
  Each line is read by itself, so a dish on the next line is counted.

**Rulings** (`--rulings FILE`)
- A ruling makes its message an order for the dishes that it gives, an order for "nothing", or "not
  an order". It overrides every rule above on how a message's words are read, even for a damaged
  message or an automatic reply. It never changes the sender or the receipt time.
- It names its message exactly as the sheet does, with the date only if the sheet has one. "is" is
  in lower case. Spaces at the ends of a line, or around "is" and "+", make no difference.
- Its dishes are matched as an order's are, and may have closing punctuation. No other word, such as
  "please", is passed over, and only "+" parts two dishes. "2x Soup" is "2 x Soup".
- A ruling that has a dish twice is refused, even if it uses two names for it.
- Dishes are read from the left. Each is the longest name that ends at a "+" or at the line's end,
  even if the rest of the line then can't be read.
- "nothing" and "not an order" never name a dish. One with such a name is written "1 x Nothing".
- A count is of orders. Its row gives the portions too where they add up to more. An order with no
  ruling is one portion of each dish.
- A ruled message is shown with the ruling's dishes and "(ruled)". It leaves COULDN'T READ unless it
  has no sender or no receipt time. Its lines and other text are still listed.
- With the option, even for an empty file, the sheet has a RULINGS section. Each ruling has a row
  there, by message number, which ends with the dishes that were read from the message.
- The first bad line is named, blank lines being numbered too, and there's no sheet. A rulings file
  that isn't UTF-8 can't be read.
