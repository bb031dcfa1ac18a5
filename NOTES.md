# Notes

## Rules that must always hold
README.md's limits include the cases in which the program is known to fall short of these.

1. I'm counted once, for the last order of mine that the server received before the cutoff, whatever
   the cook rules.
2. An order of mine that came too late never changes what I get, whatever its Date or a ruling says.
3. Each count on the sheet is the number of counted orders for that dish.
4. If I ask for something that isn't on the menu, the cook sees it under my name.
5. No mail vanishes: one that can't be read is listed, and doesn't stop the rest being counted.
6. A dish that appears only in my reply's quote is never counted for me, unless the cook rules so.
7. A reply with only thanks, my sign-off and a signature never changes what I get, unless the cook
   rules so, or a line below the sign-off names a dish in several words or with no unknown word.
8. A row that I left blank on a form is never cooked for me, unless the cook rules so.
9. A digital signature, a contact card or the server's tag never changes what I get.
10. Nothing in someone else's message can make mine a part of theirs, and no ruling on theirs
    changes what I get.
11. Every ruling is on the sheet, or there's no sheet.
12. Each name on the menu means just one dish.
13. Whichever names I use for a dish, my order counts once for it.
14. A line of mine that names a dish is counted or is on the sheet, unless all that it does is
    decline the dish.

## Other rules
These are the rules that neither SPEC.md nor README.md gives.

### Who and when
- A sender is the From address, in any case. A message has to have exactly one.
- The receipt time is the top Received field's, and needs a time zone.
- The entry in which a mail server keeps a folder's own data isn't mail, and isn't listed or
  numbered. It's the first in the file, with an X-IMAP field and no Received.
- A forwarded form counts for whoever forwarded it, at the time the forward was received.
- Of two orders received in the same second, the one that's later in the file is the later.
- A run before the cutoff prints a warning. A cutoff that the clocks skip or repeat is refused.

### Which text is the order
- "Cancel" is an order for nothing. When an order with no dish replaces another, the sheet says so,
  and shows what it replaced.
- A message with nothing but greetings, thanks and a signature isn't an order.
- An automatic reply is known by its server's fields, or by a subject that begins "Automatic
  reply:".
- The HTML version is read in preference to the plain one. Struck text is listed with a `~`, and not
  counted.
- Hidden text, a page's title, a picture's description and a drop-down's choices that aren't marked
  as selected are other text, after "(not shown)". They decide nothing.
- A style sheet strikes out or hides text only by a plain class, as in `.old` or `td.old`.
- A line that's only in a version that isn't read is listed as "(other version, not counted)", or as
  other text if it's a quote or the like. It decides nothing. Versions that have the same words in
  the same order agree, however their lines are broken.
- A forwarded or attached form is the order, unless the note above it names a dish from the menu,
  declines or corrects something. Then the form's lines are listed, and not counted.
- A field about a person, such as "Name:", and a forwarded header in English are other text. A
  forwarded header in another language is listed.
- A detached S/MIME or PGP signature, or a contact card (text/vcard or text/x-vcard), is named but
  decides nothing, even with no sign-off or in an attached message. It's known by its declared type,
  never by its file name. Any other unread attachment may be an order, as encrypted mail may.
- A damaged message's lines are listed if they can be read. Any that the damage left in none of its
  parts are other text, and aren't decoded.

### Subjects
- The subject is the order if the body has none, unless it has a reply's or a forward's prefix. Nor
  is it if it has only a courtesy and the sender's name, or is a sign-off that names a dish. A
  subject that isn't the order is other text, unless it's only a courtesy.
- The server's tag at the start of a subject is passed over, even if it's repeated. It's EXTERNAL or
  EXT, in any case, in square brackets, between stars or before a colon. The subject is printed
  whole, once: as not understood if it's read as the order and the rest of it isn't understood, and
  otherwise as other text.
- Any other tag in square brackets, such as "[Staff]", makes no difference to whether a message is a
  reply or a forward. It's read as part of an order in the subject, since it could be a dish.

### Replies and quotes
- A reply and a forward are told apart by the subject's prefix, whose colon may be full-width. With
  no known prefix, a message that has In-Reply-To is a reply.
- In a reply, a header with a sender and a date, in any order, begins a quote that runs to the end.
  So does "Original Message", or GroupWise's header, which is one line with a time or an address in
  it, as in `>>> Ann Lee <ann@example.com> 1/6/2027 9:00 AM >>>`.
- Under a reply's prefix, an attached copy of the message that's answered is a quote too.
- If the first line of text after a line that ends in "wrote:" isn't marked by `>`, all the rest is
  a quote. That doesn't hold under a forward's subject, except inside a forwarded reply. An answer
  below a marked quote counts.
- These are the known prefixes, and the known names of a header's sender and date:

| Language | Reply | Forward | Sender | Date |
|-|-|-|-|-|
| English | Re | Fw, Fwd | From | Sent, Date |
| Chinese (simplified) | 回复, 答复 | 转发 | 发件人 | 发送时间, 日期 |
| Danish, Norwegian | SV | | Fra | Sendt, Dato |
| Dutch | Antw | Doorst | Van | Verzonden, Datum |
| French | Re | TR | De | Envoyé, Date |
| German | AW | WG | Von | Gesendet, Datum |
| Italian | R | I | Da | Inviato, Data |
| Polish | Odp | PD | Od | Wysłano, Wysłane, Data |
| Portuguese | RES | ENC | De | Enviado, Enviado em, Enviada em, Data |
| Spanish | Re | RV | De | Enviado, Enviado el, Fecha |
| Swedish | SV | | Från | Skickat, Datum |

### Signatures
- A signature after `--` is other text.
- A sign-off is a line, outside any quote or forwarded form, with only the sender's full or first
  name, perhaps after thanks or a greeting. So "Thanks, Ann" is one, and "Lunch for Ann" isn't.
- The name has to be in the same case as in From, and may have "." or "!" after it. The first name
  in "Lee, Ann" is Ann. A sender whose From has no name has no sign-off.
- A signature runs from the sign-off to a forwarded message, or else to the end. A name or a dish
  below a forwarded message is taken as part of that message.
- A line of it decides nothing if it names no dish from the menu. It doesn't make the message an
  order, keep the subject from being the order, or overrule a forwarded form. It's still listed if
  it isn't understood.
- The same goes for a sign-off that names a dish, such as "Thanks, Tim Curry", and for a line that
  has an unknown word and names dishes only by one-word names, such as "Fish and Wildlife Division".
  A name's words are counted as they're matched, so "stir-fry" and "7up" each have two.
- The same goes for a picture that's marked inline, such as a logo, in a message that has a
  sign-off, even one after `--`. Only Content-Disposition marks it so, and one inside an attached
  message is read as any other attachment.

### Matching dishes
- An order may have several dishes. Names are compared apart from case, accents, apostrophes,
  dashes, brackets and "&" for "and".
- Greetings, "I'd like" and similar English words (src/vocabulary.stet) are passed over. A field
  that's filled in without naming a dish, as "Dessert: yes" is, is listed.
- "2 x soup" counts once, and is listed for the cook to decide. So does a line that repeats a dish,
  by any of its names, even side by side as in "Salad (Caesar)".
- A listed line's dish still counts if punctuation, "and", "with" or the like parts it from the
  unknown words. So "soup, no croutons" counts and "pea soup" doesn't.
- A dish isn't counted after "no", "or", "with" or "instead of", or on a line that says "cancel".

### Forms
- A row that only declines its dish, such as "[ ] Soup", is passed over. It's listed if it also has
  a tick, "yes", "please" or the like, as "Soup [x] [ ]" and "[ ] Soup please" have.
- Each of these rows is listed, and counts for no dish:
  - It has "yes" beside "no", or "Y" beside "N", whichever is marked. "Soup: yes, no croutons" has
    only one answer.
  - Its dish's field has no answer, as in "Soup:" and "Soup: -".
  - It has a box with only a dash in it, as in "[-] Soup" and "Soup (-)".
  - It's between bars, and its other cells, one or more, are all empty, as in "| Soup | |". A cell
    with only dashes, dots or underscores is empty. "| Soup |" and "| x | Soup | |" count.
- A blank is underscores, four or more dots, empty braces, or an empty HTML input, text area or
  drop-down. "…" is three dots, and "_ _ _" is one blank. The underscores in "ann_lee" and "[__]"
  aren't blanks.
- A blank is filled if a tick or a number touches it, as in "Soup ___x", but not if that's a price
  such as "£3", a row's number or a part of a dish's name.
- It's also filled if it's on both sides of the answer, as in "Main: __Soup__". Text between two
  blanks isn't an answer if it has a label or a colon, or if one of the blanks may be another
  dish's. If spaces part it from them, it has to be dishes, a tick, a number or "yes".
- A short name alone on its line is a heading if that dish has a blank, unticked or declined row
  anywhere below it in the same text. It's listed and not counted. A quote, a forwarded message and
  an attachment are each another text.

### HTML forms
- An empty control is listed as "___", or as "{ }" after another.
- A drop-down is empty if no choice is selected, or the selected one has an empty value, has no
  words, or begins "Select" or "Choose". That one is other text, after "(not shown)".
- A drop-down's choice that only answers, as "Yes", "2" and "No thanks" do, belongs to the text
  before it on its line, or else to the text after it. Where "No" wouldn't decline the whole row, as
  after a price, it's listed as "[ ]". Any other choice is read as a line of its own.
- In Wingdings and Wingdings 2, a character that's an empty box, a ticked box or a tick is read as
  one, unless it may be part of a word.
- Dishes in neighboring cells are listed and not counted, since they may only head their columns.
- A row that has just an empty cell and then a dish is blank, and is listed as "___ Soup". It isn't
  if the dish's cell has its own colon, underscores, box or tick, as "Main: Soup" has.
- A row with a cell that only says Yes and another that only says No (or Y and N, or "Yes please"
  and "No thanks") heads those columns, and is listed. Below it, a mark under No is read as "[ ]",
  and a row with both marked or neither is listed.

### The menu and the rulings
- A comma before a menu's "=", or on a line that has none, is part of the full name. A name with no
  words, such as "-", is empty.
- An error's line number counts blank lines and comments too. A file of rulings that isn't UTF-8
  can't be read.
- In a ruling, "is" is in lower case. Spaces at the ends of a line, or around "is" and "+", make no
  difference.
- A ruling's dishes are matched as an order's are, and may have closing punctuation. No other word,
  such as "please", is passed over, and only "+" parts two dishes. "2x Soup" is "2 x Soup".
- Its dishes are read from the left. Each is the longest name that ends at a "+" or at the line's
  end, even if the rest of the line then can't be read.
- A ruling that has a dish twice is refused, even if it uses two names for it.
- "nothing" and "not an order" never name a dish. One with such a name is written "1 x Nothing".
- An order with no ruling is one portion of each dish.
- Wherever a ruled message is shown, it has the ruling's dishes and "(ruled)". Even an empty file of
  rulings gives the sheet a RULINGS section.
