# Reviews

## 7 Jan 2027, after short names
I ran the built program on about 280 small mailboxes: plain and HTML forms, replies, forwards,
signatures, short names, bad menus and rulings, odd Received and From fields, time zones, and files
that were cut short or doubled. I also ran 30,000 scrambled messages, 100,000 senders, 100,000
nested tags and a 25 MB attachment. Nothing panicked, or took much over a second. The cutoff, the
choice of a sender's last order and the rulings were right. The bugs are all in how words are read.

Each input below is the body of an on-time message from `Ann Lee <ann@example.com>`, unless it says
otherwise, with this menu. The rules' numbers are those in NOTES.md.

    Tomato soup = soup
    Caesar salad = salad, caesar
    Chicken curry = curry
    Fish pie = fish
    Fish and chips

### Bugs
**1. A form's blank rows are cooked, mostly with no warning.**

    Tomato soup________
    Caesar salad________
    Chicken curry___x____

The right answer is just the curry, with the other rows listed. Rule 8 says that a blank row is
never cooked, and NOTES.md that a dish with a blank beside it is "listed and not counted". The
program counted all three dishes, and listed nothing.

It also counted the soup, and listed nothing, for each of these lines:

    ____Tomato soup
    Tomato soup ..........
    Tomato soup _ _ _ _
    Tomato soup? ___
    Starter: Tomato soup ___
    Tomato soup, Qty: ___
    Tomato soup: ___, Chicken curry: x
    <p>Tomato soup <textarea></textarea></p>
    <p>Tomato soup <select><option>0<option>1</select></p>

The last two were sent as HTML. For these blank rows with a price, it counted the soup and listed
the line. Neither is the row between bars that README.md gives as a limit:

    Tomato soup, £3 ___
    <table><tr><td>Tomato soup</td><td>£3</td><td><input type=number></td></tr></table>

**2. A dish that's ticked "Yes" on a yes-or-no form vanishes.**

    Curry
    Tomato soup: yes _x_ no ___

The right answer is both dishes, or at least the second line listed for the cook, since Ann asked
for the soup on its own line. The program counted the curry alone. The soup's line was nowhere on
the sheet, not even as other text, and nothing was flagged. The same happened with
`Tomato soup: X Yes __ No`, and with `Tomato soup  [x]  [ ]`.

**3. The old order in a reply's quote is counted, under some mail programs' headers.** Ann orders
"Tomato soup" at 09:00. At 09:10 she replies from a Spanish Outlook, with In-Reply-To and the subject
"RE: Lunch":

    Chicken curry instead

    ________________________________
    De: Ann Lee <ann@example.com>
    Enviado el: miércoles, 6 de enero de 2027 9:00
    Para: Kitchen
    Asunto: Lunch

    Tomato soup

The right answer is just the curry. Rule 6 says that a dish that's only in the quote is never
counted, and NOTES.md that a header with a sender and a date begins a quote. Neither it nor README.md
limits that to certain languages. The program counted both dishes, and listed only the header's four
lines. With "Cancel" as the first line, it still counted the soup.

Dutch (`Van:`, `Verzonden:`) and Italian (`Da:`, `Inviato:`) headers did the same, while English,
French and German ones worked. Under GroupWise's header, which is the one line
`>>> Ann Lee <ann@example.com> 1/6/2027 9:00 AM >>>`, both dishes were counted and nothing was listed.

### For the owner to decide
README.md or NOTES.md allows each of these, but I saw each give someone the wrong lunch.

**With no warning**
- A name that's also a short name orders that dish, except on a sign-off's own line. From Caesar
  Diaz, "Curry please. Thanks, Caesar" counts a salad too. So does anyone's "Hi Caesar,".
- "Thanks for the curry!", sent after an order for soup, replaces the soup with a curry.
- A heading "Soup" above a blank row counts a soup. Only the blank row is listed.
- In plain text, `--Tomato soup--` is counted, though it was meant as struck out.
- Someone who forwards two colleagues' forms gets only the last. The first is just shown as replaced.
- Yesterday's order is counted again if it's still in the mailbox. Only its date in ALL MAIL shows it.
- A plain message that's cut short looks whole. "Fish and chips", cut after "Fish", counts a fish pie.
- If the server doesn't quote `From ` lines, a late message can carry an on-time order in someone
  else's name.

**Listed or flagged, but the count is wrong until the cook rules**
- A signature that has a short name in it changes the order every day. Tim Curry's "Thanks, / Tim /
  tim.curry@example.com" cancels his soup, or overrules the form that he forwards. A line "Fish and
  Wildlife Division" below Ann's sign-off turns her soup into a fish pie.
- A thank-you cancels the earlier order if its sign-off isn't exactly as in From. That happened with
  "Ann Lee" from "Lee, Ann", and with `*Ann Lee*`, "Annie" and "Thanks Ann 🙂". So does one that has
  "❤️", a server's banner, an inline PGP signature, or "Am … schrieb Ann Lee:" above its quote. So
  does a question, such as "Is the curry hot?".
- A dish counts when the words beside it say otherwise. "Tomato soup: N", "Tomato soup: Not
  selected", "Soup: minestrone" and `| Tomato soup | £3 | |` each count a tomato soup. "Curry, lamb"
  counts a chicken curry, and "I'm allergic to nuts and fish" a fish pie.
- Each line is read alone. So "Allergies: / fish" and a wrapped "Fish and / chips" count a fish pie,
  "I don't want the / curry" a curry, and "Soup please / Actually, curry instead" both.
- A filled-in field isn't counted if its label is a short name, as in "Soup: Tomato soup".
- "Also a salad" replaces the earlier order, while "Cancel" below a sign-off leaves it standing.
- From isn't authenticated, so anyone can cancel or replace a colleague's order.

## 7 Jan 2027, a second look
The code hasn't changed since the review above, so its bugs stand, and aren't repeated here. I ran
the built program on about 230 more small mailboxes: replies' subjects, HTML controls and tables,
attachments, nested and signed mail, encodings, separator lines, TZ and cutoff values, links and
pipes, and Windows line ends and byte-order marks. I also ran 25 large ones of up to 22 MB, with
long lines, subjects, names, style sheets and tables, and 9,000 parts. Nothing panicked or took over
a second. The bugs are again all in how words are read. The sender and the menu are as above.

### Bugs
**4. A reply is misread if its subject begins with another language's "Re:".** Ann forwards a form
for the curry at 09:00, and sends "Tomato soup instead" at 09:05. At 09:10 she replies in the form's
thread, with In-Reply-To and the Italian subject "R: FW: Order form":

    Thanks

    > Main: Chicken curry

The right answer is the soup, by rules 6 and 7, and it's what "RE: FW: Order form" gives. The
program counted the quoted curry in its place, and listed and flagged nothing. "Antw: FW:" and
"RES: Fwd:" did the same.

With no forward in the thread, a thank-you cancels her lunch. Ann orders "Tomato soup", and then
replies with In-Reply-To and the subject "R: Lunch":

    Thanks,
    Ann

    > Tomato soup

The soup should stand, by rule 7. NOTES.md says that a subject isn't the order if it begins with
"Re:, Fwd: or the like". The program counted nothing for her, flagged that, and listed the subject.
So it did with "Antw:", "RES:", "Odp:", "回复:", and "Re：" with a full-width colon.

**5. A struck-out dish is cooked, with no warning, if a ticked box comes before it.** As HTML:

    <p><input type=checkbox checked> <s>Tomato soup</s></p>
    <p><input type=checkbox checked> Chicken curry</p>

The right answer is just the curry, since NOTES.md says that struck text is listed with a `~`, and
not counted. The program counted both, and listed nothing. A `<del>` in a `<label>` did the same.
It was right with a typed "[x]", and with the box in a cell of its own.

**6. Some HTML forms are read backwards: the dish that's declined is cooked, and the chosen one
isn't.** In each of these three, the right answer is just the curry, and the answer is on its dish's
own line, as README.md asks. The program counted just the soup.

    <table><tr><th>Dish<th>Yes<th>No
    <tr><td>Tomato soup<td><td>X
    <tr><td>Chicken curry<td>X<td></table>

    <p>Tomato soup <select><option>Yes<option selected>No</select></p>
    <p>Chicken curry: <select><option selected>Yes<option>No</select></p>

    <p><span style="font-family:Wingdings">&uml;</span> Tomato soup</p>
    <p><span style="font-family:Wingdings">&thorn;</span> Chicken curry</p>

The last has Word's empty and ticked boxes, so it breaks rule 8. Each time the curry's line was
listed and the soup's wasn't, so the cook can't see that the soup was declined. A selected "0" after
"Tomato soup" counted it too.

**7. A line that begins with "On" is taken for part of the quote below it.** After her order for
soup, Ann replies:

    On second thought, the curry please

    Ann Lee wrote:
    > Tomato soup

The right answer is the curry, which that line gets above "On Wed, Ann Lee wrote:". The
program kept the soup, and flagged the reply as not looking like an order. With "Curry" and then "On
the side, a salad" above "Kitchen wrote:", it counted just the curry, and listed and flagged
nothing. In both, the lost line was only among the other text.

**8. Declining one thing drops the other dishes on its line.**

    Main: curry, Dessert: none

The right answer is the curry. NOTES.md passes over a form's declined dishes, and only rules out a
dish that comes after "no". The program counted nothing, and listed and flagged the line. So it did
for "Chicken curry: yes, Tomato soup: no" and "Curry please. Dessert? No thanks".

Bugs 1 and 2 have more cases. "{ } Soup" counted a soup with nothing listed. An HTML row with an
empty cell, the soup and then a price counted it, and was listed. "Dessert: yes _x_ no __" was
nowhere on the sheet, against rule 4.

### For the owner to decide
README.md or NOTES.md allows each of these, or doesn't rule it out.

**With no warning**
- The subject "Chicken curry" with the body "and a salad please" counts just the salad. The subject
  "CANCEL" with the body "Tomato soup" counts the soup. Each subject is only other text.
- A line that's indented by a `<blockquote>`, as Gmail's indent button does it, is a quote even in a
  new message. Below "Curry and", an indented "Caesar salad" or "Lemon tart" is only other text.
- A "Thanks" that has the menu attached as a text file orders every dish in that file.
- Words that are struck out in plain text by Unicode's overlay (U+0336) are counted.
- With "Tomato soup = 1" on the menu, "Curry, 1 please" counts a soup too.

**Listed or flagged, but the count is wrong until the cook rules**
- Despite rule 7, "Thanks, / Ann" cancels her order if it comes with a logo that has only a
  Content-ID, a winmail.dat, the public key that goes with a PGP signature, or a contact card sent
  as text/directory. So does a bare "Thanks!" whose quote has a picture, a Gmail thumbs-up reaction,
  and "Thanks" above "Quoting Ann Lee …:" or "Sent via the Samsung Galaxy S22".
- "Sorry, I'm ill today" is all known words. So her order stands, and though the message is flagged
  as not an order, its text is nowhere on the sheet.
- Forwarding the kitchen's menu with the note "The lamb please" counts every dish in it.
- The subject "Chicken curry" with the body "No rice please" counts nothing.
- "Desk: 4B, curry instead please" is taken for a form's field, so the earlier order stands.
- "Tomato soup: no   Chicken curry: yes", on one line, counts just the soup.
- In HTML, a row that has a quantity and then an empty Notes cell isn't counted. A dish that has a
  description on a second line of its cell is counted, even if its row's box is unticked.
- On a menu whose lines are numbered, "1. Tomato soup" isn't counted even when it's typed exactly.
- If a message is cut in the middle of a line and the next is appended to it, they become one,
  despite rule 10. Bob's curry was counted for Ann, with his header listed as her words.
