# Reviews

## 7 Jan 2027, after short names
I ran the built program on about 280 small mailboxes: plain and HTML forms, replies, forwards,
signatures, short names, bad menus and rulings, odd Received and From fields, time zones, and files
that were cut short or doubled. I also ran 30,000 scrambled messages, 100,000 senders, 100,000
nested tags and a 25 MB attachment. Nothing panicked, or took much over a second. The cutoff, the
choice of a sender's last order and the rulings were right. The bugs are all in how words are read.

Each input below is the body of an on-time message from `Ann Lee <ann@example.com>`, unless it says
otherwise, with this menu. The rules' numbers are those in NOTES.md.

    Tomato soup = soup
    Caesar salad = salad, caesar
    Chicken curry = curry
    Fish pie = fish
    Fish and chips

### Bugs
**1. A form's blank rows are cooked, mostly with no warning.**

    Tomato soup________
    Caesar salad________
    Chicken curry___x____

The right answer is just the curry, with the other rows listed. Rule 8 says that a blank row is
never cooked, and NOTES.md that a dish with a blank beside it is "listed and not counted". The
program counted all three dishes, and listed nothing.

It also counted the soup, and listed nothing, for each of these lines:

    ____Tomato soup
    Tomato soup ..........
    Tomato soup _ _ _ _
    Tomato soup? ___
    Starter: Tomato soup ___
    Tomato soup, Qty: ___
    Tomato soup: ___, Chicken curry: x
    <p>Tomato soup <textarea></textarea></p>
    <p>Tomato soup <select><option>0<option>1</select></p>

The last two were sent as HTML. For these blank rows with a price, it counted the soup and listed
the line. Neither is the row between bars that README.md gives as a limit:

    Tomato soup, £3 ___
    <table><tr><td>Tomato soup</td><td>£3</td><td><input type=number></td></tr></table>

**2. A dish that's ticked "Yes" on a yes-or-no form vanishes.**

    Curry
    Tomato soup: yes _x_ no ___

The right answer is both dishes, or at least the second line listed for the cook, since Ann asked
for the soup on its own line. The program counted the curry alone. The soup's line was nowhere on
the sheet, not even as other text, and nothing was flagged. The same happened with
`Tomato soup: X Yes __ No`, and with `Tomato soup  [x]  [ ]`.

**3. The old order in a reply's quote is counted, under some mail programs' headers.** Ann orders
"Tomato soup" at 09:00. At 09:10 she replies from a Spanish Outlook, with In-Reply-To and the subject
"RE: Lunch":

    Chicken curry instead

    ________________________________
    De: Ann Lee <ann@example.com>
    Enviado el: miércoles, 6 de enero de 2027 9:00
    Para: Kitchen
    Asunto: Lunch

    Tomato soup

The right answer is just the curry. Rule 6 says that a dish that's only in the quote is never
counted, and NOTES.md that a header with a sender and a date begins a quote. Neither it nor README.md
limits that to certain languages. The program counted both dishes, and listed only the header's four
lines. With "Cancel" as the first line, it still counted the soup.

Dutch (`Van:`, `Verzonden:`) and Italian (`Da:`, `Inviato:`) headers did the same, while English,
French and German ones worked. Under GroupWise's header, which is the one line
`>>> Ann Lee <ann@example.com> 1/6/2027 9:00 AM >>>`, both dishes were counted and nothing was listed.

### For the owner to decide
README.md or NOTES.md allows each of these, but I saw each give someone the wrong lunch.

**With no warning**
- A name that's also a short name orders that dish, except on a sign-off's own line. From Caesar
  Diaz, "Curry please. Thanks, Caesar" counts a salad too. So does anyone's "Hi Caesar,".
- "Thanks for the curry!", sent after an order for soup, replaces the soup with a curry.
- A heading "Soup" above a blank row counts a soup. Only the blank row is listed.
- In plain text, `--Tomato soup--` is counted, though it was meant as struck out.
- Someone who forwards two colleagues' forms gets only the last. The first is just shown as replaced.
- Yesterday's order is counted again if it's still in the mailbox. Only its date in ALL MAIL shows it.
- A plain message that's cut short looks whole. "Fish and chips", cut after "Fish", counts a fish pie.
- If the server doesn't quote `From ` lines, a late message can carry an on-time order in someone
  else's name.

**Listed or flagged, but the count is wrong until the cook rules**
- A signature that has a short name in it changes the order every day. Tim Curry's "Thanks, / Tim /
  tim.curry@example.com" cancels his soup, or overrules the form that he forwards. A line "Fish and
  Wildlife Division" below Ann's sign-off turns her soup into a fish pie.
- A thank-you cancels the earlier order if its sign-off isn't exactly as in From. That happened with
  "Ann Lee" from "Lee, Ann", and with `*Ann Lee*`, "Annie" and "Thanks Ann 🙂". So does one that has
  "❤️", a server's banner, an inline PGP signature, or "Am … schrieb Ann Lee:" above its quote. So
  does a question, such as "Is the curry hot?".
- A dish counts when the words beside it say otherwise. "Tomato soup: N", "Tomato soup: Not
  selected", "Soup: minestrone" and `| Tomato soup | £3 | |` each count a tomato soup. "Curry, lamb"
  counts a chicken curry, and "I'm allergic to nuts and fish" a fish pie.
- Each line is read alone. So "Allergies: / fish" and a wrapped "Fish and / chips" count a fish pie,
  "I don't want the / curry" a curry, and "Soup please / Actually, curry instead" both.
- A filled-in field isn't counted if its label is a short name, as in "Soup: Tomato soup".
- "Also a salad" replaces the earlier order, while "Cancel" below a sign-off leaves it standing.
- From isn't authenticated, so anyone can cancel or replace a colleague's order.
