# Notes

## Open questions about the spec
- **Can one person order two portions?** The spec says that a count is the number of counted
  *orders* for a dish. So "2 x soup" counts once, and the line is listed for the cook to decide.
- **Does a correction that can't be read replace the order before it?** It's the sender's last
  order, so it does, and nothing is counted for them. The sheet says so, and shows what it replaced.
- **Whose order is a forwarded form?** It's counted for the person who forwarded it, at the time the
  forward was received. So someone who forwards forms for two colleagues has only the last counted.
- **Is an order received exactly at the cutoff on time?** No, since the spec says "before".

## Rules that must always hold
1. I'm counted once, for the last order of mine that the server received before the cutoff.
2. An order of mine that came too late never changes what I get, whatever its Date says.
3. Each count on the sheet is the number of counted orders for that dish.
4. If I ask for something that isn't on the menu, the cook sees it under my name.
5. No mail vanishes: one that can't be read is listed, and doesn't stop the rest being counted.
