# Notes

## Open questions about the spec
None.

## Rules that must always hold
1. With no limit on the forfeit, I never pay more cash than I have to. Within my limit I pay the
   least cash that I can, or I'm told that it may not be the least. Saving a kind never costs me
   cash.
2. Nothing pays for goods that it isn't allowed to buy.
3. I only hand over pieces that I hold, and never one that I could have kept without paying more
   cash.
4. Every cent is accounted for: each item is paid exactly, and all that I hand over is spent, given
   back as change or shown as forfeited.
5. The excess on a no-change token is forfeited, and never comes back as cash.
6. I never forfeit more than my limit.
7. Of the ways to pay the least cash, I get one that forfeits least, and of those, one that hands
   over least of my saved kinds. If either may not be so, I'm told.
8. If I add goods of one category up to the room shown, the same pieces and the same cash pay for it
   all, and I get the same change.
9. However my pieces are spread over `hold` lines, I pay the same cash, forfeit the same and keep as
   much of my saved kinds.

## Other rules
### Paying
- The shopper's cash isn't limited. It buys anything, in any amount, and isn't listed.
- A cent of cash is worth a whole token, unless a limit forbids it. With no limit, a $5.00 no-change
  token is spent on the last $0.01, and $4.99 is forfeited.
- Change can't be spent on the same basket, or a produce voucher would buy soap by way of its
  change. Change and cash due are shown apart, and one is never taken off the other.
- Matching tokens aren't earned in the sale, or tied to another payment. They're pieces that the
  shopper already holds, and the market's rules treat them like any other kind.
- A piece can pay for several items, and an item can be shared among pieces and cash. Within a
  category, pieces pay for the earlier items, and cash falls on the later ones.

### Ties
- Of two kinds that buy equally many goods, a tie goes to the one that the rules list first. Kinds
  with the same goods and the same rule on change count as one kind in every tie-break but saving.
  It's listed where the first of them is, whichever of them the shopper holds.
- A tie goes to a kind by handing over more of its face value, and that kind pays all that it can.
  So the change or forfeit falls on the others, and a token is spent in full before a voucher that
  gives change. Within a kind, it's shown on the smallest pieces that are handed over.

### Limits, saving and warnings
- If the answer with no limit and nothing saved keeps within the limit, the limit changes nothing,
  and the answer has any warning that it would have had.
- The row `because of the limit` is always the cash due less what would be due with no limit, even
  when the cash may not be the lowest.
- The room is a promise about this receipt's pieces and cash. Under a limit, ringing up the larger
  basket may choose other pieces that leave less cash due.
- Saving only changes which pieces are handed over, even between kinds with the same rules. A saved
  piece that's handed over pays for what it would if it weren't saved.
- The receipt doesn't warn when only the choice between unsaved kinds, or of the fewest pieces, is
  unsettled, since the shopper loses no money. Nor does it if saving leaves the change unsettled:
  saving never brings the warning about the cash or the one about the waste.
- If the cash or the forfeit may not be least, then nor may the saved value, so a receipt that hands
  over a saved piece has the warning about saving too.

### The text
- An empty basket, an empty wallet, a free item and a count of 0 are all accepted. A negative price
  or a fraction of a cent is refused.
- Two `hold` lines for the same piece add up, and stay apart on the receipt. The first is used up
  first.
- A saved kind needn't be held, and can be named twice.
- Names are matched exactly, case included. Goods have to be listed before a kind that buys them,
  and a kind can only be listed once.
- A line ends at LF, CR LF, CR, a vertical tab, a form feed, U+0085, U+2028 or U+2029.
- A line that begins with # is a comment. A comment can't follow anything else, so a category can't
  begin with #. In an item's name, # is just a character.
- An item with no name is called by its category.
- A receipt prints every name whole. A label of over 200 bytes isn't lined up with the other rows.
