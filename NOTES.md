# Notes

## Open questions about the spec
None.

## Rules that must always hold
1. With no limit on the forfeit, I never pay more cash than I have to. Within my limit I pay the
   least cash that I can, or I'm told that it may not be the least.
2. Nothing pays for goods that it isn't allowed to buy.
3. I'm never asked for a piece that I don't hold.
4. Every cent is accounted for: each item is paid exactly, and all that I hand over is spent, given
   back as change or shown as forfeited.
5. The excess on a no-change token is forfeited, and never comes back as cash.
6. I never hand over a piece that I could have kept without paying more cash.
7. Of the ways to pay the least cash, I get the one that forfeits least, or I'm told that it may not
   be.
8. I never forfeit more than my limit.
9. If I add goods of one category up to the room shown, the same pieces and the same cash pay for it
   all, and I get the same change.
10. If I save nothing, I get the receipt that I did before kinds could be saved, unless a search
    stopped early then.
11. Saving a kind never leaves me paying cash in its place.
12. However my pieces are spread over `hold` lines, I pay the same cash, forfeit the same and keep
    as much of my saved kinds.
13. I hand over as little of my saved kinds as will do, or I'm told that I might keep more.

## Other rules
- Change can't be spent on the same basket, or a produce voucher would buy soap by way of its
  change. Change and cash due are shown apart, and one is never taken off the other.
- When a token and a voucher that gives change are both needed, the token is spent in full, and the
  excess is the voucher's. So a $5 token and a $5 voucher for $5.01 of produce give $4.99 of change.
- The receipt doesn't warn when only the choice between unsaved kinds, or of the fewest pieces, is
  unsettled, since the shopper loses no money. Nor does it if saving leaves the change unsettled.
- A cent of cash is worth a whole token, unless a limit forbids it. With no limit, a $5.00 no-change
  token is spent on the last $0.01, and $4.99 is forfeited.
- Matching tokens aren't earned in the sale, or tied to another payment. They're pieces that the
  shopper already holds, and the market's rules treat them like any other kind.
- The shopper's cash isn't limited. It buys anything, in any amount, and isn't listed.
- If the answer with no limit keeps within the limit, it's the answer, with any warning that it has.
  That's judged as if nothing were saved.
- The room is a promise about this receipt's pieces and cash. Under a limit, ringing up the larger
  basket may choose other pieces that leave less cash due.
- Of the ways with the least cash and forfeit, the one that hands over least of the saved kinds
  wins, by their face value together. That comes before the change and every later tie-break, even
  between kinds with the same rules.
- A shopper never forfeits more to save a kind, even a cent. For $4.99 of produce, a saved $10
  voucher is handed over for $5.01 of change, where five $1 tokens would forfeit $0.01.
- Saving only changes which pieces are handed over. A saved piece that's handed over pays for what
  it would if it weren't saved. Saving never brings the warning about the cash or the one about the
  waste.
- If the cash or the forfeit may not be least, then nor may the saved value, so a receipt that hands
  over a saved piece has the warning about saving too.
- A `save` line can be anywhere in a sale, and names one kind that the rules have. The kind needn't
  be held, and can be named twice.
- If the cash is known to be lowest within the limit, and only the waste is unsettled, the receipt
  has the same warning as it would with no limit.
- The row `because of the limit` is also shown when the cash may not be the lowest. It's always the
  cash due less what would be due with no limit.
- A piece can pay for several items, and an item can be shared among pieces and cash.
- Within a category, vouchers and tokens pay for the earlier items, and cash falls on the later
  ones.
- Of two kinds that buy equally many goods, a tie goes to the one that the rules list first. Kinds
  with the same goods and the same rule on change count as one kind in every tie-break but saving.
  It's listed where the first of them is, whichever of them the shopper holds.
- A tie goes to a kind by handing over more of its face value. Of the kinds that are handed over,
  the one that wins ties pays all that it can, so the change or forfeit falls on the others.
- Within a kind, the change or forfeit is shown on the smallest pieces that are handed over.
- An empty basket, an empty wallet, a free item and a count of 0 are all accepted. A negative price
  or a fraction of a cent is refused.
- Two `hold` lines for the same piece add up, and stay apart on the receipt. The first is used up
  first.
- Names are matched exactly, case included. Goods have to be listed before a kind that buys them,
  and a kind can only be listed once.
- A line ends at LF, CR LF, CR, a vertical tab, a form feed, U+0085, U+2028 or U+2029.
- A line that begins with # is a comment. A comment can't follow anything else, so a category can't
  begin with #. In an item's name, # is just a character.
- An item with no name is called by its category.
- A receipt prints every name whole. A label of over 200 bytes isn't lined up with the other rows.
