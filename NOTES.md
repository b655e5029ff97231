# Notes

## Open questions about the spec
- **May change be spent on the same basket?** We say no. Otherwise a produce voucher would buy soap
  by way of its change. Change and cash due are shown apart, and one is never taken off the other.
- **When a token and a voucher that gives change are both needed, whose is the excess?** We say the
  voucher's, since the token is spent in full. So a $5 token and a $5 voucher for $5.01 of produce
  give $4.99 of change in cash, where the voucher alone would give none. If that counts as the
  token's excess coming back, the voucher should be spent first and the $4.99 forfeited.
- **Should the receipt warn when only a tie-break is unsettled?** We say no. If the search stops
  early with nothing wasted, the shopper loses no money, but may hand over more pieces or a more
  flexible kind than the ties below call for. A warning would show on receipts with nothing to mend.
- **Is a cent of cash worth a whole token?** The spec asks for the lowest cash, so yes: a $5.00
  no-change token is spent on the last $0.01, and $4.99 is forfeited. A shopper who would rather
  keep it leaves it out of the sale.
- **Are matching tokens earned in the sale, or tied to another payment?** We say no. They're pieces
  that the shopper already holds, and the market's rules treat them like any other kind.
- **Is the shopper's cash limited?** We say no. Cash buys anything, in any amount, and isn't listed.

## Rules that must always hold
1. I never pay more cash than I have to.
2. Nothing pays for goods that it isn't allowed to buy.
3. I'm never asked for a piece that I don't hold.
4. Every cent is accounted for: each item is paid exactly, and all that I hand over is spent, given
   back as change or shown as forfeited.
5. The excess on a no-change token is forfeited, and never comes back as cash.
6. I never hand over a piece that I could have kept without paying more cash.
7. Of the ways to pay the least cash, I get the one that forfeits least, or I'm told that it may not
   be.

## Other rules
- A piece can pay for several items, and an item can be shared among pieces and cash.
- Within a category, vouchers and tokens pay for the earlier items, and cash falls on the later ones.
- Of two kinds that buy equally many goods, a tie goes to the one that the rules list first. Kinds
  with the same goods and the same rule on change count as one kind in every tie-break, which is
  listed where the first of them is, whichever of them the shopper holds.
- A tie goes to a kind by handing over more of its face value. Of the kinds that are handed over, the
  one that wins ties pays all that it can, so the change or forfeit falls on the others.
- Within a kind, the change or forfeit is shown on the smallest pieces that are handed over.
- An empty basket, an empty wallet, a free item and a count of 0 are all accepted. A negative price
  or a fraction of a cent is refused.
- Two `hold` lines for the same piece add up, and stay apart on the receipt.
- Names are matched exactly, case included. Goods have to be listed before a kind that buys them, and
  a kind can only be listed once.
- A line ends at LF, CR LF, CR, a vertical tab, a form feed, U+0085, U+2028 or U+2029.
- A line that begins with # is a comment. A comment can't follow anything else, so a category can't
  begin with #. In an item's name, # is just a character.
- An item with no name is called by its category.
- A receipt prints every name whole. A label of over 200 bytes isn't lined up with the other rows.
