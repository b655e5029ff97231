# Reviews

## 2027-01-06, at d82ab34: no bug found

### What I tried
- About 39,000 drawn sales through the built command, against a separate solver that tries every
  total of every kind. They had up to six kinds, some with the same rules, with limits and saved
  kinds, and a quarter were scaled up toward $40,000,000. The cash, forfeit, saved value, change,
  cost of the limit and rooms all agreed. Where saving could keep nothing back, the receipt was the
  one with nothing saved.
- About 71,000 more, with up to nine kinds or forty items, many with coins or a card's balance held
  as cents. Each was rung up again with nothing saved, and with saved pieces left out. Saving never
  cost cash, forfeited more or brought a warning. Five handed over more of a saved kind than they
  had to, as in 1 below.
- The library: README.md's program, an unknown saved kind, and 20,000 sales at eight efforts from 0
  up, with and without saving. None failed its audit, and saving never made one worse.
- Odd amounts, huge counts, bad `save` lines, `save` in a name or a comment, control characters, an
  empty sale, the wrong file, and a full disk. A wallet of 300 kinds took 0.8 s, and one of 2,000
  took 11 s.

### For the owner to decide
The ticket or NOTES.md allows each of these, but a shopper could lose by them.

**1. Saving can fail with no warning, even in a simple sale.** The ticket lets its search stop
early, and that takes less than README.md suggested. With these rules:
```
goods produce bread
kind token no-change 1    buys produce bread
kind card  no-change 0.01 buys produce bread
```
ring up `item 120 produce`, `hold 20000 card 0.01`, `save token`, and 17 lines of `hold 1 token 1`.
The card alone would pay, but all 17 saved tokens are handed over, with $103 of the card. With 16
such lines, or one line of `hold 20 token 1`, every token is kept. For a $2,100 item, with
`hold 1000000 card 0.01` and one line of `hold 50 token 1`, all 50 are handed over.

It also happens without repeated `hold` lines, in a $44.99 basket:
```
goods produce dairy bread honey
kind senior  no-change    5         buys produce honey
kind snap    no-change    1         buys produce dairy bread honey
kind kids    no-change    2         buys produce
kind quarter no-change    0.25      buys produce dairy bread
kind card    gives-change 0.01      buys produce dairy
kind dime    no-change    0.10 0.25 buys produce honey
```
```
item 8.00 produce
item 14.94 dairy
item 10.40 bread
item 11.65 honey
hold 7 senior 5
hold 17 snap 1
hold 3 kids 2
hold 40 quarter 0.25
hold 1910 card 0.01
hold 32 dime 0.10
hold 4 dime 0.25
save card
save dime
save quarter
```
That hands over $11.99 of the saved kinds, where $8.99 would do with no cash, forfeit or change. The
library finds the $8.99 with ten times the effort. Every miss that I saw had a balance held as
cents. Is it acceptable that neither the cashier nor a caller can tell?

**2. A saved voucher is broken to avoid forfeiting a cent.** This is the open question in NOTES.md,
at its worst. With examples/rules.txt, ring up `item 4.99 produce`, `hold 5 match 1`,
`hold 1 health 10` and `save health`. The saved $10 voucher is handed over, for $5.01 of change,
though the tokens would pay and forfeit $0.01. Adding `forfeit-limit 1` changes nothing. The ticket
says that saved pieces go "only when the shopper's other pieces aren't enough", and here the cashier
still has to leave the voucher off the sale. Should saving come before the forfeit?

**3. A token can raise a voucher's change.** With the same rules, `item 5.01 produce`,
`hold 1 senior 5` and `hold 1 health 5` give $4.99 of change. The voucher alone would pay all but a
cent, so in effect $4.99 of the no-change piece comes back as cash. NOTES.md chooses this. Would the
programs that issue the pieces accept it?

**4. With no limit, a whole piece is spent to save a cent.** `item 5.01 produce` and
`hold 2 senior 5` forfeit $4.99. SPEC.md asks for the lowest cash, the receipt shows the loss, and
`forfeit-limit` prevents it, but only if the cashier types it in each sale.
