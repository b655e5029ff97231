# Reviews
Each review describes the commit that it names. The owner has since settled every question below,
and NOTES.md has the rules.

## 2027-01-06, at d82ab34: no bug found

### What I tried
- About 39,000 drawn sales through the built command, against a separate solver that tries every
  total of every kind. They had up to six kinds, some with the same rules, with limits and saved
  kinds, and a quarter were scaled up toward $40,000,000. The cash, forfeit, saved value, change,
  cost of the limit and rooms all agreed. Where saving could keep nothing back, the receipt was the
  one with nothing saved.
- About 71,000 more, with up to nine kinds or forty items, many with coins or a card's balance held
  as cents. Each was rung up again with nothing saved, and with saved pieces left out. Saving never
  cost cash, forfeited more or brought a warning. Five handed over more of a saved kind than they
  had to, as in 1 below.
- The library: README.md's program, an unknown saved kind, and 20,000 sales at eight efforts from 0
  up, with and without saving. None failed its audit, and saving never made one worse.
- Odd amounts, huge counts, bad `save` lines, `save` in a name or a comment, control characters, an
  empty sale, the wrong file, and a full disk. A wallet of 300 kinds took 0.8 s, and one of 2,000
  took 11 s.

### For the owner to decide
The ticket or NOTES.md allows each of these, but a shopper could lose by them.

**1. Saving can fail with no warning, even in a simple sale.** The ticket lets its search stop
early, and that takes less than README.md suggested. With these rules:
```
goods produce bread
kind token no-change 1    buys produce bread
kind card  no-change 0.01 buys produce bread
```
ring up `item 120 produce`, `hold 20000 card 0.01`, `save token`, and 17 lines of `hold 1 token 1`.
The card alone would pay, but all 17 saved tokens are handed over, with $103 of the card. With 16
such lines, or one line of `hold 20 token 1`, every token is kept. For a $2,100 item, with
`hold 1000000 card 0.01` and one line of `hold 50 token 1`, all 50 are handed over.

It also happens without repeated `hold` lines, in a $44.99 basket:
```
goods produce dairy bread honey
kind senior  no-change    5         buys produce honey
kind snap    no-change    1         buys produce dairy bread honey
kind kids    no-change    2         buys produce
kind quarter no-change    0.25      buys produce dairy bread
kind card    gives-change 0.01      buys produce dairy
kind dime    no-change    0.10 0.25 buys produce honey
```
```
item 8.00 produce
item 14.94 dairy
item 10.40 bread
item 11.65 honey
hold 7 senior 5
hold 17 snap 1
hold 3 kids 2
hold 40 quarter 0.25
hold 1910 card 0.01
hold 32 dime 0.10
hold 4 dime 0.25
save card
save dime
save quarter
```
That hands over $11.99 of the saved kinds, where $8.99 would do with no cash, forfeit or change. The
library finds the $8.99 with ten times the effort. Every miss that I saw had a balance held as
cents. Is it acceptable that neither the cashier nor a caller can tell?

**2. A saved voucher is broken to avoid forfeiting a cent.** This is the open question in NOTES.md,
at its worst. With examples/rules.txt, ring up `item 4.99 produce`, `hold 5 match 1`,
`hold 1 health 10` and `save health`. The saved $10 voucher is handed over, for $5.01 of change,
though the tokens would pay and forfeit $0.01. Adding `forfeit-limit 1` changes nothing. The ticket
says that saved pieces go "only when the shopper's other pieces aren't enough", and here the cashier
still has to leave the voucher off the sale. Should saving come before the forfeit?

**3. A token can raise a voucher's change.** With the same rules, `item 5.01 produce`,
`hold 1 senior 5` and `hold 1 health 5` give $4.99 of change. The voucher alone would pay all but a
cent, so in effect $4.99 of the no-change piece comes back as cash. NOTES.md chooses this. Would the
programs that issue the pieces accept it?

**4. With no limit, a whole piece is spent to save a cent.** `item 5.01 produce` and
`hold 2 senior 5` forfeit $4.99. SPEC.md asks for the lowest cash, the receipt shows the loss, and
`forfeit-limit` prevents it, but only if the cashier types it in each sale.

## 2027-01-06, at 24b25db: one small bug

### Bug: an ordinary sale with a limit is told that its cash may not be the lowest
The rules, and a sale with $100.75 in five kinds, of which only 15 pieces are quarters:
```
goods dairy bread honey meat eggs
kind baker  no-change    0.25 2 buys bread honey
kind health gives-change 2      buys eggs meat
kind kids   no-change    0.25 1 buys bread dairy
kind farm   no-change    0.25 2 buys eggs
kind snap   no-change    2 5    buys bread dairy honey meat
```
```
item 18.60 bread
item 10.60 dairy
item 15.90 eggs
hold 7 baker 0.25
hold 11 baker 2
hold 7 health 2
hold 3 kids 0.25
hold 21 kids 1
hold 5 farm 0.25
hold 8 farm 2
hold 7 snap 2
hold 2 snap 5
forfeit-limit 0
```
**The right answer** is $0.20 due, with no warning. Only no-change pieces buy the $29.20 of bread
and dairy, and they're all multiples of $0.25. The ticket for the limit (TICKET.md at 10f6812) says
that the warning "shouldn't happen for an ordinary sale, of a dozen items and about $100 in pieces
of five kinds". README.md says that the lowest cash is known for those, with "some of them
quarters", and only excepts hundreds of coins or dozens of kinds.

**The program** takes a second, asks for $0.20, and ends with `The forfeit is within the limit, but
other pieces might leave less cash due.`

I found this wallet by steering toward slow sales, and none of 120,000 plainly drawn five-kind sales
had that warning. But this wallet got it for 38 of 300 drawn baskets, each a dozen items of bread,
dairy or eggs at $1 to $7. In all 38, twenty times the effort found the same cash and gave no
warning, so I saw no money lost.

### What I tried
I looked where the review above didn't.
- The later tie-breaks. About 40,000 drawn sales, with limits, saved kinds and kinds with the same
  rules, agreed with a separate exhaustive solver on each kind's total, the fewest pieces, which
  kind and pieces bear the change or forfeit, and cash falling on the later items.
- The same sales through older builds. With nothing saved, each receipt was the one from 9c12546.
  With no limit either, the pieces and payments were those from af5aa15.
- Saving in whole dollars: 60,000 sales of five to eight kinds. The 593 slow ones were run again
  with twenty times the effort, which never kept more of a saved kind. One had less cash (1 below).
- The example files cut short at every byte, a link, a slow pipe, a folder, closed input and output,
  a sale given twice, a receipt piped back in, and names in Chinese, Hebrew and emoji.
- The library, copied into a new project, where it builds and proves. I gave it empty names, a line
  break in a name, kinds with no goods or no values, and the largest count, piece and effort.

### For the owner to decide
README.md allows both of these.

**1. With a limit, eight kinds in whole dollars are enough to cost needless cash.** The receipt does
warn, but README.md suggests that it takes hundreds of coins or dozens of kinds.
```
goods produce dairy bread honey meat eggs plants
kind a no-change    4    buys produce bread honey
kind b no-change    1 10 buys produce dairy bread meat
kind c no-change    1 4  buys produce honey plants
kind d no-change    1 2  buys produce honey meat
kind e no-change    1    buys dairy bread meat eggs plants
kind f no-change    1 10 buys produce dairy honey eggs
kind g gives-change 4    buys produce honey
kind h no-change    1 5  buys produce dairy bread honey meat eggs plants
```
```
item 14.25 dairy
item 12.25 plants
item 1 bread
item 9.75 meat
item 31.25 produce
item 10.25 eggs
hold 8 a 4
hold 11 b 1
hold 1 b 10
hold 5 c 1
hold 3 c 4
hold 9 d 1
hold 4 d 2
hold 12 e 1
hold 6 f 1
hold 1 f 10
hold 6 g 4
hold 12 h 1
hold 2 h 5
forfeit-limit 0
```
That asks for $0.50 "because of the limit". Leave off `hold 8 a 4`, and nothing is due or forfeited.
It was one sale of 15,000 with eight kinds. Is that rare enough?

**2. Saving can fail with no warning without any cents, if each token has its own line,** as from a
till that scans them. With examples/rules.txt, ring up `item 280 produce`, 280 lines of
`hold 1 snap 1`, `hold 20 match 2` and `save match`. The snap alone would pay, but all $40 of the
saved match is handed over. With one line of `hold 280 snap 1`, or with $250 and 250 lines, it's all
kept. Should the answer depend on how the wallet is typed in?
