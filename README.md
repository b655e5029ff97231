# tender

At a farmers market, a shopper may pay for one basket with vouchers, matching tokens and cash. Each
kind of voucher or token may only buy certain goods, and some kinds give no change, so their excess
is forfeited. This program says which pieces to hand over, what each pays for, and how much cash is
still due, so that the shopper pays as little cash as the market's rules allow. It's a Stet library,
with a small command for the cashier.

## The command
Build it, and give it the market's rules and a sale:
```
stet build
tmp/main examples/rules.txt examples/sale.txt
```
Without its second file, it reads the sale from standard input. The rules list the categories of
goods, and then each kind of payment, as `kind NAME no-change|gives-change VALUE... buys GOODS...`:
```
# Every category that's sold. No kind below buys crafts, so only cash can.
goods produce dairy bread honey crafts

kind match   no-change     1 2   buys produce
kind senior  no-change     5     buys produce honey
kind snap    no-change     1     buys produce dairy bread honey
kind health  gives-change  5 10  buys produce dairy
```
A sale has the basket, as `item PRICE GOODS NAME`, and the wallet, as `hold COUNT KIND VALUE`:
```
item 4.50 produce Tomatoes
item 3.25 produce Kale
item 6.50 dairy   Goat cheese
item 7.00 bread   Sourdough
item 4.00 crafts  Soap

hold 4 match  2
hold 6 snap   1
hold 1 senior 5
hold 1 health 10
```
It prints:
```
Hand over 6 x $1.00 snap      $6.00
  for Sourdough               $6.00

Hand over 1 x $5.00 senior    $5.00
  for Tomatoes                $4.50
  for Kale                    $0.50

Hand over 1 x $10.00 health  $10.00
  for Kale                    $2.75
  for Goat cheese             $6.50
  change                      $0.75

Pay in cash                   $5.00
  for Sourdough               $1.00
  for Soap                    $4.00

Basket                       $25.25
Paid by vouchers and tokens  $20.25
Forfeited                     $0.00
Change to give back           $0.75
Cash due                      $5.00
```
Amounts are in dollars, and a basket or a piece can be up to $40,000,000. The exit code is 1 for a
mistake in the rules or the sale, 2 for a wrong command line or a file that can't be read, and 3 if
the receipt couldn't be written.

### Which pieces it chooses
The lowest cash comes first. Ties go to the least forfeited, then to handing over least of any saved
kinds, then to the least change, then to spending no-change kinds and those that buy the fewest
goods, and then to the fewest pieces of each. NOTES.md has the finer rules.

### Losing less on no-change pieces
A receipt that forfeits anything says what more the shopper could take for nothing. For $5.05 of
peaches and two $5 senior vouchers, that's:
```
Forfeited                     $4.95
Change to give back           $0.00
Cash due                      $0.00

Room for more produce         $4.95
  or honey                    $4.95
```
Each row is the most of that category alone that the same pieces and the same cash could also pay
for, with the same change. The pieces may swap what they pay for.

Or the sale can have one line, anywhere, such as `forfeit-limit 1.00`. The whole sale then forfeits
no more than that, and the cash due is the lowest that allows. The receipt says what the limit
costs:
```
Forfeited                    $0.00
Change to give back          $0.00
Cash due                     $0.05
  because of the limit       $0.05
```

### Saving a kind for another day
A sale can have lines such as `save match`, anywhere, that each name one kind. For $10 of corn, a
shopper with five $2 match tokens and two $5 senior vouchers then hands over the vouchers.

Saving never costs cash, and never forfeits more. Within that, as little of the saved kinds is
handed over as will do, by their face value together, even if that means more change. So for $4 of
corn the same shopper hands over two tokens, since a voucher would forfeit $1.

## The library
Copy the .stet files in src/, apart from main.stet, to a folder of your program, such as
src/tender/.
```
import ./tender/input
import ./tender/market { Item, Sale, Stack }
import ./tender/tender

fn main() {
  market = input.read_market("goods produce soap\nkind match no-change 2 buys produce")
  sale = Sale {
    basket: [
      Item { name: "Kale", goods: "produce", price: 350 },
      Item { name: "Soap", goods: "soap", price: 400 },
    ],
    wallet: [Stack { kind: "match", value: 200, count: 3 }],
  }

  split = tender.split(market, sale)
  Console.print("{split.tenders[0].count} tokens, {split.forfeited()} lost, {split.cash_due()} due")
}
```
That prints `2 tokens, 50 lost, 400 due`, since the library counts in cents. What goes in is in
src/market.stet, where you can also build a `Market` without any text, and what comes out is in
src/splits.stet.

To set a limit, give the `Sale` a `forfeit_limit`, such as 100, and read the extra cash from the
`Split`'s `cost_of_limit`. To save kinds, give the `Sale` its `saved_kinds`, such as
`Set.of(["match"])`. Each of the `Split`'s `rooms` has its `goods` and its `amount`.

## The three warnings
Finding the best pieces can take very long, so each search stops after a set amount of work. The
receipt is then still a correct way to pay, and it ends with a warning if other pieces might do
better. A program that uses the library finds the same in three fields of the `Split`.

- "The forfeit is within the limit, but other pieces might leave less cash due." This can only
  happen under a limit that costs cash. `is_lowest_cash` is then false.
- "The cash due is the lowest possible, but other pieces might forfeit less or need less change."
  `is_least_waste` is then false. The receipt leaves this out if it has the warning above, and it
  never has it if nothing is forfeited or given back.
- "Other pieces might keep more of the saved kinds." This comes last, and only if a saved piece is
  handed over. `is_least_saved` is then false.

`split` takes an `effort` after the sale, which lets the searches do more work or less. By default,
each may run for about a third of a second, and then do as much work again by another method.

## Measured limits
This table counts the warnings on drawn sales. Each had a dozen items, about $20 of each kind, a
limit under $1, and about half of its kinds saved. A third were in whole dollars, a third could also
have nickels, dimes and quarters, and a third could have cents and quarters. Half were at markets
where a limit is hard to settle: each kind buys up to three categories, at most one gives change,
and the limit is 0.

| Kinds held | Sales  | Cash may not be lowest | Waste may not be least | More might be saved |
|-----------:|-------:|-----------------------:|-----------------------:|--------------------:|
|          5 | 30,000 |                      0 |                      0 |                   0 |
|          8 |  6,000 |                      2 |                      2 |                   2 |
|         12 |  1,200 |                      3 |                      5 |                   5 |
|         16 |  1,200 |                      6 |                      7 |                 199 |
|         24 |    300 |                      5 |                      5 |                 115 |

So with cents, eight kinds can be enough to leave a limit or saving unsettled. Without cents, the
first warnings came at sixteen. With no limit, saving was unsettled about as often. These are
measurements and not promises: even one kind can bring every warning, if it has sixty unrelated
denominations.

Most of the five-kind sales took a millisecond or two. With coins, one in a hundred took about half
a second or more, and the slowest two seconds. The slowest sale of all took four.

`effort` doesn't limit all of the work. A sale can take seconds if the shopper holds hundreds of
kinds, or if the basket has thousands of categories.

## What's proved, and what's only tested
### Proved
`split` refuses a sale exactly when the sale or the rules name unknown goods, the shopper holds an
unknown kind or denomination, an unknown kind is saved, or the basket is over $40,000,000.

### Checked on every call
The searches aren't proved. Instead, `split` audits its own answer, and panics rather than return
one that fails. It's proved that an answer that passes the audit keeps the rules below, and
src/promises.stet has their exact words.

**The cash is lowest.** With no limit, or one that's said to cost nothing, no way to pay leaves less
cash due, whatever is saved, and `is_lowest_cash` is true. The forfeit is within any limit, and the
limit costs no more cash than it's said to.

**The payments are allowed, and they add up.** The shopper holds every piece that's handed over, and
nothing pays for goods that it may not buy. Each item is paid exactly, and the pieces and the cash
come to the basket, the change and the forfeit. A no-change piece gets no change, and a piece that
gives change forfeits nothing. The payments are in order, none is repeated or for nothing, and a
`hold` line has one exactly when some of its pieces are handed over.

**No piece is spare.** Without any one of them, the others that are handed over would leave more
cash due. The change or forfeit on a `hold` line is less than one of its pieces, and no piece comes
back whole as change by way of others that could have paid in its place. Most of one still can: a $5
token and a $5 voucher for $5.01 of produce leave $4.99 of change.

**The room is real.** The no-change pieces that are handed over can pay for each room that's shown,
with the same cash and change, and no room takes the basket over $40,000,000.

**A doubt about saving has a cause.** `is_least_saved` is only false if a saved piece is handed
over.

### Only tested
It's only tested that the audit always passes, so that a sale that isn't refused gets an answer.

It's only tested that a receipt with no warning has the lowest cash under a limit that costs
something, forfeits least and keeps most of the saved kinds. So is the order of the later ties,
which a search that stops early may leave unsettled. Thousands of small sales are compared with a
model that tries every way to spend every piece, and sales at real prices are compared with every
mix of their pieces. The same model checks that a limit's cost isn't overstated. Another checks that
each room is as large as it can be, and that none is left out.

It's only tested that saving costs no cash under a limit and never forfeits more, and that spreading
pieces over `hold` lines changes no total or warning. Those tests also stop the searches early.
Others expect no warning for drawn ordinary sales, with about $100 in five kinds.

The proofs start at the `Market` and the `Sale`, and stop at the fields of the `Split`. So reading
the text, printing the receipt and its warnings, and the totals from `Split`'s methods are only
tested. Thousands of drawn receipts are read back from their text, and have to add up.

To run the proofs and the tests, use `stet prove --thorough` and `stet test --thorough --scripts`.
