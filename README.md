# tender

Splits a farmers market basket among restricted vouchers, matching tokens and cash, so that the
shopper pays as little cash as the market's rules allow. It's a Stet library, with a small command
for the cashier.

## The command
```
stet build
tmp/main examples/rules.txt examples/sale.txt
```
Without its second file, it reads the sale from standard input. The rules list the categories of
goods, and then each kind of payment, as `kind NAME no-change|gives-change VALUE... buys GOODS...`:
```
# Every category that's sold. No kind below buys crafts, so only cash can.
goods produce dairy bread honey crafts

kind match   no-change     1 2   buys produce
kind senior  no-change     5     buys produce honey
kind snap    no-change     1     buys produce dairy bread honey
kind health  gives-change  5 10  buys produce dairy
```
A sale has the basket, as `item PRICE GOODS NAME`, and the wallet, as `hold COUNT KIND VALUE`:
```
item 4.50 produce Tomatoes
item 3.25 produce Kale
item 6.50 dairy   Goat cheese
item 7.00 bread   Sourdough
item 4.00 crafts  Soap

hold 4 match  2
hold 6 snap   1
hold 1 senior 5
hold 1 health 10
```
It prints:
```
Hand over 6 x $1.00 snap      $6.00
  for Sourdough               $6.00

Hand over 1 x $5.00 senior    $5.00
  for Tomatoes                $4.50
  for Kale                    $0.50

Hand over 1 x $10.00 health  $10.00
  for Kale                    $2.75
  for Goat cheese             $6.50
  change                      $0.75

Pay in cash                   $5.00
  for Sourdough               $1.00
  for Soap                    $4.00

Basket                       $25.25
Paid by vouchers and tokens  $20.25
Forfeited                     $0.00
Change to give back           $0.75
Cash due                      $5.00
```
Amounts are in dollars, and a basket or a piece can be up to $40,000,000. The exit code is 1 for a
mistake in the rules or the sale, 2 for a wrong command line or a file that can't be read, and 3 if
the receipt couldn't be written.

### Losing less on no-change pieces
A receipt that forfeits anything says what more the shopper could take for nothing. For $5.05 of
peaches and two $5 senior vouchers, that's:
```
Forfeited                     $4.95
Change to give back           $0.00
Cash due                      $0.00

Room for more produce         $4.95
  or honey                    $4.95
```
Each row is the most of that category alone that the same pieces and the same cash could also pay
for, with the same change. The pieces may swap what they pay for.

Or the sale can have one line, anywhere, such as `forfeit-limit 1.00`. The whole sale then forfeits
no more than that, and the cash due is the lowest that allows. The receipt says what the limit
costs:
```
Forfeited                    $0.00
Change to give back          $0.00
Cash due                     $0.05
  because of the limit       $0.05
```

### Saving a kind for another day
A sale can have lines such as `save match`, anywhere, that each name one kind. For $10 of corn, a
shopper with five $2 match tokens and two $5 senior vouchers then hands over the vouchers.

Saving never costs cash, and never forfeits more. Within that, as little of the saved kinds is
handed over as will do, by their face value together, even if that means more change. So for $4 of
corn the same shopper hands over two tokens, since a voucher would forfeit $1.

If a saved piece is handed over, and the saved value isn't known to be least, the receipt ends with
this, after any other warning:
```
Other pieces might keep more of the saved kinds.
```

## The library
Copy the .stet files in src/, apart from main.stet, to a folder of your program, such as
src/tender/.
```
import ./tender/input
import ./tender/market { Item, Sale, Stack }
import ./tender/tender

fn main() {
  market = input.read_market("goods produce soap\nkind match no-change 2 buys produce")
  sale = Sale {
    basket: [
      Item { name: "Kale", goods: "produce", price: 350 },
      Item { name: "Soap", goods: "soap", price: 400 },
    ],
    wallet: [Stack { kind: "match", value: 200, count: 3 }],
  }

  split = tender.split(market, sale)
  Console.print("{split.tenders[0].count} tokens, {split.forfeited()} lost, {split.cash_due()} due")
}
```
That prints `2 tokens, 50 lost, 400 due`, since the library counts in cents. What goes in is in
src/market.stet, where you can also build a `Market` without any text, and what comes out is in
src/splits.stet.

To set a limit, give the `Sale` a `forfeit_limit`, such as 100. The `Split` has the extra cash in
`cost_of_limit`, and `is_lowest_cash` says whether the cash is known to be lowest. Each of its
`rooms` has its `goods` and its `amount`. To save kinds, give the `Sale` its `saved_kinds`, such as
`Set.of(["match"])`. The `Split`'s `is_least_saved` is false if other pieces might keep more of
them.

## How it chooses
The lowest cash comes first. Ties go to the least forfeited, then to handing over least of the saved
kinds, then to the least change, then to spending no-change kinds and those that buy the fewest
goods, and then to the fewest pieces of each.

`hold` lines for the same piece are added up first, so how a wallet is typed makes no difference to
the cash, the forfeit or what's kept. They stay apart on the receipt.

The cash is found by a maximum flow. The ties are a subset-sum problem, so that search has a limit
on its work, which `split`'s `effort` can change. It tries each kind's totals for about a third of a
second, and if that isn't enough, it gets as much effort again to go on by bisection. If it still
stops early, the cash is the lowest, and the receipt says that other pieces might waste less. The
library says so by `is_least_waste`. If it has found a way that wastes nothing, it gives no such
warning, though the later tie-breaks may not have been settled. `effort` doesn't limit the flows
that find the cash, which can take seconds if a shopper holds hundreds of kinds.

If that answer forfeits more than the sale's limit, the lowest cash is a subset-sum problem too. One
more search finds it, and another breaks the ties, and each gets the same `effort`. If the first
stops early, the limit is still kept, and the receipt says that other pieces might leave less cash
due.

All of that is done as if nothing were saved. If the answer hands over a saved kind, a last search,
with the same `effort`, looks for pieces that pay just as much with less of it. If some is still
handed over, the receipt has the warning about saving when that search stops early, or when the cash
or the forfeit may not be least.

The rooms take two flows for each set of kinds that may buy some category. `effort` doesn't limit
those either, and they can take seconds for a basket with thousands of categories.

### Where the searches stop
These are the warnings on drawn sales, each with a dozen items, about $20 of each kind, a limit
under $1, and about half of its kinds saved. A third were in whole dollars, a third could also have
nickels, dimes and quarters, and a third cents and quarters. Half were at markets where a limit is
hard to settle: each kind buys up to three categories, at most one gives change, and the limit is 0.

| Kinds held | Sales  | Cash may not be lowest | Waste may not be least | More might be saved |
|-----------:|-------:|-----------------------:|-----------------------:|--------------------:|
|          5 | 30,000 |                      0 |                      0 |                   0 |
|          8 |  6,000 |                      2 |                      2 |                   2 |
|         12 |  1,200 |                      3 |                      5 |                   5 |
|         16 |  1,200 |                      6 |                      7 |                 199 |
|         24 |    300 |                      5 |                      5 |                 115 |

So with cents, eight kinds can be enough to leave a limit or saving unsettled. Without cents, the
first warnings came at sixteen. With no limit, saving was unsettled about as often. These are
measurements and not promises: even one kind can bring every warning, if it has sixty unrelated
denominations.

Most of the five-kind sales took a millisecond or two. With coins, one in a hundred took about half
a second or more, and the slowest two seconds. The slowest sale of all took four.

## What's proved, and what's tested
**Proved:** `split` refuses a sale exactly when the sale or the rules name unknown goods, the
shopper holds an unknown kind or denomination, an unknown kind is saved, or the basket is over
$40,000,000.

**Checked on every call:** `split` audits its own answer, and panics rather than return one that
fails. It's proved that any answer that passes keeps the rules below. A stack is the pieces on one
`hold` line, and src/promises.stet has the exact words.
- With no limit on the forfeit, the cash due is the lowest possible, whatever is saved, and
  `is_lowest_cash` is true. The same goes for a limit that's said to cost nothing.
- The forfeit is within the limit, and the limit costs no more cash than it's said to.
- `is_least_saved` is only false if a saved piece is handed over.
- Each room that's shown can be paid for by the no-change pieces that are handed over, with the same
  cash and the same change. No room takes the basket over $40,000,000.
- Nothing pays for goods that it isn't allowed to buy.
- The shopper holds every piece that's handed over.
- Each item is paid exactly. The pieces and the cash add up to the basket, the change and the
  forfeit.
- A no-change piece gets no change, and a piece that gives change forfeits nothing.
- The change or forfeit on a stack of pieces is less than one of them.
- Every piece that's handed over is needed. Without it, the others that are handed over would leave
  more cash due, however they were spent.
- No piece comes back whole as change by way of another. Among the stacks that may buy all that its
  own stack pays for, the change and forfeit add up to less than the piece. Most of it can still
  come back: a $5 token and a $5 voucher for $5.01 of produce leave $4.99 of change.
- The payments are in the order of the stacks and then of the items, and none is repeated or for
  nothing. A stack has a payment exactly when some of it is handed over.

The proofs start at the `Market` and the `Sale`, and stop at the fields of the `Split`, so they
don't cover reading the text or printing the receipt. Nor do they say that the pieces are the ones
that forfeit least, that a saved kind is kept, or that `is_least_saved` is false when it should be.

**Only tested:**
- That the audit always passes, so that a sale that isn't refused gets an answer.
- That the cash is the lowest within a limit that costs something, unless the answer says otherwise,
  and that the cost isn't overstated. Thousands of small sales are compared with the model below, at
  every limit that makes a difference, and sales at real prices with every mix of their pieces.
- That ordinary sales, of a dozen items and about $100 in five kinds, get no warning with a limit or
  with saving, whether they're in dollars, coins or a card's cents.
- That each room is as large as it can be, that none is left out, and their order. A model tries
  adding every amount of every category to thousands of small sales.
- That the forfeit is least unless the answer says otherwise, and then the change if nothing is
  saved, and the later tie-breaks, down to the kind that's listed first and the fewest pieces.
  Thousands of small sales are compared with a model that tries every way to spend every piece, and
  then scaled up to nearly the largest basket.
- That as little of the saved kinds is handed over as will do, unless the receipt says otherwise,
  and that the later ties then fall as they do without saving. Small sales are compared with the
  same model, also with too little effort, and sales at real prices with every mix of their pieces.
- That saving costs no cash under a limit either, forfeits no more and brings neither of the other
  warnings, wherever the searches stop.
- That saving is settled at one sample market with nine kinds in whole dollars, and for ordinary
  wallets that also have a card with up to $20,000,000 as cents.
- That the cash, forfeit, saved value, change and warnings are the same however the pieces are
  spread over `hold` lines, wherever the searches stop.
- That cash falls on the later items, and a kind's change or forfeit on its smallest pieces.
- That the search finishes for busy sales at one market with nine kinds of payment, and for small
  sales that also have a few stacks of thousands of pieces.
- The receipt, and the totals that `Split`'s methods give. Thousands of drawn receipts are read back
  from their text, and have to add up and agree with their splits line by line.
- Reading the two text formats, by fixed cases, by drawn sales that are typed into the command, and
  by drawn texts with comments and mixed line endings.
