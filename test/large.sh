#!/bin/sh
# Runs the built program, $PROGRAM, on sales far beyond any real one.
set -eu

receipts=$(dirname "$0")/receipts

expect_line() {
  tr -s ' ' < out | grep -qxF -- "$1" || { echo "expected '$1', but got: $(tail out)"; exit 1; }
}

# The largest basket, as 200,000 items, and 50,000 stacks that fall $5,000,000 short of its bread.
cat > rules <<'END'
goods produce bread
kind match no-change 2 buys produce
kind snap no-change 1 buys produce bread
END
awk 'BEGIN {
  for (i = 0; i < 100000; i++) print "item 200 produce\nitem 200 bread"
  for (i = 0; i < 25000; i++) print "hold 600 snap 1\nhold 500 match 2"
}' > sale
"$PROGRAM" rules sale > out
expect_line 'Basket $40,000,000.00'
expect_line 'Forfeited $0.00'
expect_line 'Cash due $5,000,000.00'

# All of the snap is needed for bread, and the produce takes $20,000,000 of the match, saved or not.
mv out plain
{ cat sale; awk 'BEGIN { for (i = 0; i < 50000; i++) print "save match\nsave snap" }'; } > saving
"$PROGRAM" rules saving > out
cmp plain out

# Thirty cents off that basket are forfeited. There's room up to the largest basket, and no more.
{ sed 1d sale; echo 'item 199.70 produce'; } > odd
"$PROGRAM" rules odd > out
expect_line 'Forfeited $0.30'
expect_line 'Room for more produce $0.30'
echo 'item 0.20 bread' >> odd
"$PROGRAM" rules odd > out
expect_line 'Room for more produce $0.10'

# The same sale with a limit, which keeps a $2 token back.
echo 'forfeit-limit 0.29' >> odd
"$PROGRAM" rules odd > out
expect_line 'Forfeited $0.00'
expect_line ' because of the limit $1.70'

# One name of 100,000 letters among 5,000 short ones. The receipt is about the size of the sale.
awk 'BEGIN {
  printf "item 1 bread "
  for (i = 0; i < 100000; i++) printf "x"
  for (i = 0; i < 5000; i++) printf "\nitem 1 bread"
}' > sale
size=$("$PROGRAM" rules sale | wc -c)
[ "$size" -gt 100000 ] && [ "$size" -lt 500000 ] || { echo "the receipt has $size bytes"; exit 1; }

# One item at this price, and sixty unrelated denominations that each end in these cents.
sixty_pieces() {
  awk -v price="$1" -v cents="$2" 'BEGIN {
    printf "goods produce\nkind odd no-change" > "rules"
    print "item", price, "produce"
    for (i = 1; i <= 60; i++) {
      value = ((i * i * i * 7919) % 400000 + 1) "." cents
      printf " %s", value > "rules"
      print "hold 1 odd", value
    }
    print " buys produce" > "rules"
  }' > sale
}

# Whole dollars have too many totals to list, but can do no better than the next dollar up.
sixty_pieces 3000000.01 00
"$PROGRAM" rules sale > out
expect_line 'Forfeited $0.99'
expect_line 'Cash due $0.00'
[ "$(grep -c 'pieces might' out)" = 0 ]

# With a cent each, they can't make seventy cents, and there are too many totals to show that.
sixty_pieces 3000000.70 01
"$PROGRAM" rules sale > out
expect_line 'Cash due $0.00'
grep -q 'other pieces might forfeit less' out

# Saving its only kind costs no cash, wherever that search stops, and has its own warning.
{ cat sale; echo 'save odd'; } > saving
"$PROGRAM" rules saving > out
expect_line 'Cash due $0.00'
[ "$(tail -n 1 out)" = 'Other pieces might keep more of the saved kinds.' ]
diff "$receipts/unsure_saving.txt" out

# With a limit, that search can't know that the cash is lowest either. The limit is still kept.
echo 'forfeit-limit 0' >> sale
"$PROGRAM" rules sale > out
expect_line 'Forfeited $0.00'
expect_line 'The forfeit is within the limit, but other pieces might leave less cash due.'
diff "$receipts/unsure_cash.txt" out

# A token that may buy 20,000 categories, which are all in the basket, has room for each of them.
awk 'BEGIN {
  for (i = 0; i < 20000; i++) goods = goods " g" i
  print "goods" goods "\nkind snap no-change 3 buys" goods > "rules"
  for (i = 0; i < 20000; i++) print "item 1 g" i
  print "hold 7000 snap 3"
}' > sale
"$PROGRAM" rules sale > out
[ "$(tr -s ' ' < out | grep -c '^ or g[0-9]* \$1.00$')" = 19999 ]

# Either kind could pay for 100,000 items, and the saved one is kept.
cat > rules <<'END'
goods produce bread
kind match no-change 2 buys produce
kind snap no-change 1 buys produce bread
END
awk 'BEGIN {
  for (i = 0; i < 100000; i++) print "item 1 produce"
  print "hold 50000 match 2\nhold 100000 snap 1\nsave match"
}' > sale
"$PROGRAM" rules sale > out
expect_line 'Hand over 100000 x $1.00 snap $100,000.00'
expect_line 'Cash due $0.00'

# The largest basket, and a card that's $1.50 short of it. Only two of 50,000 saved tokens go.
cat > rules <<'END'
goods produce
kind token no-change 1 buys produce
kind card no-change 0.01 buys produce
END
awk 'BEGIN {
  print "item 40000000 produce\nhold 3999999850 card 0.01\nsave token"
  for (i = 0; i < 50000; i++) print "hold 1 token 1"
}' > sale
"$PROGRAM" rules sale > out
expect_line 'Hand over 3999999800 x $0.01 card $39,999,998.00'
[ "$(tail -n 1 out | tr -s ' ')" = 'Cash due $0.00' ]
