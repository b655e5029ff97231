#!/bin/sh
# Runs the built program, $PROGRAM, on sales far beyond any real one. Each check writes its own
# rules and sale, in a folder of its own.
set -eu

receipts=$(cd "$(dirname "$0")/receipts" && pwd)

fail() {
  echo "$check: $*"
  exit 1
}

# Rings up the sale on standard input by the file `rules`, and leaves the receipt in `out`.
ring_up() {
  cat > sale
  "$PROGRAM" rules sale > out || fail "expected a receipt, but the exit code was $?"
}

squeezed() { tr -s ' ' < out; }

expect_line() {
  squeezed | grep -qxF -- "$1" || fail "expected '$1', but got: $(tail out)"
}

expect_last_line() {
  [ "$(squeezed | tail -n 1)" = "$1" ] || fail "expected to end with '$1', but got: $(tail out)"
}

# Takes a count, and a pattern that just that many lines have to match.
expect_count() {
  count=$(squeezed | grep -c -- "$2") || true
  [ "$count" = "$1" ] || fail "expected $1 lines that match '$2', but got $count"
}

expect_receipt() {
  diff "$1" out > changes || fail "expected the receipt in $1, but got: $(head -n 40 changes)"
}

# Takes a count, and the lines to print that many times.
repeat() {
  awk -v count="$1" -v lines="$2" 'BEGIN { for (i = 0; i < count; i++) print lines }'
}

two_kinds() {
  echo 'goods produce bread'
  echo 'kind match no-change 2 buys produce'
  echo 'kind snap no-change 1 buys produce bread'
}

# The largest basket, as 200,000 items, and 50,000 stacks that fall $5,000,000 short of its bread.
largest_sale() {
  repeat 100000 'item 200 produce\nitem 200 bread'
  repeat 25000 'hold 600 snap 1\nhold 500 match 2'
}

thirty_cents_less() {
  largest_sale | sed 1d
  echo 'item 199.70 produce'
}

# Sixty unrelated denominations that each end in these cents.
sixty_values() {
  awk -v cents="$1" 'BEGIN {
    for (i = 1; i <= 60; i++) print ((i * i * i * 7919) % 400000 + 1) "." cents
  }'
}

sixty_value_rules() {
  echo 'goods produce'
  echo "kind odd no-change $(sixty_values "$1" | tr '\n' ' ')buys produce"
}

# One item at this price, and one piece of each value that ends in these cents.
sixty_piece_sale() {
  echo "item $1 produce"
  sixty_values "$2" | sed 's/^/hold 1 odd /'
}

the_largest_basket_is_paid_as_far_as_it_can_be() {
  two_kinds > rules
  largest_sale | ring_up
  expect_line 'Basket $40,000,000.00'
  expect_line 'Forfeited $0.00'
  expect_line 'Cash due $5,000,000.00'
}

# All of the snap is needed for bread, and the produce takes $20,000,000 of the match, saved or not.
saving_kinds_that_are_needed_changes_nothing() {
  two_kinds > rules
  largest_sale | ring_up
  mv out unsaved
  { largest_sale; repeat 50000 'save match\nsave snap'; } | ring_up
  expect_receipt unsaved
}

thirty_cents_off_the_largest_basket_are_forfeited() {
  two_kinds > rules
  thirty_cents_less | ring_up
  expect_line 'Forfeited $0.30'
  expect_line 'Room for more produce $0.30'
}

room_stops_at_the_largest_basket() {
  two_kinds > rules
  { thirty_cents_less; echo 'item 0.20 bread'; } | ring_up
  expect_line 'Room for more produce $0.10'
}

a_limit_keeps_one_token_back_from_a_huge_sale() {
  two_kinds > rules
  { thirty_cents_less; echo 'item 0.20 bread'; echo 'forfeit-limit 0.29'; } | ring_up
  expect_line 'Forfeited $0.00'
  expect_line ' because of the limit $1.70'
}

# One name of 100,000 letters among 5,000 short ones. The receipt is about the size of the sale.
one_long_name_does_not_pad_every_row() {
  two_kinds > rules
  { echo "item 1 bread $(repeat 100000 x | tr -d '\n')"; repeat 5000 'item 1 bread'; } | ring_up
  size=$(wc -c < out)
  [ "$size" -gt 100000 ] && [ "$size" -lt 500000 ] ||
    fail "expected between 100,000 and 500,000 bytes, but the receipt has $size"
}

# Whole dollars have too many totals to list, but can do no better than the next dollar up.
sixty_values_in_whole_dollars_are_settled() {
  sixty_value_rules 00 > rules
  sixty_piece_sale 3000000.01 00 | ring_up
  expect_line 'Forfeited $0.99'
  expect_line 'Cash due $0.00'
  expect_count 0 'pieces might'
}

# With a cent each, the pieces can't make seventy cents, and there are too many totals to show that.
sixty_values_with_cents_warn_of_waste() {
  sixty_value_rules 01 > rules
  sixty_piece_sale 3000000.70 01 | ring_up
  expect_line 'Cash due $0.00'
  expect_count 1 'other pieces might forfeit less'
}

# Saving the only kind costs no cash, wherever the searches stop. In this check and the next they
# stop early, so the pieces on the whole receipt are just the best that they happen to reach.
sixty_values_with_cents_warn_of_saving() {
  sixty_value_rules 01 > rules
  { sixty_piece_sale 3000000.70 01; echo 'save odd'; } | ring_up
  expect_line 'Cash due $0.00'
  expect_last_line 'Other pieces might keep more of the saved kinds.'
  expect_receipt "$receipts/unsure_saving.txt"
}

sixty_values_with_cents_keep_a_limit_and_warn_of_cash() {
  sixty_value_rules 01 > rules
  { sixty_piece_sale 3000000.70 01; echo 'forfeit-limit 0'; } | ring_up
  expect_line 'Forfeited $0.00'
  expect_line 'The forfeit is within the limit, but other pieces might leave less cash due.'
  expect_receipt "$receipts/unsure_cash.txt"
}

# A token may buy 20,000 categories, which are all in the basket.
each_of_many_categories_has_room() {
  names=$(seq -f 'g%.0f' 0 19999)
  goods=$(echo "$names" | tr '\n' ' ')
  printf 'goods %s\nkind snap no-change 3 buys %s\n' "$goods" "$goods" > rules
  { echo "$names" | sed 's/^/item 1 /'; echo 'hold 7000 snap 3'; } | ring_up
  expect_count 19999 '^ or g[0-9]* \$1.00$'
}

a_saved_kind_is_kept_when_either_could_pay_for_many_items() {
  two_kinds > rules
  {
    repeat 100000 'item 1 produce'
    printf 'hold 50000 match 2\nhold 100000 snap 1\nsave match\n'
  } | ring_up
  expect_line 'Hand over 100000 x $1.00 snap $100,000.00'
  expect_line 'Cash due $0.00'
}

# The card is $1.50 short of the largest basket, so only two of 50,000 saved tokens go.
a_huge_card_is_spent_before_saved_tokens() {
  {
    echo 'goods produce'
    echo 'kind token no-change 1 buys produce'
    echo 'kind card no-change 0.01 buys produce'
  } > rules
  {
    printf 'item 40000000 produce\nhold 3999999850 card 0.01\nsave token\n'
    repeat 50000 'hold 1 token 1'
  } | ring_up
  expect_line 'Hand over 3999999800 x $0.01 card $39,999,998.00'
  expect_last_line 'Cash due $0.00'
}

for check in \
  the_largest_basket_is_paid_as_far_as_it_can_be \
  saving_kinds_that_are_needed_changes_nothing \
  thirty_cents_off_the_largest_basket_are_forfeited \
  room_stops_at_the_largest_basket \
  a_limit_keeps_one_token_back_from_a_huge_sale \
  one_long_name_does_not_pad_every_row \
  sixty_values_in_whole_dollars_are_settled \
  sixty_values_with_cents_warn_of_waste \
  sixty_values_with_cents_warn_of_saving \
  sixty_values_with_cents_keep_a_limit_and_warn_of_cash \
  each_of_many_categories_has_room \
  a_saved_kind_is_kept_when_either_could_pay_for_many_items \
  a_huge_card_is_spent_before_saved_tokens
do
  mkdir "$check"
  (cd "$check"; "$check")
done
