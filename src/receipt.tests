import ./samples { farmers_market, item, sale, stack }
import ./tender

test "change is shown under its voucher, and isn't taken off the cash due" {
  shopper = sale([item("dairy", 125), item("soap", 400)], [stack(1, "health", 500)])
  expect receipt(shopper, tender.split(farmers_market(), shopper)) == """
    Hand over 1 x $5.00 health   $5.00
      for dairy                  $1.25
      change                     $3.75

    Pay in cash                  $4.00
      for soap                   $4.00

    Basket                       $5.25
    Paid by vouchers and tokens  $1.25
    Forfeited                    $0.00
    Change to give back          $3.75
    Cash due                     $4.00

    """
}

test "a receipt says when the search was cut short" {
  shopper = sale([item("honey", 800)], [stack(1, "senior", 500), stack(3, "senior", 300)])
  hurried = tender.split(farmers_market(), shopper, effort: 0)
  expect receipt(shopper, hurried).ends_with("$0.00\n\n{cut_short_note}")
}
