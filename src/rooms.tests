import server/scenarios
import ./main { receipt_for }
import ./market { Item, Stack }
import ./samples { farmers_market, five_kinds, item, no_change, sale, stack }
import ./tender

fn rooms(basket: List<Item>, wallet: List<Stack>) -> List<(Text, Int)> {
  var market = farmers_market()
  market.kinds["wic"] = no_change([500], ["dairy", "produce"])
  tender.split(market, sale(basket, wallet)).rooms.map(room => (room.goods, Int(room.amount)))
}

test "there's room for all that a forfeiting piece may buy, in the order of the market's goods" {
  expect rooms([item("dairy", 350)], [stack(1, "wic", 500)]) == [("produce", 150), ("dairy", 150)]
}

test "a piece can take over another's goods, to make room for goods that it can't buy itself" {
  basket: List<Item> = [item("produce", 300), item("honey", 400)]
  expect rooms(basket, [stack(1, "senior", 500), stack(1, "wic", 500)])
    == [("produce", 300), ("dairy", 300), ("honey", 100)]
}

test "change isn't room, and nor is a piece that's kept" {
  expect rooms([item("dairy", 350)], [stack(1, "health", 500), stack(1, "senior", 500)]) == []
  basket: List<Item> = [item("dairy", 350), item("honey", 480)]
  expect rooms(basket, [stack(1, "health", 500), stack(2, "senior", 500)])
    == [("produce", 20), ("honey", 20)]
}

test "room stops at the largest basket" {
  wallet: List<Stack> = [stack(1, "match", 200)]
  expect rooms([item("produce", 100), item("soap", max_cents - 130)], wallet) == [("produce", 30)]
  expect rooms([item("produce", 100), item("soap", max_cents - 100)], wallet) == []
}

test "a receipt that forfeits says what more would cost nothing" with scenarios {
  sale = "item 5.05 produce Peaches\nhold 2 senior 5.00\n"
  expect receipt_for(five_kinds, sale) == """
    Hand over 2 x $5.00 senior   $10.00
      for Peaches                 $5.05
      forfeited                   $4.95

    Basket                        $5.05
    Paid by vouchers and tokens   $5.05
    Forfeited                     $4.95
    Change to give back           $0.00
    Cash due                      $0.00

    Room for more produce         $4.95
      or honey                    $4.95

    """
}

test "pieces swap what they pay for to make room" with scenarios {
  sale = """
    item 3.00 produce Beets
    item 4.00 honey Honey
    hold 1 senior 5.00
    hold 1 wic 5.00
    """
  expect receipt_for(five_kinds, sale) == """
    Hand over 1 x $5.00 senior   $5.00
      for Beets                  $1.00
      for Honey                  $4.00

    Hand over 1 x $5.00 wic      $5.00
      for Beets                  $2.00
      forfeited                  $3.00

    Basket                       $7.00
    Paid by vouchers and tokens  $7.00
    Forfeited                    $3.00
    Change to give back          $0.00
    Cash due                     $0.00

    Room for more produce        $3.00
      or dairy                   $3.00
      or honey                   $1.00

    """
}
