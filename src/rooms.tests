import ./market { Item, Stack }
import ./samples { farmers_market, item, no_change, sale, stack }
import ./tender

fn rooms(basket: List<Item>, wallet: List<Stack>) -> List<(Text, Int)> {
  var market = farmers_market()
  market.kinds["wic"] = no_change([500], ["dairy", "produce"])
  tender.split(market, sale(basket, wallet)).rooms.map(room => (room.goods, Int(room.amount)))
}

test "there's room for all that a forfeiting piece may buy, in the order of the market's goods" {
  expect rooms([item("dairy", 350)], [stack(1, "wic", 500)]) == [("produce", 150), ("dairy", 150)]
}

test "a piece can take over another's goods, to make room for goods that it can't buy itself" {
  basket: List<Item> = [item("produce", 300), item("honey", 400)]
  expect rooms(basket, [stack(1, "senior", 500), stack(1, "wic", 500)])
    == [("produce", 300), ("dairy", 300), ("honey", 100)]
}

test "change isn't room, and nor is a piece that's kept" {
  expect rooms([item("dairy", 350)], [stack(1, "health", 500), stack(1, "senior", 500)]) == []
  basket: List<Item> = [item("dairy", 350), item("honey", 480)]
  expect rooms(basket, [stack(1, "health", 500), stack(2, "senior", 500)])
    == [("produce", 20), ("honey", 20)]
}

test "room stops at the largest basket" {
  wallet: List<Stack> = [stack(1, "match", 200)]
  expect rooms([item("produce", 100), item("soap", max_cents - 130)], wallet) == [("produce", 30)]
  expect rooms([item("produce", 100), item("soap", max_cents - 100)], wallet) == []
}
