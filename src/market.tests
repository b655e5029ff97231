import ./samples { farmers_market, item, no_change, sale, stack }

test "a sale that keeps to the market's names and denominations is accepted" {
  farmers_market().check_sale(sale([], []))
  farmers_market().check_sale(sale([item("soap", max_cents)], [stack(0, "match", 200)]))
}

test "a name or a denomination that the market doesn't have is refused" {
  market = farmers_market()
  expect market.check_sale(sale([item("prodcue", 1)], [])) fails :unknown_goods("prodcue")
  expect market.check_sale(sale([], [stack(1, "mach", 100)])) fails :unknown_kind("mach")
  expect market.check_sale(sale([], [stack(1, "match", 500)])) fails :unknown_denomination(
    "match",
    500,
  )
}

test "a saved kind needn't be held, but the market has to have it" {
  var shopper = sale([], [])
  shopper.saved_kinds.add("match")
  farmers_market().check_sale(shopper)
  shopper.saved_kinds.add("tokens")
  expect farmers_market().check_sale(shopper) fails :unknown_kind("tokens")
}

test "rules that name unknown goods are refused" {
  var market = farmers_market()
  market.kinds["kids"] = no_change([200], ["fruit"])
  expect market.check_sale(sale([], [])) fails :unknown_goods("fruit")
}

test "a basket that's a cent over the limit is refused" {
  basket: List<Item> = [item("soap", max_cents), item("bread", 1)]
  expect farmers_market().check_sale(sale(basket, [])) fails :basket_too_large
}
