import ./market { Item, Stack }
import ./samples { farmers_market, item, stack }
import ./tender { default_effort }

test "saving can be settled when the change isn't, but not when the forfeit isn't" {
  (price, is_known) = each((700, true), (150, false))
  basket: List<Item> = [item("honey", price), item("dairy", 120)]
  wallet: List<Stack> = [stack(9, "senior", 300), stack(9, "senior", 400), stack(1, "health", 500)]
  shopper = Sale { basket, wallet, saved_kinds: Set.of(["health"]) }
  var purses = Purses(farmers_market(), shopper)
  var findings = run_searches(edit purses, shopper, default_effort)
  findings.waste.settled.clear()
  expect findings.is_least_saved(purses) == is_known
}
