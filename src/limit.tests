import ./market { Item, Sale, Stack }
import ./samples { farmers_market, item, stack }
import ./splits { Split }
import ./tender { default_effort }

fn limited(
  limit: Cents,
  basket: List<Item>,
  wallet: List<Stack>,
  effort: Size = default_effort,
) -> Split {
  tender.split(farmers_market(), Sale { basket, wallet, forfeit_limit: limit }, effort)
}

fn counts(split: Split) -> List<Int> { split.tenders.map(each => Int(each.count)) }

test "the nickel is paid in cash, unless the limit allows all of the forfeit" {
  kept = limited(each(0, 100, 494), [item("produce", 505)], [stack(2, "senior", 500)])
  expect (counts(kept), kept.cash_due(), kept.cost_of_limit) == ([1], 5, 5)

  spent = limited(495, [item("produce", 505)], [stack(2, "senior", 500)])
  expect (counts(spent), spent.cash_due(), spent.cost_of_limit) == ([2], 0, 0)
}

test "a cent off the limit can call for quite different pieces" {
  wallet: List<Stack> = [stack(1, "senior", 500), stack(3, "match", 200)]
  expect counts(limited(70, [item("produce", 630)], wallet)) == [1, 1]
  expect counts(limited(69, [item("produce", 630)], wallet)) == [0, 3]
}

test "the limit is on the whole sale, and goes where it saves the most cash" {
  basket: List<Item> = [item("produce", 140), item("honey", 430)]
  answer = limited(100, basket, [stack(1, "match", 200), stack(1, "senior", 500)])
  expect (counts(answer), answer.cash_due(), answer.forfeited()) == ([0, 1], 70, 0)

  apart: List<Item> = [item("produce", 140), item("bread", 430)]
  both: List<Stack> = [stack(1, "match", 200), stack(1, "snap", 500)]
  expect counts(limited(129, apart, both)) == [0, 1]
  expect counts(limited(130, apart, both)) == [1, 1]
}

test "change doesn't count toward the limit" {
  wallet: List<Stack> = [stack(1, "senior", 500), stack(1, "health", 500)]
  answer = limited(0, [item("dairy", 125), item("honey", 40)], wallet)
  expect (counts(answer), answer.change(), answer.cash_due()) == ([0, 1], 375, 40)
}

test "with no effort the limit is still kept, and the answer says that less cash might do" {
  wallet: List<Stack> = [stack(1, "senior", 500), stack(3, "senior", 300)]
  hurried = limited(0, [item("honey", 650)], wallet, effort: 0)
  expect (hurried.cash_due(), hurried.forfeited(), hurried.is_lowest_cash) == (150, 0, false)

  answer = limited(0, [item("honey", 650)], wallet)
  expect (answer.cash_due(), answer.forfeited(), answer.is_lowest_cash) == (50, 0, true)
}
