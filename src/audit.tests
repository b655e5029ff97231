import ./market { Stack }
import ./money { Cents }
import ./samples { farmers_market, item, no_change, sale, stack }
import ./splits { Need, Room, Share, Swap, Tender }
import ./tender

fn goods(names: List<Text>) -> Set<Text> { Set.of(names) }

// A $2 token pays for $1.50 of produce, a $5 voucher for $4 of dairy, and cash for $3 of soap.
fn right_split() -> Split {
  Split {
    tenders: [Tender { count: 1, forfeited: 50 }, Tender { count: 1, change: 100 }],
    payments: [
      Payment { stack: 0, item: 0, amount: 150 },
      Payment { stack: 1, item: 1, amount: 400 },
    ],
    cash: [0, 0, 300],
    scarce_goods: goods(["soap"]),
    needs: [Need { goods: goods(["produce", "dairy", "soap"]), stacks: [0, 1] }],
    is_least_waste: true,
  }
}

fn passes_after(alter: fn(edit Split)) -> Bool { passes_within(none, alter) }

fn passes_within(forfeit_limit: Cents?, alter: fn(edit Split)) -> Bool {
  var split = right_split()
  alter(edit split)
  shopper = sale(
    [item("produce", 150), item("dairy", 400), item("soap", 300)],
    [stack(1, "match", 200), stack(2, "health", 500)],
  )
  passes(farmers_market(), Sale { ..shopper, forfeit_limit }, split)
}

test "a right split passes" {
  expect passes_after(_ => {})
}

test "saving can't be in doubt when no saved piece is handed over" {
  expect not passes_after(split => split.is_least_saved = false)
}

test "change can't be spent on soap" {
  expect not passes_after(split => {
    split.payments.push(Payment { stack: 1, item: 2, amount: 100 })
    split.tenders[1].change = 0
    split.cash[2] = 200
  })
}

test "a cent can't go missing" {
  expect not passes_after(split => split.cash[2] = 299)
  expect not passes_after(split => split.tenders[0].forfeited = 49)
  expect not passes_after(split => split.payments[0].item = 3)
}

test "a token's excess can't be change, and a voucher's change can't be forfeited" {
  expect not passes_after(split => split.tenders[0] = Tender { count: 1, change: 50 })
  expect not passes_after(split => split.tenders[1] = Tender { count: 1, forfeited: 100 })
}

test "a voucher can't be cashed in" {
  expect not passes_after(split => split.tenders[1] = Tender { count: 2, change: 600 })
}

test "payments can't be out of order, repeated or for nothing, though they add up" {
  expect not passes_after(split => split.payments.reverse())
  expect not passes_after(split => {
    split.payments[0].amount = 100
    split.payments.insert(1, Payment { stack: 0, item: 0, amount: 50 })
  })

  expect not passes_after(split => {
    split.payments.insert(1, Payment { stack: 1, item: 0, amount: 0 })
  })
}

test "a split that adds up fails if less cash would do, whichever goods it calls scarce" {
  is_produce_scarce = each(false, true)
  is_dairy_scarce = each(false, true)
  expect not passes_after(split => {
    _ = split.payments.remove(0)
    split.tenders[0] = Tender {}
    split.cash[0] = 150
    if is_produce_scarce { split.scarce_goods.add("produce") }
    if is_dairy_scarce { split.scarce_goods.add("dairy") }
  })
}

test "the forfeit can reach the limit, and can't pass it" {
  expect passes_within(50, _ => {})
  expect not passes_within(49, _ => {})
}

fn keep_the_token(edit split: Split, cost_of_limit: Cents) {
  _ = split.payments.remove(0)
  split.tenders[0] = Tender {}
  split.cash[0] = 150
  split.needs = [Need { goods: goods(["produce", "dairy", "soap"]), stacks: [1] }]
  split.cost_of_limit = cost_of_limit
}

test "extra cash has to be put down to the limit, in a sale that has one" {
  expect passes_within(49, split => keep_the_token(edit split, 150))
  expect not passes_within(49, split => keep_the_token(edit split, each(0, 149, 151)))
  expect not passes_after(split => keep_the_token(edit split, 150))
}

test "cash that the limit doesn't raise can't be in doubt" {
  expect not passes_within(each(none, 50), split => split.is_lowest_cash = false)
}

// Claims room for more goods, with the token paying this much of its produce, and this much freed.
fn passes_with_room(more: Str, amount: Cents, paid: Cents, freed: (Text, Cents)) -> Bool {
  passes_after(split => {
    shares: List<Share> = [Share { kind: "match", goods: "produce", amount: paid }]
    split.swaps = [Swap { shares, freed: Map.of_pairs([freed]) }]
    split.rooms = [Room { goods: more, amount, swap: 0 }]
  })
}

test "a room has to be paid for out of the forfeit, by a kind that may buy its goods" {
  expect passes_with_room("produce", 50, 150, ("match", 50))
  expect not passes_with_room("produce", 51, 150, ("match", each(50, 51)))
  expect not passes_with_room("produce", 51, 149, ("match", 51))
  expect not passes_with_room("dairy", 50, 150, (each("match", "health", "snap"), 50))
}

test "a room needs a swap, which can't pass goods to a kind that may not buy them" {
  expect not passes_after(split => split.rooms = [Room { goods: "produce", amount: 50, swap: 0 }])

  shopper =
    sale([item("honey", 100), item("produce", 1)], [stack(1, "snap", 100), stack(1, "match", 200)])
  var split = tender.split(farmers_market(), shopper)
  shares = shopper.basket.map(it => Share { kind: "match", goods: it.goods, amount: it.price })
  split.swaps = [Swap { shares, freed: Map.of_pairs([("snap", Cents(100))]) }]
  split.rooms = [Room { goods: "bread", amount: 100, swap: 0 }]
  expect not passes(farmers_market(), shopper, split)

  var lenient = farmers_market()
  lenient.kinds["match"] = no_change([200], ["produce", "honey"])
  expect check_rooms(lenient, shopper, split)
}

// Whether the audit passes these tenders and payments for $3 of produce, with any goods at all as
// the reason that the pieces are needed.
fn can_pass(wallet: List<Stack>, tenders: List<Tender>, payments: List<Payment>) -> Bool {
  shopper = sale([item("produce", 300)], wallet)
  names = farmers_market().goods.keys()
  var split = Split { ..right_split(), tenders, payments, cash: [0], needs: [] }
  var has_passed = passes(farmers_market(), shopper, split)
  for subset in 0..1 << names.size {
    var need = Need { goods: Set(), stacks: payments.map(payment => payment.stack) }
    for at, name in names {
      if ((subset >> at) & 1) == 1 { need.goods.add(name) }
    }

    split.needs = [need]
    if passes(farmers_market(), shopper, split) { has_passed = true }
  }

  has_passed
}

fn pays(stack: Size, amount: Int) -> Payment { Payment { stack, item: 0, amount } }

test "a token can't go in beside a voucher, to come back in its change" {
  wallet: List<Stack> = [stack(1, "match", 200), stack(1, "health", 500)]
  expect can_pass(wallet, [Tender {}, Tender { count: 1, change: 200 }], [pays(1, 300)])
  expect not can_pass(
    wallet,
    [Tender { count: 1 }, Tender { count: 1, change: 400 }],
    [pays(0, 200), pays(1, 100)],
  )
}

test "several vouchers can't each pay a little, and give the rest back" {
  expect not can_pass(
    List.filled(3, stack(1, "health", 500)),
    [499, 499, 202].map(change => Tender { count: 1, change }),
    [pays(0, 1), pays(1, 1), pays(2, 298)],
  )
}
