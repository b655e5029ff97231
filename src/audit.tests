import ./samples { farmers_market, item, sale, stack }
import ./splits { Tender }

// A $2 token pays for $1.50 of produce, a $5 voucher for $4 of dairy, and cash for $3 of soap.
fn right_split() -> Split {
  var scarce_goods = Set<Text>()
  scarce_goods.add("soap")
  Split {
    tenders: [Tender { count: 1, forfeited: 50 }, Tender { count: 1, change: 100 }],
    payments: [
      Payment { stack: 0, item: 0, amount: 150 },
      Payment { stack: 1, item: 1, amount: 400 },
    ],
    cash: [0, 0, 300],
    scarce_goods,
    is_least_waste: true,
  }
}

fn passes_after(alter: fn(edit Split)) -> Bool {
  var split = right_split()
  alter(edit split)
  passes(
    farmers_market(),
    sale(
      [item("produce", 150), item("dairy", 400), item("soap", 300)],
      [stack(1, "match", 200), stack(2, "health", 500)],
    ),
    split,
  )
}

test "a right split passes" {
  expect passes_after(_ => {})
}

test "change can't be spent on soap" {
  expect not passes_after(split => {
    split.payments.push(Payment { stack: 1, item: 2, amount: 100 })
    split.tenders[1].change = 0
    split.cash[2] = 200
  })
}

test "a cent can't go missing" {
  expect not passes_after(split => split.cash[2] = 299)
  expect not passes_after(split => split.tenders[0].forfeited = 49)
  expect not passes_after(split => split.payments[0].item = 3)
}

test "a token's excess can't be change, and a voucher's change can't be forfeited" {
  expect not passes_after(split => split.tenders[0] = Tender { count: 1, change: 50 })
  expect not passes_after(split => split.tenders[1] = Tender { count: 1, forfeited: 100 })
}

test "a voucher can't be cashed in" {
  expect not passes_after(split => split.tenders[1] = Tender { count: 2, change: 600 })
}

test "payments can't be out of order, repeated or for nothing, though they add up" {
  expect not passes_after(split => split.payments.reverse())
  expect not passes_after(split => {
    split.payments[0].amount = 100
    split.payments.insert(1, Payment { stack: 0, item: 0, amount: 50 })
  })

  expect not passes_after(split => {
    split.payments.insert(1, Payment { stack: 1, item: 0, amount: 0 })
  })
}

test "a split that adds up fails if less cash would do, whichever goods it calls scarce" {
  is_produce_scarce = each(false, true)
  is_dairy_scarce = each(false, true)
  expect not passes_after(split => {
    _ = split.payments.remove(0)
    split.tenders[0] = Tender {}
    split.cash[0] = 150
    if is_produce_scarce { split.scarce_goods.add("produce") }
    if is_dairy_scarce { split.scarce_goods.add("dairy") }
  })
}
