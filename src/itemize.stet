// Works out from a handful from each purse what each stack pays toward each item.
import ./market { Sale }
import ./money { Cents }
import ./purses { Handful, Purses, totals }
import ./splits { Need, Payment, Tender }

// The parts of a Split that say who pays what.
pub data Itemized { tenders: List<Tender>, payments: List<Payment>, cash: List<Cents> }

// What's left of a stack's money or of an item's price, and its position in the sale.
data Balance { position: Size, left: Int }

// The handfuls must have no spare piece, so that no stack's excess is as much as one of its pieces.
pub fn itemize(sale: Sale, purses: Purses, handfuls: [Handful]) -> Itemized {
  var tenders = List.filled(sale.wallet.size, Tender {})
  var funds = List.filled(handfuls.size, Deque<Balance>())
  for payer, purse in purses.all {
    for at, lot in purse.lots {
      // Of two stacks of the same piece, the first is used up first.
      var wanted = handfuls[payer].counts[at]
      for position in lot.positions {
        if wanted == 0 { break }
        count = min(wanted, sale.wallet[position].count)
        wanted -= count
        tenders[position].count = count
        funds[payer].push_back(Balance { position, left: count * lot.value })
      }
    }
  }

  var debts = Map<Text, Deque<Balance>>()
  for position, item in sale.basket {
    if item.price == 0 { continue }
    debts.get_or_insert(item.goods, Deque()).push_back(Balance { position, left: item.price })
  }

  var payments = List<Payment>()
  for route in purses.coverage.routes(purses.spending(handfuls)) {
    edit owed = debts.get(route.goods) else panic("a route leads to goods in the basket")
    pay(route.amount, edit funds[route.payer], edit owed, edit payments)
  }

  payments.sort_by(payment => (payment.stack, payment.item))

  for payer, purse in purses.all {
    for excess in funds[payer] {
      edit tender = tenders[excess.position]
      if purse.rules.gives_change {
        tender.change = excess.left
      } else {
        tender.forfeited = excess.left
      }
    }
  }

  var cash = List<Cents>.filled(sale.basket.size, 0)
  for _, owed in debts {
    for debt in owed { cash[debt.position] = debt.left }
  }

  Itemized { tenders, payments, cash }
}

// A handful is needed for the goods that would be scarce without it. Most handfuls may buy goods
// that are scarce already, and those share one need, which saves a flow for each.
pub fn needs_of(purses: Purses, handfuls: [Handful], tenders: [Tender]) -> List<Need> {
  amounts = totals(handfuls)
  var common = Need { goods: purses.coverage.scarce_goods(amounts), stacks: [] }
  var needs = List<Need>()
  for payer, purse in purses.all {
    stacks = purse.lots.flat_map(lot => lot.positions.filter(at => tenders[at].count > 0))
    if purse.rules.buys.any(goods => common.goods.has(goods)) {
      common.stacks.extend(stacks)
    } else if not stacks.is_empty() {
      var without = copy amounts
      without[payer] = 0
      needs.push(Need { goods: purses.coverage.scarce_goods(without), stacks })
    }
  }

  if not common.stacks.is_empty() { needs.push(common) }
  needs
}

// Pays `total` from the first funds to the first debts, and drops each one as it reaches zero.
fn pay(
  total: Cents,
  edit funds: Deque<Balance>,
  edit debts: Deque<Balance>,
  edit payments: List<Payment>,
) {
  var unpaid: Int = total
  while unpaid > 0 {
    amount = min(unpaid, min(funds[0].left, debts[0].left))
    payments.push(Payment { stack: funds[0].position, item: debts[0].position, amount })
    unpaid -= amount
    draw(edit funds, amount)
    draw(edit debts, amount)
  }
}

fn draw(edit balances: Deque<Balance>, amount: Int) {
  balances[0].left -= amount
  if balances[0].left == 0 { _ = balances.pop_front() }
}
