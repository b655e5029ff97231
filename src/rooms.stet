// How much more of each category a split's pieces could pay for, out of what they forfeit.
//
// The cash and the pieces that give change go on paying what they do. They can't help by swapping:
// if a forfeiting piece could take over any of their goods, it would have been spent on them.
import ./coverage { Coverage }
import ./market { Kind, Market, Sale }
import ./money { Cents, max_cents }
import ./splits { Room, Share, Split, Swap }

// The no-change pieces that are handed over: their value by kind, and what they pay by category.
data Tokens { funds: Map<Text, Int> = Map(), paid: Map<Text, Cents> = Map() }

pub fn add_rooms(market: Market, sale: Sale, edit split: Split) {
  most = min(split.forfeited(), max_cents - sale.basket.sum(item => item.price))
  if most == 0 { return }
  tokens = Tokens(market, sale, split)

  // Categories that the same kinds may buy have the same room, so they share one swap.
  var by_buyers = Map<List<Bool>, Size>()
  for goods in market.goods {
    buyers = tokens.funds.map((kind, _) => market.may_buy(kind, goods))
    swap: Size = by_buyers.get_or_insert(buyers, split.swaps.size)
    if swap == split.swaps.size { split.swaps.push(tokens.swap_for(market, goods, most)) }
    amount = split.swaps[swap].freed.values().sum()
    if amount > 0 { split.rooms.push(Room { goods, amount, swap }) }
  }
}

fn Tokens.new(market: Market, sale: Sale, split: Split) -> Tokens {
  var tokens = Tokens {}
  for payments in split.payments.chunks_by(payment => payment.stack) {
    stack = sale.wallet[payments[0].stack]
    if kind_of(market, stack.kind).gives_change { continue }
    tender = split.tenders[payments[0].stack]
    tokens.funds.get_or_insert(stack.kind, 0) += tender.count * stack.value
    for payment in payments {
      tokens.paid.get_or_insert(sale.basket[payment.item].goods, 0) += payment.amount
    }
  }

  tokens
}

// The swap that frees the most for these goods, up to `most`.
fn Tokens.swap_for(self, market: Market, goods: Str, most: Cents) -> Swap {
  kinds = @funds.keys()
  room = @with_more(market, goods, most).covered(@funds.values()) - @paid.values().sum()

  // With just the room added, a flow pays for everything. What pays for the room is what's freed.
  var swap = Swap { shares: [], freed: Map() }, left = room
  for route in @with_more(market, goods, room).routes(@funds.values()) {
    kind = kinds[route.payer]
    freed = if route.goods == goods { min(left, route.amount) } else { 0 }
    left -= freed
    if freed > 0 { swap.freed[kind] = freed }
    swap.shares.push(Share { kind, goods: route.goods, amount: route.amount - freed })
  }

  swap
}

// The kinds are the payers, and have all that they pay now to cover, and some more of these goods.
fn Tokens.with_more(self, market: Market, goods: Str, more: Cents) -> Coverage {
  var costs = copy @paid
  costs.get_or_insert(goods, 0) += more
  Coverage(@funds.map((name, _) => kind_of(market, name).buys.keys()), costs)
}

fn kind_of(market: Market, name: Str) -> read Kind {
  market.kinds.get(name) else panic("the sale was checked against the market")
}
