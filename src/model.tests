// Compares `split` with a model that tries every way to spend every piece, on small sales.
import random
import ./draws { draw_limit, draw_market, draw_sale, draw_saved, goods_names, max_unit }
import ./market { Item, Kind, Market, Sale }
import ./receipt { receipt }
import ./samples { counts }
import ./splits { Split }
import ./tender

// The lower the better, with the fields in order of importance. The arrays are indexed by `rank`.
data Outcome {
  cash: Int = 0,
  forfeited: Int = 0,
  saved: Int = 0,  // The face value that's handed over of the saved kinds.
  change: Int = 0,
  minus_handed: [Int; 4] = [0; 4],  // Negated, since more from an earlier kind is better.
  minus_spent: [Int; 4] = [0; 4],
  pieces: [Int; 4] = [0; 4],
}

Outcome is Ordered

// The best outcome for each combination of what's still owed on the three goods.
type Ways = Map<(Int, Int, Int), Outcome>

// How many kinds a tie would sooner go to. Kinds with the same rules are one kind, which is listed
// where the first of them is.
fn rank(market: Market, name: Str) -> Int {
  kinds = market.kinds.values()
  keys = kinds.map(kind => {
    listed = kinds.find_where(it => it.buys == kind.buys and it.gives_change == kind.gives_change)
    (kind.gives_change, kind.buys.size, listed else panic("a kind has its own rules"))
  })

  at = market.kinds.keys().find(name) else panic("the sale was drawn from the market")
  keys.count(key => key < keys[at])
}

fn owed_in(sale: Sale) -> List<Int> {
  goods_names.map(goods => sale.basket.filter(item => item.goods == goods).sum(item => item.price))
}

// Takes the pieces one at a time. Each is kept, or pays any amounts toward goods that it may buy.
fn best_outcome(market: Market, sale: Sale) -> Outcome {
  owed = owed_in(sale)
  var ways: Ways = Map()
  ways[(owed[0], owed[1], owed[2])] = Outcome { cash: owed.sum() }
  for stack in sale.wallet {
    kind = market.kinds.get(stack.kind) else panic("the sale was drawn from the market")
    is_saved = sale.saved_kinds.has(stack.kind)
    for _ in 0..stack.count {
      ways = after_piece(ways, kind, rank(market, stack.kind), stack.value, is_saved)
    }
  }

  // Each way forfeits least for what it leaves owed. So if it's over the limit, all the others are.
  ways.retain((_, way) => sale.forfeit_limit is not some(limit) or way.forfeited <= limit)
  ways.values().min() else panic("keeping every piece is a way")
}

fn after_piece(ways: Ways, kind: Kind, place: Int, value: Int, is_saved: Bool) -> Ways {
  most = goods_names.map(goods => if kind.buys.has(goods) { value } else { 0 })
  var next = copy ways
  for (a, b, c), before in ways {
    for to_a in 0..=min(a, most[0]) {
      for to_b in 0..=min(min(b, most[1]), value - to_a) {
        for to_c in 0..=min(min(c, most[2]), value - to_a - to_b) {
          spent = to_a + to_b + to_c
          var after = before
          after.cash -= spent
          if kind.gives_change {
            after.change += value - spent
          } else {
            after.forfeited += value - spent
          }

          if is_saved { after.saved += value }
          after.minus_handed[place] -= value
          after.minus_spent[place] -= spent
          after.pieces[place] += 1

          edit known = next.get_or_insert((a - to_a, b - to_b, c - to_c), after)
          if after < known { known = after }
        }
      }
    }
  }

  next
}

fn outcome_of(market: Market, sale: Sale, split: Split) -> Outcome {
  var outcome = Outcome {
    cash: split.cash_due(),
    forfeited: split.forfeited(),
    change: split.change(),
  }

  for at, stack in sale.wallet {
    place = rank(market, stack.kind)
    if sale.saved_kinds.has(stack.kind) { outcome.saved += split.tenders[at].count * stack.value }
    outcome.minus_handed[place] -= split.tenders[at].count * stack.value
    outcome.minus_spent[place] -= split.payments.filter(it => it.stack == at).sum(it => it.amount)
    outcome.pieces[place] += split.tenders[at].count
  }

  outcome
}

// With only the pieces that were handed over, less any one of them, the shopper would pay more.
fn expect_no_spare_piece(market: Market, sale: Sale, split: Split) {
  var handed = Sale { ..sale, forfeit_limit: none }
  for at, each in split.tenders { handed.wallet[at].count = each.count }
  for at, each in split.tenders {
    if each.count == 0 { continue }
    var fewer = copy handed
    fewer.wallet[at].count -= 1
    expect best_outcome(market, fewer).cash > split.cash_due()
  }
}

// Cash falls on the later items of a category, and a kind's excess on its smallest pieces.
fn expect_remainders_last(market: Market, sale: Sale, split: Split) {
  for at, item in sale.basket {
    for later in at + 1..sale.basket.size {
      if split.cash[at] > 0 and sale.basket[later].goods == item.goods {
        expect split.cash[later] == sale.basket[later].price
      }
    }
  }

  for at, stack in sale.wallet {
    if split.tenders[at].change + split.tenders[at].forfeited == 0 { continue }
    for other_at, other in sale.wallet {
      if split.tenders[other_at].count > 0
          and rank(market, other.kind) == rank(market, stack.kind) {
        expect stack.value <= other.value
      }
    }
  }
}

fn expect_as_model(seed: u64) {
  var rng = random.new(seed)
  market = draw_market(edit rng)
  sale = draw_sale(edit rng, market)
  best = best_outcome(market, sale)

  split = tender.split(market, sale)
  expect outcome_of(market, sale, split) == best and split.is_least_waste
  expect_no_spare_piece(market, sale, split)
  expect_remainders_last(market, sale, split)

  hurried = tender.split(market, sale, effort: rng.below(2000))
  expect hurried.cash_due() == best.cash
  if hurried.is_least_waste {
    expect (hurried.forfeited(), hurried.change()) == (best.forfeited, best.change)
  }

  expect_no_spare_piece(market, sale, hurried)
  expect_remainders_last(market, sale, hurried)
}

test "any small sale has the least cash, wins every tie-break, and has no spare piece" (seed: u64) {
  expect_as_model(seed)
}

test "five thousand small sales have the least cash, win every tie-break, and have no spare piece" {
  set_time_limit(120s)
  for seed in 0..5000 { expect_as_model(u64(seed)) }
}

// Tries every limit up to the one that makes no difference.
fn expect_limits_as_model(seed: u64) {
  var rng = random.new(seed)
  market = draw_market(edit rng)
  var sale = draw_sale(edit rng, market)
  free = tender.split(market, sale)
  sale.forfeit_limit = free.forfeited()
  expect tender.split(market, sale) == free

  for limit in 0..free.forfeited() {
    sale.forfeit_limit = limit
    best = best_outcome(market, sale)
    split = tender.split(market, sale)
    expect outcome_of(market, sale, split) == best and split.is_lowest_cash and split.is_least_waste
    expect split.cost_of_limit == best.cash - free.cash_due()
    expect_no_spare_piece(market, sale, split)
    expect_remainders_last(market, sale, split)

    hurried = tender.split(market, sale, effort: rng.below(1000))
    expect hurried.forfeited() <= limit
    expect hurried.cost_of_limit == hurried.cash_due() - free.cash_due()
    if hurried.is_lowest_cash { expect hurried.cash_due() == best.cash }
    if hurried.is_lowest_cash and hurried.is_least_waste {
      expect (hurried.forfeited(), hurried.change()) == (best.forfeited, best.change)
    }

    expect_no_spare_piece(market, sale, hurried)
  }
}

test "any small sale has the least cash within its limit, and wins every tie-break" (seed: u64) {
  expect_limits_as_model(seed)
}

test "twenty thousand small sales have the least cash within each limit, and win every tie-break" {
  set_time_limit(120s)
  for seed in 0..20_000 { expect_limits_as_model(u64(seed)) }
}

fn warns_of_saving(sale: Sale, split: Split) -> Bool {
  receipt(sale, split).ends_with("\n\nOther pieces might keep more of the saved kinds.\n")
}

fn expect_saving_as_model(seed: u64) {
  var rng = random.new(seed)
  var market = draw_market(edit rng)

  // Saving has to tell apart kinds with the same rules, which are seldom drawn.
  if rng.below(2) == 0 { market.kinds["1"] = market.kinds.values()[0] }
  var plain = draw_sale(edit rng, market)
  plain.forfeit_limit = draw_limit(edit rng)
  sale = Sale { ..plain, saved_kinds: draw_saved(edit rng, market) }
  best = best_outcome(market, sale)

  split = tender.split(market, sale)
  expect outcome_of(market, sale, split) == best and split.is_lowest_cash and split.is_least_waste
  expect_no_spare_piece(market, sale, split)
  expect_remainders_last(market, sale, split)
  expect not warns_of_saving(sale, split)

  // If saving can keep nothing back, it changes nothing, even in ties that the model doesn't see.
  unsaved = tender.split(market, plain)
  if outcome_of(market, sale, unsaved).saved == best.saved { expect split == unsaved }

  // Wherever the searches stop, saving costs no cash, forfeits no more and brings neither of the
  // other warnings.
  effort = rng.below(2000)
  hurried = tender.split(market, sale, effort)
  before = tender.split(market, plain, effort)
  expect (hurried.cash_due(), hurried.cost_of_limit, hurried.is_lowest_cash)
    == (before.cash_due(), before.cost_of_limit, before.is_lowest_cash)
  expect outcome_of(market, sale, hurried) <= outcome_of(market, sale, before)
  if before.is_least_waste { expect hurried.is_least_waste }
  if hurried.is_lowest_cash and hurried.is_least_waste {
    expect hurried.forfeited() == best.forfeited
  }

  // The shopper hands over as little as will do or is told, and isn't told if they hand over none.
  saved = outcome_of(market, sale, hurried).saved
  expect if warns_of_saving(sale, hurried) { saved > 0 } else { saved == 0 or saved == best.saved }
  expect_no_spare_piece(market, sale, hurried)
}

test "any small sale hands over the least of its saved kinds, and wins every tie-break" (
  seed: u64,
) {
  expect_saving_as_model(seed)
}

test "ten thousand small sales hand over the least of their saved kinds, with or without a limit" {
  set_time_limit(120s)
  for seed in 0..10_000 { expect_saving_as_model(u64(seed)) }
}

// Whether the split's pieces and cash can pay for this sale with just the split's change. Every
// piece is handed over, and pays any amounts toward goods that it may buy.
fn could_pay_alike(market: Market, sale: Sale, split: Split) -> Bool {
  owed = owed_in(sale)
  var ways = Set.of([(owed[0], owed[1], owed[2], 0)])
  for at, stack in sale.wallet {
    kind = market.kinds.get(stack.kind) else panic("the sale was drawn from the market")
    value = split.tenders[at].count * stack.value
    most = goods_names.map(goods => if kind.buys.has(goods) { value } else { 0 })
    var next = Set<(Int, Int, Int, Int)>()
    for (a, b, c, change) in ways {
      for to_a in 0..=min(a, most[0]) {
        for to_b in 0..=min(min(b, most[1]), value - to_a) {
          for to_c in 0..=min(min(c, most[2]), value - to_a - to_b) {
            back = if kind.gives_change { value - to_a - to_b - to_c } else { 0 }
            next.add((a - to_a, b - to_b, c - to_c, change + back))
          }
        }
      }
    }

    ways = next
  }

  ways.any(((a, b, c, change)) => a + b + c == split.cash_due() and change == split.change())
}

// Tries adding every amount of each category, up to one that's more than all of the excess.
fn expect_rooms_as_model(seed: u64) {
  var rng = random.new(seed)
  market = draw_market(edit rng)
  var sale = draw_sale(edit rng, market)
  sale.forfeit_limit = draw_limit(edit rng)
  split = tender.split(market, sale, effort: rng.below(4000))

  var rooms = List<(Text, Int)>()
  for goods in goods_names {
    fitting = List.filled_by(split.forfeited() + split.change() + 1, at => at + 1).filter(price => {
      larger = Sale { ..sale, basket: sale.basket + [Item { name: "more", goods, price }] }
      could_pay_alike(market, larger, split)
    })

    // Anything less than the room fits too.
    expect fitting == List.filled_by(fitting.size, at => at + 1)
    if fitting.last() is some(amount) { rooms.push((goods, amount)) }
  }

  expect split.rooms.map(room => (room.goods, Int(room.amount))) == rooms
}

test "any small sale has room for just what its pieces could also pay for" (seed: u64) {
  expect_rooms_as_model(seed)
}

test "ten thousand small sales have room for just what their pieces could also pay for" {
  set_time_limit(120s)
  for seed in 0..10_000 { expect_rooms_as_model(u64(seed)) }
}

// The counts and the totals, in units, for the sale that this seed draws.
fn answer_in(unit: Int, seed: Int, limit: Int?) -> List<Int> {
  var rng = random.new(u64(seed))
  market = draw_market(edit rng, unit)
  var sale = draw_sale(edit rng, market, unit)
  if limit is some(units) { sale.forfeit_limit = units * unit }
  split = tender.split(market, sale)
  totals = [split.cash_due(), split.forfeited(), split.change(), split.cost_of_limit]
  expect split.is_lowest_cash and split.is_least_waste and totals.all(total => total % unit == 0)
  counts(split) + totals.map(total => total / unit)
}

// The model can only afford a few cents, and the flows are near their 32 bits at `max_unit`.
test "the same pieces are handed over if every amount is far larger" {
  set_time_limit(120s)
  unit = each(25, max_unit)
  limit: Int? = each(none, 0, 1)
  for seed in 0..2000 {
    expect answer_in(unit, seed, limit) == answer_in(1, seed, limit)
  }
}
