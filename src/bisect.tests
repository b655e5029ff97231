import random
import ./draws { draw_market, draw_sale, draw_saved }
import ./money { max_cents }
import ./market { Sale }
import ./samples { farmers_market, item, no_change, stack }
import ./tender { default_effort }

// Every way to take a handful from each purse.
fn every_mix(purses: Purses) -> List<List<Handful>> {
  var mixes: List<List<Handful>> = [purses.all.map(purse => purse.nothing())]
  for at, purse in purses.all {
    for index, lot in purse.lots {
      mixes = mixes.flat_map(mix => {
        List.filled_by(lot.count + 1, count => {
          var larger = copy mix
          larger[at].counts[index] = count
          larger[at].total += count * lot.value
          larger
        })
      })
    }
  }

  mixes
}

fn costs_of(costs: [Cost], purses: Purses, handfuls: [Handful]) -> List<Int> {
  costs.map(cost => cost.of(purses, handfuls))
}

test "costs in any order are as low as those of any mix, as far as they're said to be settled" {
  set_time_limit(120s)
  unit = each(1, 30)  // With the second, just the smaller pieces are coins.
  var rng = random.new(1)
  for _ in 0..2000 {
    market = draw_market(edit rng, unit)
    var sale = draw_sale(edit rng, market, unit)
    sale.saved_kinds = draw_saved(edit rng, market)
    var purses = Purses(market, sale)
    purses.mark_saved(sale)
    mixes = every_mix(purses)
    given = mixes[rng.below(mixes.size)]

    var costs: List<Cost> = [:cash, :forfeit, :saved, :handed]
    for at in 0..purses.all.size { costs.push(:kept(at)) }
    rng.shuffle(edit costs)
    limited = costs.remove(0)
    most = limited.of(purses, given) + rng.below(3)
    allowed = mixes.filter(mix => limited.of(purses, mix) <= most)
    least = allowed.map(mix => costs_of(costs, purses, mix)).min() else panic("one was given")

    expect minimize(purses, given, [(limited, most)], costs, default_effort).settled == costs
    for effort in [default_effort, rng.below(3000)] {
      found = minimize(purses, given, [(limited, most)], costs, effort)
      expect allowed.has(found.handfuls)
      expect costs_of(costs, purses, found.handfuls) <= costs_of(costs, purses, given)
      expect costs_of(found.settled, purses, found.handfuls)[..] == least[..found.settled.size]
    }
  }
}

test "the largest basket, paid in cents, takes little effort" {
  var market = farmers_market()
  market.kinds["card"] = no_change([1], ["produce"])
  wallet = [stack(max_cents - 150, "card", 1), stack(1 << 56, "match", 100)]
  sale = Sale { basket: [item("produce", max_cents)], wallet, saved_kinds: Set.of(["match"]) }
  var purses = Purses(market, sale)
  purses.mark_saved(sale)
  found = minimize(purses, purses.everything(), [(:cash, 0)], [:forfeit, :saved], effort: 10_000)
  expect found.settled.size == 2 and found.handfuls[0].counts == [2, max_cents - 200]
}
