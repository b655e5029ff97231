import random

fn narrows(edit bounds: Bounds, supplies: [Supply]) -> Bool {
  var effort = Effort { left: 1000 }
  bounds.narrow(supplies, edit effort)
}

// Nine of each value, with a pile for each.
fn supplies_of(values: [Int]) -> List<Supply> {
  var supplies: List<Supply> = [Supply {}]
  for value in values { supplies = with_pieces(supplies, supplies.size, value, 9) }
  supplies
}

test "whole dollars leave the odd cents to the pile that can make them" {
  supplies = supplies_of([500, 100, 11])
  var bounds = Bounds(supplies)
  bounds.at_least(0b111, 1299)
  bounds.at_most(0b111, 1299)
  expect narrows(edit bounds, supplies)
  expect (bounds.low(0b011), bounds.high(0b011)) == (1200, 1200)

  // Each narrowing goes on from what the last one rounded.
  expect narrows(edit bounds, supplies) and bounds.low(0b100) == 99
}

test "two piles that each fall short of their odd cents can't make up a whole dollar" {
  supplies = supplies_of([100, 100])
  var bounds = Bounds(supplies)
  bounds.at_most(0b01, 250)
  bounds.at_most(0b10, 250)
  bounds.at_least(0b11, 500)
  expect not narrows(edit bounds, supplies)
}

test "a few pennies don't make up the rest of a dollar" {
  supplies = supplies_of([100, 1])
  var bounds = Bounds(supplies)
  bounds.at_least(0b11, 210)
  bounds.at_most(0b11, 550)
  expect narrows(edit bounds, supplies) and (bounds.low(0b11), bounds.high(0b11)) == (300, 509)
}

fn total_of(group: Int, totals: [Int]) -> Int {
  List.filled_by(totals.size, at => totals[at] * ((group >> at) & 1)).sum()
}

test "totals that keep within the bounds are never ruled out, as their piles are taken" {
  spread = each(20, 500)
  var rng = random.new(1)
  for _ in 0..2000 {
    values = List.filled_by(1 + rng.below(5), _ => (1 + rng.below(12)) * [1, 25][rng.below(2)])
    var totals = values.map(value => value * rng.below(10))
    var bounds = Bounds(supplies_of(values))
    for group in 0..1 << values.size {
      bounds.at_least(group, total_of(group, totals) - rng.below(spread))
      bounds.at_most(group, total_of(group, totals) + rng.below(spread))
    }

    while totals.last() is some(last) {
      expect narrows(edit bounds, supplies_of(values[..totals.size]))
      for group in 0..1 << totals.size {
        expect bounds.low(group) <= total_of(group, totals) <= bounds.high(group)
      }

      _ = totals.pop()
      bounds = bounds.after_taking(1 << totals.size, last, 1 << totals.size)
    }

    expect narrows(edit bounds, supplies_of([]))
  }
}
