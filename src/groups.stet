// Bounds on what each group of some piles of pieces may come to.
//
// A group is written as a number with a bit for each of its piles, and is a position in each list
// here. So every pile doubles the lists, and triples the work of narrowing them.
import ./effort { Effort, OutOfEffort, overhead }

// A group's pieces only make multiples of `step`, up to `total`. One penny makes that step a cent,
// so this also has what the coins come to, and the step of the other pieces. No pieces have a step
// of 0.
pub data Supply { total: Int = 0, step: Int = 0, coins: Int = 0, large_step: Int = 0 }

// A coin is any piece under a dollar. Vouchers and tokens mostly come in whole dollars, so this
// leaves them a large step. The bounds would be just as sound with any other value.
const largest_coin = 99

// A way to cut a group in two takes a few sums, which is less work than an edge of a flow. So this
// many of them cost 1 effort.
const cuts_per_effort = 2

// The supplies of every group, once some pieces are added to the pile with this bit. That can be
// the next new pile.
pub fn with_pieces(supplies: [Supply], pile_bit: Int, value: Int, count: Int) -> List<Supply> {
  require pile_bit <= supplies.size

  List.filled_by(max(supplies.size, 2 * pile_bit), group => {
    var supply = supplies[group % supplies.size]
    if (group & pile_bit) == 0 { return supply }
    supply.total += value * count
    supply.step = supply.step.gcd(value)
    if value <= largest_coin {
      supply.coins += value * count
    } else {
      supply.large_step = supply.large_step.gcd(value)
    }

    supply
  })
}

data Range { low: Int, high: Int }

// Leaves out any ends that are more than `slack` above a multiple of the step.
fn Range.round(edit self, step: Int, slack: Int) {
  if step == 0 { return }
  @low = max(@low, (@low - slack).round_up(step))
  @high = min(@high, @high.round_down(step) + slack)
}

pub type Bounds { ranges: List<Range> }

pub Bounds is Equal

pub fn Bounds.new(supplies: [Supply]) -> Bounds {
  Bounds { ranges: supplies.map(supply => Range { low: 0, high: supply.total }) }
}

pub fn Bounds.low(self, group: Int) -> Int { @ranges[group].low }

pub fn Bounds.high(self, group: Int) -> Int { @ranges[group].high }

pub fn Bounds.at_least(edit self, group: Int, low: Int) {
  @ranges[group].low = max(@low(group), low)
}

pub fn Bounds.at_most(edit self, group: Int, high: Int) {
  @ranges[group].high = min(@high(group), high)
}

// The bounds on the rest, once this much is taken from one pile. If that leaves only half as many
// groups, then the last pile is used up, and a group is the same with it as without it.
pub fn Bounds.after_taking(self, pile_bit: Int, amount: Int, group_count: Size) -> Bounds {
  var rest = Bounds { ranges: List.filled(group_count, Range { low: 0, high: Int.max_value() }) }
  for group, range in @ranges {
    taken = if (group & pile_bit) == 0 { 0 } else { amount }
    rest.at_least(group % group_count, range.low - taken)
    rest.at_most(group % group_count, range.high - taken)
  }

  rest
}

// Tightens the bounds without ruling out any totals that these supplies could make within them.
// Returns false if it finds that there are none, though it may not.
pub fn Bounds.narrow(edit self, supplies: [Supply], edit effort: Effort) -> Bool fails OutOfEffort {
  effort.spend(overhead + 2 * supplies.size)
  if not @round(supplies) { return false }
  for group in 1..supplies.size {
    // There are about this many ways to cut the group in two, and this goes once through each.
    cuts = (1 << group.count_ones()) / 2
    effort.spend(cuts / cuts_per_effort)
    var part = (group - 1) & group
    while part > group - part {
      @add_up(part, group - part)
      part = (part - 1) & group
    }

    if @low(group) > @high(group) { return false }
  }

  @round(supplies)
}

// This is what a flow can't see. Whole dollars that have to pay $8.34 have to come to $9.
fn Bounds.round(edit self, supplies: [Supply]) -> Bool {
  for group, supply in supplies {
    edit range = @ranges[group]
    range.high = min(range.high, supply.total)
    range.round(supply.step, 0)
    range.round(supply.large_step, supply.coins)
    if range.low > range.high { return false }
  }

  true
}

// Two groups with no pile in common add up to a third, so any two of them bound the other.
fn Bounds.add_up(edit self, first: Int, second: Int) {
  both = first + second
  @at_least(both, @low(first) + @low(second))
  @at_most(both, @high(first) + @high(second))
  for (part, other) in [(first, second), (second, first)] {
    @at_least(part, @low(both) - @high(other))
    @at_most(part, @high(both) - @low(other))
  }
}
