// The limit on a search's work. It's counted and not timed, so a sale always gets the same answer.
import ./purses { Purses }

pub data Effort { left: Int }
pub data OutOfEffort {}

// What it costs to make a handful or set up a flow, where a lot or an edge costs 1.
pub const overhead = 30

pub fn Effort.spend(edit self, cost: Int) fails OutOfEffort {
  if cost > @left { fail OutOfEffort {} }
  @left -= cost
}

// Finds a flow, and pays for it.
pub fn Effort.covered(edit self, purses: Purses, amounts: [Int]) -> Int fails OutOfEffort {
  @spend(overhead + purses.coverage.size())
  purses.coverage.covered(amounts)
}
