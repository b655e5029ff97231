// The answer for one sale. Stacks and items are named by their positions in its wallet and basket.

pub module

import ./money { Cents }

pub data Split {
  tenders: List<Tender>,    // One for each stack in the wallet.
  payments: List<Payment>,  // In the order of the stacks, and then of the items.
  cash: List<Cents>,        // The cash due on each item in the basket.

  // Why the cash due can't be less: apart from `cost_of_limit`, it's what these goods cost, less
  // the value of every piece in the wallet that may buy any of them.
  scarce_goods: Set<Text>,

  // Why no piece could have been kept. Each stack that's handed over is in one of these.
  needs: List<Need>,

  // False if the search ran out of effort, so that the same cash might do with less forfeited.
  is_least_waste: Bool,

  // How much more cash is due than would be if the sale had no limit on its forfeit.
  cost_of_limit: Cents = 0,

  // False if the search ran out of effort, so that less cash might do within the limit.
  is_lowest_cash: Bool = true,

  // False if a search ran out of effort, so that other pieces might keep more of the saved kinds.
  is_least_saved: Bool = true,

  // One for each category that has any room, in the order of the market's goods.
  rooms: List<Room> = [],

  // How the rooms can be made.
  swaps: List<Swap> = [],
}

// How many pieces of a stack to hand over, and what becomes of the part that pays for nothing.
pub data Tender { count: Size = 0, change: Cents = 0, forfeited: Cents = 0 }

// What the pieces from one stack pay toward one item.
pub data Payment { stack: Size, item: Size, amount: Cents }

// Without one piece from any of these stacks, these goods would cost more than the cash due and
// all the pieces that are still handed over and may buy any of them.
pub data Need { goods: Set<Text>, stacks: List<Size> }

// The most of these goods alone that could be added to the basket, and paid for with the same
// pieces and the same cash, with the same change. `swap` is a position in the split's swaps.
pub data Room { goods: Text, amount: Cents, swap: Size }

// Another way for the no-change pieces that are handed over to pay for just what they do. It leaves
// `freed` unspent, by kind.
pub data Swap { shares: List<Share>, freed: Map<Text, Cents> }

// What the pieces of one kind would pay toward one category of goods.
pub data Share { kind: Text, goods: Text, amount: Cents }

pub fn Split.cash_due(self) -> Int { @cash.sum() }

pub fn Split.change(self) -> Int { @tenders.sum(tender => tender.change) }

pub fn Split.forfeited(self) -> Int { @tenders.sum(tender => tender.forfeited) }
