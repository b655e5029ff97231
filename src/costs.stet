// What the searches measure handfuls by.
import ./purses { Handful, Purses, totals }

// Something that handfuls should have less of. None can be below 0.
pub type Cost =
  | cash  // Beyond what the whole wallet would leave due.
  | forfeit
  | saved       // The face value that's handed over of the saved kinds.
  | handed      // That of every kind. With the same cash and forfeit, more of it is more change.
  | kept(Size)  // What's left in the purse at this position.

pub fn Cost.of(self, purses: Purses, handfuls: [Handful]) -> Int {
  amounts = totals(handfuls)
  match self {
    :cash => {
      purses.coverage.covered(totals(purses.everything())) - purses.coverage.covered(amounts)
    }
    :forfeit => {
      tokens = List.filled_by(amounts.size, at => {
        if purses.all[at].rules.gives_change { 0 } else { amounts[at] }
      })

      // Even a flow of nothing takes time, if there are thousands of categories.
      handed = tokens.sum()
      if handed == 0 { 0 } else { handed - purses.coverage.covered(tokens) }
    }
    :saved => List.filled_by(amounts.size, at => purses.all[at].saved_in(handfuls[at])).sum()
    :handed => amounts.sum()
    :kept(at) => purses.all[at].everything().total - amounts[at]
  }
}

// The best handfuls that were found, and the costs that are known to be least for them.
pub data Found { handfuls: List<Handful>, settled: List<Cost> }

// `saved` is the face value that's handed over of the saved kinds. The order of the fields makes
// any forfeit worse than any amount of that, and any of that worse than any amount of change.
pub data Waste { forfeited: Int = 0, saved: Int = 0, change: Int = 0 }

pub Waste is Ordered

pub fn waste_of(purses: Purses, handfuls: [Handful]) -> Waste {
  var waste = Waste {
    forfeited: Cost.forfeit.of(purses, handfuls),
    saved: Cost.saved.of(purses, handfuls),
  }

  // The change takes another flow, so it's only worked out if there can be any.
  if purses.all.any(purse => purse.rules.gives_change) {
    excess = Cost.handed.of(purses, handfuls) - purses.coverage.covered(totals(handfuls))
    waste.change = excess - waste.forfeited
  }

  waste
}

pub fn Waste.plus(self, is_change: Bool, excess: Int) -> Waste {
  if is_change {
    Waste { ..self, change: @change + excess }
  } else {
    Waste { ..self, forfeited: @forfeited + excess }
  }
}
