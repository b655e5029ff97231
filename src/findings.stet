// Runs the searches in turn, and says which of the three warnings their findings call for.
import ./costs { Cost, Found }
import ./limit { cover_within }
import ./market { Sale }
import ./money { Cents }
import ./purses { Handful, Purses, totals }
import ./saving { least_saved }
import ./waste { least_waste }

// Each search starts from the handfuls of the one before, so what it settles only holds for the
// cash, or the cash and forfeit, that it was given.
pub data Findings {
  cash: Found,    // Leaves the least cash due, within any limit.
  waste: Found,   // Leaves as much due, and wastes least.
  saving: Found,  // Also keeps most of the saved kinds. These are the pieces to hand over.

  // This is worked out before saving, so the audit would fail if saving changed the cash.
  cost_of_limit: Cents,
}

// This leaves the purses with their saved kinds marked.
pub fn run_searches(edit purses: Purses, sale: Sale, effort: Size) -> Findings {
  var cash = Found { handfuls: purses.everything(), settled: [:cash] }
  var waste = least_waste(purses, cash.handfuls, effort)
  var cost_of_limit = 0
  if sale.forfeit_limit is some(limit) and Cost.forfeit.of(purses, waste.handfuls) > limit {
    // Any handfuls that waste less than these also keep within the limit.
    cash = cover_within(purses, limit, effort)
    waste = least_waste(purses, cash.handfuls, effort)
    cost_of_limit = Cost.cash.of(purses, waste.handfuls)
  }

  // Saving comes last, so that it can't take effort from the searches that settle the cash.
  purses.mark_saved(sale)
  saving = least_saved(purses, waste.handfuls, effort)
  Findings { cash, waste, saving, cost_of_limit }
}

// If not, the receipt warns that other pieces might leave less cash due.
pub fn Findings.is_lowest_cash(self) -> Bool { @cash.settled.has(:cash) }

// If not, the receipt warns that other pieces might waste less, unless it warns about the cash.
// Saving may take more change, but never brings this warning.
pub fn Findings.is_least_waste(self, purses: Purses) -> Bool {
  @waste.settled.has(:handed)
    or wastes_nothing(purses, @waste.handfuls)
    or wastes_nothing(purses, @saving.handfuls)
}

// If not, the receipt warns that other pieces might keep more of the saved kinds. Pieces that left
// less cash due or forfeited less might also keep more, so those have to be known too.
pub fn Findings.is_least_saved(self, purses: Purses) -> Bool {
  if Cost.saved.of(purses, @saving.handfuls) == 0 { return true }
  @saving.settled.has(:saved)
    and @is_lowest_cash()
    and (@waste.settled.has(:handed) or Cost.forfeit.of(purses, @waste.handfuls) == 0)
}

fn wastes_nothing(purses: Purses, handfuls: [Handful]) -> Bool {
  purses.spending(handfuls) == totals(handfuls)
}
