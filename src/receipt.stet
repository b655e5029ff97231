// Writes a split for the cashier to read out.

pub module

import unicode
import ./market { Sale }
import ./money { dollars }
import ./splits { Split }

const unsure_waste_note =
  "The cash due is the lowest possible, but other pieces might forfeit less or need less change.\n"

const unsure_cash_note =
  "The forfeit is within the limit, but other pieces might leave less cash due.\n"

const unsure_saving_note = "Other pieces might keep more of the saved kinds.\n"

// In bytes. It's more than any line of a till or a screen, so amounts couldn't line up anyway.
const longest_aligned_label = 200

// `split` has to be the answer for this sale.
pub fn receipt(sale: Sale, split: Split) -> Text {
  rows = tender_rows(sale, split) + cash_rows(sale, split) + total_rows(sale, split)
  var text = lay_out(rows + room_rows(split))
  if not split.is_lowest_cash {
    text.add("\n{unsure_cash_note}")
  } else if not split.is_least_waste {
    text.add("\n{unsure_waste_note}")
  }

  if not split.is_least_saved { text.add("\n{unsure_saving_note}") }
  text
}

// A table pads every row to its widest, so a very long row gets a table of its own.
fn lay_out(rows: [List<Text>]) -> Text {
  var text = "", start = 0
  for at, cells in rows {
    if cells is [label, _] and label.size > longest_aligned_label {
      text.add(aligned(rows[start..at]) + aligned(rows[at..at + 1]))
      start = at + 1
    }
  }

  text + aligned(rows[start..])
}

fn aligned(rows: [List<Text>]) -> Text { unicode.format_table(rows, [:left, :right]) }

fn row(label: Str, cents: Int) -> List<Text> { [label, dollars(cents)] }

fn tender_rows(sale: Sale, split: Split) -> List<List<Text>> {
  var rows = List<List<Text>>()
  for payments in split.payments.chunks_by(payment => payment.stack) {
    stack = sale.wallet[payments[0].stack]
    tender = split.tenders[payments[0].stack]
    label = "Hand over {tender.count} x {dollars(stack.value)} {stack.kind}"
    rows.push(row(label, tender.count * stack.value))
    for payment in payments {
      rows.push(row("  for {sale.basket[payment.item].name}", payment.amount))
    }

    if tender.change > 0 { rows.push(row("  change", tender.change)) }
    if tender.forfeited > 0 { rows.push(row("  forfeited", tender.forfeited)) }
    rows.push([])
  }

  rows
}

fn cash_rows(sale: Sale, split: Split) -> List<List<Text>> {
  if split.cash_due() == 0 { return [] }
  var rows: List<List<Text>> = [row("Pay in cash", split.cash_due())]
  for at, item in sale.basket {
    if split.cash[at] > 0 { rows.push(row("  for {item.name}", split.cash[at])) }
  }

  rows.push([])
  rows
}

fn total_rows(sale: Sale, split: Split) -> List<List<Text>> {
  var rows: List<List<Text>> = [
    row("Basket", sale.basket.sum(item => item.price)),
    row("Paid by vouchers and tokens", split.payments.sum(payment => payment.amount)),
    row("Forfeited", split.forfeited()),
    row("Change to give back", split.change()),
    row("Cash due", split.cash_due()),
  ]
  if split.cost_of_limit > 0 {
    rows.push(row("  because of the limit", split.cost_of_limit))
  }

  rows
}

fn room_rows(split: Split) -> List<List<Text>> {
  [first, ..] = split.rooms else return []
  var rows: List<List<Text>> = [[], row("Room for more {first.goods}", first.amount)]
  for room in split.rooms[1..] { rows.push(row("  or {room.goods}", room.amount)) }
  rows
}
