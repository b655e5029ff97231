import random
import ./draws { draw_limit, draw_market, draw_sale, draw_saved, draw_unit }
import ./money { max_cents }
import ./samples { farmers_market, item, no_change, sale, stack }
import ./tender

test "change is shown under its voucher, and isn't taken off the cash due" {
  shopper = sale([item("dairy", 125), item("soap", 400)], [stack(1, "health", 500)])
  expect receipt(shopper, tender.split(farmers_market(), shopper)) == """
    Hand over 1 x $5.00 health   $5.00
      for dairy                  $1.25
      change                     $3.75

    Pay in cash                  $4.00
      for soap                   $4.00

    Basket                       $5.25
    Paid by vouchers and tokens  $1.25
    Forfeited                    $0.00
    Change to give back          $3.75
    Cash due                     $4.00

    """
}

test "a receipt says when the search was cut short" {
  shopper = sale([item("honey", 800)], [stack(1, "senior", 500), stack(3, "senior", 300)])
  hurried = tender.split(farmers_market(), shopper, effort: 0)
  expect receipt(shopper, hurried).ends_with("""
    Cash due                     $0.00

    Room for more produce        $1.00
      or honey                   $1.00

    {unsure_waste_note}
    """)
}

test "a receipt has just one warning when the cash may not be the lowest within the limit" {
  var shopper = sale([item("honey", 650)], [stack(1, "senior", 500), stack(3, "senior", 300)])
  shopper.forfeit_limit = 0
  expect receipt(shopper, tender.split(farmers_market(), shopper, effort: 0)).ends_with("""
    Cash due                     $1.50
      because of the limit       $1.50

    The forfeit is within the limit, but other pieces might leave less cash due.

    """)
}

test "the warning about saving comes last, and not at all if no saved piece is handed over" {
  var shopper = sale([item("honey", 800)], [stack(1, "senior", 500), stack(3, "senior", 300)])
  shopper.saved_kinds = Set.of(["match"])
  unsaved = receipt(shopper, tender.split(farmers_market(), shopper, effort: 0))
  expect unsaved.ends_with(unsure_waste_note)

  shopper.saved_kinds.add("senior")
  expect receipt(shopper, tender.split(farmers_market(), shopper, effort: 0))
    == "{unsaved}\nOther pieces might keep more of the saved kinds.\n"
}

// A printed line, as the cashier reads it.
data Line { label: Text, cents: Int }

// Reads only the form $1,204.50, and shares nothing with the code that writes it.
fn read_cents(amount: Str) -> Int {
  (whole, some(fraction)) = amount.trim_prefix("$").cut('.') else panic("an amount has a point")
  groups = whole.split(',').list()
  expect amount.starts_with("$") and fraction.size == 2
  expect 1 <= groups[0].size <= 3 and groups[1..].all(group => group.size == 3)
  "{groups.join("")}{fraction}".to_int() else panic("the rest of an amount is digits")
}

fn read_line(text: Str) -> Line {
  (label, some(amount)) = text.cut_last(' ') else panic("a line ends with an amount")
  Line { label: label.trim_end(), cents: read_cents(amount) }
}

fn read_paragraphs(text: Str) -> List<List<Line>> {
  text.split_text("\n\n").map(paragraph => paragraph.lines().map(line => read_line(line)))
}

fn total_of(lines: [Line], label_start: Str) -> Int {
  lines.filter(line => line.label.starts_with(label_start)).sum(line => line.cents)
}

// What a shopper could check with the receipt and the price tags, and no sight of the split.
fn expect_to_add_up(shopper: Sale, paragraphs: [List<Line>]) {
  end = paragraphs.find_where(lines => lines[0].label == "Basket") else panic("it has totals")
  body = paragraphs[..end]
  for lines in body {
    expect lines[0].cents == lines[1..].sum(line => line.cents)
    if lines[0].label.words().list() is ["Hand", "over", count, "x", value, _] {
      expect lines[0].cents == (count.to_int() else panic("a count is digits")) * read_cents(value)
    }
  }

  lines = body.flat_map(it => it)
  for bought in shopper.basket {
    expect total_of(lines, "  for {bought.name}") == bought.price
  }

  totals = paragraphs[body.size]
  [basket, paid, forfeited, change, cash, ..] = totals else panic("it has five totals")
  if shopper.forfeit_limit is some(limit) {
    expect forfeited.cents <= limit and total_of(totals, "  because of the limit") <= cash.cents
  } else {
    expect totals.size == 5
  }

  expect basket.cents == total_of(lines, "  for ")
  expect forfeited.cents == total_of(lines, "  forfeited")
  expect change.cents == total_of(lines, "  change")
  expect cash.cents == total_of(lines, "Pay in cash")
  expect paid.cents + cash.cents == basket.cents
  expect paid.cents + forfeited.cents + change.cents == total_of(lines, "Hand over")
  for rooms in paragraphs[end + 1..] { expect rooms.all(room => 0 < room.cents <= forfeited.cents) }
}

// What the receipt should say. This looks each amount up, so it needs no order of the payments.
fn expected_paragraphs(shopper: Sale, split: Split) -> List<List<Line>> {
  var body = List<List<Line>>()
  for at, held in shopper.wallet {
    handed = split.tenders[at]
    label = "Hand over {handed.count} x {dollars(held.value)} {held.kind}"
    var lines: List<Line> = [Line { label, cents: handed.count * held.value }]
    for position, bought in shopper.basket {
      payments = split.payments.filter(it => it.stack == at and it.item == position)
      lines.push(Line { label: "  for {bought.name}", cents: payments.sum(it => it.amount) })
    }

    lines.push(Line { label: "  change", cents: handed.change })
    lines.push(Line { label: "  forfeited", cents: handed.forfeited })
    body.push(lines)
  }

  var cash: List<Line> = [Line { label: "Pay in cash", cents: split.cash.sum() }]
  for at, bought in shopper.basket {
    cash.push(Line { label: "  for {bought.name}", cents: split.cash[at] })
  }

  body.push(cash)
  for edit lines in body { lines.retain(line => line.cents != 0) }
  body.retain(lines => not lines.is_empty())
  body.push([
    Line { label: "Basket", cents: shopper.basket.sum(it => it.price) },
    Line { label: "Paid by vouchers and tokens", cents: split.payments.sum(it => it.amount) },
    Line { label: "Forfeited", cents: split.tenders.sum(it => it.forfeited) },
    Line { label: "Change to give back", cents: split.tenders.sum(it => it.change) },
    Line { label: "Cash due", cents: split.cash.sum() },
  ])
  if split.cost_of_limit > 0 {
    body[body.size - 1].push(Line { label: "  because of the limit", cents: split.cost_of_limit })
  }

  var rooms = List<Line>()
  for at, room in split.rooms {
    lead = if at == 0 { "Room for more" } else { "  or" }
    rooms.push(Line { label: "{lead} {room.goods}", cents: room.amount })
  }

  if not rooms.is_empty() { body.push(rooms) }
  body
}

fn expect_true_receipt(seed: u64) {
  var rng = random.new(seed)
  unit = draw_unit(edit rng)
  market = draw_market(edit rng, unit)
  var shopper = draw_sale(edit rng, market, unit)
  effort = rng.below(4000)
  shopper.forfeit_limit = draw_limit(edit rng, unit)
  if rng.below(2) == 0 { shopper.saved_kinds = draw_saved(edit rng, market) }
  split = tender.split(market, shopper, effort)

  whole = receipt(shopper, split)
  expect whole.ends_with(unsure_saving_note) == not split.is_least_saved
  text = whole.trim_suffix("\n{unsure_saving_note}")
  expect text.ends_with(unsure_cash_note) == not split.is_lowest_cash
  expect text.ends_with(unsure_waste_note) == (split.is_lowest_cash and not split.is_least_waste)
  note = if split.is_lowest_cash { unsure_waste_note } else { unsure_cash_note }
  paragraphs = read_paragraphs(text.trim_suffix("\n{note}"))
  expect_to_add_up(shopper, paragraphs)
  expect paragraphs == expected_paragraphs(shopper, split)
}

test "the printed lines of any small sale add up, and agree with its split" (seed: u64) {
  expect_true_receipt(seed)
}

test "the printed lines of six thousand small sales add up, and agree with their splits" {
  set_time_limit(120s)
  for seed in 0..6000 { expect_true_receipt(u64(seed)) }
}

test "names of any length are printed whole, and no line has much padding" (seed: u64) {
  var rng = random.new(seed)
  market = draw_market(edit rng)
  var shopper = draw_sale(edit rng, market)
  for edit bought in shopper.basket {
    bought.name.add("x".repeat(rng.below(Int(10).pow(rng.below(5)))))
  }

  split = tender.split(market, shopper)
  text = receipt(shopper, split)
  expect read_paragraphs(text) == expected_paragraphs(shopper, split)
  expect not text.contains(" ".repeat(250))
}

test "a category with a long name widens the whole receipt" {
  var market = farmers_market()
  market.goods.add("seedlings-and-starts")
  market.kinds["match"] = no_change([200], ["seedlings-and-starts"])
  shopper = sale([item("seedlings-and-starts", 150)], [stack(1, "match", 200)])
  lines = receipt(shopper, tender.split(market, shopper)).lines().map(line => line.size)
  expect lines.all(size => size == 0 or size == "Room for more seedlings-and-starts  $0.50".size)
}

test "a forfeit on the largest basket leaves no room, and no blank line" {
  shopper = sale([item("produce", 100), item("soap", max_cents - 100)], [stack(1, "match", 200)])
  expect receipt(shopper, tender.split(farmers_market(), shopper))
    .ends_with("Cash due                     $39,999,999.00\n")
}

test "two stacks of the same piece add up, and stay apart" {
  shopper = sale([item("produce", 550)], [stack(2, "match", 200), stack(1, "match", 200)])
  paragraphs = read_paragraphs(receipt(shopper, tender.split(farmers_market(), shopper)))
  expect paragraphs.map(lines => lines[0].label)
    == ["Hand over 2 x $2.00 match", "Hand over 1 x $2.00 match", "Basket", "Room for more produce"]
}
