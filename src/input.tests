import random
import ./draws { draw_market, draw_sale, rules_text, sale_text }
import ./samples { farmers_market, item, no_change, sale, stack, with_change }

const rules = "goods produce dairy\ngoods soap\nkind match no-change 1 2.00 buys produce\n"

fn market_mistake(line: Str) -> Text {
  _ = read_market(rules + line) catch bad {
    expect bad.number == 4
    return bad.message
  }

  "accepted"
}

fn sale_mistake(line: Str) -> Text {
  _ = read_sale(farmers_market(), "# Ann\n\n" + line) catch bad {
    expect bad.number == 3
    return bad.message
  }

  "accepted"
}

test "a market's goods and kinds are read" {
  market = read_market(rules + "  kind health\tgives-change $5 buys produce dairy")
  expect market.goods.keys() == ["produce", "dairy", "soap"]
  expect market.kinds.entry_list().map(entry => (entry.key, entry.value)) == [
    ("match", no_change([100, 200], ["produce"])),
    ("health", with_change([500], ["produce", "dairy"])),
  ]
}

test "a sale is read, whatever its line endings, and an item needn't have a name" {
  text = "\u{feff}item 4.5 produce #2  jalapeños\r\n\r\nhold 3 match 2\r\nitem 0 soap"
  peppers = Item { name: "#2 jalapeños", goods: "produce", price: 450 }
  expect read_sale(farmers_market(), text)
    == sale([peppers, item("soap", 0)], [stack(3, "match", 200)])
}

test "a carriage return by itself ends a line" {
  text = "item 4.50 produce\ritem 7 bread\rhold 3 match 2\r"
  expect read_sale(farmers_market(), each("", "# Ann\r") + text)
    == sale([item("produce", 450), item("bread", 700)], [stack(3, "match", 200)])
}

// Ends each line, and a comment before some, in any of the ways that Unicode says a line must end.
fn with_any_endings(edit rng: random.Rng, text: Str) -> Text {
  endings = ["\n", "\r\n", "\r", "\u{b}", "\u{c}", "\u{85}", "\u{2028}", "\u{2029}"]
  var mixed = ""
  for line in text.lines() {
    if rng.below(3) == 0 { mixed.add("# a note{endings[rng.below(endings.size)]}") }
    mixed.add("{line}{endings[rng.below(endings.size)]}")
  }

  mixed
}

test "no line is lost or miscounted, however each one ends" (seed: u64) {
  var rng = random.new(seed)
  text = rules_text(draw_market(edit rng))
  market = read_market(text)
  expect read_market(with_any_endings(edit rng, text)) == market

  shopper = draw_sale(edit rng, market)
  mixed = with_any_endings(edit rng, sale_text(shopper))
  expect read_sale(market, mixed) == shopper

  next_line = shopper.basket.size + shopper.wallet.size + mixed.count("#") + 1
  expect (read_sale(market, mixed + "oops").basket.size catch bad { bad.number }) == next_line
}

test "a mistake in the rules is reported with its line" {
  expect market_mistake("kind match no-change 5 buys dairy") == "match already has its rules"
  expect market_mistake("kind a no-change 5 buys diary") == `the market has no goods called "diary"`
  expect market_mistake("kind a no-change 0 buys dairy") == "a piece can't be worth nothing"
  expect market_mistake(each("goods", "kind a", "item 1 soap")).starts_with(`expected "goods`)

  rest = each("5 buys dairy", "no-change buys dairy", "no-change 5 buys", "no-change 5 dairy")
  expect market_mistake("kind a {rest}") == "expected \"{kind_form}\""
}

test "a comment after the goods is refused, so that a kind can't buy what's commented out" {
  text = "goods produce dairy  # all that we sell\nkind match no-change 2 buys produce  # dairy"
  expect read_market(text) fails BadLine { number: 1, .. }
}

test "no comment in the rules changes the market" (seed: u64) {
  var rng = random.new(seed)
  text = rules_text(draw_market(edit rng))
  comment = "{each("#", "# ", "## not ")}{rng.below(3)}"
  lines = text.lines()
  is_commented = lines.map(_ => rng.below(2) == 0)
  var commented = ""
  for at, line in lines {
    commented.add(if is_commented[at] { "{line} {comment}\n" } else { "{line}\n" })
  }

  market = read_market(commented) catch bad {
    expect is_commented.find(true) == bad.number - 1
    return
  }

  expect market == read_market(text)
}

test "a mistake in a sale is reported with its line" {
  expect sale_mistake("item 1 wine Merlot") == `the market has no goods called "wine"`
  expect sale_mistake("item -1 soap")
    == `"-1" isn't an amount such as 4.50, from $0.00 to $40,000,000.00`
  expect sale_mistake("hold 1 mach 2") == `the market has no kind of payment called "mach"`
  expect sale_mistake("hold 1 match 3") == "match doesn't come in $3.00"
  expect sale_mistake("hold 1.5 match 2") == `"1.5" isn't a number of pieces`
  expect sale_mistake(each("item 1", "hold 1 match", "hold 1 match 2 2")).starts_with("expected")
}

test "a limit can be on any line, is written like a price, and can be 0" {
  market = farmers_market()
  expect read_sale(market, "item 1 soap").forfeit_limit is none
  expect read_sale(market, "forfeit-limit $1.5\nitem 1 soap").forfeit_limit == 150
  expect read_sale(market, "item 1 soap\nforfeit-limit 0").forfeit_limit == 0
}

test "a limit needs one good amount, and can't be given twice" {
  expect sale_mistake(each("forfeit-limit", "forfeit-limit 1 each", "forfeit-limit 1 # note"))
    == `expected "forfeit-limit AMOUNT"`
  expect sale_mistake("forfeit-limit {each("-1", "0.001", "none", "40000000.01")}")
    .contains("isn't an amount")
  expect read_sale(farmers_market(), "forfeit-limit 0\n\nforfeit-limit 0") fails BadLine {
    number: 3,
    ..,
  }
}

test "a kind can be saved on any line, twice, or without being held" {
  text = "save match\nitem 1 soap\nsave snap\nhold 1 match 2\nsave match"
  expect read_sale(farmers_market(), text).saved_kinds.keys() == ["match", "snap"]
}

test "a save line names just one kind, which the rules have" {
  expect sale_mistake(each("save", "save match snap", "save match # note"))
    == `expected "save KIND"`
  name = each("tokens", "Match", "produce")
  expect sale_mistake("save {name}") == "the market has no kind of payment called \"{name}\""
}

test "names are matched with their case" {
  expect market_mistake("kind Match no-change 5 buys dairy") == "accepted"
  expect market_mistake("kind a no-change 5 buys Dairy") == `the market has no goods called "Dairy"`
  expect sale_mistake("item 1 Soap") == `the market has no goods called "Soap"`
  expect sale_mistake("hold 1 Match 2") == `the market has no kind of payment called "Match"`
}

test "goods have to be listed before a kind that buys them" {
  expect market_mistake("kind a no-change 5 buys honey\ngoods honey")
    == `the market has no goods called "honey"`
}

test "two hold lines for the same piece stay apart, and a count can be 0" {
  expect read_sale(farmers_market(), "hold 2 match 1\nhold 0 match 1\nhold 2 match 1").wallet
    == [stack(2, "match", 100), stack(0, "match", 100), stack(2, "match", 100)]
}
