// Reads a market's rules and a sale from text, in the formats that README.md describes.

pub module

import ./market { Item, Kind, Market, Sale, Stack }
import ./money { Cents, Denomination, dollars, max_cents, read_dollars }

pub data BadLine { number: Int, message: Text }

type Mistake { message: Text }

const kind_form = "kind NAME no-change|gives-change VALUE... buys GOODS..."

pub fn read_market(text: Str) -> Market fails BadLine {
  var market = Market { goods: Set(), kinds: Map() }
  each_line(text, words => match words {
    ["goods", _, ..] => for goods in words[1..] { market.goods.add(read_goods(goods)) }
    ["kind", name, change, ..] => {
      if market.kinds.has(name) { fail Mistake { message: "{name} already has its rules" } }
      kind = read_kind(change, words[3..])
      market.check_kind(kind) catch refusal { fail Mistake { message: refusal.text() } }
      market.kinds[name] = kind
    }
    else => fail Mistake { message: "expected \"goods NAME...\" or \"{kind_form}\"" }
  })

  market
}

// It takes the market so that a misspelled name can be reported with its line.
pub fn read_sale(market: Market, text: Str) -> Sale fails BadLine {
  var sale = Sale { basket: [], wallet: [] }
  each_line(text, words => match words {
    ["item", price, goods, ..] => {
      market.check_goods(goods) catch refusal { fail Mistake { message: refusal.text() } }
      name: Text = if words.size > 3 { words[3..].join(" ") } else { goods }
      sale.basket.push(Item { name, goods, price: read_amount(price) })
    }
    ["hold", count, kind, value] => {
      stack = Stack { kind, count: read_count(count), value: read_denomination(value) }
      market.check_stack(stack) catch refusal { fail Mistake { message: refusal.text() } }
      sale.wallet.push(stack)
    }
    ["forfeit-limit", amount] => {
      if sale.forfeit_limit is not none { fail Mistake { message: "the sale already has a limit" } }
      sale.forfeit_limit = read_amount(amount)
    }
    ["forfeit-limit", ..] => fail Mistake { message: `expected "forfeit-limit AMOUNT"` }
    ["save", kind] => {
      market.check_kind_name(kind) catch refusal { fail Mistake { message: refusal.text() } }
      sale.saved_kinds.add(kind)
    }
    ["save", ..] => fail Mistake { message: `expected "save KIND"` }
    else => fail Mistake { message: `expected "item PRICE GOODS NAME" or "hold COUNT KIND VALUE"` }
  })

  sale
}

// Passes on the words of each line that isn't blank or a comment.
fn each_line(text: Str, handle: fn([Str]) fails Mistake) fails BadLine {
  plain = with_line_feeds(text.trim_prefix("\u{feff}"))
  for index, line in plain.lines() {
    words = line.words().list()
    if words.is_empty() or words[0].starts_with("#") { continue }
    handle(words) catch mistake { fail BadLine { number: index + 1, message: mistake.message } }
  }
}

// `lines` only knows LF and CR LF. A line that ended another way would hide the next one in a name
// or a comment.
fn with_line_feeds(text: Str) -> Text {
  var plain = text.replace("\r\n", "\n")
  for ending in ["\r", "\u{b}", "\u{c}", "\u{85}", "\u{2028}", "\u{2029}"] {
    plain = plain.replace(ending, "\n")
  }

  plain
}

// If a comment's words became goods, a kind could buy those that are commented out on its own line.
fn read_goods(word: Str) -> Text fails Mistake {
  if word.starts_with("#") {
    fail Mistake { message: "a comment needs a line of its own" }
  }

  word
}

fn read_kind(change: Str, words: [Str]) -> Kind fails Mistake {
  buys_at = words.find("buys") else fail misshapen_kind()
  if buys_at == 0 or buys_at == words.size - 1 { fail misshapen_kind() }
  gives_change = match change {
    "gives-change" => true
    "no-change" => false
    else => fail misshapen_kind()
  }

  var kind = Kind { denominations: Set(), buys: Set(), gives_change }
  for value in words[..buys_at] { kind.denominations.add(read_denomination(value)) }
  for goods in words[buys_at + 1..] { kind.buys.add(goods) }
  kind
}

fn misshapen_kind() -> Mistake { Mistake { message: "expected \"{kind_form}\"" } }

fn read_amount(word: Str) -> Cents fails Mistake {
  read_dollars(word) else fail Mistake {
    message: "\"{word}\" isn't an amount such as 4.50, from $0.00 to {dollars(max_cents)}",
  }
}

fn read_denomination(word: Str) -> Denomination fails Mistake {
  Denomination.of(read_amount(word)) else fail Mistake { message: "a piece can't be worth nothing" }
}

fn read_count(word: Str) -> Size fails Mistake {
  if word.parse_digits(10) is some(number) and Size.of(number) is some(count) { return count }
  fail Mistake { message: "\"{word}\" isn't a number of pieces" }
}
