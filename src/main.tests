// These tests run the real main on a simulated machine.
import random
import server/scenarios { CommandResult, run_command, write_file }
import ./draws { draw_limit, draw_market, draw_sale, draw_saved, draw_unit, rules_text, sale_text }
import ./market { Market }

const example_rules: [u8] = embed "../examples/rules.txt"
const example_sale: [u8] = embed "../examples/sale.txt"

fn with_tool(scene: fn()) {
  scenarios.run(main, autostart: false, () => {
    write_file("rules", example_rules)
    write_file("sale", example_sale)
    scene()
  })
}

fn refused(exit_code: u8, message: Str) -> CommandResult {
  CommandResult { exit_code, stderr: "tender: {message}\n" }
}

test "a sale from standard input gets a receipt" with scenarios {
  sale = "item 4.50 produce Kale\nitem 2 crafts Card\nhold 3 match 2\nhold 1 snap 1\n"
  expected = """
    Hand over 2 x $2.00 match    $4.00
      for Kale                   $4.00

    Hand over 1 x $1.00 snap     $1.00
      for Kale                   $0.50
      forfeited                  $0.50

    Pay in cash                  $2.00
      for Card                   $2.00

    Basket                       $6.50
    Paid by vouchers and tokens  $4.50
    Forfeited                    $0.50
    Change to give back          $0.00
    Cash due                     $2.00

    Room for more produce        $0.50
      or dairy                   $0.50
      or bread                   $0.50
      or honey                   $0.50

    """
  with_tool(() => {
    expect run_command("rules", input: sale) == CommandResult { stdout: expected }
  })
}

test "a tie goes to the most restricted kind, and to its fewest pieces" with scenarios {
  sale = "item 4.50 produce Kale\nhold 9 snap 1\nhold 9 match 1\nhold 9 match 2\n"
  expected = """
    Hand over 1 x $1.00 match    $1.00
      for Kale                   $0.50
      forfeited                  $0.50

    Hand over 2 x $2.00 match    $4.00
      for Kale                   $4.00

    Basket                       $4.50
    Paid by vouchers and tokens  $4.50
    Forfeited                    $0.50
    Change to give back          $0.00
    Cash due                     $0.00

    Room for more produce        $0.50

    """
  with_tool(() => {
    expect run_command("rules", input: sale) == CommandResult { stdout: expected }
  })
}

test "a kind with the rules of an earlier one takes that one's place in a tie" with scenarios {
  more = "kind wic no-change 5 buys produce dairy\nkind fmnp no-change 5 buys produce honey\n"
  sale = "item 5 produce Corn\nhold 1 wic 5\nhold 1 fmnp 5\n"
  expected = """
    Hand over 1 x $5.00 fmnp     $5.00
      for Corn                   $5.00

    Basket                       $5.00
    Paid by vouchers and tokens  $5.00
    Forfeited                    $0.00
    Change to give back          $0.00
    Cash due                     $0.00

    """
  with_tool(() => {
    write_file("rules", concat([example_rules, more]))
    expect run_command("rules", input: sale) == CommandResult { stdout: expected }
  })
}

test "a sale in a file can have odd line endings, names, prices and counts" with scenarios {
  basket = "item $2.5 produce #2 peppers\ritem 0 bread Sample\nitem 4.25 produce\r\n"
  rest = "item 1 produce Basil\nhold 0 senior 5\nhold 2 match 2\nhold 1 match 2"
  expected = """
    Hand over 2 x $2.00 match    $4.00
      for #2 peppers             $2.50
      for produce                $1.50

    Hand over 1 x $2.00 match    $2.00
      for produce                $2.00

    Pay in cash                  $1.75
      for produce                $0.75
      for Basil                  $1.00

    Basket                       $7.75
    Paid by vouchers and tokens  $6.00
    Forfeited                    $0.00
    Change to give back          $0.00
    Cash due                     $1.75

    """
  with_tool(() => {
    write_file("sale", "# Stall 4\r\n{basket}{rest}")
    expect run_command("rules sale") == CommandResult { stdout: expected }
  })
}

test "an empty sale gets a receipt with just its totals" with scenarios {
  expected = """
    Basket                       $0.00
    Paid by vouchers and tokens  $0.00
    Forfeited                    $0.00
    Change to give back          $0.00
    Cash due                     $0.00

    """
  with_tool(() => {
    expect run_command("rules", input: "") == CommandResult { stdout: expected }
  })
}

const five_kinds = """
  goods produce dairy bread honey crafts
  kind match no-change 2 buys produce
  kind senior no-change 5 buys produce honey
  kind wic no-change 5 buys produce dairy
  kind bakery no-change 3 buys bread
  kind health gives-change 5 buys produce dairy
  """

fn expect_receipt(sale: Str, expected: Str) {
  with_tool(() => {
    write_file("rules", five_kinds)
    expect run_command("rules", input: sale) == CommandResult { stdout: expected }
  })
}

test "a limit keeps a voucher back, and the receipt says what that costs" with scenarios {
  sale = "item 5.05 produce Peaches\nhold 2 senior 5.00\nforfeit-limit 1.00\n"
  expect_receipt(sale, """
    Hand over 1 x $5.00 senior   $5.00
      for Peaches                $5.00

    Pay in cash                  $0.05
      for Peaches                $0.05

    Basket                       $5.05
    Paid by vouchers and tokens  $5.00
    Forfeited                    $0.00
    Change to give back          $0.00
    Cash due                     $0.05
      because of the limit       $0.05

    """)
}

test "a limit can swap a voucher for tokens" with scenarios {
  sale = """
    item 6.30 produce Corn
    hold 1 senior 5.00
    hold 3 match 2.00
    forfeit-limit 0.69
    """
  expect_receipt(sale, """
    Hand over 3 x $2.00 match    $6.00
      for Corn                   $6.00

    Pay in cash                  $0.30
      for Corn                   $0.30

    Basket                       $6.30
    Paid by vouchers and tokens  $6.00
    Forfeited                    $0.00
    Change to give back          $0.00
    Cash due                     $0.30
      because of the limit       $0.30

    """)
}

test "a limit of nothing still allows change" with scenarios {
  sale = """
    item 5.01 produce Apples
    hold 1 senior 5.00
    hold 1 health 5.00
    forfeit-limit 0.00
    """
  expect_receipt(sale, """
    Hand over 1 x $5.00 senior   $5.00
      for Apples                 $5.00

    Hand over 1 x $5.00 health   $5.00
      for Apples                 $0.01
      change                     $4.99

    Basket                       $5.01
    Paid by vouchers and tokens  $5.01
    Forfeited                    $0.00
    Change to give back          $4.99
    Cash due                     $0.00

    """)
}

test "a receipt that forfeits says what more would cost nothing" with scenarios {
  sale = "item 5.05 produce Peaches\nhold 2 senior 5.00\n"
  expect_receipt(sale, """
    Hand over 2 x $5.00 senior   $10.00
      for Peaches                 $5.05
      forfeited                   $4.95

    Basket                        $5.05
    Paid by vouchers and tokens   $5.05
    Forfeited                     $4.95
    Change to give back           $0.00
    Cash due                      $0.00

    Room for more produce         $4.95
      or honey                    $4.95

    """)
}

test "a forfeit of just the limit is allowed, and has its room" with scenarios {
  sale = """
    item 6.30 produce Corn
    hold 1 senior 5.00
    hold 3 match 2.00
    forfeit-limit 0.70
    """
  expect_receipt(sale, """
    Hand over 1 x $5.00 senior   $5.00
      for Corn                   $4.30
      forfeited                  $0.70

    Hand over 1 x $2.00 match    $2.00
      for Corn                   $2.00

    Basket                       $6.30
    Paid by vouchers and tokens  $6.30
    Forfeited                    $0.70
    Change to give back          $0.00
    Cash due                     $0.00

    Room for more produce        $0.70
      or honey                   $0.70

    """)
}

test "the limit is on the whole sale, and there's no room for what cash pays for" with scenarios {
  sale = """
    forfeit-limit $1
    item 3.40 produce Kale
    item 2.30 bread Rolls
    item 4.00 crafts Soap
    hold 2 match 2.00
    hold 1 bakery 3.00
    """
  expect_receipt(sale, """
    Hand over 1 x $2.00 match    $2.00
      for Kale                   $2.00

    Hand over 1 x $3.00 bakery   $3.00
      for Rolls                  $2.30
      forfeited                  $0.70

    Pay in cash                  $5.40
      for Kale                   $1.40
      for Soap                   $4.00

    Basket                       $9.70
    Paid by vouchers and tokens  $4.30
    Forfeited                    $0.70
    Change to give back          $0.00
    Cash due                     $5.40
      because of the limit       $1.40

    Room for more bread          $0.70

    """)
}

test "pieces swap what they pay for to make room" with scenarios {
  sale = """
    item 3.00 produce Beets
    item 4.00 honey Honey
    hold 1 senior 5.00
    hold 1 wic 5.00
    """
  expect_receipt(sale, """
    Hand over 1 x $5.00 senior   $5.00
      for Beets                  $1.00
      for Honey                  $4.00

    Hand over 1 x $5.00 wic      $5.00
      for Beets                  $2.00
      forfeited                  $3.00

    Basket                       $7.00
    Paid by vouchers and tokens  $7.00
    Forfeited                    $3.00
    Change to give back          $0.00
    Cash due                     $0.00

    Room for more produce        $3.00
      or dairy                   $3.00
      or honey                   $1.00

    """)
}

test "saved tokens are kept when the vouchers are enough" with scenarios {
  sale = """
    item 10.00 produce Corn
    hold 5 match 2
    hold 2 senior 5
    save match
    """
  expect_receipt(sale, """
    Hand over 2 x $5.00 senior   $10.00
      for Corn                   $10.00

    Basket                       $10.00
    Paid by vouchers and tokens  $10.00
    Forfeited                     $0.00
    Change to give back           $0.00
    Cash due                      $0.00

    """)
}

test "saved tokens make up what the vouchers can't" with scenarios {
  sale = """
    save match
    item 14.00 produce Corn
    hold 7 match 2
    hold 2 senior 5
    """
  expect_receipt(sale, """
    Hand over 2 x $2.00 match     $4.00
      for Corn                    $4.00

    Hand over 2 x $5.00 senior   $10.00
      for Corn                   $10.00

    Basket                       $14.00
    Paid by vouchers and tokens  $14.00
    Forfeited                     $0.00
    Change to give back           $0.00
    Cash due                      $0.00

    """)
}

test "a saved voucher pays for what no other piece may buy" with scenarios {
  sale = """
    item 5.00 produce Beets
    item 5.00 honey Honey
    item 4.00 crafts Soap
    hold 2 senior 5
    save senior
    hold 1 wic 5
    """
  expect_receipt(sale, """
    Hand over 1 x $5.00 senior    $5.00
      for Honey                   $5.00

    Hand over 1 x $5.00 wic       $5.00
      for Beets                   $5.00

    Pay in cash                   $4.00
      for Soap                    $4.00

    Basket                       $14.00
    Paid by vouchers and tokens  $10.00
    Forfeited                     $0.00
    Change to give back           $0.00
    Cash due                      $4.00

    """)
}

test "a kind is saved even if that takes change" with scenarios {
  sale = """
    item 4.00 produce Kale
    hold 2 match 2
    hold 1 health 5
    save match
    """
  expect_receipt(sale, """
    Hand over 1 x $5.00 health   $5.00
      for Kale                   $4.00
      change                     $1.00

    Basket                       $4.00
    Paid by vouchers and tokens  $4.00
    Forfeited                    $0.00
    Change to give back          $1.00
    Cash due                     $0.00

    """)
}

test "saved kinds are counted together" with scenarios {
  sale = """
    item 10.00 produce Corn
    hold 5 match 2
    hold 2 senior 5
    hold 1 wic 5
    save match
    save senior
    save bakery
    save match
    """
  expect_receipt(sale, """
    Hand over 1 x $5.00 senior    $5.00
      for Corn                    $5.00

    Hand over 1 x $5.00 wic       $5.00
      for Corn                    $5.00

    Basket                       $10.00
    Paid by vouchers and tokens  $10.00
    Forfeited                     $0.00
    Change to give back           $0.00
    Cash due                      $0.00

    """)
}

test "a kind is saved if the forfeit is the same either way" with scenarios {
  sale = """
    item 9.50 produce Corn
    hold 5 match 2
    hold 2 senior 5
    save match
    """
  expect_receipt(sale, """
    Hand over 2 x $5.00 senior   $10.00
      for Corn                    $9.50
      forfeited                   $0.50

    Basket                        $9.50
    Paid by vouchers and tokens   $9.50
    Forfeited                     $0.50
    Change to give back           $0.00
    Cash due                      $0.00

    Room for more produce         $0.50
      or honey                    $0.50

    """)
}

test "a kind is saved within a limit" with scenarios {
  sale = """
    item 10.30 produce Corn
    hold 5 match 2
    hold 2 senior 5
    save match
    forfeit-limit 0
    """
  expect_receipt(sale, """
    Hand over 2 x $5.00 senior   $10.00
      for Corn                   $10.00

    Pay in cash                   $0.30
      for Corn                    $0.30

    Basket                       $10.30
    Paid by vouchers and tokens  $10.00
    Forfeited                     $0.00
    Change to give back           $0.00
    Cash due                      $0.30
      because of the limit        $0.30

    """)
}

test "a drawn sale that's typed in gets the library's receipt" (seed: u64) with scenarios {
  var rng = random.new(seed)
  unit = draw_unit(edit rng)
  market = draw_market(edit rng, unit)
  var sale = draw_sale(edit rng, market, unit)
  sale.forfeit_limit = draw_limit(edit rng, unit)
  sale.saved_kinds = draw_saved(edit rng, market)

  // The typed rules have one more category, which has room like any other.
  var typed = Market { goods: Set.of(["unsold"] + market.goods.keys()), kinds: market.kinds }
  for _, edit kind in typed.kinds { kind.buys.add("unsold") }
  with_tool(() => {
    write_file("rules", rules_text(market))
    expect run_command("rules", input: sale_text(sale))
      == CommandResult { stdout: receipt(sale, tender.split(typed, sale)) }
  })
}

test "each kind of failure has its message and its exit code" with scenarios {
  with_tool(() => {
    expect run_command("rules", input: "\nhold 1 match 5")
      == refused(1, "sale, line 2: match doesn't come in $5.00")
    expect run_command("rules", input: "item 4 produce Kale\n\nhold 1 match 5\n")
      == refused(1, "sale, line 3: match doesn't come in $5.00")
    expect run_command("rules", input: "forfeit-limit 1.00\nitem 5.05 produce\nforfeit-limit 1.00")
      == refused(1, "sale, line 3: the sale already has a limit")
    expect run_command(
      "rules",
      input: "item 10.00 produce Corn\nhold 5 match 2\nsave match\nsave tokens\n",
    ) == refused(1, `sale, line 4: the market has no kind of payment called "tokens"`)
    expect run_command("rules", input: "item 40000000 bread\nitem 0.01 bread")
      == refused(1, "the basket comes to more than $40,000,000.00")

    write_file("typo", "kind match no-change 1 buys fruit")
    expect run_command("typo sale")
      == refused(1, `rules, line 1: the market has no goods called "fruit"`)

    write_file("latin1", [u8(0xf1)])
    expect run_command("rules latin1") == refused(1, "sale: the text isn't UTF-8")
    expect run_command("rules nothing") == refused(2, "nothing: no such file or folder")
    expect run_command("").exit_code == 2
  })
}

test "a name can't send control characters to the terminal" with scenarios {
  with_tool(() => {
    expect run_command("rules", input: "item 1 bread \u{1b}[2J").stdout.contains("for \u{fffd}[2J")
    expect not run_command("rules", input: "item 1 \u{1b}[2J").stderr.contains("\u{1b}")
  })
}

test "a damaged file gets a receipt or a message" (is_rules: Bool, position: u16, new_byte: u8?)
    with scenarios {
  var damaged = if is_rules { copy example_rules } else { copy example_sale }
  index = Int(position) % damaged.size
  if new_byte is some(byte) { damaged[index] = byte } else { damaged.truncate(index) }
  with_tool(() => {
    write_file(if is_rules { "rules" } else { "sale" }, damaged)
    run = run_command("rules sale")
    if run.exit_code == 0 {
      expect run.stdout.contains("Cash due") and run.stderr == ""
    } else {
      expect run.exit_code == 1 and run.stdout == "" and run.stderr.starts_with("tender: ")
    }
  })
}
