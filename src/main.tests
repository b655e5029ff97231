// These tests run the real main on a simulated machine.
import random
import server/scenarios { CommandResult, run_command, write_file }
import ./draws { draw_limit, draw_market, draw_sale, draw_saved, draw_unit, rules_text, sale_text }
import ./market { Market }
import ./samples { example_rules }

const example_sale: [u8] = embed "../examples/sale.txt"

fn with_tool(scene: fn()) {
  scenarios.run(main, autostart: false, () => {
    write_file("rules", example_rules)
    write_file("sale", example_sale)
    scene()
  })
}

// What the command prints for a sale that it accepts. Other modules' tests use this too.
pub fn receipt_for(rules: [u8], sale: Str) -> Text {
  var printed = ""
  with_tool(() => {
    write_file("rules", rules)
    run = run_command("rules", input: sale)
    expect run == CommandResult { stdout: run.stdout }
    printed = run.stdout
  })

  printed
}

fn refused(exit_code: u8, message: Str) -> CommandResult {
  CommandResult { exit_code, stderr: "tender: {message}\n" }
}

test "a sale from standard input gets a receipt" with scenarios {
  sale = "item 4.50 produce Kale\nitem 2 crafts Card\nhold 3 match 2\nhold 1 snap 1\n"
  expect receipt_for(example_rules, sale) == """
    Hand over 2 x $2.00 match    $4.00
      for Kale                   $4.00

    Hand over 1 x $1.00 snap     $1.00
      for Kale                   $0.50
      forfeited                  $0.50

    Pay in cash                  $2.00
      for Card                   $2.00

    Basket                       $6.50
    Paid by vouchers and tokens  $4.50
    Forfeited                    $0.50
    Change to give back          $0.00
    Cash due                     $2.00

    Room for more produce        $0.50
      or dairy                   $0.50
      or bread                   $0.50
      or honey                   $0.50

    """
}

test "a sale in a file can have odd line endings, names, prices and counts" with scenarios {
  basket = "item $2.5 produce #2 peppers\ritem 0 bread Sample\nitem 4.25 produce\r\n"
  rest = "item 1 produce Basil\nhold 0 senior 5\nhold 2 match 2\nhold 1 match 2"
  expected = """
    Hand over 2 x $2.00 match    $4.00
      for #2 peppers             $2.50
      for produce                $1.50

    Hand over 1 x $2.00 match    $2.00
      for produce                $2.00

    Pay in cash                  $1.75
      for produce                $0.75
      for Basil                  $1.00

    Basket                       $7.75
    Paid by vouchers and tokens  $6.00
    Forfeited                    $0.00
    Change to give back          $0.00
    Cash due                     $1.75

    """
  with_tool(() => {
    write_file("sale", "# Stall 4\r\n{basket}{rest}")
    expect run_command("rules sale") == CommandResult { stdout: expected }
  })
}

test "an empty sale gets a receipt with just its totals" with scenarios {
  expect receipt_for(example_rules, "") == """
    Basket                       $0.00
    Paid by vouchers and tokens  $0.00
    Forfeited                    $0.00
    Change to give back          $0.00
    Cash due                     $0.00

    """
}

test "a drawn sale that's typed in gets the library's receipt" (seed: u64) with scenarios {
  var rng = random.new(seed)
  unit = draw_unit(edit rng)
  market = draw_market(edit rng, unit)
  var sale = draw_sale(edit rng, market, unit)
  sale.forfeit_limit = draw_limit(edit rng, unit)
  sale.saved_kinds = draw_saved(edit rng, market)

  // The typed rules have one more category, which has room like any other.
  var typed = Market { goods: Set.of(["unsold"] + market.goods.keys()), kinds: market.kinds }
  for _, edit kind in typed.kinds { kind.buys.add("unsold") }
  expect receipt_for(rules_text(market), sale_text(sale))
    == receipt(sale, tender.split(typed, sale))
}

test "each kind of failure has its message and its exit code" with scenarios {
  with_tool(() => {
    expect run_command("rules", input: "\nhold 1 match 5")
      == refused(1, "sale, line 2: match doesn't come in $5.00")
    expect run_command("rules", input: "item 4 produce Kale\n\nhold 1 match 5\n")
      == refused(1, "sale, line 3: match doesn't come in $5.00")
    expect run_command("rules", input: "forfeit-limit 1.00\nitem 5.05 produce\nforfeit-limit 1.00")
      == refused(1, "sale, line 3: the sale already has a limit")
    expect run_command(
      "rules",
      input: "item 10.00 produce Corn\nhold 5 match 2\nsave match\nsave tokens\n",
    ) == refused(1, `sale, line 4: the market has no kind of payment called "tokens"`)
    expect run_command("rules", input: "item 40000000 bread\nitem 0.01 bread")
      == refused(1, "the basket comes to more than $40,000,000.00")

    write_file("typo", "kind match no-change 1 buys fruit")
    expect run_command("typo sale")
      == refused(1, `rules, line 1: the market has no goods called "fruit"`)

    write_file("latin1", [u8(0xf1)])
    expect run_command("rules latin1") == refused(1, "sale: the text isn't UTF-8")
    expect run_command("rules nothing") == refused(2, "nothing: no such file or folder")
    expect run_command("").exit_code == 2
  })
}

test "a name can't send control characters to the terminal" with scenarios {
  with_tool(() => {
    expect run_command("rules", input: "item 1 bread \u{1b}[2J").stdout.contains("for \u{fffd}[2J")
    expect not run_command("rules", input: "item 1 \u{1b}[2J").stderr.contains("\u{1b}")
  })
}

test "a damaged file gets a receipt or a message" (is_rules: Bool, position: u16, new_byte: u8?)
    with scenarios {
  var damaged = if is_rules { copy example_rules } else { copy example_sale }
  index = Int(position) % damaged.size
  if new_byte is some(byte) { damaged[index] = byte } else { damaged.truncate(index) }
  with_tool(() => {
    write_file(if is_rules { "rules" } else { "sale" }, damaged)
    run = run_command("rules sale")
    if run.exit_code == 0 {
      expect run.stdout.contains("Cash due") and run.stderr == ""
    } else {
      expect run.exit_code == 1 and run.stdout == "" and run.stderr.starts_with("tender: ")
    }
  })
}
