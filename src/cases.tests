// Sales that shoppers were let down by, or asked about, and their receipts.
import ./input
import ./receipt { receipt }
import ./samples { saved_in }
import ./tender

const example_rules = """
  goods produce dairy bread honey crafts
  kind match no-change 1 2 buys produce
  kind senior no-change 5 buys produce honey
  kind snap no-change 1 buys produce dairy bread honey
  kind health gives-change 5 10 buys produce dairy
  """

const card_rules = """
  goods produce bread
  kind token no-change 1 buys produce bread
  kind card no-change 0.01 buys produce bread
  """

fn receipt_for(rules: Text, typed: Text) -> Text {
  market = input.read_market(rules)
  sale = input.read_sale(market, typed)
  receipt(sale, tender.split(market, sale))
}

test "saved tokens are kept when the others are typed a piece to a line" {
  set_time_limit(120s)
  sale = "item 280 produce\n" + "hold 1 snap 1\n".repeat(280) + "hold 20 match 2\nsave match\n"
  each_line = """
    Hand over 1 x $1.00 snap       $1.00
      for produce                  $1.00


    """
  expect receipt_for(example_rules, sale) == each_line.repeat(280) + """
    Basket                       $280.00
    Paid by vouchers and tokens  $280.00
    Forfeited                      $0.00
    Change to give back            $0.00
    Cash due                       $0.00

    """
}

test "saved tokens that are typed a piece to a line are kept when a card would pay" {
  set_time_limit(120s)
  sale = "item 120 produce\nhold 20000 card 0.01\nsave token\n" + "hold 1 token 1\n".repeat(17)
  expect receipt_for(card_rules, sale) == """
    Hand over 12000 x $0.01 card  $120.00
      for produce                 $120.00

    Basket                        $120.00
    Paid by vouchers and tokens   $120.00
    Forfeited                       $0.00
    Change to give back             $0.00
    Cash due                        $0.00

    """
}

test "a saved token is handed over if the vouchers would forfeit" {
  sale = """
    item 7 produce Corn
    hold 2 senior 5
    hold 1 match 2
    save match
    """
  expect receipt_for(example_rules, sale) == """
    Hand over 1 x $5.00 senior   $5.00
      for Corn                   $5.00

    Hand over 1 x $2.00 match    $2.00
      for Corn                   $2.00

    Basket                       $7.00
    Paid by vouchers and tokens  $7.00
    Forfeited                    $0.00
    Change to give back          $0.00
    Cash due                     $0.00

    """
}

test "a saved voucher is broken so as not to forfeit a cent" {
  sale = """
    item 4.99 produce
    hold 5 match 1
    hold 1 health 10
    save health
    """
  expect receipt_for(example_rules, sale) == """
    Hand over 1 x $10.00 health  $10.00
      for produce                 $4.99
      change                      $5.01

    Basket                        $4.99
    Paid by vouchers and tokens   $4.99
    Forfeited                     $0.00
    Change to give back           $5.01
    Cash due                      $0.00

    """
}

const coin_rules = """
  goods produce dairy bread honey
  kind senior no-change 5 buys produce honey
  kind snap no-change 1 buys produce dairy bread honey
  kind kids no-change 2 buys produce
  kind quarter no-change 0.25 buys produce dairy bread
  kind card gives-change 0.01 buys produce dairy
  kind dime no-change 0.10 0.25 buys produce honey
  """

const saved_coins = """
  item 8.00 produce
  item 14.94 dairy
  item 10.40 bread
  item 11.65 honey
  hold 7 senior 5
  hold 17 snap 1
  hold 3 kids 2
  hold 40 quarter 0.25
  hold 1910 card 0.01
  hold 32 dime 0.10
  hold 4 dime 0.25
  save card
  save dime
  save quarter
  """

test "a receipt that hands over more of the saved kinds than the $8.99 that would do says so" {
  market = input.read_market(coin_rules)
  sale = input.read_sale(market, saved_coins)
  hurried = tender.split(market, sale, effort: 2000)
  expect saved_in(sale, hurried) > 899
  expect receipt(sale, hurried).ends_with("\n\nOther pieces might keep more of the saved kinds.\n")
}

test "with the usual effort, it hands over just that" {
  set_time_limit(120s)
  expect receipt_for(coin_rules, saved_coins) == """
    Hand over 3 x $5.00 senior    $15.00
      for produce                  $3.35
      for honey                   $11.65

    Hand over 17 x $1.00 snap     $17.00
      for dairy                   $14.85
      for bread                    $2.15

    Hand over 2 x $2.00 kids       $4.00
      for produce                  $4.00

    Hand over 33 x $0.25 quarter   $8.25
      for bread                    $8.25

    Hand over 9 x $0.01 card       $0.09
      for dairy                    $0.09

    Hand over 4 x $0.10 dime       $0.40
      for produce                  $0.40

    Hand over 1 x $0.25 dime       $0.25
      for produce                  $0.25

    Basket                        $44.99
    Paid by vouchers and tokens   $44.99
    Forfeited                      $0.00
    Change to give back            $0.00
    Cash due                       $0.00

    """
}

test "saved tokens are kept when a card with thousands of dollars would pay" {
  set_time_limit(120s)
  sale = """
    item 2100 produce
    hold 1000000 card 0.01
    hold 50 token 1
    save token
    """
  expect receipt_for(card_rules, sale) == """
    Hand over 210000 x $0.01 card  $2,100.00
      for produce                  $2,100.00

    Basket                         $2,100.00
    Paid by vouchers and tokens    $2,100.00
    Forfeited                          $0.00
    Change to give back                $0.00
    Cash due                           $0.00

    """
}

test "a limit costs nothing if eight kinds in whole dollars can pay without a forfeit" {
  set_time_limit(120s)
  rules = """
    goods produce dairy bread honey meat eggs plants
    kind a no-change 4 buys produce bread honey
    kind b no-change 1 10 buys produce dairy bread meat
    kind c no-change 1 4 buys produce honey plants
    kind d no-change 1 2 buys produce honey meat
    kind e no-change 1 buys dairy bread meat eggs plants
    kind f no-change 1 10 buys produce dairy honey eggs
    kind g gives-change 4 buys produce honey
    kind h no-change 1 5 buys produce dairy bread honey meat eggs plants
    """
  sale = """
    item 14.25 dairy
    item 12.25 plants
    item 1 bread
    item 9.75 meat
    item 31.25 produce
    item 10.25 eggs
    hold 8 a 4
    hold 11 b 1
    hold 1 b 10
    hold 5 c 1
    hold 3 c 4
    hold 9 d 1
    hold 4 d 2
    hold 12 e 1
    hold 6 f 1
    hold 1 f 10
    hold 6 g 4
    hold 12 h 1
    hold 2 h 5
    forfeit-limit 0
    """
  expect receipt_for(rules, sale) == """
    Hand over 7 x $4.00 a        $28.00
      for bread                   $0.75
      for produce                $27.25

    Hand over 4 x $1.00 b         $4.00
      for dairy                   $4.00

    Hand over 1 x $10.00 b       $10.00
      for dairy                  $10.00

    Hand over 3 x $4.00 c        $12.00
      for plants                 $12.00

    Hand over 2 x $1.00 d         $2.00
      for meat                    $1.75
      for produce                 $0.25

    Hand over 4 x $2.00 d         $8.00
      for meat                    $8.00

    Hand over 1 x $1.00 e         $1.00
      for plants                  $0.25
      for bread                   $0.25
      for eggs                    $0.50

    Hand over 1 x $10.00 f       $10.00
      for dairy                   $0.25
      for eggs                    $9.75

    Hand over 1 x $4.00 g         $4.00
      for produce                 $3.75
      change                      $0.25

    Basket                       $78.75
    Paid by vouchers and tokens  $78.75
    Forfeited                     $0.00
    Change to give back           $0.25
    Cash due                      $0.00

    """
}

test "an ordinary sale with a limit and a few quarters gets no warning" {
  set_time_limit(120s)
  rules = """
    goods dairy bread honey meat eggs
    kind baker no-change 0.25 2 buys bread honey
    kind health gives-change 2 buys eggs meat
    kind kids no-change 0.25 1 buys bread dairy
    kind farm no-change 0.25 2 buys eggs
    kind snap no-change 2 5 buys bread dairy honey meat
    """
  sale = """
    item 18.60 bread
    item 10.60 dairy
    item 15.90 eggs
    hold 7 baker 0.25
    hold 11 baker 2
    hold 7 health 2
    hold 3 kids 0.25
    hold 21 kids 1
    hold 5 farm 0.25
    hold 8 farm 2
    hold 7 snap 2
    hold 2 snap 5
    forfeit-limit 0
    """
  expect receipt_for(rules, sale) == """
    Hand over 2 x $0.25 baker     $0.50
      for bread                   $0.50

    Hand over 9 x $2.00 baker    $18.00
      for bread                  $18.00

    Hand over 1 x $2.00 health    $2.00
      for eggs                    $1.90
      change                      $0.10

    Hand over 2 x $0.25 kids      $0.50
      for dairy                   $0.50

    Hand over 10 x $1.00 kids    $10.00
      for bread                   $0.10
      for dairy                   $9.90

    Hand over 7 x $2.00 farm     $14.00
      for eggs                   $14.00

    Pay in cash                   $0.20
      for dairy                   $0.20

    Basket                       $45.10
    Paid by vouchers and tokens  $44.90
    Forfeited                     $0.00
    Change to give back           $0.10
    Cash due                      $0.20
      because of the limit        $0.20

    """
}

test "an ordinary sale with a few coins of every kind gets no warning" {
  set_time_limit(120s)
  rules = """
    goods produce dairy bread honey meat
    kind a no-change 0.10 2 buys produce dairy
    kind b no-change 0.01 2 buys dairy bread
    kind c gives-change 0.01 2 buys produce dairy bread meat
    kind d no-change 0.01 2 buys bread honey meat
    kind e no-change 0.05 2 buys dairy honey
    """
  sale = """
    item 9.75 produce
    item 21.24 dairy
    item 26.29 bread
    item 11.56 honey
    item 2.42 meat
    hold 2 a 0.10
    hold 12 a 2
    hold 8 b 0.01
    hold 10 b 2
    hold 7 c 0.01
    hold 10 c 2
    hold 12 d 0.01
    hold 12 d 2
    hold 9 e 0.05
    hold 10 e 2
    save b
    save c
    """
  expect receipt_for(rules, sale).ends_with("""
    Forfeited                     $0.00
    Change to give back           $0.74
    Cash due                      $0.00

    """)
}
