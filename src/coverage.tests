import ./money { max_cents }

// The first payer may buy produce or bread, and the second only produce. Nobody may buy soap.
fn two_payers() -> Coverage {
  buys: List<List<Text>> = [["produce", "bread", "honey"], ["produce"]]
  var costs = Map<Text, Cents>()
  costs["produce"] = 500
  costs["bread"] = 400
  costs["soap"] = 300
  Coverage(buys, costs)
}

test "the flexible payer leaves the produce to the one who can buy nothing else" {
  expect two_payers().covered([400, 500]) == 900
  expect two_payers().routes([400, 500]) == [
    Route { payer: 0, goods: "bread", amount: 400 },
    Route { payer: 1, goods: "produce", amount: 500 },
  ]
}

test "money can't pay for goods that it isn't allowed to buy" {
  expect two_payers().covered([0, 10_000]) == 500
  expect two_payers().covered([max_cents * 9, max_cents * 9]) == 900
}

test "goods are scarce when all the money that may buy them isn't enough" {
  expect two_payers().scarce_goods([100, 600]).keys() == ["bread", "soap"]
  expect two_payers().scarce_goods([100, 100]).keys() == ["produce", "bread", "soap"]
  expect two_payers().scarce_goods([1000, 0]).keys() == ["soap"]
}
