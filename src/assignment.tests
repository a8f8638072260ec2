// Each row has one plot's price from each bidder, and 0 stands for no offer.
fn winners_of(prices: List<List<Amount>>, limit: PlotLimit) -> List<Size>? {
  assign(
    prices.map(row => row.map(revenue => if revenue > 0 { some(Merit { revenue }) } else { none })),
    limit,
  )
}

test "each plot goes to its highest bidder, if the limit allows" {
  expect winners_of([[9, 8], [7, 1]], 2) is some([0, 0])
}

test "a bidder at its limit gives up the plot that another can best take over" {
  expect winners_of([[9, 8], [7, 1]], 1) is some([1, 0])
}

test "a new plot can move every winner" {
  expect winners_of([[9, 0, 0, 1], [8, 9, 0, 0], [0, 8, 9, 0], [0, 0, 1, 0]], 1)
    is some([3, 0, 1, 2])
}

test "there's no assignment if a plot would be left over" {
  expect winners_of([[9, 0], [7, 0]], 1) is none
  expect winners_of([[9, 8], [0, 0]], 2) is none
}
