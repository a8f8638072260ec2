import random

// Each row has one plot's price from each bidder, and 0 stands for no offer. Any `groups` are laid
// out in the same way.
fn winners_of(
  prices: List<List<Amount>>,
  limits: List<Int>,
  groups: List<List<Int>> = [],
) -> List<Size>? {
  plots = List.filled_by(prices.size, plot => List.filled_by(limits.size, bidder => {
    revenue = prices[plot][bidder]
    group = if groups.is_empty() { plot } else { groups[plot][bidder] }
    if revenue > 0 { some(Candidate { merit: Merit { revenue }, group }) } else { none }
  }))

  assign(plots, limits)
}

test "each plot goes to its highest bidder, if the limit allows" {
  expect winners_of([[9, 8], [7, 1]], [2, 2]) is some([0, 0])
}

test "a bidder at its limit gives up the plot that another can best take over" {
  expect winners_of([[9, 8], [7, 1]], [1, 1]) is some([1, 0])
}

test "each bidder has a limit of its own" {
  expect winners_of([[9, 1], [9, 2], [9, 3]], [2, 1]) is some([0, 0, 1])
  expect winners_of([[9, 1], [9, 2], [9, 3]], [1, 2]) is some([0, 1, 1])
}

test "a bidder gives up its plot in a group to take another there, even below its limit" {
  expect winners_of([[9, 8], [7, 1]], [2, 2], groups: [[0, 0], [0, 1]]) is some([1, 0])
  expect winners_of([[9], [7]], [2], groups: [[0], [0]]) is none
}

test "a new plot can move every winner" {
  expect winners_of([[9, 0, 0, 1], [8, 9, 0, 0], [0, 8, 9, 0], [0, 0, 1, 0]], [1, 1, 1, 1])
    is some([3, 0, 1, 2])
}

test "there's no assignment if a plot would be left over" {
  expect winners_of([[9, 0], [7, 0]], [1, 1]) is none
  expect winners_of([[9, 8], [0, 0]], [2, 2]) is none
}

// Tries each bidder who has room for the first plot, and so on for the rest.
fn most_revenue(prices: [List<Amount>], edit room: List<Int>) -> Amount? {
  row = prices.first() else return 0
  var best: Amount? = none
  for bidder, price in row {
    if price == 0 or room[bidder] == 0 { continue }
    room[bidder] -= 1
    if most_revenue(prices[1..], edit room) is some(rest) { best = max(best else 0, price + rest) }
    room[bidder] += 1
  }

  best
}

// The bidders have barely enough room, so that chains of moves are long.
test "no other winners would raise more" (seed: u32) {
  var rng = random.new(seed)
  (bidders, limit) = [(6, 1), (7, 1), (3, 2), (4, 2), (2, 3)][rng.below(5)]
  are_alike = each(true, false)
  limits = List.filled_by(bidders, _ => if are_alike { limit } else { 1 + rng.below(limit + 1) })
  prices = List.filled_by(6, _ => List.filled_by(bidders, _ => Amount(rng.below(12))))
  paid = winners_of(prices, limits)
    .map(winners => List.filled_by(6, at => prices[at][winners[at]]).sum())
  var room = copy limits
  expect paid == most_revenue(prices, edit room)
}

// Returns what these winners pay, or none if they break a rule.
fn paid_by(winners: [Size], prices: [List<Amount>], limits: [Int], groups: [List<Int>]) -> Amount? {
  var taken = List<(Int, Int)>(), paid = Amount(0)
  for plot, winner in winners {
    seat = (Int(winner), groups[plot][winner])
    if prices[plot][winner] == 0 or taken.has(seat) { return none }
    if winners.count(other => other == winner) > limits[winner] { return none }
    taken.push(seat)
    paid += prices[plot][winner]
  }

  paid
}

// There are few groups and few prices, so that many chains of moves gain the same.
test "the winners keep their groups, and no others that do would raise more" (seed: u32) {
  var rng = random.new(seed)
  for _ in 0..20 {
    (bidders, highest) = (2 + rng.below(2), [1, 2, 11][rng.below(3)])
    prices = List.filled_by(6, _ => List.filled_by(bidders, _ => Amount(rng.below(highest + 1))))
    groups = List.filled_by(6, _ => List.filled_by(bidders, _ => rng.below(4)))
    limits = List.filled_by(bidders, _ => 2 + rng.below(3))
    most = List
      .filled_by(bidders.pow(6), number => number)
      .filter_map(number => {
        rivals = List.filled_by(6, at => Size(number / bidders.pow(at) % bidders))
        paid_by(rivals, prices, limits, groups)
      })
      .max()

    found = winners_of(prices, limits, groups)
    expect (found is none) == (most is none)
    if found is some(winners) { expect paid_by(winners, prices, limits, groups) == most }
  }
}
