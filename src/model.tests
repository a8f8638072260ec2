// A plain version of `decide`, and small auctions to compare them on. It's written from the
// published rules, and tries every way to hand out the plots. It mustn't call the code that it
// checks.
import math { pi }
import random
import ./pricing { Bid }
import ./samples { offer, sample_terms }
import ./terms { Amount, Terms }
import ./wind { Percentage, Plot, Rose, Site, Wake }

// In hundredths of a percent.
fn plain_loss(site: Site, plot: Plot, farm: Plot) -> Int {
  if plot == farm { return 0 }
  (east, north) = (F64(farm.east - plot.east), F64(farm.north - plot.north))
  point = (east.atan2(north) / (pi / 4)).round().to_int() else panic("an angle is small")
  meters = (east * east + north * north).sqrt().floor().to_int() else panic("the map is small")
  Rose { n, ne, e, se, s, sw, w, nw } = site.wind_from
  share = [n, ne, e, se, s, sw, w, nw][point.floor_mod(8)]
  Wake { loss_percent, reach } = site.wake
  share.units * loss_percent.units * max(reach - meters, 0) / (10_000 * reach)
}

pub data Sale { plot: Text, developer: Text, price: Amount }

// `winners` has a bid's position for each plot, or `bids.size` for an empty plot. Returns none if
// that breaks a rule.
fn plain_sales(terms: Terms, bids: [Bid], winners: [Int]) -> List<Sale>? {
  var sales = List<Sale>()
  for at, plot in terms.site.plots {
    bid = bids.get(winners[at]) else continue
    won = winners.count(winner => winner == winners[at])
    if won > terms.plot_limit { return none }
    if bid.conditions.max_plots is some(most) and won > most { return none }
    for group in bid.conditions.one_of {
      for other, farm in terms.site.plots[..at] {
        is_shared = group.has(plot.name) and group.has(farm.name)
        if is_shared and winners[other] == winners[at] { return none }
      }
    }

    offered = try bid.offers.first_where(each => each.plot == plot.name)

    var lost = 0
    for other, farm in terms.site.plots {
      if winners[other] < bids.size { lost += plain_loss(terms.site, plot, farm) }
    }

    if offered.max_lost_percent is some(most) and min(lost, 10_000) > most.units { return none }
    steps = min(lost, 10_000) / terms.step_percent.units
    price = offered.price - offered.discount_per_step * steps
    if price < terms.reserve { return none }
    sales.push(Sale { plot: plot.name, developer: bid.developer, price })
  }

  sales
}

// This tries outcomes in the order that wins ties, so it keeps the first of the best.
pub fn plain_decide(terms: Terms, bids: [Bid]) -> List<Sale>? {
  (choices, size) = (bids.size + 1, terms.site.plots.size)
  var best: List<Sale>? = none
  for number in 0..choices.pow(size) {
    winners = List.filled_by(size, at => number / choices.pow(size - 1 - at) % choices)
    sales = plain_sales(terms, bids, winners) else continue
    if best is some(known) and revenue(known) >= revenue(sales) { continue }
    best = sales
  }

  best
}

fn revenue(sales: [Sale]) -> Amount { sales.sum(sale => sale.price) }

pub fn random_terms(edit rng: random.Rng) -> Terms {
  var cells = List.filled_by(12, cell => cell)
  rng.shuffle(edit cells)
  size = 1 + rng.below(5)
  strongest = [3, 10, 100][rng.below(3)]  // Strong wakes leave few farms, so most are weak.
  site = Site {
    plots: cells[..size].map(cell => Plot {
      name: "p{cell}",
      east: cell % 4 * 900,
      north: cell / 4 * 700,
    }),
    wind_from: Rose { n: 3, ne: 0, e: 9, se: 5, s: 13, sw: 35, w: 24, nw: 11 },
    wake: Wake {
      loss_percent: Percentage(rng.below(strongest + 1)),
      reach: 1_000 + rng.below(4_000),
    },
  }

  Terms {
    ..sample_terms(),
    site,
    step_percent: Percentage(1 + rng.below(4)),
    reserve: Amount(rng.below(4)),
    plot_limit: 1 + rng.below(3),
  }
}

// Prices are few and small, so that ties and the reserve often matter.
pub fn random_bids(edit rng: random.Rng, plots: [Plot]) -> List<Bid> {
  var bids = List<Bid>()
  for developer in ["dee", "ann", "cy", "bo"][..1 + rng.below(4)] {
    wanted = plots.filter(_ => rng.below(4) > 0)
    offers = wanted.map(plot => offer(plot.name, Amount(rng.below(10)), Amount(rng.below(3))))
    if not offers.is_empty() { bids.push(Bid { developer, offers: offers.reversed() }) }
  }

  bids
}

// Each kind of condition is on about half of the bids.
pub fn add_random_conditions(edit rng: random.Rng, edit bids: List<Bid>) {
  for edit bid in bids {
    if rng.below(2) == 0 { bid.conditions.max_plots = 1 + rng.below(3) }
    if rng.below(2) == 0 {
      var names = bid.offers.map(offered => offered.plot)
      rng.shuffle(edit names)
      cut = rng.below(names.size + 1)
      for group in [names[..cut], names[cut..]] {
        if group.size >= 2 { bid.conditions.one_of.push(copy group) }
      }
    }

    if rng.below(2) == 0 {
      for edit offered in bid.offers {
        most = [0, rng.below(200), rng.below(2_000), 10_000][rng.below(4)]
        offered.max_lost_percent = Percentage.units(most)
      }
    }
  }
}
