// Lemmas for the claims in layouts.stet.
part of layouts

spec fn are_lots_of(lots: [Frozen<Lot>], plots: [Plot]) -> Bool {
  lots.size == plots.size and every at, lot in lots { lot.plot == plots[at] and lot.position == at }
}

spec fn chosen(layout: Size, lots: [Frozen<Lot>]) -> [Frozen<Lot>] {
  lots.filter(lot => has_farm(layout, lot.position))
}

spec fn farms_in(layout: Size, lots: [Frozen<Lot>]) -> [Plot] {
  chosen(layout, lots).map(lot => lot.plot)
}

proof fn layout_picks_farms(layout: Size, lots: [Frozen<Lot>], plots: [Plot], farms: [Plot]) {
  require are_lots_of(lots, plots)
  require every lot in lots { has_farm(layout, lot.position) == farms.has(lot.plot) }
  claim farms_in(layout, lots) == plots.filter(plot => farms.has(plot))

  if lots.size > 0 {
    layout_picks_farms(layout, lots[..lots.size - 1], plots[..plots.size - 1], farms)
  }
}

proof fn layout_is_in_map_order(layout: Size, lots: [Frozen<Lot>], plots: [Plot]) {
  require are_lots_of(lots, plots), are_apart(lots), lots.size <= max_map_size
  claim are_in_map_order(farms_in(layout, lots), plots)

  layout_picks_farms(layout, lots, plots, farms_in(layout, lots))
}

spec fn place_value_at(position: Int) -> Int {
  decreases max_map_size - position
  claim result >= 1

  if position >= max_map_size - 1 { 1 } else { (max_bidders + 1) * place_value_at(position + 1) }
}

// What this bidder would pay among these farms, in hundredths.
spec fn Lot.price_to(self, terms: Terms, farms: [Plot], bidder: Int) -> Int? {
  offer = try try @offers.get(bidder)
  offer.price_after(steps_lost(terms, @plot, farms)).units
}

spec fn Lot.worth_to(self, terms: Terms, farms: [Plot], bidder: Int) -> Int {
  (@price_to(terms, farms, bidder) else 0) * (1 << 128)
    + place_value_at(@position) * (max_bidders - bidder)
}

spec fn Lot.suits(self, terms: Terms, farms: [Plot], bidder: Int) -> Bool {
  @offers.get(bidder) is some(some(offer)) and offer.can_bear(terms.site.total_loss(@plot, farms))
}

spec fn limits_of(terms: Terms, bids: [Bid]) -> [Int] { bids.map(bid => limit_of(terms, bid)) }

// Each lot's winner has offered at least the reserve for it, and can bear its lost wind. None is
// over its limit, or has two lots in one group.
spec fn can_win(terms: Terms, limits: [Int], lots: [Frozen<Lot>], winners: [Size]) -> Bool {
  farms = lots.map(lot => lot.plot)
  winners.size == lots.size and every at, bidder in winners {
    lots[at].price_to(terms, farms, bidder) is some(price)
      and price >= terms.reserve.units
      and lots[at].suits(terms, farms, bidder)
      and winners.count(winner => winner == bidder) <= limit_for(limits, bidder)
      and every other in 0..at {
        winners[other] != bidder or lots[other].groups.get(bidder) != lots[at].groups.get(bidder)
      }
  }
}

spec fn worth(terms: Terms, lots: [Frozen<Lot>], winners: [Size]) -> Int {
  require winners.size == lots.size

  farms = lots.map(lot => lot.plot)
  range_list(0, lots.size).sum(at => lots[at].worth_to(terms, farms, winners[at]))
}

spec fn Outcome.is_possible(self, terms: Terms, limits: [Int], all_lots: [Frozen<Lot>]) -> Bool {
  lots = chosen(@layout, all_lots)
  can_win(terms, limits, lots, @winners) and @merit.worth() == worth(terms, lots, @winners)
}

// `found` is worth as much as any way to award this layout.
spec fn beats_layout(
  found: Outcome?,
  terms: Terms,
  limits: [Int],
  all_lots: [Frozen<Lot>],
  layout: Size,
) -> Bool {
  lots = chosen(layout, all_lots)
  every rivals: List<Size> {
    if can_win(terms, limits, lots, rivals) {
      found is some(outcome) and worth(terms, lots, rivals) <= outcome.merit.worth()
    }
  }
}

proof fn winners_get_fair_awards(
  terms: Terms,
  bids: [Bid],
  lots: [Frozen<Lot>],
  winners: [Size],
  awards: [Award],
) {
  spec farms = lots.map(lot => lot.plot)

  require are_won_by(awards, terms, bids, lots, winners)
  require can_win(terms, limits_of(terms, bids), lots, winners)
  require awards.map(award => award.plot) == farms, are_in_map_order(farms, terms.site.plots)
  require awards.all(award => was_offered(award, bids) and has_exact_price(award, terms, farms))

  claim are_fair(terms, bids, awards)

  winners_keep_conditions(terms, bids, lots, winners, awards)
  prove every at, award in awards {
    award.price >= terms.reserve
      and awards.count(other => other.developer == award.developer) <= terms.plot_limit
  } by {
    conditions_agree(terms, bids, lots, winners, awards, winners[at])
  }
}
