// Why the best outcome gives the best awards. Any fair awards are those of an outcome that the
// search covers, and an outcome's worth comes from its awards' revenue and precedence.
part of layouts

spec fn are_lots_for(lots: [Frozen<Lot>], terms: Terms, bids: [Bid]) -> Bool {
  are_lots_of(lots, terms.site.plots)
    and are_apart(lots)
    and bids.size <= max_bidders
    and has_one_bid_each(bids)
    and lots.all(lot => lot.has_offers_from(bids))
}

// The awards give each of these lots to its winner, at that bidder's price.
spec fn are_awards_of(
  awards: [Award],
  terms: Terms,
  bids: [Bid],
  lots: [Frozen<Lot>],
  winners: [Size],
) -> Bool {
  farms = lots.map(lot => lot.plot)
  awards.size == lots.size and winners.size == lots.size and every at, award in awards {
    award.plot == lots[at].plot
      and winners[at] < bids.size
      and award.developer == bids[winners[at]].developer
      and lots[at].price_to(terms, farms, winners[at]) == award.price.units
  }
}

// Fair awards have a layout.

proof fn doubling_moves_farms(layout: Size, first: Size) {
  require layout < 1 << max_map_size, first <= 1
  claim has_farm(2 * layout + first, 0) == (first == 1)
  claim every at in 1..max_map_size { has_farm(2 * layout + first, at) == has_farm(layout, at - 1) }
}

spec fn layout_of(farms: [Plot], plots: [Plot]) -> Int {
  require plots.size <= max_map_size
  claim 0 <= result < 1 << plots.size
  claim every at, plot in plots { has_farm(result, at) == farms.has(plot) }

  if plots.size == 0 { return 0 }
  (rest, first) = (layout_of(farms, plots[1..]), Int(farms.has(plots[0])))
  proof doubling_moves_farms(rest, first)
  2 * rest + first
}

// Fair awards have winners who can win that layout.

spec fn bidder_of(award: Award, bids: [Bid]) -> Size {
  require bids.size <= max_bidders

  bids.find_where(bid => bid.developer == award.developer) else 0
}

proof fn fair_awards_can_win(terms: Terms, bids: [Bid], lots: [Frozen<Lot>], awards: [Award]) {
  require bids.size <= max_bidders,
    has_one_bid_each(bids),
    are_apart(lots),
    lots.all(lot => lot.has_offers_from(bids))
  require are_fair(terms, bids, awards),
    awards.map(award => award.plot) == lots.map(lot => lot.plot)

  spec winners = awards.map(award => bidder_of(award, bids))
  claim are_awards_of(awards, terms, bids, lots, winners)
  claim can_win(terms, limits_of(terms, bids), lots, winners)

  prove every at, award in awards {
    award.plot == lots[at].plot
      and winners[at] < bids.size
      and bids[winners[at]].developer == award.developer
      and lots[at].offers[winners[at]] is some(offer)
      and offer.quote() == award.offer
  }

  prove are_awards_of(awards, terms, bids, lots, winners)
  prove every bidder in winners { keeps_own_rules(terms, bids, lots, winners, bidder) } by {
    conditions_agree(terms, bids, lots, winners, awards, bidder)
  }
}

// An outcome's worth can be read from its awards.

spec fn digit_of(lot: Lot, bids: [Bid], awards: [Award]) -> Int {
  rank = rank_at(lot.plot, bids, awards)
  if rank < bids.size { max_bidders - rank } else { 0 }
}

spec fn precedence_of(lots: [Frozen<Lot>], bids: [Bid], awards: [Award]) -> Int {
  lots.sum(lot => place_value_at(lot.position) * digit_of(lot, bids, awards))
}

proof fn worth_adds_up(
  terms: Terms,
  bids: [Bid],
  lots: [Frozen<Lot>],
  winners: [Size],
  awards: [Award],
  count: Int,
) {
  require are_awards_of(awards, terms, bids, lots, winners), 0 <= count <= lots.size
  require every at, lot in lots { rank_at(lot.plot, bids, awards) == winners[at] }

  spec farms = lots.map(lot => lot.plot)

  decreases count

  claim range_list(0, count).sum(at => lots[at].worth_to(terms, farms, winners[at]))
    == revenue_of(awards[..count]) * (1 << 128) + precedence_of(lots[..count], bids, awards)

  if count > 0 {
    last = count - 1
    worth_adds_up(terms, bids, lots, winners, awards, last)
  }
}

proof fn worth_from_awards(
  terms: Terms,
  bids: [Bid],
  all_lots: [Frozen<Lot>],
  layout: Size,
  winners: [Size],
  awards: [Award],
) {
  spec lots = chosen(layout, all_lots)

  require are_lots_for(all_lots, terms, bids), are_awards_of(awards, terms, bids, lots, winners)

  claim worth(terms, lots, winners)
    == revenue_of(awards) * (1 << 128) + precedence_of(all_lots, bids, awards)

  prove are_apart(lots)
  prove every at, lot in lots { rank_at(lot.plot, bids, awards) == winners[at] }
  prove every lot in all_lots {
    has_farm(layout, lot.position) or rank_at(lot.plot, bids, awards) == bids.size
  }

  filter_sum(
    all_lots,
    lot => has_farm(layout, lot.position),
    lot => place_value_at(lot.position) * digit_of(lot, bids, awards),
  )
  prove precedence_of(lots, bids, awards) == precedence_of(all_lots, bids, awards)
  worth_adds_up(terms, bids, lots, winners, awards, lots.size)
}

proof fn later_digits_count_less(lots: [Frozen<Lot>], bids: [Bid], awards: [Award], from: Int) {
  require 0 <= from <= lots.size <= max_map_size, bids.size <= max_bidders
  require every at, lot in lots { lot.position == at }
  decreases lots.size - from
  claim 0 <= precedence_of(lots[from..], bids, awards) < place_value_at(from - 1)

  if from < lots.size { later_digits_count_less(lots, bids, awards, from + 1) }
}

proof fn first_difference_decides(
  lots: [Frozen<Lot>],
  bids: [Bid],
  earlier: [Award],
  later: [Award],
  from: Int,
  first: Int,
) {
  require 0 <= from <= first < lots.size <= max_map_size, bids.size <= max_bidders
  require every at, lot in lots { lot.position == at }
  require every at in 0..first {
    rank_at(lots[at].plot, bids, earlier) == rank_at(lots[at].plot, bids, later)
  }

  require rank_at(lots[first].plot, bids, earlier) < rank_at(lots[first].plot, bids, later)
  decreases first - from
  claim precedence_of(lots[from..], bids, earlier) > precedence_of(lots[from..], bids, later)

  if from < first {
    first_difference_decides(lots, bids, earlier, later, from + 1, first)
  } else {
    later_digits_count_less(lots, bids, earlier, from + 1)
    later_digits_count_less(lots, bids, later, from + 1)
  }
}

proof fn best_outcome_beats(
  terms: Terms,
  bids: [Bid],
  lots: [Frozen<Lot>],
  best: Outcome,
  awards: [Award],
  rivals: [Award],
) {
  require is_decided(terms, bids, lots, best, awards), are_fair(terms, bids, rivals)
  claim are_as_good(awards, rivals, terms.site.plots, bids)

  farms = rivals.map(award => award.plot)
  layout = layout_of(farms, terms.site.plots)
  winners = rivals.map(award => bidder_of(award, bids))
  layout_picks_farms(layout, lots, terms.site.plots, farms)
  prove are_apart(chosen(layout, lots))
  fair_awards_can_win(terms, bids, chosen(layout, lots), rivals)
  prove beats_layout(best, terms, limits_of(terms, bids), lots, layout)
  prove worth(terms, chosen(layout, lots), winners) <= best.merit.worth()

  worth_from_awards(terms, bids, lots, layout, winners, rivals)
  worth_from_awards(terms, bids, lots, best.layout, best.winners, awards)
  later_digits_count_less(lots, bids, rivals, 0)
  later_digits_count_less(lots, bids, awards, 0)
  prove place_value_at(-1) < 1 << 128 by { unfold place_value_at(-1) 17 }
  prove revenue_of(rivals) <= revenue_of(awards)

  if terms.site.plots.find_where(plot => rank_at(plot, bids, awards) != rank_at(plot, bids, rivals))
        is some(first)
      and rank_at(lots[first].plot, bids, rivals) < rank_at(lots[first].plot, bids, awards) {
    first_difference_decides(lots, bids, rivals, awards, 0, first)
  }
}

// What `decide` knows once it has the best outcome and its awards.
spec fn is_decided(
  terms: Terms,
  bids: [Bid],
  lots: [Frozen<Lot>],
  best: Outcome,
  awards: [Award],
) -> Bool {
  are_lots_for(lots, terms, bids)
    and best.is_possible(terms, limits_of(terms, bids), lots)
    and are_awards_of(awards, terms, bids, chosen(best.layout, lots), best.winners)
    and every layout in 0..(1 << lots.size) {
      beats_layout(best, terms, limits_of(terms, bids), lots, layout)
    }
}

proof fn best_outcome_beats_rivals(
  terms: Terms,
  bids: [Bid],
  lots: [Frozen<Lot>],
  best: Outcome,
  awards: [Award],
) {
  require is_decided(terms, bids, lots, best, awards)
  claim are_best(terms, bids, awards)

  prove every rivals: List<Award> {
    if are_fair(terms, bids, rivals) { are_as_good(awards, rivals, terms.site.plots, bids) }
  } by {
    best_outcome_beats(terms, bids, lots, best, awards, rivals)
  }
}
