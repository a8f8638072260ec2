// Decides an auction, by comparing every layout. A layout is a choice of plots to build on. It
// fixes each plot's lost wind, and so every price, which leaves only the winners to choose.
part proofs/conditions, proofs/layouts, proofs/rivals

import ./assignment {
  Candidate, Candidates, Merit, assign, can_have, group_of, is_allowed, limit_for, total_worth,
}
import ./fairness {
  are_as_good, are_best, are_fair, are_in_map_order, are_right, has_exact_price, keeps_conditions,
  keeps_max_lost, keeps_one_of, rank_at, revenue_of, was_offered,
}
import ./pricing { Award, Bid, Offer, steps_lost, whole_steps }
import ./terms { Terms, max_bidders }
import ./wind { Plot, max_map_size }

// Returns the awards that raise the most, in the map's order. `bids` are in the order that they
// were sealed. Of two outcomes that raise the same, the first plot where they differ decides: an
// earlier bid beats a later one, and any bid beats an empty plot.
pub fn decide(terms: Terms, bids: [Bid]) -> List<Award> {
  require bids.size <= max_bidders and has_one_bid_each(bids)

  // Each of these claims is a promise. The last is the whole of it, and the others stand beside it
  // in their own terms, so that they'd catch a slip in its definition. First are the brief's rules.

  // A winner pays exactly its bid, less its stated discounts for the farms actually awarded upwind.
  claim every award in result {
    was_offered(award, bids)
      and award.steps == steps_lost(terms, award.plot, result.map(other => other.plot))
      and award.price == award.offer.price - award.offer.discount_per_step * award.steps
  }

  // No plot goes for less than the reserve.
  claim every award in result { award.price >= terms.reserve }

  // No developer receives more plots than the limit.
  claim every bid in bids {
    result.count(award => award.developer == bid.developer) <= terms.plot_limit
  }

  // `are_right` doesn't say these outright. No winner is charged more than it bid, and only plots
  // on the map are awarded, none of them twice.
  claim every award in result {
    award.price <= award.offer.price and terms.site.plots.has(award.plot)
  }

  claim every i in 0..result.size {
    every j in 0..i { result[i].plot.name != result[j].plot.name }
  }

  // This is what the store asks for: the awards keep every rule and condition, no others are
  // better, and each discount is explained.
  claim are_right(terms, bids, result)

  lots = List.filled_by(
    terms.site.plots.size,
    position => Frozen.of(Lot(terms.site.plots[position], position, bids)),
  )
  limits = bids.map(bid => limit_of(terms, bid))
  best = best_outcome(terms, limits, lots)
  proof layout_is_in_map_order(best.layout, lots, terms.site.plots)
  awards = award_layout(terms, bids, lots_in(best.layout, lots), best.winners)
  proof best_outcome_beats_rivals(terms, bids, lots, best, awards)
  awards
}

pub fn has_one_bid_each(bids: [Bid]) -> Bool {
  every i in 0..bids.size {
    every j in 0..i { bids[i].developer != bids[j].developer }
  }
}

// Returns the most plots that this bid may win.
fn limit_of(terms: Terms, bid: Bid) -> Int {
  min(terms.plot_limit, bid.conditions.max_plots else terms.plot_limit)
}

type Position = Int where 0 <= it < max_map_size

// A plot, its position in the map's list, and each bidder's offer and group for it.
data Lot { plot: Plot, position: Position, offers: List<Offer?>, groups: List<Int> }

fn Lot.new(plot: Plot, position: Position, bids: [Bid]) -> Lot {
  claim result.plot == plot and result.has_offers_from(bids)

  var offers = List<Offer?>()
  for bid in bids {
    offers.push(bid.offers.first_where(offer => offer.plot == plot.name))
  }

  Lot { plot, position, offers, groups: bids.map(bid => group_in(bid, plot, position)) }
}

// Numbers a bid's groups. A plot that's in none of its `one_of` gets a group to itself.
fn group_in(bid: Bid, plot: Plot, position: Position) -> Int {
  one_of = bid.conditions.one_of
  one_of.find_where(group => group.has(plot.name)) else one_of.size + position
}

spec fn Lot.has_offers_from(self, bids: [Bid]) -> Bool {
  @groups == bids.map(bid => group_in(bid, @plot, @position))
    and @offers.size == bids.size
    and every bidder, found in @offers {
      if found is some(offer) {
        offer.plot == @plot.name and bids[bidder].offers.has(offer)
      } else {
        bids[bidder].offers.all(offer => offer.plot != @plot.name)
      }
    }
}

// Returns each bidder's offer as a candidate among these farms, or none if it's below the reserve
// or would lose too much wind.
fn Lot.candidates(self, terms: Terms, farms: [Plot]) -> Candidates {
  claim result.size == @offers.size
  claim every bidder, found in @offers {
    can_have(result, bidder)
      == (found is some(offer)
        and offer.price_after(steps_lost(terms, @plot, farms)) >= terms.reserve
        and offer.can_bear(terms.site.total_loss(@plot, farms)))
  }

  claim every bidder, found in result {
    if found is some(candidate) {
      candidate.merit.worth() == @worth_to(terms, farms, bidder)
        and @groups.get(bidder) == candidate.group
    }
  }

  // An outcome's total precedence has a digit for each plot, with the first plot's leading. That
  // digit is highest for the earliest bid, and 0 if the plot is empty.
  var place_value: i128 = 1
  for _later in reverse @position + 1..max_map_size {
    invariant place_value == place_value_at(_later - 1)

    place_value *= max_bidders + 1
  }

  lost = terms.site.total_loss(@plot, farms)
  steps = whole_steps(terms, lost)
  List.filled_by(@offers.size, bidder => {
    offer = try @offers[bidder]
    revenue = offer.price_after(steps)
    if revenue < terms.reserve or not offer.can_bear(lost) { return none }
    merit = Merit { revenue, precedence: place_value * (max_bidders - bidder) }
    Candidate { merit, group: @groups[bidder] }
  })
}

// A layout has one bit for each position, which is set if that plot gets a farm.
fn has_farm(layout: Size, position: Position) -> Bool { ((layout >> position) & 1) == 1 }

fn lots_in(layout: Size, lots: [Frozen<Lot>]) -> List<Frozen<Lot>> {
  claim if are_apart(lots) { are_apart(result) }
  claim result == chosen(layout, lots)

  lots.filter(lot => has_farm(layout, lot.position))
}

spec fn are_apart(lots: [Frozen<Lot>]) -> Bool {
  every i in 0..lots.size {
    every j in 0..i {
      lots[i].plot.name != lots[j].plot.name and lots[i].position != lots[j].position
    }
  }
}

// A layout, and the bidder who wins each of its lots.
data Outcome { layout: Size = 0, winners: List<Size> = [], merit: Merit = Merit {} }

fn best_outcome(terms: Terms, limits: [Int], lots: [Frozen<Lot>]) -> Outcome {
  claim result.is_possible(terms, limits, lots)
  claim every layout in 0..(1 << lots.size) { beats_layout(result, terms, limits, lots, layout) }

  var best = Outcome {}
  for layout in 0..(1 << lots.size) {
    invariant best.is_possible(terms, limits, lots)

    // No earlier layout can do better, whoever wins it.
    invariant every tried in 0..layout { beats_layout(best, terms, limits, lots, tried) }

    outcome = outcome_of(terms, limits, lots, layout) else continue
    if outcome.merit > best.merit { best = outcome }
  }

  best
}

// Returns the best outcome that has this layout, or none if its lots can't all be awarded.
fn outcome_of(terms: Terms, limits: [Int], all_lots: [Frozen<Lot>], layout: Size) -> Outcome? {
  claim if result is some(outcome) { outcome.is_possible(terms, limits, all_lots) }
  claim beats_layout(result, terms, limits, all_lots, layout)

  lots = lots_in(layout, all_lots)
  farms = lots.map(lot => lot.plot)
  candidates = lots.map(lot => lot.candidates(terms, farms))
  prove every at, lot in lots {
    every bidder: Size {
      if can_have(candidates[at], bidder) {
        group_of(candidates, at, bidder) == lot.groups.get(bidder)
      }
    }
  }

  prove every rivals: List<Size> {
    can_win(terms, limits, lots, rivals)
      == (rivals.size == lots.size and is_allowed(candidates, limits, rivals))
  }

  prove every rivals: List<Size> {
    if can_win(terms, limits, lots, rivals) {
      worth(terms, lots, rivals) == total_worth(candidates, rivals)
    }
  }

  winners = try assign(candidates, limits)
  var merit = Merit {}
  for at, winner in winners {
    invariant merit.worth()
      == range_list(0, at).sum(plot => assignment.worth_of(candidates, plot, winners[plot]))

    won = candidates[at][winner] else panic("a winner can have its own plot")
    merit = merit.plus(won.merit)
  }

  Outcome { layout, winners, merit }
}

fn award_layout(terms: Terms, bids: [Bid], lots: [Frozen<Lot>], winners: [Size]) -> List<Award> {
  spec layout_farms = lots.map(lot => lot.plot)

  proved require has_one_bid_each(bids) and every lot in lots { lot.has_offers_from(bids) }
  proved require are_apart(lots) and are_in_map_order(layout_farms, terms.site.plots)
  proved require can_win(terms, limits_of(terms, bids), lots, winners)

  // These only help to prove the claims on `decide`, which goes on to show that no awards are
  // better.
  claim are_awards_of(result, terms, bids, lots, winners)
  claim result.map(award => award.plot) == layout_farms
  claim are_fair(terms, bids, result)
  claim result.all(award => award.is_explained_by(terms, layout_farms))

  farms = lots.map(lot => lot.plot)
  awards = List.filled_by(lots.size, at => {
    offer = lots[at].offers[winners[at]] else panic("a winner has made an offer")
    Award(terms, farms, lots[at].plot, bids[winners[at]].developer, offer)
  })

  proof winners_get_fair_awards(terms, bids, lots, winners, awards)
  awards
}
