// The published rules, as a test of any list of awards. It knows nothing of how they were found.
import ./pricing { Award, Bid, Offer, Quote, steps_lost }
import ./terms { Terms }
import ./wind { Plot }

// The awards are fair, no other fair awards are better, and each discount is explained by the farms
// that are awarded.
pub spec fn are_right(terms: Terms, bids: [Bid], awards: [Award]) -> Bool {
  are_fair(terms, bids, awards)
    and are_best(terms, bids, awards)
    and awards.all(award => award.is_explained_by(terms, awards.map(other => other.plot)))
}

pub spec fn are_best(terms: Terms, bids: [Bid], awards: [Award]) -> Bool {
  every rivals: List<Award> {
    if are_fair(terms, bids, rivals) { are_as_good(awards, rivals, terms.site.plots, bids) }
  }
}

// `awards` raise as much as `rivals`. If they raise the same, then at the first plot where the two
// differ, `awards` have the earlier bid.
pub spec fn are_as_good(awards: [Award], rivals: [Award], plots: [Plot], bids: [Bid]) -> Bool {
  if revenue_of(awards) != revenue_of(rivals) { return revenue_of(awards) > revenue_of(rivals) }
  first = plots.find_where(plot => rank_at(plot, bids, awards) != rank_at(plot, bids, rivals))
    else return true
  rank_at(plots[first], bids, awards) < rank_at(plots[first], bids, rivals)
}

pub spec fn revenue_of(awards: [Award]) -> Int { awards.sum(award => award.price.units) }

// The position of the bid that wins this plot. An empty plot comes after them all.
pub spec fn rank_at(plot: Plot, bids: [Bid], awards: [Award]) -> Int {
  bids.find_where(
    bid => awards.any(award => award.plot == plot and award.developer == bid.developer)
  ) else bids.size
}

// Returns whether these awards keep the rules on the price, the reserve and the plot limit, and
// each bid's conditions. They have to be for different plots of the map, in its order.
pub fn are_fair(terms: Terms, bids: [Bid], awards: [Award]) -> Bool {
  claim never panics

  farms = awards.map(award => award.plot)
  are_in_map_order(farms, terms.site.plots)
    and bids.all(bid => keeps_conditions(terms, bid, awards))
    and awards.all(award => {
      was_offered(award, bids)
        and has_exact_price(award, terms, farms)
        and award.price >= terms.reserve
        and awards.count(other => other.developer == award.developer) <= terms.plot_limit
    })
}

pub fn keeps_conditions(terms: Terms, bid: Bid, awards: [Award]) -> Bool {
  keeps_max_plots(bid, awards) and keeps_one_of(bid, awards) and keeps_max_lost(terms, bid, awards)
}

fn keeps_max_plots(bid: Bid, awards: [Award]) -> Bool {
  most = bid.conditions.max_plots else return true
  awards.count(award => award.developer == bid.developer) <= most
}

pub fn keeps_one_of(bid: Bid, awards: [Award]) -> Bool {
  bid.conditions.one_of.all(group => {
    awards.count(award => award.developer == bid.developer and group.has(award.plot.name)) <= 1
  })
}

pub fn keeps_max_lost(terms: Terms, bid: Bid, awards: [Award]) -> Bool {
  farms = awards.map(award => award.plot)
  awards.all(award => bid.offers.all(offer => {
    if award.developer != bid.developer or award.plot.name != offer.plot { return true }
    most = offer.max_lost_percent else return true
    terms.site.total_loss(award.plot, farms) <= most
  }))
}

// A developer can check this for itself: no `lost_percent` that's published for it is more than its
// offer allowed.
pub proof fn published_loss_is_bearable(
  terms: Terms,
  bids: [Bid],
  awards: [Award],
  bid: Bid,
  award: Award,
) {
  require are_right(terms, bids, awards),
    bids.has(bid),
    awards.has(award),
    award.developer == bid.developer
  claim every offer in bid.offers {
    if offer.plot == award.plot.name and offer.max_lost_percent is some(most) {
      award.lost_percent <= most
    }
  }
}

pub fn are_in_map_order(farms: [Plot], plots: [Plot]) -> Bool {
  farms == plots.filter(plot => farms.has(plot))
}

pub fn was_offered(award: Award, bids: [Bid]) -> Bool {
  award.offer.plot == award.plot.name
    and bids.any(
      bid => bid.developer == award.developer
        and bid.offers.any(offer => is_quote_of(award.offer, offer))
    )
}

fn is_quote_of(quote: Quote, offer: Offer) -> Bool {
  (quote.plot, quote.price, quote.discount_per_step)
    == (offer.plot, offer.price, offer.discount_per_step)
}

pub fn has_exact_price(award: Award, terms: Terms, farms: [Plot]) -> Bool {
  award.steps == steps_lost(terms, award.plot, farms)
    and award.price == award.offer.price - award.offer.discount_per_step * award.steps
}
