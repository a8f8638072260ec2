// Why the search's limits and groups mean just what the bids' conditions do.
part of layouts

// What `can_win` asks of one bidder, apart from the reserve.
spec fn keeps_own_rules(
  terms: Terms,
  bids: [Bid],
  lots: [Frozen<Lot>],
  winners: [Size],
  bidder: Int,
) -> Bool {
  winners.count(winner => winner == bidder) <= limit_for(limits_of(terms, bids), bidder)
    and has_one_per_group(lots, winners, bidder)
    and is_suited(terms, lots, winners, bidder)
}

spec fn has_one_per_group(lots: [Frozen<Lot>], winners: [Size], bidder: Int) -> Bool {
  winners.size == lots.size and every at, winner in winners {
    every other in 0..at {
      if winner == bidder and winners[other] == bidder {
        lots[other].groups.get(bidder) != lots[at].groups.get(bidder)
      }
    }
  }
}

spec fn is_suited(terms: Terms, lots: [Frozen<Lot>], winners: [Size], bidder: Int) -> Bool {
  winners.size == lots.size and every at, winner in winners {
    if winner == bidder { lots[at].suits(terms, lots.map(lot => lot.plot), bidder) }
  }
}

spec fn are_won_by(
  awards: [Award],
  terms: Terms,
  bids: [Bid],
  lots: [Frozen<Lot>],
  winners: [Size],
) -> Bool {
  has_one_bid_each(bids)
    and are_apart(lots)
    and lots.all(lot => lot.has_offers_from(bids))
    and are_awards_of(awards, terms, bids, lots, winners)
}

proof fn numbers_match_groups(bid: Bid, lot: Lot, other: Lot) {
  require lot.position != other.position
  claim (group_in(bid, lot.plot, lot.position) == group_in(bid, other.plot, other.position))
    == bid.conditions.one_of.any(group => group.has(lot.plot.name) and group.has(other.plot.name))
}

proof fn at_most_one(awards: [Award], is_counted: fn(Award) -> Bool) {
  claim (awards.count(is_counted) <= 1) == every at in 0..awards.size {
    every other in 0..at { not (is_counted(awards[at]) and is_counted(awards[other])) }
  }

  if awards.size > 0 { at_most_one(awards[..awards.size - 1], is_counted) }
}

proof fn groups_agree(
  terms: Terms,
  bids: [Bid],
  lots: [Frozen<Lot>],
  winners: [Size],
  awards: [Award],
  bidder: Int,
) {
  require are_won_by(awards, terms, bids, lots, winners), 0 <= bidder < bids.size
  claim keeps_one_of(bids[bidder], awards) == has_one_per_group(lots, winners, bidder)

  bid = bids[bidder]
  prove every at, award in awards {
    (award.developer == bid.developer) == (winners[at] == bidder)
  }

  prove every at, lot in lots {
    every other in 0..at {
      (lots[other].groups.get(bidder) == lot.groups.get(bidder)) == bid.conditions.one_of.any(
        group => group.has(awards[at].plot.name) and group.has(awards[other].plot.name)
      )
    }
  } by {
    numbers_match_groups(bid, lot, lots[other])
  }

  prove every group in bid.conditions.one_of {
    (awards.count(award => award.developer == bid.developer and group.has(award.plot.name)) <= 1)
      == every at in 0..awards.size {
        every other in 0..at {
          not (winners[at] == bidder
            and winners[other] == bidder
            and group.has(awards[at].plot.name)
            and group.has(awards[other].plot.name))
        }
      }
  } by {
    at_most_one(awards, award => award.developer == bid.developer and group.has(award.plot.name))
  }
}

proof fn lost_wind_agrees(
  terms: Terms,
  bids: [Bid],
  lots: [Frozen<Lot>],
  winners: [Size],
  awards: [Award],
  bidder: Int,
) {
  require are_won_by(awards, terms, bids, lots, winners), 0 <= bidder < bids.size
  claim keeps_max_lost(terms, bids[bidder], awards) == is_suited(terms, lots, winners, bidder)

  bid = bids[bidder]
  prove awards.map(award => award.plot) == lots.map(lot => lot.plot)
  prove every at, award in awards {
    (award.developer == bid.developer) == (winners[at] == bidder)
  }

  prove every lot in lots {
    every offer in bid.offers {
      if offer.plot == lot.plot.name { lot.offers[bidder] == offer }
    }
  }
}

proof fn conditions_agree(
  terms: Terms,
  bids: [Bid],
  lots: [Frozen<Lot>],
  winners: [Size],
  awards: [Award],
  bidder: Int,
) {
  require are_won_by(awards, terms, bids, lots, winners), 0 <= bidder < bids.size

  spec won = awards.count(award => award.developer == bids[bidder].developer)
  claim keeps_own_rules(terms, bids, lots, winners, bidder)
    == (won <= terms.plot_limit and keeps_conditions(terms, bids[bidder], awards))

  prove won == winners.count(winner => winner == bidder)
  groups_agree(terms, bids, lots, winners, awards, bidder)
  lost_wind_agrees(terms, bids, lots, winners, awards, bidder)
}

proof fn winners_keep_conditions(
  terms: Terms,
  bids: [Bid],
  lots: [Frozen<Lot>],
  winners: [Size],
  awards: [Award],
) {
  require are_won_by(awards, terms, bids, lots, winners)
  require can_win(terms, limits_of(terms, bids), lots, winners)
  claim every bidder, bid in bids { keeps_conditions(terms, bid, awards) } by {
    conditions_agree(terms, bids, lots, winners, awards, bidder)
  }
}
