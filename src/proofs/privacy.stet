// Lemmas for `losing_offers_change_no_award`.
part of privacy

proof fn ranks_go_by_developers(sealed: [Bid], other_sealed: [Bid], won: [Award]) {
  require sealed.map(bid => bid.developer) == other_sealed.map(bid => bid.developer)
  claim every plot: Plot {
    rank_at(plot, sealed, won) == rank_at(plot, other_sealed, won)
  }
}

proof fn rank_names_the_winner(terms: Terms, sealed: [Bid], won: [Award], plot: Plot) {
  require are_fair(terms, sealed, won)

  spec rank = rank_at(plot, sealed, won)
  claim won.map(award => award.plot).has(plot) == (rank < sealed.size)
  claim every award in won {
    if award.plot == plot { sealed.get(rank)?.developer == award.developer }
  }

  farms_are_apart(terms, won.map(award => award.plot))
}

proof fn farms_are_apart(terms: Terms, farms: [Plot]) {
  require are_in_map_order(farms, terms.site.plots)
  claim every i in 0..farms.size {
    every j in 0..i { farms[i].name != farms[j].name }
  }
}

proof fn one_offer_for_a_plot(sealed: [Bid], award: Award, other: Award) {
  require has_one_bid_each(sealed), was_offered(award, sealed), was_offered(other, sealed)
  require award.plot == other.plot, award.developer == other.developer
  claim award.offer == other.offer
}

proof fn winners_settle_awards(terms: Terms, sealed: [Bid], won: [Award], other_won: [Award]) {
  spec farms = won.map(award => award.plot)
  spec other_farms = other_won.map(award => award.plot)

  require has_one_bid_each(sealed), are_fair(terms, sealed, won), are_fair(terms, sealed, other_won)
  require won.all(award => award.is_explained_by(terms, farms))
  require other_won.all(award => award.is_explained_by(terms, other_farms))
  require every plot in terms.site.plots {
    rank_at(plot, sealed, won) == rank_at(plot, sealed, other_won)
  }

  claim won == other_won

  filter_same(terms.site.plots, plot => farms.has(plot), plot => other_farms.has(plot))
  prove farms == other_farms
  prove every at, award in won { award == other_won[at] } by {
    other = other_won[at]
    prove award.plot == other.plot and terms.site.plots.has(award.plot)
    rank_names_the_winner(terms, sealed, won, award.plot)
    rank_names_the_winner(terms, sealed, other_won, award.plot)
    one_offer_for_a_plot(sealed, award, other)
  }
}
