// The route that publishes an auction's awards.
import error
import json { Json }
import server/http { Anyone, Request }
import server/verbs { Verbs }
import ./fairness { revenue_of }
import ./pricing { Award, UpwindFarm }
import ./state { State, database }
import ./terms { Amount, Terms }
import ./wind { Percent, Plot, Site }

pub fn add_routes(edit router: http.Router<Text>) { router.read("GET /auctions/:id/awards", show) }

pub data AwardsResponse is Json {
  revenue: Amount,
  awards: List<AwardedPlot>,
  empty_plots: List<EmptyPlot>,
}

fn show(_: Anyone, request: Request, id: Str) -> AwardsResponse {
  database.read(request, state => published(state, id))
}

pub fn published(state: State, id: Str) -> AwardsResponse {
  // The reply shows the saved awards, as soon as there are any.
  claim if state.auctions.row(id) is some(saved) and saved.stage is :awarded(saved_awards) {
    succeeds and result.shows(saved.terms.site, saved_awards)
  } else {
    fails
  }

  auction = state.uncancelled_auction(id)
  :awarded(awards) =
    auction.stage else fail error.conflict("the awards aren't published yet", code: "not_awarded")
  site = auction.terms.site
  empty = site.plots.filter(plot => not awards.any(award => award.plot == plot))
  AwardsResponse {
    revenue: awards.sum(award => award.price),
    awards: awards.map(award => describe_award(auction.terms, award)),
    empty_plots: empty.map(plot => describe_empty(site, plot, awards)),
  }
}

spec fn AwardsResponse.shows(self, site: Site, awards: [Award]) -> Bool {
  empty = site.plots.filter(plot => not awards.any(award => award.plot == plot))
  @revenue.units == revenue_of(awards)
    and @empty_plots.map(shown => shown.plot) == empty.map(plot => plot.name)
    and @awards.size == awards.size
    and every at, award in awards { @awards[at].shows(award) }
}

pub data AwardedPlot {
  plot: Text,
  developer: Text,
  bid: Amount,
  upwind: List<UpwindFarm>,
  lost_percent: Percent,
  steps: Int,
  discount_per_step: Amount,
  discount: Amount,
  price: Amount,
  explanation: Text,
}

spec fn AwardedPlot.shows(self, award: Award) -> Bool {
  (@plot, @developer) == (award.plot.name, award.developer)
    and (@bid, @discount_per_step) == (award.offer.price, award.offer.discount_per_step)
    and (@upwind, @lost_percent, @steps) == (award.upwind, award.lost_percent, award.steps)
    and @discount == @discount_per_step * @steps
    and @price == award.price
}

fn describe_award(terms: Terms, award: Award) -> AwardedPlot {
  claim result.shows(award)

  AwardedPlot {
    plot: award.plot.name,
    developer: award.developer,
    bid: award.offer.price,
    upwind: award.upwind,
    lost_percent: award.lost_percent,
    steps: award.steps,
    discount_per_step: award.offer.discount_per_step,
    discount: award.discount(),
    price: award.price,
    explanation: award.explanation(terms),
  }
}

// `buffer_for` names the awarded plots that a farm here would take wind from. It comes from the map
// alone, since saying why the plot is empty would give away losing bids.
pub data EmptyPlot { plot: Text, buffer_for: List<Text> }

fn describe_empty(site: Site, plot: Plot, awards: [Award]) -> EmptyPlot {
  downwind = awards.filter(award => site.loss(award.plot, plot) > 0)
  EmptyPlot { plot: plot.name, buffer_for: downwind.map(award => award.plot.name) }
}
