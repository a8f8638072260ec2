// The route that publishes an auction's awards.
import error
import json { Json }
import server/http { Anyone, Request }
import server/verbs { Verbs }
import ./pricing { Award, UpwindFarm }
import ./state { database }
import ./terms { Amount, Terms }
import ./wind { Percent, Plot, Site }

pub fn add_routes(edit router: http.Router<Text>) { router.read("GET /auctions/:id/awards", show) }

data AwardsResponse is Json {
  revenue: Amount,
  awards: List<AwardedPlot>,
  empty_plots: List<EmptyPlot>,
}

fn show(_: Anyone, request: Request, id: Str) -> AwardsResponse {
  database.read(request, state => {
    auction = error.found(state.auctions.get(id))
    :awarded(awards) =
      auction.stage else fail error.conflict("the awards aren't published yet", code: "not_awarded")
    site = auction.terms.site
    empty = site.plots.filter(plot => not awards.any(award => award.plot == plot))
    AwardsResponse {
      revenue: awards.sum(award => award.price),
      awards: awards.map(award => describe_award(auction.terms, award)),
      empty_plots: empty.map(plot => describe_empty(site, plot, awards)),
    }
  })
}

data AwardedPlot {
  plot: Text,
  developer: Text,
  bid: Amount,
  upwind: List<UpwindFarm>,
  lost_percent: Percent,
  steps: Int,
  discount_per_step: Amount,
  discount: Amount,
  price: Amount,
  explanation: Text,
}

fn describe_award(terms: Terms, award: Award) -> AwardedPlot {
  AwardedPlot {
    plot: award.plot.name,
    developer: award.developer,
    bid: award.offer.price,
    upwind: award.upwind,
    lost_percent: award.lost_percent,
    steps: award.steps,
    discount_per_step: award.offer.discount_per_step,
    discount: award.discount(),
    price: award.price,
    explanation: award.explanation(terms),
  }
}

// `buffer_for` names the awarded plots that a farm here would take wind from. It comes from the map
// alone, since saying why the plot is empty would give away losing bids.
data EmptyPlot { plot: Text, buffer_for: List<Text> }

fn describe_empty(site: Site, plot: Plot, awards: [Award]) -> EmptyPlot {
  downwind = awards.filter(award => site.loss(award.plot, plot) > 0)
  EmptyPlot { plot: plot.name, buffer_for: downwind.map(award => award.plot.name) }
}
