// What a developer offers for a plot, and what it pays if it wins.
import json { Json }
import ./terms { Amount, Money, Terms }
import ./wind { Percent, Plot, PlotName, max_plots }

pub data Offer { plot: PlotName, price: Money, discount_per_step: Money }
pub Offer is Json

pub type Offers = List<Offer>
  where 1 <= it.size <= max_plots and it.all(a => it.count(b => a.plot == b.plot) == 1),
    "must be 1 to 16 offers, each for a different plot"

pub type Steps = Int where 0 <= it <= 10_000

// Returns how many whole steps of wind `plot` loses to these farms.
pub fn steps_lost(terms: Terms, plot: Plot, farms: [Plot]) -> Steps {
  spec lost = terms.site.total_loss(plot, farms)
  claim terms.step_percent * result <= lost < terms.step_percent * (result + 1)

  terms.site.total_loss(plot, farms).units / terms.step_percent.units
}

// This is negative if the discounts come to more than the price.
pub fn Offer.price_after(self, steps: Steps) -> Amount { @price - @discount_per_step * steps }

pub data UpwindFarm { plot: PlotName, lost_percent: Percent }
pub UpwindFarm is Json

// A plot's winner and price, with each figure that leads from the offer to that price.
pub data Award {
  plot: Plot,
  developer: Text,
  offer: Offer,
  upwind: List<UpwindFarm>,
  lost_percent: Percent,
  steps: Steps,
  price: Amount,
}

// Works out what `offer` comes to when `farms` are the plots that are awarded.
pub fn Award.new(terms: Terms, farms: [Plot], plot: Plot, developer: Str, offer: Offer) -> Award {
  claim result.plot == plot and result.developer == developer and result.offer == offer
  claim result.steps == steps_lost(terms, plot, farms)
  claim result.price == offer.price - offer.discount_per_step * result.steps

  upwind = farms
    .map(farm => UpwindFarm { plot: farm.name, lost_percent: terms.site.loss(plot, farm) })
    .filter(farm => farm.lost_percent > 0)
  lost_percent = terms.site.total_loss(plot, farms)
  steps = steps_lost(terms, plot, farms)
  Award { plot, developer, offer, upwind, lost_percent, steps, price: offer.price_after(steps) }
}

pub fn Award.discount(self) -> Amount { @offer.discount_per_step * @steps }

pub fn Award.explanation(self, terms: Terms) -> Text {
  opening = "{@developer} bid {@offer.price} for {@plot.name}"
  if @upwind.is_empty() { return "{opening}, which loses no wind, and pays {@price}." }

  causes = @upwind.map(farm => "{farm.lost_percent}% to {farm.plot}").join(", ")
  "{opening}, which loses {@lost_percent}% of its wind ({causes}). "
    + "That is {@steps.with_noun("whole step", "whole steps")} of {terms.step_percent}% "
    + "at {@offer.discount_per_step} each, so it gets {@discount()} off and pays {@price}."
}
