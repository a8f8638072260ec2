// What a developer offers for a plot, and what it pays if it wins.
import json { Json }
import ./conditions { Conditions }
import ./terms { Amount, Money, Terms }
import ./texts { PlotName }
import ./wind { Percent, Percentage, Plot, Site, max_map_size }

pub data Offer {
  plot: PlotName,
  price: Money,
  discount_per_step: Money,
  max_lost_percent: Percent? = none,  // It can't win if its plot loses more wind than this.
}

pub Offer is Json { null_is_none = false }

// The part of an offer that's published if it wins. It has no room for a condition.
pub data Quote { plot: PlotName, price: Money, discount_per_step: Money }

pub fn Offer.quote(self) -> Quote {
  Quote { plot: @plot, price: @price, discount_per_step: @discount_per_step }
}

pub fn Offer.can_bear(self, lost: Percent) -> Bool { lost <= (@max_lost_percent else 100) }

pub type Offers = List<Offer>
  where 1 <= it.size <= max_map_size and it.all(a => it.count(b => a.plot == b.plot) == 1),
    "must be 1 to 16 offers, each for a different plot"

pub data Bid { developer: Text, offers: Offers, conditions: Conditions = Conditions {} }

pub type Steps = Int where 0 <= it <= 10_000

// Returns how many whole steps of wind `plot` loses to these farms.
pub fn steps_lost(terms: Terms, plot: Plot, farms: [Plot]) -> Steps {
  claim never panics
  spec lost = terms.site.total_loss(plot, farms)
  claim terms.step_percent * result <= lost < terms.step_percent * (result + 1)

  whole_steps(terms, terms.site.total_loss(plot, farms))
}

pub fn whole_steps(terms: Terms, lost: Percent) -> Steps { lost.units / terms.step_percent.units }

// This is negative if the discounts come to more than the price.
pub fn Offer.price_after(self, steps: Steps) -> Amount { @price - @discount_per_step * steps }

pub data UpwindFarm { plot: PlotName, lost_percent: Percent }
pub UpwindFarm is Json

// `listed` has each of these farms that takes wind from `plot`, with the amount, and no others.
spec fn lists_upwind_farms(listed: [UpwindFarm], site: Site, plot: Plot, farms: [Plot]) -> Bool {
  upwind = farms.filter(farm => site.loss(plot, farm) > 0)
  listed.size == upwind.size and every at, farm in upwind {
    listed[at].plot == farm.name and listed[at].lost_percent == site.loss(plot, farm)
  }
}

fn upwind_farms(site: Site, plot: Plot, farms: [Plot]) -> List<UpwindFarm> {
  claim lists_upwind_farms(result, site, plot, farms)
  claim result.sum(farm => farm.lost_percent.units)
    == farms.sum(farm => site.loss(plot, farm).units)

  proof filter_sum(farms, farm => site.loss(plot, farm) > 0, farm => site.loss(plot, farm).units)
  farms
    .filter(farm => site.loss(plot, farm) > 0)
    .map(farm => UpwindFarm { plot: farm.name, lost_percent: site.loss(plot, farm) })
}

// A plot's winner and price, with each figure that leads from the offer to that price.
pub data Award {
  plot: Plot,
  developer: Text,
  offer: Quote,
  upwind: List<UpwindFarm>,
  lost_percent: Percent,
  steps: Steps,
  price: Amount,
}

// The award lists the farms that take its wind. Their amounts add up to its lost wind, and that
// gives its steps.
pub spec fn Award.is_explained_by(self, terms: Terms, farms: [Plot]) -> Bool {
  lists_upwind_farms(@upwind, terms.site, @plot, farms)
    and @lost_percent.units == min(@upwind.sum(farm => farm.lost_percent.units), 10_000)
    and @lost_percent == terms.site.total_loss(@plot, farms)
    and terms.step_percent * @steps <= @lost_percent < terms.step_percent * (@steps + 1)
}

// Works out what `offer` comes to when `farms` are the plots that are awarded.
pub fn Award.new(terms: Terms, farms: [Plot], plot: Plot, developer: Str, offer: Offer) -> Award {
  claim result.plot == plot and result.developer == developer and result.offer == offer.quote()
  claim result.steps == steps_lost(terms, plot, farms)
  claim result.price == offer.price - offer.discount_per_step * result.steps
  claim result.is_explained_by(terms, farms)

  upwind = upwind_farms(terms.site, plot, farms)
  lost_percent = terms.site.total_loss(plot, farms)
  steps = steps_lost(terms, plot, farms)
  Award {
    plot,
    developer,
    offer: offer.quote(),
    upwind,
    lost_percent,
    steps,
    price: offer.price_after(steps),
  }
}

pub fn Award.discount(self) -> Amount { @offer.discount_per_step * @steps }

pub fn Award.explanation(self, terms: Terms) -> Text {
  opening = "{@developer} bid {@offer.price} for {@plot.name}"
  if @upwind.is_empty() { return "{opening}, which loses no wind, and pays {@price}." }

  var causes = @upwind.map(farm => "{farm.lost_percent}% to {farm.plot}").join(", ")
  total = Percentage.units(@upwind.sum(farm => farm.lost_percent.units))
  if total > @lost_percent {
    causes += "; those add up to {total}%, but a plot can't lose more than all of its wind"
  }

  "{opening}, which loses {@lost_percent}% of its wind ({causes}). "
    + "That is {@steps.with_noun("whole step", "whole steps")} of {terms.step_percent}% "
    + "at {@offer.discount_per_step} each, so it gets {@discount()} off and pays {@price}."
}
