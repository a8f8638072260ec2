// What the agency publishes before anyone bids.
import json { Json }
import ./texts { Title }
import ./wind { Percentage, Site }

// This bounds the work of closing an auction.
pub const max_bidders = 100

// An `Amount` has no bounds, and is for arithmetic. `Money` is one that can be offered or asked
// for.
pub type Amount = Decimal(2)
pub type Money = Amount where 0 <= it <= 1_000_000_000_000

pub type Step = Percentage where 0 < it <= 100
pub type PlotLimit = Int where it >= 1

pub data Terms {
  title: Title,
  closes_at: Moment,
  site: Site,
  step_percent: Step,     // How much lost wind earns one discount.
  reserve: Money,         // The least that a plot is awarded for, after its discount.
  plot_limit: PlotLimit,  // The most plots that one developer may receive.
}

pub Terms is Json
