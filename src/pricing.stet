// What a developer offers for a plot.
import json { Json }
import ./terms { Money }
import ./wind { PlotName, max_plots }

pub data Offer { plot: PlotName, price: Money, discount_per_step: Money }
pub Offer is Json

pub type Offers = List<Offer>
  where 1 <= it.size <= max_plots and it.all(a => it.count(b => a.plot == b.plot) == 1),
    "must be 1 to 16 offers, each for a different plot"
