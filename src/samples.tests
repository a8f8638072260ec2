// Sample data that the tests share.
import ./pricing { Offer }
import ./terms { Money, Terms }
import ./texts { PlotName }
import ./wind { Percent, Plot, Rose, Site, Wake }

// In this west wind, a farm takes 12% from the next plot, and 4% from the one after.
pub fn row_of_three() -> Site {
  Site {
    plots: [
      Plot { name: "west", east: 0, north: 0 },
      Plot { name: "middle", east: 1_000, north: 0 },
      Plot { name: "east", east: 2_000, north: 0 },
    ],
    wind_from: Rose { w: 100 },
    wake: Wake { loss_percent: 20, reach: 2_500 },
  }
}

pub fn sample_terms() -> Terms {
  Terms {
    title: "Outer Bank",
    closes_at: Moment.epoch() + 1h,
    site: row_of_three(),
    step_percent: 5,
    reserve: 50,
    plot_limit: 2,
  }
}

pub fn offer(
  plot: PlotName,
  price: Money,
  discount_per_step: Money,
  max_lost_percent: Percent? = none,
) -> Offer {
  Offer { plot, price, discount_per_step, max_lost_percent }
}
