import ./samples { offer, sample_terms }
import ./wind { Wake }

// Awards the east plot to Ann, when the plots at these positions get farms.
fn east_among(positions: [Size], terms: Terms = sample_terms()) -> Award {
  plots = terms.site.plots
  Award(terms, positions.map(at => plots[at]), plots[2], "ann", offer("east", 100, 7.5))
}

test "a discount is explained farm by farm" {
  expect east_among([0, 1, 2]).explanation(sample_terms())
    == "ann bid 100.00 for east, which loses 16.00% of its wind (4.00% to west, 12.00% to middle). "
      + "That is 3 whole steps of 5.00% at 7.50 each, so it gets 22.50 off and pays 77.50."
}

test "empty plots earn no discount" {
  expect east_among([2]).explanation(sample_terms())
    == "ann bid 100.00 for east, which loses no wind, and pays 100.00."
}

test "an explanation says why, when the farms' shares come to more than all the wind" {
  var terms = sample_terms()
  terms.site.wake = Wake { loss_percent: 100, reach: 10_000 }
  award = Award(terms, terms.site.plots, terms.site.plots[2], "ann", offer("east", 200, 7.5))
  expect award.explanation(terms)
    == "ann bid 200.00 for east, which loses 100.00% of its wind "
      + "(80.00% to west, 90.00% to middle; those add up to 170.00%, "
      + "but a plot can't lose more than all of its wind). "
      + "That is 20 whole steps of 5.00% at 7.50 each, so it gets 150.00 off and pays 50.00."
}

test "only a whole step earns a discount" {
  expect east_among([0, 2], Terms { ..sample_terms(), step_percent: 4.01 }).price == 100
  expect east_among([0, 2], Terms { ..sample_terms(), step_percent: 4 }).price == 92.5
}

test "the largest discount for the most steps doesn't overflow" {
  expect offer("east", 0, 1_000_000_000_000).price_after(10_000) == -10_000_000_000_000_000
}
