import random
import ./samples { offer, sample_terms }
import ./wind { Wake }

// Awards the east plot to Ann, when the plots at these positions get farms.
fn east_among(positions: [Size], terms: Terms = sample_terms()) -> Award {
  plots = terms.site.plots
  Award(terms, positions.map(at => plots[at]), plots[2], "ann", offer("east", 100, 7.5))
}

test "a discount is explained farm by farm" {
  expect east_among([0, 1, 2]).explanation(sample_terms())
    == "ann bid 100.00 for east, which loses 16.00% of its wind (4.00% to west, 12.00% to middle). "
      + "That is 3 whole steps of 5.00% at 7.50 each, so it gets 22.50 off and pays 77.50."
}

test "empty plots earn no discount" {
  expect east_among([2]).explanation(sample_terms())
    == "ann bid 100.00 for east, which loses no wind, and pays 100.00."
}

test "an explanation says why, when the farms' shares come to more than all the wind" {
  var terms = sample_terms()
  terms.site.wake = Wake { loss_percent: 100, reach: 10_000 }
  award = Award(terms, terms.site.plots, terms.site.plots[2], "ann", offer("east", 200, 7.5))
  expect award.explanation(terms)
    == "ann bid 200.00 for east, which loses 100.00% of its wind "
      + "(80.00% to west, 90.00% to middle; those add up to 170.00%, "
      + "but a plot can't lose more than all of its wind). "
      + "That is 20 whole steps of 5.00% at 7.50 each, so it gets 150.00 off and pays 50.00."
}

fn figures_in(text: Str) -> List<Amount> {
  text.replace(",", "").words().filter_map(word => Amount.read(word.trim_chars(punctuation)))
}

const punctuation = ascii_set("(%);.")

// This reads only the sentence, as a winner would, and none of the award's fields.
test "a winner can follow each figure of its explanation from those before it" (seed: u32) {
  var rng = random.new(seed), terms = sample_terms()
  terms.site.plots = List.filled_by(2 + rng.below(max_map_size - 1), at => {
    Plot { name: "p{at}", east: at * 500, north: 0 }
  })

  terms.site.wake = Wake { loss_percent: Percentage(1 + rng.below(50)), reach: 10_000 }
  terms.step_percent = Percentage.units(1 + rng.below(1_000))
  plot = terms.site.plots[1 + rng.below(terms.site.plots.size - 1)]
  offered = offer(plot.name, 100_000, Amount.units(rng.below(1_000)))
  text = Award(terms, terms.site.plots, plot, "ann", offered).explanation(terms)

  figures = figures_in(text)
  [bid, lost, ..] = figures else panic("it begins with the bid and the lost wind")
  [.., steps, step, per_step, discount, price] = figures else panic("it ends with the discount")
  shares = text.split_text("% to ").list()
  total =
    shares[..shares.size - 1].sum(part => figures_in(part).last() else panic("it has a share"))

  expect figures.has(total) and lost == min(total, 100)
  expect steps == Amount(lost.units / step.units)
  expect discount == per_step * steps.to_int(:down) and price == bid - discount
  expect (bid, per_step) == (offered.price, offered.discount_per_step)
  expect step.units == terms.step_percent.units
}

test "only a whole step earns a discount" {
  expect east_among([0, 2], Terms { ..sample_terms(), step_percent: 4.01 }).price == 100
  expect east_among([0, 2], Terms { ..sample_terms(), step_percent: 4 }).price == 92.5
}

test "the largest discount for the most steps doesn't overflow" {
  expect offer("east", 0, 1_000_000_000_000).price_after(10_000) == -10_000_000_000_000_000
}
