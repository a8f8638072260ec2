import random
import ./model { Sale, add_random_conditions, plain_decide, random_bids, random_terms }
import ./pricing { Offers }
import ./samples { offer, sample_terms }
import ./wind { Plot, Wake }

fn bid(developer: Str, offers: Offers) -> Bid { Bid { developer, offers } }

fn outcome(bids: List<Bid>, terms: Terms = sample_terms()) -> Text {
  decide(terms, bids).map(award => "{award.plot.name} {award.developer} {award.price}").join(", ")
}

test "nothing is awarded without a bid that meets the reserve" {
  expect outcome([]) == ""
  expect outcome([bid("ann", [offer("west", 49.99, 0)])]) == ""
  expect outcome([bid("ann", [offer("west", 50, 0)])]) == "west ann 50.00"
}

test "a plot is left as a buffer if its farm would cost more than it pays" {
  ends = bid("ann", [offer("west", 100, 0), offer("east", 200, 30)])
  expect outcome([ends, bid("bo", [offer("middle", 89, 0)])]) == "west ann 100.00, east ann 200.00"
  expect outcome([ends, bid("bo", [offer("middle", 91, 0)])])
    == "west ann 100.00, middle bo 91.00, east ann 110.00"
}

test "a layout is ruled out if a discount takes a price below the reserve" {
  upwind = bid("ann", [offer("west", 100, 0)])
  expect outcome([upwind, bid("bo", [offer("middle", 70, 10)])])
    == "west ann 100.00, middle bo 50.00"
  expect outcome([upwind, bid("bo", [offer("middle", 70, 10.01)])]) == "west ann 100.00"
}

test "a lower bid wins if its discounted price is higher" {
  bids: List<Bid> = [
    bid("ann", [offer("west", 100, 0), offer("middle", 90, 10)]),
    bid("bo", [offer("middle", 80, 1)]),
  ]
  expect outcome(bids) == "west ann 100.00, middle bo 78.00"
}

test "a developer gets no more than the limit, and a discount for its own farm" {
  everything = bid("ann", [offer("west", 100, 1), offer("middle", 90, 1), offer("east", 80, 1)])
  expect outcome([everything]) == "west ann 100.00, middle ann 88.00"
}

test "a tie gives the first plot to the earlier bid" {
  offers: Offers = [offer("east", 60, 0), offer("west", 60, 0)]
  one_each = Terms { ..sample_terms(), plot_limit: 1 }
  expect outcome([bid("bo", offers), bid("ann", offers)], one_each)
    == "west bo 60.00, east ann 60.00"
}

test "a farm beats an empty plot that raises the same" {
  expect outcome([bid("ann", [offer("east", 0, 0)])], Terms { ..sample_terms(), reserve: 0 })
    == "east ann 0.00"
}

test "max_lost_percent is compared with the lost wind after it's capped at 100%" {
  var terms = Terms { ..sample_terms(), plot_limit: 3 }
  terms.site.wake = Wake { loss_percent: 100, reach: 10_000 }  // East would lose 80% and 90%.
  upwind = bid("ann", [offer("west", 100, 0), offer("middle", 90, 0)])
  expect outcome([upwind, bid("bo", [offer("east", 200, 0, max_lost_percent: 100)])], terms)
    == "west ann 100.00, middle ann 90.00, east bo 200.00"
  expect outcome([upwind, bid("bo", [offer("east", 200, 0, max_lost_percent: 99.99)])], terms)
    == "west ann 100.00, east bo 200.00"
}

fn sales_of(terms: Terms, bids: [Bid]) -> List<Sale> {
  decide(terms, bids)
    .map(award => Sale { plot: award.plot.name, developer: award.developer, price: award.price })
}

test "the awards are the best of all the ways to hand out the plots" (seed: u32) {
  var rng = random.new(seed)
  terms = random_terms(edit rng)
  var bids = random_bids(edit rng, terms.site.plots)
  if each(false, true) { add_random_conditions(edit rng, edit bids) }
  expect plain_decide(terms, bids) == some(sales_of(terms, bids))
}

// The model is too slow for ten plots and eight bidders, but it can decide each half.
test "two far-apart maps with their own bidders are awarded as each would be alone" (seed: u32) {
  var rng = random.new(seed)
  near = random_terms(edit rng)
  var far = copy near, both = copy near
  far.site.plots = random_terms(edit rng).site.plots
    .map(plot => Plot { ..plot, name: "far {plot.name}", east: plot.east + 100_000 })
  both.site.plots = near.site.plots + far.site.plots

  var near_bids = random_bids(edit rng, near.site.plots)
  var far_bids = random_bids(edit rng, far.site.plots)
    .map(each => Bid { ..each, developer: "far {each.developer}" })
  if each(false, true) {
    add_random_conditions(edit rng, edit near_bids)
    add_random_conditions(edit rng, edit far_bids)
  }

  sales = sales_of(both, far_bids + near_bids)
  expect plain_decide(near, near_bids)
    == some(sales.filter(sale => not sale.plot.starts_with("far")))
  expect plain_decide(far, far_bids) == some(sales.filter(sale => sale.plot.starts_with("far")))
}
