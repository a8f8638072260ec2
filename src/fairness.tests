// A test that let everything through would be proved too, so these try each way to be unfair.
import ./conditions { Conditions }
import ./samples { offer, row_of_three, sample_terms }

const ann = Bid {
  developer: "ann",
  offers: [offer("west", 100, 1), offer("middle", 90, 1), offer("east", 80, 1)],
}

// Awards the plots at these positions to Ann, each at the right price.
fn awards_of(positions: [Size]) -> List<Award> {
  plots = row_of_three().plots
  farms = positions.map(at => plots[at])
  positions.map(at => Award(sample_terms(), farms, plots[at], "ann", ann.offers[at]))
}

fn stay_fair(change: fn(edit Award)) -> Bool {
  var awards = awards_of([0, 1])
  change(edit awards[1])
  are_fair(sample_terms(), [ann], awards)
}

test "a winner pays its own offer for that plot" {
  expect stay_fair(_ => {})
  expect not stay_fair(award => award.developer = "bo")
  expect not stay_fair(award => award.offer = offer("middle", 88, 0).quote())
  expect not stay_fair(award => (award.offer, award.price) = (ann.offers[0].quote(), 98))
}

test "a discount is exact, and only for farms that are awarded" {
  expect not stay_fair(award => award.price += each(0.01, -0.01))
  expect not stay_fair(award => (award.steps, award.price) = (3, 87))
  expect not are_fair(sample_terms(), [ann], awards_of([0, 1])[1..])
}

test "a discounted price has to meet the reserve" {
  expect are_fair(Terms { ..sample_terms(), reserve: 88 }, [ann], awards_of([0, 1]))
  expect not are_fair(Terms { ..sample_terms(), reserve: 88.01 }, [ann], awards_of([0, 1]))
}

test "a developer can't have more plots than the limit" {
  expect are_fair(Terms { ..sample_terms(), plot_limit: 3 }, [ann], awards_of([0, 1, 2]))
  expect not are_fair(sample_terms(), [ann], awards_of([0, 1, 2]))
}

test "a developer can't have more plots than its bid allows" {
  just_one = Bid { ..ann, conditions: Conditions { max_plots: 1 } }
  expect are_fair(sample_terms(), [just_one], awards_of([1]))
  expect not are_fair(sample_terms(), [just_one], awards_of([0, 1]))
  expect are_fair(sample_terms(), [ann, Bid { ..just_one, developer: "bo" }], awards_of([0, 1]))
}

test "a developer can't have two plots from one of its groups" {
  ends = Bid { ..ann, conditions: Conditions { one_of: [["east", "west"]] } }
  expect are_fair(sample_terms(), [ends], awards_of([0, 1]))
  expect not are_fair(sample_terms(), [ends], awards_of([0, 2]))
  expect are_fair(sample_terms(), [ann, Bid { ..ends, developer: "bo" }], awards_of([0, 2]))
}

test "an offer can't win a plot that loses more wind than it allows" {
  var picky = copy ann
  picky.offers[1].max_lost_percent = 12
  expect are_fair(sample_terms(), [picky], awards_of([0, 1]))

  picky.offers[1].max_lost_percent = 11.99
  expect not are_fair(sample_terms(), [picky], awards_of([0, 1]))
  expect are_fair(sample_terms(), [picky], awards_of([1, 2]))
  expect are_fair(sample_terms(), [ann, Bid { ..picky, developer: "bo" }], awards_of([0, 1]))
}

test "only plots on the map are awarded, in order and once each" {
  expect not are_fair(sample_terms(), [ann], awards_of([0, 0]))
  expect not are_fair(sample_terms(), [ann], awards_of([1, 0]))
  expect not stay_fair(award => award.plot.north = 1)
}
