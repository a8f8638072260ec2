// Finds the best winners for one layout, in which every plot has to be awarded.
//
// Giving each plot to its highest bidder isn't enough, since a bidder has to give up one plot to
// take another if it's at its limit, or if the two are in one of its groups. So this adds plots one
// at a time, each by the best chain of such moves. That's the method of successive shortest paths,
// which keeps the assignment optimal at each step.
part proofs/assignment, proofs/chains

import ./terms { Amount }

// What an award is worth to the agency. `precedence` only settles ties in revenue.
pub data Merit { revenue: Amount = 0, precedence: i128 = 0 }
pub Merit is Ordered

// A merit as one number, which orders and adds as merits do.
pub spec fn Merit.worth(self) -> Int { @revenue.units * (1 << 128) + @precedence }

pub fn Merit.plus(self, other: Merit) -> Merit {
  Merit { revenue: @revenue + other.revenue, precedence: @precedence + other.precedence }
}

fn Merit.minus(self, other: Merit) -> Merit {
  Merit { revenue: @revenue - other.revenue, precedence: @precedence - other.precedence }
}

// A bidder who can have a plot. It wins at most one of the plots where it has the same `group`.
pub data Candidate { merit: Merit, group: Int }

// One plot's candidate from each bidder, or none for a bidder who can't have it.
pub type Candidates = List<Candidate?>

pub spec fn can_have(candidates: [Candidate?], bidder: Int) -> Bool {
  0 <= bidder < candidates.size and candidates[bidder] is not none
}

pub spec fn group_of(plots: [Candidates], plot: Int, bidder: Int) -> Int? {
  if plots.get(plot) is some(candidates) and candidates.get(bidder) is some(some(candidate)) {
    candidate.group
  } else {
    none
  }
}

pub spec fn limit_for(limits: [Int], bidder: Int) -> Int { limits.get(bidder) else 0 }

// `winners` has the bidder for each of the first plots.
pub spec fn is_allowed(plots: [Candidates], limits: [Int], winners: [Size]) -> Bool {
  winners.size <= plots.size
    and (every plot, winner in winners { can_have(plots[plot], winner) })
    and (every bidder in winners {
      winners.count(winner => winner == bidder) <= limit_for(limits, bidder)
    })
    and every plot, winner in winners {
      every other in 0..plot {
        winners[other] != winner or group_of(plots, other, winner) != group_of(plots, plot, winner)
      }
    }
}

pub spec fn worth_of(plots: [Candidates], plot: Int, bidder: Int) -> Int {
  if plots.get(plot) is some(candidates) and candidates.get(bidder) is some(some(candidate)) {
    candidate.merit.worth()
  } else {
    0
  }
}

pub spec fn total_worth(plots: [Candidates], winners: [Size]) -> Int {
  range_list(0, winners.size).sum(plot => worth_of(plots, plot, winners[plot]))
}

// If the first `count` plots can be awarded at all, `found` has winners, and no others are better.
pub spec fn is_best(plots: [Candidates], limits: [Int], count: Int, found: List<Size>?) -> Bool {
  every rivals: List<Size> {
    if rivals.size == count and is_allowed(plots, limits, rivals) {
      found is some(winners) and total_worth(plots, rivals) <= total_worth(plots, winners)
    }
  }
}

// Returns the winner of each plot, with the greatest total merit. Returns none if the plots can't
// all be awarded. `limits` has the most plots that each bidder may win.
pub fn assign(plots: [Candidates], limits: [Int]) -> List<Size>? {
  claim if result is some(winners) {
    winners.size == plots.size and is_allowed(plots, limits, winners)
  }

  claim is_best(plots, limits, plots.size, result)

  var winners = List<Size>()
  while winners.size < plots.size {
    proof more_plots_are_no_easier(plots, limits, winners.size + 1)
    winners = try add_plot(plots, limits, winners)
  }

  winners
}

// Given the best winners of the first plots, returns those of one plot more.
fn add_plot(plots: [Candidates], limits: [Int], take winners: List<Size>) -> List<Size>? {
  require winners.size < plots.size
  proved require is_allowed(plots, limits, winners)
    and is_best(plots, limits, winners.size, winners)
  claim if result is some(more) {
    more.size == old winners.size + 1 and is_allowed(plots, limits, more)
  }

  claim is_best(plots, limits, old winners.size + 1, result)

  vacancies = best_vacancies(plots, winners)
  taker = best_taker(plots, limits, winners, vacancies)
  proof best_taker_is_enough(plots, limits, winners, vacancies, taker)
  var (plot, bidder) = try taker
  spec first_winners = winners
  spec most = total_worth(plots, winners) + gain_by(plots, vacancies, plot, bidder)

  // Each bidder displaces the next, until one takes the new plot.
  while plot < winners.size {
    // The winners keep every limit and group after each move, and `bidder` has room for `plot`.
    invariant is_midway(plots, limits, first_winners, vacancies, winners, plot, bidder)
    invariant total_worth(plots, winners) + gain_by(plots, vacancies, plot, bidder) >= most

    vacancy = vacancies[plot] else panic("a chain of moves ends at the new plot")
    proof chain_goes_on(plots, limits, first_winners, vacancies, winners, plot, bidder, vacancy)
    proof worth_after_move(plots, winners, plot, bidder)
    bidder = replace(edit winners[plot], bidder)
    plot = vacancy.winner_moves_to
  }

  proof push_is_allowed(plots, limits, winners, bidder)
  proof worth_after_push(plots, winners, bidder)
  winners.push(bidder)
  winners
}

// The best way to leave one plot vacant, with all the others awarded. Its winner moves to the plot
// `winner_moves_to`, whose own winner moves on in turn, until someone moves to the new plot.
data Vacancy { chain: Chain, winner_moves_to: Size }

data Chain { gain: Merit = Merit {}, moves: Int = 0 }

// Each move is checked by itself, so a chain mustn't move one bidder into the same group twice. One
// that did would have a shortcut that gains as much, which is why fewer moves are better.
fn Chain.beats(self, other: Chain) -> Bool {
  claim result == is_ahead(@gain.worth(), @moves, other.gain.worth(), other.moves)

  if @gain == other.gain { @moves < other.moves } else { @gain > other.gain }
}

// Returns whether this bidder has no plot in this group, apart from any that it's giving up.
fn is_group_free(
  plots: [Candidates],
  winners: [Size],
  bidder: Size,
  group: Int,
  given_up: Size?,
) -> Bool {
  claim result == has_none_in(plots, winners, bidder, group, given_up else -1)

  every plot, winner in winners {
    winner != bidder or given_up == plot or plots[plot][winner]?.group != group
  }
}

spec fn are_possible(plots: [Candidates], winners: [Size], vacancies: [Vacancy?]) -> Bool {
  winners.size < plots.size
    and vacancies.size == winners.size + 1
    and every plot in 0..winners.size {
      if vacancies[plot] is some(vacancy) {
        vacancy.winner_moves_to <= winners.size
          and can_move(plots, winners, plot, vacancy.winner_moves_to)
      }
    }
}

// Returns a vacancy for each awarded plot that can be vacated, and last for the new plot, which is
// vacant already. This is Bellman-Ford. It ends because `winners` is optimal, so that no cycle of
// moves gains anything.
fn best_vacancies(plots: [Candidates], winners: [Size]) -> List<Vacancy?> {
  require winners.size < plots.size
  claim are_possible(plots, winners, result)
  claim are_attainable(plots, winners, result)
  claim are_settled(plots, winners, result, 0)

  new_plot = winners.size
  var vacancies = List<Vacancy?>.filled(new_plot, none), has_improved = true
  vacancies.push(Vacancy { chain: Chain {}, winner_moves_to: new_plot })
  while has_improved {
    // Each vacancy that's known can really be reached, though there may be a better way.
    invariant are_possible(plots, winners, vacancies) and are_attainable(plots, winners, vacancies)

    has_improved = false
    for to in reverse 0..new_plot + 1 {
      so_far = vacancies[to]?.chain else continue
      for from, winner in winners {
        invariant has_improved or are_settled(plots, winners, vacancies, to + 1)
        invariant has_improved
          or every tried in 0..from { gains_nothing(plots, winners, vacancies, tried, to) }

        taken = plots[to][winner] else continue
        given_up = plots[from][winner] else panic("a winner can have its own plot")
        gain = so_far.gain.plus(taken.merit).minus(given_up.merit)
        chain = Chain { gain, moves: so_far.moves + 1 }
        if vacancies[from] is some(known) and not chain.beats(known.chain) { continue }
        if not is_group_free(plots, winners, winner, taken.group, given_up: from) { continue }
        vacancies[from] = Vacancy { chain, winner_moves_to: to }
        has_improved = true
      }
    }
  }

  vacancies
}

// Returns the plot to vacate, and the bidder with room to take it, that gain the most.
fn best_taker(
  plots: [Candidates],
  limits: [Int],
  winners: [Size],
  vacancies: [Vacancy?],
) -> (Size, Size)? {
  require vacancies.size <= plots.size
  claim if result is some((plot, bidder)) {
    can_vacate(vacancies, plot) and can_take(plots, limits, winners, plot, bidder)
  }

  claim is_best_taker(plots, limits, winners, vacancies, vacancies.size, result)

  var best: (Size, Size)? = none, best_chain = Chain {}
  for plot, vacancy in vacancies {
    invariant if best is some((at, taker)) {
      best_chain.gain.worth() == gain_by(plots, vacancies, at, taker)
        and best_chain.moves == moves_at(vacancies, at)
    }

    so_far = vacancy?.chain else continue
    for bidder, found in plots[plot] {
      invariant is_best_taker(plots, limits, winners, vacancies, plot, best)
      invariant every tried in 0..bidder {
        is_no_better(plots, limits, winners, vacancies, plot, tried, best)
      }

      candidate = found else continue
      chain = Chain { ..so_far, gain: so_far.gain.plus(candidate.merit) }
      if best is not none and not chain.beats(best_chain) { continue }
      if winners.count(winner => winner == bidder) < limits[bidder]
          and is_group_free(plots, winners, bidder, candidate.group, given_up: none) {
        best = (plot, bidder)
        best_chain = chain
      }
    }
  }

  best
}
