// Why `assign` finds the best winners. The argument is in `rivals_gain_no_more`.
part of assignment

spec fn gain_at(vacancies: [Vacancy?], plot: Int) -> Int {
  if vacancies.get(plot) is some(some(vacancy)) { vacancy.chain.gain.worth() } else { 0 }
}

spec fn can_vacate(vacancies: [Vacancy?], plot: Int) -> Bool {
  0 <= plot < vacancies.size and vacancies[plot] is not none
}

// What's gained by vacating this plot, and giving it to this bidder.
spec fn gain_by(plots: [Candidates], vacancies: [Vacancy?], plot: Int, bidder: Int) -> Int {
  gain_at(vacancies, plot) + worth_of(plots, plot, bidder)
}

// Following a vacancy's moves gains at least what it says.
spec fn are_attainable(plots: [Candidates], winners: [Size], vacancies: [Vacancy?]) -> Bool {
  can_vacate(vacancies, winners.size)
    and gain_at(vacancies, winners.size) == 0
    and every plot, winner in winners {
      if vacancies[plot] is some(vacancy) {
        can_vacate(vacancies, vacancy.winner_moves_to)
          and gain_by(plots, vacancies, plot, winner)
            <= gain_by(plots, vacancies, vacancy.winner_moves_to, winner)
      }
    }
}

// Moving the winner of `from` to `to` is no better a way to vacate `from` than the one that's
// known.
spec fn gains_nothing(
  plots: [Candidates],
  winners: [Size],
  vacancies: [Vacancy?],
  from: Int,
  to: Int,
) -> Bool {
  if winners.get(from) is some(winner)
      and can_vacate(vacancies, to)
      and to < plots.size
      and can_have(plots[to], winner) {
    can_vacate(vacancies, from)
      and gain_by(plots, vacancies, to, winner) <= gain_by(plots, vacancies, from, winner)
  }
}

// No move to the plot `first`, or to a later one, gains anything.
spec fn are_settled(
  plots: [Candidates],
  winners: [Size],
  vacancies: [Vacancy?],
  first: Int,
) -> Bool {
  every to in first..winners.size + 1 {
    every from in 0..winners.size { gains_nothing(plots, winners, vacancies, from, to) }
  }
}

// If this bidder has room and can take this plot, `best` gains as much.
spec fn is_no_better(
  plots: [Candidates],
  limits: [Int],
  winners: [Size],
  vacancies: [Vacancy?],
  plot: Int,
  bidder: Int,
  best: (Size, Size)?,
) -> Bool {
  if can_vacate(vacancies, plot)
      and plot < plots.size
      and can_have(plots[plot], bidder)
      and winners.count(winner => winner == bidder) < limits[bidder] {
    best is some((at, taker))
      and gain_by(plots, vacancies, plot, bidder) <= gain_by(plots, vacancies, at, taker)
  }
}

spec fn is_best_taker(
  plots: [Candidates],
  limits: [Int],
  winners: [Size],
  vacancies: [Vacancy?],
  plots_tried: Int,
  best: (Size, Size)?,
) -> Bool {
  every plot in 0..plots_tried {
    every bidder: Size {
      is_no_better(plots, limits, winners, vacancies, plot, bidder, best)
    }
  }
}

proof fn worth_after_move(plots: [Candidates], winners: [Size], plot: Int, bidder: Size) {
  require 0 <= plot < winners.size
  claim total_worth(plots, winners.with_item_at(plot, bidder))
    == total_worth(plots, winners)
      - worth_of(plots, plot, winners[plot])
      + worth_of(plots, plot, bidder)
}

proof fn worth_after_push(plots: [Candidates], winners: [Size], bidder: Size) {
  claim total_worth(plots, winners + [bidder])
    == total_worth(plots, winners) + worth_of(plots, winners.size, bidder)
}

proof fn first_plots_are_allowed(plots: [Candidates], limits: [Int], winners: [Size], count: Int) {
  require is_allowed(plots, limits, winners), 0 <= count <= winners.size
  claim is_allowed(plots, limits, winners[..count])
}

proof fn more_plots_are_no_easier(plots: [Candidates], limits: [Int], count: Int) {
  require 0 <= count <= plots.size
  claim if is_best(plots, limits, count, none) { is_best(plots, limits, plots.size, none) }

  if is_best(plots, limits, count, none) {
    prove every rivals: List<Size> {
      not (rivals.size == plots.size and is_allowed(plots, limits, rivals))
    } by {
      first_plots_are_allowed(plots, limits, rivals, count)
    }
  }
}

spec fn differences(winners: [Size], rivals: [Size]) -> Int {
  range_list(0, winners.size).count(plot => winners.get(plot) != rivals.get(plot))
}

proof fn agreeing_removes_a_difference(winners: [Size], rivals: [Size], plot: Int) {
  require winners.size == rivals.size, 0 <= plot < winners.size, winners[plot] != rivals[plot]
  claim differences(winners, rivals.with_item_at(plot, winners[plot]))
    < differences(winners, rivals)

  closer = rivals.with_item_at(plot, winners[plot])
  count_differs_at(
    range_list(0, winners.size),
    plot,
    at => winners.get(at) != rivals.get(at),
    at => winners.get(at) != closer.get(at),
  )
}

// A plot that this bidder has among `winners`, and not among `rivals`.
spec fn plot_given_up(winners: [Size], rivals: [Size], bidder: Size) -> Int {
  require winners.size == rivals.size
  require rivals.count(winner => winner == bidder) < winners.count(winner => winner == bidder)
  claim 0 <= result < winners.size and winners[result] == bidder and rivals[result] != bidder

  last = winners.size - 1
  if winners[last] == bidder and rivals[last] != bidder { return last }
  plot_given_up(winners[..last], rivals[..last], bidder)
}

// What `add_plot` knows once it has found the vacancies and their best taker.
spec fn is_searched(
  plots: [Candidates],
  limits: [Int],
  winners: List<Size>,
  vacancies: [Vacancy?],
  best: (Size, Size)?,
) -> Bool {
  is_allowed(plots, limits, winners)
    and is_best(plots, limits, winners.size, winners)
    and are_possible(plots, winners, vacancies)
    and are_attainable(plots, winners, vacancies)
    and are_settled(plots, winners, vacancies, 0)
    and is_best_taker(plots, limits, winners, vacancies, vacancies.size, best)
}

// Take any rival winners of the old plots, and let a bidder who has room among them take a vacated
// plot. That's worth no more than `winners` with the best taker.
//
// If the bidder has room among `winners` too, `best_taker` has tried it. If not, it has a plot
// there that it lacks among the rivals. Give it that plot, and ask the same of the rival that it
// displaces. Each such step brings the rivals closer to `winners`.
proof fn rivals_gain_no_more(
  plots: [Candidates],
  limits: [Int],
  winners: List<Size>,
  vacancies: [Vacancy?],
  best: (Size, Size)?,
  rivals: List<Size>,
  plot: Int,
  bidder: Size,
) {
  require is_searched(plots, limits, winners, vacancies, best)
  require rivals.size == winners.size, is_allowed(plots, limits, rivals)
  require can_vacate(vacancies, plot), can_have(plots[plot], bidder)
  require rivals.count(winner => winner == bidder) < limits[bidder]
  decreases differences(winners, rivals)
  claim best is some((at, taker))
    and total_worth(plots, rivals) + gain_by(plots, vacancies, plot, bidder)
      <= total_worth(plots, winners) + gain_by(plots, vacancies, at, taker)

  if winners.count(winner => winner == bidder) < limits[bidder] {
    // This is where the induction ends.
    prove is_no_better(plots, limits, winners, vacancies, plot, bidder, best)
      and total_worth(plots, rivals) <= total_worth(plots, winners)
  } else {
    from = plot_given_up(winners, rivals, bidder)
    prove gains_nothing(plots, winners, vacancies, from, plot)
    worth_after_move(plots, rivals, from, bidder)
    agreeing_removes_a_difference(winners, rivals, from)
    rivals_gain_no_more(
      plots,
      limits,
      winners,
      vacancies,
      best,
      rivals.with_item_at(from, bidder),
      from,
      rivals[from],
    )
  }
}

proof fn best_taker_is_enough(
  plots: [Candidates],
  limits: [Int],
  winners: List<Size>,
  vacancies: [Vacancy?],
  best: (Size, Size)?,
) {
  require is_searched(plots, limits, winners, vacancies, best)
  claim every rivals: List<Size> {
    if rivals.size == winners.size + 1 and is_allowed(plots, limits, rivals) {
      best is some((at, taker))
        and total_worth(plots, rivals)
          <= total_worth(plots, winners) + gain_by(plots, vacancies, at, taker)
    }
  } by {
    new_plot = winners.size
    (others, bidder) = (rivals[..new_plot], rivals[new_plot])
    prove rivals == others + [bidder]
    first_plots_are_allowed(plots, limits, rivals, new_plot)
    rivals_gain_no_more(plots, limits, winners, vacancies, best, others, new_plot, bidder)
  }
}
