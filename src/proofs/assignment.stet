// Why `assign` finds the best winners. The argument is in `rivals_gain_no_more`.
part of assignment

spec fn gain_at(vacancies: [Vacancy?], plot: Int) -> Int {
  if vacancies.get(plot) is some(some(vacancy)) { vacancy.chain.gain.worth() } else { 0 }
}

spec fn moves_at(vacancies: [Vacancy?], plot: Int) -> Int {
  if vacancies.get(plot) is some(some(vacancy)) { vacancy.chain.moves } else { 0 }
}

// One chain gains more than another, or as much in fewer moves.
spec fn is_ahead(gain: Int, moves: Int, other_gain: Int, other_moves: Int) -> Bool {
  gain > other_gain or (gain == other_gain and moves < other_moves)
}

spec fn has_none_in(
  plots: [Candidates],
  winners: [Size],
  bidder: Int,
  group: Int?,
  given_up: Int,
) -> Bool {
  every plot, winner in winners {
    winner != bidder or plot == given_up or group_of(plots, plot, bidder) != group
  }
}

// This bidder has room for this plot, as well as those that it has.
spec fn can_take(
  plots: [Candidates],
  limits: [Int],
  winners: [Size],
  plot: Int,
  bidder: Int,
) -> Bool {
  0 <= plot < plots.size
    and can_have(plots[plot], bidder)
    and winners.count(winner => winner == bidder) < limit_for(limits, bidder)
    and has_none_in(plots, winners, bidder, group_of(plots, plot, bidder), -1)
}

// The winner of `from` could have `to` in its place.
spec fn can_move(plots: [Candidates], winners: [Size], from: Int, to: Int) -> Bool {
  winners.get(from) is some(winner)
    and 0 <= to < plots.size
    and can_have(plots[to], winner)
    and has_none_in(plots, winners, winner, group_of(plots, to, winner), from)
}

spec fn can_vacate(vacancies: [Vacancy?], plot: Int) -> Bool {
  0 <= plot < vacancies.size and vacancies[plot] is not none
}

// What's gained by vacating this plot, and giving it to this bidder.
spec fn gain_by(plots: [Candidates], vacancies: [Vacancy?], plot: Int, bidder: Int) -> Int {
  gain_at(vacancies, plot) + worth_of(plots, plot, bidder)
}

// Following a vacancy's moves does at least as well as it says.
spec fn are_attainable(plots: [Candidates], winners: [Size], vacancies: [Vacancy?]) -> Bool {
  can_vacate(vacancies, winners.size)
    and gain_at(vacancies, winners.size) == 0
    and every plot, winner in winners {
      if vacancies[plot] is some(vacancy) {
        can_vacate(vacancies, vacancy.winner_moves_to)
          and not is_ahead(
            gain_by(plots, vacancies, plot, winner),
            moves_at(vacancies, plot),
            gain_by(plots, vacancies, vacancy.winner_moves_to, winner),
            moves_at(vacancies, vacancy.winner_moves_to) + 1,
          )
      }
    }
}

// Moving the winner of `from` to `to` is no better a way to vacate `from` than the one that's
// known.
spec fn gains_nothing(
  plots: [Candidates],
  winners: [Size],
  vacancies: [Vacancy?],
  from: Int,
  to: Int,
) -> Bool {
  if winners.get(from) is some(winner)
      and can_vacate(vacancies, to)
      and can_move(plots, winners, from, to) {
    can_vacate(vacancies, from)
      and not is_ahead(
        gain_by(plots, vacancies, to, winner),
        moves_at(vacancies, to) + 1,
        gain_by(plots, vacancies, from, winner),
        moves_at(vacancies, from),
      )
  }
}

// No move to the plot `first`, or to a later one, gains anything.
spec fn are_settled(
  plots: [Candidates],
  winners: [Size],
  vacancies: [Vacancy?],
  first: Int,
) -> Bool {
  every to in first..winners.size + 1 {
    every from in 0..winners.size { gains_nothing(plots, winners, vacancies, from, to) }
  }
}

// If this bidder has room and can take this plot, `best` does as well.
spec fn is_no_better(
  plots: [Candidates],
  limits: [Int],
  winners: [Size],
  vacancies: [Vacancy?],
  plot: Int,
  bidder: Int,
  best: (Size, Size)?,
) -> Bool {
  if can_vacate(vacancies, plot) and can_take(plots, limits, winners, plot, bidder) {
    best is some((at, taker))
      and not is_ahead(
        gain_by(plots, vacancies, plot, bidder),
        moves_at(vacancies, plot),
        gain_by(plots, vacancies, at, taker),
        moves_at(vacancies, at),
      )
  }
}

spec fn is_best_taker(
  plots: [Candidates],
  limits: [Int],
  winners: [Size],
  vacancies: [Vacancy?],
  plots_tried: Int,
  best: (Size, Size)?,
) -> Bool {
  every plot in 0..plots_tried {
    every bidder: Size {
      is_no_better(plots, limits, winners, vacancies, plot, bidder, best)
    }
  }
}

proof fn worth_after_move(plots: [Candidates], winners: [Size], plot: Int, bidder: Size) {
  require 0 <= plot < winners.size
  claim total_worth(plots, winners.with_item_at(plot, bidder))
    == total_worth(plots, winners)
      - worth_of(plots, plot, winners[plot])
      + worth_of(plots, plot, bidder)
}

proof fn worth_after_push(plots: [Candidates], winners: [Size], bidder: Size) {
  claim total_worth(plots, winners + [bidder])
    == total_worth(plots, winners) + worth_of(plots, winners.size, bidder)
}

proof fn first_plots_are_allowed(plots: [Candidates], limits: [Int], winners: [Size], count: Int) {
  require is_allowed(plots, limits, winners), 0 <= count <= winners.size
  claim is_allowed(plots, limits, winners[..count])
}

proof fn more_plots_are_no_easier(plots: [Candidates], limits: [Int], count: Int) {
  require 0 <= count <= plots.size
  claim if is_best(plots, limits, count, none) { is_best(plots, limits, plots.size, none) }

  if is_best(plots, limits, count, none) {
    prove every rivals: List<Size> {
      not (rivals.size == plots.size and is_allowed(plots, limits, rivals))
    } by {
      first_plots_are_allowed(plots, limits, rivals, count)
    }
  }
}

spec fn differences(winners: [Size], rivals: [Size]) -> Int {
  range_list(0, winners.size).count(plot => winners.get(plot) != rivals.get(plot))
}

proof fn agreeing_removes_a_difference(winners: [Size], rivals: [Size], plot: Int) {
  require winners.size == rivals.size, 0 <= plot < winners.size, winners[plot] != rivals[plot]
  claim differences(winners, rivals.with_item_at(plot, winners[plot]))
    < differences(winners, rivals)

  closer = rivals.with_item_at(plot, winners[plot])
  count_differs_at(
    range_list(0, winners.size),
    plot,
    at => winners.get(at) != rivals.get(at),
    at => winners.get(at) != closer.get(at),
  )
}

// Giving a plot to a bidder who has room for it leaves room for the one that it displaces.
proof fn swap_is_allowed(
  plots: [Candidates],
  limits: [Int],
  winners: [Size],
  plot: Int,
  bidder: Size,
) {
  require is_allowed(plots, limits, winners), plot < winners.size
  require can_take(plots, limits, winners, plot, bidder)
  claim winners[plot] != bidder
  claim is_allowed(plots, limits, winners.with_item_at(plot, bidder))
  claim can_take(plots, limits, winners.with_item_at(plot, bidder), plot, winners[plot])
}

proof fn push_is_allowed(plots: [Candidates], limits: [Int], winners: [Size], bidder: Size) {
  require is_allowed(plots, limits, winners), can_take(plots, limits, winners, winners.size, bidder)
  claim is_allowed(plots, limits, winners + [bidder])
}

// The group of each plot that this bidder has.
spec fn groups_won(plots: [Candidates], winners: [Size], bidder: Size) -> [Int?] {
  claim result.size == winners.count(winner => winner == bidder)
  claim every plot, winner in winners {
    if winner == bidder { result.has(group_of(plots, plot, bidder)) }
  }

  claim every group in result { not has_none_in(plots, winners, bidder, group, -1) }

  last = winners.last() else return []
  earlier = groups_won(plots, winners[..winners.size - 1], bidder)
  if last == bidder { earlier + [group_of(plots, winners.size - 1, bidder)] } else { earlier }
}

proof fn groups_won_differ(plots: [Candidates], limits: [Int], winners: [Size], bidder: Size) {
  require is_allowed(plots, limits, winners)
  claim groups_won(plots, winners, bidder).all_distinct(group => group)

  if winners.size > 0 {
    groups_won_differ(plots, limits, winners[..winners.size - 1], bidder)
  }
}

// A bidder who has more plots among `winners` has one in a group where it has none among `rivals`.
proof fn more_plots_take_more_groups(
  plots: [Candidates],
  limits: [Int],
  winners: [Size],
  rivals: [Size],
  bidder: Size,
) {
  require is_allowed(plots, limits, winners)
  require rivals.count(winner => winner == bidder) < winners.count(winner => winner == bidder)
  claim any plot in 0..winners.size {
    winners[plot] == bidder
      and has_none_in(plots, rivals, bidder, group_of(plots, plot, bidder), -1)
  }

  (won, rivals_won) = (groups_won(plots, winners, bidder), groups_won(plots, rivals, bidder))
  groups_won_differ(plots, limits, winners, bidder)
  if won.all(group => rivals_won.has(group)) { pigeonhole(won, group => group, rivals_won) }
}

// This bidder has room for `plot` among `rivals`, and not among `winners`. Returns a plot that it
// could give up for it there, and that it has room for among `rivals`.
spec fn plot_given_up(
  plots: [Candidates],
  limits: [Int],
  winners: [Size],
  rivals: [Size],
  plot: Int,
  bidder: Size,
) -> Int {
  require is_allowed(plots, limits, winners), not can_take(plots, limits, winners, plot, bidder)
  require can_take(plots, limits, rivals, plot, bidder)
  claim 0 <= result < winners.size and winners[result] == bidder
  claim can_move(plots, winners, result, plot) and can_take(plots, limits, rivals, result, bidder)

  positions = range_list(0, winners.size)
  in_same_group = positions.find_where(at => {
    winners[at] == bidder and group_of(plots, at, bidder) == group_of(plots, plot, bidder)
  })

  if in_same_group is some(found) { return found }

  prove has_none_in(plots, winners, bidder, group_of(plots, plot, bidder), -1)
  proof more_plots_take_more_groups(plots, limits, winners, rivals, bidder)
  positions.find_where(at => {
    winners[at] == bidder and has_none_in(plots, rivals, bidder, group_of(plots, at, bidder), -1)
  }) else -1
}

// What `add_plot` knows once it has found the vacancies and their best taker.
spec fn is_searched(
  plots: [Candidates],
  limits: [Int],
  winners: List<Size>,
  vacancies: [Vacancy?],
  best: (Size, Size)?,
) -> Bool {
  is_allowed(plots, limits, winners)
    and is_best(plots, limits, winners.size, winners)
    and are_possible(plots, winners, vacancies)
    and are_attainable(plots, winners, vacancies)
    and are_settled(plots, winners, vacancies, 0)
    and is_best_taker(plots, limits, winners, vacancies, vacancies.size, best)
}

// Take any rival winners of the old plots, and let a bidder who has room among them take a vacated
// plot. That's worth no more than `winners` with the best taker.
//
// If the bidder has room among `winners` too, `best_taker` has tried it. If not, it has a plot
// there that it could move from, and could take among the rivals. Give it that plot, and ask the
// same of the rival that it displaces. Each such step brings the rivals closer to `winners`.
proof fn rivals_gain_no_more(
  plots: [Candidates],
  limits: [Int],
  winners: List<Size>,
  vacancies: [Vacancy?],
  best: (Size, Size)?,
  rivals: List<Size>,
  plot: Int,
  bidder: Size,
) {
  require is_searched(plots, limits, winners, vacancies, best)
  require rivals.size == winners.size, is_allowed(plots, limits, rivals)
  require can_vacate(vacancies, plot), can_take(plots, limits, rivals, plot, bidder)
  decreases differences(winners, rivals)
  claim best is some((at, taker))
    and total_worth(plots, rivals) + gain_by(plots, vacancies, plot, bidder)
      <= total_worth(plots, winners) + gain_by(plots, vacancies, at, taker)

  if can_take(plots, limits, winners, plot, bidder) {
    // This is where the induction ends.
    prove is_no_better(plots, limits, winners, vacancies, plot, bidder, best)
      and total_worth(plots, rivals) <= total_worth(plots, winners)
  } else {
    from = plot_given_up(plots, limits, winners, rivals, plot, bidder)
    swap_is_allowed(plots, limits, rivals, from, bidder)
    prove gains_nothing(plots, winners, vacancies, from, plot)
    worth_after_move(plots, rivals, from, bidder)
    agreeing_removes_a_difference(winners, rivals, from)
    rivals_gain_no_more(
      plots,
      limits,
      winners,
      vacancies,
      best,
      rivals.with_item_at(from, bidder),
      from,
      rivals[from],
    )
  }
}

proof fn best_taker_is_enough(
  plots: [Candidates],
  limits: [Int],
  winners: List<Size>,
  vacancies: [Vacancy?],
  best: (Size, Size)?,
) {
  require is_searched(plots, limits, winners, vacancies, best)
  claim every rivals: List<Size> {
    if rivals.size == winners.size + 1 and is_allowed(plots, limits, rivals) {
      best is some((at, taker))
        and total_worth(plots, rivals)
          <= total_worth(plots, winners) + gain_by(plots, vacancies, at, taker)
    }
  } by {
    new_plot = winners.size
    (others, bidder) = (rivals[..new_plot], rivals[new_plot])
    prove rivals == others + [bidder]
    first_plots_are_allowed(plots, limits, rivals, new_plot)
    prove can_take(plots, limits, others, new_plot, bidder)
    rivals_gain_no_more(plots, limits, winners, vacancies, best, others, new_plot, bidder)
  }
}
