// Why following a chain of moves keeps every limit and group. Each move takes its bidder to its
// first choice in a group, and leaves fewer moves to go. Two first choices in one group have
// equally many to go, so no bidder enters a group twice.
part of assignment

// No other plot in this group of this bidder's has a better chain for it.
spec fn is_first_choice(
  plots: [Candidates],
  vacancies: [Vacancy?],
  plot: Int,
  bidder: Int,
) -> Bool {
  can_vacate(vacancies, plot)
    and plot < plots.size
    and can_have(plots[plot], bidder)
    and every other in 0..vacancies.size {
      if can_vacate(vacancies, other)
          and group_of(plots, other, bidder) == group_of(plots, plot, bidder) {
        not is_ahead(
          gain_by(plots, vacancies, other, bidder),
          moves_at(vacancies, other),
          gain_by(plots, vacancies, plot, bidder),
          moves_at(vacancies, plot),
        )
      }
    }
}

// The chain began with `first_winners`, and `bidder` is now about to take `plot`.
spec fn is_midway(
  plots: [Candidates],
  limits: [Int],
  first_winners: [Size],
  vacancies: [Vacancy?],
  winners: [Size],
  plot: Int,
  bidder: Int,
) -> Bool {
  winners.size == first_winners.size
    and is_allowed(plots, limits, winners)
    and can_take(plots, limits, winners, plot, bidder)
    and is_first_choice(plots, vacancies, plot, bidder)
    and every at, winner in winners {
      winner == first_winners[at]
        or (moves_at(vacancies, at) > moves_at(vacancies, plot)
          and is_first_choice(plots, vacancies, at, winner))
    }
}

proof fn move_is_first_choice(
  plots: [Candidates],
  winners: [Size],
  vacancies: [Vacancy?],
  plot: Int,
  vacancy: Vacancy,
) {
  spec to = vacancy.winner_moves_to

  require are_possible(plots, winners, vacancies), are_attainable(plots, winners, vacancies)
  require are_settled(plots, winners, vacancies, 0),
    0 <= plot < winners.size,
    vacancies[plot] == vacancy

  claim can_move(plots, winners, plot, to) and moves_at(vacancies, to) < moves_at(vacancies, plot)
  claim gain_by(plots, vacancies, to, winners[plot])
    == gain_by(plots, vacancies, plot, winners[plot])
  claim is_first_choice(plots, vacancies, to, winners[plot])
}

proof fn chain_goes_on(
  plots: [Candidates],
  limits: [Int],
  first_winners: [Size],
  vacancies: [Vacancy?],
  winners: [Size],
  plot: Int,
  bidder: Size,
  vacancy: Vacancy,
) {
  spec to = vacancy.winner_moves_to

  require are_possible(plots, first_winners, vacancies),
    are_attainable(plots, first_winners, vacancies)
  require are_settled(plots, first_winners, vacancies, 0)
  require is_midway(plots, limits, first_winners, vacancies, winners, plot, bidder)
  require plot < winners.size, vacancies[plot] == vacancy

  claim is_midway(
    plots,
    limits,
    first_winners,
    vacancies,
    winners.with_item_at(plot, bidder),
    to,
    winners[plot],
  )
  claim gain_by(plots, vacancies, to, winners[plot])
    == gain_by(plots, vacancies, plot, winners[plot])

  move_is_first_choice(plots, first_winners, vacancies, plot, vacancy)
}
