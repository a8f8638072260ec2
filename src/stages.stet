// An auction's stages, and who may move it between them and when. The store tests every change
// against this. The moves are made by src/closing.stet, and by the route that cancels.
import ./pricing { Award }
import ./texts { Reason }

pub data Cancellation { reason: Reason, cancelled_at: Moment }

// An auction begins `open`, and ends `awarded` or `cancelled`.
pub type Stage =
  | open                 // It takes bids until `closes_at`.
  | held(until: Moment)  // It closed late, so the agency has time to cancel it.
  | closed               // It's being decided.
  | awarded(List<Award>)
  | cancelled(Cancellation)

// Returns whether an auction may go from one stage to another at this time. `from` is none if
// the auction is new.
//
// The minute and the day repeat the constants in src/closing.stet on purpose, so that this would
// catch a slip in those.
pub fn can_move(from: Stage?, to: Stage, closes_at: Moment, now: Moment, is_agency: Bool) -> Bool {
  // Only the agency announces an auction, and it begins open.
  earlier = from else return is_agency and to is :open

  match (earlier, to) {
    // An auction never closes early, and is held for a day exactly if it's over a minute late.
    (:open, :closed) => closes_at <= now <= closes_at + 1m
    (:open, :held(until)) => now > closes_at + 1m and until == now + 24h

    // A hold never ends early or moves.
    (:held(until), :closed) => until <= now
    (:held(_), :held(_)) => false

    // Only a closed auction is awarded. `State.rules` judges the awards themselves.
    (:closed, :awarded(_)) => true
    (:open | :held(_), :awarded(_)) => false

    // Until then the agency can cancel it, and the saved time is when it did so.
    (:open | :held(_) | :closed, :cancelled(saved)) => is_agency and saved.cancelled_at == now

    // Published awards are final, so they can't even be cancelled. A cancellation is final too.
    (:awarded(_) | :cancelled(_), _) => false

    // An auction never goes back, even if the clock does.
    (_, :open) | (:closed, :held(_) | :closed) => false
  }
}
