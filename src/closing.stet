// Takes each auction from its closing time to its awards. It's closed on time, or held for a day
// first if its closing is late. Then a job searches for its awards, and publishes them. The agency
// can cancel it between any two of those steps.
//
// The search can take seconds, so it runs between two changes, where it holds up no other writer.
import cores
import error
import tasks
import server/http
import server/jobs
import server/saved_state { Tx }
import ./access
import ./fairness { are_right }
import ./layouts
import ./pricing { Award, Bid }
import ./stages { Stage }
import ./state { Auction, State, database }
import ./terms { Terms }

// Each job holds the id of a closed auction, which may be cancelled before or during its search.
data Decisions {}
Decisions is jobs.Queue { name = "decisions" }

// Auctions that close together take turns, which leaves the other cores to requests.
const one_at_a_time = jobs.Options {
  max_concurrent: 1,
  give_up: :not_ever,
  try_timeout: 5m,
  limits: tasks.Limits { cpu: :total(2m) },
}

// A closing that's any later than this points to an outage, which may have kept bids out.
// `stages.can_move` repeats both figures, as a check on these.
const max_lateness = 1m
const hold_length = 24h

pub fn add_jobs(edit router: http.Router<Text>) {
  router.background(
    () => jobs.when_due(database, state => state.auctions.times(it => it.closes), advance)
  )
  router.background(
    () => jobs.when_due(database, state => state.auctions.times(it => it.hold_ends), advance)
  )
  router.background(() => Decisions {}.run(database, :exact, decide, publish, one_at_a_time))
}

// Moves an auction on, once its closing time or the end of its hold has come.
fn advance(edit state: State, edit tx: Tx, id: Str) {
  auction = state.known_auction(id)
  stage = next_stage(auction, tx.now)
  state.auctions.put(id, Auction { ..auction, stage })
  if stage is :closed { Decisions {}.add(edit tx, id, id) }
}

fn next_stage(auction: Auction, now: Moment) -> Stage {
  match auction.stage {
    :open if now > auction.terms.closes_at + max_lateness => :held(now + hold_length)
    :open if now >= auction.terms.closes_at => :closed
    :held(until) if now >= until => :closed
    else => panic("only an auction that's due moves on")
  }
}

// Awards, and what they were worked out from.
type Decision { terms: Terms, bids: List<Bid>, awards: List<Award> }
  claim are_right(@terms, @bids, @awards)

fn Decision.new(terms: Terms, bids: [Bid]) -> Decision {
  Decision { terms, bids, awards: layouts.decide(terms, bids) }
}

// How a job's search ended. It's skipped if the auction has been cancelled.
type Search = finished(Decision) | skipped

// Returns none if the auction has been cancelled, since its bids then stay sealed.
fn bids_to_decide(state: State, id: Str) -> (Terms, List<Bid>)? {
  if state.known_auction(id).stage is :cancelled(_) { return none }
  access.unseal_bids(state, id)
}

fn decide(job: jobs.Job<Text>) -> Search {
  (terms, bids) = bids_to_decide(database.state(), job.value) else return :skipped
  decision = cores.compute(() => Decision(terms, bids))
    else fail error.unavailable("the search was interrupted")
  :finished(decision)
}

fn publish(edit state: State, edit _tx: Tx, id: Text, search: Search) {
  auction = state.known_auction(id)
  match (auction.stage, search) {
    (:cancelled(_), _) => {}  // It was cancelled before or during the search.
    (:closed, :finished(decision)) => {
      (terms, bids) = access.unseal_bids(state, id)
      if terms != decision.terms or bids != decision.bids {
        panic("closing fixes the terms and bids")
      }

      state.auctions.put(id, Auction { ..auction, stage: :awarded(decision.awards) })
    }
    (:closed, :skipped) => panic("a cancellation is final")
    (:open | :held(_) | :awarded(_), _) => panic("a job's auction is closed, and is awarded once")
  }
}
