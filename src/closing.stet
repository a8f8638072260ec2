// Closes each auction on time, and publishes its awards. The search can take seconds, so it runs as
// a job between two changes, where it holds up no other writer.
import cores
import error
import tasks
import server/http
import server/jobs
import server/saved_state { Tx }
import ./access
import ./fairness { are_right }
import ./layouts
import ./pricing { Award, Bid }
import ./state { Auction, State, database }
import ./terms { Terms }

// Each job holds the id of a closed auction, which may be cancelled before or during its search.
data Decisions {}
Decisions is jobs.Queue { name = "decisions" }

// Auctions that close together take turns, which leaves the other cores to requests.
const one_at_a_time = jobs.Options {
  max_concurrent: 1,
  give_up: :not_ever,
  try_timeout: 5m,
  limits: tasks.Limits { cpu: :total(2m) },
}

// A closing that's any later than this points to an outage, which may have kept bids out.
const max_lateness = 1m
const hold_length = 24h

pub fn add_jobs(edit router: http.Router<Text>) {
  router.background(
    () => jobs.when_due(database, state => state.auctions.times(it => it.closes), close)
  )
  router.background(
    () => jobs.when_due(database, state => state.auctions.times(it => it.hold_ends), end_hold)
  )
  router.background(() => Decisions {}.run(database, :exact, decide, publish, one_at_a_time))
}

fn close(edit state: State, edit tx: Tx, id: Str) {
  auction = state.auctions.get(id) else panic("an auction is never removed")
  is_due = auction.stage is :open and auction.terms.closes_at <= tx.now
  if not is_due { panic("only an auction that's due is closed") }

  if tx.now > auction.terms.closes_at + max_lateness {
    state.auctions.put(id, Auction { ..auction, stage: :held(tx.now + hold_length) })
  } else {
    queue_decision(edit state, edit tx, id, auction)
  }
}

fn end_hold(edit state: State, edit tx: Tx, id: Str) {
  auction = state.auctions.get(id) else panic("an auction is never removed")
  is_due = auction.stage is :held(until) and until <= tx.now
  if not is_due { panic("only a hold that's due is ended") }

  queue_decision(edit state, edit tx, id, auction)
}

fn queue_decision(edit state: State, edit tx: Tx, id: Str, auction: Auction) {
  state.auctions.put(id, Auction { ..auction, stage: :closed })
  Decisions {}.add(edit tx, id, id)
}

// Awards, and what they were worked out from.
type Decision { terms: Terms, bids: List<Bid>, awards: List<Award> }
  claim are_right(@terms, @bids, @awards)

fn Decision.new(terms: Terms, bids: [Bid]) -> Decision {
  Decision { terms, bids, awards: layouts.decide(terms, bids) }
}

// Returns none if the auction has been cancelled, since its bids then stay sealed.
fn bids_to_decide(state: State, id: Str) -> (Terms, List<Bid>)? {
  if state.auctions.get(id)?.stage is some(:cancelled(_)) { return none }
  access.open_bids(state, id)
}

fn decide(job: jobs.Job<Text>) -> Decision? {
  (terms, bids) = try bids_to_decide(database.state(), job.value)
  cores.compute(() => Decision(terms, bids))
    else fail error.unavailable("the search was interrupted")
}

fn publish(edit state: State, edit _tx: Tx, id: Text, decided: Decision?) {
  auction = state.auctions.get(id) else panic("an auction is never removed")
  if auction.stage is :cancelled(_) { return }
  if auction.stage is not :closed { panic("a job's result is saved once") }

  decision = decided else panic("a cancellation is final")
  (terms, bids) = access.open_bids(state, id)
  if terms != decision.terms or bids != decision.bids { panic("closing fixes the terms and bids") }

  state.auctions.put(id, Auction { ..auction, stage: :awarded(decision.awards) })
}
