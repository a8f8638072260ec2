// Closes each auction on time, and publishes its awards. The search can take seconds, so it runs as
// a job between two changes, where it holds up no other writer.
import cores
import error
import tasks
import server/http
import server/jobs
import server/saved_state { Tx }
import ./access
import ./layouts
import ./pricing { Award }
import ./state { Auction, State, database }

// Each job holds the id of a closed auction.
data Decisions {}
Decisions is jobs.Queue { name = "decisions" }

// Auctions that close together take turns, which leaves the other cores to requests.
const one_at_a_time = jobs.Options {
  max_concurrent: 1,
  give_up: :not_ever,
  try_timeout: 5m,
  limits: tasks.Limits { cpu: :total(2m) },
}

pub fn add_jobs(edit router: http.Router<Text>) {
  router.background(
    () => jobs.when_due(database, state => state.auctions.times(it => it.closes), close)
  )
  router.background(() => Decisions {}.run(database, :exact, decide, publish, one_at_a_time))
}

fn close(edit state: State, edit tx: Tx, id: Str) {
  auction = state.auctions.get(id) else panic("an auction is never removed")
  is_due = auction.stage is :open and auction.terms.closes_at <= tx.now
  if not is_due { panic("only an auction that's due is closed") }

  state.auctions.put(id, Auction { ..auction, stage: :closed })
  Decisions {}.add(edit tx, id, id)
}

fn decide(job: jobs.Job<Text>) -> List<Award> {
  (terms, bids) = access.open_bids(database.state(), job.value)
  cores.compute(() => layouts.decide(terms, bids))
    else fail error.unavailable("the search was interrupted")
}

fn publish(edit state: State, edit _tx: Tx, id: Text, awards: List<Award>) {
  auction = state.auctions.get(id) else panic("an auction is never removed")
  if auction.stage is not :closed { panic("a job's result is saved once") }

  state.auctions.put(id, Auction { ..auction, stage: :awarded(awards) })
}
