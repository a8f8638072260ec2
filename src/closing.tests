// These tests cancel an auction between the steps of its decision.
import server/private_rows { Private }
import ./samples { offer, sample_terms }
import ./stages { Cancellation }
import ./state { Bidder, SealedBid }

const closing_time = Moment.epoch() + 1h

fn closed_with_a_bid() -> State {
  var state = State {}
  state.auctions.put("bank", Auction { terms: sample_terms(), stage: :closed })
  state.bidders.put(("bank", "ann"), Bidder { name: "Ann" })
  bid = SealedBid { offers: [offer("west", 100, 5)], sealed_at: Moment.epoch(), sequence: "1" }
  state.bids.put(("bank", "ann"), Private("ann", bid))
  state
}

const cancelled = Stage.cancelled(Cancellation { reason: "No permit", cancelled_at: closing_time })

fn cancel(edit state: State) {
  state.auctions.put("bank", Auction { terms: sample_terms(), stage: cancelled })
}

test "an auction that's cancelled before its search keeps its bids sealed, and its job ends" {
  var state = closed_with_a_bid(), tx = saved_state.fake_tx("", closing_time, 0)
  cancel(edit state)
  expect bids_to_decide(state, "bank") is none

  publish(edit state, edit tx, "bank", :skipped)
  expect state.auctions.get("bank")?.stage == cancelled
}

test "the awards of an auction that's cancelled during its search are dropped" {
  var state = closed_with_a_bid(), tx = saved_state.fake_tx("", closing_time, 0)
  (terms, bids) = bids_to_decide(state, "bank") else panic("it isn't cancelled yet")
  decision = Decision(terms, bids)
  expect decision.awards.size == 1

  cancel(edit state)
  publish(edit state, edit tx, "bank", :finished(decision))
  expect state.auctions.get("bank")?.stage == cancelled
}
