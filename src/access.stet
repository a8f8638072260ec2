// Who may bid, and who may look inside a sealed bid.
import error
import server/http { SignedIn }
import server/private_rows
import server/saved_state { Tx }
import ./state { Auction, SealedBid, State }

// Fails unless the caller may change their bid in this auction now.
pub fn auction_to_bid_in(state: State, tx: Tx, id: Str) -> Auction {
  auction = state.open_auction(id, tx.now)
  if not state.bidders.has((id, tx.user_id)) {
    fail error.forbidden("the agency hasn't admitted you to this auction", code: "not_admitted")
  }

  auction
}

pub fn own_bid(state: State, caller: SignedIn<Text>, id: Str) -> SealedBid? {
  claim if result is not none { state.bids.row((id, caller.id))?.owner == caller.id }

  sealed = try state.bids.get((id, caller.id))
  sealed.read(private_rows.read_as(caller.id))
}
