// Who may bid, and who may look inside a sealed bid.
import error
import server/http { SignedIn }
import server/private_rows
import server/saved_state { Tx }
import ./pricing { Bid }
import ./state { Auction, SealedBid, State }
import ./terms { Terms }

// Fails unless the caller may change their bid in this auction now.
pub fn auction_to_bid_in(state: State, tx: Tx, id: Str) -> Auction {
  auction = state.open_auction(id, tx.now)
  if not state.bidders.has((id, tx.user_id)) {
    fail error.forbidden("the agency hasn't admitted you to this auction", code: "not_admitted")
  }

  auction
}

pub fn own_bid(state: State, caller: SignedIn<Text>, id: Str) -> SealedBid? {
  claim if result is not none { state.bids.row((id, caller.id))?.owner == caller.id }

  sealed = try state.bids.get((id, caller.id))
  sealed.read(private_rows.read_as(caller.id))
}

// Returns a closed auction's terms, and all of its bids in the order that they were sealed.
pub fn open_bids(state: State, id: Str) -> (Terms, List<Bid>) {
  claim state.auctions.row(id) is some(closed) and closed.stage is not :open

  auction = state.auctions.get(id) else panic("an auction is never removed")
  if auction.stage is :open { panic("bids stay sealed until closing") }

  var opened = List<(Text, Bid)>()
  for row in state.bids.all().under(id) {
    sealed = row.value()
    bid = sealed.read(private_rows.read_as(sealed.owner)) else panic("an owner can read its row")
    bidder = state.bidders.get(row.key()) else panic("only an admitted developer has a bid")
    opened.push((bid.sequence, Bid { developer: bidder.name, offers: bid.offers }))
  }

  opened.sort_by(((sequence, _)) => sequence[..])
  (auction.terms, opened.map(((_, bid)) => bid))
}
