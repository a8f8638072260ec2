// Who may bid, and who may look inside a sealed bid.
import error
import server/http { SignedIn }
import server/private_rows
import server/saved_state { Tx }
import ./pricing { Bid }
import ./state { Auction, SealedBid, State }
import ./terms { Terms }

// Fails unless the caller may change their bid in this auction now.
pub fn auction_to_bid_in(state: State, tx: Tx, id: Str) -> Auction {
  auction = state.still_open_auction(id, tx.now)
  if not state.bidders.has((id, tx.user_id)) {
    fail error.forbidden("the agency hasn't admitted you to this auction", code: "not_admitted")
  }

  auction
}

pub fn own_bid(state: State, caller: SignedIn<Text>, id: Str) -> SealedBid? {
  claim if result is not none { state.bids.row((id, caller.id))?.owner == caller.id }

  sealed = try state.bids.get((id, caller.id))
  sealed.read(private_rows.read_as(caller.id))
}

// Returns a closed auction's terms, and all of its bids in the order that they were sealed.
pub fn unseal_bids(state: State, id: Str) -> (Terms, List<Bid>) {
  claim state.auctions.row(id) is some(closed) and closed.stage is :closed | :awarded(_)
  claim state.auctions.row(id)?.terms == result.0
  claim any keys: List<BidKey> {
    are_keys_in_order(keys, state, id)
      and keys.size == result.1.size
      and every at, bid in result.1 {
        state.bidders.row(keys[at])?.name == bid.developer
          and sealed_under(state, keys[at])?.offers == bid.offers
          and sealed_under(state, keys[at])?.conditions == bid.conditions
      }
  }

  auction = state.known_auction(id)
  if auction.stage is :open { panic("bids stay sealed until closing") }
  if auction.stage is :held(_) { panic("bids stay sealed during a hold") }
  if auction.stage is :cancelled(_) { panic("a cancelled auction's bids stay sealed") }

  bids = keys_in_order(state, id).map(key => {
    bidder = state.bidders.get(key) else panic("only an admitted developer has a bid")
    sealed = unseal(state, key)
    Bid { developer: bidder.name, offers: sealed.offers, conditions: sealed.conditions }
  })

  (auction.terms, bids)
}

pub type BidKey = (Text, Text)

// These are the keys of all of this auction's bids and no others, once each, the earliest first.
spec fn are_keys_in_order(keys: [BidKey], state: State, id: Str) -> Bool {
  (every key: BidKey {
    keys.has(key) == (key.0 == id and state.bids.row(key) is not none)
  })
    and keys.all_distinct(key => key)
    and every at in 1..keys.size {
      sealed_under(state, keys[at - 1]) is some(earlier)
        and sealed_under(state, keys[at]) is some(later)
        and earlier.sequence <= later.sequence
    }
}

pub spec fn sealed_under(state: State, key: BidKey) -> SealedBid? {
  sealed = try state.bids.row(key)
  sealed.read(private_rows.read_as(sealed.owner))
}

fn keys_in_order(state: State, id: Str) -> List<BidKey> {
  claim are_keys_in_order(result, state, id)

  state.bids.keys_in(:under(id)).sorted_by(key => unseal(state, key).sequence)
}

fn unseal(state: State, key: BidKey) -> SealedBid {
  claim sealed_under(state, key) == result

  sealed = state.bids.get(key) else panic("a listed key has a row")
  sealed.read(private_rows.read_as(sealed.owner)) else panic("an owner can read its row")
}
