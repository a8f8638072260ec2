// Proves that sealed bids stay hidden. Nothing calls this code.
import error
import server/http { SignedIn }
import server/private_rows { Private }
import ./access { BidKey }
import ./auctions
import ./awards
import ./bidders
import ./bids
import ./state { SealedBid, State }

// Every GET route that reads the tables, with its inputs. Add a case for each new one.
pub type Get =
  | page(auctions.PageQuery)
  | details(Text)
  | admitted(Text)
  | own_bid(Text)
  | published(Text)

type Reply =
  | page(auctions.AuctionPage)
  | details(auctions.AuctionResponse)
  | admitted(bidders.BiddersResponse)
  | own_bid(bids.BidResponse)
  | published(awards.AwardsResponse)
  | refused(error.Error)

fn reply_to(state: State, caller: SignedIn<Text>, get: Get, now: Moment) -> Reply {
  {
    match get {
      :page(query) => Reply.page(auctions.page(state, query, now))
      :details(id) => :details(auctions.details(state, id, now))
      :admitted(id) => :admitted(bidders.admitted(state, id))
      :own_bid(id) => :own_bid(bids.own(state, caller, id))
      :published(id) => :published(awards.published(state, id))
    }
  } catch refusal {
    :refused(refusal)
  }
}

// Adding, changing or removing someone else's stored bid changes no GET's reply or refusal.
pub fn another_bid_changes_no_reply(
  edit state: State,
  caller: SignedIn<Text>,
  get: Get,
  now: Moment,
  key: BidKey,
  other_bid: SealedBid?,
) -> ProofOnly<Bool> fails nothing {
  claim result

  (_, developer) = key
  if developer == caller.id { return proof_only(true) }

  before = reply_to(state, caller, get, now)
  if other_bid is some(bid) {
    state.bids.put(key, Private(developer, bid))
  } else {
    state.bids.remove(key)
  }

  after = reply_to(state, caller, get, now)
  proof_only(identical(before, after))
}
