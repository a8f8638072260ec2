// Proves that sealed bids stay hidden. Nothing calls this code.
part proofs/privacy

import error
import server/http { SignedIn }
import server/private_rows { Private }
import ./access { BidKey }
import ./auctions
import ./awards
import ./bidders
import ./bids
import ./fairness {
  are_as_good, are_fair, are_in_map_order, are_right, keeps_conditions, rank_at, was_offered,
}
import ./layouts { has_one_bid_each }
import ./pricing { Award, Bid }
import ./state { SealedBid, State }
import ./terms { Terms }
import ./wind { Plot }

// Every GET route that reads the tables, with its inputs. Add a case for each new one.
pub type Get =
  | page(auctions.PageQuery)
  | details(Text)
  | admitted(Text)
  | own_bid(Text)
  | published(Text)

type Reply =
  | page(auctions.AuctionPage)
  | details(auctions.AuctionResponse)
  | admitted(bidders.BiddersResponse)
  | own_bid(bids.BidResponse)
  | published(awards.AwardsResponse)
  | refused(error.Error)

fn reply_to(state: State, caller: SignedIn<Text>, get: Get, now: Moment) -> Reply {
  {
    match get {
      :page(query) => Reply.page(auctions.page(state, query, now))
      :details(id) => :details(auctions.details(state, id, now))
      :admitted(id) => :admitted(bidders.admitted(state, id))
      :own_bid(id) => :own_bid(bids.own(state, caller, id))
      :published(id) => :published(awards.published(state, id))
    }
  } catch refusal {
    :refused(refusal)
  }
}

// Adding, changing or removing someone else's stored bid changes no GET's reply or refusal.
pub fn another_bid_changes_no_reply(
  edit state: State,
  caller: SignedIn<Text>,
  get: Get,
  now: Moment,
  key: BidKey,
  other_bid: SealedBid?,
) -> ProofOnly<Bool> fails nothing {
  claim result

  (_, developer) = key
  if developer == caller.id { return proof_only(true) }

  before = reply_to(state, caller, get, now)
  if other_bid is some(bid) {
    state.bids.put(key, Private(developer, bid))
  } else {
    state.bids.remove(key)
  }

  after = reply_to(state, caller, get, now)
  proof_only(identical(before, after))
}

// The awards hold nothing of an offer that lost, or of a condition, even a winner's. Say that the
// same developers bid in the same order, and that two sets of bids differ only in offers that lose,
// and in conditions that both sets of awards keep. Then the awards are equal.
pub proof fn losing_offers_change_no_award(
  terms: Terms,
  sealed: [Bid],
  won: List<Award>,
  other_sealed: [Bid],
  other_won: List<Award>,
) {
  require has_one_bid_each(sealed),
    sealed.map(bid => bid.developer) == other_sealed.map(bid => bid.developer)
  require are_right(terms, sealed, won), won.all(award => was_offered(award, other_sealed))
  require are_right(terms, other_sealed, other_won),
    other_won.all(award => was_offered(award, sealed))
  require other_sealed.all(bid => keeps_conditions(terms, bid, won)),
    sealed.all(bid => keeps_conditions(terms, bid, other_won))
  claim won == other_won

  ranks_go_by_developers(sealed, other_sealed, won)
  ranks_go_by_developers(sealed, other_sealed, other_won)
  prove are_as_good(won, other_won, terms.site.plots, sealed)
  prove are_as_good(other_won, won, terms.site.plots, other_sealed)
  prove every plot in terms.site.plots {
    rank_at(plot, sealed, won) == rank_at(plot, sealed, other_won)
  }

  winners_settle_awards(terms, sealed, won, other_won)
}
