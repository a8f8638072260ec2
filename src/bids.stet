// The routes for a developer's own sealed bid.
import error
import json { Json }
import server/http { Request, Response, SignedIn }
import server/private_rows { Private }
import server/saved_state { Tx }
import server/verbs { Verbs }
import ./access
import ./conditions { Conditions, Groups, PlotCount }
import ./pricing { Offers }
import ./state { SealedBid, State, database }

pub fn add_routes(edit router: http.Router<Text>) {
  router.write("PUT /auctions/:id/bid", seal)
  router.read("GET /auctions/:id/bid", show)
  router.write("DELETE /auctions/:id/bid", withdraw)
}

data NewBid { offers: Offers, max_plots: PlotCount? = none, one_of: Groups = [] }
  where one_of.all(group => group.all(name => offers.any(offer => offer.plot == name))),
    "one_of names a plot that this bid doesn't offer for"

// A null is refused, since dropping a condition could give a developer more than it can take on.
NewBid is Json { null_is_none = false }

// The bid that's stored under this key is the one that was sent. The patterns list every field, so
// a new condition won't compile until it's named here.
spec fn NewBid.is_stored_in(self, state: State, key: access.BidKey) -> Bool {
  stored = access.sealed_under(state, key) else return false
  NewBid { offers, max_plots, one_of } = self
  Conditions { max_plots: stored_max_plots, one_of: stored_one_of } = stored.conditions
  offers == stored.offers and max_plots == stored_max_plots and one_of == stored_one_of
}

// This replaces any different bid of the caller's, which loses its place in a tie.
fn seal(caller: SignedIn<Text>, request: Request, id: Str, new: NewBid) -> Response {
  database.write(request, caller, (state, tx) => {
    save_bid(edit state, edit tx, caller, id, new)
    http.empty(204)
  })
}

fn save_bid(edit state: State, edit tx: Tx, caller: SignedIn<Text>, id: Str, new: NewBid) {
  require caller.id == tx.user_id

  // A bid is accepted exactly if it's in time, from an admitted developer, and for plots on the
  // map.
  spec key = (id, old tx.user_id)
  claim succeeds
    == ((old state).auctions.row(id) is some(auction)
      and auction.stage is :open
      and old tx.now < auction.terms.closes_at
      and (old state).bidders.row(key) is not none
      and new.offers.all(offer => auction.terms.site.plots.any(plot => plot.name == offer.plot)))

  // Its offers and conditions are saved as they were sent.
  claim if succeeds { new.is_stored_in(state, key) }

  // Repeating a standing bid changes no bid, and so no award. Any other bid is sealed anew.
  spec is_repeat = new.is_stored_in(old state, key) and (old state).bids.row(key)?.owner == key.1
  claim if is_repeat {
    identical(state, old state)
  } else if succeeds {
    access.sealed_under(state, key)?.sealed_at == old tx.now
  }

  plots = access.auction_to_bid_in(state, tx, id).terms.site.plots
  is_on_map = new.offers.all(offer => plots.any(plot => plot.name == offer.plot))
  error.check(is_on_map, "an offer names a plot that isn't on the map", code: "unknown_plot")

  conditions = Conditions { max_plots: new.max_plots, one_of: new.one_of }
  if access.own_bid(state, caller, id) is some(earlier)
      and earlier.offers == new.offers
      and earlier.conditions == conditions {
    return
  }

  bid = SealedBid { offers: new.offers, conditions, sealed_at: tx.now, sequence: tx.new_id() }
  state.bids.put((id, tx.user_id), Private(tx.user_id, bid))
}

pub data BidResponse is Json {
  offers: Offers,
  max_plots: PlotCount?,
  one_of: Groups?,
  sealed_at: Moment,
}

fn show(caller: SignedIn<Text>, request: Request, id: Str) -> BidResponse {
  database.read(request, state => own(state, caller, id))
}

pub fn own(state: State, caller: SignedIn<Text>, id: Str) -> BidResponse {
  bid = error.found(access.own_bid(state, caller, id))
  Conditions { max_plots, one_of } = bid.conditions
  BidResponse {
    offers: bid.offers,
    max_plots,
    one_of: if one_of.is_empty() { none } else { one_of },
    sealed_at: bid.sealed_at,
  }
}

fn withdraw(caller: SignedIn<Text>, request: Request, id: Str) -> Response {
  database.write(request, caller, (state, tx) => {
    _ = access.auction_to_bid_in(state, tx, id)
    if not state.bids.has((id, tx.user_id)) { fail error.not_found() }
    state.bids.remove((id, tx.user_id))
    http.empty(204)
  })
}
