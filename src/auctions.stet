// The routes that announce auctions, cancel them and show them to the public.
import error
import json { Json }
import server/http { Anyone, Created, Reply, Request, Response, Staff }
import server/saved_state { Tx }
import server/verbs { Verbs }
import ./stages { Cancellation }
import ./state { Auction, State, database }
import ./terms { Terms }
import ./texts { NewReason }
import ./wind { Shadow }

pub fn add_routes(edit router: http.Router<Text>) {
  router.write("POST /auctions", announce)
  router.write("POST /auctions/:id/cancel", cancel)
  router.read("GET /auctions", list)
  router.read("GET /auctions/:id", show)
}

// What the public is told of an auction's `Stage`.
pub type Status = open | closed | awarded | cancelled

fn status_of(auction: Auction, now: Moment) -> Status {
  match auction.stage {
    :open if auction.is_open(now) => :open

    // The status `closed` covers three stages: one that's still `open` because its closing isn't
    // saved yet, one that's held, and one that's being decided.
    :open | :held(_) | :closed => :closed
    :awarded(_) => :awarded
    :cancelled(_) => :cancelled
  }
}

pub data AuctionResponse is Json {
  id: Text,
  status: Status,
  held_until: Moment?,
  cancellation: Cancellation?,
  terms: Terms,
  shadows: List<Shadow>,
}

fn describe(id: Str, auction: Auction, now: Moment) -> AuctionResponse {
  AuctionResponse {
    id,
    status: status_of(auction, now),
    held_until: auction.held_until(now),
    cancellation: auction.cancellation(),
    terms: auction.terms,
    shadows: auction.terms.site.shadows(),
  }
}

fn announce(agency: Staff<Text>, request: Request, terms: Terms) -> Response {
  database.write(request, agency, (state, tx) => {
    error.check(tx.now < terms.closes_at, "closes_at must be in the future")
    texts.check_new(terms)

    (id, auction) = (tx.new_id(), Auction { terms })
    state.auctions.insert(id, auction)
    Created(describe(id, auction, tx.now)).respond()
  })
}

data CancelRequest is Json { reason: NewReason }

fn cancel(
  agency: Staff<Text>,
  request: Request,
  id: Str,
  body: http.Later<CancelRequest>,
) -> Response {
  database.write(request, agency, (state, tx) => {
    _ = error.found(state.auctions.get(id))  // This comes before a bad reason's 400.
    save_cancellation(edit state, tx, id, body.read().reason)
    http.json_of(200, details(state, id, tx.now))
  })
}

fn save_cancellation(edit state: State, tx: Tx, id: Str, reason: NewReason) {
  // An auction can be cancelled exactly if it's neither awarded nor cancelled already.
  claim succeeds
    == ((old state).auctions.row(id)?.stage is some(:open) | some(:held(_)) | some(:closed))

  // The reason is saved as it was sent, and no other auction, bidder or bid changes.
  claim if succeeds {
    state.auctions.row(id)?.stage is some(:cancelled(saved))
      and saved.reason == reason
      and saved.cancelled_at == tx.now
  }

  claim state.auctions.differs_only_at((old state).auctions, id)
  claim identical(state.bidders, (old state).bidders) and identical(state.bids, (old state).bids)

  auction = state.uncancelled_auction(id)
  if auction.stage is :awarded(_) {
    fail error.conflict("this auction's awards are published, and never change", code: "awarded")
  }

  cancellation = Cancellation { reason, cancelled_at: tx.now }
  state.auctions.put(id, Auction { ..auction, stage: :cancelled(cancellation) })
}

fn show(_: Anyone, request: Request, id: Str) -> AuctionResponse {
  now = Clock.now()
  database.read(request, state => details(state, id, now))
}

pub fn details(state: State, id: Str, now: Moment) -> AuctionResponse {
  // A cancelled auction is shown as that, with its saved reason and time, and no other is.
  claim if state.auctions.row(id)?.stage is some(:cancelled(saved)) {
    succeeds and result.status is :cancelled and result.cancellation == saved
  } else if succeeds {
    result.status is not :cancelled and result.cancellation is none
  }

  // A held auction is shown as closed, with the saved end of its hold, and no other shows one.
  claim if state.auctions.row(id)?.stage is some(:held(until)) and now < until {
    succeeds and result.status is :closed and result.held_until == until
  } else if succeeds {
    result.held_until is none
  }

  describe(id, error.found(state.auctions.get(id)), now)
}

pub type PageSize = Int where 1 <= it <= 200
pub data PageQuery is http.Query { from: Text = "", limit: PageSize = 50 }
pub data Summary { id: Text, status: Status, title: Text, closes_at: Moment }
pub data AuctionPage is Json { auctions: List<Summary>, next: Text? }

// The newest auction comes first.
fn list(_: Anyone, request: Request, query: PageQuery) -> AuctionPage {
  now = Clock.now()
  database.read(request, state => page(state, query, now))
}

pub fn page(state: State, query: PageQuery, now: Moment) -> AuctionPage {
  found = state.auctions.all().reversed().page(query.from, query.limit, (id, auction) => {
    Summary {
      id,
      status: status_of(auction, now),
      title: auction.terms.title,
      closes_at: auction.terms.closes_at,
    }
  })

  AuctionPage { auctions: found.items, next: found.next }
}
