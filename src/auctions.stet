// The routes that announce auctions and show them to the public.
import error
import json { Json }
import server/http { Anyone, Created, Reply, Request, Response, Staff }
import server/verbs { Verbs }
import ./state { Auction, database }
import ./terms { Terms }
import ./wind { Shadow }

pub fn add_routes(edit router: http.Router<Text>) {
  router.write("POST /auctions", announce)
  router.read("GET /auctions", list)
  router.read("GET /auctions/:id", show)
}

data AuctionResponse is Json { id: Text, terms: Terms, shadows: List<Shadow> }

fn describe(id: Str, auction: Auction) -> AuctionResponse {
  AuctionResponse { id, terms: auction.terms, shadows: auction.terms.site.shadows() }
}

fn announce(agency: Staff<Text>, request: Request, terms: Terms) -> Response {
  database.write(request, agency, (state, tx) => {
    error.check(tx.now < terms.closes_at, "closes_at must be in the future")
    (id, auction) = (tx.new_id(), Auction { terms })
    state.auctions.insert(id, auction)
    Created(describe(id, auction)).respond()
  })
}

fn show(_: Anyone, request: Request, id: Str) -> AuctionResponse {
  database.read(request, state => describe(id, error.found(state.auctions.get(id))))
}

type PageSize = Int where 1 <= it <= 200
data PageQuery is http.Query { from: Text = "", limit: PageSize = 50 }
data Summary { id: Text, title: Text, closes_at: Moment }
data AuctionPage is Json { auctions: List<Summary>, next: Text? }

// The newest auction comes first.
fn list(_: Anyone, request: Request, query: PageQuery) -> AuctionPage {
  database.read(request, state => {
    page = state.auctions.all().reversed().page(query.from, query.limit, (id, auction) => {
      Summary { id, title: auction.terms.title, closes_at: auction.terms.closes_at }
    })

    AuctionPage { auctions: page.items, next: page.next }
  })
}
