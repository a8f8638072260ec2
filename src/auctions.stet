// The routes that announce auctions and show them to the public.
import error
import json { Json }
import server/http { Created, Reply, Request, Response, Staff }
import server/verbs { Verbs }
import ./state { Auction, database }
import ./terms { Terms }

pub fn add_routes(edit router: http.Router<Text>) { router.write("POST /auctions", announce) }

data AuctionResponse is Json { id: Text, terms: Terms }

fn announce(agency: Staff<Text>, request: Request, terms: Terms) -> Response {
  database.write(request, agency, (state, tx) => {
    error.check(tx.now < terms.closes_at, "closes_at must be in the future")
    id = tx.new_id()
    state.auctions.insert(id, Auction { terms })
    Created(AuctionResponse { id, terms }).respond()
  })
}
